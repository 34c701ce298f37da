// The angles that `write` offers for a change between two tables.
import server/scenarios
import ../main { expect_write }
import ../samples { distant_pulses }

test "write says where it's safe to change tables" with scenarios {
  expect_write(
    """
      device glue output 0 delay 50
      pulse glue 20 30
      band 0 60
      band 60 150
      """,
    """
      0-60rpm.cam: 3 rows, devices within 9.0° of the plan
      60-150rpm.cam: 3 rows, devices within 13.5° of the plan
      change between 0-60rpm.cam and 60-150rpm.cam: safe from 21.1° to 348.4°

      """,
  )
}

test "a change that has two devices active together going up isn't offered" with scenarios {
  expect_write(
    """
      # Going up, a change from 35.1 to 177.9 has both active from 214 to 215.
      device glue output 0 delay 500
      device grip output 1 delay 100
      pulse glue 150 200
      pulse grip 217 260
      forbid glue grip
      band 50 60
      band 60 70
      """,
    """
      50-60rpm.cam: 5 rows, devices within 15.0° of the plan
      60-70rpm.cam: 5 rows, devices within 15.0° of the plan
      change between 50-60rpm.cam and 60-70rpm.cam: safe from 227.1° to 314.9°

      """,
  )
}

test "a change that has them together going down, at the slowest speed, isn't offered"
    with scenarios {
  expect_write(
    """
      # Going down at 58 rpm, a change from 32.1 to 144.5 has glue and grip active together. At 60 rpm it doesn't.
      device glue output 0 delay 100
      device grip output 1 delay 500
      device press output 2 delay 20
      pulse glue 40 183
      pulse grip 200 340
      pulse press 240 310
      forbid glue grip
      band 50 62
      band 58 70
      """,
    """
      50-62rpm.cam: 7 rows, devices within 18.0° of the plan
      58-70rpm.cam: 7 rows, devices within 18.0° of the plan
      change between 50-62rpm.cam and 58-70rpm.cam: safe from 233.4° to 302.2°

      """,
  )
}

test "a change that loses a pulse at the device isn't offered" with scenarios {
  expect_write(
    """
      # Going up, a change from 69.1 to 282.9 loses the pulse at the device.
      device heater output 3 on-delay 700 off-delay 100
      pulse heater 300 322
      band 50 60
      band 60 70
      """,
    """
      50-60rpm.cam: 3 rows, devices within 21.0° of the plan
      60-70rpm.cam: 3 rows, devices within 21.0° of the plan
      change between 50-60rpm.cam and 60-70rpm.cam: safe from 289.1° to 26.9°

      """,
  )
}

test "a pair with no safe angle still gets its tables" with scenarios {
  expect_write(
    """
      device cooler output 15 delay 1000
      pulse cooler 10 20
      band 0 60
      band 60 130
      """,
    """
      0-60rpm.cam: 3 rows, devices within 180.0° of the plan
      60-130rpm.cam: 3 rows, devices within 210.0° of the plan
      change between 0-60rpm.cam and 60-130rpm.cam: no safe angle

      """,
  )
}

test "devices that two tables both leave out don't limit the change between them" with scenarios {
  expect_write(
    """
      device glue output 0 delay 100
      device grip output 1 delay 10
      device spray output 2 delay 200
      pulse glue 345 25
      pulse grip 100 210
      pulse spray 250 300
      band 0 20 without spray glue
      band 15 45 without glue spray
      """,
    """
      0-20rpm.cam: 3 rows, devices within 0.6° of the plan, without glue, spray
      15-45rpm.cam: 3 rows, devices within 0.9° of the plan, without glue, spray
      change between 0-20rpm.cam and 15-45rpm.cam: safe from 209.5° to 98.1°

      """,
  )
}

test "a change out of a crawl isn't offered in the middle of the glue's pulse" with scenarios {
  // In the faster table, the glue's signal is on from 340.5° to 20.5°.
  expect_write(distant_pulses + "band 0 20 without glue\nband 15 60\n", """
    0-20rpm.cam: 3 rows, devices within 3.0° of the plan, without glue
    15-60rpm.cam: 5 rows, devices within 6.8° of the plan
    change between 0-20rpm.cam and 15-60rpm.cam: safe from 207.1° to 340.5°

    """)
}

test "a change isn't offered where two devices would meet, although no table has both"
    with scenarios {
  expect_write(
    """
      # No table has both devices. Going up, a change from 40.0 to 312.8 has them active together.
      device grip output 0 delay 20
      device glue output 1 delay 1000
      pulse glue 190 220
      pulse grip 320 350
      forbid glue grip
      band 0 60 without grip
      band 50 70 without glue
      """,
    """
      0-60rpm.cam: 3 rows, devices within 180.0° of the plan, without grip
      50-70rpm.cam: 3 rows, devices within 1.2° of the plan, without glue
      change between 0-60rpm.cam and 50-70rpm.cam: safe from 342.8° to 10.0°

      """,
  )
}
