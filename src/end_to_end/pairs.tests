// Which pairs of tables get a line of advice, and in what order.
import server/scenarios
import ../main { expect_write }
import ../samples { distant_pulses, lone_glue }

test "tables are paired in order of speed, and not of the plan" with scenarios {
  expect_write(
    """
      device glue output 0 delay 10
      pulse glue 30 60
      pulse glue 210 240
      band 100 200
      band 201 300
      band 0 100
      """,
    """
      100-200rpm.cam: 5 rows, devices within 3.0° of the plan
      201-300rpm.cam: 5 rows, devices within 3.0° of the plan
      0-100rpm.cam: 5 rows, devices within 3.0° of the plan
      change between 0-100rpm.cam and 100-200rpm.cam: safe from 57.1° to 200.9°
      change between 100-200rpm.cam and 201-300rpm.cam: no speed in common

      """,
  )
}

test "tables with the same lowest speed are paired by their highest" with scenarios {
  expect_write(
    """
      device glue output 0 delay 0
      device grip output 1 delay 0
      pulse glue 345 25
      pulse grip 25 345
      forbid glue grip
      band 0 150
      band 0 60
      band 200 300
      """,
    """
      0-150rpm.cam: 3 rows, devices within 0.0° of the plan
      0-60rpm.cam: 3 rows, devices within 0.0° of the plan
      200-300rpm.cam: 3 rows, devices within 0.0° of the plan
      change between 0-60rpm.cam and 0-150rpm.cam: safe at any angle
      change between 0-150rpm.cam and 200-300rpm.cam: no speed in common

      """,
  )
}

test "a refused band is left out of the pairs" with scenarios {
  expect_write(
    """
      device glue output 0 delay 50
      device grip output 1 delay 40
      pulse glue 330 8
      pulse grip 20 90
      forbid glue grip
      band 0 60
      band 30 600
      band 60 150
      """,
    """
      0-60rpm.cam: 5 rows, devices within 9.0° of the plan
      60-150rpm.cam: 5 rows, devices within 13.5° of the plan
      change between 0-60rpm.cam and 60-150rpm.cam: safe from 82.9° to 298.4°

      """,
    exit_code: 1,
    stderr: "camtab: no table for 30-600 rpm: glue (330.0-8.0) and grip (20.0-90.0) would be active together at about 515.0 rpm\n",
  )
}

test "three tables that share a speed get three lines, and a refused band none" with scenarios {
  expect_write(
    lone_glue() + "tolerance glue 6\nband 50 60\nband 55 65\nband 60 70\nband 10 100\n",
    """
      50-60rpm.cam: 3 rows, devices within 1.5° of the plan
      55-65rpm.cam: 3 rows, devices within 1.5° of the plan
      60-70rpm.cam: 3 rows, devices within 1.5° of the plan
      change between 50-60rpm.cam and 55-65rpm.cam: safe from 13.6° to 1.9°
      change between 50-60rpm.cam and 60-70rpm.cam: safe from 13.6° to 0.4°
      change between 55-65rpm.cam and 60-70rpm.cam: safe from 12.1° to 0.4°

      """,
    exit_code: 1,
    stderr: "camtab: no table for 10-100 rpm: glue would be 13.5° off, and its tolerance is 6.0°\n",
  )
}

test "a crawl band inside another doesn't take away the advice for the next change" with scenarios {
  expect_write(distant_pulses + "band 0 60\nband 60 150\nband 5 20 without glue\n", """
    0-60rpm.cam: 5 rows, devices within 9.0° of the plan
    60-150rpm.cam: 5 rows, devices within 13.5° of the plan
    5-20rpm.cam: 3 rows, devices within 2.3° of the plan, without glue
    change between 0-60rpm.cam and 5-20rpm.cam: safe from 206.3° to 341.4°
    change between 0-60rpm.cam and 60-150rpm.cam: safe from 201.1° to 332.3°

    """)
}

test "a band for a dry run gets advice with every other, and they keep their own" with scenarios {
  expect_write(
    distant_pulses + "band 0 60\nband 60 150\nband 150 200\nband 0 200 without glue\n",
    """
      0-60rpm.cam: 5 rows, devices within 9.0° of the plan
      60-150rpm.cam: 5 rows, devices within 13.5° of the plan
      150-200rpm.cam: 5 rows, devices within 7.5° of the plan
      0-200rpm.cam: 3 rows, devices within 30.0° of the plan, without glue
      change between 0-60rpm.cam and 0-200rpm.cam: safe from 201.1° to 341.4°
      change between 0-60rpm.cam and 60-150rpm.cam: safe from 201.1° to 332.3°
      change between 0-200rpm.cam and 60-150rpm.cam: safe from 180.1° to 332.4°
      change between 0-200rpm.cam and 150-200rpm.cam: safe from 180.1° to 324.0°
      change between 60-150rpm.cam and 150-200rpm.cam: safe from 178.6° to 323.9°

      """,
  )
}

test "a hole is reported from the last of the tables that reach highest" with scenarios {
  expect_write(lone_glue() + "band 70 100\nband 20 30\nband 10 60\nband 0 60\n", """
    70-100rpm.cam: 3 rows, devices within 4.5° of the plan
    20-30rpm.cam: 3 rows, devices within 1.5° of the plan
    10-60rpm.cam: 3 rows, devices within 7.5° of the plan
    0-60rpm.cam: 3 rows, devices within 9.0° of the plan
    change between 0-60rpm.cam and 10-60rpm.cam: safe from 21.1° to 9.4°
    change between 0-60rpm.cam and 20-30rpm.cam: safe from 22.6° to 10.9°
    change between 10-60rpm.cam and 20-30rpm.cam: safe from 22.6° to 9.4°
    change between 10-60rpm.cam and 70-100rpm.cam: no speed in common

    """)
}

test "a picked band is paired only with the next, even if others share a speed" with scenarios {
  expect_write(lone_glue() + "tolerance glue 1.5\nspeeds 0 18 overlap 6\n", """
    0-10rpm.cam: 3 rows, devices within 1.5° of the plan
    4-14rpm.cam: 3 rows, devices within 1.5° of the plan
    8-18rpm.cam: 3 rows, devices within 1.5° of the plan
    change between 0-10rpm.cam and 4-14rpm.cam: safe from 28.6° to 17.2°
    change between 4-14rpm.cam and 8-18rpm.cam: safe from 27.4° to 16.0°

    """)
}
