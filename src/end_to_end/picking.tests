// The bands that are picked for a `speeds` line.
import server/scenarios { read_file_bytes, run_command, write_file }
import ../main { expect_write, with_tool }

test "bands are picked to keep a device within its tolerance" with scenarios {
  expect_write(
    """
      device glue output 0 delay 50
      pulse glue 20 30
      tolerance glue 6
      speeds 0 100 overlap 5
      """,
    """
      0-40rpm.cam: 3 rows, devices within 6.0° of the plan
      35-75rpm.cam: 3 rows, devices within 6.0° of the plan
      70-100rpm.cam: 3 rows, devices within 4.5° of the plan
      change between 0-40rpm.cam and 35-75rpm.cam: safe from 24.1° to 3.4°
      change between 35-75rpm.cam and 70-100rpm.cam: safe from 13.6° to 354.4°

      """,
  )
}

test "with no tolerance, a conflict limits the picked bands" with scenarios {
  expect_write(
    """
      # No tolerance. Only the conflict limits the bands.
      speeds 20 250 overlap 10
      device glue output 0 delay 10
      device grip output 1 delay 60
      pulse glue 340 20
      pulse grip 35 200
      forbid glue grip
      """,
    """
      20-120rpm.cam: 5 rows, devices within 18.0° of the plan
      110-210rpm.cam: 5 rows, devices within 18.0° of the plan
      200-250rpm.cam: 5 rows, devices within 9.0° of the plan
      change between 20-120rpm.cam and 110-210rpm.cam: safe from 174.9° to 330.3°
      change between 110-210rpm.cam and 200-250rpm.cam: safe from 142.5° to 313.9°

      """,
  )
}

test "a band is picked although a narrower one would be refused" with scenarios {
  expect_write(
    """
      # 0-35 and 0-36 would be refused, but 0-38 isn't.
      device glue output 0 delay 5
      device grip output 1 delay 10
      pulse glue 340 20
      pulse grip 20.5 200
      forbid glue grip
      speeds 0 60 overlap 2
      """,
    """
      0-38rpm.cam: 4 rows, devices within 1.2° of the plan
      36-60rpm.cam: 5 rows, devices within 0.8° of the plan
      change between 0-38rpm.cam and 36-60rpm.cam: safe from 19.5° to 197.0°

      """,
  )
}

test "a picked band is narrowed until it has a safe angle" with scenarios {
  expect_write(
    """
      # 36-64 would get a table, but no safe angle to change from 0-40.
      device cooler output 15 delay 500
      pulse cooler 0 90
      pulse cooler 180 270
      tolerance cooler 60
      speeds 0 90 overlap 4
      """,
    """
      0-40rpm.cam: 5 rows, devices within 60.0° of the plan
      36-63rpm.cam: 5 rows, devices within 40.5° of the plan
      59-90rpm.cam: 5 rows, devices within 46.5° of the plan
      change between 0-40rpm.cam and 36-63rpm.cam: safe from 30.1° to 31.4°
      change between 36-63rpm.cam and 59-90rpm.cam: safe from 31.6° to 46.4°

      """,
  )
}

test "picking stops if no band has a safe angle, and keeps the tables so far" with scenarios {
  expect_write(
    """
      # The same with a looser tolerance. After 0-64, not even 60-65 has a safe angle.
      device cooler output 15 delay 500
      pulse cooler 0 90
      pulse cooler 180 270
      tolerance cooler 96
      speeds 0 90 overlap 4
      """,
    """
      0-64rpm.cam: 5 rows, devices within 96.0° of the plan

      """,
    exit_code: 1,
    stderr: "camtab: no table for 60-65 rpm: no safe angle to change from 0-64rpm.cam\n",
  )
}

test "picking stops if no band gets a table" with scenarios {
  expect_write(
    """
      # The signal shrinks as the speed rises, and 110-116 would lose it.
      device heater output 3 on-delay 20 off-delay 70
      pulse heater 100 130
      tolerance heater 10
      speeds 0 200 overlap 5
      """,
    """
      0-47rpm.cam: 3 rows, devices within 9.9° of the plan
      42-89rpm.cam: 3 rows, devices within 9.9° of the plan
      84-115rpm.cam: 3 rows, devices within 6.6° of the plan
      change between 0-47rpm.cam and 42-89rpm.cam: safe from 120.2° to 92.0°
      change between 42-89rpm.cam and 84-115rpm.cam: safe from 102.6° to 88.0°

      """,
    exit_code: 1,
    stderr: "camtab: no table for 110-116 rpm: the pulse 100.0-130.0 of heater is too short for its delays, and would be lost\n",
  )
}

test "when picking stops, the tables so far are saved, and the refused band has none"
    with scenarios {
  heater = "device heater output 3 on-delay 20 off-delay 70\npulse heater 100 130\n"
  with_tool(() => {
    write_file("short", heater + "speeds 100 200 overlap 5")
    expect run_command("write short none").exit_code == 1
    expect read_file_bytes("none/100-106rpm.cam") is none

    write_file("longer", heater + "speeds 50 200 overlap 5")
    expect run_command("write longer some").exit_code == 1
    expect run_command("show some/50-149rpm.cam").stdout.starts_with("50-149 rpm\n")
    expect read_file_bytes("some/50-149rpm.svg") is not none
    expect read_file_bytes("some/144-150rpm.cam") is none
  })
}

test "the plan in README.md gets the bands that it shows" with scenarios {
  expect_write(
    """
      device glue output 0 on-delay 12 off-delay 8
      device grip output 1 on-delay 35 off-delay 25
      pulse glue 345 25
      pulse grip 100 210
      forbid glue grip
      tolerance glue 4
      tolerance grip 12
      speeds 0 300 overlap 5
      """,
    """
      0-111rpm.cam: 5 rows, devices within 11.7° of the plan
      106-216rpm.cam: 5 rows, devices within 11.6° of the plan
      211-300rpm.cam: 5 rows, devices within 9.4° of the plan
      change between 0-111rpm.cam and 106-216rpm.cam: safe from 201.8° to 333.3°
      change between 106-216rpm.cam and 211-300rpm.cam: safe from 185.9° to 326.5°

      """,
  )
}
