// These tests run the real main on a simulated machine, with the real C module.
import glue
import server/scenarios {
  CommandResult, check_all_or_nothing, check_concurrent, read_file, read_file_bytes, run_command,
  write_file,
}
import unix { Metadata }
import ./legacy { Cam }
import ./samples { close_pulses, distant_pulses, lone_glue }
import ./shaft { Band, Pulse }

const safe_plan = close_pulses + "device unused output 2 delay 500\nforbid glue grip\nband 0 100\n"

// In this plan's first band, the glue drifts into the gripper.
const partly_safe_plan = safe_plan.replace("band 0 100", "band 0 400\nband 0 60")

fn with_tool(scene: fn()) {
  files = [("safe", safe_plan.bytes), ("partly", partly_safe_plan.bytes)]
  scenarios.run(main, autostart: false, files: files, scene)
}

test "write makes a table that show can read" with scenarios {
  with_tool(() => {
    expect run_command("write safe out")
      == CommandResult { stdout: "0-100rpm.cam: 5 rows, devices within 3.0° of the plan\n" }
    expect run_command("show out/0-100rpm.cam").stdout == """
      0-100 rpm
      angle  outputs 15..0
        0.0  0000000000000001
       17.0  0000000000000000
       23.0  0000000000000010
       90.0  0000000000000000
      347.0  0000000000000001

      """
  })
}

test "a band with a conflict gets no table, and the others do" with scenarios {
  with_tool(() => {
    expect run_command("write partly out") == CommandResult {
      exit_code: 1,
      stdout: "0-60rpm.cam: 5 rows, devices within 1.8° of the plan\n",
      stderr: "camtab: no table for 0-400 rpm: glue (350.0-20.0) and grip (23.0-90.0) would be active together at about 250.0 rpm\n",
    }

    expect read_file_bytes("out/0-400rpm.cam") is none
    expect read_file_bytes("out/0-60rpm.cam") is not none
    expect read_file("out/0-400rpm.svg") is none
    expect read_file("out/0-60rpm.svg") is some(svg) and svg.contains("Cam timing for 0-60 rpm")
  })
}

test "each file is saved under its name, with its own bytes" with scenarios {
  text = partly_safe_plan + "band 100 150\nband 10 15\n"
  job = Job.new(Plan.parse(text))
  expect job.files.size == 6
  with_tool(() => {
    write_file("four", text)
    result = run_command("write four out")
    expect result.exit_code == 1 and result.stdout == summary(job.accepted, job.advice)
    for file in job.files { expect read_file_bytes("out/{file.name}") == file.bytes }
  })
}

test "nothing is written if the old reader disagrees" with scenarios {
  Legacy.play.answer_next(glue.LibraryError { message: "its checksum is wrong" })
  with_tool(() => {
    expect run_command("write safe out") == CommandResult {
      exit_code: 3,
      stderr: "camtab: nothing was written, since the old reader disagrees: its checksum is wrong\n",
    }

    expect read_file_bytes("out/0-100rpm.cam") is none
  })
}

test "a wrong command line exits with 2" with scenarios {
  command = each("write safe", "print safe", "show")
  with_tool(() => { expect run_command(command).exit_code == 2 })
}

test "one run's tables are never mixed with another's" with scenarios {
  with_tool(() => {
    expect run_command("write partly out").exit_code == 1
    expect run_command("write safe out") == CommandResult {
      exit_code: 3,
      stderr: "camtab: can't create the folder out: it already exists\n",
    }

    expect read_file_bytes("out/0-100rpm.cam") is none
  })
}

test "the plan can't be overwritten" with scenarios {
  with_tool(() => {
    expect run_command("write safe safe").exit_code == 3
    expect read_file("safe") == safe_plan
  })
}

test "a mistake in the plan is reported, and nothing is written" with scenarios {
  with_tool(() => {
    write_file("typo", safe_plan + "forbid glue grop")
    write_file("empty", "")
    write_file("latin1", concat([safe_plan, "# D", [0xfc], "se"]))
    (name, message) = each(
      ("typo", "typo:8: no device above this line is named grop"),
      ("empty", "empty: there's no device"),
      ("latin1", "latin1: it isn't UTF-8 text"),
      ("gone", "gone: no such file or folder"),
    )

    expect run_command("write {name} out")
      == CommandResult { exit_code: 2, stderr: "camtab: {message}\n" }
    expect read_file_bytes("out/0-100rpm.cam") is none
  })
}

test "no table is written if a comment hides a conflict behind a line break" with scenarios {
  line_break = each("\u{b}", "\u{c}", "\u{85}", "\u{2028}", "\u{2029}")
  with_tool(() => {
    write_file("hidden", partly_safe_plan.replace("forbid", "# Keep them apart.{line_break}forbid"))
    result = run_command("write hidden out")
    expect read_file_bytes("out/0-400rpm.cam") is none
    expect result.exit_code == 2 and result.stderr.starts_with("camtab: hidden:6: this comment ")
  })
}

test "no table is written if a conflict could mean either of two devices" with scenarios {
  twin = each("Du\u{308}se", "Dü\u{ad}se", "Düse\u{a0}")
  with_tool(() => {
    write_file(
      "twins",
      """
        device Düse output 0 delay 0
        device {twin} output 1 delay 0
        device Greifer output 2 delay 0
        pulse {twin} 10 50
        pulse Greifer 20 60
        forbid Düse Greifer
        band 0 60
        """,
    )
    expect run_command("write twins out") == CommandResult {
      exit_code: 2,
      stderr: "camtab: twins:2: there's already a device named Düse\n",
    }

    expect read_file_bytes("out/0-60rpm.cam") is none
  })
}

test "whatever fails, the folder is whole or missing" with scenarios {
  with_tool(() => {
    write_file("two", safe_plan + "band 100 150")
    check_all_or_nothing("write two out", reads: [
      "show out/0-100rpm.cam",
      "show out/100-150rpm.cam",
    ])
  })
}

test "two runs at once act as if one ran after the other" with scenarios {
  second = each("write partly out", "show out/0-100rpm.cam")
  with_tool(() => check_concurrent("write safe out", second, busy: ["busy"]))
}

test "show lists a table from the old writer" with scenarios {
  cam = Cam { output: 1, pulse: Pulse { on: 105, off: 200 } }
  old_table = Legacy.write(Band { slowest: 0, fastest: 60 }, [cam])
  with_tool(() => {
    write_file("old.cam", old_table)
    expect run_command("show old.cam") == CommandResult {
      stdout: """
        0-60 rpm
        angle  outputs 15..0
          0.0  0000000000000000
         10.5  0000000000000010
         20.0  0000000000000000

        """,
    }
  })
}

test "show refuses a file that's missing or isn't a table" with scenarios {
  with_tool(() => {
    write_file("letter", "Sehr geehrte Damen und Herren")
    expect run_command("show letter")
      == CommandResult { exit_code: 2, stderr: "camtab: letter: it isn't a cam table\n" }
    expect run_command("show gone")
      == CommandResult { exit_code: 2, stderr: "camtab: gone: no such file or folder\n" }
  })
}

fn expect_write(plan: Str, stdout: Str, exit_code: u8 = 0, stderr: Str = "") {
  with_tool(() => {
    write_file("line.plan", plan)
    expect run_command("write line.plan tables") == CommandResult { exit_code, stdout, stderr }
  })
}

test "write says where it's safe to change tables" with scenarios {
  expect_write(
    """
      device glue output 0 delay 50
      pulse glue 20 30
      band 0 60
      band 60 150
      """,
    """
      0-60rpm.cam: 3 rows, devices within 9.0° of the plan
      60-150rpm.cam: 3 rows, devices within 13.5° of the plan
      change between 0-60rpm.cam and 60-150rpm.cam: safe from 21.1° to 348.4°

      """,
  )
}

test "a refused band is left out of the pairs" with scenarios {
  expect_write(
    """
      device glue output 0 delay 50
      device grip output 1 delay 40
      pulse glue 330 8
      pulse grip 20 90
      forbid glue grip
      band 0 60
      band 30 600
      band 60 150
      """,
    """
      0-60rpm.cam: 5 rows, devices within 9.0° of the plan
      60-150rpm.cam: 5 rows, devices within 13.5° of the plan
      change between 0-60rpm.cam and 60-150rpm.cam: safe from 82.9° to 298.4°

      """,
    exit_code: 1,
    stderr: "camtab: no table for 30-600 rpm: glue (330.0-8.0) and grip (20.0-90.0) would be active together at about 515.0 rpm\n",
  )
}

test "a change that has two devices active together going up isn't offered" with scenarios {
  expect_write(
    """
      # Going up, a change from 35.1 to 177.9 has both active from 214 to 215.
      device glue output 0 delay 500
      device grip output 1 delay 100
      pulse glue 150 200
      pulse grip 217 260
      forbid glue grip
      band 50 60
      band 60 70
      """,
    """
      50-60rpm.cam: 5 rows, devices within 15.0° of the plan
      60-70rpm.cam: 5 rows, devices within 15.0° of the plan
      change between 50-60rpm.cam and 60-70rpm.cam: safe from 227.1° to 314.9°

      """,
  )
}

test "a change that has them together going down, at the slowest speed, isn't offered"
    with scenarios {
  expect_write(
    """
      # Going down at 58 rpm, a change from 32.1 to 144.5 has glue and grip active together. At 60 rpm it doesn't.
      device glue output 0 delay 100
      device grip output 1 delay 500
      device press output 2 delay 20
      pulse glue 40 183
      pulse grip 200 340
      pulse press 240 310
      forbid glue grip
      band 50 62
      band 58 70
      """,
    """
      50-62rpm.cam: 7 rows, devices within 18.0° of the plan
      58-70rpm.cam: 7 rows, devices within 18.0° of the plan
      change between 50-62rpm.cam and 58-70rpm.cam: safe from 233.4° to 302.2°

      """,
  )
}

test "a change that loses a pulse at the device isn't offered" with scenarios {
  expect_write(
    """
      # Going up, a change from 69.1 to 282.9 loses the pulse at the device.
      device heater output 3 on-delay 700 off-delay 100
      pulse heater 300 322
      band 50 60
      band 60 70
      """,
    """
      50-60rpm.cam: 3 rows, devices within 21.0° of the plan
      60-70rpm.cam: 3 rows, devices within 21.0° of the plan
      change between 50-60rpm.cam and 60-70rpm.cam: safe from 289.1° to 26.9°

      """,
  )
}

test "tables are paired in order of speed, and not of the plan" with scenarios {
  expect_write(
    """
      device glue output 0 delay 10
      pulse glue 30 60
      pulse glue 210 240
      band 100 200
      band 201 300
      band 0 100
      """,
    """
      100-200rpm.cam: 5 rows, devices within 3.0° of the plan
      201-300rpm.cam: 5 rows, devices within 3.0° of the plan
      0-100rpm.cam: 5 rows, devices within 3.0° of the plan
      change between 0-100rpm.cam and 100-200rpm.cam: safe from 57.1° to 200.9°
      change between 100-200rpm.cam and 201-300rpm.cam: no speed in common

      """,
  )
}

test "tables with the same lowest speed are paired by their highest" with scenarios {
  expect_write(
    """
      device glue output 0 delay 0
      device grip output 1 delay 0
      pulse glue 345 25
      pulse grip 25 345
      forbid glue grip
      band 0 150
      band 0 60
      band 200 300
      """,
    """
      0-150rpm.cam: 3 rows, devices within 0.0° of the plan
      0-60rpm.cam: 3 rows, devices within 0.0° of the plan
      200-300rpm.cam: 3 rows, devices within 0.0° of the plan
      change between 0-60rpm.cam and 0-150rpm.cam: safe at any angle
      change between 0-150rpm.cam and 200-300rpm.cam: no speed in common

      """,
  )
}

test "a pair with no safe angle still gets its tables" with scenarios {
  expect_write(
    """
      device cooler output 15 delay 1000
      pulse cooler 10 20
      band 0 60
      band 60 130
      """,
    """
      0-60rpm.cam: 3 rows, devices within 180.0° of the plan
      60-130rpm.cam: 3 rows, devices within 210.0° of the plan
      change between 0-60rpm.cam and 60-130rpm.cam: no safe angle

      """,
  )
}

test "a band that's written by hand is refused if it breaks a tolerance" with scenarios {
  expect_write(
    """
      device glue output 0 on-delay 10 off-delay 20
      device grip output 1 delay 100
      device spare output 2 delay 500
      tolerance glue 3.6
      tolerance grip 360
      tolerance spare 0
      pulse glue 345 25
      pulse grip 100 210
      band 0 60
      band 55 120
      band 55 115
      """,
    """
      0-60rpm.cam: 5 rows, devices within 18.0° of the plan
      55-115rpm.cam: 5 rows, devices within 18.0° of the plan
      change between 0-60rpm.cam and 55-115rpm.cam: safe from 192.1° to 339.8°

      """,
    exit_code: 1,
    stderr: "camtab: no table for 55-120 rpm: glue would be 3.9° off, and its tolerance is 3.6°\n",
  )
}

test "bands are picked to keep a device within its tolerance" with scenarios {
  expect_write(
    """
      device glue output 0 delay 50
      pulse glue 20 30
      tolerance glue 6
      speeds 0 100 overlap 5
      """,
    """
      0-40rpm.cam: 3 rows, devices within 6.0° of the plan
      35-75rpm.cam: 3 rows, devices within 6.0° of the plan
      70-100rpm.cam: 3 rows, devices within 4.5° of the plan
      change between 0-40rpm.cam and 35-75rpm.cam: safe from 24.1° to 3.4°
      change between 35-75rpm.cam and 70-100rpm.cam: safe from 13.6° to 354.4°

      """,
  )
}

test "with no tolerance, a conflict limits the picked bands" with scenarios {
  expect_write(
    """
      # No tolerance. Only the conflict limits the bands.
      speeds 20 250 overlap 10
      device glue output 0 delay 10
      device grip output 1 delay 60
      pulse glue 340 20
      pulse grip 35 200
      forbid glue grip
      """,
    """
      20-120rpm.cam: 5 rows, devices within 18.0° of the plan
      110-210rpm.cam: 5 rows, devices within 18.0° of the plan
      200-250rpm.cam: 5 rows, devices within 9.0° of the plan
      change between 20-120rpm.cam and 110-210rpm.cam: safe from 174.9° to 330.3°
      change between 110-210rpm.cam and 200-250rpm.cam: safe from 142.5° to 313.9°

      """,
  )
}

test "a band is picked although a narrower one would be refused" with scenarios {
  expect_write(
    """
      # 0-35 and 0-36 would be refused, but 0-38 isn't.
      device glue output 0 delay 5
      device grip output 1 delay 10
      pulse glue 340 20
      pulse grip 20.5 200
      forbid glue grip
      speeds 0 60 overlap 2
      """,
    """
      0-38rpm.cam: 4 rows, devices within 1.2° of the plan
      36-60rpm.cam: 5 rows, devices within 0.8° of the plan
      change between 0-38rpm.cam and 36-60rpm.cam: safe from 19.5° to 197.0°

      """,
  )
}

test "a picked band is narrowed until it has a safe angle" with scenarios {
  expect_write(
    """
      # 36-64 would get a table, but no safe angle to change from 0-40.
      device cooler output 15 delay 500
      pulse cooler 0 90
      pulse cooler 180 270
      tolerance cooler 60
      speeds 0 90 overlap 4
      """,
    """
      0-40rpm.cam: 5 rows, devices within 60.0° of the plan
      36-63rpm.cam: 5 rows, devices within 40.5° of the plan
      59-90rpm.cam: 5 rows, devices within 46.5° of the plan
      change between 0-40rpm.cam and 36-63rpm.cam: safe from 30.1° to 31.4°
      change between 36-63rpm.cam and 59-90rpm.cam: safe from 31.6° to 46.4°

      """,
  )
}

test "picking stops if no band has a safe angle, and keeps the tables so far" with scenarios {
  expect_write(
    """
      # The same with a looser tolerance. After 0-64, not even 60-65 has a safe angle.
      device cooler output 15 delay 500
      pulse cooler 0 90
      pulse cooler 180 270
      tolerance cooler 96
      speeds 0 90 overlap 4
      """,
    """
      0-64rpm.cam: 5 rows, devices within 96.0° of the plan

      """,
    exit_code: 1,
    stderr: "camtab: no table for 60-65 rpm: no safe angle to change from 0-64rpm.cam\n",
  )
}

test "picking stops if no band gets a table" with scenarios {
  expect_write(
    """
      # The signal shrinks as the speed rises, and 110-116 would lose it.
      device heater output 3 on-delay 20 off-delay 70
      pulse heater 100 130
      tolerance heater 10
      speeds 0 200 overlap 5
      """,
    """
      0-47rpm.cam: 3 rows, devices within 9.9° of the plan
      42-89rpm.cam: 3 rows, devices within 9.9° of the plan
      84-115rpm.cam: 3 rows, devices within 6.6° of the plan
      change between 0-47rpm.cam and 42-89rpm.cam: safe from 120.2° to 92.0°
      change between 42-89rpm.cam and 84-115rpm.cam: safe from 102.6° to 88.0°

      """,
    exit_code: 1,
    stderr: "camtab: no table for 110-116 rpm: the pulse 100.0-130.0 of heater is too short for its delays, and would be lost\n",
  )
}

test "a plan with both speeds and a band is refused" with scenarios {
  expect_write(
    """
      device glue output 0 delay 50
      pulse glue 20 30
      speeds 0 100 overlap 5
      band 100 150
      """,
    "",
    exit_code: 2,
    stderr: "camtab: line.plan:4: a plan has either band lines or a speeds line, and not both\n",
  )
}

test "when picking stops, the tables so far are saved, and the refused band has none"
    with scenarios {
  heater = "device heater output 3 on-delay 20 off-delay 70\npulse heater 100 130\n"
  with_tool(() => {
    write_file("short", heater + "speeds 100 200 overlap 5")
    expect run_command("write short none").exit_code == 1
    expect read_file_bytes("none/100-106rpm.cam") is none

    write_file("longer", heater + "speeds 50 200 overlap 5")
    expect run_command("write longer some").exit_code == 1
    expect run_command("show some/50-149rpm.cam").stdout.starts_with("50-149 rpm\n")
    expect read_file_bytes("some/50-149rpm.svg") is not none
    expect read_file_bytes("some/144-150rpm.cam") is none
  })
}

test "the plan in README.md gets the bands that it shows" with scenarios {
  expect_write(
    """
      device glue output 0 on-delay 12 off-delay 8
      device grip output 1 on-delay 35 off-delay 25
      pulse glue 345 25
      pulse grip 100 210
      forbid glue grip
      tolerance glue 4
      tolerance grip 12
      speeds 0 300 overlap 5
      """,
    """
      0-111rpm.cam: 5 rows, devices within 11.7° of the plan
      106-216rpm.cam: 5 rows, devices within 11.6° of the plan
      211-300rpm.cam: 5 rows, devices within 9.4° of the plan
      change between 0-111rpm.cam and 106-216rpm.cam: safe from 201.8° to 333.3°
      change between 106-216rpm.cam and 211-300rpm.cam: safe from 185.9° to 326.5°

      """,
  )
}

test "a band can leave out a device" with scenarios {
  expect_write(distant_pulses + "band 0 20 without glue\nband 30 60\n", """
    0-20rpm.cam: 3 rows, devices within 3.0° of the plan, without glue
    30-60rpm.cam: 5 rows, devices within 4.5° of the plan
    change between 0-20rpm.cam and 30-60rpm.cam: no speed in common

    """)
}

test "a band can leave out every device, and they're named in order of declaration" with scenarios {
  expect_write(
    distant_pulses + "band 0 10 without grip glue\n",
    "0-10rpm.cam: 1 row, devices within 0.0° of the plan, without glue, grip\n",
  )
}

test "a conflict only refuses the bands that have both devices" with scenarios {
  expect_write(
    """
      device glue output 0 delay 100
      device grip output 1 delay 10
      pulse glue 20 95
      pulse grip 100 210
      forbid glue grip
      band 0 40 without glue
      band 50 90
      """,
    "0-40rpm.cam: 3 rows, devices within 1.2° of the plan, without glue\n",
    exit_code: 1,
    stderr: "camtab: no table for 50-90 rpm: glue (20.0-95.0) and grip (100.0-210.0) would be active together at about 79.3 rpm\n",
  )
}

test "a device that's left out can't get its band refused, but the others can" with scenarios {
  expect_write(
    """
      device glue output 0 on-delay 100 off-delay 0
      device grip output 1 delay 10
      pulse glue 20 22
      pulse grip 100 210
      tolerance glue 0
      tolerance grip 1.2
      band 0 40 without glue
      band 50 100 without glue
      """,
    "0-40rpm.cam: 3 rows, devices within 1.2° of the plan, without glue\n",
    exit_code: 1,
    stderr: "camtab: no table for 50-100 rpm: grip would be 1.5° off, and its tolerance is 1.2°\n",
  )
}

test "a mistake after without makes a bad plan" with scenarios {
  (bands, message) = each(
    ("band 0 20 without Glue", "6: no device above this line is named Glue"),
    ("band 0 20 without glue glue", "6: glue is left out twice"),
    ("band 0 20\nband 0 20 without glue", "7: there's already a band 0-20 rpm"),
  )

  expect_write(
    "{distant_pulses}{bands}\n",
    "",
    exit_code: 2,
    stderr: "camtab: line.plan:{message}\n",
  )
}

test "devices that two tables both leave out don't limit the change between them" with scenarios {
  expect_write(
    """
      device glue output 0 delay 100
      device grip output 1 delay 10
      device spray output 2 delay 200
      pulse glue 345 25
      pulse grip 100 210
      pulse spray 250 300
      band 0 20 without spray glue
      band 15 45 without glue spray
      """,
    """
      0-20rpm.cam: 3 rows, devices within 0.6° of the plan, without glue, spray
      15-45rpm.cam: 3 rows, devices within 0.9° of the plan, without glue, spray
      change between 0-20rpm.cam and 15-45rpm.cam: safe from 209.5° to 98.1°

      """,
  )
}

test "a change out of a crawl isn't offered in the middle of the glue's pulse" with scenarios {
  // In the faster table, the glue's signal is on from 340.5° to 20.5°.
  expect_write(distant_pulses + "band 0 20 without glue\nband 15 60\n", """
    0-20rpm.cam: 3 rows, devices within 3.0° of the plan, without glue
    15-60rpm.cam: 5 rows, devices within 6.8° of the plan
    change between 0-20rpm.cam and 15-60rpm.cam: safe from 207.1° to 340.5°

    """)
}

test "a crawl band inside another doesn't take away the advice for the next change" with scenarios {
  expect_write(distant_pulses + "band 0 60\nband 60 150\nband 5 20 without glue\n", """
    0-60rpm.cam: 5 rows, devices within 9.0° of the plan
    60-150rpm.cam: 5 rows, devices within 13.5° of the plan
    5-20rpm.cam: 3 rows, devices within 2.3° of the plan, without glue
    change between 0-60rpm.cam and 5-20rpm.cam: safe from 206.3° to 341.4°
    change between 0-60rpm.cam and 60-150rpm.cam: safe from 201.1° to 332.3°

    """)
}

test "a band for a dry run gets advice with every other, and they keep their own" with scenarios {
  expect_write(
    distant_pulses + "band 0 60\nband 60 150\nband 150 200\nband 0 200 without glue\n",
    """
      0-60rpm.cam: 5 rows, devices within 9.0° of the plan
      60-150rpm.cam: 5 rows, devices within 13.5° of the plan
      150-200rpm.cam: 5 rows, devices within 7.5° of the plan
      0-200rpm.cam: 3 rows, devices within 30.0° of the plan, without glue
      change between 0-60rpm.cam and 0-200rpm.cam: safe from 201.1° to 341.4°
      change between 0-60rpm.cam and 60-150rpm.cam: safe from 201.1° to 332.3°
      change between 0-200rpm.cam and 60-150rpm.cam: safe from 180.1° to 332.4°
      change between 0-200rpm.cam and 150-200rpm.cam: safe from 180.1° to 324.0°
      change between 60-150rpm.cam and 150-200rpm.cam: safe from 178.6° to 323.9°

      """,
  )
}

test "a hole is reported from the last of the tables that reach highest" with scenarios {
  expect_write(lone_glue() + "band 70 100\nband 20 30\nband 10 60\nband 0 60\n", """
    70-100rpm.cam: 3 rows, devices within 4.5° of the plan
    20-30rpm.cam: 3 rows, devices within 1.5° of the plan
    10-60rpm.cam: 3 rows, devices within 7.5° of the plan
    0-60rpm.cam: 3 rows, devices within 9.0° of the plan
    change between 0-60rpm.cam and 10-60rpm.cam: safe from 21.1° to 9.4°
    change between 0-60rpm.cam and 20-30rpm.cam: safe from 22.6° to 10.9°
    change between 10-60rpm.cam and 20-30rpm.cam: safe from 22.6° to 9.4°
    change between 10-60rpm.cam and 70-100rpm.cam: no speed in common

    """)
}

test "three tables that share a speed get three lines, and a refused band none" with scenarios {
  expect_write(
    lone_glue() + "tolerance glue 6\nband 50 60\nband 55 65\nband 60 70\nband 10 100\n",
    """
      50-60rpm.cam: 3 rows, devices within 1.5° of the plan
      55-65rpm.cam: 3 rows, devices within 1.5° of the plan
      60-70rpm.cam: 3 rows, devices within 1.5° of the plan
      change between 50-60rpm.cam and 55-65rpm.cam: safe from 13.6° to 1.9°
      change between 50-60rpm.cam and 60-70rpm.cam: safe from 13.6° to 0.4°
      change between 55-65rpm.cam and 60-70rpm.cam: safe from 12.1° to 0.4°

      """,
    exit_code: 1,
    stderr: "camtab: no table for 10-100 rpm: glue would be 13.5° off, and its tolerance is 6.0°\n",
  )
}

test "a picked band is paired only with the next, even if others share a speed" with scenarios {
  expect_write(lone_glue() + "tolerance glue 1.5\nspeeds 0 18 overlap 6\n", """
    0-10rpm.cam: 3 rows, devices within 1.5° of the plan
    4-14rpm.cam: 3 rows, devices within 1.5° of the plan
    8-18rpm.cam: 3 rows, devices within 1.5° of the plan
    change between 0-10rpm.cam and 4-14rpm.cam: safe from 28.6° to 17.2°
    change between 4-14rpm.cam and 8-18rpm.cam: safe from 27.4° to 16.0°

    """)
}

const differs_in_alphabets = "and the two names differ only in letters of different alphabets"

test "no table is written if a conflict names a twin with a Cyrillic letter" with scenarios {
  expect_write(
    """
      # The third device's first letter is Cyrillic, here and in the forbid line.
      device glue output 0 delay 20
      device Presse output 1 delay 20
      device \u{420}resse output 2 delay 20
      pulse glue 10 50
      pulse Presse 40 90
      forbid glue \u{420}resse
      band 0 60
      """,
    "",
    exit_code: 2,
    stderr: "camtab: line.plan:4: there's already a device named Presse, {differs_in_alphabets}\n",
  )
}

test "names can be twins although neither mixes alphabets" with scenarios {
  expect_write(
    """
      # The first name is all Greek but for its digit, and the last is Latin.
      device \u{39a}\u{3a4}1 output 0 delay 20
      device glue output 1 delay 20
      device KT1 output 2 delay 20
      pulse glue 10 50
      band 0 60
      """,
    "",
    exit_code: 2,
    stderr: "camtab: line.plan:4: there's already a device named \u{39a}\u{3a4}1, {differs_in_alphabets}\n",
  )
}

test "names that aren't twins may use or mix any alphabets" with scenarios {
  expect_write(
    """
      # No twins: the lengths differ, or a place differs within one alphabet, or in a digit.
      device Presse output 0 delay 20
      device Пресс output 1 delay 20
      device ΔP output 2 delay 20
      device DQ output 3 delay 20
      device Ventil1 output 4 delay 20
      device Ventill output 5 delay 20
      pulse Presse 10 50
      pulse Пресс 100 200
      forbid Presse Пресс
      band 0 60
      """,
    "0-60rpm.cam: 5 rows, devices within 3.6° of the plan\n",
  )
}

type Mode = Int where 0 <= it <= 0o77

data Folder { is_setgid: Bool, others_may: Mode, has_our_group: Bool, has_file: Bool }

test "an existing folder is either replaced by one of the same group, or left untouched" (
  folder: Folder,
  has_slash: Bool,
  has_refused_band: Bool,
) with scenarios {
  with_tool(() => {
    file_details.make_folder("out", 0o700)
    if folder.has_file { write_file("out/.note", "") }
    if not folder.has_our_group { file_details.chown("out", none, Process.group() + 1) }
    file_details.chmod("out", (if folder.is_setgid { 0o2700 } else { 0o700 }) + folder.others_may)
    before = details_of("out")
    (plan, exit_code) = if has_refused_band { ("partly", 1) } else { ("safe", 0) }
    name = if has_slash { "out/" } else { "out" }
    result = run_command("write {plan} {name}")
    after = details_of("out")
    expect after.group == before.group
    if folder.has_our_group and not folder.has_file {
      expect result.exit_code == exit_code and io.list_names("out").size == 2
      return
    }

    why = if folder.has_file { "it already exists" } else { loses_its_group }
    expect result.exit_code == 3 and result.stdout == ""
    expect result.stderr.ends_with("camtab: can't create the folder {name}: {why}\n")
    expect after == Metadata { ..before, accessed: after.accessed }
    expect io.list_names("out").size == Int(folder.has_file)

    // The way out that the message offers. A fake disk doesn't hand the setgid bit down as a real
    // one does, so it's test/shared_folder.sh that checks the new folder's group.
    expect run_command("write {plan} out/new").exit_code == exit_code
  })
}

test "a folder of another group is refused even if it can't be listed" with scenarios {
  with_tool(() => {
    file_details.make_folder("out", 0o370)
    file_details.chown("out", none, Process.group() + 1)
    before = details_of("out")
    expect run_command("write safe out") == CommandResult {
      exit_code: 3,
      stderr: "camtab: can't create the folder out: {loses_its_group}\n",
    }

    expect details_of("out") == before
  })
}

const loses_its_group =
  "the empty folder that's there would lose its group, so name a new folder inside it"

fn details_of(path: Path) -> Metadata {
  file_details.metadata(path, follow: false) else panic("the folder is there")
}

test "a plan from a Windows editor gets a table, which a later run can't replace" with scenarios {
  plan = [
    "# From a Windows editor. The glue's signal is moved across zero, and its stop is a tie: 0.15 becomes 0.2.",
    "device glue\toutput 0 on-delay 10 off-delay 0.25",
    "device grip\toutput 15 delay 0",
    "",
    "pulse glue 2 20.2",
    "pulse grip 20 90",
    "pulse grip 358 360",
    "band 80 120",
    "",
  ]

  with_tool(() => {
    write_file("line.plan", plan.join("\r\n"))
    expect run_command("write line.plan tables")
      == CommandResult { stdout: "80-120rpm.cam: 5 rows, devices within 1.2° of the plan\n" }

    write_file("other.plan", "device glue output 0 delay 0\npulse glue 100 200\nband 80 120\n")
    expect run_command("write other.plan tables") == CommandResult {
      exit_code: 3,
      stderr: "camtab: can't create the folder tables: it already exists\n",
    }

    expect run_command("show tables/80-120rpm.cam") == CommandResult {
      stdout: """
        80-120 rpm
        angle  outputs 15..0
          0.0  0000000000000001
         20.0  1000000000000000
         90.0  0000000000000000
        356.0  0000000000000001
        358.0  1000000000000001

        """,
    }

    expect run_command("show tables/80-120rpm.svg") == CommandResult {
      exit_code: 2,
      stderr: "camtab: tables/80-120rpm.svg: it isn't a cam table\n",
    }
  })
}

test "a change isn't offered where two devices would meet, although no table has both"
    with scenarios {
  expect_write(
    """
      # No table has both devices. Going up, a change from 40.0 to 312.8 has them active together.
      device grip output 0 delay 20
      device glue output 1 delay 1000
      pulse glue 190 220
      pulse grip 320 350
      forbid glue grip
      band 0 60 without grip
      band 50 70 without glue
      """,
    """
      0-60rpm.cam: 3 rows, devices within 180.0° of the plan, without grip
      50-70rpm.cam: 3 rows, devices within 1.2° of the plan, without glue
      change between 0-60rpm.cam and 50-70rpm.cam: safe from 342.8° to 10.0°

      """,
  )
}

test "a collision between two whole rpm is refused, and names the lower output first"
    with scenarios {
  expect_write(
    """
      # The two meet only between 10 and 11 rpm. The device on the lower output is named first.
      device glue output 5 delay 1000
      device grip output 2 delay 0
      pulse glue 100 100.1
      pulse grip 101.3 101.4
      forbid glue grip
      band 10 11
      """,
    "",
    exit_code: 1,
    stderr: "camtab: no table for 10-11 rpm: grip (101.3-101.4) and glue (100.0-100.1) would be active together at about 10.7 rpm\n",
  )
}

test "letters of no one script count as one more alphabet" with scenarios {
  expect_write(
    """
      # The second name begins with a micro sign, which belongs to no one script.
      device uP output 0 delay 20
      device \u{b5}P output 1 delay 20
      pulse uP 10 50
      band 0 60
      """,
    "",
    exit_code: 2,
    stderr: "camtab: line.plan:3: there's already a device named uP, {differs_in_alphabets}\n",
  )
}

test "no table is written if a comment hides a conflict behind a carriage return" with scenarios {
  expect_write(
    """
      device glue output 0 delay 20
      device grip output 1 delay 20
      pulse glue 10 50
      pulse grip 40 90
      # Keep them apart.\rforbid glue grip
      band 0 60
      """,
    "",
    exit_code: 2,
    stderr: "camtab: line.plan:5: this comment has the control character U+000D, which could hide a statement. Remove it, or end the line with LF or CR LF\n",
  )
}
