// These tests run the real main on a simulated machine, with the real C module. They cover the two
// commands, and end_to_end/ has a file of such tests for each finer subject.
import glue
import server/scenarios { CommandResult, read_file, read_file_bytes, run_command, write_file }
import ./legacy { Cam }
import ./samples { close_pulses }
import ./shaft { Band, Pulse }

pub const safe_plan =
  close_pulses + "device unused output 2 delay 500\nforbid glue grip\nband 0 100\n"

// In this plan's first band, the glue drifts into the gripper.
pub const partly_safe_plan = safe_plan.replace("band 0 100", "band 0 400\nband 0 60")

pub fn with_tool(scene: fn()) {
  files = [("safe", safe_plan.bytes), ("partly", partly_safe_plan.bytes)]
  scenarios.run(main, autostart: false, files: files, scene)
}

pub fn expect_write(plan: Str, stdout: Str, exit_code: u8 = 0, stderr: Str = "") {
  with_tool(() => {
    write_file("line.plan", plan)
    expect run_command("write line.plan tables") == CommandResult { exit_code, stdout, stderr }
  })
}

test "a wrong command line exits with 2" with scenarios {
  command = each("write safe", "print safe", "show")
  with_tool(() => { expect run_command(command).exit_code == 2 })
}

const example_plan: [u8] = embed "../examples/cartoner.plan"

test "the example in README.md runs as shown" with scenarios {
  with_tool(() => {
    write_file("cartoner.plan", example_plan)
    expect run_command("write cartoner.plan tables") == CommandResult {
      stdout: """
        0-60rpm.cam: 10 rows, devices within 6.3° of the plan
        60-150rpm.cam: 10 rows, devices within 9.5° of the plan
        150-300rpm.cam: 10 rows, devices within 15.8° of the plan
        change between 0-60rpm.cam and 60-150rpm.cam: safe from 226.5° to 307.3°
        change between 60-150rpm.cam and 150-300rpm.cam: safe from 217.5° to 292.9°

        """,
    }

    expect run_command("show tables/60-150rpm.cam") == CommandResult {
      stdout: """
        60-150 rpm
        angle  outputs 15..0
          0.0  0000000000000001
         20.0  0000000000000000
         42.4  0000000000000001
         65.0  0000000000000000
         77.9  0000000000000010
        107.4  0000000000001010
        194.2  0000000000001000
        217.4  0000000000000100
        307.4  0000000000000000
        337.4  0000000000000001

        """,
    }
  })
}

test "write makes a table that show can read" with scenarios {
  with_tool(() => {
    expect run_command("write safe out")
      == CommandResult { stdout: "0-100rpm.cam: 5 rows, devices within 3.0° of the plan\n" }
    expect run_command("show out/0-100rpm.cam").stdout == """
      0-100 rpm
      angle  outputs 15..0
        0.0  0000000000000001
       17.0  0000000000000000
       23.0  0000000000000010
       90.0  0000000000000000
      347.0  0000000000000001

      """
  })
}

test "a plan from a Windows editor gets a table, which a later run can't replace" with scenarios {
  plan = [
    "# From a Windows editor. The glue's signal is moved across zero, and its stop is a tie: 0.15 becomes 0.2.",
    "device glue\toutput 0 on-delay 10 off-delay 0.25",
    "device grip\toutput 15 delay 0",
    "",
    "pulse glue 2 20.2",
    "pulse grip 20 90",
    "pulse grip 358 360",
    "band 80 120",
    "",
  ]

  with_tool(() => {
    write_file("line.plan", plan.join("\r\n"))
    expect run_command("write line.plan tables")
      == CommandResult { stdout: "80-120rpm.cam: 5 rows, devices within 1.2° of the plan\n" }

    write_file("other.plan", "device glue output 0 delay 0\npulse glue 100 200\nband 80 120\n")
    expect run_command("write other.plan tables") == CommandResult {
      exit_code: 3,
      stderr: "camtab: can't create the folder tables: it already exists\n",
    }

    expect run_command("show tables/80-120rpm.cam") == CommandResult {
      stdout: """
        80-120 rpm
        angle  outputs 15..0
          0.0  0000000000000001
         20.0  1000000000000000
         90.0  0000000000000000
        356.0  0000000000000001
        358.0  1000000000000001

        """,
    }

    expect run_command("show tables/80-120rpm.svg") == CommandResult {
      exit_code: 2,
      stderr: "camtab: tables/80-120rpm.svg: it isn't a cam table\n",
    }
  })
}

test "each file is saved under its name, with its own bytes" with scenarios {
  text = partly_safe_plan + "band 100 150\nband 10 15\n"
  job = Job.new(Plan.parse(text))
  expect job.files.size == 6
  with_tool(() => {
    write_file("four", text)
    result = run_command("write four out")
    expect result.exit_code == 1 and result.stdout == summary(job.accepted, job.advice)
    for file in job.files { expect read_file_bytes("out/{file.name}") == file.bytes }
  })
}

test "a band with a conflict gets no table, and the others do" with scenarios {
  with_tool(() => {
    expect run_command("write partly out") == CommandResult {
      exit_code: 1,
      stdout: "0-60rpm.cam: 5 rows, devices within 1.8° of the plan\n",
      stderr: "camtab: no table for 0-400 rpm: glue (350.0-20.0) and grip (23.0-90.0) would be active together at about 250.0 rpm\n",
    }

    expect read_file_bytes("out/0-400rpm.cam") is none
    expect read_file_bytes("out/0-60rpm.cam") is not none
    expect read_file("out/0-400rpm.svg") is none
    expect read_file("out/0-60rpm.svg") is some(svg) and svg.contains("Cam timing for 0-60 rpm")
  })
}

test "a collision between two whole rpm is refused, and names the lower output first"
    with scenarios {
  expect_write(
    """
      # The two meet only between 10 and 11 rpm. The device on the lower output is named first.
      device glue output 5 delay 1000
      device grip output 2 delay 0
      pulse glue 100 100.1
      pulse grip 101.3 101.4
      forbid glue grip
      band 10 11
      """,
    "",
    exit_code: 1,
    stderr: "camtab: no table for 10-11 rpm: grip (101.3-101.4) and glue (100.0-100.1) would be active together at about 10.7 rpm\n",
  )
}

test "a band that's written by hand is refused if it breaks a tolerance" with scenarios {
  expect_write(
    """
      device glue output 0 on-delay 10 off-delay 20
      device grip output 1 delay 100
      device spare output 2 delay 500
      tolerance glue 3.6
      tolerance grip 360
      tolerance spare 0
      pulse glue 345 25
      pulse grip 100 210
      band 0 60
      band 55 120
      band 55 115
      """,
    """
      0-60rpm.cam: 5 rows, devices within 18.0° of the plan
      55-115rpm.cam: 5 rows, devices within 18.0° of the plan
      change between 0-60rpm.cam and 55-115rpm.cam: safe from 192.1° to 339.8°

      """,
    exit_code: 1,
    stderr: "camtab: no table for 55-120 rpm: glue would be 3.9° off, and its tolerance is 3.6°\n",
  )
}

test "nothing is written if the old reader disagrees" with scenarios {
  Legacy.play.answer_next(glue.LibraryError { message: "its checksum is wrong" })
  with_tool(() => {
    expect run_command("write safe out") == CommandResult {
      exit_code: 3,
      stderr: "camtab: nothing was written, since the old reader disagrees: its checksum is wrong\n",
    }

    expect read_file_bytes("out/0-100rpm.cam") is none
  })
}

test "show lists a table from the old writer" with scenarios {
  cam = Cam { output: 1, pulse: Pulse { on: 105, off: 200 } }
  old_table = Legacy.write(Band { slowest: 0, fastest: 60 }, [cam])
  with_tool(() => {
    write_file("old.cam", old_table)
    expect run_command("show old.cam") == CommandResult {
      stdout: """
        0-60 rpm
        angle  outputs 15..0
          0.0  0000000000000000
         10.5  0000000000000010
         20.0  0000000000000000

        """,
    }
  })
}

test "show refuses a file that's missing or isn't a table" with scenarios {
  with_tool(() => {
    write_file("letter", "Sehr geehrte Damen und Herren")
    expect run_command("show letter")
      == CommandResult { exit_code: 2, stderr: "camtab: letter: it isn't a cam table\n" }
    expect run_command("show gone")
      == CommandResult { exit_code: 2, stderr: "camtab: gone: no such file or folder\n" }
  })
}
