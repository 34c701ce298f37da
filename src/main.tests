// These tests run the real main on a simulated machine, with the real C module.
import server/scenarios { CommandResult, run_command, write_file }
import ./legacy { Cam }
import ./shaft { Band, Pulse }

fn with_tool(scene: fn()) { scenarios.run(main, autostart: false, scene) }

test "show lists a table from the old writer" with scenarios {
  cam = Cam { output: 1, pulse: Pulse { on: 105, off: 200 } }
  old_table = Legacy.write(Band { slowest: 0, fastest: 60 }, [cam])
  with_tool(() => {
    write_file("old.cam", old_table)
    expect run_command("show old.cam") == CommandResult {
      stdout: """
        0-60 rpm
        angle  outputs 15..0
          0.0  0000000000000000
         10.5  0000000000000010
         20.0  0000000000000000

        """,
    }
  })
}

test "show refuses a file that's missing or isn't a table" with scenarios {
  with_tool(() => {
    write_file("letter", "Sehr geehrte Damen und Herren")
    expect run_command("show letter")
      == CommandResult { exit_code: 2, stderr: "camtab: letter: it isn't a cam table\n" }
    expect run_command("show gone")
      == CommandResult { exit_code: 2, stderr: "camtab: gone: no such file or folder\n" }
  })
}
