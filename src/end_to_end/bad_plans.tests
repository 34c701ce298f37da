// Plans that are refused as a whole.
import server/scenarios { CommandResult, read_file_bytes, run_command, write_file }
import ../main { expect_write, partly_safe_plan, safe_plan, with_tool }

test "a mistake in the plan is reported, and nothing is written" with scenarios {
  with_tool(() => {
    write_file("typo", safe_plan + "forbid glue grop")
    write_file("empty", "")
    write_file("latin1", concat([safe_plan, "# D", [0xfc], "se"]))
    (name, message) = each(
      ("typo", "typo:8: no device above this line is named grop"),
      ("empty", "empty: there's no device"),
      ("latin1", "latin1: it isn't UTF-8 text"),
      ("gone", "gone: no such file or folder"),
    )

    expect run_command("write {name} out")
      == CommandResult { exit_code: 2, stderr: "camtab: {message}\n" }
    expect read_file_bytes("out/0-100rpm.cam") is none
  })
}

test "a plan with both speeds and a band is refused" with scenarios {
  expect_write(
    """
      device glue output 0 delay 50
      pulse glue 20 30
      speeds 0 100 overlap 5
      band 100 150
      """,
    "",
    exit_code: 2,
    stderr: "camtab: line.plan:4: a plan has either band lines or a speeds line, and not both\n",
  )
}

test "no table is written if a comment hides a conflict behind a line break" with scenarios {
  line_break = each("\u{b}", "\u{c}", "\u{85}", "\u{2028}", "\u{2029}")
  with_tool(() => {
    write_file("hidden", partly_safe_plan.replace("forbid", "# Keep them apart.{line_break}forbid"))
    result = run_command("write hidden out")
    expect read_file_bytes("out/0-400rpm.cam") is none
    expect result.exit_code == 2 and result.stderr.starts_with("camtab: hidden:6: this comment ")
  })
}

test "no table is written if a comment hides a conflict behind a carriage return" with scenarios {
  expect_write(
    """
      device glue output 0 delay 20
      device grip output 1 delay 20
      pulse glue 10 50
      pulse grip 40 90
      # Keep them apart.\rforbid glue grip
      band 0 60
      """,
    "",
    exit_code: 2,
    stderr: "camtab: line.plan:5: this comment has the control character U+000D, which could hide a statement. Remove it, or end the line with LF or CR LF\n",
  )
}
