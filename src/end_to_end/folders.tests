// What `write` does to the output folder, and to one that was there before.
import file_details
import io
import unix { Metadata, Process }
import server/scenarios {
  CommandResult, check_all_or_nothing, check_concurrent, read_file, read_file_bytes, run_command,
  write_file,
}
import ../main { safe_plan, with_tool }

test "one run's tables are never mixed with another's" with scenarios {
  with_tool(() => {
    expect run_command("write partly out").exit_code == 1
    expect run_command("write safe out") == CommandResult {
      exit_code: 3,
      stderr: "camtab: can't create the folder out: it already exists\n",
    }

    expect read_file_bytes("out/0-100rpm.cam") is none
  })
}

test "the plan can't be overwritten" with scenarios {
  with_tool(() => {
    expect run_command("write safe safe").exit_code == 3
    expect read_file("safe") == safe_plan
  })
}

test "whatever fails, the folder is whole or missing" with scenarios {
  with_tool(() => {
    write_file("two", safe_plan + "band 100 150")
    check_all_or_nothing("write two out", reads: [
      "show out/0-100rpm.cam",
      "show out/100-150rpm.cam",
    ])
  })
}

test "two runs at once act as if one ran after the other" with scenarios {
  second = each("write partly out", "show out/0-100rpm.cam")
  with_tool(() => check_concurrent("write safe out", second, busy: ["busy"]))
}

const loses_its_group =
  "the empty folder that's there would lose its group, so name a new folder inside it"

fn details_of(path: Path) -> Metadata {
  file_details.metadata(path, follow: false) else panic("the folder is there")
}

type Mode = Int where 0 <= it <= 0o77

data Folder { is_setgid: Bool, others_may: Mode, has_our_group: Bool, has_file: Bool }

test "an existing folder is either replaced by one of the same group, or left untouched" (
  folder: Folder,
  has_slash: Bool,
  has_refused_band: Bool,
) with scenarios {
  with_tool(() => {
    file_details.make_folder("out", 0o700)
    if folder.has_file { write_file("out/.note", "") }
    if not folder.has_our_group { file_details.chown("out", none, Process.group() + 1) }
    file_details.chmod("out", (if folder.is_setgid { 0o2700 } else { 0o700 }) + folder.others_may)
    before = details_of("out")
    (plan, exit_code) = if has_refused_band { ("partly", 1) } else { ("safe", 0) }
    name = if has_slash { "out/" } else { "out" }
    result = run_command("write {plan} {name}")
    after = details_of("out")
    expect after.group == before.group
    if folder.has_our_group and not folder.has_file {
      expect result.exit_code == exit_code and io.list_names("out").size == 2
      return
    }

    why = if folder.has_file { "it already exists" } else { loses_its_group }
    expect result.exit_code == 3 and result.stdout == ""
    expect result.stderr.ends_with("camtab: can't create the folder {name}: {why}\n")
    expect after == Metadata { ..before, accessed: after.accessed }
    expect io.list_names("out").size == Int(folder.has_file)

    // The way out that the message offers. A fake disk doesn't hand the setgid bit down as a real
    // one does, so it's test/shared_folder.sh that checks the new folder's group.
    expect run_command("write {plan} out/new").exit_code == exit_code
  })
}

test "a folder of another group is refused even if it can't be listed" with scenarios {
  with_tool(() => {
    file_details.make_folder("out", 0o370)
    file_details.chown("out", none, Process.group() + 1)
    before = details_of("out")
    expect run_command("write safe out") == CommandResult {
      exit_code: 3,
      stderr: "camtab: can't create the folder out: {loses_its_group}\n",
    }

    expect details_of("out") == before
  })
}
