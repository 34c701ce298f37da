// The command camtab. This is the only module that uses files or prints.
must only panic explicitly

import cli
import file_details
import file_trees
import io
import system
import unix { Process }
import ./cam_table { Misread }
import ./job { Job, OutputFile }
import ./job_rules { are_files_for, are_table_bands, is_complete, table_bands, was_verified }
import ./legacy { Legacy, max_table_bytes }
import ./plan { Plan }
import ./report { summary }

// There's one way to change the disk, and `write` says what's saved by it.
claim never uses files except [files.read, save]
claim never uses save except [write]

// Writes cam tables that allow for each device's delay.
data Options { command: Command }

type Command =
  | write(plan: cli.File, folder: cli.File)  // write each band's table and chart to a new folder
  | show(table: cli.File)                    // list a table's rows, as the old reader sees them

Options is cli.Cli { command as "COMMAND" }

table Trouble  | exit_code: u8 {
  band_refused | 1
  bad_input    | 2
  not_written  | 3
}

type Failure { trouble: Trouble, message: Text }

fn bad_input(message: Str) -> Failure { Failure { trouble: :bad_input, message } }

fn not_written(message: Str) -> Failure { Failure { trouble: :not_written, message } }

fn not_created(folder: cli.File, reason: Str) -> Failure {
  not_written("can't create the folder {folder.text()}: {reason}")
}

fn complain(message: Str) { Log.line("camtab: {system.unquoted_line(message)}") }

fn print(text: Str) {
  io.write_stdout(text) catch e { fail not_written("the output is incomplete: {e}") }
}

fn read_plan(file: cli.File) -> Plan {
  claim if succeeds {
    any io.read_text(path, _) returned text {
      path == file.path() and Plan.parse(text) returns plan and identical(plan, result)
    }
  }

  text = io.read_text(file.path()) catch e { fail bad_input(e.unquoted()) }
  Plan.parse(text) catch e {
    place = if e.line is some(line) { "{file.text()}:{line}" } else { "{file.text()}" }
    fail bad_input("{place}: {e.reason}")
  }
}

// Saving replaces an empty folder by a new one, which doesn't get the old one's group.
fn would_lose_its_group(path: Path) -> Bool {
  there = file_details.metadata(path, follow: false) else return false
  if there.kind is not :folder or there.group == Process.group() { return false }

  // A folder that can't be listed may well be empty.
  names = io.list_names(path) catch io.Error { reason: :denied, .. } { return true }
  names.is_empty()
}

// The folder has to be new or empty, or an earlier run's table could pass for that of a band which
// is now refused. It appears whole or not at all.
fn save(folder: cli.File, files: [OutputFile]) {
  claim if succeeds { file_trees.save_tree_with returned _ }

  // Nothing is changed until it's been seen that there's no empty folder of another group to lose.
  claim never uses files except [
    files.read,
    file_trees.save_tree_with,
    file_trees.TreeWriter.add_file,
  ]
  claim before file_trees.save_tree_with(to, _, _) {
    any file_details.metadata(path, _) returned found {
      path == to
        and if found is some(there) and there.kind is :folder {
          (any Process.group() returned ours { there.group == ours })
            or any io.list_names(listed) returned names { listed == to and not names.is_empty() }
        }
    }
  }

  is_shared = would_lose_its_group(folder.path()) catch e { fail not_created(folder, "{e.reason}") }
  if is_shared {
    fail not_created(
      folder,
      "the empty folder that's there would lose its group, so name a new folder inside it",
    )
  }

  options = system.TreeOptions {
    max_total_bytes: Size.largest(),
    max_entries: Size.largest(),
    mode: 0o666,
    allow_empty_target: true,
  }

  file_trees.save_tree_with(folder.path(), options, (edit tree) => {
    for file in files { tree.add_file(file.name, add => add(file.bytes)) }
  }) catch e {
    fail not_created(folder, "{e}")
  }
}

fn write(plan_file: cli.File, folder: cli.File) -> u8 {
  // What's saved is the accepted bands' files, and only once the old reader has played every table.
  claim before save(to, files) {
    to == folder and any read_plan(from) returned plan {
      from == plan_file
        and any Job.new(_) returned job {
          bands = table_bands(job)
          are_table_bands(bands, plan)
            and are_files_for(files, plan, bands)
            and every band in bands { was_verified(plan, band) }
        }
    }
  }

  // The exit code is 0 just if every band has its table, or the picked ones cover the whole range.
  claim if succeeds {
    save returned _ and any read_plan(_) returned plan {
      any Job.new(_) returned job {
        are_table_bands(table_bands(job), plan)
          and result == if is_complete(table_bands(job), plan) { 0 } else { 1 }
      }
    }
  }

  job = Job.new(read_plan(plan_file)) catch Misread(e) {
    fail not_written("nothing was written, since the old reader disagrees: {e.reason}")
  }

  for refused in job.refused { complain(refused.text()) }
  save(folder, job.files)
  print(summary(job.accepted, job.advice))
  if job.refused.is_empty() { 0 } else { Trouble.band_refused.exit_code }
}

fn show(file: cli.File) -> u8 {
  bytes = io.read(file.path(), max_bytes: max_table_bytes) catch e {
    if e.reason is :too_large {
      fail bad_input("{file.text()}: it's too large to be a cam table")
    }

    fail bad_input(e.unquoted())
  }

  playback = Legacy.play(bytes) catch e { fail bad_input("{file.text()}: {e.message}") }
  print(playback.listing())
  0
}

fn run(command: Command) -> u8 {
  match command {
    :write(plan, folder) => write(plan, folder)
    :show(file) => show(file)
  }
}

fn main() -> u8 {
  options = cli.read<Options>("camtab") catch e { return cli.report(e) }
  run(options.command) catch failure {
    complain(failure.message)
    failure.trouble.exit_code
  }
}
