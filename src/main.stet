// The command camtab. This is the only module that uses files or prints.
import cli
import io
import system
import ./legacy { Legacy }

// Writes cam tables that allow for each device's delay.
data Options { command: Command }

type Command =
  | show(table: cli.File)  // list a table's rows, as the old reader sees them

Options is cli.Cli { command as "COMMAND" }

table Trouble | exit_code: u8 {
  bad_input   | 2
  not_written | 3
}

type Failure { trouble: Trouble, message: Text }

fn print(text: Str) {
  io.write_stdout(text) catch e {
    fail Failure { trouble: :not_written, message: "the output is incomplete: {e}" }
  }
}

fn show(file: cli.File) -> u8 {
  bytes = io.read(file.path()) catch e {
    fail Failure { trouble: :bad_input, message: e.unquoted() }
  }

  playback = Legacy.play(bytes) catch e {
    fail Failure { trouble: :bad_input, message: "{file.text()}: {e.message}" }
  }

  print(playback.listing())
  0
}

fn run(command: Command) -> u8 {
  match command {
    :show(file) => show(file)
  }
}

fn main() -> u8 {
  options = cli.read<Options>("camtab") catch e { return cli.report(e) }
  run(options.command) catch failure {
    io.report(failure.trouble.exit_code, "camtab: {system.unquoted_line(failure.message)}")
  }
}
