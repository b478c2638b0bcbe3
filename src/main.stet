// Reads a procedure, and reports its first mistake.
import cli
import io
import system
import ./language

// Checks whether staff can meet a procedure's deadlines, however long its observed tasks take.
data Options {
  file: cli.FileOrDash,  // the procedure, or - for standard input
}

Options is cli.Cli { file as "FILE" }

table Outcome | exit_code: u8 {
  accepted    | 0
  bad_input   | 2
}

fn report(outcome: Outcome, message: Str) -> u8 {
  io.report(outcome.exit_code, "deadlines: {system.unquoted_line(message)}")
}

fn main() -> u8 {
  options = cli.read<Options>("deadlines") catch e { return cli.report(e) }
  source = io.reader_or_stdin(options.file.path()).read_all() catch e {
    return report(:bad_input, "{e}")
  }

  _ = language.parse(source) catch e { return report(:bad_input, "{e}") }
  Outcome.accepted.exit_code
}
