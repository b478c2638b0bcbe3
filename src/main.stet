// Reads a procedure, and says whether its deadlines can always be met.
import cli
import io
import system
import ./language
import ./tightening

// Checks whether staff can meet a procedure's deadlines, however long its observed tasks take.
data Options {
  file: cli.FileOrDash,  // the procedure, or - for standard input
}

Options is cli.Cli { file as "FILE" }

table Outcome  | exit_code: u8 {
  controllable | 0
  defeated     | 1
  bad_input    | 2
}

fn report(outcome: Outcome, message: Str) -> u8 {
  io.report(outcome.exit_code, "deadlines: {system.unquoted_line(message)}")
}

fn main() -> u8 {
  options = cli.read<Options>("deadlines") catch e { return cli.report(e) }
  source = io.reader_or_stdin(options.file.path()).read_all() catch e {
    return report(:bad_input, "{e}")
  }

  procedure = language.parse(source) catch e { return report(:bad_input, "{e}") }
  _ = tightening.tighten(procedure) catch _ {
    Console.print("Not controllable: no strategy can always succeed.")
    return Outcome.defeated.exit_code
  }

  Console.print("Controllable: staff can always succeed.")
  Outcome.controllable.exit_code
}
