// Reads a procedure, and prints a plan for it, or the lines that defeat every strategy.
import cli
import io
import system
import ./audit
import ./conflict
import ./conflict_text
import ./language
import ./plan
import ./plan_text
import ./procedure { Procedure }
import ./tightening

// Checks whether staff can meet a procedure's deadlines, however long its observed tasks take.
data Options {
  file: cli.FileOrDash,  // the procedure, or - for standard input
}

Options is cli.Cli { file as "FILE" }

table Outcome  | exit_code: u8 {
  controllable | 0
  defeated     | 1
  bad_input    | 2
  lost_output  | 3
}

fn check(procedure: Procedure) -> (Outcome, Text) {
  bounds = tightening.tighten(procedure) catch e {
    return (:defeated, conflict_text.render(conflict.isolate(procedure, e.steps)))
  }

  entries = plan.make(procedure, bounds)
  checked = audit.check(procedure, entries) else panic("a plan failed its check")
  (:controllable, plan_text.render(checked))
}

fn report(outcome: Outcome, message: Str) -> u8 {
  io.report(outcome.exit_code, "deadlines: {system.unquoted_line(message)}")
}

fn main() -> u8 {
  options = cli.read<Options>("deadlines") catch e { return cli.report(e) }
  source = io.reader_or_stdin(options.file.path()).read_all() catch e {
    return report(:bad_input, "{e}")
  }

  procedure = language.parse(source) catch e { return report(:bad_input, "{e}") }
  (outcome, text) = check(procedure)
  io.write_stdout(text) catch e { return report(:lost_output, "the output is incomplete: {e}") }
  outcome.exit_code
}
