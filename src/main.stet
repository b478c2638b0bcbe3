// Reads a procedure, and prints a plan for it, or the lines that defeat every strategy. With a log
// of what has happened, it does that for the rest of the day.
import cli
import io
import system
import ./advice
import ./conflict_text
import ./language
import ./logbook
import ./notes
import ./plan_text
import ./procedure { Procedure }
import ./source {
  drops_nothing, has_statements_of, is_as_written, is_as_written_unless_waived, lines_in,
}
import ./strategy { is_hopeless }
import ./verdict
import ./waiver

// Checks whether staff can meet a procedure's deadlines, however long its observed tasks take.
data Options {
  file: cli.FileOrDash,  // the procedure, or - for standard input
  log: cli.FileOrDash?,  // all that has happened so far
  now: Text?,            // the minutes since the start
  waive: List<Text>,     // set aside the range or deadline on this line
}
  where (log is none) == (now is none), "--log and --now go together",
    file.text() != "-" or log?.text() != "-", "FILE and --log can't both be standard input"

Options is cli.Cli {
  file as "FILE", log as "--log LOG", now as "--now MINUTE", waive as "--waive LINE"
}

table Outcome  | exit_code: u8 {
  controllable | 0
  defeated     | 1
  on_track     | 0
  off_track    | 1
  bad_input    | 2
  lost_output  | 3
}

// Whatever is printed is the answer for the procedure in the file that was read, less the waived
// lines, and for the log if there is one. It begins with a note for each line that was set aside.
claim before io.write_stdout(printed) {
  any answer(options) returned _ {
    any io.Reader.read_all(_) returned bytes {
      any waiver.apply(written, lines) returned left {
        is_read_from(written, bytes)
          and waiver.sets_aside(left, written, lines)
          and notes.announces_waivers(printed, left)
          and if options.log is none {
            any check(procedure) returned given {
              identical(procedure, left) and any notes.render(found, _, rest) returned text {
                printed == text and rest == given.1 and found == notes.of_waivers(left)
              }
            }
          } else {
            any advice.give(procedure, log) returned given {
              printed == given.text
                and identical(procedure, left)
                and log.has_beginnings(written)
                and any io.Reader.read_all(_) returned logged {
                  log.is_read_from(lines_in(logged), procedure.names)
                }
            }
          }
      }
    }
  }
}

claim never uses Stdout except [io.write_stdout, cli.read, cli.report]

spec fn is_read_from(procedure: Procedure, bytes: [u8]) -> Bool {
  has_statements_of(procedure, lines_in(bytes))
    and drops_nothing(procedure)
    and is_as_written(procedure)
}

// Fails if every plan would rest on when a waived task ends.
fn check(procedure: Procedure) -> (Outcome, Text) {
  proved require is_as_written_unless_waived(procedure)

  // A plan is only given once it has passed its check against this very procedure.
  claim fails or result.0 == :defeated or any plan_text.render(checked) returned text {
    result.0 == :controllable and result.1 == text and identical(checked.procedure, procedure)
  }

  claim if fails { is_hopeless(procedure) }

  // The lines that are quoted are the procedure's, and what they say defeats every strategy.
  claim fails or result.0 == :controllable or any verdict.reach(_, _) returned :defeated(found) {
    culprits = found.culprits
    conflict_text.quotes(result.1, culprits)
      and identical(culprits.statements, procedure.statements)
      and is_as_written(culprits)
      and is_hopeless(culprits)
      and is_hopeless(procedure)
  }

  match verdict.reach(procedure, entries => entries) {
    :controllable(checked) => (:controllable, plan_text.render(checked))
    :defeated(found) => (:defeated, conflict_text.render(found))
  }
}

type BadNow { message: Text }

BadNow is Shown {
  fn text(self) -> Text { "--now: {@message}" }
}

// Fails if an input can't be read or used.
fn answer(options: Options) -> (Outcome, Text) {
  now = options.now.map(word => logbook.parse_minute(word)) catch e {
    fail BadNow { message: e.message }
  }

  waived = options.waive.map(word => waiver.parse_line(word))
  written = language.parse(io.reader_or_stdin(options.file.path()).read_all())
  procedure = waiver.apply(written, waived)
  (some(file), some(minute)) = (options.log, now) else {
    (outcome, text) = check(procedure)
    return (outcome, notes.render(notes.of_waivers(procedure), procedure, text))
  }

  log = logbook.parse(io.reader_or_stdin(file.path()).read_all(), written, minute)
  given = advice.give(procedure, log)
  (if given.is_on_track { :on_track } else { :off_track }, given.text)
}

fn report(outcome: Outcome, message: Str) -> u8 {
  io.report(outcome.exit_code, "deadlines: {system.unquoted_line(message)}")
}

// This message has several lines, which `report` would join and cut short.
fn refuse(refusal: waiver.Refusal) -> u8 {
  io.print_error("deadlines: {refusal}")
  Outcome.bad_input.exit_code
}

fn main() -> u8 {
  options = cli.read<Options>("deadlines", reject_repeats: true) catch e { return cli.report(e) }
  (outcome, text) = answer(options) catch e {
    return if e is waiver.Refusal(refusal) { refuse(refusal) } else { report(:bad_input, "{e}") }
  }

  io.write_stdout(text) catch e { return report(:lost_output, "the output is incomplete: {e}") }
  outcome.exit_code
}
