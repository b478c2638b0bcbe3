// Reads a procedure, and prints a plan for it, or the lines that defeat every strategy. With a log
// of what has happened, it does that for the rest of the day.
import cli
import io
import system
import ./advice { Advice }
import ./language
import ./logbook { Logbook }
import ./notes
import ./procedure { Procedure }
import ./source { drops_nothing, has_statements_of, is_as_written, lines_in }
import ./syntax
import ./waiver

// Checks whether staff can meet a procedure's deadlines, however long its observed tasks take.
data Options {
  file: cli.FileOrDash,  // the procedure, or - for standard input
  log: cli.FileOrDash?,  // all that has happened so far
  now: Text?,            // the minutes since the start
  waive: List<Text>,     // set aside the range or deadline on this line
}
  where (log is none) == (now is none), "--log and --now go together",
    file.text() != "-" or log?.text() != "-", "FILE and --log can't both be standard input"

Options is cli.Cli {
  file as "FILE", log as "--log LOG", now as "--now MINUTE", waive as "--waive LINE"
}

table Outcome | exit_code: u8 {
  on_track    | 0
  off_track   | 1
  bad_input   | 2
  lost_output | 3
}

// Whatever is printed is the answer for the procedure in the file that was read, less the waived
// lines, and for the log if there is one. It begins with a note for each line that was set aside.
claim before io.write_stdout(printed) {
  any waiver.apply(written, lines) returned procedure {
    was_read(written)
      and waiver.sets_aside(procedure, written, lines)
      and notes.announces_waivers(printed, procedure)
      and is_answer_for(printed, procedure, written)
  }
}

claim never uses Stdout except [io.write_stdout, cli.read, cli.report]

spec fn was_read(written: Procedure) -> Bool {
  any io.Reader.read_all(_) returned bytes {
    has_statements_of(written, lines_in(bytes))
      and drops_nothing(written)
      and is_as_written(written)
  }
}

spec fn is_answer_for(printed: [u8], procedure: Procedure, written: Procedure) -> Bool {
  any answer(options) returned _ {
    if options.log is none {
      any advice.first(asked) returned given {
        printed == given.text and identical(asked, procedure)
      }
    } else {
      any advice.later(asked, log) returned given {
        printed == given.text and identical(asked, procedure) and was_logged(log, written)
      }
    }
  }
}

spec fn was_logged(log: Logbook, written: Procedure) -> Bool {
  any io.Reader.read_all(_) returned bytes {
    log.is_read_from(lines_in(bytes), written.names) and log.has_beginnings(written)
  }
}

type BadNow { message: Text }

BadNow is Shown {
  fn text(self) -> Text { "--now: {@message}" }
}

// Fails if an input can't be read or used.
fn answer(options: Options) -> Advice {
  now = options.now.map(word => syntax.parse_time_in_shift(word)) catch e {
    fail BadNow { message: e.message }
  }

  waived = options.waive.map(word => waiver.parse_line(word))
  written = language.parse(io.reader_or_stdin(options.file.path()).read_all())
  procedure = waiver.apply(written, waived)
  (some(file), some(minute)) = (options.log, now) else return advice.first(procedure)
  log = logbook.parse(io.reader_or_stdin(file.path()).read_all(), written, minute)
  advice.later(procedure, log)
}

fn report(outcome: Outcome, message: Str) -> u8 {
  io.report(outcome.exit_code, "deadlines: {system.unquoted_line(message)}")
}

// This message has several lines, which `report` would join and cut short.
fn refuse(refusal: waiver.Refusal) -> u8 {
  io.print_error("deadlines: {refusal}")
  Outcome.bad_input.exit_code
}

fn main() -> u8 {
  options = cli.read<Options>("deadlines", reject_repeats: true) catch e { return cli.report(e) }
  given = answer(options) catch e {
    return if e is waiver.Refusal(refusal) { refuse(refusal) } else { report(:bad_input, "{e}") }
  }

  io.write_stdout(given.text) catch e {
    return report(:lost_output, "the output is incomplete: {e}")
  }

  outcome: Outcome = if given.is_on_track { :on_track } else { :off_track }
  outcome.exit_code
}
