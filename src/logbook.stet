// Reads the log of all that has happened so far, which README.md describes.
import ./directory { Directory }
import ./procedure { Event, Minutes, Procedure, start }
import ./source { lines_in, says_time, statement_of }
import ./syntax { Problem }

pub data Mistake { line: Int, message: Text }

pub Mistake is Shown {
  fn text(self) -> Text { "log line {@line}: {@message}" }
}

// `statement` is what's written on the line, for quoting it.
pub data Record { minute: Minutes, line: Int, statement: Text }

pub type Logbook {
  pub readonly now: Minutes,
  pub readonly records: Map<Event, Record> = Map(),  // in the log's order
}
  claim every event, record in @records { event != start and record.minute <= @now }

// Returns none for an event that's still to come.
pub fn Logbook.time(self, event: Event) -> Minutes? {
  if event == start { 0 } else { @records.get(event)?.minute }
}

pub fn Logbook.has_happened(self, event: Event) -> Bool { @time(event) is not none }

// Returns whether each record is what its line says, and each line that says anything has a record.
pub spec fn Logbook.is_read_from(self, lines: [[u8]], names: [Text]) -> Bool {
  (every event, record in @records {
    1 <= record.line <= lines.size
      and says_time(lines[record.line - 1], names, event, record.minute)
  })
    and every index, line in lines {
      statement_of(line).is_empty() or any _, record in @records { record.line == index + 1 }
    }
}

// Returns whether each task that has ended had begun by then.
pub spec fn Logbook.has_beginnings(self, procedure: Procedure) -> Bool {
  every event, record in @records {
    if procedure.task_ending_at(event) is some(task) {
      @time(task.from) is some(began) and began <= record.minute
    }
  }
}

// Fails with the first line that's wrong by itself, or else the first that ends a task which hadn't
// begun.
pub fn parse(source: [u8], procedure: Procedure, now: Minutes) -> Logbook {
  claim if succeeds {
    result.now == now and result.is_read_from(lines_in(source), procedure.names)
  }

  claim if succeeds { result.has_beginnings(procedure) }

  directory = Directory.of(procedure.names)
  var log = Logbook { now }
  lines = syntax.split_lines(source)
  for index, bytes in lines {
    invariant log.now == now and log.is_read_from(lines[..index], procedure.names)

    line = index + 1
    log.add_line(bytes, line, directory) catch e { fail Mistake { line, message: e.message } }
  }

  log.check_beginnings(procedure)
  log
}

fn Logbook.add_line(edit self, bytes: [u8], line: Int, directory: Directory) {
  statement = syntax.statement_in(bytes)
  if statement.is_empty() { return }
  words = statement.words().list()
  [name, "at", number] = words else fail Problem { message: "expected `EVENT at MINUTE`" }
  event = directory.find(name)
    else fail Problem { message: "no event named {name} is declared in the procedure" }
  if event == start {
    fail Problem { message: "{name} is the start, which is always at minute 0: leave it out" }
  }

  if @records.get(event) is some(earlier) {
    fail Problem { message: "{name} is already listed on line {earlier.line}" }
  }

  minute = syntax.parse_time_in_shift(number)
  if minute > @now {
    fail Problem { message: "minute {minute} is after now, minute {@now}" }
  }

  @records[event] = Record { minute, line, statement }
}

fn Logbook.check_beginnings(self, procedure: Procedure) {
  claim succeeds == @has_beginnings(procedure)

  for event, record in @records {
    task = procedure.task_ending_at(event) else continue
    (from, to) = (procedure.names[task.from], procedure.names[event])
    began = @time(task.from) else fail Mistake {
      line: record.line,
      message: "{to} ends a task that begins at {from}, which isn't in the log",
    }

    if began > record.minute {
      fail Mistake {
        line: record.line,
        message: "{to} ends a task that begins at {from}, which is later, at minute {began}",
      }
    }
  }
}
