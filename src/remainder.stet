// What's left of a procedure, given the log. It's a procedure too, whose start is this minute, so
// it's planned and checked like any other, and nothing in it can come before now.
import ./logbook { Logbook }
import ./notes { is_missed, is_overdue }
import ./procedure { Event, Gap, Minutes, Procedure, Task, start }

pub data Remainder {
  // It has only the events still to come. Its gaps and tasks keep their lines, and those that were
  // timed from a logged event are timed from its start.
  procedure: Procedure,
  // Where each of its events is in the whole procedure.
  events: List<Event>,
}

pub fn of(whole: Procedure, log: Logbook) -> Remainder {
  require not whole.tasks.any(task => is_overdue(task, log))

  var events: List<Event> = [start], ids = Map<Event, Event>()
  for event in 0..whole.names.size {
    if log.has_happened(event) { continue }
    ids[event] = events.size
    events.push(event)
  }

  procedure = Procedure {
    names: events.map(event => whole.names[event]),
    gaps: whole.gaps.filter_map(gap => rest_of_gap(gap, log, ids)),
    tasks: whole.tasks.filter_map(task => rest_of_task(task, log, ids)),
    statements: whole.statements,
  }

  Remainder { procedure, events }
}

// Returns none for a gap that's already met or missed.
fn rest_of_gap(gap: Gap, log: Logbook, ids: Map<Event, Event>) -> Gap? {
  if is_missed(gap, log) { return none }
  match (log.time(gap.from), log.time(gap.to)) {
    (none, none) => Gap { ..gap, from: ids[gap.from], to: ids[gap.to] }
    (some(from), none) => Gap {
      from: start,
      to: ids[gap.to],
      least: time_until(from + gap.least, log),
      most: gap.most.map(most => from + most - log.now),
      line: gap.line,
    }
    (none, some(to)) => Gap {
      from: start,
      to: ids[gap.from],
      least: if gap.most is some(most) { time_until(to - most, log) } else { 0 },
      most: to - gap.least - log.now,
      line: gap.line,
    }
    (some(_), some(_)) => none
  }
}

// Returns none for a task that has ended. A running one keeps all that's left of its range.
fn rest_of_task(task: Task, log: Logbook, ids: Map<Event, Event>) -> Task? {
  if log.has_happened(task.to) { return none }
  began = log.time(task.from) else return Task { ..task, from: ids[task.from], to: ids[task.to] }
  Task {
    from: start,
    to: ids[task.to],
    shortest: time_until(began + task.shortest, log),
    longest: began + task.longest - log.now,
    line: task.line,
  }
}

// There's no time left to wait for a minute that has come.
fn time_until(minute: Int, log: Logbook) -> Minutes { max(minute - log.now, 0) }
