// What's left of a procedure, given the log. It's a procedure too, whose start is this minute, so
// it's planned and checked like any other, and nothing in it can come before now.
import ./day { agrees_with_log, from_now, meets_all_but_missed, unfinished_are_in_range }
import ./following { is_possible }
import ./logbook { Logbook }
import ./notes { is_missed, is_overdue }
import ./procedure { Event, Gap, Minutes, Procedure, Task, start }
import ./strategy { Run }

// Events are numbered in two ways. `whole` and `log` number them as the file does. `procedure` has
// its own numbers, which its plan or conflict uses too. `in_whole` turns those into the file's.
pub data Remainder {
  whole: read Procedure,
  log: read Logbook,
  // It has only the events still to come. Its gaps and tasks keep their lines, and those that were
  // timed from a logged event are timed from its start.
  procedure: Procedure,
  in_whole: List<Event>,
}

// Returns whether it was worked out from these, and has every event that's still to come.
pub spec fn Remainder.is_of(self, whole: Procedure, log: Logbook) -> Bool {
  identical(@whole, whole)
    and identical(@log, log)
    and every event in 0..whole.names.size { log.has_happened(event) or @in_whole.has(event) }
}

// Returns the whole procedure's task that this one is the rest of.
pub fn Remainder.task_in_whole(self, task: Task) -> Task {
  @whole.task_ending_at(@in_whole[task.to]) else panic("a remainder has no new task")
}

pub fn of(whole: Procedure, log: Logbook) -> Remainder {
  require not whole.tasks.any(task => is_overdue(task, log))

  // No range is narrowed: its tasks may end at just the minutes that the unfinished ones still may.
  claim every run: Run {
    if agrees_with_log(run, whole, log) {
      is_possible(from_now(run, result.in_whole, log.now), result.procedure)
        == unfinished_are_in_range(run, whole, log)
    }
  }

  // It asks for no more and no less than the lines that weren't missed.
  claim every run: Run {
    if agrees_with_log(run, whole, log) and unfinished_are_in_range(run, whole, log) {
      from_now(run, result.in_whole, log.now).succeeds_at(result.procedure)
        == meets_all_but_missed(run, whole, log)
    }
  }

  claim result.is_of(whole, log)

  (in_whole, ids) = renumber(whole, log)
  procedure = Procedure {
    names: in_whole.map(event => whole.names[event]),
    gaps: whole.gaps.filter_map(gap => rest_of_gap(gap, log, ids)),
    tasks: whole.tasks.filter_map(task => rest_of_task(task, log, ids)),
    statements: whole.statements,
    waivers: whole.waivers,
  }

  Remainder { whole, log, procedure, in_whole }
}

// Returns whether `later` is the rest of the run, with its events renumbered and counted from now.
spec fn continues(run: Run, later: Run, log: Logbook, ids: Map<Event, Event>) -> Bool {
  run.time(start) == 0
    and later.time(start) == 0
    and (every event, record in log.records { run.time(event) == record.minute })
    and every event, id in ids {
      later.time(id) == run.time(event) - log.now and later.time(id) >= 0
    }
}

// Returns the start and the events still to come, and where each of those is in that list.
fn renumber(whole: Procedure, log: Logbook) -> (List<Event>, Map<Event, Event>) {
  claim every run: Run {
    if agrees_with_log(run, whole, log) {
      later = from_now(run, result.0, log.now)
      continues(run, later, log, result.1) and every id in 0..result.0.size { later.time(id) >= 0 }
    }
  }

  claim every event in 0..whole.names.size { log.has_happened(event) or result.0.has(event) }

  var events: List<Event> = [start], ids = Map<Event, Event>()
  for event in 0..whole.names.size {
    invariant every known, id in ids { 0 < id < events.size and events[id] == known }

    if log.has_happened(event) { continue }
    ids[event] = events.size
    events.push(event)
  }

  (events, ids)
}

// Returns none for a gap that's already met or missed.
fn rest_of_gap(gap: Gap, log: Logbook, ids: Map<Event, Event>) -> Gap? {
  claim every run: Run, later: Run {
    if continues(run, later, log, ids) {
      (if result is some(rest) { later.meets(rest) } else { true })
        == (is_missed(gap, log) or run.meets(gap))
    }
  }

  if is_missed(gap, log) { return none }
  match (log.time(gap.from), log.time(gap.to)) {
    (none, none) => Gap { ..gap, from: ids[gap.from], to: ids[gap.to] }
    (some(from), none) => Gap {
      from: start,
      to: ids[gap.to],
      least: time_until(from + gap.least, log),
      most: gap.most.map(most => from + most - log.now),
      line: gap.line,
    }
    (none, some(to)) => Gap {
      from: start,
      to: ids[gap.from],
      least: if gap.most is some(most) { time_until(to - most, log) } else { 0 },
      most: to - gap.least - log.now,
      line: gap.line,
    }
    (some(_), some(_)) => none
  }
}

// Returns none for a task that has ended. A running one keeps all that's left of its range.
fn rest_of_task(task: Task, log: Logbook, ids: Map<Event, Event>) -> Task? {
  claim (result is none) == log.has_happened(task.to)
  claim every run: Run, later: Run {
    if continues(run, later, log, ids) and result is some(rest) {
      later.is_in_range(rest) == run.is_in_range(task)
    }
  }

  if log.has_happened(task.to) { return none }
  began = log.time(task.from) else return Task { ..task, from: ids[task.from], to: ids[task.to] }
  Task {
    from: start,
    to: ids[task.to],
    shortest: time_until(began + task.shortest, log),
    longest: task.longest.map(longest => began + longest - log.now),
    line: task.line,
  }
}

// There's no time left to wait for a minute that has come.
fn time_until(minute: Int, log: Logbook) -> Minutes { max(minute - log.now, 0) }
