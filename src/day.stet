// The ways in which the day may still go, given the log. Only claims use this.
import ./following { follows_lines, keeps_every_line, lines_of }
import ./logbook { Logbook }
import ./notes { is_missed }
import ./plan { Entry }
import ./procedure { Event, Gap, Procedure, start }
import ./remainder { Remainder }
import ./strategy { Run }

// What happened is fact, and every other event happens now or later.
pub spec fn may_be_at(event: Event, minute: Int, log: Logbook) -> Bool {
  if event == start { return minute == 0 }
  if log.records.get(event) is some(record) { minute == record.minute } else { minute >= log.now }
}

pub spec fn agrees_with_log(run: Run, procedure: Procedure, log: Logbook) -> Bool {
  every event: Event {
    if event < procedure.names.size or log.has_happened(event) {
      may_be_at(event, run.time(event), log)
    }
  }
}

pub spec fn is_met_at(gap: Gap, from: Int, to: Int, log: Logbook) -> Bool {
  may_be_at(gap.from, from, log)
    and may_be_at(gap.to, to, log)
    and to - from >= gap.least
    and (if gap.most is some(most) { to - from <= most } else { true })
}

// This takes the gap alone.
pub spec fn can_be_met(gap: Gap, log: Logbook) -> Bool {
  any from: Int, to: Int { is_met_at(gap, from, to, log) }
}

pub spec fn unfinished_are_in_range(run: Run, procedure: Procedure, log: Logbook) -> Bool {
  every task in procedure.tasks { log.has_happened(task.to) or run.is_in_range(task) }
}

pub spec fn meets_all_but_missed(run: Run, procedure: Procedure, log: Logbook) -> Bool {
  every gap in procedure.gaps { is_missed(gap, log) or run.meets(gap) }
}

pub spec fn breaks_line(run: Run, procedure: Procedure, line: Int) -> Bool {
  (any gap in procedure.gaps { gap.line == line and not run.meets(gap) })
    or any task in procedure.tasks { task.line == line and not run.is_in_range(task) }
}

// The run of just these events, with its minutes counted from now, and its start moved there.
pub spec fn from_now(run: Run, events: [Event], now: Int) -> Run {
  claim every id, event in events {
    result.time(id) == if event == start { 0 } else { run.time(event) - now }
  }

  Run { times: events.map(event => if event == start { 0 } else { run.time(event) - now }) }
}

// Returns whether staff who follow the remainder's plan, from now on, are never stuck and meet
// every line of the whole procedure that wasn't missed.
pub spec fn is_safe_to_follow(entries: [Entry], rest: Remainder) -> Bool {
  every run: Run {
    later = from_now(run, rest.in_whole, rest.log.now)
    if agrees_with_log(run, rest.whole, rest.log)
        and unfinished_are_in_range(run, rest.whole, rest.log)
        and (every entry in entries { follows_lines(later, entry.event, lines_of(entry)) }) {
      keeps_every_line(later, entries) and meets_all_but_missed(run, rest.whole, rest.log)
    }
  }
}
