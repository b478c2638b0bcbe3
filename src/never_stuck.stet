// Checks that a plan never leaves staff stuck, with one line saying that an event is due while
// another holds it back.
//
// Suppose that a limit is the first to be missed. Until it falls due, all has gone to plan, so each
// chain of limits that ends by then has been kept. It's enough that such chains show that all the
// event waits for has come. Limits that fall due in the same minute are taken in order of `levels`.
part proofs/never_stuck

import ./following { holds_back }
import ./limits { Limit, Network, Reach, all_kept }
import ./plan { Elapsed, Instruction }
import ./plan_limits
import ./procedure { Event, Task }
import ./sheet { Sheet, nothing_precedes_the_start }
import ./strategy { Run }

pub fn is_certain(sheet: Sheet) -> Bool {
  claim every run: Run {
    if result and sheet.is_followed(run) { sheet.is_never_late(run) }
  }

  size = sheet.lines.size
  levels = levels_in(sheet)
  certain = Network(plan_limits.certain(sheet), size)
  due = Network(plan_limits.due(sheet), size)
  if not due.limits.all(limit => leads_forward(limit, levels)) { return false }
  for event in 0..size {
    invariant every limit in due.limits {
      limit.from >= event or is_kept_in_turn(sheet, due.limits, levels, limit)
    }

    past = certain.extend(Reach(event, size))
    view = View { sheet, levels, past, to_come: due.extend(past) }
    if not due.limits.all(limit => limit.from != event or view.allows_when_due(limit)) {
      return false
    }

    prove every limit in due.limits {
      if limit.from == event { is_kept_in_turn(sheet, due.limits, levels, limit) }
    } by {
      prove every run: Run {
        if sheet.is_followed(run) and earlier_are_kept(run, due.limits, levels, limit) {
          limit.is_kept(run)
        }
      } by {
        cut_off_keeps_all(run, due.limits, levels, limit)
        prove past.holds(run)
        prove past.holds(cut_off(run, levels, limit))
        prove view.holds(run, limit)
        prove sheet.allows(run, limit.to, due_at(limit, run))
      }
    }
  }

  prove every run: Run {
    if sheet.is_followed(run) { all_kept(due.limits, run) }
  } by {
    prove every limit in due.limits { limit.is_kept(run) } by {
      none_is_first_missed(sheet, run, due.limits, levels, limit)
    }
  }

  true
}

// Within a minute, staff first see which tasks have ended, and then act in order of rank. A task
// that takes no time ends in its turn.
fn levels_in(sheet: Sheet) -> List<Size> {
  claim result.size == sheet.lines.size

  var levels: List<Size> = sheet.ranks.map(rank => rank + 1)
  for task in sheet.procedure.tasks {
    if not task.takes_no_time() { levels[task.to] = 0 }
  }

  levels
}

// Returns whether a limit never falls due before the event that it counts from.
fn leads_forward(limit: Limit, levels: [Size]) -> Bool {
  limit.from < levels.size
    and limit.to < levels.size
    and (limit.at_most > 0 or (limit.at_most == 0 and levels[limit.from] <= levels[limit.to]))
}

// What's known once an event has happened. `past` holds however late staff are, and `to_come` holds
// until they first miss a limit.
type View { sheet: read Sheet, levels: [Size], past: read Reach, to_come: Reach }

// Returns whether nothing holds an event back when this limit on it falls due.
fn View.allows_when_due(self, limit: Limit) -> Bool {
  claim every run: Run {
    if result and @holds(run, limit) { @sheet.allows(run, limit.to, due_at(limit, run)) }
  }

  @sheet.lines[limit.to].all(line => match line {
    :after(anchor, least, _) => @has_passed(anchor, least, limit)
    :within(_, _) => true
    :wait(task, minutes) => @has_passed(task.to, 0, limit)
      or @has_passed(task.from, minutes, limit)
      or @has_been_waited_out(task, minutes, limit)
  })
}

fn View.has_passed(self, anchor: Event, minutes: Elapsed, limit: Limit) -> Bool {
  claim every run: Run {
    if result and @holds(run, limit) { run.time(anchor) + minutes <= due_at(limit, run) }
  }

  @to_come.is_within(anchor, limit.at_most - minutes)
    and (minutes > 0 or @levels[anchor] < @levels[limit.to])
}

// Returns whether an earlier event has waited for the same task, and leaves time for the rest.
fn View.has_been_waited_out(self, task: Task, minutes: Elapsed, limit: Limit) -> Bool {
  claim every run: Run {
    if result and @holds(run, limit) {
      not holds_back(:wait(task, minutes), run, due_at(limit, run))
    }
  }

  any event in 0..@sheet.lines.size {
    @past.is_within(event, limit.at_most)
      and @sheet.lines[event].any(
        line => line is :wait(same, waited)
          and same == task
          and @past.is_within(event, limit.at_most - (minutes - waited))
      )
  }
}
