// Checks a plan just before it's printed. It reads only the procedure and the plan's own windows
// and instructions, so it doesn't rely on the tightening, or on which instructions were left out.
import ./following { follows, goes_as_planned, keeps_every_line, suits_every_length }
import ./limits { Network, Reach, all_kept }
import ./plan { Entry }
import ./plan_limits
import ./procedure { Procedure }
import ./never_stuck
import ./sheet { Sheet, can_be_followed, covers, lines_are_the_entries }
import ./strategy { Run }

pub type CheckedPlan { pub readonly procedure: read Procedure, pub readonly entries: List<Entry> }
  // Every event is listed once, and each observed task is shown with the procedure's own range.
  claim covers(@procedure, @entries)
  // No range is narrowed: whatever time each task takes, there's a way to follow the plan.
  claim suits_every_length(@procedure, @entries)
  // Staff who follow it are never stuck between two lines, and meet every gap and deadline.
  claim every run: Run {
    if follows(run, @procedure, @entries) {
      keeps_every_line(run, @entries) and goes_as_planned(run, @procedure, @entries)
    }
  }

// Returns none if the plan can't be shown to be right.
pub fn check(procedure: Procedure, take entries: List<Entry>) -> CheckedPlan? {
  claim if result is some(checked) {
    identical(checked.procedure, procedure) and checked.entries == entries
  }

  sheet = try Sheet.of(procedure, entries)
  if not never_stuck.is_certain(sheet) or not keeps_its_promises(sheet) { return none }
  proof can_be_followed(sheet)
  prove every run: Run {
    if follows(run, procedure, entries) {
      keeps_every_line(run, entries) and goes_as_planned(run, procedure, entries)
    }
  } by {
    lines_are_the_entries(sheet, run)
  }

  CheckedPlan { procedure, entries }
}

fn keeps_its_promises(sheet: Sheet) -> Bool {
  claim every run: Run {
    if result and sheet.is_never_early(run) and sheet.is_never_late(run) {
      goes_as_planned(run, sheet.procedure, sheet.entries)
    }
  }

  size = sheet.lines.size
  certain = Network(plan_limits.certain(sheet), size)
  due = Network(plan_limits.due(sheet), size)
  promised = plan_limits.promised(sheet)
  if not promised.all(limit => limit.from < size and limit.to < size) { return false }
  for event in 0..size {
    invariant every run: Run {
      if all_kept(certain.limits, run) and all_kept(due.limits, run) {
        every limit in promised { limit.from >= event or limit.is_kept(run) }
      }
    }

    // Staff can only rely on a chain that goes back to what has happened, and then on to what's
    // due.
    reach = due.extend(certain.extend(Reach(event, size)))
    if not promised.all(limit => limit.from != event or reach.is_within(limit.to, limit.at_most)) {
      return false
    }
  }

  true
}
