// Restates a plan, and what it has to achieve, as limits between events.
import ./following { is_in_window, is_possible }
import ./limits { Limit, all_kept }
import ./plan { Instruction }
import ./procedure { Event, start }
import ./sheet { Sheet }
import ./strategy { Run }

// Returns the limits that hold so long as staff never act too soon, however late they are.
pub fn certain(sheet: Sheet) -> List<Limit> {
  claim every run: Run {
    if sheet.is_never_early(run) { all_kept(result, run) }
  }

  var found = sheet.procedure.tasks.map(task => Limit {
    from: task.to,
    to: task.from,
    at_most: -task.shortest,
  })

  for event, lines in sheet.lines {
    for line in lines { found.append(lower_limits(line, event)) }
  }

  found
}

fn lower_limits(line: Instruction, event: Event) -> List<Limit> {
  match line {
    :after(anchor, least, _) => [Limit { from: event, to: anchor, at_most: -least }]
    :within(_, _) => []
    // Either the task has ended, or it has run this long and has only so long to go.
    :wait(task, minutes) => {
      begun = Limit { from: event, to: task.from, at_most: -min(minutes, task.shortest) }
      longest = task.longest else return [begun]
      [begun, Limit { from: event, to: task.to, at_most: max(longest - minutes, 0) }]
    }
  }
}

// Returns the limits by which each event is due: those that staff are given, and the tasks' longest
// times.
pub fn due(sheet: Sheet) -> List<Limit> {
  claim every run: Run {
    if is_possible(run, sheet.procedure) { all_kept(result, run) == sheet.is_never_late(run) }
  }

  // Staff who follow the plan only miss a limit if they're held back when it falls due.
  claim every run: Run {
    every limit in result {
      if sheet.is_followed(run)
          and sheet.allows(run, limit.to, run.time(limit.from) + limit.at_most) {
        limit.is_kept(run)
      }
    }
  }

  var found = sheet.procedure.tasks.filter_map(task => Limit {
    from: task.from,
    to: task.to,
    at_most: try task.longest,
  })

  for event, lines in sheet.lines {
    found.append(lines.filter_map(line => upper_limit(line, event)))
  }

  found
}

fn upper_limit(line: Instruction, event: Event) -> Limit? {
  match line {
    :after(anchor, _, some(most)) | :within(anchor, most) => Limit {
      from: anchor,
      to: event,
      at_most: most,
    }
    :after(_, _, none) | :wait(_, _) => none
  }
}

// Returns what the plan has to achieve: each gap, and each window that it shows.
pub fn promised(sheet: Sheet) -> List<Limit> {
  claim every run: Run {
    if run.time(start) == 0 and all_kept(result, run) {
      (every gap in sheet.procedure.gaps { run.meets(gap) })
        and every entry in sheet.entries { is_in_window(run, entry) }
    }
  }

  var found = List<Limit>()
  for gap in sheet.procedure.gaps { found.append(between(gap.from, gap.to, gap.least, gap.most)) }
  for entry in sheet.entries {
    found.append(between(start, entry.event, entry.earliest, entry.latest))
  }

  found
}

fn between(from: Event, to: Event, least: Int, most: Int?) -> List<Limit> {
  lower = Limit { from: to, to: from, at_most: -least }
  if most is some(at_most) { [lower, Limit { from, to, at_most }] } else { [lower] }
}
