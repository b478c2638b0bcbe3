// Finds the lines of a procedure that staff have waived, or that the day has already broken.
import ./day { agrees_with_log, breaks_line, can_be_met, is_met_at }
import ./logbook { Logbook }
import ./procedure { Gap, Procedure, Task }
import ./source { is_as_written_unless_waived }
import ./strategy { Run }

pub table Kind | label: Str {
  missed       | "Missed"
  out_of_range | "Out of range"
  overdue      | "Overdue"
  waived       | "Waived"
}

pub data Note { kind: Kind, line: Int }

// Returns the notes in line order.
pub fn find(procedure: Procedure, log: Logbook) -> List<Note> {
  claim every line: Int {
    (any note in result { note.kind == :missed and note.line == line })
      == any gap in procedure.gaps { gap.line == line and is_missed(gap, log) }
  }

  claim has_waivers_of(result, procedure)

  // There's no false alarm: unless it's waived, a noted line is broken however the day goes on.
  claim every run: Run {
    if is_as_written_unless_waived(procedure) and agrees_with_log(run, procedure, log) {
      every note in result {
        if note.kind == :waived {
          procedure.waives(note.line)
        } else {
          breaks_line(run, procedure, note.line)
        }
      }
    }
  }

  of_gaps = procedure.gaps
    .filter(gap => is_missed(gap, log))
    .map(gap => Note { kind: :missed, line: gap.line })
  of_tasks = procedure.tasks.filter_map(task => trouble(task, log)
    .map(kind => Note { kind, line: task.line }))
  prove every run: Run {
    if is_as_written_unless_waived(procedure) and agrees_with_log(run, procedure, log) {
      (every note in of_gaps { breaks_line(run, procedure, note.line) })
        and every note in of_tasks { breaks_line(run, procedure, note.line) }
    }
  }

  (of_gaps + of_tasks + of_waivers(procedure)).sorted_by(note => note.line)
}

// These are the only notes that there can be without a log.
pub fn of_waivers(procedure: Procedure) -> List<Note> {
  claim has_waivers_of(result, procedure)

  procedure.waivers.map(line => Note { kind: :waived, line })
}

// Words the notes, and puts them before the answer.
pub fn render(found: [Note], procedure: Procedure, answer: Str) -> Text {
  claim result
    == if found.is_empty() {
      answer.bytes
    } else {
      wording(found, procedure) + "\n".bytes + answer.bytes
    }

  claim if has_waivers_of(found, procedure) { announces_waivers(result, procedure) }

  var text = ""
  for at, note in found {
    invariant text == wording(found[..at], procedure)

    text.add("{note.kind.label}: {procedure.quote(note.line)}\n")
  }

  if not found.is_empty() { text.add("\n") }

  text.add(answer)
  text
}

// Returns whether the text begins with notes that quote each waived line.
pub spec fn announces_waivers(text: [u8], procedure: Procedure) -> Bool {
  any found: List<Note> {
    has_waivers_of(found, procedure) and wording(found, procedure).is_prefix_of(text)
  }
}

spec fn has_waivers_of(found: [Note], procedure: Procedure) -> Bool {
  every line: Int {
    (any note in found { note.kind == :waived and note.line == line }) == procedure.waives(line)
  }
}

spec fn wording(found: [Note], procedure: Procedure) -> [u8] {
  found.flat_map(
    note => "{note.kind.label}: line {note.line}: {procedure.statements.get(note.line) else ""}\n".bytes
  )
}

// Returns whether the gap, taken alone, can no longer be met.
pub fn is_missed(gap: Gap, log: Logbook) -> Bool {
  claim if result { not can_be_met(gap, log) }

  // A file can't have an empty range.
  claim result or can_be_met(gap, log) or (gap.most is some(most) and most < gap.least)

  from = log.time(gap.from)
  to = log.time(gap.to)

  // If it can be met at all, it's met at these two minutes.
  spec soonest_from = if from is some(time) {
    time
  } else {
    max(log.now, (to else log.now) - (gap.most else gap.least))
  }

  spec soonest_to = if to is some(time) { time } else { max(log.now, soonest_from + gap.least) }
  prove if is_met_at(gap, soonest_from, soonest_to, log) { can_be_met(gap, log) }

  // This is its length if the rest happens now. Waiting lengthens it only if `to` is still to come,
  // and shortens it only if `from` is.
  length = (to else log.now) - (from else log.now)
  (to is not none and length < gap.least)
    or (from is not none and gap.most is some(most) and length > most)
}

pub fn is_overdue(task: Task, log: Logbook) -> Bool {
  log.time(task.from) is some(began)
    and not log.has_happened(task.to)
    and task.longest is some(longest)
    and log.now > began + longest
}

fn trouble(task: Task, log: Logbook) -> Kind? {
  if is_overdue(task, log) { return :overdue }
  length = (try log.time(task.to)) - (try log.time(task.from))
  if task.shortest <= length <= (task.longest else length) { none } else { :out_of_range }
}
