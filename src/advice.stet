// Puts an answer together from its notes and its verdict, before the shift or partway through it.
import ./conflict_text
import ./day { is_safe_to_follow }
import ./logbook { Logbook }
import ./notes
import ./ordering
import ./plan_text
import ./procedure { Procedure }
import ./remainder
import ./source { is_as_written, is_as_written_unless_waived }
import ./strategy { is_hopeless }
import ./verdict

// The day is on track if no line was missed, and staff can be sure of meeting the rest.
pub data Advice { is_on_track: Bool, text: Text }

// Answers for a shift that hasn't begun. Fails if every plan would rest on when a waived task ends.
pub fn first(procedure: Procedure) -> Advice {
  proved require is_as_written_unless_waived(procedure)
  claim if succeeds { notes.announces_waivers(result.text, procedure) }
  claim if fails { is_hopeless(procedure) }

  // After the waivers' notes, there's just the plan or the conflict.
  claim fails or any notes.render(found, _, body) returned text {
    result.text == text
      and found == notes.of_waivers(procedure)
      and if result.is_on_track {
        shows_plan(body, procedure)
      } else {
        shows_conflict(body, procedure)
      }
  }

  ahead = match verdict.reach(procedure, entries => entries) {
    :controllable(checked) => Advice { is_on_track: true, text: plan_text.render_first(checked) }
    :defeated(found) => Advice { is_on_track: false, text: conflict_text.render_first(found) }
  }

  Advice { ..ahead, text: notes.render(notes.of_waivers(procedure), procedure, ahead.text) }
}

// The plan has passed its check against this very procedure.
spec fn shows_plan(text: [u8], procedure: Procedure) -> Bool {
  any plan_text.render_first(checked) returned rendered {
    text == rendered and identical(checked.procedure, procedure)
  }
}

// The lines that are quoted are the procedure's, and what they say defeats every strategy.
spec fn shows_conflict(text: [u8], procedure: Procedure) -> Bool {
  any verdict.reach(_, _) returned :defeated(found) {
    culprits = found.culprits
    conflict_text.quotes(text, culprits)
      and identical(culprits.statements, procedure.statements)
      and is_as_written(culprits)
      and is_hopeless(culprits)
      and is_hopeless(procedure)
  }
}

// Answers for the rest of the day. Fails if every plan would rest on when a waived task ends.
pub fn later(procedure: Procedure, log: Logbook) -> Advice {
  claim if succeeds { notes.announces_waivers(result.text, procedure) }
  claim before plan_text.render_later(checked, rest) {
    rest.is_of(procedure, log) and is_safe_to_follow(checked.entries, rest)
  }

  // Nothing is ready that the lines put at or after the end of a running task.
  claim before plan_text.render_later(checked, rest) {
    ordering.waits_for_ends(checked.entries, rest)
  }

  // Staff are only refused a waiver, or told of a conflict, if what's left defeats every strategy.
  claim succeeds or leaves_no_hope(procedure, log)
  claim before conflict_text.render_later(_, _) { leaves_no_hope(procedure, log) }

  found = notes.find(procedure, log)
  ahead = look_ahead(procedure, log)
  text = notes.render(found, procedure, ahead.text)
  Advice { is_on_track: ahead.is_on_track and not found.any(note => note.kind == :missed), text }
}

spec fn leaves_no_hope(procedure: Procedure, log: Logbook) -> Bool {
  any remainder.of(whole, known) returned rest {
    identical(whole, procedure) and identical(known, log) and is_hopeless(rest.procedure)
  }
}

// This ignores the lines that were missed.
fn look_ahead(procedure: Procedure, log: Logbook) -> Advice {
  if every event in 0..procedure.names.size { log.has_happened(event) } {
    return Advice { is_on_track: true, text: "Minute {log.now}: every event has happened.\n" }
  }

  if procedure.tasks.any(task => notes.is_overdue(task, log)) {
    return Advice {
      is_on_track: false,
      text: "Minute {log.now}: nothing can be promised while a task is overdue.\n",
    }
  }

  rest = remainder.of(procedure, log)
  match verdict.reach(rest.procedure, entries => ordering.hold_back(entries, rest)) {
    :controllable(checked) => Advice {
      is_on_track: true,
      text: plan_text.render_later(checked, rest),
    }
    :defeated(found) => Advice { is_on_track: false, text: conflict_text.render_later(found, rest) }
  }
}
