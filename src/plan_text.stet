// Words a plan for the staff who follow it.
import ./audit { CheckedPlan }
import ./plan { Entry, Instruction }
import ./procedure { Event, Minutes, Procedure, Task, start }
import ./summary
import ./wording { minutes, span }

pub fn render_first(checked: CheckedPlan) -> Text {
  names = checked.procedure.names
  every_gap = if checked.procedure.waivers.is_empty() { "every gap" } else { "every other gap" }
  var text = "Controllable: keep to every line below, and {every_gap} and deadline will be met.\n\n"
  text.add("{names[start]}: minute 0\n")
  text.add(listing(checked, none, task => observed(task, names)))
  text
}

// Words the summary and the plan for a remainder. `events` has its events' places in `whole`.
pub fn render_later(checked: CheckedPlan, now: Minutes, whole: Procedure, events: [Event]) -> Text {
  names = checked.procedure.names
  var text = "Minute {now}: keep to every line below, "
  text.add("and every remaining gap and deadline will be met.\n\n")
  text.add("Ready now: {name_list(summary.ready(checked.entries), names)}\n")
  if summary.due_first(checked.entries) is some(due) {
    text.add("Due by minute {now + due.latest}, or sooner if a line below says so: ")
    text.add("{name_list(due.events, names)}\n")
  }

  text.add("\n")
  text.add(listing(checked, now, task => {
    written = whole.task_ending_at(events[task.to]) else panic("a remainder has no new task")
    observed(written, whole.names)
  }))

  text
}

fn name_list(events: [Event], names: [Text]) -> Text {
  if events.is_empty() { "nothing" } else { events.map(event => names[event]).join(", ") }
}

// `now` is none in the first plan. In a later one, it's the minute that the start stands for.
fn listing(checked: CheckedPlan, now: Minutes?, describe_task: fn(Task) -> Text) -> Text {
  names = checked.procedure.names
  origin = now else 0
  var text = ""
  for entry in checked.entries {
    match entry.timing {
      :observed(task) => {
        text.add("{names[entry.event]}: expect {window(entry, origin)}\n")
        text.add("  {describe_task(task)}\n")
      }
      :chosen(instructions) => {
        text.add("{names[entry.event]}: do {window(entry, origin)}\n")
        for instruction in instructions { text.add("  {describe(instruction, names, now)}\n") }
      }
    }
  }

  text
}

fn observed(task: Task, names: [Text]) -> Text {
  range = if task.longest is some(longest) { span(task.shortest, longest) } else { "any time" }
  "observed, {range} after {names[task.from]}"
}

fn window(entry: Entry, origin: Minutes) -> Text {
  earliest = origin + entry.earliest
  latest = origin + (entry.latest else return "at minute {earliest} or later")
  if latest == earliest { return "at minute {latest}" }
  "from minute {earliest} to {latest}"
}

fn describe(instruction: Instruction, names: [Text], now: Minutes?) -> Text {
  match instruction {
    :after(anchor, 0, none) => "not before {names[anchor]}"
    :after(anchor, 0, some(0)) => "as soon as {names[anchor]} happens"
    :after(anchor, least, none) => "at least {minutes(least)} after {names[anchor]}"
    :after(anchor, least, some(most)) => "{span(least, most)} after {names[anchor]}"
    :within(anchor, 0) => "if {names[anchor]} happens first, at once"
    :within(anchor, most) => "if {names[anchor]} happens first, at most {minutes(most)} after it"
    :wait(task, limit) => {
      end = if task.from == start and now is some(origin) {
        "minute {origin + limit}"
      } else {
        "{minutes(limit)} after {names[task.from]}"
      }

      "wait for {names[task.to]} or until {end}, whichever is first"
    }
  }
}
