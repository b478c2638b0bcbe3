// Words a plan for the staff who follow it.
import ./audit { CheckedPlan }
import ./plan { Entry, Instruction }
import ./procedure { Event, Minutes, Procedure, Task, start }
import ./remainder { Remainder }
import ./summary
import ./wording { minutes, span }

// The first plan is for the whole procedure. A later one is for a remainder, whose start is now.
type Occasion = first | later(read Remainder)

// Returns the minute of the shift that the plan's start stands for.
fn Occasion.origin(self) -> Minutes {
  match self {
    :first => 0
    :later(rest) => rest.log.now
  }
}

pub fn render_first(checked: CheckedPlan) -> Text {
  names = checked.procedure.names
  every_gap = if checked.procedure.waivers.is_empty() { "every gap" } else { "every other gap" }
  var text = "Controllable: keep to every line below, and {every_gap} and deadline will be met.\n\n"
  text.add("{names[start]}: minute 0\n")
  text.add(listing(checked, :first))
  text
}

// Words the summary and the plan for a remainder.
pub fn render_later(checked: CheckedPlan, rest: Remainder) -> Text {
  names = checked.procedure.names
  now = rest.log.now
  var text = "Minute {now}: keep to every line below, "
  text.add("and every remaining gap and deadline will be met.\n\n")
  text.add("Ready now: {name_list(summary.ready(checked.entries), names)}\n")
  if summary.due_first(checked.entries) is some(due) {
    text.add("Due by minute {now + due.latest}, or sooner if a line below says so: ")
    text.add("{name_list(due.events, names)}\n")
  }

  text.add("\n")
  text.add(listing(checked, :later(rest)))
  text
}

fn name_list(events: [Event], names: [Text]) -> Text {
  if events.is_empty() { "nothing" } else { events.map(event => names[event]).join(", ") }
}

fn listing(checked: CheckedPlan, occasion: Occasion) -> Text {
  names = checked.procedure.names
  origin = occasion.origin()
  var text = ""
  for entry in checked.entries {
    match entry.timing {
      :observed(task) => {
        text.add("{names[entry.event]}: expect {window(entry, origin)}\n")
        text.add("  {describe_task(task, names, occasion)}\n")
      }
      :chosen(instructions) => {
        text.add("{names[entry.event]}: do {window(entry, origin)}\n")
        for instruction in instructions { text.add("  {describe(instruction, names, occasion)}\n") }
      }
    }
  }

  text
}

// A later plan shows a task's own beginning and its whole range, even if it's already running.
fn describe_task(task: Task, names: [Text], occasion: Occasion) -> Text {
  match occasion {
    :first => observed(task, names)
    :later(rest) => observed(rest.task_in_whole(task), rest.whole.names)
  }
}

fn observed(task: Task, names: [Text]) -> Text {
  range = if task.longest is some(longest) { span(task.shortest, longest) } else { "any time" }
  "observed, {range} after {names[task.from]}"
}

fn window(entry: Entry, origin: Minutes) -> Text {
  earliest = origin + entry.earliest
  latest = origin + (entry.latest else return "at minute {earliest} or later")
  if latest == earliest { return "at minute {latest}" }
  "from minute {earliest} to {latest}"
}

fn describe(instruction: Instruction, names: [Text], occasion: Occasion) -> Text {
  match instruction {
    :after(anchor, 0, none) => "not before {names[anchor]}"
    :after(anchor, 0, some(0)) => "as soon as {names[anchor]} happens"
    :after(anchor, least, none) => "at least {minutes(least)} after {names[anchor]}"
    :after(anchor, least, some(most)) => "{span(least, most)} after {names[anchor]}"
    :within(anchor, 0) => "if {names[anchor]} happens first, at once"
    :within(anchor, most) => "if {names[anchor]} happens first, at most {minutes(most)} after it"
    :wait(task, limit) => {
      end = if task.from == start and occasion is :later(_) {
        "minute {occasion.origin() + limit}"
      } else {
        "{minutes(limit)} after {names[task.from]}"
      }

      "wait for {names[task.to]} or until {end}, whichever is first"
    }
  }
}
