// Words a plan for the staff who follow it.
import ./audit { CheckedPlan }
import ./plan { Entry, Instruction }
import ./procedure { start }
import ./wording { minutes, span }

pub fn render(checked: CheckedPlan) -> Text {
  names = checked.procedure.names
  var text = "Controllable: keep to every line below, and every gap and deadline will be met.\n\n"
  text.add("{names[start]}: minute 0\n")
  for entry in checked.entries {
    match entry.timing {
      :observed(task) => {
        text.add("{names[entry.event]}: expect {window(entry)}\n")
        text.add("  observed, {span(task.shortest, task.longest)} after {names[task.from]}\n")
      }
      :chosen(instructions) => {
        text.add("{names[entry.event]}: do {window(entry)}\n")
        for instruction in instructions { text.add("  {describe(instruction, names)}\n") }
      }
    }
  }

  text
}

fn window(entry: Entry) -> Text {
  latest = entry.latest else return "at minute {entry.earliest} or later"
  if latest == entry.earliest { return "at minute {latest}" }
  "from minute {entry.earliest} to {latest}"
}

fn describe(instruction: Instruction, names: [Text]) -> Text {
  match instruction {
    :after(anchor, 0, none) => "not before {names[anchor]}"
    :after(anchor, 0, some(0)) => "as soon as {names[anchor]} happens"
    :after(anchor, least, none) => "at least {minutes(least)} after {names[anchor]}"
    :after(anchor, least, some(most)) => "{span(least, most)} after {names[anchor]}"
    :within(anchor, 0) => "if {names[anchor]} happens first, at once"
    :within(anchor, most) => "if {names[anchor]} happens first, at most {minutes(most)} after it"
    :wait(task, limit) => "wait for {names[task.to]} or until {minutes(limit)} after {names[task.from]}, whichever is first"
  }
}
