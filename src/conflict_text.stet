// Words a conflict: in the first answer, in a later one, or as the reason to refuse a waiver.
import ./argument { Fact, Step }
import ./conflict { Conflict }
import ./logbook { Logbook }
import ./procedure { Event, Procedure }
import ./remainder { Remainder }
import ./wording { minutes }

const heading = "Not controllable: these lines defeat every strategy.\n\n"

// This one is for the person who has to mend the procedure, so it has the argument too.
pub fn render_first(found: Conflict) -> Text {
  claim quotes(result, found.culprits)

  culprits = found.culprits
  var text = "{heading}{quote_lines(culprits, culprits.lines())}\nWhy:\n"
  for id, step in found.steps { text.add("  {id + 1}. {describe(culprits, step)}\n") }

  text
}

// The conflict is the remainder's. Its lines are followed by the log's entries for their events.
pub fn render_later(found: Conflict, rest: Remainder) -> Text {
  lines = found.culprits.lines()
  var text = "Minute {rest.log.now}: these lines now defeat every strategy.\n\n"
  text.add(quote_lines(rest.whole, lines))
  text.add(quote_entries(rest.log, rest.whole.only_lines(Set.of(lines))))
  text
}

// The conflict has a waived task. This is an error message, so it doesn't end with a line break.
pub fn render_refusal(found: Conflict) -> Text {
  culprits = found.culprits
  blamed = culprits.tasks.first_where(task => task.is_waived()) else panic("blank lines had a plan")
  var text = "line {blamed.line} is a task that hasn't ended, and a plan without it would have "
  text.add("staff time {culprits.names[blamed.to]}, which they can only observe. ")
  text.add("These lines stand in the way:\n")
  text.add(quote_lines(culprits, culprits.lines().filter(line => not culprits.waivers.has(line))))
  text.trim_suffix("\n")
}

fn quote_lines(procedure: Procedure, lines: [Int]) -> Text {
  claim result == quotation(procedure, lines)

  var text = ""
  for at, line in lines {
    invariant text == quotation(procedure, lines[..at])

    text.add("  {procedure.quote(line)}\n")
  }

  text
}

fn quote_entries(log: Logbook, culprits: Procedure) -> Text {
  var named = Set<Event>()
  for gap in culprits.gaps { named.extend([gap.from, gap.to]) }
  for task in culprits.tasks { named.extend([task.from, task.to]) }

  var text = ""
  for event, record in log.records {
    if named.has(event) { text.add("  log line {record.line}: {record.statement}\n") }
  }

  text
}

// Returns whether the text quotes the line of each of these gaps and tasks, and no other line.
pub spec fn quotes(text: [u8], culprits: Procedure) -> Bool {
  any lines: List<Int> {
    (every line: Int { lines.has(line) == culprits.uses_line(line) })
      and begins_with_lines(text, culprits, lines)
  }
}

spec fn begins_with_lines(text: [u8], procedure: Procedure, lines: [Int]) -> Bool {
  (heading.bytes + quotation(procedure, lines) + "\nWhy:\n".bytes).is_prefix_of(text)
}

spec fn quotation(procedure: Procedure, lines: [Int]) -> [u8] {
  lines.flat_map(line => "  line {line}: {procedure.statements.get(line) else ""}\n".bytes)
}

fn describe(procedure: Procedure, step: Step) -> Text {
  fact = "{supposition(procedure, step.fact)}{relation(procedure.names, step.fact)}"
  verdict = if step.fact.is_impossible() { ", which is impossible" } else { "" }
  "{fact}{verdict} ({grounds(procedure, step)})"
}

fn supposition(procedure: Procedure, fact: Fact) -> Text {
  task = procedure.tasks[fact.slow_task else return ""]
  "if {procedure.names[task.from]} -> {procedure.names[task.to]} takes its longest, "
}

fn relation(names: [Text], fact: Fact) -> Text {
  from = names[fact.from]
  to = if fact.to == fact.from { "itself" } else { names[fact.to] }
  if fact.at_most < 0 {
    return "{from} is at least {minutes(-fact.at_most)} after {to}"
  }

  if fact.at_most == 0 { return "{from} isn't before {to}" }
  "{names[fact.to]} is at most {minutes(fact.at_most)} after {from}"
}

fn grounds(procedure: Procedure, step: Step) -> Text {
  match step.reason {
    :after_start(_) => "nothing comes before the start"
    :gap_least(id) | :gap_most(id) => "line {procedure.gaps[id].line}"
    :task_shortest(id) | :task_longest(id) | :task_is_slow(id) => "line {procedure.tasks[id].line}"
    :chain(links) => "from {links.map(link => "{link + 1}").join(", ")}"
    :may_end_early(id, premise) => {
      task = procedure.tasks[id]
      end = procedure.names[task.to]
      "from {premise + 1}: {end} can't be foreseen, and may take only {minutes(task.shortest)}"
    }
    :may_be_slow(premise) => "from {premise + 1}: staff can't know that soon how long it will take"
  }
}
