// Reads a printed plan back, as staff would who had nothing else. They only see the game's
// position, so they can't act on the length of a task that hasn't finished.
import ./advice
import ./audit { CheckedPlan }
import ./game { Move, Position }
import ./plan_text
import ./planning { entries_for }
import ./procedure { Event, Procedure, start }
import ./samples { named }
import ./shifts

pub type Line =
  | not_before(anchor: Event, minutes: Int)
  | not_after(anchor: Event, minutes: Int)
  | either(end: Event, beginning: Event, minutes: Int)

pub data ShownTask { from: Event, shortest: Int, longest: Int? }

// Each event's window and instructions, and the task that it ends, as read from the text.
pub data Printout { windows: List<(Int, Int?)>, lines: List<List<Line>>, tasks: List<ShownTask?> }

pub fn first_printout(procedure: Procedure) -> Printout? {
  entries = try entries_for(procedure)
  read_back(audit.check(procedure, entries) else panic("{entries} failed for {procedure}"))
}

pub fn read_back(checked: CheckedPlan) -> Printout {
  read_listing(checked.procedure, plan_text.render_first(checked).lines()[2..])
}

fn read_listing(procedure: Procedure, printed: [Str]) -> Printout {
  size = procedure.names.size
  var printout = Printout {
    windows: List.filled(size, (-1, none)),
    lines: List.filled(size, []),
    tasks: List.filled(size, none),
  }

  var event = start
  for line in printed {
    words = line.words().list()
    if words is ["observed,", ..] {
      printout.tasks[event] = read_task(procedure, words[1..])
    } else if line.starts_with(" ") {
      printout.lines[event].append(read_instruction(procedure, words))
    } else {
      event = named(procedure, words[0].trim_suffix(":"))
      (earliest, latest) = read_window(words[1..])
      expect printout.windows[event].0 == -1
      expect (words[1] == "expect") == game.is_observed(procedure, event)
      printout.windows[event] = (earliest, latest)
      printout.lines[event].push(:not_before(start, earliest))
      if latest is some(minute) { printout.lines[event].push(:not_after(start, minute)) }
    }
  }

  printout
}

fn whole(word: Str) -> Int {
  Int(word.parse_digits(10) else panic("{word} isn't whole minutes"))
}

fn read_window(words: [Str]) -> (Int, Int?) {
  match words {
    ["minute", only] | [_, "at", "minute", only] => (whole(only), whole(only))
    [_, "at", "minute", earliest, "or", "later"] => (whole(earliest), none)
    [_, "from", "minute", earliest, "to", latest] => (whole(earliest), whole(latest))
    else => panic("{words} isn't a window")
  }
}

fn read_task(procedure: Procedure, words: [Str]) -> ShownTask {
  match words {
    ["exactly", n, _, "after", name] => ShownTask {
      from: named(procedure, name),
      shortest: whole(n),
      longest: whole(n),
    }
    [n, "to", m, _, "after", name] => ShownTask {
      from: named(procedure, name),
      shortest: whole(n),
      longest: whole(m),
    }
    ["any", "time", "after", name] => ShownTask {
      from: named(procedure, name),
      shortest: 0,
      longest: none,
    }
    else => panic("{words} isn't a task")
  }
}

fn read_instruction(procedure: Procedure, words: [Str]) -> List<Line> {
  match words {
    ["not", "before", name] => [:not_before(named(procedure, name), 0)]
    ["as", "soon", "as", name, "happens"] => between(named(procedure, name), 0, 0)
    ["at", "least", n, _, "after", name] => [:not_before(named(procedure, name), whole(n))]
    ["exactly", n, _, "after", name] => between(named(procedure, name), whole(n), whole(n))
    [n, "to", m, _, "after", name] => between(named(procedure, name), whole(n), whole(m))
    ["if", name, "happens", "first,", "at", "once"] => [:not_after(named(procedure, name), 0)]
    ["if", name, "happens", "first,", "at", "most", n, ..] => [
      :not_after(named(procedure, name), whole(n)),
    ]
    ["wait", "for", end, "or", "until", "minute", n, ..] => [
      :either(named(procedure, end), start, whole(n.trim_suffix(","))),
    ]
    ["wait", "for", end, "or", "until", n, _, "after", name, ..] => [
      :either(named(procedure, end), named(procedure, name.trim_suffix(",")), whole(n)),
    ]
    else => panic("{words} isn't an instruction")
  }
}

pub fn between(anchor: Event, least: Int, most: Int) -> List<Line> {
  [:not_before(anchor, least), :not_after(anchor, most)]
}

pub fn has_passed(position: Position, anchor: Event, minutes: Int) -> Bool {
  position.times[anchor] is some(time) and position.now >= time + minutes
}

pub fn Line.holds_back(self, position: Position) -> Bool {
  match self {
    :not_before(anchor, minutes) => not has_passed(position, anchor, minutes)
    :not_after(_, _) => false
    :either(end, beginning, minutes) =>
      not has_passed(position, end, 0) and not has_passed(position, beginning, minutes)
  }
}

pub fn Line.is_due(self, position: Position) -> Bool {
  self is :not_after(anchor, minutes) and has_passed(position, anchor, minutes)
}

pub fn Printout.allowed_moves(self, procedure: Procedure, position: Position) -> List<Move> {
  moves = game.staff_moves(procedure, position)
  moves.filter(move => match move {
    :act(event) => not @lines[event].any(line => line.holds_back(position))
    :let_a_minute_pass => not moves.any(
      other => other is :act(event) and @lines[event].any(line => line.is_due(position))
    )
  })
}

pub fn task_as_written(procedure: Procedure, end: Event) -> ShownTask? {
  task = try procedure.task_ending_at(end)
  ShownTask { from: task.from, shortest: task.shortest, longest: task.longest }
}

// What staff are told when they ask with a log. There's no printout unless they're given a plan.
pub data Reply { notes: List<Text>, printout: Printout? }

// This also checks that a plan is only about what's to come, and that its summary agrees with it.
pub fn ask(procedure: Procedure, position: Position) -> Reply {
  text = advice.later(procedure, shifts.log_at(position, procedure)).text
  lines = text.lines()
  heading = lines.find_where(line => line.starts_with("Minute ")) else panic("there's no answer")
  notes = lines[..heading].map(line => "{line}")
  if not lines[heading].contains("keep to every line") { return Reply { notes, printout: none } }

  blank = lines.find_last_where(line => line.is_empty()) else panic("there's no summary")
  printed = lines[blank + 1..]
  printout = read_listing(procedure, printed)
  order =
    printed.filter(line => not line.starts_with(" ")).map(line => named(procedure, line.cut(':').0))
  expect lines[heading + 2..blank].join("\n")
    == printout.expected_summary(procedure, position, order)
  for event, time in position.times { expect order.has(event) == (time is none) }
  for event in order {
    expect printout.lines[event].all(line => line.is_to_come(position))
    expect printout.tasks[event] == task_as_written(procedure, event)
  }

  expect printed.all(
    line => line.starts_with("  observed") or not line.contains(procedure.names[start])
  )
  Reply { notes, printout }
}

fn Line.is_to_come(self, position: Position) -> Bool {
  match self {
    :not_before(anchor, minutes) | :not_after(anchor, minutes) => if anchor == start {
      minutes >= position.now
    } else {
      position.times[anchor] is none
    }
    :either(_, beginning, _) =>
      @holds_back(position) and (beginning == start or position.times[beginning] is none)
  }
}

fn Printout.expected_summary(
  self,
  procedure: Procedure,
  position: Position,
  order: [Event],
) -> Text {
  moves = @allowed_moves(procedure, position)
  ready = order.filter(event => moves.has(:act(event))).map(event => procedure.names[event])
  first = "Ready now: {if ready.is_empty() { "nothing" } else { ready.join(", ") }}"
  chosen = order.filter(event => not game.is_observed(procedure, event))
  minute = chosen.filter_map(event => @windows[event].1).min() else return first
  due = chosen.filter(event => @windows[event].1 == minute).map(event => procedure.names[event])
  "{first}\nDue by minute {minute}, or sooner if a line below says so: {due.join(", ")}"
}
