// Reads the procedure language, which README.md describes.
import unicode
import ./directory { Directory }
import ./procedure { Event, Gap, Procedure, SignedMinutes, Task, start }
import ./source {
  declares, drops_nothing, has_statements_of, is_as_written, lines_in, read_differently, says_gap,
  says_range, says_task, statement_of, words_of,
}
import ./syntax { Problem, parse_signed_minutes, split_lines, statement_in }

// `line` is none if the mistake is in the file as a whole.
pub data Mistake { line: Int?, message: Text }

pub Mistake is Shown {
  fn text(self) -> Text {
    if @line is some(line) { "line {line}: {@message}" } else { @message }
  }
}

type Range { least: SignedMinutes, most: SignedMinutes? }

type Parser {
  procedure: Procedure = Procedure {},
  directory: Directory = Directory(),
  chosen_at: Map<Event, Int> = Map(),  // the line of a `choose` that ends at the event
}
  claim @directory.names == @procedure.names and @directory.finds_every_name()
  claim every task in @procedure.tasks { not task.is_waived() }

// Fails with the first mistake.
pub fn parse(source: [u8]) -> Procedure {
  // No line is skipped, and each gap and task is just what its line says.
  claim if succeeds {
    has_statements_of(result, lines_in(source)) and drops_nothing(result) and is_as_written(result)
  }

  claim if succeeds { read_differently(result.names) }

  var parser = Parser {}
  lines = split_lines(source)
  for index, bytes in lines {
    invariant has_statements_of(parser.procedure, lines[..index])

    line = index + 1
    parser.add_line(bytes, line) catch e { fail Mistake { line, message: e.message } }
  }

  if parser.procedure.names.is_empty() {
    fail Mistake { line: none, message: "the procedure is empty: begin it with `start NAME`" }
  }

  take parser.procedure
}

fn Parser.add_line(edit self, bytes: [u8], line: Int) {
  proved require not @procedure.statements.has(line)
  proved require drops_nothing(@procedure) and is_as_written(@procedure)
  claim if succeeds { drops_nothing(@procedure) and is_as_written(@procedure) }
  claim if succeeds {
    (statement_of(bytes).is_empty() or @procedure.statements.has(line))
      and (if @procedure.statements.get(line) is some(text) { text == statement_of(bytes) })
      and every other: Int {
        other == line or @procedure.statements.get(other) == (old @procedure).statements.get(other)
      }
  }

  statement = statement_in(bytes)
  if statement.is_empty() { return }
  spaced = statement.replace("->", " -> ").replace(":", " : ")
  words = spaced.words().list()
  prove words == words_of(statement)
  @add_statement(words, line)
  @procedure.statements[line] = statement
}

fn Parser.add_statement(edit self, words: [Str], line: Int) {
  claim if succeeds { adds(old @procedure, @procedure, words, line) }

  keyword = words[0]
  if @procedure.names.is_empty() != (keyword == "start") {
    fail Problem { message: "a procedure has one `start NAME`, before its other statements" }
  }

  match words {
    ["start", name] => @add_event(name)
    ["event", _, ..] => for name in words[1..] { @add_event(name) }
    ["observe", from, "->", to, ":", ..] =>
      @add_task(@event(from), @event(to), parse_duration(words[5..]), line)
    ["choose", from, "->", to, ":", ..] =>
      @add_choice(@event(from), @event(to), parse_duration(words[5..]), line)
    ["gap", from, "->", to, ":", ..] =>
      @add_gap(@event(from), @event(to), parse_range(words[5..]), line)
    ["deadline", name, ":", minute] =>
      @add_gap(start, @event(name), parse_range(["at", "most", minute]), line)
    else => fail Problem { message: "expected {expected_form(keyword)}" }
  }
}

// Returns whether `after` has what these words say, and is otherwise the same as `before`.
spec fn adds(before: Procedure, after: Procedure, words: [[u8]], line: Int) -> Bool {
  names = after.names
  identical(after.statements, before.statements)
    and before.names.is_prefix_of(names)
    and if after.gaps.size > before.gaps.size {
      gap = after.gaps[before.gaps.size]
      after.gaps == before.gaps + [gap]
        and after.tasks == before.tasks
        and gap.line == line
        and says_gap(words, names, gap)
    } else if after.tasks.size > before.tasks.size {
      task = after.tasks[before.tasks.size]
      after.tasks == before.tasks + [task]
        and after.gaps == before.gaps
        and task.line == line
        and says_task(words, names, task)
    } else {
      after.gaps == before.gaps and after.tasks == before.tasks and declares(words, names)
    }
}

fn expected_form(keyword: Str) -> Text {
  match keyword {
    "start" => "`start NAME`"
    "event" => "`event NAME ...`"
    "observe" | "choose" | "gap" => "`{keyword} EVENT -> EVENT: RANGE`"
    "deadline" => "`deadline EVENT: MINUTE`"
    else => "event, observe, choose, gap or deadline"
  }
}

fn Parser.add_event(edit self, name: Str) {
  if not is_name(name) {
    fail Problem { message: "a name is made of letters, digits and _ - ' ." }
  }

  @directory.add(name)
  @procedure.names.push(name)
}

// Many scripts need marks as well as letters, such as a vowel sign, or a macron that's typed by
// itself. A mark belongs to the letter before it.
fn is_name(word: Str) -> Bool {
  var follows_letter = false
  for char in word.chars {
    // Some letters and marks are invisible, and would let two names look the same.
    if unicode.is_default_ignorable(char) { return false }
    is_mark = unicode.category(char) is :nonspacing_mark | :spacing_mark
    follows_letter = unicode.is_letter(char) or (is_mark and follows_letter)
    if not (follows_letter or unicode.is_digit(char) or char is '_' | '-' | '\'' | '.') {
      return false
    }
  }

  true
}

fn Parser.event(self, name: Str) -> Event {
  @directory.find(name) else fail Problem { message: "no event named {name} is declared above" }
}

fn Parser.add_gap(edit self, from: Event, to: Event, range: Range, line: Int) {
  if from == to {
    fail Problem { message: "{@procedure.names[to]} is timed from itself" }
  }

  @procedure.gaps.push(Gap { from, to, least: range.least, most: range.most, line })
}

fn Parser.add_choice(edit self, from: Event, to: Event, range: Range, line: Int) {
  if @procedure.task_ending_at(to) is some(task) {
    name = @procedure.names[to]
    fail Problem { message: "staff can't choose when {name} happens: line {task.line} observes it" }
  }

  @add_gap(from, to, range, line)
  @chosen_at[to] = line
}

fn Parser.add_task(edit self, from: Event, to: Event, range: Range, line: Int) {
  longest = range.most else fail Problem { message: "an observed task needs a longest time" }
  name = @procedure.names[to]
  if to == start { fail Problem { message: "a task can't end at the start" } }
  if @procedure.task_ending_at(to) is some(task) {
    fail Problem { message: "{name} already ends the task on line {task.line}" }
  }

  if @chosen_at.get(to) is some(choice) {
    fail Problem { message: "{name} can't be observed: line {choice} has staff choose it" }
  }

  if @first_cause(from) == to {
    fail Problem { message: "this task could only begin once it had ended" }
  }

  @procedure.tasks.push(Task { from, to, shortest: range.least, longest, line })
}

// Follows a run of observed tasks back to the event with which staff set it off.
fn Parser.first_cause(self, event: Event) -> Event {
  var cause = event
  while @procedure.task_ending_at(cause) is some(task) { cause = task.from }
  cause
}

fn parse_duration(words: [Str]) -> Range {
  range = parse_range(words)
  if range.least < 0 { fail Problem { message: "a duration can't be negative" } }
  range
}

fn parse_range(words: [Str]) -> Range {
  claim if succeeds { says_range(words, result.least, result.most) }

  range = match words {
    [least, "to", most] => Range {
      least: parse_signed_minutes(least),
      most: parse_signed_minutes(most),
    }
    ["exactly", time] => Range {
      least: parse_signed_minutes(time),
      most: parse_signed_minutes(time),
    }
    ["at", "least", least] => Range { least: parse_signed_minutes(least), most: none }
    ["at", "most", most] => Range { least: 0, most: parse_signed_minutes(most) }
    else => fail Problem { message: "expected `N to N`, `exactly N`, `at least N` or `at most N`" }
  }

  if range.most is some(most) and most < range.least {
    fail Problem { message: "the range from {range.least} to {most} is empty" }
  }

  range
}
