import ./samples { log_of, procedure_with }
import ./waiver

fn notes_for(statements: [Str], log: Str, now: Int) -> List<Note> {
  procedure = procedure_with(statements)
  find(procedure, log_of(log, procedure, now))
}

fn note_on(statement: Str, log: Str, now: Int) -> Kind? {
  notes_for([statement], log, now).first()?.kind
}

test "a gap between two logged events is missed if it was too short or too long" {
  statement = each("gap a -> b: 5 to 9", "choose a -> b: 5 to 9")
  expect note_on(statement, "a at 10\nb at {each(15, 19)}", 99) is none
  expect note_on(statement, "a at 10\nb at {each(3, 14, 20)}", 99) == :missed
}

test "a gap or a deadline is missed once its last minute has passed" {
  statement = each("gap a -> b: 5 to 9", "gap b -> a: at least -9", "deadline b: 19")
  expect note_on(statement, "a at 10", each(10, 19)) is none
  expect note_on(statement, "a at 10", 20) == :missed
}

test "a gap is missed if its events can no longer be in order" {
  expect note_on(each("choose a -> b: 1 to 9", "gap b -> a: -9 to -1"), "b at 10", 10) == :missed
  expect note_on("choose a -> b: 0 to 9", "b at 10", 10) is none
}

test "a gap that's all to come, or has no end, isn't missed" {
  expect note_on(each("gap a -> b: 5 to 9", "gap a -> b: -9 to -5"), "", 999_999_999) is none
  expect note_on("gap a -> b: at least 5", "a at 0", 999_999_999) is none
}

test "a task that ended too soon or too late is out of range" {
  statement = "observe a -> b: 5 to 9"
  expect note_on(statement, "a at 10\nb at {each(15, 19)}", 99) is none
  expect note_on(statement, "a at 10\nb at {each(14, 20)}", 99) == :out_of_range
}

test "a task is overdue only after its last minute" {
  statement = each("observe a -> b: 5 to 9", "observe s -> b: 5 to 19")
  expect note_on(statement, "a at 10", each(10, 19)) is none
  expect note_on(statement, "a at 10", 20) == :overdue
  expect note_on("observe a -> b: 5 to 9", "", 99) is none
}

test "a deadline isn't missed just because a task can't end in time" {
  expect notes_for(["observe a -> b: 5 to 9", "deadline b: 12"], "a at 10", 10).is_empty()
}

test "notes of every kind are in line order" {
  statements = [
    "observe s -> a: 1 to 2",
    "deadline a: 5",
    "observe s -> b: 1 to 2",
    "deadline c: 1",
  ]
  expect notes_for(statements, "b at 0", 6) == [
    Note { kind: :overdue, line: 3 },
    Note { kind: :missed, line: 4 },
    Note { kind: :out_of_range, line: 5 },
    Note { kind: :missed, line: 6 },
  ]
}

test "a waived line gets one note, among the others, however it was broken" {
  statements = ["observe s -> a: 1 to 2", "deadline a: 5", "observe s -> b: 1 to 2"]
  line = each(3, 4, 5)
  procedure = waiver.apply(procedure_with(statements), [line])
  expect find(procedure, log_of("b at 0", procedure, 6))
    == notes_for(statements, "b at 0", 6)
      .map(note => if note.line == line { Note { kind: :waived, line } } else { note })
}

test "notes quote their lines, with a blank line after the last" {
  procedure = waiver.apply(procedure_with(["deadline  a: 5  # soon", "deadline b: 6"]), [4, 3])
  expect render(of_waivers(procedure), procedure, "a plan")
    == "Waived: line 3: deadline a: 5\nWaived: line 4: deadline b: 6\n\na plan"
  expect render([], procedure, "a plan") == "a plan"
}
