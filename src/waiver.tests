import ./samples { procedure_with }

const statements: List<Text> = [
  "observe a -> b: 5 to 9",
  "gap b -> c: at least 2",
  "# a comment",
  "choose c -> d: 1 to 3",
  "",
  "deadline d: 20",
]

fn written() -> Procedure { procedure_with(statements.map(statement => statement[..])) }

test "a waived gap is left out, a waived task loses its range, and the others keep their numbers" {
  line = each(3, 4, 6, 8)
  left = apply(written(), [line])
  expect left.lines() == [3, 4, 6, 8].filter(other => other == 3 or other != line)
    and left.waivers == [line]
  any_time = Task { from: 1, to: 2, shortest: 0, longest: none, line: 3 }
  expect left.tasks == [if line == 3 { any_time } else { written().tasks[0] }]
}

test "waivers are in line order, and a repeated number counts once" {
  left = apply(written(), [8, 4, 8, 6])
  expect left.waivers == [4, 6, 8] and left.lines() == [3]
}

test "nothing changes if no line is waived" { expect apply(written(), []) == written() }

test "a declaration, a comment, a blank line or one past the end can't be waived" {
  line = each(1, 2, 5, 7, 9)
  expect apply(written(), [4, line, 99]) fails Mistake {
    message: "line {line} has no range or deadline",
  }
}

test "a line's number is written as a conflict quotes it" {
  expect parse_line("6") == 6 and parse_line("120") == 120
  word = each("", "0", "-6", "+6", "06", "6.0", "3,6", " 6", "six", "99999999999999999999")
  expect parse_line(word) fails Mistake { .. }
}
