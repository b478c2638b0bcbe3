import random
import ./game { Solver }
import ./planning { is_controllable }
import ./procedure { max_minutes }
import ./samples { log_of, procedure_with }
import ./shifts

fn left_of(statements: [Str], log: Str, now: Int) -> Procedure {
  whole = procedure_with(statements)
  of(whole, log_of(log, whole, now)).procedure
}

test "only the events still to come are left, and the gaps between them are unchanged" {
  whole = procedure_with(["gap b -> d: -3 to 9", "gap a -> c: 0 to 9", "deadline d: 5"])
  log = log_of("c at 2\na at 1", whole, 6)
  rest = of(whole, log)
  expect rest.in_whole == [0, 2, 4] and rest.procedure.names == ["s", "b", "d"]
  expect rest.procedure.gaps == [Gap { from: 1, to: 2, least: -3, most: 9, line: 3 }]
}

test "a gap with a logged event counts from now" {
  statement = each("gap a -> b: 5 to 9", "gap b -> a: -9 to -5")
  (now, least, most) = each((12, 3, 7), (17, 0, 2), (19, 0, 0))
  expect left_of([statement], "a at 10", now).gaps
    == [Gap { from: start, to: 1, least, most, line: 3 }]
}

test "a running task may end at any minute that's left, including this one" {
  (now, shortest, longest) = each((10, 5, 9), (17, 0, 2), (19, 0, 0))
  expect left_of(["observe a -> b: 5 to 9"], "a at 10", now).tasks
    == [Task { from: start, to: 1, shortest, longest, line: 3 }]
}

test "the largest ranges fit at the last minute" {
  statements = [
    "observe a -> b: 0 to 999999999",
    "gap a -> c: -999999999 to 999999999",
    "gap d -> a: -999999999 to 999999999",
  ]
  minute = each(0, max_minutes)
  rest = left_of(statements, "a at {minute}", max_minutes)
  expect rest.tasks[0].longest == minute
  expect rest.gaps.count(gap => gap.least == 0 and gap.most == minute) == 2
}

test "what's left is controllable just when staff can win from there" {
  set_time_limit(120s)
  var rng = random.new(1), won = 0, lost = 0
  for seed in 0..5_000 {
    whole = shifts.small_procedure(seed)
    position = shifts.any_position(whole, edit rng)
    if shifts.has_overdue(whole, position) { continue }
    var solver = Solver.new()
    expected = solver.staff_can_win(shifts.without_missed(whole, position), position)
    rest = of(whole, shifts.log_at(position, whole))
    expect (seed, position, is_controllable(rest.procedure)) == (seed, position, expected)
    if expected { won += 1 } else { lost += 1 }
  }

  expect won > 500 and lost > 500
}
