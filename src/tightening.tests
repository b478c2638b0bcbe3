import random
import ./game
import ./planning { is_controllable, with_gaps_that_fit }
import ./procedure { Gap, Task }
import ./samples { procedure_with }

const s: Event = 0
const a: Event = 1
const b: Event = 2
const c: Event = 3

fn is_controllable_with(statements: [Str]) -> Bool { is_controllable(procedure_with(statements)) }

test "gaps add up" {
  bounds = tighten(procedure_with(["gap s -> a: 2 to 5", "gap a -> b: 10 to 20", "deadline b: 14"]))
  expect bounds.at_most(s, a) == 4 and bounds.at_most(b, s) == -12
  expect bounds.at_most(s, c) is none and bounds.at_most(c, s) == 0
}

test "a gap of `at most` puts its events in order, and one of `at least` the other way doesn't" {
  ordered = tighten(procedure_with(["gap a -> b: at most 10"]))
  expect ordered.at_most(a, b) == 10 and ordered.at_most(b, a) == 0
  unordered = tighten(procedure_with(["gap b -> a: at least -10"]))
  expect unordered.at_most(a, b) == 10 and unordered.at_most(b, a) is none
}

test "a deadline has to allow for a task's longest time" {
  expect is_controllable_with(["observe a -> b: 5 to 9", "deadline b: 9"])
  expect not is_controllable_with(["observe a -> b: 5 to 9", "deadline b: 8"])
  expect is_controllable_with(["choose a -> b: 5 to 9", "deadline b: 8"])
}

test "a gap can't narrow an observed range" {
  expect is_controllable_with(["observe a -> b: 5 to 9", "gap a -> b: 5 to 9"])
  expect not is_controllable_with(["observe a -> b: 5 to 9", "gap a -> b: 6 to 9"])
  expect not is_controllable_with(["observe a -> b: 5 to 9", "gap a -> b: 5 to 8"])
}

test "staff can react to a task's end, but can't foresee it" {
  expect is_controllable_with(["observe a -> b: 5 to 9", "gap b -> c: exactly 1"])
  expect is_controllable_with(["observe a -> b: 5 to 9", "gap b -> c: exactly 0"])
  expect not is_controllable_with(["observe a -> b: 5 to 9", "gap c -> b: exactly 1"])
  expect is_controllable_with(["observe a -> b: 5 to 9", "gap c -> b: 1 to 5"])
}

test "an event that mustn't be long before a task's end waits for it" {
  bounds = tighten(procedure_with(["observe a -> b: 5 to 20", "gap c -> b: -3 to 4"]))
  expect bounds.wait(c, 0) == 16 and bounds.at_most(c, a) == -5
}

test "two tasks can't each wait for the other, even if they may take no time" {
  expect not is_controllable_with([
    "observe a -> b: 0 to 5",
    "observe c -> d: 0 to 5",
    "gap b -> c: at least -2",
    "gap d -> a: at least -2",
  ])
}

test "a contradiction of one minute is found at once among huge ranges" {
  expect not is_controllable_with(["observe a -> b: 1 to 999999999", "gap c -> b: 1 to 999999998"])
  expect is_controllable_with(["observe a -> b: 1 to 999999999", "gap c -> b: 1 to 999999999"])
}

test "a task with no longest time is waited for, however loose the gaps that lead to it" {
  loose = ["gap b -> d: at least -999999999", "gap d -> c: at least -999999999"]
  bounds = tighten(samples.open_ended_with(loose))
  expect bounds.at_most(c, b) == 0 and bounds.at_most(a, b) is none
  limit = each("deadline c: 999999999", "gap c -> a: at least -999999999", "gap a -> b: at least 1")
  expect not is_controllable(samples.open_ended_with([loose[0], loose[1], limit]))
}

test "the verdict is that of playing out every strategy" {
  set_time_limit(120s)
  var winnable = 0
  for seed in 0..5_000 {
    source = samples.small_source(seed)
    procedure = samples.parsed(source)
    expected = game.is_winnable(procedure)
    expect (source, is_controllable(procedure)) == (source, expected)
    if expected { winnable += 1 }
  }

  // The samples are only a test if both verdicts are common.
  expect 1_500 < winnable < 3_500
}

// A search that closed a gap a minute at a time would never finish these.
test "huge ranges that nearly tie are settled in few steps" {
  set_time_limit(120s)
  var rng = random.new(1)
  for seed in 0..300 {
    all = samples.parsed(samples.overcrowded_source(seed))
    var huge = Procedure { names: all.names }
    for task in all.tasks {
      (shortest, longest) =
        (task.shortest * 50_000_000, task.slow_length() * 50_000_000 + rng.below(3))
      huge.tasks.push(Task { ..task, shortest, longest })
    }

    for gap in all.gaps {
      huge.gaps.push(Gap { ..gap, least: gap.least * 50_000_000 + rng.between(-2, 2) })
    }

    expect tighten(with_gaps_that_fit(huge, is_controllable)).steps.size < 1_000
  }
}
