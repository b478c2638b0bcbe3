import ./game
import ./samples { procedure_with }

fn conflict_in(procedure: Procedure) -> Conflict? { isolate(procedure, try defeat(procedure)) }

fn culprit_lines(statements: [Str]) -> List<Int>? {
  (try conflict_in(procedure_with(statements))).culprits.lines()
}

test "lines that play no part are left out" {
  expect culprit_lines([
    "observe a -> b: 5 to 9",
    "deadline d: 30",
    "gap c -> b: 1 to 2",
    "gap b -> d: at least 1",
  ]) == [3, 5]
}

test "of two separate conflicts, one is shown" {
  expect culprit_lines([
    "gap s -> a: at least 5",
    "deadline a: 4",
    "gap s -> b: at least 5",
    "deadline b: 4",
  ]) == [3, 4]
}

test "one line can be a conflict, since nothing comes before the start" {
  expect culprit_lines(["gap a -> s: at least 1"]) == [3]
}

test "the lines shown defeat every strategy, and no longer do if any one is dropped" {
  set_time_limit(120s)
  for seed in 0..2_000 {
    source = samples.small_source(seed)
    culprits = (conflict_in(samples.parsed(source)) else continue).culprits
    opening = game.opening(culprits)
    expect (source, game.is_winnable_in_time(culprits, opening)) == (source, false)
    for dropped in culprits.lines() {
      others = culprits.only_lines(Set.of(culprits.lines().filter(line => line != dropped)))
      expect (source, dropped, game.is_winnable_in_time(others, opening)) == (source, dropped, true)
    }
  }
}

test "a longer procedure's conflict has no line to spare" {
  for seed in 0..200 {
    culprits =
      (conflict_in(samples.parsed(samples.overcrowded_source(seed))) else continue).culprits
    for dropped in culprits.lines() {
      expect defeat(culprits.only_lines(Set.of(culprits.lines().filter(line => line != dropped))))
        is none
    }
  }
}
