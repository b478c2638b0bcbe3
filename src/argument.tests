import ./samples

// The warning has to go out 1 or 2 minutes before a burst that can't be predicted so closely.
fn warning_procedure() -> Procedure {
  samples.parsed("""
    start release
    event burst warning
    observe release -> burst: 5 to 9
    gap warning -> burst: 1 to 2
    """)
}

const release: Event = 0
const burst: Event = 1
const warning: Event = 2

fn warning_argument() -> List<Step> {
  [
    Step { fact: Fact { from: burst, to: warning, at_most: -1 }, reason: :gap_least(0) },
    Step { fact: Fact { from: release, to: warning, at_most: 4 }, reason: :may_end_early(0, 0) },
    Step { fact: Fact { from: warning, to: burst, at_most: 2 }, reason: :gap_most(0) },
    Step {
      fact: Fact { from: burst, to: release, at_most: -9, slow_task: 0 },
      reason: :task_is_slow(0),
    },
    Step {
      fact: Fact { from: release, to: release, at_most: -3, slow_task: 0 },
      reason: :chain([1, 2, 3]),
    },
  ]
}

test "a sound argument is accepted" { expect refutes(warning_procedure(), warning_argument()) }

test "an argument that stops short is refused" {
  expect not refutes(warning_procedure(), warning_argument()[..each(0..5)])
}

test "an argument with a wrong number is refused" {
  var steps = warning_argument()
  steps[each(0..5)].fact.at_most -= 1
  expect not refutes(warning_procedure(), steps)
}

test "a step can't rest on itself" {
  step = Step { fact: Fact { from: burst, to: burst, at_most: -1 }, reason: :chain([0]) }
  expect not refutes(warning_procedure(), [step])
}

test "a chain's links have to meet, and only the last may suppose a slow task" {
  expect joined(warning_argument(), [1, 3]) is none
  expect joined(warning_argument(), [3, 1]) is none
  expect joined(warning_argument(), []) is none
}

test "an early end only matters to what comes strictly before it" {
  procedure = warning_procedure()
  expect allowing_early_end(procedure, 0, Fact { from: burst, to: warning, at_most: 0 }) is none
  expect allowing_early_end(procedure, 0, warning_argument()[3].fact) is none
}

test "a wait is unconditional up to the task's shortest time" {
  (wait, certain) = each((3, 3), (5, 5), (7, 5))
  premise = Fact { from: warning, to: release, at_most: -wait, slow_task: 0 }
  expect allowing_slow_end(warning_procedure(), premise)
    == Fact { from: warning, to: release, at_most: -certain }
}
