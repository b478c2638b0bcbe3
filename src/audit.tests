import random
import ./game
import ./plan { Instruction }
import ./planning { entries_for, with_gaps_that_fit }
import ./players
import ./printout { read_back }
import ./procedure { Event, Task }
import ./samples { procedure_with }
import ./waiver

const a: Event = 1
const b: Event = 2
const c: Event = 3
const d: Event = 4

// Returns whether the procedure's plan still passes once this has changed its entries, which are in
// the order of their events.
fn passes_after(statements: [Str], change: fn(edit List<Entry>)) -> Bool {
  procedure = procedure_with(statements)
  var entries = entries_for(procedure) else panic("the sample is controllable")
  entries.sort_by(entry => entry.event)
  expect check(procedure, entries) is not none
  change(edit entries)
  check(procedure, entries) is not none
}

fn passes_with(statements: [Str], event: Event, instructions: List<Instruction>) -> Bool {
  passes_after(statements, (edit entries) => entries[event - 1].timing = :chosen(instructions))
}

const flight = "observe a -> b: 5 to 20"
const flight_task = Task { from: a, to: b, shortest: 5, longest: 20, line: 3 }

test "a plan has to list each event once" {
  expect not passes_after([flight], (edit entries) => entries.truncate(3))
  expect not passes_after([flight], (edit entries) => entries.push(entries[0]))
  expect not passes_after([flight], (edit entries) => entries[3].event = each(0, 3, 5))
}

test "a plan can't show a narrower range, or tell staff when a task is to end" {
  narrower = each(Task { ..flight_task, shortest: 6 }, Task { ..flight_task, longest: 19 })
  expect not passes_after([flight], (edit entries) => entries[b - 1].timing = :observed(narrower))
  expect not passes_with([flight], c, [:wait(narrower, 10)])
  expect not passes_with([flight], b, [:after(a, 5, 20)])
}

test "events can't wait for each other, or for one that doesn't exist" {
  expect not passes_with(["gap c -> d: at least 0"], c, [:after(d, 0, none)])
  expect not passes_with([flight], a, [:after(b, 0, none)])
  expect not passes_with([flight], a, [:wait(flight_task, 10)])
  expect not passes_with([], a, [each(Instruction.after(5, 0, none), :within(5, 1))])
}

test "a plan that's a minute too loose for a gap is refused" {
  statements = ["gap c -> d: 3 to 8"]
  expect passes_with(statements, d, [:after(c, 3, 8)])
  expect not passes_with(statements, d, [
    each(Instruction.after(c, 2, 8), :after(c, 3, 9), :after(c, 3, none), :within(c, 8)),
  ])
}

test "a plan that's a minute too loose for a deadline, or for a task's window, is refused" {
  statements = [flight, "deadline b: 30"]
  expect not passes_after(statements, (edit entries) => entries[a - 1].latest = 11)
  expect not passes_after(statements, (edit entries) => entries[b - 1].latest = 29)
  expect not passes_after(statements, (edit entries) => entries[b - 1].earliest = 6)
}

test "a wait that's a minute too short, or missing, is refused" {
  statements = [flight, "gap c -> b: -3 to 4"]
  expect passes_with(statements, c, [:within(b, 3), :wait(flight_task, 16)])
  expect not passes_with(statements, c, [:within(b, 3), :wait(flight_task, 15)])
  expect not passes_with(statements, c, [:within(b, 3), :after(a, 5, none)])
}

// A good plan that was refused would stop the program.
test "the plan passes after each gap that can be added to a procedure" {
  set_time_limit(120s)
  share_waived = each(0.0, 0.5)
  var rng = random.new(1)
  for seed in 0..1_000 {
    written = samples.parsed(samples.tied_source(seed))
    waived = written.tasks.map(task => task.line).filter(_ => rng.chance(share_waived))
    _ = with_gaps_that_fit(waiver.apply(written, waived), procedure => {
      entries = entries_for(procedure) else return false
      line = procedure.gaps.last()?.line
      expect (seed, line, check(procedure, entries) is not none) == (seed, line, true)
      true
    })
  }
}

// In each of these, a run that kept every line would meet every gap. But there may be no such run.
test "a plan whose lines contradict each other is refused" {
  expect not passes_with([], d, [:after(c, 5, 4)])
  expect not passes_after([], (edit entries) => entries[d - 1] = Entry {
    ..entries[d - 1],
    earliest: 5,
    latest: 4,
  })
}

test "a plan that lets staff leave an event too late for the next is refused" {
  statements = ["gap c -> d: at least 3", "deadline d: 10"]
  expect not passes_after(statements, (edit entries) => entries[c - 1].latest = each(8, 1000))
}

test "a plan that only works if a task is quick, or if its end is foreseen, is refused" {
  expect not passes_with([flight], c, [:after(a, 0, 19), :after(b, 0, none)])
  expect passes_with([flight], c, [:after(a, 0, 20), :after(b, 0, none)])
  expect not passes_with([flight], c, [:within(b, 0), :after(a, 6, none)])
  expect passes_with([flight], c, [:within(b, 0), :after(a, 5, none)])
  expect not passes_with([flight], c, [:after(a, 0, 9), :wait(flight_task, 10)])
  expect passes_with([flight], c, [:after(a, 0, 10), :wait(flight_task, 10)])
}

test "a plan can't give up waiting for a task with no longest time, or close its window" {
  procedure = samples.open_ended_with(["gap b -> c: at least -4"])
  var entries = (entries_for(procedure) else panic("c can wait")).sorted_by(entry => entry.event)
  expect check(procedure, entries) is not none
  match each(0..3) {
    0 => entries[c - 1].timing = :chosen([:wait(procedure.tasks[0], 999_999_999)])
    1 => entries[c - 1].latest = 999_999_999
    else => entries[b - 1].latest = 999_999_999
  }

  expect check(procedure, entries) is none
}

// The game knows nothing of following.stet, so this tests the definitions that the proofs rest on.
test "a damaged plan that passes its check can't be lost, and never leaves staff stuck" {
  set_time_limit(120s)
  var rng = random.new(1), passed = 0, refused = 0
  for seed in 0..5_000 {
    procedure = samples.parsed(samples.small_source(seed))
    entries = entries_for(procedure) else continue
    for _ in 0..10 {
      var damaged = copy entries
      damage(edit damaged[rng.below(entries.size)], procedure, edit rng)
      if check(procedure, damaged) is some(checked) {
        _ = players.play_out(procedure, game.opening(procedure), read_back(checked))
        if damaged != entries { passed += 1 }
      } else {
        refused += 1
      }
    }
  }

  expect passed > 1_000 and refused > 1_000
}

fn damage(edit entry: Entry, procedure: Procedure, edit rng: random.Rng) {
  :chosen(given) = entry.timing else return
  var instructions = copy given
  if not instructions.is_empty() and rng.chance(0.5) { instructions.remove(rng.below(given.size)) }
  anchor = rng.below(procedure.names.size)
  minutes = rng.below(4)
  match rng.below(7) {
    0 => entry.earliest = max(entry.earliest + rng.between(-1, 1), 0)
    1 => entry.latest = entry.latest.map(latest => max(latest + rng.between(-1, 1), 0))
    2 => instructions.push(:after(anchor, minutes, none))
    3 => instructions.push(:after(anchor, minutes, minutes + rng.below(3)))
    4 => instructions.push(:within(anchor, minutes))
    5 => if rng.choice(procedure.tasks) is some(task) { instructions.push(:wait(task, minutes)) }
    else => {}
  }

  entry.timing = :chosen(instructions)
}
