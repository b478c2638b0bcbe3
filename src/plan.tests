import random
import ./game { Position }
import ./planning { crowded_procedure, entries_for, is_controllable }
import ./players
import ./printout { first_printout }
import ./procedure { Gap }
import ./samples { procedure_with }

const a: Event = 1
const b: Event = 2
const c: Event = 3
const d: Event = 4

fn entry_for(event: Event, statements: [Str]) -> Entry {
  entries = entries_for(procedure_with(statements)) else panic("the sample is controllable")
  entries.first_where(entry => entry.event == event) else panic("it has no entry")
}

fn instructions_for(event: Event, statements: [Str]) -> List<Instruction> {
  :chosen(instructions) = entry_for(event, statements).timing else panic("it's observed")
  instructions
}

test "a window leaves room for a task's longest time" {
  statements = ["observe a -> b: 5 to 9", "deadline b: 20"]
  expect entry_for(a, statements)
    == Entry { event: a, earliest: 0, latest: 11, timing: :chosen([]) }
  expect entry_for(b, statements) == Entry {
    event: b,
    earliest: 5,
    latest: 20,
    timing: :observed(Task { from: a, to: b, shortest: 5, longest: 9, line: 3 }),
  }
}

test "entries are in the order in which they can happen" {
  statements = ["gap d -> c: at least 0", "gap c -> a: at least 1", "gap a -> b: at most 3"]
  entries = entries_for(procedure_with(statements)) else panic("the sample is controllable")
  expect entries.map(entry => entry.event) == [d, c, a, b]
}

test "a limit that follows from a nearer one is left out" {
  expect instructions_for(c, ["gap a -> b: 1 to 2", "gap b -> c: 3 to 4"]) == [:after(b, 3, 4)]
  expect instructions_for(c, ["gap a -> b: exactly 2", "gap a -> c: 5 to 6"]) == [:after(b, 3, 4)]
  expect instructions_for(b, ["gap s -> a: exactly 2", "gap a -> b: 3 to 4"]).is_empty()
}

test "a wait ends when its task does, and isn't repeated for what follows" {
  statements = ["observe a -> b: 5 to 20", "gap c -> b: -3 to 4", "gap c -> d: at least 1"]
  task = Task { from: a, to: b, shortest: 5, longest: 20, line: 3 }
  expect instructions_for(c, statements) == [:within(b, 3), :wait(task, 16)]
  expect instructions_for(d, statements) == [:after(c, 1, none)]
}

test "of events that share a minute, the observed one leads" {
  statements = ["observe a -> d: 1 to 5", "gap b -> d: exactly 0", "gap b -> c: exactly 0"]
  expect instructions_for(each(b, c), statements) == [:after(d, 0, 0)]
}

test "an event doesn't wait for a task of its own that takes no time" {
  expect instructions_for(b, ["observe b -> a: exactly 0"]).is_empty()
}

test "what comes before a task with no longest time is told nothing about its end" {
  procedure = samples.open_ended_with(["gap d -> a: at least 0", "observe b -> c: at most 10"])
  timings = make(procedure, tightening.tighten(procedure)).map(entry => (entry.event, entry.timing))
  expect timings[..2] == [(d, :chosen([])), (a, :chosen([:after(d, 0, none)]))]
}

test "a plan allows just the schedules of winning strategies, and its windows are exact" {
  set_time_limit(120s)
  for seed in 0..5_000 {
    procedure = samples.parsed(samples.small_source(seed))
    printout = first_printout(procedure) else continue
    expect printout.windows[start] == (0, 0)
    players.expect_just_winning_schedules(procedure, game.opening(procedure), printout)
  }
}

test "a plan for a longer procedure succeeds in random runs" {
  set_time_limit(120s)
  var rng = random.new(1)
  for seed in 0..100 {
    procedure = crowded_procedure(samples.overcrowded_source(seed))
    printout = first_printout(procedure) else panic("only gaps that leave a plan were kept")
    for _ in 0..20 { players.play_at_random(procedure, printout, edit rng) }
  }
}

// These procedures are too long to play out in full, and many of their events have no deadline. So
// a move counts as safe if what's left to do is controllable.
test "a plan for a longer procedure forbids nothing safe" {
  set_time_limit(120s)
  var rng = random.new(1)
  for seed in 0..1_000 {
    procedure = crowded_procedure(samples.tied_source(seed))
    printout = first_printout(procedure) else panic("only gaps that leave a plan were kept")
    ending = players.play_safely(procedure, edit rng)
    for event, lines in printout.lines {
      time = ending.times[event] else panic("the game is over")
      broken = lines.filter(
        line => line.holds_back(Position { ..ending, now: time })
          or line.is_due(Position { ..ending, now: time - 1 })
      )
      expect (seed, event, broken) == (seed, event, [])

      // Random play would seldom wait long enough to find a window that needn't close at all.
      latest = printout.windows[event].1 else continue
      later = Gap { from: start, to: event, least: latest + 1, most: none, line: 0 }
      expect not is_controllable(Procedure { ..procedure, gaps: procedure.gaps + [later] })
    }
  }
}
