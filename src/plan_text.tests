// Plays the game as staff would who had nothing but the printed plan. They only see the position,
// so they can't act on the length of a task that hasn't finished.
import random
import ./game { Move, Position, Solver, Times }
import ./planning { crowded_procedure, entries_for, is_controllable }
import ./players
import ./printout {
  Line, Printout, Reply, ask, between, first_printout, has_passed, read_back, task_as_written,
}
import ./procedure { Event, Gap, Procedure, Task }
import ./samples
import ./shifts
import ./waiver

test "a plan allows just the schedules of winning strategies, and its windows are exact" {
  set_time_limit(120s)
  for seed in 0..5_000 {
    procedure = samples.parsed(samples.small_source(seed))
    printout = first_printout(procedure) else continue
    expect printout.windows[start] == (0, 0)
    players.expect_just_winning_schedules(procedure, game.opening(procedure), printout)
  }
}

test "a plan for a longer procedure succeeds in random runs" {
  set_time_limit(120s)
  var rng = random.new(1)
  for seed in 0..100 {
    procedure = crowded_procedure(samples.overcrowded_source(seed))
    printout = first_printout(procedure) else panic("only gaps that leave a plan were kept")
    for _ in 0..20 { players.play_at_random(procedure, printout, edit rng) }
  }
}

// These procedures are too long to play out in full, and many of their events have no deadline. So
// a move counts as safe if what's left to do is controllable.
test "a plan for a longer procedure forbids nothing safe" {
  set_time_limit(120s)
  var rng = random.new(1)
  for seed in 0..1_000 {
    procedure = crowded_procedure(samples.tied_source(seed))
    printout = first_printout(procedure) else panic("only gaps that leave a plan were kept")
    ending = players.play_safely(procedure, edit rng)
    for event, lines in printout.lines {
      time = ending.times[event] else panic("the game is over")
      broken = lines.filter(
        line => line.holds_back(Position { ..ending, now: time })
          or line.is_due(Position { ..ending, now: time - 1 })
      )
      expect (seed, event, broken) == (seed, event, [])

      // Random play would seldom wait long enough to find a window that needn't close at all.
      latest = printout.windows[event].1 else continue
      later = Gap { from: start, to: event, least: latest + 1, most: none, line: 0 }
      expect not is_controllable(Procedure { ..procedure, gaps: procedure.gaps + [later] })
    }
  }
}

// The proofs are about a plan's entries, so this is what ties them to the text.
test "the text says just what the entries do, and shows each task's whole range" {
  set_time_limit(120s)
  for seed in 0..1_000 {
    procedure = crowded_procedure(samples.tied_source(seed))
    printout = first_printout(procedure) else panic("only gaps that leave a plan were kept")
    for entry in entries_for(procedure) else [] {
      expect printout.windows[entry.event] == (entry.earliest, entry.latest)
      var expected = meaning(:after(start, entry.earliest, entry.latest))
      if entry.timing is :chosen(instructions) {
        expected.append(instructions.flat_map(instruction => meaning(instruction)))
      }

      expect printout.lines[entry.event] == expected
      expect printout.tasks[entry.event] == task_as_written(procedure, entry.event)
    }
  }
}

fn meaning(instruction: Instruction) -> List<Line> {
  match instruction {
    :after(anchor, least, none) => [:not_before(anchor, least)]
    :after(anchor, least, some(most)) => between(anchor, least, most)
    :within(anchor, most) => [:not_after(anchor, most)]
    :wait(task, minutes) => [:either(task.to, task.from, minutes)]
  }
}

// The game knows nothing of following.stet, so this tests the definitions that the proofs rest on.
test "a damaged plan that passes its check can't be lost, and never leaves staff stuck" {
  set_time_limit(120s)
  var rng = random.new(1), passed = 0, refused = 0
  for seed in 0..5_000 {
    procedure = samples.parsed(samples.small_source(seed))
    entries = entries_for(procedure) else continue
    for _ in 0..10 {
      var damaged = copy entries
      damage(edit damaged[rng.below(entries.size)], procedure, edit rng)
      if audit.check(procedure, damaged) is some(checked) {
        _ = players.play_out(procedure, game.opening(procedure), read_back(checked))
        if damaged != entries { passed += 1 }
      } else {
        refused += 1
      }
    }
  }

  expect passed > 1_000 and refused > 1_000
}

fn damage(edit entry: Entry, procedure: Procedure, edit rng: random.Rng) {
  :chosen(given) = entry.timing else return
  var instructions = copy given
  if not instructions.is_empty() and rng.chance(0.5) { instructions.remove(rng.below(given.size)) }
  anchor = rng.below(procedure.names.size)
  minutes = rng.below(4)
  match rng.below(7) {
    0 => entry.earliest = max(entry.earliest + rng.between(-1, 1), 0)
    1 => entry.latest = entry.latest.map(latest => max(latest + rng.between(-1, 1), 0))
    2 => instructions.push(:after(anchor, minutes, none))
    3 => instructions.push(:after(anchor, minutes, minutes + rng.below(3)))
    4 => instructions.push(:within(anchor, minutes))
    5 => if rng.choice(procedure.tasks) is some(task) { instructions.push(:wait(task, minutes)) }
    else => {}
  }

  entry.timing = :chosen(instructions)
}

test "whatever has happened, a later plan allows just the schedules of winning strategies" {
  set_time_limit(120s)
  var rng = random.new(1), plans = 0
  for seed in 0..5_000 {
    procedure = shifts.small_procedure(seed)
    first = shifts.any_position(procedure, edit rng)
    printout = ask(procedure, first).printout else continue
    players.expect_just_winning_schedules(shifts.without_missed(procedure, first), first, printout)
    plans += 1
  }

  expect plans > 1_000
}

// Returns the events that a chain of lines, each of which orders two, puts at or after this one.
fn ordered_after(first: Event, procedure: Procedure) -> Set<Event> {
  var later = Set.of([first])
  for _ in procedure.names {
    for task in procedure.tasks {
      if later.has(task.from) { later.add(task.to) }
    }

    for gap in procedure.gaps {
      if later.has(gap.from) and gap.least >= 0 { later.add(gap.to) }
      if later.has(gap.to) and gap.most is some(most) and most <= 0 { later.add(gap.from) }
    }
  }

  later
}

// The game can't show this, since there a task in its last minute ends before staff get their turn.
test "an event that the lines put after a running task's end isn't ready, and no other is held" {
  set_time_limit(120s)
  var rng = random.new(1), held = 0
  for seed in 0..3_000 {
    procedure = shifts.small_procedure(seed)
    for _ in 0..15 {
      position = shifts.any_position(procedure, edit rng)
      printout = ask(procedure, position).printout else continue
      moves = printout.allowed_moves(procedure, position)
      for task in procedure.tasks {
        (some(began), none) = (position.times[task.from], position.times[task.to]) else continue
        later = ordered_after(task.to, shifts.without_missed(procedure, position))
        expect (seed, position, later.any(event => moves.has(:act(event))))
          == (seed, position, false)

        if task.longest != position.now - began { continue }
        for event, lines in printout.lines {
          if not lines.has(:not_before(task.to, 0)) { continue }
          expect later.has(event) and printout.windows[event].0 == position.now
          held += 1
        }
      }
    }
  }

  expect held > 50
}

test "asking again, anywhere that a plan can lead, brings no new note and no conflict" {
  set_time_limit(120s)
  var rng = random.new(1)
  for seed in 0..200 {
    procedure = shifts.small_procedure(seed)
    later = shifts.any_position(procedure, edit rng)
    for (first, reply) in [
      (game.opening(procedure), Reply { notes: [], printout: first_printout(procedure) }),
      (later, ask(procedure, later)),
    ] {
      printout = reply.printout else continue
      positions = players.play_out(shifts.without_missed(procedure, first), first, printout)
      players.expect_no_news(procedure, positions, reply)
    }
  }
}

test "staff who ask after every move of a longer procedure may keep their plan or take the new one" {
  set_time_limit(120s)
  var rng = random.new(1)
  for seed in 0..500 {
    procedure = crowded_procedure(samples.tied_source(seed))
    var printout = first_printout(procedure) else panic("only gaps that leave a plan were kept")
    var position = game.opening(procedure)
    while not position.is_over() {
      reply = ask(procedure, position)
      expect (seed, reply.notes) == (seed, [])
      newer = reply.printout else panic("no plan at {position} in {procedure}")
      if rng.chance(0.3) { printout = newer }
      var choices = game.natures_choices(procedure, position)
      if choices.is_empty() {
        choices = printout.allowed_moves(procedure, position).map(move => position.after(move))
      }

      position = rng.choice(choices) else panic("stuck at {position} in {procedure}")
    }

    expect not game.is_lost(procedure, position) and ask(procedure, position).notes.is_empty()
  }
}

test "a plan with waivers meets every other line, whenever a waived task ends" {
  set_time_limit(120s)
  var rng = random.new(1), plans = 0, with_open_task = 0
  for seed in 0..600 {
    written = shifts.small_procedure(seed)

    // The second deadlines stay, so that the game ends.
    lines = samples.parsed(samples.small_source(seed)).lines().filter(_ => rng.chance(0.5))
    procedure = waiver.apply(written, lines)
    first = shifts.any_position(written, edit rng)
    reply = ask(procedure, first) catch waiver.Refusal(_) { continue }
    printout = reply.printout else continue
    real = shifts.game_for(written, lines, first)
    positions = players.play_out(real, first, printout).filter(_ => rng.chance(0.05))
    players.expect_no_news(procedure, positions, reply)
    plans += 1
    if real.tasks.any(task => lines.has(task.line) and first.times[task.to] is none) {
      with_open_task += 1
    }
  }

  expect plans > 150 and with_open_task > 20
}

test "a plan with waivers allows just the winning schedules, however long a waived task takes" {
  set_time_limit(120s)
  var rng = random.new(1), plans = 0
  for seed in 0..1_000 {
    shift = shifts.any_waived_shift(seed, edit rng)
    (real, first) = (shift.game, shift.position)
    if first.times.count(time => time is none) > 4 { continue }  // There'd be too many schedules.
    printout =
      (ask(shift.procedure, first) catch waiver.Refusal(_) { continue }).printout else continue
    players.expect_just_winning_schedules(real, first, printout, windows_may_stay_open: true)
    for event, time in first.times {
      if time is none {
        expect (printout.tasks[event] is not none) == game.is_observed(real, event)
      }
    }

    plans += 1
  }

  expect plans > 300
}
