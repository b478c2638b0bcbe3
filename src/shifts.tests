// Shifts that are partway through, for the tests.
import random
import ./game { Position, Times }
import ./logbook { Logbook }
import ./procedure { Procedure, start }
import ./samples
import ./waiver

// Writes the log as staff would, and reads it.
pub fn log_at(position: Position, procedure: Procedure) -> Logbook {
  var source = ""
  for event in 1..procedure.names.size {
    source.add("{procedure.names[event]} at {position.times[event] else continue}\n")
  }

  samples.log_of(source, procedure, position.now)
}

// Each of the staff's events gets a second deadline, so that the game ends even if the first is
// missed.
pub fn small_procedure(seed: Int) -> Procedure {
  var source = samples.small_source(seed)
  first = samples.parsed(source)
  for event in 1..first.names.size {
    if not game.is_observed(first, event) { source.add("deadline e{event}: 9\n") }
  }

  samples.parsed(source)
}

// Makes up what has happened by minute 7 or sooner, with no regard to the gaps or the ranges.
pub fn any_position(procedure: Procedure, edit rng: random.Rng) -> Position {
  now = rng.below(8)
  share = rng.float()
  var times = Times.filled(procedure.names.size, none)
  times[start] = 0
  for event in 1..times.size {
    if rng.chance(share) { times[event] = rng.between(0, now) }
  }

  // A log can't have a task's end without its beginning, or before it.
  for _ in procedure.tasks {
    for task in procedure.tasks {
      end = times[task.to] else continue
      if not (times[task.from] is some(began) and began <= end) { times[task.to] = none }
    }
  }

  Position { now, times, still_running: [] }
}

pub fn without_missed(procedure: Procedure, position: Position) -> Procedure {
  gaps = procedure.gaps.filter(gap => not game.is_lost(Procedure { gaps: [gap] }, position))
  Procedure { ..procedure, gaps }
}

pub fn has_overdue(procedure: Procedure, position: Position) -> Bool {
  procedure.tasks.any(
    task => position.times[task.to] is none
      and position.times[task.from] is some(began)
      and task.longest is some(longest)
      and position.now - began > longest
  )
}

// Returns what staff really face: every task, and the gaps that are neither waived nor missed.
pub fn game_for(written: Procedure, waived: [Int], position: Position) -> Procedure {
  gaps = without_missed(written, position).gaps.filter(gap => not waived.has(gap.line))
  Procedure { ..written, gaps, waivers: waived }
}

pub data WaivedShift { procedure: Procedure, game: Procedure, position: Position }

// Most deadlines are waived, so that staff can often afford to wait for a waived task.
pub fn any_waived_shift(seed: Int, edit rng: random.Rng) -> WaivedShift {
  written = samples.parsed(samples.small_source(seed))
  lines = written.tasks.map(task => task.line).filter(_ => rng.chance(0.6))
    + written.gaps
      .filter(gap => rng.chance(if gap.from == start { 0.8 } else { 0.1 }))
      .map(gap => gap.line)
  position = if rng.chance(0.4) { game.opening(written) } else { any_position(written, edit rng) }
  WaivedShift {
    procedure: waiver.apply(written, lines),
    game: game_for(written, lines, position),
    position,
  }
}
