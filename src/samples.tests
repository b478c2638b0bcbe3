// Procedures for the tests.
import random
import ./language
import ./logbook { Logbook }
import ./procedure { Event, Procedure, Task }

// The start is `s`, and the other events are `a` to `d`. The statements begin on line 3.
pub fn source_with(statements: [Str]) -> Text { "start s\nevent a b c d\n{statements.join("\n")}" }

pub fn parsed(source: Str) -> Procedure {
  language.parse(source) catch e { panic("{e}") }
}

pub fn procedure_with(statements: [Str]) -> Procedure { parsed(source_with(statements)) }

// It has a task from `a` to `b` that may take any time, as well as these statements.
pub fn open_ended_with(statements: [Str]) -> Procedure {
  var procedure = procedure_with(statements)
  procedure.tasks.push(Task { from: 1, to: 2, shortest: 0, longest: none, line: 0 })
  procedure
}

pub fn named(procedure: Procedure, name: Str) -> Event {
  procedure.names.find_where(other => other == name) else panic("no event is named {name}")
}

pub fn log_of(source: Str, procedure: Procedure, now: Int) -> Logbook {
  logbook.parse(source, procedure, now) catch e { panic("{e}") }
}

// Makes up a procedure that's small enough to play out in full, with 3 to 6 events. The ranges are
// short, so that ties, zeros and near misses are common.
pub fn small_source(seed: Int) -> Text {
  var rng = random.new(seed)
  size = rng.between(3, 6)
  var source = declarations(size)

  // The tasks aren't in the order of the declarations.
  var order = List.filled_by(size, event => event)
  rng.shuffle(edit order[1..])
  for at in 1..size {
    if rng.chance(0.45) {
      shortest = rng.below(3)
      longest = shortest + rng.below(4)
      source.add("observe e{order[rng.below(at)]} -> e{order[at]}: {shortest} to {longest}\n")
    } else {
      source.add("deadline e{order[at]}: {rng.between(4, 7)}\n")
    }
  }

  for _ in 0..rng.between(1, size) {
    from = rng.below(size)
    to = (from + rng.between(1, size - 1)) % size
    least = rng.between(-3, 2)
    range = if rng.chance(0.4) { "at least {least}" } else { "{least} to {least + rng.below(6)}" }
    source.add("gap e{from} -> e{to}: {range}\n")
  }

  source
}

// Makes up a procedure with 16 events, several tasks and more gaps than are likely to fit.
pub fn overcrowded_source(seed: Int) -> Text {
  var rng = random.new(seed)
  size = 16
  var source = declarations(size)
  for event in 1..size {
    if rng.chance(0.4) {
      shortest = rng.below(5)
      longest = shortest + rng.below(12)
      source.add("observe e{rng.below(event)} -> e{event}: {shortest} to {longest}\n")
    }
  }

  for _ in 0..60 {
    from = rng.below(size)
    to = (from + rng.between(1, size - 1)) % size
    source.add("gap e{from} -> e{to}: at least {rng.between(-15, 5)}\n")
  }

  source
}

// Makes up a procedure with 4 to 14 events, whose gaps are mostly too many to fit. Its numbers are
// close together, so that events often share a minute and limits often imply each other.
pub fn tied_source(seed: Int) -> Text {
  var rng = random.new(seed)
  size = rng.between(4, 14)
  spread = rng.between(1, 8)
  share_observed = rng.float()
  var source = declarations(size)
  var order = List.filled_by(size, event => event)
  rng.shuffle(edit order[1..])
  for at in 1..size {
    if rng.chance(0.7 * share_observed) {
      shortest = rng.below(3)
      longest = shortest + rng.below(2 * spread)
      source.add("observe e{order[rng.below(at)]} -> e{order[at]}: {shortest} to {longest}\n")
    }
  }

  for _ in 0..4 * size {
    from = rng.below(size)
    to = (from + rng.between(1, size - 1)) % size
    least = rng.between(-spread, spread / 2)
    most = least + rng.below(2 * spread)
    range = if rng.chance(0.6) { "at least {least}" } else { "{least} to {most}" }
    source.add("gap e{from} -> e{to}: {range}\n")
  }

  source
}

fn declarations(size: Int) -> Text {
  var source = "start e0\n"
  for event in 1..size { source.add("event e{event}\n") }
  source
}
