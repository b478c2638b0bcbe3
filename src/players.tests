// Plays the game against a printed plan: in every way that it can go, or at random.
import random
import ./game { Move, Position, Solver, Times }
import ./planning { is_controllable }
import ./printout { Printout, Reply, ask, has_passed }
import ./procedure { Gap, Procedure, Task, start }

// Returns every position that these moves can lead to. Staff must always have one, and never lose.
fn reachable(
  procedure: Procedure,
  first: Position,
  moves: fn(Position) -> List<Move>,
) -> Set<Position> {
  var seen = Set<Position>()
  var pending: List<Position> = [first]
  while pending.pop() is some(position) {
    if seen.has(position) { continue }
    seen.add(position)
    if game.is_lost(procedure, position) { panic("lost at {position} in {procedure}") }
    if position.is_over() { continue }
    var next = game.natures_choices(procedure, position)
    if next.is_empty() { next = moves(position).map(move => position.after(move)) }

    // Once all is quiet, waiting leads nowhere new, and is only a way forward if a task is running.
    if game.is_quiet(procedure, position) and next.any(other => other.now > position.now) {
      next.retain(other => other.now == position.now)
      if not game.running_tasks(procedure, position).is_empty() { next.push(position) }
    }

    if next.is_empty() { panic("stuck at {position} in {procedure}") }
    pending.append(next)
  }

  seen
}

// Returns every position that following the plan can lead to. Panics if staff lose or get stuck.
pub fn play_out(procedure: Procedure, first: Position, printout: Printout) -> List<Position> {
  reachable(procedure, first, position => printout.allowed_moves(procedure, position)).keys()
}

fn endings_among(positions: [Position]) -> Set<Times> {
  Set.of(positions.filter(position => position.is_over()).map(position => position.times))
}

fn winning_endings(procedure: Procedure, first: Position) -> Set<Times> {
  var solver = Solver.new()
  positions = reachable(
    procedure,
    first,
    position => game.staff_moves(procedure, position)
      .filter(move => solver.staff_can_win(procedure, position.after(move))),
  )
  endings_among(positions.keys())
}

// Each window has to be exact too. The game stops waiting once all is quiet, so it can't say
// whether a window that never closes is right.
pub fn expect_just_winning_schedules(
  procedure: Procedure,
  first: Position,
  printout: Printout,
  windows_may_stay_open: Bool = false,
) {
  winning = winning_endings(procedure, first)
  allowed = endings_among(play_out(procedure, first, printout))
  expect (procedure, first, allowed) == (procedure, first, winning)
  for event, (earliest, latest) in printout.windows {
    if first.times[event] is not none { continue }
    times = winning.filter_map(ending => ending[event])
    expect times.min() == earliest
    expect times.max() == latest or (windows_may_stay_open and latest is none)
  }
}

// Asks again at each position, and expects the same notes as before, and a plan.
pub fn expect_no_news(procedure: Procedure, positions: [Position], before: Reply) {
  for position in positions {
    again = ask(procedure, position)
    expect (procedure, position, again.notes) == (procedure, position, before.notes)
    expect again.printout is not none or position.is_over()
  }
}

// Staff and nature each lean one way for a whole run, since the extremes are where plans break.
pub fn play_at_random(procedure: Procedure, printout: Printout, edit rng: random.Rng) {
  patience = rng.choice([0.0, 0.5, 0.95]) else panic("there are choices")
  lengths = procedure.tasks.map(task => match rng.below(3) {
    0 => task.shortest
    1 => task.slow_length()
    else => rng.between(task.shortest, task.slow_length())
  })

  var position = game.opening(procedure)
  while not position.is_over() {
    position = position.after(next_move(procedure, printout, position, lengths, patience, edit rng))
    expect not game.is_lost(procedure, position)
  }
}

fn next_move(
  procedure: Procedure,
  printout: Printout,
  position: Position,
  lengths: [Int],
  patience: F64,
  edit rng: random.Rng,
) -> Move {
  for id, task in procedure.tasks {
    is_running = position.times[task.to] is none
    if is_running and has_passed(position, task.from, lengths[id]) { return :act(task.to) }
  }

  moves = printout.allowed_moves(procedure, position)
  if moves.has(:let_a_minute_pass) and rng.chance(patience) { return :let_a_minute_pass }
  rng.choice(moves) else panic("stuck at {position} in {procedure}")
}

// Plays a whole game at random, with no plan, making only safe moves.
pub fn play_safely(procedure: Procedure, edit rng: random.Rng) -> Position {
  var position = game.opening(procedure)
  while not position.is_over() {
    var choices = game.natures_choices(procedure, position)
    if choices.is_empty() {
      choices = game.staff_moves(procedure, position)
        .map(move => position.after(move))
        .filter(next => is_controllable(left_to_do(procedure, next)))
    }

    position = rng.choice(choices) else panic("no move is safe at {position} in {procedure}")
  }

  position
}

// What has happened is fixed, the rest can't be before now, and a running task can't have ended.
fn left_to_do(procedure: Procedure, position: Position) -> Procedure {
  var rest = Procedure { names: procedure.names, gaps: procedure.gaps }
  for event in 1..procedure.names.size {
    time = position.times[event]
    rest.gaps.push(Gap {
      from: start,
      to: event,
      least: time else position.now,
      most: time,
      line: 0,
    })
  }

  for task in procedure.tasks {
    if position.times[task.to] is not none { continue }
    soonest_end = position.now + if position.still_running.has(task.to) { 1 } else { 0 }
    shortest = max(task.shortest, soonest_end - (position.times[task.from] else soonest_end))
    rest.tasks.push(Task { ..task, shortest })
  }

  rest
}
