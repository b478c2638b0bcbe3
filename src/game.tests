// A procedure as a game between staff and nature, played a minute at a time. It's written from the
// spec's words and knows nothing of the tightening rules, so it says what the right answers are.
import ./procedure { Event, Gap, Procedure, Task, start }

// The minute at which each event happened, or none if it hasn't yet.
pub type Times = List<Int?>

// All that staff can know. `still_running` has the ends of the tasks that are seen to outlast this
// minute.
pub data Position { now: Int, times: Times, still_running: List<Event> }

pub type Move = act(Event) | let_a_minute_pass

pub fn opening(procedure: Procedure) -> Position {
  var times = Times.filled(procedure.names.size, none)
  times[start] = 0
  Position { now: 0, times, still_running: [] }
}

pub fn Position.is_over(self) -> Bool { @times.all(time => time is not none) }

pub fn Position.after(self, move: Move) -> Position {
  :act(event) = move else return Position { now: @now + 1, times: @times, still_running: [] }
  var next = self
  next.times[event] = @now
  next
}

// Nature moves first, for each task that could end in this minute. It's the staff's turn when this
// returns nothing.
pub fn natures_choices(procedure: Procedure, position: Position) -> List<Position> {
  for task in procedure.tasks {
    elapsed = position.now - (position.times[task.from] else continue)
    if position.times[task.to] is not none or position.still_running.has(task.to) { continue }
    has_range = not procedure.waivers.has(task.line)
    if has_range and elapsed < task.shortest { continue }
    ended = position.after(:act(task.to))
    if has_range and elapsed == task.longest { return [ended] }
    return [ended, Position { ..position, still_running: position.still_running + [task.to] }]
  }

  []
}

pub fn is_observed(procedure: Procedure, event: Event) -> Bool {
  procedure.tasks.any(task => task.to == event)
}

pub fn staff_moves(procedure: Procedure, position: Position) -> List<Move> {
  var moves: List<Move> = [:let_a_minute_pass]
  for event, time in position.times {
    if time is none and not is_observed(procedure, event) { moves.push(:act(event)) }
  }

  moves
}

// Returns whether a gap is broken, or is bound to be since one of its events is overdue.
pub fn is_lost(procedure: Procedure, position: Position) -> Bool {
  procedure.gaps.any(gap => {
    from = position.times[gap.from]
    to = position.times[gap.to]
    if from is none and to is none { return false }
    length = (to else position.now) - (from else position.now)
    is_short = to is not none and length < gap.least
    is_long = from is not none and gap.most is some(most) and length > most
    is_short or is_long
  })
}

pub fn running_tasks(procedure: Procedure, position: Position) -> List<Task> {
  procedure.tasks.filter(
    task => position.times[task.from] is not none and position.times[task.to] is none
  )
}

// Returns whether the next minute would be just like this one: nothing has happened in it, and no
// line is counting the minutes.
pub fn is_quiet(procedure: Procedure, position: Position) -> Bool {
  not position.times.has(position.now)
    and procedure.gaps.all(gap => match (position.times[gap.from], position.times[gap.to]) {
      (some(from), none) => gap.most is none and position.now - from >= gap.least
      (none, some(_)) => false
      else => true
    })
    and running_tasks(procedure, position).all(task => procedure.waivers.has(task.line))
}

// Tries every line of play.
pub type Solver { verdicts: Map<Position, Bool> = Map() }

pub fn Solver.new() -> Solver { Solver {} }

pub fn Solver.staff_can_win(edit self, procedure: Procedure, position: Position) -> Bool {
  if is_lost(procedure, position) { return false }
  if position.is_over() { return true }
  if @verdicts.get(position) is some(known) { return known }
  choices = natures_choices(procedure, position)
  verdict = if choices.is_empty() {
    staff_moves(procedure, position).any(move => @is_safe(procedure, position, move))
  } else {
    choices.all(next => @staff_can_win(procedure, next))
  }

  @verdicts[position] = verdict
  verdict
}

// Once all is quiet, staff can wait as long as it takes for a task to end, since nature has just
// had that very choice. With no task running, they'd be waiting forever.
fn Solver.is_safe(edit self, procedure: Procedure, position: Position, move: Move) -> Bool {
  if move == :let_a_minute_pass and is_quiet(procedure, position) {
    return not running_tasks(procedure, position).is_empty()
  }

  @staff_can_win(procedure, position.after(move))
}

pub fn is_winnable(procedure: Procedure) -> Bool {
  var solver = Solver.new()
  solver.staff_can_win(procedure, opening(procedure))
}

// The game needs deadlines, and a conflict may have none. No event has to wait longer than the sum
// of all that can hold one back, and one that no line names may as well happen now.
pub fn is_winnable_in_time(procedure: Procedure, position: Position) -> Bool {
  horizon = procedure.gaps.sum(gap => max(max(gap.least, -(gap.most else 0)), 0))
    + procedure.tasks.sum(task => task.longest else panic("a waived task has no horizon"))
  var bounded = procedure
  for event in 1..procedure.names.size {
    is_timed = procedure.gaps.any(gap => gap.from == event or gap.to == event)
      or procedure.tasks.any(task => task.from == event or task.to == event)
    most = position.now + if is_timed { horizon } else { 0 }
    bounded.gaps.push(Gap { from: start, to: event, least: 0, most, line: 0 })
  }

  var solver = Solver.new()
  solver.staff_can_win(bounded, position)
}
