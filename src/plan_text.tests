// Plays the game as staff would who had nothing but the printed plan. They only see the position,
// so they can't act on the length of a task that hasn't finished.
import random
import ./advice
import ./game { Move, Position, Solver, Times }
import ./planning { crowded_procedure, entries_for, is_controllable }
import ./procedure { Event, Gap, Procedure, Task }
import ./samples { named }
import ./shifts
import ./waiver

type Line =
  | not_before(anchor: Event, minutes: Int)
  | not_after(anchor: Event, minutes: Int)
  | either(end: Event, beginning: Event, minutes: Int)

type ShownTask { from: Event, shortest: Int, longest: Int? }

// Each event's window and instructions, and the task that it ends, as read from the text.
type Sheet { windows: List<(Int, Int?)>, lines: List<List<Line>>, tasks: List<ShownTask?> }

fn printed_sheet(procedure: Procedure) -> Sheet? {
  entries = try entries_for(procedure)
  read_back(audit.check(procedure, entries) else panic("{entries} failed for {procedure}"))
}

fn read_back(checked: CheckedPlan) -> Sheet {
  read_listing(checked.procedure, render_first(checked).lines()[2..])
}

fn read_listing(procedure: Procedure, printed: [Str]) -> Sheet {
  size = procedure.names.size
  var sheet = Sheet {
    windows: List.filled(size, (-1, none)),
    lines: List.filled(size, []),
    tasks: List.filled(size, none),
  }

  var event = start
  for line in printed {
    words = line.words().list()
    if words is ["observed,", ..] {
      sheet.tasks[event] = read_task(procedure, words[1..])
    } else if line.starts_with(" ") {
      sheet.lines[event].append(read_instruction(procedure, words))
    } else {
      event = named(procedure, words[0].trim_suffix(":"))
      (earliest, latest) = read_window(words[1..])
      expect sheet.windows[event].0 == -1
      expect (words[1] == "expect") == game.is_observed(procedure, event)
      sheet.windows[event] = (earliest, latest)
      sheet.lines[event].push(:not_before(start, earliest))
      if latest is some(minute) { sheet.lines[event].push(:not_after(start, minute)) }
    }
  }

  sheet
}

fn whole(word: Str) -> Int {
  Int(word.parse_digits(10) else panic("{word} isn't whole minutes"))
}

fn read_window(words: [Str]) -> (Int, Int?) {
  match words {
    ["minute", only] | [_, "at", "minute", only] => (whole(only), whole(only))
    [_, "at", "minute", earliest, "or", "later"] => (whole(earliest), none)
    [_, "from", "minute", earliest, "to", latest] => (whole(earliest), whole(latest))
    else => panic("{words} isn't a window")
  }
}

fn read_task(procedure: Procedure, words: [Str]) -> ShownTask {
  match words {
    ["exactly", n, _, "after", name] => ShownTask {
      from: named(procedure, name),
      shortest: whole(n),
      longest: whole(n),
    }
    [n, "to", m, _, "after", name] => ShownTask {
      from: named(procedure, name),
      shortest: whole(n),
      longest: whole(m),
    }
    ["any", "time", "after", name] => ShownTask {
      from: named(procedure, name),
      shortest: 0,
      longest: none,
    }
    else => panic("{words} isn't a task")
  }
}

fn read_instruction(procedure: Procedure, words: [Str]) -> List<Line> {
  match words {
    ["not", "before", name] => [:not_before(named(procedure, name), 0)]
    ["as", "soon", "as", name, "happens"] => between(named(procedure, name), 0, 0)
    ["at", "least", n, _, "after", name] => [:not_before(named(procedure, name), whole(n))]
    ["exactly", n, _, "after", name] => between(named(procedure, name), whole(n), whole(n))
    [n, "to", m, _, "after", name] => between(named(procedure, name), whole(n), whole(m))
    ["if", name, "happens", "first,", "at", "once"] => [:not_after(named(procedure, name), 0)]
    ["if", name, "happens", "first,", "at", "most", n, ..] => [
      :not_after(named(procedure, name), whole(n)),
    ]
    ["wait", "for", end, "or", "until", "minute", n, ..] => [
      :either(named(procedure, end), start, whole(n.trim_suffix(","))),
    ]
    ["wait", "for", end, "or", "until", n, _, "after", name, ..] => [
      :either(named(procedure, end), named(procedure, name.trim_suffix(",")), whole(n)),
    ]
    else => panic("{words} isn't an instruction")
  }
}

fn between(anchor: Event, least: Int, most: Int) -> List<Line> {
  [:not_before(anchor, least), :not_after(anchor, most)]
}

fn has_passed(position: Position, anchor: Event, minutes: Int) -> Bool {
  position.times[anchor] is some(time) and position.now >= time + minutes
}

fn Line.holds_back(self, position: Position) -> Bool {
  match self {
    :not_before(anchor, minutes) => not has_passed(position, anchor, minutes)
    :not_after(_, _) => false
    :either(end, beginning, minutes) =>
      not has_passed(position, end, 0) and not has_passed(position, beginning, minutes)
  }
}

fn Line.is_due(self, position: Position) -> Bool {
  self is :not_after(anchor, minutes) and has_passed(position, anchor, minutes)
}

fn Sheet.allowed_moves(self, procedure: Procedure, position: Position) -> List<Move> {
  moves = game.staff_moves(procedure, position)
  moves.filter(move => match move {
    :act(event) => not @lines[event].any(line => line.holds_back(position))
    :let_a_minute_pass => not moves.any(
      other => other is :act(event) and @lines[event].any(line => line.is_due(position))
    )
  })
}

// Returns every way that the game can end if staff only make these moves.
fn endings(procedure: Procedure, moves: fn(Position) -> List<Move>) -> Set<Times> {
  endings_among(reachable(procedure, game.opening(procedure), moves))
}

fn endings_among(positions: Set<Position>) -> Set<Times> {
  Set.of(positions.keys().filter(position => position.is_over()).map(position => position.times))
}

// Returns every position that these moves can lead to. Staff must always have one, and never lose.
fn reachable(
  procedure: Procedure,
  first: Position,
  moves: fn(Position) -> List<Move>,
) -> Set<Position> {
  var seen = Set<Position>()
  var pending: List<Position> = [first]
  while pending.pop() is some(position) {
    if seen.has(position) { continue }
    seen.add(position)
    if game.is_lost(procedure, position) { panic("lost at {position} in {procedure}") }
    if position.is_over() { continue }
    var next = game.natures_choices(procedure, position)
    if next.is_empty() { next = moves(position).map(move => position.after(move)) }

    // Once all is quiet, waiting leads nowhere new, and is only a way forward if a task is running.
    if game.is_quiet(procedure, position) and next.any(other => other.now > position.now) {
      next.retain(other => other.now == position.now)
      if not game.running_tasks(procedure, position).is_empty() { next.push(position) }
    }

    if next.is_empty() { panic("stuck at {position} in {procedure}") }
    pending.append(next)
  }

  seen
}

test "a plan allows just the schedules of winning strategies, and its windows are exact" {
  set_time_limit(120s)
  for seed in 0..5_000 {
    source = samples.small_source(seed)
    procedure = samples.parsed(source)
    sheet = printed_sheet(procedure) else continue
    var solver = Solver.new()
    winning = endings(
      procedure,
      position => game.staff_moves(procedure, position)
        .filter(move => solver.staff_can_win(procedure, position.after(move))),
    )
    allowed = endings(procedure, position => sheet.allowed_moves(procedure, position))
    expect (source, allowed) == (source, winning)
    for event, (earliest, latest) in sheet.windows {
      times = winning.filter_map(ending => ending[event])
      expect times.min() == earliest and times.max() == latest
    }
  }
}

// Staff and nature each lean one way for a whole run, since the extremes are where plans break.
fn play_at_random(procedure: Procedure, sheet: Sheet, edit rng: random.Rng) {
  patience = rng.choice([0.0, 0.5, 0.95]) else panic("there are choices")
  lengths = procedure.tasks.map(task => match rng.below(3) {
    0 => task.shortest
    1 => task.slow_length()
    else => rng.between(task.shortest, task.slow_length())
  })

  var position = game.opening(procedure)
  while not position.is_over() {
    position = position.after(next_move(procedure, sheet, position, lengths, patience, edit rng))
    expect not game.is_lost(procedure, position)
  }
}

fn next_move(
  procedure: Procedure,
  sheet: Sheet,
  position: Position,
  lengths: [Int],
  patience: F64,
  edit rng: random.Rng,
) -> Move {
  for id, task in procedure.tasks {
    is_running = position.times[task.to] is none
    if is_running and has_passed(position, task.from, lengths[id]) { return :act(task.to) }
  }

  moves = sheet.allowed_moves(procedure, position)
  if moves.has(:let_a_minute_pass) and rng.chance(patience) { return :let_a_minute_pass }
  rng.choice(moves) else panic("stuck at {position} in {procedure}")
}

test "a plan for a longer procedure succeeds in random runs" {
  set_time_limit(120s)
  var rng = random.new(1)
  for seed in 0..100 {
    procedure = crowded_procedure(samples.overcrowded_source(seed))
    sheet = printed_sheet(procedure) else panic("only gaps that leave a plan were kept")
    for _ in 0..20 { play_at_random(procedure, sheet, edit rng) }
  }
}

// These procedures are too long to play out in full, and many of their events have no deadline. So
// a move counts as safe if what's left to do is controllable.
test "a plan for a longer procedure forbids nothing safe" {
  set_time_limit(120s)
  var rng = random.new(1)
  for seed in 0..1_000 {
    procedure = crowded_procedure(samples.tied_source(seed))
    sheet = printed_sheet(procedure) else panic("only gaps that leave a plan were kept")
    ending = play_safely(procedure, edit rng)
    for event, lines in sheet.lines {
      time = ending.times[event] else panic("the game is over")
      broken = lines.filter(
        line => line.holds_back(Position { ..ending, now: time })
          or line.is_due(Position { ..ending, now: time - 1 })
      )
      expect (seed, event, broken) == (seed, event, [])

      // Random play would seldom wait long enough to find a window that needn't close at all.
      latest = sheet.windows[event].1 else continue
      later = Gap { from: start, to: event, least: latest + 1, most: none, line: 0 }
      expect not is_controllable(Procedure { ..procedure, gaps: procedure.gaps + [later] })
    }
  }
}

// Plays a whole game at random, with no plan, making only safe moves.
fn play_safely(procedure: Procedure, edit rng: random.Rng) -> Position {
  var position = game.opening(procedure)
  while not position.is_over() {
    var choices = game.natures_choices(procedure, position)
    if choices.is_empty() {
      choices = game.staff_moves(procedure, position)
        .map(move => position.after(move))
        .filter(next => is_controllable(left_to_do(procedure, next)))
    }

    position = rng.choice(choices) else panic("no move is safe at {position} in {procedure}")
  }

  position
}

// What has happened is fixed, the rest can't be before now, and a running task can't have ended.
fn left_to_do(procedure: Procedure, position: Position) -> Procedure {
  var rest = Procedure { names: procedure.names, gaps: procedure.gaps }
  for event in 1..procedure.names.size {
    time = position.times[event]
    rest.gaps.push(Gap {
      from: start,
      to: event,
      least: time else position.now,
      most: time,
      line: 0,
    })
  }

  for task in procedure.tasks {
    if position.times[task.to] is not none { continue }
    soonest_end = position.now + if position.still_running.has(task.to) { 1 } else { 0 }
    shortest = max(task.shortest, soonest_end - (position.times[task.from] else soonest_end))
    rest.tasks.push(Task { ..task, shortest })
  }

  rest
}

// The proofs are about a plan's entries, so this is what ties them to the text.
test "the text says just what the entries do, and shows each task's whole range" {
  set_time_limit(120s)
  for seed in 0..1_000 {
    procedure = crowded_procedure(samples.tied_source(seed))
    sheet = printed_sheet(procedure) else panic("only gaps that leave a plan were kept")
    for entry in entries_for(procedure) else [] {
      expect sheet.windows[entry.event] == (entry.earliest, entry.latest)
      var expected = meaning(:after(start, entry.earliest, entry.latest))
      if entry.timing is :chosen(instructions) {
        expected.append(instructions.flat_map(instruction => meaning(instruction)))
      }

      expect sheet.lines[entry.event] == expected
      expect sheet.tasks[entry.event] == task_as_written(procedure, entry.event)
    }
  }
}

fn task_as_written(procedure: Procedure, end: Event) -> ShownTask? {
  task = try procedure.task_ending_at(end)
  ShownTask { from: task.from, shortest: task.shortest, longest: task.longest }
}

fn meaning(instruction: Instruction) -> List<Line> {
  match instruction {
    :after(anchor, least, none) => [:not_before(anchor, least)]
    :after(anchor, least, some(most)) => between(anchor, least, most)
    :within(anchor, most) => [:not_after(anchor, most)]
    :wait(task, minutes) => [:either(task.to, task.from, minutes)]
  }
}

// The game knows nothing of following.stet, so this tests the definitions that the proofs rest on.
test "a damaged plan that passes its check can't be lost, and never leaves staff stuck" {
  set_time_limit(120s)
  var rng = random.new(1), passed = 0, refused = 0
  for seed in 0..5_000 {
    procedure = samples.parsed(samples.small_source(seed))
    entries = entries_for(procedure) else continue
    for _ in 0..10 {
      var damaged = copy entries
      damage(edit damaged[rng.below(entries.size)], procedure, edit rng)
      if audit.check(procedure, damaged) is some(checked) {
        sheet = read_back(checked)
        _ = endings(procedure, position => sheet.allowed_moves(procedure, position))
        if damaged != entries { passed += 1 }
      } else {
        refused += 1
      }
    }
  }

  expect passed > 1_000 and refused > 1_000
}

fn damage(edit entry: Entry, procedure: Procedure, edit rng: random.Rng) {
  :chosen(given) = entry.timing else return
  var instructions = copy given
  if not instructions.is_empty() and rng.chance(0.5) { instructions.remove(rng.below(given.size)) }
  anchor = rng.below(procedure.names.size)
  minutes = rng.below(4)
  match rng.below(7) {
    0 => entry.earliest = max(entry.earliest + rng.between(-1, 1), 0)
    1 => entry.latest = entry.latest.map(latest => max(latest + rng.between(-1, 1), 0))
    2 => instructions.push(:after(anchor, minutes, none))
    3 => instructions.push(:after(anchor, minutes, minutes + rng.below(3)))
    4 => instructions.push(:within(anchor, minutes))
    5 => if rng.choice(procedure.tasks) is some(task) { instructions.push(:wait(task, minutes)) }
    else => {}
  }

  entry.timing = :chosen(instructions)
}

// What staff are told when they ask with a log. There's no sheet unless they're given a plan.
type Reply { notes: List<Text>, sheet: Sheet? }

// This also checks that a plan is only about what's to come, and that its summary agrees with it.
fn ask(procedure: Procedure, position: Position) -> Reply {
  text = advice.later(procedure, shifts.log_at(position, procedure)).text
  lines = text.lines()
  heading = lines.find_where(line => line.starts_with("Minute ")) else panic("there's no answer")
  notes = lines[..heading].map(line => "{line}")
  if not lines[heading].contains("keep to every line") { return Reply { notes, sheet: none } }

  blank = lines.find_last_where(line => line.is_empty()) else panic("there's no summary")
  printed = lines[blank + 1..]
  sheet = read_listing(procedure, printed)
  order =
    printed.filter(line => not line.starts_with(" ")).map(line => named(procedure, line.cut(':').0))
  expect lines[heading + 2..blank].join("\n") == sheet.expected_summary(procedure, position, order)
  for event, time in position.times { expect order.has(event) == (time is none) }
  for event in order {
    expect sheet.lines[event].all(line => line.is_to_come(position))
    expect sheet.tasks[event] == task_as_written(procedure, event)
  }

  expect printed.all(
    line => line.starts_with("  observed") or not line.contains(procedure.names[start])
  )
  Reply { notes, sheet }
}

fn Line.is_to_come(self, position: Position) -> Bool {
  match self {
    :not_before(anchor, minutes) | :not_after(anchor, minutes) => if anchor == start {
      minutes >= position.now
    } else {
      position.times[anchor] is none
    }
    :either(_, beginning, _) =>
      @holds_back(position) and (beginning == start or position.times[beginning] is none)
  }
}

fn Sheet.expected_summary(self, procedure: Procedure, position: Position, order: [Event]) -> Text {
  moves = @allowed_moves(procedure, position)
  ready = order.filter(event => moves.has(:act(event))).map(event => procedure.names[event])
  first = "Ready now: {if ready.is_empty() { "nothing" } else { ready.join(", ") }}"
  chosen = order.filter(event => not game.is_observed(procedure, event))
  minute = chosen.filter_map(event => @windows[event].1).min() else return first
  due = chosen.filter(event => @windows[event].1 == minute).map(event => procedure.names[event])
  "{first}\nDue by minute {minute}, or sooner if a line below says so: {due.join(", ")}"
}

test "whatever has happened, a later plan allows just the schedules of winning strategies" {
  set_time_limit(120s)
  var rng = random.new(1), plans = 0
  for seed in 0..5_000 {
    procedure = shifts.small_procedure(seed)
    first = shifts.any_position(procedure, edit rng)
    sheet = ask(procedure, first).sheet else continue
    kept = shifts.without_missed(procedure, first)
    var solver = Solver.new()
    winning = endings_among(
      reachable(
        kept,
        first,
        position => game.staff_moves(kept, position)
          .filter(move => solver.staff_can_win(kept, position.after(move))),
      )
    )
    allowed = endings_among(reachable(kept, first, position => sheet.allowed_moves(kept, position)))
    expect (seed, first, allowed) == (seed, first, winning)
    for event, (earliest, latest) in sheet.windows {
      if first.times[event] is not none { continue }
      times = winning.filter_map(ending => ending[event])
      expect times.min() == earliest and times.max() == latest
    }

    plans += 1
  }

  expect plans > 1_000
}

// Returns the events that a chain of lines, each of which orders two, puts at or after this one.
fn ordered_after(first: Event, procedure: Procedure) -> Set<Event> {
  var later = Set.of([first])
  for _ in procedure.names {
    for task in procedure.tasks {
      if later.has(task.from) { later.add(task.to) }
    }

    for gap in procedure.gaps {
      if later.has(gap.from) and gap.least >= 0 { later.add(gap.to) }
      if later.has(gap.to) and gap.most is some(most) and most <= 0 { later.add(gap.from) }
    }
  }

  later
}

// The game can't show this, since there a task in its last minute ends before staff get their turn.
test "an event that the lines put after a running task's end isn't ready, and no other is held" {
  set_time_limit(120s)
  var rng = random.new(1), held = 0
  for seed in 0..3_000 {
    procedure = shifts.small_procedure(seed)
    for _ in 0..15 {
      position = shifts.any_position(procedure, edit rng)
      sheet = ask(procedure, position).sheet else continue
      moves = sheet.allowed_moves(procedure, position)
      for task in procedure.tasks {
        (some(began), none) = (position.times[task.from], position.times[task.to]) else continue
        later = ordered_after(task.to, shifts.without_missed(procedure, position))
        expect (seed, position, later.any(event => moves.has(:act(event))))
          == (seed, position, false)

        if task.longest != position.now - began { continue }
        for event, lines in sheet.lines {
          if not lines.has(:not_before(task.to, 0)) { continue }
          expect later.has(event) and sheet.windows[event].0 == position.now
          held += 1
        }
      }
    }
  }

  expect held > 50
}

fn expect_no_news(procedure: Procedure, first: Position, reply: Reply) {
  sheet = reply.sheet else return
  kept = shifts.without_missed(procedure, first)
  for position in reachable(kept, first, reached => sheet.allowed_moves(kept, reached)) {
    again = ask(procedure, position)
    expect (position, again.notes) == (position, reply.notes)
    expect again.sheet is not none or position.is_over()
  }
}

test "asking again, anywhere that a plan can lead, brings no new note and no conflict" {
  set_time_limit(120s)
  var rng = random.new(1)
  for seed in 0..200 {
    procedure = shifts.small_procedure(seed)
    expect_no_news(procedure, game.opening(procedure), Reply {
      notes: [],
      sheet: printed_sheet(procedure),
    })

    later = shifts.any_position(procedure, edit rng)
    expect_no_news(procedure, later, ask(procedure, later))
  }
}

test "staff who ask after every move of a longer procedure may keep their plan or take the new one" {
  set_time_limit(120s)
  var rng = random.new(1)
  for seed in 0..500 {
    procedure = crowded_procedure(samples.tied_source(seed))
    var sheet = printed_sheet(procedure) else panic("only gaps that leave a plan were kept")
    var position = game.opening(procedure)
    while not position.is_over() {
      reply = ask(procedure, position)
      expect (seed, reply.notes) == (seed, [])
      newer = reply.sheet else panic("no plan at {position} in {procedure}")
      if rng.chance(0.3) { sheet = newer }
      var choices = game.natures_choices(procedure, position)
      if choices.is_empty() {
        choices = sheet.allowed_moves(procedure, position).map(move => position.after(move))
      }

      position = rng.choice(choices) else panic("stuck at {position} in {procedure}")
    }

    expect not game.is_lost(procedure, position) and ask(procedure, position).notes.is_empty()
  }
}

test "a plan with waivers meets every other line, whenever a waived task ends" {
  set_time_limit(120s)
  var rng = random.new(1), plans = 0, with_open_task = 0
  for seed in 0..600 {
    written = shifts.small_procedure(seed)

    // The second deadlines stay, so that the game ends.
    lines = samples.parsed(samples.small_source(seed)).lines().filter(_ => rng.chance(0.5))
    procedure = waiver.apply(written, lines)
    first = shifts.any_position(written, edit rng)
    reply = ask(procedure, first) catch waiver.Refusal(_) { continue }
    sheet = reply.sheet else continue
    real = shifts.game_for(written, lines, first)
    for position in reachable(real, first, reached => sheet.allowed_moves(real, reached)) {
      if not rng.chance(0.05) { continue }
      again = ask(procedure, position)
      expect (seed, position, again.notes) == (seed, position, reply.notes)
      expect again.sheet is not none or position.is_over()
    }

    plans += 1
    if real.tasks.any(task => lines.has(task.line) and first.times[task.to] is none) {
      with_open_task += 1
    }
  }

  expect plans > 150 and with_open_task > 20
}

test "a plan with waivers allows just the winning schedules, however long a waived task takes" {
  set_time_limit(120s)
  var rng = random.new(1), plans = 0
  for seed in 0..1_000 {
    shift = shifts.any_waived_shift(seed, edit rng)
    (real, first) = (shift.game, shift.position)
    if first.times.count(time => time is none) > 4 { continue }  // There'd be too many schedules.
    sheet = (ask(shift.procedure, first) catch waiver.Refusal(_) { continue }).sheet else continue
    var solver = Solver.new()
    winning = endings_among(
      reachable(
        real,
        first,
        position => game.staff_moves(real, position)
          .filter(move => solver.staff_can_win(real, position.after(move))),
      )
    )
    allowed = endings_among(reachable(real, first, position => sheet.allowed_moves(real, position)))
    expect (seed, first, allowed) == (seed, first, winning)
    for event, (earliest, latest) in sheet.windows {
      if first.times[event] is not none { continue }
      times = winning.filter_map(ending => ending[event])
      expect times.min() == earliest and (latest is none or times.max() == latest)
      expect (sheet.tasks[event] is not none) == game.is_observed(real, event)
    }

    plans += 1
  }

  expect plans > 300
}
