import random
import ./game { Position, Solver }
import ./planning { crowded_procedure }
import ./players
import ./printout { Reply, ask, first_printout }
import ./procedure { Event }
import ./samples { log_of, procedure_with }
import ./shifts
import ./waiver

const promise = "keep to every line below, and every remaining gap and deadline will be met."

fn advice_for(statements: [Str], log: Str, now: Int, waived: [Int] = []) -> Advice {
  procedure = waiver.apply(procedure_with(statements), waived)
  later(procedure, log_of(log, procedure, now))
}

test "a finished day is on track if no line was missed, even with a task out of range" {
  statements = ["observe a -> b: 5 to 9", "deadline d: 4"]
  note = "Out of range: line 3: observe a -> b: 5 to 9\n"
  ending = "\nMinute 9: every event has happened.\n"
  expect advice_for(statements, "a at 1\nb at 2\nc at 3\nd at 4", 9)
    == Advice { is_on_track: true, text: "{note}{ending}" }
  expect advice_for(statements, "a at 1\nb at 2\nc at 3\nd at 5", 9)
    == Advice { is_on_track: false, text: "{note}Missed: line 4: deadline d: 4\n{ending}" }
}

test "a waived line that's already broken doesn't put the day off track" {
  expect advice_for(["deadline d: 4"], "a at 1\nb at 2\nc at 3\nd at 5", 9, [3]) == Advice {
    is_on_track: true,
    text: "Waived: line 3: deadline d: 4\n\nMinute 9: every event has happened.\n",
  }
}

fn refusal_for(statements: [Str], log: Str, waived: [Int]) -> Text {
  _ = advice_for(statements, log, 1, waived) catch e { return "{e}" }
  "accepted"
}

test "a waiver never has staff time the end of a task" {
  limit = each(
    "deadline c: 8",
    "gap s -> c: at least 7",
    "gap d -> c: at least 2",
    "observe c -> d: 1 to 2\ndeadline d: 30",
  )
  text = refusal_for(["observe a -> c: 5 to 9", limit], "a at 0", [3])
  expect text.starts_with("--waive: line 3 is a task that hasn't ended")
  expect numbers_after("  line ", text) == [4, 5][..limit.lines().size]
  if limit.contains("deadline") {
    expect refusal_for(["observe a -> c: 5 to 9", limit], "", [3]) == text
  }
}

test "staff may wait for a waived task, or react to it" {
  (limit, instruction) = each(
    ("gap c -> d: -2 to 2", "0 to 2 minutes after c"),
    ("gap d -> c: at least 0", "if c happens first, at once"),
  )
  expect advice_for(["observe a -> c: 5 to 9", limit], each("", "a at 0"), 1, [3]).text
    .contains("d: do at minute 1 or later\n  {instruction}\n")
}

test "a waived task that mustn't end too soon is begun late enough" {
  expect advice_for(["observe a -> c: 5 to 9", "gap s -> c: at least 7"], "", 1, [3]).text
    .contains("a: do at minute 7 or later\nc: expect at minute 7 or later\n")
}

test "a refusal names a waived task that's to blame" {
  statements = ["observe a -> b: 5 to 9", "observe b -> c: 5 to 9", "deadline c: 30"]
  text = refusal_for(statements, each("", "a at 0"), [3, 4])
  expect text.starts_with("--waive: line 4 ") and text.ends_with(":\n  line 5: deadline c: 30")
}

test "a task may be waived if it has ended, or if the plan holds whenever it ends" {
  statements = ["observe a -> b: 5 to 9", "gap b -> c: 0 to 2", "deadline c: 11"]
  ended = advice_for(statements, "a at 0\nb at 10", 10, [3])
  expect ended.is_on_track and ended.text.contains("c: do from minute 10 to 11\n")

  // The deadline no longer limits the overdue task once it's waived too, or missed.
  for (now, waived) in [(10, [3, 5]), (12, [3, 3])] {
    text = advice_for(statements, "a at 0", now, waived).text
    expect text.contains("b: expect at minute {now} or later\n")
    expect text.contains("c: do at minute {now} or later\n  0 to 2 minutes after b\n")
  }
}

test "an overdue task comes before a conflict, and a wider range gives an answer again" {
  expect advice_for(["observe a -> b: 5 to 9", "gap c -> b: exactly 1"], "a at 0", 10).text
    .ends_with("\n\nMinute 10: nothing can be promised while a task is overdue.\n")
  expect advice_for(["observe a -> b: 5 to 10"], "a at 0", 10).is_on_track
}

test "a wait counts from a task's beginning until that has happened, and goes when it's over" {
  statements = ["observe a -> b: 5 to 20", "gap b -> c: at least -4", "gap c -> d: exactly 0"]
  text = """
    Minute 3: {promise}

    Ready now: a

    a: do at minute 3 or later
    b: expect at minute 8 or later
      observed, 5 to 20 minutes after a
    c: do at minute 8 or later
      wait for b or until 16 minutes after a, whichever is first
    d: do at minute 8 or later
      as soon as c happens
    """
  expect advice_for(statements, "", 3).text == "{text}\n"

  // The task's window closes, but that doesn't make anything due.
  waiting = advice_for(statements, "a at 3", 18).text
  expect waiting.contains("Ready now: nothing\n\nb: expect from minute 18 to 23\n")
  expect waiting.contains("  wait for b or until minute 19, whichever is first\n")

  over = advice_for(statements, "a at 3", 19).text
  expect over.contains("Ready now: c\n\n") and not over.contains("wait")
}

test "a task that begins at the start is running, even at minute 0" {
  text = advice_for(["observe s -> b: 5 to 20", "gap b -> c: at least -4"], "", 0).text
  expect text.contains("  observed, 5 to 20 minutes after s\n")
  expect text.contains("  wait for b or until minute 16, whichever is first\n")
}

test "a task in its last minute is counted on to end, but what follows it waits" {
  statements = ["observe a -> d: 5 to 9", "gap d -> c: 0 to 2"]
  text = """
    Minute 9: {promise}

    Ready now: nothing
    Due by minute 11, or sooner if a line below says so: c

    d: expect at minute 9
      observed, 5 to 9 minutes after a
    c: do from minute 9 to 11
      not before d
    """
  expect advice_for(statements, "a at 0\nb at 0", 9).text == "{text}\n"
  expect advice_for(statements, "a at 0\nb at 0", 8).text.contains("Ready now: nothing\n")
}

test "a procedure that had no plan can get one" {
  statements = ["observe a -> b: 5 to 9", "deadline b: 8"]
  expect not advice_for(statements, "a at 0", 6).is_on_track
  expect advice_for(statements, "a at 0\nb at 6", 6).is_on_track
}

test "a conflict quotes just the entries that its lines name, in the log's order" {
  statements = ["gap a -> d: at least 9", "deadline c: 1", "gap b -> d: at most 5"]
  text = """
    Missed: line 4: deadline c: 1

    Minute 4: these lines now defeat every strategy.

      line 3: gap a -> d: at least 9
      line 5: gap b -> d: at most 5
      log line 1: b at 3
      log line 3: a at 1
    """
  expect advice_for(statements, "b  at 3 # early\nc at 2\na at 1", 4)
    == Advice { is_on_track: false, text: "{text}\n" }
}

test "a window may close after the largest minute that can be written" {
  expect advice_for(["observe a -> b: 1 to 999999999"], "a at 999999999", 999_999_999).text
    .contains("b: expect from minute 1000000000 to 1999999998\n")
}

// Returns the number that follows the prefix, for each line that begins with it.
fn numbers_after(prefix: Str, text: Str) -> List<Int> {
  text.lines().filter_map(line => (try line.strip_prefix(prefix)).cut(':').0.to_int())
}

fn can_meet(lines: [Int], procedure: Procedure, position: Position) -> Bool {
  game.is_winnable_in_time(procedure.only_lines(Set.of(lines)), position)
}

fn is_named(event: Event, lines: [Int], procedure: Procedure) -> Bool {
  lines.any(line => procedure.statements[line].cut(':').0.words().has(procedure.names[event]))
}

test "the game agrees on what's missed or overdue, and a conflict has no line to spare" {
  set_time_limit(120s)
  var rng = random.new(1), conflicts = 0
  for seed in 0..5_000 {
    procedure = shifts.small_procedure(seed)
    position = shifts.any_position(procedure, edit rng)
    log = shifts.log_at(position, procedure)
    text = later(procedure, log).text
    unmissed = shifts.without_missed(procedure, position).lines()
    expect numbers_after("Missed: line ", text)
      == procedure.lines().filter(line => not unmissed.has(line))
    expect text.contains("is overdue") == shifts.has_overdue(procedure, position)
    if not text.contains("defeat") { continue }

    conflicts += 1
    quoted = numbers_after("  line ", text)
    expect quoted.all(line => unmissed.has(line))
    expect (seed, can_meet(quoted, procedure, position)) == (seed, false)
    for dropped in quoted {
      expect (seed, can_meet(quoted.filter(line => line != dropped), procedure, position))
        == (seed, true)
    }

    named = log.records.keys().filter(event => is_named(event, quoted, procedure))
    expect numbers_after("  log line ", text) == named.map(event => log.records[event].line)
  }

  expect conflicts > 500
}

// Leaves out every other line that isn't waived.
fn can_wait_with(lines: [Int], shift: shifts.WaivedShift) -> Bool {
  var solver = Solver.new()
  solver.staff_can_win(shift.game.only_lines(Set.of(lines + shift.game.waivers)), shift.position)
}

test "a waiver is refused just when staff can't win, and its message has no line to spare" {
  set_time_limit(120s)
  var rng = random.new(1), plans = 0, refusals = 0
  for seed in 0..2_000 {
    shift = shifts.any_waived_shift(seed, edit rng)
    given = later(shift.procedure, shifts.log_at(shift.position, shift.game)) catch e {
      quoted = numbers_after("  line ", "{e}")
      expect quoted.all(line => not shift.game.waivers.has(line))
      expect (seed, can_wait_with(quoted, shift)) == (seed, false)
      for dropped in quoted {
        expect (seed, can_wait_with(quoted.filter(line => line != dropped), shift)) == (seed, true)
      }

      refusals += 1
      continue
    }

    if not given.text.contains(promise) { continue }
    expect (seed, can_wait_with(shift.game.lines(), shift)) == (seed, true)
    plans += 1
  }

  expect plans > 500 and refusals > 200
}

test "whatever has happened, a later plan allows just the schedules of winning strategies" {
  set_time_limit(120s)
  var rng = random.new(1), plans = 0
  for seed in 0..5_000 {
    procedure = shifts.small_procedure(seed)
    first = shifts.any_position(procedure, edit rng)
    printout = ask(procedure, first).printout else continue
    players.expect_just_winning_schedules(shifts.without_missed(procedure, first), first, printout)
    plans += 1
  }

  expect plans > 1_000
}

test "asking again, anywhere that a plan can lead, brings no new note and no conflict" {
  set_time_limit(120s)
  var rng = random.new(1)
  for seed in 0..200 {
    procedure = shifts.small_procedure(seed)
    later = shifts.any_position(procedure, edit rng)
    for (first, reply) in [
      (game.opening(procedure), Reply { notes: [], printout: first_printout(procedure) }),
      (later, ask(procedure, later)),
    ] {
      printout = reply.printout else continue
      positions = players.play_out(shifts.without_missed(procedure, first), first, printout)
      players.expect_no_news(procedure, positions, reply)
    }
  }
}

test "staff who ask after every move of a longer procedure may keep their plan or take the new one" {
  set_time_limit(120s)
  var rng = random.new(1)
  for seed in 0..500 {
    procedure = crowded_procedure(samples.tied_source(seed))
    var printout = first_printout(procedure) else panic("only gaps that leave a plan were kept")
    var position = game.opening(procedure)
    while not position.is_over() {
      reply = ask(procedure, position)
      expect (seed, reply.notes) == (seed, [])
      newer = reply.printout else panic("no plan at {position} in {procedure}")
      if rng.chance(0.3) { printout = newer }
      var choices = game.natures_choices(procedure, position)
      if choices.is_empty() {
        choices = printout.allowed_moves(procedure, position).map(move => position.after(move))
      }

      position = rng.choice(choices) else panic("stuck at {position} in {procedure}")
    }

    expect not game.is_lost(procedure, position) and ask(procedure, position).notes.is_empty()
  }
}
