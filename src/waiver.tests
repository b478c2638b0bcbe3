import random
import ./game
import ./players
import ./printout { ask }
import ./samples { procedure_with }
import ./shifts

const statements: List<Text> = [
  "observe a -> b: 5 to 9",
  "gap b -> c: at least 2",
  "# a comment",
  "choose c -> d: 1 to 3",
  "",
  "deadline d: 20",
]

fn written() -> Procedure { procedure_with(statements.map(statement => statement[..])) }

test "a waived gap is left out, a waived task loses its range, and the others keep their numbers" {
  line = each(3, 4, 6, 8)
  left = apply(written(), [line])
  expect left.lines() == [3, 4, 6, 8].filter(other => other == 3 or other != line)
    and left.waivers == [line]
  any_time = Task { from: 1, to: 2, shortest: 0, longest: none, line: 3 }
  expect left.tasks == [if line == 3 { any_time } else { written().tasks[0] }]
}

test "waivers are in line order, and a repeated number counts once" {
  left = apply(written(), [8, 4, 8, 6])
  expect left.waivers == [4, 6, 8] and left.lines() == [3]
}

test "nothing changes if no line is waived" { expect apply(written(), []) == written() }

test "a declaration, a comment, a blank line or one past the end can't be waived" {
  line = each(1, 2, 5, 7, 9)
  expect apply(written(), [4, line, 99]) fails Mistake {
    message: "line {line} has no range or deadline",
  }
}

test "a line's number is written as a conflict quotes it" {
  expect parse_line("6") == 6 and parse_line("120") == 120
  word = each("", "0", "-6", "+6", "06", "6.0", "3,6", " 6", "six", "99999999999999999999")
  expect parse_line(word) fails Mistake { .. }
}

test "a plan with waivers meets every other line, whenever a waived task ends" {
  set_time_limit(120s)
  var rng = random.new(1), plans = 0, with_open_task = 0
  for seed in 0..600 {
    written = shifts.small_procedure(seed)

    // The second deadlines stay, so that the game ends.
    lines = samples.parsed(samples.small_source(seed)).lines().filter(_ => rng.chance(0.5))
    procedure = apply(written, lines)
    first = shifts.any_position(written, edit rng)
    reply = ask(procedure, first) catch Refusal(_) { continue }
    printout = reply.printout else continue
    real = shifts.game_for(written, lines, first)
    positions = players.play_out(real, first, printout).filter(_ => rng.chance(0.05))
    players.expect_no_news(procedure, positions, reply)
    plans += 1
    if real.tasks.any(task => lines.has(task.line) and first.times[task.to] is none) {
      with_open_task += 1
    }
  }

  expect plans > 150 and with_open_task > 20
}

test "a plan with waivers allows just the winning schedules, however long a waived task takes" {
  set_time_limit(120s)
  var rng = random.new(1), plans = 0
  for seed in 0..1_000 {
    shift = shifts.any_waived_shift(seed, edit rng)
    (real, first) = (shift.game, shift.position)
    if first.times.count(time => time is none) > 4 { continue }  // There'd be too many schedules.
    printout = (ask(shift.procedure, first) catch Refusal(_) { continue }).printout else continue
    players.expect_just_winning_schedules(real, first, printout, windows_may_stay_open: true)
    for event, time in first.times {
      if time is none {
        expect (printout.tasks[event] is not none) == game.is_observed(real, event)
      }
    }

    plans += 1
  }

  expect plans > 300
}
