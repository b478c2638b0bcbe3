import random
import ./advice
import ./printout { ask }
import ./samples { log_of, procedure_with }
import ./shifts

// It's minute 9, the last for the task that ends at b.
fn answer_with(statements: [Str], log: Str = "") -> Text {
  procedure = procedure_with(["observe a -> b: 5 to 9", statements.join("\n")])
  advice.later(procedure, log_of("a at 0\n{log}", procedure, 9)).text
}

test "a line orders its events whichever way round it's written" {
  text =
    answer_with([each("gap b -> c: at least 0", "gap c -> b: -9 to 0", "choose b -> c: 0 to 3")])
  expect text.contains("Ready now: d\n") and text.count("  not before b\n") == 1
}

test "an event that may come before the end stays ready" {
  text = answer_with([each("gap b -> c: -1 to 5", "deadline b: 9\ndeadline c: 20")])
  expect text.contains("Ready now: c, d\n") and not text.contains("not before")
}

test "a chain may pass through an event that's due now, a task or a logged event" {
  (link, log) = each(
    ("gap b -> c: exactly 0", ""),
    ("observe b -> c: exactly 0", ""),
    ("gap b -> c: at least 0", "c at 9"),
  )
  text = answer_with([link, "gap c -> d: at least 0"], log)
  expect text.contains("Ready now: nothing\n")
  expect text.contains("d: do at minute 9 or later\n  not before b\n")
}

test "a missed line is no link, and nor are two that only order events together" {
  expect answer_with(["gap b -> c: at least 0", "gap c -> d: at least 0"], "c at 8")
    .contains("Ready now: d\n")
  expect answer_with(["gap b -> c: exactly 5", "gap c -> d: at least -5"])
    .contains("Ready now: d\n")
}

test "an event that wasn't ready gets no new line" {
  text =
    answer_with([each("gap b -> c: at least 1", "gap b -> c: at most 5\ngap d -> c: at least 0")])
  expect text.contains("Ready now: d\n") and not text.contains("not before b")
}

test "an event waits for each such end, among its other lines" {
  text = answer_with([
    "event e",
    "observe a -> c: 5 to 20",
    "observe a -> d: exactly 9",
    "gap b -> e: at least 0",
    "gap e -> c: at least -3",
    "gap d -> e: at least 0",
  ])
  lines = "  not before b\n  if c happens first, at most 3 minutes after it\n  not before d\n"
  expect text.contains("e: do from minute 9 to 23\n{lines}")
}

// Returns the events that a chain of lines, each of which orders two, puts at or after this one.
fn ordered_after(first: Event, procedure: Procedure) -> Set<Event> {
  var later = Set.of([first])
  for _ in procedure.names {
    for task in procedure.tasks {
      if later.has(task.from) { later.add(task.to) }
    }

    for gap in procedure.gaps {
      if later.has(gap.from) and gap.least >= 0 { later.add(gap.to) }
      if later.has(gap.to) and gap.most is some(most) and most <= 0 { later.add(gap.from) }
    }
  }

  later
}

// The game can't show this, since there a task in its last minute ends before staff get their turn.
test "an event that the lines put after a running task's end isn't ready, and no other is held" {
  set_time_limit(120s)
  var rng = random.new(1), held = 0
  for seed in 0..3_000 {
    procedure = shifts.small_procedure(seed)
    for _ in 0..15 {
      position = shifts.any_position(procedure, edit rng)
      printout = ask(procedure, position).printout else continue
      moves = printout.allowed_moves(procedure, position)
      for task in procedure.tasks {
        (some(began), none) = (position.times[task.from], position.times[task.to]) else continue
        later = ordered_after(task.to, shifts.without_missed(procedure, position))
        expect (seed, position, later.any(event => moves.has(:act(event))))
          == (seed, position, false)

        if task.longest != position.now - began { continue }
        for event, lines in printout.lines {
          if not lines.has(:not_before(task.to, 0)) { continue }
          expect later.has(event) and printout.windows[event].0 == position.now
          held += 1
        }
      }
    }
  }

  expect held > 50
}
