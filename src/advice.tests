import ./samples { log_of, procedure_with }

const promise = "keep to every line below, and every remaining gap and deadline will be met."

fn advice_for(statements: [Str], log: Str, now: Int) -> Advice {
  procedure = procedure_with(statements)
  give(procedure, log_of(log, procedure, now))
}

test "a finished day is on track if no line was missed, even with a task out of range" {
  statements = ["observe a -> b: 5 to 9", "deadline d: 4"]
  note = "Out of range: line 3: observe a -> b: 5 to 9\n"
  ending = "\nMinute 9: every event has happened.\n"
  expect advice_for(statements, "a at 1\nb at 2\nc at 3\nd at 4", 9)
    == Advice { is_on_track: true, text: "{note}{ending}" }
  expect advice_for(statements, "a at 1\nb at 2\nc at 3\nd at 5", 9)
    == Advice { is_on_track: false, text: "{note}Missed: line 4: deadline d: 4\n{ending}" }
}

test "an overdue task comes before a conflict, and a wider range gives an answer again" {
  expect advice_for(["observe a -> b: 5 to 9", "gap c -> b: exactly 1"], "a at 0", 10).text
    .ends_with("\n\nMinute 10: nothing can be promised while a task is overdue.\n")
  expect advice_for(["observe a -> b: 5 to 10"], "a at 0", 10).is_on_track
}

test "a wait counts from a task's beginning until that has happened, and goes when it's over" {
  statements = ["observe a -> b: 5 to 20", "gap b -> c: at least -4", "gap c -> d: exactly 0"]
  text = """
    Minute 3: {promise}

    Ready now: a

    a: do at minute 3 or later
    b: expect at minute 8 or later
      observed, 5 to 20 minutes after a
    c: do at minute 8 or later
      wait for b or until 16 minutes after a, whichever is first
    d: do at minute 8 or later
      as soon as c happens
    """
  expect advice_for(statements, "", 3).text == "{text}\n"

  // The task's window closes, but that doesn't make anything due.
  waiting = advice_for(statements, "a at 3", 18).text
  expect waiting.contains("Ready now: nothing\n\nb: expect from minute 18 to 23\n")
  expect waiting.contains("  wait for b or until minute 19, whichever is first\n")

  over = advice_for(statements, "a at 3", 19).text
  expect over.contains("Ready now: c\n\n") and not over.contains("wait")
}

test "a task that begins at the start is running, even at minute 0" {
  text = advice_for(["observe s -> b: 5 to 20", "gap b -> c: at least -4"], "", 0).text
  expect text.contains("  observed, 5 to 20 minutes after s\n")
  expect text.contains("  wait for b or until minute 16, whichever is first\n")
}

test "a task in its last minute is counted on to end" {
  statements = ["observe a -> d: 5 to 9", "gap d -> c: 0 to 2"]
  text = """
    Minute 9: {promise}

    Ready now: c
    Due by minute 11, or sooner if a line below says so: c

    d: expect at minute 9
      observed, 5 to 9 minutes after a
    c: do from minute 9 to 11
    """
  expect advice_for(statements, "a at 0\nb at 0", 9).text == "{text}\n"
  expect advice_for(statements, "a at 0\nb at 0", 8).text.contains("Ready now: nothing\n")
}

test "a procedure that had no plan can get one" {
  statements = ["observe a -> b: 5 to 9", "deadline b: 8"]
  expect not advice_for(statements, "a at 0", 6).is_on_track
  expect advice_for(statements, "a at 0\nb at 6", 6).is_on_track
}

test "a conflict quotes just the entries that its lines name, in the log's order" {
  statements = ["gap a -> d: at least 9", "deadline c: 1", "gap b -> d: at most 5"]
  text = """
    Missed: line 4: deadline c: 1

    Minute 4: these lines now defeat every strategy.

      line 3: gap a -> d: at least 9
      line 5: gap b -> d: at most 5
      log line 1: b at 3
      log line 3: a at 1
    """
  expect advice_for(statements, "b  at 3 # early\nc at 2\na at 1", 4)
    == Advice { is_on_track: false, text: "{text}\n" }
}

test "a window may close after the largest minute that can be written" {
  expect advice_for(["observe a -> b: 1 to 999999999"], "a at 999999999", 999_999_999).text
    .contains("b: expect from minute 1000000000 to 1999999998\n")
}
