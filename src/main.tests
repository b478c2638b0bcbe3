// These tests run the real main on a simulated machine.
import random
import server/scenarios { CommandResult, read_file, run_command, start_command, write_file }
import ./game
import ./samples { source_with }
import ./shifts

const sounding: [u8] = embed "../examples/sounding.txt"
const foresight: [u8] = embed "../examples/foresight.txt"
const examples = embed "../examples/"
const readme: [u8] = embed "../README.md"

const flight = """
    start shift
    event release burst report
    choose shift -> release: 30 to 60
    observe release -> burst: 70 to 110
    gap burst -> report: -15 to 10
    deadline report: 150
    """

fn with_tool(scene: fn()) {
  scenarios.run(main, autostart: false, files: [("sounding.txt", sounding)], scene)
}

fn ask(log: Str, now: Str, source: Str = flight, more: Str = "") -> CommandResult {
  write_file("flight.txt", source)
  write_file("log.txt", log)
  run_command("flight.txt --log log.txt --now {now} {more}")
}

fn refused(message: Str) -> CommandResult {
  CommandResult { exit_code: 2, stderr: "deadlines: {message}\n" }
}

// `line` is the flight's.
fn refused_flight(line: Int, quotes: [Str]) -> CommandResult {
  refused(
    "--waive: line {line} is a task that hasn't ended, and a plan without it would have staff time "
      + "burst, which they can only observe. These lines stand in the way:\n  {quotes.join("\n  ")}"
  )
}

// In README.md, a command follows `$ `, and what it prints runs to the next one or the block's end.
test "README.md's example runs as shown" with scenarios {
  transcripts = readme.utf8_lossy().split_text("\n$ ").map(part => copy part)[1..]
  expect transcripts.size == 7
  with_tool(() => {
    for (name, contents) in examples { write_file("examples/{name}", contents) }
    for transcript in transcripts {
      (command, some(shown)) = transcript.cut_text("```").0.cut('\n') else panic("nothing is shown")
      printed = match command.cut(' ') {
        ("cat", some(path)) => read_file(path) else panic("there's no {path}")
        ("tmp/deadlines", some(arguments)) => run_command(arguments).stdout
        else => panic("{command} isn't a known command")
      }

      expect printed == shown
    }
  })
}

test "the balloon flight has a plan" with scenarios {
  plan_lines = """
    Controllable: keep to every line below, and every gap and deadline will be met.

    shift: minute 0
    fill: do from minute 0 to 21
    filled: expect from minute 10 to 46
      observed, 10 to 25 minutes after fill
    release: do from minute 30 to 46
      0 to 20 minutes after filled
    burst: expect from minute 100 to 156
      observed, 70 to 110 minutes after release
    surface_obs: do from minute 100 to 161
      if burst happens first, at most 10 minutes after it
      wait for burst or until 95 minutes after release, whichever is first
    bulletin: do from minute 110 to 166
      at least 10 minutes after burst
      5 to 30 minutes after surface_obs
    bulletin_ends: do from minute 114 to 170
      4 to 8 minutes after bulletin
    """
  with_tool(() => {
    expect run_command("sounding.txt") == CommandResult { stdout: "{plan_lines}\n" }
    expect run_command("-", input: sounding) == CommandResult { stdout: "{plan_lines}\n" }
  })
}

test "a procedure that needs foresight exits with 1, and is told why" with scenarios {
  conflict_lines = """
    Not controllable: these lines defeat every strategy.

      line 6: observe release -> burst: 70 to 110
      line 7: gap warm_up -> burst: 5 to 15

    Why:
      1. burst is at least 5 minutes after warm_up (line 7)
      2. burst is at most 15 minutes after warm_up (line 7)
      3. if release -> burst takes its longest, burst is at least 110 minutes after release (line 6)
      4. if release -> burst takes its longest, warm_up is at least 95 minutes after release (from 2, 3)
      5. warm_up is at least 70 minutes after release (from 4: staff can't know that soon how long it will take)
      6. burst is at least 75 minutes after release (from 1, 5)
      7. release is at least 5 minutes after itself, which is impossible (from 6: burst can't be foreseen, and may take only 70 minutes)
    """
  with_tool(() => {
    expect run_command("-", input: foresight)
      == CommandResult { exit_code: 1, stdout: "{conflict_lines}\n" }
  })
}

test "a conflict may rest on the rule that nothing comes before the start" with scenarios {
  conflict_lines = """
    Not controllable: these lines defeat every strategy.

      line 3: observe a -> b: 5 to 9
      line 4: deadline b: 8

    Why:
      1. a isn't before s (nothing comes before the start)
      2. b is at most 8 minutes after s (line 4)
      3. if a -> b takes its longest, b is at least 9 minutes after a (line 3)
      4. if a -> b takes its longest, a is at least 1 minute after itself, which is impossible (from 1, 2, 3)
    """
  with_tool(() => {
    source = source_with(["observe a -> b: 5 to 9", "deadline   b: 8  # too soon"])
    expect run_command("-", input: source)
      == CommandResult { exit_code: 1, stdout: "{conflict_lines}\n" }
  })
}

test "a deadline that's a minute short is a conflict" with scenarios {
  source = """
    start shift
    event release burst
    gap shift -> release: at least 30
    observe release -> burst: 70 to 110
    deadline burst: 139
    """
  text = """
    Not controllable: these lines defeat every strategy.

      line 3: gap shift -> release: at least 30
      line 4: observe release -> burst: 70 to 110
      line 5: deadline burst: 139

    Why:
      1. release is at least 30 minutes after shift (line 3)
      2. burst is at most 139 minutes after shift (line 5)
      3. if release -> burst takes its longest, burst is at least 110 minutes after release (line 4)
      4. if release -> burst takes its longest, release is at least 1 minute after itself, which is impossible (from 1, 2, 3)
    """
  with_tool(() => {
    expect run_command("-", input: source) == CommandResult { exit_code: 1, stdout: "{text}\n" }
  })
}

test "a file from Windows gets a plan in which a call can't follow the burst" with scenarios {
  source = """
    start shift
    event release burst call logged
    choose shift -> release: 30 to 60
    observe release->burst:70 to 110
    gap call -> burst: at least 0
    gap release -> call: at least 1
    choose burst -> logged: exactly 1
    """
  text = """
    Controllable: keep to every line below, and every gap and deadline will be met.

    shift: minute 0
    release: do from minute 30 to 60
    call: do from minute 31 to 170
      at least 1 minute after release
      if burst happens first, at once
    burst: expect from minute 100 to 170
      observed, 70 to 110 minutes after release
    logged: do from minute 101 to 171
      exactly 1 minute after burst
    """
  with_tool(() => {
    from_windows = "\u{feff}" + "{source}\n".replace("\n", "\r\n")
    expect run_command("-", input: from_windows) == CommandResult { stdout: "{text}\n" }
  })
}

test "input that can't be used exits with 2" with scenarios {
  with_tool(() => {
    expect run_command("-", input: source_with(["deadline e: 8"]))
      == refused("line 3: no event named e is declared above")
    expect run_command("x") == refused("\"x\": no such file or folder")
    expect run_command("").exit_code == 2
  })
}

test "a clock time isn't taken for a count of minutes" with scenarios {
  source = """
    start shift
    event burst
    observe shift -> burst: 70 to 110
    deadline burst: 0130
    """
  message = "0130 has a leading zero: write a count of minutes, not a clock time"
  with_tool(() => {
    expect run_command("-", input: source) == refused("line 4: {message}")
  })
}

test "a name or a comment may have a leading zero, and 1200 is 1,200 minutes" with scenarios {
  source = """
    start 0000
    event synop_0600 sent
    gap 0000 -> synop_0600: exactly 360  # at 0600
    choose synop_0600 -> sent: 0 to 1000
    deadline sent: 1200
    """
  plan_lines = """
    Controllable: keep to every line below, and every gap and deadline will be met.

    0000: minute 0
    synop_0600: do at minute 360
    sent: do from minute 360 to 1200
    """
  with_tool(() => {
    expect run_command("-", input: source) == CommandResult { stdout: "{plan_lines}\n" }
  })
}

test "an apostrophe for an okina doesn't make a second event" with scenarios {
  source = """
    start shift
    event Vavaʻu
    observe shift -> Vavaʻu: 10 to 40
    event Vava'u
    deadline Vava'u: 30
    """
  with_tool(() => {
    expect run_command("-", input: source)
      == refused("line 4: there's already an event named Vava'u")
  })
}

test "names may differ in a capital or a glottal stop, and are printed as declared" with scenarios {
  source = """
    start shift
    event Vavaʻu vavaʻu Vavau Ha'apai
    gap shift -> Vavaʻu: exactly 5
    gap shift -> vavaʻu: exactly 10
    observe shift -> Vavau: 20 to 40
    gap Vavau -> Ha'apai: at most 5
    """
  plan_lines = """
    Controllable: keep to every line below, and every gap and deadline will be met.

    shift: minute 0
    Vavaʻu: do at minute 5
    vavaʻu: do at minute 10
    Vavau: expect from minute 20 to 40
      observed, 20 to 40 minutes after shift
    Ha'apai: do from minute 20 to 45
      0 to 5 minutes after Vavau
    """
  with_tool(() => {
    expect run_command("-", input: source) == CommandResult { stdout: "{plan_lines}\n" }
  })
}

test "a plan that can't be delivered exits with 3" with scenarios {
  with_tool(() => {
    process = start_command("sounding.txt")
    process.close_output()
    expect process.wait_for_exit(1m) == 3
  })
}

test "a damaged procedure is refused or answered" (position: u16, new_byte: u8?) {
  var source = copy sounding
  index = Int(position) % source.size
  if new_byte is some(byte) { source[index] = byte } else { source.truncate(index) }
  procedure = language.parse(source) catch _ { return }
  given = advice.first(procedure)
  expect given.text.starts_with(if given.is_on_track { "Controllable" } else { "Not controllable" })
}

test "with an empty log, the windows open now" with scenarios {
  text = """
    Minute 35: keep to every line below, and every remaining gap and deadline will be met.

    Ready now: release, synop
    Due by minute 55, or sooner if a line below says so: release, synop

    release: do from minute 35 to 55
    synop: do from minute 35 to 55
    filed: do at minute 40 or later
      at least 5 minutes after synop
    burst: expect from minute 105 to 165
      observed, 70 to 110 minutes after release
    report: do from minute 105 to 150
      if burst happens first, at most 10 minutes after it
      wait for burst or until 95 minutes after release, whichever is first
    """
  with_tool(() => {
    more = "event synop filed\ngap shift -> synop: 20 to 55\ngap synop -> filed: at least 5"
    expect ask("", "35", "{flight}\n{more}") == CommandResult { stdout: "{text}\n" }
  })
}

test "a wait on a running task lasts until a set minute" with scenarios {
  text = """
    Minute 120: keep to every line below, and every remaining gap and deadline will be met.

    Ready now: nothing
    Due by minute 150, or sooner if a line below says so: report

    burst: expect from minute 120 to 150
      observed, 70 to 110 minutes after release
    report: do from minute 120 to 150
      if burst happens first, at most 10 minutes after it
      wait for burst or until minute 135, whichever is first
    """
  with_tool(() => {
    expect ask("release at 40\n", "120") == CommandResult { stdout: "{text}\n" }
  })
}

test "the release isn't ready in the filling's last minute" with scenarios {
  source = """
    start shift
    event fill filled release
    observe fill -> filled: 10 to 25
    gap filled -> release: at most 20
    """
  text = """
    Minute 30: keep to every line below, and every remaining gap and deadline will be met.

    Ready now: nothing
    Due by minute 50, or sooner if a line below says so: release

    filled: expect at minute 30
      observed, 10 to 25 minutes after fill
    release: do from minute 30 to 50
      not before filled
    """
  with_tool(() => {
    expect ask("fill at 5\n", "30", source) == CommandResult { stdout: "{text}\n" }
  })
}

test "an event is held back through a task of no length, while another stays ready" with scenarios {
  source = """
    start shift
    event fill filled tied release call
    observe fill -> filled: 10 to 25
    observe filled -> tied: exactly 0
    gap tied -> release: at most 20
    gap filled -> call: -5 to 10
    """
  text = """
    Minute 30: keep to every line below, and every remaining gap and deadline will be met.

    Ready now: call
    Due by minute 40, or sooner if a line below says so: call

    filled: expect at minute 30
      observed, 10 to 25 minutes after fill
    tied: expect at minute 30
      observed, exactly 0 minutes after filled
    release: do from minute 30 to 50
      not before filled
    call: do from minute 30 to 40
    """
  with_tool(() => {
    expect ask("fill at 5\n", "30", source) == CommandResult { stdout: "{text}\n" }
  })
}

test "a late release defeats every strategy" with scenarios {
  text = """
    Minute 58: these lines now defeat every strategy.

      line 4: observe release -> burst: 70 to 110
      line 5: gap burst -> report: -15 to 10
      line 6: deadline report: 150
      log line 2: release at 58
    """
  with_tool(() => {
    expect ask("# held for a squall\nrelease at 58\n", "58")
      == CommandResult { exit_code: 1, stdout: "{text}\n" }
  })
}

test "a log may be piped in, and a task out of range still exits with 0" with scenarios {
  text = """
    Out of range: line 4: observe release -> burst: 70 to 110

    Minute 121: keep to every line below, and every remaining gap and deadline will be met.

    Ready now: report
    Due by minute 130, or sooner if a line below says so: report

    report: do from minute 121 to 130
    """
  with_tool(() => {
    write_file("flight.txt", flight)
    expect run_command(
      "flight.txt --log - --now 121",
      input: "burst at 120  # early\n\nrelease at 58\n",
    ) == CommandResult { stdout: "{text}\n" }
  })
}

test "missed lines exit with 1, and the plan ignores them" with scenarios {
  text = """
    Missed: line 3: choose shift -> release: 30 to 60
    Missed: line 6: deadline report: 150

    Minute 152: keep to every line below, and every remaining gap and deadline will be met.

    Ready now: report
    Due by minute 155, or sooner if a line below says so: report

    report: do from minute 152 to 155
    """
  with_tool(() => {
    expect ask("release at 62\nburst at 145\n", "152")
      == CommandResult { exit_code: 1, stdout: "{text}\n" }
  })
}

test "nothing is promised while a task is overdue" with scenarios {
  text = """
    Overdue: line 4: observe release -> burst: 70 to 110

    Minute 141: nothing can be promised while a task is overdue.
    """
  with_tool(() => {
    expect ask("release at 30\n", "141") == CommandResult { exit_code: 1, stdout: "{text}\n" }
  })
}

test "a finished day has no plan" with scenarios {
  text = """
    Minute 150: every event has happened.
    """
  with_tool(() => {
    expect ask("release at 40\nreport at 135\nburst at 150\n", "150")
      == CommandResult { stdout: "{text}\n" }
  })
}

test "a log that can't be used exits with 2" with scenarios {
  with_tool(() => {
    expect ask("burst at 112\n", "115")
      == refused("log line 1: burst ends a task that begins at release, which isn't in the log")
    expect ask("# morning\nrelease at 41\n", "40")
      == refused("log line 2: minute 41 is after now, minute 40")
    expect run_command("sounding.txt --log x --now 5") == refused("\"x\": no such file or folder")
  })
}

test "--now is a number as the procedure writes them, and isn't negative" with scenarios {
  with_tool(() => {
    expect ask("", "-5") == refused("--now: minute -5 is before the start")
    expect ask("", "0130")
      == refused("--now: 0130 has a leading zero: write a count of minutes, not a clock time")
    for word in ["1.5", "1000000000", "noon"] {
      expect ask("", word)
        == refused("--now: expected whole minutes, up to 999,999,999, but found {word}")
    }

    expect ask("", "+5") == ask("", "5") and ask("", "0").exit_code == 0
  })
}

test "the two options go together, and only one file may be standard input" with scenarios {
  with_tool(() => {
    from_files = ask("release at 40", "50")
    expect run_command("- --log log.txt --now 50", input: flight) == from_files
    for (command, message) in [
      ("flight.txt --log log.txt", "--log and --now go together"),
      ("flight.txt --now 50", "--log and --now go together"),
      ("- --log - --now 50", "can't both be standard input"),
    ] {
      ran = run_command(command, input: flight)
      expect ran.exit_code == 2 and ran.stdout == "" and ran.stderr.contains(message)
    }
  })
}

test "a second --log or --now is refused, and doesn't replace the first" with scenarios {
  with_tool(() => {
    write_file("late.txt", "")
    for (option, value) in [("--log", " late.txt"), ("--log", "=log.txt"), ("--now", " 41")] {
      ran = ask("release at 30\n", "40", more: "{option}{value}")
      expect ran.exit_code == 2 and ran.stdout == ""
      expect ran.stderr.starts_with("deadlines: {option} was given twice")
    }
  })
}

test "waiving a deadline that's at risk gives a plan for the rest" with scenarios {
  text = """
    Waived: line 6: deadline report: 150

    Minute 58: keep to every line below, and every remaining gap and deadline will be met.

    Ready now: nothing
    Due by minute 178, or sooner if a line below says so: report

    burst: expect from minute 128 to 168
      observed, 70 to 110 minutes after release
    report: do from minute 128 to 178
      if burst happens first, at most 10 minutes after it
      wait for burst or until minute 153, whichever is first
    """
  with_tool(() => {
    expect ask("release at 58\n", "58", more: "--waive 6") == CommandResult { stdout: "{text}\n" }
  })
}

test "a line that's missed and isn't waived still exits with 1" with scenarios {
  text = """
    Waived: line 3: choose shift -> release: 30 to 60
    Missed: line 6: deadline report: 150

    Minute 152: keep to every line below, and every remaining gap and deadline will be met.

    Ready now: report
    Due by minute 155, or sooner if a line below says so: report

    report: do from minute 152 to 155
    """
  with_tool(() => {
    expect ask("release at 62\nburst at 145\n", "152", more: "--waive 3")
      == CommandResult { exit_code: 1, stdout: "{text}\n" }
  })
}

test "waived lines aren't missed, and each gets one note in line order" with scenarios {
  text = """
    Waived: line 3: choose shift -> release: 30 to 60
    Waived: line 6: deadline report: 150

    Minute 152: keep to every line below, and every remaining gap and deadline will be met.

    Ready now: report
    Due by minute 155, or sooner if a line below says so: report

    report: do from minute 152 to 155
    """
  with_tool(() => {
    write_file("log.txt", "release at 62\nburst at 145\n")
    expect run_command("- --waive 6 --log log.txt --waive 3 --now 152 --waive 6", input: flight)
      == CommandResult { stdout: "{text}\n" }
  })
}

test "a conflict that remains doesn't quote the waived line" with scenarios {
  text = """
    Waived: line 3: choose shift -> release: 30 to 60

    Minute 62: these lines now defeat every strategy.

      line 4: observe release -> burst: 70 to 110
      line 5: gap burst -> report: -15 to 10
      line 6: deadline report: 150
      log line 1: release at 62
    """
  with_tool(() => {
    expect ask("release at 62\n", "62", more: "--waive 3")
      == CommandResult { exit_code: 1, stdout: "{text}\n" }
  })
}

test "a waiver's note goes among the others in line order" with scenarios {
  text = """
    Missed: line 3: choose shift -> release: 30 to 60
    Waived: line 5: gap burst -> report: -15 to 10

    Minute 62: keep to every line below, and every remaining gap and deadline will be met.

    Ready now: report
    Due by minute 150, or sooner if a line below says so: report

    report: do from minute 62 to 150
    burst: expect from minute 132 to 172
      observed, 70 to 110 minutes after release
    """
  with_tool(() => {
    expect ask("release at 62\n", "62", more: "--waive 5")
      == CommandResult { exit_code: 1, stdout: "{text}\n" }
  })
}

test "without a log, the notes come first and a plan has another heading" with scenarios {
  source = """
    # The early bulletin

    start shift
    event release burst report
    choose shift -> release: 30 to 60
    observe release -> burst: 70 to 110
    gap burst -> report: -15 to 10
    deadline  report: 120   # on air
    """
  text = """
    Waived: line 8: deadline report: 120

    Controllable: keep to every line below, and every other gap and deadline will be met.

    shift: minute 0
    release: do from minute 30 to 60
    burst: expect from minute 100 to 170
      observed, 70 to 110 minutes after release
    report: do from minute 100 to 180
      if burst happens first, at most 10 minutes after it
      wait for burst or until 95 minutes after release, whichever is first
    """
  with_tool(() => {
    expect run_command("- --waive 8", input: source) == CommandResult { stdout: "{text}\n" }
  })
}

test "only the number of a line with a range or a deadline can be waived" with scenarios {
  with_tool(() => {
    expect run_command("- --waive 2", input: flight)
      == refused("--waive: line 2 has no range or deadline")
    expect ask("no log", "5", more: "--waive 7")
      == refused("--waive: line 7 has no range or deadline")
    for word in ["0", "-6", "06", "report"] {
      expect run_command("missing.txt --waive {word}")
        == refused("--waive: expected a line's number, such as 6, but found {word}")
    }
  })
}

test "a waiver never hides a mistake in the file" with scenarios {
  with_tool(() => {
    expect run_command("- --waive 6", input: flight.replace("150", "0150"))
      == refused("line 6: 0150 has a leading zero: write a count of minutes, not a clock time")
    expect run_command("- --waive 4", input: "{flight}\nchoose shift -> burst: 0 to 200")
      == refused("line 7: staff can't choose when burst happens: line 4 observes it")
  })
}

test "a waiver never hides a mistake in the log" with scenarios {
  mistake = "log line 1: burst ends a task that begins at release, which"
  with_tool(() => {
    expect ask("burst at 20\n", "20", more: "--waive 4") == refused("{mistake} isn't in the log")
    expect ask("burst at 20\nrelease at 30\n", "40", more: "--waive 4")
      == refused("{mistake} is later, at minute 30")
  })
}

test "waiving the flight doesn't let a plan choose when the balloon bursts" with scenarios {
  refusal =
    refused_flight(4, ["line 5: gap burst -> report: -15 to 10", "line 6: deadline report: 150"])
  with_tool(() => {
    expect run_command("- --waive 4", input: flight) == refusal
    expect ask("release at 58", "58", more: "--waive 4") == refusal
    expect ask("release at 30", "141", more: "--waive 4") == refusal

    // The report can still be planned for an overdue flight, once it isn't tied to the burst.
    untied = ask("release at 30", "141", more: "--waive 4 --waive 5")
    expect untied.exit_code == 0 and untied.stdout.contains("report: do from minute 141 to 150\n")
  })
}

test "a waived flight can't burst before its release" with scenarios {
  source = """
    start shift
    event release burst bulletin
    observe release -> burst: 70 to 110
    gap burst -> bulletin: at least 10
    gap bulletin -> release: at least 5
    """
  with_tool(() => {
    expect run_command("- --waive 3", input: source) == refused_flight(3, [
      "line 4: gap burst -> bulletin: at least 10",
      "line 5: gap bulletin -> release: at least 5",
    ])
  })
}

test "an overdue flight may be waived if the report can wait for the burst" with scenarios {
  text = """
    Waived: line 4: observe release -> burst: 70 to 110
    Waived: line 6: deadline report: 150

    Minute 141: keep to every line below, and every remaining gap and deadline will be met.

    Ready now: nothing

    burst: expect at minute 141 or later
      observed, any time after release
    report: do at minute 141 or later
      0 to 10 minutes after burst
    """
  with_tool(() => {
    expect ask("release at 30\n", "141", more: "--waive 4 --waive 6")
      == CommandResult { stdout: "{text}\n" }
  })
}

test "a flight may be waived though another event may share the burst's minute" with scenarios {
  text = """
    Waived: line 3: observe release -> burst: 70 to 110

    Minute 141: keep to every line below, and every remaining gap and deadline will be met.

    Ready now: nothing

    burst: expect at minute 141 or later
      observed, any time after release
    """
  report_entry = "report: do at minute 141 or later\n  as soon as burst happens"
  received_entry =
    "received: expect at minute 141 or later\n  observed, 0 to 10 minutes after burst"
  with_tool(() => {
    for (names, statement, entry) in [
      ("report burst", "gap burst -> report: exactly 0", report_entry),
      ("burst report", "gap burst -> report: exactly 0", report_entry),
      ("burst received", "observe burst -> received: at most 10", received_entry),
    ] {
      source =
        "start shift\nevent release {names}\nobserve release -> burst: 70 to 110\n{statement}\n"
      expect ask("release at 30\n", "141", source, "--waive 3")
        == CommandResult { stdout: "{text}\n{entry}\n" }
    }
  })
}

test "a waived flight's burst is expected, and is never ready or due" with scenarios {
  text = """
    Waived: line 4: observe release -> burst: 70 to 110
    Waived: line 5: gap burst -> report: -15 to 10

    Minute 10: keep to every line below, and every remaining gap and deadline will be met.

    Ready now: report
    Due by minute 60, or sooner if a line below says so: release

    report: do from minute 10 to 150
    """
  ending = """
    release: do from minute 30 to 60
    burst: expect at minute 30 or later
      observed, any time after release
    """
  with_tool(() => {
    expect ask("", "10", more: "--waive 4 --waive 5")
      == CommandResult { stdout: "{text}\n{ending}\n" }
    expect run_command("flight.txt --waive 4 --waive 5").stdout.ends_with("\n{ending}\n")
  })
}

test "a waived flight that ended too late isn't out of range" with scenarios {
  text = """
    Waived: line 4: observe release -> burst: 70 to 110

    Minute 146: keep to every line below, and every remaining gap and deadline will be met.

    Ready now: report
    Due by minute 150, or sooner if a line below says so: report

    report: do from minute 146 to 150
    """
  with_tool(() => {
    expect ask("release at 30\nburst at 145\n", "146", more: "--waive 4")
      == CommandResult { stdout: "{text}\n" }
  })
}

test "a conflict that doesn't need the waived flight isn't a refusal" with scenarios {
  text = """
    Waived: line 4: observe release -> burst: 70 to 110

    Minute 55: these lines now defeat every strategy.

      line 6: deadline report: 150
      line 7: gap release -> report: at least 100
      log line 1: release at 55
    """
  with_tool(() => {
    source = "{flight}\ngap release -> report: at least 100\n"
    expect ask("release at 55\n", "55", source, "--waive 4")
      == CommandResult { exit_code: 1, stdout: "{text}\n" }
  })
}

test "a waived flight that mustn't end too soon is released late enough" with scenarios {
  source = """
    start shift
    event release burst report
    choose shift -> release: 30 to 60
    observe release -> burst: 70 to 110
    gap burst -> report: -15 to 10
    gap shift -> burst: at least 45
    """
  text = """
    Waived: line 4: observe release -> burst: 70 to 110

    Controllable: keep to every line below, and every other gap and deadline will be met.

    shift: minute 0
    release: do from minute 45 to 60
    burst: expect at minute 45 or later
      observed, any time after release
    report: do at minute 45 or later
      0 to 10 minutes after burst
    """
  with_tool(() => {
    expect run_command("- --waive 4", input: source) == CommandResult { stdout: "{text}\n" }
  })
}

test "a refusal may quote a task that isn't waived" with scenarios {
  source = """
    start shift
    event release burst coded
    observe release -> burst: 70 to 110
    observe burst -> coded: 5 to 12
    deadline coded: 240
    """
  with_tool(() => {
    expect ask("release at 30\n", "141", source, "--waive 3") == refused_flight(3, [
      "line 4: observe burst -> coded: 5 to 12",
      "line 5: deadline coded: 240",
    ])
  })
}

// Works out the answer with waivers from the answer for a file in which those lines are blank.
fn answer_from_blanked(blanked: CommandResult, source: Str, lines: [Int]) -> CommandResult {
  var notes_by_line = lines.map(line => (line, "Waived: line {line}: {source.lines()[line - 1]}\n"))
  var rest = copy blanked.stdout
  for note in blanked.stdout.lines() {
    if note.starts_with("Missed:")
        or note.starts_with("Out of range:")
        or note.starts_with("Overdue:") {
      line =
        note.split(':').list()[1].trim_prefix(" line ").to_int() else panic("no line in {note}")
      notes_by_line.push((line, "{note}\n"))
      rest = rest.replace("{note}\n", "")
    }
  }

  heading = notes_by_line.sorted().map(note => note.1).join("")
  body = rest.trim_prefix("\n").replace("and every gap", "and every other gap")
  CommandResult { ..blanked, stdout: "{heading}\n{body}" }
}

test "the answer is that for blank lines, unless it plans a waived task's end" with scenarios {
  set_time_limit(120s)
  var rng = random.new(1), answers = 0, refusals = 0
  with_tool(() => {
    for seed in 0..400 {
      source = samples.small_source(seed)
      written = samples.parsed(source)
      lines = written.lines().filter(_ => rng.chance(0.3))
      if lines.is_empty() { continue }
      position = shifts.any_position(written, edit rng)
      log = shifts.log_at(position, written)
      write_file("log.txt", log.records.map((_, record) => record.statement).join("\n"))
      var blanked_source = ""
      for index, line in source.lines() {
        blanked_source.add(if lines.has(index + 1) { "\n" } else { "{line}\n" })
      }

      options = lines.reversed().map(line => "--waive {line}").join(" ")
      for command in ["-", "- --log log.txt --now {position.now}"] {
        blanked = run_command(command, input: blanked_source)
        waived = run_command("{command} {options}", input: source)
        if written.tasks.any(
          task => lines.has(task.line)
            and blanked.stdout.contains("\n{written.names[task.to]}: do ")
        ) {
          first = if command == "-" { game.opening(written) } else { position }
          var solver = game.Solver.new()
          if solver.staff_can_win(shifts.game_for(written, lines, first), first) {
            expect waived.exit_code == blanked.exit_code and waived.stderr == ""
            expect waived.stdout.contains("  observed, any time after ")
            answers += 1
          } else {
            expect waived.exit_code == 2 and waived.stdout == ""
            expect waived.stderr.starts_with("deadlines: --waive: line ")
            refusals += 1
          }
        } else {
          expect (seed, waived) == (seed, answer_from_blanked(blanked, source, lines))
          answers += 1
        }
      }
    }
  })

  expect answers > 400 and refusals > 30
}
