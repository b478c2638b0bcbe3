import ./samples { procedure_with }

// It's minute 50. The events are `s`, `a` to `d`, `at` and `Vavaʻu`.
fn read_log(source: [u8]) -> Logbook {
  statements = ["observe a -> b: 5 to 9", "observe s -> d: 1 to 2", "event at Vavaʻu"]
  parse(source, procedure_with(statements), 50)
}

fn refusal(source: [u8]) -> Text {
  _ = read_log(source) catch e { return "{e}" }
  "accepted"
}

test "an empty log has only the start" {
  log = read_log(each("", "\n", "# nothing yet", "\u{feff}"))
  expect log.records.is_empty() and log.time(start) == 0 and log.time(1) is none
}

test "a log is in any order, and has comments and line ends as a procedure does" {
  log = read_log("\u{feff}b at 50\r\n\n# a comment\n  a \t at +7# another\nat at 0\nVavaʻu at 3")
  expect log.records.keys() == [2, 1, 5, 6]
  expect log.records[1] == Record { minute: 7, line: 4, statement: "a at +7" }
  expect log.time(2) == 50 and log.time(3) is none and log.time(5) == 0
}

test "a task may have ended out of its range, even in the minute that it began" {
  expect refusal(each("b at 7\na at 7", "a at 0\nb at 50", "d at 0")) == "accepted"
}

test "any other line is refused" {
  line = each("a", "a at", "a 5", "a: 5", "a At 5", "a at 5 6", "a at 5 c at 6", "event e")
  expect refusal("\n{line}") == "log line 2: expected `EVENT at MINUTE`"
}

test refusal {
  "e at 5"          => "log line 1: no event named e is declared in the procedure"
  "Vava'u at 5"     => "log line 1: Vava'u is typed another way where it's declared: copy it from there"
  "s at 0"          => "log line 1: s is the start, which is always at minute 0: leave it out"
  "a at 5\na at 5"  => "log line 2: a is already listed on line 1"
  "a at -1"         => "log line 1: minute -1 is before the start"
  "a at 51"         => "log line 1: minute 51 is after now, minute 50"
  "a at 05"         => "log line 1: 05 has a leading zero: write a count of minutes, not a clock time"
  "a at 0.5"        => "log line 1: expected whole minutes, up to 999,999,999, but found 0.5"
  "# done\ra at 5"  => "log line 1: lines have to end with LF or CR LF"
  "c at 1\nb at 9"  => "log line 2: b ends a task that begins at a, which isn't in the log"
  "b at 9\na at 10" => "log line 1: b ends a task that begins at a, which is later, at minute 10"
}

expect refusal([0xff]) == "log line 1: this line isn't UTF-8"

test "a mistyped beginning is reported, and not the end that it leaves alone" {
  expect refusal("b at 9\na 2") == "log line 2: expected `EVENT at MINUTE`"
}
