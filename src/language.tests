test "each statement is read" {
  procedure = parse("""
    # A comment, and then a blank line

    start shift
    event release burst  bulletin
    choose shift -> release: 10 to 20  # another comment
    observe release->burst:70 to 110
    gap burst -> bulletin: at least -5
    deadline bulletin: 150
    """)
  expect procedure.statements[5] == "choose shift -> release: 10 to 20"
  expect procedure == Procedure {
    statements: procedure.statements,
    names: ["shift", "release", "burst", "bulletin"],
    gaps: [
      Gap { from: 0, to: 1, least: 10, most: 20, line: 5 },
      Gap { from: 2, to: 3, least: -5, most: none, line: 7 },
      Gap { from: 0, to: 3, least: 0, most: 150, line: 8 },
    ],
    tasks: [Task { from: 1, to: 2, shortest: 70, longest: 110, line: 6 }],
  }
}

expect parse_range(["exactly", "7"]) == Range { least: 7, most: 7 }
expect parse_range(["at", "most", "7"]) == Range { least: 0, most: 7 }

expect parse_range(["-999999999", "to", "999999999"])
  == Range { least: -999_999_999, most: 999_999_999 }

test "a file may come from Windows, and a name may be in any language" {
  expect parse("\u{feff}start tīmata\r\nevent Vavaʻu 00Z-obs a\u{304}\r\n").names
    == ["tīmata", "Vavaʻu", "00Z-obs", "a\u{304}"]
}

fn mistake_in(source: [u8]) -> Text {
  _ = parse(source) catch e { return e.text() }
  "no mistake"
}

test "a name may have any script's letters, with their marks, and digits" {
  name = each("गुब्बारा", "気球", "บอลลูน", "obs٣", "e\u{323}\u{302}", "o'clock_2.b")
  expect parse("start {name}").names == [name]
}

test "a name has no other punctuation or symbols, no stray marks and nothing invisible" {
  name = each(
    "a→b",
    "“x”",
    "a，b",
    "a–b",
    "o’clock",
    "20°",
    "x²",
    "🎈",
    "a\u{a0}b",
    "\u{304}a",
    "1\u{304}",
    "a\u{3164}",
    "a\u{fe0f}",
  )
  expect mistake_in("start s\nevent {name}")
    == "line 2: a name is made of letters, digits and _ - ' ."
}

test "a macron that's typed by itself doesn't make a second event" {
  expect mistake_in("""
    start s
    event p\u{101}nui
    gap s -> p\u{101}nui: at least 60
    event pa\u{304}nui
    deadline pa\u{304}nui: 30
    """)
    == "line 4: there's already an event named pa\u{304}nui"
}

test "a name that's typed another way isn't said to be undeclared" {
  (declared, used) =
    each(("\u{101}", "a\u{304}"), ("a\u{304}", "\u{101}"), ("e\u{323}\u{302}", "e\u{302}\u{323}"))
  expect mistake_after_events("event {declared}\ndeadline {declared}: 5\ndeadline {used}: 5")
    == "line 5: {used} is typed another way where it's declared: copy it from there"
}

// Returns the 18 ways to type Hāʻenaʻe.
fn spellings() -> List<Text> {
  stops = ["'", "\u{2bb}", "\u{2bc}"]
  var names = List<Text>()
  for vowel in ["\u{101}", "a\u{304}"] {
    for first in stops {
      for second in stops { names.push("H{vowel}{first}ena{second}e") }
    }
  }

  names
}

test "any spelling of a name can be declared, and then no other can be declared or used" {
  for declared in spellings() {
    for other in spellings() {
      duplicate = "line 2: there's already an event named {other}"
      expect mistake_in("start {declared}\nevent {other}") == duplicate
      expect mistake_in("start s\nevent {declared} {other}") == duplicate
      for use in [
        "deadline {other}: 5",
        "gap {other} -> s: 0 to 5",
        "observe s -> {other}: 1 to 5",
      ] {
        source = "start s\nevent {declared}\n{use}"
        if other == declared {
          expect parse(source).names == ["s", declared]
        } else {
          expect mistake_in(source)
            == "line 3: {other} is typed another way where it's declared: copy it from there"
        }
      }
    }
  }
}

test "names that differ in any other way are different events" {
  other = each(
    "vava\u{2bb}u",
    "Vavau",
    "Vav\u{2bb}au",
    "Vava\u{2bb}\u{2bb}u",
    "Vav\u{101}\u{2bb}u",
    "Vava\u{2b9}u",         // a prime
    "Vava\u{2bd}u",         // a reversed comma
    "Vava\u{a78c}u",        // a saltillo
    "V\u{430}va\u{2bb}u",   // a Cyrillic a
    "\u{ff36}ava\u{2bb}u",  // a full-width V
  )
  expect parse("start Vava\u{2bb}u\nevent {other}").names == ["Vava\u{2bb}u", other]
}

test "of ASCII, a name has just what README.md lists" {
  allowed = "'-.0123456789ABCDEFGHIJKLMNOPQRSTUVWXYZ_abcdefghijklmnopqrstuvwxyz"
  for byte in u8(0)..128 { expect is_name("a{Char(byte)}") == allowed.has(byte) }
}

// The statements begin on line 3.
fn mistake_after_events(statements: Str) -> Text {
  mistake_in("start s\nevent a b c\n{statements}")
}

test "a procedure has one start, which comes first" {
  expect mistake_in("# nothing\n") == "the procedure is empty: begin it with `start NAME`"
  rule = "a procedure has one `start NAME`, before its other statements"
  expect mistake_in("event a") == "line 1: {rule}"
  expect mistake_in("start a\nstart b") == "line 2: {rule}"
  expect mistake_in("start a b") == "line 1: expected `start NAME`"
}

test "text that can't be read is refused" {
  expect mistake_in(concat(["start s", [0xff]])) == "line 1: this line isn't UTF-8"
  expect mistake_in("start s # note\revent a\r") == "line 1: lines have to end with LF or CR LF"
}

test "a deadline after a comment and a line separator isn't lost" {
  expect mistake_after_events("observe a -> b: 5 to 9  # the flight\u{2028}deadline b: 3")
    == "line 3: lines have to end with LF or CR LF"
}

// Of Unicode's white space, all but the tab and the spaces move to a new line.
fn begins_a_new_line(char: Char) -> Bool {
  unicode.trim("{char}").is_empty() and char != '\t' and unicode.category(char) != :space_separator
}

test "a comment may have any character, but never runs on to a new line" {
  set_time_limit(120s)
  var hiding = List<Int>()
  for code in u32(0)..=0x10ffff {
    char = Char.of(code) else continue
    procedure = parse("start s #{char}event a") catch _ {
      expect (code, begins_a_new_line(char)) == (code, true)
      continue
    }

    if begins_a_new_line(char) and procedure.names != ["s", "a"] { hiding.push(code) }
  }

  expect hiding == []
}

test "a line with a mistake is refused" {
  (statement, message) = each(
    ("wait a", "expected event, observe, choose, gap or deadline"),
    ("event", "expected `event NAME ...`"),
    ("event a", "there's already an event named a"),
    ("event d, e", "a name is made of letters, digits and _ - ' ."),
    ("event d\u{202e}", "a name is made of letters, digits and _ - ' ."),
    ("gap a b: 1 to 2", "expected `gap EVENT -> EVENT: RANGE`"),
    ("gap a -> d: 1 to 2", "no event named d is declared above"),
    ("gap a -> a: 1 to 2", "a is timed from itself"),
    ("gap a -> b: 1 to 2 hours", "expected `N to N`, `exactly N`, `at least N` or `at most N`"),
    ("gap a -> b: 2 to 1", "the range from 2 to 1 is empty"),
    ("gap a -> b: at most -1", "the range from 0 to -1 is empty"),
    ("gap a -> b: exactly 1.5", "expected whole minutes, up to 999,999,999, but found 1.5"),
    ("deadline a: 1000000000", "expected whole minutes, up to 999,999,999, but found 1000000000"),
    ("deadline a: 23:30", "expected `deadline EVENT: MINUTE`"),
    ("choose a -> b: -1 to 2", "a duration can't be negative"),
    ("observe a -> b: -1 to 2", "a duration can't be negative"),
    ("observe a -> b: at least 2", "an observed task needs a longest time"),
    ("observe a -> s: 1 to 2", "a task can't end at the start"),
    ("observe a -> a: 0 to 2", "this task could only begin once it had ended"),
  )
  expect mistake_after_events(statement) == "line 3: {message}"
}

test "a number with a leading zero is refused wherever it stands" {
  number = each("0130", "00", "-05", "+05", "-00", "099999999999999999999")
  statements = [
    "observe a -> b: {number} to 200",
    "observe a -> b: 0 to {number}",
    "choose a -> b: at least {number}",
    "choose a -> b: exactly {number}",
    "gap a -> b: {number} to 10",
    "gap a -> b: at most {number}",
    "deadline a:{number}",
  ]
  for statement in statements {
    expect mistake_after_events(statement)
      == "line 3: {number} has a leading zero: write a count of minutes, not a clock time"
  }
}

test "a word that isn't a whole number isn't said to have a leading zero" {
  word = each("0.5", "01.30", "0600Z", "-+05", "-")
  expect mistake_after_events("deadline a: {word}")
    == "line 3: expected whole minutes, up to 999,999,999, but found {word}"
}

test "an observed event has one cause, which isn't staff or itself" {
  expect mistake_after_events("observe a -> b: 1 to 2\nobserve c -> b: 1 to 2")
    == "line 4: b already ends the task on line 3"
  expect mistake_after_events("observe a -> b: 1 to 2\nchoose c -> b: 1 to 2")
    == "line 4: staff can't choose when b happens: line 3 observes it"
  expect mistake_after_events("choose c -> b: 1 to 2\nobserve a -> b: 1 to 2")
    == "line 4: b can't be observed: line 3 has staff choose it"
  expect mistake_after_events(
    "observe a -> b: 0 to 1\nobserve b -> c: 0 to 1\nobserve c -> a: 0 to 1"
  ) == "line 5: this task could only begin once it had ended"
}
