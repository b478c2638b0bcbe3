// What the lines of a procedure or a log say, by README.md's rules. Only claims use this.
import unicode
import ./procedure { Event, Gap, Procedure, Task, start }

pub spec fn lines_in(source: [u8]) -> [[u8]] {
  (source.strip_prefix("\u{feff}") else source).parts('\n')
}

// A line without its comment, and with one space between words. It's empty if that leaves nothing.
pub spec fn statement_of(line: [u8]) -> [u8] { line.trim().cut('#').0.trim().word_list().join(" ") }

// An arrow or a colon is a word, even with no space around it.
pub spec fn words_of(statement: [u8]) -> [[u8]] {
  statement.replace("->", " -> ").replace(":", " : ").word_list()
}

// Returns whether the procedure has the statement of each of these lines, by its number, and no
// other.
pub spec fn has_statements_of(procedure: Procedure, lines: [[u8]]) -> Bool {
  (every index, line in lines {
    statement_of(line).is_empty() or procedure.statements.has(index + 1)
  })
    and every number, statement in procedure.statements {
      1 <= number <= lines.size and statement == statement_of(lines[number - 1])
    }
}

// After any sign, a count of minutes is 0, or begins with another digit. So 0130 isn't one.
spec fn minutes_of(word: [u8]) -> Int? {
  digits = if word is ['+' | '-', ..] { word[1..] } else { word }
  if digits is ['0'] | ['1'..='9', ..] { parsed_int(word) } else { none }
}

pub spec fn says_range(words: [[u8]], least: Int, most: Int?) -> Bool {
  match words {
    [low, "to", high] => minutes_of(low) == least and most is some(n) and minutes_of(high) == n
    ["exactly", time] => minutes_of(time) == least and most == least
    ["at", "least", low] => minutes_of(low) == least and most is none
    ["at", "most", high] => least == 0 and most is some(n) and minutes_of(high) == n
    else => false
  }
}

spec fn is_named(names: [Text], event: Event, word: [u8]) -> Bool {
  event < names.size and names[event] == word
}

pub spec fn says_gap(words: [[u8]], names: [Text], gap: Gap) -> Bool {
  match words {
    ["gap" | "choose", from, "->", to, ":", ..] => is_named(names, gap.from, from)
      and is_named(names, gap.to, to)
      and says_range(words[5..], gap.least, gap.most)
    ["deadline", name, ":", minute] => gap.from == start
      and is_named(names, gap.to, name)
      and gap.least == 0
      and gap.most is some(most)
      and minutes_of(minute) == most
    else => false
  }
}

pub spec fn says_task(words: [[u8]], names: [Text], task: Task) -> Bool {
  words is ["observe", from, "->", to, ":", ..]
    and is_named(names, task.from, from)
    and is_named(names, task.to, to)
    and says_range(words[5..], task.shortest, task.longest)
}

// Returns whether a line of the log puts this event at this minute.
pub spec fn says_time(line: [u8], names: [Text], event: Event, minute: Int) -> Bool {
  statement_of(line).word_list() is [name, "at", number]
    and is_named(names, event, name)
    and minutes_of(number) == minute
}

pub spec fn declares(words: [[u8]], names: [Text]) -> Bool {
  match words {
    ["start", name] => is_named(names, start, name)
    ["event", _, ..] => every at in 1..words.size {
      any name in names { name == words[at] }
    }
    else => false
  }
}

spec fn is_glottal_stop(char: Char) -> Bool { char is '\u{27}' | '\u{2bb}' | '\u{2bc}' }

spec fn have_same_letters(a: [Char], b: [Char]) -> Bool {
  a.size == b.size and every at in 0..a.size {
    a[at] == b[at] or (is_glottal_stop(a[at]) and is_glottal_stop(b[at]))
  }
}

// Returns whether no two names are the same word, however their accents and glottal stops were
// typed.
pub spec fn read_differently(names: [Text]) -> Bool {
  every j in 0..names.size {
    every i in 0..j {
      not have_same_letters(unicode.nfc(names[i]).char_list(), unicode.nfc(names[j]).char_list())
    }
  }
}

// Returns whether each gap and task has the events and the range that are written on its line.
pub spec fn is_as_written(procedure: Procedure) -> Bool {
  is_as_written_unless_waived(procedure) and not procedure.has_waived_task()
}

// This says nothing about a waived task, which `waiver.sets_aside` covers.
pub spec fn is_as_written_unless_waived(procedure: Procedure) -> Bool {
  names = procedure.names
  (every j in 0..names.size {
    every i in 0..j { names[i] != names[j] }
  })
    and (every gap in procedure.gaps {
      procedure.statements.get(gap.line) is some(text) and says_gap(words_of(text), names, gap)
    })
    and every task in procedure.tasks {
      task.is_waived()
        or (procedure.statements.get(task.line) is some(text)
          and says_task(words_of(text), names, task))
    }
}

// Returns whether each statement has become a gap, a task or some events.
pub spec fn drops_nothing(procedure: Procedure) -> Bool {
  every line, text in procedure.statements {
    declares(words_of(text), procedure.names)
      or (any gap in procedure.gaps { gap.line == line })
      or any task in procedure.tasks { task.line == line }
  }
}
