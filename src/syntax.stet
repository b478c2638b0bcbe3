// Reads what a procedure, a log and --now have in common: line ends, comments and numbers.
import ./procedure { Minutes, SignedMinutes, max_minutes }
import ./source { lines_in, statement_of }

// What's wrong with some input. The code that catches it says where: on a line, or in an option.
pub data Problem { message: Text }

const byte_order_mark = "\u{feff}"

// Besides LF, these are all that end a line in Unicode.
const other_line_breaks: List<Text> = ["\r", "\u{b}", "\u{c}", "\u{85}", "\u{2028}", "\u{2029}"]

pub fn split_lines(source: [u8]) -> List<[u8]> {
  claim result == lines_in(source)

  (source.strip_prefix(byte_order_mark) else source).split('\n').list()
}

pub fn statement_in(bytes: [u8]) -> Text {
  claim if succeeds { result == statement_of(bytes) }

  line = bytes.trim()

  // In a file whose lines end some other way, a comment would hide those after it.
  if other_line_breaks.any(line_break => line.contains(line_break)) {
    fail Problem { message: "lines have to end with LF or CR LF" }
  }

  statement = line.cut('#').0.trim().utf8() else fail Problem { message: "this line isn't UTF-8" }
  statement.words().list().join(" ")
}

// Reads a minute of the shift, in the log or after --now.
pub fn parse_time_in_shift(word: Str) -> Minutes {
  Minutes.of(parse_signed_minutes(word))
    else fail Problem { message: "minute {word} is before the start" }
}

pub fn parse_signed_minutes(word: Str) -> SignedMinutes {
  if has_leading_zero(word) {
    fail Problem {
      message: "{word} has a leading zero: write a count of minutes, not a clock time",
    }
  }

  if word.to_int() is some(number) and SignedMinutes.of(number) is some(minutes) { return minutes }
  fail Problem {
    message: "expected whole minutes, up to {max_minutes.with_commas()}, but found {word}",
  }
}

// This is false for a word that isn't a whole number, such as 0.5.
fn has_leading_zero(word: Str) -> Bool {
  digits = word.strip_prefix("-") else word.trim_prefix("+")
  digits.size >= 2 and digits.starts_with("0") and digits.bytes.all(byte => byte.is_digit())
}
