// Lengths of time, written as a procedure writes its numbers.

pub fn minutes(count: Int) -> Text {
  if count == 1 { "1 minute" } else { "{count} minutes" }
}

pub fn span(least: Int, most: Int) -> Text {
  if least == most { "exactly {minutes(most)}" } else { "{least} to {most} minutes" }
}
