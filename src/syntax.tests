test "zero and other counts of minutes are read, with or without a sign" {
  for minutes in 0..=2400 {
    expect parse_signed_minutes("{minutes}") == minutes
      and parse_signed_minutes("+{minutes}") == minutes
    expect parse_signed_minutes("-{minutes}") == -minutes
  }
}
