fn pace_of(format: Str) -> Text {
  stamp = now.formatted(format) else return "unreadable"
  if stamp.is_fixed() { "fixed" } else { stamp.pace().map(seconds => "{seconds}") else "new" }
}

test pace_of {
  "%H:00"             => "fixed"
  "%A %X"             => "fixed"
  "%Y-%m %H"          => "fixed"
  "%%m %d"            => "fixed"
  ""                  => "fixed"
  "%-d %B"            => "86400"
  "%j %I%p"           => "3600"
  "%F %M"             => "60"
  "%c"                => "1"
  "%S.%f"             => "new"
  "%Y-%m-%d %H:%M %q" => "unreadable"
}

test "a slice keeps only the parts that it covers" {
  expect now.sliced(0, 10)?.pace() == 86400.0
  expect now.sliced(0, -10)?.pace() == 60.0
  expect now.sliced(11, 19)?.is_fixed() == true
  expect now.formatted("%B %d %H")?.sliced(0, 6) is none
}

expect now.formatted(date_format)?.formatted("%F %T")?.pace() == 86400.0
