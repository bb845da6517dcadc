import time

fn day_of(moment: Str) -> Text { "{day_at(time.parse(moment) else panic("it's a time"))}" }

// Madrid is two hours ahead of UTC in summer, and one in winter.
expect day_of("2026-06-30T21:59:59Z") == "2026-06-30"
expect day_of("2026-06-30T22:00:00Z") == "2026-07-01"
expect day_of("2026-12-31T22:59:59Z") == "2026-12-31"
expect day_of("2026-12-31T23:00:00Z") == "2027-01-01"

fn span_of(text: Str) -> Text? {
  Period.read(text).map(period => "{period.first}..{period.last}")
}

expect span_of("1995-06-01") == "1995-06-01..1995-06-01"
expect span_of("1995-06") == "1995-06-01..1995-06-30"
expect span_of("1996-02") == "1996-02-01..1996-02-29"
expect span_of("1995") == "1995-01-01..1995-12-31"

test "nothing else is a period" {
  for text in [
    "", "95", "995", "01995", "+1995", "-1995", " 1995", "1995 ", "1995-", "1995-6", "1995-00",
    "1995-13", "199506", "1995-06-", "1995-06-1", "1995-06-00", "1995-02-29", "01/06/1995",
    "1995-06-01T00:00:00Z", "0000", "0000-06", "0000-06-01",
  ] {
    expect span_of(text) is none
  }
}

test "a period is shown as it was written" {
  text = each("1995-06-01", "1995-06", "1995", "0995")
  expect Period.read(text).map(period => "{period}") == text
}
