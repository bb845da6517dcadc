import time

fn day_of(moment: Str) -> Text { "{day_at(time.parse(moment) else panic("it's a time"))}" }

// Madrid is two hours ahead of UTC in summer, and one in winter.
expect day_of("2026-06-30T21:59:59Z") == "2026-06-30"
expect day_of("2026-06-30T22:00:00Z") == "2026-07-01"
expect day_of("2026-12-31T22:59:59Z") == "2026-12-31"
expect day_of("2026-12-31T23:00:00Z") == "2027-01-01"
