// Days, which are those of Europe/Madrid.
import time
import tzdata
import zone

// The calendar has no year 0.
pub type Day = time.Date where it.year >= 1, "must be in the year 1 or later"

const madrid: zone.Zone = tzdata.load("Europe/Madrid") else panic("the tz database has Madrid")

pub fn day_at(moment: Moment) -> Day { madrid.to_local(moment).date }

// A day, a month or a year, from its first day to its last.
pub type Period { pub readonly first: Day, pub readonly last: Day }

pub Period is Shown {
  fn text(self) -> Text {
    if @first == @last { return "{@first}" }
    if @first.month == @last.month { "{@first.year_month()}" } else { @first.year.zero_pad(4) }
  }
}

pub Period is FromText {
  misfit = "must be a day, a month or a year, such as 1995-06-01, 1995-06 or 1995"

  fn read(text: Str) -> Period? {
    if time.Date.parse(text) is some(day) { return between(day, day) }
    if time.YearMonth.parse(text) is some(month) {
      return between(month.first_day(), month.last_day())
    }

    between(try time.Date.parse("{text}-01-01"), try time.Date.parse("{text}-12-31"))
  }
}

fn between(first: time.Date, last: time.Date) -> Period? {
  Period { first: try Day.of(first), last: try Day.of(last) }
}

// True if it shares a day with a span that includes both of its ends. A missing end is no limit.
pub fn Period.overlaps(self, first: Day?, last: Day?) -> Bool {
  not (first is some(start) and start > @last) and not (last is some(end) and end < @first)
}
