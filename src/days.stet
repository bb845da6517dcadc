// Days, which are those of Europe/Madrid.
import time
import tzdata
import zone

// The calendar has no year 0.
pub type Day = time.Date where it.year >= 1, "must be in the year 1 or later"

const madrid: zone.Zone = tzdata.load("Europe/Madrid") else panic("the tz database has Madrid")

pub fn day_at(moment: Moment) -> Day { madrid.to_local(moment).date }
