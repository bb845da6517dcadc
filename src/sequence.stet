// Gives each change its day, and keeps a street's changes in the order of their days.
import error
import json { Json }
import sql { Row }
import server/db { Tx }
import server/http
import server/row
import ./access { Clerk }
import ./days { Day }

// Returns the day that a change was given, or else today.
pub fn day_of(clerk: Clerk, effective: Day?) -> Day {
  claim if effective is some(given) {
    succeeds == (given <= days.day_at(clerk.now)) and if succeeds { result == given }
  } else {
    succeeds and result == days.day_at(clerk.now)
  }

  today = days.day_at(clerk.now)
  day = effective else today
  if day > today {
    fail error.with_field(error.bad_request("can't be after today"), "effective")
  }

  day
}

// The body of a change that takes nothing else.
pub data Dated is Json { effective: Day? = none }

// Such a change may be sent with no body at all.
pub fn day_in(clerk: Clerk, body: http.Body, dated: http.Later<Dated>) -> Day {
  day_of(clerk, if body.bytes.trim().is_empty() { none } else { dated.read().effective })
}

// Fails if a change on this day would come before one that was entered earlier.
pub fn check_order(earlier: Day?, day: Day) {
  claim succeeds == if earlier is some(last) { last <= day }

  if earlier is some(last) and day < last {
    fail error.conflict("a change with a later day has already been entered", "out_of_sequence")
  }
}

data Changed is Row { changed_on: Day? }

// Returns the day of the street's latest change, or none if it has no dated one.
pub fn last_change(clerk: Clerk, edit tx: Tx, street_id: Int) -> Day? {
  row.required(
    tx.one<Changed>("select changed_on from {clerk.streets()} where id = {street_id}")
  ).changed_on
}

// Counts a change for the street, or fails if it's out of sequence there.
pub fn record(clerk: Clerk, edit tx: Tx, street_id: Int, day: Day) {
  claim if succeeds {
    any last_change(_, _, id) returned read_day {
      id == street_id and if read_day is some(last) { last <= day }
    }
  }

  earlier = last_change(clerk, edit tx, street_id)
  check_order(earlier, day)
  if earlier != day {
    tx.must_change("update {clerk.streets()} set changed_on = {day} where id = {street_id}")
  }
}

// The street has had a change counted for it on this day.
pub spec fn is_recorded(street_id: Int, day: Day) -> Bool {
  any record(_, _, id, on) returned _ { id == street_id and on == day }
}

// Returns the latest first day of these entrances' present addresses.
pub fn latest_first_day(edit tx: Tx, entrance_ids: [Int]) -> Day? {
  row.required(tx.one<Changed>("""
    select max(first_day) as changed_on from {access.addresses()}
    where entrance_id = any({entrance_ids}) and until is null
    """)).changed_on
}

// From this day, the street's sides and distances are as seen from its other end.
pub fn record_reversal(clerk: Clerk, edit tx: Tx, street_id: Int, day: Day) {
  tx.must_change("update {clerk.streets()} set reversed_on = {day} where id = {street_id}")
}

// Returns the day of the latest reversal that its street had had when the entrance was added.
pub fn reversal_at_entry(clerk: Clerk, edit tx: Tx, entrance_id: Int) -> Day? {
  row.required(tx.one<Changed>("""
    select reversed_on as changed_on from {clerk.entrances()} where id = {entrance_id}
    """)).changed_on
}
