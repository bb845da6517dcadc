// Gives each change its day, and keeps a street's changes in the order of their days.
import error
import json { Json }
import server/db { Tx }
import server/http
import server/row
import ./access { Clerk }
import ./days { Day }
import ./register

// ## A change's day

// `field` is where the request gave the day.
pub fn check_not_future(clerk: Clerk, day: Day?, field: Literal) {
  if day is some(given) and given > days.day_at(clerk.now) {
    fail error.with_field(error.bad_request("can't be after today"), field)
  }
}

// Returns the day that a change was given, or else today.
pub fn day_of(clerk: Clerk, effective: Day?) -> Day {
  claim if effective is some(given) {
    succeeds == (given <= days.day_at(clerk.now)) and if succeeds { result == given }
  } else {
    succeeds and result == days.day_at(clerk.now)
  }

  check_not_future(clerk, effective, "effective")
  effective else days.day_at(clerk.now)
}

// The body of a change that takes nothing else.
pub data Dated is Json { effective: Day? = none }

// Such a change may be sent with no body at all.
pub fn day_in(clerk: Clerk, body: http.Body, dated: http.Later<Dated>) -> Day {
  day_of(clerk, if body.bytes.trim().is_empty() { none } else { dated.read().effective })
}

// ## Keeping changes in order

// Fails if a change on this day would come before one that was entered earlier.
pub fn check_order(earlier: Day?, day: Day) {
  claim succeeds == if earlier is some(last) { last <= day }

  if earlier is some(last) and day < last {
    fail error.conflict("a change with a later day has already been entered", "out_of_sequence")
  }
}

// Returns the day of the street's latest change, or none if it has no dated one.
pub fn last_change(clerk: Clerk, edit tx: Tx, street_id: Int) -> Day? {
  row.required(tx.one<Day?>("select changed_on from {clerk.streets()} where id = {street_id}"))
}

// A change that's in sequence on its street, but doesn't count there yet. One that turns out to
// alter nothing is dropped, and any other is recorded.
pub check Pending { street_id: Int, day: Day, is_new_day: Bool }

// Fails if a change on this day is out of sequence on the street.
pub fn propose(clerk: Clerk, edit tx: Tx, street_id: Int, day: Day) -> Pending {
  claim if succeeds {
    result.street_id == street_id and result.day == day and is_in_sequence(street_id, day)
  }

  earlier = last_change(clerk, edit tx, street_id)
  check_order(earlier, day)
  Pending { street_id, day, is_new_day: earlier != day }
}

pub fn Pending.record(self, clerk: Clerk, edit tx: Tx) {
  if @is_new_day {
    tx.must_change("update {clerk.streets()} set changed_on = {@day} where id = {@street_id}")
  }
}

// Does both at once, for a change that always counts.
pub fn record(clerk: Clerk, edit tx: Tx, street_id: Int, day: Day) {
  claim if succeeds { is_recorded(street_id, day) }

  propose(clerk, edit tx, street_id, day).record(clerk, edit tx)
}

// Records the adding of a doorway, and returns its first day. Until its street has a dated change,
// one that's given no day may be older than the register, so it has none and dates nothing.
pub fn record_addition(clerk: Clerk, edit tx: Tx, street_id: Int, effective: Day?) -> Day? {
  if effective is none and last_change(clerk, edit tx, street_id) is none { return none }

  day = day_of(clerk, effective)
  record(clerk, edit tx, street_id, day)
  day
}

spec fn is_in_sequence(street_id: Int, day: Day) -> Bool {
  any last_change(_, _, id) returned read_day {
    id == street_id and if read_day is some(last) { last <= day }
  }
}

// A change on this day was in sequence on the street, and has been counted for it.
pub spec fn is_recorded(street_id: Int, day: Day) -> Bool {
  is_in_sequence(street_id, day)
    and any Pending.record(change, _, _) returned _ {
      change.street_id == street_id and change.day == day
    }
}

// Returns the latest first day of these entrances' present addresses.
pub fn latest_first_day(edit tx: Tx, entrance_ids: [Int]) -> Day? {
  row.required(tx.one<Day?>("""
    select max(first_day) from {register.current()} where entrance_id = any({entrance_ids})
    """))
}
