// Corrects the day when a doorway opened.
import error
import json { Json }
import server/db { Db, Tx }
import server/http
import server/verbs { Verbs }
import ./access { Bearer, Clerk }
import ./days { Day }
import ./entrances { Entrance }
import ./records { Address, StreetName }
import ./register
import ./reversals
import ./sequence

pub fn add_routes(edit router: http.Router<Bearer>) {
  router.change("PUT /entrances/:id/first_day", correct_first_day)
}

// The day has to be sent, and is null for since always.
data Correction is Json { first_day: Day?? }

fn correct_first_day(clerk: Clerk, edit tx: Tx, id: Int, wanted: Correction) -> Entrance {
  // All that it saves is the day that was sent, for this doorway's first address.
  claim never uses Db.write except [register.save_first_day]
  claim before register.save_first_day(_, _, saved) {
    wanted.first_day == some(saved.first_day) and any register.first(_, asked) returned found {
      asked == id and saved == Address { ..found, first_day: saved.first_day }
    }
  }

  claim if succeeds {
    any register.save_first_day(_, _, saved) returned _ { result == Entrance.at(saved) }
  }

  // The day isn't in the future.
  claim before register.save_first_day(_, _, saved) {
    if saved.first_day is some(first) { first <= days.day_at(clerk.now) }
  }

  // The address doesn't begin before its name.
  claim before register.save_first_day(_, _, saved) {
    any name_at_entry(_, entered) returned listed {
      entered.id == saved.id
        and if listed.first_day is some(named_on) {
          saved.first_day is some(first) and named_on <= first
        }
    }
  }

  // Nor does it begin before its street was counted from the end that it's measured from.
  claim before register.save_first_day(_, _, saved) {
    any reversals.at_entry(_, _, asked) returned reversal {
      asked == id
        and if reversal is some(reversed_on) {
          saved.first_day is some(first) and reversed_on <= first
        }
    }
  }

  day = error.check_field("first_day", wanted.first_day, "is needed")
  sequence.check_not_future(clerk, day, "first_day")
  address = register.first(edit tx, id)
  clerk.check_town(address.town_id)
  if name_at_entry(edit tx, address).first_day is some(named_on) and is_before(day, named_on) {
    fail error.conflict("the street didn't have that name yet", "before_name")
  }

  if reversals.at_entry(clerk, edit tx, id) is some(reversed_on) and is_before(day, reversed_on) {
    fail error.conflict("the street has since been numbered from its other end", "before_reversal")
  }

  corrected = Address { ..address, first_day: day }
  check_history(edit tx, corrected)
  register.save_first_day(clerk, edit tx, corrected)
  Entrance.at(corrected)
}

// The address doesn't end before it begins, and no clash with another was found.
pub spec fn is_possible(address: Address) -> Bool {
  (if address.first_day is some(first) and address.last_day is some(last) { first <= last })
    and (any shares_plate(_, asked) returned found { asked == address and not found })
    and any is_out_of_order(_, asked) returned found { asked == address and not found }
}

// Since always is before any day.
fn is_before(first_day: Day?, day: Day) -> Bool { not (first_day is some(first) and first >= day) }

// Returns the name that the street had when the address was entered. It may have had the same one
// before or since.
fn name_at_entry(edit tx: Tx, address: Address) -> StreetName {
  times = tx.all<StreetName>("""
    select * from {access.street_names()} where street_id = {address.street_id}
      and name_eu = {address.name.eu} and name_es = {address.name.es}
    order by id
    """)

  times.last_where(listed => not came_after(listed, address))
    else (times.first() else panic("the database lists each address's name"))
}

// An address's days lie within its name's. So they settle this, unless it began and ended on the
// very day when the name was taken, and only then do the servers' clocks matter.
fn came_after(listed: StreetName, address: Address) -> Bool {
  named_on = listed.first_day else return false
  is_before(address.first_day, named_on)
    or (address.last_day == named_on and listed.since > address.since)
}

// Fails if the address can't have been held on these days.
fn check_history(edit tx: Tx, address: Address) {
  if address.first_day is some(first) and address.last_day is some(last) and last < first {
    fail error.conflict("the doorway's first address had ended by then", "after_last_day")
  }

  if shares_plate(edit tx, address) {
    fail error.conflict("another entrance had that number and suffix then", "number_taken")
  }

  if is_out_of_order(edit tx, address) {
    fail error.conflict("numbers would have gone down along the side then", "out_of_order")
  }
}

// True if another address had its plate, unless one ended by the day when the other began.
fn shares_plate(edit tx: Tx, address: Address) -> Bool {
  plate = address.door.plate
  tx.one<Int>("""
    select id from {access.addresses()}
    where street_id = {address.street_id} and id <> {address.id}
      and number = {plate.number} and suffix = {plate.suffix}
      and (last_day <= {address.first_day} or first_day >= {address.last_day}) is not true
    limit 1
    """)
    is not none
}

// True if some day's list would have it after a higher number on its side, or before a lower one.
// SQL's greatest and least skip a missing day.
fn is_out_of_order(edit tx: Tx, address: Address) -> Bool {
  (spot, number) = (address.door.spot, address.door.plate.number)
  tx.one<Int>("""
    select id from {access.addresses()}
    where street_id = {address.street_id} and side = {spot.side}
      and ((distance_cm < {spot.distance_cm} and number > {number})
        or (distance_cm > {spot.distance_cm} and number < {number}))
      and (greatest(first_day, {address.first_day}) >= least(last_day, {address.last_day}))
        is not true
    limit 1
    """)
    is not none
}
