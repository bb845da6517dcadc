// Adds, moves, closes and reopens an entrance, which keeps its id through all of that.
import format
import json { Json }
import server/db { Db, Tx }
import server/http { Created }
import server/row
import server/verbs { Verbs }
import ./access { Bearer, Clerk }
import ./days { Day }
import ./entrances { Entrance }
import ./numbering { Door }
import ./placing { Placement }
import ./records { Address, Street }
import ./register
import ./sequence { Dated }
import ./streets

pub fn add_routes(edit router: http.Router<Bearer>) {
  router.change("POST /streets/:id/entrances", add_entrance)
  router.change("POST /entrances/:id/move", move_entrance)
  router.change("POST /entrances/:id/close", close_entrance)
  router.change("POST /entrances/:id/reopen", reopen_entrance)
}

// A street only keeps its latest reversal. So the entrance takes a copy of that day now, which
// later reversals leave alone, and reversals.at_entry reads it when the first day is corrected.
fn new_entrance(clerk: Clerk, edit tx: Tx, street: Street) -> Int {
  row.required(tx.execute_one<Int>("""
    insert into {clerk.entrances()} (created_at, reversed_on)
    values ({clerk.now}, (select street.reversed_on from {clerk.streets()} where street.id = {street.id}))
    returning id
    """))
}

fn add_entrance(clerk: Clerk, edit tx: Tx, id: Int, wanted: Placement) -> Created<Entrance> {
  // The only address that it ends or gives is the new entrance's, so no neighbor is renumbered.
  claim never uses Db.write except [new_entrance, sequence.record, register.give_addresses]
  claim before register.give_addresses(_, _, _, doors, _, _) {
    any new_entrance returned new_id {
      every door in doors { door.entrance_id == new_id }
    }
  }

  claim before register.give_addresses(_, _, on, doors, _, _) {
    (any streets.find_to_change(_, _, asked) returned found { asked == id and found == on })
      and doors.size == 1
      and placing.is_placed(doors[0], on, wanted)
  }

  claim if succeeds { register.give_addresses returned _ }

  sequence.check_not_future(clerk, wanted.effective, "effective")
  street = streets.find_to_change(clerk, edit tx, id)
  day = sequence.record_addition(clerk, edit tx, street.id.value, wanted.effective)
  entrance_id = new_entrance(clerk, edit tx, street)
  door = placing.place_new(edit tx, street, entrance_id, wanted)
  register.give_addresses(clerk, edit tx, street, [door], :added, day)
  Created(entrances.find(edit tx, entrance_id))
}

fn close_entrance(
  clerk: Clerk,
  edit tx: Tx,
  id: Int,
  body: http.Body,
  dated: http.Later<Dated>,
) -> Entrance {
  claim before register.end_addresses(_, _, ids, on) {
    any register.latest(_, asked) returned present {
      ids == [asked] and sequence.is_recorded(present.street_id, on)
    }
  }

  day = sequence.day_in(clerk, body, dated)
  address = entrances.find_open(clerk, edit tx, id)
  sequence.record(clerk, edit tx, address.street_id, day)
  register.end_addresses(clerk, edit tx, [id], day)
  entrances.find(edit tx, id)
}

data Destination is Json { street_id: Int, placement: format.Flat<Placement> }

// The doorway whose address was `last` is in the clerk's town. The only door that's given an
// address is its own, on the street and at the place that were asked for.
spec fn is_relocated(
  clerk: Clerk,
  last: Address,
  to: Destination,
  on: Street,
  doors: [Door],
) -> Bool {
  clerk.serves(last.town_id)
    and (any streets.find_to_change(_, _, asked) returned found {
      asked == to.street_id and found == on
    })
    and doors.size == 1
    and doors[0].entrance_id == last.door.entrance_id
    and placing.is_placed(doors[0], on, to.placement.value)
}

spec fn is_day_of(to: Destination, day: Day) -> Bool {
  any sequence.day_of(_, effective) returned given {
    effective == to.placement.value.effective and given == day
  }
}

fn move_entrance(clerk: Clerk, edit tx: Tx, id: Int, to: Destination) -> Entrance {
  // No other doorway's address changes, and the street that it leaves counts the change too.
  claim never uses Db.write except [sequence.Pending.record, register.give_addresses]
  claim before register.give_addresses(_, _, on, doors, _, first_day) {
    any register.latest(_, asked) returned last {
      asked == id
        and last.until is none
        and is_relocated(clerk, last, to, on, doors)
        and first_day is some(moved_on)
        and is_day_of(to, moved_on)
        and (last.street_id == to.street_id or sequence.is_recorded(last.street_id, moved_on))
    }
  }

  day = sequence.day_of(clerk, to.placement.value.effective)
  present = entrances.find_open(clerk, edit tx, id)
  street = streets.find_to_change(clerk, edit tx, to.street_id)
  is_leaving = present.street_id != to.street_id
  if is_leaving { sequence.record(clerk, edit tx, present.street_id, day) }

  change = sequence.propose(clerk, edit tx, street.id.value, day)
  door = placing.place_again(edit tx, street, present, to.placement.value)
  if not is_leaving and door == present.door { return Entrance.at(present) }

  change.record(clerk, edit tx)
  register.give_addresses(clerk, edit tx, street, [door], :moved, day)
  entrances.find(edit tx, id)
}

fn reopen_entrance(clerk: Clerk, edit tx: Tx, id: Int, to: Destination) -> Entrance {
  // No other doorway's address changes, and the new one begins no earlier than the closing.
  claim never uses Db.write except [sequence.record, register.give_addresses]
  claim before register.give_addresses(_, _, on, doors, _, first_day) {
    any register.latest(_, asked) returned last {
      asked == id
        and last.until is not none
        and is_relocated(clerk, last, to, on, doors)
        and first_day is some(reopened_on)
        and is_day_of(to, reopened_on)
        and if last.last_day is some(closed_on) { closed_on <= reopened_on }
    }
  }

  day = sequence.day_of(clerk, to.placement.value.effective)
  closed = entrances.find_closed(clerk, edit tx, id)
  street = streets.find_to_change(clerk, edit tx, to.street_id)

  // It left its last street when it closed, so only the one that it opens on counts the change.
  sequence.check_order(closed.last_day, day)
  sequence.record(clerk, edit tx, street.id.value, day)
  door = placing.place_again(edit tx, street, closed, to.placement.value)
  register.give_addresses(clerk, edit tx, street, [door], :reopened, day)
  entrances.find(edit tx, id)
}
