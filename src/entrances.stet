// Entrances, each of which keeps its id whatever happens to its street.
import error
import format
import json { Json }
import server/db { Db, Page, Tx }
import server/http { Anyone, Created }
import server/row
import server/row_ids { Id }
import server/verbs { Verbs }
import ./access { Bearer, Clerk, Entrances }
import ./days { Day }
import ./names { Name }
import ./numbering { Distance, Door, Side, Spot }
import ./plates { Plate, Suffix }
import ./records { Address, Reason, Street }
import ./register
import ./sequence { Dated }
import ./streets
import ./towns { Paging }

pub fn add_routes(edit router: http.Router<Bearer>) {
  router.query("GET /streets/:id/entrances", list_entrances)
  router.query("GET /entrances/:id", show_entrance)
  router.query("GET /entrances/:id/addresses", list_addresses)
  router.change("POST /streets/:id/entrances", add_entrance)
  router.change("POST /entrances/:id/move", move_entrance)
  router.change("POST /entrances/:id/close", close_entrance)
  router.change("POST /entrances/:id/reopen", reopen_entrance)
}

// A doorway with one of its addresses, as callers see it.
pub data Entrance is Json {
  id: Id<Entrances>,
  town_id: Int,
  street_id: Int,
  street_name: Name,
  number: Int,
  suffix: Text,
  side: Side,
  distance_cm: Int,
  reason: Reason,
  since: Moment,
  until: Moment?,
  first_day: Day??,  // A missing day is sent as null, and not left out as `until` is.
  last_day: Day??,
  is_current: Bool,
}

pub fn Entrance.at(address: Address) -> Entrance {
  door = address.door
  Entrance {
    id: Id(door.entrance_id),
    town_id: address.town_id,
    street_id: address.street_id,
    street_name: address.name,
    number: door.plate.number,
    suffix: "{door.plate.suffix}",
    side: door.spot.side,
    distance_cm: door.spot.distance_cm,
    reason: address.reason,
    since: address.since,
    until: address.until,
    first_day: some(address.first_day),
    last_day: some(address.last_day),
    is_current: address.is_current(),
  }
}

fn as_entrances(page: Page<Address>) -> Page<Entrance> {
  Page { items: page.items.map(Entrance.at), next: page.next }
}

pub fn find(edit tx: Tx, id: Int) -> Entrance { Entrance.at(register.latest(edit tx, id)) }

data AsOf { on: Day? = none }
AsOf is http.Query { null_is_none = false }

fn list_entrances(_: Anyone, edit tx: Tx, id: Int, as_of: AsOf, paging: Paging) -> Page<Entrance> {
  street = streets.find(edit tx, id)
  rows = if as_of.on is some(day) {
    register.standing_on(street, day)
  } else {
    register.current_on(street)
  }

  as_entrances(register.page_along_street(edit tx, rows, paging.page()))
}

fn show_entrance(_: Anyone, edit tx: Tx, id: Int) -> Entrance { find(edit tx, id) }

fn list_addresses(_: Anyone, edit tx: Tx, id: Int, paging: Paging) -> Page<Entrance> {
  _ = register.latest(edit tx, id)
  as_entrances(
    tx.page<Address>(access.addresses().where("entrance_id = {id}"), "id", paging.page())
  )
}

type GivenNumber = Int where 1 <= it <= 999_999

// There have to be more after it, for new doorways that are level with this one.
type GivenSuffix = Suffix where it.rank <= u64(Int.max_value()), "is too long"

// A clerk gives the number only for a doorway that already has one on its wall.
data Placement is Json {
  side: Side,
  distance_cm: Distance,
  number: GivenNumber? = none,
  suffix: GivenSuffix = Suffix {},
  effective: Day? = none,
}

spec fn Placement.spot(self) -> Spot { Spot { side: @side, distance_cm: @distance_cm } }

fn Placement.spot_on(self, street: Street) -> Spot {
  if @distance_cm > street.length_cm {
    fail error.conflict("that's past the street's end", "past_the_end")
  }

  Spot { side: @side, distance_cm: @distance_cm }
}

fn Placement.given_plate(self) -> Plate? {
  if @number is some(number) { return Plate { number, suffix: @suffix } }
  if @suffix.rank > 0 {
    fail error.with_field(error.bad_request("needs a number"), "suffix")
  }

  none
}

// Works out the door that a placement asks for, among the street's `others`. `former` is the plate
// that it last had on this street.
fn place(
  edit tx: Tx,
  street: Street,
  others: [Door],
  entrance_id: Int,
  wanted: Placement,
  former: Plate? = none,
) -> Door {
  claim if succeeds {
    result.entrance_id == entrance_id and result.spot == wanted.spot()
  }

  claim if succeeds {
    every other in others { other.plate != result.plate }
  }

  claim if succeeds and numbering.is_well_numbered(others) {
    numbering.is_well_numbered(others + [result])
  }

  // It has the plate that was given, or else its former one if that fits, or else one that the
  // street has never had.
  claim if succeeds and numbering.is_well_numbered(others) {
    if wanted.number is some(number) {
      result.plate == Plate { number, suffix: wanted.suffix }
    } else if former is some(kept) and numbering.fits(others, wanted.spot(), kept) {
      result.plate == kept
    } else {
      any register.plates_ever_on(_, read_street) returned past {
        read_street.id == street.id and not past.has(result.plate)
      }
    }
  }

  // It's refused for these reasons alone.
  claim if numbering.is_well_numbered(others) and register.plates_ever_on never failed {
    succeeds
      == (others.size < 5_000
        and wanted.distance_cm <= street.length_cm
        and if wanted.number is some(number) {
          numbering.fits(others, wanted.spot(), Plate { number, suffix: wanted.suffix })
        } else {
          wanted.suffix.rank == 0
        })
  }

  register.check_room(others.size + 1)
  spot = wanted.spot_on(street)
  plate = wanted.given_plate() else {
    if former is some(kept) and numbering.misfit(others, spot, kept) is none {
      return Door { entrance_id, spot, plate: kept }
    }

    return numbering.infill(others, register.plates_ever_on(edit tx, street), entrance_id, spot)
  }

  if numbering.misfit(others, spot, plate) is some(misfit) { fail refusal(misfit) }
  Door { entrance_id, spot, plate }
}

fn refusal(misfit: numbering.Misfit) -> error.Error {
  match misfit {
    :wrong_side =>
      error.bad_request("odd numbers go on the left, and even on the right", "wrong_side")
    :number_taken => error.conflict("another entrance has that number and suffix", "number_taken")
    :out_of_order => error.conflict("numbers can't go down along a side", "out_of_order")
  }
}

// The door is where it was wanted, and fits among the other doors that were read from its street.
spec fn is_placed(door: Door, street: Street, wanted: Placement) -> Bool {
  door.spot == wanted.spot() and any register.doors_on(_, read_street) returned standing {
    others = standing.filter(other => other.entrance_id != door.entrance_id)
    read_street == street
      and others.all(other => other.plate != door.plate)
      and if numbering.is_well_numbered(standing) { numbering.is_well_numbered(others + [door]) }
  }
}

// A street only keeps its latest reversal. So the entrance takes a copy of that day now, which
// later reversals leave alone, and reversals.at_entry reads it when the first day is corrected.
fn new_entrance(clerk: Clerk, edit tx: Tx, street: Street) -> Int {
  row.required(tx.execute_one<Int>("""
    insert into {clerk.entrances()} (created_at, reversed_on)
    values ({clerk.now}, (select street.reversed_on from {clerk.streets()} where street.id = {street.id}))
    returning id
    """))
}

fn add_entrance(clerk: Clerk, edit tx: Tx, id: Int, wanted: Placement) -> Created<Entrance> {
  // The only address that it ends or gives is the new entrance's, so no neighbor is renumbered.
  claim never uses Db.write except [new_entrance, sequence.record, register.give_addresses]
  claim before register.give_addresses(_, _, _, doors, _, _) {
    any new_entrance returned new_id {
      every door in doors { door.entrance_id == new_id }
    }
  }

  claim before register.give_addresses(_, _, on, doors, _, _) {
    (any streets.find_to_change(_, _, asked) returned found { asked == id and found == on })
      and doors.size == 1
      and is_placed(doors[0], on, wanted)
  }

  claim if succeeds { register.give_addresses returned _ }

  sequence.check_not_future(clerk, wanted.effective, "effective")
  street = streets.find_to_change(clerk, edit tx, id)
  day = sequence.record_addition(clerk, edit tx, street.id.value, wanted.effective)
  entrance_id = new_entrance(clerk, edit tx, street)
  door = place(edit tx, street, register.doors_on(edit tx, street), entrance_id, wanted)
  register.give_addresses(clerk, edit tx, street, [door], :added, day)
  Created(find(edit tx, entrance_id))
}

// Returns the present address of an open entrance that this clerk may change.
pub fn find_to_change(clerk: Clerk, edit tx: Tx, id: Int) -> Address {
  address = register.latest(edit tx, id)
  clerk.check_town(address.town_id)
  if not address.is_current() {
    fail error.conflict("that entrance is closed", "entrance_closed")
  }

  address
}

fn close_entrance(
  clerk: Clerk,
  edit tx: Tx,
  id: Int,
  body: http.Body,
  dated: http.Later<Dated>,
) -> Entrance {
  claim before register.end_addresses(_, _, ids, on) {
    any register.latest(_, asked) returned present {
      ids == [asked] and sequence.is_recorded(present.street_id, on)
    }
  }

  day = sequence.day_in(clerk, body, dated)
  address = find_to_change(clerk, edit tx, id)
  sequence.record(clerk, edit tx, address.street_id, day)
  register.end_addresses(clerk, edit tx, [id], day)
  find(edit tx, id)
}

data Destination is Json { street_id: Int, placement: format.Flat<Placement> }

spec fn is_latest(address: Address, id: Int) -> Bool {
  any register.latest(_, asked) returned found { asked == id and found == address }
}

fn move_entrance(clerk: Clerk, edit tx: Tx, id: Int, to: Destination) -> Entrance {
  claim never uses Db.write except [relocate]
  claim before relocate(_, _, from, destination, _, _) { is_latest(from, id) and destination == to }

  day = sequence.day_of(clerk, to.placement.value.effective)
  relocate(clerk, edit tx, find_to_change(clerk, edit tx, id), to, :moved, day)
}

fn reopen_entrance(clerk: Clerk, edit tx: Tx, id: Int, to: Destination) -> Entrance {
  claim never uses Db.write except [relocate]
  claim before relocate(_, _, from, destination, _, _) { is_latest(from, id) and destination == to }

  day = sequence.day_of(clerk, to.placement.value.effective)
  last = register.latest(edit tx, id)
  clerk.check_town(last.town_id)
  if last.is_current() {
    fail error.conflict("that entrance is open", "entrance_open")
  }

  relocate(clerk, edit tx, last, to, :reopened, day)
}

// The doorway keeps its plate if it can. Otherwise it's numbered as a new one would be.
fn relocate(
  clerk: Clerk,
  edit tx: Tx,
  last: Address,
  to: Destination,
  reason: Reason,
  day: Day,
) -> Entrance {
  // No other doorway's address changes.
  claim never uses Db.write except [sequence.Pending.record, register.give_addresses]
  claim before register.give_addresses(_, _, on, doors, _, _) {
    (any streets.find_to_change(_, _, asked) returned found {
      asked == to.street_id and found == on
    })
      and doors.size == 1
      and doors[0].entrance_id == last.door.entrance_id
      and is_placed(doors[0], on, to.placement.value)
  }

  // Its new address follows its last, whose street counts the change too if it's leaving that.
  claim before register.give_addresses(_, _, _, _, _, first_day) {
    first_day == some(day)
      and if last.until is none {
        last.street_id == to.street_id or sequence.is_recorded(last.street_id, day)
      } else {
        if last.last_day is some(closed_on) { closed_on <= day }
      }
  }

  (id, wanted) = (last.door.entrance_id, to.placement.value)
  street = streets.find_to_change(clerk, edit tx, to.street_id)
  is_same_street = last.street_id == to.street_id

  // A move counts for both streets. A closed entrance has already left its last one.
  if not last.is_current() {
    sequence.check_order(last.last_day, day)
  } else if not is_same_street {
    sequence.record(clerk, edit tx, last.street_id, day)
  }

  change = sequence.propose(clerk, edit tx, street.id.value, day)
  others = register.doors_on(edit tx, street).filter(door => door.entrance_id != id)
  door =
    place(edit tx, street, others, id, wanted, if is_same_street { last.door.plate } else { none })

  is_unchanged = last.is_current() and is_same_street and door == last.door
  if not is_unchanged {
    change.record(clerk, edit tx)
    register.give_addresses(clerk, edit tx, street, [door], reason, day)
  }

  find(edit tx, id)
}
