// Reads and writes doorways' addresses. Every change to one goes through here. A new address is
// a new row, and the old one is ended and kept. Only a corrected first day is overwritten.
import error
import sql { Row }
import server/db { Db, Page, Tx }
import server/row
import ./access { Addresses, Clerk }
import ./days { Day }
import ./names { Name }
import ./numbering { Door }
import ./plates { Plate }
import ./records { Address, Reason, Street }
import ./sequence

// A street is changed as a whole, in one request, so its size has a limit.
const max_doors = 5_000

pub fn check_room(door_count: Int) {
  if door_count > max_doors {
    fail error.conflict("a street can't have more than 5,000 entrances", "street_full")
  }
}

// The rows that Address.is_current is true of.
pub fn current() -> sql.Rows<Address> { access.addresses().where("until is null") }

pub fn current_on(street: Street) -> sql.Rows<Address> {
  current().where("street_id = {street.id}")
}

// The street's addresses at the end of a day, so not those whose last day it was.
pub fn standing_on(street: Street, day: Day) -> sql.Rows<Address> {
  access.addresses().where("""
    street_id = {street.id} and (first_day is null or first_day <= {day})
    and (last_day is null or last_day > {day})
    """)
}

// The order of plates is `number, suffix_length, suffix`, since Z comes before AA. A page's order
// has to be written out, so both queries below spell it.
data Sortable is Row { address: Address, suffix_length: Int }

fn sortable(rows: sql.Rows<Address>) -> sql.Rows<Sortable> {
  "select *, length(suffix) as suffix_length from {rows}"
}

// Returns the street's open entrances, in the order of their plates.
pub fn doors_on(edit tx: Tx, street: Street) -> List<Door> {
  tx.all<Door>("""
    select entrance_id, side, distance_cm, number, suffix from {sortable(current_on(street))}
    order by number, suffix_length, suffix
    """)
}

// Pages one street's addresses by distance, with level ones in the order of their plates.
pub fn page_along_street(
  edit tx: Tx,
  rows: sql.Rows<Address>,
  wanted: db.PageRequest,
) -> Page<Address> {
  page = tx.page<Sortable>(sortable(rows), "distance_cm, number, suffix_length, suffix, id", wanted)
  Page { items: page.items.map(item => item.address), next: page.next }
}

// Returns the street's used plates, including those that it keeps from older streets.
pub fn plates_ever_on(edit tx: Tx, street: Street) -> Set<Plate> {
  ids = lineage(edit tx, street)
  Set.of(
    tx.all<Plate>(
      "select distinct number, suffix from {access.addresses()} where street_id = any({ids})"
    )
  )
}

// Returns the street's id, and that of each street whose name came down to it by joins or
// divisions.
fn lineage(edit tx: Tx, street: Street) -> List<Int> {
  var ids: List<Int> = [street.id.value], unread = copy ids
  while unread.pop() is some(heir) {
    sources = tx.all<Street>(
      "select * from {access.streets()} where successor_ids @> array[{heir}]::int8[]"
    )

    if sources.is_empty() { continue }
    made_as = first_name(edit tx, heir)
    for source in sources {
      if made_as.keeps(source.name) and not ids.has(source.id.value) {
        ids.push(source.id.value)
        unread.push(source.id.value)
      }
    }
  }

  ids
}

fn first_name(edit tx: Tx, street_id: Int) -> Name {
  row.required(tx.one<Name>("""
    select name_eu, name_es from {access.street_names()} where street_id = {street_id}
    order by id limit 1
    """))
}

// Returns the address that an entrance was added with.
pub fn first(edit tx: Tx, entrance_id: Int) -> Address {
  error.found(
    tx.one<Address>(
      "select * from {access.addresses()} where entrance_id = {entrance_id} order by id limit 1"
    )
  )
}

// Returns an entrance's present address, or its last if it's closed.
pub fn latest(edit tx: Tx, entrance_id: Int) -> Address {
  error.found(
    tx.one<Address>(
      "select * from {access.addresses()} where entrance_id = {entrance_id} order by id desc limit 1"
    )
  )
}

pub fn latest_of_each(edit tx: Tx, entrance_ids: [Int]) -> List<Address> {
  tx.all<Address>("""
    select distinct on (entrance_id) * from {access.addresses()}
    where entrance_id = any({entrance_ids}) order by entrance_id, id desc
    """)
}

// An entrance that's left with no present address is closed.
pub fn end_addresses(clerk: Clerk, edit tx: Tx, entrance_ids: [Int], day: Day) {
  // None ends before its first day, which a correction can put after the street's last change.
  claim if succeeds {
    any sequence.latest_first_day(_, ids) returned read_day {
      ids == entrance_ids and if read_day is some(began) { began <= day }
    }
  }

  sequence.check_order(sequence.latest_first_day(edit tx, entrance_ids), day)
  tx.execute("""
    update {clerk.addresses()} set until = {clerk.now}, last_day = {day}
    where entrance_id = any({entrance_ids}) and until is null
    """)
}

// Ending an address is what checks a change against corrected first days, and refuses it as
// `out_of_sequence`. That refusal has to come after `name_taken`. So a change that names a street
// claims that this is still false whenever it calls streets.record_name.
pub spec fn has_checked_corrected_days() -> Bool { end_addresses called }

// The day that it replaces isn't kept, so a mistyped one leaves no trace.
pub fn save_first_day(clerk: Clerk, edit tx: Tx, address: Address) {
  tx.must_change(
    "update {clerk.addresses()} set first_day = {address.first_day} where id = {address.id}"
  )
}

data NewAddress is Row {
  street_id: Int,
  name: Name,
  door: Door,
  reason: Reason,
  since: Moment,
  first_day: Day?,
}

// Ends these doors' present addresses, and gives them new ones on the street. Only a new
// entrance can have no day, and it has no address to end.
pub fn give_addresses(
  clerk: Clerk,
  edit tx: Tx,
  street: Street,
  doors: [Door],
  reason: Reason,
  day: Day?,
) {
  // It ends no other door's, and each that it ends is replaced.
  claim never uses Db.write except [end_addresses, Tx.insert_all]
  claim before end_addresses(_, _, ids, ended_on) {
    ids == doors.map(door => door.entrance_id) and day == some(ended_on)
  }

  claim before Tx.insert_all<Addresses, sql.OneOwner, NewAddress>(_, _, items, _) {
    items.size == doors.size and every i in 0..items.size {
      items[i].door == doors[i]
        and items[i].street_id == street.id.value
        and items[i].name == street.name
        and items[i].first_day == day
    }
  }

  claim if succeeds { Tx.insert_all returned _ }

  if day is some(last_day) {
    end_addresses(clerk, edit tx, doors.map(door => door.entrance_id), last_day)
  }

  _ = tx.insert_all(
    clerk.addresses(),
    doors.map(door => {
      NewAddress {
        street_id: street.id.value,
        name: street.name,
        door,
        reason,
        since: clerk.now,
        first_day: day,
      }
    }),
  )
}
