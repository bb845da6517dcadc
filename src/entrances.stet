// An entrance as callers see it, and the routes that read entrances. entrance_changes.stet has
// those that change one.
import error
import json { Json }
import server/db { Page, Tx }
import server/http { Anyone }
import server/row_ids { Id }
import server/verbs { Verbs }
import ./access { Bearer, Clerk, Entrances }
import ./days { Day }
import ./names { Name }
import ./numbering { Side }
import ./records { Address, Reason }
import ./register
import ./streets
import ./towns { Paging }

pub fn add_routes(edit router: http.Router<Bearer>) {
  router.query("GET /streets/:id/entrances", list_entrances)
  router.query("GET /entrances/:id", show_entrance)
  router.query("GET /entrances/:id/addresses", list_addresses)
}

// A doorway with one of its addresses, as callers see it.
pub data Entrance is Json {
  id: Id<Entrances>,
  town_id: Int,
  street_id: Int,
  street_name: Name,
  number: Int,
  suffix: Text,
  side: Side,
  distance_cm: Int,
  reason: Reason,
  since: Moment,
  until: Moment?,
  first_day: Day??,  // A missing day is sent as null, and not left out as `until` is.
  last_day: Day??,
  is_current: Bool,
}

pub fn Entrance.at(address: Address) -> Entrance {
  door = address.door
  Entrance {
    id: Id(door.entrance_id),
    town_id: address.town_id,
    street_id: address.street_id,
    street_name: address.name,
    number: door.plate.number,
    suffix: "{door.plate.suffix}",
    side: door.spot.side,
    distance_cm: door.spot.distance_cm,
    reason: address.reason,
    since: address.since,
    until: address.until,
    first_day: some(address.first_day),
    last_day: some(address.last_day),
    is_current: address.is_current(),
  }
}

fn as_entrances(page: Page<Address>) -> Page<Entrance> {
  Page { items: page.items.map(Entrance.at), next: page.next }
}

pub fn find(edit tx: Tx, id: Int) -> Entrance { Entrance.at(register.latest(edit tx, id)) }

// Returns the present address of an open entrance that this clerk may change.
pub fn find_open(clerk: Clerk, edit tx: Tx, id: Int) -> Address {
  address = register.latest(edit tx, id)
  clerk.check_town(address.town_id)
  if not address.is_current() {
    fail error.conflict("that entrance is closed", "entrance_closed")
  }

  address
}

// Returns the last address of a closed entrance that this clerk may reopen.
pub fn find_closed(clerk: Clerk, edit tx: Tx, id: Int) -> Address {
  address = register.latest(edit tx, id)
  clerk.check_town(address.town_id)
  if address.is_current() {
    fail error.conflict("that entrance is open", "entrance_open")
  }

  address
}

data AsOf { on: Day? = none }
AsOf is http.Query { null_is_none = false }

fn list_entrances(_: Anyone, edit tx: Tx, id: Int, as_of: AsOf, paging: Paging) -> Page<Entrance> {
  street = streets.find(edit tx, id)
  rows = if as_of.on is some(day) {
    register.standing_on(street, day)
  } else {
    register.current_on(street)
  }

  as_entrances(register.page_along_street(edit tx, rows, paging.page()))
}

fn show_entrance(_: Anyone, edit tx: Tx, id: Int) -> Entrance { find(edit tx, id) }

fn list_addresses(_: Anyone, edit tx: Tx, id: Int, paging: Paging) -> Page<Entrance> {
  _ = register.latest(edit tx, id)
  as_entrances(
    tx.page<Address>(access.addresses().where("entrance_id = {id}"), "id", paging.page())
  )
}
