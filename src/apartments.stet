// The apartments behind an entrance. They take their address from it, so they follow its changes.
import error
import json { Json }
import unicode
import server/db { Page, Tx }
import server/http { Anyone, Created }
import server/row
import server/row_ids { Id }
import server/verbs { Verbs }
import ./access { Apartments, Bearer, Clerk }
import ./entrances { Entrance }
import ./records { ApartmentRow }
import ./towns { Paging }

pub fn add_routes(edit router: http.Router<Bearer>) {
  router.query("GET /entrances/:id/apartments", list_apartments)
  router.query("GET /apartments/:id", show_apartment)
  router.change("POST /entrances/:id/apartments", add_apartment)
  router.change("PUT /apartments/:id", relabel_apartment)
  router.change("POST /apartments/:id/close", close_apartment)
}

data Apartment is Json {
  id: Id<Apartments>,
  staircase: Text,
  floor: Text,
  door: Text,
  closed_at: Moment?,
  is_current: Bool,  // Neither it nor its entrance is closed.
  entrance: Entrance,
}

fn Apartment.behind(entrance: Entrance, stored: ApartmentRow) -> Apartment {
  Apartment {
    id: stored.id,
    staircase: stored.staircase,
    floor: stored.floor,
    door: stored.door,
    closed_at: stored.closed_at,
    is_current: stored.closed_at is none and entrance.is_current,
    entrance,
  }
}

fn find(edit tx: Tx, id: Int) -> Apartment {
  stored = error.found(tx.find<ApartmentRow>(access.apartments(), id))
  Apartment.behind(entrances.find(edit tx, stored.entrance_id), stored)
}

fn find_to_change(clerk: Clerk, edit tx: Tx, id: Int) -> Apartment {
  apartment = find(edit tx, id)
  clerk.check_town(apartment.entrance.town_id)
  if apartment.closed_at is not none {
    fail error.conflict("that apartment is closed", "apartment_closed")
  }

  apartment
}

fn list_apartments(_: Anyone, edit tx: Tx, id: Int, paging: Paging) -> Page<Apartment> {
  entrance = entrances.find(edit tx, id)
  rows = access.apartments().where("entrance_id = {id} and closed_at is null")
  page = tx.page<ApartmentRow>(rows, "id", paging.page())
  Page { items: page.items.map(stored => Apartment.behind(entrance, stored)), next: page.next }
}

fn show_apartment(_: Anyone, edit tx: Tx, id: Int) -> Apartment { find(edit tx, id) }

type Mark = Text where it.char_count() <= 40, "must have at most 40 characters"
type Floor = Mark where not unicode.trim(it).is_empty(), "can't be blank"

data Label is Json { staircase: Mark = "", floor: Floor, door: Mark = "" }

// Returns what labels are compared by, or fails if another open apartment there has this one.
fn free_key(
  clerk: Clerk,
  edit tx: Tx,
  entrance_id: Int,
  label: Label,
  own_id: Int? = none,
) -> Text {
  key = json.encode([label.staircase, label.floor, label.door].map(mark => unicode.name_key(mark)))
  holder = tx.one<Int>("""
    select id from {clerk.apartments()}
    where entrance_id = {entrance_id} and label_key = {key} and closed_at is null
    """)

  if holder is not none and holder != own_id {
    fail error.conflict("another apartment there has that label", "label_taken")
  }

  key
}

fn add_apartment(clerk: Clerk, edit tx: Tx, id: Int, label: Label) -> Created<Apartment> {
  entrance = Entrance.at(entrances.find_open(clerk, edit tx, id))
  key = free_key(clerk, edit tx, id, label)
  stored = row.required(tx.execute_one<ApartmentRow>("""
    insert into {clerk.apartments()} (entrance_id, staircase, floor, door, label_key)
    values ({id}, {label.staircase}, {label.floor}, {label.door}, {key}) returning *
    """))

  Created(Apartment.behind(entrance, stored))
}

fn relabel_apartment(clerk: Clerk, edit tx: Tx, id: Int, label: Label) -> Apartment {
  apartment = find_to_change(clerk, edit tx, id)
  key = free_key(clerk, edit tx, apartment.entrance.id.value, label, own_id: id)
  tx.must_change("""
    update {clerk.apartments()}
    set staircase = {label.staircase}, floor = {label.floor}, door = {label.door}, label_key = {key}
    where id = {id}
    """)

  find(edit tx, id)
}

fn close_apartment(clerk: Clerk, edit tx: Tx, id: Int) -> Apartment {
  _ = find_to_change(clerk, edit tx, id)
  tx.must_change("update {clerk.apartments()} set closed_at = {clerk.now} where id = {id}")
  find(edit tx, id)
}
