// Streets, and the names that they have had.
import error
import json { Json }
import sql { Row }
import server/db { Page, Tx }
import server/http { Anyone, Created }
import server/row
import server/verbs { Verbs }
import ./access { Bearer, Clerk }
import ./days { Day }
import ./matching { Sought }
import ./names { Cores, Name, Wording }
import ./numbering { Length }
import ./records { Street, StreetName }
import ./register
import ./sequence { Dated }
import ./spelling
import ./tenures { Tenure }
import ./towns { Paging }

pub fn add_routes(edit router: http.Router<Bearer>) {
  router.query("GET /towns/:id/streets", list_streets)
  router.query("GET /streets/:id", show_street)
  router.query("GET /streets/:id/names", list_names)
  router.change("POST /streets", add_street)
  router.change("PUT /streets/:id/name", rename_street)
  router.change("PUT /streets/:id/length", set_length)
  router.change("POST /streets/:id/end", end_empty_street)
}

pub fn find(edit tx: Tx, id: Int) -> Street { error.found(tx.find<Street>(access.streets(), id)) }

// Returns a street that this clerk may change.
pub fn find_to_change(clerk: Clerk, edit tx: Tx, id: Int) -> Street {
  street = find(edit tx, id)
  clerk.check_town(street.town_id)
  if street.ended_at is not none { fail error.conflict("that street has ended", "street_ended") }
  street
}

// Returns the names, past or present, that have this core in either language.
pub fn names_like(town_id: Int, core: Str) -> sql.Rows<StreetName> {
  access.street_names().where("town_id = {town_id} and (core_eu = {core} or core_es = {core})")
}

// Reads a name as it's meant in this town, given the others that the town has had.
pub fn sought_in(edit tx: Tx, town_id: Int, wording: Str) -> Sought {
  asked = spelling.key(wording)
  if not matching.depends_on_town(asked) { return matching.sought(asked, []) }

  history = tx.all<Tenure>("""
    select listed.id, listed.street_id, listed.name_eu, listed.name_es, listed.since,
      street.ended_at,
      coalesce(lead(listed.id) over (partition by street.id order by listed.id),
        (select min(later.id) from {access.street_names()} later
          where later.street_id = any(street.successor_ids))) as next_id
    from {access.street_names()} listed join {access.streets()} on street.id = listed.street_id
    where street.id in (select street_id from {names_like(town_id, asked.core)})
    """)

  matching.sought(asked, history)
}

pub fn create(clerk: Clerk, edit tx: Tx, name: Name, length_cm: Length, day: Day?) -> Street {
  street = row.required(tx.execute_one<Street>("""
    insert into {clerk.streets()} (name_eu, name_es, length_cm, changed_on)
    values ({name.eu}, {name.es}, {length_cm}, {day}) returning *
    """))

  record_name(clerk, edit tx, street, day)
  street
}

// Frees the street's name. Its entrances have to leave it in the same transaction.
pub fn end(clerk: Clerk, edit tx: Tx, street: Street) {
  tx.must_change("update {clerk.streets()} set ended_at = {clerk.now} where id = {street.id}")
}

pub fn set_successors(clerk: Clerk, edit tx: Tx, street: Street, ids: [Int]) {
  tx.must_change(
    "update {clerk.streets()} set successor_ids = {ids}::int8[] where id = {street.id}"
  )
}

type NewName { street_id: Int, name: Name, cores: Cores, since: Moment, first_day: Day? }
  claim @cores == @name.cores()

NewName is Row

// Adds the street's present name to its history, or fails if another current street has it.
fn record_name(clerk: Clerk, edit tx: Tx, street: Street, day: Day?) {
  cores = street.name.cores()
  for core in [cores.core_eu, cores.core_es] {
    rivals = tx.all<Name>("""
      select name_eu, name_es from {clerk.streets()} where ended_at is null and id <> {street.id}
      and id in (select street_id from {names_like(street.town_id, core)})
      """)

    if rivals.any(rival => rival.clashes_with(street.name)) {
      fail error.conflict("another street in the town has that name", "name_taken")
    }
  }

  listed = NewName {
    street_id: street.id.value,
    name: street.name,
    cores,
    since: clerk.now,
    first_day: day,
  }

  tx.insert(clerk.street_names(), listed)
}

// A search would miss a name whose saved cores aren't the ones that this build works out, and could
// then take an ambiguous address for a sure one. So the server checks them all before it serves.
pub fn check_saved_cores() {
  db.each_batch<StreetName>("select * from {access.street_names()}", batch => {
    if batch.first_where(listed => listed.cores != listed.name.cores()) is some(stale) {
      fail error.other("street_name {stale.id} has cores from another build, so migrate them")
    }
  })
}

data StreetFilter is http.Query { name: Wording? = none }

// Lists a town's current streets, or those that have ever had a name, even if they've ended.
fn list_streets(
  _: Anyone,
  edit tx: Tx,
  id: Int,
  filter: StreetFilter,
  paging: Paging,
) -> Page<Street> {
  _ = towns.find(edit tx, id)
  var rows = access.streets().where("town_id = {id}")
  if filter.name is some(wording) {
    asked = sought_in(edit tx, id, wording)
    ids = tx.all<StreetName>("select * from {names_like(id, asked.key.core)}")
      .filter(listed => asked.matches(listed.name))
      .map(listed => listed.street_id)

    rows = rows.where("id = any({ids})")
  } else {
    rows = rows.where("ended_at is null")
  }

  tx.page<Street>(rows, "id", paging.page())
}

fn show_street(_: Anyone, edit tx: Tx, id: Int) -> Street { find(edit tx, id) }

data PastName is Row { id: Int, name: Name, since: Moment, first_day: Day? }
PastName is Json { writes_null = true }

fn list_names(_: Anyone, edit tx: Tx, id: Int, paging: Paging) -> Page<PastName> {
  _ = find(edit tx, id)
  tx.page<PastName>(access.street_names().where("street_id = {id}"), "id", paging.page())
}

data NewStreet is Json { name: Name, length_cm: Length, effective: Day? = none }

fn add_street(clerk: Clerk, edit tx: Tx, new: NewStreet) -> Created<Street> {
  // A street that's given no day may be older than the register, so it isn't dated today.
  sequence.check_not_future(clerk, new.effective, "effective")
  Created(create(clerk, edit tx, new.name, new.length_cm, new.effective))
}

data Renaming is Json { name: Name, effective: Day? = none }

fn rename_street(clerk: Clerk, edit tx: Tx, id: Int, new: Renaming) -> Street {
  claim before record_name(_, _, _, _) { not register.has_checked_corrected_days() }

  day = sequence.day_of(clerk, new.effective)
  street = find_to_change(clerk, edit tx, id)
  change = sequence.propose(clerk, edit tx, street.id.value, day)
  if new.name == street.name { return street }

  change.record(clerk, edit tx)
  renamed = Street { ..street, name: new.name }
  tx.save(clerk.streets(), street, renamed)
  record_name(clerk, edit tx, renamed, day)
  register.give_addresses(
    clerk,
    edit tx,
    renamed,
    register.doors_on(edit tx, street),
    :renamed,
    day,
  )
  renamed
}

data NewLength is Json { length_cm: Length }

fn set_length(clerk: Clerk, edit tx: Tx, id: Int, new: NewLength) -> Street {
  street = find_to_change(clerk, edit tx, id)
  if register.doors_on(edit tx, street).any(door => door.spot.distance_cm > new.length_cm) {
    fail error.conflict("an entrance would be past the street's end", "past_the_end")
  }

  resized = Street { ..street, length_cm: new.length_cm }
  tx.save(clerk.streets(), street, resized)
  resized
}

fn end_empty_street(
  clerk: Clerk,
  edit tx: Tx,
  id: Int,
  body: http.Body,
  dated: http.Later<Dated>,
) -> Street {
  day = sequence.day_in(clerk, body, dated)
  street = find_to_change(clerk, edit tx, id)
  sequence.record(clerk, edit tx, street.id.value, day)
  if not register.doors_on(edit tx, street).is_empty() {
    fail error.conflict("that street still has entrances", "has_entrances")
  }

  end(clerk, edit tx, street)
  find(edit tx, id)
}
