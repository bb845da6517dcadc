// The register's rows, as the code reads them. schema.sql has their tables.
import json { Json }
import sql { Row }
import server/row_ids { Id }
import ./access { Apartments, Streets, Towns }
import ./days { Day }
import ./names { Cores, Name }
import ./numbering { Door, Length }

pub data TownRow is Json, Row { id: Id<Towns>, name: Name }

pub data Street is Json, Row {
  id: Id<Streets>,
  town_id: Int,
  name: Name,
  length_cm: Length,
  ended_at: Moment?,
  successor_ids: List<Int>,  // the streets that it was joined or divided into
}

// A name that a street has or had.
pub data StreetName is Row {
  id: Int,
  town_id: Int,
  street_id: Int,
  name: Name,
  cores: Cores,
  since: Moment,
  first_day: Day?,
}

// What gave a doorway an address.
pub type Reason = added | renamed | renumbered | joined | divided | moved | reopened
pub Reason is Json
pub Reason is Row

// An address that a doorway has or had. `since` and `until` say when the changes that gave and
// ended it were saved, and the days say when they took effect. It's held on both of those days.
pub data Address is Row {
  id: Int,
  town_id: Int,
  street_id: Int,
  name: Name,
  door: Door,
  reason: Reason,
  since: Moment,
  until: Moment?,
  first_day: Day?,  // none if it's been held since always
  last_day: Day?,   // none if it's still held
}

// An entrance is open while its latest address is current, and closed once that has ended.
pub fn Address.is_current(self) -> Bool { @until is none }

pub data ApartmentRow is Row {
  id: Id<Apartments>,
  entrance_id: Int,
  staircase: Text,
  floor: Text,
  door: Text,
  closed_at: Moment?,
}
