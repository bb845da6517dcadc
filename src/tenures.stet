// Works out which names a town has had at the same time.
import sql { Row }
import ./names { Name }

// One of a street's names, and how long it had it.
pub data Tenure is Row {
  id: Int,
  street_id: Int,
  name: Name,
  since: Moment,
  next_id: Int?,      // the first name that a rename, a join or a division gave in its place
  ended_at: Moment?,  // when the street ended
}

// A town's changes take turns, so ids are in order even if the servers' clocks disagree.
fn Tenure.saw_arrive(self, later: Tenure) -> Bool {
  if later.id <= @id { return false }
  if @next_id is some(next) { return later.id < next }
  later.since < (@ended_at else return true)
}

// True if two streets had these names at once.
pub fn Tenure.stood_beside(self, other: Tenure) -> Bool {
  @street_id != other.street_id and (@saw_arrive(other) or other.saw_arrive(self))
}
