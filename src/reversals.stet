// A reversed renumbering measures a street from its other end. A doorway that's added afterwards
// only has a side and a distance from that end, so it can't be dated back past the reversal.
import server/db { Tx }
import server/row
import ./access { Clerk }
import ./days { Day }

pub fn record(clerk: Clerk, edit tx: Tx, street_id: Int, day: Day) {
  tx.must_change("update {clerk.streets()} set reversed_on = {day} where id = {street_id}")
}

// Returns the day of the latest reversal that its street had had when the entrance was added.
pub fn at_entry(clerk: Clerk, edit tx: Tx, entrance_id: Int) -> Day? {
  row.required(tx.one<Day?>("select reversed_on from {clerk.entrances()} where id = {entrance_id}"))
}
