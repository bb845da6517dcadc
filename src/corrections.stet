// Corrects the day when a doorway opened.
import error
import json { Json }
import server/db { Tx }
import server/http
import server/verbs { Verbs }
import ./access { Address, Bearer, Clerk }
import ./days { Day }
import ./entrances { Entrance }
import ./register
import ./sequence

pub fn add_routes(edit router: http.Router<Bearer>) {
  router.change("PUT /entrances/:id/first_day", correct_first_day)
}

// The day has to be sent, and is null for since always.
data Correction is Json { first_day: Day?? }

fn correct_first_day(clerk: Clerk, edit tx: Tx, id: Int, wanted: Correction) -> Entrance {
  day = error.check_field("first_day", wanted.first_day, "is needed")
  if day is some(given) and given > days.day_at(clerk.now) {
    fail error.with_field(error.bad_request("can't be after today"), "first_day")
  }

  address = register.first(edit tx, id)
  clerk.check_town(address.town_id)
  corrected = Address { ..address, first_day: day }
  check_history(corrected)
  if day is some(given) { sequence.record_correction(clerk, edit tx, id, given) }
  register.save_first_day(clerk, edit tx, corrected)
  Entrance.at(corrected)
}

// Fails if the address can't have been held on these days.
fn check_history(address: Address) {
  if address.first_day is some(first) and address.last_day is some(last) and last < first {
    fail error.conflict("the doorway's first address had ended by then", "after_last_day")
  }
}
