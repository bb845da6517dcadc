// The changes that number a whole street afresh.
import error
import json { Json }
import server/db { Tx }
import server/http { Created }
import server/verbs { Verbs }
import ./access { Bearer, Clerk }
import ./days { Day }
import ./layouts { Layout }
import ./names { Name }
import ./numbering { Door, Length }
import ./records { Street }
import ./register
import ./reversals
import ./sequence
import ./streets

pub fn add_routes(edit router: http.Router<Bearer>) {
  router.change("POST /streets/:id/renumber", renumber)
  router.change("POST /streets/join", join)
  router.change("POST /streets/:id/divide", divide)
}

fn layout_of(street: Street, doors: [Door], from_far_end: Bool = false) -> Layout {
  layout = Layout { length_cm: street.length_cm, sites: doors.map(door => door.site()) }
  if from_far_end { layout.reversed() } else { layout }
}

data Renumbering is Json { reversed: Bool = false, effective: Day? = none }

fn renumber(clerk: Clerk, edit tx: Tx, id: Int, wanted: Renumbering) -> Street {
  // A reversal is recorded just when there is one, for its street and on its day.
  claim if succeeds { wanted.reversed == (reversals.record returned _) }
  claim before reversals.record(_, _, street_id, on) { sequence.is_recorded(street_id, on) }

  day = sequence.day_of(clerk, wanted.effective)
  street = streets.find_to_change(clerk, edit tx, id)
  sequence.record(clerk, edit tx, street.id.value, day)
  doors = register.doors_on(edit tx, street)
  before = Set.of(doors)
  after = numbering.renumber(layout_of(street, doors, wanted.reversed).sites)
  changed = after.filter(door => not before.has(door))
  register.give_addresses(clerk, edit tx, street, changed, :renumbered, day)
  if wanted.reversed { reversals.record(clerk, edit tx, street.id.value, day) }

  street
}

// `reversed` is for a street that the new one enters at its far end.
data Part { id: Int, reversed: Bool = false }

type Parts = List<Part>
  where 2 <= it.size <= 100 and Set.of(it.map(part => part.id)).size == it.size,
    "must be 2 to 100 different streets"

data Joining is Json { name: Name, streets: Parts, effective: Day? = none }

fn join(clerk: Clerk, edit tx: Tx, wanted: Joining) -> Created<Street> {
  claim before streets.record_name(_, _, _, _) { not register.has_checked_corrected_days() }

  day = sequence.day_of(clerk, wanted.effective)
  var parts = List<Street>(), whole: Layout? = none
  for part in wanted.streets {
    street = streets.find_to_change(clerk, edit tx, part.id)
    sequence.record(clerk, edit tx, street.id.value, day)
    next = layout_of(street, register.doors_on(edit tx, street), part.reversed)
    whole = if whole is some(so_far) { extended(so_far, next) } else { next }
    streets.end(clerk, edit tx, street)
    parts.push(street)
  }

  layout = whole else panic("there are parts")
  joined = streets.create(clerk, edit tx, wanted.name, layout.length_cm, day)
  register.give_addresses(clerk, edit tx, joined, numbering.renumber(layout.sites), :joined, day)
  for street in parts {
    streets.set_successors(clerk, edit tx, street, [joined.id.value])
  }

  Created(joined)
}

fn extended(so_far: Layout, next: Layout) -> Layout {
  register.check_room(so_far.sites.size + next.sites.size)
  so_far.followed_by(next) else fail error.conflict("a street can't be over 1,000 km", "too_long")
}

data Division is Json { at_cm: Length, first: Name, second: Name, effective: Day? = none }
data Halves is Json { first: Street, second: Street }

fn divide(clerk: Clerk, edit tx: Tx, id: Int, wanted: Division) -> Created<Halves> {
  claim before streets.record_name(_, _, _, _) { not register.has_checked_corrected_days() }

  day = sequence.day_of(clerk, wanted.effective)
  street = streets.find_to_change(clerk, edit tx, id)
  sequence.record(clerk, edit tx, street.id.value, day)
  (near, far) = layout_of(street, register.doors_on(edit tx, street)).divided(wanted.at_cm)
    else fail error.conflict("the cut has to be before the street's end", "past_the_end")

  streets.end(clerk, edit tx, street)
  first = streets.create(clerk, edit tx, wanted.first, near.length_cm, day)
  second = streets.create(clerk, edit tx, wanted.second, far.length_cm, day)
  register.give_addresses(clerk, edit tx, first, numbering.renumber(near.sites), :divided, day)
  register.give_addresses(clerk, edit tx, second, numbering.renumber(far.sites), :divided, day)
  streets.set_successors(clerk, edit tx, street, [first.id.value, second.id.value])
  Created(Halves { first, second })
}
