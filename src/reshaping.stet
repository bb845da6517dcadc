// The changes that number a whole street afresh.
import json { Json }
import server/db { Tx }
import server/http
import server/verbs { Verbs }
import ./access { Clerk, Street }
import ./layouts { Layout }
import ./numbering { Door }
import ./register
import ./streets

pub fn add_routes(edit router: http.Router<Text>) {
  router.change("POST /streets/:id/renumber", renumber)
}

fn layout_of(street: Street, doors: [Door], from_far_end: Bool = false) -> Layout {
  layout = Layout { length_cm: street.length_cm, sites: doors.map(door => door.site()) }
  if from_far_end { layout.reversed() } else { layout }
}

data Renumbering is Json { reversed: Bool = false }

fn renumber(clerk: Clerk, edit tx: Tx, id: Int, wanted: Renumbering) -> Street {
  street = streets.find_to_change(clerk, edit tx, id)
  doors = register.doors_on(edit tx, street)
  before = Set.of(doors)
  after = numbering.renumber(layout_of(street, doors, wanted.reversed).sites)
  changed = after.filter(door => not before.has(door))
  register.give_addresses(clerk, edit tx, street, changed, :renumbered)
  street
}
