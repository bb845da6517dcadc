// An address register for the towns of a Basque region. Any number of copies can share the
// database. schema.sql has the tables, and access.stet says who may do what. NOTES.md lists the
// rules that must always hold, and README.md says what checks each of them.

import cores
import keys
import settings
import system
import server/config
import server/db { Db }
import server/http
import server/owned
import ./access { Bearer, Role }
import ./apartments
import ./corrections
import ./database
import ./entrance_changes
import ./entrances
import ./register
import ./reshaping
import ./search
import ./sequence
import ./streets
import ./towns

// Whatever routes are added, the office reaches only towns and clerks.
claim never uses owned.Whole.for_staff except [access.towns_for_office, access.clerks_for_office]

// An address only ends when it's replaced, or when its entrance is closed.
claim never uses access.Clerk.addresses except [
  register.give_addresses,
  register.end_addresses,
  register.save_first_day,
]

claim never uses register.end_addresses except [
  register.give_addresses,
  entrance_changes.close_entrance,
]

// A clerk only gives addresses on a street of their own town, or on one that they have just made.
claim before register.give_addresses(clerk, _, street, _, _, _) {
  clerk.serves(street.town_id) or any streets.create returned made { made.id == street.id }
}

claim before streets.end(clerk, _, street) { clerk.serves(street.town_id) }

// An address is only given in sequence on its street, or on the day when that's made. It only has
// no day if it's a new doorway's, on a street with no dated change.
claim before register.give_addresses(_, _, street, _, reason, day) {
  if day is some(dated) {
    sequence.is_recorded(street.id.value, dated)
      or any streets.create(_, _, _, _, on) returned made { made.id == street.id and on == day }
  } else {
    reason == :added and any sequence.last_change(_, _, id) returned last {
      id == street.id.value and last is none
    }
  }
}

claim before streets.end(_, _, street) {
  any sequence.record(_, _, id, _) returned _ { id == street.id.value }
}

// A first day is only corrected in the clerk's own town, and never to one that can't have been.
claim never uses register.save_first_day except [corrections.correct_first_day]

claim before register.save_first_day(clerk, _, address) {
  clerk.serves(address.town_id) and corrections.is_possible(address)
}

fn add_routes(edit router: http.Router<Bearer>) {
  towns.add_routes(edit router)
  streets.add_routes(edit router)
  entrances.add_routes(edit router)
  entrance_changes.add_routes(edit router)
  corrections.add_routes(edit router)
  apartments.add_routes(edit router)
  reshaping.add_routes(edit router)
  search.add_routes(edit router)
  router.health("/healthz", () => true)
}

// HOSTS lists the names that the server answers to, and DATABASE_URL names the database.
fn main() {
  system.private_file_modes()  // so that this machine's other users can't read what it saves
  host = settings.host("HOST") else "127.0.0.1"
  port = settings.port("PORT") else 8080
  office_token = Keys.get("ADMIN_TOKEN") else fail config.invalid("ADMIN_TOKEN", "it isn't set")
  if not keys.has_min_size(office_token, 16) {
    fail config.invalid("ADMIN_TOKEN", "it's under 16 bytes, so it could be guessed")
  }

  http_config = http.Config { max_body: 65_536, staff_role: Int(Role.office) }

  // Check the settings first, since a migration can't be undone.
  http_config.validate(host)

  // Each change to the register first locks its town (see access.Clerk), in all copies of the
  // server, so it doesn't need a stricter level.
  var opened = db.open_from_settings(db.all_read_committed())
  opened.migrate<database.Migrations>()
  with db.Pool = db.new_pool(), Db = opened { streets.check_saved_cores() }

  // Up to four cores serve requests. They share what's created above, and the database's
  // connections. Each has its own copy of anything that's created inside this call
  // (`stet doc SERVICE.cores`).
  cores.each(config.core_count(port), _ => {
    with Db = opened {
      http.serve(
        host,
        port,
        http_config,
        request => access.sign_in(request, office_token),
        http.json_errors,
        add_routes,
      )
    }
  })
}
