// Finds the present doorway for an address of any age, in either language.
import json { Json }
import server/db { Tx }
import server/http { Anyone }
import server/verbs { Verbs }
import ./access { Bearer }
import ./days { Period }
import ./entrances { Entrance }
import ./lookup { Asked, Verdict }
import ./names { Cores, Wording }
import ./plates { Number, Plate, Suffix }
import ./records { Address, StreetName }
import ./register
import ./spelling
import ./streets
import ./towns

pub fn add_routes(edit router: http.Router<Bearer>) {
  router.query("GET /towns/:id/search", search)
}

data Question { street: Wording, number: Number, suffix: Suffix = Suffix {}, on: Period? = none }
Question is http.Query { null_is_none = false }

type Status = found | uncertain | ambiguous | not_found

// A doorway as it is now, and those of its addresses that made it a candidate, with their dates.
data Candidate { entrance: Entrance, matched: List<Entrance> }

// A doubtful answer has no `entrance`, so a caller can't take it for a sure one by mistake.
data Answer is Json {
  status: Status,
  entrance: Entrance? = none,
  candidates: List<Candidate> = [],
  at_other_times: List<Candidate>? = none,  // only if a period was asked for
}

fn search(_: Anyone, edit tx: Tx, id: Int, question: Question) -> Answer {
  // It reads what was asked for, and the reply is the verdict on all that it has read.
  claim before read_similar(_, town_id, wanted) {
    town_id == id
      and (any streets.sought_in(_, in_town, wording) returned street {
        in_town == id and wording == question.street and identical(wanted.street, street)
      })
      and identical(wanted.street.key, spelling.key(question.street))
      and wanted.plate.number == question.number
      and wanted.plate.suffix == question.suffix
      and wanted.period == question.on
  }

  claim if succeeds {
    any read_similar(_, _, wanted) returned rows { reports(result, lookup.resolve(rows, wanted).0) }
  }

  // With a period, it also lists each other doorway that has had the address.
  claim if succeeds {
    if question.on is none {
      result.at_other_times is none
    } else {
      any read_similar(_, _, wanted) returned rows {
        others = lookup.at_other_times(rows, wanted, lookup.resolve(rows, wanted).1)
        result.at_other_times is some(listed) and lists(listed, lookup.entrances_of(others))
      }
    }
  }

  _ = towns.find(edit tx, id)
  asked = Asked {
    street: streets.sought_in(edit tx, id, question.street),
    plate: Plate { number: question.number, suffix: question.suffix },
    period: question.on,
  }

  similar = read_similar(edit tx, id, asked)
  (verdict, matches) = lookup.resolve(similar, asked)
  var answer = match verdict {
    :found(only) => Answer { status: :found, entrance: entrances.find(edit tx, only) }
    :uncertain(only) => Answer {
      status: :uncertain,
      candidates: describe(edit tx, [only], matches),
    }
    :ambiguous(ids) => Answer { status: :ambiguous, candidates: describe(edit tx, ids, matches) }
    :not_found => Answer { status: :not_found }
  }

  if asked.period is not none {
    others = lookup.at_other_times(similar, asked, matches)
    answer.at_other_times = describe(edit tx, lookup.entrances_of(others), others)
  }

  answer
}

// Only a sure answer has an `entrance`, and a doubtful one has each candidate that was read.
spec fn reports(answer: Answer, verdict: Verdict) -> Bool {
  match verdict {
    :found(only) => answer.status == :found
      and any entrances.find(_, id) returned found { id == only and answer.entrance == some(found) }
    :uncertain(only) => answer.status == :uncertain and offers(answer, [only])
    :ambiguous(ids) => answer.status == :ambiguous and offers(answer, ids)
    :not_found => answer.status == :not_found and answer.entrance is none
  }
}

spec fn offers(answer: Answer, ids: [Int]) -> Bool {
  answer.entrance is none and lists(answer.candidates, ids)
}

spec fn lists(candidates: [Candidate], ids: [Int]) -> Bool {
  any register.latest_of_each(_, wanted) returned rows {
    wanted == ids
      and candidates.size == rows.size
      and every i in 0..rows.size { candidates[i].entrance == Entrance.at(rows[i]) }
  }
}

fn describe(edit tx: Tx, ids: [Int], matches: [Address]) -> List<Candidate> {
  by_entrance = matches.group_by(address => address.door.entrance_id)
  register.latest_of_each(edit tx, ids).map(present => {
    matched = by_entrance.get(present.door.entrance_id) else panic("each candidate has a match")
    Candidate { entrance: Entrance.at(present), matched: matched.map(Entrance.at) }
  })
}

// The number with any suffix and at any time, on each street that has had a name like this one.
fn read_similar(edit tx: Tx, town_id: Int, asked: Asked) -> List<Address> {
  tx.all<Address>("""
    select * from {access.addresses()} where number = {asked.plate.number}
    and street_id in (select street_id from {streets.names_like(town_id, asked.street.key.core)})
    order by id
    """)
}

// That query's condition. A proof can't read SQL, so only tests show that the two agree.
spec fn is_selected(address: Address, listed: [StreetName], town_id: Int, asked: Asked) -> Bool {
  address.door.plate.number == asked.plate.number and any row in listed {
    row.street_id == address.street_id
      and row.town_id == town_id
      and (row.cores.core_eu == asked.street.key.core or row.cores.core_es == asked.street.key.core)
  }
}

// The database sees to it that a saved address's name is listed, and streets.check_saved_cores that
// it's listed with the right cores.
spec fn is_listed(address: Address, cores: Cores, listed: [StreetName]) -> Bool {
  any row in listed {
    row.street_id == address.street_id and row.town_id == address.town_id and row.cores == cores
  }
}

// A search of a town reads each of its saved addresses that could be meant. So what lookup.resolve
// claims of the rows that were read is true of the whole town.
pub proof fn every_match_is_read(address: Address, listed: [StreetName], asked: Asked) {
  require address.name.cores() returns _, is_listed(address, address.name.cores(), listed)
  claim if lookup.is_exactly(address, asked) {
    is_selected(address, listed, address.town_id, asked)
  }
}

// Whoever copies a saved address from an old letter, in either language, is led to its doorway, and
// is never just sent to another. If they give a period in which it wasn't held, the doorway may be
// among those of other times. `similar` is what their search reads.
pub proof fn old_address_leads_to_its_doorway(
  address: Address,
  listed: [StreetName],
  asked: Asked,
  similar: [Address],
) {
  require address.name.cores() returns _, is_listed(address, address.name.cores(), listed)
  require asked.plate == address.door.plate
  require identical(asked.street.key, spelling.key(address.name.eu))
    or identical(asked.street.key, spelling.key(address.name.es))

  require if is_selected(address, listed, address.town_id, asked) { similar.has(address) }
  claim if lookup.resolve(similar, asked) returns (verdict, matches) {
    lookup.names_doorway(verdict, address.door.entrance_id)
      or (not lookup.was_held(address, asked)
        and lookup.at_other_times(similar, asked, matches).has(address))
  }

  // A verdict names the doorway of each exact match that was read.
  prove lookup.is_exactly(address, asked)

  // This is the step from the saved rows to those that were read.
  every_match_is_read(address, listed, asked)
}
