// Finds the present doorway for an address of any age, in either language.
import json { Json }
import server/db { Tx }
import server/http { Anyone }
import server/verbs { Verbs }
import ./access { Address }
import ./entrances { Entrance }
import ./lookup { Asked }
import ./names { Wording }
import ./plates { Number, Plate, Suffix }
import ./register
import ./streets
import ./towns

pub fn add_routes(edit router: http.Router<Text>) { router.query("GET /towns/:id/search", search) }

data Question is http.Query { street: Wording, number: Number, suffix: Suffix = Suffix {} }

type Status = found | uncertain | ambiguous | not_found

// A doorway as it is now, and those of its addresses that made it a candidate, with their dates.
data Candidate { entrance: Entrance, matched: List<Entrance> }

// A doubtful answer has no `entrance`, so a caller can't take it for a sure one by mistake.
data Answer is Json { status: Status, entrance: Entrance? = none, candidates: List<Candidate> = [] }

fn search(_: Anyone, edit tx: Tx, id: Int, question: Question) -> Answer {
  _ = towns.find(edit tx, id)
  asked = Asked {
    street: names.key(question.street),
    plate: Plate { number: question.number, suffix: question.suffix },
  }

  // The number with any suffix and at any time, on each street that has had a name like this one.
  similar = tx.all<Address>("""
    select * from {access.addresses()} where number = {question.number}
    and street_id in (select street_id from {streets.names_like(id, asked.street.core)}) order by id
    """)

  (verdict, matches) = lookup.resolve(similar, asked)
  match verdict {
    :found(only) => Answer { status: :found, entrance: entrances.find(edit tx, only) }
    :uncertain(only) => Answer {
      status: :uncertain,
      candidates: describe(edit tx, [only], matches),
    }
    :ambiguous(ids) => Answer { status: :ambiguous, candidates: describe(edit tx, ids, matches) }
    :not_found => Answer { status: :not_found }
  }
}

fn describe(edit tx: Tx, ids: [Int], matches: [Address]) -> List<Candidate> {
  by_entrance = matches.group_by(address => address.door.entrance_id)
  register.latest_of_each(edit tx, ids).map(present => {
    matched = by_entrance.get(present.door.entrance_id) else panic("each candidate has a match")
    Candidate { entrance: Entrance.at(present), matched: matched.map(Entrance.at) }
  })
}
