// Decides which doorways an address, old or new, could mean.
import ./access { Address }
import ./names { Sought }
import ./plates { Plate }

pub data Asked { street: Sought, plate: Plate }

// Each holds entrances' ids.
pub type Verdict =
  | found(Int)      // Just one doorway has ever had the address.
  | uncertain(Int)  // None has, and one has had something like it.
  // Several have had it, or none has and several have had something like it.
  | ambiguous(List<Int>)
  | not_found

fn is_meant(address: Address, asked: Asked) -> Bool {
  claim result == is_exactly(address, asked)

  address.door.plate == asked.plate and address.name.answers_to(asked.street)
}

// The same, for claims, which would otherwise share any slip in it.
pub spec fn is_exactly(address: Address, asked: Asked) -> Bool {
  address.door.plate.number == asked.plate.number
    and address.door.plate.suffix.rank == asked.plate.suffix.rank
    and names.is_called(address.name, asked.street)
}

pub spec fn names_doorway(verdict: Verdict, id: Int) -> Bool {
  match verdict {
    :found(only) | :uncertain(only) => only == id
    :ambiguous(ids) => ids.has(id)
    :not_found => false
  }
}

// `similar` has every address, past or present, that's like the one asked for. Returns those that
// match it exactly, or else all of them, and what they come to. A present address gets no
// preference over a past one, since the caller's may be of any age.
pub fn resolve(similar: [Address], asked: Asked) -> (Verdict, List<Address>) {
  // An address that two doorways have had is ambiguous, and both are candidates.
  claim every a in similar {
    every b in similar {
      (one, other) = (a.door.entrance_id, b.door.entrance_id)
      if is_exactly(a, asked) and is_exactly(b, asked) and one != other {
        result.0 is :ambiguous(ids) and ids.has(one) and ids.has(other)
      }
    }
  }

  // A doorway is the answer if it has had the address and no other has, and never otherwise.
  claim every id: Int {
    (result.0 is :found(answer) and answer == id)
      == (similar.any(a => is_exactly(a, asked) and a.door.entrance_id == id)
        and similar.all(a => not is_exactly(a, asked) or a.door.entrance_id == id))
  }

  claim (result.0 is :not_found) == similar.is_empty()

  // The doorways that it names are those that have had the address, or if none has, all that have
  // had something like it.
  claim if similar.any(a => is_exactly(a, asked)) {
    result.1 == similar.filter(a => is_exactly(a, asked))
  } else {
    result.1 == similar
  }

  claim every id: Int {
    names_doorway(result.0, id) == result.1.any(a => a.door.entrance_id == id)
  }

  // It's only called ambiguous if there are several, and it lists each once.
  claim if result.0 is :ambiguous(ids) {
    ids.size >= 2 and every i in 0..ids.size {
      every j in 0..i { ids[i] != ids[j] }
    }
  }

  exact = similar.filter(address => is_meant(address, asked))
  matches = if exact.is_empty() { copy similar } else { exact }
  verdict: Verdict = match entrances_of(matches) {
    [] => :not_found
    [id] => if exact.is_empty() { :uncertain(id) } else { :found(id) }
    ids => :ambiguous(ids)
  }

  (verdict, matches)
}

// Returns each of their entrances once.
fn entrances_of(addresses: [Address]) -> List<Int> {
  claim every id: Int {
    result.has(id) == addresses.any(a => a.door.entrance_id == id)
  }

  claim every i in 0..result.size {
    every j in 0..i { result[i] != result[j] }
  }

  Set.of(addresses.map(address => address.door.entrance_id)).keys()
}
