// Decides which doorways an address, old or new, could mean.
import ./days { Period }
import ./matching { Sought }
import ./plates { Plate }
import ./records { Address }

pub data Asked { street: Sought, plate: Plate, period: Period? = none }

// Each holds entrances' ids.
pub type Verdict =
  | found(Int)      // Just one doorway held the address in the period, or ever if none is given.
  | uncertain(Int)  // None did, and there's one candidate.
  // Several did, or none did and there are several candidates.
  | ambiguous(List<Int>)
  | not_found

fn is_meant(address: Address, asked: Asked) -> Bool {
  claim result == is_exactly(address, asked)

  address.door.plate == asked.plate and asked.street.matches(address.name)
}

// The same, for claims, which would otherwise share any slip in it.
pub spec fn is_exactly(address: Address, asked: Asked) -> Bool {
  address.door.plate.number == asked.plate.number
    and address.door.plate.suffix.rank == asked.plate.suffix.rank
    and matching.is_called(address.name, asked.street)
}

fn is_in_period(address: Address, asked: Asked) -> Bool {
  claim result == was_held(address, asked)

  period = asked.period else return true
  period.overlaps(address.first_day, address.last_day)
}

// The same for claims. An address is held on both its first day and its last.
pub spec fn was_held(address: Address, asked: Asked) -> Bool {
  if asked.period is some(period) {
    (if address.first_day is some(first) { first <= period.last })
      and if address.last_day is some(last) { period.first <= last }
  }
}

// It's the very address that's asked for, at the time that's asked for.
pub spec fn counts(address: Address, asked: Asked) -> Bool {
  is_exactly(address, asked) and was_held(address, asked)
}

pub spec fn names_doorway(verdict: Verdict, id: Int) -> Bool {
  match verdict {
    :found(only) | :uncertain(only) => only == id
    :ambiguous(ids) => ids.has(id)
    :not_found => false
  }
}

// `similar` has every address, past or present, that's like the one asked for. Returns those that
// match it exactly in the period, or else at any time, or else all of them, and what they come to.
// A present address gets no preference over a past one, since the caller's may be of any age.
pub fn resolve(similar: [Address], asked: Asked) -> (Verdict, List<Address>) {
  // An address that two doorways held in the period is ambiguous, and both are candidates.
  claim every a in similar {
    every b in similar {
      (one, other) = (a.door.entrance_id, b.door.entrance_id)
      if counts(a, asked) and counts(b, asked) and one != other {
        result.0 is :ambiguous(ids) and ids.has(one) and ids.has(other)
      }
    }
  }

  // A doorway is the answer if it held the address then and no other did, and never otherwise.
  claim every id: Int {
    (result.0 is :found(answer) and answer == id)
      == (similar.any(a => counts(a, asked) and a.door.entrance_id == id)
        and similar.all(a => not counts(a, asked) or a.door.entrance_id == id))
  }

  claim (result.0 is :not_found) == similar.is_empty()

  // The doorways that it names are those that held the address then, or if none did, those that
  // have ever had it, or if none has, all that have had something like it.
  claim if similar.any(a => counts(a, asked)) {
    result.1 == similar.filter(a => is_exactly(a, asked)).filter(a => was_held(a, asked))
  } else if similar.any(a => is_exactly(a, asked)) {
    result.1 == similar.filter(a => is_exactly(a, asked))
  } else {
    result.1 == similar
  }

  claim every id: Int {
    names_doorway(result.0, id) == result.1.any(a => a.door.entrance_id == id)
  }

  // It's only called ambiguous if there are several, and it lists each once.
  claim if result.0 is :ambiguous(ids) {
    ids.size >= 2 and every i in 0..ids.size {
      every j in 0..i { ids[i] != ids[j] }
    }
  }

  exact = similar.filter(address => is_meant(address, asked))
  held = exact.filter(address => is_in_period(address, asked))
  prove exact == similar.filter(a => is_exactly(a, asked))
  prove held == exact.filter(a => was_held(a, asked))
  prove every a: Address { held.has(a) == (similar.has(a) and counts(a, asked)) }
  prove exact.is_empty() == not similar.any(a => is_exactly(a, asked))

  prove every id: Int {
    held.all(a => a.door.entrance_id == id)
      == similar.all(a => not counts(a, asked) or a.door.entrance_id == id)
  }

  if not held.is_empty() { return (verdict_on(held, is_sure: true), held) }

  matches = if exact.is_empty() { copy similar } else { exact }
  (verdict_on(matches, is_sure: false), matches)
}

// `is_sure` says that the matches are the very address that was asked for, at that time.
fn verdict_on(matches: [Address], is_sure: Bool) -> Verdict {
  claim every id: Int {
    (result is :found(answer) and answer == id)
      == (is_sure
        and matches.any(a => a.door.entrance_id == id)
        and matches.all(a => a.door.entrance_id == id))
  }

  claim every id: Int {
    names_doorway(result, id) == matches.any(a => a.door.entrance_id == id)
  }

  match entrances_of(matches) {
    [] => :not_found
    [id] => if is_sure { :found(id) } else { :uncertain(id) }
    ids => :ambiguous(ids)
  }
}

// Returns the exact matches of each doorway that isn't among `matches`. People go on using old
// numbers, so the caller may mean one of those.
pub fn at_other_times(similar: [Address], asked: Asked, matches: [Address]) -> List<Address> {
  claim every address: Address {
    result.has(address)
      == (similar.has(address)
        and is_exactly(address, asked)
        and matches.all(a => a.door.entrance_id != address.door.entrance_id))
  }

  named = Set.of(entrances_of(matches))
  similar.filter(address => not named.has(address.door.entrance_id) and is_meant(address, asked))
}

// Returns each of their entrances once.
pub fn entrances_of(addresses: [Address]) -> List<Int> {
  claim every id: Int {
    result.has(id) == addresses.any(a => a.door.entrance_id == id)
  }

  claim every i in 0..result.size {
    every j in 0..i { result[i] != result[j] }
  }

  Set.of(addresses.map(address => address.door.entrance_id)).keys()
}
