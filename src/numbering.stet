// Where doors are along a street, and which numbers they get.
import json { Json }
import sql { Row }
import ./plates { Number, Plate, Rank, Suffix }

// Lengths are in centimeters, and this is 1,000 km.
const max_length = 100_000_000

pub type Length = Int where 1 <= it <= max_length
pub type Distance = Int where 0 <= it <= max_length

// As seen walking from the street's start.
pub table Side | first_number: Number {
  left         | 1
  right        | 2
}

pub Side is Json
pub Side is Row

pub fn side_of(number: Number) -> Side {
  claim (result == :right) == (number / 2 * 2 == number)

  if number % 2 == 1 { :left } else { :right }
}

pub data Spot is Row { side: Side, distance_cm: Distance }

pub data Door is Row { entrance_id: Int, spot: Spot, plate: Plate }
  where side_of(plate.number) == spot.side

// No two doors share a number and suffix, and the numbers never go down along a side.
pub spec fn is_well_numbered(doors: [Door]) -> Bool {
  every i in 0..doors.size {
    every j in 0..doors.size {
      (a, b) = (doors[i], doors[j])
      (i == j or a.plate != b.plate)
        and if a.spot.side == b.spot.side and a.spot.distance_cm < b.spot.distance_cm {
          a.plate.number <= b.plate.number
        }
    }
  }
}

// A door with this plate would be on its right side, and leave the street well numbered.
pub spec fn fits(doors: [Door], spot: Spot, plate: Plate) -> Bool {
  side_of(plate.number) == spot.side
    and is_well_numbered(doors + [Door { entrance_id: 0, spot, plate }])
}

// Why a door can't have a plate.
pub type Misfit = wrong_side | number_taken | out_of_order

// Says whether a door with this plate can join the others.
pub fn misfit(doors: [Door], spot: Spot, plate: Plate) -> Misfit? {
  claim if is_well_numbered(doors) { (result is none) == fits(doors, spot, plate) }

  if side_of(plate.number) != spot.side { return :wrong_side }
  if doors.any(door => door.plate == plate) { return :number_taken }
  if doors.any(door => is_out_of_order(door, spot, plate.number)) { return :out_of_order }
  none
}

fn is_out_of_order(door: Door, spot: Spot, number: Number) -> Bool {
  door.spot.side == spot.side
    and ((door.spot.distance_cm < spot.distance_cm and door.plate.number > number)
      or (door.spot.distance_cm > spot.distance_cm and door.plate.number < number))
}

// Numbers a new door, leaving the others as they are. It gets the first whole number that's free
// between its neighbors, or else a neighbor's number and the first free letter after any that a
// level door has on it. It gets none of the plates that the street has had in the `past`, since
// that would make an old address ambiguous.
pub fn infill(doors: [Door], past: Set<Plate>, entrance_id: Int, spot: Spot) -> Door {
  claim result.entrance_id == entrance_id and result.spot == spot
  claim not past.has(result.plate)
  claim if is_well_numbered(doors) { is_well_numbered(doors + [result]) }

  // It goes after each door that it's level with, so a list or a renumbering puts it after them.
  claim every door in doors {
    if door.spot == spot { comes_before(door.plate, result.plate) }
  }

  // It only gets a letter if each whole number between its neighbors has been used.
  claim every number: Number {
    if result.plate.suffix.rank > 0 and is_between(doors, spot, number) {
      past.has(Plate { number }) or doors.any(door => door.plate == Plate { number })
    }
  }

  taken = taken_plates(doors, past)
  (before, after) = neighbors(doors, spot)

  var number = if before is some(last) { last + 2 } else { spot.side.first_number }
  while taken.has(Plate { number }) { number += 2 }
  if after is some(next) and number >= next {
    last = last_level_plate(doors, spot, before else next)
    return Door { entrance_id, spot, plate: next_free_letter(taken, last) }
  }

  Door { entrance_id, spot, plate: Plate { number } }
}

spec fn comes_before(one: Plate, other: Plate) -> Bool {
  one.number < other.number or (one.number == other.number and one.suffix.rank < other.suffix.rank)
}

spec fn is_between(doors: [Door], spot: Spot, number: Number) -> Bool {
  side_of(number) == spot.side and every door in doors {
    if door.spot.side == spot.side {
      if door.spot.distance_cm <= spot.distance_cm {
        door.plate.number < number
      } else {
        door.plate.number > number
      }
    }
  }
}

fn taken_plates(doors: [Door], past: Set<Plate>) -> Set<Plate> {
  claim every plate: Plate {
    result.has(plate) == (past.has(plate) or doors.any(door => door.plate == plate))
  }

  var taken = copy past
  for door in doors { taken.add(door.plate) }
  taken
}

// Returns the highest number on that side up to the spot, and the lowest one past it.
fn neighbors(doors: [Door], spot: Spot) -> (Number?, Number?) {
  claim every door in doors {
    if door.spot.side == spot.side {
      if door.spot.distance_cm <= spot.distance_cm {
        result.0 is some(last) and door.plate.number <= last
      } else {
        result.1 is some(next) and door.plate.number >= next
      }
    }
  }

  claim if result.0 is some(last) {
    any door in doors {
      door.plate.number == last
        and door.spot.side == spot.side
        and door.spot.distance_cm <= spot.distance_cm
    }
  }

  claim if result.1 is some(next) {
    any door in doors {
      door.plate.number == next
        and door.spot.side == spot.side
        and door.spot.distance_cm > spot.distance_cm
    }
  }

  same_side = doors.filter(door => door.spot.side == spot.side)
  before = same_side.filter(door => door.spot.distance_cm <= spot.distance_cm)
  after = same_side.filter(door => door.spot.distance_cm > spot.distance_cm)
  (before.map(door => door.plate.number).max(), after.map(door => door.plate.number).min())
}

// Returns this number with the last letter that it has on a door at the spot, if any.
fn last_level_plate(doors: [Door], spot: Spot, number: Number) -> Plate {
  claim result.number == number
  claim every door in doors {
    if door.spot == spot and door.plate.number == number {
      door.plate.suffix.rank <= result.suffix.rank
    }
  }

  level = doors.filter(door => door.spot == spot and door.plate.number == number)
  Plate { number, suffix: Suffix { rank: level.map(door => door.plate.suffix.rank).max() else 0 } }
}

fn next_free_letter(taken: Set<Plate>, last: Plate) -> Plate {
  claim result.number == last.number and result.suffix.rank > last.suffix.rank
  claim not taken.has(result)

  var rank: Rank = last.suffix.rank + 1
  while taken.has(Plate { ..last, suffix: Suffix { rank } }) { rank += 1 }
  Plate { ..last, suffix: Suffix { rank } }
}

// A doorway that's waiting for a number.
pub data Site { entrance_id: Int, spot: Spot }

pub fn Door.site(self) -> Site { Site { entrance_id: @entrance_id, spot: @spot } }

// Numbers a street afresh: 1, 3, 5 along the left and 2, 4, 6 along the right. Doors that are level
// stay in the order given.
pub fn renumber(sites: [Site]) -> List<Door> {
  claim is_permutation(result.map(door => door.site()), sites)
  claim is_well_numbered(result)

  // No number is skipped, and none has a suffix.
  claim every i in 0..result.size { has_next_number(result[..i], result[i]) }

  in_order = sites.sorted_by(site => site.spot.distance_cm)
  var doors = List<Door>(), next_odd = 1, next_even = 2
  for at, site in in_order {
    invariant doors.map(door => door.site()) == in_order[..at]
    invariant next_odd == 1 + 2 * doors.count(door => door.spot.side == :left)
    invariant next_even == 2 + 2 * doors.count(door => door.spot.side == :right)
    invariant every door in doors {
      door.plate.number < if door.spot.side == :left { next_odd } else { next_even }
    }

    edit next = if site.spot.side == :left { next_odd } else { next_even }
    doors.push(Door {
      entrance_id: site.entrance_id,
      spot: site.spot,
      plate: Plate { number: next },
    })

    next += 2
  }

  doors
}

spec fn has_next_number(earlier: [Door], door: Door) -> Bool {
  first = if door.spot.side == :left { 1 } else { 2 }
  door.plate.suffix.rank == 0
    and door.plate.number == first + 2 * earlier.count(other => other.spot.side == door.spot.side)
}
