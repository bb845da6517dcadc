// Works out the door that a clerk asks for, or refuses it. Nothing here saves anything.
import error
import json { Json }
import server/db { Tx }
import ./days { Day }
import ./numbering { Distance, Door, Side, Spot }
import ./plates { Plate, Suffix }
import ./records { Address, Street }
import ./register

type GivenNumber = Int where 1 <= it <= 999_999

// A new doorway that's level with this one needs a later suffix, so a clerk mustn't give the last
// that there is. A rank is a u64, and a clerk gets the lower half of those, up to CRPXNLSKVLJFHG.
type GivenSuffix = Suffix where it.rank <= u64(Int.max_value()), "is too long"

// A clerk gives the number only for a doorway that already has one on its wall.
pub data Placement is Json {
  side: Side,
  distance_cm: Distance,
  number: GivenNumber? = none,
  suffix: GivenSuffix = Suffix {},
  effective: Day? = none,
}

spec fn Placement.spot(self) -> Spot { Spot { side: @side, distance_cm: @distance_cm } }

fn Placement.spot_on(self, street: Street) -> Spot {
  if @distance_cm > street.length_cm {
    fail error.conflict("that's past the street's end", "past_the_end")
  }

  Spot { side: @side, distance_cm: @distance_cm }
}

fn Placement.given_plate(self) -> Plate? {
  if @number is some(number) { return Plate { number, suffix: @suffix } }
  if @suffix.rank > 0 {
    fail error.with_field(error.bad_request("needs a number"), "suffix")
  }

  none
}

pub fn place_new(edit tx: Tx, street: Street, entrance_id: Int, wanted: Placement) -> Door {
  place(edit tx, street, register.doors_on(edit tx, street), entrance_id, wanted)
}

// Places a doorway that's moved or reopened. It keeps the plate of its `last` address if it can,
// and is otherwise numbered as a new one would be.
pub fn place_again(edit tx: Tx, street: Street, last: Address, wanted: Placement) -> Door {
  id = last.door.entrance_id
  others = register.doors_on(edit tx, street).filter(door => door.entrance_id != id)
  former = if last.street_id == street.id.value { last.door.plate } else { none }
  place(edit tx, street, others, id, wanted, former)
}

// Works out the door that a placement asks for, among the street's `others`. `former` is the plate
// that it last had on this street.
fn place(
  edit tx: Tx,
  street: Street,
  others: [Door],
  entrance_id: Int,
  wanted: Placement,
  former: Plate? = none,
) -> Door {
  claim if succeeds {
    result.entrance_id == entrance_id and result.spot == wanted.spot()
  }

  claim if succeeds {
    every other in others { other.plate != result.plate }
  }

  claim if succeeds and numbering.is_well_numbered(others) {
    numbering.is_well_numbered(others + [result])
  }

  // It has the plate that was given, or else its former one if that fits, or else one that the
  // street has never had.
  claim if succeeds and numbering.is_well_numbered(others) {
    if wanted.number is some(number) {
      result.plate == Plate { number, suffix: wanted.suffix }
    } else if former is some(kept) and numbering.fits(others, wanted.spot(), kept) {
      result.plate == kept
    } else {
      any register.plates_ever_on(_, read_street) returned past {
        read_street.id == street.id and not past.has(result.plate)
      }
    }
  }

  // It's refused for these reasons alone.
  claim if numbering.is_well_numbered(others) and register.plates_ever_on never failed {
    succeeds
      == (others.size < 5_000
        and wanted.distance_cm <= street.length_cm
        and if wanted.number is some(number) {
          numbering.fits(others, wanted.spot(), Plate { number, suffix: wanted.suffix })
        } else {
          wanted.suffix.rank == 0
        })
  }

  register.check_room(others.size + 1)
  spot = wanted.spot_on(street)
  plate = wanted.given_plate() else {
    if former is some(kept) and numbering.misfit(others, spot, kept) is none {
      return Door { entrance_id, spot, plate: kept }
    }

    return numbering.infill(others, register.plates_ever_on(edit tx, street), entrance_id, spot)
  }

  if numbering.misfit(others, spot, plate) is some(misfit) { fail refusal(misfit) }
  Door { entrance_id, spot, plate }
}

fn refusal(misfit: numbering.Misfit) -> error.Error {
  match misfit {
    :wrong_side =>
      error.bad_request("odd numbers go on the left, and even on the right", "wrong_side")
    :number_taken => error.conflict("another entrance has that number and suffix", "number_taken")
    :out_of_order => error.conflict("numbers can't go down along a side", "out_of_order")
  }
}

// The door is where it was wanted, and fits among the other doors that were read from its street.
pub spec fn is_placed(door: Door, street: Street, wanted: Placement) -> Bool {
  door.spot == wanted.spot() and any register.doors_on(_, read_street) returned standing {
    others = standing.filter(other => other.entrance_id != door.entrance_id)
    read_street == street
      and others.all(other => other.plate != door.plate)
      and if numbering.is_well_numbered(standing) { numbering.is_well_numbered(others + [door]) }
  }
}
