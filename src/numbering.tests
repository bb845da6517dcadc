fn left(distance_cm: Distance) -> Spot { Spot { side: :left, distance_cm } }
fn right(distance_cm: Distance) -> Spot { Spot { side: :right, distance_cm } }

fn door(spot: Spot, number: Number) -> Door {
  Door { entrance_id: number, spot, plate: Plate { number } }
}

fn shown(doors: [Door]) -> Text {
  doors.map(each_door => "{each_door.plate.number}{each_door.plate.suffix}").join(" ")
}

// The plates that new doors get, when they're added in this order.
fn added(spots: [Spot], standing: [Door] = [], past: [Plate] = []) -> Text {
  var doors = copy standing
  for spot in spots { doors.push(infill(doors, Set.of(past), doors.size, spot)) }
  shown(doors[standing.size..])
}

// Each side counts by itself.
expect added([left(10), right(5), left(20), left(30), right(90)]) == "1 2 3 5 4"

// Letters go in the order in which the doors were added, since none may be renumbered.
expect added([left(10), left(50), left(30), left(40), left(20)]) == "1 3 1A 1B 1C"

// A door before the first, or level with another.
expect added([right(10), right(5), right(0), right(20)]) == "2 2A 2B 4"
expect added([left(10), left(10), left(50), left(10)]) == "1 3 5 3A"

// A gap is filled before any letter is used.
expect added([left(20), left(30), left(40)], [door(left(10), 1), door(left(90), 7)]) == "3 5 5A"
expect added([left(0)], [door(left(10), 3)]) == "1"

test "a plate that the street once had isn't given out again" {
  standing = [door(left(10), 1), door(left(90), 5)]
  past = [Plate { number: 3 }, Plate { number: 1, suffix: Suffix { rank: 1 } }, Plate { number: 7 }]
  expect added([left(50), left(99)], standing, past) == "1B 9"
}

test "a letter follows only those that level doors have on the same number" {
  (spot, number, expected) =
    each((left(20), 3, "3D"), (left(19), 3, "3A"), (left(21), 3, "3A"), (left(20), 1, "3A"))

  lettered = Door { ..door(spot, number), plate: Plate { number, suffix: Suffix { rank: 2 } } }
  past = [Plate { number: 3, suffix: Suffix { rank: 3 } }]
  expect added([left(20)], [lettered, door(left(20), 3), door(left(30), 5)], past) == expected
}

test "a plate that a clerk gives has to suit its side, be free and be in order" {
  standing = [door(left(10), 3), door(left(90), 7)]
  expect misfit(standing, left(50), Plate { number: 5 }) is none
  expect misfit(standing, left(50), Plate { number: 7, suffix: Suffix { rank: 1 } }) is none
  expect misfit(standing, right(0), Plate { number: 40 }) is none
  expect misfit(standing, left(50), Plate { number: 4 }) == :wrong_side
  expect misfit(standing, left(50), Plate { number: 3 }) == :number_taken
  expect misfit(standing, left(50), Plate { number: each(1, 9) }) == :out_of_order
}

test "a renumbering goes by distance on each side, and leaves level doors in their order" {
  spots = [left(90), right(50), left(10), left(90), right(0)]
  doors = renumber(List.filled_by(spots.size, i => Site { entrance_id: i, spot: spots[i] }))
  expect shown(doors.sorted_by(each_door => each_door.entrance_id)) == "3 4 1 5 2"
}

expect renumber([]).is_empty()
