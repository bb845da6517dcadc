// A slow, plain register for one town, which main.tests compares the server with. It's written from
// SPEC.md and README.md, and calls none of the server's code.

pub data Road { id: Int, name: Text, length: Int }

// `letter` is 0 for no suffix, 1 for A and so on.
pub data Doorway {
  id: Int,
  road: Int,
  is_left: Bool,
  at: Int,
  number: Int = 0,
  letter: Int = 0,
  is_open: Bool = true,
}

pub fn Doorway.suffix(self) -> Text {
  if @letter == 0 { "" } else { "ABCDEFGHIJKLMNOPQRSTUVWXYZ"[@letter - 1..@letter] }
}

pub data Model {
  roads: List<Road> = [],
  doors: List<Doorway> = [],
  seen: List<(Text, Doorway)> = [],  // each doorway as it has ever been, with its road's name then
}

pub fn Model.remember(edit self) {
  for road in @roads {
    for door in @doors {
      if door.is_open and door.road == road.id { @seen.push_unique((road.name, door)) }
    }
  }
}

pub fn Model.meanings(self, name: Str, like: Doorway) -> List<Int> {
  @doors.map(door => door.id).filter(id => @seen.any(((then, door)) => {
    door.id == id and then == name and (door.number, door.letter) == (like.number, like.letter)
  }))
}

pub fn Model.is_name_taken(self, name: Str, apart_from: [Int]) -> Bool {
  @roads.any(road => road.name == name and not apart_from.has(road.id))
}

fn Model.was_used(self, road: Int, number: Int, letter: Int) -> Bool {
  @seen.any(((_, door)) => (door.road, door.number, door.letter) == (road, number, letter))
}

pub fn Model.add(edit self, new: Doorway) {
  var low = if new.is_left { -1 } else { 0 }, high = 1000
  for door in @doors {
    if door.is_open and door.road == new.road and door.is_left == new.is_left {
      if door.at <= new.at { low = max(low, door.number) } else { high = min(high, door.number) }
    }
  }

  for number in low + 2..high by 2 {
    if not @was_used(new.road, number, 0) { return @doors.push(Doorway { ..new, number }) }
  }

  number = if low > 0 { low } else { high }
  for letter in 1..=26 {
    if not @was_used(new.road, number, letter) {
      return @doors.push(Doorway { ..new, number, letter })
    }
  }

  panic("a run is too short to use up the alphabet")
}

// Moves the road's open doors that are `from` or further along it, or turns them around.
pub fn Model.shift(edit self, road: Road, from: Int, to_road: Int, by_cm: Int, turn: Bool = false) {
  for edit door in @doors {
    if not door.is_open or door.road != road.id or door.at < from { continue }
    if turn {
      (door.is_left, door.at) = (not door.is_left, road.length - door.at)
    }

    (door.road, door.at) = (to_road, door.at + by_cm)
  }
}

// Level doors go in the order of their old plates, but the doors in `first` go before the rest.
pub fn Model.renumber(edit self, road: Int, first: [Int] = []) {
  before = copy @doors
  for edit door in @doors {
    if not door.is_open or door.road != road { continue }
    nearer = before.count(other => {
      other.is_open
        and other.road == road
        and other.is_left == door.is_left
        and (other.at, not first.has(other.id), other.number, other.letter)
          < (door.at, not first.has(door.id), door.number, door.letter)
    })

    (door.number, door.letter) = (2 * nearer + if door.is_left { 1 } else { 2 }, 0)
  }
}
