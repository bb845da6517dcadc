// Streets that scenes on several subjects start from.
import server/scenarios { Reply }
import ./clerks { TestClerk }
import ./replies { look_up, outcome, standing_on }
import ./saved_rows { saved_register }

// ## Calle Mayor

// A, B and C are 1, 3 and 5, and nothing has a day.
pub fn undated_mayor(clerk: TestClerk) -> (Int, Int, Int, Int) {
  street = clerk.street("Kale Nagusia", "Calle Mayor")
  [a, b, c] =
    [1000, 3000, 5000].map(at => clerk.door(street, "left", at)) else panic("there are three")
  (street, a, b, c)
}

// A, B and C were 1, 3 and 5. D was added as 1A in 1988, and since 1995 they are 1, 5, 7 and 3.
pub fn renumbered_mayor(clerk: TestClerk) -> (Int, List<Int>) {
  (street, a, b, c) = undated_mayor(clerk)
  d = clerk.on("1988-04-10").door(street, "left", 2000)
  expect outcome(clerk.on("1995-06-01").renumber(street)) == "200"
  (street, [a, b, c, d])
}

// Calle Mayor had A, B and C, and was numbered from its other end in 1995. D and E came after that.
pub fn expect_none_dated_past_reversal(clerk: TestClerk, street: Int, doors: [Int]) {
  [a, b, c, d, e] = doors else panic("there are five")
  before = saved_register()
  for day in ["1980-01-01", "1995-05-31", "null"] {
    for door in [d, e] {
      expect outcome(clerk.correct(door, day)) == "409 before_reversal"
    }
  }

  expect saved_register() == before
  expect outcome(clerk.correct(d, "1995-06-01")) == "200"
  expect outcome(clerk.correct(a, "1960-01-01")) == "200"
  expect standing_on(street, "1990-01-01") == [(a, "1"), (b, "3"), (c, "5")]
  expect standing_on(street, "1995-06-01") == [(c, "2"), (b, "4"), (d, "4A"), (a, "6")]
}

// ## Names with numbers

// The town has Sector 1, Calle 12, and Calle 1-12, which the door is on.
pub fn expect_numbers_apart(clerk: TestClerk, door: Int) {
  for name in ["Sector 11, Calle 2", "Calle 11-2", "Calle 112"] {
    expect look_up(clerk.town, name, 1) == ("not_found", [])
  }

  for name in ["Calle 1 12", "Calle 1/12"] {
    expect look_up(clerk.town, name, 1) == ("found", [door])
  }

  expect outcome(clerk.try_street("11. sektorea, 2. kalea", "Sector 11, Calle 2")) == "201"
  expect outcome(clerk.try_street("112 kalea", "Calle 112")) == "201"
}

// ## One of each dated change

pub type Change =
  | rename
  | renumber
  | add
  | move_in
  | move_out
  | close
  | reopen
  | join
  | divide
  | end

// A street, with an entrance on it, and another street with an open entrance and a closed one.
pub data Block { street: Int, door: Int, other: Int, outsider: Int, closed: Int }

pub fn new_block(clerk: TestClerk) -> Block {
  (street, other) = (clerk.street("Goikoa", "Alta"), clerk.street("Behekoa", "Baja"))
  [door, outsider, closed] =
    [street, other, other].map(on => clerk.door(on, "left", 100)) else panic("there are three")

  _ = clerk.on("1900-01-01").close(closed)
  Block { street, door, other, outsider, closed }
}

pub fn Block.try_change(self, clerk: TestClerk, change: Change) -> Reply {
  street = @street
  match change {
    :rename => clerk.rename(street, "Luzea", "Larga")
    :renumber => clerk.renumber(street)
    :add => clerk.try_door(street, "right", 0)
    :move_in => clerk.relocate("move", @outsider, street, "right", 0)
    :move_out => clerk.relocate("move", @door, @other, "right", 0)
    :close => clerk.close(@door)
    :reopen => clerk.relocate("reopen", @closed, street, "right", 0)
    :join => clerk.join([(@other, false), (street, false)], "Luzea", "Larga")
    :divide => clerk.divide(street, 500, "Luzea", "Larga")
    :end => clerk.end(street)
  }
}
