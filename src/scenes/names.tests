// Which of a town's names a search or a list matches.
import server/scenarios
import /src/main { with_server }
import ./helpers/clerks { TestClerk, new_clerk }
import ./helpers/examples { expect_numbers_apart, undated_mayor }
import ./helpers/replies { look_up, outcome, streets_named }

with main

// ## Kinds

test "a name without its kind is ambiguous if a street and a square share it" {
  with_server(() => {
    ane = new_clerk()
    on_street = ane.door(ane.street("Kale Nagusia", "Calle Mayor"), "left", 100)
    on_square = ane.door(ane.street("Plaza Nagusia", "Plaza Mayor"), "left", 100)
    expect look_up(ane.town, "Nagusia", 1) == ("ambiguous", [on_street, on_square])
    expect look_up(ane.town, "Pza. Mayor", 1) == ("found", [on_square])
  })
}

test "a word such as Camino or Plaza inside a name makes it another street" {
  with_server(() => {
    ane = new_clerk()
    longer = ane.street("Bideko Ama kalea", "Calle Virgen del Camino")
    (first, last) = (ane.door(longer, "left", 100), ane.door(longer, "left", 500))
    shorter = ane.door(ane.street("Ama Birjina kalea", "Calle de la Virgen"), "left", 100)

    expect look_up(ane.town, "Calle de la Virgen", 3) == ("uncertain", [last])
    expect look_up(ane.town, "Calle de la Virgen", 1) == ("found", [shorter])
    expect look_up(ane.town, "Calle Virgen del Camino", 1) == ("found", [first])

    expect outcome(ane.try_street("Plazako bidea", "Camino de la Plaza")) == "201"
    expect outcome(ane.try_street("Bideko plaza", "Plaza del Camino")) == "201"
  })
}

test "a kind that contradicts the street's is only something like its address" {
  with_server(() => {
    ane = new_clerk()
    zabala = ane.door(ane.street("Zabala kalea", "Zabala"), "left", 100)
    urki = ane.door(ane.street("Urki", "Urki"), "left", 100)

    for name in ["Plaza Zabala", "Zabala enparantza"] {
      expect look_up(ane.town, name, 1) == ("uncertain", [zabala])
      expect streets_named(ane.town, name).is_empty()
    }

    for name in ["Calle Zabala", "Zabala"] {
      expect look_up(ane.town, name, 1) == ("found", [zabala])
    }

    expect look_up(ane.town, "Barrio Urki", 1) == ("found", [urki])
  })
}

test "calle may be added or left out, even where a town has both names" {
  with_server(() => {
    ane = new_clerk()
    on_lane = ane.door(ane.street("Errege bidea", "Camino Real"), "left", 100)
    on_street = ane.door(ane.street("Errege bide kalea", "Calle Camino Real"), "left", 100)
    for name in ["Camino Real", "Calle Camino Real"] {
      expect look_up(ane.town, name, 1) == ("ambiguous", [on_lane, on_street])
    }
  })
}

test "a name that only mentions a kind could mean any street that it's short for" {
  with_server(() => {
    ane = new_clerk()
    on_street = ane.door(ane.street("Bideko Ama kalea", "Calle Virgen del Camino"), "left", 100)
    on_plaza = ane.door(ane.street("Bideko Ama enparantza", "Plaza Virgen del Camino"), "left", 100)
    expect look_up(ane.town, "Virgen del Camino", 1) == ("ambiguous", [on_street, on_plaza])
    expect look_up(ane.town, "Plaza Virgen del Camino", 1) == ("found", [on_plaza])

    // That could be this name turned around, but it could as well be the plaza's.
    on_lane = ane.door(ane.street("Ama Birjina bidea", "Camino de la Virgen"), "left", 100)
    expect look_up(ane.town, "Virgen del Camino", 1)
      == ("ambiguous", [on_street, on_plaza, on_lane])
  })
}

test "an address is ambiguous whether or not its P.º had a dot" {
  with_server(() => {
    ane = new_clerk()
    street = ane.street("Kolon pasealekua", "P.º de Colón")
    then = ane.door(street, "left", 100)
    _ = ane.rename(street, "Goikoa", "Alta")
    now = ane.door(ane.street("Itsas pasealekua", "Pº de Colón"), "left", 100)

    for name in ["Pº de Colón", "P.º de Colón", "Paseo Colón", "Colón"] {
      expect look_up(ane.town, name, 1) == ("ambiguous", [then, now])
    }
  })
}

test "de la is only something like La Plaza" {
  with_server(() => {
    ane = new_clerk()
    _ = undated_mayor(ane)
    d = ane.only_door("Plaza", "La Plaza")
    expect look_up(ane.town, "de la", 1) == ("uncertain", [d])
    expect streets_named(ane.town, "de la").is_empty()
    expect look_up(ane.town, "la plaza", 1) == ("found", [d])
  })
}

// ## Letters and numbers

test "a street that's called C is found as one called B is" {
  with_server(() => {
    ane = new_clerk()
    in_spanish = ane.door(ane.street("Hirugarren enparantza", "Plaza C"), "left", 100)
    in_basque = ane.door(ane.street("C kalea", "Calle Tercera"), "left", 100)
    expect look_up(ane.town, "C", 1) == ("ambiguous", [in_spanish, in_basque])
    expect look_up(ane.town, "Calle C", 1) == ("found", [in_basque])
    expect look_up(ane.town, "Calle de la Plaza", 1) == ("not_found", [])
  })
}

test "a town holds both Calle C-1 and Calle 1, whichever came first, and tells them apart" {
  is_lettered_first = each(true, false)
  with_server(() => {
    ane = new_clerk()
    earlier = if is_lettered_first { none } else { ane.only_door("1 kalea", "Calle 1") }
    expect look_up(ane.town, "C-1 kalea", 1) == ("not_found", [])
    street = ane.street("C-1 kalea", "Calle C-1")
    lettered = ane.door(street, "left", 1000)
    if is_lettered_first { expect look_up(ane.town, "Calle 1", 1) == ("not_found", []) }
    plain = earlier else ane.only_door("1 kalea", "Calle 1")

    for _ in 0..2 {
      for name in ["Calle 1", "C/ 1"] { expect look_up(ane.town, name, 1) == ("found", [plain]) }
      for name in ["C-1", "C-1 kalea", "Calle C1", "C/ C-1"] {
        expect look_up(ane.town, name, 1) == ("found", [lettered])
      }

      expect outcome(ane.rename(street, "Olmo kalea", "Calle Olmo")) == "200"
    }
  })
}

test "a C that stands alone in front of a name with its own kind is a letter" {
  with_server(() => {
    ane = new_clerk()
    _ = (ane.only_door("C kalea (Jundiz)", "Calle C (Jundiz)"), ane.only_door("C plaza", "Plaza C"))
    colon = ane.only_door("Kolon kalea", "Calle Colón")
    for (eu, es) in [("Jundiz kalea", "Calle Jundiz"), ("Plaza kalea", "Calle de la Plaza")] {
      expect look_up(ane.town, es, 1) == ("not_found", [])
      expect outcome(ane.try_street(eu, es)) == "201"
    }

    for name in ["C/ Colón", "C. Colón", "C Colón", "C/ Kolon kalea"] {
      expect look_up(ane.town, name, 1) == ("found", [colon])
    }
  })
}

test "two numbers in a name stay two" {
  with_server(() => {
    ane = new_clerk()
    _ = ane.only_door("1. sektorea, 12. kalea", "Sector 1, Calle 12")
    expect_numbers_apart(ane, ane.only_door("1-12 kalea", "Calle 1-12"))
  })
}

test "a Roman numeral is just letters" {
  with_server(() => {
    ane = new_clerk()
    a = ane.only_door("I. sektorea, II. kalea", "Sector I, Calle II")
    expect look_up(ane.town, "Sector II, Calle I", 1) == ("found", [a])
    expect outcome(ane.try_street("II. sektorea, I. kalea", "Sector II, Calle I"))
      == "409 name_taken"
    expect outcome(ane.try_street("Karlos I.a kalea", "Calle Carlos I")) == "201"
    expect outcome(ane.try_street("Karlos II.a kalea", "Calle Carlos II")) == "201"
  })
}

// ## Names that a town has had at once, or one after the other

test "a plaza and its travesía are told apart, even once the plaza is renamed" {
  with_server(() => {
    ane = new_clerk()
    plaza = ane.street("Plaza Nagusia", "Plaza Mayor")
    on_plaza = [100, 200, 300].map(at => ane.door(plaza, "left", at))
    longer = "Travesía de la Plaza Mayor"
    passage = ane.street("Plaza Nagusiko zeharkalea", longer)
    on_passage = [ane.door(passage, "left", 100), ane.door(passage, "right", 100)]

    for _ in 0..2 {
      expect look_up(ane.town, "Plaza Mayor", 1) == ("found", [on_plaza[0]])
      expect look_up(ane.town, "Mayor", 1) == ("found", [on_plaza[0]])
      expect look_up(ane.town, longer, 1) == ("found", [on_passage[0]])
      expect look_up(ane.town, "Plaza Mayor", 2) == ("uncertain", [on_passage[1]])
      expect look_up(ane.town, longer, 5) == ("uncertain", [on_plaza[2]])
      expect streets_named(ane.town, "Plaza Mayor") == [plaza]
      expect outcome(ane.rename(plaza, "Foruen enparantza", "Plaza de los Fueros")) == "200"
    }
  })
}

test "a name that only followed a shorter one could still be meant by it" {
  with_server(() => {
    ane = new_clerk()
    lane = ane.street("Errege bidea", "Camino Real", 1000)
    upper = ane.street("Goiko kalea", "Calle Alta", 1000)
    (on_lane, on_upper) = (ane.door(lane, "left", 100), ane.door(upper, "left", 100))
    _ = ane.join(
      [(upper, false), (lane, false)],
      "Errege bide etorbidea",
      "Avenida del Camino Real",
    )
    expect look_up(ane.town, "Camino Real", 1) == ("ambiguous", [on_lane, on_upper])
    expect look_up(ane.town, "Avenida del Camino Real", 1) == ("found", [on_upper])
  })
}

type Leaving = rename | join | first_half | second_half | end

// Takes a street's name out of use. What's left of the street is called `next`.
fn TestClerk.drop_name(self, street: Int, how: Leaving, next: Str) {
  reply = match how {
    :rename => @rename(street, next, next)
    :join => @join([(street, false), (@street("Motza", "Corta"), false)], next, next)
    :first_half => @divide(street, 500, next, "Otra")
    :second_half => @divide(street, 500, "Otra", next)
    :end => @end(street)
  }

  expect reply.status() < 300
}

type Arrival = earlier | in_its_place | later

test "a shorter name stops meaning a longer one exactly if two streets have had them at once" {
  (shorter, longer) = ("Plaza Mayor", "Travesía de la Plaza Mayor")
  (older, newer) = each((shorter, longer), (longer, shorter))
  (how, arrival) = (each(Leaving.all), each(Arrival.all))

  // Another copy of the server may have a slower clock. Only a plain end is placed by its time.
  tick = if how == :end { 1s } else { -1s }
  with_server(() => {
    ane = new_clerk()
    street = ane.street(older, older)
    scenarios.move_clock(tick)
    if arrival == :earlier { _ = ane.street(newer, newer) }

    scenarios.move_clock(tick)
    ane.drop_name(street, how, if arrival == :in_its_place { newer } else { "Alta" })
    scenarios.move_clock(tick)
    if arrival == :later or (arrival == :in_its_place and how == :end) {
      _ = ane.street(newer, newer)
    }

    [with_longer] = streets_named(ane.town, longer) else panic("one street has had that name")
    expect streets_named(ane.town, shorter).has(with_longer) == (arrival != :earlier)
  })
}

test "two names stay apart once both are gone, on later streets too, but only in their town" {
  with_server(() => {
    (ane, jon) = (new_clerk(), new_clerk("jon"))
    longer = "Travesía de la Plaza Mayor"
    halves = ane.divide(ane.street("Goikoa", "Alta"), 500, "Mayor enparantza", longer)
    (plaza, passage) = (halves.int_at("first.id"), halves.int_at("second.id"))
    for street in [plaza, passage] { ane.drop_name(street, :end, "") }

    doors = [ane, jon].map(clerk => clerk.door(clerk.street("Zeharkalea", longer), "left", 100))
    expect streets_named(ane.town, "Plaza Mayor") == [plaza]
    expect look_up(ane.town, "Plaza Mayor", 1) == ("uncertain", [doors[0]])
    expect look_up(jon.town, "Plaza Mayor", 1) == ("found", [doors[1]])

    // The town has never had this one beside the plaza.
    avenue = ane.street("Etorbidea", "Avenida de la Plaza Mayor")
    expect streets_named(ane.town, "Plaza Mayor") == [plaza, avenue]
  })
}
