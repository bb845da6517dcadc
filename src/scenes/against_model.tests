// Compares the server with src/model.tests, row by row and search by search.
import tasks
import server/test_db
import /src/main { with_server }
import /src/model { Model, Opened, Phrase, Pick, Step, Tag, Title, Turns, Wish, Word, day_text }
import ./helpers/clerks { add_clerk, new_clerk }
import ./helpers/replies { look_back, look_up, outcome, plates_on, standing_on, streets_named }
import ./helpers/saved_rows { rows_out_of_reach, saved_addresses }
import ./helpers/steps {
  add_baja_1, add_baja_1a, add_baja_3, build_baja, close_baja_1a, ids_in, modeled_addresses,
  opening_doors, opening_roads, send_step, take_step, take_steps, title_of, wish_for,
}

with main

// ## Runs with no days

// A name as it was saved, with no kind, and as a square and its passage.
fn variants(own: Phrase) -> List<Phrase> {
  bare = Phrase { ..own, kind: none, inner: none }
  [own, bare, Phrase { ..bare, kind: :square }, Phrase { ..bare, kind: :passage, inner: :square }]
}

// Asks for each name and address that there has been, in both languages and with other kinds, and
// for some that are only like it.
fn expect_same_searches(town: Int, model: Model) {
  var questions = List<(Phrase, Tag)>()
  for entry in model.history {
    (phrases, tag) = (entry.title.phrases(), entry.door.tag)
    for asked in phrases.flat_map(variants) { questions.push_unique((asked, tag)) }
    questions.push_unique((phrases[0], Tag { ..tag, letter: 26 }))
    for (_, other) in model.names.filter(((road, _)) => road == entry.door.road) {
      questions.push_unique((other.phrases()[1], tag))
    }
  }

  for (asked, tag) in questions {
    expect look_up(town, asked.text(), tag.number, tag.suffix()) == model.search(asked, tag)
  }

  for asked in Set.of(model.names.flat_map(((_, title)) => title.phrases().flat_map(variants))) {
    expect streets_named(town, asked.text()) == model.roads_named(asked)
  }
}

// Returns the steps' outcomes. A second town has the same names, and its clerk tries each step
// first.
fn compare_with_model(steps: [Step]) -> List<Text> {
  (ane, jon) = (new_clerk(), new_clerk("jon"))
  var model = Model {}, abroad = Model {}, outcomes = List<Text>()
  take_steps(jon, edit abroad, opening_roads + [add_baja_1])
  take_steps(ane, edit model, opening_roads + opening_doors + [close_baja_1a])

  before = rows_out_of_reach()
  for step in steps {
    intrusion = if step is :build(_) { none } else { outcome(send_step(jon, model, step)) }
    outcomes.push(take_step(ane, edit model, step))
    if intrusion is some(refusal) {
      expect refusal == if outcomes.last() == "400" { "400" } else { "403 other_town" }
    }

    expect saved_addresses() == modeled_addresses([model, abroad])
  }

  expect rows_out_of_reach() == before
  for road in model.roads {
    doors = model.doors_on(road.id).sorted_by(door => (door.at, door.tag.number, door.tag.letter))
    expect plates_on(road.id) == doors.map(door => "{door.tag.number}{door.tag.suffix()}").join(" ")
  }

  expect_same_searches(ane.town, model)
  expect_same_searches(jon.town, abroad)
  outcomes
}

type Steps = List<Step> where it.size <= 20

test "the server numbers and finds every doorway as a plain model does" (steps: Steps) {
  set_time_limit(120s)
  with_server(() => _ = compare_with_model(steps))
}

// Leaves two words, which are those of the opening's square.
fn alike(title: Title) -> Title {
  words: [Word; 2] = [:baja, :nueva]
  Title { ..title, eu_word: words[Int(title.eu_word) % 2], es_word: words[Int(title.es_word) % 2] }
}

fn with_alike_names(step: Step) -> Step {
  match step {
    :build(title) => :build(alike(title))
    :rename(road, title) => :rename(road, alike(title))
    :join(road, turns, title) => :join(road, turns, alike(title))
    :divide(road, quarters, first, second) => :divide(road, quarters, alike(first), alike(second))
    else => step
  }
}

test "the model agrees in a town whose names are all alike" (steps: Steps) {
  set_time_limit(120s)
  passage: List<Step> = [
    :build(title_of(:nueva, :nueva, :passage_of_square)),
    :add(wish_for(3, true, 1)),
    :add(wish_for(3, true, 3)),
  ]

  with_server(() => _ = compare_with_model(passage + steps.map(with_alike_names)))
}

// A generated run may have few steps that are accepted.
fn every_kind_of_step() -> List<Step> {
  [
    :add(Wish { ..wish_for(0, true, 2), plate: (1, 1) }),
    :reopen(0, wish_for(0, true, 2)),
    :move(0, wish_for(0, true, 3)),
    :move(1, Wish { ..wish_for(1, false, 4), plate: (8, 0) }),
    :add(wish_for(1, false, 3)),
    :renumber(0, true),
    :join(0, Turns { first: true, second: false, more: [true] }, title_of(:baja, :vieja)),
    :resize(0, 4),
    :build(title_of(:larga, :alta)),
    :divide(0, 1, title_of(:mayor, :baja), title_of(:alta, :nueva, :square)),
    :rename(0, title_of(:vieja, :alta)),
    :close(3),
    :reopen(0, wish_for(2, true, 1)),
    :correct(2, :in_1970),
  ]
}

test "the model agrees on a run in which every kind of step is accepted" {
  with_server(() => {
    expect compare_with_model(every_kind_of_step())
      .all(status => status == "200" or status == "201")
  })
}

// Road 0 is Calle de la baja, with 1, 1A and 3. The newest road is the last.
test "the model agrees on which plates are kept, whatever the new streets are called" {
  set_time_limit(120s)
  (same, other) = (title_of(:alta, :baja), title_of(:vieja, :vieja))
  title = each(
    same,
    title_of(:larga, :alta, :bare),
    title_of(:alta, :alta, :square),
    title_of(:larga, :larga),
  )
  (made, road): (Step, Pick) = each(
    (:divide(0, 3, title, other), 2),
    (:divide(0, 3, other, title), 3),
    (:join(0, Turns { first: true, second: false }, title), 1),
  )

  // It's the name that it was made with that counts.
  renamed: Step = :rename(road, each(same, title_of(:larga, :larga)))
  with_server(() => {
    added = [4, 0, 0].map(quarters => Step.add(wish_for(road, true, quarters)))
    outcomes = compare_with_model([made, added[0], added[1], renamed, added[2], added[0]])
    expect outcomes.all(status => status == "200" or status == "201")
  })
}

test "two clerks who change one street at once leave it as if they had taken turns" {
  set_time_limit(120s)

  // Neither step changes what the other one picks.
  (one, other): (Step, Step) = each(
    (:add(wish_for(0, true, 3)), :renumber(0, true)),
    (:add(wish_for(0, true, 4)), :reopen(0, wish_for(0, true, 4))),
    (:move(0, wish_for(0, true, 0)), :renumber(0, false)),
    (:move(0, wish_for(0, true, 3)), :rename(0, title_of(:vieja, :alta))),
  )

  with_server(() => {
    ane = new_clerk()
    clerks = [ane, add_clerk(ane.town, "jon")]
    var model = Model {}
    take_steps(ane, edit model, [build_baja, add_baja_1, add_baja_3, add_baja_1a, :close(2)])

    steps = [one, other]
    replies =
      simulate(only: [], () => tasks.map_index(2, i => send_step(clerks[i], model, steps[i])))
    expect replies.all(reply => reply.status() < 300)

    in_turn = [[0, 1], [1, 0]].map(order => {
      var after = copy model
      for i in order { _ = after.take_step(steps[i], ids_in(replies[i], steps[i])) }
      modeled_addresses([after])
    })

    expect in_turn.has(saved_addresses())
  })
}

// ## Runs with days

// The days that a run passes through. Some share a month or a year, and the last is tomorrow.
const calendar: [Int] = [
  19700101, 19880410, 19950531, 19950601, 19950602, 19950630, 19951231, 19960101, 20270228,
  20270301, 20270302,
]

// A run mostly goes forward in time, or few of its steps would be accepted.
table Pace | shift: Int | is_dated: Bool {
  same_day | 0          | true
  next_day | 1          | true
  later    | 2          | true
  back     | -1         | true
  undated  | 0          | false
}

// Pairs of addresses that break rule 7 of NOTES.md, found without the model. A correction can put
// a doorway's first address before another doorway's that was entered earlier.
fn overlaps() -> List<List<Text?>> {
  test_db.rows("""
    select one.id, other.id from address one join address other on one.id < other.id
    where (one.entrance_id = other.entrance_id
        or (one.street_id, one.number, one.suffix) = (other.street_id, other.number, other.suffix))
      and (one.last_day <= other.first_day) is not true
      and (other.reason = 'added' and other.last_day <= one.first_day) is not true
    """)
}

// Pairs of addresses that break rule 6 in some day's list, found without the model.
fn descents() -> List<List<Text?>> {
  test_db.rows("""
    with held as (select *, daterange(first_day, last_day) as days from address)
    select near.id, far.id from held near join held far using (street_id, side)
    where near.days && far.days and near.distance_cm < far.distance_cm and near.number > far.number
    """)
}

// Asks for each address that there has been, and one like it, around its first and last days.
fn expect_same_dated_searches(town: Int, model: Model) {
  var questions = List<(Phrase, Tag, Text)>()
  for entry in model.history {
    (asked, tag) = (entry.title.phrases()[1], entry.door.tag)
    for day in calendar.filter(day => day == entry.first_day or day == entry.last_day) {
      for size in [4, 7, 10] { questions.push_unique((asked, tag, day_text(day)[..size])) }
    }

    for on in ["1969-12-31", "1995-06-01", "2030"] { questions.push_unique((asked, tag, on)) }
    questions.push_unique((asked, Tag { ..tag, letter: 26 }, "1995"))
  }

  for (asked, tag, on) in questions {
    expect look_back(town, asked.text(), tag.number, on, tag.suffix())
      == model.search_on(asked, tag, on)
  }
}

// Returns the steps' outcomes.
fn compare_days_with_model(steps: [(Step, Pace)]) -> List<Text> {
  ane = new_clerk()
  var model = Model {}, outcomes = List<Text>(), at = 0
  take_steps(ane, edit model, opening_roads + opening_doors)
  _ = take_step(ane, edit model, close_baja_1a, calendar[1])

  for (step, pace) in steps {
    at = (at + pace.shift).floor_mod(calendar.size)
    has_day = pace.is_dated and step is not :resize(_, _) | :correct(_, _)
    outcomes.push(take_step(ane, edit model, step, if has_day { calendar[at] } else { none }))
    expect saved_addresses() == modeled_addresses([model])
    expect overlaps().is_empty() and descents().is_empty()
    expect not model.has_doorway_across_the_road()
  }

  expect_same_dated_searches(ane.town, model)
  for road in Set.of(model.names.map(((road, _)) => road)) {
    for day in calendar {
      expect standing_on(road, day_text(day)) == model.standing_on(road, day)
        .map(door => (door.id, "{door.tag.number}{door.tag.suffix()}"))
    }
  }

  outcomes
}

type PacedSteps = List<(Step, Pace)> where it.size <= 20

test "the model agrees on each change's day, and on who had an address when" (steps: PacedSteps) {
  set_time_limit(120s)
  with_server(() => _ = compare_days_with_model(steps))
}

type Corrections = List<(Pick, Opened)> where it.size <= 12

// Few generated runs have a past that gets in a correction's way. This one has a reused plate, a
// street that's numbered from its other end, and a name that has come back.
fn tangled_past(corrections: [(Pick, Opened)]) -> List<(Step, Pace)> {
  past: List<(Step, Pace)> = [
    (:add(Wish { ..wish_for(0, true, 2), plate: (1, 1) }), :later),
    (:renumber(0, true), :next_day),
    (:add(wish_for(0, true, 0)), :next_day),
    (:rename(1, title_of(:vieja, :vieja)), :same_day),
    (:rename(2, title_of(:mayor, :mayor)), :same_day),
    (:add(wish_for(2, true, 3)), :same_day),
  ]

  past + corrections.map(((door, opened)) => (Step.correct(door, opened), Pace.same_day))
}

test "the model agrees on corrections to a tangled past" (corrections: Corrections, then: Step) {
  set_time_limit(120s)
  with_server(
    () => _ = compare_days_with_model(tangled_past(corrections) + [(then, Pace.next_day)])
  )
}

// A road is turned around, gets a doorway that's then corrected, and something else happens.
data Round { pace: Pace, wish: Wish, opened: Opened, then: Step }
type Rounds = List<Round> where it.size <= 4

test "the model agrees on a road that has one reversal after another" (rounds: Rounds) {
  set_time_limit(120s)
  var steps = List<(Step, Pace)>()
  for round in rounds {
    steps.push((:renumber(1, true), round.pace))
    for step in [Step.add(Wish { ..round.wish, road: 1 }), :correct(0, round.opened), round.then] {
      steps.push((step, :next_day))
    }
  }

  with_server(() => _ = compare_days_with_model(steps))
}

test "the model agrees on each way that a correction can end" {
  steps = tangled_past([
    (0, :tomorrow),
    (0, :in_1995),
    (2, :in_1996),
    (2, :in_1970),
    (1, :in_1988),
    (2, :in_1988),
    (0, :in_1996),
  ])

  // A doorway is added past where a closed one stood, with a lower number.
  then: List<(Step, Pace)> = [
    (:close(0), :next_day),
    (:add(Wish { ..wish_for(1, false, 1), plate: (8, 0) }), :same_day),
    (:close(0), :undated),
    (:add(wish_for(1, false, 2)), :undated),
    (:correct(0, :in_1996), :same_day),
  ]

  with_server(() => {
    expect compare_days_with_model(steps + then).last_items(12) == [
      "400",
      "409 before_name",
      "409 after_last_day",
      "409 number_taken",
      "409 before_reversal",
      "200",
      "200",
      "409 out_of_sequence",
      "201",
      "200",
      "201",
      "409 out_of_order",
    ]
  })
}

test "the model agrees on that run when two steps fall on each day" {
  steps = every_kind_of_step()
  paced = List.filled_by(
    steps.size,
    i => (steps[i], if i % 2 == 0 { Pace.next_day } else { Pace.same_day }),
  )
  with_server(() => {
    expect compare_days_with_model(paced).all(status => status == "200" or status == "201")
  })
}
