// These tests run the real server beside an empty database, on a simulated network and clock.
import json
import sql
import tasks
import server/access_test { Customer }
import server/db
import server/request_search
import server/scenarios { Reply }
import server/test_db
import ./model {
  Model, Opened, Phrase, Pick, Step, Style, Tag, Title, Turns, Wish, Word, day_text, new_length,
}
import ./scenes/helpers/clerks {
  TestClerk, add_clerk, label_json, named, new_clerk, office, side_name,
}
import ./scenes/helpers/examples { renumbered_mayor }
import ./scenes/helpers/replies {
  address_of, addresses_of, day_in, look_back, look_up, outcome, plates_on, search, standing_on,
  streets_named, streets_of,
}
import ./scenes/helpers/saved_rows {
  is_refused_by, rows_out_of_reach, saved_addresses, saved_register,
}

with main

// ## Searching

test "the server won't start if a saved name's core isn't the one that it would search by" {
  (eu, es) = each(("goikoakalea", "alta"), ("goikoa", "callealta"))
  with_server(() => {
    ane = new_clerk()
    door = ane.door(ane.street("Goikoa kalea", "Calle Alta"), "left", 100)
    scenarios.start([])
    expect look_up(ane.town, "Alta", 1) == ("found", [door])

    with db.Pool = db.new_pool(), db.Db = test_db.of_scene() {
      _ = db.execute("""
        insert into street_name (town_id, street_id, name_eu, name_es, core_eu, core_es, since)
        values (1, 1, 'Goikoa kalea', 'Calle Alta', {eu}, {es}, now())
        """)
    }

    scenarios.kill()
    since = scenarios.checkpoint()
    scenarios.start([])
    expect since.exit_codes() == [1] and since.was_logged("street_name 2 has cores from another")
  })
}

// ## Against a plain model

fn wish_json(model: Model, wish: Wish) -> Text {
  at = model.road(wish.road).quarters(wish.quarters)
  spot = "\"side\":\"{side_name(wish.is_left)}\",\"distance_cm\":{at}"
  (number, letter) = wish.plate else return spot
  "{spot},\"number\":{number},\"suffix\":\"{Tag { number, letter }.suffix()}\""
}

fn destination_json(model: Model, wish: Wish) -> Text {
  "\{\"street_id\":{model.road(wish.road).id},{wish_json(model, wish)}}"
}

fn TestClerk.send(self, model: Model, step: Step) -> Reply {
  match step {
    :add(wish) => @change(
      "POST",
      "/streets/{model.road(wish.road).id}/entrances",
      "\{{wish_json(model, wish)}}",
    )
    :move(pick, wish) =>
      @change("POST", "/entrances/{model.door(pick).id}/move", destination_json(model, wish))
    :close(pick) => @close(model.door(pick).id)
    :reopen(pick, wish) => @change(
      "POST",
      "/entrances/{model.door_to_reopen(pick).id}/reopen",
      destination_json(model, wish),
    )
    :correct(pick, opened) => @correct(model.door(pick).id, day_text(opened.day))
    :build(title) => @try_street(title.eu(), title.es(), new_length)
    :rename(pick, title) => @rename(model.road(pick).id, title.eu(), title.es())
    :resize(pick, quarters) => {
      road = model.road(pick)
      @client.put("/streets/{road.id}/length", "\{\"length_cm\":{road.quarters(quarters + 2)}}")
    }
    :renumber(pick, reversed) => @renumber(model.road(pick).id, reversed)
    :join(pick, turns, title) => {
      parts = model.parts(pick, turns).map(((road, turn)) => (road.id, turn))
      @join(parts, title.eu(), title.es())
    }
    :divide(pick, quarters, first, second) => {
      road = model.road(pick)
      at_cm = road.quarters(quarters)
      @divide_into(road.id, at_cm, (first.eu(), first.es()), (second.eu(), second.es()))
    }
  }
}

// The ids that the server gave to whatever a step made.
fn ids_in(reply: Reply, step: Step) -> List<Int> {
  if reply.status() != 201 { return [-1, -2] }
  if step is :divide(_, _, _, _) { return [reply.int_at("first.id"), reply.int_at("second.id")] }
  [reply.int_at("id")]
}

// Takes the step in both the server and the model, and returns its outcome.
fn take_step(clerk: TestClerk, edit model: Model, step: Step, day: Int? = none) -> Text {
  reply = TestClerk { ..clerk, effective: day.map(day_text) }.send(model, step)
  expect outcome(reply) == model.take_step(step, ids_in(reply, step), day)
  outcome(reply)
}

fn take_steps(clerk: TestClerk, edit model: Model, steps: [Step]) {
  for step in steps { _ = take_step(clerk, edit model, step) }
}

fn modeled_addresses(models: [Model]) -> List<Text> {
  models.flat_map(model => copy model.history).sorted_by(entry => entry.door.id).map(entry => {
    (door, title) = (entry.door, entry.title)
    "{door.id}|{door.road}|{title.eu()}|{title.es()}|{side_name(door.is_left)}|{door.at}"
      + "|{door.tag.number}|{door.tag.suffix()}|{entry.is_current()}"
      + "|{day_text(entry.first_day)}|{day_text(entry.last_day)}"
  })
}

// A name as it was saved, with no kind, and as a square and its passage.
fn variants(own: Phrase) -> List<Phrase> {
  bare = Phrase { ..own, kind: none, inner: none }
  [own, bare, Phrase { ..bare, kind: :square }, Phrase { ..bare, kind: :passage, inner: :square }]
}

// Asks for each name and address that there has been, in both languages and with other kinds, and
// for some that are only like it.
fn expect_same_searches(town: Int, model: Model) {
  var questions = List<(Phrase, Tag)>()
  for entry in model.history {
    (phrases, tag) = (entry.title.phrases(), entry.door.tag)
    for asked in phrases.flat_map(variants) { questions.push_unique((asked, tag)) }
    questions.push_unique((phrases[0], Tag { ..tag, letter: 26 }))
    for (_, other) in model.names.filter(((road, _)) => road == entry.door.road) {
      questions.push_unique((other.phrases()[1], tag))
    }
  }

  for (asked, tag) in questions {
    expect look_up(town, asked.text(), tag.number, tag.suffix()) == model.search(asked, tag)
  }

  for asked in Set.of(model.names.flat_map(((_, title)) => title.phrases().flat_map(variants))) {
    expect streets_named(town, asked.text()) == model.roads_named(asked)
  }
}

fn title_of(eu_word: Word, es_word: Word, style: Style = :street) -> Title {
  Title { style, eu_word, es_word }
}

fn wish_for(road: Pick, is_left: Bool, quarters: Pick) -> Wish { Wish { road, is_left, quarters } }

const build_baja: Step = :build(title_of(:alta, :baja))
const add_baja_1: Step = :add(wish_for(0, true, 1))
const add_baja_3: Step = :add(wish_for(0, true, 4))
const add_baja_1a: Step = :add(wish_for(0, true, 2))

// Roads 0, 1 and 2 are Calle de la baja, Calle de la mayor and Plaza de la nueva.
const opening_roads: List<Step> = [
  build_baja,
  :build(title_of(:mayor, :mayor)),
  :build(title_of(:baja, :nueva, :square)),
]

const opening_doors: List<Step> = [
  add_baja_1,
  add_baja_3,
  :add(wish_for(1, true, 0)),
  :add(wish_for(1, false, 2)),
  add_baja_1a,
  :add(wish_for(2, true, 0)),
]

// A pick counts back from the newest doorway, so this has to follow opening_doors.
const close_baja_1a: Step = :close(1)

// Returns the steps' outcomes. A second town has the same names, and its clerk tries each step
// first.
fn compare_with_model(steps: [Step]) -> List<Text> {
  (ane, jon) = (new_clerk(), new_clerk("jon"))
  var model = Model {}, abroad = Model {}, outcomes = List<Text>()
  take_steps(jon, edit abroad, opening_roads + [add_baja_1])
  take_steps(ane, edit model, opening_roads + opening_doors + [close_baja_1a])

  before = rows_out_of_reach()
  for step in steps {
    intrusion = if step is :build(_) { none } else { outcome(jon.send(model, step)) }
    outcomes.push(take_step(ane, edit model, step))
    if intrusion is some(refusal) {
      expect refusal == if outcomes.last() == "400" { "400" } else { "403 other_town" }
    }

    expect saved_addresses() == modeled_addresses([model, abroad])
  }

  expect rows_out_of_reach() == before
  for road in model.roads {
    doors = model.doors_on(road.id).sorted_by(door => (door.at, door.tag.number, door.tag.letter))
    expect plates_on(road.id) == doors.map(door => "{door.tag.number}{door.tag.suffix()}").join(" ")
  }

  expect_same_searches(ane.town, model)
  expect_same_searches(jon.town, abroad)
  outcomes
}

type Steps = List<Step> where it.size <= 20

test "the server numbers and finds every doorway as a plain model does" (steps: Steps) {
  set_time_limit(120s)
  with_server(() => _ = compare_with_model(steps))
}

// Leaves two words, which are those of the opening's square.
fn alike(title: Title) -> Title {
  words: [Word; 2] = [:baja, :nueva]
  Title { ..title, eu_word: words[Int(title.eu_word) % 2], es_word: words[Int(title.es_word) % 2] }
}

fn with_alike_names(step: Step) -> Step {
  match step {
    :build(title) => :build(alike(title))
    :rename(road, title) => :rename(road, alike(title))
    :join(road, turns, title) => :join(road, turns, alike(title))
    :divide(road, quarters, first, second) => :divide(road, quarters, alike(first), alike(second))
    else => step
  }
}

test "the model agrees in a town whose names are all alike" (steps: Steps) {
  set_time_limit(120s)
  passage: List<Step> = [
    :build(title_of(:nueva, :nueva, :passage_of_square)),
    :add(wish_for(3, true, 1)),
    :add(wish_for(3, true, 3)),
  ]

  with_server(() => _ = compare_with_model(passage + steps.map(with_alike_names)))
}

// The days that a run passes through. Some share a month or a year, and the last is tomorrow.
const calendar: [Int] = [
  19700101, 19880410, 19950531, 19950601, 19950602, 19950630, 19951231, 19960101, 20270228,
  20270301, 20270302,
]

// A run mostly goes forward in time, or few of its steps would be accepted.
table Pace | shift: Int | is_dated: Bool {
  same_day | 0          | true
  next_day | 1          | true
  later    | 2          | true
  back     | -1         | true
  undated  | 0          | false
}

// Pairs of addresses that break rule 7 of NOTES.md, found without the model. A correction can put
// a doorway's first address before another doorway's that was entered earlier.
fn overlaps() -> List<List<Text?>> {
  test_db.rows("""
    select one.id, other.id from address one join address other on one.id < other.id
    where (one.entrance_id = other.entrance_id
        or (one.street_id, one.number, one.suffix) = (other.street_id, other.number, other.suffix))
      and (one.last_day <= other.first_day) is not true
      and (other.reason = 'added' and other.last_day <= one.first_day) is not true
    """)
}

// Pairs of addresses that break rule 6 in some day's list, found without the model.
fn descents() -> List<List<Text?>> {
  test_db.rows("""
    with held as (select *, daterange(first_day, last_day) as days from address)
    select near.id, far.id from held near join held far using (street_id, side)
    where near.days && far.days and near.distance_cm < far.distance_cm and near.number > far.number
    """)
}

// Asks for each address that there has been, and one like it, around its first and last days.
fn expect_same_dated_searches(town: Int, model: Model) {
  var questions = List<(Phrase, Tag, Text)>()
  for entry in model.history {
    (asked, tag) = (entry.title.phrases()[1], entry.door.tag)
    for day in calendar.filter(day => day == entry.first_day or day == entry.last_day) {
      for size in [4, 7, 10] { questions.push_unique((asked, tag, day_text(day)[..size])) }
    }

    for on in ["1969-12-31", "1995-06-01", "2030"] { questions.push_unique((asked, tag, on)) }
    questions.push_unique((asked, Tag { ..tag, letter: 26 }, "1995"))
  }

  for (asked, tag, on) in questions {
    expect look_back(town, asked.text(), tag.number, on, tag.suffix())
      == model.search_on(asked, tag, on)
  }
}

// Returns the steps' outcomes.
fn compare_days_with_model(steps: [(Step, Pace)]) -> List<Text> {
  ane = new_clerk()
  var model = Model {}, outcomes = List<Text>(), at = 0
  take_steps(ane, edit model, opening_roads + opening_doors)
  _ = take_step(ane, edit model, close_baja_1a, calendar[1])

  for (step, pace) in steps {
    at = (at + pace.shift).floor_mod(calendar.size)
    has_day = pace.is_dated and step is not :resize(_, _) | :correct(_, _)
    outcomes.push(take_step(ane, edit model, step, if has_day { calendar[at] } else { none }))
    expect saved_addresses() == modeled_addresses([model])
    expect overlaps().is_empty() and descents().is_empty()
    expect not model.has_doorway_across_the_road()
  }

  expect_same_dated_searches(ane.town, model)
  for road in Set.of(model.names.map(((road, _)) => road)) {
    for day in calendar {
      expect standing_on(road, day_text(day)) == model.standing_on(road, day)
        .map(door => (door.id, "{door.tag.number}{door.tag.suffix()}"))
    }
  }

  outcomes
}

type PacedSteps = List<(Step, Pace)> where it.size <= 20

test "the model agrees on each change's day, and on who had an address when" (steps: PacedSteps) {
  set_time_limit(120s)
  with_server(() => _ = compare_days_with_model(steps))
}

type Corrections = List<(Pick, Opened)> where it.size <= 12

// Few generated runs have a past that gets in a correction's way. This one has a reused plate, a
// street that's numbered from its other end, and a name that has come back.
fn tangled_past(corrections: [(Pick, Opened)]) -> List<(Step, Pace)> {
  past: List<(Step, Pace)> = [
    (:add(Wish { ..wish_for(0, true, 2), plate: (1, 1) }), :later),
    (:renumber(0, true), :next_day),
    (:add(wish_for(0, true, 0)), :next_day),
    (:rename(1, title_of(:vieja, :vieja)), :same_day),
    (:rename(2, title_of(:mayor, :mayor)), :same_day),
    (:add(wish_for(2, true, 3)), :same_day),
  ]

  past + corrections.map(((door, opened)) => (Step.correct(door, opened), Pace.same_day))
}

test "the model agrees on corrections to a tangled past" (corrections: Corrections, then: Step) {
  set_time_limit(120s)
  with_server(
    () => _ = compare_days_with_model(tangled_past(corrections) + [(then, Pace.next_day)])
  )
}

// A road is turned around, gets a doorway that's then corrected, and something else happens.
data Round { pace: Pace, wish: Wish, opened: Opened, then: Step }
type Rounds = List<Round> where it.size <= 4

test "the model agrees on a road that has one reversal after another" (rounds: Rounds) {
  set_time_limit(120s)
  var steps = List<(Step, Pace)>()
  for round in rounds {
    steps.push((:renumber(1, true), round.pace))
    for step in [Step.add(Wish { ..round.wish, road: 1 }), :correct(0, round.opened), round.then] {
      steps.push((step, :next_day))
    }
  }

  with_server(() => _ = compare_days_with_model(steps))
}

// Every answer comes from these rows, so none can depend on the mistakes.
test "once mistyped days are put right, nothing that's saved shows them" (mistakes: Corrections) {
  set_time_limit(120s)
  with_server(() => {
    ane = new_clerk()
    (street, doors) = renumbered_mayor(ane)
    all = doors + [ane.door(street, "right", 0)]
    before = saved_register()
    for (pick, opened) in mistakes {
      right_day = day_in(addresses_of(all[pick])[0], "first_day")
      _ = ane.correct(all[pick], day_text(opened.day))
      expect outcome(ane.correct(all[pick], right_day)) == "200"
      expect saved_register() == before
    }
  })
}

test "the model agrees on each way that a correction can end" {
  steps = tangled_past([
    (0, :tomorrow),
    (0, :in_1995),
    (2, :in_1996),
    (2, :in_1970),
    (1, :in_1988),
    (2, :in_1988),
    (0, :in_1996),
  ])

  // A doorway is added past where a closed one stood, with a lower number.
  then: List<(Step, Pace)> = [
    (:close(0), :next_day),
    (:add(Wish { ..wish_for(1, false, 1), plate: (8, 0) }), :same_day),
    (:close(0), :undated),
    (:add(wish_for(1, false, 2)), :undated),
    (:correct(0, :in_1996), :same_day),
  ]

  with_server(() => {
    expect compare_days_with_model(steps + then).last_items(12) == [
      "400",
      "409 before_name",
      "409 after_last_day",
      "409 number_taken",
      "409 before_reversal",
      "200",
      "200",
      "409 out_of_sequence",
      "201",
      "200",
      "201",
      "409 out_of_order",
    ]
  })
}

// A generated run may have few steps that are accepted.
fn every_kind_of_step() -> List<Step> {
  [
    :add(Wish { ..wish_for(0, true, 2), plate: (1, 1) }),
    :reopen(0, wish_for(0, true, 2)),
    :move(0, wish_for(0, true, 3)),
    :move(1, Wish { ..wish_for(1, false, 4), plate: (8, 0) }),
    :add(wish_for(1, false, 3)),
    :renumber(0, true),
    :join(0, Turns { first: true, second: false, more: [true] }, title_of(:baja, :vieja)),
    :resize(0, 4),
    :build(title_of(:larga, :alta)),
    :divide(0, 1, title_of(:mayor, :baja), title_of(:alta, :nueva, :square)),
    :rename(0, title_of(:vieja, :alta)),
    :close(3),
    :reopen(0, wish_for(2, true, 1)),
    :correct(2, :in_1970),
  ]
}

test "the model agrees on a run in which every kind of step is accepted" {
  with_server(() => {
    expect compare_with_model(every_kind_of_step())
      .all(status => status == "200" or status == "201")
  })
}

test "the model agrees on that run when two steps fall on each day" {
  steps = every_kind_of_step()
  paced = List.filled_by(
    steps.size,
    i => (steps[i], if i % 2 == 0 { Pace.next_day } else { Pace.same_day }),
  )
  with_server(() => {
    expect compare_days_with_model(paced).all(status => status == "200" or status == "201")
  })
}

// Road 0 is Calle de la baja, with 1, 1A and 3. The newest road is the last.
test "the model agrees on which plates are kept, whatever the new streets are called" {
  set_time_limit(120s)
  (same, other) = (title_of(:alta, :baja), title_of(:vieja, :vieja))
  title = each(
    same,
    title_of(:larga, :alta, :bare),
    title_of(:alta, :alta, :square),
    title_of(:larga, :larga),
  )
  (made, road): (Step, Pick) = each(
    (:divide(0, 3, title, other), 2),
    (:divide(0, 3, other, title), 3),
    (:join(0, Turns { first: true, second: false }, title), 1),
  )

  // It's the name that it was made with that counts.
  renamed: Step = :rename(road, each(same, title_of(:larga, :larga)))
  with_server(() => {
    added = [4, 0, 0].map(quarters => Step.add(wish_for(road, true, quarters)))
    outcomes = compare_with_model([made, added[0], added[1], renamed, added[2], added[0]])
    expect outcomes.all(status => status == "200" or status == "201")
  })
}

test "two clerks who change one street at once leave it as if they had taken turns" {
  set_time_limit(120s)

  // Neither step changes what the other one picks.
  (one, other): (Step, Step) = each(
    (:add(wish_for(0, true, 3)), :renumber(0, true)),
    (:add(wish_for(0, true, 4)), :reopen(0, wish_for(0, true, 4))),
    (:move(0, wish_for(0, true, 0)), :renumber(0, false)),
    (:move(0, wish_for(0, true, 3)), :rename(0, title_of(:vieja, :alta))),
  )

  with_server(() => {
    ane = new_clerk()
    clerks = [ane, add_clerk(ane.town, "jon")]
    var model = Model {}
    take_steps(ane, edit model, [build_baja, add_baja_1, add_baja_3, add_baja_1a, :close(2)])

    steps = [one, other]
    replies = simulate(only: [], () => tasks.map_index(2, i => clerks[i].send(model, steps[i])))
    expect replies.all(reply => reply.status() < 300)

    in_turn = [[0, 1], [1, 0]].map(order => {
      var after = copy model
      for i in order { _ = after.take_step(steps[i], ids_in(replies[i], steps[i])) }
      modeled_addresses([after])
    })

    expect in_turn.has(saved_addresses())
  })
}

test "once the office has ended a clerk's access, none of their changes under way is saved" {
  set_time_limit(120s)
  (method, ending) = each(("POST", "/token"), ("DELETE", ""))
  body_time = each(0s, 2s)
  steps: List<Step> = [
    :add(wish_for(0, true, 3)),
    :build(title_of(:larga, :vieja)),
    :rename(0, title_of(:nueva, :alta)),
    :renumber(0, true),
  ]

  with_server(() => {
    ane = new_clerk()
    var model = Model {}
    take_steps(ane, edit model, [build_baja, add_baja_1])

    sender = TestClerk { ..ane, client: ane.client.with_slow_body(body_time) }
    seen = simulate(only: [], () => tasks.map_index(steps.size + 1, i => {
      if i < steps.size {
        expect sender.send(model, steps[i]).status() is 200 | 201 | 401
        return []
      }

      _ = tasks.sleep(body_time / 4)
      expect office().call(method, "/clerks/{ane.id}{ending}", "").status() < 300
      saved_register()
    }))

    expect seen[steps.size] == saved_register()
  })
}

// ## Faults, and rules that cover every route

test "a retry doesn't add a second doorway, even if a reply is lost" {
  with_server(() => {
    ane = new_clerk()
    street = ane.street("Goikoa", "Alta")
    retrying = TestClerk { ..ane, client: ane.client.with_header("idempotency-key", "k") }
    _ = simulate(only: [:lost_reply], () => retrying.try_door(street, "left", 100))
    expect retrying.try_door(street, "left", 100).status() == 201
    expect plates_on(street) == "1"
  })
}

test "whatever fails, a join happens whole or not at all" {
  set_time_limit(5m)
  with_server(() => {
    ane = new_clerk()
    (upper, lower) = (ane.street("Goikoa", "Alta"), ane.street("Behekoa", "Baja"))
    doors = [ane.door(upper, "left", 100), ane.door(lower, "left", 100)]
    reply = simulate(() => ane.join([(upper, false), (lower, false)], "Luzea", "Larga"))

    street_count = streets_of(ane.town).size
    if reply.end is :status(201) { expect street_count == 1 }
    expect (street_count, address_of(doors[0]), address_of(doors[1])) is (1, "Larga 1", "Larga 3")
      | (2, "Alta 1", "Baja 1")
    expect look_up(ane.town, "Baja", 1) == ("found", [doors[1]])
  })
}

// What a route with a bug might send. Entrances 1 and 2 are numbers 1 and 3 of street 1, and
// entrance 3 is closed.
fn add_address(entrance: Int, side: Str, number: Int, distance_cm: Int = 900) {
  _ = db.execute("""
    insert into address (town_id, entrance_id, street_id, name_eu, name_es, side, distance_cm,
      number, suffix, reason, since)
    values (1, {entrance}, 1, 'Goikoa', 'Alta', {side}, {distance_cm}, {number}, '', 'moved', now())
    """)
}

test "the database refuses a shared plate or a rewritten history, whoever writes it" {
  with_server(() => {
    ane = new_clerk()
    street = ane.street("Goikoa", "Alta")
    doors = [100, 500, 900].map(at => ane.door(street, "left", at))
    _ = (ane.close(doors[2]), ane.door(street, "right", 0))

    with db.Pool = db.new_pool(), db.Db = test_db.of_scene() {
      expect is_refused_by("one_door_per_plate", () => add_address(3, "left", 3))
      expect is_refused_by("one_address_per_door", () => add_address(2, "left", 5))
      expect is_refused_by("odd_on_the_left", () => add_address(3, "right", 5))
      expect is_refused_by("address_is_kept", () => _ = db.execute("delete from address"))
      expect is_refused_by("address_only_ends_or_is_redated", () => {
        _ = db.execute("update address set number = 9 where entrance_id = 2")
      })

      expect is_refused_by("address_only_ends_or_is_redated", () => {
        _ = db.execute("update address set until = null, last_day = null where entrance_id = 3")
      })

      for last_day in [some("2027-02-28"), none] {
        expect is_refused_by("last_day_ends_it", () => {
          _ = db.execute("""
            update address set until = now(), last_day = {last_day}::text::date
            where entrance_id = 4
            """)
        })
      }

      expect is_refused_by("addresses_follow_their_street", () => {
        _ = db.execute("update street set ended_at = now()")
      })

      expect is_refused_by("street_name_is_", () => _ = db.execute("delete from street_name"))
      add_address(3, "left", 5)
    }
  })
}

// Address 1 has ended, 2 is the same doorway's next, and 3 is another doorway's first.
test "the database lets a first address have another first day, and nothing else with it" {
  with_server(() => {
    ane = new_clerk()
    street = ane.street("Goikoa", "Alta")
    _ = ane.door(street, "left", 100)
    _ = (ane.on("1995-06-01").rename(street, "Behekoa", "Baja"), ane.door(street, "left", 500))

    with db.Pool = db.new_pool(), db.Db = test_db.of_scene() {
      rewrites: List<sql.Statement> = [
        "update address set first_day = '1990-01-01' where id = 2",
        "update address set first_day = '1990-01-01', last_day = '1996-01-01' where id = 1",
        "update address set first_day = '1990-01-01', until = until + '1 day' where id = 1",
        "update address set first_day = '1990-01-01', since = since - '1 day'::interval where id = 1",
        "update address set first_day = '1990-01-01', number = 9 where id = 1",
        "update address set first_day = null, until = now(), last_day = '2027-03-01' where id = 3",
      ]

      for rewrite in rewrites {
        expect is_refused_by("address_only_ends_or_is_redated", () => _ = db.execute(rewrite))
      }

      expect is_refused_by("last_day_ends_it", () => {
        _ = db.execute("update address set first_day = '1995-06-02' where id = 1")
      })

      expect db.execute("update address set first_day = '1990-01-01' where id in (1, 3)") == 2
    }
  })
}

test "the database refuses numbers that go down along a side, whoever writes them" {
  with_server(() => {
    ane = new_clerk()
    street = ane.street("Goikoa", "Alta")
    doors = [100, 500, 900].map(at => ane.door(street, "left", at))
    _ = ane.close(doors[2])

    with db.Pool = db.new_pool(), db.Db = test_db.of_scene() {
      for at in [0, 100, 499] {
        expect is_refused_by("numbers_never_go_down", () => add_address(3, "left", 5, at))
      }

      // A level door, the other side and a past address are no obstacle.
      for (side, number, at) in [("left", 9, 500), ("right", 8, 0), ("right", 2, 700)] {
        add_address(3, side, number, at)
        _ = ane.close(doors[2])
      }

      _ = ane.close(doors[0])
      expect is_refused_by("numbers_never_go_down", () => add_address(3, "left", 1, 501))
    }
  })
}

// What an import of old records might send.
fn add_past_address(eu: Str, es: Str) {
  _ = db.execute("""
    insert into address (town_id, entrance_id, street_id, name_eu, name_es, side, distance_cm,
      number, suffix, reason, since, until, last_day)
    values (1, 1, 1, {eu}, {es}, 'left', 0, 7, '', 'added', now(), now(), '2027-03-01')
    """)
}

test "the database refuses a past address that no search would read" {
  with_server(() => {
    ane = new_clerk()
    street = ane.street("Goikoa", "Alta")
    door = ane.door(street, "left", 100)
    _ = (ane.rename(street, "Behekoa", "Baja"), ane.street("Luzea", "Larga"))

    with db.Pool = db.new_pool(), db.Db = test_db.of_scene() {
      for (eu, es) in [("Luzea", "Larga"), ("Goikoa", "Vieja"), ("Zaharra", "Alta")] {
        expect is_refused_by("address_name_is_listed", () => add_past_address(eu, es))
      }

      add_past_address("Goikoa", "Alta")
    }

    expect look_up(ane.town, "Alta", 7) == ("found", [door])
  })
}

// The town has two streets, each with a doorway. A join made the second.
fn clerk_of_small_town(name: Str) -> TestClerk {
  clerk = new_clerk(name)
  roads = List.filled_by(3, i => clerk.street("{name} {i} kalea", "Calle {name} {i}"))
  _ = (clerk.door(roads[0], "left", 100), clerk.door(roads[1], "right", 100))
  _ = clerk.join([(roads[1], false), (roads[2], false)], "{name} luzea", "{name} larga")
  clerk
}

fn set_up_town(name: Str) -> Customer { Customer { people: [clerk_of_small_town(name).client] } }

// Uses those of the office's routes that setting up a town doesn't.
fn send_office_changes(town: Int, name: Str) {
  _ = office().put("/towns/{town}", named("{name} herria", "Villa de {name}"))
  _ = office().delete("/clerks/{add_clerk(town, "{name} gone").id}")
}

// Sends each route a request that works, and leaves something for each to work on again.
fn set_up_busy_town(name: Str) -> Customer {
  clerk = new_clerk(name).on("2027-03-01")
  spare = add_clerk(clerk.town, "{name} spare")
  roads = List.filled_by(6, i => clerk.street("{name} {i} kalea", "Calle {name} {i}"))
  doors = [100, 500].map(at => clerk.door(roads[0], "left", at))
  for (side, number) in [("left", 3), ("right", 4)] {
    plate = json.object()
      .put("street_id", roads[0])
      .put("side", side)
      .put("distance_cm", 600)
      .put("number", number)
      .put("suffix", "A")
      .finish()

    _ = (clerk.change("POST", "/entrances/{doors[1]}/move", plate), clerk.close(doors[1]))
    _ = clerk.change("POST", "/entrances/{doors[1]}/reopen", plate)
  }

  _ = clerk.close(doors[1])
  given = `{"side":"right","distance_cm":50,"number":2,"suffix":"B"}`
  _ = clerk.close(clerk.client.post("/streets/{roads[0]}/entrances", given).int_at("id"))
  apartment = clerk.apartment(doors[0], "1", name).int_at("id")
  _ = clerk.client.put("/apartments/{apartment}", label_json("2", name))
  _ = clerk.client.put("/streets/{roads[0]}/length", `{"length_cm":20000}`)
  _ = clerk.renumber(roads[0])
  _ = clerk.correct(doors[0], "2027-03-01")
  _ = search(clerk.town, "{name} 0", 1)
  send_office_changes(clerk.town, name)
  _ = clerk.join([(roads[1], false), (roads[2], false)], "{name} luzea", "{name} larga")
  _ = clerk.divide(roads[3], 500, "{name} uno", "{name} dos")
  _ = clerk.end(roads[4])

  Customer {
    people: [clerk.client],
    staff: [office()],
    staff_only: ["/towns/:id/clerks", "/clerks/*", "POST /towns", "PUT /towns/:id"],
    refused: [
      (office(), "POST PUT DELETE /streets/*"),
      (office(), "POST PUT DELETE /entrances/*"),
      (office(), "POST PUT DELETE /apartments/*"),
    ],
    never_changes: [
      ([clerk.client], "select town::text from town"),
      ([clerk.client], "select clerk::text from clerk"),
      ([office()], "select street::text from street"),
      ([office()], "select address::text from address"),
      ([office()], "select apartment::text from apartment"),
    ],
    leavers: [(spare.client, office().new_request("DELETE", "/clerks/{spare.id}", ""))],
  }
}

// This finds each route by itself, including any that's added later.
test "no route lets a clerk change another town" {
  set_time_limit(5m)

  // Reads are public.
  access_test.run(with_server, set_up_busy_town, [:shared("GET /*")], read_rows: test_db.rows)
}

// No clerk may send these. They have a search of their own, since they can end a clerk's token.
const office_writes: [Str] = [
  "POST /towns",
  "PUT /towns/:id",
  "POST /towns/:id/clerks",
  "POST /clerks/:id/token",
  "DELETE /clerks/:id",
]

// Each seed takes most of a minute, and all 128 would take the gate nearly half an hour.
type FewSeeds = request_search.Seed where it < 12

test "no run of requests gets a 500 or breaks one of the database's rules" (seed: FewSeeds) {
  set_time_limit(5m)
  request_search.run(with_server, seed, set_up_town, except: office_writes, requests: 300)
}

fn set_up_office(name: Str) -> Customer {
  clerk = clerk_of_small_town(name)
  send_office_changes(clerk.town, name)
  Customer { people: [office(), clerk.client] }
}

type OfficeSeeds = request_search.Seed where it < 4

test "no run of the office's requests gets a 500 either" (seed: OfficeSeeds) {
  set_time_limit(5m)
  request_search.run(with_server, seed, set_up_office, requests: 300)
}
