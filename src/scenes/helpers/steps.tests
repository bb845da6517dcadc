// Sends the model's steps to the server.
import server/scenarios { Reply }
import /src/model { Model, Pick, Step, Style, Tag, Title, Wish, Word, day_text, new_length }
import ./clerks { TestClerk, side_name }
import ./replies { outcome }

pub fn title_of(eu_word: Word, es_word: Word, style: Style = :street) -> Title {
  Title { style, eu_word, es_word }
}

pub fn wish_for(road: Pick, is_left: Bool, quarters: Pick) -> Wish {
  Wish { road, is_left, quarters }
}

// ## The steps that a run opens with

pub const build_baja: Step = :build(title_of(:alta, :baja))
pub const add_baja_1: Step = :add(wish_for(0, true, 1))
pub const add_baja_3: Step = :add(wish_for(0, true, 4))
pub const add_baja_1a: Step = :add(wish_for(0, true, 2))

// Roads 0, 1 and 2 are Calle de la baja, Calle de la mayor and Plaza de la nueva.
pub const opening_roads: List<Step> = [
  build_baja,
  :build(title_of(:mayor, :mayor)),
  :build(title_of(:baja, :nueva, :square)),
]

pub const opening_doors: List<Step> = [
  add_baja_1,
  add_baja_3,
  :add(wish_for(1, true, 0)),
  :add(wish_for(1, false, 2)),
  add_baja_1a,
  :add(wish_for(2, true, 0)),
]

// A pick counts back from the newest doorway, so this has to follow opening_doors.
pub const close_baja_1a: Step = :close(1)

// ## Sending a step

fn wish_json(model: Model, wish: Wish) -> Text {
  at = model.road(wish.road).quarters(wish.quarters)
  spot = "\"side\":\"{side_name(wish.is_left)}\",\"distance_cm\":{at}"
  (number, letter) = wish.plate else return spot
  "{spot},\"number\":{number},\"suffix\":\"{Tag { number, letter }.suffix()}\""
}

fn destination_json(model: Model, wish: Wish) -> Text {
  "\{\"street_id\":{model.road(wish.road).id},{wish_json(model, wish)}}"
}

pub fn send_step(clerk: TestClerk, model: Model, step: Step) -> Reply {
  match step {
    :add(wish) => clerk.change(
      "POST",
      "/streets/{model.road(wish.road).id}/entrances",
      "\{{wish_json(model, wish)}}",
    )
    :move(pick, wish) =>
      clerk.change("POST", "/entrances/{model.door(pick).id}/move", destination_json(model, wish))
    :close(pick) => clerk.close(model.door(pick).id)
    :reopen(pick, wish) => clerk.change(
      "POST",
      "/entrances/{model.door_to_reopen(pick).id}/reopen",
      destination_json(model, wish),
    )
    :correct(pick, opened) => clerk.correct(model.door(pick).id, day_text(opened.day))
    :build(title) => clerk.try_street(title.eu(), title.es(), new_length)
    :rename(pick, title) => clerk.rename(model.road(pick).id, title.eu(), title.es())
    :resize(pick, quarters) => {
      road = model.road(pick)
      clerk.client.put(
        "/streets/{road.id}/length",
        "\{\"length_cm\":{road.quarters(quarters + 2)}}",
      )
    }
    :renumber(pick, reversed) => clerk.renumber(model.road(pick).id, reversed)
    :join(pick, turns, title) => {
      parts = model.parts(pick, turns).map(((road, turn)) => (road.id, turn))
      clerk.join(parts, title.eu(), title.es())
    }
    :divide(pick, quarters, first, second) => {
      road = model.road(pick)
      at_cm = road.quarters(quarters)
      clerk.divide_into(road.id, at_cm, (first.eu(), first.es()), (second.eu(), second.es()))
    }
  }
}

// The ids that the server gave to whatever a step made.
pub fn ids_in(reply: Reply, step: Step) -> List<Int> {
  if reply.status() != 201 { return [-1, -2] }
  if step is :divide(_, _, _, _) { return [reply.int_at("first.id"), reply.int_at("second.id")] }
  [reply.int_at("id")]
}

// Takes the step in both the server and the model, and returns its outcome.
pub fn take_step(clerk: TestClerk, edit model: Model, step: Step, day: Int? = none) -> Text {
  reply = send_step(TestClerk { ..clerk, effective: day.map(day_text) }, model, step)
  expect outcome(reply) == model.take_step(step, ids_in(reply, step), day)
  outcome(reply)
}

pub fn take_steps(clerk: TestClerk, edit model: Model, steps: [Step]) {
  for step in steps { _ = take_step(clerk, edit model, step) }
}

pub fn modeled_addresses(models: [Model]) -> List<Text> {
  models.flat_map(model => copy model.history).sorted_by(entry => entry.door.id).map(entry => {
    (door, title) = (entry.door, entry.title)
    "{door.id}|{door.road}|{title.eu()}|{title.es()}|{side_name(door.is_left)}|{door.at}"
      + "|{door.tag.number}|{door.tag.suffix()}|{entry.is_current()}"
      + "|{day_text(entry.first_day)}|{day_text(entry.last_day)}"
  })
}
