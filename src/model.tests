// A slow, plain register for one town, which scenes/against_model.tests compares the server with.
// It's written from SPEC.md, README.md and NOTES.md, and calls none of the server's code.

// ## Names

// There are few words, and both languages use them, so that names come back and cross over.
pub type Word = alta | baja | mayor | nueva | vieja | larga

pub table Kind | eu: Str      | es: Str {
  street       | "kalea"      | "Calle"
  square       | "enparantza" | "Plaza"
  passage      | "zeharkalea" | "Travesía"
}

// A name in one language. `inner` is the Plaza in Travesía de la Plaza Mayor.
pub data Phrase { word: Word, is_basque: Bool, kind: Kind?, inner: Kind? = none }

pub fn Phrase.text(self) -> Text {
  var text = copy @word.name
  for kind in [@inner, @kind].filter_map(kind => kind) {
    text = if @is_basque { "{text} {kind.eu}" } else { "{kind.es} de la {text}" }
  }

  text
}

// The languages put an inner kind in different places.
fn Phrase.differs_only_in_kind(self, other: Phrase) -> Bool {
  @word == other.word
    and @inner == other.inner
    and (@inner is none or @is_basque == other.is_basque)
}

fn Phrase.is_same(self, other: Phrase) -> Bool {
  @differs_only_in_kind(other) and @kind == other.kind
}

fn Phrase.is_short_for(self, other: Phrase) -> Bool {
  @inner is none
    and other.kind is not none
    and Phrase { ..self, inner: @kind }.differs_only_in_kind(other)
}

// The kinds that a road's name has.
pub table Style     | eu: Kind? | es: Kind? | inner: Kind? {
  street            | :street   | :street   | none
  square            | :square   | :square   | none
  passage_of_square | :passage  | :passage  | :square
  street_of_square  | :street   | :street   | :square
  basque_square     | :square   | none      | none
  spanish_street    | none      | :street   | none
  bare              | none      | none      | none
}

pub data Title { style: Style, eu_word: Word, es_word: Word }

pub fn Title.phrases(self) -> [Phrase; 2] {
  [
    Phrase { word: @eu_word, is_basque: true, kind: @style.eu, inner: @style.inner },
    Phrase { word: @es_word, is_basque: false, kind: @style.es, inner: @style.inner },
  ]
}

pub fn Title.eu(self) -> Text { @phrases()[0].text() }
pub fn Title.es(self) -> Text { @phrases()[1].text() }

fn Title.has(self, word: Word) -> Bool { word == @eu_word or word == @es_word }

fn Title.is_taken_by(self, other: Title) -> Bool {
  @phrases().any(own => other.phrases().any(rival => {
    own.differs_only_in_kind(rival)
      and (own.kind == rival.kind or own.kind is none or rival.kind is none)
  }))
}

// ## Days

// A day is a number such as 19950601. Something that's been so since always has this first day.
pub const always_day = 0
pub const still_day = 99_999_999  // the last day of an address that's still held
pub const today = 20270301

pub fn day_text(day: Int) -> Text {
  if day == always_day or day == still_day { return "null" }
  "{day / 10_000}-{(day / 100 % 100).zero_pad(2)}-{(day % 100).zero_pad(2)}"
}

// The days that a search's `on` covers.
fn span_of(on: Str) -> (Int, Int) {
  digits = on.replace("-", "")
  (
    digits.pad_end(8, '0').to_int() else panic("digits"),
    digits.pad_end(8, '9').to_int() else panic("digits"),
  )
}

// ## The register

pub data Road { id: Int, title: Title, length: Int }

// `letter` is 0 for no suffix, 1 for A and so on.
pub data Tag { number: Int, letter: Int = 0 }

pub fn Tag.suffix(self) -> Text {
  if @letter == 0 { "" } else { "ABCDEFGHIJKLMNOPQRSTUVWXYZ"[@letter - 1..@letter] }
}

pub data Doorway { id: Int, road: Int, is_left: Bool, at: Int, tag: Tag, is_open: Bool = true }

// A doorway as it has once been, with its road's name then.
pub data Entry { title: Title, door: Doorway, first_day: Int, last_day: Int = still_day }

pub fn Entry.is_current(self) -> Bool { @last_day == still_day }

// A change's day, and the roads and doorways that it counts for.
pub data Mark { day: Int, roads: List<Int>, doors: List<Int> }

// A renumbering from a road's other end, and the size of the history when it was entered.
pub data Reversal { road: Int, day: Int, entries_before: Int }

pub data Model {
  roads: List<Road> = [],
  doors: List<Doorway> = [],
  names: List<(Int, Title)> = [],       // each name that a road has had
  together: List<(Title, Title)> = [],  // the names that two roads have had at once
  kept: List<(Int, Tag)> = [],          // the plates that a road has from those that it was made of
  history: List<Entry> = [],
  marks: List<Mark> = [],
  reversals: List<Reversal> = [],
  named_on: Map<Int, Int> = Map(),  // the day when each road took its present name
  earliest: Map<Int, Int> = Map(),  // that day for each doorway's road, as it was entered
}

fn Model.remember(edit self, day: Int) {
  var present = List<Entry>()
  for road in @roads {
    for door in @doors_on(road.id) {
      present.push(Entry { title: road.title, door, first_day: day })
    }

    for other in @roads {
      if other.id != road.id { @together.push_unique((road.title, other.title)) }
    }
  }

  for edit entry in @history {
    if not entry.is_current() { continue }
    if present.find(Entry { ..entry, first_day: day }) is some(at) {
      _ = present.remove(at)
    } else {
      entry.last_day = day
    }
  }

  @history.append(present)
}

pub fn Model.doors_on(self, road: Int) -> List<Doorway> {
  @doors.filter(door => door.is_open and door.road == road)
}

fn Model.has_had_both(self, one: Phrase, other: Phrase) -> Bool {
  @together.any(((first, second)) => {
    first.phrases().any(own => own.is_same(one)) and second.phrases().any(own => own.is_same(other))
  })
}

fn Model.is_match(self, asked: Phrase, title: Title) -> Bool {
  kinds = title.phrases().filter_map(own => own.kind)
  title.phrases().any(own => {
    if own.is_short_for(asked) {
      asked.kind == :street or kinds.is_empty() or kinds.any(kind => kind == asked.kind)
    } else if asked.is_short_for(own) {
      asked.kind is none or own.kind == :street or not @has_had_both(asked, own)
    } else {
      asked.is_same(own)
    }
  })
}

pub fn Model.roads_named(self, asked: Phrase) -> List<Int> {
  Set.of(@names.filter(((_, title)) => @is_match(asked, title)).map(((road, _)) => road))
    .keys()
    .sorted()
}

// A search's status, and the doorways that it names.
pub fn Model.search(self, asked: Phrase, tag: Tag) -> (Text, List<Int>) {
  roads = @names.filter(((_, title)) => title.has(asked.word)).map(((road, _)) => road)
  exact = @doors_that_had(entry => entry.door.tag == tag and @is_match(asked, entry.title))
  similar =
    @doors_that_had(entry => entry.door.tag.number == tag.number and roads.has(entry.door.road))

  match (exact.size, similar.size) {
    (0, 0) => ("not_found", [])
    (0, 1) => ("uncertain", similar)
    (0, _) => ("ambiguous", similar)
    (1, _) => ("found", exact)
    else => ("ambiguous", exact)
  }
}

// The same for a period, and the doorways that had the address at other times.
pub fn Model.search_on(self, asked: Phrase, tag: Tag, on: Str) -> (Text, List<Int>, List<Int>) {
  (from, to) = span_of(on)
  ever = @doors_that_had(entry => entry.door.tag == tag and @is_match(asked, entry.title))
  then = @doors_that_had(entry => {
    entry.door.tag == tag
      and @is_match(asked, entry.title)
      and max(from, entry.first_day) <= min(to, entry.last_day)
  })

  named = if then.is_empty() { @search(asked, tag).1 } else { copy then }
  status = match (then.size, named.size) {
    (_, 0) => "not_found"
    (0, 1) => "uncertain"
    (1, _) => "found"
    else => "ambiguous"
  }

  (status, named, ever.filter(id => not named.has(id)))
}

// Each doorway as its last change up to that day left it, if it was then open and on the road.
pub fn Model.standing_on(self, road: Int, day: Int) -> List<Doorway> {
  @doors
    .filter_map(
      door => copy @history.last_where(entry => entry.door.id == door.id and entry.first_day <= day)
    )
    .filter(entry => entry.door.road == road and entry.last_day > day)
    .map(entry => entry.door)
    .sorted_by(door => (door.at, door.tag.number, door.tag.letter))
}

fn Model.doors_that_had(self, test_entry: fn(Entry) -> Bool) -> List<Int> {
  @doors
    .map(door => door.id)
    .filter(id => @history.any(entry => entry.door.id == id and test_entry(entry)))
}

// ## Steps

// A road or a doorway, by its position, or a distance in quarters of a road, so that doorways are
// often level.
pub type Pick = Int where 0 <= it <= 4

pub type SmallNumber = Int where 1 <= it <= 8
pub type SmallLetter = Int where 0 <= it <= 2

// `plate` is one that the clerk gives.
pub data Wish {
  road: Pick,
  is_left: Bool,
  quarters: Pick,
  plate: (SmallNumber, SmallLetter)? = none,
}

// Whether each part of a join is reversed. There are as many as the town has roads for.
pub data Turns { first: Bool, second: Bool, more: List<Bool> = [] }

// The days that a doorway may be corrected to.
pub table Opened | day: Int {
  always         | always_day
  in_1970        | 19700101
  in_1988        | 19880410
  in_1995        | 19950601
  in_1996        | 19960101
  this_morning   | today
  tomorrow       | today + 1
}

pub type Step =
  | add(wish: Wish)
  | move(door: Pick, wish: Wish)
  | close(door: Pick)
  | reopen(door: Pick, wish: Wish)
  | correct(door: Pick, opened: Opened)
  | build(title: Title)
  | rename(road: Pick, title: Title)
  | resize(road: Pick, quarters: Pick)
  | renumber(road: Pick, reversed: Bool)
  | join(road: Pick, turns: Turns, title: Title)
  | divide(road: Pick, quarters: Pick, first: Title, second: Title)

pub const new_length = 1 << 20

pub fn Model.road(self, pick: Int) -> Road { @roads[pick % @roads.size] }

// Counts from the newest doorway.
pub fn Model.door(self, pick: Int) -> Doorway { @doors[@doors.size - 1 - pick % @doors.size] }

// Prefers a closed doorway, or few would be reopened.
pub fn Model.door_to_reopen(self, pick: Int) -> Doorway {
  closed = @doors.filter(door => not door.is_open)
  if closed.is_empty() { @door(pick) } else { closed[pick % closed.size] }
}

pub fn Model.parts(self, pick: Int, turns: Turns) -> List<(Road, Bool)> {
  reversed = [turns.first, turns.second] + turns.more
  List.filled_by(min(reversed.size, @roads.size), i => (@road(pick + i), reversed[i]))
}

pub fn Road.quarters(self, count: Int) -> Int { @length * count / 4 }

// A reply's status and code, as in "409 name_taken".
data Refused { outcome: Text }

// Returns the outcome that the server owes. `ids` are those that it gave to whatever is new.
pub fn Model.take_step(edit self, step: Step, ids: [Int], effective: Int? = none) -> Text {
  if step is :correct(pick, opened) { return @correct(@door(pick).id, opened.day) }
  if (effective else today) > today { return "400" }
  mark = @mark_of(step, ids, effective)
  var next = copy self
  var refusal: Text? = none
  next.apply(step, ids) catch refused { refusal = refused.outcome }

  // Those three are refused whatever their day.
  if refusal is some(outcome) and outcome is "400" | "409 entrance_closed" | "409 entrance_open" {
    return outcome
  }

  if @is_out_of_sequence(mark) { return "409 out_of_sequence" }
  if refusal is some(outcome) { return outcome }

  is_idle = match step {
    :rename(pick, title) => @road(pick).title == title
    :move(_, _) => next.doors == @doors
    else => false
  }

  if mark.day != always_day and not is_idle { next.marks.push(mark) }
  next.remember(mark.day)
  if next.history.any(entry => entry.last_day < entry.first_day) { return "409 out_of_sequence" }

  if not is_idle {
    for (road, _) in copy next.names[@names.size..] { next.named_on[road] = mark.day }
  }

  if step is :renumber(pick, true) {
    next.reversals.push(Reversal {
      road: @road(pick).id,
      day: mark.day,
      entries_before: @history.size,
    })
  }

  if step is :add(wish) {
    next.earliest[ids[0]] = @named_on.get(@road(wish.road).id) else panic("it has a name")
  }

  self = next
  if step is :add(_) | :build(_) | :join(_, _, _) | :divide(_, _, _, _) { "201" } else { "200" }
}

// It tries the day, and looks at the whole history that would leave.
fn Model.correct(edit self, id: Int, day: Int) -> Text {
  if day > today { return "400" }
  if day < (@earliest.get(id) else panic("it was entered")) { return "409 before_name" }

  var next = copy self
  at = @history.find_where(entry => entry.door.id == id) else panic("it has an address")
  turns = @reversals.filter(turn => turn.road == @history[at].door.road)
  if turns.any(turn => turn.entries_before <= at and day < turn.day) {
    return "409 before_reversal"
  }

  next.history[at].first_day = day
  if next.history.any(entry => entry.last_day < entry.first_day) { return "409 after_last_day" }
  if next.has_shared_plate() { return "409 number_taken" }
  if next.has_list_out_of_order() { return "409 out_of_order" }

  self = next
  "200"
}

fn Model.has_shared_plate(self) -> Bool {
  @history.any(one => @history.any(other => {
    one.door.id != other.door.id
      and (one.door.road, one.door.tag) == (other.door.road, other.door.tag)
      and one.first_day < other.last_day
      and other.first_day < one.last_day
  }))
}

fn Model.has_list_out_of_order(self) -> Bool {
  @history.any(entry => {
    side = @standing_on(entry.door.road, entry.first_day)
      .filter(door => door.is_left == entry.door.is_left)

    not side.sorted_by(door => (door.at, door.tag.number)).map(door => door.tag.number).is_sorted()
  })
}

// True if some day's list has a doorway that's measured from what was then its road's far end.
pub fn Model.has_doorway_across_the_road(self) -> Bool {
  for at, entry in @history {
    turns = @reversals.filter(turn => turn.road == entry.door.road)
    as_entered = turns.count(turn => turn.entries_before <= at) % 2
    for day in [entry.first_day] + turns.map(turn => turn.day) {
      is_listed = entry.first_day <= day < entry.last_day
      if is_listed and turns.count(turn => turn.day <= day) % 2 != as_entered { return true }
    }
  }

  false
}

fn Model.mark_of(self, step: Step, ids: [Int], effective: Int?) -> Mark {
  (roads, doors): (List<Int>, List<Int>) = match step {
    :add(wish) => ([@road(wish.road).id], [ids[0]])
    :move(pick, wish) => ([@door(pick).road, @road(wish.road).id], [@door(pick).id])
    :close(pick) => ([@door(pick).road], [@door(pick).id])
    :reopen(pick, wish) => ([@road(wish.road).id], [@door_to_reopen(pick).id])
    :build(_) => ([ids[0]], [])
    :rename(pick, _) | :renumber(pick, _) => ([@road(pick).id], [])
    :resize(_, _) | :correct(_, _) => ([], [])
    :join(pick, turns, _) => (@parts(pick, turns).map(((road, _)) => road.id) + ids, [])
    :divide(pick, _, _, _) => (ids + [@road(pick).id], [])
  }

  may_be_older = step is :build(_)
    or (step is :add(_) and not @marks.any(earlier => earlier.roads.has(roads[0])))

  Mark { day: effective else if may_be_older { always_day } else { today }, roads, doors }
}

fn Model.is_out_of_sequence(self, new: Mark) -> Bool {
  @marks.any(earlier => {
    earlier.day > new.day
      and (earlier.roads.any(id => new.roads.has(id)) or earlier.doors.any(id => new.doors.has(id)))
  })
}

fn refuse_if(is_wrong: Bool, outcome: Str) {
  if is_wrong { fail Refused { outcome } }
}

fn Model.apply(edit self, step: Step, ids: [Int]) {
  match step {
    :add(wish) => @doors.push(@placed(ids[0], wish))
    :move(pick, wish) => {
      refuse_if(not @door(pick).is_open, "409 entrance_closed")
      @put(@placed(@door(pick).id, wish))
    }
    :close(pick) => {
      refuse_if(not @door(pick).is_open, "409 entrance_closed")
      @put(Doorway { ..@door(pick), is_open: false })
    }
    :reopen(pick, wish) => {
      refuse_if(@door_to_reopen(pick).is_open, "409 entrance_open")
      @put(@placed(@door_to_reopen(pick).id, wish))
    }
    :correct(_, _) => panic("a correction changes only the history")
    :build(title) => @add_road(Road { id: ids[0], title, length: new_length })
    :rename(pick, title) => {
      road = @road(pick)
      @remove_road(road)
      @add_road(Road { ..road, title })
    }
    :resize(pick, quarters) => {
      (road, length) = (@road(pick), @road(pick).quarters(quarters + 2))
      refuse_if(length == 0, "400")
      refuse_if(@doors_on(road.id).any(door => door.at > length), "409 past_the_end")
      @roads[pick % @roads.size].length = length
    }
    :renumber(pick, reversed) => {
      road = @road(pick)
      @shift(road, 0, road.id, 0, turn: reversed)
      @renumber(road.id)
    }
    :join(pick, turns, title) => {
      parts = @parts(pick, turns)
      refuse_if(parts.size < 2, "400")
      var length = 0, part_of = Map<Int, Int>()
      for part, (road, turn) in parts {
        for door in @doors_on(road.id) { part_of[door.id] = part }
        @shift(road, 0, ids[0], length, turn)
        @remove_road(road)
        length += road.length
      }

      @add_road(Road { id: ids[0], title, length })
      for (road, _) in parts { @pass_on_plates(road, ids[0], title) }
      @renumber(ids[0], part_of)
    }
    :divide(pick, quarters, first, second) => {
      (whole, cut) = (@road(pick), @road(pick).quarters(quarters))
      refuse_if(cut == 0, "400")
      refuse_if(cut == whole.length, "409 past_the_end")
      @remove_road(whole)
      @add_road(Road { id: ids[0], title: first, length: cut })
      @add_road(Road { id: ids[1], title: second, length: whole.length - cut })
      @pass_on_plates(whole, ids[0], first)
      @pass_on_plates(whole, ids[1], second)
      @shift(whole, cut, ids[1], -cut)
      @shift(whole, 0, ids[0], 0)
      for id in ids { @renumber(id) }
    }
  }
}

fn Model.remove_road(edit self, gone: Road) { @roads.retain(road => road.id != gone.id) }

fn Model.add_road(edit self, new: Road) {
  refuse_if(@roads.any(road => new.title.is_taken_by(road.title)), "409 name_taken")
  @roads.push(new)
  @names.push((new.id, new.title))
}

fn Model.put(edit self, changed: Doorway) {
  for edit door in @doors {
    if door.id == changed.id { door = changed }
  }
}

// ## Numbers

// The doorway with this id, new or old, where the clerk wishes it.
fn Model.placed(self, id: Int, wish: Wish) -> Doorway {
  road = @road(wish.road)
  at = road.quarters(wish.quarters)
  others = @doors_on(road.id).filter(door => door.id != id)
  door = Doorway { id, road: road.id, is_left: wish.is_left, at, tag: Tag { number: 0 } }

  if wish.plate is some((number, letter)) {
    given = Doorway { ..door, tag: Tag { number, letter } }
    if objection(given, others) is some(outcome) { fail Refused { outcome } }
    return given
  }

  if @doors.first_where(was => was.id == id and was.road == road.id) is some(was) {
    kept = Doorway { ..door, tag: was.tag }
    if objection(kept, others) is none { return kept }
  }

  Doorway { ..door, tag: @new_tag(door, others) }
}

fn objection(door: Doorway, others: [Doorway]) -> Text? {
  if door.is_left != (door.tag.number % 2 == 1) { return "400 wrong_side" }
  if others.any(other => other.tag == door.tag) { return "409 number_taken" }

  side = others.filter(other => other.is_left == door.is_left) + [door]
  numbers = side.sorted_by(one => (one.at, one.tag.number)).map(one => one.tag.number)
  if numbers.is_sorted() { none } else { "409 out_of_order" }
}

fn Model.new_tag(self, new: Doorway, others: [Doorway]) -> Tag {
  var low = if new.is_left { -1 } else { 0 }, high = 1000
  for door in others.filter(other => other.is_left == new.is_left) {
    if door.at <= new.at {
      low = max(low, door.tag.number)
    } else {
      high = min(high, door.tag.number)
    }
  }

  var tags = List<Tag>()
  for number in low + 2..high by 2 { tags.push(Tag { number }) }
  level = others.filter(other => (other.is_left, other.at) == (new.is_left, new.at))
  for letter in 1..=26 {
    tag = Tag { number: if low > 0 { low } else { high }, letter }
    if level.all(door => door.tag.number != tag.number or door.tag.letter < letter) {
      tags.push(tag)
    }
  }

  used = @used_plates(new.road)
  tags.first_where(tag => not used.has(tag)) else panic("a run is too short to use up the alphabet")
}

fn Model.used_plates(self, road: Int) -> List<Tag> {
  own = @history.filter(entry => entry.door.road == road).map(entry => entry.door.tag)
  own + @kept.filter(((keeper, _)) => keeper == road).map(((_, tag)) => tag)
}

fn Model.pass_on_plates(edit self, from: Road, to_road: Int, title: Title) {
  if not title.is_taken_by(from.title) { return }
  for tag in @used_plates(from.id) { @kept.push_unique((to_road, tag)) }
}

// Moves the road's open doors that are `from` or further along it, or turns them around.
fn Model.shift(edit self, road: Road, from: Int, to_road: Int, by_cm: Int, turn: Bool = false) {
  for edit door in @doors {
    if not door.is_open or door.road != road.id or door.at < from { continue }
    if turn {
      (door.is_left, door.at) = (not door.is_left, road.length - door.at)
    }

    (door.road, door.at) = (to_road, door.at + by_cm)
  }
}

// Level doors go in the order of the parts that they came from, and then of their old plates.
fn Model.renumber(edit self, road: Int, part_of: Map<Int, Int> = Map()) {
  order = @doors_on(road)
    .sorted_by(door => (door.at, part_of.get(door.id) else 0, door.tag.number, door.tag.letter))

  for at, door in order {
    nearer = order[..at].count(other => other.is_left == door.is_left)
    @put(Doorway { ..door, tag: Tag { number: 2 * nearer + if door.is_left { 1 } else { 2 } } })
  }
}
