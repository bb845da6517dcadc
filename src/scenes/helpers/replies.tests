// Reads the register as anyone may, and sums up the replies for an `expect`.
import json
import server/scenarios { Reply, anonymous }

// The status, and the error's code if there is one, as in "409 name_taken".
pub fn outcome(reply: Reply) -> Text {
  if not reply.body.contains(`"code":`) { return "{reply.status()}" }
  "{reply.status()} {reply.text_at("code")}"
}

// The object at this path in a reply, to read as if it were a reply of its own.
pub fn part_of(reply: Reply, path: Str) -> Reply {
  Reply { end: reply.end, body: reply.json_at(path) }
}

fn items_in(reply: Reply, list: Str = "items") -> List<Reply> {
  List.filled_by(reply.int_at("{list}.size"), i => part_of(reply, "{list}.{i}"))
}

// The items on the first page of a public list.
pub fn list_at(path: Str) -> List<Reply> { items_in(anonymous().get(path)) }

// A day in a reply, which has to be there even if it's null.
pub fn day_in(reply: Reply, path: Str) -> Text { reply.json_at(path).replace(`"`, "") }

// ## An address in a reply

pub fn plate_in(address: Reply) -> Text { "{address.int_at("number")}{address.text_at("suffix")}" }

// As in "Calle Mayor 1A".
pub fn address_in(address: Reply) -> Text {
  "{address.text_at("street_name.es")} {plate_in(address)}"
}

// An address's plate, with its first and last day, as in "3 null..1995-06-01".
pub fn days_in(address: Reply) -> Text {
  "{plate_in(address)} {day_in(address, "first_day")}..{day_in(address, "last_day")}"
}

// ## An entrance

pub fn address_of(entrance: Int) -> Text { address_in(anonymous().get("/entrances/{entrance}")) }

pub fn addresses_of(entrance: Int) -> List<Reply> { list_at("/entrances/{entrance}/addresses") }

pub fn history_of(entrance: Int) -> List<Text> {
  addresses_of(entrance).map(address => "{address.text_at("reason")}: {address_in(address)}")
}

pub fn days_of(entrance: Int) -> List<Text> { addresses_of(entrance).map(days_in) }

// ## Streets

pub fn streets_of(town: Int, query: Str = "") -> List<Int> {
  list_at("/towns/{town}/streets{query}").map(street => street.int_at("id"))
}

pub fn streets_named(town: Int, name: Str) -> List<Int> {
  streets_of(town, "?name={name.percent_encode()}")
}

pub fn name_days_of(street: Int) -> List<Text> {
  list_at("/streets/{street}/names").map(name => day_in(name, "first_day"))
}

// The street's plates, in the order that someone walking along it meets them.
pub fn plates_on(street: Int) -> Text {
  list_at("/streets/{street}/entrances").map(plate_in).join(" ")
}

pub fn standing_in(list: Reply) -> List<(Int, Text)> {
  items_in(list).map(address => (address.int_at("id"), plate_in(address)))
}

// The doorways that stood on a street at the end of a day, with their plates then.
pub fn standing_on(street: Int, day: Str) -> List<(Int, Text)> {
  standing_in(anonymous().get("/streets/{street}/entrances?on={day}"))
}

// ## Searches

pub fn search(town: Int, street: Str, number: Int, suffix: Str = "", on: Str? = none) -> Reply {
  var query = "street={street.percent_encode()}&number={number}&suffix={suffix}"
  if on is some(period) { query.add("&on={period.percent_encode()}") }
  anonymous().get("/towns/{town}/search?{query}")
}

fn doorways_in(reply: Reply, list: Str) -> List<Int> {
  items_in(reply, list).map(candidate => candidate.int_at("entrance.id"))
}

pub fn verdict_in(reply: Reply) -> (Text, List<Int>) {
  status = reply.text_at("status")
  if status == "found" { return (status, [reply.int_at("entrance.id")]) }

  expect json.parse(reply.body).at("entrance").at("id").as_int() is none
  (status, doorways_in(reply, "candidates"))
}

pub fn matched_in(reply: Reply, candidate: Str) -> List<Text> {
  items_in(reply, "{candidate}.matched").map(days_in)
}

// A search's status, and the entrances that it names.
pub fn look_up(town: Int, street: Str, number: Int, suffix: Str = "") -> (Text, List<Int>) {
  reply = search(town, street, number, suffix)
  expect not reply.contains("at_other_times")
  verdict_in(reply)
}

// A search's status, the entrances that it names, and those that had the address at other times.
pub fn look_back(
  town: Int,
  street: Str,
  number: Int,
  on: Str,
  suffix: Str = "",
) -> (Text, List<Int>, List<Int>) {
  reply = search(town, street, number, suffix, on)
  (status, named) = verdict_in(reply)
  (status, named, doorways_in(reply, "at_other_times"))
}
