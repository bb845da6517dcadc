// The apartments behind an entrance.
import json
import server/scenarios { anonymous }
import /src/main { with_server }
import ./helpers/clerks { label_json, new_clerk }
import ./helpers/replies { address_in, list_at, outcome, part_of }

with main

test "an apartment keeps its id, and follows its entrance" {
  with_server(() => {
    ane = new_clerk()
    street = ane.street("Luzea", "Larga", 1000)
    door = ane.door(street, "right", 700)
    path = "/apartments/{ane.apartment(door, "2", "ezk.").int_at("id")}"
    _ = ane.divide(street, 400, "Uno", "Dos")
    shown = anonymous().get(path)
    expect shown.text_at("entrance.street_name.es") == "Dos" and shown.text_at("door") == "ezk."
    expect shown.json_at("is_current") == "true"

    _ = ane.close(door)
    expect anonymous().get(path).json_at("is_current") == "false"
    expect outcome(ane.apartment(door, "3", "A")) == "409 entrance_closed"
  })
}

test "two open apartments behind an entrance can't share a label" {
  with_server(() => {
    (ane, jon) = (new_clerk(), new_clerk("jon"))
    door = ane.door(ane.street("Luzea", "Larga"), "right", 700)
    paths = ["A", "B"].map(letter => "/apartments/{ane.apartment(door, "2", letter).int_at("id")}")
    expect outcome(ane.apartment(door, "2 ", "a")) == "409 label_taken"
    expect outcome(ane.apartment(door, " ", "A")) == "400"
    expect outcome(ane.client.put(paths[1], label_json("2", "A"))) == "409 label_taken"
    expect ane.client.put(paths[1], label_json("2", "b")).text_at("door") == "b"

    expect outcome(jon.apartment(door, "3", "A")) == "403 other_town"
    expect outcome(jon.client.put(paths[1], label_json("3", "A"))) == "403 other_town"
    expect outcome(jon.client.post("{paths[0]}/close", "")) == "403 other_town"

    expect ane.client.post("{paths[0]}/close", "").json_at("is_current") == "false"
    expect outcome(ane.client.put(paths[0], label_json("3", "A"))) == "409 apartment_closed"
    expect outcome(ane.client.put(paths[1], label_json("2", "A"))) == "200"
    expect anonymous().get("/entrances/{door}/apartments").int_at("items.size") == 1
  })
}

test "a label's staircase counts, in either case, and a floor has at most 40 characters" {
  with_server(() => {
    ane = new_clerk()
    door = ane.only_door("Kale Nagusia", "Calle Mayor")
    for (staircase, floor, letter, expected) in [
      ("A", "2", "B", "201"),
      ("B", "2", "B", "201"),
      ("a", "2", "b", "409 label_taken"),
    ] {
      label = json.object().put("staircase", staircase).put("floor", floor).put("door", letter)
      expect outcome(ane.client.post("/entrances/{door}/apartments", label.finish())) == expected
    }

    expect outcome(ane.apartment(door, "x".repeat(40), "B")) == "201"
    expect outcome(ane.apartment(door, "x".repeat(41), "B")) == "400"
  })
}

test "an entrance's open apartments are current again once it's reopened, wherever that is" {
  with_server(() => {
    ane = new_clerk()
    door = ane.only_door("Kale Nagusia", "Calle Mayor")
    ids = ["1", "2"].map(floor => ane.apartment(door, floor, "").int_at("id"))
    (first, second) = ("/apartments/{ids[0]}", "/apartments/{ids[1]}")
    _ = (ane.client.post("{second}/close", ""), ane.close(door))
    relabeled = ane.client.put(first, label_json("3", ""))
    expect relabeled.text_at("floor") == "3" and relabeled.json_at("is_current") == "false"

    _ = ane.relocate("reopen", door, ane.street("Goiko kalea", "Calle Alta"), "right", 1000)
    listed = list_at("/entrances/{door}/apartments")
    expect listed.map(apartment => apartment.int_at("id")) == [ids[0]]
    expect listed[0].json_at("is_current") == "true"
    expect address_in(part_of(listed[0], "entrance")) == "Calle Alta 2"
    expect anonymous().get(second).json_at("is_current") == "false"
    expect outcome(ane.client.post("{second}/close", "")) == "409 apartment_closed"
  })
}
