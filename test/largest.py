#!/usr/bin/env python3
"""Runs two copies of the built server on one database. Their clerks race to fill a street, and then
the largest street that's allowed goes through every change."""
import concurrent.futures
import http.client
import json
import os
import subprocess
import time
import urllib.parse

OFFICE = "the-office-token-for-this-script"
PORTS = [int(os.environ["PORT"]), int(os.environ["PORT"]) + 1]
MAX_DOORS = 5000


def call(method, path, body=None, token=None, status=200, port=PORTS[0]):
    connection = http.client.HTTPConnection("127.0.0.1", port, timeout=60)
    headers = {"content-type": "application/json"}
    if token:
        headers["authorization"] = f"Bearer {token}"
    connection.request(method, path, None if body is None else json.dumps(body), headers)
    reply = connection.getresponse()
    text = reply.read()
    connection.close()
    assert reply.status == status, (method, path, reply.status, text[:300])
    return json.loads(text) if text.startswith(b"{") else None


def timed(method, path, *args, **options):
    start = time.monotonic()
    reply = call(method, path, *args, **options)
    print(f"{time.monotonic() - start:6.2f} s  {method} {path[:40]}")
    return reply


def wait_until_up(port):
    for _ in range(600):
        try:
            return call("GET", "/healthz", port=port)
        except ConnectionError:
            time.sleep(0.1)
    raise AssertionError("the server didn't start")


def name(word):
    """A name of the greatest length."""
    return {"eu": word.ljust(200, "ü"), "es": word.ljust(200, "ñ")}


def doors_on(street, on=None):
    doors, after, day = [], "", f"&on={on}" if on else ""
    while after is not None:
        page = call("GET", f"/streets/{street}/entrances?after={urllib.parse.quote(after)}{day}")
        doors += page["items"]
        after = page.get("next")
    return doors


def plates(doors):
    return [(door["number"], door["suffix"]) for door in doors]


def check():
    town = call("POST", "/towns", {"name": name("Town")}, OFFICE, 201)["id"]
    clerk = call("POST", f"/towns/{town}/clerks", {"name": "Ane"}, OFFICE, 201)["id"]
    token = call("POST", f"/clerks/{clerk}/token", None, OFFICE, 201)["token"]

    def add_street(word):
        return call("POST", "/streets", {"name": name(word), "length_cm": 10000}, token, 201)["id"]

    def add_door(street, at, status=201, port=PORTS[0]):
        spot = {"side": "left", "distance_cm": at}
        return call("POST", f"/streets/{street}/entrances", spot, token, status, port)

    def search(word, number, suffix="", **on):
        query = urllib.parse.urlencode(dict(on, street=name(word)["es"], number=number, suffix=suffix))
        return timed("GET", f"/towns/{town}/search?{query}")

    # Every door goes into the same gap, so they all compete for the next letter.
    parts = [add_street(f"Part {i} ") for i in range(100)]
    add_door(parts[0], 10000)
    with concurrent.futures.ThreadPoolExecutor(8) as pool:
        given = list(pool.map(lambda i: add_door(parts[0], i, port=PORTS[i % 2]), range(99)))
    assert len(set(plates(given))) == 99
    assert plates(doors_on(parts[0])) == plates(given) + [(1, "")]

    # The rest are spread over the other parts, since a short street is quicker to add to.
    with concurrent.futures.ThreadPoolExecutor(4) as pool:
        list(pool.map(lambda i: add_door(parts[1 + i % 99], i), range(MAX_DOORS - 101)))

    joining = {"name": name("Whole"), "streets": [{"id": part} for part in parts]}
    joining["effective"] = "1970-01-01"
    whole = timed("POST", "/streets/join", joining, token, 201)["id"]
    spot = {"side": "left", "distance_cm": 5, "effective": "1975-01-01"}
    last = timed("POST", f"/streets/{whole}/entrances", spot, token, 201)
    assert add_door(whole, 6, status=409)["code"] == "street_full"
    ids = [door["id"] for door in doors_on(whole)]
    assert len(ids) == MAX_DOORS

    def correct(day, status=200):
        return timed("PUT", f"/entrances/{last['id']}/first_day", {"first_day": day}, token, status)

    assert correct("1980-01-01")["is_current"]
    early = timed("PUT", f"/streets/{whole}/name", {"name": name("Early"), "effective": "1979-12-31"}, token, 409)
    assert early["code"] == "out_of_sequence"
    assert correct("1975-01-01") == last

    extra = add_street("Extra")
    add_door(extra, 0)
    joining = {"name": name("Too much"), "streets": [{"id": whole}, {"id": extra}]}
    assert call("POST", "/streets/join", joining, token, 409)["code"] == "street_full"

    timed("PUT", f"/streets/{whole}/name", {"name": name("Renamed"), "effective": "1980-01-01"}, token)
    timed("POST", f"/streets/{whole}/renumber", {"effective": "1990-01-01"}, token)
    assert plates(doors_on(whole)) == [(2 * i + 1, "") for i in range(MAX_DOORS)]
    timed("POST", f"/streets/{whole}/renumber", {"reversed": True, "effective": "2000-01-01"}, token)
    early = call("POST", f"/streets/{whole}/renumber", {"effective": "1999-12-31"}, token, 409)
    assert early["code"] == "out_of_sequence"
    division = {"at_cm": 500000, "first": name("First"), "second": name("Second")}
    halves = timed("POST", f"/streets/{whole}/divide", division, token, 201)
    doors = doors_on(halves["first"]["id"]) + doors_on(halves["second"]["id"])
    assert sorted(door["id"] for door in doors) == sorted(ids)

    assert search("Whole", last["number"], last["suffix"])["entrance"]["id"] == last["id"]
    assert search("Renamed", 101)["status"] == "ambiguous"
    assert len(search("Part 0 ", 1, "ZZZ")["candidates"]) == 100

    # The street has ended, but is still listed and searched as it was.
    then = doors_on(whole, on="1990-01-01")
    assert plates(then) == [(2 * i + 1, "") for i in range(MAX_DOORS)]
    assert len(doors_on(whole, on="1974-12-31")) == MAX_DOORS - 1
    dated = search("Renamed", 101, on="1995")
    assert dated["entrance"]["id"] == then[50]["id"] and len(dated["at_other_times"]) == 1

    # A correction is checked against all of that past.
    assert correct("1969-12-31", 409)["code"] == "before_name"
    assert correct("1970-01-01")["last_day"] == "1980-01-01"
    assert len(doors_on(whole, on="1970-01-01")) == MAX_DOORS

    # A full street is divided into a plaza, which keeps its name and its plates, and a travesía.
    plaza = {language: text[:191] for language, text in name("Plaza Kept").items()}
    passage = {language: f"Travesía {text}" for language, text in plaza.items()}
    joining = {"name": plaza, "streets": [{"id": half["id"]} for half in halves.values()]}
    kept = timed("POST", "/streets/join", joining, token, 201)["id"]
    division = {"at_cm": 500000, "first": plaza, "second": passage}
    first = timed("POST", f"/streets/{kept}/divide", division, token, 201)["first"]["id"]
    spot = {"side": "right", "distance_cm": 500000}
    added = timed("POST", f"/streets/{first}/entrances", spot, token, 201)
    assert added["number"] == 2 * MAX_DOORS + 2

    query = urllib.parse.urlencode({"street": plaza["es"], "number": 2})
    assert timed("GET", f"/towns/{town}/search?{query}")["entrance"]["street_id"] == first
    query = urllib.parse.urlencode({"name": plaza["es"]})
    listed = timed("GET", f"/towns/{town}/streets?{query}")["items"]
    assert [street["id"] for street in listed] == [kept, first]

    # The street is made whole and reversed, and its last place is taken by a doorway that's level.
    call("POST", f"/entrances/{added['id']}/close", {}, token)
    call("POST", f"/entrances/{last['id']}/close", {}, token)
    halves = call("GET", f"/streets/{kept}")["successor_ids"]
    joining = {"name": name("C-1 2 "), "streets": [{"id": half} for half in halves]}
    again = timed("POST", "/streets/join", joining, token, 201)["id"]
    timed("POST", f"/streets/{again}/renumber", {"reversed": True}, token)
    nearest = timed("GET", f"/streets/{again}/entrances")["items"][0]
    spot = {"side": nearest["side"], "distance_cm": nearest["distance_cm"]}
    assert timed("POST", f"/streets/{again}/entrances", spot, token, 201)["suffix"] == "A"
    listed = plates(doors_on(again))
    assert len(listed) == MAX_DOORS and listed == sorted(listed)


servers = []
try:
    for port in PORTS:
        settings = dict(os.environ, PORT=str(port), ADMIN_TOKEN=OFFICE)
        with open(f"server-{port}.log", "w") as log:
            servers.append(subprocess.Popen([os.environ["PROGRAM"]], env=settings, stdout=log, stderr=log))
    for port in PORTS:
        wait_until_up(port)
    check()
finally:
    for server in servers:
        server.terminate()
        server.wait()
