# Bilingual Street Register

This is an HTTP service that keeps the addresses of a Basque region's towns in Postgres. Town clerks add,
rename, join, divide and renumber streets, which have a name in Basque (`eu`) and in Spanish (`es`). Every
doorway keeps one id for good. So a school or a licensing office can send an address of any age, and learn
where that doorway is now, or that the address could mean more than one.

## Terms

- A **doorway** is a way into a building from a street. The routes and replies call it an **entrance**.
- A doorway stands on the left or the right `side`, as seen walking from the street's start, and at a
  `distance_cm` from that start. Two that are at the same distance are **level**.
- A **plate** is a doorway's number with its suffix, if it has one, such as 3 or 3A. An **address** is a
  street's name and a plate.
- A name's **kind** is the sort of street that it names, such as calle (kalea) or plaza (enparantza).

## Running it

You need Stet, Postgres 14 or later, and curl 7.82 or later. Paste this page's `sh` blocks into one shell, in
order, from the project's folder. The first builds the server, starts it on a new development database, and
waits until it's up.

```sh
stet build
export ADMIN_TOKEN=$(openssl rand -hex 16)
DATA=$(mktemp -d) kit/bin/with-database tmp/main > server.log 2>&1 &
curl -s -o /dev/null --retry 60 --retry-delay 1 --retry-connrefused 127.0.0.1:8080/healthz || cat server.log
api() { curl -sS -X "$1" "127.0.0.1:8080$2" -H "Authorization: Bearer $TOKEN" --json "$3"; echo; }
get() { curl -sS "127.0.0.1:8080$1"; echo; }
```

The server creates its own tables. On that first start, server.log gets a Postgres error, `0A000`, and a
rejected statement, `26000`. **They don't matter,** so long as `ready` follows. Postgres has dropped a query
that it had cached before a table changed, and the migrations carry on to their end.

ADMIN_TOKEN is the regional office's token. The office adds a town and a clerk, and the clerk adds a street
with three doorways.

```sh
TOKEN=$ADMIN_TOKEN
api POST /towns '{"name": {"eu": "Arrasate", "es": "Mondragón"}}'
api POST /towns/1/clerks '{"name": "Ane"}'
TOKEN=$(api POST /clerks/1/token | cut -d'"' -f4)
api POST /streets '{"name": {"eu": "Kale Nagusia", "es": "Calle Mayor"}, "length_cm": 10000}'
api POST /streets/1/entrances '{"side": "left", "distance_cm": 1000}'
api POST /streets/1/entrances '{"side": "left", "distance_cm": 3000}'
api POST /streets/1/entrances '{"side": "left", "distance_cm": 2000}'
```

The doorways get 1, 3 and 1A, since the last stands between the other two. In the replies on this page, `…`
stands for what's left out.

```text
{"id":1,…,"number":1,"suffix":"",…}
{"id":2,…,"number":3,"suffix":"",…}
{"id":3,…,"number":1,"suffix":"A",…}
```

The clerk renumbers the street, so that they run 1, 3 and 5, and then renames it. Anyone can search by an old
address, with no token.

```sh
api POST /streets/1/renumber '{}'
api PUT /streets/1/name '{"name": {"eu": "Askatasun kalea", "es": "Calle Libertad"}}'
get '/towns/1/search?street=Calle+Mayor&number=1&suffix=A'
get '/towns/1/search?street=Kale+Nagusia&number=3'
```

Calle Mayor 1A is `found`. It's entrance 3, which is now Calle Libertad 3.

```text
{"status":"found",
 "entrance":{"id":3,…,"street_name":{"eu":"Askatasun kalea","es":"Calle Libertad"},"number":3,"suffix":"",…},
 "candidates":[]}
```

Kale Nagusia 3 is `ambiguous`, because entrance 2 had it before the renumbering, and entrance 3 after.

```text
{"status":"ambiguous","candidates":[
 {"entrance":{"id":2,…,"number":5,…},"matched":[{…,"number":3,…,"reason":"added",…}]},
 {"entrance":{"id":3,…,"number":3,…},"matched":[{…,"number":3,…,"reason":"renumbered",…}]}]}
```

The examples under Days go on from here. When you've finished, `kill $!` stops the server.

To keep a real register, set DATABASE_URL and ADMIN_TOKEN, and run tmp/main by itself. HOST and PORT default to
127.0.0.1 and 8080. Before upgrading from an older build, stop its copies, which may not start again on the
upgraded database.

## Routes

Below, a NAME is `{"eu", "es"}`, and `?` marks what's optional. A list takes `limit`, and the last page's
`next` as `after`. An error is `{"error", "code"?}`. Each of a clerk's changes also takes `effective?` (see
Days), except to a street's length, an apartment or a first day.

A write that's sent again with the same `Idempotency-Key` header is done once. Use one when you retry, since a
change whose connection to the database was cut can get a 500 and still have been saved.

| Who | Route | Body or query |
|-|-|-|
| Anyone | `GET /towns`, `/towns/:id/search` | See Searching |
| | `GET /towns/:id/streets` | `name?`, past or present |
| | `GET /streets/:id`, and its `/names` | |
| | `GET /streets/:id/entrances` | `on?`, a day |
| | `GET /entrances/:id`, and its `/addresses` and `/apartments` | |
| | `GET /apartments/:id` | |
| The office | `POST /towns`, `PUT /towns/:id` | `name`: NAME |
| | `POST /towns/:id/clerks` | `name` |
| | `GET /towns/:id/clerks`, `POST /clerks/:id/token`, `DELETE /clerks/:id` | |
| A clerk | `POST /streets` | `name`: NAME, `length_cm` |
| | `PUT /streets/:id/name`, `PUT /streets/:id/length` | One of those |
| | `POST /streets/:id/renumber` | `{}`, or `{"reversed": true}` to count from the other end |
| | `POST /streets/join` | `name`: NAME, `streets`: `[{"id", "reversed"?}, …]`, end to end |
| | `POST /streets/:id/divide` | `at_cm`, `first`: NAME, `second`: NAME |
| | `POST /streets/:id/entrances` | `side`, `distance_cm`, `number?`, `suffix?` |
| | `POST /entrances/:id/move`, `POST /entrances/:id/reopen` | The same, and `street_id` |
| | `PUT /entrances/:id/first_day` | `first_day`, a day or null |
| | `POST /entrances/:id/apartments`, `PUT /apartments/:id` | `staircase?`, `floor`, `door?`, all text |
| | `POST /streets/:id/end`, `/entrances/:id/close`, `/apartments/:id/close` | |

## Numbering

The left side has the odd numbers, and the right has the even ones.

- **A new doorway** gets the first free number between its neighbors on that side, or else the
  number before it and the next letter, so one between 3 and 5 is 3A. No other doorway changes. For
  one that already has a plate on its wall, the clerk can give the `number` and `suffix`.
- **Level doorways** are listed by number and then suffix, with or without `on`. A new one that needs a letter
  gets the first unused one after theirs on that number, so one that's level with 3B is 3C.
- **A renumbering, a join or a division** counts each side afresh by distance, with no suffixes.
- **Used plates,** which are those that the street has ever had, are skipped for a new doorway, and for a
  moved or reopened one that's numbered as new, unless the clerk asks for one. A street that a join or a
  division makes with an old street's name keeps that street's used plates, including those that it had itself kept.

## Searching

`GET /towns/:id/search?street=…&number=…&suffix=…` takes a past or present name in either language.
Case, accents, punctuation and words such as "de la" don't matter, and "calle" or "kalea" may be left out.
"How names are compared", below, has the details.

| `status` | Means | The reply has |
|-|-|-|
| `found` | Just one doorway has ever had this address | Its present address, as `entrance`. If it's closed, `is_current` is false |
| `ambiguous` | Several have had it, or none has and several have had something like it | `candidates`, each with its present `entrance` and the dated addresses that `matched` |
| `uncertain` | None has, and one has had something like it | That one, in `candidates` |
| `not_found` | Nothing is like it | Neither |

**With `on`,** which is a day, a month or a year (1995-06-01, 1995-06 or 1995), only the exact addresses
that were held at some time in that period count.

- If one doorway held it then, it's `found`. If several did, it's `ambiguous`, with just those, and `matched`
  has just that period's addresses. On the day of a change, the old and the new address both count.
- If none did, the candidates are the doorways that the search would name without `on`. It's `uncertain`
  for one, `ambiguous` for several and `not_found` for none.
- The reply also has `at_other_times`, since people go on using old numbers. It lists, in the form of
  candidates, each other doorway that has ever had the exact address.

## Days

Days are those of Europe/Madrid, written as YYYY-MM-DD. A change to a street or an entrance takes an
optional `effective`, the day when it was made, which can't be after today. Without one it's dated today.
But an added street then has no day, and nor has an added doorway until its street has a dated change. What
an older build saved before changes had days counts as sent without `effective`, on the day when it was saved.

An address has a `first_day` and a `last_day`, and is held on both. A null `first_day` means since always,
and a null `last_day` that it's still held. A street's names have a `first_day` too. `since` and `until`
say when a change was saved.

**Enter a street's past oldest first, since nothing can be slipped in before a dated change.** One that's
dated before an earlier change to the same street or entrance gets 409 `out_of_sequence`. The same day is
fine. A change to an entrance counts for its street, a move for both, and a join or a division for all its
streets, old and new. A change that's dated today because it had no `effective` counts too.

So begin with the street's oldest name and doorways, and then enter each change under its day.

```sh
api POST /streets '{"name": {"eu": "Goiko kalea", "es": "Calle Alta"}, "length_cm": 10000}'
api POST /streets/2/entrances '{"side": "left", "distance_cm": 1000}'
api POST /streets/2/entrances '{"side": "left", "distance_cm": 3000}'
api POST /streets/2/entrances '{"side": "left", "distance_cm": 2000, "effective": "1988-04-10"}'
api POST /streets/2/renumber '{"effective": "1995-06-01"}'
get '/towns/1/search?street=alta&number=3&on=1990'
get '/streets/2/entrances?on=1990-01-01'
```

In 1990, number 3 was the doorway that's now number 5, and the street had 1, 1A and 3. A list with `on`
has the addresses that stood at the end of that day, even if the street has since ended.

```text
{"status":"found","entrance":{"id":5,…,"number":5,…},…,"at_other_times":[{"entrance":{"id":6,…},…}]}
{"items":[{"id":4,…,"number":1,"suffix":"",…},{"id":6,…,"number":1,"suffix":"A",…},{"id":5,…,"number":3,…}]}
```

### Correcting the day when a doorway opened

A clerk can replace the `first_day` of a doorway's first address, with a day up to today or with null for
since always. It may be earlier or later than before, and needn't follow the street's other changes. The
entrance may be closed, and its street may have ended. Suppose that Calle Alta 1A really opened in 1978.

```sh
api PUT /entrances/6/first_day '{"first_day": "1978-04-10"}'
```

The reply is that first address, even if the doorway now has another.

```text
{"id":6,…,"number":1,"suffix":"A",…,"first_day":"1978-04-10","last_day":"1995-06-01","is_current":false}
```

These days are refused with 409:

| `code` | The day is |
|-|-|
| `before_name` | Before the street took the name that it had when the doorway was entered |
| `before_reversal` | Before the last reversed renumbering that the street had before the doorway was entered |
| `after_last_day` | After that address's `last_day` |
| `number_taken` | So early that another doorway would have had its plate on that street at the same time |
| `out_of_order` | So early that the numbers in some day's list would go down along its side |

A change gets `out_of_sequence` if it would end the doorway's address before its `first_day`. So if a doorway
opened after its street was renamed, enter the rename first, and then the doorway. A mistyped day counts for
nothing once it's been corrected again.

### What can't be corrected

- **No other day can be corrected.** That leaves the day when a street was added, renamed, renumbered,
  joined, divided or ended, and when an entrance was moved, closed or reopened. So every `last_day` is final,
  as is the `first_day` of a name or of a doorway's later addresses. If a closing in 2001 is mistyped as 2021,
  the street's changes between those years can no longer be entered.
- A doorway that was carried through a rename, or given another plate by a renumbering, can't be made to open
  after that day. So a search still finds it in years when it didn't yet exist.
- A doorway that's noticed late may stay missing from the lists before a rename or a renumbering, since those
  days can be refused. That goes even for a rename that only altered the spelling.
- A reversed renumbering that an older build saved only counts if the addresses show it, so not if the street
  was empty. A day that such a build let past one stays, with its doorway across the road, until a clerk
  corrects it again.

## How names are compared

**Some spellings are two names,** such as "Artekalea" and "Arte kalea", or "1º de Mayo" and "1 de Mayo". A
search for one misses the other, so it can say `found` of an address that another doorway has had in the other
spelling.

**Ñ counts as N,** since many lists are typed without it. So a search for Calle Campaña finds Calle Campana, and
a town can't hold both.

**A leading C** means calle, as in "C/ Colón", "C. Colón" or "C Colón". But it's a letter if it's the whole
name, if a hyphen comes right after it ("C-1"), or if only spaces part it from the next word and the name has
a word for a kind ("C plaza"). That's a guess, and can be wrong both ways. "C 1" and "C. 1 kalea" are taken
for Calle 1, while "C-Colón" and "C Virgen del Camino" miss their calles. To be sure, write "Calle" in full.

**Two numbers** in a name stay two, whatever parts them. So "Calle 1/12" is Calle 1-12, and neither Calle 11-2
nor Calle 112. A number is a run of the digits 0 to 9, so "1.000" is two. A Roman numeral is just letters, so
"Sector I, Calle II" is taken for "Sector II, Calle I".

**A name's kind** counts as follows, in either language. What doesn't match exactly is still something like
the address. The list of streets by name has only the exact matches.

- **A search may add a kind** to a saved name only if it's calle or kalea, or is the name's kind in the
  other language, or the name has no kind in either. So "Plaza Zabala" isn't Zabala kalea / Zabala, but
  "Barrio Urki" is Urki / Urki.
- **A search may leave out a kind,** so "Mayor" is Calle Mayor or Plaza Mayor. But one that has a kind
  of its own can't leave out a further one, other than calle or kalea, once the town has had both names
  at the same time on two streets. So "Plaza Mayor" isn't Travesía de la Plaza Mayor where the two have
  stood side by side, even after one is renamed or ended. Names that only followed one another, through
  a rename, a join or a division, weren't had at the same time.
- **A search has to name something.** One with only words such as "de la" never matches a name that has any
  other, so it isn't La Plaza with its kind left out.
- **A sure answer can be on another street.** Where the town has never had the shorter name beside the longer,
  a search takes the shorter to mean the longer. If only the travesía has been entered, "Plaza Mayor" 2 is
  `found` there.

## What's proved, and what isn't

`stet prove` shows that what's called proved below holds for every input. `stet test --scripts` runs the tests,
which only cover the cases that they try.

Three limits apply to every rule below. What they leave out is only tested.

- **No proof reads SQL.** A proof covers what the code does with the rows that it read, and what it asks
  to save. It doesn't show that a query finds the right rows, or that a statement saves what was asked.
- **Whole-street changes are proved as calculations.** It isn't proved that the routes which rename,
  renumber, join and divide give those calculations the right doorways, or save their results.
- **The proofs take spellings and days as given.** They don't cover which spellings count as one name,
  which kind a name has, which days an `on` covers, or which day it is in Madrid.

### No two current entrances on a street share a plate
- **Proved:** a doorway that's added, moved or reopened gets a plate that no other on the street has. A
  renumbering gives no plate twice.
- **Checked at run time:** the database refuses a shared plate.

### A clerk changes only their own town
- **Proved:** a clerk can only give addresses, move or reopen an entrance, end a street or correct a first
  day in their own town, or on a street that they have just made. The office's right to write in every town
  is only used for towns and clerks.
- **Checked at run time:** the server library limits each of a clerk's writes to their town, and the
  database keeps a row from pointing into another town.
- **Only tested:** a token leads to the right clerk and town, a replaced one saves nothing more, and the
  other routes refuse another town's clerk.

### Adding an entrance never renumbers its neighbors
- **Proved:** adding, moving or reopening an entrance changes no address but its own.
- **Only tested:** a new entrance's id is new.

### An address that two doorways held is ambiguous
This goes by the period asked for, or by all time if none is given.
- **Proved:** if two doorways held the address, the reply is `ambiguous`, has no `entrance`, and has both
  as candidates. A doorway is `found` if it alone held the address, and never otherwise. If none held it,
  the candidates are those that have had it at other times, or else those that have had something like it.
- **Proved of names:** a name matches just when the rules on adding and leaving out a kind say so. A search
  for a present plaza, as its name was saved, doesn't match another street's present name, unless that's a
  plaza or a calle in one language, or has no kind in either. It can still match a street's old name. The
  same goes for each kind but calle.
- **Checked at run time:** the database refuses an address under a name that its street hasn't had. The
  server won't start if a saved name is filed under a spelling that a search would miss.
- **Only tested:** each candidate has the right `matched`, the right name counts as the shorter one (NOTES.md
  has the rule), and the search knows whether the town had two names at once.

### A doorway keeps its id, and every old address leads to it
- **Proved:** a search for a saved address, as it was written in either language, names its doorway. If it
  wasn't held in the period asked for, the doorway may be in `at_other_times`. Reversing a street, putting
  two end to end or cutting one keeps each open doorway once, at the right spot. Only closing an entrance
  ends an address without giving another.
- **Checked at run time:** the database refuses to delete an address, or to change a past one except in a
  doorway's first day. It refuses an open entrance that's on an ended street, past its street's end or under
  an old name.

### Odd numbers are on the left, and numbers never go down along a side
- **Proved:** if a street's present numbers are in order, they stay so when a doorway is added, moved or
  reopened. A renumbering gives each side 1, 3, 5… or 2, 4, 6… by distance. A reversed one is recorded for its
  street, and no first day is corrected to before the reversal that's recorded for its doorway.
- **Checked at run time:** the database refuses a number on the wrong side, or a present one that's out
  of order.
- **Only tested:** a past day's list is in order and has each doorway on its side, including after a
  correction, and the right reversal is recorded for each doorway.

### A doorway's addresses follow one another, and a plate has one holder at a time
- **Proved of changes:** no address is given, and no entrance is closed or moved, on a day before its
  street's last change. A reopening is no earlier than its closing. A new address only lacks a day if it's
  a new doorway's, on a street with no dated change. No address is ended before its first day, even a
  corrected one.
- **Proved of corrections:** a corrected address doesn't end before it begins. It's only saved if the
  queries for a shared plate and for numbers out of order found nothing.
- **Checked at run time:** the database refuses an address that ends before it begins, or ends with no last
  day. The only days that it lets change are a doorway's first, and the last of an address that's ending.
- **Only tested:** those two queries find each clash, the old streets of a join or a division get its day, and
  data from before changes had days is given the right ones.

### A correction alters one day of one doorway
- **Proved:** it changes no address but the entrance's first, and only to the day that was sent. That day
  isn't after today, or before the street took the name that was looked up for the doorway.
- **Checked at run time:** the database refuses any other change to that address along with it. A refused
  request is rolled back.
- **Only tested:** this is the name that the doorway was entered under, every other day is accepted, and a
  mistyped day leaves no trace once it's put right.

### Placing a doorway
- **Proved:** a doorway is saved at the spot that was asked for. On a street that's in order, the code that
  picks its plate gives the clerk's, or else its former one if that fits, or else one that isn't a used
  plate. That code only refuses a full street, a spot past the end, a suffix with no number, or a clerk's
  plate that doesn't fit. The code that numbers a new doorway only gives a letter if each whole number
  between its neighbors has been used, and its plate comes after those of the doorways level with it.
- **Only tested:** it gets the first free number or letter, a move or a reopening offers it the right former
  plate, the right older streets' plates count as used, and a list or a renumbering keeps level doorways in order.

### Everything else is only tested
That includes the rule that two streets can't share a name, that a number or a letter C tells two names apart,
the list of streets by name, a street's entrances on a past day, that each route uses the `effective` that it
was sent and refuses a future one, apartments, upgrades, and races, retries and crashes.

Generated runs of changes to streets and entrances are compared with a plain model, src/model.tests, row
by row and search by search. Short names are all tried against each other, in src/names.tests. Every
route, including the office's, is also sent generated requests.

## Finding your way in src/

| For | Read |
|-|-|
| Today's tables, and the rules that the database keeps | schema.sql. The migrations are in database.stet |
| Who may reach which rows, and what a row holds | access.stet and records.stet |
| The routes | main.stet, which names the module for each group |
| Saving addresses, and dating changes | register.stet and sequence.stet |
| Plates | placing.stet, numbering.stet and layouts.stet |
| Names and searches | spelling.stet, names.stet, matching.stet and lookup.stet |
| Tests that run the whole server | scenes/, which has a file for each subject, and main.tests |
