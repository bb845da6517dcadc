# Bilingual Street Register

An HTTP service on Postgres that keeps a Basque region's addresses. Town clerks add, rename, join,
divide and renumber streets in Basque (`eu`) and Spanish (`es`). Every doorway keeps one id for good,
and any address that it has ever had still leads to it.

## Running it

`stet build` writes the server to tmp/main. It needs Postgres 14 or later, and creates its own tables.
ADMIN_TOKEN is the regional office's token. HOST and PORT default to 127.0.0.1 and 8080.

    export ADMIN_TOKEN=$(openssl rand -hex 16)
    kit/bin/with-database tmp/main &    # on a development database, unless DATABASE_URL is set

The office adds a town and a clerk. The clerk adds a street and a doorway, and renames the street.

    api() { curl -s -X "$1" "127.0.0.1:8080$2" -H "Authorization: Bearer $TOKEN" ${3:+--json "$3"}; echo; }
    TOKEN=$ADMIN_TOKEN
    api POST /towns '{"name": {"eu": "Arrasate", "es": "Mondragón"}}'
    api POST /towns/1/clerks '{"name": "Ane"}'
    TOKEN=$(api POST /clerks/1/token | cut -d'"' -f4)
    api POST /streets '{"name": {"eu": "Kale Nagusia", "es": "Calle Mayor"}, "length_cm": 30000}'
    api POST /streets/1/entrances '{"side": "left", "distance_cm": 1200}'
    api PUT /streets/1/name '{"name": {"eu": "Askatasun kalea", "es": "Calle Libertad"}}'

Anyone can then search by the old address, which finds entrance 1 at Askatasun kalea 1.

    curl -s '127.0.0.1:8080/towns/1/search?street=mayor&number=1'

Before upgrading from a build whose changes had no days, stop its copies. It won't start again on the
upgraded database. What it saved counts as sent without `effective`, on the day when it was saved.

## Days

Days are those of Europe/Madrid, written as YYYY-MM-DD. A change to a street or an entrance takes an
optional `effective`, the day when it was made, which can't be after today. Without one it's dated today.
But an added street then has no day, and nor has an added doorway until its street has a dated change.

An address has a `first_day` and a `last_day`, and is held on both. A null `first_day` means since always,
and a null `last_day` that it's still held. A street's names have a `first_day` too. `since` and `until`
say when a change was saved.

**Enter a street's past oldest first, since nothing can be slipped in before a dated change.** One that's
dated before an earlier change to the same street or entrance gets 409 `out_of_sequence`. The same day is
fine. A change to an entrance counts for its street, a move for both, and a join or a division for all its
streets, old and new. A change that's dated today because it had no `effective` counts too.

So begin with the street's oldest name and doorways, and then enter each change under its day.

    api POST /streets '{"name": {"eu": "Goiko kalea", "es": "Calle Alta"}, "length_cm": 10000}'
    api POST /streets/2/entrances '{"side": "left", "distance_cm": 1000}'
    api POST /streets/2/entrances '{"side": "left", "distance_cm": 3000}'
    api POST /streets/2/entrances '{"side": "left", "distance_cm": 2000, "effective": "1988-04-10"}'
    api POST /streets/2/renumber '{"effective": "1995-06-01"}'

In 1990, number 3 was the doorway that's now number 5, and the street had 1, 1A and 3. A list with `on`
has the addresses that stood at the end of that day, even if the street has since ended.

    curl -s '127.0.0.1:8080/towns/1/search?street=alta&number=3&on=1990'
    curl -s '127.0.0.1:8080/streets/2/entrances?on=1990-01-01'

## Correcting the day when a doorway opened

A clerk can replace the `first_day` of a doorway's first address, with a day up to today or with null for
since always. It may be earlier or later than before, and needn't follow the street's other changes. The
entrance may be closed, and its street may have ended. Above, the doorway that was 1A really opened in 1978.

    api PUT /entrances/4/first_day '{"first_day": "1978-04-10"}'

The reply is that first address, even if the doorway now has another. These days get 409:

| `code` | The day is |
|-|-|
| `before_name` | Before the street took the name that it had when the doorway was entered |
| `after_last_day` | After that address's `last_day` |
| `number_taken` | So early that another doorway would have had its plate on that street at the same time |
| `out_of_order` | So early that the numbers in some day's list would go down along its side |

A change that was `out_of_sequence` before a correction still is. So is one that would end the doorway's
address before a day that it has been corrected to, even if it's since been corrected again. So if a
doorway opened after its street was renamed, enter the rename first, and then the doorway.

**No other day can be corrected.** That leaves the day when a street was added, renamed, renumbered,
joined, divided or ended, and when an entrance was moved, closed or reopened. So every `last_day` is final,
as is the `first_day` of a name or of a doorway's later addresses. A doorway that was carried through a
rename, or given another plate by a renumbering, can't be made to open after that day.

## Numbering

A doorway has a `side` and a `distance_cm` from its street's start. The left is odd and the right even.

- **A new doorway** gets the first free number between its neighbors on that side, or else the
  number before it and the next letter, so one between 3 and 5 is 3A. No other doorway changes. For
  one that already has a plate on its wall, the clerk can give the `number` and `suffix`.
- **A renumbering, a join or a division** counts each side afresh by distance, with no suffixes.
- **Used plates are skipped** for a new doorway, and for a moved or reopened one that's numbered as new,
  unless the clerk asks for one. A street that a join or a division makes with an old street's name keeps
  that street's used plates, including those that it had itself kept.

## Searching

`GET /towns/:id/search?street=…&number=…&suffix=…` takes a past or present name in either language.
Case, accents, punctuation and words such as "de la" don't matter, and "calle" or "kalea" may be left out.
But "Artekalea" and "Arte kalea" are two names, as are "1º de Mayo" and "1 de Mayo". A search for one
misses the other, so it can say `found` of an address that another doorway has had in the other spelling.

| `status` | Means | The reply has |
|-|-|-|
| `found` | Just one doorway has ever had this address | Its present address, as `entrance`. If it's closed, `is_current` is false |
| `ambiguous` | Several have had it, or none has and several have had something like it | `candidates`, each with its present `entrance` and the dated addresses that `matched` |
| `uncertain` | None has, and one has had something like it | That one, in `candidates` |
| `not_found` | Nothing is like it | Neither |

**With `on`,** which is a day, a month or a year (1995-06-01, 1995-06 or 1995), only the exact addresses
that were held at some time in that period count.

- If one doorway held it then, it's `found`. If several did, it's `ambiguous`, with just those, and `matched`
  has just that period's addresses. On the day of a change, the old and the new address both count.
- If none did, the candidates are the doorways that the search would name without `on`. It's `uncertain`
  for one, `ambiguous` for several and `not_found` for none.
- The reply also has `at_other_times`, since people go on using old numbers. It lists, in the form of
  candidates, each other doorway that has ever had the exact address.

A name's kind, such as calle or plaza, counts as follows, in either language. What doesn't match exactly
is still something like the address. The list of streets by name has only the exact matches.

- **A search may add a kind** to a saved name only if it's calle or kalea, or is the name's kind in the
  other language, or the name has no kind in either. So "Plaza Zabala" isn't Zabala kalea / Zabala, but
  "Barrio Urki" is Urki / Urki.
- **A search may leave out a kind,** so "Mayor" is Calle Mayor or Plaza Mayor. But one that has a kind
  of its own can't leave out a further one, other than calle or kalea, once the town has had both names
  at the same time on two streets. So "Plaza Mayor" isn't Travesía de la Plaza Mayor where the two have
  stood side by side, even after one is renamed or ended. Names that only followed one another, through
  a rename, a join or a division, weren't had at the same time.
- **The limit:** where the town has never had the shorter name beside the longer, a search takes the
  shorter to mean the longer. If it only has the travesía, "Plaza Mayor" 2 is `found` there.

## Routes

A NAME is `{"eu", "es"}`, and `?` marks what's optional. A list takes `limit`, and the last page's
`next` as `after`. A write that's sent again with the same `Idempotency-Key` header is done once. An
error is `{"error", "code"?}`. Each of a clerk's changes also takes `effective?`, except to a street's
length, an apartment or a first day.

| Who | Route | Body or query |
|-|-|-|
| Anyone | `GET /towns`, `/towns/:id/search` | See Searching |
| | `GET /towns/:id/streets` | `name?`, past or present |
| | `GET /streets/:id`, and its `/names` | |
| | `GET /streets/:id/entrances` | `on?`, a day |
| | `GET /entrances/:id`, and its `/addresses` and `/apartments` | |
| | `GET /apartments/:id` | |
| The office | `POST /towns`, `PUT /towns/:id` | `name`: NAME |
| | `POST /towns/:id/clerks` | `name` |
| | `GET /towns/:id/clerks`, `POST /clerks/:id/token`, `DELETE /clerks/:id` | |
| A clerk | `POST /streets` | `name`: NAME, `length_cm` |
| | `PUT /streets/:id/name`, `PUT /streets/:id/length` | One of those |
| | `POST /streets/:id/renumber` | `{}`, or `{"reversed": true}` to count from the other end |
| | `POST /streets/join` | `name`: NAME, `streets`: `[{"id", "reversed"?}, …]`, end to end |
| | `POST /streets/:id/divide` | `at_cm`, `first`: NAME, `second`: NAME |
| | `POST /streets/:id/entrances` | `side`, `distance_cm`, `number?`, `suffix?` |
| | `POST /entrances/:id/move`, `POST /entrances/:id/reopen` | The same, and `street_id` |
| | `PUT /entrances/:id/first_day` | `first_day`, a day or null |
| | `POST /entrances/:id/apartments`, `PUT /apartments/:id` | `staircase?`, `floor`, `door?`, all text |
| | `POST /streets/:id/end`, `/entrances/:id/close`, `/apartments/:id/close` | |

## What's proved, and what isn't

A proof knows which functions are called and with what, but not what a SQL statement does. So each
one stops at the rows that were read, or at those that were handed over to be saved.

| Rule | Proved | Checked at run time | Only tested |
|-|-|-|-|
| No two current entrances on a street share a plate | A door that's added, moved or reopened gets a plate that none of the others that were read has. A renumbering gives none twice | The database refuses a shared plate | |
| A clerk changes only their own town | In every route, a clerk only gives addresses on a street of their town or one that they have just made. The code that ends a street, moves an entrance or saves a corrected day is only given their town's | The library limits each of a clerk's writes to their town, and foreign keys keep a row from pointing into another | That a token leads to the right clerk and town, that a replaced one saves nothing more, and the refusals in the other routes |
| Adding an entrance never renumbers its neighbors | Adding, moving or reopening one asks to end and save no address but that entrance's | | That those two statements do just what's asked, and that a new entrance's id is new |
| An address that two doorways held in the period, or ever if none is given, is ambiguous | The search's condition selects each saved address that matches. If two doorways held it then, the reply is `ambiguous`, has no `entrance`, and looks up both as candidates | The database refuses an address under a name that its street hasn't had. The server won't start if a saved name isn't filed under the spelling that it would search by | That the SQL is that condition, fetching each candidate's row and its `matched`, which spellings count as one name, and which days an `on` covers |
| A doorway keeps its id, and every old address leads to it | A search for a saved address, as it was written in either language, names its doorway, with the same limits as above. If it wasn't held in the period asked for, that may be in `at_other_times`. Reversing a street, putting two end to end or cutting one keeps each doorway once, at the right spot | The database refuses to delete a past address, to change one except in a doorway's first day, or to leave an open entrance on a street that has ended, past its end or under an old name | That the routes which rename, renumber, join and divide pass on the right doorways |
| Odd numbers are on the left, and numbers never go down along a side | A street that's in order stays so when a door is added, moved or reopened. A renumbering gives each side 1, 3, 5… or 2, 4, 6… by distance | The database refuses a number on the wrong side, or a present one that's out of order | That a past day's list is in order, including after a correction |
| A doorway's addresses follow one another, and a plate has one holder at a time | Every route gives an address, closes an entrance or moves it away on a day that's no earlier than the last change that was read for that street, unless it has just made the street. A reopening is no earlier than its closing. Only a doorway that's added to a street with no dated change is given no day. No address is ended before the corrected day that was read for it. A corrected address doesn't end before it begins, and is only saved if the queries for a shared plate and for numbers out of order found nothing | The database refuses an address that ends before it begins or with no last day, and any change to its days but its ending or a doorway's first day | Those two queries, that a street's last day and a doorway's latest corrected day are saved and read back, that a join's or a division's old streets get its day, and the days of older data |
| A correction alters one day of one doorway | It only asks to save the day that was sent, for the first address that was read for that entrance, and to count that day for the entrance. The day isn't after today, or before the name that was looked up | The database refuses any other change along with it. A refused request is rolled back | That those statements do just what's asked, which name the doorway was entered under, and that every other day is accepted |

**Also proved:**
- A door is saved at the spot that was asked for, on the street that was read. If that's in order, the
  code that picks its plate gives the clerk's, or else its former one if that fits, or else none of the
  street's past plates that were read. That code only refuses a full street, a spot past the end, a
  suffix with no number, or a given plate that doesn't fit.
- The code that numbers a new door only gives a letter if each whole number between its neighbors has
  been used.
- Among the addresses that a search has read, a doorway is `found` exactly when it alone held the one
  asked for, in the period if there is one. If none did, the candidates are those that have ever had it,
  or else all that were read. With a period, each other one that has had it is looked up for
  `at_other_times`.
- A name matches a search exactly when the rules on adding and leaving out a kind say so, given the
  town's names that were read. In particular, a present plaza's name, as it was saved, matches no other
  present street unless that's a plaza or a calle in one language, or has no kind in either. The same
  goes for each kind but calle. Reading those names, which kind each has, which one is the shorter name
  (NOTES.md has one exception) and whether two were had at once are only tested.

The compiler checks that the office's access to every town's rows is only used for towns and clerks,
and that only closing an entrance ends an address without giving another.

**Also only tested:** which free number or letter a new doorway gets, which older streets' plates a street
keeps, the order of level doorways, that two streets can't share a name, the list of streets by name, a
street's entrances on a past day, that each route uses the `effective` that it was sent and refuses a
future one, which day it is in Madrid, apartments, and races, retries and crashes. Generated runs of
changes to streets and entrances are compared with a plain model, src/model.tests, row by row and search
by search. Short names are all tried against each other, in src/names.tests. Every route, including the
office's, is also sent generated requests.
