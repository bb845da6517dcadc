# Bilingual Street Register

An HTTP service on Postgres that keeps a Basque region's addresses. Town clerks add, rename, join,
divide and renumber streets in Basque (`eu`) and Spanish (`es`). Every doorway keeps one id for good,
and any address that it has ever had still leads to it.

## Running it

`stet build` writes the server to tmp/main. It needs Postgres 14 or later, and creates its own tables.
ADMIN_TOKEN is the regional office's token. HOST and PORT default to 127.0.0.1 and 8080.

    export ADMIN_TOKEN=$(openssl rand -hex 16)
    kit/bin/with-database tmp/main &    # on a development database, unless DATABASE_URL is set

The office adds a town and a clerk. The clerk adds a street and a doorway, and renames the street.

    api() { curl -s -X "$1" "127.0.0.1:8080$2" -H "Authorization: Bearer $TOKEN" ${3:+--json "$3"}; echo; }
    TOKEN=$ADMIN_TOKEN
    api POST /towns '{"name": {"eu": "Arrasate", "es": "Mondragón"}}'
    api POST /towns/1/clerks '{"name": "Ane"}'
    TOKEN=$(api POST /clerks/1/token | cut -d'"' -f4)
    api POST /streets '{"name": {"eu": "Kale Nagusia", "es": "Calle Mayor"}, "length_cm": 30000}'
    api POST /streets/1/entrances '{"side": "left", "distance_cm": 1200}'
    api PUT /streets/1/name '{"name": {"eu": "Askatasun kalea", "es": "Calle Libertad"}}'

Anyone can then search by the old address, which finds entrance 1 at Askatasun kalea 1.

    curl -s '127.0.0.1:8080/towns/1/search?street=mayor&number=1'

## Numbering

A doorway has a `side` and a `distance_cm` from its street's start. The left is odd and the right even.

- **A new doorway** gets the first free number between its neighbors on that side, or else the
  number before it and the next letter, so one between 3 and 5 is 3A. No other doorway changes. For
  one that already has a plate on its wall, the clerk can give the `number` and `suffix`.
- **A renumbering, a join or a division** counts each side afresh by distance, with no suffixes.

## Searching

`GET /towns/:id/search?street=…&number=…&suffix=…` takes a past or present name in either language.
Case, accents, punctuation and words such as "de la" don't matter, and "calle" or "kalea" may be left out.

| `status` | Means | The reply has |
|-|-|-|
| `found` | Just one doorway has ever had this address | Its present address, as `entrance`. If it's closed, `is_current` is false |
| `ambiguous` | Several have had it, or none has and several have had something like it | `candidates`, each with its present `entrance` and the dated addresses that `matched` |
| `uncertain` | None has, and one has had something like it | That one, in `candidates` |
| `not_found` | Nothing is like it | Neither |

## Routes

A NAME is `{"eu", "es"}`, and `?` marks what's optional. A list takes `limit`, and the last page's
`next` as `after`. A write that's sent again with the same `Idempotency-Key` header is done once. An
error is `{"error", "code"?}`.

| Who | Route | Body or query |
|-|-|-|
| Anyone | `GET /towns`, `/towns/:id/search` | |
| | `GET /towns/:id/streets` | `name?`, past or present |
| | `GET /streets/:id`, and its `/names` and `/entrances` | |
| | `GET /entrances/:id`, and its `/addresses` and `/apartments` | |
| | `GET /apartments/:id` | |
| The office | `POST /towns`, `PUT /towns/:id` | `name`: NAME |
| | `POST /towns/:id/clerks` | `name` |
| | `GET /towns/:id/clerks`, `POST /clerks/:id/token`, `DELETE /clerks/:id` | |
| A clerk | `POST /streets` | `name`: NAME, `length_cm` |
| | `PUT /streets/:id/name`, `PUT /streets/:id/length` | One of those |
| | `POST /streets/:id/renumber` | `{}`, or `{"reversed": true}` to count from the other end |
| | `POST /streets/join` | `name`: NAME, `streets`: `[{"id", "reversed"?}, …]`, end to end |
| | `POST /streets/:id/divide` | `at_cm`, `first`: NAME, `second`: NAME |
| | `POST /streets/:id/entrances` | `side`, `distance_cm`, `number?`, `suffix?` |
| | `POST /entrances/:id/move`, `POST /entrances/:id/reopen` | The same, and `street_id` |
| | `POST /entrances/:id/apartments`, `PUT /apartments/:id` | `staircase?`, `floor`, `door?`, all text |
| | `POST /streets/:id/end`, `/entrances/:id/close`, `/apartments/:id/close` | |

## What's proved, and what isn't

**Proved,** of the code that decides:
- If a street's plates are all different and never go down along a side, they stay so when a doorway
  is added, moved or reopened. A new number is none of the street's past plates that were read.
- A renumbering keeps every doorway where it is, and gives each side 1, 3, 5… or 2, 4, 6… by distance.
- Reversing a street, putting two end to end or cutting one keeps each doorway once, at the right spot.
- Among the addresses that a search has read, one that two doorways have had is ambiguous and lists
  both, and a doorway is `found` exactly when it alone has had it.

**Checked by the database at every write:** no two current entrances on a street share a number and
suffix, odd numbers are on the left, a past address can't be changed or deleted, and an open entrance
has its street's present name and isn't on a street that has ended.

**Only tested:** reading and saving the rows around that proved code, and so that adding an entrance
leaves its neighbors' rows alone; which spellings count as one name; which free number or letter a new
doorway gets; that clerks change only their own town; apartments; and races, retries and crashes.
