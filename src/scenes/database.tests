// The rules that the database keeps whoever writes to it, and the server's check of what's saved.
import sql
import server/db { Schema }
import server/scenarios
import server/test_db
import /src/database
import /src/main { with_server, with_server_on }
import ./helpers/clerks { new_clerk }
import ./helpers/replies { look_up }
import ./helpers/saved_rows { is_refused_by, saved_texts }

with main

// ## schema.sql

const described: Sql = embed "../schema.sql"

// Moves every table to another schema, so that the server starts on what seems an empty database.
const set_tables_aside: Sql = """
  create schema described;
  do $$ declare name text; begin
    for name in select tablename from pg_tables where schemaname = 'public' and tablename !~ '^st_'
    loop execute format('alter table %I set schema described', name); end loop;
  end $$
  """

// Each column, constraint and index of the register's tables, after its schema's name.
const catalog: Sql = """
  with part (schema_name, table_name, definition) as (
    select table_schema::text, table_name::text,
      concat_ws(' ', column_name, udt_name, is_nullable, column_default)
    from information_schema.columns
    union all select relnamespace::regnamespace::text, relname::text,
      concat_ws(' ', conname, pg_get_constraintdef(pg_constraint.oid))
    from pg_constraint join pg_class on pg_class.oid = conrelid where contype <> 't'
    union all select schemaname::text, tablename::text, indexdef from pg_indexes)
  select concat_ws(' ', schema_name, table_name, replace(definition, schema_name || '.', ''))
  from part where table_name !~ '^(st_|acted_once$)' order by 1
  """

fn definitions_in(schema: Str) -> List<Text> {
  saved_texts(catalog).filter_map(line => copy line.strip_prefix("{schema} "))
}

test "schema.sql has the tables that the migrations make" {
  with_server_on([], [described, set_tables_aside], () => {
    expect definitions_in("described") == definitions_in("public")
    expect definitions_in("public").has("address until timestamptz YES")
  })
}

test "schema.sql names just the rules that are in force" {
  rules = described.with_placeholders()
    .lines()
    .filter_map(line => copy (try line.strip_prefix("-- Rule ")).cut(':').0)
  with_server(() => {
    expect rules.sorted() == saved_texts("""
      select distinct substring(tgname from '^st_rule_(.*)_[0-9]+$') from pg_trigger
      where not tgisinternal order by 1
      """)
  })
}

// ## Bad writes

// What a route with a bug might send. Entrances 1 and 2 are numbers 1 and 3 of street 1, and
// entrance 3 is closed.
fn add_address(entrance: Int, side: Str, number: Int, distance_cm: Int = 900) {
  _ = db.execute("""
    insert into address (town_id, entrance_id, street_id, name_eu, name_es, side, distance_cm,
      number, suffix, reason, since)
    values (1, {entrance}, 1, 'Goikoa', 'Alta', {side}, {distance_cm}, {number}, '', 'moved', now())
    """)
}

test "the database refuses a shared plate or a rewritten history, whoever writes it" {
  with_server(() => {
    ane = new_clerk()
    street = ane.street("Goikoa", "Alta")
    doors = [100, 500, 900].map(at => ane.door(street, "left", at))
    _ = (ane.close(doors[2]), ane.door(street, "right", 0))

    with db.Pool = db.new_pool(), db.Db = test_db.of_scene() {
      expect is_refused_by("one_door_per_plate", () => add_address(3, "left", 3))
      expect is_refused_by("one_address_per_door", () => add_address(2, "left", 5))
      expect is_refused_by("odd_on_the_left", () => add_address(3, "right", 5))
      expect is_refused_by("address_is_kept", () => _ = db.execute("delete from address"))
      expect is_refused_by("address_only_ends_or_is_redated", () => {
        _ = db.execute("update address set number = 9 where entrance_id = 2")
      })

      expect is_refused_by("address_only_ends_or_is_redated", () => {
        _ = db.execute("update address set until = null, last_day = null where entrance_id = 3")
      })

      for last_day in [some("2027-02-28"), none] {
        expect is_refused_by("last_day_ends_it", () => {
          _ = db.execute("""
            update address set until = now(), last_day = {last_day}::text::date
            where entrance_id = 4
            """)
        })
      }

      expect is_refused_by("addresses_follow_their_street", () => {
        _ = db.execute("update street set ended_at = now()")
      })

      expect is_refused_by("street_name_is_", () => _ = db.execute("delete from street_name"))
      add_address(3, "left", 5)
    }
  })
}

// Address 1 has ended, 2 is the same doorway's next, and 3 is another doorway's first.
test "the database lets a first address have another first day, and nothing else with it" {
  with_server(() => {
    ane = new_clerk()
    street = ane.street("Goikoa", "Alta")
    _ = ane.door(street, "left", 100)
    _ = (ane.on("1995-06-01").rename(street, "Behekoa", "Baja"), ane.door(street, "left", 500))

    with db.Pool = db.new_pool(), db.Db = test_db.of_scene() {
      rewrites: List<sql.Statement> = [
        "update address set first_day = '1990-01-01' where id = 2",
        "update address set first_day = '1990-01-01', last_day = '1996-01-01' where id = 1",
        "update address set first_day = '1990-01-01', until = until + '1 day' where id = 1",
        "update address set first_day = '1990-01-01', since = since - '1 day'::interval where id = 1",
        "update address set first_day = '1990-01-01', number = 9 where id = 1",
        "update address set first_day = null, until = now(), last_day = '2027-03-01' where id = 3",
      ]

      for rewrite in rewrites {
        expect is_refused_by("address_only_ends_or_is_redated", () => _ = db.execute(rewrite))
      }

      expect is_refused_by("last_day_ends_it", () => {
        _ = db.execute("update address set first_day = '1995-06-02' where id = 1")
      })

      expect db.execute("update address set first_day = '1990-01-01' where id in (1, 3)") == 2
    }
  })
}

test "the database refuses numbers that go down along a side, whoever writes them" {
  with_server(() => {
    ane = new_clerk()
    street = ane.street("Goikoa", "Alta")
    doors = [100, 500, 900].map(at => ane.door(street, "left", at))
    _ = ane.close(doors[2])

    with db.Pool = db.new_pool(), db.Db = test_db.of_scene() {
      for at in [0, 100, 499] {
        expect is_refused_by("numbers_never_go_down", () => add_address(3, "left", 5, at))
      }

      // A level door, the other side and a past address are no obstacle.
      for (side, number, at) in [("left", 9, 500), ("right", 8, 0), ("right", 2, 700)] {
        add_address(3, side, number, at)
        _ = ane.close(doors[2])
      }

      _ = ane.close(doors[0])
      expect is_refused_by("numbers_never_go_down", () => add_address(3, "left", 1, 501))
    }
  })
}

// What an import of old records might send.
fn add_past_address(eu: Str, es: Str) {
  _ = db.execute("""
    insert into address (town_id, entrance_id, street_id, name_eu, name_es, side, distance_cm,
      number, suffix, reason, since, until, last_day)
    values (1, 1, 1, {eu}, {es}, 'left', 0, 7, '', 'added', now(), now(), '2027-03-01')
    """)
}

test "the database refuses a past address that no search would read" {
  with_server(() => {
    ane = new_clerk()
    street = ane.street("Goikoa", "Alta")
    door = ane.door(street, "left", 100)
    _ = (ane.rename(street, "Behekoa", "Baja"), ane.street("Luzea", "Larga"))

    with db.Pool = db.new_pool(), db.Db = test_db.of_scene() {
      for (eu, es) in [("Luzea", "Larga"), ("Goikoa", "Vieja"), ("Zaharra", "Alta")] {
        expect is_refused_by("address_name_is_listed", () => add_past_address(eu, es))
      }

      add_past_address("Goikoa", "Alta")
    }

    expect look_up(ane.town, "Alta", 7) == ("found", [door])
  })
}

test "the server won't start if a saved name's core isn't the one that it would search by" {
  (eu, es) = each(("goikoakalea", "alta"), ("goikoa", "callealta"))
  with_server(() => {
    ane = new_clerk()
    door = ane.door(ane.street("Goikoa kalea", "Calle Alta"), "left", 100)
    scenarios.start([])
    expect look_up(ane.town, "Alta", 1) == ("found", [door])

    with db.Pool = db.new_pool(), db.Db = test_db.of_scene() {
      _ = db.execute("""
        insert into street_name (town_id, street_id, name_eu, name_es, core_eu, core_es, since)
        values (1, 1, 'Goikoa kalea', 'Calle Alta', {eu}, {es}, now())
        """)
    }

    scenarios.kill()
    since = scenarios.checkpoint()
    scenarios.start([])
    expect since.exit_codes() == [1] and since.was_logged("street_name 2 has cores from another")
  })
}
