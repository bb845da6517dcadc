// The server starts on data that an older build saved. The oldest builds come first.
import sql
import server/db { Schema }
import server/scenarios { anonymous }
import server/test_db
import /src/database
import /src/main { with_server_on }
import ./helpers/clerks { add_clerk }
import ./helpers/examples { expect_none_dated_past_reversal, expect_numbers_apart }
import ./helpers/replies {
  address_of, day_in, days_in, days_of, history_of, look_back, look_up, name_days_of, outcome,
  streets_named,
}
import ./helpers/saved_rows { is_refused_by }

with main

// How many of database.stet's migrations each older build had, and what it lacked.
table OldBuild                 | step_count: Int {
  // P.º and B.º weren't kinds, and a street called C was filed under no letter.
  before_abbreviations         | 17

  // A street's successors had no index, since it passed no used plates on to them.
  before_kept_plates           | 20

  // No street, name or address had a day, but only the time when it was saved.
  before_days                  | 21

  // A leading C was calle, and two numbers ran together. An entrance kept the latest day that it
  // had been corrected to, as `corrected_to`, and no reversal was recorded.
  before_letters_and_reversals | 35
}

fn with_data_from(build: OldBuild, saved: [Sql], scene: fn()) {
  with_server_on(database.Migrations.steps[..build.step_count], saved, scene)
}

// ## Saved before abbreviations were read

const names_with_old_cores: Sql = """
  insert into town (name_eu, name_es) values ('Eibar', 'Eibar');
  with old (eu, es, core_eu, core_es) as (values
    ('C kalea', 'Calle C', '', 'c'),
    ('Plaza kalea', 'C/ de la Plaza', '', ''),
    ('Hirugarrena', 'c', 'hirugarrena', ''),
    ('Kolon pasealekua', 'P.º de Colón', 'kolon', 'pºcolon'),
    ('Ugarte, b. º', 'Ctra. B.º 1.º de Mayo', 'ugartebº', 'bº1ºmayo'),
    ('P.ºÁlava', 'Dep.º Viejo', 'pºalava', 'depºviejo')),
  made as (insert into street (town_id, name_eu, name_es, length_cm)
    select 1, eu, es, 1000 from old returning id, name_eu)
  insert into street_name (town_id, street_id, name_eu, name_es, core_eu, core_es, since)
  select 1, id, eu, es, core_eu, core_es, now() from old join made on name_eu = eu
  """

// The server only starts if each saved core is the one that it works out.
test "names that were saved before abbreviations were refiled are found, and are still final" {
  with_data_from(:before_abbreviations, [names_with_old_cores], () => {
    for name in ["Paseo Colón", "Barrio Ugarte", "C kalea", "Calle Plaza"] {
      expect streets_named(1, name).size == if name == "C kalea" { 2 } else { 1 }
    }

    with db.Pool = db.new_pool(), db.Db = test_db.of_scene() {
      expect is_refused_by("street_name_is_unchanged", () => {
        _ = db.execute("update street_name set core_eu = 'other'")
      })
    }
  })
}

// ## Saved before plates were kept

// The plaza stood beside its travesía until it was renamed. Larga had 1 and 3, and was divided.
const earlier_register: Sql = """
  insert into town (name_eu, name_es) values ('Eibar', 'Eibar');
  with old (name, ended_at, successor_ids) as (values
    ('Plaza Foru', null, array[]::bigint[]), ('Travesía Plaza Mayor', null, array[]::bigint[]),
    ('Larga', now(), array[4, 5]), ('Larga', null, array[]::bigint[]),
    ('Nueva', null, array[]::bigint[])),
  made as (insert into street (town_id, name_eu, name_es, length_cm, ended_at, successor_ids)
    select 1, name, name, 1000, ended_at, successor_ids from old),
  listed (street, name, core) as (values
    (1, 'Plaza Mayor', 'mayor'), (2, 'Travesía Plaza Mayor', 'mayor'), (1, 'Plaza Foru', 'foru'),
    (3, 'Larga', 'larga'), (4, 'Larga', 'larga'), (5, 'Nueva', 'nueva'))
  insert into street_name (town_id, street_id, name_eu, name_es, core_eu, core_es, since)
  select 1, street, name, name, core, core, now() from listed;
  insert into entrance (town_id, created_at) values (1, now()), (1, now());
  with old (entrance, street, name, distance_cm, number, reason, until) as (values
    (1, 3, 'Larga', 100, 1, 'added', now()), (2, 3, 'Larga', 1000, 3, 'added', now()),
    (1, 4, 'Larga', 100, 1, 'divided', null), (2, 5, 'Nueva', 0, 1, 'divided', null))
  insert into address (town_id, entrance_id, street_id, name_eu, name_es, side, distance_cm, number,
    suffix, reason, since, until)
  select 1, entrance, street, name, name, 'left', distance_cm, number, '', reason, now(), until
  from old
  """

test "names and divisions that an earlier build saved count as new ones do" {
  with_data_from(:before_kept_plates, [earlier_register], () => {
    expect streets_named(1, "Plaza Mayor") == [1]
    expect address_of(add_clerk(1, "ane").door(4, "left", 500)) == "Larga 5"
    expect look_up(1, "Larga", 3) == ("found", [2])
    expect history_of(2) == ["added: Larga 3", "divided: Nueva 1"]
  })
}

// ## Saved before changes had days

// Doorways 1 to 3 are A, B and C, 4 is D, which was added between the first two, and 5 is E.
const renumbered_before_days: Sql = """
  insert into town (name_eu, name_es) values ('Eibar', 'Eibar');
  with made as (insert into street (town_id, name_eu, name_es, length_cm)
    values (1, 'Kale Nagusia', 'Calle Mayor', 10000))
  insert into street_name (town_id, street_id, name_eu, name_es, core_eu, core_es, since)
  values (1, 1, 'Kale Nagusia', 'Calle Mayor', 'nagusia', 'mayor', '2026-05-01 10:00Z');
  insert into entrance (town_id, created_at) select 1, now() from generate_series(1, 5);
  with old (entrance, distance_cm, number, suffix, reason, since, until) as (values
    (1, 1000, 1, '', 'added', '2026-05-01 10:01Z', null),
    (2, 3000, 3, '', 'added', '2026-05-01 10:02Z', '2026-06-30 22:30Z'),
    (3, 5000, 5, '', 'added', '2026-05-01 10:03Z', '2026-06-30 22:30Z'),
    (4, 2000, 1, 'A', 'added', '2026-06-02 10:00Z', '2026-06-30 22:30Z'),
    (4, 2000, 3, '', 'renumbered', '2026-06-30 22:30Z', null),
    (2, 3000, 5, '', 'renumbered', '2026-06-30 22:30Z', null),
    (3, 5000, 7, '', 'renumbered', '2026-06-30 22:30Z', null),
    (5, 9000, 9, '', 'added', '2026-08-05 12:00Z', null))
  insert into address (town_id, entrance_id, street_id, name_eu, name_es, side, distance_cm, number,
    suffix, reason, since, until)
  select 1, entrance, 1, 'Kale Nagusia', 'Calle Mayor', 'left', distance_cm, number, suffix, reason,
    since::timestamptz, until::timestamptz
  from old
  """

test "a renumbering that an earlier build saved has the day when it was saved" {
  with_data_from(:before_days, [renumbered_before_days], () => {
    expect [1, 2, 3, 4, 5].map(days_of) == [
      ["1 null..null"],
      ["3 null..2026-07-01", "5 2026-07-01..null"],
      ["5 null..2026-07-01", "7 2026-07-01..null"],
      ["1A null..2026-07-01", "3 2026-07-01..null"],
      ["9 2026-08-05..null"],
    ]

    expect name_days_of(1) == ["null"]
    for on in ["2000", "2026-06-30"] {
      expect look_back(1, "Calle Mayor", 3, on) == ("found", [2], [4])
    }

    expect look_back(1, "Calle Mayor", 3, "2026-07-01") == ("ambiguous", [2, 4], [])
    ane = add_clerk(1, "ane")
    expect outcome(ane.on("2026-08-04").rename(1, "Goikoa", "Alta")) == "409 out_of_sequence"
    expect outcome(ane.on("2026-08-05").rename(1, "Goikoa", "Alta")) == "200"
  })
}

// Each time is a day of January. Street 1 was renamed and back while empty, 2 had a doorway closed,
// 3 had one move to 4, and 5 was divided into 6 and 7. Nothing dated happened to 8.
const changed_before_days: Sql = """
  insert into town (name_eu, name_es) values ('Eibar', 'Eibar');
  with made as (insert into street (town_id, name_eu, name_es, length_cm, ended_at, successor_ids)
    select 1, id, id, 1000, case when id = 5 then '2026-01-10 12:00Z'::timestamptz end,
      case when id = 5 then array[6, 7] else array[]::int[] end
    from generate_series(1, 8) id),
  listed (street, name, day) as (values
    (1, 1, 1), (2, 2, 1), (3, 3, 1), (4, 4, 1), (5, 5, 1), (8, 8, 1), (1, 9, 9), (1, 1, 10),
    (6, 6, 10), (7, 7, 10))
  insert into street_name (town_id, street_id, name_eu, name_es, core_eu, core_es, since)
  select 1, street, name, name, name, name, make_timestamptz(2026, 1, day, 12, 0, 0, 'UTC')
  from listed;
  insert into entrance (town_id, created_at) select 1, now() from generate_series(1, 10);
  with old (entrance, street, number, reason, since, until) as (values
    (1, 2, 1, 'added', 2, 10), (2, 3, 1, 'added', 2, 10), (3, 2, 3, 'added', 3, null),
    (4, 4, 1, 'added', 3, null), (2, 4, 3, 'moved', 10, null), (5, 1, 1, 'added', 20, null),
    (6, 2, 5, 'added', 20, null), (7, 3, 3, 'added', 20, null), (8, 4, 5, 'added', 20, null),
    (9, 6, 1, 'added', 20, null), (10, 8, 1, 'added', 20, null))
  insert into address (town_id, entrance_id, street_id, name_eu, name_es, side, distance_cm, number,
    suffix, reason, since, until)
  select 1, entrance, street, street, street, 'left', number, number, '', reason,
    make_timestamptz(2026, 1, since, 12, 0, 0, 'UTC'), make_timestamptz(2026, 1, until, 12, 0, 0, 'UTC')
  from old
  """

test "a doorway that an earlier build added has a day if any kind of change had dated its street" {
  with_data_from(:before_days, [changed_before_days], () => {
    expect days_of(1) == ["1 null..2026-01-10"]
    expect days_of(2) == ["1 null..2026-01-10", "3 2026-01-10..null"]
    for (doors, day) in [([3, 4, 10][..], "null"), ([5, 6, 7, 8, 9][..], "2026-01-20")] {
      for door in doors {
        expect day_in(anonymous().get("/entrances/{door}"), "first_day") == day
      }
    }

    expect name_days_of(1) == ["null", "2026-01-09", "2026-01-10"]
    expect name_days_of(5) == ["null"] and name_days_of(7) == ["2026-01-10"]

    ane = add_clerk(1, "ane")
    expect outcome(ane.on("2026-01-09").try_door(7, "left", 0)) == "409 out_of_sequence"
    expect outcome(ane.on("2026-01-10").try_door(7, "left", 0)) == "201"
    expect days_of(ane.door(8, "right", 0)) == ["2 null..null"]
  })
}

test "doorways that an earlier build saved can be corrected" {
  with_data_from(:before_days, [changed_before_days], () => {
    ane = add_clerk(1, "ane")
    expect days_in(ane.correct(2, "1960-01-01")) == "1 1960-01-01..2026-01-10"
    for door in [5, 9] {
      expect outcome(ane.correct(door, "2026-01-09")) == "409 before_name"
      expect outcome(ane.correct(door, "2026-01-10")) == "200"
    }
  })
}

// Midnight in Madrid is at 23:00 UTC. A slow clock put doorway 1's move on the day before its
// reopening, and gave doorway 3 its plate on the day before doorway 2 gave that up.
const saved_by_unequal_clocks: Sql = """
  insert into town (name_eu, name_es) values ('Eibar', 'Eibar');
  with made as (insert into street (town_id, name_eu, name_es, length_cm)
    values (1, 'Alta', 'Alta', 10000))
  insert into street_name (town_id, street_id, name_eu, name_es, core_eu, core_es, since)
  values (1, 1, 'Alta', 'Alta', 'alta', 'alta', '2026-01-01 10:00Z');
  insert into entrance (town_id, created_at) select 1, now() from generate_series(1, 3);
  with old (entrance, number, reason, since, until) as (values
    (1, 1, 'added', '2026-01-01 10:00:00Z', '2026-01-05 10:00:00Z'),
    (2, 3, 'added', '2026-01-01 10:00:00Z', '2026-01-09 23:00:03Z'),
    (1, 1, 'reopened', '2026-01-09 23:00:01Z', '2026-01-09 22:59:58Z'),
    (1, 5, 'moved', '2026-01-09 22:59:58Z', null),
    (3, 3, 'added', '2026-01-09 22:59:59Z', null))
  insert into address (town_id, entrance_id, street_id, name_eu, name_es, side, distance_cm, number,
    suffix, reason, since, until)
  select 1, entrance, 1, 'Alta', 'Alta', 'left', number, number, '', reason, since::timestamptz,
    until::timestamptz
  from old
  """

test "old addresses follow one another, even if the servers' clocks disagreed on the day" {
  with_data_from(:before_days, [saved_by_unequal_clocks], () => {
    expect [1, 2, 3].map(days_of) == [
      ["1 null..2026-01-05", "1 2026-01-10..2026-01-10", "5 2026-01-10..null"],
      ["3 null..2026-01-09"],
      ["3 2026-01-09..null"],
    ]
  })
}

// ## Saved before a C or a number told names apart

// Makes a street of each row in `old_name`, with a number 1. Both have the row's id.
const streets_of_old_names: Sql = """
  insert into town (name_eu, name_es) values ('Eibar', 'Eibar');
  with made as (insert into street (town_id, name_eu, name_es, length_cm)
    select 1, eu, es, 10000 from old_name order by id)
  insert into street_name (town_id, street_id, name_eu, name_es, core_eu, core_es, since)
  select 1, id, eu, es, core_eu, core_es, now() from old_name order by id;
  insert into entrance (town_id, created_at) select 1, now() from old_name;
  insert into address (town_id, entrance_id, street_id, name_eu, name_es, side, distance_cm, number,
    suffix, reason, since)
  select 1, id, id, eu, es, 'left', 1000, 1, '', 'added', now() from old_name;
  drop table old_name
  """

const old_names_with_c: Sql = """
  create table old_name (id, eu, es, core_eu, core_es) as values
    (1, 'C-1 kalea', 'Calle C-1', '1', 'c1'),
    (2, 'C kalea (Jundiz)', 'Calle C (Jundiz)', 'jundiz', 'cjundiz'),
    (3, 'C plaza', 'Plaza C', '', 'c'),
    (4, 'Kolon kalea', 'C Colón', 'kolon', 'colon'),
    (5, 'C-2 kalea', 'C/ Segunda', '2', 'segunda'),
    (6, 'C. Bigarren kalea', 'Calle C2', 'bigarren', 'c2'),
    (7, '«Ç\u{2011}C»', 'c\u{a0}TRAVESÍA Ørsted', 'c', 'ørsted'),
    (8, 'C-kalea', 'C Ωmega, P.º', 'c', 'ωmega'),
    (9, 'C - Urki kalea', 'C (Urki) plaza', 'urki', 'urki'),
    (10, 'ΩC-3', 'C Plazaola', 'ωc3', 'plazaola'),
    (11, 'C 東 kalea', 'C 🙂 Lezo kalea', '東', 'lezo')
  """

test "a saved name's leading C is read by the new rule, even if two streets then share a name" {
  saved = [old_names_with_c, streets_of_old_names]
  with_data_from(:before_letters_and_reversals, saved, () => {
    ane = add_clerk(1, "ane")
    for (eu, es) in [
      ("1 kalea", "Calle 1"),
      ("Jundiz kalea", "Calle Jundiz"),
      ("Plaza kalea", "Calle de la Plaza"),
    ] {
      expect look_up(1, es, 1) == ("not_found", [])
      door = ane.only_door(eu, es)
      expect look_up(1, es, 1) == ("found", [door])
    }

    expect outcome(ane.rename(1, "Olmo kalea", "Calle Olmo")) == "200"
    for at, name in ["C-1 kalea", "C kalea (Jundiz)", "C plaza", "C/ Colón"] {
      expect look_up(1, name, 1) == ("found", [at + 1])
    }

    expect look_up(1, "C-2 kalea", 1) == ("ambiguous", [5, 6])
    expect [5, 6].map(street => outcome(ane.try_door(street, "right", 0))) == ["201", "201"]
  })
}

const old_names_that_become_one: Sql = """
  create table old_name (id, eu, es, core_eu, core_es) as values
    (1, 'C-2 kalea', 'Calle Segunda', '2', 'segunda'),
    (2, 'Bigarren kalea', 'Calle C2', 'bigarren', 'c2')
  """

test "a street that came to share a name has to give it up in a rename, and it stays ambiguous" {
  saved = [old_names_that_become_one, streets_of_old_names]
  with_data_from(:before_letters_and_reversals, saved, () => {
    ane = add_clerk(1, "ane")
    expect outcome(ane.rename(1, "C-2 kalea", "Calle Dos")) == "409 name_taken"
    expect outcome(ane.rename(1, "Bi kalea", "Calle Dos")) == "200"
    expect look_up(1, "Calle C2", 1) == ("ambiguous", [1, 2])
  })
}

const old_names_with_numbers: Sql = """
  create table old_name (id, eu, es, core_eu, core_es) as values
    (1, '1. sektorea, 12. kalea', 'Sector 1, Calle 12', '1sektorea12', 'sector112'),
    (2, '1-12 kalea', 'Calle 1-12', '112', '112'),
    (3, 'C-1/1 de la 11', 'P.º 1.º 2, 02 B 2', '1111', '1º202b2')
  """

const old_rename_of_the_third: Sql = """
  with renamed as (update street set name_eu = 'Olmo', name_es = 'Olmo' where id = 3),
    closed as (update address set until = now(), last_day = '2027-03-01' where id = 3)
  insert into street_name (town_id, street_id, name_eu, name_es, core_eu, core_es, since)
  values (1, 3, 'Olmo', 'Olmo', 'olmo', 'olmo', now())
  """

test "two numbers stay two in a saved name, past or present" {
  saved = [old_names_with_numbers, streets_of_old_names, old_rename_of_the_third]
  with_data_from(:before_letters_and_reversals, saved, () => {
    expect_numbers_apart(add_clerk(1, "ane"), 2)
    expect look_up(1, "Sector 1, Calle 12", 1) == ("found", [1])
    expect look_up(1, "Calle C1-1-11", 1) == ("found", [3])
  })
}

// ## Saved with every correction, and with no reversal

const old_mayor: Sql = """
  create table old_name (id, eu, es, core_eu, core_es) as
    values (1, 'Kale Nagusia', 'Calle Mayor', 'nagusia', 'mayor')
  """

const old_mistyped_day: Sql = """
  update entrance set corrected_to = '2024-05-20';
  update address set first_day = '2004-05-20'
  """

test "a mistyped correction that an earlier build kept no longer counts" {
  saved = [old_mayor, streets_of_old_names, old_mistyped_day]
  with_data_from(:before_letters_and_reversals, saved, () => {
    ane = add_clerk(1, "ane")
    expect ane.rename_on("2000-01-01", 1) == "409 out_of_sequence"
    expect ane.rename_on("2010-01-01", 1) == "200"
  })
}

// Doorways 1 to 5 are A to E. A plain renumbering in 1980 changed C's plate, but not its side.
const old_reversal: Sql = """
  insert into entrance (town_id, created_at) select 1, now() from generate_series(2, 5);
  update address set until = now(), last_day = '1995-06-01';
  with old (entrance, side, distance_cm, number, suffix, reason, first_day, last_day) as (values
    (3, 'left', 5000, 7, '', 'added', null, '1980-01-01'),
    (3, 'left', 5000, 5, '', 'renumbered', '1980-01-01', '1995-06-01'),
    (2, 'left', 3000, 3, '', 'added', '1980-01-01', '1995-06-01'),
    (3, 'right', 5000, 2, '', 'renumbered', '1995-06-01', null),
    (2, 'right', 7000, 4, '', 'renumbered', '1995-06-01', null),
    (1, 'right', 9000, 6, '', 'renumbered', '1995-06-01', null),
    (4, 'right', 8000, 4, 'A', 'added', '2027-03-01', null),
    (5, 'left', 500, 9, '', 'added', '2027-03-01', null))
  insert into address (town_id, entrance_id, street_id, name_eu, name_es, side, distance_cm, number,
    suffix, reason, since, until, first_day, last_day)
  select 1, entrance, 1, 'Kale Nagusia', 'Calle Mayor', side, distance_cm, number, suffix, reason,
    now(), case when last_day is not null then now() end, first_day::date, last_day::date
  from old;
  update street set changed_on = '2027-03-01'
  """

test "a reversal that an earlier build saved counts for the doorways that came after it" {
  saved = [old_mayor, streets_of_old_names, old_reversal]
  with_data_from(:before_letters_and_reversals, saved, () => {
    ane = add_clerk(1, "ane")
    expect_none_dated_past_reversal(ane, 1, [1, 2, 3, 4, 5])
    expect outcome(ane.correct(2, "null")) == "200"
    expect outcome(ane.correct(ane.door(1, "right", 0), "1995-05-31")) == "409 before_reversal"
  })
}

const old_day_past_reversal: Sql =
  "update address set first_day = '1980-01-01' where entrance_id = 4"

test "a day that an earlier build let past a reversal stays until it's corrected again" {
  saved = [old_mayor, streets_of_old_names, old_reversal, old_day_past_reversal]
  with_data_from(:before_letters_and_reversals, saved, () => {
    expect days_of(4) == ["4A 1980-01-01..null"]
    expect_none_dated_past_reversal(add_clerk(1, "ane"), 1, [1, 2, 3, 4, 5])
  })
}
