// The tables, and the rules that the database keeps whichever route or program writes to them.
import server/db
import server/db_rules
import server/idempotency_sql

pub type Migrations {}

// At startup the server runs any of these that it hasn't run before. To change a table, add a step
// at the end, and never edit one that has run.
pub Migrations is db.Schema {
  steps = [
    db.app_id("b72dd9f87e30005c"),
    idempotency_sql.create_table,
    db.step(
      "create_town",
      "create table town (id bigserial primary key, name_eu text not null, name_es text not null)",
    ),
    db.step(
      "create_clerk",
      """
        create table clerk (
          id bigserial primary key,
          town_id bigint not null references town,
          name text not null,
          token_hash bytea unique);
        create index clerk_by_town on clerk (town_id, id)
        """,
    ),
    db.step(
      "create_street",
      """
        create table street (
          id bigserial primary key,
          town_id bigint not null references town,
          name_eu text not null,
          name_es text not null,
          length_cm bigint not null check (length_cm > 0),
          ended_at timestamptz,
          unique (town_id, id));
        create table street_name (
          id bigserial primary key,
          town_id bigint not null,
          street_id bigint not null,
          name_eu text not null,
          name_es text not null,
          core_eu text not null,
          core_es text not null,
          since timestamptz not null,
          foreign key (town_id, street_id) references street (town_id, id));
        create index street_name_by_street on street_name (street_id);
        create index street_name_by_eu on street_name (town_id, core_eu);
        create index street_name_by_es on street_name (town_id, core_es)
        """,
    ),
    db_rules.always(
      "street_name_is_listed",
      "street",
      """
        exists (select 1 from street_name listed where listed.street_id = street.id
          and listed.name_eu = street.name_eu and listed.name_es = street.name_es)
        """,
    ),
    db_rules.on_update("street_name_is_final", "street_name", "false"),
    db_rules.on_delete("street_name_is_kept", "street_name", "false"),

    // A change never overwrites an address. It sets the old row's `until`, and adds a new row.
    db.step(
      "create_address",
      """
        create table entrance (
          id bigserial primary key,
          town_id bigint not null references town,
          created_at timestamptz not null,
          unique (town_id, id));
        create table address (
          id bigserial primary key,
          town_id bigint not null,
          entrance_id bigint not null,
          street_id bigint not null,
          name_eu text not null,
          name_es text not null,
          side text not null,
          distance_cm bigint not null check (distance_cm >= 0),
          number bigint not null check (number > 0),
          suffix text not null check (suffix ~ '^[A-Z]*$'),
          reason text not null,
          since timestamptz not null,
          until timestamptz,
          foreign key (town_id, entrance_id) references entrance (town_id, id),
          foreign key (town_id, street_id) references street (town_id, id),
          constraint odd_on_the_left
            check (side = case when number % 2 = 1 then 'left' else 'right' end));
        create unique index one_door_per_plate on address (street_id, number, suffix)
          where until is null;
        create unique index one_address_per_door on address (entrance_id) where until is null;
        create index address_by_entrance on address (entrance_id, id);
        create index address_by_number on address (street_id, number)
        """,
    ),
    db_rules.on_delete("address_is_kept", "address", "false"),
    db_rules.on_update(
      "address_only_ends",
      "address",
      """
        old.until is null and
        (new.id, new.town_id, new.entrance_id, new.street_id, new.name_eu, new.name_es, new.side,
          new.distance_cm, new.number, new.suffix, new.reason, new.since) =
        (old.id, old.town_id, old.entrance_id, old.street_id, old.name_eu, old.name_es, old.side,
          old.distance_cm, old.number, old.suffix, old.reason, old.since)
        """,
    ),
    db_rules.always(
      "addresses_follow_their_street",
      "street",
      """
        not exists (select 1 from address where address.street_id = street.id
          and address.until is null
          and (street.ended_at is not null or address.distance_cm > street.length_cm
            or address.name_eu <> street.name_eu or address.name_es <> street.name_es))
        """,
    ),
    db.step(
      "add_street_successors",
      "alter table street add successor_ids bigint[] not null default array[]::bigint[]",
    ),
    db.step(
      "create_apartment",
      """
        create table apartment (
          id bigserial primary key,
          town_id bigint not null,
          entrance_id bigint not null,
          staircase text not null,
          floor text not null,
          door text not null,
          label_key text not null,
          closed_at timestamptz,
          foreign key (town_id, entrance_id) references entrance (town_id, id));
        create unique index one_apartment_per_label on apartment (entrance_id, label_key)
          where closed_at is null;
        create index apartment_by_entrance on apartment (entrance_id, id)
        """,
    ),
    db_rules.on_delete("apartment_is_kept", "apartment", "false"),

    // The proofs about a new door start from a street that's in order. Level doors may be in any.
    db_rules.always(
      "numbers_never_go_down",
      "street",
      """
        not exists (select 1 from (
          select number, lag(number) over (partition by side order by distance_cm, number) as last
          from address where address.street_id = street.id and address.until is null) door
        where door.number < door.last)
        """,
    ),

    // A search goes by the listed names, so it would miss an address under any other. The rules
    // above only see to that for an address that's open when it's saved.
    db_rules.on_insert(
      "address_name_is_listed",
      "address",
      """
        exists (select 1 from street_name listed where listed.street_id = new.street_id
          and listed.name_eu = new.name_eu and listed.name_es = new.name_es)
        """,
    ),

    // The cores of names with P.º or B.º lose those, and that of a street called C gains its
    // letter.
    db_rules.drop("street_name_is_final"),
    db.step(
      "refile_abbreviated_names",
      """
        create function refiled(wording text, core text) returns text language sql as $$
          select case
            when wording ~* '(^|[^0-9a-zªºÀ-ɏ])[pb][^0-9a-zªºÀ-ɏ]+º($|[^0-9a-zªºÀ-ɏ])'
              then regexp_replace(core, '[pb]º', '', 'g')
            when core = '' and wording ~* '^[^a-z]*c([^a-z]+(kalea|kale|calle|cl))*[^a-z]*$' then 'c'
            else core end $$;
        update street_name
        set core_eu = refiled(name_eu, core_eu), core_es = refiled(name_es, core_es)
        where (core_eu, core_es)
          <> (refiled(name_eu, core_eu), refiled(name_es, core_es));
        drop function refiled
        """,
    ),
    db_rules.on_update("street_name_is_fixed", "street_name", "false"),
    db.step(
      "index_street_successors",
      "create index concurrently if not exists street_by_successor on street using gin (successor_ids)",
    ),
  ]
}
