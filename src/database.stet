// The migrations, oldest first. To see the tables and rules that they come to, read schema.sql.
//
// A migration that has to break a rule drops it, and a later one brings it back under a new name.
// So a rule below is only in force if no `db_rules.drop` names it.
import server/db
import server/db_rules
import server/idempotency_sql

pub type Migrations {}

// At startup the server runs any of these that it hasn't run before. To change a table, add a step
// at the end, and never edit one that has run.
pub Migrations is db.Schema {
  steps = [
    db.app_id("b72dd9f87e30005c"),
    idempotency_sql.create_table,
    db.step(
      "create_town",
      "create table town (id bigserial primary key, name_eu text not null, name_es text not null)",
    ),
    db.step(
      "create_clerk",
      """
        create table clerk (
          id bigserial primary key,
          town_id bigint not null references town,
          name text not null,
          token_hash bytea unique);
        create index clerk_by_town on clerk (town_id, id)
        """,
    ),
    db.step(
      "create_street",
      """
        create table street (
          id bigserial primary key,
          town_id bigint not null references town,
          name_eu text not null,
          name_es text not null,
          length_cm bigint not null check (length_cm > 0),
          ended_at timestamptz,
          unique (town_id, id));
        create table street_name (
          id bigserial primary key,
          town_id bigint not null,
          street_id bigint not null,
          name_eu text not null,
          name_es text not null,
          core_eu text not null,
          core_es text not null,
          since timestamptz not null,
          foreign key (town_id, street_id) references street (town_id, id));
        create index street_name_by_street on street_name (street_id);
        create index street_name_by_eu on street_name (town_id, core_eu);
        create index street_name_by_es on street_name (town_id, core_es)
        """,
    ),
    db_rules.always(
      "street_name_is_listed",
      "street",
      """
        exists (select 1 from street_name listed where listed.street_id = street.id
          and listed.name_eu = street.name_eu and listed.name_es = street.name_es)
        """,
    ),
    db_rules.on_update("street_name_is_final", "street_name", "false"),
    db_rules.on_delete("street_name_is_kept", "street_name", "false"),

    db.step(
      "create_address",
      """
        create table entrance (
          id bigserial primary key,
          town_id bigint not null references town,
          created_at timestamptz not null,
          unique (town_id, id));
        create table address (
          id bigserial primary key,
          town_id bigint not null,
          entrance_id bigint not null,
          street_id bigint not null,
          name_eu text not null,
          name_es text not null,
          side text not null,
          distance_cm bigint not null check (distance_cm >= 0),
          number bigint not null check (number > 0),
          suffix text not null check (suffix ~ '^[A-Z]*$'),
          reason text not null,
          since timestamptz not null,
          until timestamptz,
          foreign key (town_id, entrance_id) references entrance (town_id, id),
          foreign key (town_id, street_id) references street (town_id, id),
          constraint odd_on_the_left
            check (side = case when number % 2 = 1 then 'left' else 'right' end));
        create unique index one_door_per_plate on address (street_id, number, suffix)
          where until is null;
        create unique index one_address_per_door on address (entrance_id) where until is null;
        create index address_by_entrance on address (entrance_id, id);
        create index address_by_number on address (street_id, number)
        """,
    ),
    db_rules.on_delete("address_is_kept", "address", "false"),
    db_rules.on_update(
      "address_only_ends",
      "address",
      """
        old.until is null and
        (new.id, new.town_id, new.entrance_id, new.street_id, new.name_eu, new.name_es, new.side,
          new.distance_cm, new.number, new.suffix, new.reason, new.since) =
        (old.id, old.town_id, old.entrance_id, old.street_id, old.name_eu, old.name_es, old.side,
          old.distance_cm, old.number, old.suffix, old.reason, old.since)
        """,
    ),
    db_rules.always(
      "addresses_follow_their_street",
      "street",
      """
        not exists (select 1 from address where address.street_id = street.id
          and address.until is null
          and (street.ended_at is not null or address.distance_cm > street.length_cm
            or address.name_eu <> street.name_eu or address.name_es <> street.name_es))
        """,
    ),
    db.step(
      "add_street_successors",
      "alter table street add successor_ids bigint[] not null default array[]::bigint[]",
    ),
    db.step(
      "create_apartment",
      """
        create table apartment (
          id bigserial primary key,
          town_id bigint not null,
          entrance_id bigint not null,
          staircase text not null,
          floor text not null,
          door text not null,
          label_key text not null,
          closed_at timestamptz,
          foreign key (town_id, entrance_id) references entrance (town_id, id));
        create unique index one_apartment_per_label on apartment (entrance_id, label_key)
          where closed_at is null;
        create index apartment_by_entrance on apartment (entrance_id, id)
        """,
    ),
    db_rules.on_delete("apartment_is_kept", "apartment", "false"),

    // The proofs about a new door start from a street that's in order. Level doors may be in any.
    db_rules.always(
      "numbers_never_go_down",
      "street",
      """
        not exists (select 1 from (
          select number, lag(number) over (partition by side order by distance_cm, number) as last
          from address where address.street_id = street.id and address.until is null) door
        where door.number < door.last)
        """,
    ),

    // A search goes by the listed names, so it would miss an address under any other. The rules
    // above only see to that for an address that's open when it's saved.
    db_rules.on_insert(
      "address_name_is_listed",
      "address",
      """
        exists (select 1 from street_name listed where listed.street_id = new.street_id
          and listed.name_eu = new.name_eu and listed.name_es = new.name_es)
        """,
    ),

    // The cores of names with P.º or B.º lose those, and that of a street called C gains its
    // letter.
    db_rules.drop("street_name_is_final"),
    db.step(
      "refile_abbreviated_names",
      """
        create function refiled(wording text, core text) returns text language sql as $$
          select case
            when wording ~* '(^|[^0-9a-zªºÀ-ɏ])[pb][^0-9a-zªºÀ-ɏ]+º($|[^0-9a-zªºÀ-ɏ])'
              then regexp_replace(core, '[pb]º', '', 'g')
            when core = '' and wording ~* '^[^a-z]*c([^a-z]+(kalea|kale|calle|cl))*[^a-z]*$' then 'c'
            else core end $$;
        update street_name
        set core_eu = refiled(name_eu, core_eu), core_es = refiled(name_es, core_es)
        where (core_eu, core_es)
          <> (refiled(name_eu, core_eu), refiled(name_es, core_es));
        drop function refiled
        """,
    ),
    db_rules.on_update("street_name_is_fixed", "street_name", "false"),
    db.step(
      "index_street_successors",
      "create index concurrently if not exists street_by_successor on street using gin (successor_ids)",
    ),

    // `changed_on` is the day of a street's latest dated change. An older build would save changes
    // with no days.
    db.step("add_street_day", "alter table street add changed_on date").block_rollback(),
    db.step("add_name_day", "alter table street_name add first_day date"),
    db.step(
      "add_address_days",
      """
        alter table address add first_day date, add last_day date,
          add constraint last_day_ends_it
            check ((last_day is null) = (until is null) and first_day <= last_day) not valid
        """,
    ),

    // What's already saved counts as sent without `effective`, on the day when it was saved. So a
    // name has a day unless it's the first of a street that no join or division made.
    db_rules.drop("street_name_is_fixed"),
    db.step(
      "date_saved_names",
      """
        update street_name set first_day = (since at time zone 'Europe/Madrid')::date
        where id in (select id from street_name except
          select min(id) from street_name
          where street_id in (select id from street except select unnest(successor_ids) from street)
          group by street_id)
        """,
    ),
    db_rules.on_update("street_name_is_settled", "street_name", "false"),

    // A doorway that was added before its street's first dated change has no first day. Ids show
    // that order where they can, since the servers' clocks may disagree. Those may also disagree on
    // the day, so an address is cut short where it would run into the next.
    db_rules.drop("address_only_ends"),
    db.step(
      "date_saved_addresses",
      """
        with saved as (
          select *, lead(id) over doorway as next_id,
            coalesce(lead(reason) over doorway, 'reopened') = 'reopened' as is_never_replaced,
            (reason <> 'added' or lag(id) over plate is not null
              or not exists (select 1 from street_name listed
                where listed.street_id = address.street_id and listed.first_day is null
                  and listed.name_eu = address.name_eu and listed.name_es = address.name_es))
              as follows_a_change
          from address
          window doorway as (partition by entrance_id order by id),
            plate as (partition by street_id, number, suffix order by id)),
        first_change as (
          select street_id, min(case when follows_a_change then id else next_id end) as dated_id,
            least(min(until) filter (where is_never_replaced),
              (select min(listed.since) from street_name listed
                where listed.street_id = saved.street_id and listed.first_day is not null)) as at
          from saved group by street_id),
        begun as (
          select id, entrance_id, street_id, number, suffix,
            max((since at time zone 'Europe/Madrid')::date) filter (where id >= dated_id or since > at)
              over (partition by entrance_id order by id) as began,
            (until at time zone 'Europe/Madrid')::date as ended
          from saved join first_change using (street_id)),
        dated as (
          select id, began,
            least(ended, lead(began) over (partition by entrance_id order by id),
              lead(began) over (partition by street_id, number, suffix order by id)) as ended
          from begun)
        update address
        set first_day = began, last_day = case when until is not null then greatest(began, ended) end
        from dated where dated.id = address.id and (began is not null or until is not null)
        """,
    ),
    db_rules.on_update(
      "address_can_only_end",
      "address",
      """
        old.until is null and new.first_day is not distinct from old.first_day and
        (new.id, new.town_id, new.entrance_id, new.street_id, new.name_eu, new.name_es, new.side,
          new.distance_cm, new.number, new.suffix, new.reason, new.since) =
        (old.id, old.town_id, old.entrance_id, old.street_id, old.name_eu, old.name_es, old.side,
          old.distance_cm, old.number, old.suffix, old.reason, old.since)
        """,
    ),
    db.step("check_address_days", "alter table address validate constraint last_day_ends_it"),
    db.step(
      "date_saved_streets",
      """
        update street set changed_on = greatest(
          (ended_at at time zone 'Europe/Madrid')::date,
          (select max(first_day) from street_name where street_id = street.id),
          (select max(greatest(first_day, last_day)) from address where street_id = street.id))
        """,
    ),

    // A doorway's first address, which is the one that it was added with, may have its first day
    // corrected, even once it has ended.
    db_rules.on_update(
      "address_only_ends_or_is_redated",
      "address",
      """
        ((old.until is null and new.first_day is not distinct from old.first_day)
          or (old.reason = 'added'
            and (new.until, new.last_day) is not distinct from (old.until, old.last_day))) and
        (new.id, new.town_id, new.entrance_id, new.street_id, new.name_eu, new.name_es, new.side,
          new.distance_cm, new.number, new.suffix, new.reason, new.since) =
        (old.id, old.town_id, old.entrance_id, old.street_id, old.name_eu, old.name_es, old.side,
          old.distance_cm, old.number, old.suffix, old.reason, old.since)
        """,
    ),
    db_rules.drop("address_can_only_end"),

    // drop_entrance_day, below, undoes this.
    db.step("add_entrance_day", "alter table entrance add corrected_to date"),

    // A core gains its name's leading C, where that was read as calle and is now a letter. What
    // Postgres takes for a letter depends on its locale, so this goes by those in the saved core,
    // and by the capitals of Latin, Greek and Cyrillic.
    db_rules.drop("street_name_is_settled"),
    db.step(
      "refile_lettered_names",
      """
        create function refiled(wording text, core text) returns text language plpgsql as $$
        declare
          plain text := lower(regexp_replace(normalize(wording, nfd),
            '[\\u0300-\\u036f\\u1dc0-\\u1dff\\u20d0-\\u20dc\\ufe00-\\ufe0f]', '', 'g') collate "C");
          letters text := core || '0-9a-zºµÀ-ÖØ-öø-ɏḀ-ỿΑ-ωЀ-ҁҊ-ԯﬀ-ﬆＡ-Ｚ';
          spaces text := '\\t-\\r \\u0085\\u00a0\\u1680\\u2000-\\u200a\\u2028\\u2029\\u202f\\u205f\\u3000';
          words text;
        begin
          if plain !~ '^[^0-9a-z]*c[^0-9a-z]' then return core; end if;
          words := trim(regexp_replace(plain, format('[^%s]+', letters), ' ', 'g'));
          if words ~ '^c( (kalea|kale|calle|cl))*$' then return core; end if;
          if plain ~ format('^[^%s]*c[-\\u2010\\u2011]', letters)
            or (plain ~ format('^[^%s]*c[%s]+[%s]', letters, spaces, letters)
              and words ~ (' (kalea|kale|calle|cl|etorbidea|hiribidea|avenida|avda|av|enparantza'
                '|plaza|pza|pl|pasealekua|ibilbidea|paseo|bidea|camino|errepidea|carretera|ctra'
                '|zeharkalea|travesia|aldapa|cuesta|auzoa|barrio|[pb] ?º)( |$)'))
          then return 'c' || core; end if;
          return core;
        end $$;
        update street_name
        set core_eu = refiled(name_eu, core_eu), core_es = refiled(name_es, core_es)
        where (core_eu, core_es) <> (refiled(name_eu, core_eu), refiled(name_es, core_es));
        drop function refiled
        """,
    ).block_rollback(),
    db_rules.on_update("street_name_stays", "street_name", "false"),

    // A core gains a space between two numbers. It has all of its name's digits, in their order.
    db_rules.drop("street_name_stays"),
    db.step(
      "refile_numbered_names",
      """
        create function refiled(wording text, core text) returns text language plpgsql as $$
        declare
          done text := '';
          digits text;
          at int;
        begin
          for digits in select (regexp_matches(wording, '[0-9]+', 'g'))[1] loop
            at := strpos(core, digits);
            done := done || case when at = 1 and done <> '' then ' ' else left(core, at - 1) end
              || digits;
            core := substr(core, at + length(digits));
          end loop;
          return done || core;
        end $$;
        update street_name
        set core_eu = refiled(name_eu, core_eu), core_es = refiled(name_es, core_es)
        where (core_eu, core_es) <> (refiled(name_eu, core_eu), refiled(name_es, core_es));
        drop function refiled
        """,
    ).block_rollback(),
    db_rules.on_update("street_name_is_unchanged", "street_name", "false"),

    // A corrected day only counts while it's an address's first day.
    db.step("drop_entrance_day", "alter table entrance drop corrected_to").block_rollback(),

    // The day of a street's latest reversed renumbering. An entrance has the one that its street
    // had when it was added. An older build wouldn't record them.
    db.step("add_street_reversal", "alter table street add reversed_on date").block_rollback(),
    db.step("add_entrance_reversal", "alter table entrance add reversed_on date"),

    // A saved renumbering was reversed if it put a doorway on the other side.
    db.step(
      "find_saved_reversals",
      """
        with reversal as (
          select street_id, first_day as day, min(id) as first_id
          from (select *, lag(side) over (partition by entrance_id order by id) as former_side
            from address) saved
          where reason = 'renumbered' and side <> former_side group by street_id, first_day),
        streets as (
          update street set reversed_on = latest.day
          from (select street_id, max(day) as day from reversal group by street_id) latest
          where latest.street_id = street.id)
        update entrance set reversed_on = latest.day
        from (select entrance_id, max(day) as day from address join reversal using (street_id)
          where reason = 'added' and id > first_id group by entrance_id) latest
        where latest.entrance_id = entrance.id
        """,
    ),
  ]
}
