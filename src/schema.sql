-- The tables and rules that are in force today, for a reader. The server never runs this file: it
-- gets there by the migrations in database.stet. After adding one, bring this up to date.
--
-- A "Rule" is a trigger that the migration of that name made. scenes/database.tests checks that a
-- migrated database has just these columns, constraints, indexes and rule names. The server
-- library's own tables, acted_once and those that begin with st_, are left out.

create table town (id bigserial primary key, name_eu text not null, name_es text not null);

create table clerk (
  id bigserial primary key,
  town_id bigint not null references town,
  name text not null,
  token_hash bytea unique);  -- null until the office gives them a token
create index clerk_by_town on clerk (town_id, id);

-- A street as it is now, or as it was when it ended.
--
-- Rule street_name_is_listed: its present name is in street_name.
-- Rule addresses_follow_their_street: each current address on it has that name and lies within its
--   length, and it has none once it has ended.
-- Rule numbers_never_go_down: that holds of the current addresses along each side. Level ones may
--   be in any order.
create table street (
  id bigserial primary key,
  town_id bigint not null references town,
  name_eu text not null,
  name_es text not null,
  length_cm bigint not null check (length_cm > 0),
  ended_at timestamptz,
  successor_ids bigint[] not null default array[]::bigint[],  -- what it was joined or divided into
  changed_on date,   -- the day of its latest dated change
  reversed_on date,  -- the day of its latest reversed renumbering
  unique (town_id, id));
create index street_by_successor on street using gin (successor_ids);

-- Every name that a street has had. A search finds one by its cores (see spelling.stet).
--
-- Rule street_name_is_kept: no row is deleted.
-- Rule street_name_is_unchanged: no row is updated.
create table street_name (
  id bigserial primary key,
  town_id bigint not null,
  street_id bigint not null,
  name_eu text not null,
  name_es text not null,
  core_eu text not null,
  core_es text not null,
  since timestamptz not null,  -- when it was saved
  first_day date,              -- null for since always
  foreign key (town_id, street_id) references street (town_id, id));
create index street_name_by_street on street_name (street_id);
create index street_name_by_eu on street_name (town_id, core_eu);
create index street_name_by_es on street_name (town_id, core_es);

-- A doorway's permanent id. It's closed while it has no current address.
create table entrance (
  id bigserial primary key,
  town_id bigint not null references town,
  created_at timestamptz not null,
  reversed_on date,  -- its street's reversed_on, as that was when the entrance was added
  unique (town_id, id));

-- Every address that a doorway has had. A change ends the current row, and adds another.
--
-- Rule address_name_is_listed: a new row's name is one that its street has in street_name.
-- Rule address_is_kept: no row is deleted.
-- Rule address_only_ends_or_is_redated: an update either sets a current row's until and last_day,
--   or changes the first_day of a row whose reason is 'added', and does nothing else.
create table address (
  id bigserial primary key,
  town_id bigint not null,
  entrance_id bigint not null,
  street_id bigint not null,
  name_eu text not null,
  name_es text not null,
  side text not null,
  distance_cm bigint not null check (distance_cm >= 0),
  number bigint not null check (number > 0),
  suffix text not null check (suffix ~ '^[A-Z]*$'),
  reason text not null,        -- a case of records.Reason
  since timestamptz not null,  -- when it was saved
  until timestamptz,           -- when its end was saved, or null while it's current
  first_day date,              -- null for since always
  last_day date,
  foreign key (town_id, entrance_id) references entrance (town_id, id),
  foreign key (town_id, street_id) references street (town_id, id),
  constraint odd_on_the_left check (side = case when number % 2 = 1 then 'left' else 'right' end),
  constraint last_day_ends_it
    check ((last_day is null) = (until is null) and first_day <= last_day));
create unique index one_door_per_plate on address (street_id, number, suffix) where until is null;
create unique index one_address_per_door on address (entrance_id) where until is null;
create index address_by_entrance on address (entrance_id, id);
create index address_by_number on address (street_id, number);

-- Rule apartment_is_kept: no row is deleted.
create table apartment (
  id bigserial primary key,
  town_id bigint not null,
  entrance_id bigint not null,
  staircase text not null,
  floor text not null,
  door text not null,
  label_key text not null,  -- those three, in the form that labels are compared by
  closed_at timestamptz,
  foreign key (town_id, entrance_id) references entrance (town_id, id));
create unique index one_apartment_per_label on apartment (entrance_id, label_key)
  where closed_at is null;
create index apartment_by_entrance on apartment (entrance_id, id);
