// The tables, and the rules that the database keeps whichever route or program writes to them.
import server/db
import server/db_rules
import server/idempotency_sql

pub type Migrations {}

// At startup the server runs any of these that it hasn't run before. To change a table, add a step
// at the end, and never edit one that has run.
pub Migrations is db.Schema {
  steps = [
    db.app_id("b72dd9f87e30005c"),
    idempotency_sql.create_table,
    db.step(
      "create_town",
      "create table town (id bigserial primary key, name_eu text not null, name_es text not null)",
    ),
    db.step(
      "create_clerk",
      """
        create table clerk (
          id bigserial primary key,
          town_id bigint not null references town,
          name text not null,
          token_hash bytea unique);
        create index clerk_by_town on clerk (town_id, id)
        """,
    ),
    db.step(
      "create_street",
      """
        create table street (
          id bigserial primary key,
          town_id bigint not null references town,
          name_eu text not null,
          name_es text not null,
          length_cm bigint not null check (length_cm > 0),
          ended_at timestamptz,
          unique (town_id, id));
        create table street_name (
          id bigserial primary key,
          town_id bigint not null,
          street_id bigint not null,
          name_eu text not null,
          name_es text not null,
          core_eu text not null,
          core_es text not null,
          since timestamptz not null,
          foreign key (town_id, street_id) references street (town_id, id));
        create index street_name_by_street on street_name (street_id);
        create index street_name_by_eu on street_name (town_id, core_eu);
        create index street_name_by_es on street_name (town_id, core_es)
        """,
    ),
    db_rules.always(
      "street_name_is_listed",
      "street",
      """
        exists (select 1 from street_name listed where listed.street_id = street.id
          and listed.name_eu = street.name_eu and listed.name_es = street.name_es)
        """,
    ),
    db_rules.on_update("street_name_is_final", "street_name", "false"),
    db_rules.on_delete("street_name_is_kept", "street_name", "false"),
  ]
}
