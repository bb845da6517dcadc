// The tables, and the rules that the database keeps whichever route or program writes to them.
import server/db
import server/idempotency_sql

pub type Migrations {}

// At startup the server runs any of these that it hasn't run before. To change a table, add a step
// at the end, and never edit one that has run.
pub Migrations is db.Schema {
  steps = [
    db.app_id("b72dd9f87e30005c"),
    idempotency_sql.create_table,
    db.step(
      "create_town",
      "create table town (id bigserial primary key, name_eu text not null, name_es text not null)",
    ),
    db.step(
      "create_clerk",
      """
        create table clerk (
          id bigserial primary key,
          town_id bigint not null references town,
          name text not null,
          token_hash bytea unique);
        create index clerk_by_town on clerk (town_id, id)
        """,
    ),
  ]
}
