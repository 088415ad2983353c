// The tables. `stet test` checks every statement in the program against them.
import server/db
import server/idempotency_sql

pub type Migrations {}

// At startup the server runs any of these that it hasn't run before. To change a table, add a step
// at the end, and never edit one that has run. For a rule that spans rows, such as a total, add a
// step from server/db_rules (`stet doc SQL-RULES.checked`).
pub Migrations is db.Schema {
  steps = [
    // Another app has another id, so neither starts on the other's database. Only change it if you
    // copy this project to begin a new app.
    db.app_id("f20b3db460fac351"),
    idempotency_sql.create_table,
    db.step(
      "create_account",
      """
        create table account (
          id bigserial primary key,
          name text not null,
          role text not null,
          token_hash bytea unique);
        insert into account (name, role) values ('admin', 'admin')
        """,
    ),
    db.step(
      "create_tulip",
      """
        create table tulip (
          id bigserial primary key,
          name text not null,
          name_key text not null unique)
        """,
    ),
    db.step(
      "describe_tulip",
      """
        create type fertility as enum ('fertile', 'sterile', 'unknown');
        alter table tulip
          add traits text[] not null default array[]::text[],
          add seed_fertility fertility not null default 'unknown',
          add pollen_fertility fertility not null default 'unknown'
        """,
    ),
  ]
}
