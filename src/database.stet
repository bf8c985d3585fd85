// The tables.
import server/db
import server/idempotency_sql

pub type Migrations {}

// At startup the server runs any of these that it hasn't run before. To change a table, add a step
// at the end, and never edit one that has run.
pub Migrations is db.Schema {
  steps = [
    db.app_id("cb046c0e21ec0add"),
    idempotency_sql.create_table,
    db.step(
      "create_account",
      """
        create table account (
          id bigserial primary key,
          name text not null,
          role text not null check (role in ('trainee', 'inspector', 'supervisor')),
          token_hash bytea unique);
        insert into account (name, role) values ('admin', 'supervisor')
        """,
    ),
    db.step(
      "create_line",
      """
        create table line (id bigserial primary key, name text not null unique);
        create table stage (
          id bigserial primary key,
          line_id bigint not null references line,
          position int not null,
          name text not null,
          seconds int check (seconds between 1 and 86400),
          next_position int not null check (next_position > position),
          unique (line_id, position))
        """,
    ),
  ]
}
