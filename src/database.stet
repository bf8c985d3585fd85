// The tables.
import server/db
import server/idempotency_sql

pub type Migrations {}

// At startup the server runs any of these that it hasn't run before. To change a table, add a step
// at the end, and never edit one that has run.
pub Migrations is db.Schema {
  steps = [
    db.app_id("cb046c0e21ec0add"),
    idempotency_sql.create_table,
    db.step(
      "create_account",
      """
        create table account (
          id bigserial primary key,
          name text not null,
          role text not null check (role in ('trainee', 'inspector', 'supervisor')),
          token_hash bytea unique);
        insert into account (name, role) values ('admin', 'supervisor')
        """,
    ),
    db.step(
      "create_line",
      """
        create table line (id bigserial primary key, name text not null unique);
        create table stage (
          id bigserial primary key,
          line_id bigint not null references line,
          position int not null,
          name text not null,
          seconds int check (seconds between 1 and 86400),
          next_position int not null check (next_position > position),
          unique (line_id, position))
        """,
    ),
    db.step(
      "create_bundle",
      """
        create table bundle (
          id bigserial primary key,
          line_id bigint not null references line,
          size int not null check (size > 0),
          cut_at timestamptz not null default now(),
          unique (line_id, id));
        create table garment (
          bundle_id bigint not null,
          line_id bigint not null,
          number int not null check (number > 0),
          marks text not null check (marks ~ '^[dusmr]+$'),
          is_finished boolean not null generated always as (marks ~ '^d+$') stored,
          primary key (bundle_id, number),
          foreign key (line_id, bundle_id) references bundle (line_id, id) on delete cascade);
        create index garment_by_line on garment (line_id, is_finished)
        """,
    ),
    db.step(
      "create_event",
      """
        create table event (
          id bigserial primary key,
          bundle_id bigint not null references bundle,
          stage_id bigint not null references stage,
          action text not null,
          pieces bigint[] not null,
          account_id bigint not null references account,
          note text,
          at timestamptz not null default now());
        create index event_by_bundle on event (bundle_id, id)
        """,
    ),
    db.step(
      "create_approval_and_place",
      """
        create table approval (
          trainee_id bigint not null references account,
          operation_id bigint not null references stage,
          primary key (trainee_id, operation_id));
        create table place (
          trainee_id bigint primary key references account,
          operation_id bigint references stage)
        """,
    ),
  ]
}
