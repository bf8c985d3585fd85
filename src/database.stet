// The tables.
import server/db
import server/db_rules
import server/idempotency_sql

pub type Migrations {}

// At startup the server runs any of these that it hasn't run before. To change a table, add a step
// at the end, and never edit one that has run.
pub Migrations is db.Schema {
  steps = [
    db.app_id("cb046c0e21ec0add"),
    idempotency_sql.create_table,
    db.step(
      "create_account",
      """
        create table account (
          id bigserial primary key,
          name text not null,
          role text not null check (role in ('trainee', 'inspector', 'supervisor')),
          token_hash bytea unique);
        insert into account (name, role) values ('admin', 'supervisor')
        """,
    ),
    db.step(
      "create_line",
      """
        create table line (id bigserial primary key, name text not null unique);
        create table stage (
          id bigserial primary key,
          line_id bigint not null references line,
          position int not null,
          name text not null,
          seconds int check (seconds between 1 and 86400),
          next_position int not null check (next_position > position),
          unique (line_id, position))
        """,
    ),
    db.step(
      "create_bundle",
      """
        create table bundle (
          id bigserial primary key,
          line_id bigint not null references line,
          size int not null check (size > 0),
          cut_at timestamptz not null default now(),
          unique (line_id, id));
        create table garment (
          bundle_id bigint not null,
          line_id bigint not null,
          number int not null check (number > 0),
          marks text not null check (marks ~ '^[dusmr]+$'),
          is_finished boolean not null generated always as (marks ~ '^d+$') stored,
          primary key (bundle_id, number),
          foreign key (line_id, bundle_id) references bundle (line_id, id) on delete cascade);
        create index garment_by_line on garment (line_id, is_finished)
        """,
    ),
    db.step(
      "create_event",
      """
        create table event (
          id bigserial primary key,
          bundle_id bigint not null references bundle,
          stage_id bigint not null references stage,
          action text not null,
          pieces bigint[] not null,
          account_id bigint not null references account,
          note text,
          at timestamptz not null default now());
        create index event_by_bundle on event (bundle_id, id)
        """,
    ),
    db.step(
      "create_approval_and_place",
      """
        create table approval (
          trainee_id bigint not null references account,
          operation_id bigint not null references stage,
          primary key (trainee_id, operation_id));
        create table place (
          trainee_id bigint primary key references account,
          operation_id bigint references stage)
        """,
    ),

    // With the primary key, this means that they're numbered from 1 to its size.
    db_rules.always(
      "bundle_keeps_its_garments",
      "bundle",
      """
        size = (select count(*) from garment where bundle_id = bundle.id)
        and size = (select max(number) from garment where bundle_id = bundle.id)
        """,
    ),

    // Together, these five keep a mark in each garment for every stage of its line. One `always`
    // could say that, but then all of a line's scans would take turns, and be several times slower.
    db_rules.on_insert(
      "garment_starts_newly_cut",
      "garment",
      """
        new.marks = (
          select string_agg(case when seconds is null then 'd' else 'u' end, '' order by position)
          from stage where line_id = new.line_id)
        """,
    ),

    // As an `on_update`, this would add half again to the scan of a large bundle. It raises the
    // code that those rules do, so that it's logged as a broken rule, and isn't blamed on the
    // caller.
    db.step(
      "garment_keeps_its_bundle_and_stages",
      """
        create function refuse_garment_change() returns trigger language plpgsql as $$
          begin raise using errcode = '23R01', constraint = tg_name; end $$;
        create trigger garment_keeps_its_bundle_and_stages after update on garment for each row
          when ((new.bundle_id, new.line_id, new.number, length(new.marks))
            <> (old.bundle_id, old.line_id, old.number, length(old.marks)))
          execute function refuse_garment_change()
        """,
    ),
    db_rules.on_insert(
      "stage_comes_before_any_bundle",
      "stage",
      "not exists (select 1 from bundle where line_id = new.line_id)",
    ),
    db_rules.on_update(
      "stage_keeps_its_place",
      "stage",
      """
        new.line_id = old.line_id and new.position = old.position
        and new.next_position = old.next_position and (new.seconds is null) = (old.seconds is null)
        """,
    ),
    db_rules.on_delete("stage_is_never_deleted", "stage", "false"),

    // An event refers to its bundle, so a bundle that has one can't be deleted either.
    db_rules.on_update("event_is_never_changed", "event", "false"),
    db_rules.on_delete("event_is_never_deleted", "event", "false"),

    // The admin's token is a setting. A stored one would go on working after that was changed.
    db.step(
      "admin_has_no_stored_token",
      """
        update account set token_hash = null where id = 1;
        alter table account add constraint admin_has_no_stored_token
          check (id <> 1 or token_hash is null)
        """,
    ),

    // The rules on garments compare them with their bundle, so that mustn't change along with them.
    db_rules.on_update(
      "bundle_stays_as_it_was_cut",
      "bundle",
      "new.id = old.id and new.line_id = old.line_id and new.size = old.size",
    ),

    // A part's id is printed on its tickets.
    db_rules.on_update("stage_keeps_its_id", "stage", "new.id = old.id"),

    // An older build would list closed trainees, and let them be placed and suggested.
    db.step(
      "add_account_is_closed",
      """
        alter table account
          add column is_closed boolean not null default false,
          add constraint closed_account_has_no_token check (not is_closed or token_hash is null),
          add constraint admin_is_never_closed check (id <> 1 or not is_closed)
        """,
    ).block_rollback(),
    db_rules.on_update(
      "account_is_closed_for_good",
      "account",
      "new.is_closed or not old.is_closed",
    ),

    // This changes no table. It tells a deploy not to go back to an older build, which couldn't
    // list the events of a bundle that has a withdrawal.
    db.step("event_may_be_withdrawal", "select 1 as event_may_be_withdrawal"),
  ]
}
