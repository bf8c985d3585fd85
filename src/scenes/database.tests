// The rules that the database itself keeps.
import keys
import sql
import server/db
import server/scenarios
import server/test_db
import ./collared
import ./hall { add_line, add_person, admin, close, cut_bundle, with_line, with_server }
import ./views { finished_in }

with scenarios
with Keys, keys.KeyChecks = hall.test_keys()

// No route sends these statements. Returns the name of the rule that refused them, if one did.
fn refuser_of(statements: [Sql]) -> Text? {
  with db.Pool = db.new_pool(), db.Db = test_db.of_scene() {
    db.transaction(
      tx => for statement in statements { tx.execute(db.unchecked(copy statement)) }
    ) catch e {
      if e.cause is :foreign_key(name) | :constraint(name) { return name }
      return "{e}".trim_prefix("it broke the rule ")
    }
  }

  none
}

// Each bundle's line and garments, and the stages that its tickets and marks refer to.
fn what_was_cut() -> List<List<Text?>> {
  test_db.rows("""
    select bundle.id, bundle.line_id, size, number, length(marks), stage.id, position, next_position
    from bundle join garment on bundle_id = bundle.id join stage on stage.line_id = bundle.line_id
    order by bundle.id, number, position
    """)
}

test "the database refuses a change that would break a rule" {
  with_line(collared.line(), bundles: [3, 3], () => {
    ann = add_person("ann")
    _ = ann.scan(1, collared.hem)
    _ = close(ann)
    changes: List<(Text, Sql)> = [
      ("bundle_keeps_its_garments", "delete from garment where number = 2"),
      ("bundle_keeps_its_garments", "delete from garment where bundle_id = 2"),
      ("bundle_keeps_its_garments", "insert into garment values (1, 1, 4, 'ddduuuu')"),
      ("bundle_keeps_its_garments", "insert into bundle (line_id, size) values (1, 1)"),
      ("bundle_keeps_its_garments", "update bundle set size = 2"),
      ("garment_keeps_its_bundle_and_stages", "update garment set marks = 'dddddd'"),
      ("garment_keeps_its_bundle_and_stages", "update garment set marks = marks || 'u'"),
      ("garment_keeps_its_bundle_and_stages", "update garment set number = number + 3"),
      ("stage_comes_before_any_bundle", "insert into stage values (8, 1, 7, 'press', 10, 8)"),
      ("stage_keeps_its_place", "update stage set next_position = 6 where name = 'hem'"),
      ("stage_keeps_its_place", "update stage set position = -1 where name = 'hem'"),
      ("stage_keeps_its_place", "update stage set seconds = null where name = 'hem'"),
      ("stage_is_never_deleted", "delete from stage where name = 'collar'"),
      ("admin_has_no_stored_token", "update account set token_hash = 'x' where id = 1"),
      ("admin_is_never_closed", "update account set is_closed = true where id = 1"),
      ("closed_account_has_no_token", "update account set token_hash = 'x' where id = 2"),
      ("account_is_closed_for_good", "update account set is_closed = false"),
      ("event_is_never_changed", "update event set pieces = array[1]"),
      ("event_is_never_deleted", "delete from event"),
      ("event_bundle_id_fkey", "delete from bundle where id = 1"),
    ]
    for (rule, statement) in changes { expect refuser_of([statement]) == rule }

    removal: Sql = "delete from garment where bundle_id = 2 and number = 3"
    expect refuser_of([removal, "insert into garment values (2, 1, 4, 'ddduuuu')"])
      == "bundle_keeps_its_garments"
    expect refuser_of([removal, "update garment set bundle_id = 2 where number = 3"])
      == "garment_keeps_its_bundle_and_stages"
    for marks in ["ddduuu", "ddddddd"] {
      expect refuser_of([removal, "insert into garment values (2, 1, 3, {marks})"])
        == "garment_starts_newly_cut"
    }

    expect refuser_of([removal, "insert into garment values (2, 1, 3, 'ddduuuu')"]) is none
  })
}

test "the database refuses to resize a bundle, even along with its garments" {
  with_line(collared.line(), bundles: [3, 3], () => {
    expect refuser_of(["update bundle set size = 2", "delete from garment where number = 3"])
      == "bundle_stays_as_it_was_cut"
  })
}

// One statement can cover for another, so this tries every set of up to three.
test "no mix of statements changes what was cut" {
  with_line(collared.line(), bundles: [3, 3], () => {
    _ = add_line(collared.line("blouses"))
    statements: List<Sql> = [
      "delete from garment where bundle_id = 1",
      "delete from garment where bundle_id = 1 and number = 3",
      "update bundle set size = 2 where id = 1",
      "update bundle set size = 4 where id = 1",
      "update bundle set line_id = 2 where id = 1",
      "update bundle set id = 9 where id = 1",
      "update stage set id = 99 where id = 1",
      "update stage set line_id = 3 - line_id, position = position - 10",
      """
        insert into garment select id, line_id, generate_series(1, size), 'ddduuuu' from bundle
        on conflict do nothing
        """,
    ]
    as_cut = what_was_cut()
    for last in 0..statements.size {
      for middle in 0..=last {
        for first in 0..=middle {
          _ = refuser_of(Set.of([first, middle, last]).map(at => statements[at]))
          expect what_was_cut() == as_cut
        }
      }
    }
  })
}

test "the database calls a garment finished just when every letter is done's" {
  with_server(() => {
    _ = admin().post(
      "/lines",
      `{"name":"x","parts":["a","b"],"operations":[{"name":"sew","seconds":5,"takes":["a","b"]}]}`,
    )
    _ = cut_bundle(125)
    expect refuser_of([
      """
        update garment set marks = substr('dusmr', number % 5 + 1, 1)
          || substr('dusmr', number / 5 % 5 + 1, 1) || substr('dusmr', number / 25 % 5 + 1, 1)
        """,
    ]) is none
    expect test_db.rows("select count(distinct marks) from garment") == [["125"]]
    expect test_db.rows("select marks from garment where is_finished") == [["ddd"]]
  })
}

test "a hall that was in use before the database had rules carries on" {
  in_use: List<Sql> = [
    "insert into line (name) values ('napkins')",
    "insert into stage values (1, 1, 0, 'cloth', null, 1), (2, 1, 1, 'hem', 10, 2)",
    "insert into bundle (line_id, size) values (1, 2)",
    "insert into garment values (1, 1, 1, 'dd'), (1, 1, 2, 'du')",
  ]
  hall.with_rows(in_use, saved_before: :bundle_keeps_its_garments, () => {
    expect add_person("ann").post_scan(`{"operation_id":2,"tickets":["1-1"]}`).json_at("pieces")
      == "[2]"
    expect finished_in(1) == "[1,2]"
    expect refuser_of(["delete from event"]) == "event_is_never_deleted"
  })
}
