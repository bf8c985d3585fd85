// These tests run the real server beside an empty database, on a simulated network and clock.
import sql
import server/access_test { Customer }
import server/db
import server/request_search
import server/scenarios { BodyType, Reply, anonymous, wait }
import server/test_db
import ./scenes/collared
import ./scenes/hall {
  Operation, add_line, add_person, add_trainee, admin, approve, close, cut_bundle, make_moves,
  outcome, place, with_line, with_server,
}
import ./scenes/plain
import ./scenes/shift
import ./scenes/views { finished_in, history, pile }
import ./scenes/writes { Write }

with scenarios
with Keys, KeyChecks = hall.test_keys()

// ## Stray bodies

test "a withdrawal, a deletion or an approval that's sent a body is refused" {
  with_line(plain.line(), bundles: [10, 10], () => {
    ann = add_person("ann")
    withdrawal = "/scans/{ann.scan(1, plain.hem).int_at("id")}/withdrawal"
    expect ann.client.post(withdrawal, `{"pieces": [1]}`).status() == 400
    expect ann.client.post(withdrawal, "junk", :text).status() == 400
    expect pile(plain.hem, "output") == 10 and history().int_at("items.size") == 1
    expect ann.client.post(withdrawal, `{}`).status() == 201

    expect admin().call("DELETE", "/bundles/2", `{"pieces": [1]}`).status() == 400
    expect admin().get("/bundles/2").status() == 200

    (approval, unapproved) = ("/trainees/{ann.id}/approvals/{plain.hem.id}", `{"approved": false}`)
    expect admin().put(approval, unapproved).status() == 400
    expect admin().get("/trainees").json_at("items.0.approved_for") == "[]"
    expect ann.client.put(approval, unapproved).status() == 403
    expect anonymous().put(approval, unapproved).status() == 401
  })
}

test "a stray body is refused ahead of the route's own refusals" {
  with_line(plain.line(), bundles: [10], () => {
    ann = add_person("ann")
    scan = ann.scan(1, plain.hem).int_at("id")
    for (client, method, path, status) in [
      (add_person("bo").client, "POST", "/scans/{scan}/withdrawal", 403),
      (admin(), "POST", "/scans/99/withdrawal", 404),
      (admin(), "DELETE", "/bundles/1", 409),
      (admin(), "DELETE", "/accounts/1", 409),
      (admin(), "POST", "/accounts/1/token", 409),
      (admin(), "PUT", "/trainees/99/approvals/{plain.hem.id}", 404),
      (admin(), "DELETE", "/trainees/{ann.id}/approvals/{plain.hem.id}", 404),
      (admin(), "DELETE", "/trainees/99/place", 404),
    ] {
      for stray in [`{"pieces": [1]}`, "junk", "[]", "null", `{}{}`] {
        expect client.call(method, path, stray).status() == 400
      }

      // None of these counts as a body, whatever type it's said to have.
      for empty in ["", `{}`, " \{ }\n"] {
        for body_type in [BodyType.json, :form, :text] {
          expect client.call(method, path, empty, body_type).status() == status
        }
      }
    }
  })
}

// ## Saved data

// No route sends these statements. Returns the name of the rule that refused them, if one did.
fn refuser_of(statements: [Sql]) -> Text? {
  with db.Pool = db.new_pool(), Db = test_db.of_scene() {
    db.transaction(
      tx => for statement in statements { tx.execute(db.unchecked(copy statement)) }
    ) catch e {
      if e.cause is :foreign_key(name) | :constraint(name) { return name }
      return "{e}".trim_prefix("it broke the rule ")
    }
  }

  none
}

test "the database refuses a change that would break a rule" {
  with_line(collared.line(), bundles: [3, 3], () => {
    ann = add_person("ann")
    _ = ann.scan(1, collared.hem)
    _ = close(ann)
    changes: List<(Text, Sql)> = [
      ("bundle_keeps_its_garments", "delete from garment where number = 2"),
      ("bundle_keeps_its_garments", "delete from garment where bundle_id = 2"),
      ("bundle_keeps_its_garments", "insert into garment values (1, 1, 4, 'ddduuuu')"),
      ("bundle_keeps_its_garments", "insert into bundle (line_id, size) values (1, 1)"),
      ("bundle_keeps_its_garments", "update bundle set size = 2"),
      ("garment_keeps_its_bundle_and_stages", "update garment set marks = 'dddddd'"),
      ("garment_keeps_its_bundle_and_stages", "update garment set marks = marks || 'u'"),
      ("garment_keeps_its_bundle_and_stages", "update garment set number = number + 3"),
      ("stage_comes_before_any_bundle", "insert into stage values (8, 1, 7, 'press', 10, 8)"),
      ("stage_keeps_its_place", "update stage set next_position = 6 where name = 'hem'"),
      ("stage_keeps_its_place", "update stage set position = -1 where name = 'hem'"),
      ("stage_keeps_its_place", "update stage set seconds = null where name = 'hem'"),
      ("stage_is_never_deleted", "delete from stage where name = 'collar'"),
      ("admin_has_no_stored_token", "update account set token_hash = 'x' where id = 1"),
      ("admin_is_never_closed", "update account set is_closed = true where id = 1"),
      ("closed_account_has_no_token", "update account set token_hash = 'x' where id = 2"),
      ("account_is_closed_for_good", "update account set is_closed = false"),
      ("event_is_never_changed", "update event set pieces = array[1]"),
      ("event_is_never_deleted", "delete from event"),
      ("event_bundle_id_fkey", "delete from bundle where id = 1"),
    ]
    for (rule, statement) in changes { expect refuser_of([statement]) == rule }

    removal: Sql = "delete from garment where bundle_id = 2 and number = 3"
    expect refuser_of([removal, "insert into garment values (2, 1, 4, 'ddduuuu')"])
      == "bundle_keeps_its_garments"
    expect refuser_of([removal, "update garment set bundle_id = 2 where number = 3"])
      == "garment_keeps_its_bundle_and_stages"
    for marks in ["ddduuu", "ddddddd"] {
      expect refuser_of([removal, "insert into garment values (2, 1, 3, {marks})"])
        == "garment_starts_newly_cut"
    }

    expect refuser_of([removal, "insert into garment values (2, 1, 3, 'ddduuuu')"]) is none
  })
}

test "the database refuses to resize a bundle, even along with its garments" {
  with_line(collared.line(), bundles: [3, 3], () => {
    expect refuser_of(["update bundle set size = 2", "delete from garment where number = 3"])
      == "bundle_stays_as_it_was_cut"
  })
}

// Each bundle's line and garments, and the stages that its tickets and marks refer to.
fn what_was_cut() -> List<List<Text?>> {
  test_db.rows("""
    select bundle.id, bundle.line_id, size, number, length(marks), stage.id, position, next_position
    from bundle join garment on bundle_id = bundle.id join stage on stage.line_id = bundle.line_id
    order by bundle.id, number, position
    """)
}

// One statement can cover for another, so this tries every set of up to three.
test "no mix of statements changes what was cut" {
  with_line(collared.line(), bundles: [3, 3], () => {
    _ = add_line(collared.line("blouses"))
    statements: List<Sql> = [
      "delete from garment where bundle_id = 1",
      "delete from garment where bundle_id = 1 and number = 3",
      "update bundle set size = 2 where id = 1",
      "update bundle set size = 4 where id = 1",
      "update bundle set line_id = 2 where id = 1",
      "update bundle set id = 9 where id = 1",
      "update stage set id = 99 where id = 1",
      "update stage set line_id = 3 - line_id, position = position - 10",
      """
        insert into garment select id, line_id, generate_series(1, size), 'ddduuuu' from bundle
        on conflict do nothing
        """,
    ]
    as_cut = what_was_cut()
    for last in 0..statements.size {
      for middle in 0..=last {
        for first in 0..=middle {
          _ = refuser_of(Set.of([first, middle, last]).map(at => statements[at]))
          expect what_was_cut() == as_cut
        }
      }
    }
  })
}

test "the database calls a garment finished just when every letter is done's" {
  with_server(() => {
    _ = admin().post(
      "/lines",
      `{"name":"x","parts":["a","b"],"operations":[{"name":"sew","seconds":5,"takes":["a","b"]}]}`,
    )
    _ = cut_bundle(125)
    expect refuser_of([
      """
        update garment set marks = substr('dusmr', number % 5 + 1, 1)
          || substr('dusmr', number / 5 % 5 + 1, 1) || substr('dusmr', number / 25 % 5 + 1, 1)
        """,
    ]) is none
    expect test_db.rows("select count(distinct marks) from garment") == [["125"]]
    expect test_db.rows("select marks from garment where is_finished") == [["ddd"]]
  })
}

test "a hall that was in use before the database had rules carries on" {
  in_use: List<Sql> = [
    "insert into line (name) values ('napkins')",
    "insert into stage values (1, 1, 0, 'cloth', null, 1), (2, 1, 1, 'hem', 10, 2)",
    "insert into bundle (line_id, size) values (1, 2)",
    "insert into garment values (1, 1, 1, 'dd'), (1, 1, 2, 'du')",
  ]
  hall.with_rows(in_use, saved_before: :bundle_keeps_its_garments, () => {
    expect add_person("ann").post_scan(`{"operation_id":2,"tickets":["1-1"]}`).json_at("pieces")
      == "[2]"
    expect finished_in(1) == "[1,2]"
    expect refuser_of(["delete from event"]) == "event_is_never_deleted"
  })
}

// ## Every route

// The hall shares everything, so a customer here is just a line and some people who have used it.
fn set_up_line(name: Str) -> Customer {
  line = add_line(collared.line(name))
  sleeve = line.int_at("parts.0.id")
  hem = Operation { id: line.int_at("operations.0.id"), parts: [sleeve] }
  (sue, ida, ann) = (
    add_person("{name}-sue", "supervisor"),
    add_person("{name}-ida", "inspector"),
    add_person("{name}-ann"),
  )

  bundle = cut_bundle(3, line.int_at("id"))
  _ = cut_bundle(1, line.int_at("id"))
  _ = approve(ann, hem)
  _ = place(ann, hem)
  _ = ann.withdraw(ann.scan(bundle, hem).int_at("id"))
  _ = ann.scan(bundle, hem)
  _ = ida.send_back(bundle, hem, [1])
  for kind in ["missing", "recuts", "arrivals", "missing"] {
    _ = ida.report(kind, bundle, sleeve, [2])
  }

  // Bo is freed again, so that the same move can be made once more.
  bo = add_trainee("{name}-bo", none, [hem])
  _ = make_moves([bo.move(none, hem)], line.int_at("id"), sue.client)
  _ = place(bo, none)

  gone = add_person("{name}-gone", "supervisor")
  _ = close(gone)

  Customer {
    people: [sue.client, ida.client, ann.client],
    refused: [
      (gone.client, "/* except /healthz"),
      (
        ann.client,
        "POST PUT PATCH DELETE /* except /scans /scans/:id/withdrawal /bundles/:id/missing",
      ),
      (
        ida.client,
        "POST PUT PATCH DELETE /* except /scans /scans/:id/withdrawal /bundles/:id/missing /bundles/:id/rework /bundles/:id/recuts /bundles/:id/arrivals",
      ),
    ],
  }
}

test "trainees and inspectors make only their own kinds of change, and a closed account does nothing" {
  set_time_limit(5m)
  access_test.run(with_server, set_up_line, [:shared("/*")])
}

test "no write is made if its body says more than the route understands" {
  with_server(() => {
    for write in writes.all() {
      fields = if write.body.is_empty() { "}" } else { ",{write.body[1..]}" }
      before = test_db.read_rows()
      for odd in [`{"only":[1]` + fields, "junk", "[1]"] {
        status = Write { ..write, body: odd }.send(hall.new_key()).status()
        expect (write.route, status) == (write.route, 400) and test_db.read_rows() == before
      }

      expect write.send(hall.new_key()).status() < 300 and test_db.read_rows() != before
    }
  })
}

test "no write changes anything when it's repeated with its key, whatever has happened since" {
  with_server(() => {
    every_write = writes.all()
    var made = List<(Write, Text, Reply)>()
    for write in every_write {
      key = hall.new_key()
      made.push((write, key, write.send(key)))
      before = test_db.read_rows()
      for (earlier, its_key, first) in made {
        repeat = earlier.send(its_key)
        expect first.status() < 300 and test_db.read_rows() == before

        // A token isn't kept, and nor are the tickets of a bundle that has been deleted.
        shows_deleted = first.contains(`"2-1"`) and admin().get("/bundles/2").status() == 404
        if earlier.route == "POST /accounts/:id/token" or shows_deleted {
          expect outcome(repeat) == "409 already_done"
        } else {
          expect (repeat.status(), repeat.body) == (first.status(), first.body)
        }
      }

      wait(24h / every_write.size)  // The first is nearly a day old when it's last repeated.
    }
  })
}

test "no request gets a 500" (seed: request_search.Seed) {
  set_time_limit(5m)
  request_search.run(with_server, seed, set_up_line)
}

// ## Against a model

test "the server agrees with a plain model, on the shirt line and a drawn one" (seed: u64) {
  set_time_limit(5m)
  with_server(() => shift.run(seed))
}
