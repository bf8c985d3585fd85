// These tests run the real server beside an empty database, on a simulated network and clock.
import json
import sql
import tasks
import server/access_test { Customer }
import server/db
import server/request_search
import server/scenarios { BodyType, Reply, anonymous, wait }
import server/test_db
import ./scenes/collared
import ./scenes/hall {
  Operation, Person, add_line, add_person, add_trainee, admin, approve, close, cut_bundle,
  make_moves, outcome, place, with_line, with_server,
}
import ./scenes/plain
import ./scenes/shift
import ./scenes/views {
  at_each_operation, destinations, finished_in, finishes, history, moves_in, only_move, outlook,
  pile, plan,
}
import ./scenes/writes { Write }

with scenarios
with Keys, KeyChecks = hall.test_keys()

// ## Outlook

// Bundle 1 is being set while bundle 2 is hemmed, which takes twice as long.
fn with_slow_hem(scene: fn(Person)) {
  with_line(collared.line(), bundles: [3, 3], () => {
    ann = add_person("ann")
    _ = ann.scan(1, collared.hem)
    for bundle in [1, 2] { _ = ann.scan(bundle, collared.run_collar) }
    _ = place(ann, collared.hem)
    _ = place(add_person("bo"), collared.set_sleeves)
    scene(add_person("cy"))
  })
}

test "a supervisor sees who runs out next, and who could relieve the holdup" {
  with_slow_hem(cy => {
    expect cy.client.get("/lines/1/outlook").status() == 403
    _ = approve(cy, collared.hem)
    for person in [cy, add_person("di")] { _ = place(person, collared.attach_collar) }
    before = outlook()
    expect before.text_at("next_to_run_out.name") == "set sleeves"
    expect before.int_at("stations.0.runs_out_in_seconds") == 0
    expect before.int_at("stations.1.runs_out_in_seconds") == 90
    expect before.text_at("stations.1.held_up_by.name") == "hem"

    // Cy is waiting for bundle 1 with Di, but isn't approved to set its sleeves.
    expect before.int_at("moves.size") == 1 and before.text_at("moves.0.reason") == "idle"
    expect before.json_at("moves.0.trainee") == `{"id":4,"name":"cy"}`
    expect before.int_at("moves.0.from.id") == collared.attach_collar.id
      and before.int_at("moves.0.to.id") == collared.hem.id

    _ = place(cy, collared.hem)
    after = outlook()
    expect after.json_at("stations.2")
      == `{"operation":{"id":6,"name":"set sleeves"},"trainees":1,"runs_out_in_seconds":180,"held_up_by":null}`
    expect after.json_at("moves") == "[]"
  })
}

test "a trainee is suggested only while approved, in the hall and not on another line" {
  with_slow_hem(cy => {
    blouse_hem = Operation { id: add_line(collared.line("blouses")).int_at("operations.0.id") }
    _ = place(cy, none)
    for other in [collared.run_collar, blouse_hem] { _ = approve(cy, other) }
    expect outlook().json_at("moves") == "[]"

    _ = approve(cy, collared.hem)
    expect outlook().text_at("moves.0.reason") == "free"
    expect 204 == match each(0..3) {
      0 => admin().delete("/trainees/{cy.id}/approvals/{collared.hem.id}").status()
      1 => admin().delete("/trainees/{cy.id}/place").status()
      else => place(cy, blouse_hem)
    }

    expect outlook().json_at("moves") == "[]"
  })
}

test "work with nobody at it is a holdup, even if nobody is waiting for it" {
  with_line(collared.line(), bundles: [3, 3], () => {
    ann = add_person("ann")
    _ = approve(ann, collared.run_collar)
    _ = place(ann, none)
    shown = outlook()
    expect shown.json_at("next_to_run_out") == "null" and shown.json_at("stations") == "[]"
    expect shown.json_at("unattended") == `[{"id":4,"name":"hem"},{"id":5,"name":"run collar"}]`
    expect shown.json_at("moves.0.from") == "null"
      and shown.int_at("moves.0.to.id") == collared.run_collar.id
  })
}

// ## Plans

// Ten bundles are hemmed. Ann is still at hem, Bo is at the join, and Cy is free.
fn with_pile_at_join(scene: fn()) {
  with_line(plain.line(), bundles: List.filled(10, 20), () => {
    ann = add_trainee("ann", plain.hem, [plain.set_sleeves])
    _ = add_trainee("bo", plain.set_sleeves)
    _ = add_trainee("cy", none, [plain.set_sleeves])
    for bundle in 1..=10 { expect ann.scan(bundle, plain.hem).status() == 201 }
    scene()
  })
}

test "a plan sends trainees to a pile that starves nobody, and changes nothing" {
  with_pile_at_join(() => {
    before = admin().get("/trainees").body
    expect outlook().json_at("moves") == "[]"

    shown = plan()
    expect shown.json_at("operations.0")
      == `{"id":3,"name":"hem","pieces_left":0,"trainees":1,"planned_trainees":0}`
    expect shown.json_at("operations.1")
      == `{"id":4,"name":"set sleeves","pieces_left":200,"trainees":1,"planned_trainees":3}`
    expect shown.int_at("moves.size") == 2
    expect shown.json_at("moves.0")
      == `{"trainee":{"id":2,"name":"ann"},"from":{"id":3,"name":"hem"},"to":{"id":4,"name":"set sleeves"}}`
    expect shown.json_at("moves.1")
      == `{"trainee":{"id":4,"name":"cy"},"from":null,"to":{"id":4,"name":"set sleeves"}}`
    expect finishes(shown) == "200 in 6000, 200 in 2000"
    expect admin().get("/trainees").body == before
  })
}

test "a plan staffs an empty line, with nobody who's out of the hall or on another line" {
  with_line(plain.line(), bundles: [10, 10, 10, 10], () => {
    for name in ["a", "b", "c", "d", "e", "f"] { _ = add_trainee(name, none, plain.operations) }
    away = add_person("g")
    for operation in plain.operations { _ = approve(away, operation) }
    blouse_hem = Operation { id: add_line(collared.line("blouses")).int_at("operations.0.id") }
    _ = add_trainee("h", blouse_hem, plain.operations)

    shown = plan()
    expect destinations(shown)
      == "a to hem, b to set sleeves, c to hem, d to hem, e to set sleeves, f to hem"
    expect at_each_operation(shown, "pieces_left") == [40, 40]
    expect at_each_operation(shown, "trainees") == [0, 0]
    expect at_each_operation(shown, "planned_trainees") == [4, 2]
    expect finishes(shown) == "0 in 0, 40 in 750"
  })
}

test "a plan's moves may depend on each other" {
  plain.with_ann_needed_twice((_, _) => {
    expect destinations(plan()) == "ann to set sleeves, bo to hem"
    expect finishes(plan()) == "0 in 0, 10 in 900"
  })
}

test "a plan allows for work that's on its way, missing parts and repairs" {
  with_line(plain.line(), bundles: [10], () => {
    ann = add_trainee("ann", plain.hem)
    bo = add_trainee("bo", plain.set_sleeves, [plain.hem])
    ida = add_person("ida", "inspector")
    _ = ann.report("missing", 1, plain.body, [7])
    expect outlook().json_at("moves") == "[]" and plan().json_at("moves") == "[]"
    expect at_each_operation(plan(), "pieces_left") == [10, 9]
    expect finishes(plan()) == "9 in 810, 9 in 810"

    _ = ida.report("arrivals", 1, plain.body, [7])
    for operation in plain.operations { expect ann.scan(1, operation).status() == 201 }
    expect finishes(plan()) == "0 in 0, 0 in 0"

    _ = ida.send_back(1, plain.hem, [3])
    _ = admin().delete("/trainees/{bo.id}/place")
    expect at_each_operation(plan(), "pieces_left") == [1, 0]
    expect finishes(plan()) == "1 in 60, 1 in 60"
  })
}

test "a plan has no moves if evening the loads would finish later" {
  with_line(plain.line(), bundles: [10], () => {
    _ = admin().patch("/operations/{plain.hem.id}", `{"seconds":50}`)
    _ = admin().patch("/operations/{plain.set_sleeves.id}", `{"seconds":20}`)
    crew = [plain.hem, plain.hem, plain.set_sleeves, plain.set_sleeves].map(at => {
      add_trainee("at {at.id}", at, plain.operations)
    })

    shown = plan()
    expect shown.json_at("moves") == "[]" and at_each_operation(shown, "planned_trainees") == [2, 2]
    expect finishes(shown) == "10 in 350, 10 in 350"

    _ = place(crew[2], plain.hem)
    expect finishes(plan()) == "10 in 367, 10 in 367"
  })
}

test "a plan has no moves if they'd finish no more, and no sooner" {
  with_line(plain.line(), bundles: [10], () => {
    _ = add_trainee("ann", none, plain.operations)
    expect plan().json_at("moves") == "[]" and finishes(plan()) == "0 in 0, 0 in 0"
  })
}

test "a plan is for supervisors, and for any line that exists" {
  with_line(plain.line(), bundles: [], () => {
    for person in [add_trainee("ann", none, plain.operations), add_person("ida", "inspector")] {
      expect person.client.get("/lines/1/plan").status() == 403
    }

    shown = add_person("sue", "supervisor").client.get("/lines/1/plan")
    expect shown.json_at("moves") == "[]" and at_each_operation(shown, "pieces_left") == [0, 0]
    expect finishes(shown) == "0 in 0, 0 in 0"
    expect admin().get("/lines/2/plan").status() == 404
  })
}

// ## What a suggestion mustn't do

test "the outlook doesn't undo a plan by taking the only trainee that work is coming to" {
  with_line(plain.line(), bundles: [10], () => {
    for name in ["ann", "bo"] { _ = add_trainee(name, none, plain.operations) }
    planned = plan()
    expect destinations(planned) == "ann to hem, bo to set sleeves"
    expect finishes(planned) == "0 in 0, 10 in 900" and make_moves(moves_in(planned)) == "204"
    expect outlook().json_at("moves") == "[]"
    expect outlook().json_at("stations.0")
      == `{"operation":{"id":4,"name":"set sleeves"},"trainees":1,"runs_out_in_seconds":0,"held_up_by":{"id":3,"name":"hem"}}`

    _ = add_trainee("cy", plain.set_sleeves, [plain.hem])
    expect only_move(outlook()) == "cy to hem as idle"
    expect make_moves(moves_in(outlook())) == "204" and outlook().json_at("moves") == "[]"
  })
}

test "a station loses its last trainee to the outlook only if no work will reach it" {
  with_line(plain.line(), bundles: [10], () => {
    (ann, bo) = (add_person("ann"), add_trainee("bo", plain.set_sleeves, [plain.hem]))
    expect ann.report("missing", 1, plain.body, [7]).status() == 201
    expect only_move(outlook()) == "bo to hem as idle"

    _ = place(ann, plain.hem)
    expect outlook().json_at("moves") == "[]"
    expect make_moves([bo.move(plain.set_sleeves, plain.hem)]) == "204"
  })
}

test "nobody is sent to share the last piece" {
  with_line(plain.line(), bundles: [1], () => {
    _ = admin().patch("/operations/{plain.set_sleeves.id}", `{"seconds":600}`)
    expect add_trainee("ann", plain.set_sleeves).scan(1, plain.hem).status() == 201
    for n in 1..=9 { _ = add_trainee("free {n}", none, [plain.set_sleeves]) }
    expect plan().json_at("moves") == "[]" and finishes(plan()) == "1 in 600, 1 in 600"
  })
}

test "a plan sends trainees only until each has a piece" {
  with_line(plain.line(), bundles: [3], () => {
    expect add_trainee("ann", plain.set_sleeves).scan(1, plain.hem).status() == 201
    for n in 1..=9 { _ = add_trainee("free {n}", none, [plain.set_sleeves]) }
    shown = plan()
    expect destinations(shown) == "free 1 to set sleeves, free 2 to set sleeves"
    expect at_each_operation(shown, "planned_trainees") == [0, 3]
    expect finishes(shown) == "3 in 90, 3 in 30"
    expect make_moves(moves_in(shown)) == "204" and plan().json_at("moves") == "[]"
  })
}

test "a holdup is relieved only once it has more pieces left than trainees" {
  with_line(plain.line(), bundles: [1], () => {
    _ = add_trainee("ann", plain.hem)
    _ = add_trainee("bo", plain.set_sleeves)
    _ = add_trainee("cy", none, [plain.hem])
    expect outlook().json_at("moves") == "[]" and plan().json_at("moves") == "[]"
    expect finishes(plan()) == "1 in 90, 1 in 90"

    _ = cut_bundle(1)
    expect only_move(outlook()) == "cy to hem as free" and destinations(plan()) == "cy to hem"
    expect finishes(plan()) == "2 in 150, 2 in 90"
  })
}

// ## Lists of moves

// Each trainee's operation, oldest account first.
fn places() -> List<Int?> {
  listed = json.parse(admin().get("/trainees").body)
  listed.at("items").items().map(trainee => trainee.at("operation_id").opt_int())
}

test "once a plan's moves are made, it has none" {
  with_pile_at_join(() => {
    expect make_moves(moves_in(plan())) == "204"
    expect places() == [plain.set_sleeves.id, plain.set_sleeves.id, plain.set_sleeves.id]
    expect plan().json_at("moves") == "[]"
    expect finishes(plan()) == "200 in 2000, 200 in 2000"
  })
}

test "moves are judged together, and go stale once they're made" {
  plain.with_ann_needed_twice((ann, bo) => {
    both = [ann.move(plain.hem, plain.set_sleeves), bo.move(none, plain.hem)]
    expect make_moves(both[..1]) == "409 leaves_work" and places() == [plain.hem.id, none]
    expect make_moves(both) == "204" and places() == [plain.set_sleeves.id, plain.hem.id]
    expect make_moves(both) == "409 moved"
  })
}

test "a list that's sent again with its key gets its first reply, and moves nobody again" {
  plain.with_ann_needed_twice((_, bo) => {
    keyed = admin().with_header("idempotency-key", "k")
    unplaced = `{"moves":[{"trainee_id":3,"to_id":3}]}`
    expect keyed.post("/lines/1/moves", unplaced).status() == 204
    expect places() == [plain.hem.id, plain.hem.id]

    _ = place(bo, none)
    expect keyed.post("/lines/1/moves", unplaced).status() == 204
      and places() == [plain.hem.id, none]
  })
}

test "a list is refused once a trainee has lost their approval, gone home or been closed" {
  plain.with_ann_needed_twice((ann, bo) => {
    both = [ann.move(plain.hem, plain.set_sleeves), bo.move(none, plain.hem)]
    for (path, answer) in [
      ("/trainees/{bo.id}/approvals/{plain.hem.id}", "409 not_approved"),
      ("/trainees/{bo.id}/place", "409 moved"),
      ("/accounts/{bo.id}", "404"),
    ] {
      expect admin().delete(path).status() == 204
      expect make_moves(both) == answer and places()[0] == plain.hem.id
    }
  })
}

test "a list gets the first refusal that fits any of its moves, wherever that move is" {
  plain.with_ann_needed_twice((ann, bo) => {
    (cy, di) =
      (add_trainee("cy", plain.set_sleeves, plain.operations), add_trainee("di", plain.set_sleeves))
    ida = add_person("ida", "inspector")
    var moves = List<hall.Move>()
    for (move, answer) in [
      (ann.move(plain.hem, plain.set_sleeves), "409 leaves_work"),
      (bo.move(none, plain.set_sleeves), "409 not_approved"),
      (cy.move(none, plain.hem), "409 moved"),
      (ida.move(none, plain.hem), "404"),
      (di.move(plain.set_sleeves, plain.set_sleeves), "400"),
    ] {
      moves.push(move)
      expect make_moves(moves) == answer and make_moves(moves.reversed()) == answer
    }

    expect make_moves(moves, line_id: 2) == "400"
    expect places() == [plain.hem.id, none, plain.set_sleeves.id, plain.set_sleeves.id]
  })
}

test "a list has to be well formed, from a supervisor, and about this line's operations" {
  plain.with_ann_needed_twice((ann, bo) => {
    good = bo.move(none, plain.hem)
    for person in [ann, add_person("ida", "inspector")] {
      expect make_moves([good], client: person.client) == "403"
    }

    expect make_moves([good], line_id: 2) == "404"
    expect make_moves([]) == "400" and make_moves([ann.move(plain.hem, plain.hem)]) == "400"
    expect make_moves([ann.move(plain.hem, plain.set_sleeves), good, ann.move(none, plain.hem)])
      == "400"
    expect admin().post("/lines/1/moves", `{"moves":[{"trainee_id":2,"from_id":3}]}`).status()
      == 400

    blouse_hem = Operation { id: add_line(collared.line("blouses")).int_at("operations.0.id") }
    _ = approve(bo, blouse_hem)
    for id in [plain.sleeve, blouse_hem.id, Int.max_value()] {
      other = Operation { id }
      expect make_moves([bo.move(none, other)]) == "404"
      expect make_moves([bo.move(other, plain.hem)]) == "404"
    }

    _ = place(bo, blouse_hem)
    expect make_moves([bo.move(blouse_hem, plain.hem)]) == "404"
      and make_moves([good]) == "409 moved"
    expect places() == [plain.hem.id, blouse_hem.id]
  })
}

test "an operation can be left empty unless it could sew or repair a piece now" {
  with_line(plain.line(), bundles: [10], () => {
    ann = add_trainee("ann", plain.set_sleeves, plain.operations)
    ida = add_person("ida", "inspector")

    // Its work hasn't come yet.
    expect make_moves([ann.move(plain.set_sleeves, plain.hem)]) == "204"

    _ = ann.scan(1, plain.hem)
    _ = ida.send_back(1, plain.hem, [3])
    expect make_moves([ann.move(plain.hem, plain.set_sleeves)]) == "409 leaves_work"
    _ = ida.report("missing", 1, plain.sleeve, [3])
    expect make_moves([ann.move(plain.hem, plain.set_sleeves)]) == "204"

    // Placing her by hand asks nothing.
    expect make_moves([ann.move(plain.set_sleeves, plain.hem)]) == "409 leaves_work"
    expect place(ann, plain.hem) == 204
  })
}

test "of two lists that would together leave work with nobody, one is refused" {
  set_time_limit(5m)
  with_line(plain.line(), bundles: [10], () => {
    crew = ["ann", "bo"].map(name => add_trainee(name, plain.hem, [plain.set_sleeves]))
    supervisors = ["sue", "tom"].map(name => add_person(name, "supervisor"))
    answers = simulate(only: [], () => tasks.map_index(2, turn => {
      make_moves([crew[turn].move(plain.hem, plain.set_sleeves)], client: supervisors[turn].client)
    }))

    expect answers.sorted() == ["204", "409 leaves_work"]
    expect places()
      == if answers[0] == "204" {
        [plain.set_sleeves.id, plain.hem.id]
      } else {
        [plain.hem.id, plain.set_sleeves.id]
      }
  })
}

test "of two lists that move the same trainees at once, one is made whole" {
  set_time_limit(5m)
  with_line(plain.line(), bundles: [], () => {
    (ann, bo) =
      (add_trainee("ann", none, plain.operations), add_trainee("bo", none, plain.operations))
    lists = [
      [ann.move(none, plain.hem), bo.move(none, plain.hem)],
      [bo.move(none, plain.set_sleeves), ann.move(none, plain.set_sleeves)],
    ]
    answers = simulate(only: [], () => tasks.map_index(2, turn => make_moves(lists[turn])))

    expect answers.sorted() == ["204", "409 moved"]
    expect places()
      == if answers[0] == "204" {
        [plain.hem.id, plain.hem.id]
      } else {
        [plain.set_sleeves.id, plain.set_sleeves.id]
      }
  })
}

test "a list that races with one of its trainees leaving doesn't bring them back" {
  set_time_limit(5m)
  plain.with_ann_needed_twice((ann, bo) => {
    (path, refusal) = each(("/accounts/{bo.id}", "404"), ("/trainees/{bo.id}/place", "409 moved"))
    answers = simulate(only: [], () => tasks.map_index(2, turn => {
      if turn == 1 { return "{admin().delete(path).status()}" }
      make_moves([ann.move(plain.hem, plain.set_sleeves), bo.move(none, plain.hem)])
    }))

    expect answers == ["204", "204"] or answers == [refusal, "204"]
    expect test_db.rows("select trainee_id, operation_id from place")
      == [["{ann.id}", "{if answers[0] == "204" { plain.set_sleeves.id } else { plain.hem.id }}"]]
  })
}

test "a list is made whole or not at all, whatever fails" {
  set_time_limit(5m)
  plain.with_ann_needed_twice((ann, bo) => {
    sent = json.object()
      .put("moves", [ann.move(plain.hem, plain.set_sleeves), bo.move(none, plain.hem)])
      .finish()
    reply = simulate(() => admin().post("/lines/1/moves", sent))
    expect places() == [plain.set_sleeves.id, plain.hem.id]
      or (places() == [plain.hem.id, none] and reply.end is not :status(204))
  })
}

// ## Stray bodies

test "a withdrawal, a deletion or an approval that's sent a body is refused" {
  with_line(plain.line(), bundles: [10, 10], () => {
    ann = add_person("ann")
    withdrawal = "/scans/{ann.scan(1, plain.hem).int_at("id")}/withdrawal"
    expect ann.client.post(withdrawal, `{"pieces": [1]}`).status() == 400
    expect ann.client.post(withdrawal, "junk", :text).status() == 400
    expect pile(plain.hem, "output") == 10 and history().int_at("items.size") == 1
    expect ann.client.post(withdrawal, `{}`).status() == 201

    expect admin().call("DELETE", "/bundles/2", `{"pieces": [1]}`).status() == 400
    expect admin().get("/bundles/2").status() == 200

    (approval, unapproved) = ("/trainees/{ann.id}/approvals/{plain.hem.id}", `{"approved": false}`)
    expect admin().put(approval, unapproved).status() == 400
    expect admin().get("/trainees").json_at("items.0.approved_for") == "[]"
    expect ann.client.put(approval, unapproved).status() == 403
    expect anonymous().put(approval, unapproved).status() == 401
  })
}

test "a stray body is refused ahead of the route's own refusals" {
  with_line(plain.line(), bundles: [10], () => {
    ann = add_person("ann")
    scan = ann.scan(1, plain.hem).int_at("id")
    for (client, method, path, status) in [
      (add_person("bo").client, "POST", "/scans/{scan}/withdrawal", 403),
      (admin(), "POST", "/scans/99/withdrawal", 404),
      (admin(), "DELETE", "/bundles/1", 409),
      (admin(), "DELETE", "/accounts/1", 409),
      (admin(), "POST", "/accounts/1/token", 409),
      (admin(), "PUT", "/trainees/99/approvals/{plain.hem.id}", 404),
      (admin(), "DELETE", "/trainees/{ann.id}/approvals/{plain.hem.id}", 404),
      (admin(), "DELETE", "/trainees/99/place", 404),
    ] {
      for stray in [`{"pieces": [1]}`, "junk", "[]", "null", `{}{}`] {
        expect client.call(method, path, stray).status() == 400
      }

      // None of these counts as a body, whatever type it's said to have.
      for empty in ["", `{}`, " \{ }\n"] {
        for body_type in [BodyType.json, :form, :text] {
          expect client.call(method, path, empty, body_type).status() == status
        }
      }
    }
  })
}

// ## Saved data

// No route sends these statements. Returns the name of the rule that refused them, if one did.
fn refuser_of(statements: [Sql]) -> Text? {
  with db.Pool = db.new_pool(), Db = test_db.of_scene() {
    db.transaction(
      tx => for statement in statements { tx.execute(db.unchecked(copy statement)) }
    ) catch e {
      if e.cause is :foreign_key(name) | :constraint(name) { return name }
      return "{e}".trim_prefix("it broke the rule ")
    }
  }

  none
}

test "the database refuses a change that would break a rule" {
  with_line(collared.line(), bundles: [3, 3], () => {
    ann = add_person("ann")
    _ = ann.scan(1, collared.hem)
    _ = close(ann)
    changes: List<(Text, Sql)> = [
      ("bundle_keeps_its_garments", "delete from garment where number = 2"),
      ("bundle_keeps_its_garments", "delete from garment where bundle_id = 2"),
      ("bundle_keeps_its_garments", "insert into garment values (1, 1, 4, 'ddduuuu')"),
      ("bundle_keeps_its_garments", "insert into bundle (line_id, size) values (1, 1)"),
      ("bundle_keeps_its_garments", "update bundle set size = 2"),
      ("garment_keeps_its_bundle_and_stages", "update garment set marks = 'dddddd'"),
      ("garment_keeps_its_bundle_and_stages", "update garment set marks = marks || 'u'"),
      ("garment_keeps_its_bundle_and_stages", "update garment set number = number + 3"),
      ("stage_comes_before_any_bundle", "insert into stage values (8, 1, 7, 'press', 10, 8)"),
      ("stage_keeps_its_place", "update stage set next_position = 6 where name = 'hem'"),
      ("stage_keeps_its_place", "update stage set position = -1 where name = 'hem'"),
      ("stage_keeps_its_place", "update stage set seconds = null where name = 'hem'"),
      ("stage_is_never_deleted", "delete from stage where name = 'collar'"),
      ("admin_has_no_stored_token", "update account set token_hash = 'x' where id = 1"),
      ("admin_is_never_closed", "update account set is_closed = true where id = 1"),
      ("closed_account_has_no_token", "update account set token_hash = 'x' where id = 2"),
      ("account_is_closed_for_good", "update account set is_closed = false"),
      ("event_is_never_changed", "update event set pieces = array[1]"),
      ("event_is_never_deleted", "delete from event"),
      ("event_bundle_id_fkey", "delete from bundle where id = 1"),
    ]
    for (rule, statement) in changes { expect refuser_of([statement]) == rule }

    removal: Sql = "delete from garment where bundle_id = 2 and number = 3"
    expect refuser_of([removal, "insert into garment values (2, 1, 4, 'ddduuuu')"])
      == "bundle_keeps_its_garments"
    expect refuser_of([removal, "update garment set bundle_id = 2 where number = 3"])
      == "garment_keeps_its_bundle_and_stages"
    for marks in ["ddduuu", "ddddddd"] {
      expect refuser_of([removal, "insert into garment values (2, 1, 3, {marks})"])
        == "garment_starts_newly_cut"
    }

    expect refuser_of([removal, "insert into garment values (2, 1, 3, 'ddduuuu')"]) is none
  })
}

test "the database refuses to resize a bundle, even along with its garments" {
  with_line(collared.line(), bundles: [3, 3], () => {
    expect refuser_of(["update bundle set size = 2", "delete from garment where number = 3"])
      == "bundle_stays_as_it_was_cut"
  })
}

// Each bundle's line and garments, and the stages that its tickets and marks refer to.
fn what_was_cut() -> List<List<Text?>> {
  test_db.rows("""
    select bundle.id, bundle.line_id, size, number, length(marks), stage.id, position, next_position
    from bundle join garment on bundle_id = bundle.id join stage on stage.line_id = bundle.line_id
    order by bundle.id, number, position
    """)
}

// One statement can cover for another, so this tries every set of up to three.
test "no mix of statements changes what was cut" {
  with_line(collared.line(), bundles: [3, 3], () => {
    _ = add_line(collared.line("blouses"))
    statements: List<Sql> = [
      "delete from garment where bundle_id = 1",
      "delete from garment where bundle_id = 1 and number = 3",
      "update bundle set size = 2 where id = 1",
      "update bundle set size = 4 where id = 1",
      "update bundle set line_id = 2 where id = 1",
      "update bundle set id = 9 where id = 1",
      "update stage set id = 99 where id = 1",
      "update stage set line_id = 3 - line_id, position = position - 10",
      """
        insert into garment select id, line_id, generate_series(1, size), 'ddduuuu' from bundle
        on conflict do nothing
        """,
    ]
    as_cut = what_was_cut()
    for last in 0..statements.size {
      for middle in 0..=last {
        for first in 0..=middle {
          _ = refuser_of(Set.of([first, middle, last]).map(at => statements[at]))
          expect what_was_cut() == as_cut
        }
      }
    }
  })
}

test "the database calls a garment finished just when every letter is done's" {
  with_server(() => {
    _ = admin().post(
      "/lines",
      `{"name":"x","parts":["a","b"],"operations":[{"name":"sew","seconds":5,"takes":["a","b"]}]}`,
    )
    _ = cut_bundle(125)
    expect refuser_of([
      """
        update garment set marks = substr('dusmr', number % 5 + 1, 1)
          || substr('dusmr', number / 5 % 5 + 1, 1) || substr('dusmr', number / 25 % 5 + 1, 1)
        """,
    ]) is none
    expect test_db.rows("select count(distinct marks) from garment") == [["125"]]
    expect test_db.rows("select marks from garment where is_finished") == [["ddd"]]
  })
}

test "a hall that was in use before the database had rules carries on" {
  in_use: List<Sql> = [
    "insert into line (name) values ('napkins')",
    "insert into stage values (1, 1, 0, 'cloth', null, 1), (2, 1, 1, 'hem', 10, 2)",
    "insert into bundle (line_id, size) values (1, 2)",
    "insert into garment values (1, 1, 1, 'dd'), (1, 1, 2, 'du')",
  ]
  hall.with_rows(in_use, saved_before: :bundle_keeps_its_garments, () => {
    expect add_person("ann").post_scan(`{"operation_id":2,"tickets":["1-1"]}`).json_at("pieces")
      == "[2]"
    expect finished_in(1) == "[1,2]"
    expect refuser_of(["delete from event"]) == "event_is_never_deleted"
  })
}

// ## Every route

// The hall shares everything, so a customer here is just a line and some people who have used it.
fn set_up_line(name: Str) -> Customer {
  line = add_line(collared.line(name))
  sleeve = line.int_at("parts.0.id")
  hem = Operation { id: line.int_at("operations.0.id"), parts: [sleeve] }
  (sue, ida, ann) = (
    add_person("{name}-sue", "supervisor"),
    add_person("{name}-ida", "inspector"),
    add_person("{name}-ann"),
  )

  bundle = cut_bundle(3, line.int_at("id"))
  _ = cut_bundle(1, line.int_at("id"))
  _ = approve(ann, hem)
  _ = place(ann, hem)
  _ = ann.withdraw(ann.scan(bundle, hem).int_at("id"))
  _ = ann.scan(bundle, hem)
  _ = ida.send_back(bundle, hem, [1])
  for kind in ["missing", "recuts", "arrivals", "missing"] {
    _ = ida.report(kind, bundle, sleeve, [2])
  }

  // Bo is freed again, so that the same move can be made once more.
  bo = add_trainee("{name}-bo", none, [hem])
  _ = make_moves([bo.move(none, hem)], line.int_at("id"), sue.client)
  _ = place(bo, none)

  gone = add_person("{name}-gone", "supervisor")
  _ = close(gone)

  Customer {
    people: [sue.client, ida.client, ann.client],
    refused: [
      (gone.client, "/* except /healthz"),
      (
        ann.client,
        "POST PUT PATCH DELETE /* except /scans /scans/:id/withdrawal /bundles/:id/missing",
      ),
      (
        ida.client,
        "POST PUT PATCH DELETE /* except /scans /scans/:id/withdrawal /bundles/:id/missing /bundles/:id/rework /bundles/:id/recuts /bundles/:id/arrivals",
      ),
    ],
  }
}

test "trainees and inspectors make only their own kinds of change, and a closed account does nothing" {
  set_time_limit(5m)
  access_test.run(with_server, set_up_line, [:shared("/*")])
}

test "no write is made if its body says more than the route understands" {
  with_server(() => {
    for write in writes.all() {
      fields = if write.body.is_empty() { "}" } else { ",{write.body[1..]}" }
      before = test_db.read_rows()
      for odd in [`{"only":[1]` + fields, "junk", "[1]"] {
        status = Write { ..write, body: odd }.send(hall.new_key()).status()
        expect (write.route, status) == (write.route, 400) and test_db.read_rows() == before
      }

      expect write.send(hall.new_key()).status() < 300 and test_db.read_rows() != before
    }
  })
}

test "no write changes anything when it's repeated with its key, whatever has happened since" {
  with_server(() => {
    every_write = writes.all()
    var made = List<(Write, Text, Reply)>()
    for write in every_write {
      key = hall.new_key()
      made.push((write, key, write.send(key)))
      before = test_db.read_rows()
      for (earlier, its_key, first) in made {
        repeat = earlier.send(its_key)
        expect first.status() < 300 and test_db.read_rows() == before

        // A token isn't kept, and nor are the tickets of a bundle that has been deleted.
        shows_deleted = first.contains(`"2-1"`) and admin().get("/bundles/2").status() == 404
        if earlier.route == "POST /accounts/:id/token" or shows_deleted {
          expect outcome(repeat) == "409 already_done"
        } else {
          expect (repeat.status(), repeat.body) == (first.status(), first.body)
        }
      }

      wait(24h / every_write.size)  // The first is nearly a day old when it's last repeated.
    }
  })
}

test "no request gets a 500" (seed: request_search.Seed) {
  set_time_limit(5m)
  request_search.run(with_server, seed, set_up_line)
}

// ## Against a model

test "the server agrees with a plain model, on the shirt line and a drawn one" (seed: u64) {
  set_time_limit(5m)
  with_server(() => shift.run(seed))
}
