// These tests run the real server beside an empty database, on a simulated network and clock.
import json
import sql
import tasks
import server/access_test { Customer }
import server/db
import server/request_search
import server/scenarios { BodyType, Reply, anonymous, kill, start, wait }
import server/test_db
import ./scenes/collared
import ./scenes/hall {
  Operation, Person, add_line, add_person, add_trainee, admin, approve, close, cut_bundle,
  make_moves, outcome, place, with_line, with_server,
}
import ./scenes/plain
import ./scenes/shift
import ./scenes/views {
  at_each_operation, destinations, finished_in, finishes, history, moves_in, only_move, outlook,
  pile, plan,
}
import ./scenes/writes { Write }

with scenarios
with Keys, KeyChecks = hall.test_keys()

// ## Scans

test "scans take a bundle through the line, and a join gets only matching sets" {
  with_line(collared.line(), bundles: [3, 3], () => {
    ann = add_person("ann")
    expect ann.scan(1, collared.set_sleeves).text_at("code") == "nothing_waiting"
    expect ann.scan(1, collared.hem, [3, 1]).json_at("pieces") == "[1,3]"
    expect ann.scan(1, collared.set_sleeves, [1, 2]).text_at("code") == "not_ready"
    expect ann.scan(1, collared.set_sleeves).json_at("pieces") == "[1,3]"
    expect ann.scan(1, collared.run_collar, [2, 3]).status() == 201
    expect ann.scan(1, collared.attach_collar).json_at("pieces") == "[3]"
    expect finished_in(1) == "[3]"
    expect admin().get("/lines/1/bundles").int_at("items.1.finished") == 1

    expect history().int_at("items.size") == 4 and history().int_at("items.3.account_id") == ann.id
    expect admin().delete("/bundles/1").text_at("code") == "bundle_in_use"
  })
}

test "a join needs a ticket for each input, all from one bundle" {
  with_line(collared.line(), bundles: [3, 3], () => {
    ann = add_person("ann")
    for bundle in [1, 2] { _ = ann.scan(bundle, collared.hem) }
    for (tickets, code) in [
      (`["1-1","2-2"]`, "mixed_bundles"),
      (`["1-1"]`, "ticket_needed"),
      (`["1-1","1-1"]`, "ticket_needed"),
      (`["1-1","1-2","1-3"]`, "wrong_part"),
    ] {
      reply = ann.post_scan(`{"operation_id":6,"tickets":` + tickets + `}`)
      expect reply.status() == 409 and reply.text_at("code") == code
    }

    expect admin().get("/bundles/1").json_at("operations.2.done") == "[]"
  })
}

test "a scan of what doesn't exist is refused" {
  with_line(collared.line(), bundles: [3, 3], () => {
    ann = add_person("ann")
    _ = add_line(collared.line("blouses"))
    expect ann.scan(3, collared.hem).status() == 404
    for scan in [
      `{"operation_id":1,"tickets":["1-1"]}`,   // a part
      `{"operation_id":11,"tickets":["1-1"]}`,  // the other line's operation
      `{"operation_id":4,"tickets":["1-8"]}`,   // the other line's part
    ] {
      expect ann.post_scan(scan).status() == 404
    }

    bad_lists: List<List<Int>> = [[], [0], [1, 4], [2, 2]]
    for pieces in bad_lists { expect ann.scan(1, collared.hem, pieces).status() == 400 }
  })
}

test "of several scans at once, each piece counts in one" {
  with_line(collared.line(), bundles: [3, 3], () => {
    (ann, bo) = (add_person("ann"), add_person("bo"))
    scans = [
      (ann, collared.hem),
      (bo, collared.hem),
      (bo, collared.run_collar),
      (ann, collared.run_collar),
    ]
    statuses = tasks.map_index(scans.size, i => scans[i].0.scan(1, scans[i].1).status())
    expect statuses[..2].sorted() == [201, 409] and statuses[2..].sorted() == [201, 409]

    bundle = admin().get("/bundles/1")
    expect bundle.json_at("operations.0.done") == "[1,2,3]"
    expect bundle.json_at("operations.1.done") == "[1,2,3]"
  })
}

test "an accepted scan outlasts a kill" {
  with_line(collared.line(), bundles: [3, 3], () => {
    ann = add_person("ann")
    expect ann.scan(1, collared.hem).status() == 201
    kill()
    start([])
    expect pile(collared.set_sleeves, "ready") == 3
  })
}

test "a retried scan counts once, whatever fails" {
  set_time_limit(5m)
  with_line(collared.line(), bundles: [3, 3], () => {
    ann = add_person("ann")
    _ = simulate(() => ann.scan(1, collared.hem, key: "k"))
    expect ann.scan(1, collared.hem, key: "k").json_at("pieces") == "[1,2,3]"
    expect history().int_at("items.size") == 1
    expect admin().get("/bundles/1").json_at("operations.0.done") == "[1,2,3]"
  })
}

test "a late repeat of a scan doesn't finish what has come since" {
  with_line(collared.line(), bundles: [3, 3], () => {
    (ann, ida) = (add_person("ann"), add_person("ida", "inspector"))
    _ = ann.scan(1, collared.hem)
    _ = ida.send_back(1, collared.hem, [2])
    first = ann.scan(1, collared.hem, [2], repair: true, key: "k")
    expect ida.send_back(1, collared.hem, [2, 3]).status() == 201
    expect ann.scan(1, collared.hem, [2], repair: true, key: "k").body == first.body
    expect admin().get("/bundles/1").json_at("operations.0.sent_back") == "[2,3]"
  })
}

test "a scan with no key is refused, whoever sends it, and a report isn't" {
  with_line(plain.line(), bundles: [10], () => {
    (ann, ida) = (add_person("ann"), add_person("ida", "inspector"))
    for person in [ann, ida, Person { id: 1, client: admin() }] {
      refused = person.scan(1, plain.hem, key: "")
      expect refused.status() == 400 and refused.text_at("code") == "key_required"
    }

    expect pile(plain.hem, "ready") == 10 and pile(plain.hem, "output") == 0
    expect history().json_at("items") == "[]"
    expect ann.report("missing", 1, plain.sleeve, [7]).status() == 201
  })
}

test "a sleeve that's found isn't hemmed by a repeat of an earlier scan" {
  with_line(plain.line(), bundles: [10], () => {
    (ann, ida) = (add_person("ann"), add_person("ida", "inspector"))
    _ = ann.report("missing", 1, plain.sleeve, [7])
    first = ann.scan(1, plain.hem, key: "A")
    expect first.status() == 201 and first.json_at("pieces") == "[1,2,3,4,5,6,8,9,10]"
    expect ida.report("arrivals", 1, plain.sleeve, [7]).status() == 201

    _ = ann.scan(1, plain.hem, key: "")
    repeat = ann.scan(1, plain.hem, key: "A")
    expect repeat.status() == 201 and repeat.body == first.body
    expect pile(plain.hem, "ready") == 1 and pile(plain.hem, "output") == 9

    next = ann.scan(1, plain.hem, key: "B")
    expect next.status() == 201
      and next.json_at("pieces") == "[7]"
      and pile(plain.hem, "output") == 10
  })
}

test "a key lasts a day, through a restart, and is for one scan by one account" {
  with_line(plain.line(), bundles: [10], () => {
    (ann, ida) = (add_person("ann"), add_person("ida", "inspector"))
    _ = ann.report("missing", 1, plain.sleeve, [7, 8])
    first = ann.scan(1, plain.hem, key: "A")
    _ = ida.report("arrivals", 1, plain.sleeve, [7, 8])
    kill()
    start([])

    wait(24h - 1m)
    expect ann.scan(1, plain.hem, key: "A").body == first.body and pile(plain.hem, "output") == 8
    expect ann.scan(1, plain.hem, [7], key: "A").text_at("code") == "key_reused"
    expect ida.scan(1, plain.hem, [8], key: "A").status() == 201

    wait(2m)
    expect ann.scan(1, plain.hem, key: "A").json_at("pieces") == "[7]"
  })
}

test "a scan that was refused is tried afresh when it comes again" {
  with_line(collared.line(), bundles: [3, 3], () => {
    ann = add_person("ann")
    expect ann.scan(1, collared.set_sleeves, key: "k").text_at("code") == "nothing_waiting"
    _ = ann.scan(1, collared.hem)
    expect ann.scan(1, collared.set_sleeves, key: "k").json_at("pieces") == "[1,2,3]"
  })
}

test "copies of a scan that come at once all get one reply" {
  with_line(plain.line(), bundles: [10], () => {
    ann = add_person("ann")
    replies = tasks.map_index(4, _ => ann.scan(1, plain.hem, key: "A"))
    expect replies.all(reply => reply.status() == 201 and reply.body == replies[0].body)
    expect history().int_at("items.size") == 1
  })
}

test "a join that races with a recut and a fault loses neither" {
  set_time_limit(5m)
  with_line(collared.line(), bundles: [3, 3], () => {
    (ann, ida) = (add_person("ann"), add_person("ida", "inspector"))
    _ = ann.scan(1, collared.hem)
    statuses = simulate(only: [], () => tasks.map_index(3, turn => match turn {
      0 => ann.scan(1, collared.set_sleeves).status()
      1 => ida.report("recuts", 1, collared.sleeve, [1]).status()
      else => ida.send_back(1, collared.hem, [2]).status()
    }))

    expect statuses == [201, 201, 201]

    // Piece 2 is joined only if the scan got there first. The recut undoes piece 1 either way.
    joined = test_db.rows("select id from event where stage_id = 6 and 2 = any(pieces)")
    bundle = admin().get("/bundles/1")
    expect bundle.json_at("operations.2.done") == if joined.is_empty() { "[3]" } else { "[2,3]" }
    expect bundle.json_at("parts.0.recutting") == "[1]"
    expect bundle.json_at("operations.0.sent_back") == "[2]"
  })
}

test "a bundle is scanned or deleted, and never both" {
  set_time_limit(5m)
  with_line(collared.line(), bundles: [3, 3], () => {
    ann = add_person("ann")
    statuses = simulate(only: [], () => tasks.map_index(2, turn => {
      if turn == 0 {
        ann.scan(1, collared.hem).status()
      } else {
        admin().delete("/bundles/1").status()
      }
    }))

    hemmed = pile(collared.hem, "output")
    expect (statuses == [201, 409] and hemmed == 3) or (statuses == [404, 204] and hemmed == 0)
  })
}

// ## Faults

test "a piece that's sent back isn't finished until a scan says that it's repaired" {
  with_line(collared.line(), bundles: [3, 3], () => {
    (ann, ida) = (add_person("ann"), add_person("ida", "inspector"))
    expect ida.send_back(1, collared.hem, [2]).text_at("code") == "wrong_state"
    collared.finish_bundle(ann, 1)
    expect ann.send_back(1, collared.hem, [2]).status() == 403

    rework = `{"operation_id":4,"pieces":[2],"note":"skipped stitches"}`
    expect ida.client.post("/bundles/1/rework", rework).text_at("note") == "skipped stitches"
    expect finished_in(1) == "[1,3]"
    expect ann.scan(1, collared.hem).text_at("code") == "nothing_waiting"
    expect ann.scan(1, collared.hem, [2], repair: true).json_at("pieces") == "[2]"
    expect ann.scan(1, collared.hem, [2], repair: true).text_at("code") == "wrong_state"
    expect finished_in(1) == "[1,2,3]"
  })
}

test "a repair passes only the pieces that it names, and only once" {
  with_line(plain.line(), bundles: [10], () => {
    (ann, ida) = (add_person("ann"), add_person("ida", "inspector"))
    _ = ann.scan(1, plain.hem, key: "A")
    for piece in [3, 5] { _ = ida.send_back(1, plain.hem, [piece]) }
    unnamed = ann.scan(1, plain.hem, repair: true, key: "B")
    expect pile(plain.hem, "sent_back") == 2 and pile(plain.hem, "output") == 8
    expect unnamed.status() == 400
    expect unnamed.text_at("error") == "pieces: a repair has to name them"
    expect ann.scan(1, plain.hem, [], repair: true, key: "B").status() == 400
    expect ann.post_scan(`{"operation_id":3,"tickets":["1-1"],"repair":true,"pieces":null}`)
        .status()
      == 400

    first = ann.scan(1, plain.hem, [3], repair: true, key: "C")
    expect first.status() == 201
      and pile(plain.hem, "sent_back") == 1
      and pile(plain.hem, "output") == 9
    expect admin().get("/lines/1/faults").int_at("items.0.piece") == 5

    _ = ida.send_back(1, plain.hem, [3])
    repeat = ann.scan(1, plain.hem, [3], repair: true, key: "C")
    expect repeat.status() == 201 and repeat.body == first.body
    expect pile(plain.hem, "sent_back") == 2 and pile(plain.hem, "output") == 8
  })
}

test "a missing piece holds up its garment until it's recut and sewn" {
  with_line(collared.line(), bundles: [3, 3], () => {
    (ann, ida) = (add_person("ann"), add_person("ida", "inspector"))
    expect ann.report("missing", 1, collared.collar, [2]).status() == 201
    collared.finish_bundle(ann, 1)
    expect finished_in(1) == "[1,3]"
    expect ann.report(each("recuts", "arrivals"), 1, collared.collar, [2]).status() == 403

    expect ida.report("recuts", 1, collared.collar, [2]).status() == 201
    expect ann.scan(1, collared.run_collar).text_at("code") == "nothing_waiting"
    expect ida.report("arrivals", 1, collared.collar, [2]).status() == 201
    for operation in [collared.run_collar, collared.attach_collar] {
      expect ann.scan(1, operation).json_at("pieces") == "[2]"
    }

    expect finished_in(1) == "[1,2,3]"
  })
}

test "it takes an inspector to report a piece of a finished garment missing" {
  with_line(collared.line(), bundles: [3, 3], () => {
    (ann, ida) = (add_person("ann"), add_person("ida", "inspector"))
    _ = ann.report("missing", 1, collared.collar, [3])
    collared.finish_bundle(ann, 1)
    refused = ann.report("missing", 1, collared.sleeve, [3, 1])
    expect refused.status() == 403 and refused.text_at("code") == "finished"
    expect admin().get("/bundles/1").json_at("parts.0.missing") == "[]"

    expect ann.scan(1, collared.hem, [1]).text_at("code") == "wrong_state"
    expect ann.report("missing", 1, collared.sleeve, [3]).status() == 201
    expect ida.report("missing", 1, collared.sleeve, [1]).status() == 201
    expect finished_in(1) == "[2]"
  })
}

test "open faults are listed, and a report that's partly wrong changes nothing" {
  with_line(collared.line(), bundles: [3, 3], () => {
    (ann, ida) = (add_person("ann"), add_person("ida", "inspector"))
    _ = ann.scan(2, collared.hem, [1])
    expect ida.send_back(2, collared.hem, [1, 2]).status() == 409
    expect ida.send_back(2, Operation { id: collared.sleeve }, [1]).status() == 404
    expect ida.report("recuts", 2, collared.hem.id, [1]).status() == 404
    expect ann.client.get("/lines/1/faults").json_at("items") == "[]"

    _ = ida.send_back(2, collared.hem, [1])
    _ = ida.report("recuts", 1, collared.collar, [3])
    _ = ida.report("missing", 1, collared.sleeve, [3])
    faults = ann.client.get("/lines/1/faults")
    expect faults.int_at("items.size") == 2 and faults.int_at("items.0.faults.size") == 2
    expect faults.text_at("items.0.faults.0.mark") == "missing"
    expect faults.text_at("items.0.faults.1.mark") == "recutting"
    expect faults.json_at("items.1")
      == `{"bundle_id":2,"piece":1,"faults":[{"id":4,"name":"hem","mark":"sent_back"}]}`
  })
}

// ## Piles

test "the piles count only sets that match within a bundle" {
  with_line(collared.line(), bundles: [3, 3], () => {
    ann = add_person("ann")
    _ = ann.scan(1, collared.hem)
    _ = ann.scan(1, collared.set_sleeves)
    _ = ann.scan(2, collared.run_collar)
    join = ann.client.get("/lines/1/piles")
    expect join.int_at("operations.3.ready") == 0
    expect join.json_at("operations.3.unmatched")
      == `[{"id":5,"name":"run collar","pieces":3},{"id":6,"name":"set sleeves","pieces":3}]`

    _ = ann.scan(1, collared.run_collar, [2])
    expect ann.client.get("/lines/1/piles").int_at("operations.3.ready") == 1
  })
}

test "a piece that's repaired again and again is output once" {
  with_line(collared.line(), bundles: [3, 3], () => {
    ann = add_person("ann")
    collared.finish_bundle(ann, 1)
    before = admin().get("/lines/1/piles")
    expect before.int_at("cut") == 6 and before.int_at("finished") == 3
    expect before.int_at("operations.0.output") == 3
    for _ in 0..2 {
      _ = admin().post("/bundles/1/rework", `{"operation_id":4,"pieces":[2]}`)
      during = admin().get("/lines/1/piles")
      expect during.int_at("operations.0.output") == 2 and during.int_at("finished") == 2
      _ = ann.scan(1, collared.hem, [2], repair: true)
      expect admin().get("/lines/1/piles").body == before.body
    }
  })
}

test "one line's piles have nothing of another's" {
  with_line(collared.line(), bundles: [3, 3], () => {
    ann = add_person("ann")
    collared.finish_bundle(ann, 1)
    blouses = add_line(collared.line("blouses")).int_at("id")
    other = admin().get("/lines/{blouses}/piles")
    expect other.int_at("cut") == 0 and other.int_at("finished") == 0
    expect admin().get("/lines/3/piles").status() == 404
  })
}

// ## Outlook

// Bundle 1 is being set while bundle 2 is hemmed, which takes twice as long.
fn with_slow_hem(scene: fn(Person)) {
  with_line(collared.line(), bundles: [3, 3], () => {
    ann = add_person("ann")
    _ = ann.scan(1, collared.hem)
    for bundle in [1, 2] { _ = ann.scan(bundle, collared.run_collar) }
    _ = place(ann, collared.hem)
    _ = place(add_person("bo"), collared.set_sleeves)
    scene(add_person("cy"))
  })
}

test "a supervisor sees who runs out next, and who could relieve the holdup" {
  with_slow_hem(cy => {
    expect cy.client.get("/lines/1/outlook").status() == 403
    _ = approve(cy, collared.hem)
    for person in [cy, add_person("di")] { _ = place(person, collared.attach_collar) }
    before = outlook()
    expect before.text_at("next_to_run_out.name") == "set sleeves"
    expect before.int_at("stations.0.runs_out_in_seconds") == 0
    expect before.int_at("stations.1.runs_out_in_seconds") == 90
    expect before.text_at("stations.1.held_up_by.name") == "hem"

    // Cy is waiting for bundle 1 with Di, but isn't approved to set its sleeves.
    expect before.int_at("moves.size") == 1 and before.text_at("moves.0.reason") == "idle"
    expect before.json_at("moves.0.trainee") == `{"id":4,"name":"cy"}`
    expect before.int_at("moves.0.from.id") == collared.attach_collar.id
      and before.int_at("moves.0.to.id") == collared.hem.id

    _ = place(cy, collared.hem)
    after = outlook()
    expect after.json_at("stations.2")
      == `{"operation":{"id":6,"name":"set sleeves"},"trainees":1,"runs_out_in_seconds":180,"held_up_by":null}`
    expect after.json_at("moves") == "[]"
  })
}

test "a trainee is suggested only while approved, in the hall and not on another line" {
  with_slow_hem(cy => {
    blouse_hem = Operation { id: add_line(collared.line("blouses")).int_at("operations.0.id") }
    _ = place(cy, none)
    for other in [collared.run_collar, blouse_hem] { _ = approve(cy, other) }
    expect outlook().json_at("moves") == "[]"

    _ = approve(cy, collared.hem)
    expect outlook().text_at("moves.0.reason") == "free"
    expect 204 == match each(0..3) {
      0 => admin().delete("/trainees/{cy.id}/approvals/{collared.hem.id}").status()
      1 => admin().delete("/trainees/{cy.id}/place").status()
      else => place(cy, blouse_hem)
    }

    expect outlook().json_at("moves") == "[]"
  })
}

test "work with nobody at it is a holdup, even if nobody is waiting for it" {
  with_line(collared.line(), bundles: [3, 3], () => {
    ann = add_person("ann")
    _ = approve(ann, collared.run_collar)
    _ = place(ann, none)
    shown = outlook()
    expect shown.json_at("next_to_run_out") == "null" and shown.json_at("stations") == "[]"
    expect shown.json_at("unattended") == `[{"id":4,"name":"hem"},{"id":5,"name":"run collar"}]`
    expect shown.json_at("moves.0.from") == "null"
      and shown.int_at("moves.0.to.id") == collared.run_collar.id
  })
}

// ## Plans

// Ten bundles are hemmed. Ann is still at hem, Bo is at the join, and Cy is free.
fn with_pile_at_join(scene: fn()) {
  with_line(plain.line(), bundles: List.filled(10, 20), () => {
    ann = add_trainee("ann", plain.hem, [plain.set_sleeves])
    _ = add_trainee("bo", plain.set_sleeves)
    _ = add_trainee("cy", none, [plain.set_sleeves])
    for bundle in 1..=10 { expect ann.scan(bundle, plain.hem).status() == 201 }
    scene()
  })
}

test "a plan sends trainees to a pile that starves nobody, and changes nothing" {
  with_pile_at_join(() => {
    before = admin().get("/trainees").body
    expect outlook().json_at("moves") == "[]"

    shown = plan()
    expect shown.json_at("operations.0")
      == `{"id":3,"name":"hem","pieces_left":0,"trainees":1,"planned_trainees":0}`
    expect shown.json_at("operations.1")
      == `{"id":4,"name":"set sleeves","pieces_left":200,"trainees":1,"planned_trainees":3}`
    expect shown.int_at("moves.size") == 2
    expect shown.json_at("moves.0")
      == `{"trainee":{"id":2,"name":"ann"},"from":{"id":3,"name":"hem"},"to":{"id":4,"name":"set sleeves"}}`
    expect shown.json_at("moves.1")
      == `{"trainee":{"id":4,"name":"cy"},"from":null,"to":{"id":4,"name":"set sleeves"}}`
    expect finishes(shown) == "200 in 6000, 200 in 2000"
    expect admin().get("/trainees").body == before
  })
}

test "a plan staffs an empty line, with nobody who's out of the hall or on another line" {
  with_line(plain.line(), bundles: [10, 10, 10, 10], () => {
    for name in ["a", "b", "c", "d", "e", "f"] { _ = add_trainee(name, none, plain.operations) }
    away = add_person("g")
    for operation in plain.operations { _ = approve(away, operation) }
    blouse_hem = Operation { id: add_line(collared.line("blouses")).int_at("operations.0.id") }
    _ = add_trainee("h", blouse_hem, plain.operations)

    shown = plan()
    expect destinations(shown)
      == "a to hem, b to set sleeves, c to hem, d to hem, e to set sleeves, f to hem"
    expect at_each_operation(shown, "pieces_left") == [40, 40]
    expect at_each_operation(shown, "trainees") == [0, 0]
    expect at_each_operation(shown, "planned_trainees") == [4, 2]
    expect finishes(shown) == "0 in 0, 40 in 750"
  })
}

test "a plan's moves may depend on each other" {
  plain.with_ann_needed_twice((_, _) => {
    expect destinations(plan()) == "ann to set sleeves, bo to hem"
    expect finishes(plan()) == "0 in 0, 10 in 900"
  })
}

test "a plan allows for work that's on its way, missing parts and repairs" {
  with_line(plain.line(), bundles: [10], () => {
    ann = add_trainee("ann", plain.hem)
    bo = add_trainee("bo", plain.set_sleeves, [plain.hem])
    ida = add_person("ida", "inspector")
    _ = ann.report("missing", 1, plain.body, [7])
    expect outlook().json_at("moves") == "[]" and plan().json_at("moves") == "[]"
    expect at_each_operation(plan(), "pieces_left") == [10, 9]
    expect finishes(plan()) == "9 in 810, 9 in 810"

    _ = ida.report("arrivals", 1, plain.body, [7])
    for operation in plain.operations { expect ann.scan(1, operation).status() == 201 }
    expect finishes(plan()) == "0 in 0, 0 in 0"

    _ = ida.send_back(1, plain.hem, [3])
    _ = admin().delete("/trainees/{bo.id}/place")
    expect at_each_operation(plan(), "pieces_left") == [1, 0]
    expect finishes(plan()) == "1 in 60, 1 in 60"
  })
}

test "a plan has no moves if evening the loads would finish later" {
  with_line(plain.line(), bundles: [10], () => {
    _ = admin().patch("/operations/{plain.hem.id}", `{"seconds":50}`)
    _ = admin().patch("/operations/{plain.set_sleeves.id}", `{"seconds":20}`)
    crew = [plain.hem, plain.hem, plain.set_sleeves, plain.set_sleeves].map(at => {
      add_trainee("at {at.id}", at, plain.operations)
    })

    shown = plan()
    expect shown.json_at("moves") == "[]" and at_each_operation(shown, "planned_trainees") == [2, 2]
    expect finishes(shown) == "10 in 350, 10 in 350"

    _ = place(crew[2], plain.hem)
    expect finishes(plan()) == "10 in 367, 10 in 367"
  })
}

test "a plan has no moves if they'd finish no more, and no sooner" {
  with_line(plain.line(), bundles: [10], () => {
    _ = add_trainee("ann", none, plain.operations)
    expect plan().json_at("moves") == "[]" and finishes(plan()) == "0 in 0, 0 in 0"
  })
}

test "a plan is for supervisors, and for any line that exists" {
  with_line(plain.line(), bundles: [], () => {
    for person in [add_trainee("ann", none, plain.operations), add_person("ida", "inspector")] {
      expect person.client.get("/lines/1/plan").status() == 403
    }

    shown = add_person("sue", "supervisor").client.get("/lines/1/plan")
    expect shown.json_at("moves") == "[]" and at_each_operation(shown, "pieces_left") == [0, 0]
    expect finishes(shown) == "0 in 0, 0 in 0"
    expect admin().get("/lines/2/plan").status() == 404
  })
}

// ## What a suggestion mustn't do

test "the outlook doesn't undo a plan by taking the only trainee that work is coming to" {
  with_line(plain.line(), bundles: [10], () => {
    for name in ["ann", "bo"] { _ = add_trainee(name, none, plain.operations) }
    planned = plan()
    expect destinations(planned) == "ann to hem, bo to set sleeves"
    expect finishes(planned) == "0 in 0, 10 in 900" and make_moves(moves_in(planned)) == "204"
    expect outlook().json_at("moves") == "[]"
    expect outlook().json_at("stations.0")
      == `{"operation":{"id":4,"name":"set sleeves"},"trainees":1,"runs_out_in_seconds":0,"held_up_by":{"id":3,"name":"hem"}}`

    _ = add_trainee("cy", plain.set_sleeves, [plain.hem])
    expect only_move(outlook()) == "cy to hem as idle"
    expect make_moves(moves_in(outlook())) == "204" and outlook().json_at("moves") == "[]"
  })
}

test "a station loses its last trainee to the outlook only if no work will reach it" {
  with_line(plain.line(), bundles: [10], () => {
    (ann, bo) = (add_person("ann"), add_trainee("bo", plain.set_sleeves, [plain.hem]))
    expect ann.report("missing", 1, plain.body, [7]).status() == 201
    expect only_move(outlook()) == "bo to hem as idle"

    _ = place(ann, plain.hem)
    expect outlook().json_at("moves") == "[]"
    expect make_moves([bo.move(plain.set_sleeves, plain.hem)]) == "204"
  })
}

test "nobody is sent to share the last piece" {
  with_line(plain.line(), bundles: [1], () => {
    _ = admin().patch("/operations/{plain.set_sleeves.id}", `{"seconds":600}`)
    expect add_trainee("ann", plain.set_sleeves).scan(1, plain.hem).status() == 201
    for n in 1..=9 { _ = add_trainee("free {n}", none, [plain.set_sleeves]) }
    expect plan().json_at("moves") == "[]" and finishes(plan()) == "1 in 600, 1 in 600"
  })
}

test "a plan sends trainees only until each has a piece" {
  with_line(plain.line(), bundles: [3], () => {
    expect add_trainee("ann", plain.set_sleeves).scan(1, plain.hem).status() == 201
    for n in 1..=9 { _ = add_trainee("free {n}", none, [plain.set_sleeves]) }
    shown = plan()
    expect destinations(shown) == "free 1 to set sleeves, free 2 to set sleeves"
    expect at_each_operation(shown, "planned_trainees") == [0, 3]
    expect finishes(shown) == "3 in 90, 3 in 30"
    expect make_moves(moves_in(shown)) == "204" and plan().json_at("moves") == "[]"
  })
}

test "a holdup is relieved only once it has more pieces left than trainees" {
  with_line(plain.line(), bundles: [1], () => {
    _ = add_trainee("ann", plain.hem)
    _ = add_trainee("bo", plain.set_sleeves)
    _ = add_trainee("cy", none, [plain.hem])
    expect outlook().json_at("moves") == "[]" and plan().json_at("moves") == "[]"
    expect finishes(plan()) == "1 in 90, 1 in 90"

    _ = cut_bundle(1)
    expect only_move(outlook()) == "cy to hem as free" and destinations(plan()) == "cy to hem"
    expect finishes(plan()) == "2 in 150, 2 in 90"
  })
}

// ## Lists of moves

// Each trainee's operation, oldest account first.
fn places() -> List<Int?> {
  listed = json.parse(admin().get("/trainees").body)
  listed.at("items").items().map(trainee => trainee.at("operation_id").opt_int())
}

test "once a plan's moves are made, it has none" {
  with_pile_at_join(() => {
    expect make_moves(moves_in(plan())) == "204"
    expect places() == [plain.set_sleeves.id, plain.set_sleeves.id, plain.set_sleeves.id]
    expect plan().json_at("moves") == "[]"
    expect finishes(plan()) == "200 in 2000, 200 in 2000"
  })
}

test "moves are judged together, and go stale once they're made" {
  plain.with_ann_needed_twice((ann, bo) => {
    both = [ann.move(plain.hem, plain.set_sleeves), bo.move(none, plain.hem)]
    expect make_moves(both[..1]) == "409 leaves_work" and places() == [plain.hem.id, none]
    expect make_moves(both) == "204" and places() == [plain.set_sleeves.id, plain.hem.id]
    expect make_moves(both) == "409 moved"
  })
}

test "a list that's sent again with its key gets its first reply, and moves nobody again" {
  plain.with_ann_needed_twice((_, bo) => {
    keyed = admin().with_header("idempotency-key", "k")
    unplaced = `{"moves":[{"trainee_id":3,"to_id":3}]}`
    expect keyed.post("/lines/1/moves", unplaced).status() == 204
    expect places() == [plain.hem.id, plain.hem.id]

    _ = place(bo, none)
    expect keyed.post("/lines/1/moves", unplaced).status() == 204
      and places() == [plain.hem.id, none]
  })
}

test "a list is refused once a trainee has lost their approval, gone home or been closed" {
  plain.with_ann_needed_twice((ann, bo) => {
    both = [ann.move(plain.hem, plain.set_sleeves), bo.move(none, plain.hem)]
    for (path, answer) in [
      ("/trainees/{bo.id}/approvals/{plain.hem.id}", "409 not_approved"),
      ("/trainees/{bo.id}/place", "409 moved"),
      ("/accounts/{bo.id}", "404"),
    ] {
      expect admin().delete(path).status() == 204
      expect make_moves(both) == answer and places()[0] == plain.hem.id
    }
  })
}

test "a list gets the first refusal that fits any of its moves, wherever that move is" {
  plain.with_ann_needed_twice((ann, bo) => {
    (cy, di) =
      (add_trainee("cy", plain.set_sleeves, plain.operations), add_trainee("di", plain.set_sleeves))
    ida = add_person("ida", "inspector")
    var moves = List<hall.Move>()
    for (move, answer) in [
      (ann.move(plain.hem, plain.set_sleeves), "409 leaves_work"),
      (bo.move(none, plain.set_sleeves), "409 not_approved"),
      (cy.move(none, plain.hem), "409 moved"),
      (ida.move(none, plain.hem), "404"),
      (di.move(plain.set_sleeves, plain.set_sleeves), "400"),
    ] {
      moves.push(move)
      expect make_moves(moves) == answer and make_moves(moves.reversed()) == answer
    }

    expect make_moves(moves, line_id: 2) == "400"
    expect places() == [plain.hem.id, none, plain.set_sleeves.id, plain.set_sleeves.id]
  })
}

test "a list has to be well formed, from a supervisor, and about this line's operations" {
  plain.with_ann_needed_twice((ann, bo) => {
    good = bo.move(none, plain.hem)
    for person in [ann, add_person("ida", "inspector")] {
      expect make_moves([good], client: person.client) == "403"
    }

    expect make_moves([good], line_id: 2) == "404"
    expect make_moves([]) == "400" and make_moves([ann.move(plain.hem, plain.hem)]) == "400"
    expect make_moves([ann.move(plain.hem, plain.set_sleeves), good, ann.move(none, plain.hem)])
      == "400"
    expect admin().post("/lines/1/moves", `{"moves":[{"trainee_id":2,"from_id":3}]}`).status()
      == 400

    blouse_hem = Operation { id: add_line(collared.line("blouses")).int_at("operations.0.id") }
    _ = approve(bo, blouse_hem)
    for id in [plain.sleeve, blouse_hem.id, Int.max_value()] {
      other = Operation { id }
      expect make_moves([bo.move(none, other)]) == "404"
      expect make_moves([bo.move(other, plain.hem)]) == "404"
    }

    _ = place(bo, blouse_hem)
    expect make_moves([bo.move(blouse_hem, plain.hem)]) == "404"
      and make_moves([good]) == "409 moved"
    expect places() == [plain.hem.id, blouse_hem.id]
  })
}

test "an operation can be left empty unless it could sew or repair a piece now" {
  with_line(plain.line(), bundles: [10], () => {
    ann = add_trainee("ann", plain.set_sleeves, plain.operations)
    ida = add_person("ida", "inspector")

    // Its work hasn't come yet.
    expect make_moves([ann.move(plain.set_sleeves, plain.hem)]) == "204"

    _ = ann.scan(1, plain.hem)
    _ = ida.send_back(1, plain.hem, [3])
    expect make_moves([ann.move(plain.hem, plain.set_sleeves)]) == "409 leaves_work"
    _ = ida.report("missing", 1, plain.sleeve, [3])
    expect make_moves([ann.move(plain.hem, plain.set_sleeves)]) == "204"

    // Placing her by hand asks nothing.
    expect make_moves([ann.move(plain.set_sleeves, plain.hem)]) == "409 leaves_work"
    expect place(ann, plain.hem) == 204
  })
}

test "of two lists that would together leave work with nobody, one is refused" {
  set_time_limit(5m)
  with_line(plain.line(), bundles: [10], () => {
    crew = ["ann", "bo"].map(name => add_trainee(name, plain.hem, [plain.set_sleeves]))
    supervisors = ["sue", "tom"].map(name => add_person(name, "supervisor"))
    answers = simulate(only: [], () => tasks.map_index(2, turn => {
      make_moves([crew[turn].move(plain.hem, plain.set_sleeves)], client: supervisors[turn].client)
    }))

    expect answers.sorted() == ["204", "409 leaves_work"]
    expect places()
      == if answers[0] == "204" {
        [plain.set_sleeves.id, plain.hem.id]
      } else {
        [plain.hem.id, plain.set_sleeves.id]
      }
  })
}

test "of two lists that move the same trainees at once, one is made whole" {
  set_time_limit(5m)
  with_line(plain.line(), bundles: [], () => {
    (ann, bo) =
      (add_trainee("ann", none, plain.operations), add_trainee("bo", none, plain.operations))
    lists = [
      [ann.move(none, plain.hem), bo.move(none, plain.hem)],
      [bo.move(none, plain.set_sleeves), ann.move(none, plain.set_sleeves)],
    ]
    answers = simulate(only: [], () => tasks.map_index(2, turn => make_moves(lists[turn])))

    expect answers.sorted() == ["204", "409 moved"]
    expect places()
      == if answers[0] == "204" {
        [plain.hem.id, plain.hem.id]
      } else {
        [plain.set_sleeves.id, plain.set_sleeves.id]
      }
  })
}

test "a list that races with one of its trainees leaving doesn't bring them back" {
  set_time_limit(5m)
  plain.with_ann_needed_twice((ann, bo) => {
    (path, refusal) = each(("/accounts/{bo.id}", "404"), ("/trainees/{bo.id}/place", "409 moved"))
    answers = simulate(only: [], () => tasks.map_index(2, turn => {
      if turn == 1 { return "{admin().delete(path).status()}" }
      make_moves([ann.move(plain.hem, plain.set_sleeves), bo.move(none, plain.hem)])
    }))

    expect answers == ["204", "204"] or answers == [refusal, "204"]
    expect test_db.rows("select trainee_id, operation_id from place")
      == [["{ann.id}", "{if answers[0] == "204" { plain.set_sleeves.id } else { plain.hem.id }}"]]
  })
}

test "a list is made whole or not at all, whatever fails" {
  set_time_limit(5m)
  plain.with_ann_needed_twice((ann, bo) => {
    sent = json.object()
      .put("moves", [ann.move(plain.hem, plain.set_sleeves), bo.move(none, plain.hem)])
      .finish()
    reply = simulate(() => admin().post("/lines/1/moves", sent))
    expect places() == [plain.set_sleeves.id, plain.hem.id]
      or (places() == [plain.hem.id, none] and reply.end is not :status(204))
  })
}

// ## Withdrawals

const all_ten: Str = "[1,2,3,4,5,6,7,8,9,10]"

// All that the server shows about line 1 and bundle 1, but for its events.
fn all_shown() -> List<Text> {
  paths = ["piles", "faults", "bundles", "outlook", "plan"].map(view => "/lines/1/{view}")
  (paths + ["/bundles/1"]).map(path => admin().get(path).body)
}

test "a withdrawn scan leaves no fault, stays in the events, and can be made again" {
  with_line(plain.line(), bundles: [10], () => {
    ann = add_person("ann")
    before = all_shown()
    scan = ann.scan(1, plain.hem)
    withdrawal = ann.withdraw(scan.int_at("id"))
    expect withdrawal.status() == 201 and withdrawal.text_at("action") == "withdraw"
    expect withdrawal.json_at("pieces") == all_ten and withdrawal.int_at("account_id") == ann.id
    expect withdrawal.int_at("bundle_id") == 1 and withdrawal.int_at("stage_id") == plain.hem.id

    expect pile(plain.hem, "ready") == 10
      and pile(plain.hem, "output") == 0
      and pile(plain.set_sleeves, "ready") == 0
    expect admin().get("/lines/1/piles").json_at("operations.1.unmatched")
      == `[{"id":2,"name":"body","pieces":10}]`
    expect admin().get("/lines/1/faults").json_at("items") == "[]" and all_shown() == before
    expect history().json_at("items") == "[{scan.body},{withdrawal.body}]"

    expect outcome(ann.withdraw(scan.int_at("id"))) == "409 too_late"
    expect ann.scan(1, plain.hem).status() == 201 and pile(plain.hem, "output") == 10
  })
}

test "a trainee withdraws only their own scans, and an inspector or a supervisor anyone's" {
  with_line(plain.line(), bundles: [10], () => {
    (ann, ida) = (add_person("ann"), add_person("ida", "inspector"))
    anns = ann.scan(1, plain.hem, [1, 2, 3, 4]).int_at("id")
    bos = add_person("bo").scan(1, plain.hem).int_at("id")
    expect outcome(ann.withdraw(bos)) == "403" and ann.withdraw(anns).status() == 201
    expect pile(plain.hem, "ready") == 4 and pile(plain.hem, "output") == 6

    senior = if each(true, false) { ida } else { add_person("sue", "supervisor") }
    expect senior.withdraw(bos).int_at("account_id") == senior.id and pile(plain.hem, "ready") == 10
    expect outcome(ann.withdraw(bos)) == "403"  // It's too late as well.
  })
}

test "a withdrawn repair leaves its pieces sent back" {
  with_line(plain.line(), bundles: [10], () => {
    (ann, ida) = (add_person("ann"), add_person("ida", "inspector"))
    first = ann.scan(1, plain.hem).int_at("id")
    _ = ida.send_back(1, plain.hem, [2, 3])
    before = all_shown()
    repair = ann.scan(1, plain.hem, [2, 3], repair: true).int_at("id")
    expect ann.withdraw(repair).status() == 201
    expect pile(plain.hem, "sent_back") == 2
      and pile(plain.hem, "output") == 8
      and all_shown() == before

    faults = admin().get("/lines/1/faults")
    expect faults.int_at("items.size") == 2
    expect faults.int_at("items.0.piece") == 2 and faults.int_at("items.1.piece") == 3
    expect outcome(ann.withdraw(first)) == "409 too_late"
  })
}

test "it's too late once a later event names one of the scan's pieces, at any part" {
  with_line(plain.line(), bundles: [10], () => {
    (ann, ida) = (add_person("ann"), add_person("ida", "inspector"))
    _ = ann.report("missing", 1, plain.sleeve, [7])
    first = ann.scan(1, plain.hem).int_at("id")
    _ = ida.report("arrivals", 1, plain.sleeve, [7])
    expect ann.withdraw(first).json_at("pieces") == "[1,2,3,4,5,6,8,9,10]"
    expect pile(plain.hem, "ready") == 10

    second = ann.scan(1, plain.hem).int_at("id")
    _ = ann.report("missing", 1, plain.body, [7])
    before = (all_shown(), history().body)
    expect outcome(ann.withdraw(second)) == "409 too_late"
      and (all_shown(), history().body) == before
    expect pile(plain.hem, "output") == 10
  })
}

test "a later scan of that bundle makes it too late, even once that's withdrawn" {
  with_line(plain.line(), bundles: [10], () => {
    (ann, ida) = (add_person("ann"), add_person("ida", "inspector"))
    first = ann.scan(1, plain.hem).int_at("id")
    join = ann.scan(1, plain.set_sleeves).int_at("id")
    expect ann.scan(cut_bundle(10), plain.hem).status() == 201
    expect ida.withdraw(join).status() == 201
    expect outcome(ida.withdraw(first)) == "409 too_late" and pile(plain.hem, "output") == 20
  })
}

test "the plan shows a withdrawal at once" {
  with_line(plain.line(), bundles: [10], () => {
    ann = add_trainee("ann", plain.hem)
    _ = add_trainee("bo", plain.set_sleeves)
    scan = ann.scan(1, plain.hem).int_at("id")
    expect plan().int_at("operations.0.pieces_left") == 0
    expect finishes(plan()) == "10 in 300, 10 in 300"

    _ = ann.withdraw(scan)
    expect plan().int_at("operations.0.pieces_left") == 10
    expect finishes(plan()) == "10 in 900, 10 in 900"
  })
}

test "each event names its action, and both kinds of withdrawal have one name" {
  with_line(plain.line(), bundles: [10], () => {
    (ann, ida) = (add_person("ann"), add_person("ida", "inspector"))
    _ = ann.withdraw(ann.scan(1, plain.hem).int_at("id"))
    _ = ann.scan(1, plain.hem)
    _ = ida.send_back(1, plain.hem, [1])
    _ = ann.withdraw(ann.scan(1, plain.hem, [1], repair: true).int_at("id"))
    for kind in ["missing", "recuts", "arrivals"] { _ = ida.report(kind, 1, plain.body, [1]) }
    listed = json.parse(history().body)
    expect listed.at("items").items().map(event => event.at("action").text()).join(" ")
      == "sew withdraw sew send_back repair withdraw report_missing recut arrive"
  })
}

test "only a scan can be withdrawn" {
  with_line(plain.line(), bundles: [10], () => {
    (ann, ida) = (add_person("ann"), add_person("ida", "inspector"))
    withdrawal = ann.withdraw(ann.scan(1, plain.hem).int_at("id"))
    reports = ["missing", "recuts", "arrivals"].map(kind => ida.report(kind, 1, plain.body, [1]))
    _ = ann.scan(1, plain.hem)
    others = reports + [withdrawal, ida.send_back(1, plain.hem, [1])]
    for person in [add_person("sue", "supervisor"), ann] {
      for id in others.map(event => event.int_at("id")) + [0, 99, Int.max_value()] {
        expect person.withdraw(id).status() == 404
      }
    }
  })
}

test "it takes an inspector to withdraw a scan that finished a garment" {
  with_line(plain.line(), bundles: [10], () => {
    (ann, ida) = (add_person("ann"), add_person("ida", "inspector"))
    _ = ann.scan(1, plain.hem)
    join = ann.scan(1, plain.set_sleeves).int_at("id")
    expect outcome(ann.withdraw(join)) == "403 finished" and finished_in(1) == all_ten
    expect ida.withdraw(join).status() == 201 and finished_in(1) == "[]"
    expect admin().get("/lines/1/bundles").int_at("items.0.finished") == 0

    // This repair finishes just one of its two garments.
    join_again = ann.scan(1, plain.set_sleeves).int_at("id")
    _ = ida.send_back(1, plain.hem, [2, 3])
    _ = ida.report("missing", 1, plain.body, [2])
    repair = ann.scan(1, plain.hem, [2, 3], repair: true).int_at("id")
    before = (all_shown(), history().body)
    expect outcome(ann.withdraw(repair)) == "403 finished"
      and (all_shown(), history().body) == before
    expect outcome(ann.withdraw(join_again)) == "409 too_late"
    expect ida.withdraw(repair).status() == 201 and pile(plain.hem, "sent_back") == 2
  })
}

test "a repeat of a withdrawn scan or of its withdrawal gets its first reply, and changes nothing" {
  with_line(plain.line(), bundles: [10], () => {
    ann = add_person("ann")
    scan = ann.scan(1, plain.hem, key: "A")
    withdrawal = ann.with_key("W").withdraw(scan.int_at("id"))
    expect ann.scan(1, plain.hem, key: "A").body == scan.body and pile(plain.hem, "output") == 0

    _ = ann.scan(1, plain.hem, key: "B")
    expect ann.with_key("W").withdraw(scan.int_at("id")).body == withdrawal.body
    expect pile(plain.hem, "output") == 10 and history().int_at("items.size") == 3
  })
}

test "scans from before there were withdrawals can be withdrawn, even a closed trainee's" {
  in_use: List<Sql> = [
    "insert into account (name, role, is_closed) values ('ann', 'trainee', true)",
    "insert into line (name) values ('napkins')",
    "insert into stage values (1, 1, 0, 'cloth', null, 1), (2, 1, 1, 'hem', 10, 2)",
    """
      with cut as (insert into bundle (line_id, size) values (1, 2))
      insert into garment values (1, 1, 1, 'du'), (1, 1, 2, 'du')
      """,
    "update garment set marks = 'dd'",
    """
      insert into event (bundle_id, stage_id, action, pieces, account_id) values
        (1, 2, 'sew', array[1], 2), (1, 2, 'sew', array[2], 2),
        (1, 2, 'send_back', array[2], 1), (1, 2, 'repair', array[2], 2)
      """,
  ]
  hall.with_rows(in_use, saved_before: :event_may_be_withdrawal, () => {
    ida = add_person("ida", "inspector")
    expect [1, 2, 3, 4].map(id => ida.withdraw(id).status()) == [201, 409, 404, 201]
    expect admin().get("/bundles/1").json_at("operations.0")
      == `{"id":2,"name":"hem","ready":[1],"sent_back":[2],"done":[]}`
  })
}

test "of a withdrawal and a scan of the next operation at once, just one is made" {
  set_time_limit(5m)
  with_line(plain.line(), bundles: [10], () => {
    (ann, ida) = (add_person("ann"), add_person("ida", "inspector"))
    (bo, scan) = (add_person("bo"), ann.scan(1, plain.hem).int_at("id"))
    answers = simulate(only: [], () => tasks.map_index(2, turn => {
      outcome(if turn == 0 { ida.withdraw(scan) } else { bo.scan(1, plain.set_sleeves) })
    }))

    if answers[0] == "201" {
      expect answers[1] == "409 nothing_waiting" and pile(plain.hem, "ready") == 10
      expect admin().get("/bundles/1").json_at("operations.1.done") == "[]"
    } else {
      expect answers == ["409 too_late", "201"]
      expect pile(plain.hem, "output") == 10 and pile(plain.set_sleeves, "output") == 10
    }
  })
}

test "a withdrawal that races with reports comes before one of its pieces', or is too late" {
  set_time_limit(5m)
  with_line(plain.line(), bundles: [10], () => {
    (ann, ida) = (add_person("ann"), add_person("ida", "inspector"))
    scan = ann.scan(1, plain.hem, [1, 2]).int_at("id")
    replies = simulate(only: [], () => tasks.map_index(3, turn => match turn {
      0 => ann.withdraw(scan)
      1 => ida.report("missing", 1, plain.body, [2])
      else => ida.report("missing", 1, plain.body, [3])
    }))

    bundle = admin().get("/bundles/1")
    expect bundle.json_at("parts.1.missing") == "[2,3]"
    if replies[0].status() == 201 {
      expect replies[0].int_at("id") < replies[1].int_at("id") and pile(plain.hem, "ready") == 10
    } else {
      expect outcome(replies[0]) == "409 too_late" and pile(plain.hem, "output") == 2
    }
  })
}

test "of two withdrawals at once, the second doesn't undo the scan that follows the first" {
  set_time_limit(5m)
  with_line(plain.line(), bundles: [10], () => {
    (ann, ida) = (add_person("ann"), add_person("ida", "inspector"))
    scan = ann.scan(1, plain.hem).int_at("id")
    answers = simulate(only: [], () => tasks.map([ann, ida], person => {
      answer = outcome(person.withdraw(scan))
      if answer == "201" { expect person.scan(1, plain.hem).status() == 201 }
      answer
    }))

    expect answers.sorted() == ["201", "409 too_late"]
    expect pile(plain.hem, "output") == 10 and history().int_at("items.size") == 3
  })
}

test "a retried withdrawal is made once, and whole, whatever fails" {
  set_time_limit(5m)
  with_line(plain.line(), bundles: [10], () => {
    ann = add_person("ann")
    scan = ann.scan(1, plain.hem).int_at("id")
    reply = simulate(() => ann.with_key("W").withdraw(scan))
    saved = (history().int_at("items.size"), pile(plain.hem, "ready"))
    expect saved == (2, 10) or (saved == (1, 0) and reply.end is not :status(201))

    expect ann.with_key("W").withdraw(scan).json_at("pieces") == all_ten
    expect history().int_at("items.size") == 2 and pile(plain.hem, "ready") == 10
  })
}

// ## Stray bodies

test "a withdrawal, a deletion or an approval that's sent a body is refused" {
  with_line(plain.line(), bundles: [10, 10], () => {
    ann = add_person("ann")
    withdrawal = "/scans/{ann.scan(1, plain.hem).int_at("id")}/withdrawal"
    expect ann.client.post(withdrawal, `{"pieces": [1]}`).status() == 400
    expect ann.client.post(withdrawal, "junk", :text).status() == 400
    expect pile(plain.hem, "output") == 10 and history().int_at("items.size") == 1
    expect ann.client.post(withdrawal, `{}`).status() == 201

    expect admin().call("DELETE", "/bundles/2", `{"pieces": [1]}`).status() == 400
    expect admin().get("/bundles/2").status() == 200

    (approval, unapproved) = ("/trainees/{ann.id}/approvals/{plain.hem.id}", `{"approved": false}`)
    expect admin().put(approval, unapproved).status() == 400
    expect admin().get("/trainees").json_at("items.0.approved_for") == "[]"
    expect ann.client.put(approval, unapproved).status() == 403
    expect anonymous().put(approval, unapproved).status() == 401
  })
}

test "a stray body is refused ahead of the route's own refusals" {
  with_line(plain.line(), bundles: [10], () => {
    ann = add_person("ann")
    scan = ann.scan(1, plain.hem).int_at("id")
    for (client, method, path, status) in [
      (add_person("bo").client, "POST", "/scans/{scan}/withdrawal", 403),
      (admin(), "POST", "/scans/99/withdrawal", 404),
      (admin(), "DELETE", "/bundles/1", 409),
      (admin(), "DELETE", "/accounts/1", 409),
      (admin(), "POST", "/accounts/1/token", 409),
      (admin(), "PUT", "/trainees/99/approvals/{plain.hem.id}", 404),
      (admin(), "DELETE", "/trainees/{ann.id}/approvals/{plain.hem.id}", 404),
      (admin(), "DELETE", "/trainees/99/place", 404),
    ] {
      for stray in [`{"pieces": [1]}`, "junk", "[]", "null", `{}{}`] {
        expect client.call(method, path, stray).status() == 400
      }

      // None of these counts as a body, whatever type it's said to have.
      for empty in ["", `{}`, " \{ }\n"] {
        for body_type in [BodyType.json, :form, :text] {
          expect client.call(method, path, empty, body_type).status() == status
        }
      }
    }
  })
}

// ## Saved data

// No route sends these statements. Returns the name of the rule that refused them, if one did.
fn refuser_of(statements: [Sql]) -> Text? {
  with db.Pool = db.new_pool(), Db = test_db.of_scene() {
    db.transaction(
      tx => for statement in statements { tx.execute(db.unchecked(copy statement)) }
    ) catch e {
      if e.cause is :foreign_key(name) | :constraint(name) { return name }
      return "{e}".trim_prefix("it broke the rule ")
    }
  }

  none
}

test "the database refuses a change that would break a rule" {
  with_line(collared.line(), bundles: [3, 3], () => {
    ann = add_person("ann")
    _ = ann.scan(1, collared.hem)
    _ = close(ann)
    changes: List<(Text, Sql)> = [
      ("bundle_keeps_its_garments", "delete from garment where number = 2"),
      ("bundle_keeps_its_garments", "delete from garment where bundle_id = 2"),
      ("bundle_keeps_its_garments", "insert into garment values (1, 1, 4, 'ddduuuu')"),
      ("bundle_keeps_its_garments", "insert into bundle (line_id, size) values (1, 1)"),
      ("bundle_keeps_its_garments", "update bundle set size = 2"),
      ("garment_keeps_its_bundle_and_stages", "update garment set marks = 'dddddd'"),
      ("garment_keeps_its_bundle_and_stages", "update garment set marks = marks || 'u'"),
      ("garment_keeps_its_bundle_and_stages", "update garment set number = number + 3"),
      ("stage_comes_before_any_bundle", "insert into stage values (8, 1, 7, 'press', 10, 8)"),
      ("stage_keeps_its_place", "update stage set next_position = 6 where name = 'hem'"),
      ("stage_keeps_its_place", "update stage set position = -1 where name = 'hem'"),
      ("stage_keeps_its_place", "update stage set seconds = null where name = 'hem'"),
      ("stage_is_never_deleted", "delete from stage where name = 'collar'"),
      ("admin_has_no_stored_token", "update account set token_hash = 'x' where id = 1"),
      ("admin_is_never_closed", "update account set is_closed = true where id = 1"),
      ("closed_account_has_no_token", "update account set token_hash = 'x' where id = 2"),
      ("account_is_closed_for_good", "update account set is_closed = false"),
      ("event_is_never_changed", "update event set pieces = array[1]"),
      ("event_is_never_deleted", "delete from event"),
      ("event_bundle_id_fkey", "delete from bundle where id = 1"),
    ]
    for (rule, statement) in changes { expect refuser_of([statement]) == rule }

    removal: Sql = "delete from garment where bundle_id = 2 and number = 3"
    expect refuser_of([removal, "insert into garment values (2, 1, 4, 'ddduuuu')"])
      == "bundle_keeps_its_garments"
    expect refuser_of([removal, "update garment set bundle_id = 2 where number = 3"])
      == "garment_keeps_its_bundle_and_stages"
    for marks in ["ddduuu", "ddddddd"] {
      expect refuser_of([removal, "insert into garment values (2, 1, 3, {marks})"])
        == "garment_starts_newly_cut"
    }

    expect refuser_of([removal, "insert into garment values (2, 1, 3, 'ddduuuu')"]) is none
  })
}

test "the database refuses to resize a bundle, even along with its garments" {
  with_line(collared.line(), bundles: [3, 3], () => {
    expect refuser_of(["update bundle set size = 2", "delete from garment where number = 3"])
      == "bundle_stays_as_it_was_cut"
  })
}

// Each bundle's line and garments, and the stages that its tickets and marks refer to.
fn what_was_cut() -> List<List<Text?>> {
  test_db.rows("""
    select bundle.id, bundle.line_id, size, number, length(marks), stage.id, position, next_position
    from bundle join garment on bundle_id = bundle.id join stage on stage.line_id = bundle.line_id
    order by bundle.id, number, position
    """)
}

// One statement can cover for another, so this tries every set of up to three.
test "no mix of statements changes what was cut" {
  with_line(collared.line(), bundles: [3, 3], () => {
    _ = add_line(collared.line("blouses"))
    statements: List<Sql> = [
      "delete from garment where bundle_id = 1",
      "delete from garment where bundle_id = 1 and number = 3",
      "update bundle set size = 2 where id = 1",
      "update bundle set size = 4 where id = 1",
      "update bundle set line_id = 2 where id = 1",
      "update bundle set id = 9 where id = 1",
      "update stage set id = 99 where id = 1",
      "update stage set line_id = 3 - line_id, position = position - 10",
      """
        insert into garment select id, line_id, generate_series(1, size), 'ddduuuu' from bundle
        on conflict do nothing
        """,
    ]
    as_cut = what_was_cut()
    for last in 0..statements.size {
      for middle in 0..=last {
        for first in 0..=middle {
          _ = refuser_of(Set.of([first, middle, last]).map(at => statements[at]))
          expect what_was_cut() == as_cut
        }
      }
    }
  })
}

test "the database calls a garment finished just when every letter is done's" {
  with_server(() => {
    _ = admin().post(
      "/lines",
      `{"name":"x","parts":["a","b"],"operations":[{"name":"sew","seconds":5,"takes":["a","b"]}]}`,
    )
    _ = cut_bundle(125)
    expect refuser_of([
      """
        update garment set marks = substr('dusmr', number % 5 + 1, 1)
          || substr('dusmr', number / 5 % 5 + 1, 1) || substr('dusmr', number / 25 % 5 + 1, 1)
        """,
    ]) is none
    expect test_db.rows("select count(distinct marks) from garment") == [["125"]]
    expect test_db.rows("select marks from garment where is_finished") == [["ddd"]]
  })
}

test "a hall that was in use before the database had rules carries on" {
  in_use: List<Sql> = [
    "insert into line (name) values ('napkins')",
    "insert into stage values (1, 1, 0, 'cloth', null, 1), (2, 1, 1, 'hem', 10, 2)",
    "insert into bundle (line_id, size) values (1, 2)",
    "insert into garment values (1, 1, 1, 'dd'), (1, 1, 2, 'du')",
  ]
  hall.with_rows(in_use, saved_before: :bundle_keeps_its_garments, () => {
    expect add_person("ann").post_scan(`{"operation_id":2,"tickets":["1-1"]}`).json_at("pieces")
      == "[2]"
    expect finished_in(1) == "[1,2]"
    expect refuser_of(["delete from event"]) == "event_is_never_deleted"
  })
}

// ## Every route

// The hall shares everything, so a customer here is just a line and some people who have used it.
fn set_up_line(name: Str) -> Customer {
  line = add_line(collared.line(name))
  sleeve = line.int_at("parts.0.id")
  hem = Operation { id: line.int_at("operations.0.id"), parts: [sleeve] }
  (sue, ida, ann) = (
    add_person("{name}-sue", "supervisor"),
    add_person("{name}-ida", "inspector"),
    add_person("{name}-ann"),
  )

  bundle = cut_bundle(3, line.int_at("id"))
  _ = cut_bundle(1, line.int_at("id"))
  _ = approve(ann, hem)
  _ = place(ann, hem)
  _ = ann.withdraw(ann.scan(bundle, hem).int_at("id"))
  _ = ann.scan(bundle, hem)
  _ = ida.send_back(bundle, hem, [1])
  for kind in ["missing", "recuts", "arrivals", "missing"] {
    _ = ida.report(kind, bundle, sleeve, [2])
  }

  // Bo is freed again, so that the same move can be made once more.
  bo = add_trainee("{name}-bo", none, [hem])
  _ = make_moves([bo.move(none, hem)], line.int_at("id"), sue.client)
  _ = place(bo, none)

  gone = add_person("{name}-gone", "supervisor")
  _ = close(gone)

  Customer {
    people: [sue.client, ida.client, ann.client],
    refused: [
      (gone.client, "/* except /healthz"),
      (
        ann.client,
        "POST PUT PATCH DELETE /* except /scans /scans/:id/withdrawal /bundles/:id/missing",
      ),
      (
        ida.client,
        "POST PUT PATCH DELETE /* except /scans /scans/:id/withdrawal /bundles/:id/missing /bundles/:id/rework /bundles/:id/recuts /bundles/:id/arrivals",
      ),
    ],
  }
}

test "trainees and inspectors make only their own kinds of change, and a closed account does nothing" {
  set_time_limit(5m)
  access_test.run(with_server, set_up_line, [:shared("/*")])
}

test "no write is made if its body says more than the route understands" {
  with_server(() => {
    for write in writes.all() {
      fields = if write.body.is_empty() { "}" } else { ",{write.body[1..]}" }
      before = test_db.read_rows()
      for odd in [`{"only":[1]` + fields, "junk", "[1]"] {
        status = Write { ..write, body: odd }.send(hall.new_key()).status()
        expect (write.route, status) == (write.route, 400) and test_db.read_rows() == before
      }

      expect write.send(hall.new_key()).status() < 300 and test_db.read_rows() != before
    }
  })
}

test "no write changes anything when it's repeated with its key, whatever has happened since" {
  with_server(() => {
    every_write = writes.all()
    var made = List<(Write, Text, Reply)>()
    for write in every_write {
      key = hall.new_key()
      made.push((write, key, write.send(key)))
      before = test_db.read_rows()
      for (earlier, its_key, first) in made {
        repeat = earlier.send(its_key)
        expect first.status() < 300 and test_db.read_rows() == before

        // A token isn't kept, and nor are the tickets of a bundle that has been deleted.
        shows_deleted = first.contains(`"2-1"`) and admin().get("/bundles/2").status() == 404
        if earlier.route == "POST /accounts/:id/token" or shows_deleted {
          expect outcome(repeat) == "409 already_done"
        } else {
          expect (repeat.status(), repeat.body) == (first.status(), first.body)
        }
      }

      wait(24h / every_write.size)  // The first is nearly a day old when it's last repeated.
    }
  })
}

test "no request gets a 500" (seed: request_search.Seed) {
  set_time_limit(5m)
  request_search.run(with_server, seed, set_up_line)
}

// ## Against a model

test "the server agrees with a plain model, on the shirt line and a drawn one" (seed: u64) {
  set_time_limit(5m)
  with_server(() => shift.run(seed))
}
