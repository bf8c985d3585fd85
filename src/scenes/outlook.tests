// When stations run out, what holds them up and who could relieve that.
import keys
import server/scenarios
import ./collared
import ./hall {
  Operation, Person, add_line, add_person, add_trainee, admin, approve, cut_bundle, make_moves,
  place, with_line,
}
import ./plain
import ./views { destinations, finishes, moves_in, only_move, outlook, plan }

with scenarios
with Keys, keys.KeyChecks = hall.test_keys()

// Bundle 1 is being set while bundle 2 is hemmed, which takes twice as long.
fn with_slow_hem(scene: fn(Person)) {
  with_line(collared.line(), bundles: [3, 3], () => {
    ann = add_person("ann")
    _ = ann.scan(1, collared.hem)
    for bundle in [1, 2] { _ = ann.scan(bundle, collared.run_collar) }
    _ = place(ann, collared.hem)
    _ = place(add_person("bo"), collared.set_sleeves)
    scene(add_person("cy"))
  })
}

test "a supervisor sees who runs out next, and who could relieve the holdup" {
  with_slow_hem(cy => {
    expect cy.client.get("/lines/1/outlook").status() == 403
    _ = approve(cy, collared.hem)
    for person in [cy, add_person("di")] { _ = place(person, collared.attach_collar) }
    before = outlook()
    expect before.text_at("next_to_run_out.name") == "set sleeves"
    expect before.int_at("stations.0.runs_out_in_seconds") == 0
    expect before.int_at("stations.1.runs_out_in_seconds") == 90
    expect before.text_at("stations.1.held_up_by.name") == "hem"

    // Cy is waiting for bundle 1 with Di, but isn't approved to set its sleeves.
    expect before.int_at("moves.size") == 1 and before.text_at("moves.0.reason") == "idle"
    expect before.json_at("moves.0.trainee") == `{"id":4,"name":"cy"}`
    expect before.int_at("moves.0.from.id") == collared.attach_collar.id
      and before.int_at("moves.0.to.id") == collared.hem.id

    _ = place(cy, collared.hem)
    after = outlook()
    expect after.json_at("stations.2")
      == `{"operation":{"id":6,"name":"set sleeves"},"trainees":1,"runs_out_in_seconds":180,"held_up_by":null}`
    expect after.json_at("moves") == "[]"
  })
}

test "a trainee is suggested only while approved, in the hall and not on another line" {
  with_slow_hem(cy => {
    blouse_hem = Operation { id: add_line(collared.line("blouses")).int_at("operations.0.id") }
    _ = place(cy, none)
    for other in [collared.run_collar, blouse_hem] { _ = approve(cy, other) }
    expect outlook().json_at("moves") == "[]"

    _ = approve(cy, collared.hem)
    expect outlook().text_at("moves.0.reason") == "free"
    expect 204 == match each(0..3) {
      0 => admin().delete("/trainees/{cy.id}/approvals/{collared.hem.id}").status()
      1 => admin().delete("/trainees/{cy.id}/place").status()
      else => place(cy, blouse_hem)
    }

    expect outlook().json_at("moves") == "[]"
  })
}

test "work with nobody at it is a holdup, even if nobody is waiting for it" {
  with_line(collared.line(), bundles: [3, 3], () => {
    ann = add_person("ann")
    _ = approve(ann, collared.run_collar)
    _ = place(ann, none)
    shown = outlook()
    expect shown.json_at("next_to_run_out") == "null" and shown.json_at("stations") == "[]"
    expect shown.json_at("unattended") == `[{"id":4,"name":"hem"},{"id":5,"name":"run collar"}]`
    expect shown.json_at("moves.0.from") == "null"
      and shown.int_at("moves.0.to.id") == collared.run_collar.id
  })
}

test "the outlook doesn't undo a plan by taking the only trainee that work is coming to" {
  with_line(plain.line(), bundles: [10], () => {
    for name in ["ann", "bo"] { _ = add_trainee(name, none, plain.operations) }
    planned = plan()
    expect destinations(planned) == "ann to hem, bo to set sleeves"
    expect finishes(planned) == "0 in 0, 10 in 900" and make_moves(moves_in(planned)) == "204"
    expect outlook().json_at("moves") == "[]"
    expect outlook().json_at("stations.0")
      == `{"operation":{"id":4,"name":"set sleeves"},"trainees":1,"runs_out_in_seconds":0,"held_up_by":{"id":3,"name":"hem"}}`

    _ = add_trainee("cy", plain.set_sleeves, [plain.hem])
    expect only_move(outlook()) == "cy to hem as idle"
    expect make_moves(moves_in(outlook())) == "204" and outlook().json_at("moves") == "[]"
  })
}

test "a station loses its last trainee to the outlook only if no work will reach it" {
  with_line(plain.line(), bundles: [10], () => {
    (ann, bo) = (add_person("ann"), add_trainee("bo", plain.set_sleeves, [plain.hem]))
    expect ann.report("missing", 1, plain.body, [7]).status() == 201
    expect only_move(outlook()) == "bo to hem as idle"

    _ = place(ann, plain.hem)
    expect outlook().json_at("moves") == "[]"
    expect make_moves([bo.move(plain.set_sleeves, plain.hem)]) == "204"
  })
}

test "a holdup is relieved only once it has more pieces left than trainees" {
  with_line(plain.line(), bundles: [1], () => {
    _ = add_trainee("ann", plain.hem)
    _ = add_trainee("bo", plain.set_sleeves)
    _ = add_trainee("cy", none, [plain.hem])
    expect outlook().json_at("moves") == "[]" and plan().json_at("moves") == "[]"
    expect finishes(plan()) == "1 in 90, 1 in 90"

    _ = cut_bundle(1)
    expect only_move(outlook()) == "cy to hem as free" and destinations(plan()) == "cy to hem"
    expect finishes(plan()) == "2 in 150, 2 in 90"
  })
}

test "the forecast rounds up to a second for each group of pieces that travel together" {
  (sizes, missing, seconds): (List<Int>, List<Int>, Int) =
    each(([100], [], 334), (List.filled(100, 1), [], 400), ([2], [], 7), ([2], [2], 8))
  with_line(plain.line(), bundles: sizes, () => {
    _ = admin().patch("/operations/{plain.hem.id}", `{"seconds":10}`)
    crew = ["ann", "bo", "cy"].map(name => add_trainee(name, plain.hem))
    for piece in missing {
      expect crew[0].report("missing", 1, plain.body, [piece]).status() == 201
    }

    expect outlook().int_at("stations.0.runs_out_in_seconds") == seconds
  })
}
