// Planning where everyone on a line should work.
import keys
import server/scenarios
import ../flow
import ./collared
import ./hall {
  Operation, add_line, add_person, add_trainee, admin, approve, make_moves, place, with_line,
}
import ./plain
import ./views {
  at_each_operation, destinations, finishes, moves_in, only_move, outlook, places, plan,
}

with scenarios
with Keys, keys.KeyChecks = hall.test_keys()

// Ten bundles are hemmed. Ann is still at hem, Bo is at the join, and Cy is free.
fn with_pile_at_join(scene: fn()) {
  with_line(plain.line(), bundles: List.filled(10, 20), () => {
    ann = add_trainee("ann", plain.hem, [plain.set_sleeves])
    _ = add_trainee("bo", plain.set_sleeves)
    _ = add_trainee("cy", none, [plain.set_sleeves])
    for bundle in 1..=10 { expect ann.scan(bundle, plain.hem).status() == 201 }
    scene()
  })
}

test "a plan sends trainees to a pile that starves nobody, and changes nothing" {
  with_pile_at_join(() => {
    before = admin().get("/trainees").body
    expect outlook().json_at("moves") == "[]"

    shown = plan()
    expect shown.json_at("operations.0")
      == `{"id":3,"name":"hem","pieces_left":0,"trainees":1,"planned_trainees":0}`
    expect shown.json_at("operations.1")
      == `{"id":4,"name":"set sleeves","pieces_left":200,"trainees":1,"planned_trainees":3}`
    expect shown.int_at("moves.size") == 2
    expect shown.json_at("moves.0")
      == `{"trainee":{"id":2,"name":"ann"},"from":{"id":3,"name":"hem"},"to":{"id":4,"name":"set sleeves"}}`
    expect shown.json_at("moves.1")
      == `{"trainee":{"id":4,"name":"cy"},"from":null,"to":{"id":4,"name":"set sleeves"}}`
    expect finishes(shown) == "200 in 6000, 200 in 2000"
    expect admin().get("/trainees").body == before
  })
}

test "once a plan's moves are made, it has none" {
  with_pile_at_join(() => {
    expect make_moves(moves_in(plan())) == "204"
    expect places() == [plain.set_sleeves.id, plain.set_sleeves.id, plain.set_sleeves.id]
    expect plan().json_at("moves") == "[]"
    expect finishes(plan()) == "200 in 2000, 200 in 2000"
  })
}

test "a plan staffs an empty line, with nobody who's out of the hall or on another line" {
  with_line(plain.line(), bundles: [10, 10, 10, 10], () => {
    for name in ["a", "b", "c", "d", "e", "f"] { _ = add_trainee(name, none, plain.operations) }
    away = add_person("g")
    for operation in plain.operations { _ = approve(away, operation) }
    blouse_hem = Operation { id: add_line(collared.line("blouses")).int_at("operations.0.id") }
    _ = add_trainee("h", blouse_hem, plain.operations)

    shown = plan()
    expect destinations(shown)
      == "a to hem, b to set sleeves, c to hem, d to hem, e to set sleeves, f to hem"
    expect at_each_operation(shown, "pieces_left") == [40, 40]
    expect at_each_operation(shown, "trainees") == [0, 0]
    expect at_each_operation(shown, "planned_trainees") == [4, 2]
    expect finishes(shown) == "0 in 0, 40 in 750"
  })
}

test "a plan's moves may depend on each other" {
  plain.with_ann_needed_twice((_, _) => {
    expect destinations(plan()) == "ann to set sleeves, bo to hem"
    expect finishes(plan()) == "0 in 0, 10 in 900"
  })
}

test "a plan allows for work that's on its way, missing parts and repairs" {
  with_line(plain.line(), bundles: [10], () => {
    ann = add_trainee("ann", plain.hem)
    bo = add_trainee("bo", plain.set_sleeves, [plain.hem])
    ida = add_person("ida", "inspector")
    _ = ann.report("missing", 1, plain.body, [7])
    expect outlook().json_at("moves") == "[]" and plan().json_at("moves") == "[]"
    expect at_each_operation(plan(), "pieces_left") == [10, 9]
    expect finishes(plan()) == "9 in 810, 9 in 810"

    _ = ida.report("arrivals", 1, plain.body, [7])
    for operation in plain.operations { expect ann.scan(1, operation).status() == 201 }
    expect finishes(plan()) == "0 in 0, 0 in 0"

    _ = ida.send_back(1, plain.hem, [3])
    _ = admin().delete("/trainees/{bo.id}/place")
    expect at_each_operation(plan(), "pieces_left") == [1, 0]
    expect finishes(plan()) == "1 in 60, 1 in 60"
  })
}

test "a plan has no moves if evening the loads would finish later" {
  with_line(plain.line(), bundles: [10], () => {
    _ = admin().patch("/operations/{plain.hem.id}", `{"seconds":50}`)
    _ = admin().patch("/operations/{plain.set_sleeves.id}", `{"seconds":20}`)
    crew = [plain.hem, plain.hem, plain.set_sleeves, plain.set_sleeves].map(at => {
      add_trainee("at {at.id}", at, plain.operations)
    })

    shown = plan()
    expect shown.json_at("moves") == "[]" and at_each_operation(shown, "planned_trainees") == [2, 2]
    expect finishes(shown) == "10 in 350, 10 in 350"

    _ = place(crew[2], plain.hem)
    expect finishes(plan()) == "10 in 367, 10 in 367"
  })
}

test "a plan has no moves if they'd finish no more, and no sooner" {
  with_line(plain.line(), bundles: [10], () => {
    _ = add_trainee("ann", none, plain.operations)
    expect plan().json_at("moves") == "[]" and finishes(plan()) == "0 in 0, 0 in 0"
  })
}

test "nobody is sent to share the last piece" {
  with_line(plain.line(), bundles: [1], () => {
    _ = admin().patch("/operations/{plain.set_sleeves.id}", `{"seconds":600}`)
    expect add_trainee("ann", plain.set_sleeves).scan(1, plain.hem).status() == 201
    for n in 1..=9 { _ = add_trainee("free {n}", none, [plain.set_sleeves]) }
    expect plan().json_at("moves") == "[]" and finishes(plan()) == "1 in 600, 1 in 600"
  })
}

test "a plan sends trainees only until each has a piece" {
  with_line(plain.line(), bundles: [3], () => {
    expect add_trainee("ann", plain.set_sleeves).scan(1, plain.hem).status() == 201
    for n in 1..=9 { _ = add_trainee("free {n}", none, [plain.set_sleeves]) }
    shown = plan()
    expect destinations(shown) == "free 1 to set sleeves, free 2 to set sleeves"
    expect at_each_operation(shown, "planned_trainees") == [0, 3]
    expect finishes(shown) == "3 in 90, 3 in 30"
    expect make_moves(moves_in(shown)) == "204" and plan().json_at("moves") == "[]"
  })
}

test "a plan is for supervisors, and for any line that exists" {
  with_line(plain.line(), bundles: [], () => {
    for person in [add_trainee("ann", none, plain.operations), add_person("ida", "inspector")] {
      expect person.client.get("/lines/1/plan").status() == 403
    }

    shown = add_person("sue", "supervisor").client.get("/lines/1/plan")
    expect shown.json_at("moves") == "[]" and at_each_operation(shown, "pieces_left") == [0, 0]
    expect finishes(shown) == "0 in 0, 0 in 0"
    expect admin().get("/lines/2/plan").status() == 404
  })
}

// ## Beside the outlook

test "the outlook's move has a reason, and the plan's has none" {
  with_line(plain.line(), bundles: [10], () => {
    _ = add_trainee("ann", plain.set_sleeves)
    _ = add_trainee("bo", none, [plain.hem])
    expect outlook().json_at("moves")
      == `[{"trainee":{"id":3,"name":"bo"},"from":null,"to":{"id":3,"name":"hem"},"reason":"free"}]`
    expect plan().json_at("moves")
      == `[{"trainee":{"id":3,"name":"bo"},"from":null,"to":{"id":3,"name":"hem"}}]`
  })
}

test "a plan fills a place that one of its moves leaves, and the outlook doesn't" {
  with_pockets = hall.describe_line(
    "shirts",
    ["sleeve", "body"],
    [
      flow.Operation { name: "hem", seconds: 60, takes: ["sleeve"] },
      flow.Operation { name: "pocket", seconds: 60, takes: ["body"] },
      flow.Operation { name: "set sleeves", seconds: 30, takes: ["hem", "pocket"] },
    ],
  )
  (hem, pocket, set_sleeves) = (Operation { id: 3 }, Operation { id: 4 }, Operation { id: 5 })
  with_line(with_pockets, bundles: [2], () => {
    _ = add_trainee("ann", hem, [pocket])
    _ = add_trainee("bo", hem)
    _ = add_trainee("cy", set_sleeves)
    _ = add_trainee("di", none, [hem])
    expect only_move(outlook()) == "ann to pocket as station_keeps_up"
    expect destinations(plan()) == "ann to pocket, di to hem"
    expect finishes(plan()) == "0 in 0, 2 in 180"
  })
}
