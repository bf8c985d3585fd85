// Making a list of moves.
import json
import keys
import tasks
import server/scenarios
import server/test_db
import ./collared
import ./hall {
  Operation, add_line, add_person, add_trainee, admin, approve, make_moves, place, with_line,
}
import ./plain
import ./views { places }

with scenarios
with Keys, keys.KeyChecks = hall.test_keys()

test "moves are judged together, and go stale once they're made" {
  plain.with_ann_needed_twice((ann, bo) => {
    both = [ann.move(plain.hem, plain.set_sleeves), bo.move(none, plain.hem)]
    expect make_moves(both[..1]) == "409 leaves_work" and places() == [plain.hem.id, none]
    expect make_moves(both) == "204" and places() == [plain.set_sleeves.id, plain.hem.id]
    expect make_moves(both) == "409 moved"
  })
}

test "a list that's sent again with its key gets its first reply, and moves nobody again" {
  plain.with_ann_needed_twice((_, bo) => {
    keyed = admin().with_header("idempotency-key", "k")
    unplaced = `{"moves":[{"trainee_id":3,"to_id":3}]}`
    expect keyed.post("/lines/1/moves", unplaced).status() == 204
    expect places() == [plain.hem.id, plain.hem.id]

    _ = place(bo, none)
    expect keyed.post("/lines/1/moves", unplaced).status() == 204
      and places() == [plain.hem.id, none]
  })
}

test "a list is refused once a trainee has lost their approval, gone home or been closed" {
  plain.with_ann_needed_twice((ann, bo) => {
    both = [ann.move(plain.hem, plain.set_sleeves), bo.move(none, plain.hem)]
    for (path, answer) in [
      ("/trainees/{bo.id}/approvals/{plain.hem.id}", "409 not_approved"),
      ("/trainees/{bo.id}/place", "409 moved"),
      ("/accounts/{bo.id}", "404"),
    ] {
      expect admin().delete(path).status() == 204
      expect make_moves(both) == answer and places()[0] == plain.hem.id
    }
  })
}

test "a list gets the first refusal that fits any of its moves, wherever that move is" {
  plain.with_ann_needed_twice((ann, bo) => {
    (cy, di) =
      (add_trainee("cy", plain.set_sleeves, plain.operations), add_trainee("di", plain.set_sleeves))
    ida = add_person("ida", "inspector")
    var moves = List<hall.Move>()
    for (move, answer) in [
      (ann.move(plain.hem, plain.set_sleeves), "409 leaves_work"),
      (bo.move(none, plain.set_sleeves), "409 not_approved"),
      (cy.move(none, plain.hem), "409 moved"),
      (ida.move(none, plain.hem), "404"),
      (di.move(plain.set_sleeves, plain.set_sleeves), "400"),
    ] {
      moves.push(move)
      expect make_moves(moves) == answer and make_moves(moves.reversed()) == answer
    }

    expect make_moves(moves, line_id: 2) == "400"
    expect places() == [plain.hem.id, none, plain.set_sleeves.id, plain.set_sleeves.id]
  })
}

test "a list has to be well formed, from a supervisor, and about this line's operations" {
  plain.with_ann_needed_twice((ann, bo) => {
    good = bo.move(none, plain.hem)
    for person in [ann, add_person("ida", "inspector")] {
      expect make_moves([good], client: person.client) == "403"
    }

    expect make_moves([good], line_id: 2) == "404"
    expect make_moves([]) == "400" and make_moves([ann.move(plain.hem, plain.hem)]) == "400"
    expect make_moves([ann.move(plain.hem, plain.set_sleeves), good, ann.move(none, plain.hem)])
      == "400"
    expect admin().post("/lines/1/moves", `{"moves":[{"trainee_id":2,"from_id":3}]}`).status()
      == 400

    blouse_hem = Operation { id: add_line(collared.line("blouses")).int_at("operations.0.id") }
    _ = approve(bo, blouse_hem)
    for id in [plain.sleeve, blouse_hem.id, Int.max_value()] {
      other = Operation { id }
      expect make_moves([bo.move(none, other)]) == "404"
      expect make_moves([bo.move(other, plain.hem)]) == "404"
    }

    _ = place(bo, blouse_hem)
    expect make_moves([bo.move(blouse_hem, plain.hem)]) == "404"
      and make_moves([good]) == "409 moved"
    expect places() == [plain.hem.id, blouse_hem.id]
  })
}

test "an operation can be left empty unless it could sew or repair a piece now" {
  with_line(plain.line(), bundles: [10], () => {
    ann = add_trainee("ann", plain.set_sleeves, plain.operations)
    ida = add_person("ida", "inspector")

    // Its work hasn't come yet.
    expect make_moves([ann.move(plain.set_sleeves, plain.hem)]) == "204"

    _ = ann.scan(1, plain.hem)
    _ = ida.send_back(1, plain.hem, [3])
    expect make_moves([ann.move(plain.hem, plain.set_sleeves)]) == "409 leaves_work"
    _ = ida.report("missing", 1, plain.sleeve, [3])
    expect make_moves([ann.move(plain.hem, plain.set_sleeves)]) == "204"

    // Placing her by hand asks nothing.
    expect make_moves([ann.move(plain.set_sleeves, plain.hem)]) == "409 leaves_work"
    expect place(ann, plain.hem) == 204
  })
}

// ## Races and crashes

test "of two lists that would together leave work with nobody, one is refused" {
  set_time_limit(5m)
  with_line(plain.line(), bundles: [10], () => {
    crew = ["ann", "bo"].map(name => add_trainee(name, plain.hem, [plain.set_sleeves]))
    supervisors = ["sue", "tom"].map(name => add_person(name, "supervisor"))
    answers = simulate(only: [], () => tasks.map_index(2, turn => {
      make_moves([crew[turn].move(plain.hem, plain.set_sleeves)], client: supervisors[turn].client)
    }))

    expect answers.sorted() == ["204", "409 leaves_work"]
    expect places()
      == if answers[0] == "204" {
        [plain.set_sleeves.id, plain.hem.id]
      } else {
        [plain.hem.id, plain.set_sleeves.id]
      }
  })
}

test "of two lists that move the same trainees at once, one is made whole" {
  set_time_limit(5m)
  with_line(plain.line(), bundles: [], () => {
    (ann, bo) =
      (add_trainee("ann", none, plain.operations), add_trainee("bo", none, plain.operations))
    lists = [
      [ann.move(none, plain.hem), bo.move(none, plain.hem)],
      [bo.move(none, plain.set_sleeves), ann.move(none, plain.set_sleeves)],
    ]
    answers = simulate(only: [], () => tasks.map_index(2, turn => make_moves(lists[turn])))

    expect answers.sorted() == ["204", "409 moved"]
    expect places()
      == if answers[0] == "204" {
        [plain.hem.id, plain.hem.id]
      } else {
        [plain.set_sleeves.id, plain.set_sleeves.id]
      }
  })
}

test "a list that races with one of its trainees leaving doesn't bring them back" {
  set_time_limit(5m)
  plain.with_ann_needed_twice((ann, bo) => {
    (path, refusal) = each(("/accounts/{bo.id}", "404"), ("/trainees/{bo.id}/place", "409 moved"))
    answers = simulate(only: [], () => tasks.map_index(2, turn => {
      if turn == 1 { return "{admin().delete(path).status()}" }
      make_moves([ann.move(plain.hem, plain.set_sleeves), bo.move(none, plain.hem)])
    }))

    expect answers == ["204", "204"] or answers == [refusal, "204"]
    expect test_db.rows("select trainee_id, operation_id from place")
      == [["{ann.id}", "{if answers[0] == "204" { plain.set_sleeves.id } else { plain.hem.id }}"]]
  })
}

test "a list is made whole or not at all, whatever fails" {
  set_time_limit(5m)
  plain.with_ann_needed_twice((ann, bo) => {
    sent = json.object()
      .put("moves", [ann.move(plain.hem, plain.set_sleeves), bo.move(none, plain.hem)])
      .finish()
    reply = simulate(() => admin().post("/lines/1/moves", sent))
    expect places() == [plain.set_sleeves.id, plain.hem.id]
      or (places() == [plain.hem.id, none] and reply.end is not :status(204))
  })
}
