// Withdrawing a scan that was made by mistake.
import json
import keys
import sql
import tasks
import server/scenarios
import ./hall { add_person, add_trainee, admin, cut_bundle, outcome, with_line }
import ./plain
import ./views { finished_in, finishes, history, pile, plan }

with scenarios
with Keys, keys.KeyChecks = hall.test_keys()

const all_ten: Str = "[1,2,3,4,5,6,7,8,9,10]"

// All that the server shows about line 1 and bundle 1, but for its events.
fn all_shown() -> List<Text> {
  paths = ["piles", "faults", "bundles", "outlook", "plan"].map(view => "/lines/1/{view}")
  (paths + ["/bundles/1"]).map(path => admin().get(path).body)
}

test "a withdrawn scan leaves no fault, stays in the events, and can be made again" {
  with_line(plain.line(), bundles: [10], () => {
    ann = add_person("ann")
    before = all_shown()
    scan = ann.scan(1, plain.hem)
    withdrawal = ann.withdraw(scan.int_at("id"))
    expect withdrawal.status() == 201 and withdrawal.text_at("action") == "withdraw"
    expect withdrawal.json_at("pieces") == all_ten and withdrawal.int_at("account_id") == ann.id
    expect withdrawal.int_at("bundle_id") == 1 and withdrawal.int_at("stage_id") == plain.hem.id

    expect pile(plain.hem, "ready") == 10
      and pile(plain.hem, "output") == 0
      and pile(plain.set_sleeves, "ready") == 0
    expect admin().get("/lines/1/piles").json_at("operations.1.unmatched")
      == `[{"id":2,"name":"body","pieces":10}]`
    expect admin().get("/lines/1/faults").json_at("items") == "[]" and all_shown() == before
    expect history().json_at("items") == "[{scan.body},{withdrawal.body}]"

    expect outcome(ann.withdraw(scan.int_at("id"))) == "409 too_late"
    expect ann.scan(1, plain.hem).status() == 201 and pile(plain.hem, "output") == 10
  })
}

test "a trainee withdraws only their own scans, and an inspector or a supervisor anyone's" {
  with_line(plain.line(), bundles: [10], () => {
    (ann, ida) = (add_person("ann"), add_person("ida", "inspector"))
    anns = ann.scan(1, plain.hem, [1, 2, 3, 4]).int_at("id")
    bos = add_person("bo").scan(1, plain.hem).int_at("id")
    expect outcome(ann.withdraw(bos)) == "403" and ann.withdraw(anns).status() == 201
    expect pile(plain.hem, "ready") == 4 and pile(plain.hem, "output") == 6

    senior = if each(true, false) { ida } else { add_person("sue", "supervisor") }
    expect senior.withdraw(bos).int_at("account_id") == senior.id and pile(plain.hem, "ready") == 10
    expect outcome(ann.withdraw(bos)) == "403"  // It's too late as well.
  })
}

test "a withdrawn repair leaves its pieces sent back" {
  with_line(plain.line(), bundles: [10], () => {
    (ann, ida) = (add_person("ann"), add_person("ida", "inspector"))
    first = ann.scan(1, plain.hem).int_at("id")
    _ = ida.send_back(1, plain.hem, [2, 3])
    before = all_shown()
    repair = ann.scan(1, plain.hem, [2, 3], repair: true).int_at("id")
    expect ann.withdraw(repair).status() == 201
    expect pile(plain.hem, "sent_back") == 2
      and pile(plain.hem, "output") == 8
      and all_shown() == before

    faults = admin().get("/lines/1/faults")
    expect faults.int_at("items.size") == 2
    expect faults.int_at("items.0.piece") == 2 and faults.int_at("items.1.piece") == 3
    expect outcome(ann.withdraw(first)) == "409 too_late"
  })
}

test "it's too late once a later event names one of the scan's pieces, at any part" {
  with_line(plain.line(), bundles: [10], () => {
    (ann, ida) = (add_person("ann"), add_person("ida", "inspector"))
    _ = ann.report("missing", 1, plain.sleeve, [7])
    first = ann.scan(1, plain.hem).int_at("id")
    _ = ida.report("arrivals", 1, plain.sleeve, [7])
    expect ann.withdraw(first).json_at("pieces") == "[1,2,3,4,5,6,8,9,10]"
    expect pile(plain.hem, "ready") == 10

    second = ann.scan(1, plain.hem).int_at("id")
    _ = ann.report("missing", 1, plain.body, [7])
    before = (all_shown(), history().body)
    expect outcome(ann.withdraw(second)) == "409 too_late"
      and (all_shown(), history().body) == before
    expect pile(plain.hem, "output") == 10
  })
}

test "a later scan of that bundle makes it too late, even once that's withdrawn" {
  with_line(plain.line(), bundles: [10], () => {
    (ann, ida) = (add_person("ann"), add_person("ida", "inspector"))
    first = ann.scan(1, plain.hem).int_at("id")
    join = ann.scan(1, plain.set_sleeves).int_at("id")
    expect ann.scan(cut_bundle(10), plain.hem).status() == 201
    expect ida.withdraw(join).status() == 201
    expect outcome(ida.withdraw(first)) == "409 too_late" and pile(plain.hem, "output") == 20
  })
}

test "the plan shows a withdrawal at once" {
  with_line(plain.line(), bundles: [10], () => {
    ann = add_trainee("ann", plain.hem)
    _ = add_trainee("bo", plain.set_sleeves)
    scan = ann.scan(1, plain.hem).int_at("id")
    expect plan().int_at("operations.0.pieces_left") == 0
    expect finishes(plan()) == "10 in 300, 10 in 300"

    _ = ann.withdraw(scan)
    expect plan().int_at("operations.0.pieces_left") == 10
    expect finishes(plan()) == "10 in 900, 10 in 900"
  })
}

test "each event names its action, and both kinds of withdrawal have one name" {
  with_line(plain.line(), bundles: [10], () => {
    (ann, ida) = (add_person("ann"), add_person("ida", "inspector"))
    _ = ann.withdraw(ann.scan(1, plain.hem).int_at("id"))
    _ = ann.scan(1, plain.hem)
    _ = ida.send_back(1, plain.hem, [1])
    _ = ann.withdraw(ann.scan(1, plain.hem, [1], repair: true).int_at("id"))
    for kind in ["missing", "recuts", "arrivals"] { _ = ida.report(kind, 1, plain.body, [1]) }
    listed = json.parse(history().body)
    expect listed.at("items").items().map(event => event.at("action").text()).join(" ")
      == "sew withdraw sew send_back repair withdraw report_missing recut arrive"
  })
}

test "only a scan can be withdrawn" {
  with_line(plain.line(), bundles: [10], () => {
    (ann, ida) = (add_person("ann"), add_person("ida", "inspector"))
    withdrawal = ann.withdraw(ann.scan(1, plain.hem).int_at("id"))
    reports = ["missing", "recuts", "arrivals"].map(kind => ida.report(kind, 1, plain.body, [1]))
    _ = ann.scan(1, plain.hem)
    others = reports + [withdrawal, ida.send_back(1, plain.hem, [1])]
    for person in [add_person("sue", "supervisor"), ann] {
      for id in others.map(event => event.int_at("id")) + [0, 99, Int.max_value()] {
        expect person.withdraw(id).status() == 404
      }
    }
  })
}

test "it takes an inspector to withdraw a scan that finished a garment" {
  with_line(plain.line(), bundles: [10], () => {
    (ann, ida) = (add_person("ann"), add_person("ida", "inspector"))
    _ = ann.scan(1, plain.hem)
    join = ann.scan(1, plain.set_sleeves).int_at("id")
    expect outcome(ann.withdraw(join)) == "403 finished" and finished_in(1) == all_ten
    expect ida.withdraw(join).status() == 201 and finished_in(1) == "[]"
    expect admin().get("/lines/1/bundles").int_at("items.0.finished") == 0

    // This repair finishes just one of its two garments.
    join_again = ann.scan(1, plain.set_sleeves).int_at("id")
    _ = ida.send_back(1, plain.hem, [2, 3])
    _ = ida.report("missing", 1, plain.body, [2])
    repair = ann.scan(1, plain.hem, [2, 3], repair: true).int_at("id")
    before = (all_shown(), history().body)
    expect outcome(ann.withdraw(repair)) == "403 finished"
      and (all_shown(), history().body) == before
    expect outcome(ann.withdraw(join_again)) == "409 too_late"
    expect ida.withdraw(repair).status() == 201 and pile(plain.hem, "sent_back") == 2
  })
}

test "a repeat of a withdrawn scan or of its withdrawal gets its first reply, and changes nothing" {
  with_line(plain.line(), bundles: [10], () => {
    ann = add_person("ann")
    scan = ann.scan(1, plain.hem, key: "A")
    withdrawal = ann.with_key("W").withdraw(scan.int_at("id"))
    expect ann.scan(1, plain.hem, key: "A").body == scan.body and pile(plain.hem, "output") == 0

    _ = ann.scan(1, plain.hem, key: "B")
    expect ann.with_key("W").withdraw(scan.int_at("id")).body == withdrawal.body
    expect pile(plain.hem, "output") == 10 and history().int_at("items.size") == 3
  })
}

test "scans from before there were withdrawals can be withdrawn, even a closed trainee's" {
  in_use: List<Sql> = [
    "insert into account (name, role, is_closed) values ('ann', 'trainee', true)",
    "insert into line (name) values ('napkins')",
    "insert into stage values (1, 1, 0, 'cloth', null, 1), (2, 1, 1, 'hem', 10, 2)",
    """
      with cut as (insert into bundle (line_id, size) values (1, 2))
      insert into garment values (1, 1, 1, 'du'), (1, 1, 2, 'du')
      """,
    "update garment set marks = 'dd'",
    """
      insert into event (bundle_id, stage_id, action, pieces, account_id) values
        (1, 2, 'sew', array[1], 2), (1, 2, 'sew', array[2], 2),
        (1, 2, 'send_back', array[2], 1), (1, 2, 'repair', array[2], 2)
      """,
  ]
  hall.with_rows(in_use, saved_before: :event_may_be_withdrawal, () => {
    ida = add_person("ida", "inspector")
    expect [1, 2, 3, 4].map(id => ida.withdraw(id).status()) == [201, 409, 404, 201]
    expect admin().get("/bundles/1").json_at("operations.0")
      == `{"id":2,"name":"hem","ready":[1],"sent_back":[2],"done":[]}`
  })
}

// ## Races and crashes

test "of a withdrawal and a scan of the next operation at once, just one is made" {
  set_time_limit(5m)
  with_line(plain.line(), bundles: [10], () => {
    (ann, ida) = (add_person("ann"), add_person("ida", "inspector"))
    (bo, scan) = (add_person("bo"), ann.scan(1, plain.hem).int_at("id"))
    answers = simulate(only: [], () => tasks.map_index(2, turn => {
      outcome(if turn == 0 { ida.withdraw(scan) } else { bo.scan(1, plain.set_sleeves) })
    }))

    if answers[0] == "201" {
      expect answers[1] == "409 nothing_waiting" and pile(plain.hem, "ready") == 10
      expect admin().get("/bundles/1").json_at("operations.1.done") == "[]"
    } else {
      expect answers == ["409 too_late", "201"]
      expect pile(plain.hem, "output") == 10 and pile(plain.set_sleeves, "output") == 10
    }
  })
}

test "a withdrawal that races with reports comes before one of its pieces', or is too late" {
  set_time_limit(5m)
  with_line(plain.line(), bundles: [10], () => {
    (ann, ida) = (add_person("ann"), add_person("ida", "inspector"))
    scan = ann.scan(1, plain.hem, [1, 2]).int_at("id")
    replies = simulate(only: [], () => tasks.map_index(3, turn => match turn {
      0 => ann.withdraw(scan)
      1 => ida.report("missing", 1, plain.body, [2])
      else => ida.report("missing", 1, plain.body, [3])
    }))

    bundle = admin().get("/bundles/1")
    expect bundle.json_at("parts.1.missing") == "[2,3]"
    if replies[0].status() == 201 {
      expect replies[0].int_at("id") < replies[1].int_at("id") and pile(plain.hem, "ready") == 10
    } else {
      expect outcome(replies[0]) == "409 too_late" and pile(plain.hem, "output") == 2
    }
  })
}

test "of two withdrawals at once, the second doesn't undo the scan that follows the first" {
  set_time_limit(5m)
  with_line(plain.line(), bundles: [10], () => {
    (ann, ida) = (add_person("ann"), add_person("ida", "inspector"))
    scan = ann.scan(1, plain.hem).int_at("id")
    answers = simulate(only: [], () => tasks.map([ann, ida], person => {
      answer = outcome(person.withdraw(scan))
      if answer == "201" { expect person.scan(1, plain.hem).status() == 201 }
      answer
    }))

    expect answers.sorted() == ["201", "409 too_late"]
    expect pile(plain.hem, "output") == 10 and history().int_at("items.size") == 3
  })
}

test "a retried withdrawal is made once, and whole, whatever fails" {
  set_time_limit(5m)
  with_line(plain.line(), bundles: [10], () => {
    ann = add_person("ann")
    scan = ann.scan(1, plain.hem).int_at("id")
    reply = simulate(() => ann.with_key("W").withdraw(scan))
    saved = (history().int_at("items.size"), pile(plain.hem, "ready"))
    expect saved == (2, 10) or (saved == (1, 0) and reply.end is not :status(201))

    expect ann.with_key("W").withdraw(scan).json_at("pieces") == all_ten
    expect history().int_at("items.size") == 2 and pile(plain.hem, "ready") == 10
  })
}
