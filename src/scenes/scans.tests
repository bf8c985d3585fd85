// Scanning bundles as they are sewn.
import keys
import tasks
import server/scenarios { kill, start, wait }
import server/test_db
import ./collared
import ./hall { Person, add_line, add_person, admin, with_line }
import ./plain
import ./views { finished_in, history, pile }

with scenarios
with Keys, keys.KeyChecks = hall.test_keys()

test "scans take a bundle through the line, and a join gets only matching sets" {
  with_line(collared.line(), bundles: [3, 3], () => {
    ann = add_person("ann")
    expect ann.scan(1, collared.set_sleeves).text_at("code") == "nothing_waiting"
    expect ann.scan(1, collared.hem, [3, 1]).json_at("pieces") == "[1,3]"
    expect ann.scan(1, collared.set_sleeves, [1, 2]).text_at("code") == "not_ready"
    expect ann.scan(1, collared.set_sleeves).json_at("pieces") == "[1,3]"
    expect ann.scan(1, collared.run_collar, [2, 3]).status() == 201
    expect ann.scan(1, collared.attach_collar).json_at("pieces") == "[3]"
    expect finished_in(1) == "[3]"
    expect admin().get("/lines/1/bundles").int_at("items.1.finished") == 1

    expect history().int_at("items.size") == 4 and history().int_at("items.3.account_id") == ann.id
    expect admin().delete("/bundles/1").text_at("code") == "bundle_in_use"
  })
}

test "a join needs a ticket for each input, all from one bundle" {
  with_line(collared.line(), bundles: [3, 3], () => {
    ann = add_person("ann")
    for bundle in [1, 2] { _ = ann.scan(bundle, collared.hem) }
    for (tickets, code) in [
      (`["1-1","2-2"]`, "mixed_bundles"),
      (`["1-1"]`, "ticket_needed"),
      (`["1-1","1-1"]`, "ticket_needed"),
      (`["1-1","1-2","1-3"]`, "wrong_part"),
    ] {
      reply = ann.post_scan(`{"operation_id":6,"tickets":` + tickets + `}`)
      expect reply.status() == 409 and reply.text_at("code") == code
    }

    expect admin().get("/bundles/1").json_at("operations.2.done") == "[]"
  })
}

test "a scan of what doesn't exist is refused" {
  with_line(collared.line(), bundles: [3, 3], () => {
    ann = add_person("ann")
    _ = add_line(collared.line("blouses"))
    expect ann.scan(3, collared.hem).status() == 404
    for scan in [
      `{"operation_id":1,"tickets":["1-1"]}`,   // a part
      `{"operation_id":11,"tickets":["1-1"]}`,  // the other line's operation
      `{"operation_id":4,"tickets":["1-8"]}`,   // the other line's part
    ] {
      expect ann.post_scan(scan).status() == 404
    }

    bad_lists: List<List<Int>> = [[], [0], [1, 4], [2, 2]]
    for pieces in bad_lists { expect ann.scan(1, collared.hem, pieces).status() == 400 }
  })
}

// ## Keys and repeats

test "a late repeat of a scan doesn't finish what has come since" {
  with_line(collared.line(), bundles: [3, 3], () => {
    (ann, ida) = (add_person("ann"), add_person("ida", "inspector"))
    _ = ann.scan(1, collared.hem)
    _ = ida.send_back(1, collared.hem, [2])
    first = ann.scan(1, collared.hem, [2], repair: true, key: "k")
    expect ida.send_back(1, collared.hem, [2, 3]).status() == 201
    expect ann.scan(1, collared.hem, [2], repair: true, key: "k").body == first.body
    expect admin().get("/bundles/1").json_at("operations.0.sent_back") == "[2,3]"
  })
}

test "a scan with no key is refused, whoever sends it, and a report isn't" {
  with_line(plain.line(), bundles: [10], () => {
    (ann, ida) = (add_person("ann"), add_person("ida", "inspector"))
    for person in [ann, ida, Person { id: 1, client: admin() }] {
      refused = person.scan(1, plain.hem, key: "")
      expect refused.status() == 400 and refused.text_at("code") == "key_required"
    }

    expect pile(plain.hem, "ready") == 10 and pile(plain.hem, "output") == 0
    expect history().json_at("items") == "[]"
    expect ann.report("missing", 1, plain.sleeve, [7]).status() == 201
  })
}

test "a sleeve that's found isn't hemmed by a repeat of an earlier scan" {
  with_line(plain.line(), bundles: [10], () => {
    (ann, ida) = (add_person("ann"), add_person("ida", "inspector"))
    _ = ann.report("missing", 1, plain.sleeve, [7])
    first = ann.scan(1, plain.hem, key: "A")
    expect first.status() == 201 and first.json_at("pieces") == "[1,2,3,4,5,6,8,9,10]"
    expect ida.report("arrivals", 1, plain.sleeve, [7]).status() == 201

    _ = ann.scan(1, plain.hem, key: "")
    repeat = ann.scan(1, plain.hem, key: "A")
    expect repeat.status() == 201 and repeat.body == first.body
    expect pile(plain.hem, "ready") == 1 and pile(plain.hem, "output") == 9

    next = ann.scan(1, plain.hem, key: "B")
    expect next.status() == 201
      and next.json_at("pieces") == "[7]"
      and pile(plain.hem, "output") == 10
  })
}

test "a key lasts a day, through a restart, and is for one scan by one account" {
  with_line(plain.line(), bundles: [10], () => {
    (ann, ida) = (add_person("ann"), add_person("ida", "inspector"))
    _ = ann.report("missing", 1, plain.sleeve, [7, 8])
    first = ann.scan(1, plain.hem, key: "A")
    _ = ida.report("arrivals", 1, plain.sleeve, [7, 8])
    kill()
    start([])

    wait(24h - 1m)
    expect ann.scan(1, plain.hem, key: "A").body == first.body and pile(plain.hem, "output") == 8
    expect ann.scan(1, plain.hem, [7], key: "A").text_at("code") == "key_reused"
    expect ida.scan(1, plain.hem, [8], key: "A").status() == 201

    wait(2m)
    expect ann.scan(1, plain.hem, key: "A").json_at("pieces") == "[7]"
  })
}

test "a scan that was refused is tried afresh when it comes again" {
  with_line(collared.line(), bundles: [3, 3], () => {
    ann = add_person("ann")
    expect ann.scan(1, collared.set_sleeves, key: "k").text_at("code") == "nothing_waiting"
    _ = ann.scan(1, collared.hem)
    expect ann.scan(1, collared.set_sleeves, key: "k").json_at("pieces") == "[1,2,3]"
  })
}

test "copies of a scan that come at once all get one reply" {
  with_line(plain.line(), bundles: [10], () => {
    ann = add_person("ann")
    replies = tasks.map_index(4, _ => ann.scan(1, plain.hem, key: "A"))
    expect replies.all(reply => reply.status() == 201 and reply.body == replies[0].body)
    expect history().int_at("items.size") == 1
  })
}

// ## Races and crashes

test "of several scans at once, each piece counts in one" {
  with_line(collared.line(), bundles: [3, 3], () => {
    (ann, bo) = (add_person("ann"), add_person("bo"))
    scans = [
      (ann, collared.hem),
      (bo, collared.hem),
      (bo, collared.run_collar),
      (ann, collared.run_collar),
    ]
    statuses = tasks.map_index(scans.size, i => scans[i].0.scan(1, scans[i].1).status())
    expect statuses[..2].sorted() == [201, 409] and statuses[2..].sorted() == [201, 409]

    bundle = admin().get("/bundles/1")
    expect bundle.json_at("operations.0.done") == "[1,2,3]"
    expect bundle.json_at("operations.1.done") == "[1,2,3]"
  })
}

test "a join that races with a recut and a fault loses neither" {
  set_time_limit(5m)
  with_line(collared.line(), bundles: [3, 3], () => {
    (ann, ida) = (add_person("ann"), add_person("ida", "inspector"))
    _ = ann.scan(1, collared.hem)
    statuses = simulate(only: [], () => tasks.map_index(3, turn => match turn {
      0 => ann.scan(1, collared.set_sleeves).status()
      1 => ida.report("recuts", 1, collared.sleeve, [1]).status()
      else => ida.send_back(1, collared.hem, [2]).status()
    }))

    expect statuses == [201, 201, 201]

    // Piece 2 is joined only if the scan got there first. The recut undoes piece 1 either way.
    joined = test_db.rows("select id from event where stage_id = 6 and 2 = any(pieces)")
    bundle = admin().get("/bundles/1")
    expect bundle.json_at("operations.2.done") == if joined.is_empty() { "[3]" } else { "[2,3]" }
    expect bundle.json_at("parts.0.recutting") == "[1]"
    expect bundle.json_at("operations.0.sent_back") == "[2]"
  })
}

test "a bundle is scanned or deleted, and never both" {
  set_time_limit(5m)
  with_line(collared.line(), bundles: [3, 3], () => {
    ann = add_person("ann")
    statuses = simulate(only: [], () => tasks.map_index(2, turn => {
      if turn == 0 {
        ann.scan(1, collared.hem).status()
      } else {
        admin().delete("/bundles/1").status()
      }
    }))

    hemmed = pile(collared.hem, "output")
    expect (statuses == [201, 409] and hemmed == 3) or (statuses == [404, 204] and hemmed == 0)
  })
}

test "an accepted scan outlasts a kill" {
  with_line(collared.line(), bundles: [3, 3], () => {
    ann = add_person("ann")
    expect ann.scan(1, collared.hem).status() == 201
    kill()
    start([])
    expect pile(collared.set_sleeves, "ready") == 3
  })
}

test "a retried scan counts once, whatever fails" {
  set_time_limit(5m)
  with_line(collared.line(), bundles: [3, 3], () => {
    ann = add_person("ann")
    _ = simulate(() => ann.scan(1, collared.hem, key: "k"))
    expect ann.scan(1, collared.hem, key: "k").json_at("pieces") == "[1,2,3]"
    expect history().int_at("items.size") == 1
    expect admin().get("/bundles/1").json_at("operations.0.done") == "[1,2,3]"
  })
}
