// Pieces that are sent back, missing or recut.
import json
import keys
import server/scenarios
import ./collared
import ./hall { Operation, add_person, admin, with_line }
import ./plain
import ./views { finished_in, history, pages_of, pile }

with scenarios
with Keys, keys.KeyChecks = hall.test_keys()

test "a piece that's sent back isn't finished until a scan says that it's repaired" {
  with_line(collared.line(), bundles: [3, 3], () => {
    (ann, ida) = (add_person("ann"), add_person("ida", "inspector"))
    expect ida.send_back(1, collared.hem, [2]).text_at("code") == "wrong_state"
    collared.finish_bundle(ann, 1)
    expect ann.send_back(1, collared.hem, [2]).status() == 403

    rework = `{"operation_id":4,"pieces":[2],"note":"skipped stitches"}`
    expect ida.client.post("/bundles/1/rework", rework).text_at("note") == "skipped stitches"
    expect finished_in(1) == "[1,3]"
    expect ann.scan(1, collared.hem).text_at("code") == "nothing_waiting"
    expect ann.scan(1, collared.hem, [2], repair: true).json_at("pieces") == "[2]"
    expect ann.scan(1, collared.hem, [2], repair: true).text_at("code") == "wrong_state"
    expect finished_in(1) == "[1,2,3]"
  })
}

test "a repair passes only the pieces that it names, and only once" {
  with_line(plain.line(), bundles: [10], () => {
    (ann, ida) = (add_person("ann"), add_person("ida", "inspector"))
    _ = ann.scan(1, plain.hem, key: "A")
    for piece in [3, 5] { _ = ida.send_back(1, plain.hem, [piece]) }
    unnamed = ann.scan(1, plain.hem, repair: true, key: "B")
    expect pile(plain.hem, "sent_back") == 2 and pile(plain.hem, "output") == 8
    expect unnamed.status() == 400
    expect unnamed.text_at("error") == "pieces: a repair has to name them"
    expect ann.scan(1, plain.hem, [], repair: true, key: "B").status() == 400
    expect ann.post_scan(`{"operation_id":3,"tickets":["1-1"],"repair":true,"pieces":null}`)
        .status()
      == 400

    first = ann.scan(1, plain.hem, [3], repair: true, key: "C")
    expect first.status() == 201
      and pile(plain.hem, "sent_back") == 1
      and pile(plain.hem, "output") == 9
    expect admin().get("/lines/1/faults").int_at("items.0.piece") == 5

    _ = ida.send_back(1, plain.hem, [3])
    repeat = ann.scan(1, plain.hem, [3], repair: true, key: "C")
    expect repeat.status() == 201 and repeat.body == first.body
    expect pile(plain.hem, "sent_back") == 2 and pile(plain.hem, "output") == 8
  })
}

test "a missing piece holds up its garment until it's recut and sewn" {
  with_line(collared.line(), bundles: [3, 3], () => {
    (ann, ida) = (add_person("ann"), add_person("ida", "inspector"))
    expect ann.report("missing", 1, collared.collar, [2]).status() == 201
    collared.finish_bundle(ann, 1)
    expect finished_in(1) == "[1,3]"
    expect ann.report(each("recuts", "arrivals"), 1, collared.collar, [2]).status() == 403

    expect ida.report("recuts", 1, collared.collar, [2]).status() == 201
    expect ann.scan(1, collared.run_collar).text_at("code") == "nothing_waiting"
    expect ida.report("arrivals", 1, collared.collar, [2]).status() == 201
    for operation in [collared.run_collar, collared.attach_collar] {
      expect ann.scan(1, operation).json_at("pieces") == "[2]"
    }

    expect finished_in(1) == "[1,2,3]"
  })
}

test "it takes an inspector to report a piece of a finished garment missing" {
  with_line(collared.line(), bundles: [3, 3], () => {
    (ann, ida) = (add_person("ann"), add_person("ida", "inspector"))
    _ = ann.report("missing", 1, collared.collar, [3])
    collared.finish_bundle(ann, 1)
    refused = ann.report("missing", 1, collared.sleeve, [3, 1])
    expect refused.status() == 403 and refused.text_at("code") == "finished"
    expect admin().get("/bundles/1").json_at("parts.0.missing") == "[]"

    expect ann.scan(1, collared.hem, [1]).text_at("code") == "wrong_state"
    expect ann.report("missing", 1, collared.sleeve, [3]).status() == 201
    expect ida.report("missing", 1, collared.sleeve, [1]).status() == 201
    expect finished_in(1) == "[2]"
  })
}

test "open faults are listed, and a report that's partly wrong changes nothing" {
  with_line(collared.line(), bundles: [3, 3], () => {
    (ann, ida) = (add_person("ann"), add_person("ida", "inspector"))
    _ = ann.scan(2, collared.hem, [1])
    expect ida.send_back(2, collared.hem, [1, 2]).status() == 409
    expect ida.send_back(2, Operation { id: collared.sleeve }, [1]).status() == 404
    expect ida.report("recuts", 2, collared.hem.id, [1]).status() == 404
    expect ann.client.get("/lines/1/faults").json_at("items") == "[]"

    _ = ida.send_back(2, collared.hem, [1])
    _ = ida.report("recuts", 1, collared.collar, [3])
    _ = ida.report("missing", 1, collared.sleeve, [3])
    faults = ann.client.get("/lines/1/faults")
    expect faults.int_at("items.size") == 2 and faults.int_at("items.0.faults.size") == 2
    expect faults.text_at("items.0.faults.0.mark") == "missing"
    expect faults.text_at("items.0.faults.1.mark") == "recutting"
    expect faults.json_at("items.1")
      == `{"bundle_id":2,"piece":1,"faults":[{"id":4,"name":"hem","mark":"sent_back"}]}`
  })
}

test "faults come in pages in order of piece, and events in the order that they happened" {
  with_line(plain.line(), bundles: [150], () => {
    ann = add_person("ann")
    for piece in reverse 1..151 { _ = ann.report("missing", 1, plain.sleeve, [piece]) }
    pieces = List.filled_by(150, index => index + 1)
    expect pages_of("/lines/1/faults", "piece") == [copy pieces[..100], copy pieces[100..]]
    expect pages_of("/bundles/1/events", "pieces.0")
      == [pieces[50..].reversed(), pieces[..50].reversed()]
  })
}

test "a note has up to 500 characters, and an event shows one only if it was given" {
  with_line(plain.line(), bundles: [10], () => {
    for (size, status) in [(501, 400), (500, 201)] {
      sent = json.object()
        .put("part_id", plain.sleeve)
        .put("pieces", [1])
        .text("note", "縫".repeat(size))
      expect admin().post("/bundles/1/missing", sent.finish()).status() == status
    }

    expect add_person("ann").report("missing", 1, plain.sleeve, [2]).status() == 201
    events = history()
    expect events.int_at("items.size") == 2
    expect events.text_at("items.0.note") == "縫".repeat(500)
    expect not events.json_at("items.1").contains("note")
  })
}
