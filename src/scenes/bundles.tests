// Cutting, listing and deleting bundles.
import json
import keys
import server/scenarios
import ./collared
import ./hall { add_person, admin, outcome, with_line }
import ./plain

with scenarios
with Keys, keys.KeyChecks = hall.test_keys()

fn try_cutting(size: Int) -> Text {
  outcome(admin().post("/lines/1/bundles", json.object().put("size", size).finish()))
}

test "a new bundle has a ticket for each part, and waits at the first operations" {
  with_line(collared.line(), bundles: [], () => {
    ann = add_person("ann").client
    expect ann.post("/lines/1/bundles", `{"size":3}`).status() == 403
    expect admin().post("/lines/2/bundles", `{"size":3}`).status() == 404
    expect admin().post("/lines/1/bundles", `{"size":0}`).status() == 400

    cut = admin().post("/lines/1/bundles", `{"size":3}`)
    expect cut.status() == 201 and cut.text_at("parts.2.ticket") == "1-3"
    expect cut.json_at("operations.0.ready") == "[1,2,3]"
    expect cut.json_at("operations.2.ready") == "[]" and cut.json_at("finished") == "[]"
    expect ann.get("/bundles/1").body == cut.body
  })
}

test "bundles are listed newest first, and a mistaken one can be deleted" {
  with_line(collared.line(), bundles: [10, 20, 30], () => {
    expect add_person("ida", "inspector").client.delete("/bundles/2").status() == 403
    expect admin().delete("/bundles/2").status() == 204
    expect admin().get("/bundles/2").status() == 404

    listed = admin().get("/lines/1/bundles")
    expect listed.int_at("items.size") == 2
    expect listed.int_at("items.0.size") == 30 and listed.int_at("items.1.size") == 10
  })
}

test "a line takes no bundle past 20,000 unfinished garments, but an inspector may take it there" {
  set_time_limit(2m)
  with_line(plain.line(), bundles: List.filled(100, 200), () => {
    (ann, ida) = (add_person("ann"), add_person("ida", "inspector"))
    expect try_cutting(1) == "409 line_full"
    for operation in plain.operations { expect ann.scan(1, operation, [1, 2]).status() == 201 }
    expect try_cutting(3) == "409 line_full" and try_cutting(2) == "201"

    expect ida.send_back(1, plain.hem, [1]).status() == 201
    piles = admin().get("/lines/1/piles")
    expect piles.int_at("cut") == 20_002 and piles.int_at("finished") == 1
    expect try_cutting(1) == "409 line_full"
  })
}
