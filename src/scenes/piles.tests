// The counts at each stage of a line.
import keys
import server/scenarios
import ./collared
import ./hall { add_line, add_person, admin, with_line }

with scenarios
with Keys, keys.KeyChecks = hall.test_keys()

test "the piles count only sets that match within a bundle" {
  with_line(collared.line(), bundles: [3, 3], () => {
    ann = add_person("ann")
    _ = ann.scan(1, collared.hem)
    _ = ann.scan(1, collared.set_sleeves)
    _ = ann.scan(2, collared.run_collar)
    join = ann.client.get("/lines/1/piles")
    expect join.int_at("operations.3.ready") == 0
    expect join.json_at("operations.3.unmatched")
      == `[{"id":5,"name":"run collar","pieces":3},{"id":6,"name":"set sleeves","pieces":3}]`

    _ = ann.scan(1, collared.run_collar, [2])
    expect ann.client.get("/lines/1/piles").int_at("operations.3.ready") == 1
  })
}

test "a piece that's repaired again and again is output once" {
  with_line(collared.line(), bundles: [3, 3], () => {
    ann = add_person("ann")
    collared.finish_bundle(ann, 1)
    before = admin().get("/lines/1/piles")
    expect before.int_at("cut") == 6 and before.int_at("finished") == 3
    expect before.int_at("operations.0.output") == 3
    for _ in 0..2 {
      _ = admin().post("/bundles/1/rework", `{"operation_id":4,"pieces":[2]}`)
      during = admin().get("/lines/1/piles")
      expect during.int_at("operations.0.output") == 2 and during.int_at("finished") == 2
      _ = ann.scan(1, collared.hem, [2], repair: true)
      expect admin().get("/lines/1/piles").body == before.body
    }
  })
}

test "one line's piles have nothing of another's" {
  with_line(collared.line(), bundles: [3, 3], () => {
    ann = add_person("ann")
    collared.finish_bundle(ann, 1)
    blouses = add_line(collared.line("blouses")).int_at("id")
    other = admin().get("/lines/{blouses}/piles")
    expect other.int_at("cut") == 0 and other.int_at("finished") == 0
    expect admin().get("/lines/3/piles").status() == 404
  })
}
