// These tests run the real server beside an empty database, on a simulated network and clock.
import server/db { Schema }
import server/scenarios { anonymous }
import server/test_db
import ./hall { add_person, add_shirt_line, admin, cut_bundle, hem, sleeve }

with scenarios
with Keys, KeyChecks = hall.test_keys()

fn with_server(scene: fn()) { test_db.run(main, database.Migrations.steps, scene) }

// ## Accounts

test "only supervisors hand out tokens, and a new token ends the last one" {
  with_server(() => {
    ida = add_person("ida", "inspector")
    path = "/accounts/{ida.id}/token"
    expect anonymous().post(path, "").status() == 401
    expect ida.client.post(path, "").status() == 403
    expect add_person("sue", "supervisor").client.post(path, "").status() == 201
    expect ida.client.post(path, "").status() == 401
    expect admin().post("/accounts/99/token", "").status() == 404
  })
}

// ## Lines

test "a supervisor sets up a line, and anyone in the hall can read it" {
  with_server(() => {
    ann = add_person("ann").client
    expect ann.post("/lines", hall.shirt_line()).status() == 403
    expect add_shirt_line() == 1
    expect admin().post("/lines", hall.shirt_line()).text_at("code") == "name_taken"
    expect ann.get("/lines").json_at("items") == `[{"id":1,"name":"shirts"}]`

    line = ann.get("/lines/1")
    expect line.json_at("parts.2") == `{"id":3,"name":"collar"}`
    expect line.text_at("operations.2.name") == "set sleeves"
    expect line.json_at("operations.2.takes") == `[{"id":2,"name":"body"},{"id":4,"name":"hem"}]`
    expect ann.get("/lines/2").status() == 404
  })
}

test "a line whose parts never meet is refused" {
  with_server(() => {
    refused = admin().post(
      "/lines",
      `{"name":"x","parts":["a","b"],"operations":[{"name":"sew","seconds":5,"takes":["a"]}]}`,
    )
    expect refused.status() == 400
    expect refused.text_at("error") == "b: isn't taken by any operation"
    expect admin().get("/lines").int_at("items.size") == 0
  })
}

test "an operation's time can be changed, and a part has none" {
  with_server(() => {
    _ = add_shirt_line()
    expect admin().patch("/operations/{hem}", `{"seconds":75}`).status() == 204
    expect admin().patch("/operations/{hem}", `{"seconds":0}`).status() == 400
    expect admin().patch("/operations/{sleeve}", `{"seconds":75}`).status() == 404
    expect admin().get("/lines/1").int_at("operations.0.seconds") == 75
  })
}

// ## Bundles

test "a new bundle has a ticket for each part, and waits at the first operations" {
  with_server(() => {
    _ = add_shirt_line()
    ann = add_person("ann").client
    expect ann.post("/lines/1/bundles", `{"size":3}`).status() == 403
    expect admin().post("/lines/2/bundles", `{"size":3}`).status() == 404
    expect admin().post("/lines/1/bundles", `{"size":0}`).status() == 400

    cut = admin().post("/lines/1/bundles", `{"size":3}`)
    expect cut.status() == 201 and cut.text_at("parts.2.ticket") == "1-3"
    expect cut.json_at("operations.0.ready") == "[1,2,3]"
    expect cut.json_at("operations.2.ready") == "[]" and cut.json_at("finished") == "[]"
    expect ann.get("/bundles/1").body == cut.body
  })
}

test "bundles are listed newest first, and a mistaken one can be deleted" {
  with_server(() => {
    _ = add_shirt_line()
    for size in [10, 20, 30] { _ = cut_bundle(size) }
    expect add_person("ida", "inspector").client.delete("/bundles/2").status() == 403
    expect admin().delete("/bundles/2").status() == 204
    expect admin().get("/bundles/2").status() == 404

    listed = admin().get("/lines/1/bundles")
    expect listed.int_at("items.size") == 2
    expect listed.int_at("items.0.size") == 30 and listed.int_at("items.1.size") == 10
  })
}
