// Setting up lines.
import keys
import server/scenarios
import ./collared
import ./hall { add_line, add_person, admin, with_line, with_server }

with scenarios
with Keys, keys.KeyChecks = hall.test_keys()

test "a supervisor sets up a line, and anyone in the hall can read it" {
  with_server(() => {
    ann = add_person("ann").client
    expect ann.post("/lines", collared.line()).status() == 403
    expect add_line(collared.line()).int_at("id") == 1
    expect admin().post("/lines", collared.line()).text_at("code") == "name_taken"
    expect ann.get("/lines").json_at("items") == `[{"id":1,"name":"shirts"}]`

    line = ann.get("/lines/1")
    expect line.json_at("parts.2") == `{"id":3,"name":"collar"}`
    expect line.text_at("operations.2.name") == "set sleeves"
    expect line.json_at("operations.2.takes") == `[{"id":2,"name":"body"},{"id":4,"name":"hem"}]`
    expect ann.get("/lines/2").status() == 404
  })
}

test "a line whose parts never meet is refused" {
  with_server(() => {
    refused = admin().post(
      "/lines",
      `{"name":"x","parts":["a","b"],"operations":[{"name":"sew","seconds":5,"takes":["a"]}]}`,
    )
    expect refused.status() == 400
    expect refused.text_at("error") == "b: isn't taken by any operation"
    expect admin().get("/lines").int_at("items.size") == 0
  })
}

test "an operation's time can be changed, and a part has none" {
  with_line(collared.line(), bundles: [], () => {
    expect admin().patch("/operations/{collared.hem.id}", `{"seconds":75}`).status() == 204
    expect admin().patch("/operations/{collared.hem.id}", `{"seconds":0}`).status() == 400
    expect admin().patch("/operations/{collared.sleeve}", `{"seconds":75}`).status() == 404
    expect admin().get("/lines/1").int_at("operations.0.seconds") == 75
  })
}
