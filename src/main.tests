// These tests run the real server beside an empty database, on a simulated network and clock.
import server/db { Schema }
import server/scenarios { anonymous }
import server/test_db
import ./hall { add_person, admin }

with scenarios
with Keys, KeyChecks = hall.test_keys()

fn with_server(scene: fn()) { test_db.run(main, database.Migrations.steps, scene) }

// ## Accounts

test "only supervisors hand out tokens, and a new token ends the last one" {
  with_server(() => {
    ida = add_person("ida", "inspector")
    path = "/accounts/{ida.id}/token"
    expect anonymous().post(path, "").status() == 401
    expect ida.client.post(path, "").status() == 403
    expect add_person("sue", "supervisor").client.post(path, "").status() == 201
    expect ida.client.post(path, "").status() == 401
    expect admin().post("/accounts/99/token", "").status() == 404
  })
}
