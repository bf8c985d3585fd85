// What has to hold for every write: its body is understood, and its repeat changes nothing.
import keys
import server/scenarios { BodyType, Reply, anonymous, served_routes, wait }
import server/test_db
import ./collared
import ./hall { add_person, admin, outcome, with_line, with_server }
import ./plain
import ./views { history, pile }

with scenarios
with Keys, keys.KeyChecks = hall.test_keys()

data Write { route: Text, path: Text, body: Text = "" }

fn write_to(route: Str, path: Str, body: Str = "") -> Write { Write { route, path, body } }

// In a new hall, the admin can make these in this order. A route that's added has to be listed.
fn all_writes() -> List<Write> {
  (scan, piece) = (`{"operation_id":4,"tickets":["1-1"]}`, `{"part_id":2,"pieces":[2]}`)
  writes: List<Write> = [
    write_to("POST /lines", "/lines", collared.line()),
    write_to("PATCH /operations/:id", "/operations/4", `{"seconds":50}`),
    write_to("PATCH /operations/:id", "/operations/4", `{"seconds":70}`),
    write_to("POST /lines/:line_id/bundles", "/lines/1/bundles", `{"size":3}`),
    write_to("POST /lines/:line_id/bundles", "/lines/1/bundles", `{"size":1}`),
    write_to("DELETE /bundles/:id", "/bundles/2"),
    write_to("POST /scans", "/scans", scan),
    write_to("POST /scans/:id/withdrawal", "/scans/1/withdrawal"),
    write_to("POST /scans", "/scans", scan),
    write_to("POST /bundles/:id/rework", "/bundles/1/rework", `{"operation_id":4,"pieces":[1]}`),
    write_to("POST /bundles/:id/missing", "/bundles/1/missing", piece),
    write_to("POST /bundles/:id/recuts", "/bundles/1/recuts", piece),
    write_to("POST /bundles/:id/arrivals", "/bundles/1/arrivals", piece),
    write_to("POST /bundles/:id/missing", "/bundles/1/missing", piece),
    write_to("POST /accounts", "/accounts", `{"name":"ann","role":"trainee"}`),
    write_to("POST /accounts/:id/token", "/accounts/2/token"),
    write_to("PUT /trainees/:id/approvals/:operation_id", "/trainees/2/approvals/4"),
    write_to("PUT /trainees/:id/place", "/trainees/2/place", `{"operation_id":null}`),
    write_to("POST /lines/:id/moves", "/lines/1/moves", `{"moves":[{"trainee_id":2,"to_id":4}]}`),
    write_to("DELETE /trainees/:id/place", "/trainees/2/place"),
    write_to("DELETE /trainees/:id/approvals/:operation_id", "/trainees/2/approvals/4"),
    write_to("PUT /trainees/:id/approvals/:operation_id", "/trainees/2/approvals/4"),
    write_to("PUT /trainees/:id/place", "/trainees/2/place", `{"operation_id":null}`),
    write_to("DELETE /accounts/:id", "/accounts/2"),
  ]

  for (method, path) in served_routes() {
    expect method == "GET" or writes.any(listed => listed.route == "{method} {path}")
  }

  writes
}

fn Write.send(self, key: Str) -> Reply {
  admin().with_header("idempotency-key", key).call(@route.cut(' ').0, @path, @body)
}

test "no write is made if its body says more than the route understands" {
  with_server(() => {
    for write in all_writes() {
      fields = if write.body.is_empty() { "}" } else { ",{write.body[1..]}" }
      before = test_db.read_rows()
      for odd in [`{"only":[1]` + fields, "junk", "[1]"] {
        status = Write { ..write, body: odd }.send(hall.new_key()).status()
        expect (write.route, status) == (write.route, 400) and test_db.read_rows() == before
      }

      expect write.send(hall.new_key()).status() < 300 and test_db.read_rows() != before
    }
  })
}

test "no write changes anything when it's repeated with its key, whatever has happened since" {
  with_server(() => {
    every_write = all_writes()
    var made = List<(Write, Text, Reply)>()
    for write in every_write {
      key = hall.new_key()
      made.push((write, key, write.send(key)))
      before = test_db.read_rows()
      for (earlier, its_key, first) in made {
        repeat = earlier.send(its_key)
        expect first.status() < 300 and test_db.read_rows() == before

        // A token isn't kept, and nor are the tickets of a bundle that has been deleted.
        shows_deleted = first.contains(`"2-1"`) and admin().get("/bundles/2").status() == 404
        if earlier.route == "POST /accounts/:id/token" or shows_deleted {
          expect outcome(repeat) == "409 already_done"
        } else {
          expect (repeat.status(), repeat.body) == (first.status(), first.body)
        }
      }

      wait(24h / every_write.size)  // The first is nearly a day old when it's last repeated.
    }
  })
}

// ## Writes that take no body

test "a withdrawal, a deletion or an approval that's sent a body is refused" {
  with_line(plain.line(), bundles: [10, 10], () => {
    ann = add_person("ann")
    withdrawal = "/scans/{ann.scan(1, plain.hem).int_at("id")}/withdrawal"
    expect ann.client.post(withdrawal, `{"pieces": [1]}`).status() == 400
    expect ann.client.post(withdrawal, "junk", :text).status() == 400
    expect pile(plain.hem, "output") == 10 and history().int_at("items.size") == 1
    expect ann.client.post(withdrawal, `{}`).status() == 201

    expect admin().call("DELETE", "/bundles/2", `{"pieces": [1]}`).status() == 400
    expect admin().get("/bundles/2").status() == 200

    (approval, unapproved) = ("/trainees/{ann.id}/approvals/{plain.hem.id}", `{"approved": false}`)
    expect admin().put(approval, unapproved).status() == 400
    expect admin().get("/trainees").json_at("items.0.approved_for") == "[]"
    expect ann.client.put(approval, unapproved).status() == 403
    expect anonymous().put(approval, unapproved).status() == 401
  })
}

test "a stray body is refused ahead of the route's own refusals" {
  with_line(plain.line(), bundles: [10], () => {
    ann = add_person("ann")
    scan = ann.scan(1, plain.hem).int_at("id")
    for (client, method, path, status) in [
      (add_person("bo").client, "POST", "/scans/{scan}/withdrawal", 403),
      (admin(), "POST", "/scans/99/withdrawal", 404),
      (admin(), "DELETE", "/bundles/1", 409),
      (admin(), "DELETE", "/accounts/1", 409),
      (admin(), "POST", "/accounts/1/token", 409),
      (admin(), "PUT", "/trainees/99/approvals/{plain.hem.id}", 404),
      (admin(), "DELETE", "/trainees/{ann.id}/approvals/{plain.hem.id}", 404),
      (admin(), "DELETE", "/trainees/99/place", 404),
    ] {
      for stray in [`{"pieces": [1]}`, "junk", "[]", "null", `{}{}`] {
        expect client.call(method, path, stray).status() == 400
      }

      // None of these counts as a body, whatever type it's said to have.
      for empty in ["", `{}`, " \{ }\n"] {
        for body_type in [BodyType.json, :form, :text] {
          expect client.call(method, path, empty, body_type).status() == status
        }
      }
    }
  })
}

test "a stray body is refused ahead of a reused key, unless it's too large to read" {
  with_line(plain.line(), bundles: [10], () => {
    ann = add_person("ann")
    keyed = ann.with_key("W")
    expect keyed.withdraw(ann.scan(1, plain.hem).int_at("id")).status() == 201

    path = "/scans/{ann.scan(1, plain.hem).int_at("id")}/withdrawal"
    expect outcome(keyed.client.post(path, "")) == "409 key_reused"
    expect keyed.client.post(path, "junk").status() == 400
    expect ann.client.post(path, "x".repeat(65_536)).status() == 400
    expect ann.client.post(path, "x".repeat(65_537)).status() == 413
    expect pile(plain.hem, "output") == 10
  })
}

test "a write ignores its query string" {
  with_line(plain.line(), bundles: [10, 10], () => {
    expect admin().delete("/bundles/2?pieces=1").status() == 204
    expect admin().get("/bundles/2").status() == 404
  })
}
