// Calls every route, as every kind of caller and with generated requests.
import keys
import server/access_test { Customer }
import server/request_search
import server/scenarios
import ./collared
import ./hall {
  Operation, add_line, add_person, add_trainee, approve, close, cut_bundle, make_moves, place,
  with_server,
}

with scenarios
with Keys, keys.KeyChecks = hall.test_keys()

// The hall shares everything, so a customer here is just a line and some people who have used it.
fn set_up_line(name: Str) -> Customer {
  line = add_line(collared.line(name))
  sleeve = line.int_at("parts.0.id")
  hem = Operation { id: line.int_at("operations.0.id"), parts: [sleeve] }
  (sue, ida, ann) = (
    add_person("{name}-sue", "supervisor"),
    add_person("{name}-ida", "inspector"),
    add_person("{name}-ann"),
  )

  bundle = cut_bundle(3, line.int_at("id"))
  _ = cut_bundle(1, line.int_at("id"))
  _ = approve(ann, hem)
  _ = place(ann, hem)
  _ = ann.withdraw(ann.scan(bundle, hem).int_at("id"))
  _ = ann.scan(bundle, hem)
  _ = ida.send_back(bundle, hem, [1])
  for kind in ["missing", "recuts", "arrivals", "missing"] {
    _ = ida.report(kind, bundle, sleeve, [2])
  }

  // Bo is freed again, so that the same move can be made once more.
  bo = add_trainee("{name}-bo", none, [hem])
  _ = make_moves([bo.move(none, hem)], line.int_at("id"), sue.client)
  _ = place(bo, none)

  gone = add_person("{name}-gone", "supervisor")
  _ = close(gone)

  Customer {
    people: [sue.client, ida.client, ann.client],
    refused: [
      (gone.client, "/* except /healthz"),
      (
        ann.client,
        "POST PUT PATCH DELETE /* except /scans /scans/:id/withdrawal /bundles/:id/missing",
      ),
      (
        ida.client,
        "POST PUT PATCH DELETE /* except /scans /scans/:id/withdrawal /bundles/:id/missing /bundles/:id/rework /bundles/:id/recuts /bundles/:id/arrivals",
      ),
    ],
  }
}

test "trainees and inspectors make only their own kinds of change, and a closed account does nothing" {
  set_time_limit(5m)
  access_test.run(with_server, set_up_line, [:shared("/*")])
}

test "no request gets a 500" (seed: request_search.Seed) {
  set_time_limit(5m)
  request_search.run(with_server, seed, set_up_line)
}
