// Sends every kind of write that the server has, for tests of what has to hold for all of them.
import server/scenarios { Reply, served_routes }
import ./collared
import ./hall { admin }

pub data Write { route: Text, path: Text, body: Text = "" }

fn write(route: Str, path: Str, body: Str = "") -> Write { Write { route, path, body } }

// In a new hall, the admin can make these in this order. A route that's added has to be listed.
pub fn all() -> List<Write> {
  (scan, piece) = (`{"operation_id":4,"tickets":["1-1"]}`, `{"part_id":2,"pieces":[2]}`)
  writes: List<Write> = [
    write("POST /lines", "/lines", collared.line()),
    write("PATCH /operations/:id", "/operations/4", `{"seconds":50}`),
    write("PATCH /operations/:id", "/operations/4", `{"seconds":70}`),
    write("POST /lines/:line_id/bundles", "/lines/1/bundles", `{"size":3}`),
    write("POST /lines/:line_id/bundles", "/lines/1/bundles", `{"size":1}`),
    write("DELETE /bundles/:id", "/bundles/2"),
    write("POST /scans", "/scans", scan),
    write("POST /scans/:id/withdrawal", "/scans/1/withdrawal"),
    write("POST /scans", "/scans", scan),
    write("POST /bundles/:id/rework", "/bundles/1/rework", `{"operation_id":4,"pieces":[1]}`),
    write("POST /bundles/:id/missing", "/bundles/1/missing", piece),
    write("POST /bundles/:id/recuts", "/bundles/1/recuts", piece),
    write("POST /bundles/:id/arrivals", "/bundles/1/arrivals", piece),
    write("POST /bundles/:id/missing", "/bundles/1/missing", piece),
    write("POST /accounts", "/accounts", `{"name":"ann","role":"trainee"}`),
    write("POST /accounts/:id/token", "/accounts/2/token"),
    write("PUT /trainees/:id/approvals/:operation_id", "/trainees/2/approvals/4"),
    write("PUT /trainees/:id/place", "/trainees/2/place", `{"operation_id":null}`),
    write("POST /lines/:id/moves", "/lines/1/moves", `{"moves":[{"trainee_id":2,"to_id":4}]}`),
    write("DELETE /trainees/:id/place", "/trainees/2/place"),
    write("DELETE /trainees/:id/approvals/:operation_id", "/trainees/2/approvals/4"),
    write("PUT /trainees/:id/approvals/:operation_id", "/trainees/2/approvals/4"),
    write("PUT /trainees/:id/place", "/trainees/2/place", `{"operation_id":null}`),
    write("DELETE /accounts/:id", "/accounts/2"),
  ]

  for (method, path) in served_routes() {
    expect method == "GET" or writes.any(listed => listed.route == "{method} {path}")
  }

  writes
}

pub fn Write.send(self, key: Str) -> Reply {
  admin().with_header("idempotency-key", key).call(@route.cut(' ').0, @path, @body)
}
