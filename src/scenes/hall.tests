// A *scene* is a test that runs the real server beside its own database, on a simulated network and
// clock. These helpers start one and act in it, and those in views.tests read what it then shows.
import codec
import json
import keys { FakeKeys }
import sql
import server/scenarios { Reply, TestClient, as_user }
import server/test_db
import ../database
import ../flow
import ../main

const admin_token: Str = "the admin's token for tests"

// The test database accepts any client, so its password is empty.
pub fn test_keys() -> FakeKeys {
  FakeKeys.with_keys([("DATABASE_URL", "".bytes), ("ADMIN_TOKEN", admin_token.bytes)])
}

// ## Starting a scene

pub fn with_server(scene: fn()) { test_db.run(main.main, database.Migrations.steps, scene) }

// Some of the steps in src/database.stet, by name. A step doesn't tell its name to a test.
pub table Migration         | position: Size {
  bundle_keeps_its_garments | 7
  admin_has_no_stored_token | 15
  add_account_is_closed     | 18
  event_may_be_withdrawal   | 20
}

// Runs a scene on rows that an earlier build saved. The server makes that migration and the later
// ones as it starts.
pub fn with_rows(rows: [Sql], saved_before: Migration, scene: fn()) {
  test_db.run(main.main, database.Migrations.steps[..saved_before.position], inserts: rows, scene)
}

// Runs a scene in a hall that has this line, bundles of these sizes, and no account but the
// admin's.
pub fn with_line(described: Str, bundles: [Int], scene: fn()) {
  with_server(() => {
    _ = add_line(described)
    for size in bundles { _ = cut_bundle(size) }
    scene()
  })
}

// Returns a reply's status, and its code too if it has one, as in "409 too_late".
pub fn outcome(reply: Reply) -> Text {
  if reply.status() < 400 or not reply.body.contains(`"code":`) { return "{reply.status()}" }
  "{reply.status()} {reply.text_at("code")}"
}

// ## People

pub fn with_token(name: Str, token: Str) -> TestClient {
  as_user(name).with_header("authorization", "Bearer {token}")
}

pub fn admin() -> TestClient { with_token("admin", admin_token) }

pub data Person { id: Int, client: TestClient }

pub fn new_key() -> Text { codec.hex(Random.bytes(16)) }

// An empty key leaves the header out.
pub fn Person.with_key(self, key: Str) -> Person {
  Person { id: @id, client: @client.with_header("idempotency-key", key) }
}

pub fn add_person(name: Str, role: Str = "trainee") -> Person {
  account = json.object().text("name", name).text("role", role).finish()
  id = admin().post("/accounts", account).int_at("id")
  token = admin().post("/accounts/{id}/token", "").text_at("token")
  Person { id, client: with_token(name, token) }
}

pub fn close(person: Person) -> Int { admin().delete("/accounts/{person.id}").status() }

// ## Lines and bundles

// A scan there shows the tickets of `parts`.
pub data Operation { id: Int, parts: List<Int> = [] }

// Returns the body of a request that sets up a line.
pub fn describe_line(name: Str, parts: [Text], operations: [flow.Operation]) -> Text {
  json.object().text("name", name).put("parts", parts).put("operations", operations).finish()
}

pub fn add_line(described: Str) -> Reply {
  reply = admin().post("/lines", described)
  expect reply.status() == 201
  reply
}

pub fn cut_bundle(size: Int, line_id: Int = 1) -> Int {
  admin().post("/lines/{line_id}/bundles", json.object().put("size", size).finish()).int_at("id")
}

// ## Scans and reports

pub data ScanBody is json.Json {
  operation_id: Int,
  tickets: List<Text>,
  pieces: List<Int>?,
  repair: Bool,
}

// Unless it's given a key, each scan has a new one.
pub fn Person.post_scan(self, sent: Str, key: Str? = none) -> Reply {
  @with_key(key else new_key()).client.post("/scans", sent)
}

pub fn Person.scan(
  self,
  bundle: Int,
  at: Operation,
  pieces: List<Int>? = none,
  repair: Bool = false,
  key: Str? = none,
) -> Reply {
  tickets = at.parts.map(part => "{bundle}-{part}")
  @post_scan(json.encode(ScanBody { operation_id: at.id, tickets, pieces, repair }), key)
}

pub fn Person.withdraw(self, scan_id: Int) -> Reply {
  @client.post("/scans/{scan_id}/withdrawal", "")
}

pub fn Person.send_back(self, bundle: Int, at: Operation, pieces: List<Int>) -> Reply {
  rework = json.object().put("operation_id", at.id).put("pieces", pieces).finish()
  @client.post("/bundles/{bundle}/rework", rework)
}

// `kind` is missing, recuts or arrivals.
pub fn Person.report(self, kind: Str, bundle: Int, part_id: Int, pieces: List<Int>) -> Reply {
  sent = json.object().put("part_id", part_id).put("pieces", pieces).finish()
  @client.post("/bundles/{bundle}/{kind}", sent)
}

// ## Places and moves

pub fn approve(trainee: Person, operation: Operation) -> Int {
  admin().put("/trainees/{trainee.id}/approvals/{operation.id}", "").status()
}

pub fn place(trainee: Person, at: Operation?) -> Int {
  wanted = json.object().put("operation_id", at?.id).finish()
  admin().put("/trainees/{trainee.id}/place", wanted).status()
}

pub fn add_trainee(name: Str, at: Operation?, approved_for: [Operation] = []) -> Person {
  trainee = add_person(name)
  expect place(trainee, at) == 204
  for operation in approved_for { expect approve(trainee, operation) == 204 }
  trainee
}

pub data Move { trainee_id: Int, from_id: Int?, to_id: Int }
pub Move is json.Json { writes_null = true }

pub fn Person.move(self, from: Operation?, to: Operation) -> Move {
  Move { trainee_id: @id, from_id: from?.id, to_id: to.id }
}

pub fn make_moves(moves: [Move], line_id: Int = 1, client: TestClient? = none) -> Text {
  sent = json.object().put("moves", moves).finish()
  outcome((client else admin()).post("/lines/{line_id}/moves", sent))
}
