// Who is calling, and which rows they may reach. A statement takes each table from one of these
// functions. Everyone in the hall may read about its work, and a function that allows a write asks
// for the kind of caller who may make it.

import error
import json { Json }
import keys
import sql { Row }
import server/auth
import server/db { Tx }
import server/http { SignedIn, Staff }
import server/row_ids
import server/tables
import server/verbs

// ## Callers

// In order of rank, since the library knows a role by its number.
pub type Role = trainee | inspector | supervisor
pub Role is Json
pub Role is Row

pub check Worker { pub readonly id: Int, pub readonly role: Int }  // anyone with an open account
pub check Inspector { pub readonly caller: Worker }                // or a supervisor
pub check Supervisor { staff: Staff<Text> }

pub Worker is verbs.Caller<Text> {
  checks = ["open account"]

  fn admit(take by: SignedIn<Text>, asked: Asked, edit tx: Tx) -> Worker {
    admit_if_open(edit tx, by, asked)
  }

  fn rank(self) -> Int { @role }
}

pub Inspector is verbs.Caller<Text> {
  checks = ["open account"]
  role = Int(Role.inspector)

  fn admit(take by: SignedIn<Text>, asked: Asked, edit tx: Tx) -> Inspector {
    Inspector { caller: admit_if_open(edit tx, by, asked) }
  }

  fn rank(self) -> Int { @caller.role }
}

pub Supervisor is verbs.Caller<Text> {
  checks = ["open account"]

  fn admit(take by: Staff<Text>, asked: Asked, edit tx: Tx) -> Supervisor {
    _ = admit_if_open(edit tx, http.caller_of_staff(by), asked)
    Supervisor { staff: by }
  }

  fn rank(self) -> Int { @staff.role }
}

// What `admit` is told. The library wants it in a record.
pub data Asked { request: http.Request }

// An account can be closed after its request has signed in, so a write looks again in its own
// transaction. The admin's is never closed.
fn admit_if_open(edit tx: Tx, caller: SignedIn<Text>, asked: Asked) -> Worker {
  id = caller.id.to_int() else panic("sign_in gives a number")
  needs_check = id != admin_id and asked.request.may_write()
  if needs_check and tx.one<Int>("select id from {Accounts.readable(caller.owner())}") is none {
    fail error.new(401, "that account is closed")
  }

  Worker { id, role: caller.role }
}

// The first migration adds this account, which is a supervisor.
pub const admin_id = 1

data TokenOwner is Row { id: Int, role: Role }

// The admin's token is a setting. Every other is stored, as its hash.
pub fn sign_in(request: http.SignInRequest, admin_token: keys.Key) -> auth.SignIn<Text> {
  proof = auth.verify_key("ADMIN_TOKEN", request.bearer(), admin_token) catch e {
    return auth.key_unavailable(e)
  }

  if proof is not none {
    return auth.by_proof_lookup(proof, _ => :found("{admin_id}", Int(Role.supervisor)))
  }

  auth.by_hash(request.bearer(), hash => {
    owner = Accounts.whole().find_by_token<TokenOwner>("token_hash", hash) else return :unknown
    :found("{owner.id}", Int(owner.role))
  })
}

fn Worker.is_at_least_inspector(self) -> Bool { @role >= Int(Role.inspector) }

pub fn may_undo_finished(worker: Worker) -> Bool { worker.is_at_least_inspector() }

pub fn may_withdraw(worker: Worker, scanner_id: Int) -> Bool {
  worker.id == scanner_id or worker.is_at_least_inspector()
}

// ## Tables

// A closed account is left out of signing in, and of every statement that doesn't ask for it.
pub type Accounts {}

Accounts is tables.OfMember {
  name = "account"
  member_column = "id"
  shown_if = "not is_closed"
}

pub fn accounts(supervisor: Supervisor) -> sql.Writable<Accounts, sql.Everyone> {
  Accounts.whole().for_staff(supervisor.staff)
}

pub fn accounts_even_if_closed(supervisor: Supervisor) -> sql.Writable<Accounts, sql.Everyone> {
  Accounts.whole(hidden: :included).for_staff(supervisor.staff)
}

pub type Lines {}
Lines is tables.Shared { name = "line" }

pub Lines is row_ids.Table {
  Key = Int
  fn column() -> row_ids.Column { Lines.whole().ids_in("id") }
}

pub fn lines() -> sql.Rows<Lines> { Lines.rows().read_only() }
pub fn lines_to_add(_: Supervisor) -> sql.Writable<Lines, sql.Everyone> { Lines.rows() }

pub type Stages {}

Stages is tables.Shared {
  name = "stage"
  fixed = ["line_id", "position", "next_position"]
}

pub Stages is row_ids.Table {
  Key = Int
  fn column() -> row_ids.Column { Stages.whole().ids_in("id") }
}

pub fn stages() -> sql.Rows<Stages> { Stages.rows().read_only() }
pub fn stages_to_change(_: Supervisor) -> sql.Writable<Stages, sql.Everyone> { Stages.rows() }

pub type Bundles {}

Bundles is tables.Shared {
  name = "bundle"
  fixed = ["line_id", "size"]
}

pub Bundles is row_ids.Table {
  Key = Int
  fn column() -> row_ids.Column { Bundles.whole().ids_in("id") }
}

pub fn bundles() -> sql.Rows<Bundles> { Bundles.rows().read_only() }
pub fn bundles_to_lock(_: Worker) -> sql.Writable<Bundles, sql.Everyone> { Bundles.rows() }
pub fn bundles_to_change(_: Supervisor) -> sql.Writable<Bundles, sql.Everyone> { Bundles.rows() }

// No update can move a garment's pieces to another bundle.
pub type Garments {}

Garments is tables.Shared {
  name = "garment"
  fixed = ["bundle_id", "line_id", "number"]
}

pub fn garments() -> sql.Rows<Garments> { Garments.rows().read_only() }
pub fn garments_to_mark(_: Worker) -> sql.Writable<Garments, sql.Everyone> { Garments.rows() }
pub fn garments_to_add(_: Supervisor) -> sql.Writable<Garments, sql.Everyone> { Garments.rows() }

pub type Events {}
Events is tables.Shared { name = "event" }

pub Events is row_ids.Table {
  Key = Int
  fn column() -> row_ids.Column { Events.whole().ids_in("id") }
}

pub fn events() -> sql.Rows<Events> { Events.rows().read_only() }
pub fn events_to_add(_: Worker) -> sql.Writable<Events, sql.Everyone> { Events.rows() }

pub type Approvals {}
Approvals is tables.Shared { name = "approval" }

pub fn approvals(_: Supervisor) -> sql.Writable<Approvals, sql.Everyone> { Approvals.rows() }

// A trainee has a row here while they're in the hall.
pub type Places {}
Places is tables.Shared { name = "place" }

pub fn places(_: Supervisor) -> sql.Writable<Places, sql.Everyone> { Places.rows() }
