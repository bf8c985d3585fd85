// Supervisors say what each trainee is approved to do, and where they are now.
import error
import json { Json }
import sql { Row }
import server/db { Page, Tx }
import server/http
import server/owned
import server/verbs { Verbs }
import ./access { Supervisor }
import ./lines { Line }
import ./no_body { NoBody }

pub fn add_routes(edit router: http.Router<Text>) {
  router.read("GET /trainees", list_trainees)
  router.change("PUT /trainees/:id/approvals/:operation_id", approve)
  router.change("DELETE /trainees/:id/approvals/:operation_id", withdraw_approval)
  router.change("PUT /trainees/:id/place", place)
  router.change("DELETE /trainees/:id/place", send_home)
}

pub data Trainee is Row {
  id: Int,
  name: Text,
  is_present: Bool,
  operation_id: Int?,  // where they work, if they're present and at a station
  approved_for: List<Int>,
}

pub Trainee is Json { writes_null = true }

pub fn all(supervisor: Supervisor) -> sql.Rows<Trainee> {
  """
    select id, name, place.trainee_id is not null as is_present, place.operation_id,
      array(
        select approval.operation_id from {access.approvals(supervisor)}
        where approval.trainee_id = account.id order by 1
      ) as approved_for
    from {access.accounts(supervisor)}
    left join {access.places(supervisor)} on place.trainee_id = account.id
    where role = 'trainee'
    """
}

// Returns the trainees who are free or on this line, starting with the oldest account.
pub fn load_present(edit tx: Tx, supervisor: Supervisor, line: Line) -> List<Trainee> {
  available = all(supervisor).where("""
    is_present and (
      operation_id is null
      or operation_id in (select id from {access.stages()} where line_id = {line.id}))
    """)
  tx.all<Trainee>("select * from {available} order by id")
}

fn list_trainees(supervisor: Supervisor, paging: owned.Wanted<100>) -> Page<Trainee> {
  db.page<Trainee>(all(supervisor), "id", paging.page())
}

fn approve(supervisor: Supervisor, edit tx: Tx, id: Int, operation_id: Int, _body: NoBody) {
  check_trainee(edit tx, supervisor, id)
  check_operation(edit tx, operation_id)
  tx.execute("""
    insert into {access.approvals(supervisor)} (trainee_id, operation_id)
    values ({id}, {operation_id}) on conflict do nothing
    """)
}

fn withdraw_approval(
  supervisor: Supervisor,
  edit tx: Tx,
  id: Int,
  operation_id: Int,
  _body: NoBody,
) {
  check_trainee(edit tx, supervisor, id)
  tx.must_change("""
    delete from {access.approvals(supervisor)}
    where trainee_id = {id} and operation_id = {operation_id}
    """)
}

// With no operation, the trainee is in the hall and free.
data Place is Json { operation_id: Int? }

// This needs no approval, since a trainee learns an operation by working at it.
fn place(supervisor: Supervisor, edit tx: Tx, id: Int, wanted: Place) {
  check_trainee(edit tx, supervisor, id)
  if wanted.operation_id is some(operation_id) { check_operation(edit tx, operation_id) }
  tx.execute("""
    insert into {access.places(supervisor)} (trainee_id, operation_id)
    values ({id}, {wanted.operation_id})
    on conflict (trainee_id) do update set operation_id = excluded.operation_id
    """)
}

fn send_home(supervisor: Supervisor, edit tx: Tx, id: Int, _body: NoBody) {
  check_trainee(edit tx, supervisor, id)
  tx.execute("delete from {access.places(supervisor)} where trainee_id = {id}")
}

fn check_trainee(edit tx: Tx, supervisor: Supervisor, id: Int) {
  accounts = access.accounts(supervisor)
  if tx.one<Int>("select id from {accounts} where id = {id} and role = 'trainee'") is none {
    fail error.not_found("there's no trainee {id}")
  }
}

fn check_operation(edit tx: Tx, id: Int) {
  stages = access.stages()
  if tx.one<Int>("select id from {stages} where id = {id} and seconds is not null") is none {
    fail error.not_found("there's no operation {id}")
  }
}
