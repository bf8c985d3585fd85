// Supervisors add and list accounts, hand out their tokens, and close them.
import error
import json { Json }
import sql { Row }
import server/auth
import server/db { Page, Tx }
import server/http { Created }
import server/owned
import server/row
import server/verbs { Verbs }
import ./access { Role, Supervisor }
import ./flow { Name }
import ./no_body { NoBody }

pub fn add_routes(edit router: http.Router<Text>) {
  router.change("POST /accounts", add_account)
  router.read("GET /accounts", list_accounts)
  router.change("DELETE /accounts/:id", close_account)

  // A token is never stored, so a retry can't be sent the same one. It gets 409 `already_done`.
  router.change("POST /accounts/:id/token", replace_token)
}

data NewAccount is Json { name: Name, role: Role }
data Added is Json, Row { id: Int }

fn add_account(supervisor: Supervisor, edit tx: Tx, new: NewAccount) -> Created<Added> {
  Created(row.required(tx.execute_one<Added>("""
    insert into {access.accounts(supervisor)} (name, role) values ({new.name}, {new.role})
    returning *
    """)))
}

data Account is Json, Row { id: Int, name: Text, role: Role, is_closed: Bool }

fn list_accounts(supervisor: Supervisor, paging: owned.Wanted<100>) -> Page<Account> {
  db.page<Account>(access.accounts_even_if_closed(supervisor), "id", paging.page())
}

// The row stays, since events refer to it.
fn close_account(supervisor: Supervisor, edit tx: Tx, id: Int, _body: NoBody) {
  if id == access.admin_id {
    fail error.conflict("the admin's account can't be closed", code: "admin_account")
  }

  tx.must_change("""
    update {access.accounts_even_if_closed(supervisor)} set is_closed = true, token_hash = null
    where id = {id}
    """)
  tx.execute("delete from {access.places(supervisor)} where trainee_id = {id}")
}

// The account's last token stops working.
fn replace_token(supervisor: Supervisor, edit tx: Tx, id: Int, _body: NoBody) -> http.Response {
  if id == access.admin_id {
    fail error.conflict("to replace the admin's token, change ADMIN_TOKEN", code: "admin_token")
  }

  accounts = access.accounts_even_if_closed(supervisor)
  if error.found(tx.one<Bool>("select is_closed from {accounts} where id = {id}")) {
    fail error.conflict("that account is closed", code: "account_closed")
  }

  token = auth.new_token()
  tx.must_change(
    "update {access.accounts(supervisor)} set token_hash = {token.hash} where id = {id}"
  )
  http.json_with_token(201, "token", token)
}
