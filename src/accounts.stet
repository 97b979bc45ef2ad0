// Administrators add and close accounts, and hand out their tokens.
import error
import json { Json }
import sql { Row }
import server/auth
import server/db { Page, Tx }
import server/http
import server/row
import server/verbs { Verbs }
import ./access { Admin, Leader, Role }
import ./fields { Name, Paging }
import ./ids { AccountId }
import ./revisions

pub fn add_routes(edit router: http.Router<access.Bearer>) {
  router.change("POST /accounts", add_account)
  router.read("GET /accounts", list_accounts)
  router.query("GET /accounts/:id", show_account)
  router.change("DELETE /accounts/:id", close_account)

  // A token is never stored, so a retry can't be sent the same one. It gets a new one.
  router.change("POST /accounts/:id/token", replace_token, key: :ignored)
}

data NewAccount is Json { name: Name, role: Role }

// The token is shown only in this reply.
fn add_account(admin: Admin, edit tx: Tx, new: NewAccount) -> http.Response {
  token = auth.new_token()
  id = row.required(tx.execute_one<AccountId>("""
    insert into {access.accounts_to_edit(admin)} (name, role, token_hash)
    values ({new.name}, {new.role}, {token.hash}) returning id
    """))

  http.json(201, json.object().put("id", id).finish()).with_token("token", token)
}

data Account is Json, Row { id: AccountId, name: Text, role: Role }

fn list_accounts(leader: Leader, paging: Paging) -> Page<Account> {
  db.page<Account>(access.accounts(leader), "id", paging.page())
}

data AnyAccount is Json, Row { id: AccountId, name: Text, role: Role, is_closed: Bool }

fn show_account(admin: Admin, edit tx: Tx, id: AccountId) -> AnyAccount {
  error.found(tx.find<AnyAccount>(access.all_accounts(admin), id))
}

// access/closed_accounts.stet says what the account keeps.
fn close_account(admin: Admin, edit tx: Tx, id: AccountId) {
  tx.must_change("""
    update {access.accounts_to_edit(admin)} set is_closed = true, closed_at = now(), token_hash = null
    where id = {id}
    """)
  revisions.release_adult(edit tx, admin, id)
}

// The account's last token stops working.
fn replace_token(admin: Admin, edit tx: Tx, id: AccountId) -> http.Response {
  token = auth.new_token()
  tx.must_change(
    "update {access.accounts_to_edit(admin)} set token_hash = {token.hash} where id = {id}"
  )
  http.json_with_token(201, "token", token)
}
