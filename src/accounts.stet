// The admin adds accounts, and hands out their tokens.
import error
import json { Json }
import sql { Row }
import server/auth
import server/db { Page, Tx }
import server/http { Created }
import server/owned
import server/row
import server/row_ids { Id }
import server/verbs { Verbs }
import ./access { Accounts, Admin, Role }
import ./text

pub fn add_routes(edit router: http.Router<Text>) {
  router.read("GET /accounts", list_accounts)
  router.change("POST /accounts", add_account)

  // A token is never stored, so a retry can't be sent the same one. It gets a new one.
  router.change("POST /accounts/:id/token", replace_token, key: :ignored)
  router.change("DELETE /accounts/:id/token", revoke_token, key: :ignored)
}

type Name = Text where text.is_line(it, 100), "must be one line of 1 to 100 characters"

data NewAccount is Json { name: Name, role: Role }
data Account is Json, Row { id: Id<Accounts>, name: Text, role: Role }

fn list_accounts(admin: Admin, paging: owned.Wanted<100>) -> Page<Account> {
  db.page<Account>(access.accounts(admin), "id", paging.page())
}

fn add_account(admin: Admin, edit tx: Tx, new: NewAccount) -> Created<Account> {
  Created(row.required(tx.execute_one<Account>("""
    insert into {access.accounts(admin)} (name, role) values ({new.name}, {new.role})
    returning *
    """)))
}

// The account's last token stops working.
fn replace_token(admin: Admin, edit tx: Tx, id: Int) -> http.Response {
  refuse_first_admin(id)
  token = auth.new_token()
  tx.must_change("update {access.accounts(admin)} set token_hash = {token.hash} where id = {id}")
  http.json_with_token(201, "token", token)
}

fn revoke_token(admin: Admin, edit tx: Tx, id: Int) {
  refuse_first_admin(id)
  tx.must_change("update {access.accounts(admin)} set token_hash = null where id = {id}")
}

// Its token isn't stored, so it would go on working.
fn refuse_first_admin(id: Int) {
  if id == access.admin_id {
    fail error.conflict(
      "that account's token is ADMIN_TOKEN, so change that setting and restart",
      code: "token_is_a_setting",
    )
  }
}
