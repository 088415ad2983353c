// An admin adds accounts, and hands out their tokens.
import error
import json { Json }
import sql { Row }
import server/auth
import server/db { Page, Tx }
import server/http { Created }
import server/row
import server/verbs { Verbs }
import ./access { Admin, Login, FirstAdmin, Role }
import ./parameters { Only, Paging }

pub fn add_routes(edit router: http.Router<Login>) {
  router.read("GET /accounts", list_accounts)
  router.change("POST /accounts", add_account)
  router.change("DELETE /accounts/:id/token", revoke_token)
  router.change("DELETE /tokens", revoke_all_tokens)

  // A token is never stored, so a retry can't be sent the same one. It gets a new one.
  router.change("POST /accounts/:id/token", replace_token, key: :ignored)
}

type Name = Text where 1 <= it.char_count() <= 100

data NewAccount is Json { name: Name, role: Role }
data Added is Json, Row { id: Int }
data Account is Json, Row { id: Int, name: Text, role: Role, has_token: Bool }

fn list_accounts(admin: Admin, _: Only<Paging>, paging: Paging) -> Page<Account> {
  accounts: sql.Rows<Account> = """
    select id, name, role,
      (id = {access.first_admin_id} or (token_hash is not null and account.token_era = era)) as has_token
    from {access.accounts(admin)} cross join {access.token_era(admin)}
    """

  db.page<Account>(accounts, "id", paging.page())
}

fn add_account(admin: Admin, edit tx: Tx, new: NewAccount) -> Created<Added> {
  Created(row.required(tx.execute_one<Added>("""
    insert into {access.accounts(admin)} (name, role) values ({new.name}, {new.role})
    returning *
    """)))
}

// The account's last token stops working. `must_change` fails with 404 if no row matches.
fn replace_token(admin: Admin, edit tx: Tx, id: Int) -> http.Response {
  check_token_can_change(id)
  token = auth.new_token()
  tx.must_change("""
    update {access.accounts(admin)}
    set token_hash = {token.hash}, token_era = (select present.era from {access.token_era(admin)} present)
    where id = {id}
    """)
  http.json_with_token(201, "token", token)
}

// For someone who has left.
fn revoke_token(admin: Admin, edit tx: Tx, id: Int) {
  check_token_can_change(id)
  tx.must_change("update {access.accounts(admin)} set token_hash = null where id = {id}")
}

// This writes no account, so nobody can make it conflict or keep it waiting. A token that's being
// made meanwhile belongs to the era that ends.
fn revoke_all_tokens(admin: FirstAdmin, edit tx: Tx) {
  tx.must_change("update {access.token_era_to_end(admin)} set era = era + 1 where true")
}

fn check_token_can_change(id: Int) {
  if id == access.first_admin_id {
    fail error.conflict(
      "this account's token is changed by changing ADMIN_TOKEN",
      code: "token_is_setting",
    )
  }
}
