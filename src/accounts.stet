// An admin lists and adds accounts, and hands out their tokens.
import error
import json { Json }
import sql { Row }
import server/auth
import server/db { Page, Tx }
import server/http { Created }
import server/owned
import server/verbs { Verbs }
import ./access { Admin, Bearer, Role }
import ./names { Name }

pub fn add_routes(edit router: http.Router<Bearer>) {
  router.query("GET /accounts", list_accounts)
  router.change("POST /accounts", add_account)
  router.change("POST /accounts/:name/token", replace_token)
  router.change("DELETE /accounts/:name/token", revoke_token)
}

data Listed is Json, Row { name: Name, role: Role, has_token: Bool }

fn list_accounts(admin: Admin, edit tx: Tx, paging: owned.Wanted<100>) -> Page<Listed> {
  // The first admin's token is a setting, which the server can't start without.
  listed: sql.Rows<Listed> = """
    select name, role, (token_hash is not null or name = {access.admin_name}) as has_token
    from {access.accounts(admin)}
    """
  tx.page<Listed>(listed, "name", paging.page())
}

data Account is Json, Row { name: Name, role: Role }

fn add_account(admin: Admin, edit tx: Tx, new: Account) -> Created<Account> {
  Created(
    tx.execute_one<Account>("""
      insert into {access.accounts(admin)} (name, role) values ({new.name}, {new.role})
      on conflict (name) do nothing returning name, role
      """)
      else fail names.taken()
  )
}

// The account's last token stops working.
fn replace_token(admin: Admin, edit tx: Tx, name: Name) -> http.Response {
  check_token_is_stored(name)
  token = auth.new_token()
  tx.must_change(
    "update {access.accounts(admin)} set token_hash = {token.hash} where name = {name}"
  )
  http.json_with_token(201, "token", token)
}

fn revoke_token(admin: Admin, edit tx: Tx, name: Name) {
  check_token_is_stored(name)
  tx.must_change("update {access.accounts(admin)} set token_hash = null where name = {name}")
}

fn check_token_is_stored(name: Name) {
  if name == access.admin_name {
    fail error.conflict("Change ADMIN_TOKEN, and restart the server.", code: "token_is_setting")
  }
}
