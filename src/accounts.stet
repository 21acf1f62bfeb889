// The adviser adds and renames accounts, and hands out their tokens.
import json { Json }
import sql { Row }
import server/auth
import server/db { Page, Tx }
import server/http { Created, SignedIn }
import server/verbs { Verbs }
import ./access { Adviser, Role, Teacher }
import ./api { Added, Name, NameOnly, Only, Paging }

pub fn add_routes(edit router: http.Router<Text>) {
  router.change("POST /accounts", add_account)
  router.change("PUT /accounts/:id", rename_account)
  router.read("GET /accounts", list_accounts)
  router.read("GET /teachers", list_teachers)

  // A token is never stored, so a retry can't be sent the same one. It gets a new one.
  router.change("POST /accounts/:id/token", replace_token, key: :ignored)
  router.change("DELETE /accounts/:id/token", revoke_token)
}

data NewAccount is Json { name: Name, role: Role, school_id: Int? }
  where (role == :clerk) == (school_id is not none),
    "must have a school_id for a clerk, and only then"

fn add_account(adviser: Adviser, edit tx: Tx, new: NewAccount) -> Created<Added> {
  if new.school_id is some(id) { access.check_school(edit tx, id) }

  api.add(edit tx, """
    insert into {access.editable_accounts(adviser)} (name, role, school_id)
    values ({new.name}, {new.role}, {new.school_id}) returning id
    """)
}

fn rename_account(adviser: Adviser, edit tx: Tx, id: Int, new: NameOnly) {
  tx.must_change("update {access.editable_accounts(adviser)} set name = {new.name} where id = {id}")
}

data Account is Row { id: Int, name: Text, role: Role, school_id: Int? }
Account is Json { writes_null = true }

fn list_accounts(adviser: Adviser, _only: Only<Paging>, paging: Paging) -> Page<Account> {
  db.page<Account>(access.editable_accounts(adviser), "id", paging.page())
}

fn list_teachers(_: SignedIn<Text>, _only: Only<Paging>, paging: Paging) -> Page<Teacher> {
  db.page<Teacher>(access.teachers(), "id", paging.page())
}

// The account's last token stops working.
fn replace_token(adviser: Adviser, edit tx: Tx, id: Int) -> http.Response {
  token = auth.new_token()
  accounts = access.editable_accounts(adviser)
  tx.must_change("update {accounts} set token_hash = {token.hash} where id = {id}")
  http.json_with_token(201, "token", token)
}

// The account stays, since a teacher who has left still has their share of past results.
fn revoke_token(adviser: Adviser, edit tx: Tx, id: Int) {
  tx.must_change("update {access.editable_accounts(adviser)} set token_hash = null where id = {id}")
}
