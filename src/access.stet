// Who is calling, and which rows they may reach. A statement can only take a table from one of
// these functions, so a handler can't forget the rule.

import keys
import sql
import server/auth
import server/http { Staff }
import server/tables

// ## Callers

// In order of rank, since the library knows a role by its number.
pub type Role = teacher | clerk | adviser

pub type Adviser = Staff<Text>

// The adviser whose token is the setting ADMIN_TOKEN.
const admin_id: Str = "1"

pub fn sign_in(request: http.SignInRequest, admin_token: keys.Key) -> auth.SignIn<Text> {
  proof = auth.verify_key("ADMIN_TOKEN", request.bearer(), admin_token) catch e {
    return auth.key_unavailable(e)
  }

  auth.by_proof_lookup(proof, _ => :found(copy admin_id, Int(Role.adviser)))
}

// ## Schools

pub type Editable<T> = sql.Writable<T, sql.Everyone>

pub type Schools {}
Schools is tables.Shared { name = "school" }

pub fn editable_schools(_: Adviser) -> Editable<Schools> { Schools.rows() }
