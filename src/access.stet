// Who is calling, and which rows they may reach. A statement takes each table from one of these
// functions, so a handler can't forget a rule.

import keys
import sql
import server/auth
import server/http { Staff }
import server/row_ids
import server/tables

// ## Callers

// In order of rank, since the library knows a role by its number.
pub type Role = leader | marshal

pub type Marshal = Staff<Text>

const first_marshal_id: Str = "1"

// The first marshal's token is a setting.
pub fn sign_in(request: http.SignInRequest, marshal_token: keys.Key) -> auth.SignIn<Text> {
  proof = auth.verify_key("MARSHAL_TOKEN", request.bearer(), marshal_token) catch e {
    return auth.key_unavailable(e)
  }

  auth.by_proof_lookup(proof, _ => :found(copy first_marshal_id, Int(Role.marshal)))
}

// ## Tables

pub type Parades {}
Parades is tables.Shared { name = "parade" }

pub Parades is row_ids.Table {
  Key = Int
  fn column() -> row_ids.Column { Parades.whole().ids_in("id") }
}

pub fn editable_parades(_: Marshal) -> sql.Writable<Parades, sql.Everyone> { Parades.rows() }
