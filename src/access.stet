// Who is calling, and which rows they may reach. A statement takes each table from one of these
// functions, so a handler can't forget a rule.

import json { Json }
import keys
import sql { Row }
import server/auth
import server/http { MaybeStaff, SignedIn, Staff }
import server/row_ids
import server/tables

// ## Callers

// In order of rank, since the library knows a role by its number.
pub type Role = leader | marshal
pub Role is Json
pub Role is Row

pub type Member = SignedIn<Text>             // a leader or a marshal
pub type LeaderOrMarshal = MaybeStaff<Text>  // the same, and it says which
pub type Marshal = Staff<Text>

// A migration adds this account.
const first_marshal_id: Str = "1"

data TokenOwner is Row { id: Int, role: Role }

// The first marshal's token is a setting. Every other is stored, as its hash.
pub fn sign_in(request: http.SignInRequest, marshal_token: keys.Key) -> auth.SignIn<Text> {
  proof = auth.verify_key("MARSHAL_TOKEN", request.bearer(), marshal_token) catch e {
    return auth.key_unavailable(e)
  }

  if proof is not none {
    return auth.by_proof_lookup(proof, _ => :found(copy first_marshal_id, Int(Role.marshal)))
  }

  auth.by_hash(request.bearer(), hash => {
    owner = Accounts.whole().find_by_token<TokenOwner>("token_hash", hash) else return :unknown
    :found("{owner.id}", Int(owner.role))
  })
}

// ## Tables
// It's one society, so its members may read everything but the accounts.

pub type Accounts {}
Accounts is tables.Shared { name = "account" }

pub Accounts is row_ids.Table {
  Key = Int
  fn column() -> row_ids.Column { Accounts.whole().ids_in("id") }
}

pub fn editable_accounts(_: Marshal) -> sql.Writable<Accounts, sql.Everyone> { Accounts.rows() }

pub type Parades {}
Parades is tables.Shared { name = "parade" }

pub Parades is row_ids.Table {
  Key = Int
  fn column() -> row_ids.Column { Parades.whole().ids_in("id") }
}

pub fn parades() -> sql.Rows<Parades> { Parades.rows().read_only() }
pub fn editable_parades(_: Marshal) -> sql.Writable<Parades, sql.Everyone> { Parades.rows() }

pub type Groups {}

Groups is tables.Shared {
  name = "parade_group"
  fixed = ["parade_id"]
}

pub Groups is row_ids.Table {
  Key = Int
  fn column() -> row_ids.Column { Groups.whole().ids_in("id") }
}

pub fn groups() -> sql.Rows<Groups> { Groups.rows().read_only() }
pub fn editable_groups(_: Marshal) -> sql.Writable<Groups, sql.Everyone> { Groups.rows() }

pub type Requests {}

Requests is tables.Shared {
  name = "request"
  fixed = ["parade_id", "group_id", "kind", "other_id"]
}

pub Requests is row_ids.Table {
  Key = Int
  fn column() -> row_ids.Column { Requests.whole().ids_in("id") }
}

pub fn requests() -> sql.Rows<Requests> { Requests.rows().read_only() }

// The requests that the caller may make or withdraw. A marshal can act for any group, and a leader
// only for those that they lead now. Nothing can be decided through these rows.
pub fn own_requests(user: LeaderOrMarshal) -> sql.Writable<Requests, sql.Everyone> {
  undecided = Requests.rows().restrict_to("true", after_write: "status = 'pending'")
  if user.staff is not none { return undecided }

  account_id = user.caller.id.to_int() else panic("sign_in gives an account's id")
  undecided.restrict_to(
    "group_id in (select led.id from {groups()} led where led.leader_id = {account_id})"
  )
}

pub fn decidable_requests(_: Marshal) -> sql.Writable<Requests, sql.Everyone> { Requests.rows() }
