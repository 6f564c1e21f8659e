// Who is calling, and which rows they may reach. A statement takes each table from one of these
// functions, so a handler can't forget a rule.

import error
import json { Json }
import keys
import sql { Row }
import server/auth
import server/db { Tx }
import server/http { MaybeStaff, Staff }
import server/row_ids { Id }
import server/tables
import server/verbs

// ## Callers

// In order of rank, since the library knows a role by its number.
pub type Role = leader | marshal
pub Role is Json
pub Role is Row

// The token that a call came with. MARSHAL_TOKEN is a setting, so no lock-out can end it. Every
// other token was issued for an account, and is stored there as its hash.
pub type Login = marshal_token | issued(IssuedToken)
pub type IssuedToken { pub readonly account_id: Int, hash: [u8; 32] }

// A migration adds this account. MARSHAL_TOKEN signs in as it, and it can have an issued token too.
const first_marshal_id = 1

fn Login.account_id(self) -> Int {
  match self {
    :marshal_token => first_marshal_id
    :issued(token) => token.account_id
  }
}

data TokenOwner is Row { id: Int, role: Role }

pub fn sign_in(request: http.SignInRequest, marshal_token: keys.Key) -> auth.SignIn<Login> {
  proof = auth.verify_key("MARSHAL_TOKEN", request.bearer(), marshal_token) catch e {
    return auth.key_unavailable(e)
  }

  if proof is not none {
    return auth.by_proof_lookup_with_id(
      proof,
      _ => :found(Login.marshal_token, Int(Role.marshal)),
      account_of,
    )
  }

  auth.by_hash_with_id(request.bearer(), find_login, account_of)
}

fn find_login(take hash: [u8; 32]) -> auth.LookupResult<Login> {
  owner = Accounts.whole().find_by_token<TokenOwner>("token_hash", hash) else return :unknown
  :found(:issued(IssuedToken { account_id: owner.id, hash }), Int(owner.role))
}

fn account_of(login: Login) -> Text { "{login.account_id()}" }

// Seconds can pass between the sign-in and the handler, so its transaction looks at the token
// again.
fn Login.confirm(self, edit tx: Tx) {
  :issued(token) = self else return
  if tx.one<Int>("select id from {Accounts.rows()} where token_hash = {token.hash}") is none {
    fail error.new(401, "sign in to do this")
  }
}

// A leader or a marshal.
pub check Member { account_id: Int, is_marshal: Bool }

pub Member is verbs.Caller<Login> {
  checks = ["current token"]

  fn admit(take by: MaybeStaff<Login>, _given: (), edit tx: Tx) -> Member {
    by.caller.id.confirm(edit tx)
    Member { account_id: by.caller.id.account_id(), is_marshal: by.staff is not none }
  }
}

pub check Marshal { pub readonly login: Login }

pub Marshal is verbs.Caller<Login> {
  checks = ["current token"]

  fn admit(take by: Staff<Login>, _given: (), edit tx: Tx) -> Marshal {
    by.id.confirm(edit tx)
    Marshal { login: by.id }
  }
}

// ## Tables
// It's one society, so its members may read everything but the accounts.

pub type Accounts {}
Accounts is tables.Shared { name = "account" }

pub Accounts is row_ids.Table {
  Key = Int
  fn column() -> row_ids.Column { Accounts.whole().ids_in("id") }
}

pub fn editable_accounts(_: Marshal) -> sql.Writable<Accounts, sql.Everyone> { Accounts.rows() }

// The accounts whose tokens the caller may issue. Only MARSHAL_TOKEN may issue another marshal's.
pub fn issuable_accounts(marshal: Marshal) -> sql.Writable<Accounts, sql.Everyone> {
  match marshal.login {
    :marshal_token => Accounts.rows()
    :issued(token) => Accounts.rows().where("role = 'leader' or id = {token.account_id}")
  }
}

pub type Parades {}
Parades is tables.Shared { name = "parade" }

pub Parades is row_ids.Table {
  Key = Int
  fn column() -> row_ids.Column { Parades.whole().ids_in("id") }
}

pub fn parades() -> sql.Rows<Parades> { Parades.rows().read_only() }
pub fn editable_parades(_: Marshal) -> sql.Writable<Parades, sql.Everyone> { Parades.rows() }

pub type Groups {}

Groups is tables.Shared {
  name = "parade_group"
  fixed = ["parade_id"]
}

pub Groups is row_ids.Table {
  Key = Int
  fn column() -> row_ids.Column { Groups.whole().ids_in("id") }
}

pub fn groups() -> sql.Rows<Groups> { Groups.rows().read_only() }
pub fn editable_groups(_: Marshal) -> sql.Writable<Groups, sql.Everyone> { Groups.rows() }

pub type Requests {}

Requests is tables.Shared {
  name = "request"
  fixed = ["parade_id", "group_id", "kind"]  // The database says when other_id may change.
}

pub Requests is row_ids.Table {
  Key = Int
  fn column() -> row_ids.Column { Requests.whole().ids_in("id") }
}

pub fn requests() -> sql.Rows<Requests> { Requests.rows().read_only() }

// The requests that the caller may make or withdraw. A marshal can act for any group, and a leader
// only for those that they lead now. Nothing can be decided through these rows.
pub fn own_requests(user: Member) -> sql.Writable<Requests, sql.Everyone> {
  undecided = Requests.rows().restrict_to("true", after_write: "status = 'pending'")
  if user.is_marshal { return undecided }

  undecided.restrict_to(
    "group_id in (select led.id from {groups()} led where led.leader_id = {user.account_id})"
  )
}

pub fn decidable_requests(_: Marshal) -> sql.Writable<Requests, sql.Everyone> { Requests.rows() }

// The requests that go along when a group changes its band.
pub fn movable_requests(_: Marshal) -> sql.Writable<Requests, sql.Everyone> {
  Requests.rows().where("kind = 'directly_behind'")
}

pub type Editions {}
Editions is tables.Shared { name = "edition" }

pub fn editions_of(parade_id: Id<Parades>) -> sql.Rows<Editions> {
  Editions.rows().where("parade_id = {parade_id}").read_only()
}

pub fn publishable_editions(_: Marshal) -> sql.Writable<Editions, sql.Everyone> { Editions.rows() }
