// A marshal adds the accounts of leaders and of other marshals, and hands out their tokens.
import error
import json { Json }
import sql { Row }
import server/auth
import server/db { Page, Tx }
import server/http { Created }
import server/row
import server/row_ids { Id }
import server/verbs { Verbs }
import ./access { Accounts, Login, Marshal, Role }
import ./values { Name, Paging }

pub fn add_routes(edit router: http.Router<Login>) {
  router.read("GET /accounts", list_accounts)
  router.change("POST /accounts", add_account)

  // A token is never stored, so a retry can't be sent the same one. It gets a new one.
  router.change("POST /accounts/:id/token", replace_token, key: :ignored)
}

data NewAccount is Json { name: Name, role: Role }
data Account is Json, Row { id: Id<Accounts>, name: Text, role: Role }

fn list_accounts(marshal: Marshal, paging: Paging) -> Page<Account> {
  db.page<Account>(access.editable_accounts(marshal), "id", paging.page())
}

fn add_account(marshal: Marshal, edit tx: Tx, new: NewAccount) -> Created<Account> {
  Created(row.required(tx.execute_one<Account>("""
    insert into {access.editable_accounts(marshal)} (name, role) values ({new.name}, {new.role})
    returning id, name, role
    """)))
}

// The account's last token stops working.
fn replace_token(marshal: Marshal, edit tx: Tx, id: Id<Accounts>) -> http.Response {
  account = error.found(tx.find<Account>(access.editable_accounts(marshal), id))
  issuable = access.issuable_accounts(marshal)

  // A leader's token can issue no other, so there's no chain to follow.
  is_lock_out = marshal.account_id is none and account.role is :marshal
  if is_lock_out {
    tx.execute(
      "update {issuable} set token_hash = null, token_issuer_id = null where token_issuer_id = {id}"
    )
  }

  token = auth.new_token()
  replaced = tx.execute_one<Int>("""
    update {issuable} set token_hash = {token.hash}, token_issuer_id = {marshal.account_id}
    where id = {id} returning id
    """)
  if replaced is none {
    fail error.forbidden("Only MARSHAL_TOKEN issues another marshal's token.")
  }

  http.json_with_token(201, "token", token)
}
