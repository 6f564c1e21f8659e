// A marshal adds the accounts of leaders and of other marshals, and hands out their tokens.
import error
import json { Json }
import sql { Row }
import server/auth
import server/db { Page, Tx }
import server/http { Created }
import server/row
import server/row_ids { Id }
import server/verbs { Verbs }
import ./access { Accounts, Login, Marshal, Role }
import ./values { Name, Paging }

pub fn add_routes(edit router: http.Router<Login>) {
  router.read("GET /accounts", list_accounts)
  router.change("POST /accounts", add_account)

  // A token is never stored, so a retry can't be sent the same one. It gets a new one.
  router.change("POST /accounts/:id/token", issue_token_or_lock_out, key: :ignored)
}

data NewAccount is Json { name: Name, role: Role }
data Account is Json, Row { id: Id<Accounts>, name: Text, role: Role }

fn list_accounts(marshal: Marshal, paging: Paging) -> Page<Account> {
  db.page<Account>(access.editable_accounts(marshal), "id", paging.page())
}

fn add_account(marshal: Marshal, edit tx: Tx, new: NewAccount) -> Created<Account> {
  Created(row.required(tx.execute_one<Account>("""
    insert into {access.editable_accounts(marshal)} (name, role) values ({new.name}, {new.role})
    returning id, name, role
    """)))
}

// Gives the account a new token, which ends its last one. Only MARSHAL_TOKEN may do that for
// another marshal, and other callers get 403. Whenever it does, it also locks that marshal out.
fn issue_token_or_lock_out(marshal: Marshal, edit tx: Tx, id: Id<Accounts>) -> http.Response {
  account = find_issuable(marshal, edit tx, id)
  if marshal.login is :marshal_token and account.role is :marshal {
    end_issued_tokens(marshal, edit tx, id)
  }

  // No lock-out ends what MARSHAL_TOKEN issues, not even the first account's.
  issuer_id: Int? = match marshal.login {
    :marshal_token => none
    :issued(used) => used.account_id
  }

  token = auth.new_token()
  tx.must_change("""
    update {access.issuable_accounts(marshal)}
    set token_hash = {token.hash}, token_issuer_id = {issuer_id} where id = {id}
    """)
  http.json_with_token(201, "token", token)
}

// Fails with 404 if there's no such account, and with 403 if its token isn't the caller's to issue.
fn find_issuable(marshal: Marshal, edit tx: Tx, id: Id<Accounts>) -> Account {
  if tx.find<Account>(access.issuable_accounts(marshal), id) is some(account) { return account }
  _ = error.found(tx.find<Account>(access.editable_accounts(marshal), id))
  fail error.forbidden("Only MARSHAL_TOKEN issues another marshal's token.")
}

// A leader's token can issue no other, so there's no chain to follow.
fn end_issued_tokens(marshal: Marshal, edit tx: Tx, issuer_id: Id<Accounts>) {
  tx.execute("""
    update {access.issuable_accounts(marshal)}
    set token_hash = null, token_issuer_id = null where token_issuer_id = {issuer_id}
    """)
}
