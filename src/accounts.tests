import keys
import random
import tasks
import server/db { Schema }
import server/scenarios { Reply, TestClient, kill, start }
import server/test_db
import ./database
import ./main
import ./scene {
  Account, add_deputy, add_leader, issue_token, marshal, server_keys, with_server, with_token,
}

with scenarios, Keys, keys.KeyChecks = server_keys()

test "only a marshal manages accounts" {
  with_server(() => {
    ann = add_leader("ann")
    expect marshal().get("/accounts").json_at("items.1") == `{"id":2,"name":"ann","role":"leader"}`
    expect ann.client.get("/accounts").status() == 403
    expect ann.client.post("/accounts", `{"name":"me","role":"marshal"}`).status() == 403
    expect issue_token(ann.client, 1).status() == 403
  })
}

test "a new token ends the last one" {
  with_server(() => {
    expect marshal().post("/accounts", `{"name":"deputy","role":"marshal"}`).int_at("id") == 2
    deputy = with_token("deputy", issue_token(marshal(), 2).text_at("token"))
    expect deputy.get("/accounts").status() == 200
    expect issue_token(marshal(), 2).status() == 201
    expect deputy.get("/accounts").status() == 401
    expect issue_token(marshal(), 3).status() == 404
  })
}

// Returns a client that has the new token.
fn issued(issuer: TestClient, account_id: Int) -> TestClient {
  reply = issue_token(issuer, account_id)
  expect reply.status() == 201
  with_token("account {account_id}", reply.text_at("token"))
}

fn works(client: TestClient) -> Bool {
  status = client.get("/parades").status()
  expect status is 200 | 401
  status == 200
}

test "a marshal can't issue another marshal's token, and their lock-out ends those they issued" {
  with_server(() => {
    (second, third) = (add_deputy("Second"), add_deputy("Third"))
    (a, b) = (add_leader("A"), add_leader("B"))
    for id in [1, third.id] { expect issue_token(second.client, id).status() == 403 }
    expect works(third.client) and issue_token(second.client, 99).status() == 404

    a_by_second = issued(second.client, a.id)
    renewed = issued(second.client, second.id)
    expect not works(second.client) and works(a_by_second)

    kill()
    start([])
    successor = issued(marshal(), second.id)
    expect not works(renewed) and not works(a_by_second)
    expect works(b.client) and works(third.client) and works(successor)
  })
}

test "any marshal adds a marshal's account, but only MARSHAL_TOKEN issues its token" {
  with_server(() => {
    second = add_deputy("Second").client
    added = second.post("/accounts", `{"name":"Third","role":"marshal"}`)
    expect added.status() == 201 and issue_token(second, added.int_at("id")).status() == 403
    third = issued(marshal(), added.int_at("id"))
    for client in [second, third] { expect client.get("/accounts").status() == 200 }
  })
}

test "a lock-out spares what MARSHAL_TOKEN issued, and the first account's token is like any other" {
  with_server(() => {
    (second, third) = (add_deputy("Second"), add_deputy("Third"))
    (a, b) = (add_leader("A"), add_leader("B"))
    _ = issued(second.client, a.id)
    a_latest = issued(marshal(), a.id)
    _ = issued(marshal(), second.id)
    expect works(a_latest)

    first = issued(marshal(), 1)
    expect issue_token(first, third.id).status() == 403
    b_by_first = issued(first, b.id)
    _ = issued(marshal(), 1)
    expect not works(b_by_first)
    expect works(a_latest) and works(third.client) and works(marshal())
  })
}

test "tokens from before their issuers were recorded outlast every other account's lock-out" {
  steps = database.Migrations.steps
  upgrade = steps.find_where(
    step => step.statement().with_placeholders().contains("token_issuer_id")
  ) else panic("a migration adds that column")
  old_accounts: Sql = """
    insert into account (name, role, token_hash) values
      ('Second', 'marshal', sha256(repeat('2', 64)::bytea)),
      ('A', 'leader', sha256(repeat('a', 64)::bytea))
    """
  test_db.run(main.main, steps[..upgrade], inserts: [old_accounts], () => {
    (second, a) = (with_token("Second", "2".repeat(64)), with_token("A", "a".repeat(64)))
    expect issue_token(marshal(), 1).status() == 201 and works(second)
    expect issue_token(marshal(), 2).status() == 201 and not works(second)
    expect works(a)
  })
}

// The account gets a new token while the call's body is still on its way. Returns both replies.
fn lock_out_during(account: Account, method: Str, path: Str) -> (Reply, Reply) {
  tasks.all(
    () => account.client.with_slow_body(1s).call(method, path, `  {}`),
    () => {
      _ = tasks.sleep(100ms)
      issue_token(marshal(), account.id)
    },
  )
}

test "a marshal who's locked out can't take the account back by a call that began earlier" {
  with_server(() => {
    deputy = add_deputy()
    (late, lock_out) = lock_out_during(deputy, "POST", "/accounts/{deputy.id}/token")
    expect late.status() == 401
    expect with_token("successor", lock_out.text_at("token")).get("/accounts").status() == 200
  })
}

test "no route serves a call whose token has ended by the time it's all there" {
  with_server(() => {
    routes = scenarios.served_routes().filter(((_, pattern)) => pattern != "/healthz")
    expect not routes.is_empty()
    served = routes.filter(((method, pattern)) => {
      lock_out_during(add_deputy(), method, pattern.replace(":id", "1")).0.status() != 401
    })

    expect served == []
  })
}

test "a lock-out holds, however it races the account's own call for a token" {
  set_time_limit(120s)
  with_server(() => {
    deputy = add_deputy()
    (_, lock_out) = simulate(
      only: [],
      () => tasks.all(
        () => issue_token(deputy.client, deputy.id),
        () => issue_token(marshal(), deputy.id),
      ),
    )

    expect with_token("successor", lock_out.text_at("token")).get("/accounts").status() == 200
  })
}

test "a token that's issued during its issuer's lock-out is either refused or ended" {
  set_time_limit(120s)
  has_issued_before = each(false, true)
  with_server(() => {
    (deputy, ann) = (add_deputy(), add_leader("ann"))
    if has_issued_before { _ = issued(deputy.client, ann.id) }
    (late, lock_out) = simulate(
      only: [],
      () => tasks.all(
        () => issue_token(deputy.client, ann.id),
        () => issue_token(marshal(), deputy.id),
      ),
    )

    expect lock_out.status() == 201
    expect late.status() == 401 or not works(with_token("ann", late.text_at("token")))
  })
}

// ## Tokens that are issued with other tokens, at random

data Token {
  client: TestClient,
  account_id: Int,
  issuers: List<Int>,  // the accounts whose tokens led to this one, starting from MARSHAL_TOKEN
}

test "a lock-out ends every token that the marshal could have got hold of, and no other" {
  set_time_limit(120s)
  with_server(() => {
    marshals = [1, add_deputy("Second").id, add_deputy("Third").id]
    leaders = [add_leader("A").id, add_leader("B").id]
    var rng = random.new(11), live = List<Token>(), ended_by_lock_outs = 0
    for _ in 0..300 {
      account_id = 1 + rng.below(marshals.size + leaders.size)
      var next = live.filter(token => token.account_id != account_id)
      if rng.below(4) > 0 and rng.choice(live) is some(used) {
        is_theirs_to_issue = account_id == used.account_id or leaders.has(account_id)
        if not (marshals.has(used.account_id) and is_theirs_to_issue) {
          expect issue_token(used.client, account_id).status() == 403
          continue
        }

        issuers = used.issuers + [used.account_id]
        next.push(Token { client: issued(used.client, account_id), account_id, issuers })
      } else {
        ended_by_lock_outs += next.count(token => token.issuers.has(account_id))
        next.retain(token => not token.issuers.has(account_id))
        next.push(Token { client: issued(marshal(), account_id), account_id, issuers: [] })
      }

      for token in live + next { expect works(token.client) == next.has(token) }
      live = next
    }

    expect ended_by_lock_outs >= 10
  })
}
