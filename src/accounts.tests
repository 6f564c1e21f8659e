import keys
import tasks
import server/scenarios { Reply }
import ./scene {
  Account, add_deputy, add_leader, issue_token, marshal, server_keys, with_server, with_token,
}

with scenarios, Keys, keys.KeyChecks = server_keys()

test "only a marshal manages accounts" {
  with_server(() => {
    ann = add_leader("ann")
    expect marshal().get("/accounts").json_at("items.1") == `{"id":2,"name":"ann","role":"leader"}`
    expect ann.client.get("/accounts").status() == 403
    expect ann.client.post("/accounts", `{"name":"me","role":"marshal"}`).status() == 403
    expect ann.client.post("/accounts/1/token", "").status() == 403
  })
}

test "a new token ends the last one" {
  with_server(() => {
    expect marshal().post("/accounts", `{"name":"deputy","role":"marshal"}`).int_at("id") == 2
    deputy = with_token("deputy", marshal().post("/accounts/2/token", "").text_at("token"))
    expect deputy.get("/accounts").status() == 200
    expect marshal().post("/accounts/2/token", "").status() == 201
    expect deputy.get("/accounts").status() == 401
    expect marshal().post("/accounts/3/token", "").status() == 404
  })
}

test "a token that a marshal issued outlasts their lock-out, until its own account gets a new one" {
  with_server(() => {
    deputy = add_deputy()
    spare = with_token("spare", deputy.client.post("/accounts/1/token", "").text_at("token"))
    expect issue_token(deputy.id).status() == 201
    expect deputy.client.get("/accounts").status() == 401
    expect spare.get("/accounts").status() == 200

    expect issue_token(1).status() == 201
    expect spare.get("/accounts").status() == 401
  })
}

// The account gets a new token while the call's body is still on its way. Returns both replies.
fn lock_out_during(account: Account, method: Str, path: Str) -> (Reply, Reply) {
  tasks.all(
    () => account.client.with_slow_body(1s).call(method, path, `  {}`),
    () => {
      _ = tasks.sleep(100ms)
      issue_token(account.id)
    },
  )
}

test "a marshal who's locked out can't take the account back by a call that began earlier" {
  with_server(() => {
    deputy = add_deputy()
    (late, lock_out) = lock_out_during(deputy, "POST", "/accounts/{deputy.id}/token")
    expect late.status() == 401
    expect with_token("successor", lock_out.text_at("token")).get("/accounts").status() == 200
  })
}

test "no route serves a call whose token has ended by the time it's all there" {
  with_server(() => {
    routes = scenarios.served_routes().filter(((_, pattern)) => pattern != "/healthz")
    expect not routes.is_empty()
    served = routes.filter(((method, pattern)) => {
      lock_out_during(add_deputy(), method, pattern.replace(":id", "1")).0.status() != 401
    })

    expect served == []
  })
}

test "a lock-out holds, however it races the account's own call for a token" {
  set_time_limit(120s)
  with_server(() => {
    deputy = add_deputy()
    (_, lock_out) = simulate(
      only: [],
      () => tasks.all(
        () => deputy.client.post("/accounts/{deputy.id}/token", ""),
        () => issue_token(deputy.id),
      ),
    )

    expect with_token("successor", lock_out.text_at("token")).get("/accounts").status() == 200
  })
}
