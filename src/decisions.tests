import keys
import tasks
import server/scenarios { kill, start }
import ./samples { funken, jecken, paenz, with_five_groups }
import ./scene {
  accept_under, add_deputy, add_leader, add_parade, ask, asked, chain_in, decide, entered, entry,
  issue_token, live_order, marshal, promise, server_keys, state_of, with_server, with_token,
}

with scenarios, Keys, keys.KeyChecks = server_keys()

fn count_with(status: Str) -> Int {
  marshal().get("/parades/1/requests?status={status}").int_at("items.size")
}

fn add_floats(count: Int) -> List<Int> {
  parade = add_parade()
  List.filled_by(count, at => entered(parade, entry("Float {at}", "float")))
}

test "only a marshal decides, and can't decline what's already promised" {
  with_server(() => {
    (ann, parade) = (add_leader("ann"), add_parade())
    anns = entered(parade, entry("Funken", "dancers").put("leader_id", ann.id))
    id = ask(ann.client, anns, "ahead_of", entered(parade, entry("Wagen", "float"))).int_at("id")
    expect ann.client.post("/requests/{id}/accept", "").status() == 403
    expect ann.client.post("/requests/{id}/decline", "").status() == 403

    expect decide(id, "decline").text_at("status") == "declined"
    expect decide(id, "accept").text_at("status") == "accepted"
    expect decide(id, "accept").text_at("status") == "accepted"
    expect decide(id, "decline").text_at("code") == "already_accepted"
    expect count_with("accepted") == 1 and decide(id + 1, "accept").status() == 404
  })
}

test "a contradiction is refused with its chain, until a link is withdrawn" {
  with_server(() => {
    parade = add_parade()
    band = entered(parade, entry("Kapelle", "band"))
    dancers = entered(parade, entry("Funken", "dancers").put("band_id", band))
    riders = entered(parade, entry("Reiter", "riders"))
    links = [asked(dancers, "directly_behind", band), asked(band, "ahead_of", riders)]
    for link in links { expect decide(link, "accept").status() == 200 }

    id = asked(riders, "ahead_of", dancers)
    refused = decide(id, "accept")
    expect refused.status() == 409 and refused.text_at("code") == "contradiction"
    expect refused.text_at("error")
      == "Reiter can't march ahead of Funken, because "
        + "Funken marches directly behind Kapelle, and Kapelle marches ahead of Reiter."
    expect refused.json_at("conflicts_with") == json.encode([
      Promise { request_id: links[0], group_id: dancers, kind: :directly_behind, other_id: band },
      Promise { request_id: links[1], group_id: band, kind: :ahead_of, other_id: riders },
    ])

    // Its leader can read why, even after a restart.
    kill()
    start([])
    stored = marshal().get("/requests/{id}")
    expect stored.text_at("status") == "refused"
    expect stored.text_at("refusal.reason") == refused.text_at("error")
    expect stored.json_at("refusal.conflicts_with") == refused.json_at("conflicts_with")

    expect marshal().delete("/requests/{links[1]}").status() == 204
    expect decide(id, "accept").status() == 200
    expect not marshal().get("/requests/{id}").contains("refusal")
  })
}

test "a refusal shows the shortest chain, and the next one once that's broken" {
  with_five_groups(() => {
    short = promise(funken, "ahead_of", paenz)
    long = [promise(funken, "ahead_of", jecken), promise(jecken, "ahead_of", paenz)]
    id = asked(paenz, "ahead_of", funken)
    expect chain_in(decide(id, "accept")) == [short]

    expect marshal().delete("/requests/{short}").status() == 204
    again = decide(id, "accept")
    expect chain_in(again) == long
    saved = marshal().get("/requests/{id}")
    expect saved.json_at("refusal.conflicts_with") == again.json_at("conflicts_with")

    expect marshal().delete("/requests/{long[1]}").status() == 204
    expect decide(id, "accept").status() == 200
    expect live_order() == "Pänz 0, Funken 15, Kapelle 32, Fanfaren 57, Jecken 78"
  })
}

test "a request that isn't accepted stands in nobody's way" {
  with_server(() => {
    floats = add_floats(2)
    (first, second) =
      (asked(floats[0], "ahead_of", floats[1]), asked(floats[1], "ahead_of", floats[0]))
    expect decide(second, "accept").status() == 200 and decide(first, "accept").status() == 409
  })
}

test "when a circle of requests is accepted all at once, exactly one is refused" {
  with_server(() => {
    floats = add_floats(4)
    ids = List.filled_by(4, at => asked(floats[at], "ahead_of", floats[(at + 1) % 4]))
    statuses = tasks.map_index(4, at => decide(ids[at], "accept").status())
    expect statuses.sorted() == [200, 200, 200, 409]
    expect count_with("accepted") == 3 and count_with("refused") == 1
  })
}

test "whatever fails, two opposite requests are never both accepted, and an answer stands" {
  set_time_limit(5m)
  with_server(() => {
    floats = add_floats(2)
    ids = [asked(floats[0], "ahead_of", floats[1]), asked(floats[1], "ahead_of", floats[0])]
    replies = simulate(() => tasks.map_index(2, at => decide(ids[at], "accept")))

    expect count_with("accepted") <= 1
    for at, reply in replies {
      status = state_of(ids[at]).1
      if reply.end is :status(200) { expect status == "accepted" }
      if reply.end is :status(409) { expect status == "refused" and count_with("accepted") == 1 }
    }
  })
}

test "an accept that races a withdrawal or a drop-out is judged wholly before it or after it" {
  set_time_limit(120s)
  is_drop_out = each(false, true)
  with_server(() => {
    floats = add_floats(3)
    ids = List.filled_by(3, at => asked(floats[at], "ahead_of", floats[(at + 1) % 3]))
    for id in ids[..2] { expect decide(id, "accept").status() == 200 }

    link = if is_drop_out { "/groups/{floats[1]}" } else { "/requests/{ids[0]}" }
    replies = simulate(only: [], () => tasks.map_index(3, at => match at {
      0 => decide(ids[2], "accept")
      1 => marshal().delete(link)
      else => marshal().get("/parades/1/order")
    }))

    expect replies[1].status() == 204 and replies[2].status() == 200
    status = state_of(ids[2]).1
    is_still_first = marshal().get("/parades/1/order").int_at("groups.0.group_id") == floats[0]
    expect replies[0].status() == if is_still_first { 409 } else { 200 }
    expect status == if is_still_first { "refused" } else { "accepted" }
    expect decide(ids[2], "accept").status() == 200
  })
}

test "a decline that races an accept never takes the promise back" {
  set_time_limit(120s)
  with_server(() => {
    floats = add_floats(2)
    id = asked(floats[1], "ahead_of", floats[0])
    replies = simulate(
      only: [],
      () => tasks.map_index(2, at => decide(id, if at == 0 { "accept" } else { "decline" })),
    )
    expect replies[0].status() == 200 and replies[1].status() is 200 | 409
    expect count_with("accepted") == 1
  })
}

// ## Retries

test "a late retry of a refused accept gets the same refusal, and doesn't undo a decline" {
  with_five_groups(() => {
    (obstacle, id) = (asked(funken, "ahead_of", paenz), asked(paenz, "ahead_of", funken))
    expect decide(obstacle, "accept").status() == 200
    first = accept_under("k", id)
    expect first.status() == 409 and first.text_at("code") == "contradiction"
    expect decide(id, "decline").status() == 200
    expect marshal().delete("/requests/{obstacle}").status() == 204
    kill()
    start([])

    retry = accept_under("k", id)
    expect retry.status() == 409 and retry.body == first.body
    expect state_of(id).1 == "declined" and live_order().starts_with("Funken 0")
    other = accept_under("k", asked(funken, "ahead_of", jecken))
    expect other.status() == 409 and other.text_at("code") == "key_reused"
    decline = marshal().with_header("idempotency-key", "k").post("/requests/{id}/decline", "")
    expect decline.text_at("code") == "key_reused"

    expect accept_under("new", id).status() == 200
    expect live_order() == "Pänz 0, Funken 15, Kapelle 32, Fanfaren 57, Jecken 78"
  })
}

test "an accept's 200 is repeated for a day, even if it changed nothing or the request has gone" {
  with_five_groups(() => {
    id = asked(paenz, "ahead_of", funken)
    first = accept_under("first", id)
    expect first.status() == 200 and accept_under("second", id).body == first.body
    expect marshal().delete("/requests/{id}").status() == 204

    scenarios.move_clock(23h)
    for key in ["first", "second"] {
      retry = accept_under(key, id)
      expect retry.status() == 200 and retry.body == first.body
    }

    expect count_with("accepted") == 0
    scenarios.move_clock(2h)
    expect accept_under("first", id).status() == 404
  })
}

test "a marshal's retry gets the first reply after they've renewed their token" {
  with_five_groups(() => {
    (deputy, id) = (add_deputy(), asked(paenz, "ahead_of", funken))
    first = deputy.client.with_header("idempotency-key", "k").post("/requests/{id}/accept", "")
    expect marshal().delete("/requests/{id}").status() == 204
    token = issue_token(deputy.client, deputy.id).text_at("token")
    renewed = with_token("deputy", token).with_header("idempotency-key", "k")
    expect renewed.post("/requests/{id}/accept", "").body == first.body
  })
}

test "two marshals can use the same key" {
  with_five_groups(() => {
    second = add_deputy("Second").client.with_header("idempotency-key", "k")
    expect accept_under("k", asked(paenz, "ahead_of", funken)).status() == 200
    id = asked(jecken, "ahead_of", funken)
    expect second.post("/requests/{id}/accept", "").status() == 200
    expect live_order() == "Jecken 0, Pänz 13, Funken 28, Kapelle 45, Fanfaren 70"
  })
}

test "whatever fails, a refusal that was saved is the one that a retry gets" {
  set_time_limit(5m)
  with_five_groups(() => {
    (obstacle, id) = (asked(funken, "ahead_of", paenz), asked(paenz, "ahead_of", funken))
    expect decide(obstacle, "accept").status() == 200
    twins = simulate(() => tasks.map_index(2, _ => accept_under("k", id)))
    was_judged = state_of(id).1 == "refused"
    expect decide(id, "decline").status() == 200
    expect marshal().delete("/requests/{obstacle}").status() == 204

    retry = accept_under("k", id)
    expect retry.status() == if was_judged { 409 } else { 200 }
    expect state_of(id).1 == if was_judged { "declined" } else { "accepted" }
    for twin in twins {
      if twin.end is :status(409) { expect twin.body == retry.body }
    }
  })
}
