import keys
import server/scenarios
import ./scene {
  add_leader, add_parade, ask, asked, change_entry, drop_out, entered, entry, marshal, server_keys,
  with_server,
}

with scenarios, Keys, keys.KeyChecks = server_keys()

test "a leader asks and withdraws only for the groups that they lead now" {
  with_server(() => {
    (ann, bo, parade) = (add_leader("ann"), add_leader("bo"), add_parade())
    anns = entered(parade, entry("Funken", "dancers").put("leader_id", ann.id))
    bos = entered(parade, entry("Reiter", "riders").put("leader_id", bo.id))
    expect ask(bo.client, anns, "ahead_of", bos).status() == 403
    expect ask(ann.client, bos, "ahead_of", anns).status() == 403

    id = ask(ann.client, anns, "ahead_of", bos).int_at("id")
    expect bo.client.get("/requests/{id}").text_at("status") == "pending"
    expect bo.client.delete("/requests/{id}").status() == 403

    change_entry(anns, `{"leader_id":3}`)
    expect ann.client.delete("/requests/{id}").status() == 403
    expect bo.client.delete("/requests/{id}").status() == 204
    expect bo.client.get("/requests/{id}").status() == 404
  })
}

test "a request names another group of the same parade, and is made once" {
  with_server(() => {
    parade = add_parade()
    (one, two) = (entered(parade, entry("One", "float")), entered(parade, entry("Two", "float")))
    stranger = entered(add_parade(), entry("Stranger", "float"))
    for other in [one, stranger, 99] {
      expect ask(marshal(), one, "ahead_of", other).text_at("field") == "other_id"
    }

    expect ask(marshal(), one, "ahead_of", two).status() == 201
    expect ask(marshal(), one, "ahead_of", two).text_at("code") == "already_asked"
    expect ask(marshal(), two, "ahead_of", one).status() == 201
    expect marshal().get("/parades/1/requests?status=pending").int_at("items.size") == 2
    expect marshal().get("/parades/1/requests?status=accepted").int_at("items.size") == 0
    expect marshal().get("/parades/1/requests?group_id={two}").int_at("items.size") == 1
    expect marshal().get("/parades/2/requests").int_at("items.size") == 0
  })
}

test "a group only asks to march directly behind its own band" {
  with_server(() => {
    parade = add_parade()
    (own, other) = (entered(parade, entry("Own", "band")), entered(parade, entry("Other", "band")))
    dancers = entered(parade, entry("Funken", "dancers").put("band_id", own))
    expect ask(marshal(), dancers, "directly_behind", other).text_at("code") == "not_own_band"
    expect ask(marshal(), own, "directly_behind", other).text_at("code") == "not_own_band"
    expect ask(marshal(), dancers, "directly_behind", own).status() == 201

    // The request follows a change of band, needs one, and goes when that one drops out.
    change_entry(dancers, `{"band_id":2}`)
    expect marshal().patch("/groups/{dancers}", `{"band_id":null}`).status() == 409
    drop_out(other)
    expect marshal().get("/parades/1/requests").int_at("items.size") == 0
  })
}

data Listed { id: Int }
data ListedPage is Json { items: List<Listed>, next: Text? }

test "a list of ordinary requests comes in full pages, whatever the limit" {
  with_server(() => {
    parade = add_parade()
    floats = List.filled_by(31, at => entered(parade, entry("Float {at}", "float")))
    ids = floats[1..].map(float => asked(float, "ahead_of", floats[0]))
    for limit in 1..=31 {
      var pages = List<List<Int>>(), after = ""
      loop {
        reply = marshal().get("/parades/{parade}/requests?limit={limit}&after={after}")
        page = json.decode<ListedPage>(reply.body)
        pages.push(page.items.map(item => item.id))
        after = page.next else break
      }

      expect pages == ids.chunks(limit).map(chunk => copy chunk)
    }
  })
}

// This runs many times, and loses a different reply inside `simulate` each time.
test "a retry under the same key gets the request that was made, even if a reply is lost" {
  with_server(() => {
    parade = add_parade()
    (one, two) = (entered(parade, entry("One", "float")), entered(parade, entry("Two", "float")))
    client = marshal().with_header("idempotency-key", "k")
    _ = simulate(only: [:lost_reply], () => ask(client, one, "ahead_of", two))
    expect ask(client, one, "ahead_of", two).status() == 201
    expect marshal().get("/parades/1/requests").int_at("items.size") == 1
  })
}
