import keys
import tasks
import server/scenarios
import ./samples { fanfaren, funken, jecken, kapelle, paenz, with_five_groups }
import ./scene {
  add_leader, add_parade, asked, change_entry, decide, drop_out, enter, entered, entry, give_band,
  live_order, marshal, promise, server_keys, state_of, try_change_entry, whole_parade, with_server,
}

with scenarios, Keys, keys.KeyChecks = server_keys()

test "a marshal enters, changes and removes a group, and a leader can only look" {
  with_server(() => {
    (ann, parade) = (add_leader("ann"), add_parade())
    expect enter(parade, entry("Funken", "dancers", 12, 1823).put("leader_id", ann.id)).status()
      == 201
    expect ann.client.post("/parades/1/groups", entry("Mine", "band").finish()).status() == 403
    expect ann.client.patch("/groups/1", `{"since_year":1}`).status() == 403
    expect ann.client.delete("/groups/1").status() == 403

    expect marshal().patch("/groups/1", `{"length_m":15}`).status() == 200
    expect ann.client.get("/groups/1").body
      == `{"id":1,"parade_id":1,"name":"Funken","kind":"dancers","length_m":15,"since_year":1823,"leader_id":2}`

    expect marshal().delete("/groups/1").status() == 204
    expect ann.client.get("/parades/1/groups").int_at("items.size") == 0
    expect marshal().delete("/groups/1").status() == 404
  })
}

test "a group is entered once in a parade, however its name is typed" {
  with_server(() => {
    (parade, next_year) = (add_parade(), add_parade())
    names = ["Kölsche Jecke", "KÖLSCHE JECKE "]
    expect tasks.map_index(2, at => enter(parade, entry(names[at], "float")).status()).sorted()
      == [201, 409]
    expect enter(next_year, entry(names[0], "float")).status() == 201

    other = entered(parade, entry("Other", "float"))
    expect marshal().patch("/groups/{other}", `{"name":"kölsche jecke"}`).text_at("code")
      == "name_taken"
    change_entry(other, `{"name":"Renamed"}`)
    expect enter(parade, entry("renamed", "float")).status() == 409
    expect enter(parade, entry("Other", "float")).status() == 201
  })
}

test "an entry has to make sense" {
  with_server(() => {
    parade = add_parade()
    expect enter(parade, entry("Funken", "clowns")).status() == 400
    expect enter(parade, entry("Funken", "dancers", length_m: 0)).status() == 400
    expect enter(parade + 1, entry("Funken", "dancers")).status() == 404
    expect enter(parade, entry("Funken", "dancers").put("leader_id", 99)).text_at("field")
      == "leader_id"
  })
}

test "an entry can reach its limits, and a change that's past one saves nothing" {
  with_five_groups(() => {
    name = "ö".repeat(100)
    change_entry(funken, entry(name, "dancers", 1_000, 1).finish())
    before = whole_parade()
    too_long = json.object().put("name", "ö".repeat(101)).finish()
    for patch in [too_long, `{"length_m":1001}`, `{"since_year":0}`, `{"since_year":10000}`] {
      expect try_change_entry(funken, patch).status() == 400 and whole_parade() == before
    }

    expect live_order() == "{name} 0, Kapelle 1005, Fanfaren 1030, Jecken 1051, Pänz 1064"
  })
}

test "a group's own band is another band in its parade" {
  with_server(() => {
    (parade, next_year) = (add_parade(), add_parade())
    band = entered(parade, entry("Band", "band"))
    dancers = entered(parade, entry("Funken", "dancers").put("band_id", band))
    expect enter(parade, entry("Float", "float").put("band_id", dancers)).status() == 400
    expect enter(next_year, entry("Float", "float").put("band_id", band)).status() == 400
    expect marshal().patch("/groups/{band}", "\{\"band_id\":{band}\}").status() == 400
    expect marshal().patch("/groups/{band}", `{"kind":"float"}`).status() == 409

    drop_out(band)
    expect not marshal().get("/groups/{dancers}").contains("band_id")
  })
}

// ## A band that's promised

fn expect_promised_to(follower: Str, band_id: Int) {
  before = whole_parade()
  reply = marshal().delete("/groups/{band_id}")
  expect reply.status() == 409 and reply.text_at("code") == "band_promised"
  expect reply.text_at("error")
    == "{follower} is promised the place directly behind this band. "
      + "Change its band or withdraw its request first."
  expect whole_parade() == before
}

test "a band can't drop out until the group that's promised the place behind it has another" {
  with_five_groups(() => {
    accepted = promise(paenz, "directly_behind", kapelle)
    pending = asked(jecken, "directly_behind", kapelle)
    expect_promised_to("Pänz", kapelle)

    give_band(paenz, fanfaren)
    drop_out(kapelle)
    expect state_of(accepted) == (fanfaren, "accepted")
    expect marshal().get("/requests/{pending}").status() == 404
    expect live_order() == "Funken 0, Fanfaren 17, Pänz 38, Jecken 53"
  })
}

test "once that promise is withdrawn, a band takes its other promises along" {
  with_five_groups(() => {
    give_band(kapelle, fanfaren)
    promise(kapelle, "directly_behind", fanfaren)
    promise(jecken, "ahead_of", kapelle)
    accepted = promise(paenz, "directly_behind", kapelle)
    expect_promised_to("Pänz", kapelle)
    expect_promised_to("Kapelle", fanfaren)

    expect marshal().delete("/requests/{accepted}").status() == 204
    drop_out(kapelle)
    expect marshal().get("/parades/1/requests").int_at("items.size") == 0
    expect live_order() == "Funken 0, Fanfaren 17, Jecken 38, Pänz 51"
  })
}

test "a refused drop-out doesn't use up its key, and one that's done is repeated" {
  with_five_groups(() => {
    promise(paenz, "directly_behind", kapelle)
    keyed = marshal().with_header("idempotency-key", "k")
    expect keyed.delete("/groups/{kapelle}").text_at("code") == "band_promised"
    drop_out(paenz)
    for _ in 0..2 { expect keyed.delete("/groups/{kapelle}").status() == 204 }
  })
}

test "of an accept and its band's drop-out at once, exactly one goes through" {
  set_time_limit(120s)
  with_five_groups(() => {
    id = asked(paenz, "directly_behind", kapelle)
    (decision, drop_out) = simulate(
      only: [],
      () => tasks.all(() => decide(id, "accept"), () => marshal().delete("/groups/{kapelle}")),
    )

    statuses = (decision.status(), drop_out.status(), marshal().get("/requests/{id}").status())
    expect statuses is (200, 409, 200) | (404, 204, 404)
  })
}
