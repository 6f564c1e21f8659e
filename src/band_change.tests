import json
import keys
import tasks
import server/scenarios { Reply }
import ./samples { fanfaren, funken, jecken, kapelle, paenz, with_five_groups }
import ./scene {
  accept_under, add_leader, add_parade, ask, asked, assembly, chain_in, change_entry, decide,
  drop_out, entered, entry, give_band, live_order, marshal, promise, publish_order, server_keys,
  state_of, try_change_entry, whole_parade,
}

with scenarios, Keys, keys.KeyChecks = server_keys()

// Pänz have asked to march directly behind Kapelle.
const the_request = 1

fn with_two_bands(scene: fn()) {
  with_five_groups(() => {
    expect asked(paenz, "directly_behind", kapelle) == the_request
    scene()
  })
}

fn band(band_id: Int?) -> json.Writer { json.object().put("band_id", band_id) }

fn try_band(group_id: Int, band_id: Int?) -> Reply {
  try_change_entry(group_id, band(band_id).finish())
}

fn accept(request_id: Int) { expect decide(request_id, "accept").status() == 200 }

// ## What goes along

test "an accepted request stays accepted behind the new band" {
  with_two_bands(() => {
    accept(the_request)
    expect live_order() == "Funken 0, Kapelle 17, Pänz 42, Fanfaren 57, Jecken 78"
    give_band(paenz, fanfaren)
    expect state_of(the_request) == (fanfaren, "accepted")
    expect marshal().get("/parades/1/requests").json_at("items")
      == "[{marshal().get("/requests/{the_request}").body}]"
    expect live_order() == "Funken 0, Kapelle 17, Fanfaren 42, Pänz 63, Jecken 78"
  })
}

test "a pending request stays pending, and a group that has none doesn't gain one" {
  with_two_bands(() => {
    give_band(paenz, fanfaren)
    expect state_of(the_request) == (fanfaren, "pending")
    expect live_order() == "Funken 0, Kapelle 17, Fanfaren 42, Jecken 63, Pänz 76"
    again = ask(marshal(), paenz, "directly_behind", fanfaren)
    expect again.status() == 409 and again.text_at("code") == "already_asked"
    former = ask(marshal(), paenz, "directly_behind", kapelle)
    expect former.status() == 400 and former.text_at("code") == "not_own_band"

    give_band(jecken, fanfaren)
    expect marshal().get("/parades/1/requests?group_id={jecken}").int_at("items.size") == 0
  })
}

test "a refused request is pending again behind another band, but not behind the same one" {
  with_two_bands(() => {
    ahead = promise(paenz, "ahead_of", kapelle)
    expect decide(the_request, "accept").status() == 409
    refused = marshal().get("/requests/{the_request}")
    expect refused.text_at("status") == "refused" and refused.contains("refusal")
    give_band(paenz, kapelle)
    expect marshal().get("/requests/{the_request}").body == refused.body

    give_band(paenz, fanfaren)
    expect state_of(the_request) == (fanfaren, "pending")
    expect not marshal().get("/requests/{the_request}").contains("refusal")
    expect state_of(ahead) == (kapelle, "accepted")
    accept(the_request)
    expect live_order() == "Funken 0, Fanfaren 17, Pänz 38, Kapelle 53, Jecken 78"
  })
}

test "a declined request is only pending again if the band changes, alone or with other fields" {
  with_two_bands(() => {
    expect decide(the_request, "decline").status() == 200
    expect change_entry(paenz, `{"length_m":11}`).int_at("length_m") == 11
    expect state_of(the_request) == (kapelle, "declined")

    change_entry(paenz, band(fanfaren).put("length_m", 12).finish())
    saved = marshal().get("/groups/{paenz}")
    expect saved.int_at("length_m") == 12 and saved.int_at("band_id") == fanfaren
    expect state_of(the_request) == (fanfaren, "pending")
  })
}

test "the old band keeps its other followers, and can drop out without the moved request" {
  with_two_bands(() => {
    accept(the_request)
    theirs = asked(jecken, "directly_behind", kapelle)
    give_band(paenz, fanfaren)
    expect state_of(theirs) == (kapelle, "pending")
    accept(theirs)
    expect live_order() == "Funken 0, Kapelle 17, Jecken 42, Fanfaren 55, Pänz 76"

    expect marshal().delete("/groups/{kapelle}").text_at("code") == "band_promised"
    expect marshal().delete("/requests/{theirs}").status() == 204
    drop_out(kapelle)
    expect state_of(the_request) == (fanfaren, "accepted")
    expect live_order() == "Funken 0, Fanfaren 17, Pänz 38, Jecken 53"
  })
}

test "a change that fails leaves the entry and the request as they were" {
  with_two_bands(() => {
    accept(the_request)
    ann = add_leader("ann")
    change_entry(paenz, json.object().put("leader_id", ann.id).finish())
    stranger = entered(add_parade(), entry("Stranger", "band"))
    before = whole_parade()

    for wrong in [funken, paenz, stranger, 99] {
      reply = try_band(paenz, wrong)
      expect reply.status() == 400 and reply.text_at("field") == "band_id"
    }

    bandless = try_band(paenz, none)
    expect bandless.status() == 409 and bandless.contains("Withdraw that first.")
    renamed = try_change_entry(paenz, band(fanfaren).put("name", "Jecken").finish())
    expect renamed.status() == 409 and renamed.text_at("code") == "name_taken"
    expect ann.client.patch("/groups/{paenz}", band(fanfaren).finish()).status() == 403
    expect whole_parade() == before
  })
}

test "an edition doesn't stand while the group follows another band" {
  with_two_bands(() => {
    accept(the_request)
    first = publish_order()
    give_band(paenz, fanfaren)
    expect marshal().get("/parades/1/editions/1").body == first.body
    published = marshal().get("/parades/1/published")
    expect published.json_at("stands") == "false"
    expect published.json_at("broken_requests") == "[{the_request}]"

    give_band(paenz, kapelle)
    expect marshal().get("/parades/1/published").json_at("stands") == "true"
  })
}

test "a retried accept names the old band, and doesn't move the request back" {
  with_two_bands(() => {
    first = accept_under("k", the_request)
    give_band(paenz, fanfaren)
    retry = accept_under("k", the_request)
    expect retry.status() == 200
      and retry.body == first.body
      and retry.int_at("other_id") == kapelle
    expect state_of(the_request) == (fanfaren, "accepted")
    expect live_order() == "Funken 0, Kapelle 17, Fanfaren 42, Pänz 63, Jecken 78"
  })
}

test "another group's refusal reads as it did, once the group in its way has a new name and band" {
  with_two_bands(() => {
    accept(the_request)
    theirs = asked(jecken, "directly_behind", kapelle)
    expect decide(theirs, "accept").status() == 409
    refused = marshal().get("/requests/{theirs}")
    expect refused.text_at("refusal.reason").contains("Pänz")
    change_entry(paenz, band(fanfaren).put("name", "Puute").finish())
    expect marshal().get("/requests/{theirs}").body == refused.body

    expect decide(theirs, "decline").status() == 200
    expect not marshal().get("/requests/{theirs}").contains("refusal")
    accept(theirs)
    expect live_order() == "Funken 0, Kapelle 17, Jecken 42, Fanfaren 55, Puute 76"
  })
}

// ## A promise that can't be kept behind the new band

// Expects the change to be refused whole, and returns the ids of its chain.
fn chain_against(group_id: Int, band_id: Int) -> List<Int> {
  before = whole_parade()
  reply = try_change_entry(group_id, band(band_id).put("length_m", 99).finish())
  expect whole_parade() == before
  chain_in(reply)
}

test "a promise can't move to a place that's promised to another, until that's withdrawn" {
  with_two_bands(() => {
    accept(the_request)
    give_band(jecken, fanfaren)
    rival = promise(jecken, "directly_behind", fanfaren)
    expect chain_against(paenz, fanfaren) == [rival]
    expect chain_against(jecken, kapelle) == [the_request]  // So the two can't swap bands.
    expect try_change_entry(paenz, band(fanfaren).put("name", "Puute").finish()).text_at("error")
      == "Pänz can't march directly behind Fanfaren, because Jecken marches directly behind Fanfaren."

    expect marshal().delete("/requests/{rival}").status() == 204
    give_band(paenz, fanfaren)
    expect state_of(the_request) == (fanfaren, "accepted")
  })
}

test "only a request that isn't accepted can move behind a band that the group has to lead" {
  with_two_bands(() => {
    ahead = promise(paenz, "ahead_of", fanfaren)
    give_band(paenz, fanfaren)
    expect state_of(the_request) == (fanfaren, "pending")
    expect state_of(ahead) == (fanfaren, "accepted")

    give_band(paenz, kapelle)
    accept(the_request)
    expect chain_against(paenz, fanfaren) == [ahead]
  })
}

test "a promise can't move if a third group has to march in between" {
  with_two_bands(() => {
    accept(the_request)
    links = [promise(fanfaren, "ahead_of", funken), promise(funken, "ahead_of", paenz)]
    expect chain_against(paenz, fanfaren) == links
  })
}

test "a band can't move behind its own follower, and takes that along behind any other" {
  with_two_bands(() => {
    pfeifer = entered(1, entry("Pfeifer", "band", 10, 1900).put("band_id", fanfaren))
    give_band(fanfaren, kapelle)
    promise(fanfaren, "directly_behind", kapelle)
    follower = promise(pfeifer, "directly_behind", fanfaren)
    expect chain_against(fanfaren, pfeifer) == [follower]

    // This one is only refused at the commit, once the request has been written.
    trommler = entered(1, entry("Trommler", "band", 10, 2025))
    before = whole_parade()
    expect try_change_entry(fanfaren, band(trommler).put("kind", "float").finish()).status() == 409
    expect whole_parade() == before

    give_band(fanfaren, trommler)
    expect live_order()
      == "Funken 0, Trommler 17, Fanfaren 32, Pfeifer 53, Kapelle 68, Jecken 93, Pänz 106"
  })
}

// ## At the same time

// Returns Pänz's own band, which their request has to name, and be accepted.
fn promised_band() -> Int {
  band_id = marshal().get("/groups/{paenz}").int_at("band_id")
  expect state_of(the_request) == (band_id, "accepted")
  band_id
}

test "of a moved promise and an accept that want one place at once, exactly one gets it" {
  set_time_limit(120s)
  with_two_bands(() => {
    accept(the_request)
    give_band(jecken, fanfaren)
    rival = asked(jecken, "directly_behind", fanfaren)
    (moved, decision) = simulate(
      only: [],
      () => tasks.all(() => try_band(paenz, fanfaren), () => decide(rival, "accept")),
    )

    expect [moved.status(), decision.status()].sorted() == [200, 409]
    is_moved = moved.status() == 200
    expect promised_band() == if is_moved { fanfaren } else { kapelle }
    expect state_of(rival).1 == if is_moved { "refused" } else { "accepted" }
  })
}

test "of two promises that move behind one band at once, exactly one does" {
  set_time_limit(120s)
  with_two_bands(() => {
    accept(the_request)
    give_band(jecken, fanfaren)
    theirs = promise(jecken, "directly_behind", fanfaren)
    pfeifer = entered(1, entry("Pfeifer", "band"))
    statuses = simulate(
      only: [],
      () => tasks.map_index(2, at => try_band([paenz, jecken][at], pfeifer).status()),
    )

    expect statuses.sorted() == [200, 409]
    expect promised_band() == if statuses[0] == 200 { pfeifer } else { kapelle }
    expect state_of(theirs) == (if statuses[1] == 200 { pfeifer } else { fanfaren }, "accepted")
  })
}

test "a request that's made as the band changes either goes along or is turned away" {
  set_time_limit(120s)
  with_two_bands(() => {
    (moved, made) = simulate(
      only: [],
      () => tasks.all(
        () => try_band(jecken, fanfaren),
        () => ask(marshal(), jecken, "directly_behind", kapelle),
      ),
    )

    expect moved.status() == 200
    if made.status() == 201 {
      expect state_of(made.int_at("id")) == (fanfaren, "pending")
    } else {
      expect made.text_at("code") == "not_own_band"
    }
  })
}

test "an edition that races a change of band has the dancers directly behind one of the two" {
  set_time_limit(120s)
  with_two_bands(() => {
    accept(the_request)
    (moved, edition) =
      simulate(only: [], () => tasks.all(() => try_band(paenz, fanfaren), () => publish_order()))

    expect moved.status() == 200
    stands = marshal().get("/parades/1/published").json_at("stands") == "true"
    expect assembly(edition)
      == if stands {
        "Funken 0, Kapelle 17, Fanfaren 42, Pänz 63, Jecken 78"
      } else {
        "Funken 0, Kapelle 17, Pänz 42, Fanfaren 57, Jecken 78"
      }
  })
}

test "whatever fails, the entry and its request change together, and an answer stands" {
  set_time_limit(5m)
  with_two_bands(() => {
    accept(the_request)
    reply = simulate(() => try_band(paenz, fanfaren))
    band_id = promised_band()
    if reply.end is :status(200) { expect band_id == fanfaren }
  })
}

test "a repeat under the same key gets the first answer, and moves nothing back" {
  with_two_bands(() => {
    accept(the_request)
    keyed = marshal().with_header("idempotency-key", "k")
    (path, body) = ("/groups/{paenz}", band(fanfaren).finish())

    // A refusal saves nothing, so it doesn't use up the key.
    obstacle = promise(paenz, "ahead_of", fanfaren)
    expect keyed.patch(path, body).text_at("code") == "contradiction"
    expect marshal().delete("/requests/{obstacle}").status() == 204

    first = keyed.patch(path, body)
    expect first.status() == 200 and promised_band() == fanfaren
    give_band(paenz, kapelle)
    expect keyed.patch(path, body).body == first.body and promised_band() == kapelle

    expect marshal().delete(path).status() == 204
    expect keyed.patch(path, body).status() == 409
  })
}
