import keys
import tasks
import server/scenarios { Reply, anonymous, kill, start }
import ./samples {
  enter_garde, entry_of, funken, jecken, kapelle, paenz, reiter, six_groups, wagen,
  with_first_edition, with_five_groups, with_six_groups,
}
import ./scene {
  add_deputy, add_leader, add_parade, asked, assembly, change_entry, change_settings, decide,
  drop_out, entered, entry, live_order, marshal, publish_order, server_keys,
}

with scenarios, Keys, keys.KeyChecks = server_keys()

fn changes(edition: Reply) -> List<Move> { json.decode<List<Move>>(edition.json_at("changes")) }
fn refusal(reply: Reply) -> Text { "{reply.status()} {reply.text_at("code")}" }

const keep_sequence: Str = `{"keep_sequence":true}`
const first_assembly: Str = "Funken 0, Reiter 17, Wagen 37, Kapelle 72, Jecken 97, Pänz 110"

test "a marshal publishes the order, and any member reads it" {
  body = each(`{}`, keep_sequence)
  with_six_groups(() => {
    ann = add_leader("ann").client
    expect ann.post("/parades/1/editions", `{}`).status() == 403

    first = publish_order(body: body)
    expect first.status() == 201 and first.int_at("number") == 1
    published_at = first.text_at("published_at")
    expect published_at.starts_with("2027-03-01T09:00:") and published_at.ends_with("Z")
    expect assembly(first) == first_assembly
    expect first.json_at("groups.1")
      == `{"position":2,"group_id":2,"name":"Reiter","assembly_point_m":17,"length_m":15}`
    expect first.int_at("length_m") == 120 and first.json_at("warnings") == "[]"
    expect changes(first).size == 6 and not first.body.contains(`"was"`)

    expect ann.get("/parades/1/editions/1").body == first.body
    expect anonymous().get("/parades/1/editions/1").status() == 401
  })
}

test "a repeat under its key gets the same edition, and without it is refused as unchanged" {
  with_six_groups(() => {
    keyed = marshal().with_header("idempotency-key", "k")
    first = keyed.post("/parades/1/editions", `{}`)
    expect keyed.post("/parades/1/editions", `{}`).body == first.body
    expect refusal(publish_order()) == "409 unchanged"

    // It's the same even once one of its groups has gone, and another edition has followed.
    drop_out(jecken)
    expect publish_order().int_at("number") == 2
    repeat = keyed.post("/parades/1/editions", `{}`)
    expect repeat.status() == 201 and repeat.body == first.body
  })
}

test "each parade numbers its own editions, and needs a group for one" {
  with_first_edition(() => {
    other = add_parade()
    expect refusal(publish_order(other)) == "409 no_groups"
    expect marshal().get("/parades/{other}/editions").json_at("items") == "[]"
    expect marshal().get("/parades/{other}/editions/1").status() == 404
    _ = entered(other, entry("Next year's", "float"))
    expect publish_order(other).int_at("number") == 1

    for id in six_groups { drop_out(id) }
    expect refusal(publish_order()) == "409 no_groups"
    expect publish_order(99).status() == 404
    expect marshal().get("/parades/99/editions").status() == 404
  })
}

test "an edition outlasts a drop-out, a new name and a restart, and the next says who moved" {
  with_six_groups(() => {
    first = publish_order()
    drop_out(jecken)
    change_entry(funken, `{"name":"Rote Funken"}`)
    kill()
    start([])
    expect marshal().get("/parades/1/editions/1").body == first.body

    scenarios.wait(2h)
    second = publish_order()
    expect second.text_at("published_at").starts_with("2027-03-01T11:00:")
    expect assembly(second) == "Rote Funken 0, Reiter 17, Wagen 37, Kapelle 72, Pänz 97"
    expect second.int_at("length_m") == 107 and changes(second).size == 2
    expect second.json_at("changes.0")
      == `{"group_id":6,"was":{"position":5,"assembly_point_m":97}}`
    expect second.json_at("changes.1")
      == `{"group_id":7,"was":{"position":6,"assembly_point_m":110},`
        + `"now":{"position":5,"assembly_point_m":97}}`

    headings = [first, second].map(edition => json.decode<Heading>(edition.body))
    expect headings.map(heading => heading.number) == [1, 2]
    expect marshal().get("/parades/1/editions").json_at("items") == json.encode(headings)
    for number in ["3", "0", "-1", "9999999999", "latest"] {
      expect marshal().get("/parades/1/editions/{number}").status() == 404
    }
  })
}

test "a new name, length or warning is worth an edition, though nobody moves" {
  with_first_edition(() => {
    change_entry(funken, `{"name":"Rote Funken"}`)
    expect changes(publish_order()) == []
    change_entry(paenz, `{"length_m":50}`)
    expect changes(publish_order()) == []
    change_settings(`{"drum_distance_m":40}`)
    expect changes(publish_order()) == []
    change_settings(`{"drum_distance_m":41}`)
    expect refusal(publish_order()) == "409 unchanged"
  })
}

// ## Keeping the sequence

test "a late entry goes last in a kept sequence, and by its seniority in the next edition" {
  with_first_edition(() => {
    garde = enter_garde()
    second = publish_order(body: keep_sequence)
    expect assembly(second) == "{first_assembly}, Garde 125"
    expect second.json_at("changes")
      == `[{"group_id":8,"now":{"position":7,"assembly_point_m":125}}]`
    expect marshal().get("/parades/1/order").int_at("groups.0.group_id") == garde

    third = publish_order()
    expect third.int_at("number") == 3 and changes(third).size == 7
    expect assembly(third)
      == "Garde 0, Funken 15, Reiter 32, Wagen 52, Kapelle 87, Jecken 112, Pänz 125"
  })
}

test "a kept sequence yields to a promise, and stays so once that's withdrawn" {
  with_first_edition(() => {
    garde = enter_garde()
    request = asked(garde, "ahead_of", jecken)
    expect decide(request, "accept").status() == 200
    second = publish_order(body: keep_sequence)
    expect assembly(second)
      == "Funken 0, Reiter 17, Wagen 37, Kapelle 72, Garde 97, Jecken 112, Pänz 125"
    expect changes(second).map(move => move.group_id) == [jecken, paenz, garde]

    expect marshal().delete("/requests/{request}").status() == 204
    expect refusal(publish_order(body: keep_sequence)) == "409 unchanged"
  })
}

test "a kept sequence closes its holes, and ranks its newcomers by seniority" {
  with_first_edition(() => {
    _ = entered(1, entry("Neue", "float", 10, 2026))
    _ = enter_garde()
    drop_out(wagen)
    change_entry(paenz, `{"since_year":1700}`)
    second = publish_order(body: keep_sequence)
    expect assembly(second)
      == "Funken 0, Reiter 17, Kapelle 37, Jecken 62, Pänz 75, Garde 90, Neue 105"
    expect second.json_at("warnings") == `[{"horses_id":2,"drums_id":4,"distance_m":5}]`
  })
}

test "a group that's entered again takes its old rank in a kept sequence, but is otherwise new" {
  with_five_groups(() => {
    expect publish_order().status() == 201
    drop_out(kapelle)
    (garde, again) = (enter_garde(), entered(1, entry("kapelle", "band", 20, 2025)))
    published = marshal().get("/parades/1/published")
    expect ["dropped_out", "unplaced", "misnamed"].map(list => published.json_at(list))
      == ["[{kapelle}]", "[{garde},{again}]", "[]"]

    second = publish_order(body: keep_sequence)
    expect assembly(second) == "Funken 0, kapelle 17, Fanfaren 42, Jecken 63, Pänz 76, Garde 91"
    expect changes(second).map(move => (move.group_id, move.was?.position, move.now?.position))
      == [(kapelle, some(2), none), (garde, none, some(6)), (again, none, some(2))]
  })
}

test "a rank only goes from a group that's dropped out, and only to one that the edition lacks" {
  with_first_edition(() => {
    drop_out(reiter)
    change_entry(paenz, `{"name":"Reiter"}`)
    change_entry(funken, `{"name":"Rote Funken"}`)
    _ = entered(1, entry("Funken", "dancers", 12, 1823))
    expect assembly(publish_order(body: keep_sequence))
      == "Rote Funken 0, Wagen 17, Kapelle 52, Jecken 77, Reiter 90, Funken 105"
  })
}

test "a group that's entered again ranks last once an edition has been published without it" {
  with_five_groups(() => {
    expect publish_order().status() == 201
    drop_out(kapelle)
    others = "Funken 0, Fanfaren 17, Jecken 38, Pänz 51"
    expect assembly(publish_order(body: keep_sequence)) == others

    again = entered(1, entry_of(kapelle))
    third = publish_order(body: keep_sequence)
    expect third.int_at("number") == 3 and assembly(third) == "{others}, Kapelle 66"
    expect changes(third).map(move => move.group_id) == [again]
    expect live_order() == "Funken 0, Kapelle 17, Fanfaren 42, Jecken 63, Pänz 76"
  })
}

type OneOfSix = Int where 0 <= it < 6
data Slip { at: OneOfSix, since_year: groups.Year }

test "whichever groups are deleted and entered again, a kept sequence moves nobody" (
  first: Slip,
  more: List<Slip>,
) {
  set_time_limit(120s)
  with_first_edition(() => {
    var ids = copy six_groups
    for slip in [first] + more {
      drop_out(ids[slip.at])
      ids[slip.at] = entered(1, entry_of(six_groups[slip.at], slip.since_year))
    }

    second = publish_order(body: keep_sequence)
    expect assembly(second) == first_assembly
    expect changes(second).all(move => move.was is none or move.now is none)
  })
}

// ## At the same time

fn numbers() -> List<Int> {
  listed = marshal().get("/parades/1/editions").json_at("items")
  json.decode<List<Heading>>(listed).map(heading => heading.number)
}

test "of two marshals who publish at once, the second is told that it's unchanged" {
  set_time_limit(120s)
  body = each(`{}`, keep_sequence)
  with_first_edition(() => {
    _ = enter_garde()
    marshals = [marshal(), add_deputy().client]
    replies = simulate(
      only: [],
      () => tasks.map_index(2, at => marshals[at].post("/parades/1/editions", body)),
    )
    refused = replies.filter(reply => reply.status() != 201)
    expect refused.map(reply => refusal(reply)) == ["409 unchanged"]
    expect numbers() == [1, 2]
  })
}

test "an edition that races an accept either keeps the promise or doesn't stand" {
  set_time_limit(120s)
  with_six_groups(() => {
    request = asked(paenz, "ahead_of", funken)
    (edition, decision) =
      simulate(only: [], () => tasks.all(() => publish_order(), () => decide(request, "accept")))
    expect edition.status() == 201 and decision.status() == 200
    is_kept = edition.text_at("groups.0.name") == "Pänz"
    expect marshal().get("/parades/1/published").json_at("stands") == "{is_kept}"
  })
}

test "whatever fails, a retry under the same key ends with one whole edition" {
  set_time_limit(5m)
  with_six_groups(() => {
    keyed = marshal().with_header("idempotency-key", "k")
    first = simulate(() => keyed.post("/parades/1/editions", `{}`))
    retry = keyed.post("/parades/1/editions", `{}`)
    expect retry.status() == 201 and assembly(retry) == first_assembly
    if first.end is :status(201) { expect first.body == retry.body }
    expect numbers() == [1]
  })
}
