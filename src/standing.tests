import keys
import server/scenarios { anonymous, kill, start }
import ./samples {
  enter_garde, fanfaren, funken, jecken, kapelle, paenz, reiter, six_groups, wagen,
  with_first_edition, with_five_groups, with_six_groups,
}
import ./scene {
  add_leader, asked, assembly, change_entry, change_settings, decide, drop_out, entered, entry,
  marshal, promise, publish_order, server_keys,
}

with scenarios, Keys, keys.KeyChecks = server_keys()

// Whether the first parade's edition stands, and each list that isn't empty.
fn findings() -> Text {
  reply = marshal().get("/parades/1/published")
  var text: Text = if reply.json_at("stands") == "true" { "stands" } else { "falls" }
  for list in [
    "dropped_out", "unplaced", "misnamed", "broken_requests", "too_long", "new_warnings",
  ] {
    if reply.json_at(list) != "[]" { text.add(", {list} {reply.json_at(list)}") }
  }

  text
}

fn reiter_near_kapelle(distance_m: Int) -> Text {
  json.encode([Warning { horses_id: reiter, drums_id: kapelle, distance_m }])
}

test "once the order is published, any member gets the whole edition, and it stands" {
  with_six_groups(() => {
    ann = add_leader("ann").client
    early = ann.get("/parades/1/published")
    expect early.status() == 404 and early.text_at("code") == "not_published"

    first = publish_order()
    expect ann.get("/parades/1/published").json_at("edition") == first.body
    expect findings() == "stands"
    expect anonymous().get("/parades/1/published").status() == 401
    unknown = ann.get("/parades/99/published")
    expect unknown.status() == 404 and not unknown.contains("not_published")
  })
}

test "a new promise is broken until the group in between drops out" {
  with_first_edition(() => {
    request = promise(paenz, "directly_behind", kapelle)
    expect findings() == "falls, broken_requests [{request}]"
    drop_out(jecken)
    expect findings() == "stands, dropped_out [{jecken}]"
  })
}

test "an edition stands after a drop-out, a new name and a restart" {
  with_first_edition(() => {
    drop_out(jecken)
    change_entry(funken, `{"name":"Rote Funken"}`)
    kill()
    start([])
    expect findings() == "stands, dropped_out [{jecken}]"
  })
}

test "a hole that closes can bring horses near drums" {
  with_first_edition(() => {
    drop_out(wagen)
    expect findings() == "falls, dropped_out [{wagen}], new_warnings {reiter_near_kapelle(5)}"
  })
}

test "a late entry is unplaced until the next edition, which stands against seniority" {
  with_first_edition(() => {
    garde = enter_garde()
    expect findings() == "falls, unplaced [{garde}]"
    expect publish_order(body: `{"keep_sequence":true}`).status() == 201
    expect findings() == "stands"
  })
}

test "a promise that names an unplaced group is broken, and withdrawing one breaks nothing" {
  with_first_edition(() => {
    garde = enter_garde()
    request = asked(garde, "ahead_of", jecken)
    expect findings() == "falls, unplaced [{garde}]"
    expect decide(request, "accept").status() == 200
    expect findings() == "falls, unplaced [{garde}], broken_requests [{request}]"

    expect publish_order(body: `{"keep_sequence":true}`).status() == 201
    expect marshal().delete("/requests/{request}").status() == 204
    expect findings() == "stands"
  })
}

test "a group may grow up to the gap before the next remaining group" {
  with_first_edition(() => {
    change_entry(paenz, `{"length_m":50}`)
    expect findings() == "stands"
    change_entry(kapelle, `{"length_m":33}`)
    expect findings() == "falls, too_long [{kapelle}]"
    drop_out(jecken)
    expect findings() == "stands, dropped_out [{jecken}]"
    change_entry(kapelle, `{"length_m":34}`)
    expect findings() == "falls, dropped_out [{jecken}], too_long [{kapelle}]"
  })
}

test "a wider gap makes all but the last group too long" {
  with_first_edition(() => {
    change_settings(`{"gap_m":6}`)
    expect findings() == "falls, too_long [{funken},{reiter},{wagen},{kapelle},{jecken}]"
  })
}

test "a warning is new unless the edition gave it, at that distance or less" {
  with_first_edition(() => {
    change_settings(`{"drum_distance_m":40}`)
    expect findings() == "falls, new_warnings {reiter_near_kapelle(40)}"
    second = publish_order()
    expect second.json_at("warnings") == reiter_near_kapelle(40)
      and second.json_at("changes") == "[]"
    expect findings() == "stands"

    change_entry(wagen, `{"length_m":29}`)
    expect findings() == "falls, new_warnings {reiter_near_kapelle(39)}"
    change_entry(wagen, `{"length_m":31}`)
    change_settings(`{"drum_distance_m":41}`)
    expect findings() == "falls, too_long [{wagen}]"
  })
}

test "a warning doesn't cover the same two groups the other way round" {
  with_six_groups(() => {
    change_settings(`{"drum_distance_m":40}`)
    expect publish_order().json_at("warnings") == reiter_near_kapelle(40)
    change_entry(reiter, `{"has_drums":true}`)
    change_entry(kapelle, `{"has_horses":true}`)
    expect findings() == `falls, new_warnings [{"horses_id":4,"drums_id":2,"distance_m":40}]`
  })
}

test "an edition keeps warnings that are no longer needed, and stands" {
  with_five_groups(() => {
    change_entry(funken, `{"has_horses":true}`)
    first = publish_order()
    expect first.json_at("warnings") == json.encode([
      Warning { horses_id: funken, drums_id: kapelle, distance_m: 5 },
      Warning { horses_id: funken, drums_id: fanfaren, distance_m: 30 },
    ])

    change_entry(funken, `{"has_horses":null}`)
    expect marshal().get("/parades/1/editions/1").body == first.body and findings() == "stands"
    second = publish_order()
    expect second.status() == 201
    expect second.json_at("warnings") == "[]" and second.json_at("changes") == "[]"
  })
}

test "an edition stands when all have dropped out, and a group that returns is a new one" {
  with_first_edition(() => {
    for id in six_groups { drop_out(id) }
    expect findings() == "stands, dropped_out {json.encode(six_groups)}"
    again = entered(1, entry("Funken", "dancers", 12, 1823))
    expect findings() == "falls, dropped_out {json.encode(six_groups)}, unplaced [{again}]"
  })
}

// ## Names that change hands

test "groups that swap names are misnamed, and the next edition tells both" {
  with_five_groups(() => {
    first = publish_order()
    change_entry(funken, `{"name":"Third"}`)
    change_entry(jecken, `{"name":"Funken"}`)
    change_entry(funken, `{"name":"Jecken"}`)
    expect marshal().get("/parades/1/editions/1").body == first.body
    expect findings() == "falls, misnamed [{funken},{jecken}]"

    second = publish_order()
    expect assembly(second) == "Jecken 0, Kapelle 17, Fanfaren 42, Funken 63, Pänz 76"
    expect findings() == "stands" and second.int_at("changes.size") == 2
    expect second.json_at("changes.0")
      == `{"group_id":1,"was":{"position":1,"assembly_point_m":0},`
        + `"now":{"position":1,"assembly_point_m":0}}`
    expect second.json_at("changes.1")
      == `{"group_id":6,"was":{"position":4,"assembly_point_m":63},`
        + `"now":{"position":4,"assembly_point_m":63}}`
  })
}

test "a group is misnamed if it takes a dropped-out group's name, but not by any other new name" {
  with_five_groups(() => {
    expect publish_order().status() == 201
    change_entry(funken, `{"name":"Rote Funken"}`)
    change_entry(kapelle, `{"name":"KAPELLE"}`)
    drop_out(jecken)
    expect findings() == "stands, dropped_out [{jecken}]"
    change_entry(paenz, `{"name":"JECKEN"}`)
    expect findings() == "falls, dropped_out [{jecken}], misnamed [{paenz}]"

    expect publish_order().json_at("changes")
      == `[{"group_id":6,"was":{"position":4,"assembly_point_m":63}},`
        + `{"group_id":7,"was":{"position":5,"assembly_point_m":76},`
        + `"now":{"position":4,"assembly_point_m":63}}]`
  })
}
