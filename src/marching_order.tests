import keys
import server/scenarios { anonymous }
import ./samples { funken, jecken, kapelle, paenz, reiter, wagen, with_six_groups }
import ./scene {
  add_leader, add_parade, asked, assembly, change_entry, change_settings, decide, drop_out, entered,
  entry, give_band, marshal, promise, server_keys, with_server,
}

with scenarios, Keys, keys.KeyChecks = server_keys()

// One field of each group in the first parade's order, as JSON.
fn column(field: Str) -> Text {
  order = marshal().get("/parades/1/order")
  List.filled_by(order.int_at("groups.size"), at => order.json_at("groups.{at}.{field}")).join(" ")
}

test "an empty parade has an empty order, which any member may read" {
  with_server(() => {
    (ann, parade) = (add_leader("ann").client, add_parade())
    _ = entered(add_parade(), entry("Next year's", "float"))
    expect ann.get("/parades/{parade}/order").body
      == `{"groups":[],"blocks":[],"length_m":0,"warnings":[]}`
    expect anonymous().get("/parades/{parade}/order").status() == 401
    expect ann.get("/parades/99/order").status() == 404
  })
}

test "the order follows seniority and the accepted requests, and every change to them" {
  with_server(() => {
    parade = add_parade()
    band = entered(parade, entry("Kapelle", "band", 20, 1990))
    dancers = entered(parade, entry("Funken", "dancers", 12, 1823).put("band_id", band))
    riders = entered(parade, entry("Reiter", "riders", 15, 1902))
    float = entered(parade, entry("Wagen", "float", 8, 1902))
    (follow, lead) = (asked(dancers, "directly_behind", band), asked(float, "ahead_of", riders))
    expect column("name") == `"Funken" "Reiter" "Wagen" "Kapelle"`

    for id in [follow, lead] { expect decide(id, "accept").status() == 200 }
    expect column("name") == `"Kapelle" "Funken" "Wagen" "Reiter"`
    expect column("position") == "1 2 3 4"
    expect column("assembly_point_m") == "0 25 42 55"
    expect column("possible_positions") == "[1,2,3] [2,3,4] [1,3] [2,4]"
    order = marshal().get("/parades/1/order")
    expect order.json_at("blocks") == "[[1,2],[4],[3]]" and order.int_at("length_m") == 70
    expect order.json_at("warnings") == "[]"

    // When the float drops out, the horses close up to the drums.
    drop_out(float)
    expect marshal().get("/parades/1/order").json_at("warnings")
      == `[{"horses_id":3,"drums_id":1,"distance_m":22}]`

    expect marshal().delete("/requests/{follow}").status() == 204
    change_settings(`{"gap_m":2}`)
    change_entry(dancers, `{"length_m":30}`)
    expect column("name") == `"Funken" "Reiter" "Kapelle"`
    expect column("assembly_point_m") == "0 32 49"
  })
}

test "an entry can say who has horses or drums, whatever its kind" {
  with_server(() => {
    parade = add_parade()
    _ = entered(parade, entry("Choir", "band").put("has_drums", false))
    _ = entered(parade, entry("Coach", "float").put("has_horses", true))
    _ = entered(parade, entry("Samba", "dancers").put("has_drums", true))
    _ = entered(parade, entry("Cyclists", "riders").put("has_horses", false))
    expect marshal().get("/parades/1/order").json_at("warnings")
      == `[{"horses_id":2,"drums_id":3,"distance_m":5}]`

    change_settings(`{"drum_distance_m":4}`)
    expect marshal().get("/parades/1/order").json_at("warnings") == "[]"
  })
}

// ## How seniority chooses

// However the six are ordered, their parade has the same length.
fn expect_order(expected: Str) {
  order = marshal().get("/parades/1/order")
  expect assembly(order) == expected and order.int_at("length_m") == 120
}

const undisturbed: Str = "Funken 0, Reiter 17, Wagen 37, Kapelle 72, Jecken 97, Pänz 110"

test "the youngest group moves up to the oldest, and back once it withdraws" {
  with_six_groups(() => {
    request = promise(paenz, "ahead_of", funken)
    expect_order("Pänz 0, Funken 15, Reiter 32, Wagen 52, Kapelle 87, Jecken 112")
    expect marshal().get("/parades/1/order").json_at("groups.1.possible_positions") == "[2,3,4,5,6]"

    expect marshal().delete("/requests/{request}").status() == 204
    expect_order(undisturbed)
  })
}

test "a group moves up no further than it must" {
  with_six_groups(() => {
    promise(paenz, "ahead_of", wagen)
    expect_order("Funken 0, Reiter 17, Pänz 37, Wagen 52, Kapelle 87, Jecken 112")
  })
}

test "two groups move up by seniority, whichever was accepted first" {
  askers = each([paenz, jecken], [jecken, paenz])
  with_six_groups(() => {
    for asker in askers { promise(asker, "ahead_of", funken) }
    expect_order("Jecken 0, Pänz 13, Funken 28, Reiter 45, Wagen 65, Kapelle 100")
  })
}

test "among those ahead of the oldest group, the second oldest stands as far forward as it can" {
  with_six_groups(() => {
    promise(paenz, "ahead_of", reiter)
    promise(reiter, "ahead_of", funken)
    promise(jecken, "ahead_of", funken)
    expect_order("Pänz 0, Reiter 15, Jecken 35, Funken 48, Wagen 65, Kapelle 100")
  })
}

test "a group moves up ahead of a whole block, and the warnings follow" {
  with_six_groups(() => {
    give_band(funken, kapelle)
    promise(funken, "directly_behind", kapelle)
    promise(paenz, "ahead_of", funken)
    expect_order("Pänz 0, Kapelle 15, Funken 40, Reiter 57, Wagen 77, Jecken 112")

    order = marshal().get("/parades/1/order")
    expect order.json_at("blocks")
      == "[[{paenz}],[{kapelle},{funken}],[{reiter}],[{wagen}],[{jecken}]]"
    expect order.json_at("warnings") == `[{"horses_id":2,"drums_id":4,"distance_m":22}]`
  })
}

test "of two groups from one year, the one that was entered first stands further forward" {
  with_six_groups(() => {
    change_entry(reiter, `{"since_year":1823}`)
    promise(jecken, "ahead_of", reiter)
    promise(paenz, "ahead_of", funken)
    expect_order("Pänz 0, Funken 15, Jecken 32, Reiter 45, Wagen 65, Kapelle 100")
  })
}

test "nobody moves for a promise that seniority already keeps" {
  with_six_groups(() => {
    promise(funken, "ahead_of", paenz)
    expect_order(undisturbed)
  })
}
