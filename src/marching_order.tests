import keys
import server/scenarios { anonymous }
import ./scene {
  add_leader, add_parade, asked, decide, entered, entry, marshal, server_keys, with_server,
}

with scenarios, Keys, keys.KeyChecks = server_keys()

// One field of each group in the first parade's order, as JSON.
fn column(field: Str) -> Text {
  order = marshal().get("/parades/1/order")
  List.filled_by(order.int_at("groups.size"), at => order.json_at("groups.{at}.{field}")).join(" ")
}

test "an empty parade has an empty order, which any member may read" {
  with_server(() => {
    (ann, parade) = (add_leader("ann").client, add_parade())
    _ = entered(add_parade(), entry("Next year's", "float"))
    expect ann.get("/parades/{parade}/order").body
      == `{"groups":[],"blocks":[],"length_m":0,"warnings":[]}`
    expect anonymous().get("/parades/{parade}/order").status() == 401
    expect ann.get("/parades/99/order").status() == 404
  })
}

test "the order follows seniority and the accepted requests, and every change to them" {
  with_server(() => {
    parade = add_parade()
    band = entered(parade, entry("Kapelle", "band", 20, 1990))
    dancers = entered(parade, entry("Funken", "dancers", 12, 1823).put("band_id", band))
    riders = entered(parade, entry("Reiter", "riders", 15, 1902))
    float = entered(parade, entry("Wagen", "float", 8, 1902))
    (follow, lead) = (asked(dancers, "directly_behind", band), asked(float, "ahead_of", riders))
    expect column("name") == `"Funken" "Reiter" "Wagen" "Kapelle"`

    for id in [follow, lead] { expect decide(id, "accept").status() == 200 }
    expect column("name") == `"Kapelle" "Funken" "Wagen" "Reiter"`
    expect column("position") == "1 2 3 4"
    expect column("assembly_point_m") == "0 25 42 55"
    expect column("possible_positions") == "[1,2,3] [2,3,4] [1,3] [2,4]"
    order = marshal().get("/parades/1/order")
    expect order.json_at("blocks") == "[[1,2],[4],[3]]" and order.int_at("length_m") == 70
    expect order.json_at("warnings") == "[]"

    // When the float drops out, the horses close up to the drums.
    expect marshal().delete("/groups/{float}").status() == 204
    expect marshal().get("/parades/1/order").json_at("warnings")
      == `[{"horses_id":3,"drums_id":1,"distance_m":22}]`

    expect marshal().delete("/requests/{follow}").status() == 204
    expect marshal().patch("/parades/1", `{"gap_m":2}`).status() == 200
    expect marshal().patch("/groups/{dancers}", `{"length_m":30}`).status() == 200
    expect column("name") == `"Funken" "Reiter" "Kapelle"`
    expect column("assembly_point_m") == "0 32 49"
  })
}

test "an entry can say who has horses or drums, whatever its kind" {
  with_server(() => {
    parade = add_parade()
    _ = entered(parade, entry("Choir", "band").put("has_drums", false))
    _ = entered(parade, entry("Coach", "float").put("has_horses", true))
    _ = entered(parade, entry("Samba", "dancers").put("has_drums", true))
    _ = entered(parade, entry("Cyclists", "riders").put("has_horses", false))
    expect marshal().get("/parades/1/order").json_at("warnings")
      == `[{"horses_id":2,"drums_id":3,"distance_m":5}]`

    expect marshal().patch("/parades/1", `{"drum_distance_m":4}`).status() == 200
    expect marshal().get("/parades/1/order").json_at("warnings") == "[]"
  })
}
