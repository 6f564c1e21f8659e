import keys
import server/scenarios { anonymous }
import ./scene { add_leader, marshal, server_keys, with_server }

with scenarios, Keys, keys.KeyChecks = server_keys()

test "a marshal sets up a parade" {
  with_server(() => {
    body = `{"name":"Veedelszoch","gap_m":5}`
    expect anonymous().post("/parades", body).status() == 401

    added = marshal().post("/parades", body)
    expect added.status() == 201
    expect added.body == `{"id":1,"name":"Veedelszoch","gap_m":5,"drum_distance_m":30}`
  })
}

test "a parade needs a name, and distances in whole meters" {
  with_server(() => {
    for body in [
      `{"name":" ","gap_m":5}`,
      `{"name":"a\u0000b","gap_m":5}`,
      `{"name":"Zoch"}`,
      `{"name":"Zoch","gap_m":-1}`,
      `{"name":"Zoch","gap_m":2.5}`,
      `{"name":"Zoch","gap_m":5,"drum_distance_m":1001}`,
    ] {
      expect marshal().post("/parades", body).status() == 400
    }
  })
}

test "a leader can read a parade, and only a marshal can change it" {
  with_server(() => {
    ann = add_leader("ann").client
    _ = marshal().post("/parades", `{"name":"Zoch","gap_m":5,"drum_distance_m":40}`)
    expect ann.post("/parades", `{"name":"Mine","gap_m":5}`).status() == 403
    expect ann.patch("/parades/1", `{"gap_m":0}`).status() == 403
    expect marshal().patch("/parades/1", `{"gap_m":-1}`).status() == 400
    expect marshal().patch("/parades/1", `{"gap_m":8}`).status() == 200

    changed = `{"id":1,"name":"Zoch","gap_m":8,"drum_distance_m":40}`
    expect ann.get("/parades/1").body == changed
    expect ann.get("/parades").json_at("items") == "[{changed}]"
    expect ann.get("/parades/2").status() == 404 and anonymous().get("/parades").status() == 401
  })
}
