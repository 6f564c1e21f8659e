import json
import server/access_test { Customer }
import server/scenarios
import server/test_db
import ./scene {
  add_leader, add_parade, ask, decide, entered, entry, marshal, publish_order, server_keys,
  with_server,
}

with scenarios, Keys, keys.KeyChecks = server_keys()

// Two leaders, each with a group and a request. The marshal has accepted the rival's.
fn set_up_leader(name: Str) -> Customer {
  (leader, rival, parade) = (add_leader(name), add_leader("{name}'s rival"), add_parade())
  band = entered(parade, entry("{name}'s band", "band").put("leader_id", rival.id))
  expect publish_order(parade).status() == 201
  dancers = entered(parade, entry(name, "dancers").put("leader_id", leader.id).put("band_id", band))
  _ = ask(leader.client, dancers, "directly_behind", band)
  _ = decide(ask(rival.client, band, "ahead_of", dancers).int_at("id"), "accept")
  expect publish_order(parade).status() == 201

  // This leaves something for a leader to publish, if they could.
  expect marshal().patch("/parades/{parade}", `{"gap_m":6}`).status() == 200

  // The search can't make these up: a change of band, a change to each kind, and later pages.
  _ = marshal().patch("/groups/{dancers}", json.object().put("band_id", band).finish())
  spare = entered(add_parade(), entry("{name}'s spare", "band"))
  for kind in ["dancers", "riders", "float"] {
    _ = marshal().patch("/groups/{spare}", json.object().put("kind", kind).finish())
  }

  for list in [
    "/parades",
    "/parades/{parade}/groups",
    "/parades/{parade}/requests",
    "/parades/{parade}/editions",
  ] {
    next = leader.client.get("{list}?limit=1").text_at("next")
    expect leader.client.get("{list}?limit=1&after={next}").int_at("items.size") == 1
  }

  Customer {
    people: [leader.client],
    staff: [marshal()],
    never_changes: [
      ([leader.client], "select id, name, role, token_hash::text from account"),
      ([leader.client], "select * from parade"),
      ([leader.client], "select * from parade_group"),
      ([leader.client], "select * from edition"),
      (
        [leader.client],
        "select * from request where (group_id <> {dancers} or status <> 'pending')",
      ),
    ],
  }
}

// This finds each route by itself, including any that's added later. Members share what they read.
test "on no route can a leader change anything but their own requests" {
  set_time_limit(5m)
  access_test.run(with_server, set_up_leader, [:shared("/*")], read_rows: test_db.rows)
}

test "the health check says nothing of the database" {
  with_server(() => {
    scenarios.set_peer("sql", :down)
    expect marshal().get("/parades").status() == 503
    expect scenarios.anonymous().get("/healthz").status() == 200
  })
}
