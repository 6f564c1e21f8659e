// Helpers for the tests that run the real server, beside an empty database and on a simulated
// network and clock.
import json { Json }
import keys { FakeKeys }
import server/db { Schema }
import server/scenarios { Reply, TestClient, as_user }
import server/test_db
import ./database
import ./main
import ./promises { Promise }

const marshal_token: Str = "the marshal's token for tests"

// The test database accepts any client, so its password is empty.
pub fn server_keys() -> FakeKeys {
  FakeKeys.with_keys([("DATABASE_URL", "".bytes), ("MARSHAL_TOKEN", marshal_token.bytes)])
}

pub fn with_server(scene: fn()) { test_db.run(main.main, database.Migrations.steps, scene) }

pub fn with_token(name: Str, token: Str) -> TestClient {
  as_user(name).with_header("authorization", "Bearer {token}")
}

pub fn marshal() -> TestClient { with_token("marshal", marshal_token) }

pub data Account { id: Int, client: TestClient }

fn add_account(name: Str, role: Str) -> Account {
  body = json.object().put("name", name).put("role", role).finish()
  id = marshal().post("/accounts", body).int_at("id")
  Account { id, client: with_token(name, issue_token(marshal(), id).text_at("token")) }
}

pub fn add_leader(name: Str) -> Account { add_account(name, "leader") }
pub fn add_deputy(name: Str = "deputy") -> Account { add_account(name, "marshal") }

pub fn issue_token(issuer: TestClient, account_id: Int) -> Reply {
  issuer.post("/accounts/{account_id}/token", "")
}

pub fn add_parade() -> Int {
  marshal().post("/parades", `{"name":"Zoch","gap_m":5}`).int_at("id")
}

pub fn change_settings(patch: Str) { expect marshal().patch("/parades/1", patch).status() == 200 }

// A group's entry, to which a test can add more.
pub fn entry(name: Str, kind: Str, length_m: Int = 10, since_year: Int = 2000) -> json.Writer {
  json.object()
    .put("name", name)
    .put("kind", kind)
    .put("length_m", length_m)
    .put("since_year", since_year)
}

pub fn enter(parade_id: Int, take body: json.Writer) -> Reply {
  marshal().post("/parades/{parade_id}/groups", body.finish())
}

pub fn entered(parade_id: Int, take body: json.Writer) -> Int {
  enter(parade_id, body).int_at("id")
}

pub fn try_change_entry(group_id: Int, patch: Str) -> Reply {
  marshal().patch("/groups/{group_id}", patch)
}

pub fn change_entry(group_id: Int, patch: Str) -> ignorable Reply {
  reply = try_change_entry(group_id, patch)
  expect reply.status() == 200
  reply
}

pub fn give_band(group_id: Int, band_id: Int) {
  reply = change_entry(group_id, json.object().put("band_id", band_id).finish())
  expect reply.int_at("band_id") == band_id
  expect reply.body == marshal().get("/groups/{group_id}").body
}

pub fn drop_out(group_id: Int) {
  expect marshal().delete("/groups/{group_id}").status() == 204
}

pub fn ask(client: TestClient, group_id: Int, kind: Str, other_id: Int) -> Reply {
  body = json.object().put("kind", kind).put("other_id", other_id).finish()
  client.post("/groups/{group_id}/requests", body)
}

// A marshal makes the request for the group. Returns its id.
pub fn asked(group_id: Int, kind: Str, other_id: Int) -> Int {
  ask(marshal(), group_id, kind, other_id).int_at("id")
}

pub fn decide(request_id: Int, decision: Str) -> Reply {
  marshal().post("/requests/{request_id}/{decision}", "")
}

// Makes the request and accepts it. Returns its id.
pub fn promise(group_id: Int, kind: Str, other_id: Int) -> ignorable Int {
  id = asked(group_id, kind, other_id)
  expect decide(id, "accept").status() == 200
  id
}

pub fn accept_under(key: Str, request_id: Int) -> Reply {
  marshal().with_header("idempotency-key", key).post("/requests/{request_id}/accept", "")
}

// Expects a contradiction, and returns the ids of the requests in its chain.
pub fn chain_in(reply: Reply) -> List<Int> {
  expect reply.status() == 409 and reply.text_at("code") == "contradiction"
  json.decode<List<Promise>>(reply.json_at("conflicts_with")).map(link => link.request_id)
}

// The group that a request names, and its status.
pub fn state_of(request_id: Int) -> (Int, Text) {
  reply = marshal().get("/requests/{request_id}")
  (reply.int_at("other_id"), reply.text_at("status"))
}

pub fn publish_order(parade_id: Int = 1, body: Str = `{}`) -> Reply {
  marshal().post("/parades/{parade_id}/editions", body)
}

data Placed is Json { name: Text, assembly_point_m: Int }

// Each group's name and assembly point, in an order or an edition.
pub fn assembly(reply: Reply) -> Text {
  places = json.decode<List<Placed>>(reply.json_at("groups"))
  places.map(place => "{place.name} {place.assembly_point_m}").join(", ")
}

pub fn live_order() -> Text { assembly(marshal().get("/parades/1/order")) }

pub fn whole_parade() -> List<Text> {
  ["groups", "requests", "order"].map(list => marshal().get("/parades/1/{list}").body)
}
