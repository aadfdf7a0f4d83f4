// Helpers for the tests that run the real server beside an empty database, on a simulated network
// and clock.
import json
import keys { FakeKeys }
import sql
import tasks
import server/db { Schema }
import server/scenarios { Call, Reply, TestClient, anonymous, as_user }
import server/test_db
import ./database
import ./items { Dimensions }
import ./main
import ./openings { Door }

// ## The server

const admin_token: Str = "the admin's token for tests"

// The test database accepts any client, so its password is empty.
pub fn test_keys() -> FakeKeys {
  FakeKeys.with_keys([("DATABASE_URL", "".bytes), ("ADMIN_TOKEN", admin_token.bytes)])
}

pub fn with_server(scene: fn()) { with_rows([], scene) }

pub fn with_rows(inserts: [Sql], scene: fn()) {
  test_db.run(main.main, database.Migrations.steps, inserts: inserts, scene)
}

// The server believes the address that a `visitor` gives.
pub fn with_addresses(scene: fn()) {
  test_db.run(main.main, database.Migrations.steps, settings: ["STET_BEHIND_PROXY=http"], scene)
}

// Runs a statement on the scene's database, as another program would. Returns how many rows it
// changed.
pub fn run_sql(statement: Sql) -> Int {
  with db.Pool = db.new_pool(), db.Db = test_db.of_scene() { db.execute(db.unchecked(statement)) }
}

// ## Clients

pub const home: Str = "192.0.2.1"

pub fn visitor(address: Str = home) -> TestClient {
  anonymous().with_header("x-forwarded-for", address)
}

pub fn with_key(client: TestClient, key: Str) -> TestClient {
  client.with_header("idempotency-key", key)
}

pub fn with_token(name: Str, token: Str) -> TestClient {
  as_user(name).with_header("authorization", "Bearer {token}")
}

pub fn admin() -> TestClient { with_token("admin", admin_token) }

// ## Requests and replies

// Sends the calls at once. The rest of the test is run for each of many orders.
pub fn race_for_replies(calls: [Call]) -> List<Reply> {
  simulate(only: [], () => tasks.map(calls, call => call.send()))
}

pub fn race(calls: [Call]) -> List<Int> { race_for_replies(calls).map(reply => reply.status()) }

pub fn refusal(reply: Reply) -> Text { "{reply.status()} {reply.text_at("code")}" }

// ## What managers record

pub fn add_manager(name: Str) -> TestClient {
  id = admin().post("/managers", json.object().put("name", name).finish()).int_at("id")
  with_token(name, admin().post("/managers/{id}/token", "").text_at("token"))
}

pub fn add_facility(manager: TestClient, name: Str = "Dock Street", city: Str = "Tulsa") -> Int {
  body = json.object().put("name", name).put("address", "1 Main St").put("city", city).finish()
  manager.post("/facilities", body).int_at("id")
}

pub fn doorway(name: Str, width: Int, height: Int) -> Text {
  json.object()
    .put("kind", "door")
    .put("name", name)
    .put("width", width)
    .put("height", height)
    .finish()
}

pub fn front_door(width: Int = 48) -> Text { doorway("Front door", width, 84) }

pub fn gate(width: Int = 48) -> Text { doorway("Gate", width, 84) }

// This is an inch too narrow for `samples.crates`.
pub fn hatch() -> Text { doorway("Hatch", 29, 80) }

pub fn lift(door_width: Int = 42, cab_depth: Int = 72, name: Str = "Lift") -> Text {
  json.object()
    .put("kind", "elevator")
    .put("name", name)
    .object("door", json.object().put("width", door_width).put("height", 80))
    .object("cab", json.object().put("width", 60).put("depth", cab_depth).put("height", 90))
    .finish()
}

pub fn add_opening(manager: TestClient, facility: Int, body: Str) -> Int {
  manager.post("/facilities/{facility}/openings", body).int_at("id")
}

pub data NewUnit is json.Json {
  label: Text,
  size: Dimensions = Dimensions { width: 60, depth: 120, height: 96 },
  door: Door = Door { width: 48, height: 84 },
  way: List<Int> = [],
  monthly_cents: Int = 9_000,
  vacant: Bool = true,
}

pub fn post_unit(manager: TestClient, facility: Int, unit: NewUnit) -> Reply {
  manager.post("/facilities/{facility}/units", json.encode(unit))
}

pub fn add_unit(manager: TestClient, facility: Int, unit: NewUnit) -> Int {
  post_unit(manager, facility, unit).int_at("id")
}
