// Helpers for the tests that run the real server beside an empty database, on a simulated network
// and clock.
import json
import keys { FakeKeys }
import sql
import server/db { Schema }
import server/scenarios { TestClient, as_user }
import server/test_db
import ./database
import ./items { Dimensions }
import ./main
import ./openings { Door }

const admin_token: Str = "the admin's token for tests"

// The test database accepts any client, so its password is empty.
pub fn test_keys() -> FakeKeys {
  FakeKeys.with_keys([("DATABASE_URL", "".bytes), ("ADMIN_TOKEN", admin_token.bytes)])
}

pub fn with_server(scene: fn()) { with_rows([], scene) }

pub fn with_rows(inserts: [Sql], scene: fn()) {
  test_db.run(main.main, database.Migrations.steps, inserts: inserts, scene)
}

pub fn with_token(name: Str, token: Str) -> TestClient {
  as_user(name).with_header("authorization", "Bearer {token}")
}

pub fn admin() -> TestClient { with_token("admin", admin_token) }

pub fn add_manager(name: Str) -> TestClient {
  id = admin().post("/managers", json.object().put("name", name).finish()).int_at("id")
  with_token(name, admin().post("/managers/{id}/token", "").text_at("token"))
}

pub fn add_facility(manager: TestClient, name: Str = "Dock Street", city: Str = "Tulsa") -> Int {
  body = json.object().put("name", name).put("address", "1 Main St").put("city", city).finish()
  manager.post("/facilities", body).int_at("id")
}

pub const front_door: Str = `{"kind":"door","name":"Front door","width":48,"height":84}`

pub const lift: Str = `{"kind":"elevator","name":"Lift","door":{"width":42,"height":80},`
  + `"cab":{"width":60,"depth":72,"height":90}}`

pub fn add_opening(manager: TestClient, facility: Int, body: Str) -> Int {
  manager.post("/facilities/{facility}/openings", body).int_at("id")
}

pub data NewUnit is json.Json {
  label: Text,
  size: Dimensions = Dimensions { width: 60, depth: 120, height: 96 },
  door: Door = Door { width: 48, height: 84 },
  way: List<Int> = [],
  monthly_cents: Int = 9_000,
  vacant: Bool = true,
}

pub fn post_unit(manager: TestClient, facility: Int, unit: NewUnit) -> scenarios.Reply {
  manager.post("/facilities/{facility}/units", json.encode(unit))
}

pub fn add_unit(manager: TestClient, facility: Int, unit: NewUnit) -> Int {
  post_unit(manager, facility, unit).int_at("id")
}
