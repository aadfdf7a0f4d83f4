// The scene in which most tests of holds begin. Ann's facility has units A and B, behind an
// elevator.
import json { Json }
import server/scenarios { Reply, TestClient, anonymous, move_clock }
import server/test_db
import ./database
import ./items { Dimensions, Item, Quantity }
import ./main
import ./samples { item, size }
import ./scenes { NewUnit }

pub const unit_a = 1
pub const unit_b = 2

// The server believes a client's x-forwarded-for.
pub fn with_two_units(scene: fn(TestClient)) {
  test_db.run(main.main, database.Migrations.steps, settings: ["STET_BEHIND_PROXY=http"], () => {
    ann = scenes.add_manager("ann")
    facility = scenes.add_facility(ann)
    way = [scenes.add_opening(ann, facility, scenes.lift)]
    _ = scenes.add_unit(ann, facility, NewUnit { label: "A", monthly_cents: 6_500, way })
    _ = scenes.add_unit(ann, facility, NewUnit { label: "B", monthly_cents: 8_900, way })
    scene(ann)
  })
}

// Adds units like A after B, so that Ann's have the ids from 1 to `last`.
pub fn add_units_up_to(ann: TestClient, last: Int) {
  for id in 3..=last {
    _ = scenes.add_unit(ann, 1, NewUnit { label: "{id}", monthly_cents: 6_500 })
  }
}

pub fn crates(quantity: Quantity) -> List<Item> {
  [item(size(30, 30, 48), quantity, upright: true)]
}

// The list whose hold takes the most room to show.
pub fn large_list() -> List<Item> {
  List.filled(200, Item { ..item(size(2, 2, 2), 5), name: "📦".repeat(100) })
}

pub data Ask is Json {
  unit_id: Int,
  items: List<Item>,
  monthly_cents: Int,
  name: Text = "Cy",
  contact: Text = "555-0100",
  until: Moment,
}

// Five crates until tomorrow. Every unit but B costs what A does.
pub fn Ask.new(unit_id: Int) -> Ask {
  monthly_cents = if unit_id == unit_b { 8_900 } else { 6_500 }
  Ask { unit_id, items: crates(5), monthly_cents, until: Clock.now() + 24h }
}

pub const home: Str = "192.0.2.1"

pub fn visitor(address: Str = home) -> TestClient {
  anonymous().with_header("x-forwarded-for", address)
}

pub fn Ask.send(self, client: TestClient = visitor()) -> Reply {
  client.post("/holds", json.encode(self))
}

pub fn customer_of(made: Reply) -> TestClient {
  visitor().with_header("authorization", "Bearer {made.text_at("token")}")
}

pub fn with_key(client: TestClient, key: Str) -> TestClient {
  client.with_header("idempotency-key", key)
}

// Returns the hold's customer.
pub fn hold(unit_id: Int) -> TestClient { customer_of(Ask(unit_id).send()) }

// Holds the unit, and lets the hold expire an hour ago.
pub fn expired_hold(unit_id: Int) -> TestClient {
  customer = hold(unit_id)
  move_clock(25h)
  customer
}

pub fn list_of(belongings: [Item]) -> Text { json.object().put("items", belongings).finish() }

// The body that moves a hold to this long from now.
pub fn date_in(time: Duration) -> Text { json.object().put("until", Clock.now() + time).finish() }

// The labels of the units that a search for five crates offers.
pub fn offered() -> List<Text> {
  found = visitor().post("/search", list_of(crates(5)))
  List.filled_by(found.int_at("fits.size"), at => found.text_at("fits.{at}.unit.label"))
}

pub fn refusal(reply: Reply) -> Text { "{reply.status()} {reply.text_at("code")}" }

pub data Piece is Json { item: Size, name: Text, x: Size, y: Size, z: Size, size: Dimensions }

pub fn layout(shown: Reply) -> List<Piece> { json.decode<List<Piece>>(shown.json_at("layout")) }
