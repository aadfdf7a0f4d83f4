// The scenes in which the tests of holds begin, and what a customer does in them.
import json { Json }
import tasks
import server/scenarios { Call, Reply, TestClient, move_clock, set_peer, wait }
import ./items { Item }
import ./samples { boxes, crates }
import ./scenes { NewUnit, gate, home, lift, visitor }
import ./search_scenes { search_for }

pub const unit_a = 1
pub const unit_b = 2

// Ann's facility has units A and B, behind an elevator.
pub fn with_two_units(scene: fn(TestClient)) {
  scenes.with_addresses(() => {
    ann = scenes.add_manager("ann")
    facility = scenes.add_facility(ann)
    way = [scenes.add_opening(ann, facility, lift())]
    _ = scenes.add_unit(ann, facility, NewUnit { label: "A", monthly_cents: 6_500, way })
    _ = scenes.add_unit(ann, facility, NewUnit { label: "B", monthly_cents: 8_900, way })
    scene(ann)
  })
}

// Ann's facility has only unit A, behind a gate.
pub fn with_one_unit(scene: fn(TestClient)) {
  scenes.with_addresses(() => {
    ann = scenes.add_manager("ann")
    facility = scenes.add_facility(ann)
    way = [scenes.add_opening(ann, facility, gate())]
    _ = scenes.add_unit(ann, facility, NewUnit { label: "A", monthly_cents: 6_500, way })
    scene(ann)
  })
}

// Adds units like A after B, so that Ann's have the ids from 1 to `last`.
pub fn add_units_up_to(ann: TestClient, last: Int) {
  for id in 3..=last {
    _ = scenes.add_unit(ann, 1, NewUnit { label: "{id}", monthly_cents: 6_500 })
  }
}

pub data Ask is Json {
  unit_id: Int,
  items: List<Item>,
  monthly_cents: Int,
  name: Text = "Cy",
  contact: Text = "555-0100",
  until: Moment,
}

// Five crates until tomorrow. Every unit but B costs what A does.
pub fn Ask.new(unit_id: Int) -> Ask {
  monthly_cents = if unit_id == unit_b { 8_900 } else { 6_500 }
  Ask { unit_id, items: crates(5), monthly_cents, until: Clock.now() + 24h }
}

// One box until tomorrow, at A's price.
pub fn Ask.for_a_box(unit_id: Int = unit_a) -> Ask {
  Ask { ..Ask(unit_id), items: [boxes("kitchen", 1)], monthly_cents: 6_500 }
}

pub fn Ask.request(self, client: TestClient = visitor()) -> Call {
  client.new_request("POST", "/holds", json.encode(self))
}

pub fn Ask.send(self, client: TestClient = visitor()) -> Reply { @request(client).send() }

pub fn customer_of(made: Reply, address: Str = home) -> TestClient {
  visitor(address).with_header("authorization", "Bearer {made.text_at("token")}")
}

// Returns the hold's customer.
pub fn hold(unit_id: Int) -> TestClient { customer_of(Ask(unit_id).send()) }

// Holds the unit, and lets the hold expire an hour ago.
pub fn expired_hold(unit_id: Int) -> TestClient {
  customer = hold(unit_id)
  move_clock(25h)
  customer
}

// The body that moves a hold to this long from now.
pub fn date_in(time: Duration) -> Text { json.object().put("until", Clock.now() + time).finish() }

pub fn moving(customer: TestClient, time: Duration = 48h) -> Call {
  customer.new_request("PUT", "/hold/until", date_in(time))
}

pub fn move(customer: TestClient, time: Duration) -> Reply { moving(customer, time).send() }

// Holds A, and moves its date just before it expires, over a slow database. The rival's request is
// sent at the old date, and so finds the hold expired unless the move has been saved.
pub fn move_at_last_moment(rival: Call) -> (Int, Int) {
  until = Clock.now() + 10s
  cy = customer_of(Ask { ..Ask(unit_a), until }.send())
  wait(until - Clock.now() - 20ms * each(0..15))
  set_peer("sql", :slow(10ms))
  tasks.all(
    () => moving(cy).send().status(),
    () => {
      wait(until - Clock.now())
      rival.send().status()
    },
  )
}

// The labels of the units that a search for five crates offers.
pub fn offered() -> List<Text> {
  found = search_for(crates(5))
  List.filled_by(found.int_at("fits.size"), at => found.text_at("fits.{at}.unit.label"))
}
