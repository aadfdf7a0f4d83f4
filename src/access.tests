import json
import keys
import server/access_test { Customer }
import server/request_search
import server/scenarios
import server/two_worlds
import ./hold_scenes { Ask }
import ./samples { crates, item, size }
import ./scenes { with_server }
import ./search_scenes { list_of }

with scenarios
with Keys, keys.KeyChecks = scenes.test_keys()

fn set_up_manager(name: Str) -> Customer {
  manager = scenes.add_manager(name)
  facility = scenes.add_facility(manager, name)
  lift = scenes.add_opening(manager, facility, scenes.lift(name: name))
  for number in 1..=2 {
    _ = scenes.add_unit(manager, facility, scenes.NewUnit { label: "{name} {number}", way: [lift] })
  }

  turn_a_page(manager, "/facilities/{facility}/units")
  _ = scenes.add_facility(manager, "{name} annex")
  turn_a_page(manager, "/facilities")
  search(manager, facility)
  Customer { people: [manager], staff: [scenes.admin()], staff_only: ["/managers/*"] }
}

// A manager who has holds, along with the customer of the one that's live.
fn set_up_holds(name: Str) -> Customer {
  without_holds = set_up_manager(name)
  manager = without_holds.people[0]
  facility = manager.get("/facilities").int_at("items.0.id")
  lift = manager.get("/facilities/{facility}/openings").int_at("items.0.id")
  for ending in ["move_in", "cancel"] {
    id = hold_new_unit(manager, facility, lift, "{name} {ending}").int_at("id")
    expect manager.post("/holds/{id}/{ending}", "").status() == 200
  }

  token = hold_new_unit(manager, facility, lift, "{name} held").text_at("token")
  holder = scenes.with_token("{name}'s customer", token)
  expect holder.put("/hold/items", list_of(crates(2))).status() == 200
  expect hold_scenes.move(holder, 48h).status() == 200
  Customer {
    ..without_holds,
    people: [manager, holder],
    refused: [(holder, "/* except /hold /hold/* /holds /search /directory /healthz")],
  }
}

fn hold_new_unit(
  manager: scenarios.TestClient,
  facility: Int,
  lift: Int,
  name: Str,
) -> scenarios.Reply {
  unit = scenes.NewUnit { label: name, way: [lift] }
  ask = Ask(scenes.add_unit(manager, facility, unit))
  Ask { ..ask, name, contact: name, monthly_cents: unit.monthly_cents }.send(scenarios.anonymous())
}

// Generated requests are variations on these, so they use every field, and get a fit, a unit that's
// too full and an elevator that's too small.
fn search(client: scenarios.TestClient, facility: Int) {
  for large in [item(size(9, 9, 9), 2), item(size(40, 40, 40), 7), item(size(99, 9, 9))] {
    body = json.object()
      .put("items", [item(size(20, 20, 30), upright: true, strength: :fragile), large])
      .put("city", "Tulsa")
      .put("facility_id", facility)
      .put("max_fits", 1)
      .put("skip_misses", 1)

    expect client.post("/search", body.finish()).status() == 200
  }
}

// The access test can't make up a cursor, so it has to see a real one.
fn turn_a_page(client: scenarios.TestClient, path: Str) {
  _ = client.get("{path}?after={client.get("{path}?limit=1").text_at("next")}")
}

// This finds each route by itself, and fails if one manager can see or change another's data.
test "each route keeps managers apart" {
  set_time_limit(5m)
  access_test.run(with_server, set_up_holds, [
    :shared("GET /directory"),
    :shared("POST /search"),
    :shared("POST /holds"),
  ])
}

// Each seed is slow however few requests it's given, so slow/more_seeds.py runs the rest of the
// managers' 128.
type SomeSeeds = u8 where it < 32
type FewSeeds = u8 where it < 8

test "no request makes the server panic or fail" (seed: SomeSeeds) {
  set_time_limit(5m)
  request_search.run(with_server, seed, set_up_manager, except: [
    "POST /hold/cancel", "PUT /hold/items", "PUT /hold/until",
  ])
}

test "no request about a hold makes the server panic or fail" (seed: FewSeeds) {
  set_time_limit(15m)
  request_search.run(with_server, seed, set_up_holds)
}

// The access test leaves out the public routes, since they show every manager's rows.
test "nobody else can tell anything about a unit that's let" {
  set_time_limit(5m)
  two_worlds.run(with_server, worlds => {
    (ann, bo) = (scenes.add_manager("ann"), scenes.add_manager("bo"))
    facility = scenes.add_facility(ann)
    way = [scenes.add_opening(ann, facility, scenes.lift())]
    _ = scenes.add_unit(ann, facility, scenes.NewUnit { label: "vacant" })
    cheap = scenes.NewUnit { label: "cheap", monthly_cents: 1, way, vacant: false }
    dear = scenes.NewUnit { label: "dear", size: size(300, 300, 96), vacant: false }
    outsiders = [bo, scenes.admin(), scenarios.anonymous()]
    _ = worlds.secretly_either(
      owner: ann,
      outsiders,
      () => scenes.post_unit(ann, facility, cheap),
      () => scenes.post_unit(ann, facility, dear),
    )

    for outsider in outsiders {
      search(outsider, facility)

      // The elevator is only on a way in one of the worlds.
      _ = outsider.put("/openings/{way[0]}", scenes.front_door())
      _ = outsider.delete("/openings/{way[0]}")
      _ = outsider.delete("/facilities/{facility}")
    }

    _ = scenes.post_unit(bo, facility, cheap)
    _ = scenes.post_unit(bo, scenes.add_facility(bo), scenes.NewUnit { label: "cheap" })
  })
}

test "nobody else can tell a held unit from one that's let" {
  hold_scenes.with_two_units(ann => {
    neighbor = hold_scenes.hold(hold_scenes.unit_b)
    calls = [scenes.add_manager("bo"), neighbor].flat_map(outsider => [
      outsider.new_request("POST", "/search", list_of(crates(17))),
      Ask(hold_scenes.unit_a).request(outsider),
      outsider.new_request("GET", "/hold", ""),
      outsider.new_request("PATCH", "/units/1", `{"vacant":false}`),
      outsider.new_request("DELETE", "/units/1", ""),
      outsider.new_request("PUT", "/openings/1", scenes.lift(door_width: 1)),
    ])

    _ = hold_scenes.hold(hold_scenes.unit_a)
    while_held = calls.map(call => call.send().body)
    expect ann.post("/holds/2/move_in", "").status() == 200
    expect calls.map(call => call.send().body) == while_held
  })
}
