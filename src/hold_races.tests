// Requests that are sent at once, each tried in many orders.
import keys
import tasks
import server/scenarios { Call, move_clock, set_peer, wait }
import ./hold_scenes {
  Ask, customer_of, expired_hold, hold, move_at_last_moment, moving, unit_a, unit_b, with_two_units,
}
import ./samples { crates, item, size }
import ./scenes { hatch, lift, race, visitor }
import ./search_scenes { layout, list_of }

with scenarios
with Keys, keys.KeyChecks = scenes.test_keys()

test "of twenty customers who ask for a unit at once, one gets it" {
  set_time_limit(120s)
  with_two_units(ann => {
    statuses = race(List.filled_by(20, at => Ask(unit_a).request(visitor("192.0.2.{at + 1}"))))
    expect statuses.sorted() == [201] + List.filled(19, 404)
    expect ann.get("/facilities/1/holds").int_at("items.size") == 1
  })
}

// ## A customer and a manager

// With a slow database, this starts the manager's request at each step of the customer's.
fn overlap(customers: Call, managers: Call) -> (Int, Int) {
  step = each(0..=25)
  set_peer("sql", :slow(10ms))
  statuses = tasks.all(
    () => customers.send().status(),
    () => {
      wait(20ms * step)
      managers.send().status()
    },
  )

  // If the manager could still win from the last step, there would be too few.
  expect step < 25 or statuses.0 < 300
  statuses
}

test "a unit is either held, or else shrunk, let, deleted or cut off" {
  set_time_limit(120s)
  (method, path, body, changed, refused) = each(
    ("PATCH", "/units/2", `{"size":{"width":29},"door":{"width":29}}`, 200, 409),
    ("PATCH", "/units/2", `{"vacant":false}`, 200, 404),
    ("DELETE", "/units/2", "", 204, 404),
    ("PUT", "/openings/1", hatch(), 200, 409),
  )

  with_two_units(ann => {
    statuses = overlap(Ask(unit_b).request(), ann.new_request(method, path, body))
    expect statuses == (201, 409) or statuses == (refused, changed)
  })
}

test "a unit that's remeasured while it's being packed is packed again" {
  set_time_limit(120s)
  with_two_units(ann => {
    narrowing = ann.new_request("PATCH", "/units/1", `{"size":{"width":59}}`)
    statuses = overlap(Ask(unit_a).request(), narrowing)
    unit = ann.get("/units/1")
    (width, held) = (unit.int_at("size.width"), ann.get("/holds/{unit.int_at("hold_id")}"))
    expect statuses == (201, if width == 59 { 200 } else { 409 })
    expect layout(held).all(piece => piece.x + piece.size.width <= width)
  })
}

test "a list either grows, or else its unit shrinks" {
  set_time_limit(120s)
  with_two_units(ann => {
    statuses = overlap(
      hold(unit_a).new_request("PUT", "/hold/items", list_of(crates(16))),
      ann.new_request("PATCH", "/units/1", `{"size":{"depth":60}}`),
    )

    after = (layout(ann.get("/holds/1")).size, ann.get("/units/1").int_at("size.depth"))
    expect (statuses, after) == ((200, 409), (16, 120))
      or (statuses, after) == ((409, 200), (5, 60))
  })
}

// The lists behind an opening are tried ahead of the transaction that changes it, so here the
// customer's request starts at each step of the manager's too.
test "a list is either replaced, or else its way is narrowed for the old one" {
  set_time_limit(120s)
  is_manager_first = each(false, true)
  with_two_units(ann => {
    widening = hold(unit_a).new_request("PUT", "/hold/items", list_of([item(size(40, 40, 40))]))
    narrowing = ann.new_request("PUT", "/openings/1", lift(door_width: 30))
    statuses = if is_manager_first {
      overlap(narrowing, widening)
    } else {
      overlap(widening, narrowing)
    }

    expect statuses is (200, 409) | (409, 200)

    shown = ann.get("/holds/1")
    expect (shown.int_at("items.0.size.width"), shown.int_at("unit.way.0.door.width")) is (40, 42)
      | (30, 30)
  })
}

test "as a hold expires, either it's moved in or the next customer gets the unit" {
  set_time_limit(120s)
  with_two_units(ann => {
    until = Clock.now() + 10s
    expect Ask { ..Ask(unit_a), until }.send().status() == 201

    wait(until - Clock.now() - 20ms * each(0..10))
    set_peer("sql", :slow(10ms))
    statuses = tasks.all(
      () => ann.post("/holds/1/move_in", "").status(),
      () => {
        wait(until - Clock.now())
        Ask(unit_a).send().status()
      },
    )

    expect statuses == (200, 404) or statuses == (409, 201)
  })
}

// ## Changing a date

test "as a hold expires, either its date is moved or the next customer gets the unit" {
  set_time_limit(120s)
  with_two_units(_ => {
    statuses = move_at_last_moment(Ask(unit_a).request(visitor("192.0.2.2")))
    expect statuses == (200, 404) or statuses == (409, 201)
  })
}

test "an expired hold either comes back, or else its unit is shrunk, let, deleted or cut off" {
  set_time_limit(120s)
  (method, path, body, changed) = each(
    ("PATCH", "/units/1", `{"size":{"width":59}}`, 200),
    ("PATCH", "/units/1", `{"vacant":false}`, 200),
    ("DELETE", "/units/1", "", 204),
    ("PUT", "/openings/1", hatch(), 200),
  )

  with_two_units(ann => {
    cy = expired_hold(unit_a)

    // Once it's recorded as expired, the manager's change doesn't write the hold's row.
    expect ann.patch("/units/1", `{"label":"A1"}`).status() == 200

    // This opens a second connection. If the customer had to wait for one, the unit could be gone
    // before their token was looked up, which is no race and gets 401.
    _ = tasks.all(() => cy.get("/hold"), () => ann.get("/units/1"))
    statuses = overlap(moving(cy), ann.new_request(method, path, body))
    expect statuses == (200, 409) or statuses == (409, changed)
  })
}

test "a hold that's cancelled or moved in while its date is being changed stays ended" {
  set_time_limit(120s)
  (ending, status) = each(("cancel", "cancelled"), ("move_in", "moved_in"))
  with_two_units(ann => {
    cy = hold(unit_a)
    statuses = overlap(moving(cy), ann.new_request("POST", "/holds/1/{ending}", ""))
    expect statuses == (200, 200) or statuses == (409, 200)
    expect cy.get("/hold").text_at("status") == status
  })
}

test "a new date and a new list that are sent at once are both kept" {
  set_time_limit(120s)
  with_two_units(_ => {
    cy = hold(unit_a)
    before = cy.get("/hold").text_at("until")
    expect race([moving(cy), cy.new_request("PUT", "/hold/items", list_of(crates(16)))])
      == [200, 200]
    after = cy.get("/hold")
    expect after.text_at("until") != before and layout(after).size == 16
  })
}

test "of two expired holds and a new customer who ask for a unit at once, one gets it" {
  set_time_limit(120s)
  with_two_units(ann => {
    cy = expired_hold(unit_a)
    di = customer_of(Ask { ..Ask(unit_a), until: Clock.now() + 1h }.send())
    move_clock(2h)
    statuses = race([moving(cy), moving(di), Ask(unit_a).request(visitor("192.0.2.2"))])
    expect statuses is [200, 409, 404] | [409, 200, 404] | [409, 409, 201]
    expect ann.get("/facilities/1/holds").int_at("items.size") == 1
  })
}
