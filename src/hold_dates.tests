// A customer changes the date on which their hold ends.
import keys
import server/scenarios { Reply, kill, move_clock, start, wait }
import ./hold_scenes {
  Ask, customer_of, date_in, expired_hold, hold, move, offered, unit_a, unit_b, with_two_units,
}
import ./samples { crates }
import ./scenes { hatch, refusal, visitor }
import ./search_scenes { layout, list_of, search_for }

with scenarios
with Keys, keys.KeyChecks = scenes.test_keys()

// The hold as it was made, without its token, and with the date that `moved` shows.
fn with_new_date(made: Reply, moved: Reply) -> Text {
  made.body
    .replace(`,"token":` + made.json_at("token"), "")
    .replace(made.json_at("until"), moved.json_at("until"))
}

// ## A live hold

test "a hold that's moved later outlasts its old date and a restart, and keeps all else" {
  with_two_units(ann => {
    made = Ask { ..Ask(unit_a), until: Clock.now() + 2s }.send()
    cy = customer_of(made)
    moved = cy.put("/hold/until", `{"until":"2027-03-11T03:00:00-06:00"}`)
    expect moved.status() == 200 and moved.text_at("until") == "2027-03-11T09:00:00Z"
    expect moved.body == with_new_date(made, moved)

    wait(3s)
    for restarts in [false, true] {
      if restarts {
        kill()
        start([])
      }

      expect cy.get("/hold").body == moved.body and offered() == ["B"]
      expect ann.get("/facilities/1/holds").text_at("items.0.until") == moved.text_at("until")
    }
  })
}

test "a hold that's moved earlier expires then, and no other hold moves" {
  with_two_units(_ => {
    (cy, di) = (hold(unit_a), hold(unit_b))
    before = di.get("/hold").body
    expect move(cy, 2s).status() == 200
    wait(3s)
    expect cy.get("/hold").text_at("status") == "expired" and di.get("/hold").body == before
    expect di.post("/hold/cancel", "").status() == 200 and offered() == ["A", "B"]
  })
}

test "a new date has to be in the next 14 days, and leaves the hold's price alone" {
  with_two_units(ann => {
    cy = hold(unit_a)
    expect ann.patch("/units/1", `{"monthly_cents":7000}`).status() == 200
    before = cy.get("/hold").body
    for body in [
      date_in(-1m),
      date_in(24h * 15),
      date_in(24h * 14 + 1m),
      "\{\}",
      `{"until":null}`,
      `{"until":"tomorrow"}`,
      `{"until":"0001-01-01T00:00:00Z"}`,
      `{"until":"9999-12-31T23:59:59Z"}`,
    ] {
      refused = cy.put("/hold/until", body)
      expect refused.status() == 400 and refused.text_at("field") == "until"
    }

    expect cy.get("/hold").body == before
    moved = move(cy, 24h * 13)
    expect moved.status() == 200 and moved.int_at("monthly_cents") == 6_500

    // The 14 days are counted from each change.
    move_clock(24h * 12)
    expect move(cy, 24h * 14).status() == 200
  })
}

test "a hold that was cancelled or moved in has no date to change" {
  with_two_units(ann => {
    (cy, di) = (hold(unit_a), hold(unit_b))
    expect cy.post("/hold/cancel", "").status() == 200
    expect ann.post("/holds/2/move_in", "").status() == 200

    // It's the same once both units are free, and just after the old date.
    for _ in 0..2 {
      for (customer, status) in [(cy, "cancelled"), (di, "moved_in")] {
        before = customer.get("/hold")
        expect refusal(move(customer, 24h)) == "409 hold_ended"
        expect move(customer, -1m).status() == 400
        expect before.text_at("status") == status and customer.get("/hold").body == before.body
      }

      expect ann.patch("/units/2", `{"vacant":true}`).status() == 200
      move_clock(25h)
    }
  })
}

test "only a hold's token changes its date, and that isn't a search" {
  with_two_units(ann => {
    cy = hold(unit_a)
    for stranger in [visitor(), scenes.with_token("eve", "x".repeat(43)), ann, scenes.admin()] {
      expect move(stranger, 48h).status() == 401
    }

    for _ in 0..3 { expect move(cy, 48h).status() == 200 }
    for _ in 1..60 { expect search_for(crates(5), cy).status() == 200 }

    expect search_for(crates(5), cy).status() == 429
    expect move(cy, 72h).status() == 200
  })
}

// ## An expired hold

test "a hold that has just expired comes back as it was, and can be moved in" {
  with_two_units(ann => {
    made = Ask(unit_a).send()
    cy = customer_of(made)
    move_clock(25h)

    // This records that the hold has expired, which nothing has done yet.
    if each(false, true) { expect ann.patch("/units/1", `{"way":[1]}`).status() == 200 }
    expect refusal(cy.put("/hold/items", list_of(crates(5)))) == "409 hold_ended"

    moved = move(cy, 24h)
    expect moved.status() == 200 and moved.body == with_new_date(made, moved)
    expect layout(moved).map(piece => (piece.x, piece.y, piece.z))
      == [(0, 0, 0), (30, 0, 0), (0, 0, 48), (30, 0, 48), (0, 30, 0)]
    expect offered() == ["B"] and ann.get("/units/1").int_at("hold_id") == made.int_at("id")
    expect refusal(ann.patch("/units/1", `{"size":{"width":59}}`)) == "409 unit_held"
    expect ann.post("/holds/1/move_in", "").status() == 200
    expect cy.get("/hold").text_at("status") == "moved_in"
  })
}

test "a hold only comes back for 24 hours" {
  (inside, outside) = each((1m, 1m), (1s, 0s))
  with_two_units(_ => {
    expiry = Clock.now() + 1h
    cy = customer_of(Ask { ..Ask(unit_a), until: expiry + inside }.send())
    di = customer_of(Ask { ..Ask(unit_b), until: expiry - outside }.send())
    move_clock(expiry + 24h - Clock.now())

    before = di.get("/hold")
    expect refusal(move(di, 24h)) == "409 hold_ended"
    expect move(cy, 24h).status() == 200
    expect before.text_at("status") == "expired" and di.get("/hold").body == before.body
  })
}

test "a hold doesn't come back while its unit is held or let, and isn't told which" {
  with_two_units(ann => {
    cy = expired_hold(unit_a)
    di = hold(unit_a)
    before = (cy.get("/hold").body, di.get("/hold").body)
    while_held = move(cy, 24h)
    expect refusal(while_held) == "409 unit_taken"
    expect (cy.get("/hold").body, di.get("/hold").body) == before

    // Nor is it told that a unit that's let has been remeasured.
    expect ann.post("/holds/2/move_in", "").status() == 200
    expect ann.patch("/units/1", `{"size":{"width":59}}`).status() == 200
    expect move(cy, 24h).body == while_held.body and cy.get("/hold").body == before.0

    expect ann.patch("/units/1", `{"size":{"width":60},"vacant":true}`).status() == 200
    expect move(cy, 24h).status() == 200 and di.get("/hold").text_at("status") == "moved_in"
  })
}

test "of two expired holds on a unit, only the first to ask comes back" {
  with_two_units(ann => {
    cy = expired_hold(unit_a)
    di = customer_of(Ask { ..Ask(unit_a), until: Clock.now() + 1h }.send(visitor("192.0.2.2")))
    move_clock(2h)

    (first, second) = if each(false, true) { (di, cy) } else { (cy, di) }
    moved = move(first, 24h)
    expect refusal(move(second, 24h)) == "409 unit_taken"
    expect ann.get("/units/1").int_at("hold_id") == moved.int_at("id")
    expect second.get("/hold").text_at("status") == "expired"
  })
}

test "a hold doesn't come back unless its things still get in and its own layout is still right" {
  (method, path, body) = each(
    ("PATCH", "/units/1", `{"size":{"width":59}}`),  // Another layout would fit this.
    ("PATCH", "/units/1", `{"size":{"depth":59}}`),
    ("PATCH", "/units/1", `{"size":{"height":95}}`),
    ("PATCH", "/units/1", `{"door":{"height":47}}`),
    ("PATCH", "/units/1", `{"way":[1,2]}`),
    ("PUT", "/openings/1", hatch()),
  )

  with_two_units(ann => {
    _ = scenes.add_opening(ann, 1, hatch())
    cy = expired_hold(unit_a)
    before = cy.get("/hold").body
    expect ann.new_request(method, path, body).send().status() == 200
    expect refusal(move(cy, 24h)) == "409 unit_changed"
    expect cy.get("/hold").body == before and not ann.get("/units/1").contains("hold_id")
  })
}

test "a hold comes back to a changed unit that still takes it, with its own price and layout" {
  with_two_units(ann => {
    cy = expired_hold(unit_a)
    before = cy.get("/hold")
    patch = `{"size":{"width":90,"depth":60},"monthly_cents":7000}`
    expect ann.patch("/units/1", patch).status() == 200

    moved = move(cy, 24h)
    expect moved.int_at("unit.size.width") == 90 and moved.int_at("unit.monthly_cents") == 7_000
    for kept in ["monthly_cents", "items", "layout"] {
      expect moved.json_at(kept) == before.json_at(kept)
    }
  })
}

test "an expired hold goes with its unit" {
  with_two_units(ann => {
    cy = expired_hold(unit_a)
    expect ann.delete("/units/1").status() == 204 and move(cy, 24h).status() == 401
  })
}
