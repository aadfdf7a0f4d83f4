// A customer changes the date on which their hold ends.
import keys
import server/scenarios { Reply, TestClient, kill, start, wait }
import ./hold_scenes {
  Ask, crates, customer_of, date_in, hold, list_of, offered, refusal, unit_a, unit_b, visitor,
  with_two_units,
}
import ./scenes

with scenarios
with Keys, keys.KeyChecks = scenes.test_keys()

fn move(customer: TestClient, time: Duration) -> Reply {
  customer.put("/hold/until", date_in(time))
}

// The hold as it was made, without its token, and with the date that `moved` shows.
fn with_new_date(made: Reply, moved: Reply) -> Text {
  made.body
    .replace(`,"token":` + made.json_at("token"), "")
    .replace(made.json_at("until"), moved.json_at("until"))
}

// ## A live hold

test "a hold that's moved later outlasts its old date and a restart, and keeps all else" {
  with_two_units(ann => {
    made = Ask { ..Ask(unit_a), until: Clock.now() + 2s }.send()
    cy = customer_of(made)
    moved = cy.put("/hold/until", `{"until":"2027-03-11T03:00:00-06:00"}`)
    expect moved.status() == 200 and moved.text_at("until") == "2027-03-11T09:00:00Z"
    expect moved.body == with_new_date(made, moved)

    wait(3s)
    for restarts in [false, true] {
      if restarts {
        kill()
        start([])
      }

      expect cy.get("/hold").body == moved.body and offered() == ["B"]
      expect ann.get("/facilities/1/holds").text_at("items.0.until") == moved.text_at("until")
    }
  })
}

test "a hold that's moved earlier expires then, and no other hold moves" {
  with_two_units(_ => {
    (cy, di) = (hold(unit_a), hold(unit_b))
    before = di.get("/hold").body
    expect move(cy, 2s).status() == 200
    wait(3s)
    expect cy.get("/hold").text_at("status") == "expired" and di.get("/hold").body == before
    expect di.post("/hold/cancel", "").status() == 200 and offered() == ["A", "B"]
  })
}

test "a new date has to be in the next 14 days, and leaves the hold's price alone" {
  with_two_units(ann => {
    cy = hold(unit_a)
    expect ann.patch("/units/1", `{"monthly_cents":7000}`).status() == 200
    before = cy.get("/hold").body
    for body in [
      date_in(-1m),
      date_in(24h * 15),
      date_in(24h * 14 + 1m),
      "\{\}",
      `{"until":null}`,
      `{"until":"tomorrow"}`,
      `{"until":"0001-01-01T00:00:00Z"}`,
      `{"until":"9999-12-31T23:59:59Z"}`,
    ] {
      refused = cy.put("/hold/until", body)
      expect refused.status() == 400 and refused.text_at("field") == "until"
    }

    expect cy.get("/hold").body == before
    moved = move(cy, 24h * 13)
    expect moved.status() == 200 and moved.int_at("monthly_cents") == 6_500

    // The 14 days are counted from each change.
    scenarios.move_clock(24h * 12)
    expect move(cy, 24h * 14).status() == 200
  })
}

test "a hold that was cancelled or moved in has no date to change" {
  with_two_units(ann => {
    (cy, di) = (hold(unit_a), hold(unit_b))
    expect cy.post("/hold/cancel", "").status() == 200
    expect ann.post("/holds/2/move_in", "").status() == 200

    // It's the same once both units are free, and just after the old date.
    for _ in 0..2 {
      for (customer, status) in [(cy, "cancelled"), (di, "moved_in")] {
        before = customer.get("/hold")
        expect refusal(move(customer, 24h)) == "409 hold_ended"
        expect move(customer, -1m).status() == 400
        expect before.text_at("status") == status and customer.get("/hold").body == before.body
      }

      expect ann.patch("/units/2", `{"vacant":true}`).status() == 200
      scenarios.move_clock(25h)
    }
  })
}

test "only a hold's token changes its date, and that isn't a search" {
  with_two_units(ann => {
    cy = hold(unit_a)
    for stranger in [visitor(), scenes.with_token("eve", "x".repeat(43)), ann, scenes.admin()] {
      expect move(stranger, 48h).status() == 401
    }

    for _ in 0..3 { expect move(cy, 48h).status() == 200 }
    for _ in 1..60 {
      expect cy.post("/search", list_of(crates(5))).status() == 200
    }

    expect cy.post("/search", list_of(crates(5))).status() == 429
    expect move(cy, 72h).status() == 200
  })
}

// A request that began just before the old date sees the same as one after the clock is set back.
test "a hold can't be kept on once its address has made a fifth in its place" {
  with_two_units(ann => {
    hold_scenes.add_units_up_to(ann, 6)
    cy = customer_of(Ask { ..Ask(unit_a), until: Clock.now() + 1h }.send())
    for id in 2..=5 { _ = hold(id) }
    scenarios.move_clock(2h)
    _ = hold(6)
    scenarios.move_clock(-2h)
    expect refusal(move(cy, 48h)) == "409 hold_ended"
    expect ann.get("/facilities/1/holds").int_at("items.size") == 5
  })
}

test "a late retry doesn't bring back an older date" {
  with_two_units(_ => {
    cy = hold(unit_a)
    (retrying, older) = (cy.with_header("idempotency-key", "k"), date_in(1h))
    first = retrying.put("/hold/until", older)
    newer = move(cy, 48h)
    expect retrying.put("/hold/until", older).body == first.body
    expect cy.get("/hold").body == newer.body
  })
}
