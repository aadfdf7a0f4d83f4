import keys
import server/scenarios { kill, start, wait }
import ./hold_scenes { Ask, customer_of, hold, offered, unit_a, unit_b, with_two_units }
import ./samples { crates, item, size }
import ./scenes { refusal, visitor }
import ./search_scenes { layout, list_of, search_for }

with scenarios
with Keys, keys.KeyChecks = scenes.test_keys()

test "a hold has the search's unit, and its layout in order for carrying in" {
  with_two_units(_ => {
    found = search_for(crates(5))
    held = Ask { ..Ask(unit_a), until: Moment.from_seconds(1_803_920_400) }.send()
    expect held.status() == 201 and held.text_at("token").size >= 32
    expect held.body.starts_with(
      `{"id":1,"status":"held","unit_id":1,"unit":`
        + found.json_at("fits.0.unit")
        + `,"monthly_cents":6500,"name":"Cy","contact":"555-0100","until":"2027-03-01T17:00:00Z",`
    )

    expect held.json_at("items") == json.encode(crates(5))
    expect layout(held).map(piece => (piece.x, piece.y, piece.z))
      == [(0, 0, 0), (30, 0, 0), (0, 0, 48), (30, 0, 48), (0, 30, 0)]
  })
}

test "a held unit is as good as let to everyone but its manager, until the hold expires" {
  with_two_units(ann => {
    expect Ask { ..Ask(unit_a), until: Clock.now() + 1m }.send().status() == 201
    kill()
    start([])

    expect offered() == ["B"]
    expect search_for(crates(5)).int_at("miss_count") == 0
    expect ann.get("/units/1").body.ends_with(`"vacant":true,"hold_id":1}`)
    expect ann.get("/facilities/1/units").json_at("items.0") == ann.get("/units/1").body

    expect ann.patch("/units/2", `{"vacant":false}`).status() == 200
    unknown = Ask(99).send()
    for ask in [Ask(unit_a), Ask { ..Ask(unit_a), monthly_cents: 1 }, Ask(unit_b)] {
      refused = ask.send()
      expect refused.status() == 404 and refused.body == unknown.body
    }

    wait(1m)
    expect offered() == ["A"] and not ann.get("/units/1").contains("hold_id")
    expect Ask(unit_a).send().status() == 201
  })
}

test "a hold needs the unit's price, a list that fits, and a time in the next 14 days" {
  with_two_units(_ => {
    usual = Ask(unit_a)
    crowded = Ask { ..usual, items: crates(17) }
    expect refusal(crowded.send()) == "409 does_not_fit"
    expect crowded.send().json_at("defeated_by")
      == `[{"item":0,"name":"thing","pieces":1,"reason":"no_room"}]`
    expect refusal(Ask { ..crowded, monthly_cents: 6_400 }.send()) == "409 price_changed"
    expect refusal(Ask { ..usual, monthly_cents: 6_600 }.send()) == "409 price_changed"

    sofa = [item(size(84, 36, 32))]
    stuck = Ask { ..usual, items: sofa }.send()
    expect refusal(stuck) == "409 does_not_fit"
    expect stuck.text_at("defeated_by.0.reason") == "opening"
    expect stuck.text_at("defeated_by.0.opening.name") == "Lift"
    expect stuck.json_at("defeated_by") == search_for(sofa).json_at("misses.0.defeated_by")

    for (field, bad) in [
      ("until", Ask { ..usual, until: Clock.now() - 1m }),
      ("until", Ask { ..usual, until: Clock.now() + 24h * 15 }),
      ("until", Ask { ..Ask(99), until: Clock.now() + 24h * 14 + 1m }),
      ("name", Ask { ..usual, name: " " }),
      ("contact", Ask { ..usual, contact: "a".repeat(101) }),
      ("items", Ask { ..usual, items: [] }),
    ] {
      refused = bad.send()
      expect refused.status() == 400 and refused.text_at("field") == field
    }

    expect offered() == ["A", "B"]
    expect Ask { ..usual, until: Clock.now() + 24h * 14 }.send().status() == 201
  })
}

test "a customer reads their own hold after a restart, and cancels it once" {
  with_two_units(_ => {
    (made, other) = (Ask(unit_a).send(), hold(unit_b))
    cy = customer_of(made)
    kill()
    start([])
    expect cy.get("/hold").body == made.body.replace(`,"token":` + made.json_at("token"), "")

    cancelled = cy.post("/hold/cancel", "")
    expect cancelled.status() == 200 and cancelled.text_at("status") == "cancelled"
    expect cancelled.body == cy.get("/hold").body and not cancelled.contains(`"unit"`)
    for kept in ["items", "layout"] { expect cancelled.json_at(kept) == made.json_at(kept) }
    expect refusal(cy.post("/hold/cancel", "")) == "409 hold_ended"

    expect offered() == ["A"] and other.get("/hold").text_at("unit.label") == "B"
    expect other.post("/hold/cancel", "").status() == 200 and offered() == ["A", "B"]
  })
}

test "a hold's token has the customer's routes, and no other token does" {
  with_two_units(ann => {
    cy = hold(unit_a)
    for stranger in [visitor(), scenes.with_token("eve", "x".repeat(43)), ann, scenes.admin()] {
      expect stranger.get("/hold").status() == 401
      expect stranger.post("/hold/cancel", "").status() == 401
    }

    expect cy.get("/facilities").status() == 401
    expect cy.post("/facilities", `{"name":"a","address":"a","city":"a"}`).status() == 401
    expect cy.post("/managers", `{"name":"a"}`).status() == 401
    expect cy.get("/hold").text_at("status") == "held"
    expect cy.get("/directory").status() == 200
  })
}

test "a list is only replaced by one that the unit takes as it's now measured" {
  with_two_units(ann => {
    (cy, other) = (hold(unit_a), hold(unit_b))
    replaced = cy.put("/hold/items", list_of(crates(16)))
    expect replaced.status() == 200 and replaced.json_at("items") == json.encode(crates(16))
    expect layout(replaced).size == 16
    expect layout(replaced).map(piece => (piece.y, piece.z, piece.x)).is_sorted()

    crowded = cy.put("/hold/items", list_of(crates(17)))
    expect refusal(crowded) == "409 does_not_fit"
    expect crowded.text_at("defeated_by.0.reason") == "no_room"
    expect cy.put("/hold/items", list_of([])).status() == 400
    expect ann.put("/hold/items", list_of(crates(1))).status() == 401
    expect cy.get("/hold").body == replaced.body and layout(other.get("/hold")).size == 5

    expect ann.patch("/units/1", `{"size":{"depth":150}}`).status() == 200
    expect layout(cy.put("/hold/items", list_of(crates(17)))).size == 17

    expect cy.post("/hold/cancel", "").status() == 200
    for count in [1, 99] {
      expect refusal(cy.put("/hold/items", list_of(crates(count)))) == "409 hold_ended"
    }
  })
}
