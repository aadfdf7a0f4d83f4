import keys
import server/scenarios { kill, start }
import ./hold_scenes {
  Ask, customer_of, hold, offered, refusal, unit_a, unit_b, visitor, with_two_units,
}
import ./scenes { NewUnit }

with scenarios
with Keys, keys.KeyChecks = scenes.test_keys()

test "a customer reads their own hold after a restart, and cancels it once" {
  with_two_units(_ => {
    (made, other) = (Ask(unit_a).send(), hold(unit_b))
    cy = customer_of(made)
    kill()
    start([])
    expect cy.get("/hold").body == made.body.replace(`,"token":` + made.json_at("token"), "")

    cancelled = cy.post("/hold/cancel", "")
    expect cancelled.status() == 200 and cancelled.text_at("status") == "cancelled"
    expect cancelled.body == cy.get("/hold").body and not cancelled.contains(`"unit"`)
    for kept in ["items", "layout"] { expect cancelled.json_at(kept) == made.json_at(kept) }
    expect refusal(cy.post("/hold/cancel", "")) == "409 hold_ended"

    expect offered() == ["A"] and other.get("/hold").text_at("unit.label") == "B"
    expect other.post("/hold/cancel", "").status() == 200 and offered() == ["A", "B"]
  })
}

test "a hold's token has the customer's routes, and no other token does" {
  with_two_units(ann => {
    cy = hold(unit_a)
    for stranger in [visitor(), scenes.with_token("eve", "x".repeat(43)), ann, scenes.admin()] {
      expect stranger.get("/hold").status() == 401
      expect stranger.post("/hold/cancel", "").status() == 401
    }

    expect cy.get("/facilities").status() == 401
    expect cy.post("/facilities", `{"name":"a","address":"a","city":"a"}`).status() == 401
    expect cy.post("/managers", `{"name":"a"}`).status() == 401
    expect cy.get("/hold").text_at("status") == "held"
    expect cy.get("/directory").status() == 200
  })
}

test "cancelling one of an address's five holds makes room for another" {
  with_two_units(ann => {
    for id in 3..=6 {
      _ = scenes.add_unit(ann, 1, NewUnit { label: "{id}", monthly_cents: 6_500 })
    }

    customers = List.filled_by(5, at => hold(at + 1))
    expect refusal(Ask(6).send()) == "429 too_many_holds"
    expect customers[0].post("/hold/cancel", "").status() == 200
    expect Ask(6).send().status() == 201
  })
}
