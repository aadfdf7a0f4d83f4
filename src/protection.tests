import keys
import server/scenarios { Reply, TestClient, move_clock }
import ./hold_scenes { Ask, customer_of, hold, unit_a, unit_b, with_two_units }
import ./samples { item, size }
import ./scenes { hatch, lift, refusal }
import ./search_scenes { layout, list_of }

with scenarios
with Keys, keys.KeyChecks = scenes.test_keys()

fn hold_ids(refused: Reply) -> List<Int> {
  expect refusal(refused) == "409 unit_held"
  json.decode<List<Int>>(refused.json_at("hold_ids"))
}

fn narrow_lift(manager: TestClient, inches: Int) -> Reply {
  manager.put("/openings/1", lift(door_width: inches))
}

test "a held unit takes any change that leaves its layout and its customer's price alone" {
  with_two_units(ann => {
    made = Ask(unit_a).send()
    for patch in [
      `{"monthly_cents":7000}`,
      `{"size":{"depth":60}}`,
      `{"size":{"depth":120}}`,
      `{"way":[],"vacant":true}`,
    ] {
      expect ann.patch("/units/1", patch).int_at("hold_id") == 1
    }

    shown = customer_of(made).get("/hold")
    expect shown.int_at("monthly_cents") == 6_500 and shown.int_at("unit.monthly_cents") == 7_000
    expect shown.json_at("layout") == made.json_at("layout")
  })
}

test "a held unit can't be let, deleted or made too small, and a refusal changes nothing" {
  with_two_units(ann => {
    cy = hold(unit_a)
    _ = scenes.add_opening(ann, 1, hatch())
    before = (ann.get("/units/1").body, cy.get("/hold").body)
    for patch in [
      `{"size":{"depth":59}}`,
      `{"size":{"width":59}}`,
      `{"size":{"height":95}}`,
      `{"door":{"height":47}}`,
      `{"vacant":false}`,
      `{"way":[1,2]}`,
      `{"label":"New","size":{"width":59}}`,
    ] {
      expect hold_ids(ann.patch("/units/1", patch)) == [1]
    }

    expect hold_ids(ann.delete("/units/1")) == [1]
    expect ann.patch("/units/1", `{"way":[9],"vacant":false}`).status() == 400

    bo = scenes.add_manager("bo")
    for reply in [
      bo.delete("/units/1"),
      bo.patch("/units/1", `{"vacant":false}`),
      narrow_lift(bo, 1),
    ] {
      expect reply.status() == 404
    }

    expect (ann.get("/units/1").body, cy.get("/hold").body) == before
  })
}

test "an opening can't be made too small, and each hold that it would break is named" {
  with_two_units(ann => {
    (_, di) = (hold(unit_a), hold(unit_b))
    _ = hold(scenes.add_unit(ann, 1, scenes.NewUnit { label: "Street", monthly_cents: 6_500 }))
    expect narrow_lift(ann, 30).status() == 200
    expect hold_ids(narrow_lift(ann, 29)) == [1, 2]
    expect ann.get("/facilities/1/openings").int_at("items.0.door.width") == 30

    expect di.put("/hold/items", list_of([item(size(18, 18, 16))])).status() == 200
    expect hold_ids(narrow_lift(ann, 29)) == [1]
    expect ann.post("/holds/1/cancel", "").status() == 200
    expect narrow_lift(ann, 29).status() == 200
  })
}

test "a door can only be narrowed if the held pieces could still be turned as they're shown" {
  with_two_units(ann => {
    desks = [item(size(48, 36, 30), 2, upright: true, strength: :fragile)]
    expect hold(unit_a).put("/hold/items", list_of(desks)).status() == 200
    expect ann.post("/holds/1/cancel", "").status() == 200
    expect ann.patch("/units/1", `{"size":{"width":59,"depth":72}}`).status() == 200

    made = Ask { ..Ask(unit_a), items: desks }.send()
    expect layout(made).map(piece => piece.size) == [size(48, 36, 30), size(48, 36, 30)]
    expect hold_ids(ann.patch("/units/1", `{"door":{"width":36}}`)) == [2]
    expect ann.patch("/units/1", `{"door":{"width":36},"size":{"width":60}}`).status() == 200
  })
}

test "an expired hold blocks nothing, and doesn't come back if the clock is then set back" {
  with_two_units(ann => {
    cy = hold(unit_a)
    move_clock(25h)
    changed = match each(0..3) {
      0 => narrow_lift(ann, 29)
      1 => ann.patch("/units/1", `{"size":{"width":59}}`)
      else => ann.patch("/units/1", `{"vacant":false}`)
    }

    expect changed.status() == 200
    move_clock(-25h)
    expect cy.get("/hold").text_at("status") == "expired"
  })
}

test "a unit whose hold has only just expired can be deleted" {
  with_two_units(ann => {
    cy = hold(unit_a)
    move_clock(24h)
    expect ann.delete("/units/1").status() == 204 and cy.get("/hold").status() == 401
  })
}
