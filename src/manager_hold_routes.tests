import keys
import server/scenarios { wait }
import ./hold_scenes {
  Ask, customer_of, hold, offered, unit_a, unit_b, with_one_unit, with_two_units,
}
import ./samples { boxes }
import ./scenes { NewUnit, refusal }
import ./search_scenes { search_for }

with scenarios
with Keys, keys.KeyChecks = scenes.test_keys()

test "a manager lists a facility's live holds by id, and reads and cancels each" {
  with_two_units(ann => {
    annex = scenes.add_facility(ann)
    elsewhere = scenes.add_unit(ann, annex, NewUnit { label: "C", monthly_cents: 6_500 })
    customers = [unit_b, elsewhere, unit_a].map(hold)
    expect ann.get("/holds/1").body == customers[0].get("/hold").body

    first = ann.get("/facilities/1/holds?limit=1")
    (summary, _) = ann.get("/holds/1").body.cut_text(`,"items"`)
    expect first.json_at("items") == "[{summary}\}]"
    rest = ann.get("/facilities/1/holds?after={first.text_at("next")}")
    expect rest.int_at("items.size") == 1 and rest.text_at("items.0.unit.label") == "A"

    cancelled = ann.post("/holds/1/cancel", "")
    expect cancelled.status() == 200 and cancelled.text_at("status") == "cancelled"
    expect cancelled.body == customers[0].get("/hold").body
    expect ann.get("/facilities/1/holds").json_at("items") == rest.json_at("items")
    expect refusal(ann.post("/holds/1/move_in", "")) == "409 hold_ended"
    expect offered() == ["B"]
  })
}

test "an expired hold can't touch the next one, which moves in, and both go with their unit" {
  with_two_units(ann => {
    made = Ask { ..Ask(unit_a), until: Clock.now() + 2s }.send()
    late = customer_of(made)
    wait(3s)
    expect offered() == ["A", "B"] and ann.get("/facilities/1/holds").int_at("items.size") == 0
    expired = late.get("/hold")
    expect expired.text_at("status") == "expired" and not expired.contains(`"unit"`)
    expect expired.json_at("layout") == made.json_at("layout")
    expect refusal(ann.post("/holds/1/move_in", "")) == "409 hold_ended"

    next = hold(unit_a)
    expect refusal(ann.post("/holds/1/move_in", "")) == "409 hold_ended"
    expect refusal(ann.post("/holds/1/cancel", "")) == "409 hold_ended"
    expect refusal(late.post("/hold/cancel", "")) == "409 hold_ended"
    expect ann.get("/holds/1").body == expired.body
    expect next.get("/hold").text_at("status") == "held"

    moved = ann.post("/holds/2/move_in", "")
    expect moved.status() == 200 and moved.body == next.get("/hold").body
    expect moved.text_at("status") == "moved_in" and not moved.contains(`"unit"`)
    expect moved.json_at("layout") == made.json_at("layout")
    expect ann.get("/units/1").body.ends_with(`"vacant":false}`) and offered() == ["B"]
    expect refusal(next.post("/hold/cancel", "")) == "409 hold_ended"

    expect ann.delete("/units/1").status() == 204
    for id in [1, 2] { expect ann.get("/holds/{id}").status() == 404 }
    for customer in [late, next] { expect customer.get("/hold").status() == 401 }
  })
}

test "moving in leaves the hold and the unit each with its own price" {
  with_one_unit(ann => {
    expect Ask.for_a_box().send().status() == 201
    expect ann.patch("/units/1", `{"monthly_cents":7000}`).status() == 200
    moved = ann.post("/holds/1/move_in", "")
    expect moved.text_at("status") == "moved_in" and moved.int_at("monthly_cents") == 6_500
    expect ann.get("/units/1").body.ends_with(`"monthly_cents":7000,"vacant":false}`)

    expect ann.patch("/units/1", `{"vacant":true}`).status() == 200
    found = search_for([boxes("kitchen", 1)])
    expect found.text_at("fits.0.unit.label") == "A"
    expect found.int_at("fits.0.unit.monthly_cents") == 7_000
  })
}

test "another manager gets 404 for a hold, even the admin, and its customer can't move in" {
  with_two_units(ann => {
    cy = hold(unit_a)
    for (other, status) in [(scenes.add_manager("bo"), 404), (scenes.admin(), 404), (cy, 401)] {
      for reply in [
        other.get("/holds/1"),
        other.post("/holds/1/cancel", ""),
        other.post("/holds/1/move_in", ""),
        other.get("/facilities/1/holds"),
      ] {
        expect reply.status() == status
      }
    }

    expect ann.get("/holds/1").text_at("status") == "held"
  })
}
