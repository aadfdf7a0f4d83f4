import keys
import server/scenarios { anonymous }
import ./scenes { add_facility, add_manager, with_server }

with scenarios
with Keys, keys.KeyChecks = scenes.test_keys()

test "anyone can list every manager's facilities, and pick a city in any case" {
  with_server(() => {
    (ann, bo) = (add_manager("ann"), add_manager("bo"))
    _ = add_facility(ann, city: "Tulsa")
    id = add_facility(bo, city: "Évry")
    expect anonymous().get("/directory").int_at("items.size") == 2
    expect anonymous().get("/directory?city=%C3%A9VRY").json_at("items")
      == `[{"id":2,"name":"Dock Street","address":"1 Main St","city":"Évry"}]`

    expect bo.patch("/facilities/{id}", `{"city":"TULSA"}`).status() == 200
    expect anonymous().get("/directory?city=Tulsa").int_at("items.size") == 2
  })
}
