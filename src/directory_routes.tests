import keys
import server/scenarios { Reply, anonymous }
import ./scenes { add_facility, add_manager, with_server }

with scenarios
with Keys, keys.KeyChecks = scenes.test_keys()

test "anyone can list every manager's facilities, and pick a city in any case" {
  with_server(() => {
    (ann, bo) = (add_manager("ann"), add_manager("bo"))
    _ = add_facility(ann, city: "Tulsa")
    id = add_facility(bo, city: "Évry")
    expect anonymous().get("/directory").int_at("items.size") == 2
    expect anonymous().get("/directory?city=%C3%A9VRY").json_at("items")
      == `[{"id":2,"name":"Dock Street","address":"1 Main St","city":"Évry"}]`

    expect bo.patch("/facilities/{id}", `{"city":"TULSA"}`).status() == 200
    expect anonymous().get("/directory?city=Tulsa").int_at("items.size") == 2
  })
}

fn ids(page: Reply) -> List<Int> {
  List.filled_by(page.int_at("items.size"), at => page.int_at("items.{at}.id"))
}

test "a city's facilities come 100 at a time, by id" {
  with_server(() => {
    ann = add_manager("ann")
    added = List.filled_by(101, _ => add_facility(ann, city: "Tulsa"))
    first = anonymous().get("/directory?city=Tulsa")
    expect ids(first) == added.sorted()[..100]

    last = anonymous().get("/directory?city=Tulsa&after={first.text_at("next")}")
    expect ids(last) == added[100..] and not last.contains(`"next"`)
  })
}
