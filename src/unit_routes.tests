import keys
import tasks
import server/scenarios { kill, start }
import ./scenes {
  NewUnit, add_facility, add_manager, add_opening, front_door, lift, post_unit, race, with_key,
  with_server,
}

with scenarios
with Keys, keys.KeyChecks = scenes.test_keys()

test "a unit keeps its measurements and the order of its way, across a restart" {
  with_server(() => {
    ann = add_manager("ann")
    facility = add_facility(ann)
    way = [add_opening(ann, facility, lift()), add_opening(ann, facility, front_door())].reversed()
    added = post_unit(ann, facility, NewUnit { label: "A1", way })
    expect added.body
      == `{"id":1,"facility_id":1,"label":"A1",`
        + `"size":{"width":60,"depth":120,"height":96},"door":{"width":48,"height":84},`
        + `"way":[2,1],"monthly_cents":9000,"vacant":true}`

    expect post_unit(ann, facility, NewUnit { label: "A1" }).status() == 409
    expect post_unit(ann, add_facility(ann), NewUnit { label: "A1" }).status() == 201

    kill()
    start([])
    expect ann.get("/units/1").body == added.body
    expect ann.get("/facilities/{facility}/units").json_at("items") == "[{added.body}]"
  })
}

test "a patch changes only what it names, and can't leave a door larger than its wall" {
  with_server(() => {
    ann = add_manager("ann")
    facility = add_facility(ann)
    way = [add_opening(ann, facility, lift()), add_opening(ann, facility, front_door())]
    before = post_unit(ann, facility, NewUnit { label: "A1", way }).body
    for bad in [`{"size":{"width":47}}`, `{"monthly_cents":-1}`, `{"way":[9],"vacant":false}`] {
      expect ann.patch("/units/1", bad).status() == 400
    }

    expect ann.patch("/units/1", `{"size":{"depth":121},"way":[2]}`).status() == 200
    expect ann.get("/units/1").body
      == before.replace(`"depth":120`, `"depth":121`).replace("[1,2]", "[2]")
  })
}

test "a way stays inside its facility, and its openings can't be deleted" {
  with_server(() => {
    ann = add_manager("ann")
    (facility, annex) = (add_facility(ann), add_facility(ann))
    unit = NewUnit { label: "A1", way: [add_opening(ann, facility, lift())] }
    expect post_unit(ann, annex, unit).text_at("field") == "way"

    id = scenes.add_unit(ann, facility, unit)
    expect ann.delete("/openings/1").status() == 409
    expect ann.delete("/units/{id}").status() == 204
    expect ann.delete("/openings/1").status() == 204
  })
}

test "two patches at once both take effect" {
  with_server(() => {
    ann = add_manager("ann")
    id = scenes.add_unit(ann, add_facility(ann), NewUnit { label: "A1" })
    patches = [`{"vacant":false}`, `{"monthly_cents":1}`]
    expect tasks.map_index(2, i => ann.patch("/units/{id}", patches[i]).status()) == [200, 200]
    expect ann.get("/units/{id}").body.ends_with(`"monthly_cents":1,"vacant":false}`)
  })
}

test "a retry adds one whole unit, even if a reply is lost" {
  set_time_limit(120s)
  with_server(() => {
    ann = add_manager("ann")
    facility = add_facility(ann)
    unit = NewUnit { label: "A1", way: [add_opening(ann, facility, lift())] }
    retrying = with_key(ann, "k")
    _ = simulate(only: [:lost_reply], () => post_unit(retrying, facility, unit))
    expect post_unit(retrying, facility, unit).status() == 201

    listed = ann.get("/facilities/{facility}/units")
    expect listed.int_at("items.size") == 1 and listed.json_at("items.0.way") == "[1]"
  })
}

test "another manager gets 404 for each record, even the admin, and changes nothing" {
  with_server(() => {
    ann = add_manager("ann")
    facility = add_facility(ann)
    _ = add_opening(ann, facility, lift())
    _ = scenes.add_unit(ann, facility, NewUnit { label: "A1" })
    paths = ["/facilities", "/facilities/1/openings", "/facilities/1/units"]
    before = paths.map(path => ann.get(path).body)
    for other in [add_manager("bo"), scenes.admin()] {
      for reply in [
        other.patch("/facilities/1", `{"city":"Reno"}`),
        other.delete("/facilities/1"),
        other.get("/facilities/1/openings"),
        other.post("/facilities/1/openings", front_door()),
        other.put("/openings/1", front_door()),
        other.delete("/openings/1"),
        other.get("/facilities/1/units"),
        post_unit(other, facility, NewUnit { label: "A1" }),
        other.get("/units/1"),
        other.patch("/units/1", `{"vacant":false}`),
        other.delete("/units/1"),
      ] {
        expect reply.status() == 404
      }

      // Ann couldn't delete her opening while it was on another manager's way.
      expect post_unit(other, add_facility(other), NewUnit { label: "B1", way: [1] }).status()
        == 400
    }

    expect paths.map(path => ann.get(path).body) == before
  })
}

test "a way has at most 20 openings, and keeps a new order" {
  with_server(() => {
    ann = add_manager("ann")
    facility = add_facility(ann)
    way = List.filled_by(21, _ => add_opening(ann, facility, lift()))
    expect post_unit(ann, facility, NewUnit { label: "A1", way }).status() == 400
    expect post_unit(ann, facility, NewUnit { label: "A1", way: way[..20] }).status() == 201
    for new in ["[1,2]", "[2,1]"] {
      expect ann.patch("/units/1", "\{\"way\":{new}\}").status() == 200
      expect ann.get("/units/1").json_at("way") == new
    }
  })
}

// If both succeeded, a customer could be offered a unit without one of its openings being checked.
test "an opening is either deleted or put on a way, when both are asked at once" {
  set_time_limit(120s)
  with_server(() => {
    ann = add_manager("ann")
    facility = add_facility(ann)
    _ = add_opening(ann, facility, lift())
    _ = scenes.add_unit(ann, facility, NewUnit { label: "A1" })
    statuses = race([
      ann.new_request("PATCH", "/units/1", `{"way":[1]}`),
      ann.new_request("DELETE", "/openings/1", ""),
    ])

    is_on_way = ann.get("/units/1").json_at("way") == "[1]"
    expect statuses == if is_on_way { [200, 409] } else { [400, 204] }
  })
}
