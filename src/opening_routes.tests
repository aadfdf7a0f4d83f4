import keys
import sql
import tasks
import server/scenarios
import ./hold_scenes { Ask, with_one_unit }
import ./scenes { front_door, gate, lift, refusal, with_key, with_server }

with scenarios
with Keys, keys.KeyChecks = scenes.test_keys()

fn with_id(id: Int, body: Str) -> Text { body.replace(`"name"`, "\"id\":{id},\"name\"") }

test "doors and elevators read back as they were recorded or replaced" {
  with_server(() => {
    ann = scenes.add_manager("ann")
    (facility, annex) = (scenes.add_facility(ann), scenes.add_facility(ann))
    _ = scenes.add_opening(ann, annex, lift())
    id = scenes.add_opening(ann, facility, lift())
    expect ann.get("/facilities/{facility}/openings").json_at("items") == "[{with_id(id, lift())}]"
    expect ann.put("/openings/{id}", front_door()).body == with_id(id, front_door())

    expect ann.delete("/facilities/{facility}").status() == 409
    expect ann.delete("/openings/{id}").status() == 204
    expect ann.put("/openings/{id}", front_door()).status() == 404
  })
}

test "an opening needs a facility, and all of its measurements in whole inches" {
  with_server(() => {
    ann = scenes.add_manager("ann")
    expect ann.post("/facilities/1/openings", front_door()).status() == 404
    facility = scenes.add_facility(ann)
    for body in [
      front_door(width: 0),
      front_door().replace(`"width":48`, `"width":47.5`),
      front_door(width: 10_001),
      front_door().replace(`"door"`, `"elevator"`),
      front_door().replace(`"height":84`, `"height":84,"cab":{"width":1,"depth":1,"height":1}`),
      lift().replace(`"depth":72,`, ""),
    ] {
      expect ann.post("/facilities/{facility}/openings", body).status() == 400
    }
  })
}

test "of two requests for a facility's last opening, only one succeeds" {
  nearly_full: Sql = """
    insert into facility (manager_id, name, address, city, city_key) values (1, 'a', 'a', 'a', 'a');
    insert into opening (facility_id, name, door_width, door_height)
    select 1, 'a', 9, 9 from generate_series(1, 499)
    """

  scenes.with_rows([nearly_full], () => {
    statuses =
      tasks.map_index(2, _ => scenes.admin().post("/facilities/1/openings", lift()).status())
    expect statuses.sorted() == [201, 409]
  })
}

test "a refused change frees its key, and a repeat of one that was made gets the first reply" {
  with_one_unit(ann => {
    expect Ask.for_a_box().send().status() == 201
    retrying = with_key(ann, "k")
    expect refusal(retrying.put("/openings/1", gate(width: 23))) == "409 unit_held"
    expect ann.post("/holds/1/cancel", "").status() == 200
    expect retrying.put("/openings/1", gate(width: 23)).status() == 200

    expect ann.put("/openings/1", gate(width: 50)).status() == 200
    repeat = retrying.put("/openings/1", gate(width: 23))
    expect repeat.status() == 200 and repeat.int_at("width") == 23
    expect ann.get("/facilities/1/openings").int_at("items.0.width") == 50
    expect refusal(retrying.put("/openings/1", gate(width: 24))) == "409 key_reused"
  })
}
