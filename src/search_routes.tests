import keys
import sql
import tasks
import server/scenarios { Reply, anonymous }
import ./openings { Door }
import ./samples { item, size }
import ./scenes {
  NewUnit, add_facility, add_manager, add_opening, add_unit, front_door, lift, with_server,
}
import ./search_scenes { layout, search_one_unit }

with scenarios
with Keys, keys.KeyChecks = scenes.test_keys()

const sofa: Str = `{"name":"sofa","size":{"width":84,"depth":36,"height":32},`
  + `"upright":true,"strength":"fragile"}`

const boxes: Str = `{"name":"box","size":{"width":20,"depth":20,"height":20},`
  + `"upright":false,"strength":"bears_weight","quantity":2}`

// `options` are more members of the body, each after a comma.
fn ask(listed: [Str], options: Str = "") -> Reply {
  anonymous().post("/search", "\{\"items\":[{listed.join(",")}]{options}\}")
}

fn labels(reply: Reply, list: Str) -> Text {
  List
    .filled_by(reply.int_at("{list}.size"), at => reply.text_at("{list}.{at}.unit.label"))
    .join(" ")
}

test "a search gives the cheapest fits, and what defeated each cheaper unit" {
  with_server(() => {
    ann = add_manager("ann")
    facility = add_facility(ann)
    upstairs =
      [add_opening(ann, facility, lift()), add_opening(ann, facility, front_door())].reversed()
    for unit in [
      NewUnit { label: "dear", monthly_cents: 900 },
      NewUnit { label: "best", monthly_cents: 500, way: [upstairs[0]] },
      NewUnit { label: "snug", monthly_cents: 400, size: size(48, 90, 96) },
      NewUnit { label: "narrow", monthly_cents: 300, door: Door { width: 30, height: 80 } },
      NewUnit { label: "upstairs", monthly_cents: 200, way: upstairs },
      NewUnit { label: "short", monthly_cents: 100, size: size(60, 60, 96) },
      NewUnit { label: "taken", monthly_cents: 50, vacant: false },
      NewUnit { label: "overpriced", monthly_cents: 1_000, size: size(60, 60, 96) },
    ] {
      _ = add_unit(ann, facility, unit)
    }

    found = ask([boxes, sofa])
    expect labels(found, "fits") == "best dear"
    expect found.json_at("fits.0.layout")
      == `[{"item":0,"name":"box","x":0,"y":0,"z":0,"size":{"width":20,"depth":20,"height":20}},`
        + `{"item":0,"name":"box","x":0,"y":0,"z":20,"size":{"width":20,"depth":20,"height":20}},`
        + `{"item":1,"name":"sofa","x":0,"y":20,"z":0,"size":{"width":36,"depth":84,"height":32}}]`

    expect labels(found, "misses") == "short upstairs narrow snug"
    expect found.json_at("misses.0.defeated_by")
      == `[{"item":1,"name":"sofa","pieces":1,"reason":"unit_size"}]`
    expect found.text_at("misses.1.unit.way.0.name") == "Front door"
    expect found.text_at("misses.1.defeated_by.0.reason") == "opening"
    expect found.text_at("misses.1.defeated_by.0.opening.name") == "Lift"
    expect found.text_at("misses.2.defeated_by.0.reason") == "unit_door"
    expect found.text_at("misses.3.defeated_by.0.reason") == "no_room"
    expect labels(ask([boxes, sofa], `,"max_fits":1`), "fits") == "best"
  })
}

test "a case goes on a chest that's left standing, though it isn't marked upright" {
  with_server(() => {
    chest = item(size(48, 30, 30))
    display_case = item(size(48, 30, 20), upright: true, strength: :fragile)
    for door_width in [48, 36] {
      pieces = layout(
        search_one_unit([chest, display_case], size(48, 48, 96), door_width),
        "fits.0.layout",
      )
      expect pieces.map(piece => (Int(piece.item), Int(piece.z), Int(piece.size.height)))
        == [(0, 0, 30), (1, 30, 20)]
    }
  })
}

test "a search sees a corrected opening, and a unit that has been let" {
  with_server(() => {
    ann = add_manager("ann")
    facility = add_facility(ann)
    elevator = add_opening(ann, facility, lift())
    unit = add_unit(ann, facility, NewUnit { label: "A1", way: [elevator] })
    expect labels(ask([sofa]), "misses") == "A1"

    expect ann.put("/openings/{elevator}", lift(cab_depth: 84)).status() == 200
    expect labels(ask([sofa]), "fits") == "A1"

    expect ann.patch("/units/{unit}", `{"vacant":false}`).status() == 200
    expect ask([sofa]).body == `{"fits":[],"misses":[],"miss_count":0}`
  })
}

test "a search covers every manager's units, unless it names a city or a facility" {
  with_server(() => {
    (ann, bo) = (add_manager("ann"), add_manager("bo"))
    _ = add_unit(ann, add_facility(ann, city: "Tulsa"), NewUnit { label: "A" })
    _ = add_unit(bo, add_facility(bo, city: "Reno"), NewUnit { label: "B" })
    _ = add_unit(bo, add_facility(bo, city: "Tulsa"), NewUnit { label: "C" })
    expect labels(ask([sofa]), "fits") == "A B C"
    expect labels(ask([sofa], `,"city":"tulsa "`), "fits") == "A C"
    expect labels(ask([sofa], `,"facility_id":2`), "fits") == "B"
    expect labels(ask([sofa], `,"facility_id":2,"city":"Tulsa"`), "fits") == ""
  })
}

test "a search during a change never sees half of it" {
  with_server(() => {
    ann = add_manager("ann")
    facility = add_facility(ann)
    unit =
      add_unit(ann, facility, NewUnit { label: "A1", way: [add_opening(ann, facility, lift())] })

    // The sofa would only fit with the old depth and the new way.
    replies = tasks.map_index(5, i => {
      if i == 2 {
        ann.patch("/units/{unit}", `{"way":[],"size":{"depth":60}}`)
      } else {
        ask([sofa])
      }
    })

    for i, reply in replies {
      expect reply.status() == 200 and (i == 2 or labels(reply, "misses") == "A1")
    }
  })
}

test "a list has to be measured, marked and within the limits" {
  with_server(() => {
    expect ask([]).status() == 400
    expect ask([sofa.replace(`"width":84`, `"width":0`)]).status() == 400
    expect ask([sofa.replace(`"width":84`, `"width":83.5`)]).status() == 400
    expect ask([sofa.replace(`"upright":true,`, "")]).status() == 400
    expect ask([sofa.replace(`,"strength":"fragile"`, "")]).status() == 400
    expect ask([boxes.replace(`"quantity":2`, `"quantity":1000`)]).status() == 200
    expect ask([boxes.replace(`"quantity":2`, `"quantity":1000`), sofa]).status() == 400
    expect ask(List.filled(200, sofa)).status() == 200
    expect ask(List.filled(201, sofa)).status() == 400
  })
}

test "a full facility's misses come 100 at a time, and a larger area is refused" {
  lockers: sql.Sql = """
    insert into facility (manager_id, name, address, city, city_key)
    values (1, 'a', 'a', 'a', 'a'), (1, 'b', 'b', 'b', 'b');
    insert into unit
      (facility_id, label, width, depth, height, door_width, door_height, monthly_cents, vacant)
    select 1 + n / 5001, n::text, 9, 9, 9, 9, 9, n, true from generate_series(1, 5001) n
    """

  scenes.with_rows([lockers], () => {
    expect ask([sofa]).text_at("code") == "too_many_units"
    first = ask([sofa], `,"facility_id":1`)
    expect first.int_at("miss_count") == 5_000 and first.int_at("misses.size") == 100
    expect labels(ask([sofa], `,"facility_id":1,"skip_misses":4998`), "misses") == "4999 5000"
    expect labels(ask([sofa], `,"facility_id":1,"skip_misses":9999`), "misses") == ""
    expect scenes.post_unit(scenes.admin(), 1, NewUnit { label: "A1" }).text_at("code")
      == "over_quota"
    expect scenes.post_unit(scenes.admin(), 2, NewUnit { label: "A1" }).status() == 201
  })
}
