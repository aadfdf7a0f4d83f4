// Anyone can send anything to POST /search. A body that keeps to README.md's limits gets an answer,
// and any other gets 400.
import json
import keys
import sql
import server/scenarios { anonymous, wait }
import ./items
import ./scenes

with scenarios
with Keys, keys.KeyChecks = scenes.test_keys()

// Each side of a unit is at one end of its range, and so is each opening on the way to half of
// them.
const extreme_units: sql.Sql = """
  insert into facility (manager_id, name, address, city, city_key) values (1, 'a', 'a', 'a', 'a');
  insert into opening (facility_id, name, door_width, door_height, cab_width, cab_depth, cab_height)
  values (1, 'lift', 10000, 10000, 10000, 10000, 10000), (1, 'slot', 1, 1, null, null, null);
  with side (inches) as (values (1), (10000))
  insert into unit
    (facility_id, label, width, depth, height, door_width, door_height, monthly_cents, vacant)
  select 1, concat_ws(' ', w.inches, d.inches, h.inches, cents), w.inches, d.inches, h.inches,
    w.inches, h.inches, cents, true
  from side w, side d, side h, (values (0), (100000000)) price (cents);
  insert into way_step (facility_id, unit_id, position, opening_id)
  select 1, unit.id, opening.id, opening.id from unit, opening where monthly_cents = 0
  """

const valid: Str = `{"items":[{"name":"box","size":{"width":2,"depth":3,"height":4},`
  + `"upright":false,"strength":"fragile","quantity":5}],`
  + `"city":"a","facility_id":1,"max_fits":6,"skip_misses":7}`

// The wait keeps a test under the limit on searches.
fn status_for(body: Str) -> Int {
  wait(2s)
  anonymous().post("/search", body).status()
}

test "each number in a search is accepted to the ends of its range, and no further" {
  scenes.with_rows([extreme_units], () => {
    for (field, usual, low, high) in [
      ("width", 2, 1, 10_000),
      ("depth", 3, 1, 10_000),
      ("height", 4, 1, 10_000),
      ("quantity", 5, 1, 1_000),
      ("max_fits", 6, 1, 20),
      ("skip_misses", 7, 0, 1 << 56),
      ("facility_id", 1, Int.min_value(), Int.max_value()),
    ] {
      member = "\"{field}\":"
      for inside in [low, high] {
        expect status_for(valid.replace("{member}{usual}", "{member}{inside}")) == 200
      }

      for outside in ["{i128(low) - 1}", "{i128(high) + 1}", "1.5", "1e400", `"1"`, "[]", "true"] {
        expect status_for(valid.replace("{member}{usual}", "{member}{outside}")) == 400
      }
    }
  })
}

test "any name or city on one line is searched, and any other is refused" {
  scenes.with_rows([extreme_units], () => {
    for usual in [`"box"`, `"a"`] {
      for name in ["'; drop table unit; --", `%_\"{}`, "\u{fdfa}".repeat(100), "\u{10ffff}"] {
        expect status_for(valid.replace(usual, json.quote(name))) == 200
      }

      for name in [`""`, `"\u0000"`, `"a\nb"`, `"\ud800"`, json.quote("a".repeat(101)), "1"] {
        expect status_for(valid.replace(usual, name)) == 400
      }
    }
  })
}

test "a search that's cut short, misspelled, too deep or too large is refused" {
  scenes.with_rows([extreme_units], () => {
    for end in 0..valid.size { expect status_for(valid[..end]) == 400 }
    expect status_for(valid.replace("quantity", "quantiy")) == 400
    expect status_for(valid.replace("fragile", "Fragile")) == 400
    expect status_for(valid.replace(`"box"`, "[".repeat(100_000))) == 400
    expect status_for(valid.pad_end(512 << 10)) == 200
    expect status_for(valid.pad_end((512 << 10) + 1)) == 413
  })
}

type Lines = List<items.Item> where it.size <= 8

test "any list of items is answered, unless it's empty or has too many pieces" (lines: Lines) {
  scenes.with_rows([extreme_units], () => {
    pieces = lines.sum(line => line.quantity)
    expect status_for(json.object().put("items", lines).put("max_fits", 20).finish())
      == if 1 <= pieces <= 1_000 { 200 } else { 400 }
  })
}
