// The room that it takes to turn things, as a search shows it.
import json { Json }
import keys
import server/scenarios { Reply }
import ./samples { item, size }
import ./scenes { with_server }
import ./search_scenes { layout, search_one_unit }

with scenarios
with Keys, keys.KeyChecks = scenes.test_keys()

fn shown(reply: Reply) -> List<Dimensions> {
  layout(reply, "fits.0.layout").map(piece => piece.size)
}

data Defeat is Json { item: Int, pieces: Int, reason: Text }

// Each item that's named, with its pieces and its reason. This is empty if the unit fits.
fn named(reply: Reply) -> List<(Int, Int, Text)> {
  if reply.int_at("misses.size") == 0 { return [] }
  defeats = json.decode<List<Defeat>>(reply.json_at("misses.0.defeated_by"))
  defeats.map(defeat => (defeat.item, defeat.pieces, defeat.reason))
}

// ## Getting in

const cabinet = item(size(110, 34, 40), upright: true)

test "a cabinet that goes in end first needs a unit as deep as it's long" {
  with_server(() => {
    for depth in [60, 109] {
      found = search_one_unit([cabinet], size(120, depth, 96), 36)
      expect named(found) == [(0, 1, "no_turn")]
      expect found.json_at("misses.0.defeated_by")
        == `[{"item":0,"name":"thing","pieces":1,"reason":"no_turn"}]`
    }

    expect shown(search_one_unit([cabinet], size(120, 110, 96), 36)) == [size(34, 110, 40)]
  })
}

test "no_turn is only given for an item that passes the door and fits the unit" {
  with_server(() => {
    expect shown(search_one_unit([cabinet], size(120, 60, 96), 110)) == [size(110, 34, 40)]
    expect named(search_one_unit([cabinet], size(120, 60, 96), 109)) == [(0, 1, "no_turn")]
    expect named(search_one_unit([cabinet], size(120, 60, 96), 33)) == [(0, 1, "unit_door")]
    expect named(search_one_unit([cabinet], size(100, 60, 96), 36)) == [(0, 1, "unit_size")]
  })
}

test "an item that can't be turned in is named with all its pieces, and nothing is packed" {
  with_server(() => {
    (crates, boxes) = (item(size(110, 34, 34), 3), item(size(18, 18, 16), 500))
    safe = item(size(40, 40, 40), upright: true)
    expect named(search_one_unit([crates, boxes, safe], size(120, 60, 96), 36))
      == [(0, 3, "no_turn"), (2, 1, "unit_door")]
  })
}

test "a ladder that only fits on end needs a door as high as it's long" {
  with_server(() => {
    ladder = item(size(20, 6, 92))
    expect named(search_one_unit([ladder], size(60, 60, 96), 36, 80)) == [(0, 1, "no_turn")]
    expect shown(search_one_unit([ladder], size(60, 60, 96), 36, 92)).size == 1
  })
}

// ## Turning inside

test "a piano that can't be turned between the walls is shown end first" {
  with_server(() => {
    for listed in [size(58, 24, 48), size(24, 58, 48)] {
      piano = item(listed, upright: true, strength: :fragile)
      expect shown(search_one_unit([piano], size(60, 120, 96), 48)) == [size(24, 58, 48)]
    }
  })
}

test "desks are turned in a unit exactly as wide as their diagonal, and not an inch less" {
  with_server(() => {
    desks = item(size(48, 36, 30), 2, upright: true, strength: :fragile)
    expect shown(search_one_unit([desks], size(60, 72, 96), 36))
      == [size(48, 36, 30), size(48, 36, 30)]
    expect named(search_one_unit([desks], size(59, 72, 96), 36)) == [(0, 1, "no_room")]
    expect shown(search_one_unit([desks], size(59, 72, 96), 48)).size == 2
  })
}
