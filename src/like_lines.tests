// A customer lists like boxes on several lines, as by room.
import keys
import server/scenarios
import ./hold_scenes { Ask, customer_of, unit_a, with_one_unit }
import ./items { Item, Quantity }
import ./samples { boxes, item, size }
import ./scenes { NewUnit, refusal }
import ./search_scenes { Piece, layout, list_of, search_for }

with scenarios
with Keys, keys.KeyChecks = scenes.test_keys()

// A holds 24 boxes, and B is twice as wide.
fn with_small_and_large_unit(scene: fn()) {
  scenes.with_server(() => {
    ann = scenes.add_manager("ann")
    facility = scenes.add_facility(ann)
    for unit in [
      NewUnit { label: "A", monthly_cents: 6_500 },
      NewUnit { label: "B", monthly_cents: 12_000, size: size(120, 120, 96) },
    ] {
      _ = scenes.add_unit(ann, facility, unit)
    }

    scene()
  })
}

fn by_room(kitchen: Quantity, bedroom: Quantity) -> List<Item> {
  [boxes("kitchen", kitchen), boxes("bedroom", bedroom)]
}

fn expect_own_lines(pieces: [Piece], belongings: [Item]) {
  expect pieces.size == belongings.sum(listed => listed.quantity)
  for at, listed in belongings {
    expect pieces.count(piece => piece.item == at and piece.name == listed.name) == listed.quantity
  }
}

test "boxes on several lines are offered the unit that holds them on one" {
  lamp = item(size(10, 10, 60), upright: true, strength: :fragile)
  lists: List<List<Item>> = [
    [boxes("kitchen", 24)],
    by_room(12, 12),
    by_room(11, 10),
    List.filled_by(3, at => boxes("room {at}", 8)),
    List.filled_by(24, at => boxes("room {at}", 1)),
    [boxes("kitchen", 12), lamp, boxes("bedroom", 12)],
  ]

  with_small_and_large_unit(() => {
    for belongings in lists {
      found = search_for(belongings)
      expect found.text_at("fits.0.unit.label") == "A" and found.text_at("fits.1.unit.label") == "B"
      expect_own_lines(layout(found, "fits.0.layout"), belongings)
    }

    crowded = search_for(by_room(13, 12))
    expect crowded.int_at("fits.size") == 1 and crowded.text_at("fits.0.unit.label") == "B"
    expect crowded.json_at("misses.0.defeated_by")
      == `[{"item":1,"name":"bedroom box","pieces":1,"reason":"no_room"}]`
  })
}

test "a hold takes boxes on one line or two, unless they're marked differently" {
  with_small_and_large_unit(() => {
    made = Ask { ..Ask(unit_a), items: by_room(12, 12) }.send()
    expect made.status() == 201
    cy = customer_of(made)
    expect cy.put("/hold/items", list_of([boxes("kitchen", 24)])).status() == 200
    split = cy.put("/hold/items", list_of(by_room(12, 12)))
    expect_own_lines(layout(split), by_room(12, 12))

    fragile = Item { ..boxes("bedroom", 12), strength: :fragile }
    refused = cy.put("/hold/items", list_of([boxes("kitchen", 12), fragile]))
    expect refusal(refused) == "409 does_not_fit"
    expect refused.json_at("defeated_by")
      == `[{"item":1,"name":"bedroom box","pieces":8,"reason":"no_room"}]`
  })
}

test "the like boxes that find no room are those on the last lines, each under its own name" {
  with_one_unit(_ => {
    belongings = [boxes("kitchen", 20), boxes("bedroom", 5), boxes("attic", 3)]
    defeats = `[{"item":1,"name":"bedroom box","pieces":1,"reason":"no_room"},`
      + `{"item":2,"name":"attic box","pieces":3,"reason":"no_room"}]`

    found = search_for(belongings)
    expect found.int_at("fits.size") == 0 and found.text_at("misses.0.unit.label") == "A"
    expect found.json_at("misses.0.defeated_by") == defeats

    refused = Ask { ..Ask(unit_a), items: belongings }.send()
    expect refusal(refused) == "409 does_not_fit" and refused.json_at("defeated_by") == defeats
  })
}
