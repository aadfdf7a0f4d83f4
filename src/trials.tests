import ./samples { door, elevator, item, size }

fn five_by_five(way: [Opening]) -> Measurements {
  Measurements { way, door: Door { width: 36, height: 80 }, room: size(60, 60, 96) }
}

const box = item(size(12, 12, 12))

test "each item that can't get in is named, with the first thing that stops it" {
  unit = five_by_five([door(48, 84), elevator(42, 84, size(60, 72, 90))])
  belongings = [
    box,
    item(size(50, 50, 50), 2),
    item(size(100, 30, 30)),
    item(size(40, 40, 40)),
    item(size(70, 30, 30), upright: true),
    item(size(20, 6, 82), 4),
  ]

  expect try_unit(unit, belongings) == :defeated([
    Defeat { item: 1, pieces: 2, obstacle: :opening(0) },
    Defeat { item: 2, pieces: 1, obstacle: :opening(1) },
    Defeat { item: 3, pieces: 1, obstacle: :unit_door },
    Defeat { item: 4, pieces: 1, obstacle: :unit_size },
    Defeat { item: 5, pieces: 4, obstacle: :no_turn },
  ])
}

test "a full unit names the pieces that are left over" {
  expect try_unit(five_by_five([]), [item(size(30, 30, 48), 8), item(size(12, 12, 12), 3)])
    == :defeated([Defeat { item: 1, pieces: 3, obstacle: :no_room }])
}

test "an item may be turned another way for each opening" {
  expect try_unit(five_by_five([door(10, 40), door(40, 10)]), [item(size(50, 40, 10))]) is :fits(_)
}

test "one piece fits a unit and a door of exactly its size" (piece: Item) {
  unit = Measurements {
    way: [],
    door: Door { width: piece.size.width, height: piece.size.height },
    room: piece.size,
  }

  expect try_unit(unit, [Item { ..piece, quantity: 1 }]) is :fits([_])
}
