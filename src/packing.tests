import ./items { Strength }
import ./layout_checks
import ./samples { item, open_front, size }

test "boxes fill a unit to the last inch, and one more is left over" {
  expect pack([item(size(12, 12, 12), 400)], size(60, 120, 96), open_front).is_complete()
  expect pack([item(size(12, 12, 12), 401)], size(60, 120, 96), open_front).left_over == [1]
}

test "boxes are turned the way that fits the most" {
  expect pack([item(size(24, 20, 15), 48)], size(48, 80, 90), open_front).is_complete()
}

test "fragile boxes only cover the floor" {
  boxes = item(size(12, 12, 12), 30, strength: :fragile)
  expect pack([boxes], size(60, 60, 96), open_front).left_over == [5]
}

test "several fragile things share the top of a dresser, even if they're listed first" {
  lamps = item(size(20, 20, 30), 3, upright: true, strength: :fragile)
  dresser = item(size(60, 20, 30), upright: true)
  packing = pack([lamps, dresser], size(60, 20, 60), open_front)
  expect packing.placements.map(piece => (piece.item, piece.block.x, piece.block.z))
    == [(1, 0, 0), (0, 0, 30), (0, 20, 30), (0, 40, 30)]
}

test "a large fragile item goes in first, if the sturdy ones would be in its way" {
  sofa = item(size(84, 36, 32), upright: true, strength: :fragile)
  chests = item(size(24, 24, 30), 3, upright: true)
  expect pack([chests, sofa], size(60, 84, 40), open_front).is_complete()
}

test "a tall item is laid down under a low ceiling, unless it must stay upright" {
  expect pack([item(size(20, 20, 90))], size(60, 120, 84), open_front).is_complete()
  expect pack([item(size(20, 20, 90), upright: true)], size(60, 120, 84), open_front).left_over
    == [1]
}

// Small sizes make pieces meet often, and let a test visit every cubic inch.
type Side = Int where 1 <= it <= 5
type Wall = Int where 1 <= it <= 12
data Sample { sides: [Side; 3], quantity: Side, upright: Bool, strength: Strength }

fn Sample.item(self) -> Item {
  item(size(@sides[0], @sides[1], @sides[2]), @quantity, @upright, @strength)
}

test "every packing holds up, inch by inch" (
  samples: List<Sample>,
  walls: [Wall; 3],
  doorway: [Wall; 2],
) {
  belongings = samples.map(sample => sample.item())
  room = size(walls[0], walls[1], walls[2])
  door = Door { width: doorway[0], height: doorway[1] }
  packing = pack(belongings, room, door)
  for at, listed in belongings {
    placed = packing.placements.count(piece => piece.item == at)
    expect placed + packing.left_over[at] == listed.quantity
  }

  layout_checks.expect_sound(packing.placements, belongings, room)
  layout_checks.expect_turnable(packing.placements, belongings, room, door)
}

test "upright pieces fit a unit that has a square of floor for each" (samples: List<Sample>) {
  belongings = samples.first_items(100).map(sample => Item { ..sample.item(), upright: true })
  pieces = belongings.sum(listed => listed.quantity)
  expect pack(belongings, size(5, max(5 * pieces, 1), 5), open_front).is_complete()
}

// Anyone would find this layout, so it doesn't depend on how the packing chooses.
test "like pieces fit a unit that holds them in a plain grid" (
  sample: Sample,
  counts: [Side; 3],
  spare: [Side; 3],
) {
  [across, deep, high] = counts
  layers = if sample.strength is :fragile { 1 } else { high }
  pieces = Item { ..sample.item(), quantity: across * deep * layers }
  for turned in pieces.orientations() {
    room = size(
      across * turned.width + spare[0] - 1,
      deep * turned.depth + spare[1] - 1,
      high * turned.height + spare[2] - 1,
    )

    for door in [open_front, Door { width: turned.width, height: turned.height }] {
      expect pack([pieces], room, door).is_complete()
    }
  }
}

// Anyone would find this one too. The door need be no wider than the stack's upright pieces.
test "a fragile piece and a sturdy one fit a unit that holds one on the other" (
  top: [Side; 3],
  base_height: Side,
  margin: [Side; 2],
  spare: [Side; 4],
) {
  base = size(top[0] + margin[0] - 1, top[1] + margin[1] - 1, base_height)
  room =
    size(base.width + spare[0] - 1, base.depth + spare[1] - 1, base.height + top[2] + spare[2] - 1)
  for under in standing_as(base, :bears_weight) {
    for over in standing_as(size(top[0], top[1], top[2]), :fragile) {
      widest = if under.upright { base.width } else { top[0] }
      door = Door { width: widest + spare[3] - 1, height: room.height }
      expect pack([over, under], room, door).is_complete()
    }
  }
}

// Each way to list and to mark a piece that stands like this.
fn standing_as(measures: Dimensions, strength: Strength) -> List<Item> {
  [measures, size(measures.depth, measures.width, measures.height)].flat_map(listed => {
    [false, true].map(upright => item(listed, upright: upright, strength: strength))
  })
}
