import sim
import ./layout_checks
import ./packing { pack }
import ./samples { item, open_front, size }

fn corners(layout: [Placement]) -> List<(Int, Int, Int)> {
  layout.map(piece => (Int(piece.block.x), Int(piece.block.y), Int(piece.block.z)))
}

test "a row is carried in before what's stacked on it, and then the next row" {
  packed = pack([item(size(30, 30, 48), 5, upright: true)], size(60, 120, 96), open_front)
  expect corners(in_order(packed.placements))
    == [(0, 0, 0), (30, 0, 0), (0, 0, 48), (30, 0, 48), (0, 30, 0)]
}

test "each piece is carried in after all that it stands on" (_seed: sim.Seed) {
  belongings = List.filled_by(8, _ => {
    item(size(1 + Sim.below(5), 1 + Sim.below(5), 1 + Sim.below(5)), 1 + Sim.below(4))
  })

  room = size(8, 8, 12)
  packed = pack(belongings, room, open_front).placements
  carried = in_order(packed)
  expect carried.size == packed.size and packed.all(piece => carried.has(piece))
  layout_checks.expect_sound(carried, belongings, room)
}
