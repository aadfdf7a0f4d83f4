// Checks a layout one cubic inch at a time, with none of the code or the spec functions that the
// claims use.
import ./items { Dimensions, Item, Strength }
import ./layouts { Placement }
import ./openings { Door }

fn sides(measures: Dimensions) -> List<Int> {
  [Int(measures.width), measures.depth, measures.height].sorted()
}

// Expects each piece to be its real size, inside the room, clear of the others, and standing on the
// floor or on an earlier piece that bears weight.
pub fn expect_sound(placements: [Placement], belongings: [Item], room: Dimensions) {
  var filled = Map<(Int, Int, Int), Strength>()
  for piece in placements {
    (listed, block) = (belongings[piece.item], piece.block)
    expect sides(block.size) == sides(listed.size)
    expect not listed.upright or block.size.height == listed.size.height
    for x in block.x..block.x + block.size.width {
      for y in block.y..block.y + block.size.depth {
        expect block.z == 0 or filled.get((x, y, block.z - 1)) == :bears_weight
        for z in block.z..block.z + block.size.height {
          expect x < room.width and y < room.depth and z < room.height and not filled.has((x, y, z))
          filled[(x, y, z)] = listed.strength
        }
      }
    }
  }
}

// Expects each upright piece to face as it came through the door, or else to have room to turn.
pub fn expect_turnable(placements: [Placement], belongings: [Item], room: Dimensions, door: Door) {
  for piece in placements.filter(piece => belongings[piece.item].upright) {
    Dimensions { width, depth, height } = piece.block.size
    expect min(width, depth) <= door.width and height <= door.height
    if width > door.width {
      expect F64(width).hypot(F64(depth)) <= F64(min(room.width, room.depth))
    }
  }
}
