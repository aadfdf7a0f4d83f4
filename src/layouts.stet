// What a layout is, and the rules that it has to keep, however it was found.
import json { Json }
import ./items { Dimensions, Item, is_allowed_orientation }

pub type Offset = Int where 0 <= it <= 10_000

// A part of a unit. As seen from the door, x is from the left wall, y is from the back wall, and z
// is from the floor.
pub data Block { x: Offset, y: Offset, z: Offset, size: Dimensions }

pub fn Block.right(self) -> Int { @x + @size.width }
pub fn Block.front(self) -> Int { @y + @size.depth }
pub fn Block.top(self) -> Int { @z + @size.height }

// Where one piece goes. `item` is a position in the customer's list.
pub data Placement is Json { item: Size, block: Block }

pub spec fn is_layout(placements: [Placement], items: [Item], room: Dimensions) -> Bool {
  is_sound(placements, items, room)
    and every at, item in items { pieces_of(placements, at) == item.quantity }
}

pub spec fn pieces_of(placements: [Placement], item: Int) -> Int {
  placements.count(placement => placement.item == item)
}

// All of a layout's rules, except that some pieces may not have been placed yet.
pub spec fn is_sound(placements: [Placement], items: [Item], room: Dimensions) -> Bool {
  each_is_right = every placement in placements {
    placement.item < items.size
      and is_allowed_orientation(items[placement.item], placement.block.size)
      and is_inside(placement.block, room)
      and is_supported(placement.block, placements)
  }

  each_is_right and every later in 0..placements.size {
    every earlier in 0..later { spares(placements[later].block, placements[earlier], items) }
  }
}

pub spec fn is_inside(block: Block, room: Dimensions) -> Bool {
  block.right() <= room.width and block.front() <= room.depth and block.top() <= room.height
}

// Whether the block's whole base is on the floor, or on the top of one piece.
pub spec fn is_supported(block: Block, placements: [Placement]) -> Bool {
  block.z == 0 or any under in placements { rests_on(block, under.block) }
}

pub spec fn rests_on(block: Block, under: Block) -> Bool {
  block.z == under.top()
    and under.x <= block.x
    and block.right() <= under.right()
    and under.y <= block.y
    and block.front() <= under.front()
}

// Whether the block is beside the piece, or else above it while the piece can bear weight.
pub spec fn spares(block: Block, piece: Placement, items: [Item]) -> Bool {
  not shares_floor(block, piece.block)
    or (piece.block.top() <= block.z and items.get(piece.item)?.strength == :bears_weight)
}

// Whether two blocks overlap when they're seen from above.
pub spec fn shares_floor(a: Block, b: Block) -> Bool {
  a.x < b.right() and b.x < a.right() and a.y < b.front() and b.y < a.front()
}

// ## The harm that the rules prevent
// These speak of single cubic inches, so they share none of the comparisons above.

spec fn fills(block: Block, x: Int, y: Int, z: Int) -> Bool {
  0 <= x - block.x < block.size.width
    and 0 <= y - block.y < block.size.depth
    and 0 <= z - block.z < block.size.height
}

pub proof fn nothing_crosses_a_wall(
  placements: [Placement],
  items: [Item],
  room: Dimensions,
  x: Int,
  y: Int,
  z: Int,
) {
  require is_layout(placements, items, room)
  require any piece in placements { fills(piece.block, x, y, z) }
  claim 0 <= x < room.width and 0 <= y < room.depth and 0 <= z < room.height
}

pub proof fn nothing_overlaps(
  placements: [Placement],
  items: [Item],
  room: Dimensions,
  x: Int,
  y: Int,
  z: Int,
) {
  require is_layout(placements, items, room)
  claim every i, a in placements {
    every j, b in placements {
      if fills(a.block, x, y, z) and fills(b.block, x, y, z) { i == j }
    }
  }
}

pub proof fn nothing_is_crushed(
  placements: [Placement],
  items: [Item],
  room: Dimensions,
  x: Int,
  y: Int,
  low: Int,
  high: Int,
) {
  require is_layout(placements, items, room) and low < high
  claim every i, under in placements {
    every j, over in placements {
      if i != j and fills(under.block, x, y, low) and fills(over.block, x, y, high) {
        items[under.item].strength != :fragile
      }
    }
  }
}

pub proof fn nothing_hangs_in_the_air(
  placements: [Placement],
  items: [Item],
  room: Dimensions,
  x: Int,
  y: Int,
  z: Int,
) {
  require is_layout(placements, items, room)
  require z > 0 and any piece in placements { fills(piece.block, x, y, z) }
  claim any piece in placements { fills(piece.block, x, y, z - 1) }
}

pub proof fn nothing_is_tipped_or_shrunk(placements: [Placement], items: [Item], room: Dimensions) {
  require is_layout(placements, items, room)
  claim every piece in placements {
    item = items[piece.item]
    volume(piece.block.size) == volume(item.size)
      and (not item.upright or piece.block.size.height == item.size.height)
  }
}

spec fn volume(size: Dimensions) -> Int { size.width * size.depth * size.height }
