// Lists a layout in the order in which its pieces are carried in.
import ./items { Dimensions, Item }
import ./layouts { Block, Placement, is_layout, is_sound, rests_on, shares_floor }

// From the back wall forward, then from the floor up, and then from left to right.
pub fn in_order(layout: [Placement]) -> List<Placement> {
  claim is_permutation(result, layout) and is_in_order(result)

  layout.sorted_by(piece => (piece.block.y, piece.block.z, piece.block.x))
}

pub spec fn is_in_order(layout: [Placement]) -> Bool {
  every later in 0..layout.size {
    every earlier in 0..later { not goes_before(layout[later].block, layout[earlier].block) }
  }
}

spec fn goes_before(a: Block, b: Block) -> Bool {
  a.y < b.y or (a.y == b.y and (a.z < b.z or (a.z == b.z and a.x < b.x)))
}

// A layout lists each piece after all that are under it, so this also says that nothing has to be
// slid beneath a piece that's already in.
pub proof fn keeps_the_rules(
  carried: [Placement],
  layout: [Placement],
  items: [Item],
  room: Dimensions,
) {
  require is_layout(layout, items, room)
  require is_permutation(carried, layout) and is_in_order(carried)
  claim is_layout(carried, items, room)

  // A piece is higher than one that's under it, and no farther back, so it's sorted after that one.
  prove every later in 0..layout.size {
    every earlier in 0..later { stays_over(layout[later].block, layout[earlier].block) }
  } by {
    nothing_overhangs(layout, items, room, later)
  }
}

// Whether a block that's over another is no nearer the back wall.
spec fn stays_over(block: Block, under: Block) -> Bool {
  not shares_floor(block, under) or under.y <= block.y
}

// Whatever is under a piece is either the one that it stands on, or under that one too.
proof fn nothing_overhangs(layout: [Placement], items: [Item], room: Dimensions, at: Int) {
  require is_sound(layout, items, room) and 0 <= at < layout.size
  decreases at
  claim every earlier in 0..at { stays_over(layout[at].block, layout[earlier].block) }

  if layout.find_where(under => rests_on(layout[at].block, under.block)) is some(base) {
    nothing_overhangs(layout, items, room, base)
  }
}
