// Which way a piece may face in a unit, given how it had to come through the door. This only asks
// about the empty unit, and a piece that isn't upright is assumed to be free to turn.
import ./items { Dimensions, Item, is_allowed_orientation }
import ./layouts { Placement }
import ./openings { Door, Opening }

pub spec fn has_room_for_turns(
  placements: [Placement],
  items: [Item],
  room: Dimensions,
  door: Door,
) -> Bool {
  every piece in placements {
    piece.item < items.size and may_face(items[piece.item], piece.block.size, room, door)
  }
}

// Whether a piece of the item could be brought to measure `turned`, if that's allowed at all.
pub spec fn may_face(item: Item, turned: Dimensions, room: Dimensions, door: Door) -> Bool {
  Dimensions { width, depth, height } = turned
  diagonal_squared = width * width + depth * depth
  comes_in_so = width <= door.width and height <= door.height
  comes_in_sideways = depth <= door.width and height <= door.height
  can_turn =
    diagonal_squared <= room.width * room.width and diagonal_squared <= room.depth * room.depth

  not item.upright or comes_in_so or (comes_in_sideways and can_turn)
}

// The orientations that a layout may give the item's pieces.
pub fn facings(item: Item, room: Dimensions, door: Door) -> List<Dimensions> {
  claim every turned: Dimensions {
    result.has(turned)
      == (is_allowed_orientation(item, turned) and may_face(item, turned, room, door))
  }

  if not item.upright { return item.orientations() }
  if not Opening.door(door).lets_through(item) { return [] }

  Dimensions { width, depth, .. } = item.size
  wall = min(room.width, room.depth)
  can_turn = width * width + depth * depth <= wall * wall
  item.orientations().filter(turned => can_turn or turned.width <= door.width)
}

// ## The harm that the rule prevents

// A piece that's wider than the door has been turned. Partway round, at the angle whose cosine and
// sine are as `a` is to `b`, it spans (width * a + depth * b) / sqrt(a * a + b * b) between two
// walls. That's never more than there is, at any angle.
pub proof fn nothing_jams_as_it_turns(
  item: Item,
  turned: Dimensions,
  room: Dimensions,
  door: Door,
  a: Int,
  b: Int,
) {
  require item.upright and may_face(item, turned, room, door) and turned.width > door.width

  claim stays_within(turned, a, b, room.width) and stays_within(turned, a, b, room.depth)

  the_diagonal_is_widest(turned, a, b, room.width)  // Between the side walls.
  the_diagonal_is_widest(turned, a, b, room.depth)  // Between the front and the back.
}

spec fn stays_within(turned: Dimensions, a: Int, b: Int, wall: Int) -> Bool {
  span = turned.width * a + turned.depth * b
  span * span <= wall * wall * (a * a + b * b)
}

proof fn the_diagonal_is_widest(turned: Dimensions, a: Int, b: Int, wall: Int) {
  require turned.width * turned.width + turned.depth * turned.depth <= wall * wall
  claim stays_within(turned, a, b, wall)

  Dimensions { width, depth, .. } = turned
  (span, skew) = (width * a + depth * b, width * b - depth * a)

  // The span and the skew are the two legs of the diagonal, so the span can't be the longer.
  prove span * span + skew * skew == (width * width + depth * depth) * (a * a + b * b)
  prove skew * skew >= 0
}
