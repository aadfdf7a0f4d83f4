// Fills a unit one piece at a time, in rows that run from left to right and start at the back wall.
// The top of a piece that bears weight is filled in the same way, before its row goes on.
import ./items { Dimensions, Inches, Item, Strength, is_allowed_orientation }
import ./layouts { Block, Placement, is_inside, is_sound, is_supported, shares_floor, spares }
import ./openings { Door }
import ./turning { has_room_for_turns, may_face }

// An empty block that reaches the ceiling. A piece that goes in one starts a row as deep as itself,
// unless the space is the rest of a row already.
pub data Space { block: Block, is_row: Bool = false }

// The spaces are in the order in which they should be filled.
pub type Loading {
  pub readonly room: Dimensions,
  pub readonly door: Door,
  pub readonly placements: List<Placement>,
  pub readonly spaces: List<Space>,
}

// Whether the pieces so far keep the rules, and would with another in any of the spaces.
pub spec fn Loading.is_safe(self, items: [Item]) -> Bool {
  is_sound(@placements, items, @room)
    and has_room_for_turns(@placements, items, @room, @door)
    and are_apart(@spaces)
    and every space in @spaces { is_usable(space.block, @placements, items, @room) }
}

spec fn is_usable(block: Block, placements: [Placement], items: [Item], room: Dimensions) -> Bool {
  is_inside(block, room)
    and is_supported(block, placements)
    and every piece in placements { spares(block, piece, items) }
}

spec fn are_apart(spaces: [Space]) -> Bool {
  every j in 0..spaces.size {
    every i in 0..j { not shares_floor(spaces[i].block, spaces[j].block) }
  }
}

// The depth of the part of the unit, in front of all the rows, that's empty from wall to wall.
pub spec fn Loading.clear_depth(self) -> Int {
  space = @spaces.last() else return 0
  size = space.block.size
  is_whole = not space.is_row and size.width == @room.width and size.height == @room.height
  if is_whole { size.depth } else { 0 }
}

pub fn Loading.new(room: Dimensions, door: Door) -> Loading {
  whole = Space { block: Block { x: 0, y: 0, z: 0, size: room } }
  Loading { room, door, placements: [], spaces: [whole] }
}

// Puts one piece of an item in the back left corner of the space at position `at`.
pub fn Loading.place(edit self, items: [Item], item: Size, turned: Dimensions, at: Size) {
  proved require @is_safe(items)
  proved require item < items.size and is_allowed_orientation(items[item], turned)
  proved require may_face(items[item], turned, @room, @door)
  proved require at < @spaces.size and turned.fits_in(@spaces[at].block.size)
  claim @is_safe(items) and @room == old @room and @door == old @door
  claim @spaces.size >= at and @spaces[..at] == (old @spaces)[..at]
  claim @clear_depth() >= (old self).clear_depth() - turned.depth
  claim @placements
    == old @placements
      + [Placement { item, block: Block { ..(old @spaces)[at].block, size: turned } }]

  space = @spaces[at]
  piece = Block { ..space.block, size: turned }
  @placements.push(Placement { item, block: piece })

  // There may be thousands of later spaces, so they're only moved once.
  @spaces.replace_range(at, at + 1, space.around(piece, items[item].strength))
}

// ## What's left of a space, once a piece is in its corner

// The top comes first, so that it's filled first.
inline fn Space.around(self, piece: Block, strength: Strength) -> List<Space> {
  var spaces = List<Space>()
  if strength is :bears_weight and @above(piece) is some(rest) { spaces.push(rest) }
  if @right_of(piece) is some(rest) { spaces.push(rest) }
  if @in_front_of(piece) is some(rest) { spaces.push(rest) }
  spaces
}

inline fn Space.in_front_of(self, piece: Block) -> Space? {
  depth = try Inches.of(@block.size.depth - piece.size.depth)
  width = if @is_row { piece.size.width } else { @block.size.width }
  Space {
    block: Block { ..@block, y: piece.front(), size: Dimensions { ..@block.size, width, depth } },
  }
}

inline fn Space.right_of(self, piece: Block) -> Space? {
  width = try Inches.of(@block.size.width - piece.size.width)
  depth = if @is_row { @block.size.depth } else { piece.size.depth }
  size = Dimensions { ..@block.size, width, depth }
  Space { block: Block { ..@block, x: piece.right(), size }, is_row: true }
}

inline fn Space.above(self, piece: Block) -> Space? {
  height = try Inches.of(@block.size.height - piece.size.height)
  Space { block: Block { ..piece, z: piece.top(), size: Dimensions { ..piece.size, height } } }
}
