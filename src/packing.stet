// Packs a customer's list into one unit. This only chooses which piece goes next and how it's
// turned, since loading.stet keeps the layout's rules whatever is chosen.
import ./items { Dimensions, Item, Strength, is_allowed_orientation, max_pieces }
import ./layouts { Placement, is_layout, is_sound, pieces_of }
import ./loading { Loading }
import ./openings { Door, can_enter }
import ./turning { facings, has_room_for_turns, may_face }

pub type PieceCount = Int where 0 <= it <= max_pieces
type PieceTotal = Int where 0 <= it <= max_pieces * Size.max_items()

// `left_over` has, for each item, the number of its pieces that found no place.
pub data Packing { placements: List<Placement>, left_over: List<PieceCount> }

pub fn Packing.is_complete(self) -> Bool { @left_over.all(count => count == 0) }

fn Packing.pieces_left(self) -> Int { @left_over.sum(count => Int(count)) }

pub spec fn Packing.accounts_for(self, items: [Item], room: Dimensions, door: Door) -> Bool {
  is_sound(@placements, items, room)
    and has_room_for_turns(@placements, items, room, door)
    and adds_up(@placements, @left_over, items)
}

spec fn adds_up(placements: [Placement], left_over: [PieceCount], items: [Item]) -> Bool {
  left_over.size == items.size
    and every at, item in items { pieces_of(placements, at) + left_over[at] == item.quantity }
}

// Whether the unit is deep enough to give every piece a row of its own, however it's turned.
pub spec fn fits_in_single_file(items: [Item], room: Dimensions, door: Door) -> Bool {
  items.sum(item => file_depth(item, room)) <= room.depth
    and every item in items { can_enter(item, door, room) }
}

spec fn file_depth(item: Item, room: Dimensions) -> Int {
  claim result >= 1

  item.quantity * row_depth(item, room)
}

spec fn row_depth(item: Item, room: Dimensions) -> Int {
  Dimensions { width, depth, height } = item.size
  longest = if item.upright { max(width, depth) } else { max(max(width, depth), height) }
  min(longest, room.depth)
}

// Which items are placed first. Sturdy ones make a base for the fragile ones, but may break up the
// floor that a large fragile one needs.
type Order = sturdy_first | largest_first

// Which orientation a piece gets, of those that fit a space.
type Stance = most_pieces | narrow | shallow | standing

// Tries each order with each stance. Returns the first packing that's complete, or else the one
// that leaves the fewest pieces over.
pub fn pack(items: [Item], room: Dimensions, door: Door) -> Packing {
  claim never panics
  claim terminates
  claim result.accounts_for(items, room, door)
  claim result.is_complete() == is_layout(result.placements, items, room)
  claim if fits_in_single_file(items, room, door) { result.is_complete() }

  var best = Packing { placements: [], left_over: quantities(items) }
  lines = group_like_lines(items)
  for order in Order.all {
    for stance in Stance.all {
      packing = pack_once(items, lines, room, door, order, stance)
      if packing.is_complete() { return packing }
      if packing.pieces_left() < best.pieces_left() { best = packing }
    }
  }

  best
}

fn quantities(items: [Item]) -> List<PieceCount> { items.map(item => PieceCount(item.quantity)) }

// Lines that differ only in name and quantity are a group, which is packed as if it were one line.
// So a line is placed along with its group's `first`, and plans for the `later_pieces` on the
// group's lines after it.
data LineInGroup { first: Size, later_pieces: PieceTotal }

// The result has an entry for each line of the list.
fn group_like_lines(items: [Item]) -> List<LineInGroup> {
  claim result.size == items.size

  var first_of = Map<(Dimensions, Bool, Strength), Size>(), lines = List<LineInGroup>()
  for at, item in items {
    invariant every _, first in first_of { first < at }
    invariant every line in lines { line.first < at }

    first = first_of.get_or_insert((item.size, item.upright, item.strength), at)
    lines.push(LineInGroup { first, later_pieces: 0 })
  }

  var pieces = List.filled(items.size, 0)
  for at in reverse 0..items.size {
    lines[at].later_pieces = pieces[lines[at].first]
    pieces[lines[at].first] += items[at].quantity
  }

  lines
}

fn pack_once(
  items: [Item],
  lines: [LineInGroup],
  room: Dimensions,
  door: Door,
  order: Order,
  stance: Stance,
) -> Packing {
  proved require lines.size == items.size
  claim result.accounts_for(items, room, door)
  claim if fits_in_single_file(items, room, door) { result.is_complete() }

  var loading = Loading(room, door), left_over = quantities(items)
  in_order = order.arrange(items, lines)
  spec depths = in_order.map(item => file_depth(items[item], room))
  for done, item in in_order {
    invariant every later in in_order[done..] { left_over[later] == items[later].quantity }
    invariant if fits_in_single_file(items, room, door) {
      depths[done..].sum() <= loading.clear_depth()
        and every earlier in in_order[..done] { left_over[earlier] == 0 }
    }

    left_over[item] = load_item(edit loading, items, item, lines[item].later_pieces, stance)
  }

  Packing { placements: loading.placements, left_over }
}

// Puts each of the item's pieces in the first space that can hold it, and returns how many are
// left.
fn load_item(
  edit loading: Loading,
  items: [Item],
  item: Size,
  later_pieces: PieceTotal,
  stance: Stance,
) -> PieceCount {
  proved require loading.is_safe(items) and item < items.size
  claim loading.is_safe(items)
    and loading.room == old loading.room
    and loading.door == old loading.door
  claim every other in 0..items.size {
    added = pieces_of(loading.placements, other) - pieces_of(old loading.placements, other)
    added == if other == item { items[item].quantity - result } else { 0 }
  }

  // A piece is only left over if no space could hold it.
  claim result == 0 or every space in loading.spaces {
    not can_go(items[item], space.block.size, loading.room, loading.door)
  }

  spec to_spare = (old loading).clear_depth() - file_depth(items[item], (old loading).room)
  claim loading.clear_depth() >= to_spare
  claim if to_spare >= 0 and can_enter(items[item], loading.door, loading.room) { result == 0 }

  (listed, orientations) = (items[item], facings(items[item], loading.room, loading.door))

  // A space that's too small for one piece is too small for the next, so it's only tried once.
  var left: PieceCount = listed.quantity, at: Size = 0
  while left > 0 {
    decreases (left, loading.spaces.size - at)
    invariant every space in loading.spaces[..at] {
      not can_go(listed, space.block.size, loading.room, loading.door)
    }

    // At worst, each piece starts a row in the clear part of the floor.
    invariant loading.clear_depth() >= to_spare + left * row_depth(listed, loading.room)

    // Most of a search's time goes on this scan, so it doesn't ask which way the piece may face.
    at += loading.spaces[at..].find_where(space => listed.fits_in(space.block.size)) else break
    pieces = left + later_pieces
    if stance.choose(listed, orientations, loading.spaces[at].block.size, pieces) is some(turned) {
      loading.place(items, item, turned, at)
      left -= 1
    } else {
      at += 1
    }
  }

  left
}

// Whether one piece would go in the space, facing a way that the unit has room to turn it.
spec fn can_go(item: Item, space: Dimensions, room: Dimensions, door: Door) -> Bool {
  any turned: Dimensions {
    is_allowed_orientation(item, turned)
      and may_face(item, turned, room, door)
      and turned.fits_in(space)
  }
}

// Returns the items' positions in the list.
fn Order.arrange(self, items: [Item], lines: [LineInGroup]) -> List<Size> {
  proved require lines.size == items.size
  claim is_permutation(result, range_list(0, items.size))

  List.filled_by(items.size, at => Size(at)).sorted_by(at => {
    item = items[at]
    waits = self is :sturdy_first and item.strength is :fragile
    (waits, -item.size.width * item.size.depth * item.size.height, lines[at].first)
  })
}

fn Stance.choose(
  self,
  item: Item,
  orientations: [Dimensions],
  space: Dimensions,
  pieces: Int,
) -> Dimensions? {
  claim match result {
    some(chosen) => orientations.has(chosen) and chosen.fits_in(space)
    none => every turned in orientations { not turned.fits_in(space) }
  }

  fitting = orientations.filter(turned => turned.fits_in(space))
  fitting.min_by(turned => @cost(item, turned, space, pieces))
}

// What's wrong with an orientation, from what matters most to what matters least. A stance leaves
// out the parts that it doesn't care about.
data Cost {
  is_laid_down: Bool = false,
  overflow: Int = 0,
  floor: Int,
  side: Int,  // the width or the depth, whichever the stance keeps small
}

Cost is Ordered

// Every stance tries to save floor. They differ over whether rows should be deep or shallow, over
// whether to plan for the rest of the `pieces` like it, and over whether to keep its top as its
// top.
fn Stance.cost(self, item: Item, turned: Dimensions, space: Dimensions, pieces: Int) -> Cost {
  floor = turned.width * turned.depth
  match self {
    :most_pieces => Cost { overflow: overflow(turned, space, pieces), floor, side: turned.depth }
    :narrow => Cost { floor, side: turned.width }
    :shallow => Cost { floor, side: turned.depth }

    // This is narrow, since an upright piece that goes on top may only be able to face end first.
    :standing => Cost {
      is_laid_down: turned.height != item.size.height,
      overflow: overflow(turned, space, pieces),
      floor,
      side: turned.width,
    }
  }
}

// How many of the pieces a grid of them in the space would have no room for.
fn overflow(turned: Dimensions, space: Dimensions, pieces: Int) -> Int {
  capacity =
    (space.width / turned.width) * (space.depth / turned.depth) * (space.height / turned.height)
  max(pieces - capacity, 0)
}
