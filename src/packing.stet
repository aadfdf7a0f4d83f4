// Packs a customer's list into one unit. This only chooses which piece goes next and how it's
// turned, since loading.stet keeps the layout's rules whatever is chosen.
import ./items { Dimensions, Item, is_allowed_orientation }
import ./layouts { Placement, is_layout, is_sound, pieces_of }
import ./loading { Loading }

// `left_over` has, for each item, the number of its pieces that found no place.
pub data Packing { placements: List<Placement>, left_over: List<Size> }

pub fn Packing.is_complete(self) -> Bool { @left_over.all(count => count == 0) }

pub spec fn Packing.accounts_for(self, items: [Item], room: Dimensions) -> Bool {
  is_sound(@placements, items, room) and adds_up(@placements, @left_over, items)
}

spec fn adds_up(placements: [Placement], left_over: [Size], items: [Item]) -> Bool {
  left_over.size == items.size
    and every at, item in items { pieces_of(placements, at) + left_over[at] == item.quantity }
}

// Which items are placed first. Sturdy ones make a base for the fragile ones, but may break up the
// floor that a large fragile one needs.
type Order = sturdy_first | largest_first

// Which orientation a piece gets, of those that fit a space.
type Stance = most_pieces | narrow | shallow

// Tries each order with each stance. Returns the first packing that's complete, or else the one
// that leaves the fewest pieces over.
pub fn pack(items: [Item], room: Dimensions) -> Packing {
  claim result.accounts_for(items, room)
  claim result.is_complete() == is_layout(result.placements, items, room)

  var best = Packing { placements: [], left_over: quantities(items) }
  for order in Order.all {
    for stance in Stance.all {
      packing = pack_once(items, room, order, stance)
      if packing.is_complete() { return packing }
      if packing.left_over.sum() < best.left_over.sum() { best = packing }
    }
  }

  best
}

fn quantities(items: [Item]) -> List<Size> { items.map(item => Size(item.quantity)) }

// Puts each piece in the first space that can hold it.
fn pack_once(items: [Item], room: Dimensions, order: Order, stance: Stance) -> Packing {
  claim result.accounts_for(items, room)

  var loading = Loading(room), left_over = quantities(items)
  for item in order.arrange(items) {
    invariant adds_up(loading.placements, left_over, items)

    (listed, orientations) = (items[item], items[item].orientations())

    // A space that's too small for one piece is too small for the next, so it's only tried once.
    var at: Size = 0
    while left_over[item] > 0 {
      invariant adds_up(loading.placements, left_over, items)

      at += loading.spaces[at..].find_where(space => listed.fits_in(space.block.size)) else break
      turned = stance.choose(orientations, loading.spaces[at].block.size, left_over[item])
      loading.place(items, item, turned, at)
      left_over[item] -= 1
    }
  }

  Packing { placements: loading.placements, left_over }
}

// Returns the items' positions in the list.
fn Order.arrange(self, items: [Item]) -> List<Size> {
  List.filled_by(items.size, at => Size(at)).sorted_by(at => {
    item = items[at]
    waits = self is :sturdy_first and item.strength is :fragile
    (waits, -item.size.width * item.size.depth * item.size.height)
  })
}

fn Stance.choose(self, orientations: [Dimensions], space: Dimensions, pieces: Size) -> Dimensions {
  proved require any turned in orientations { turned.fits_in(space) }
  claim orientations.has(result) and result.fits_in(space)

  fitting = orientations.filter(turned => turned.fits_in(space))
  fitting.min_by(turned => @cost(turned, space, pieces)) else never
}

// Every stance tries to save floor. They differ over whether rows should be deep or shallow, and
// over whether to plan for the rest of the item's `pieces`.
fn Stance.cost(self, turned: Dimensions, space: Dimensions, pieces: Size) -> (Int, Int, Int) {
  floor = turned.width * turned.depth
  match self {
    :most_pieces => {
      capacity =
        (space.width / turned.width) * (space.depth / turned.depth) * (space.height / turned.height)
      (max(pieces - capacity, 0), floor, turned.depth)
    }
    :narrow => (0, floor, turned.width)
    :shallow => (0, floor, turned.depth)
  }
}
