// A customer's belongings, and the ways in which each may be turned.
import json { Json }
import sql { Row }
import ./names { Name }

pub type Inches = Int where 1 <= it <= 10_000

// As seen from the door: left to right, front to back, and floor to top.
pub data Dimensions is Json, Row { width: Inches, depth: Inches, height: Inches }

pub fn Dimensions.fits_in(self, space: Dimensions) -> Bool {
  @width <= space.width and @depth <= space.depth and @height <= space.height
}

pub const max_pieces = 1_000

pub type Quantity = Int where 1 <= it <= max_pieces
pub type Strength = bears_weight | fragile

// One line of a customer's list, which stands for `quantity` identical pieces. The two marks have
// no defaults, since a wrong guess would either break something or rent too large a unit.
pub data Item is Json {
  name: Name,
  size: Dimensions,
  upright: Bool,
  strength: Strength,
  quantity: Quantity = 1,
}

// A customer's whole list, as a request gives it.
pub type Belongings = List<Item>
  where 1 <= it.size <= 200 and it.sum(item => item.quantity) <= max_pieces,
    "must have 1 to 200 items, and at most 1000 pieces in all"

// The largest body of a request that has a list.
pub const max_list_bytes = 512 << 10

// Whether the item may be turned so that it measures `turned`.
pub spec fn is_allowed_orientation(item: Item, turned: Dimensions) -> Bool {
  Dimensions { width, depth, height } = item.size
  is_standing = turned.height == height and has_base(turned, width, depth)
  is_on_its_back = turned.height == depth and has_base(turned, width, height)
  is_on_its_side = turned.height == width and has_base(turned, depth, height)
  is_standing or (not item.upright and (is_on_its_back or is_on_its_side))
}

spec fn has_base(size: Dimensions, a: Int, b: Int) -> Bool {
  (size.width == a and size.depth == b) or (size.width == b and size.depth == a)
}

pub fn Item.orientations(self) -> List<Dimensions> {
  claim every turned: Dimensions { result.has(turned) == is_allowed_orientation(self, turned) }

  Dimensions { width, depth, height } = @size
  standing: List<Dimensions> = [@size, Dimensions { width: depth, depth: width, height }]
  if @upright { return standing }

  standing + [
    Dimensions { width, depth: height, height: depth },
    Dimensions { width: height, depth: width, height: depth },
    Dimensions { width: depth, depth: height, height: width },
    Dimensions { width: height, depth, height: width },
  ]
}

// Whether one piece would go in the space, if nothing else were there.
pub spec fn fits_alone(item: Item, space: Dimensions) -> Bool {
  any turned: Dimensions {
    is_allowed_orientation(item, turned)
      and turned.width <= space.width
      and turned.depth <= space.depth
      and turned.height <= space.height
  }
}

// The packing asks this of every space for every item, so it tries no orientations. An item fits if
// it does with its shortest side along the space's shortest, and so on.
pub fn Item.fits_in(self, space: Dimensions) -> Bool {
  claim result == fits_alone(self, space)

  prove fits_alone(self, space) == @orientations().any(turned => turned.fits_in(space))

  @size.lined_up(@upright).fits_in(space.lined_up(@upright))
}

// Returns the sides from shortest to longest, leaving the height where it is if `keeps_height`.
fn Dimensions.lined_up(self, keeps_height: Bool) -> Dimensions {
  (short, long) = (min(@width, @depth), max(@width, @depth))
  if keeps_height {
    return Dimensions { width: short, depth: long, height: @height }
  }

  Dimensions {
    width: min(short, @height),
    depth: max(short, min(long, @height)),
    height: max(long, @height),
  }
}
