// Short ways to write the values that tests use.
import ./items { Dimensions, Inches, Item, Quantity, Strength }
import ./openings { Door, Elevator, Opening }

pub fn size(width: Inches, depth: Inches, height: Inches) -> Dimensions {
  Dimensions { width, depth, height }
}

pub fn item(
  measures: Dimensions,
  quantity: Quantity = 1,
  upright: Bool = false,
  strength: Strength = :bears_weight,
) -> Item {
  Item { name: "thing", size: measures, upright, strength, quantity }
}

pub fn door(width: Inches, height: Inches) -> Opening { :door(Door { width, height }) }

pub fn elevator(width: Inches, height: Inches, cab: Dimensions) -> Opening {
  :elevator(Elevator { door: Door { width, height }, cab })
}

// Any piece that fits a unit goes through this, however it's turned.
pub const open_front = Door { width: 10_000, height: 10_000 }

pub fn crates(quantity: Quantity) -> List<Item> {
  [item(size(30, 30, 48), quantity, upright: true)]
}

// A 60 x 120 x 96 unit holds 24 of these.
pub fn boxes(room: Str, quantity: Quantity) -> Item {
  Item { ..item(size(24, 24, 40), quantity), name: "{room} box" }
}

// The list that takes the most room to show.
pub fn large_list() -> List<Item> {
  List.filled(200, Item { ..item(size(2, 2, 2), 5), name: "📦".repeat(100) })
}
