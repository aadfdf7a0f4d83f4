// Doors and elevators, and what can pass through them.
import json { Json }
import sql { Row }
import ./items { Dimensions, Inches, Item, is_allowed_orientation }

pub data Door is Json { width: Inches, height: Inches }

pub Door is Row {
  width as "door_width"
  height as "door_height"
}

pub data Elevator { door: Door, cab: Dimensions }

pub type Opening = door(Door) | elevator(Elevator)
pub Opening is Json { tag = :member("kind") }

// A piece travels along its depth, so a door only limits its width and its height.
fn Door.admits(self, turned: Dimensions) -> Bool {
  turned.width <= @width and turned.height <= @height
}

// A piece rides an elevator as it came through the door, since a cab may have no room to turn it.
fn Opening.admits(self, turned: Dimensions) -> Bool {
  match self {
    :door(door) => door.admits(turned)
    :elevator(elevator) => elevator.door.admits(turned) and turned.fits_in(elevator.cab)
  }
}

pub fn Opening.lets_through(self, item: Item) -> Bool {
  claim result == can_pass(item, self)

  item.orientations().any(turned => @admits(turned))
}

pub spec fn can_pass(item: Item, opening: Opening) -> Bool {
  any turned: Dimensions {
    is_allowed_orientation(item, turned) and clears(turned, opening)
  }
}

// Whether the item can go through a unit's door and stand inside, without being turned in between.
pub spec fn can_enter(item: Item, door: Door, room: Dimensions) -> Bool {
  any turned: Dimensions {
    is_allowed_orientation(item, turned)
      and turned.width <= min(door.width, room.width)
      and turned.height <= min(door.height, room.height)
      and turned.depth <= room.depth
  }
}

spec fn clears(turned: Dimensions, opening: Opening) -> Bool {
  match opening {
    :door(door) => turned.width <= door.width and turned.height <= door.height
    :elevator(Elevator { door, cab }) => turned.width <= min(door.width, cab.width)
      and turned.height <= min(door.height, cab.height)
      and turned.depth <= cab.depth
  }
}
