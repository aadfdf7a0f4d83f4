// Tries a customer's list on one unit: first the way there, and then the packing.
import ./items { Dimensions, Item, fits_alone }
import ./layouts { Placement, is_layout }
import ./openings { Door, Opening, can_pass }
import ./packing { pack }

// `way` has the doors and elevators between the street and the unit's own door.
pub data Measurements { way: List<Opening>, door: Door, room: Dimensions }

pub type Verdict = fits(List<Placement>) | defeated(List<Defeat>)

// `pieces` is how many of the item's pieces the obstacle stopped.
pub data Defeat { item: Size, pieces: Size, obstacle: Obstacle }

// An opening is known by its position on the way.
pub type Obstacle = opening(Size) | unit_door | unit_size | no_room

pub spec fn takes_everything(unit: Measurements, items: [Item], layout: [Placement]) -> Bool {
  is_layout(layout, items, unit.room) and every item in items { can_reach(item, unit) }
}

spec fn can_reach(item: Item, unit: Measurements) -> Bool {
  can_pass(item, :door(unit.door)) and every opening in unit.way { can_pass(item, opening) }
}

// Whether some item is blamed, and none unfairly.
pub spec fn is_explained(unit: Measurements, items: [Item], defeats: [Defeat]) -> Bool {
  defeats.size > 0 and are_fair(defeats, items, unit)
}

spec fn are_fair(defeats: [Defeat], items: [Item], unit: Measurements) -> Bool {
  every defeat in defeats {
    items.get(defeat.item) is some(item)
      and 1 <= defeat.pieces <= item.quantity
      and stops(defeat.obstacle, item, unit)
  }
}

// A cleverer packing might find room, so `no_room` only says that nothing else is in the item's
// way.
spec fn stops(obstacle: Obstacle, item: Item, unit: Measurements) -> Bool {
  match obstacle {
    :opening(at) => at < unit.way.size and not can_pass(item, unit.way[at])
    :unit_door => not can_pass(item, :door(unit.door))
    :unit_size => not fits_alone(item, unit.room)
    :no_room => can_reach(item, unit) and fits_alone(item, unit.room)
  }
}

pub fn try_unit(unit: Measurements, items: [Item]) -> Verdict {
  claim match result {
    :fits(layout) => takes_everything(unit, items, layout)
    :defeated(defeats) => is_explained(unit, items, defeats)
  }

  var defeats = List<Defeat>()
  for at, item in items {
    invariant if defeats.is_empty() {
      every earlier in items[..at] { stops(:no_room, earlier, unit) }
    }

    obstacle = first_obstacle(item, unit) else continue
    defeats.push(Defeat { item: at, pieces: item.quantity, obstacle })
  }

  if not defeats.is_empty() { return :defeated(defeats) }

  packing = pack(items, unit.room)
  if packing.is_complete() { return :fits(packing.placements) }

  for item, pieces in packing.left_over {
    invariant are_fair(defeats, items, unit)
    invariant if defeats.is_empty() {
      every count in packing.left_over[..item] { count == 0 }
    }

    if pieces > 0 { defeats.push(Defeat { item, pieces, obstacle: :no_room }) }
  }

  :defeated(defeats)
}

// Returns what would stop the item even if it were the only one.
fn first_obstacle(item: Item, unit: Measurements) -> Obstacle? {
  claim stops(result else :no_room, item, unit)

  if unit.way.find_where(opening => not opening.lets_through(item)) is some(at) {
    return :opening(at)
  }

  if not Opening.door(unit.door).lets_through(item) { return :unit_door }
  if not item.fits_in(unit.room) { return :unit_size }
  none
}
