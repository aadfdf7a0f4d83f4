// Tries a customer's list on one unit: first the way there, and then the packing.
import ./items { Dimensions, Item, fits_alone }
import ./layouts { Placement, is_layout }
import ./openings { Door, Elevator, Opening, can_enter, can_pass }
import ./packing { PieceCount, pack }
import ./turning { facings, has_room_for_turns }

// `way` has the doors and elevators between the street and the unit's own door.
pub data Measurements { way: List<Opening>, door: Door, room: Dimensions }

pub type Verdict = fits(List<Placement>) | defeated(List<Defeat>)

// `pieces` is how many of the item's pieces the obstacle stopped.
pub data Defeat { item: Size, pieces: Size, obstacle: Obstacle }

// An opening is known by its position on the way.
pub type Obstacle = opening(Size) | unit_door | unit_size | no_turn | no_room

pub spec fn takes_everything(unit: Measurements, items: [Item], layout: [Placement]) -> Bool {
  is_layout(layout, items, unit.room)
    and has_room_for_turns(layout, items, unit.room, unit.door)
    and every item in items { gets_in(item, unit) }
}

spec fn can_reach(item: Item, unit: Measurements) -> Bool {
  can_pass(item, :door(unit.door)) and passes_all(item, unit.way)
}

spec fn passes_all(item: Item, way: [Opening]) -> Bool {
  every opening in way { can_pass(item, opening) }
}

// Whether some item is blamed, none unfairly or twice, and every one that can't get in.
pub spec fn is_explained(unit: Measurements, items: [Item], defeats: [Defeat]) -> Bool {
  defeats.size > 0
    and are_fair(defeats, items, unit)
    and are_in_order(defeats)
    and every at, item in items { gets_in(item, unit) or names(defeats, at) }
}

spec fn gets_in(item: Item, unit: Measurements) -> Bool {
  passes_all(item, unit.way) and can_enter(item, unit.door, unit.room)
}

spec fn names(defeats: [Defeat], item: Int) -> Bool {
  any defeat in defeats { defeat.item == item }
}

spec fn are_in_order(defeats: [Defeat]) -> Bool {
  every j, later in defeats {
    every i in 0..j { defeats[i].item < later.item }
  }
}

// An item that can't get in loses all of its pieces. Room only runs out if every item can get in.
spec fn are_fair(defeats: [Defeat], items: [Item], unit: Measurements) -> Bool {
  every defeat in defeats {
    items.get(defeat.item) is some(item)
      and stops_first(defeat.obstacle, item, unit)
      and if defeat.obstacle is :no_room {
        1 <= defeat.pieces <= item.quantity and every other in items { gets_in(other, unit) }
      } else {
        defeat.pieces == item.quantity
      }
  }
}

// Whether the obstacle stops the item, and nothing before it does. A cleverer packing might find
// room, so `no_room` only says that nothing else is in the item's way.
spec fn stops_first(obstacle: Obstacle, item: Item, unit: Measurements) -> Bool {
  match obstacle {
    :opening(at) =>
      at < unit.way.size and passes_all(item, unit.way[..at]) and not can_pass(item, unit.way[at])
    :unit_door => passes_all(item, unit.way) and not can_pass(item, :door(unit.door))
    :unit_size => can_reach(item, unit) and not fits_alone(item, unit.room)
    :no_turn => can_reach(item, unit)
      and fits_alone(item, unit.room)
      and not can_enter(item, unit.door, unit.room)
    :no_room => gets_in(item, unit)
  }
}

pub fn try_unit(unit: Measurements, items: [Item]) -> Verdict {
  claim never panics
  claim terminates
  claim match result {
    :fits(layout) => takes_everything(unit, items, layout)
    :defeated(defeats) => is_explained(unit, items, defeats)
  }

  // If everything gets in, the packing alone decides, and what it leaves over is what's named.
  claim if every item in items { gets_in(item, unit) } {
    left_over = pack(items, unit.room, unit.door).left_over
    every at, count in left_over {
      match result {
        :fits(_) => count == 0
        :defeated(defeats) => names(defeats, at) == (count > 0)
          and every defeat in defeats { defeat.item != at or defeat.pieces == count }
      }
    }
  }

  blocked = blocked_items(items, unit)
  if not blocked.is_empty() { return :defeated(blocked) }

  packing = pack(items, unit.room, unit.door)
  if packing.is_complete() {
    :fits(packing.placements)
  } else {
    :defeated(crowded_out(packing.left_over))
  }
}

fn blocked_items(items: [Item], unit: Measurements) -> List<Defeat> {
  claim are_fair(result, items, unit) and are_in_order(result)
  claim every defeat in result { defeat.obstacle is not :no_room }
  claim every at, item in items { gets_in(item, unit) or names(result, at) }

  var defeats = List<Defeat>()
  for at, item in items {
    obstacle = first_obstacle(item, unit) else continue
    defeats.push(Defeat { item: at, pieces: item.quantity, obstacle })
  }

  defeats
}

fn crowded_out(left_over: [PieceCount]) -> List<Defeat> {
  claim are_in_order(result)
  claim every at, pieces in left_over { pieces == 0 or names(result, at) }
  claim every defeat in result {
    defeat.obstacle is :no_room
      and defeat.pieces > 0
      and left_over.get(defeat.item) == defeat.pieces
  }

  var defeats = List<Defeat>()
  for item, pieces in left_over {
    if pieces > 0 { defeats.push(Defeat { item, pieces, obstacle: :no_room }) }
  }

  defeats
}

// Returns what would stop the item even if it were the only one.
fn first_obstacle(item: Item, unit: Measurements) -> Obstacle? {
  claim result != :no_room and stops_first(result else :no_room, item, unit)

  if unit.way.find_where(opening => not opening.lets_through(item)) is some(at) {
    return :opening(at)
  }

  if not Opening.door(unit.door).lets_through(item) { return :unit_door }
  if not item.fits_in(unit.room) { return :unit_size }

  // Like an elevator's cab, a unit has to hold an item as it came through the door.
  as_elevator = Opening.elevator(Elevator { door: unit.door, cab: unit.room })
  if not as_elevator.lets_through(item) { return :no_turn }
  none
}

// ## When a unit changes under a layout that's kept

// Whether a layout that was right for the unit still is. The rules about how the pieces stand on
// each other don't depend on the unit, so they aren't checked again.
pub fn still_takes(unit: Measurements, items: [Item], layout: [Placement]) -> Bool {
  claim every before: Measurements {
    if takes_everything(before, items, layout) { result == takes_everything(unit, items, layout) }
  }

  Measurements { room, door, .. } = unit
  items.all(item => first_obstacle(item, unit) is none) and layout.all(piece => {
    block = piece.block
    block.right() <= room.width
      and block.front() <= room.depth
      and block.top() <= room.height
      and facings(items[piece.item], room, door).has(block.size)
  })
}

pub fn lets_everything_through(opening: Opening, items: [Item]) -> Bool {
  items.all(item => opening.lets_through(item))
}

// So when an opening is corrected, the layouts and the rest of each way needn't be read.
pub proof fn only_the_changed_opening_matters(
  before: Measurements,
  after: Measurements,
  changed: Opening,
  items: [Item],
  layout: [Placement],
) {
  require takes_everything(before, items, layout)
  require after.room == before.room and after.door == before.door and after.way.has(changed)
  require every opening in after.way { opening == changed or before.way.has(opening) }
  claim takes_everything(after, items, layout) == lets_everything_through(changed, items)
}
