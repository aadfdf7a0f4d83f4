// NOTES.md's rules, worked out the slow way for search_model.tests and hold_model.tests. This only
// asks the real code how it packs a unit, since no rule says that. Keep it apart from that code.
import format { Flat }
import json { Json }
import server/scenarios { Reply }
import ./items { Dimensions, Item }
import ./layout_checks
import ./layouts { Block, Placement }
import ./openings { Door, Opening }
import ./packing
import ./samples { size }
import ./search_scenes { Piece }

// ## The API's shapes, as README.md gives them

pub data Search is Json {
  items: List<Item>,
  city: Text?,
  facility_id: Int?,
  max_fits: Size,
  skip_misses: Size,
}

pub data Results is Json { fits: List<Fit>, misses: List<Miss>, miss_count: Int }
pub data Fit is Json { unit: Unit, layout: List<Piece> }
pub data Miss { unit: Unit, defeated_by: List<Defeat> }

pub data Defeat is Json {
  item: Int,
  name: Text,
  pieces: Int,
  reason: Text,
  opening: Passage? = none,
}

pub data Facility { id: Int, name: Text, address: Text, city: Text }
pub data Passage { id: Int, name: Text, opening: Flat<Opening> }
pub data NewPassage is Json { name: Text, opening: Flat<Opening> }

pub data Unit {
  id: Int,
  label: Text,
  monthly_cents: Int,
  size: Dimensions,
  door: Door,
  way: List<Passage>,
  facility: Facility,
}

// ## The rules

fn turns(item: Item) -> List<Dimensions> {
  sides = [item.size.width, item.size.depth, item.size.height]
  var found = List<Dimensions>()
  for across in 0..3 {
    for up in 0..3 {
      if across != up and (up == 2 or not item.upright) {
        found.push(size(sides[across], sides[3 - across - up], sides[up]))
      }
    }
  }

  found
}

// Whether one orientation of the item is within every one of the bounds.
fn is_within(item: Item, bounds: [Dimensions]) -> Bool {
  turns(item).any(turned => bounds.all(bound => {
    turned.width <= bound.width and turned.depth <= bound.depth and turned.height <= bound.height
  }))
}

fn tunnel(doorway: Door) -> Dimensions { size(doorway.width, 10_000, doorway.height) }

fn passes(item: Item, opening: Opening) -> Bool {
  match opening {
    :door(doorway) => is_within(item, [tunnel(doorway)])
    :elevator(lift) => is_within(item, [tunnel(lift.door), lift.cab])
  }
}

fn defeats(belongings: [Item], unit: Unit) -> List<Defeat> {
  var found = List<Defeat>()
  for at, item in belongings {
    stopped = Defeat { item: at, name: item.name, pieces: item.quantity, reason: "opening" }
    if unit.way.first_where(passage => not passes(item, passage.opening.value)) is some(passage) {
      found.push(Defeat { ..stopped, opening: passage })
    } else if not is_within(item, [tunnel(unit.door)]) {
      found.push(Defeat { ..stopped, reason: "unit_door" })
    } else if not is_within(item, [unit.size]) {
      found.push(Defeat { ..stopped, reason: "unit_size" })
    } else if not is_within(item, [tunnel(unit.door), unit.size]) {
      found.push(Defeat { ..stopped, reason: "no_turn" })
    }
  }

  if not found.is_empty() { return found }
  for at, pieces in packing.pack(belongings, unit.size, unit.door).left_over {
    if pieces > 0 {
      found.push(Defeat { item: at, name: belongings[at].name, pieces, reason: "no_room" })
    }
  }

  found
}

pub fn expect_layout(fit: Fit, belongings: [Item]) {
  for at, item in belongings {
    expect fit.layout.count(piece => piece.item == at and piece.name == item.name) == item.quantity
  }

  expect fit.layout.size == belongings.sum(item => item.quantity)
  placements = fit.layout.map(piece => {
    Piece { item, x, y, z, .. } = piece
    Placement { item, block: Block { x, y, z, size: piece.size } }
  })

  layout_checks.expect_sound(placements, belongings, fit.unit.size)
  layout_checks.expect_turnable(placements, belongings, fit.unit.size, fit.unit.door)
}

// Whether everything gets in, and each piece is inside and can be turned as it's shown.
pub fn keeps(unit: Unit, belongings: [Item], layout: [Piece]) -> Bool {
  defeats(belongings, unit).all(defeat => defeat.reason == "no_room") and layout.all(piece => {
    Dimensions { width, depth, height } = piece.size
    can_turn = F64(width).hypot(F64(depth)) <= F64(min(unit.size.width, unit.size.depth))
    piece.x + width <= unit.size.width
      and piece.y + depth <= unit.size.depth
      and piece.z + height <= unit.size.height
      and (not belongings[piece.item].upright or width <= unit.door.width or can_turn)
  })
}

// Judges the reply to a new hold or a new list, and returns its layout if the list fits.
pub fn expect_held(reply: Reply, unit: Unit, belongings: [Item]) -> List<Piece>? {
  named = defeats(belongings, unit)
  if not named.is_empty() {
    expect json.decode_strict<List<Defeat>>(reply.json_at("defeated_by")) == named
    return none
  }

  searched = packing.pack(belongings, unit.size, unit.door).placements.map(piece => {
    Block { x, y, z, .. } = piece.block
    Piece { item: piece.item, name: belongings[piece.item].name, x, y, z, size: piece.block.size }
  })

  fit = json.decode<Fit>(reply.body)
  expect fit == Fit { unit, layout: searched.sorted_by(piece => (piece.y, piece.z, piece.x)) }
  expect_layout(fit, belongings)
  fit.layout
}

pub fn expect_results(found: Results, asked: Search, vacant: [Unit]) {
  in_area = vacant
    .filter(unit => asked.facility_id is none or asked.facility_id == unit.facility.id)
    .filter(unit => {
      city = asked.city else return true
      city.trim().lower_ascii() == unit.facility.city.lower_ascii()
    })

  verdicts = in_area
    .sorted_by(unit => (unit.monthly_cents, unit.id))
    .map(unit => Miss { unit, defeated_by: defeats(asked.items, unit) })

  fitting = verdicts.filter(tried => tried.defeated_by.is_empty()).map(tried => tried.unit)
  offered = fitting.first_items(asked.max_fits)
  expect found.fits.map(fit => fit.unit) == offered
  for fit in found.fits { expect_layout(fit, asked.items) }

  last_price = offered.last()?.monthly_cents else Int.max_value()
  misses = verdicts.filter(tried => {
    not tried.defeated_by.is_empty() and tried.unit.monthly_cents < last_price
  })

  expect found.miss_count == misses.size
  expect found.misses == misses.last_items(max(misses.size - asked.skip_misses, 0))
}
