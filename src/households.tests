// Real customers' lists. No rule says how tightly a list has to be packed, so these record what the
// packing manages today, and fail if a change would send one of them to a larger unit.
import ./items { Inches, Item, Quantity }
import ./openings { Door }
import ./samples { size }
import ./trials { Measurements, try_unit }

type Handling = sturdy | sturdy_upright | fragile | fragile_upright

fn line(quantity: Quantity, name: Str, sides: [Inches; 3], handling: Handling) -> Item {
  Item {
    name,
    size: size(sides[0], sides[1], sides[2]),
    upright: handling is :sturdy_upright | :fragile_upright,
    strength: if handling is :sturdy | :sturdy_upright { :bears_weight } else { :fragile },
    quantity,
  }
}

const student: List<Item> = [
  line(1, "twin mattress", [38, 75, 8], :fragile),
  line(1, "desk", [42, 22, 30], :sturdy_upright),
  line(1, "desk chair", [24, 24, 38], :fragile_upright),
  line(1, "small fridge", [19, 20, 33], :sturdy_upright),
  line(1, "bicycle", [68, 22, 40], :fragile_upright),
  line(2, "suitcase", [20, 12, 30], :sturdy),
  line(8, "medium box", [18, 18, 16], :sturdy),
]

const one_bedroom: List<Item> = [
  line(1, "sofa", [84, 36, 32], :fragile),
  line(1, "queen mattress", [60, 80, 11], :fragile),
  line(1, "box spring", [60, 80, 9], :sturdy),
  line(1, "dresser", [60, 20, 32], :sturdy_upright),
  line(2, "nightstand", [22, 16, 24], :sturdy_upright),
  line(1, "kitchen table", [48, 30, 30], :sturdy),
  line(4, "chair", [18, 20, 36], :fragile),
  line(1, "television", [52, 7, 32], :fragile_upright),
  line(1, "bookcase", [32, 12, 72], :sturdy),
  line(2, "floor lamp", [12, 12, 62], :fragile_upright),
  line(10, "book box", [16, 12, 12], :sturdy),
  line(12, "medium box", [18, 18, 16], :sturdy),
  line(3, "box of dishes", [18, 18, 28], :fragile_upright),
]

const family: List<Item> = one_bedroom + [
  line(1, "refrigerator", [36, 32, 70], :fragile_upright),
  line(2, "washer or dryer", [27, 30, 39], :sturdy_upright),
  line(1, "upright piano", [58, 24, 48], :fragile_upright),
  line(1, "dining table", [72, 40, 30], :sturdy),
  line(2, "armchair", [34, 35, 36], :fragile),
  line(2, "twin mattress", [38, 75, 8], :fragile),
  line(2, "chest of drawers", [32, 18, 48], :sturdy_upright),
  line(2, "mirror", [30, 3, 48], :fragile_upright),
  line(2, "rolled rug", [96, 10, 10], :sturdy),
  line(4, "wardrobe box", [24, 21, 46], :sturdy_upright),
  line(20, "large box", [24, 18, 18], :sturdy),
]

const office: List<Item> = [
  line(4, "desk", [60, 30, 29], :sturdy),
  line(6, "office chair", [26, 26, 40], :fragile_upright),
  line(3, "filing cabinet", [15, 26, 52], :sturdy_upright),
  line(1, "copier", [24, 27, 45], :fragile_upright),
  line(6, "monitor", [25, 7, 17], :fragile_upright),
  line(2, "whiteboard", [72, 2, 48], :fragile),
  line(40, "file box", [12, 15, 10], :sturdy_upright),
]

const garage: List<Item> = [
  line(1, "workbench", [72, 25, 37], :sturdy_upright),
  line(1, "lawn mower", [22, 56, 40], :fragile_upright),
  line(1, "tool chest", [27, 18, 40], :sturdy_upright),
  line(1, "ladder", [20, 6, 92], :sturdy),
  line(2, "bicycle", [68, 22, 40], :fragile_upright),
  line(4, "tire", [27, 27, 9], :sturdy),
  line(2, "pair of skis", [6, 5, 70], :fragile),
  line(9, "tote", [30, 20, 14], :sturdy_upright),
]

// Each of these is a list, the width and depth in feet of the smallest usual unit that it fills,
// and the least depth in inches that it needs at each of `widths`.
const needs: List<(List<Item>, (Int, Int), [Inches; 4])> = [
  (student, (5, 10), [92, 64, 54, 42]),
  (one_bedroom, (5, 15), [140, 96, 80, 60]),
  (family, (10, 15), [343, 231, 177, 114]),
  (office, (5, 15), [168, 107, 85, 56]),
  (garage, (5, 15), [148, 89, 69, 47]),
]

const widths: [Inches; 4] = [60, 96, 120, 180]
const usual_units = [(5, 5), (5, 10), (5, 15), (10, 10), (10, 15), (10, 20), (10, 25), (10, 30)]

// A five-foot unit has a 48-inch door. Any other's is 96 inches, or as wide as the unit if that's
// less.
fn fits(belongings: [Item], width: Inches, depth: Inches) -> Bool {
  door = Door { width: if width == 60 { 48 } else { min(width, 96) }, height: 84 }
  try_unit(Measurements { way: [], door, room: size(width, depth, 96) }, belongings) is :fits(_)
}

test "a household fits its usual unit, and every larger one" {
  (belongings, (least_width, least_depth), _) = needs[each(0..needs.size)]
  for (width, depth) in usual_units {
    if width * depth >= least_width * least_depth {
      expect fits(belongings, 12 * width, 12 * depth)
    }
  }
}

test "a household needs not an inch more than it did" {
  (belongings, _, depths) = needs[each(0..needs.size)]
  at = each(0..widths.size)
  expect fits(belongings, widths[at], depths[at])
}

test "some lists only fit in shallow rows" {
  expect fits(student + office, 8 * 12, 13 * 12)
  expect fits(one_bedroom + garage, 6 * 12, 19 * 12)
}
