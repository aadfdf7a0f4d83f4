// What a hold keeps: a customer's list, and a layout for it.
import ./carrying
import ./items { Item }
import ./layouts { Placement }
import ./trials { Defeat, Measurements, takes_everything, try_unit }

pub type Plan {
  pub readonly unit: Measurements,
  pub readonly items: List<Item>,
  pub readonly layout: List<Placement>,
}
  claim takes_everything(@unit, @items, @layout) and carrying.is_in_order(@layout)

pub type Outcome = fits(Plan) | defeated(List<Defeat>)

// Gives a search's verdict on the unit, with the layout in order for carrying in.
pub fn make(unit: Measurements, items: [Item]) -> Outcome {
  claim never panics
  claim match (result, try_unit(unit, items)) {
    (:fits(plan), :fits(layout)) =>
      plan.unit == unit and plan.items == items and is_permutation(plan.layout, layout)
    (:defeated(named), :defeated(defeats)) => named == defeats
    else => false
  }

  match try_unit(unit, items) {
    :fits(packed) => {
      layout = carrying.in_order(packed)
      proof carrying.keeps_the_rules(layout, packed, items, unit.room)
      :fits(Plan { unit, items, layout })
    }
    :defeated(defeats) => :defeated(defeats)
  }
}
