import ./items { Dimensions, Inches }
import ./openings { Door, Opening }
import ./samples { door, item, size }

fn unit(room: Dimensions, door_width: Inches = 48, way: [Opening] = []) -> Measurements {
  Measurements { way, door: Door { width: door_width, height: 84 }, room }
}

fn planned(first: Measurements, belongings: [Item]) -> Plan {
  :fits(plan) = make(first, belongings) else panic("the list should fit")
  plan
}

fn Plan.survives(self, changed: Measurements) -> Bool {
  trials.still_takes(changed, @items, @layout)
}

const crates = item(size(30, 30, 48), 5, upright: true)

test "a kept layout needs its own room, even if another layout would fit" {
  plan = planned(unit(size(60, 120, 96)), [crates])
  expect plan.survives(unit(size(60, 60, 96)))
  expect not plan.survives(unit(each(size(59, 120, 96), size(60, 59, 96), size(60, 120, 95))))
  expect make(unit(size(59, 120, 96)), [crates]) is :fits(_)
}

test "a kept list needs the unit's door and every opening" {
  room = size(60, 120, 96)
  plan = planned(unit(room), [crates])
  expect plan.survives(unit(room, 30, [door(30, 48)]))
  expect not plan.survives(unit(room, 29))
  expect not plan.survives(unit(room, 48, [door(48, 84), door(30, 47)]))
}

test "a kept piece that's wider than the door needs room to turn" {
  desks = item(size(48, 36, 30), 2, upright: true, strength: :fragile)
  plan = planned(unit(size(59, 72, 96)), [desks])
  expect not plan.survives(unit(size(59, 72, 96), 36))
  expect plan.survives(unit(size(60, 72, 96), 36))
}
