import ./samples { door, elevator, item, size }

test "a door of exactly an item's size is enough, and an inch less isn't" {
  sofa = item(size(84, 36, 32), upright: true)
  expect door(36, 32).lets_through(sofa)
  expect not door(35, 32).lets_through(sofa)
  expect not door(36, 31).lets_through(sofa)
}

test "a tall item is laid down for a low door, unless it must stay upright" {
  expect door(36, 80).lets_through(item(size(30, 30, 84)))
  expect not door(36, 80).lets_through(item(size(30, 30, 84), upright: true))
}

test "a long item stands on end in an elevator, if both the door and the cab are high enough" {
  sofa = item(size(84, 36, 32))
  expect elevator(48, 84, size(60, 60, 84)).lets_through(sofa)
  expect not elevator(48, 83, size(60, 60, 96)).lets_through(sofa)
  expect not elevator(48, 96, size(60, 60, 83)).lets_through(sofa)
}

test "an item isn't turned inside an elevator" {
  piano = item(size(60, 30, 50), upright: true)
  expect elevator(36, 80, size(40, 60, 90)).lets_through(piano)
  expect not elevator(36, 80, size(60, 40, 90)).lets_through(piano)
}
