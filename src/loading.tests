import ./samples { item, open_front, size }

// The corners that some 10-inch cubes get, if each goes in the first space.
fn corners(cubes: Item, room: Dimensions) -> List<(Int, Int, Int)> {
  var loading = Loading(room, open_front)
  for _ in 0..cubes.quantity { loading.place([cubes], 0, cubes.size, 0) }
  loading.placements.map(piece => (Int(piece.block.x), Int(piece.block.y), Int(piece.block.z)))
}

test "pieces go up, then along the row, and then into the next row" {
  expect corners(item(size(10, 10, 10), 5), size(20, 20, 20))
    == [(0, 0, 0), (0, 0, 10), (10, 0, 0), (10, 0, 10), (0, 10, 0)]
}

test "a fragile piece leaves no space above it" {
  expect corners(item(size(10, 10, 10), 3, strength: :fragile), size(20, 20, 20))
    == [(0, 0, 0), (10, 0, 0), (0, 10, 0)]
}
