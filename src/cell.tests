fn at(latitude: geo.Latitude, longitude: geo.Longitude, zoom: Zoom) -> (Int, Int) {
  found = containing(Position { latitude, longitude }, zoom)
  (found.x, found.y)
}

test "a position on a border belongs to the cell to its north or east" {
  expect at(0, 0, 1) == (1, 1) and at(-0.000000001, -0.000000001, 1) == (0, 0)
  expect at(-90, -180, 2) == (0, 0) and at(90, 180, 2) == (0, 3)
  expect at(89.999999999, 179.999999999, finest_zoom) == (4_194_303, 4_194_303)
}

test "a position's cell is a child of its cell at the zoom before" (position: Position) {
  for zoom in 0..finest_zoom {
    (coarse, fine) = (containing(position, zoom), containing(position, zoom + 1))
    expect fine.parent() == coarse and coarse.children().has(fine)
  }
}
