fn at(latitude: geo.Latitude, longitude: geo.Longitude, zoom: Zoom) -> (Int, Int) {
  found = containing(Position { latitude, longitude }, zoom)
  (found.x, found.y)
}

test "a position on a border belongs to the cell to its north or east" {
  expect at(0, 0, 1) == (1, 1) and at(-0.000000001, -0.000000001, 1) == (0, 0)
  expect at(-90, -180, 2) == (0, 0) and at(90, 180, 2) == (0, 3)
  expect at(89.999999999, 179.999999999, finest_zoom) == (4_194_303, 4_194_303)
}

test "a position's cell is a child of its cell at the zoom before" (position: Position) {
  for zoom in 0..finest_zoom {
    (coarse, fine) = (containing(position, zoom), containing(position, zoom + 1))
    expect fine.parent() == coarse and coarse.children().has(fine)
  }
}

fn shown(area: Area, zoom: Zoom) -> List<(Int, Int)> {
  window_on(area, zoom).cells().map(cell => (cell.x, cell.y))
}

test "a window stops at the area's edges, and wraps without repeating a cell" {
  expect shown(Area { south: 0, west: 0, north: 45, east: 90 }, 2) == [(2, 2)]
  expect shown(Area { south: 0, west: 170, north: 1, east: -170 }, 2) == [(3, 2), (0, 2)]
  expect shown(Area { south: 0, west: 20, north: 1, east: 10 }, 1) == [(1, 1), (0, 1)]
}

type LowZoom = Zoom where it <= 5

test "a window has the cell of each position in its area" (
  area: Area,
  other: Position,
  zoom: LowZoom,
) {
  cells = window_on(area, zoom).cells()
  position = Position {
    latitude: each(other.latitude, area.south, area.north - 0.000000001),
    longitude: each(other.longitude, area.west, area.east - 0.000000001),
  }

  if area.contains(position) {
    expect cells.count(it => it == containing(position, zoom)) == 1
  }
}

test "neighbors reach across the 180th meridian, but not past a pole" {
  near = Cell { zoom: 2, x: 0, y: 3 }.with_neighbors().map(cell => (cell.x, cell.y))
  expect near == [(3, 2), (0, 2), (1, 2), (3, 3), (0, 3), (1, 3)]
}
