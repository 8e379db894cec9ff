// The cells of the quadtree. At zoom 0 one cell covers the globe, and each zoom after that halves a
// cell's span of longitude and of latitude.
import ./geo { Area, Degrees, Position }

// A finest cell is 4.8 m from south to north, and from west to east is 9.6 m at the equator and
// 4.8 m at 60°. Saved cells depend on this number.
pub const finest_zoom = 22

pub type Zoom = Int where 0 <= it <= finest_zoom

// x counts east from the 180th meridian, and y counts north from the South Pole.
pub data Cell { zoom: Zoom, x: Int, y: Int }
  where 0 <= x < cells_across(zoom) and 0 <= y < cells_across(zoom)

pub Cell is Ordered

pub fn cells_across(zoom: Zoom) -> Int { 1 << zoom }

pub fn containing(position: Position, zoom: Zoom) -> Cell {
  claim result.zoom == zoom and result.holds(position)

  across = cells_across(zoom)
  x = (position.meridian() + 180).units * across / Degrees(360).units
  y = (position.latitude + 90).units * across / Degrees(180).units
  Cell { zoom, x, y: if position.latitude == 90 { across - 1 } else { y } }
}

// A position on a border belongs to the cell to its north or east. The North Pole is in the top
// row, and 180° east in the first column. These numbers are in billionths of a degree.
pub spec fn Cell.holds(self, position: Position) -> Bool {
  east = if position.longitude == 180 { 0 } else { position.longitude.units + 180_000_000_000 }
  north = position.latitude.units + 90_000_000_000
  is_in_slice(east, 360_000_000_000, @x, @zoom)
    and if position.latitude == 90 {
      @y == (1 << @zoom) - 1
    } else {
      is_in_slice(north, 180_000_000_000, @y, @zoom)
    }
}

// Whether `offset` is in the slice with this index, when `span` is halved `zoom` times.
spec fn is_in_slice(offset: Int, span: Int, index: Int, zoom: Zoom) -> Bool {
  index * span <= offset * (1 << zoom) < (index + 1) * span
}

// Whether this cell is `outer`, or is part of it.
pub spec fn Cell.is_inside(self, outer: Cell) -> Bool {
  decreases @zoom

  if @zoom <= outer.zoom { return self == outer }
  Cell { zoom: @zoom - 1, x: @x / 2, y: @y / 2 }.is_inside(outer)
}

// The cells that hold one position lie inside one another.
pub proof fn zooms_agree(position: Position, fine: Zoom, coarse: Zoom) {
  require coarse <= fine
  claim containing(position, fine).is_inside(containing(position, coarse))
  decreases fine

  if fine > coarse { zooms_agree(position, fine - 1, coarse) }
}

// A cell holds just the positions that are filed in the finest cells inside it.
pub proof fn filed_by_position(position: Position, outer: Cell) {
  claim outer.holds(position) == containing(position, finest_zoom).is_inside(outer)

  zooms_agree(position, finest_zoom, outer.zoom)
  inside_only_one(containing(position, finest_zoom), outer, containing(position, outer.zoom))
}

// At each zoom, a position is in only one cell.
pub proof fn only_one_holds(position: Position, a: Cell, b: Cell) {
  claim if a.zoom == b.zoom and a.holds(position) and b.holds(position) { a == b }
}

proof fn inside_only_one(inner: Cell, a: Cell, b: Cell) {
  claim if a.zoom == b.zoom and inner.is_inside(a) and inner.is_inside(b) { a == b }
  decreases inner.zoom

  if inner.zoom > a.zoom {
    inside_only_one(Cell { zoom: inner.zoom - 1, x: inner.x / 2, y: inner.y / 2 }, a, b)
  }
}

pub fn Cell.parent(self) -> Cell? {
  if @zoom == 0 { return none }
  Cell { zoom: @zoom - 1, x: @x / 2, y: @y / 2 }
}

pub fn Cell.children(self) -> [Cell; 4] {
  require @zoom < finest_zoom

  (zoom, x, y) = (@zoom + 1, @x * 2, @y * 2)
  [
    Cell { zoom, x, y },
    Cell { zoom, x: x + 1, y },
    Cell { zoom, x, y: y + 1 },
    Cell { zoom, x: x + 1, y: y + 1 },
  ]
}

// Returns this cell and those that touch it, even across the 180th meridian.
pub fn Cell.with_neighbors(self) -> List<Cell> {
  across = cells_across(@zoom)
  var found = List<Cell>()
  for y in max(@y - 1, 0)..min(@y + 2, across) {
    for x in @x - 1..=@x + 1 {
      _ = found.push_unique(Cell { zoom: @zoom, x: x.floor_mod(across), y })
    }
  }

  found
}

// These are in degrees. They're exact, since a cell's size is 360 or 180 over a power of two.
pub fn width(zoom: Zoom) -> F64 { 360.0 / F64(cells_across(zoom)) }
pub fn height(zoom: Zoom) -> F64 { 180.0 / F64(cells_across(zoom)) }
pub fn Cell.west(self) -> F64 { F64(@x) * width(@zoom) - 180.0 }
pub fn Cell.south(self) -> F64 { F64(@y) * height(@zoom) - 90.0 }

// A block of cells, which may wrap around the 180th meridian.
pub data Window { south_west: Cell, columns: Int, rows: Int }
  where 1 <= columns <= cells_across(south_west.zoom)
    and 1 <= rows <= cells_across(south_west.zoom) - south_west.y

pub spec fn Window.has(self, cell: Cell) -> Bool {
  Cell { zoom, x, y } = @south_west
  cell.zoom == zoom
    and y <= cell.y < y + @rows
    and (x <= cell.x < x + @columns or cell.x + (1 << zoom) < x + @columns)
}

pub spec fn Cell.touches(self, area: Area) -> Bool {
  any position: Position { @holds(position) and area.holds(position) }
}

// Returns the cells that hold any of the area.
pub fn window_on(area: Area, zoom: Zoom) -> Window {
  claim result.south_west
    == containing(Position { latitude: area.south, longitude: area.west }, zoom)
  claim every cell: Cell {
    result.has(cell) == (cell.zoom == zoom and cell.touches(area))
  }

  step = Degrees.units(1)  // The area stops just short of its north and east edges.
  first = containing(Position { latitude: area.south, longitude: area.west }, zoom)
  last = containing(Position { latitude: area.north - step, longitude: area.east - step }, zoom)
  across = cells_across(zoom)
  columns = last.x - first.x + 1 + if area.west > area.east { across } else { 0 }
  window = Window { south_west: first, columns: min(columns, across), rows: last.y - first.y + 1 }

  // Each cell shares its own south-west corner with the area, or else a point on the area's edge.
  prove every cell: Cell {
    if window.has(cell) { cell.touches(area) }
  } by {
    corner = cell.first_position()
    shared = Position {
      latitude: if cell.y == first.y { area.south } else { corner.latitude },
      longitude: if cell.x == first.x { area.west } else { corner.longitude },
    }

    prove cell.holds(shared) and area.holds(shared)  // That's what it is to touch it.
  }

  window
}

spec fn Cell.first_position(self) -> Position {
  claim @holds(result) and result.latitude < 90 and result.longitude < 180

  Position {
    latitude: Degrees.units((@y * 180_000_000_000).ceil_div(1 << @zoom) - 90_000_000_000),
    longitude: Degrees.units((@x * 360_000_000_000).ceil_div(1 << @zoom) - 180_000_000_000),
  }
}

// Counts along the rows from south to north, each from west to east.
pub spec fn Window.index_of(self, cell: Cell) -> Int {
  Cell { zoom, x, y } = @south_west
  (cell.y - y) * @columns + cell.x - x + if cell.x < x { 1 << zoom } else { 0 }
}

pub fn Window.cells(self) -> List<Cell> {
  claim result.size == @columns * @rows
  claim every i, cell in result { @has(cell) and @index_of(cell) == i }
  claim every cell: Cell {
    if @has(cell) { result.get(@index_of(cell)) == cell }
  }

  Cell { zoom, x, y } = @south_west
  List.filled_by(@columns * @rows, i => {
    Cell { zoom, x: (x + i % @columns) % cells_across(zoom), y: y + i / @columns }
  })
}
