// The cells of the quadtree. At zoom 0 one cell covers the globe, and each zoom after that halves a
// cell's span of longitude and of latitude.
import ./geo { Degrees, Position }

// A finest cell is 4.8 m from south to north, and from west to east is 9.6 m at the equator and
// 4.8 m at 60°. Saved cells depend on this number.
pub const finest_zoom = 22

pub type Zoom = Int where 0 <= it <= finest_zoom

// x counts east from the 180th meridian, and y counts north from the South Pole.
pub data Cell { zoom: Zoom, x: Int, y: Int }
  where 0 <= x < cells_across(zoom) and 0 <= y < cells_across(zoom)

pub Cell is Ordered

pub fn cells_across(zoom: Zoom) -> Int { 1 << zoom }

// A position on a border belongs to the cell to its north or east, if there is one.
pub fn containing(position: Position, zoom: Zoom) -> Cell {
  across = cells_across(zoom)
  x = (position.meridian() + 180).units * across / Degrees(360).units
  y = (position.latitude + 90).units * across / Degrees(180).units
  Cell { zoom, x, y: if position.latitude == 90 { across - 1 } else { y } }
}

pub fn Cell.parent(self) -> Cell? {
  if @zoom == 0 { return none }
  Cell { zoom: @zoom - 1, x: @x / 2, y: @y / 2 }
}

pub fn Cell.children(self) -> [Cell; 4] {
  require @zoom < finest_zoom

  (zoom, x, y) = (@zoom + 1, @x * 2, @y * 2)
  [
    Cell { zoom, x, y },
    Cell { zoom, x: x + 1, y },
    Cell { zoom, x, y: y + 1 },
    Cell { zoom, x: x + 1, y: y + 1 },
  ]
}
