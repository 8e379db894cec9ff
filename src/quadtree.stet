// Keeps a summary of each cell at every zoom. Callers set the finest cells, and only this module
// can write a coarser one.
import server/store
import ./cell { Cell, finest_zoom }
import ./summary { Shallowest, Summary }

pub type Quadtree { cells: store.Table<Cell, Summary> = store.Table() }
pub Quadtree is store.Tables

pub fn Quadtree.new() -> Quadtree {
  claim result.is_exact()
  claim every cell: Cell { result.least(cell) is none }

  Quadtree {}
}

pub fn Quadtree.summary(self, cell: Cell) -> Summary {
  claim result.shallowest == @least(cell)

  @cells.get(cell) else Summary {}
}

// Works up a zoom at a time, so that a coarse cell is summed up once however many cells changed in
// it.
pub fn Quadtree.set_finest(edit self, summaries: Map<Cell, Summary>) {
  require summaries.all((cell, _) => cell.zoom == finest_zoom)
  claim every cell: Cell {
    if cell.zoom == finest_zoom {
      @least(cell)
        == if summaries.get(cell) is some(given) {
          given.shallowest
        } else {
          (old self).least(cell)
        }
    }
  }

  claim if (old self).is_exact() { @is_exact() }

  spec was_exact = @is_exact()
  var stale = Set<Cell>()
  for cell, summary in summaries {
    invariant if was_exact {
      every other: Cell { @is_exact_at(other) or stale.has(other) }
    }

    @set(cell, summary, edit stale)
  }

  while not stale.is_empty() {
    invariant if was_exact {
      every other: Cell { @is_exact_at(other) or stale.has(other) }
    }

    stale = @sum_up(stale)
  }
}

// Summarizes each of the cells from its children, and returns the cells that this leaves stale.
fn Quadtree.sum_up(edit self, cells: Set<Cell>) -> Set<Cell> {
  claim every other: Cell {
    if (old self).is_exact_at(other) or cells.has(other) {
      @is_exact_at(other) or result.has(other)
    }
  }

  claim every other in result { other.zoom < finest_zoom }
  claim @has_finest_of(old self)

  var stale = Set<Cell>()
  for cell in cells {
    invariant @has_finest_of(old self)
    invariant every other: Cell {
      if (old self).is_exact_at(other) or cells.has(other) {
        @is_exact_at(other) or stale.has(other) or _rest.has(other)
      }
    }

    invariant every other in stale { other.zoom < finest_zoom }

    [a, b, c, d] = cell.children()
    @set(cell, @summary(a).merged(@summary(b)).merged(@summary(c)).merged(@summary(d)), edit stale)
  }

  stale
}

fn Quadtree.set(edit self, cell: Cell, summary: Summary, edit stale: Set<Cell>) {
  if @summary(cell) == summary { return }
  @cells.put(cell, summary)
  if cell.parent() is some(parent) { stale.add(parent) }
}

pub spec fn Quadtree.least(self, cell: Cell) -> Shallowest? { @cells.row(cell)?.shallowest }

spec fn Quadtree.has_finest_of(self, other: Quadtree) -> Bool {
  every cell: Cell {
    if cell.zoom == finest_zoom { @least(cell) == other.least(cell) }
  }
}

// Every coarse cell shows the shallowest of its four children.
pub spec fn Quadtree.is_exact(self) -> Bool {
  every cell: Cell { @is_exact_at(cell) }
}

spec fn Quadtree.is_exact_at(self, cell: Cell) -> Bool {
  if cell.zoom == finest_zoom { return true }
  (zoom, x, y) = (cell.zoom + 1, cell.x * 2, cell.y * 2)
  shown = @least(cell)
  (a, b) = (@least(Cell { zoom, x, y }), @least(Cell { zoom, x: x + 1, y }))
  (c, d) = (@least(Cell { zoom, x, y: y + 1 }), @least(Cell { zoom, x: x + 1, y: y + 1 }))
  (shown == a or shown == b or shown == c or shown == d)
    and is_no_deeper(shown, a)
    and is_no_deeper(shown, b)
    and is_no_deeper(shown, c)
    and is_no_deeper(shown, d)
}

pub spec fn is_no_deeper(shown: Shallowest?, other: Shallowest?) -> Bool {
  if other is some(found) { shown is some(least) and least.depth <= found.depth }
}

// However far out one zooms, a cell is no deeper than any cell inside it.
pub proof fn no_shoal_is_hidden(tree: Quadtree, inner: Cell, outer: Cell) {
  require tree.is_exact(), inner.is_inside(outer)
  claim is_no_deeper(tree.least(outer), tree.least(inner))
  decreases inner.zoom

  if inner.zoom > outer.zoom {
    parent = Cell { zoom: inner.zoom - 1, x: inner.x / 2, y: inner.y / 2 }
    no_shoal_is_hidden(tree, parent, outer)
  }
}

// What a cell shows is what some finest cell inside it shows. So if those are empty, it is too.
pub proof fn no_depth_is_invented(tree: Quadtree, outer: Cell) {
  require tree.is_exact()
  claim any inner: Cell {
    inner.zoom == finest_zoom and inner.is_inside(outer) and tree.least(inner) == tree.least(outer)
  }

  source_is_inside(tree, outer, outer)
}

// Follows a cell's least depth down to the finest cell that it came from.
spec fn Quadtree.source(self, cell: Cell) -> Cell {
  decreases finest_zoom - cell.zoom

  if cell.zoom == finest_zoom { return cell }
  @source(@shown_child(cell))
}

spec fn Quadtree.shown_child(self, cell: Cell) -> Cell {
  if cell.zoom == finest_zoom { return cell }
  (zoom, x, y) = (cell.zoom + 1, cell.x * 2, cell.y * 2)
  (a, b, c) = (Cell { zoom, x, y }, Cell { zoom, x: x + 1, y }, Cell { zoom, x, y: y + 1 })
  if @least(a) == @least(cell) { return a }
  if @least(b) == @least(cell) { return b }
  if @least(c) == @least(cell) { c } else { Cell { zoom, x: x + 1, y: y + 1 } }
}

proof fn source_is_inside(tree: Quadtree, cell: Cell, outer: Cell) {
  require tree.is_exact(), cell.is_inside(outer), cell.zoom >= outer.zoom
  claim tree.source(cell).zoom == finest_zoom and tree.source(cell).is_inside(outer)
  claim tree.least(tree.source(cell)) == tree.least(cell)
  decreases finest_zoom - cell.zoom

  if cell.zoom < finest_zoom { source_is_inside(tree, tree.shown_child(cell), outer) }
}
