// Keeps a summary of each cell at every zoom. Callers set the finest cells, and only this module
// can write a coarser one.
import server/store
import ./cell { Cell, finest_zoom }
import ./summary { Summary }

pub type Quadtree { cells: store.Table<Cell, Summary> = store.Table() }
pub Quadtree is store.Tables

pub fn Quadtree.new() -> Quadtree { Quadtree {} }

pub fn Quadtree.summary(self, cell: Cell) -> Summary { @cells.get(cell) else Summary {} }

// Works up a zoom at a time, so that a coarse cell is summed up once however many cells changed in
// it.
pub fn Quadtree.set_finest(edit self, summaries: [(Cell, Summary)]) {
  require summaries.all(((cell, _)) => cell.zoom == finest_zoom)

  var stale = Set<Cell>()
  for (cell, summary) in summaries { @set(cell, summary, edit stale) }

  while not stale.is_empty() { stale = @sum_up(stale) }
}

// Summarizes each of the cells from its children, and returns the cells that this leaves stale.
fn Quadtree.sum_up(edit self, cells: Set<Cell>) -> Set<Cell> {
  var stale = Set<Cell>()
  for cell in cells {
    [a, b, c, d] = cell.children()
    @set(cell, @summary(a).merged(@summary(b)).merged(@summary(c)).merged(@summary(d)), edit stale)
  }

  stale
}

fn Quadtree.set(edit self, cell: Cell, summary: Summary, edit stale: Set<Cell>) {
  if @summary(cell) == summary { return }
  @cells.put(cell, summary)
  if cell.parent() is some(parent) { stale.add(parent) }
}
