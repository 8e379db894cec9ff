import uuid
import ./summary { Shallowest }
import ./tide { Depth }

fn finest(x: Int, y: Int) -> Cell { Cell { zoom: finest_zoom, x, y } }

fn with_depth(depth: Depth?) -> Summary {
  Summary {
    shallowest: depth.map(it => Shallowest { depth: it, sounding: uuid.nil }),
    soundings: 1,
  }
}

test "the shallowest depth reaches the top, and the next one takes over when it's gone" {
  var tree = Quadtree.new()
  globe = Cell { zoom: 0, x: 0, y: 0 }
  expect tree.summary(globe).shallowest is none

  tree.set_finest(Map.of_pairs([
    (finest(0, 0), with_depth(7)),
    (finest(4_000_000, 9), with_depth(-1)),
  ]))
  expect tree.summary(globe).shallowest?.depth == -1
  expect tree.summary(Cell { zoom: 1, x: 0, y: 0 }).shallowest?.depth == 7
  expect tree.summary(Cell { zoom: 1, x: 0, y: 1 }).shallowest is none

  tree.set_finest(Map.of_pairs([(finest(4_000_000, 9), Summary {})]))
  expect tree.summary(globe) == with_depth(7)
}

type Corner = Int where 0 <= it < 8

test "each cell sums up the finest cells inside it" (
  batches: List<List<(Corner, Corner, Depth?)>>,
) {
  var tree = Quadtree.new(), depths = Map<(Int, Int), Depth?>()
  for batch in batches {
    tree.set_finest(Map.of_pairs(batch.map(((x, y, depth)) => (finest(x, y), with_depth(depth)))))
    for (x, y, depth) in batch { depths[(x, y)] = depth }
  }

  for up in 0..=4 {
    for x in 0..8 {
      for y in 0..8 {
        inside = depths.entry_list().filter(it => (it.key.0 >> up, it.key.1 >> up) == (x, y))
        found = tree.summary(Cell { zoom: finest_zoom - up, x, y })
        expect found.shallowest?.depth == inside.filter_map(it => it.value).min()
        expect found.soundings == inside.size
      }
    }
  }
}
