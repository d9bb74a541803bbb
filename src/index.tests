import random

data Shape { x: i8, y: i8, width: u8, height: u8 }

fn Shape.area(self) -> Area {
  Area { left: @x, right: Int(@x) + @width, bottom: @y, top: Int(@y) + @height }
}

test "an index finds each overlapping area once" (shapes: List<Shape>, shape: Shape) {
  areas = shapes.map(each_shape => each_shape.area())
  query = shape.area()
  expected = List.filled_by(areas.size, id => id).filter(id => areas[id].overlaps(query))
  expect Index(areas).overlapping(query).sorted().map(id => Int(id)) == expected
}

test "an index finds a few tiles among many" {
  tiles = Index(List.filled_by(10_000, id => Area.at(id % 100, id / 100)))
  expect tiles.overlapping(Area.between(8, 51, 7, 50)).sorted() == [5007, 5008, 5107, 5108]
  expect tiles.overlapping(Area.at(100, 0)) == []
}

// How many of a tree's nodes a search has to look at.
fn nodes_visited(tree: Tree, query: Area) -> Int {
  :fork(bounds, low, high) = tree else return 1
  if not bounds.overlaps(query) { return 1 }
  1 + nodes_visited(low, query) + nodes_visited(high, query)
}

test "an index finds one of many deep pillars without looking at the rest" {
  pillars = List.filled_by(2000, id => {
    top = id * 37 % 51
    Area { left: 80 * id, right: 80 * id + 40, bottom: top - 1_000_000, top }
  })

  expect nodes_visited(Index(pillars).tree, Area.at(80_000, -100)) < 50
}

// A row, a stack or a grid of areas that don't overlap, in any order. They're anything from
// squares to slivers that are a million times as long as they're thick.
fn random_layout(seed: u64) -> List<Area> {
  var rng = random.new(seed)
  columns = 4.pow(rng.below(6))
  (width, height) = (10.pow(rng.below(7)), 10.pow(rng.below(7)))
  var areas = List.filled_by(1024, id => {
    left = id % columns * 2 * width + rng.below(width)
    bottom = id / columns * 2 * height + rng.below(height)
    Area { left, right: left + rng.below(width), bottom, top: bottom + rng.below(height) }
  })

  rng.shuffle(edit areas)
  areas
}

// The tree has 511 nodes, and a search that goes straight to one leaf visits 17.
test "a search visits few nodes, whatever the areas' shape and order" (seed: u64) {
  areas = random_layout(seed)
  tree = Index(areas).tree
  visits = areas.sum(area => nodes_visited(tree, Area.at(area.right, area.top)))
  expect visits / areas.size < 2 * 17
}
