// Finds the areas that overlap a given one without looking at them all, so that a frame of a jump
// costs about as much in a large level as in a small one.
import ./area { Area }

// An area's id is its position in `areas`.
pub type Index { pub readonly areas: List<Area>, tree: Tree }
  claim is_bounded(@tree)
  claim every entry: Entry {
    holds(@tree, entry) == (entry.id < @areas.size and @areas[entry.id] == entry.area)
  }

data Entry { id: Size, area: Area }

type Tree = leaf(Area, List<Entry>) | fork(Area, Tree, Tree)

const leaf_size = 4

spec fn holds(tree: Tree, entry: Entry) -> Bool {
  match tree {
    :leaf(_, entries) => entries.has(entry)
    :fork(_, low, high) => holds(low, entry) or holds(high, entry)
  }
}

// Whether each node's bounds contain all that's below it.
spec fn is_bounded(tree: Tree) -> Bool {
  match tree {
    :leaf(bounds, entries) => every entry in entries { bounds.contains(entry.area) }
    :fork(bounds, low, high) => is_bounded(low) and is_bounded(high) and every entry: Entry {
      if holds(tree, entry) { bounds.contains(entry.area) }
    }
  }
}

pub fn Index.new(areas: [Area]) -> Index {
  claim result.areas == areas

  entries = List.filled_by(areas.size, id => Entry { id, area: areas[id] })
  Index { areas, tree: build(entries) }
}

// Returns the ids of the areas that overlap `query`, in no particular order.
pub inline fn Index.overlapping(self, query: Area) -> List<Size> {
  claim every id in result { id < @areas.size and @areas[id].overlaps(query) }
  claim every id in 0..@areas.size {
    if @areas[id].overlaps(query) { result.has(id) }
  }

  // Every frame looks for hazards and one-way solids, which shouldn't slow a level that has none.
  if @areas.is_empty() { return [] }
  var ids = List<Size>()
  collect(@tree, query, edit ids)
  ids
}

// Returns those areas themselves.
pub fn Index.areas_overlapping(self, query: Area) -> List<Area> {
  claim every area: Area {
    result.has(area) == (@areas.has(area) and area.overlaps(query))
  }

  @overlapping(query).map(id => @areas[id])
}

fn build(take entries: List<Entry>) -> Tree {
  claim is_bounded(result)
  claim every entry: Entry { holds(result, entry) == (old entries).has(entry) }

  bounds = hull_of(entries)
  if entries.size <= leaf_size { return :leaf(bounds, entries) }

  is_wide = fits_more_across(bounds, entries)
  entries.sort_by_int(entry => if is_wide { entry.area.left } else { entry.area.bottom })
  high = entries.split_off(entries.size / 2)
  :fork(bounds, build(entries), build(high))
}

// Whether more of these areas would fit side by side in the bounds than on top of each other.
// That's the way to divide them, or the halves overlap: a row of deep pillars is taller than it's
// wide.
fn fits_more_across(bounds: Area, entries: [Entry]) -> Bool {
  widths = entries.sum(entry => F64(entry.area.width()))
  heights = entries.sum(entry => F64(entry.area.height()))
  F64(bounds.width()) / widths >= F64(bounds.height()) / heights
}

fn hull_of(entries: [Entry]) -> Area {
  claim every entry in entries { result.contains(entry.area) }

  var hull = entries.first()?.area else Area.at(0, 0)
  for entry in entries { hull = hull.hull(entry.area) }
  hull
}

fn collect(tree: Tree, query: Area, edit ids: List<Size>) {
  proved require is_bounded(tree)
  claim every id: Size {
    ids.has(id)
      == ((old ids).has(id)
        or any area: Area { holds(tree, Entry { id, area }) and area.overlaps(query) })
  }

  match tree {
    :leaf(bounds, entries) => if bounds.overlaps(query) {
      for entry in entries {
        if entry.area.overlaps(query) { ids.push(entry.id) }
      }
    }
    :fork(bounds, low, high) => if bounds.overlaps(query) {
      collect(low, query, edit ids)
      collect(high, query, edit ids)
    }
  }
}
