// A ledge is an unbroken row of positions at which the hero can stand. Solids that touch, or that
// have a gap too narrow to fall through, make one ledge. A wall, a low ceiling or a hazard cuts one
// in two, but a one-way solid doesn't.
part ledges_proof

import ./area { Area }
import ./index { Index }
import ./rules
import ./world { World }

// Whether these are all the ledges, with no place on two of them.
pub spec fn are_all(world: World, ledges: [Area]) -> Bool {
  (every ledge in ledges { rules.is_ledge(world, ledge) })
    and (every x: Int, y: Int {
      if rules.can_stand(world, x, y) {
        any ledge in ledges { ledge.has(x, y) }
      }
    })
    and are_disjoint(ledges)
}

// Whether no position is in two of these areas.
pub spec fn are_disjoint(areas: [Area]) -> Bool {
  every late in 0..areas.size {
    every early in 0..late { not areas[early].overlaps(areas[late]) }
  }
}

// Returns every ledge as an area that's one position high. Ids go from left to right, then upward.
pub fn find_all(world: World) -> Index {
  claim are_all(world, result.areas)
  claim every id in 1..result.areas.size {
    (result.areas[id - 1].left, result.areas[id - 1].bottom)
      <= (result.areas[id].left, result.areas[id].bottom)
  }

  var ledges = List<Area>()
  rows = surfaces(world.walls.areas.map(wall => wall.row_above()) + world.one_way_tops.areas)
  for at, surface in rows {
    invariant every ledge in ledges { rules.is_ledge(world, ledge) }
    invariant every ledge in ledges {
      any row in rows[..at] { row.contains(ledge) }
    }

    // No place on the rows so far is on two ledges, and none is left out.
    invariant are_disjoint(ledges)
    invariant every row in rows[..at] { is_filled(world, row, row.right + 1, ledges) }

    ledges.append(open_parts(world, surface))
  }

  ledges.sort_by(ledge => (ledge.left, ledge.bottom))
  Index(ledges)
}

// The rows on top of the solids, joined where they meet.
fn surfaces(tops: [Area]) -> List<Area> {
  proved require every top in tops { top.bottom == top.top }
  claim every row in result { is_made_of(tops, row) }
  claim every top in tops { is_in_a_row(top, result) }
  claim are_in_order(result)

  var joined = List<Area>()
  sorted = tops.sorted_by(row => (row.top, row.left))
  for at, row in sorted {
    // No top is lost, and only the last row can still grow.
    invariant every done in sorted[..at] { is_in_a_row(done, joined) }
    invariant if joined.last() is some(last) {
      every next in sorted[at..] {
        last.top < next.top or last.top == next.top and last.left <= next.left
      }
    }

    if edit joined.last() is some(last) and last.top == row.top and row.left <= last.right + 1 {
      last = last.hull(row)
    } else {
      joined.push(row)
    }
  }

  joined
}

// The parts of a row that no wall or hazard covers.
fn open_parts(world: World, row: Area) -> List<Area> {
  proved require row.bottom == row.top
  claim every part in result { is_open_part(world, row, part) }
  claim is_filled(world, row, row.right + 1, result)
  claim are_disjoint(result)

  var parts = List<Area>(), left = row.left
  covers = covers_of(world, row)

  for at, cover in covers {
    invariant left == row.left or left > row.left and not rules.is_clear(world, left - 1, row.top)
    invariant every done in covers[..at] { done.right < left }
    invariant every part in parts { is_open_part(world, row, part) and part.right < left }

    // All of the row before `left` is accounted for.
    invariant is_filled(world, row, left, parts)

    if left < cover.left { parts.push(Area { ..row, left, right: cover.left - 1 }) }
    left = max(left, cover.right + 1)
  }

  if left <= row.right { parts.push(Area { ..row, left }) }
  parts
}

// The walls and hazards that overlap a row, by their left ends.
fn covers_of(world: World, row: Area) -> List<Area> {
  proved require row.bottom == row.top
  claim every cover in result { cover.overlaps(row) }
  claim every x in row.left..=row.right {
    rules.is_clear(world, x, row.top) != rules.is_inside(result, x, row.top)
  }

  claim every late in 0..result.size {
    every early in 0..late { result[early].left <= result[late].left }
  }

  covers = world.walls.areas_overlapping(row) + world.hazards.areas_overlapping(row)
  covers.sorted_by(cover => cover.left)
}
