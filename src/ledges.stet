// A ledge is an unbroken row of positions at which the hero can stand. Solids that touch, or that
// have a gap too narrow to fall through, make one ledge. A wall, a low ceiling or a hazard cuts one
// in two, but a one-way solid doesn't.
part ledges_proof

import ./area { Area }
import ./index { Index }
import ./rows
import ./rules
import ./world { World }

// Whether these are all the ledges, with no place on two of them.
pub spec fn are_all(world: World, ledges: [Area]) -> Bool {
  (every ledge in ledges { rules.is_ledge(world, ledge) })
    and (every x: Int, y: Int {
      if rules.can_stand(world, x, y) {
        any ledge in ledges { ledge.has(x, y) }
      }
    })
    and are_disjoint(ledges)
}

// Whether no position is in two of these areas.
pub spec fn are_disjoint(areas: [Area]) -> Bool {
  every late in 0..areas.size {
    every early in 0..late { not areas[early].overlaps(areas[late]) }
  }
}

// Returns every ledge as an area that's one position high. Ids go from left to right, then upward.
pub fn find_all(world: World) -> Index {
  claim are_all(world, result.areas)
  claim every id in 1..result.areas.size {
    (result.areas[id - 1].left, result.areas[id - 1].bottom)
      <= (result.areas[id].left, result.areas[id].bottom)
  }

  var ledges = List<Area>()
  surfaces = rows.join(world.walls.areas.map(wall => wall.row_above()) + world.one_way_tops.areas)
  for at, surface in surfaces {
    invariant every ledge in ledges { rules.is_ledge(world, ledge) }
    invariant every ledge in ledges {
      any done in surfaces[..at] { done.contains(ledge) }
    }

    // No place on the surfaces so far is on two ledges, and none is left out.
    invariant are_disjoint(ledges)
    invariant every done in surfaces[..at] { is_filled(world, done, ledges) }

    ledges.append(ledges_along(world, surface))
  }

  ledges.sort_by(ledge => (ledge.left, ledge.bottom))
  Index(ledges)
}

// The parts of a surface that no wall or hazard covers.
fn ledges_along(world: World, surface: Area) -> List<Area> {
  proved require surface.bottom == surface.top
  claim every part in result { is_clear_part(world, surface, part) }
  claim is_filled(world, surface, result)
  claim are_disjoint(result)

  covers = world.walls.areas_overlapping(surface) + world.hazards.areas_overlapping(surface)
  prove every x in surface.left..=surface.right {
    rules.is_clear(world, x, surface.top) != rules.is_inside(covers, x, surface.top)
  }

  rows.open_parts(surface, covers)
}
