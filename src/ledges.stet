// A ledge is an unbroken row of positions at which the hero can stand. Solids that touch, or that
// have a gap too narrow to fall through, make one ledge. A wall or a low ceiling cuts one in two.
import ./area { Area }
import ./index { Index }
import ./world { World }

// Returns every ledge as an area that's one position high. Ids go from left to right, then upward.
pub fn find_all(world: World) -> Index {
  var ledges = List<Area>()
  for surface in surfaces(world.walls.areas) { ledges.append(open_parts(world.walls, surface)) }
  ledges.sort_by(ledge => (ledge.left, ledge.bottom))
  Index(ledges)
}

// The rows just above the walls, joined where they meet.
fn surfaces(walls: [Area]) -> List<Area> {
  var joined = List<Area>()
  for wall in walls.sorted_by(wall => (wall.top, wall.left)) {
    row = Area.between(wall.left, wall.top + 1, wall.right, wall.top + 1)
    if edit joined.last() is some(last) and last.top == row.top and row.left <= last.right + 1 {
      last = last.hull(row)
    } else {
      joined.push(row)
    }
  }

  joined
}

// The parts of a row that no wall covers.
fn open_parts(walls: Index, row: Area) -> List<Area> {
  var parts = List<Area>(), left = row.left
  for wall in walls.overlapping(row).map(id => walls.areas[id]).sorted_by(wall => wall.left) {
    if left < wall.left { parts.push(Area { ..row, left, right: wall.left - 1 }) }
    left = max(left, wall.right + 1)
  }

  if left <= row.right { parts.push(Area { ..row, left }) }
  parts
}
