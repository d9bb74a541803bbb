// A lane is a column of positions beside a tall wall, with nothing in it that could end a fall. A
// hero who's pressing on that wall just drops straight down it, so those frames need no search.
// Lanes only save time: a fall that isn't in one is traced like any other.
import ./area { Area }
import ./index { Index }
import ./level { Positive }

// Which side of the hero the wall is on.
pub table Side | step: Int {
  left         | -1
  right        | 1
}

// A fall from rest goes this many times the gravity in 16 frames. A shorter lane wouldn't pay.
const min_fall = 120

pub spec fn is_lane(
  area: Area,
  side: Side,
  walls: Index,
  one_way_tops: Index,
  hazards: Index,
) -> Bool {
  is_along(area, side, walls.areas)
    and is_open(area, walls.areas)
    and is_open(area, one_way_tops.areas)
    and is_open(area, hazards.areas)
}

// Whether an area is a column that has a wall all down one side.
spec fn is_along(column: Area, side: Side, walls: [Area]) -> Bool {
  column.left == column.right and every y in column.bottom..=column.top {
    any wall in walls { wall.has(column.left + side.step, y) }
  }
}

spec fn is_open(column: Area, obstacles: [Area]) -> Bool {
  every obstacle in obstacles { not obstacle.overlaps(column) }
}

pub fn find_all(
  side: Side,
  walls: Index,
  one_way_tops: Index,
  hazards: Index,
  gravity: Positive,
) -> Index {
  claim every lane in result.areas { is_lane(lane, side, walls, one_way_tops, hazards) }

  min_height = min_fall * gravity
  var lanes = List<Area>()
  for column in columns_along(side, walls.areas) {
    if column.height() < min_height { continue }
    obstacles = walls.areas_overlapping(column)
      + one_way_tops.areas_overlapping(column)
      + hazards.areas_overlapping(column)
    lanes.append(open_parts(column, obstacles).filter(part => part.height() >= min_height))
  }

  Index(lanes)
}

// The columns that are beside the walls, joined where they meet, as they do on a wall of tiles.
fn columns_along(side: Side, walls: [Area]) -> List<Area> {
  claim every column in result { is_along(column, side, walls) }

  var columns = walls.map(wall => {
    x = if side is :left { wall.right + 1 } else { wall.left - 1 }
    Area { ..wall, left: x, right: x }
  })

  // The sorts are stable, so this is by x and then upward.
  columns.sort_by_int(column => column.bottom)
  columns.sort_by_int(column => column.left)
  var joined = List<Area>()
  for column in columns {
    if edit joined.last() is some(last) and column.overlaps(Area { ..last, top: last.top + 1 }) {
      last = last.hull(column)
    } else {
      joined.push(column)
    }
  }

  joined
}

// The parts of a column that are between the obstacles in it.
fn open_parts(column: Area, take obstacles: List<Area>) -> List<Area> {
  proved require every obstacle in obstacles { obstacle.overlaps(column) }
  claim every part in result { column.contains(part) and is_open(part, old obstacles) }

  obstacles.sort_by_int(obstacle => obstacle.bottom)
  var parts = List<Area>(), bottom = column.bottom
  for at, obstacle in obstacles {
    invariant bottom >= column.bottom and every done in obstacles[..at] { done.top < bottom }
    invariant every part in parts { column.contains(part) and is_open(part, obstacles) }

    if bottom < obstacle.bottom {
      parts.push(Area { ..column, bottom, top: obstacle.bottom - 1 })
    }

    bottom = max(bottom, obstacle.top + 1)
  }

  if bottom <= column.top { parts.push(Area { ..column, bottom }) }
  parts
}
