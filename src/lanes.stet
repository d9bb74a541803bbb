// A lane is a column of positions beside a tall wall, with nothing in it that could end a fall. A
// hero who's pressing on that wall just drops straight down it, so those frames need no search.
// Lanes only save time: a fall that isn't in one is traced like any other.
import ./area { Area }
import ./index { Index }
import ./level { Positive }
import ./rows

// Which side of the hero the wall is on.
pub table Side | step: Int {
  left         | -1
  right        | 1
}

// A fall from rest goes this many times the gravity in 16 frames. A shorter lane wouldn't pay.
const min_fall = 120

pub spec fn is_lane(
  area: Area,
  side: Side,
  walls: Index,
  one_way_tops: Index,
  hazards: Index,
) -> Bool {
  is_along(area, side, walls.areas)
    and is_open(area, walls.areas)
    and is_open(area, one_way_tops.areas)
    and is_open(area, hazards.areas)
}

// Whether an area is a column that has a wall all down one side.
spec fn is_along(column: Area, side: Side, walls: [Area]) -> Bool {
  column.left == column.right and every y in column.bottom..=column.top {
    any wall in walls { wall.has(column.left + side.step, y) }
  }
}

spec fn is_open(column: Area, obstacles: [Area]) -> Bool {
  every obstacle in obstacles { not obstacle.overlaps(column) }
}

pub fn find_all(
  side: Side,
  walls: Index,
  one_way_tops: Index,
  hazards: Index,
  gravity: Positive,
) -> Index {
  claim every lane in result.areas { is_lane(lane, side, walls, one_way_tops, hazards) }

  min_height = min_fall * gravity
  var lanes = List<Area>()
  for column in columns_along(side, walls.areas) {
    if column.height() < min_height { continue }
    obstacles = walls.areas_overlapping(column)
      + one_way_tops.areas_overlapping(column)
      + hazards.areas_overlapping(column)
    for part in cut_column(column, obstacles) {
      if part.height() >= min_height { lanes.push(part) }
    }
  }

  Index(lanes)
}

// The columns that are beside the walls, joined where they meet, as they do on a wall of tiles.
fn columns_along(side: Side, walls: [Area]) -> List<Area> {
  claim every column in result { is_along(column, side, walls) }

  faces = walls.map(wall => {
    x = if side is :left { wall.right + 1 } else { wall.left - 1 }
    Area { ..wall, left: x, right: x }.transposed()
  })

  rows.join(faces).map(row => row.transposed())
}

// The parts of a column that are between the obstacles in it.
fn cut_column(column: Area, obstacles: [Area]) -> List<Area> {
  proved require column.left == column.right
  proved require every obstacle in obstacles { obstacle.overlaps(column) }
  claim every part in result { column.contains(part) and is_open(part, obstacles) }

  parts = rows.open_parts(column.transposed(), obstacles.map(obstacle => obstacle.transposed()))
  parts.map(part => part.transposed())
}
