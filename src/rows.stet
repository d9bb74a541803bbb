// A row is an area that's one position high. Ledges and lanes are both found by joining the rows
// that meet, and then cutting them at obstacles. A lane is a column, so it's transposed first.
import ./area { Area }

// Whether each position of a row is in one of the pieces.
pub spec fn is_made_of(row: Area, pieces: [Area]) -> Bool {
  row.bottom == row.top and every x in row.left..=row.right { is_in_any(pieces, x, row.top) }
}

// Whether rows go upward, and then to the right with a gap between them.
pub spec fn are_in_order(rows: [Area]) -> Bool {
  every late in 0..rows.size {
    every early in 0..late {
      rows[early].top < rows[late].top
        or rows[early].top == rows[late].top and rows[early].right + 1 < rows[late].left
    }
  }
}

// Whether a part of a row is open, and ends only at an obstacle or where the row does.
pub spec fn is_open_part(part: Area, row: Area, obstacles: [Area]) -> Bool {
  row.contains(part)
    and (every obstacle in obstacles { not obstacle.overlaps(part) })
    and (part.left == row.left or is_in_any(obstacles, part.left - 1, row.top))
    and (part.right == row.right or is_in_any(obstacles, part.right + 1, row.top))
}

spec fn is_in_any(areas: [Area], x: Int, y: Int) -> Bool {
  any area in areas { area.has(x, y) }
}

spec fn is_in_a_row(piece: Area, rows: [Area]) -> Bool {
  any row in rows { row.contains(piece) }
}

// Joins rows where they touch or overlap.
pub fn join(take pieces: List<Area>) -> List<Area> {
  proved require every piece in pieces { piece.bottom == piece.top }
  claim every row in result { is_made_of(row, old pieces) }
  claim every piece in old pieces { is_in_a_row(piece, result) }
  claim are_in_order(result)

  // The sorts are stable, so this is upward and then to the right. It's faster than one by a pair.
  pieces.sort_by_int(piece => piece.left)
  pieces.sort_by_int(piece => piece.top)
  var joined = List<Area>()
  for at, piece in pieces {
    // No piece is lost, and only the last row can still grow.
    invariant every done in pieces[..at] { is_in_a_row(done, joined) }
    invariant if joined.last() is some(last) {
      every next in pieces[at..] {
        last.top < next.top or last.top == next.top and last.left <= next.left
      }
    }

    if edit joined.last() is some(last) and last.top == piece.top and piece.left <= last.right + 1 {
      last = last.hull(piece)
    } else {
      joined.push(piece)
    }
  }

  joined
}

// The parts of a row that are between the obstacles in it, from left to right.
pub fn open_parts(row: Area, take obstacles: List<Area>) -> List<Area> {
  proved require row.bottom == row.top and every obstacle in obstacles { obstacle.overlaps(row) }
  claim every part in result { is_open_part(part, row, old obstacles) }
  claim every x in row.left..=row.right {
    is_in_any(old obstacles, x, row.top) or is_in_any(result, x, row.top)
  }

  claim are_in_order(result)

  obstacles.sort_by_int(obstacle => obstacle.left)
  var parts = List<Area>(), left = row.left
  for at, obstacle in obstacles {
    invariant left == row.left or left > row.left and is_in_any(obstacles, left - 1, row.top)
    invariant every done in obstacles[..at] { done.right < left }
    invariant every part in parts { is_open_part(part, row, obstacles) and part.right + 1 < left }

    // All of the row before `left` is accounted for.
    invariant every x in row.left..left {
      is_in_any(obstacles, x, row.top) or is_in_any(parts, x, row.top)
    }

    if left < obstacle.left { parts.push(Area { ..row, left, right: obstacle.left - 1 }) }
    left = max(left, obstacle.right + 1)
  }

  if left <= row.right { parts.push(Area { ..row, left }) }
  parts
}
