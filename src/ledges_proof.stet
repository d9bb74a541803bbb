// Why the open parts of the surfaces are the ledges.
part of ledges

// Whether each position of a row is on one of the tops.
spec fn is_made_of(tops: [Area], row: Area) -> Bool {
  row.bottom == row.top and every x in row.left..=row.right { rules.is_inside(tops, x, row.top) }
}

spec fn is_in_a_row(top: Area, rows: [Area]) -> Bool {
  any row in rows { row.contains(top) }
}

// Whether rows go upward, and then to the right with a gap between them.
spec fn are_in_order(rows: [Area]) -> Bool {
  every late in 0..rows.size {
    every early in 0..late {
      rows[early].top < rows[late].top
        or rows[early].top == rows[late].top and rows[early].right + 1 < rows[late].left
    }
  }
}

// Whether a part of a row is clear, and ends only at a wall, at a hazard or where the row does.
spec fn is_open_part(world: World, row: Area, part: Area) -> Bool {
  row.contains(part)
    and (every x in part.left..=part.right { rules.is_clear(world, x, row.top) })
    and (part.left == row.left or not rules.is_clear(world, part.left - 1, row.top))
    and (part.right == row.right or not rules.is_clear(world, part.right + 1, row.top))
}

// Whether each position of a row that's left of `end` is in a wall, a hazard or one of the parts.
spec fn is_filled(world: World, row: Area, end: Int, parts: [Area]) -> Bool {
  every x in row.left..end {
    not rules.is_clear(world, x, row.top) or any part in parts { part.has(x, row.top) }
  }
}
