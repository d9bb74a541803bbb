// Why the clear parts of the surfaces are the ledges.
part of ledges

// Whether a part of a row is clear, and ends only at a wall, at a hazard or where the row does.
spec fn is_clear_part(world: World, row: Area, part: Area) -> Bool {
  row.contains(part)
    and (every x in part.left..=part.right { rules.is_clear(world, x, row.top) })
    and (part.left == row.left or not rules.is_clear(world, part.left - 1, row.top))
    and (part.right == row.right or not rules.is_clear(world, part.right + 1, row.top))
}

// Whether each position of a row is in a wall, a hazard or one of the parts.
spec fn is_filled(world: World, row: Area, parts: [Area]) -> Bool {
  every x in row.left..=row.right {
    not rules.is_clear(world, x, row.top) or any part in parts { part.has(x, row.top) }
  }
}
