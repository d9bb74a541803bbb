fn row(left: Int, right: Int, y: Int = 0) -> Area { Area.between(left, y, right, y) }

test "rows join where they touch or overlap, in whatever order they come" {
  expect join([row(8, 9), row(0, 9, y: 1), row(3, 6), row(0, 2), row(4, 5)])
    == [row(0, 6), row(8, 9), row(0, 9, y: 1)]
  expect join([]) == []
}

test "a row is cut at its obstacles, which may overlap each other and its ends" {
  obstacles = [row(6, 6), Area.between(4, -9, 7, 9), row(-5, 0)]
  expect open_parts(row(0, 9), obstacles) == [row(1, 3), row(8, 9)]
  expect open_parts(row(0, 9), []) == [row(0, 9)]
  expect open_parts(row(0, 9), [row(0, 9)]) == []
}
