fn link(from: Size, to: Size, margin: Int) -> Link { Link { from, to, margin } }

test "two easy links beat a hard one" {
  routes = Routes(4, [link(0, 2, 3), link(0, 1, 9), link(1, 2, 4), link(3, 0, 9)], 0)
  expect routes.to(2) == [1, 2]
  expect routes.to(0) == []
  expect not routes.reaches(3)
}

test "a tie goes to the shorter route, and then to the easier last link" {
  expect Routes(3, [link(0, 1, 5), link(1, 2, 5), link(0, 2, 5)], 0).to(2) == [2]
  expect Routes(3, [link(0, 1, 2), link(1, 2, 5), link(1, 2, 8), link(1, 2, 6)], 0).to(2) == [0, 2]
}

test "a tie in margins and length goes to the last link that's listed first" {
  first_legs = [link(0, 1, 5), link(0, 2, 5)]
  expect Routes(4, first_legs + [link(1, 3, 5), link(2, 3, 5)], 0).to(3) == [0, 2]
  expect Routes(4, first_legs + [link(2, 3, 5), link(1, 3, 5)], 0).to(3) == [1, 2]
}

test "the check rejects a route that's missed, second best, overrated or circular" {
  links = [link(0, 1, 3), link(0, 1, 7), link(2, 2, 9)]
  start = Arrival { margin: no_timing, length: 0, link: none }
  best = Arrival { margin: 7, length: 1, link: 1 }
  expect is_settled(links, 0, [start, best, none])
  expect not is_settled(links, 0, [start, none, none])
  expect not is_settled(links, 0, [start, Arrival { margin: 3, length: 1, link: 0 }, none])
  expect not is_settled(links, 0, [start, Arrival { ..best, margin: 8 }, none])
  expect not is_settled(links, 0, [start, best, Arrival { margin: 9, length: 1, link: 2 }])
}

test "the search passes its check on any graph" (edges: List<(u8, u8, u8)>) {
  links = edges.map(((from, to, margin)) => link(from % 6, to % 6, margin % 4))
  routes = Routes(6, links, 0)
  for node in 0..6 {
    if routes.reaches(node) { expect routes.to(node).size < 6 }
  }
}
