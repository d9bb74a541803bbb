// Why a flood finds just the nodes that routes join.
part of reach

spec fn is_linked(links: [Link], direction: Direction, node: Int, next: Int) -> Bool {
  any link in links {
    if direction == :forward {
      link.from == node and link.to == next
    } else {
      link.to == node and link.from == next
    }
  }
}

spec fn goes(links: [Link], direction: Direction, start: Int, node: Int) -> Bool {
  if direction == :forward { is_joined(links, start, node) } else { is_joined(links, node, start) }
}

spec fn are_neighbors(links: [Link], direction: Direction, neighbors: [List<Size>]) -> Bool {
  links.size <= 1 << 48
    and (every link in links {
      link.from < neighbors.size
        and link.to < neighbors.size
        and if direction == :forward {
          neighbors[link.from].has(link.to)
        } else {
          neighbors[link.to].has(link.from)
        }
    })
    and every node, nexts in neighbors {
      every next in nexts { is_linked(links, direction, node, next) }
    }
}

// Whether each of these nodes that's open has been found.
spec fn is_done(nodes: [Size], is_open: [Bool], is_found: [Bool]) -> Bool {
  every node in nodes {
    if is_open.get(node) == true { is_found.get(node) == true }
  }
}

proof fn goes_further(links: [Link], direction: Direction, start: Int, node: Int, next: Int) {
  require links.size <= 1 << 48
  require goes(links, direction, start, node) and is_linked(links, direction, node, next)
  claim goes(links, direction, start, next)

  prove every id, link in links {
    every trail: Trail {
      if is_route(links, trail.ids, start, link.from) { is_joined(links, start, link.to) }
    }
  } by {
    is_a_trail(links, trail.ids + [id], start, link.to)
  }

  prove every id, link in links {
    every trail: Trail {
      if is_route(links, trail.ids, link.to, start) { is_joined(links, link.from, start) }
    }
  } by {
    can_prepend(links, id, trail.ids, start)
  }
}

// Whether no link leads from a flagged node to one that isn't.
spec fn is_closed(links: [Link], flags: [Bool]) -> Bool {
  every link in links {
    if flags.get(link.from) == true { flags.get(link.to) == true }
  }
}

proof fn stays_inside(links: [Link], flags: [Bool], ids: [Size], from: Int, to: Int) {
  require is_closed(links, flags) and is_route(links, ids, from, to) and flags.get(from) == true
  claim flags.get(to) == true

  if ids.last() is some(id) {
    stays_inside(links, flags, ids[..ids.size - 1], from, links[id].from)
  }
}

proof fn comes_from_inside(
  links: [Link],
  is_ahead: [Bool],
  is_near: [Bool],
  ids: [Size],
  from: Int,
  to: Int,
) {
  require is_closed(links, is_ahead) and is_route(links, ids, from, to)
  require every link in links {
    if is_near.get(link.to) == true and is_ahead.get(link.from) == true {
      is_near.get(link.from) == true
    }
  }

  require is_ahead.get(from) == true and is_near.get(to) == true
  claim is_near.get(from) == true

  if ids.last() is some(id) {
    stays_inside(links, is_ahead, ids[..ids.size - 1], from, links[id].from)
    comes_from_inside(links, is_ahead, is_near, ids[..ids.size - 1], from, links[id].from)
  }
}

proof fn holds_all_near(
  links: [Link],
  entrances: [List<Size>],
  is_ahead: [Bool],
  is_near: [Bool],
  start: Int,
) {
  require are_neighbors(links, :backward, entrances) and is_closed(links, is_ahead)
  require is_near.size == entrances.size
    and is_ahead.size == entrances.size
    and is_near.get(start) == true
  require every node, is_found in is_near {
    if is_found { is_done(entrances[node], is_ahead, is_near) }
  }

  claim every node in 0..is_near.size {
    if is_ahead[node] and is_joined(links, node, start) { is_near[node] }
  }

  prove every node in 0..is_near.size {
    every trail: Trail {
      if is_ahead[node] and is_route(links, trail.ids, node, start) { is_near[node] }
    }
  } by {
    comes_from_inside(links, is_ahead, is_near, trail.ids, node, start)
  }
}
