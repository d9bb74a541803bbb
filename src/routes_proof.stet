// Why arrivals that pass the check give the best routes.
part of routes

proof fn is_never_beaten(
  links: [Link],
  start: Size,
  arrivals: [Arrival?],
  ids: [Size],
  node: Size,
) {
  require is_settled(links, start, arrivals)
  claim if is_route(links, ids, start, node) {
    arrivals.get(node) is some(some(arrival)) and smallest_margin(links, ids) <= arrival.margin
  }

  if ids.last() is some(id) and id < links.size {
    is_never_beaten(links, start, arrivals, ids[..ids.size - 1], links[id].from)
  }
}

// The links that the arrivals give for a node, from the start.
spec fn traced(links: [Link], arrivals: [Arrival?], node: Size) -> [Size] {
  decreases if arrivals.get(node) is some(some(arrival)) { max(arrival.length, 0) } else { 0 }

  some(some(arrival)) = arrivals.get(node) else return []
  id = arrival.link else return []
  link = links.get(id) else return []
  some(some(before)) = arrivals.get(link.from) else return []
  if 0 <= before.length < arrival.length { traced(links, arrivals, link.from) + [id] } else { [] }
}

proof fn is_traced(links: [Link], start: Size, arrivals: [Arrival?], node: Size) {
  decreases if arrivals.get(node) is some(some(arrival)) { max(arrival.length, 0) } else { 0 }
  require is_settled(links, start, arrivals) and arrivals.get(node) is some(some(_))
  claim is_route(links, traced(links, arrivals, node), start, node)
  claim smallest_margin(links, traced(links, arrivals, node)) == margin_at(arrivals, node)

  if node != start and arrivals.get(node) is some(some(arrival)) and arrival.link is some(id) {
    is_traced(links, start, arrivals, links[id].from)
  }
}

pub proof fn is_a_trail(links: [Link], ids: [Size], from: Int, to: Int) {
  require is_route(links, ids, from, to)
  claim is_joined(links, from, to)
}

proof fn arrives_if_joined(links: [Link], start: Size, arrivals: [Arrival?], node: Size) {
  require is_settled(links, start, arrivals)
  claim (arrivals.get(node) is some(some(_))) == is_joined(links, start, node)

  prove every trail: Trail {
    if is_route(links, trail.ids, start, node) { arrivals.get(node) is some(some(_)) }
  } by {
    is_never_beaten(links, start, arrivals, trail.ids, node)
  }

  if arrivals.get(node) is some(some(_)) { is_traced(links, start, arrivals, node) }
}

proof fn has_best_margin(routes: Routes, node: Size) {
  require is_joined(routes.links, routes.start, node)
  claim routes.is_best(node, margin_at(routes.arrivals, node))

  arrives_if_joined(routes.links, routes.start, routes.arrivals, node)
  is_traced(routes.links, routes.start, routes.arrivals, node)
  prove every trail: Trail {
    if is_route(routes.links, trail.ids, routes.start, node) {
      smallest_margin(routes.links, trail.ids) <= margin_at(routes.arrivals, node)
    }
  } by {
    is_never_beaten(routes.links, routes.start, routes.arrivals, trail.ids, node)
  }
}

spec fn margin_at(arrivals: [Arrival?], node: Size) -> Int {
  if arrivals.get(node) is some(some(arrival)) { arrival.margin } else { 0 }
}

pub proof fn can_prepend(links: [Link], id: Size, ids: [Size], to: Int) {
  require id < links.size and is_route(links, ids, links[id].to, to)
  claim is_route(links, [id] + ids, links[id].from, to)
  claim smallest_margin(links, [id] + ids) == min(links[id].margin, smallest_margin(links, ids))

  if ids.last() is some(last) {
    can_prepend(links, id, ids[..ids.size - 1], links[last].from)
  }
}
