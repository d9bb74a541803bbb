// Why arrivals that pass the check give the best routes.
part of routes

proof fn is_never_beaten(
  links: [Link],
  start: Size,
  arrivals: [Arrival?],
  ids: [Size],
  node: Size,
) {
  require is_settled(links, start, arrivals)
  claim if is_route(links, ids, start, node) {
    arrivals.get(node) is some(some(arrival)) and smallest_margin(links, ids) <= arrival.margin
  }

  if ids.last() is some(id) and id < links.size {
    is_never_beaten(links, start, arrivals, ids[..ids.size - 1], links[id].from)
  }
}

spec fn margin_at(arrivals: [Arrival?], node: Size) -> Int {
  if arrivals.get(node) is some(some(arrival)) { arrival.margin } else { 0 }
}

proof fn can_prepend(links: [Link], id: Size, ids: [Size], to: Int) {
  require id < links.size and is_route(links, ids, links[id].to, to)
  claim is_route(links, [id] + ids, links[id].from, to)
  claim smallest_margin(links, [id] + ids) == min(links[id].margin, smallest_margin(links, ids))

  if ids.last() is some(last) {
    can_prepend(links, id, ids[..ids.size - 1], links[last].from)
  }
}
