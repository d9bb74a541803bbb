// Finds the routes whose hardest link is the most forgiving, from one node of a graph to the rest.
// The search proposes an answer, and a check of every link decides.
part routes_proof

// The larger a link's margin, the more forgiving it is.
pub data Link { from: Size, to: Size, margin: Int }

// The margin of a link that can't go wrong, and of a route with no links. It beats any other.
pub const no_timing = Int.max_value()

pub type Routes {
  pub readonly links: List<Link>,
  pub readonly start: Size,
  arrivals: List<Arrival?>,
}
  claim is_settled(@links, @start, @arrivals)

// How the best route reaches a node: its smallest margin, its length, and the id of its last link.
data Arrival { margin: Int, length: Int, link: Size? }

// Whether the links with these ids lead from one node to another.
pub spec fn is_route(links: [Link], ids: [Size], from: Int, to: Int) -> Bool {
  id = ids.last() else return from == to
  id < links.size
    and links[id].to == to
    and is_route(links, ids[..ids.size - 1], from, links[id].from)
}

pub spec fn smallest_margin(links: [Link], ids: [Size]) -> Int {
  id = ids.last() else return no_timing
  min(smallest_margin(links, ids[..ids.size - 1]), links.get(id)?.margin else no_timing)
}

// The ids of any number of links, which a List couldn't hold.
pub spec data Trail { ids: List<Size> }

pub spec fn is_joined(links: [Link], from: Int, to: Int) -> Bool {
  any trail: Trail { is_route(links, trail.ids, from, to) }
}

pub fn Routes.new(node_count: Size, take links: List<Link>, start: Size) -> Routes {
  claim result.links == old links and result.start == start

  arrivals = search(node_count, links, start)
  if not is_settled(links, start, arrivals) { panic("the search for routes failed its check") }
  Routes { links, start, arrivals }
}

pub fn Routes.reaches(self, node: Size) -> Bool {
  claim result == is_joined(@links, @start, node)

  proof arrives_if_joined(@links, @start, @arrivals, node)
  @arrivals[node] is not none
}

// Whether some route to a node has this as its smallest margin, and none has a larger one.
pub spec fn Routes.is_best(self, node: Int, margin: Int) -> Bool {
  (any trail: Trail {
    is_route(@links, trail.ids, @start, node) and smallest_margin(@links, trail.ids) == margin
  })
    and every trail: Trail {
      if is_route(@links, trail.ids, @start, node) { smallest_margin(@links, trail.ids) <= margin }
    }
}

// Returns the ids of the links of the best route. Each part of it that begins at the start is the
// best route to where that part ends.
pub fn Routes.to(self, node: Size) -> List<Size> {
  require node < @arrivals.size and @reaches(node)
  claim is_route(@links, result, @start, node)
  claim @is_best(node, smallest_margin(@links, result))

  proof has_best_margin(self, node)
  var backward = List<Size>(), at = node
  while @last_link(at) is some(id) {
    invariant is_route(@links, backward.reversed(), at, node)
    invariant margin_at(@arrivals, node)
      == min(margin_at(@arrivals, at), smallest_margin(@links, backward.reversed()))

    proof can_prepend(@links, id, backward.reversed(), node)
    backward.push(id)
    at = @links[id].from
  }

  backward.reversed()
}

// The smallest margin on the best route.
pub fn Routes.margin_to(self, node: Size) -> Int {
  require node < @arrivals.size and @reaches(node)
  claim @is_best(node, result)

  proof has_best_margin(self, node)
  @arrivals[node]?.margin else panic("a node that's reached has an arrival")
}

// The id of the last link of the best route, unless there's no route or it's empty.
fn Routes.last_link(self, node: Size) -> Size? { (try @arrivals[node]).link }

// Whether each arrival is that of a real route, and no link would improve on one.
fn is_settled(links: [Link], start: Size, arrivals: [Arrival?]) -> Bool {
  start < arrivals.size
    and arrivals[start] == Arrival { margin: no_timing, length: 0, link: none }
    and links.all(link => is_no_better(link, arrivals))
    and every node in 0..arrivals.size { node == start or is_earned(links, arrivals, node) }
}

fn is_no_better(link: Link, arrivals: [Arrival?]) -> Bool {
  some(some(from)) = arrivals.get(link.from) else return true
  arrivals.get(link.to) is some(some(to)) and to.margin >= min(from.margin, link.margin)
}

fn is_earned(links: [Link], arrivals: [Arrival?], node: Size) -> Bool {
  some(some(arrival)) = arrivals.get(node) else return true
  link = links.get(arrival.link else return false) else return false
  link.to == node
    and arrivals.get(link.from) is some(some(from))
    and 0 <= from.length < arrival.length
    and arrival.margin == min(from.margin, link.margin)
}

// Dijkstra's search. Ties go to the shorter route, then to the more forgiving last link, and then
// to the one that's listed first.
fn search(node_count: Size, links: [Link], start: Size) -> List<Arrival?> {
  var exits = List.filled(node_count, List<Size>())
  for id, link in links { exits[link.from].push(id) }

  var arrivals = List<Arrival?>.filled(node_count, none), offers = Heap<Offer>()
  first = Arrival { margin: no_timing, length: 0, link: none }
  offers.push(Offer { node: start, arrival: first, last_margin: no_timing }, is_better)
  while offers.pop(is_better) is some(offer) {
    if arrivals[offer.node] is not none { continue }
    arrivals[offer.node] = offer.arrival
    for id in exits[offer.node] {
      link = links[id]
      margin = min(offer.arrival.margin, link.margin)
      arrival = Arrival { margin, length: offer.arrival.length + 1, link: id }
      offers.push(Offer { node: link.to, arrival, last_margin: link.margin }, is_better)
    }
  }

  arrivals
}

data Offer { node: Size, arrival: Arrival, last_margin: Int }

fn is_better(a: Offer, b: Offer) -> Bool { a.rank() > b.rank() }

fn Offer.rank(self) -> (Int, Int, Int, Int) {
  (@arrival.margin, -@arrival.length, @last_margin, -(@arrival.link else 0))
}
