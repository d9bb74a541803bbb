// Which nodes of a graph lead to which, however hard the links are.
part reach_proof

import ./routes { Link, Trail, can_prepend, is_a_trail, is_joined, is_route }

// Each node's neighbors, along the links and against them.
pub type Reach {
  pub readonly links: ProofOnly<List<Link>>,
  pub readonly node_count: Size,
  exits: List<List<Size>>,
  entrances: List<List<Size>>,
}
  claim @exits.size == @node_count and are_neighbors(@links, :forward, @exits)
  claim @entrances.size == @node_count and are_neighbors(@links, :backward, @entrances)

type Direction = forward | backward

pub fn Reach.new(node_count: Size, links: [Link]) -> Reach {
  claim result.links == links and result.node_count == node_count

  Reach {
    links: proof_only(links),
    node_count,
    exits: neighbors_of(node_count, links, :forward),
    entrances: neighbors_of(node_count, links, :backward),
  }
}

// A flag for each node, in each list.
pub data Outlook {
  is_ahead: List<Bool>,  // It can be reached from here.
  is_near: List<Bool>,   // It can be reached from here, and leads back.
}

pub fn Reach.from(self, start: Size) -> Outlook {
  claim result.is_ahead.size == @node_count and result.is_near.size == @node_count
  claim every node in 0..@node_count {
    result.is_ahead[node] == is_joined(@links, start, node)
      and result.is_near[node]
        == (is_joined(@links, start, node) and is_joined(@links, node, start))
  }

  everywhere = List.filled(@node_count, true)
  is_ahead = flood(@exits, start, everywhere, @links, proof_only(:forward))

  // A way back only passes through what's ahead, which is often little.
  is_near = flood(@entrances, start, is_ahead, @links, proof_only(:backward))
  proof holds_all_near(@links, @entrances, is_ahead, is_near, start)
  Outlook { is_ahead, is_near }
}

fn neighbors_of(node_count: Size, links: [Link], direction: Direction) -> List<List<Size>> {
  claim result.size == node_count and are_neighbors(links, direction, result)

  var neighbors = List.filled(node_count, List<Size>())
  for link in links {
    if link.from >= node_count or link.to >= node_count { panic("a link has to join two nodes") }
    match direction {
      :forward => neighbors[link.from].push(link.to)
      :backward => neighbors[link.to].push(link.from)
    }
  }

  neighbors
}

// Flags the nodes that `start` leads to through open ones.
fn flood(
  neighbors: [List<Size>],
  start: Size,
  is_open: [Bool],
  links: ProofOnly<List<Link>>,
  direction: ProofOnly<Direction>,
) -> List<Bool> {
  proved require are_neighbors(links, direction, neighbors) and is_open.size == neighbors.size
  proved require start >= is_open.size or is_open[start]
  claim result.size == neighbors.size and start < result.size and result[start]
  claim every node, is_found in result {
    if is_found { is_open[node] and goes(links, direction, start, node) }
  }

  claim every node, is_found in result {
    if is_found { is_done(neighbors[node], is_open, result) }
  }

  proof is_a_trail(links, [], start, start)
  var is_found = List.filled(neighbors.size, false), waiting: List<Size> = [start]
  is_found[start] = true
  while waiting.pop() is some(node) {
    invariant every other in waiting { other < is_found.size and is_found[other] }
    invariant every other in 0..is_found.size {
      if is_found[other] { is_open[other] and goes(links, direction, start, other) }
    }

    // A node that's been found is waiting, or has had its neighbors looked at.
    invariant every other in 0..is_found.size {
      if is_found[other] {
        waiting.has(other) or is_done(neighbors[other], is_open, is_found)
      }
    }

    for at, next in neighbors[node] {
      invariant every other in 0..is_found.size {
        if is_found[other] and other != node {
          waiting.has(other) or is_done(neighbors[other], is_open, is_found)
        }
      }

      invariant is_done(neighbors[node][..at], is_open, is_found)

      proof goes_further(links, direction, start, node, next)
      if not is_found[next] and is_open[next] {
        is_found[next] = true
        waiting.push(next)
      }
    }
  }

  is_found
}
