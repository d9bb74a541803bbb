import graph

test "agrees with the graph library" (edges: List<(u8, u8)>) {
  pairs = edges.map(((from, to)) => (Int(from % 8), Int(to % 8)))
  reach = Reach(8, pairs.map(((from, to)) => Link { from, to, margin: 1 }))
  expected = graph.Graph.from_edges(8, pairs) else panic("every edge joins two nodes")
  places = expected.strongly_connected_components().labels
  for start in 0..8 {
    expect reach.from(start).is_ahead == expected.reached([start])
    expect reach.from(start).is_near == places.map(place => place == places[start])
  }
}
