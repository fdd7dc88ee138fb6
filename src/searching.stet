// Searches the network for the edges that are near a point, or are linked to some others.
import ./geometry { Distance, Point, Segment }
import ./network { Network }

pub fn edges_in_reach(network: Network, center: Point, radius: Distance) -> List<Size> {
  network.index.near(Segment.dot(center), margin: radius + 1)
    .filter(edge => network.segment(edge).is_within(radius, center))
}

// Returns the edges that are linked to `start` by the nodes that `is_link` accepts, and adds them
// to `seen`. It doesn't go along any that are already there.
pub fn flood(
  network: Network,
  start: Size,
  edit seen: Set<Size>,
  is_link: fn(Size) -> Bool,
) -> List<Size> {
  var found: List<Size> = [start], done = 0
  seen.add(start)
  while done < found.size {
    edge = network.edges[found[done]]
    done += 1
    for node in [edge.from, edge.to] {
      if network.nodes[node].edges.all(other => seen.has(other)) or not is_link(node) { continue }
      for other in network.nodes[node].edges {
        if seen.has(other) { continue }
        seen.add(other)
        found.push(other)
      }
    }
  }

  found
}

// Returns some edges, and those that are linked to them by the nodes that `is_link` accepts. It
// leaves out those in `avoided`, and doesn't go along them.
pub fn linked_to(
  network: Network,
  starts: [Size],
  avoided: [Size],
  is_link: fn(Size) -> Bool,
) -> List<Size> {
  var seen = Set.of(avoided), found = List<Size>()
  for start in starts {
    if not seen.has(start) { found.append(flood(network, start, edit seen, is_link)) }
  }

  found
}
