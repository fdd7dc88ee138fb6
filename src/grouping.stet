// Groups the loose ends that are close enough to compete for a join.
import graph
import ./ends { End }
import ./geometry { Distance, Point }

// The cells that may hold a tip's neighbors, in one direction and nearest first.
const nearby_cells = [
  (1, 0),
  (0, 1),
  (1, 1),
  (1, -1),
  (2, 0),
  (0, 2),
  (2, 1),
  (2, -1),
  (1, 2),
  (1, -2),
  (2, 2),
  (2, -2),
]

// The tips are sorted into cells so small that all those in one cell are neighbors. Two cells are
// compared only if they aren't linked yet, so a snapping distance that's far too large stays quick.
fn link_near_tips(tips: [Point], snap: Distance) -> graph.UnionFind {
  side = max(snap.ceil_div(2), 1)
  var linked = graph.UnionFind.new(), cells = Map<(Int, Int), List<Size>>()
  for id, tip in tips {
    edit cell = cells.get_or_insert((tip.x.floor_div(side), tip.y.floor_div(side)), [])
    cell.push(id)
    _ = linked.union(cell[0], id)
  }

  for (right, up) in nearby_cells {
    for (x, y), here in cells {
      there = cells.get((x + right, y + up)) else continue
      if linked.find(here[0]) == linked.find(there[0]) { continue }
      if here.any(a => there.any(b => tips[a].is_within(snap, tips[b]))) {
        _ = linked.union(here[0], there[0])
      }
    }
  }

  linked
}

// Two ends are neighbors if their tips are within the snapping distance, or their tails cross.
// This returns the groups that are linked by neighbors, however long the chain.
pub fn group(ends: [End], snap: Distance) -> List<List<End>> {
  claim every end in ends {
    any members in result { members.has(end) }
  }

  var linked = link_near_tips(ends.map(end => end.tip), snap), first_to_cross = Map<Size, Size>()
  for id, end in ends {
    tail = end.tail else continue
    for node in tail.crossings { _ = linked.union(id, first_to_cross.get_or_insert(node, id)) }
  }

  var groups = Map<Size, List<End>>()
  for id, end in ends {
    invariant every i in 0..id {
      any _, members in groups { members.has(ends[i]) }
    }

    groups.get_or_insert(linked.find(id), []).push(end)
  }

  groups.values()
}

// Returns the groups that are linked by neighbors of one stroke. An end that was traced twice
// belongs to each of its strokes.
pub fn group_by_stroke(ends: [End], snap: Distance) -> List<List<End>> {
  var by_stroke = Map<Text, List<End>>(), ids = Map<Size, Size>()
  for id, end in ends {
    ids[end.node] = id
    for stroke in end.strokes { by_stroke.get_or_insert(stroke, []).push(end) }
  }

  var linked = graph.UnionFind.new()
  for _, same_stroke in by_stroke {
    for members in group(same_stroke, snap) {
      for end in members { _ = linked.union(ids[members[0].node], ids[end.node]) }
    }
  }

  labels = linked.labels(ends.size)
  ends.group_by(end => labels[ids[end.node]]).values()
}
