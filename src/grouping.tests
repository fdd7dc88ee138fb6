import ./ends { ends_of }
import ./sketches { Small, unit }

fn group_sizes(strokes: Str) -> List<Int> {
  group(ends_of(strokes), unit).map(members => members.size).sorted()
}

expect group_sizes("a 0,0 5,0; b 6,0 9,0") == [1, 1, 2]
expect group_sizes("a 0,0 5,0; b 6.000001,0 9,0") == [1, 1, 1, 1]
expect group_sizes("a 0,0 0,5; b 0.9,0 3,5; c 1.8,0 6,5") == [1, 1, 1, 3]

test "ends whose tails cross are neighbors, though their tips are farther apart" {
  expect group_sizes("a 0,0 5.9,0; b 5,5 5,-0.9") == [1, 1, 2]
}

test "tips are linked just as if every pair had been compared" (places: List<(Small, Small)>) {
  snap = each(0..8)
  tips = places.map(((x, y)) => Point { x, y })
  var plain = graph.UnionFind.new()
  for i, a in tips {
    for j, b in tips {
      if (a.x - b.x).pow(2) + (a.y - b.y).pow(2) <= snap * snap { _ = plain.union(i, j) }
    }
  }

  expect link_near_tips(tips, snap).labels(tips.size) == plain.labels(tips.size)
}
