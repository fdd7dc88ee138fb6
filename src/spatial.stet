// Finds the segments that are near another one, without looking at them all.
import ./geometry { Offset, Point, Segment, average }

const leaf_size = 8

pub data Bounds { low: Point, high: Point }

pub fn Bounds.of(segment: Segment) -> Bounds {
  Bounds { low: segment.from, high: segment.from }.with_point(segment.to)
}

pub fn Bounds.with_point(self, point: Point) -> Bounds {
  Bounds {
    low: Point { x: min(@low.x, point.x), y: min(@low.y, point.y) },
    high: Point { x: max(@high.x, point.x), y: max(@high.y, point.y) },
  }
}

pub fn Bounds.around(points: [Point]) -> Bounds {
  var bounds = Bounds.of(Segment.dot(points[0]))
  for point in points { bounds = bounds.with_point(point) }
  bounds
}

pub fn Bounds.middle(self) -> Point { average([@low, @high]) }

// Returns true if the segment enters this box, once the box has grown by `margin` on each side.
fn Bounds.is_near(self, segment: Segment, margin: Int) -> Bool {
  other = Bounds.of(segment)
  if other.low.x > @high.x + margin or other.high.x < @low.x - margin { return false }
  if other.low.y > @high.y + margin or other.high.y < @low.y - margin { return false }

  // A long, slanted segment misses most of the boxes that its own box overlaps.
  Offset { x: run, y: rise } = segment.offset()
  (width, height) = (@high.x - @low.x + 2 * margin, @high.y - @low.y + 2 * margin)
  (segment.side(@low) + segment.side(@high)).abs()
    <= i128(run.abs()) * height + i128(rise.abs()) * width
}

data Entry { id: Size, bounds: Bounds }

// A node covers the entries from `start` to `end`. Its children come right after it, and `skip` is
// the first node that isn't below it.
data Node { bounds: Bounds, start: Size, end: Size, skip: Size }

// A tree of bounding boxes.
pub type Index { entries: List<Entry>, nodes: List<Node> }

pub fn Index.new(segments: [Segment]) -> Index {
  entries = List.filled_by(segments.size, id => Entry { id, bounds: Bounds.of(segments[id]) })
  var index = Index { entries, nodes: [] }
  if not segments.is_empty() { index.add_node(0, segments.size) }
  index
}

fn Index.add_node(edit self, start: Size, end: Size) {
  var bounds = @entries[start].bounds
  for entry in @entries[start..end] {
    bounds = bounds.with_point(entry.bounds.low).with_point(entry.bounds.high)
  }

  node = @nodes.size
  @nodes.push(Node { bounds, start, end, skip: node + 1 })
  if end - start <= leaf_size { return }

  sort_along_longer_axis(edit @entries[start..end])
  middle = (start + end) / 2
  @add_node(start, middle)
  @add_node(middle, end)
  @nodes[node].skip = @nodes.size
}

// This goes by the spread of the boxes' centers, so that long parallel segments are told apart.
fn sort_along_longer_axis(edit entries: [Entry]) {
  if spread(entries, twice_center_x) >= spread(entries, twice_center_y) {
    entries.sort_by_int(twice_center_x)
  } else {
    entries.sort_by_int(twice_center_y)
  }
}

fn twice_center_x(entry: Entry) -> Int { entry.bounds.low.x + entry.bounds.high.x }

fn twice_center_y(entry: Entry) -> Int { entry.bounds.low.y + entry.bounds.high.y }

fn spread(entries: [Entry], position: fn(Entry) -> Int) -> Int {
  var low = position(entries[0]), high = low
  for entry in entries {
    (low, high) = (min(low, position(entry)), max(high, position(entry)))
  }

  high - low
}

// Returns the position, in the list that was indexed, of every segment that comes within `margin`
// steps of this one. It may also return some that are farther away.
pub fn Index.near(self, segment: Segment, margin: Int = 0) -> List<Size> {
  var found = List<Size>()
  _ = @find_near(segment, margin, id => {
    found.push(id)
    false
  })

  found
}

// Goes through the positions that `near` returns, and stops at the first that's wanted. Those take
// in every segment whose bounding box holds a point of this one.
pub fn Index.find_near(self, segment: Segment, margin: Int, is_wanted: fn(Size) -> Bool) -> Size? {
  var at = 0
  while at < @nodes.size {
    node = @nodes[at]
    if not node.bounds.is_near(segment, margin) {
      at = node.skip
      continue
    }

    if node.end - node.start <= leaf_size {
      for entry in @entries[node.start..node.end] {
        if entry.bounds.is_near(segment, margin) and is_wanted(entry.id) { return entry.id }
      }
    }

    at += 1
  }

  none
}
