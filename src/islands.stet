// Finds the patches of paint that cracks surround.
//
// Each edge has two banks. Following the banks with the paint on the left gives closed shores. A
// shore with a positive area goes around an island. Any other goes around the outside of a group of
// connected cracks, and that group is a hole in whichever island it lies in. A dead end is followed
// out and back, so it adds no area.
import ./geometry { Offset, Point, Segment, max_steps }
import ./network { Network }
import ./spatial { Bounds }

// The area is in square steps, and is doubled so that it's a whole number.
pub data Island { twice_area: i128, bounds: Bounds }

// Bank 2n runs along edge n in the edge's own direction, and bank 2n + 1 runs back.
type Bank = Size

fn bank_leaving(network: Network, node: Size, edge: Size) -> Bank {
  2 * edge + Int(network.edges[edge].from != node)
}

fn opposite(bank: Bank) -> Bank { bank ^ 1 }

fn course(network: Network, bank: Bank) -> Segment {
  segment = network.segment(bank / 2)
  if bank % 2 == 0 { segment } else { segment.reversed() }
}

// Orders directions counterclockwise, starting along the x axis.
fn is_earlier_turn(a: Offset, b: Offset) -> Bool {
  (is_a_up, is_b_up) = ((a.y, a.x) > (0, 0), (b.y, b.x) > (0, 0))
  if is_a_up != is_b_up { is_a_up } else { a.cross(b) > 0 }
}

// Returns the bank that follows each bank, which is the sharpest left turn at its end.
fn following_banks(network: Network) -> List<Bank> {
  var following = List.filled(2 * network.edges.size, Bank(0))
  for id, node in network.nodes {
    var leaving = node.edges.map(edge => bank_leaving(network, id, edge))
    leaving.sort_with((a, b) => {
      is_earlier_turn(course(network, a).offset(), course(network, b).offset())
    })

    for i, bank in leaving { following[opposite(leaving[(i + 1) % leaving.size])] = bank }
  }

  following
}

data Shore { leftmost: Point, twice_area: i128, bounds: Bounds }

// The shores are in order of their leftmost points.
data Shores { all: List<Shore>, of_bank: List<Size?> }

fn trace_shores(network: Network) -> Shores {
  following = following_banks(network)
  var shores = Shores { all: [], of_bank: List.filled(following.size, none) }
  for id, node in network.nodes {
    for edge in node.edges {
      var bank = bank_leaving(network, id, edge)
      if shores.of_bank[bank] is not none { continue }

      var twice_area: i128 = 0, bounds = Bounds.of(Segment.dot(node.point))
      while shores.of_bank[bank] is none {
        shores.of_bank[bank] = shores.all.size
        segment = course(network, bank)
        twice_area += segment.side(node.point)
        bounds = bounds.with_point(segment.to)
        bank = following[bank]
      }

      shores.all.push(Shore { leftmost: node.point, twice_area, bounds })
    }
  }

  shores
}

// Compares two rising segments that pass to the left of a point, just above its height.
fn is_nearer(a: Segment, b: Segment, point: Point) -> Bool {
  (to_a, to_b) = (a.side(point).abs() * b.offset().y, b.side(point).abs() * a.offset().y)
  if to_a != to_b { to_a < to_b } else { a.offset().cross(b.offset()) > 0 }
}

// Returns the first bank that's seen by looking left from a point, past any edges that have the
// same paint on both sides. The line of sight is just above the point, so it never meets a node. It
// starts short, since a long one crosses many edges.
fn bank_to_the_left(network: Network, shores: Shores, point: Point) -> Bank? {
  var far = point, distance = 1 << 16
  while far.x > -max_steps {
    far.x = max(point.x - distance, -max_steps)
    distance *= 4

    var nearest: (Bank, Segment)? = none
    for edge in network.index.near(Segment { from: far, to: point }) {
      falling = if network.segment(edge).offset().y < 0 { 2 * edge } else { 2 * edge + 1 }
      if shores.of_bank[falling] == shores.of_bank[opposite(falling)] { continue }

      rising = course(network, opposite(falling))
      is_seen =
        rising.from.y <= point.y < rising.to.y and rising.side(point) < 0 <= rising.side(far)
      if not is_seen { continue }
      if nearest is some((_, best)) and is_nearer(best, rising, point) { continue }
      nearest = (falling, rising)
    }

    if nearest is some((bank, _)) { return bank }
  }

  none
}

// Returns the islands, largest first. An island's area leaves out the islands inside it.
pub fn find(network: Network) -> List<Island> {
  shores = trace_shores(network)
  var areas = shores.all.map(shore => shore.twice_area)

  // For each shore, this is the outer shore of the island that it borders, or none in open paint.
  var owners = List<Size?>()
  for id, shore in shores.all {
    if shore.twice_area > 0 {
      owners.push(id)
      continue
    }

    // The paint to the left is the same patch, and its shore came earlier. Cracks that enclose
    // nothing are neither holes nor ever seen, so they need no owner.
    var owner: Size? = none
    if shore.twice_area < 0 and bank_to_the_left(network, shores, shore.leftmost) is some(bank) {
      owner = owners[shores.of_bank[bank] else panic("every bank is on a shore")]
    }

    owners.push(owner)
    if owner is some(island) { areas[island] += shore.twice_area }
  }

  var islands = List<Island>()
  for id, shore in shores.all {
    if shore.twice_area > 0 {
      islands.push(Island { twice_area: areas[id], bounds: shore.bounds })
    }
  }

  islands.sorted_by(island => -island.twice_area)
}
