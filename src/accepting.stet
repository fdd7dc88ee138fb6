// Carries out the `accept` rulings. They only choose among the places, once all is measured.
import ./circles { Circle }
import ./geometry { Segment }
import ./measure { Measurements, Place }
import ./meeting { is_close }
import ./spatial { Index }

// A place also counts as accepted if all its ends were ruled apart.
pub data Places { open: List<Place>, accepted_count: Size }

spec fn is_held(place: Place, accepts: [Circle]) -> Bool {
  any circle in accepts {
    every point in place.points() { is_close(point, circle.center, circle.radius) }
  }
}

fn is_accepted(place: Place, accepts: [Circle], index: Index) -> Bool {
  claim if result { is_held(place, accepts) }

  points = place.points()
  index.find_near(Segment.dot(points[0]), 0, id => points.all(point => accepts[id].holds(point)))
    is not none
}

// Takes out each place whose points all lie in one of the circles. The rest stay in their order.
pub fn apply(found: Measurements, accepts: [Circle]) -> Places {
  // A place is taken out only if one circle holds it, and each that's taken out is counted.
  claim every place in found.places() { result.open.has(place) or is_held(place, accepts) }
  claim every place in result.open { found.places().has(place) }
  claim result.open.size + result.accepted_count == found.places().size + found.settled_count

  places = found.places()
  index = Index(accepts.map(circle => circle.diagonal()))
  open = places.filter(place => not is_accepted(place, accepts, index))
  Places { open, accepted_count: places.size - open.size + found.settled_count }
}
