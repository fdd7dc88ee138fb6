// Carries out the `accept` rulings. They only choose among the places, once all is measured.
import ./circles { Circle }
import ./geometry { Segment }
import ./measure { Place }
import ./spatial { Index }

pub data Places { open: List<Place>, accepted_count: Size }

fn is_accepted(place: Place, accepts: [Circle], index: Index) -> Bool {
  points = place.points()
  index.find_near(Segment.dot(points[0]), 0, id => points.all(point => accepts[id].holds(point)))
    is not none
}

// Takes out each place whose points all lie in one of the circles. The rest stay in their order.
pub fn apply(places: [Place], accepts: [Circle]) -> Places {
  index = Index(accepts.map(circle => circle.diagonal()))
  open = places.filter(place => not is_accepted(place, accepts, index))
  Places { open, accepted_count: places.size - open.size }
}
