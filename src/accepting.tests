import random
import ./crowds { crowds }
import ./geometry { Point, max_steps }
import ./measure
import ./sketches { at, sketch, unit }

fn count_accepted(strokes: Str, accepts: [Circle]) -> Int {
  apply(measure.measure(sketch(strokes), unit), accepts).accepted_count
}

test "one circle has to hold every end of a place, and its rim counts" {
  twins = "a 0,0 9,0; b 0,0.4 9,0.4"
  expect count_accepted(twins, [Circle { center: at(0, 0.2), radius: 200_000 }]) == 1
  expect count_accepted(twins, [Circle { center: at(0, 0.2), radius: 199_999 }]) == 0
  expect count_accepted(twins, [at(0, 0), at(0, 0.4)].map(center => Circle { center, radius: 9 }))
    == 0
}

test "a small island goes by the two corners that are shown, and not by its outline" {
  chip = "a 0,0 1,0 0,1 0,0"
  expect count_accepted(chip, [Circle { center: at(0, 0), radius: unit }]) == 0
  expect count_accepted(chip, [Circle { center: at(1, 0), radius: unit }]) == 1
}

test "a circle may reach past the edge of the grid" {
  circle = Circle { center: Point { x: max_steps, y: -max_steps }, radius: 3 * max_steps }
  expect count_accepted("a -1000000,1000000 -999999,1000000 -1000000,999999 -1000000,1000000", [
    circle,
  ]) == 1
}

test "in a crowd, a place is taken out if one circle holds it, and otherwise stays" (seed: u64) {
  set_time_limit(120s)
  var rng = random.new(seed)
  for crowd in crowds(seed)[..30] {
    found = measure.measure(crowd, unit)
    places = found.places()
    accepts = List.filled_by(rng.below(30), _ => Circle {
      center: at(F64(rng.between(-8, 8)) / 2.0, F64(rng.between(-8, 8)) / 2.0),
      radius: rng.between(1, 3) * unit / 2,
    })

    open = places.filter(place => {
      not accepts.any(circle => place.points().all(point => {
        (point.x - circle.center.x).pow(2) + (point.y - circle.center.y).pow(2)
          <= circle.radius.pow(2)
      }))
    })

    expect apply(found, accepts) == Places { open, accepted_count: places.size - open.size }
  }
}
