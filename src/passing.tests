// There's one bearing for each crack that's found.
import ./alongside { bearings, rightward }

expect bearings(rightward).is_empty()
expect bearings("{rightward}; b 1.000001,-5 1.000001,5").is_empty()

test "two cracks that only meet out of reach are two cracks" {
  expect bearings("{rightward}; b -3,4.2 1.2,0 -3,-4.2") == [:toward, :toward]
  expect bearings("{rightward}; b -3,3.9 0.9,0 -3,-3.9") == [:toward]
}

test "a crack that curls back to itself is near its own end" {
  expect bearings("a 0.5,-5 0.5,5 -5,5 -5,0 0,0") == [:toward]
}

test "a crack that wobbles out of reach and back is one crack" {
  crack = "b 0.4,-5 0.4,-0.9 0.6,-0.85 0.4,-0.7 0.4,5"
  expect bearings("{rightward}; {crack}") == [:toward]
}

test "an end's own crack isn't another, where it wobbles back into reach" {
  expect bearings("a -5,0 -0.9,0.2 -1.05,0 0,0").is_empty()
}
