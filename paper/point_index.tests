import ./plane { point }

test "a place gets the number of the nearest point within the tolerance, or else a new one" {
  var index = PointIndex(1.0)
  numbers = [0.0, 1.5, 0.5, 0.9, -1.1].map(x => index.at(point(x, 0)))
  expect numbers == [0, 1, 0, 1, 2]
}

test "a point that fits is found from farther away, but only so far" {
  var index = PointIndex(1.0)
  _ = index.at(point(0, 0))
  expect index.find_or_add(point(31, 0), _ => true) == 0
  expect index.find_or_add(point(33, 0), _ => true) == 1
}
