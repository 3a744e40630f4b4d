type Coordinate = Int where 0 <= it <= 5
data Spot { x: Coordinate, y: Coordinate }

fn Spot.point(self) -> Point { point(F64(@x), F64(@y)) }

const ell: List<Point> = [
  point(0, 0),
  point(2, 0),
  point(2, 1),
  point(1, 1),
  point(1, 2),
  point(0, 2),
]

test "segments cross only if each passes through the other" {
  rising = segment(point(0, 0), point(2, 2))
  expect rising.crossing(segment(point(0, 2), point(2, 0))) == point(1, 1)
  expect rising.crossing(segment(point(0, 2), point(1, 1))) is none
  expect rising.crossing(segment(point(1, 1), point(3, 3))) is none
}

test "the distance to a segment is to its nearest point" {
  expect segment(point(0, 0), point(2, 0)).distance(point(1, 3)) == 3.0
  expect segment(point(0, 0), point(2, 0)).distance(point(5, 4)) == 5.0
  expect segment(point(2, 0), point(2, 0)).distance(point(5, 4)) == 5.0
}

test "a polygon with a notch has an area, an inside and a hull" {
  expect area(ell) == 3.0 and area(ell.reversed()) == -3.0
  expect encloses(ell, point(0.5, 1)) and not encloses(ell, point(1.5, 1.5))
  expect hull(ell) == ell.filter(corner => corner != point(1, 1))
}

test "no point is outside the hull" (spots: List<Spot>) {
  places = spots.map(spot => spot.point())
  corners = hull(places)
  for index in 0..corners.size {
    expect places.all(place => side_of(corners, index).side(place) >= 0.0)
  }
}

test "each pair of touching rectangles is visited once" (diagonals: List<(Spot, Spot)>) {
  all = diagonals.map(((from, to)) => Bounds.around([from.point(), to.point()], 0.0))
  var visited = List<(Int, Int)>(), touching = List<(Int, Int)>()
  each_touching_pair(all, _ => {}, (a, b) => visited.push((min(a, b), max(a, b))))
  for a in 0..all.size {
    for b in a + 1..all.size {
      if max(all[a].low.x, all[b].low.x) <= min(all[a].high.x, all[b].high.x)
          and max(all[a].low.y, all[b].low.y) <= min(all[a].high.y, all[b].high.y) {
        touching.push((a, b))
      }
    }
  }

  expect visited.sorted() == touching
}
