import ./drawing { Crease }
import ./plane { point, segment }
import /tests/patterns { mountain, on_square }

fn joined(creases: [Crease]) -> Network {
  join_lines(on_square(creases).drawing(), _ => {})
}

fn Network.route(self, crease: Int) -> List<Point> {
  @lines[4 + crease].path.map(vertex => @points[vertex])
}

test "creases that cross share a vertex" {
  network = joined([mountain(0, 0, 1, 1), mountain(1, 0, 0, 1), mountain(0.5, 0, 0.5, 1)])
  expect network.points.size == 7
  expect network.route(1) == [point(1, 0), point(0.5, 0.5), point(0, 1)]
  expect network.lines[0].path == [0, 4, 1]
}

test "an end that stops just short of a line, or just past it, is joined to it" {
  tip = 0.5 + each(-9e-6, 9e-6)
  network = joined([mountain(0, 0.5, 1, 0.5), mountain(0.5, 0, 0.5, tip)])
  expect network.route(0) == [point(0, 0.5), point(0.5, tip), point(1, 0.5)]
  expect network.route(1) == [point(0.5, 0), point(0.5, tip)]
}

test "an end that's farther than the tolerance is left alone" {
  expect joined([mountain(0, 0.5, 1, 0.5), mountain(0.5, 0, 0.5, 0.49998)]).route(0).size == 2
}

test "lines that almost cross in one point at shallow angles share one vertex" {
  network = joined([
    mountain(0, 0.5, 1, 0.5),
    mountain(0, 0.45, 1, 0.55),
    mountain(0, 0.550004, 1, 0.450004),
  ])

  expect network.route(0).size == 3 and network.route(1).size == 3 and network.route(2).size == 3
}

test "a line that's led back to a vertex loses the loop between" {
  expect without_loops([0, 1, 1, 2, 3, 2, 4]) == [0, 1, 2, 4]
}

// Ends on a coarse grid, each off by up to three tolerances, so that many lines almost meet.
type Step = Int where 0 <= it <= 4
type Slip = Int where -10 <= it <= 10
data End { x: Step, y: Step, right: Slip, up: Slip }

fn End.point(self) -> Point {
  point(F64(@x) / 4.0 + F64(@right) * 3e-6, F64(@y) / 4.0 + F64(@up) * 3e-6)
}

test "joined lines only meet at vertices" (ends: [(End, End); 6]) {
  creases = ends.map(((from, to)) => Crease { from: from.point(), to: to.point(), fold: :valley })
  network = joined(creases) catch BadPattern.tangled(_) { return }
  pieces = Round.new(network.lines).pieces.map(piece => {
    segment(network.points[piece.from], network.points[piece.to])
  })

  expect pieces.all(one => pieces.all(other => one.crossing(other) is none))
  for index, place in network.points {
    expect network.points[..index].all(other => other.distance(place) > 1e-5)
  }
}
