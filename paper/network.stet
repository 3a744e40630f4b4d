// The drawn lines once they've been joined, as paths through the vertices that they share.

import ./plane { Point, Segment }

// A side of the outline or a crease, and the vertices that it passes through, from start to end.
pub data Line { drawn: Segment, crease: Int?, path: List<Int> }

pub fn Line.new(drawn: Segment, crease: Int?, from: Int, to: Int) -> Line {
  Line { drawn, crease, path: if from == to { [from] } else { [from, to] } }
}

// How far a line is moved by passing through one of its vertices, if that's at `place`.
pub fn Line.displacement(self, vertex: Int, place: Point) -> F64 {
  var gap = @drawn.distance(place)
  if @path.first() == vertex { gap = max(gap, @drawn.from.distance(place)) }
  if @path.last() == vertex { gap = max(gap, @drawn.to.distance(place)) }
  gap
}

// Lines that only meet at vertices, on the sheet and near it. The outline's sides come first, in
// order.
pub data Network {
  points: List<Point>,
  // Whether all that happens at each vertex is that a straight crease was split there.
  is_split: List<Bool>,
  lines: List<Line>,
}

// Whether the lines from `first` on are the creases, in order, and each has a vertex.
pub spec fn lists_each_crease(lines: [Line], first: Int, count: Int) -> Bool {
  lines.size == first + count and every index, line in lines {
    index < first or (line.crease == index - first and line.path.size > 0)
  }
}

pub fn unordered(a: Int, b: Int) -> (Int, Int) { (min(a, b), max(a, b)) }
