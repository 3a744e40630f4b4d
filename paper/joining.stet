// Finds where the drawn lines meet, and makes the lines that almost meet pass through one vertex.

import ./drawing { BadPattern, Drawing }
import ./plane { Bounds, Point, Segment, each_touching_pair, segment, side_of }
import /progress { Canceled, Progress }

// A side of the outline or a crease, and the vertices that it passes through, from start to end.
pub data Line { drawn: Segment, crease: Int?, path: List<Int> }

// Lines that only meet at vertices. The outline's sides come first, in order.
pub data Network { points: List<Point>, lines: List<Line> }

// Bending a line to a vertex can bring it near another, so joining is repeated until nothing
// changes. That takes two or three rounds, unless many lines crowd within the tolerance.
const max_rounds = 32

// Where lines cross at a shallow angle, a tiny error moves the crossing a long way. So a vertex
// that's on both of them stands for their crossing up to this many tolerances away.
const shallow_reach = 32.0

pub fn join_lines(drawing: Drawing, tell: fn(Progress) fails Canceled) -> Network {
  var vertices = Vertices { tolerance: drawing.tolerances.join }, lines = List<Line>()
  for index in 0..drawing.outline.size {
    lines.push(vertices.line(side_of(drawing.outline, index), none))
  }

  for index, crease in drawing.creases { lines.push(vertices.line(crease.segment(), index)) }

  var rounds = 0
  loop {
    var round = Round.new(lines)
    bounds = round.pieces.map(piece => vertices.bounds(piece))
    each_touching_pair(
      bounds,
      done => tell(Progress { stage: :joining, done, total: bounds.size }),
      (a, b) => round.join(a, b, lines, edit vertices),
    )

    unsettled = round.last_meeting else return Network { points: vertices.points, lines }
    rounds += 1
    if round.stops.all(stops => stops.is_empty()) or rounds == max_rounds {
      fail BadPattern.tangled(drawing.frame.outward(vertices.points[unsettled]))
    }

    round.reroute(edit lines, vertices)
  }
}

// Points that are all farther apart than the tolerance, with a grid to find them by.
type Vertices { tolerance: F64, points: List<Point> = [], grid: Map<(Int, Int), List<Int>> = Map() }

fn Vertices.cell(self, place: Point) -> (Int, Int) {
  scaled = place / (@tolerance * shallow_reach)
  (
    scaled.x.floor().to_int() else panic("a drawing is near its sheet"),
    scaled.y.floor().to_int() else panic("a drawing is near its sheet"),
  )
}

// Returns the vertex nearest to `place` that fits, or else a new one there.
fn Vertices.find_or_add(edit self, place: Point, fits: fn(Point) -> Bool) -> Int {
  (column, row) = @cell(place)
  var nearest: Int? = none, least = @tolerance * shallow_reach
  for x in column - 1..=column + 1 {
    for y in row - 1..=row + 1 {
      residents = @grid.get((x, y)) else continue
      for vertex in residents {
        distance = @points[vertex].distance(place)
        if distance < least and (distance <= @tolerance or fits(@points[vertex])) {
          (nearest, least) = (vertex, distance)
        }
      }
    }
  }

  if nearest is some(vertex) { return vertex }
  @grid.get_or_insert((column, row), []).push(@points.size)
  @points.push(place)
  @points.size - 1
}

fn Vertices.line(edit self, drawn: Segment, crease: Int?) -> Line {
  from = @find_or_add(drawn.from, _ => false)
  to = @find_or_add(drawn.to, _ => false)
  Line { drawn, crease, path: if from == to { [from] } else { [from, to] } }
}

fn Vertices.segment(self, piece: Piece) -> Segment {
  segment(@points[piece.from], @points[piece.to])
}

fn Vertices.bounds(self, piece: Piece) -> Bounds {
  Bounds.around([@points[piece.from], @points[piece.to]], @tolerance)
}

// The part of a line from one vertex to the next.
data Piece { line: Int, from: Int, to: Int }

fn Piece.ends_at(self, vertex: Int) -> Bool { @from == vertex or @to == vertex }

// One pass over all the pieces. `stops` has the new vertices that each has to pass through.
type Round { pieces: List<Piece>, stops: List<List<Int>>, last_meeting: Int? = none }

fn Round.new(lines: [Line]) -> Round {
  var pieces = List<Piece>()
  for index, line in lines {
    for at in 1..line.path.size {
      pieces.push(Piece { line: index, from: line.path[at - 1], to: line.path[at] })
    }
  }

  Round { stops: List.filled(pieces.size, List<Int>()), pieces }
}

fn Round.join(edit self, a: Int, b: Int, lines: [Line], edit vertices: Vertices) {
  (first, second) = (@pieces[a], @pieces[b])
  var is_touching = false
  for (piece, end) in [(a, second.from), (a, second.to), (b, first.from), (b, first.to)] {
    if is_passed_by(end, @pieces[piece], lines, vertices) {
      @add_stop(piece, end, lines)
      is_touching = true
    }
  }

  if is_touching or first.ends_at(second.from) or first.ends_at(second.to) { return }

  (one, other, tolerance) = (vertices.segment(first), vertices.segment(second), vertices.tolerance)
  crossing = one.crossing(other) else return
  vertex = vertices.find_or_add(crossing, place => {
    max(one.distance(place), other.distance(place)) <= tolerance
  })

  @add_stop(a, vertex, lines)
  @add_stop(b, vertex, lines)
}

// Whether a piece passes within the tolerance of a vertex that its line doesn't stop at yet.
fn is_passed_by(vertex: Int, piece: Piece, lines: [Line], vertices: Vertices) -> Bool {
  not piece.ends_at(vertex)
    and vertices.segment(piece).distance(vertices.points[vertex]) <= vertices.tolerance
    and not lines[piece.line].path.has(vertex)
}

fn Round.add_stop(edit self, piece: Int, vertex: Int, lines: [Line]) {
  @last_meeting = vertex
  if not lines[@pieces[piece].line].path.has(vertex) { @stops[piece].push_unique(vertex) }
}

fn Round.reroute(self, edit lines: [Line], vertices: Vertices) {
  for index, piece in @pieces {
    if @stops[index].is_empty() { continue }

    edit path = lines[piece.line].path
    var at = path.find(piece.to) else panic("a piece is part of its line")
    span = vertices.segment(piece)
    for stop in @stops[index].sorted_by(stop => span.fraction(vertices.points[stop])) {
      if path.has(stop) { continue }  // The piece before this one took it.
      path.insert(at, stop)
      at += 1
    }
  }
}
