// Finds where the drawn lines meet, and makes the lines that almost meet pass through one vertex.

import ./drawing { BadPattern, Drawing, Tolerances }
import ./junctions { Piece, Vertices }
import ./network { Line, Network, lists_each_crease, unordered }
import ./plane { Point, Segment, each_touching_pair, side_of }
import ./point_index { shallow_reach }
import ./splits { WholeCrease, split_again, wholes_of }
import /progress { Canceled, Progress }

// Whether two lines keep the same distance apart, to within a few tolerances, for the whole length
// of the shorter one. If they don't, then joining can't make it true that one lies on the other.
pub fn are_parallel(one: Segment, other: Segment, tolerance: F64) -> Bool {
  (one.to - one.from).cross(other.to - other.from).abs()
    <= 4.0 * tolerance * max(one.length(), other.length())
}

// Bending a line to a vertex can bring it near another, so joining is repeated until nothing
// changes. That takes two or three rounds, unless many lines crowd within the tolerance.
const max_rounds = 32

pub fn join_lines(drawing: Drawing, tell: fn(Progress) fails Canceled) -> Network {
  claim if succeeds {
    lists_each_crease(result.lines, drawing.outline.size, drawing.creases.size)
  }

  wholes = wholes_of(drawing)
  split_again(join_wholes(drawing, wholes, tell), wholes, drawing)
}

// The outline's sides are followed by a line for each whole crease.
fn join_wholes(
  drawing: Drawing,
  wholes: [WholeCrease],
  tell: fn(Progress) fails Canceled,
) -> Network {
  var vertices = Vertices(drawing), lines = List<Line>()
  for index in 0..drawing.outline.size {
    side = side_of(drawing.outline, index)
    lines.push(Line(side, none, vertices.junction_at(side.from), vertices.junction_at(side.to)))
  }

  for whole in wholes {
    (from, to) = vertices.ends_of(whole.segment())
    lines.push(Line(whole.segment(), whole.parts[0].crease, from, to))
  }

  var rounds = 0
  loop {
    var round = Round.new(lines)
    vertices.widen_zone(lines[..drawing.outline.size])
    bounds = round.pieces.map(piece => vertices.bounds(piece))
    each_touching_pair(
      bounds,
      done => tell(Progress { stage: :joining, done, total: bounds.size }),
      (a, b) => round.join(a, b, lines, edit vertices),
    )

    unsettled = round.last_meeting
      else close_stubs(round.pieces, edit lines, vertices.places(), drawing.tolerances)
      else break
    rounds += 1
    if round.is_stuck() or rounds == max_rounds {
      fail BadPattern.tangled(drawing.frame.outward(vertices.place(unsettled)))
    }

    round.reroute(edit lines, vertices)
  }

  points = vertices.places()
  Network { is_split: List.filled(points.size, false), points, lines }
}

// One pass over all the pieces. `stops` has the new vertices that each has to pass through.
type Round { pieces: List<Piece>, stops: List<List<Int>>, last_meeting: Int? = none }

fn Round.new(lines: [Line]) -> Round {
  var pieces = List<Piece>()
  for index, line in lines {
    for at in 1..line.path.size {
      pieces.push(Piece { line: index, from: line.path[at - 1], to: line.path[at] })
    }
  }

  Round { stops: List.filled(pieces.size, List<Int>()), pieces }
}

// This runs for every pair of pieces that are near each other, so a call would show in the time.
inline fn Round.join(edit self, a: Int, b: Int, lines: [Line], edit vertices: Vertices) {
  (first, second) = (@pieces[a], @pieces[b])
  var is_touching = false
  for (piece, end) in [(a, second.from), (a, second.to), (b, first.from), (b, first.to)] {
    if vertices.is_passed_by(end, @pieces[piece]) and not @is_on_line(piece, end, lines) {
      @add_stop(piece, end, lines)
      is_touching = true
    }
  }

  if is_touching or first.ends_at(second.from) or first.ends_at(second.to) { return }

  vertex = vertices.crossing(first, second) else return
  @add_stop(a, vertex, lines)
  @add_stop(b, vertex, lines)
}

// Whether a piece's line passes through a vertex already.
fn Round.is_on_line(self, piece: Int, vertex: Int, lines: [Line]) -> Bool {
  lines[@pieces[piece].line].path.has(vertex)
}

fn Round.add_stop(edit self, piece: Int, vertex: Int, lines: [Line]) {
  @last_meeting = vertex
  if not @is_on_line(piece, vertex, lines) { @stops[piece].push_unique(vertex) }
}

// Whether pieces met, but only at vertices that their lines already pass through somewhere else.
fn Round.is_stuck(self) -> Bool {
  @last_meeting is not none and @stops.all(stops => stops.is_empty())
}

fn Round.reroute(self, edit lines: [Line], vertices: Vertices) {
  for index, piece in @pieces {
    if @stops[index].is_empty() { continue }

    edit path = lines[piece.line].path
    var at = path.find(piece.to) else panic("a piece is part of its line")
    span = vertices.segment(piece)
    for stop in @stops[index].sorted_by(stop => span.fraction(vertices.place(stop))) {
      if path.has(stop) { continue }  // The piece before this one took it.
      path.insert(at, stop)
      at += 1
    }
  }
}

// Lines that meet at an angle stay within the tolerance of each other for a little way. A vertex
// there is joined to both, which leaves them sharing a stub, as if one lay on the other. This makes
// the two ends of each stub into one vertex, unless that takes a line farther than `flag` from
// where it was drawn. It returns one such vertex if there are any.
fn close_stubs(
  pieces: [Piece],
  edit lines: [Line],
  points: [Point],
  tolerances: Tolerances,
) -> Int? {
  stubs = find_stubs(pieces, lines, points, tolerances.join)
  if stubs.is_empty() { return none }

  var through = List.filled(points.size, List<Int>())
  for index, line in lines {
    for vertex in line.path { through[vertex].push(index) }
  }

  var fates = Map<Int, Int>()
  for (a, b) in stubs {
    if fates.has(a) or fates.has(b) { continue }  // It's left for the next round.

    // The end that's kept is the one that bends the lines less.
    drawn = (through[a] + through[b]).map(line => lines[line].drawn)
    kept = if farthest(drawn, points[a]) <= farthest(drawn, points[b]) { a } else { b }
    is_near = [a, b].all(end => {
      through[end].all(line => lines[line].displacement(end, points[kept]) <= tolerances.flag)
    })

    if is_near { (fates[a], fates[b]) = (kept, kept) }
  }

  for edit line in lines {
    line.path = without_loops(line.path.map(vertex => fates.get(vertex) else vertex))
  }

  fates.values().last()
}

fn find_stubs(pieces: [Piece], lines: [Line], points: [Point], tolerance: F64) -> List<(Int, Int)> {
  longest = shallow_reach * tolerance
  short = pieces.filter(piece => points[piece.from].distance(points[piece.to]) <= longest)
  short.group_by(piece => unordered(piece.from, piece.to)).filter_map((ends, sharing) => {
    drawn = sharing.map(piece => lines[piece.line].drawn)
    is_doubled = drawn.all(one => drawn.all(other => are_parallel(one, other, tolerance)))
    if is_doubled { none } else { ends }
  })
}

fn farthest(lines: [Segment], place: Point) -> F64 {
  lines.map(line => line.distance(place)).max() else panic("a vertex is on a line")
}

fn without_loops(path: [Int]) -> List<Int> {
  var kept = List<Int>()
  for vertex in path {
    if kept.find(vertex) is some(at) { kept.truncate(at + 1) } else { kept.push(vertex) }
  }

  kept
}
