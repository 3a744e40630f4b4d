// Finds where the drawn lines meet, and makes the lines that almost meet pass through one vertex.

import ./drawing { BadPattern, Drawing, Tolerances }
import ./network { Line, Network, lists_each_crease, unordered }
import ./plane {
  Bounds, Point, Segment, distance_to_rim, each_touching_pair, encloses, segment, side_of,
}
import ./splits { Whole, split_again, wholes_of }
import /progress { Canceled, Progress }

// Whether two lines keep the same distance apart, to within a few tolerances, for the whole length
// of the shorter one. If they don't, then joining can't make it true that one lies on the other.
pub fn are_parallel(one: Segment, other: Segment, tolerance: F64) -> Bool {
  (one.to - one.from).cross(other.to - other.from).abs()
    <= 4.0 * tolerance * max(one.length(), other.length())
}

// Bending a line to a vertex can bring it near another, so joining is repeated until nothing
// changes. That takes two or three rounds, unless many lines crowd within the tolerance.
const max_rounds = 32

// Where lines cross at a shallow angle, a tiny error moves the crossing a long way. So a vertex
// that's on both of them stands for their crossing up to this many tolerances away.
const shallow_reach = 32.0

pub fn join_lines(drawing: Drawing, tell: fn(Progress) fails Canceled) -> Network {
  claim if succeeds {
    lists_each_crease(result.lines, drawing.outline.size, drawing.creases.size)
  }

  wholes = wholes_of(drawing)
  split_again(join_wholes(drawing, wholes, tell), wholes, drawing)
}

// The outline's sides are followed by a line for each whole.
fn join_wholes(drawing: Drawing, wholes: [Whole], tell: fn(Progress) fails Canceled) -> Network {
  var vertices = Vertices(drawing.tolerances.join), lines = List<Line>()
  for index in 0..drawing.outline.size {
    side = side_of(drawing.outline, index)
    lines.push(Line(side, none, vertices.at(side.from), vertices.at(side.to)))
  }

  var zone = Zone { outline: drawing.outline, reach: drawing.tolerances.flag }
  for whole in wholes {
    lines.push(vertices.crease(whole.segment(), whole.parts[0].crease, zone))
  }

  var rounds = 0
  loop {
    var round = Round.new(lines)
    zone.widen(lines[..drawing.outline.size], vertices)
    bounds = round.pieces.map(piece => vertices.bounds(piece))
    each_touching_pair(
      bounds,
      done => tell(Progress { stage: :joining, done, total: bounds.size }),
      (a, b) => round.join(a, b, lines, zone, edit vertices),
    )

    unsettled = round.last_meeting
      else close_stubs(round.pieces, edit lines, vertices.points, drawing.tolerances)
      else break
    rounds += 1
    if round.is_stuck() or rounds == max_rounds {
      fail BadPattern.tangled(drawing.frame.outward(vertices.points[unsettled]))
    }

    round.reroute(edit lines, vertices)
  }

  Network { is_split: List.filled(vertices.points.size, false), points: vertices.points, lines }
}

// The sheet, and all that's within `reach` of it. Lines aren't joined anywhere else, since that
// would move them on the sheet too, or leave them tangled where it doesn't matter.
data Zone { outline: List<Point>, reach: F64 }

fn Zone.has(self, place: Point) -> Bool {
  encloses(@outline, place) or distance_to_rim(@outline, place) <= @reach
}

// Takes in the outline's sides, even if joining has bent them farther than `flag`.
fn Zone.widen(edit self, sides: [Line], vertices: Vertices) {
  for side in sides {
    for vertex in side.path {
      @reach = max(@reach, side.drawn.distance(vertices.points[vertex]) + vertices.tolerance)
    }
  }
}

// Points that are all farther apart than the tolerance, with a grid to find them by. The ends of
// creases that are outside the zone are an exception, and aren't in the grid.
pub type Vertices {
  tolerance: F64,
  points: List<Point> = [],
  grid: Map<(Int, Int), List<Int>> = Map(),
  far_ends: Set<Int> = Set(),
}

pub fn Vertices.new(tolerance: F64) -> Vertices { Vertices { tolerance } }

// Returns the nearest vertex that's within the tolerance, or else a new one.
pub fn Vertices.at(edit self, place: Point) -> Int { @find_or_add(place, _ => false) }

// Returns the vertex nearest to `place` that fits, or else a new one there.
fn Vertices.find_or_add(edit self, place: Point, fits: fn(Point) -> Bool) -> Int {
  (column, row) = place.cell(@tolerance * shallow_reach)
  var nearest: Int? = none, least = @tolerance * shallow_reach
  for x in column - 1..=column + 1 {
    for y in row - 1..=row + 1 {
      residents = @grid.get((x, y)) else continue
      for vertex in residents {
        distance = @points[vertex].distance(place)
        if distance < least and (distance <= @tolerance or fits(@points[vertex])) {
          (nearest, least) = (vertex, distance)
        }
      }
    }
  }

  if nearest is some(vertex) { return vertex }
  @grid.get_or_insert((column, row), []).push(@points.size)
  @points.push(place)
  @points.size - 1
}

fn Vertices.crease(edit self, drawn: Segment, crease: Int, zone: Zone) -> Line {
  from = @end_at(drawn.from, zone)
  is_a_speck = @far_ends.has(from) and drawn.length() <= @tolerance
  Line(drawn, crease, from, if is_a_speck { from } else { @end_at(drawn.to, zone) })
}

fn Vertices.end_at(edit self, place: Point, zone: Zone) -> Int {
  if zone.has(place) { return @at(place) }

  @far_ends.add(@points.size)
  @points.push(place)
  @points.size - 1
}

fn Vertices.segment(self, piece: Piece) -> Segment {
  segment(@points[piece.from], @points[piece.to])
}

fn Vertices.bounds(self, piece: Piece) -> Bounds {
  Bounds.around([@points[piece.from], @points[piece.to]], @tolerance)
}

// The part of a line from one vertex to the next.
data Piece { line: Int, from: Int, to: Int }

fn Piece.ends_at(self, vertex: Int) -> Bool { @from == vertex or @to == vertex }

// One pass over all the pieces. `stops` has the new vertices that each has to pass through.
type Round { pieces: List<Piece>, stops: List<List<Int>>, last_meeting: Int? = none }

fn Round.new(lines: [Line]) -> Round {
  var pieces = List<Piece>()
  for index, line in lines {
    for at in 1..line.path.size {
      pieces.push(Piece { line: index, from: line.path[at - 1], to: line.path[at] })
    }
  }

  Round { stops: List.filled(pieces.size, List<Int>()), pieces }
}

fn Round.join(edit self, a: Int, b: Int, lines: [Line], zone: Zone, edit vertices: Vertices) {
  (first, second) = (@pieces[a], @pieces[b])
  var is_touching = false
  for (piece, end) in [(a, second.from), (a, second.to), (b, first.from), (b, first.to)] {
    if is_passed_by(end, @pieces[piece], lines, vertices) {
      @add_stop(piece, end, lines)
      is_touching = true
    }
  }

  if is_touching or first.ends_at(second.from) or first.ends_at(second.to) { return }

  (one, other, tolerance) = (vertices.segment(first), vertices.segment(second), vertices.tolerance)
  crossing = one.crossing(other) else return
  if not zone.has(crossing) { return }

  // Lines that stay this close all across the sheet lie on each other, and are joined at its edge.
  is_level = one.direction().cross(other.direction()).abs() <= 0.5 * tolerance
  if is_level
      and [first.from, first.to, second.from, second.to].any(end => vertices.far_ends.has(end)) {
    return
  }

  vertex = vertices.find_or_add(crossing, place => {
    max(one.distance(place), other.distance(place)) <= tolerance
  })

  @add_stop(a, vertex, lines)
  @add_stop(b, vertex, lines)
}

// Whether a piece passes within the tolerance of a vertex that its line doesn't stop at yet.
fn is_passed_by(vertex: Int, piece: Piece, lines: [Line], vertices: Vertices) -> Bool {
  not piece.ends_at(vertex)
    and vertices.segment(piece).distance(vertices.points[vertex]) <= vertices.tolerance
    and not vertices.far_ends.has(vertex)
    and not lines[piece.line].path.has(vertex)
}

fn Round.add_stop(edit self, piece: Int, vertex: Int, lines: [Line]) {
  @last_meeting = vertex
  if not lines[@pieces[piece].line].path.has(vertex) { @stops[piece].push_unique(vertex) }
}

// Whether pieces met, but only at vertices that their lines already pass through somewhere else.
fn Round.is_stuck(self) -> Bool {
  @last_meeting is not none and @stops.all(stops => stops.is_empty())
}

fn Round.reroute(self, edit lines: [Line], vertices: Vertices) {
  for index, piece in @pieces {
    if @stops[index].is_empty() { continue }

    edit path = lines[piece.line].path
    var at = path.find(piece.to) else panic("a piece is part of its line")
    span = vertices.segment(piece)
    for stop in @stops[index].sorted_by(stop => span.fraction(vertices.points[stop])) {
      if path.has(stop) { continue }  // The piece before this one took it.
      path.insert(at, stop)
      at += 1
    }
  }
}

// Lines that meet at an angle stay within the tolerance of each other for a little way. A vertex
// there is joined to both, which leaves them sharing a stub, as if one lay on the other. This makes
// the two ends of each stub into one vertex, unless that takes a line farther than `flag` from
// where it was drawn. It returns one such vertex if there are any.
fn close_stubs(
  pieces: [Piece],
  edit lines: [Line],
  points: [Point],
  tolerances: Tolerances,
) -> Int? {
  stubs = find_stubs(pieces, lines, points, tolerances.join)
  if stubs.is_empty() { return none }

  var through = List.filled(points.size, List<Int>())
  for index, line in lines {
    for vertex in line.path { through[vertex].push(index) }
  }

  var fates = Map<Int, Int>()
  for (a, b) in stubs {
    if fates.has(a) or fates.has(b) { continue }  // It's left for the next round.

    // The end that's kept is the one that bends the lines less.
    drawn = (through[a] + through[b]).map(line => lines[line].drawn)
    kept = if farthest(drawn, points[a]) <= farthest(drawn, points[b]) { a } else { b }
    is_near = [a, b].all(end => {
      through[end].all(line => lines[line].displacement(end, points[kept]) <= tolerances.flag)
    })

    if is_near { (fates[a], fates[b]) = (kept, kept) }
  }

  for edit line in lines {
    line.path = without_loops(line.path.map(vertex => fates.get(vertex) else vertex))
  }

  fates.values().last()
}

fn find_stubs(pieces: [Piece], lines: [Line], points: [Point], tolerance: F64) -> List<(Int, Int)> {
  longest = shallow_reach * tolerance
  short = pieces.filter(piece => points[piece.from].distance(points[piece.to]) <= longest)
  short.group_by(piece => unordered(piece.from, piece.to)).filter_map((ends, sharing) => {
    drawn = sharing.map(piece => lines[piece.line].drawn)
    is_doubled = drawn.all(one => drawn.all(other => are_parallel(one, other, tolerance)))
    if is_doubled { none } else { ends }
  })
}

fn farthest(lines: [Segment], place: Point) -> F64 {
  lines.map(line => line.distance(place)).max() else panic("a vertex is on a line")
}

fn without_loops(path: [Int]) -> List<Int> {
  var kept = List<Int>()
  for vertex in path {
    if kept.find(vertex) is some(at) { kept.truncate(at + 1) } else { kept.push(vertex) }
  }

  kept
}
