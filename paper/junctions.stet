// Decides where lines may be joined, and makes the vertices that they're joined at.

import ./drawing { Drawing }
import ./network { Line }
import ./plane { Bounds, Point, Segment, distance_to_rim, encloses, segment }
import ./point_index { PointIndex }

// The sheet, and all that's within `reach` of it. Lines aren't joined anywhere else, since that
// would move them on the sheet too, or leave them tangled where it doesn't matter.
data Zone { outline: List<Point>, reach: F64 }

fn Zone.has(self, place: Point) -> Bool {
  encloses(@outline, place) or distance_to_rim(@outline, place) <= @reach
}

type Vertex =
  // Any line that comes within the tolerance is joined to it.
  | junction(Point)
  // The end of one crease, outside the zone. Nothing is joined to it, however near.
  | far_end(Point)

fn Vertex.place(self) -> Point {
  match self {
    :junction(place) | :far_end(place) => place
  }
}

// The part of a line from one vertex to the next.
pub data Piece { line: Int, from: Int, to: Int }

pub fn Piece.ends_at(self, vertex: Int) -> Bool { @from == vertex or @to == vertex }

pub type Vertices {
  tolerance: F64,
  zone: Zone,
  all: List<Vertex> = [],
  // Where the junctions are, and which vertex each of those is.
  junctions: PointIndex,
  vertex_of: List<Int> = [],
}

pub fn Vertices.new(drawing: Drawing) -> Vertices {
  tolerance = drawing.tolerances.join
  zone = Zone { outline: drawing.outline, reach: drawing.tolerances.flag }
  Vertices { tolerance, zone, junctions: PointIndex(tolerance) }
}

pub fn Vertices.place(self, vertex: Int) -> Point { @all[vertex].place() }
pub fn Vertices.places(self) -> List<Point> { @all.map(vertex => vertex.place()) }

pub fn Vertices.segment(self, piece: Piece) -> Segment {
  segment(@place(piece.from), @place(piece.to))
}

pub fn Vertices.bounds(self, piece: Piece) -> Bounds {
  Bounds.around([@place(piece.from), @place(piece.to)], @tolerance)
}

// Has the zone take in the outline's sides, even if joining has bent them farther than `flag`.
pub fn Vertices.widen_zone(edit self, sides: [Line]) {
  for side in sides {
    for vertex in side.path {
      @zone.reach = max(@zone.reach, side.drawn.distance(@place(vertex)) + @tolerance)
    }
  }
}

// Returns the nearest junction that's within the tolerance, or else a new one.
pub fn Vertices.junction_at(edit self, place: Point) -> Int { @find_or_add(place, _ => false) }

fn Vertices.find_or_add(edit self, place: Point, fits: fn(Point) -> Bool) -> Int {
  junction = @junctions.find_or_add(place, fits)
  if junction == @vertex_of.size { @vertex_of.push(@add(:junction(place))) }
  @vertex_of[junction]
}

fn Vertices.add(edit self, vertex: Vertex) -> Int {
  @all.push(vertex)
  @all.size - 1
}

// Returns the vertices that a crease runs from and to. A speck has only one, even outside the zone.
pub fn Vertices.ends_of(edit self, crease: Segment) -> (Int, Int) {
  from = @end_at(crease.from)
  is_a_far_speck = @all[from] is :far_end(_) and crease.length() <= @tolerance
  (from, if is_a_far_speck { from } else { @end_at(crease.to) })
}

fn Vertices.end_at(edit self, place: Point) -> Int {
  if @zone.has(place) { @junction_at(place) } else { @add(:far_end(place)) }
}

// Whether a piece passes near enough to a vertex to be joined to it.
pub fn Vertices.is_passed_by(self, vertex: Int, piece: Piece) -> Bool {
  not piece.ends_at(vertex)
    and @all[vertex] is :junction(place)
    and @segment(piece).distance(place) <= @tolerance
}

// Returns the junction where two pieces cross, if they do and they're to be joined there.
pub fn Vertices.crossing(edit self, first: Piece, second: Piece) -> Int? {
  (one, other, tolerance) = (@segment(first), @segment(second), @tolerance)
  crossing = try one.crossing(other)
  if not @zone.has(crossing) { return none }

  // Lines that stay this close all across the sheet lie on each other, and are joined at its edge.
  is_level = one.direction().cross(other.direction()).abs() <= 0.5 * tolerance
  if is_level and (@leaves_zone(first) or @leaves_zone(second)) { return none }

  @find_or_add(crossing, place => max(one.distance(place), other.distance(place)) <= tolerance)
}

fn Vertices.leaves_zone(self, piece: Piece) -> Bool {
  @all[piece.from] is :far_end(_) or @all[piece.to] is :far_end(_)
}
