// Tests whether folded panels overlap.
//
// In a folded model, many edges lie exactly on each other, and rounding puts them a hair to either
// side. So each panel has a core, which is what's left when half the resolution is shaved off all
// around, and panels only overlap if their cores do.

import /paper/plane { Bounds, Point, Segment, hull, point, segment, side_of }

// A line with a shape on one side, which `inward` points to.
data Wall { inward: Point, offset: F64 }

fn Wall.depth(self, place: Point) -> F64 { @inward.dot(place) - @offset }

// A convex polygon. `core` holds the sides of its core, and `core_depth` says how deep that starts.
pub type Shape {
  pub readonly bounds: Bounds,
  walls: List<Wall>,
  core: List<Segment>,
  core_depth: F64,
}

// The corners mustn't all lie on one line.
pub fn Shape.new(corners: [Point], resolution: F64) -> Shape {
  outer = hull(corners)
  sides = List.filled_by(outer.size, index => side_of(outer, index))
  walls = sides.map(side => wall_along(side))

  // The cores of two equal shapes have to count as inside each other, in spite of rounding.
  core_depth = 0.499 * resolution
  var core = List<Segment>()
  for index, side in sides {
    shift = walls[index].inward * (0.5 * resolution)
    shifted = segment(side.from + shift, side.to + shift)
    if clip(shifted, whole, walls, core_depth) is some(span) {
      core.push(segment(shifted.at(span.start), shifted.at(span.end)))
    }
  }

  Shape { bounds: Bounds.around(outer, -core_depth), walls, core, core_depth }
}

fn wall_along(side: Segment) -> Wall {
  direction = side.direction()
  inward = point(-direction.y, direction.x)
  Wall { inward, offset: inward.dot(side.from) }
}

// The width of the narrowest strip that holds all the corners.
pub fn thickness(corners: [Point]) -> F64 {
  outer = hull(corners)
  if outer.size < 3 { return 0.0 }

  var least = F64.infinity()
  for index in 0..outer.size {
    wall = wall_along(side_of(outer, index))
    var farthest = 0.0
    for corner in outer { farthest = max(farthest, wall.depth(corner)) }
    least = min(least, farthest)
  }

  least
}

// Whether some of a line lies at least `depth` inside the shape.
pub inline fn Shape.is_entered_by(self, line: Segment, depth: F64) -> Bool {
  clip(line, whole, @walls, depth) is not none
}

pub fn Shape.overlaps(self, other: Shape) -> Bool {
  @core.any(side => other.is_entered_by(side, other.core_depth))
    or other.core.any(side => @is_entered_by(side, @core_depth))
}

// Whether three shapes have some area in common. If they do, its border runs along a side of one of
// them. The answer doesn't depend on their order.
pub fn share_area(a: Shape, b: Shape, c: Shape) -> Bool {
  a.has_side_within(b, c) or b.has_side_within(a, c) or c.has_side_within(a, b)
}

fn Shape.has_side_within(self, one: Shape, other: Shape) -> Bool {
  for side in @core {
    span = clip(side, whole, one.walls, one.core_depth) else continue
    if clip(side, span, other.walls, other.core_depth) is not none { return true }
  }

  false
}

// A part of a segment, as fractions of its length.
data Span { start: F64, end: F64 }

const whole = Span { start: 0.0, end: 1.0 }

// Returns the part of a span that's at least `depth` behind every wall.
inline fn clip(line: Segment, span: Span, walls: [Wall], depth: F64) -> Span? {
  var start = span.start, end = span.end
  for wall in walls {
    (first, last) = (wall.depth(line.from) - depth, wall.depth(line.to) - depth)
    if first < 0.0 and last < 0.0 { return none }
    if first < 0.0 { start = max(start, first / (first - last)) }
    if last < 0.0 { end = min(end, first / (first - last)) }
  }

  if start <= end { Span { start, end } } else { none }
}
