// Points, segments and polygons in the plane.

import math { tau }

// A place on the sheet or in the folded shape. Seen from the front, x runs right and y runs up.
pub data Point { x: F64, y: F64 }

pub Point is vector

// On a sheet of size 1, a distance below this is put down to the arithmetic and not to the drawing.
pub const rounding = 1e-12

pub fn point(x: F64, y: F64) -> Point { Point { x, y } }

pub fn Point.dot(self, other: Point) -> F64 { @x * other.x + @y * other.y }

// This is positive if `other` points to the left of `self`.
pub fn Point.cross(self, other: Point) -> F64 { @x * other.y - @y * other.x }

pub fn Point.length(self) -> F64 { @dot(self).sqrt() }
pub fn Point.distance(self, other: Point) -> F64 { (other - self).length() }
pub fn Point.is_finite(self) -> Bool { @x.is_finite() and @y.is_finite() }

// The counterclockwise angle from this direction to another, from 0 to a full turn.
pub fn Point.angle_to(self, other: Point) -> F64 {
  angle = @cross(other).atan2(@dot(other))
  if angle < 0.0 { angle + tau } else { angle }
}

// The column and the row that a place is in, on a grid of squares.
pub fn Point.cell(self, width: F64) -> (Int, Int) {
  scaled = self / width
  (
    scaled.x.floor().to_int() else panic("a drawing is near its sheet"),
    scaled.y.floor().to_int() else panic("a drawing is near its sheet"),
  )
}

pub data Segment { from: Point, to: Point }

pub fn segment(from: Point, to: Point) -> Segment { Segment { from, to } }

pub fn Segment.length(self) -> F64 { @from.distance(@to) }
pub fn Segment.direction(self) -> Point { (@to - @from) / @length() }
pub fn Segment.turned(self) -> Segment { segment(@to, @from) }
pub fn Segment.at(self, fraction: F64) -> Point { @from + (@to - @from) * fraction }

// How far along the segment `place` lies, where 0 is its start and 1 is its end.
pub fn Segment.fraction(self, place: Point) -> F64 {
  span = @to - @from
  (place - @from).dot(span) / span.dot(span)
}

pub fn Segment.distance(self, place: Point) -> F64 {
  if @from == @to { return place.distance(@from) }
  place.distance(@at(@fraction(place).clamp(0.0, 1.0)))
}

// Returns where two segments cross, if each has its ends on opposite sides of the other.
pub fn Segment.crossing(self, other: Segment) -> Point? {
  (start, end) = (other.side(@from), other.side(@to))
  if start * end >= 0.0 or @side(other.from) * @side(other.to) >= 0.0 { return none }

  // Rounding can make two segments of one line seem to straddle each other.
  place = @at(start / (start - end))
  if 0.0 <= other.fraction(place) <= 1.0 { place } else { none }
}

// This is positive to the left of the segment's line, and negative to its right.
pub fn Segment.side(self, place: Point) -> F64 { (@to - @from).cross(place - @from) }

// The side of a polygon that starts at one of its corners.
pub fn side_of(corners: [Point], index: Int) -> Segment {
  segment(corners[index], corners[(index + 1) % corners.size])
}

// This is positive if the corners run counterclockwise.
pub fn area(corners: [Point]) -> F64 {
  var doubled = 0.0
  for index in 0..corners.size { doubled += side_of(corners, index).side(corners[0]) }
  doubled / 2.0
}

pub fn encloses(corners: [Point], place: Point) -> Bool {
  var is_inside = false
  for index in 0..corners.size {
    side = side_of(corners, index)
    is_rising = side.to.y > place.y
    if (side.from.y > place.y) != is_rising and (side.side(place) > 0.0) == is_rising {
      is_inside = not is_inside
    }
  }

  is_inside
}

// How far a place is from the nearest side of a polygon.
pub fn distance_to_rim(corners: [Point], place: Point) -> F64 {
  var least = F64.infinity()
  for index in 0..corners.size { least = min(least, side_of(corners, index).distance(place)) }
  least
}

// Returns the convex hull, counterclockwise, with no corner in the middle of a side.
pub fn hull(places: [Point]) -> List<Point> {
  sorted = places.sorted_by(place => (place.x, place.y))
  half_hull(sorted) + half_hull(sorted.reversed())
}

fn half_hull(sorted: [Point]) -> List<Point> {
  var chain = List<Point>()
  for place in sorted {
    while chain is [.., before, last] and segment(before, last).side(place) <= 0.0 {
      _ = chain.pop()
    }

    chain.push(place)
  }

  _ = chain.pop()  // The other half starts there.
  chain
}

// An upright rectangle.
pub data Bounds { low: Point, high: Point }

pub fn Bounds.around(places: [Point], margin: F64) -> Bounds {
  var low = places[0], high = places[0]
  for place in places {
    low = point(min(low.x, place.x), min(low.y, place.y))
    high = point(max(high.x, place.x), max(high.y, place.y))
  }

  Bounds { low: low - point(margin, margin), high: high + point(margin, margin) }
}

// Visits each pair of rectangles that touch, once. `begin` hears how many rectangles are done
// before each one is started.
pub fn each_touching_pair<E>(all: [Bounds], begin: fn(Int) fails E, visit: fn(Int, Int) fails E)
    fails E {
  order = List.filled_by(all.size, index => index).sorted_by(index => all[index].low.x)
  sorted = order.map(index => all[index])
  for at, first in sorted {
    begin(at)
    for later in at + 1..sorted.size {
      second = sorted[later]
      if second.low.x > first.high.x { break }
      if second.low.y <= first.high.y and first.low.y <= second.high.y {
        visit(order[at], order[later])
      }
    }
  }
}
