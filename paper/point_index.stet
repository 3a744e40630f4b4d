// Gives one number to places that are too close to tell apart.

import ./plane { Point }

// Where lines cross at a shallow angle, a tiny error moves the crossing a long way. So a point
// that's on both of them stands for their crossing up to this many tolerances away.
pub const shallow_reach = 32.0

// Points that are all farther apart than the tolerance, numbered in the order that they were added,
// with a grid to find them by.
pub type PointIndex {
  tolerance: F64,
  points: List<Point> = [],
  grid: Map<(Int, Int), List<Int>> = Map(),
}

pub fn PointIndex.new(tolerance: F64) -> PointIndex { PointIndex { tolerance } }

// Returns the nearest point that's within the tolerance, or else a new one.
pub fn PointIndex.at(edit self, place: Point) -> Int { @find_or_add(place, _ => false) }

// The same, but a point that's within `shallow_reach` will also do if it fits.
pub fn PointIndex.find_or_add(edit self, place: Point, fits: fn(Point) -> Bool) -> Int {
  reach = @tolerance * shallow_reach
  (column, row) = place.cell(reach)
  var nearest: Int? = none, least = reach
  for x in column - 1..=column + 1 {
    for y in row - 1..=row + 1 {
      residents = @grid.get((x, y)) else continue
      for number in residents {
        distance = @points[number].distance(place)
        if distance < least and (distance <= @tolerance or fits(@points[number])) {
          (nearest, least) = (number, distance)
        }
      }
    }
  }

  if nearest is some(number) { return number }
  @grid.get_or_insert((column, row), []).push(@points.size)
  @points.push(place)
  @points.size - 1
}
