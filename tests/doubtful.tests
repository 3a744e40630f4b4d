// Vertices that fail. One that a rough drawing could explain is doubtful, and any other is certain.

import math { pi }
import /foldflat { check }
import /paper/drawing { Crease, Tolerances }
import /paper/plane { Point, point }
import /paper/vertices { Flaw }
import ./judge { report_on }
import ./patterns { Pattern, mountain, on_150_mm, valley }

fn Pattern.only_fails_for(self, flaw: Flaw, at: Point) -> Bool {
  report_on(self).verdict is :impossible([conflict])
    and conflict.flaw == flaw
    and conflict.spot.at.distance(at) < 1e-9
}

// A sheet that's folded in quarters, except that its top crease ends at `x` and not at 75.
fn quarters(x: F64) -> Pattern {
  mountains = [mountain(75, 75, 150, 75), mountain(75, 75, x, 150), mountain(75, 75, 0, 75)]
  on_150_mm(mountains + [valley(75, 75, 75, 0)])
}

fn row_through(stops: [Point]) -> Pattern {
  on_150_mm(List.filled_by(stops.size - 1, at => Crease {
    from: stops[at],
    to: stops[at + 1],
    fold: :mountain,
  }))
}

// A mountain up the middle in 100 pieces, which bows sideways by `bulge`.
fn bow(bulge: F64) -> Pattern {
  row_through(
    List.filled_by(101, at => point(75.0 + bulge * (pi * F64(at) / 100.0).sin(), 1.5 * F64(at)))
  )
}

test "a good pattern that's saved to 0.01 mm is undecided, until `join` is raised" {
  mountains = [mountain(0, 0, 62.13, 150), mountain(31.07, 75, 150, 124.26)]
  pattern = on_150_mm(mountains + [valley(31.07, 75, 0, 150)])
  report = report_on(pattern)
  expect report.notices.map(notice => (notice.kind, notice.creases))
    == [(:near_miss, [0, 1, 2]), (:near_miss, [0, 1, 2])]
  expect report.verdict is :undecided(_)
  expect check(pattern.outline, pattern.creases, Tolerances { join: 1e-4 }, _ => true).verdict
    is :folds(_)
}

test "a vertex passes, is doubtful or is certain, by how far its angles are off" {
  expect report_on(quarters(75.01)).verdict is :folds(_)
  expect report_on(quarters(75.5)).verdict is :undecided(_)
  expect quarters(77).only_fails_for(:unbalanced_angles, point(75, 75))
}

test "a certain vertex is named for the flaw that rounding can't explain" {
  expect quarters(75.5).spelled("MMMM").only_fails_for(:unbalanced_folds, point(75, 75))
}

test "a doubtful vertex doesn't bury a certain one" {
  var pattern = quarters(75.5)
  pattern.creases.push(mountain(20, 0, 20, 30))
  expect pattern.only_fails_for(:odd_creases, point(20, 30))
}

test "a crease that stops short is only doubtful if that's flagged" {
  report = report_on(on_150_mm([mountain(75, 0, 75, 149.9)]))
  [notice] = report.notices else panic("there should be one notice")
  expect notice.kind == :near_miss and notice.at.distance(point(75, 149.9)) < 1e-9
  expect report.verdict is :undecided(_)
  expect on_150_mm([mountain(75, 0, 75, 149.8)]).only_fails_for(:odd_creases, point(75, 149.8))
}

test "a curved crease is impossible, though each of its bends is slight" {
  expect report_on(bow(5)).verdict is :impossible(conflicts)
    and conflicts.all(conflict => conflict.flaw == :unbalanced_angles)
}
