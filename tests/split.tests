// A crease that's split at a point that's exactly on it is still the same crease, however near that
// point is to another line.

import /foldflat { check }
import /paper/drawing { Tolerances }
import /report { Report }
import ./judge { report_on }
import ./patterns { Pattern, mountain, on_150_mm, valley }

fn Pattern.report(self, join: F64) -> Report {
  check(@outline, @creases, Tolerances { join }, _ => true)
}

// Two mountains are 2.9° to either side of a valley.
fn narrow_fan() -> Pattern {
  on_150_mm([
    valley(75, 75, 150, 75),
    mountain(75, 75, 0, 75),
    mountain(75, 75, 150, 71.25),
    mountain(75, 75, 150, 78.75),
  ])
}

fn split_fan(x: F64, y: F64) -> Pattern {
  on_150_mm(narrow_fan().creases[..3] + [mountain(75, 75, x, y), mountain(x, y, 150, 78.75)])
}

test "a crease folds when it's split within `join` of its neighbor" {
  (pattern, join) =
    each((narrow_fan(), 1e-5), (split_fan(75.02, 75.001), 1e-5), (split_fan(75.2, 75.01), 1e-4))
  report = pattern.report(join)
  expect report.verdict is :folds(_) and report.faces.size == 4
}

test "if it's open, its two pieces are one stretch" {
  expect split_fan(75.2, 75.01).marked(_ => :open).report(1e-4).verdict is :folds(stacking)
    and stacking.stretches.map(stretch => stretch.creases) == [[0], [1], [2], [3, 4]]
}

test "a short mountain that does lie on the valley is refused" {
  pattern = on_150_mm(narrow_fan().creases + [mountain(100, 75, 120, 75)])
  expect report_on(pattern) fails :mountain_on_valley(_)
}
