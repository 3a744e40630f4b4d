// Drawings whose vertices all pass, but whose errors blur the folded shape.

import /foldflat { check }
import /paper/drawing { Tolerances }
import ./judge { report_on }
import ./patterns { Pattern, mountain, on_150_mm, valley }

// A sheet that's halved and pleated. The pleat's creases end at `left` and `right` on the top side,
// which are 70 and 80 if it's exact.
fn pleat(left: F64, right: F64) -> Pattern {
  mountains = [mountain(0, 75, 150, 75), mountain(70, 75, left, 150), mountain(80, 75, 80, 0)]
  on_150_mm(mountains + [valley(70, 75, 70, 0), valley(80, 75, right, 150)])
}

// Rolls up a corner. If `tip` is over 10, the corner goes through the second fold.
fn Pattern.rolled(self, tip: F64) -> Pattern {
  roll = [valley(tip, 0, 0, tip), valley(tip + 10.0, 0, 0, tip + 10.0)]
  Pattern { ..self, creases: @creases + roll }
}

test "a rough pleat doesn't let a rolled corner pass through a fold" {
  expect report_on(pleat(69.97, 80.03).rolled(10.7)).verdict is :undecided(:imprecise(spot))
    and [70.0, 80.0].any(x => (spot.at.x - x).abs() < 1e-9 and spot.at.y == 75.0)
}

test "the corner collides if the pleat is exact, or if it goes deeper than the blur" {
  pattern = each(pleat(70, 80).rolled(10.7), pleat(69.97, 80.03).rolled(13))
  expect report_on(pattern).verdict is :impossible([conflict]) and conflict.spot.creases == [5, 6]
}

test "the rough pleat alone is imprecise, until `flag` is raised" {
  rough = pleat(69.97, 80.03)
  expect report_on(rough).verdict is :undecided(:imprecise(_))
  expect check(rough.outline, rough.creases, Tolerances { flag: 1e-2 }, _ => true).verdict
    is :folds(_)
}
