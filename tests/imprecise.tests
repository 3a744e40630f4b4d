// Drawings whose vertices all pass, but whose errors blur the folded shape.

import /paper/drawing { Crease, Tolerances }
import ./judge { report_on }
import ./patterns { Pattern, mountain, on_150_mm, polygon, valley }

// A sheet that's halved and pleated. The pleat's creases end at `left` and `right` on the top side,
// which are 70 and 80 if it's exact.
fn pleat(left: F64, right: F64) -> Pattern {
  mountains = [mountain(0, 75, 150, 75), mountain(70, 75, left, 150), mountain(80, 75, 80, 0)]
  on_150_mm(mountains + [valley(70, 75, 70, 0), valley(80, 75, right, 150)])
}

// Rolls up a corner. If `tip` is over 10, the corner goes through the second fold.
fn Pattern.rolled(self, tip: F64) -> Pattern {
  roll = [valley(tip, 0, 0, tip), valley(tip + 10.0, 0, 0, tip + 10.0)]
  Pattern { ..self, creases: @creases + roll }
}

test "a rough pleat doesn't let a rolled corner pass through a fold" {
  expect report_on(pleat(69.97, 80.03).rolled(10.7)).verdict is :undecided(:imprecise(spot))
    and [70.0, 80.0].any(x => (spot.at.x - x).abs() < 1e-9 and spot.at.y == 75.0)
}

test "the corner collides if the pleat is exact, or if it goes deeper than the blur" {
  pattern = each(pleat(70, 80).rolled(10.7), pleat(69.97, 80.03).rolled(13))
  expect report_on(pattern).verdict is :impossible([conflict]) and conflict.spot.creases == [5, 6]
}

test "the rough pleat alone is imprecise, until `flag` is raised" {
  rough = pleat(69.97, 80.03)
  expect report_on(rough).verdict is :undecided(:imprecise(_))
  expect report_on(rough, Tolerances { flag: 1e-2 }).verdict is :folds(_)
}

// The pleat is off by up to 0.03 mm, and `flag` is 0.15 mm. The fold that the corner goes through
// gets as far as half of `excess` from the corner's sides.
test "however rough the pleat, a stacking is checked as finely as `flag`" (slip: u8, reach: u8) {
  (off, excess) = (0.03 * F64(slip) / 255.0, F64(reach) / 100.0)
  report = report_on(pleat(70.0 - off, 80.0 + off).rolled(10.0 + excess))
  if report.verdict is :folds(_) {
    expect report.resolution <= 0.15 and excess / 2.0 <= report.resolution
  }

  if report.verdict is :undecided(:imprecise(_)) { expect report.resolution > 0.15 }
}

// A dent of up to `join` counts as an error, which calls for four times as coarse a resolution. The
// angles aren't at fault, and there may be no vertex inside the sheet at all.
test "a dent in the outline is pointed out if it blurs the shape by more than `flag`" (step: u8) {
  dent = 0.14 * F64(step) / 255.0
  outline = polygon([(0, 0), (150, 0), (150, 150), (30, 150.0), (20, 150.0 - dent), (0, 150)])
  creases: List<Crease> = each([], [valley(100, 0, 100, 150)], pleat(70, 80).creases)
  tolerances = Tolerances { join: 1e-3, flag: 1e-3 }
  verdict = report_on(Pattern { outline, creases }, tolerances).verdict
  if 4.0 * dent <= 0.15 {
    expect verdict is :folds(_)
  } else {
    expect verdict is :undecided(:imprecise(spot)) and spot.at.distance(outline[4]) < 1e-9
  }
}
