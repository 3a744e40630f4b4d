// Creases may run far past the sheet, and meet each other there in any way.

import random
import /paper/drawing { Crease, Fold, Tolerances }
import /paper/plane { Point, distance_to_rim, encloses, point }
import ./jagged { jagged }
import ./judge { folds, report_on }
import ./patterns { Pattern, on_150_mm, turned_and_rounded }

// Creases that cross at `middle`, at these angles in degrees. They're saved to 0.01 mm, so they
// only almost meet there.
fn fan(middle: Point, angles: [F64]) -> Pattern {
  on_150_mm(List.filled_by(angles.size, at => {
    heading = point(angles[at].to_radians().cos(), angles[at].to_radians().sin())
    ends = [-20.0, 300.0].map(reach => turned_and_rounded(middle + heading * reach, 0.0, 100.0))
    Crease { from: ends[0], to: ends[1], fold: Fold.all[at % 2] }
  }))
}

test "a fan folds, though its lines almost meet 40 mm from the sheet" {
  pattern = fan(point(75, -40), List.filled_by(14, at => 72.5 + 2.5 * F64(at)))
  report = report_on(pattern)
  expect folds(pattern) and report.faces.size == 15
  expect report.notices.all(notice => notice.kind == :off_sheet)
  expect report.notices.flat_map(notice => notice.creases) == List.filled_by(14, crease => crease)
}

// Knots of short creases, which almost meet each other and the pattern's own. They may be in a
// notch, and are all more than `flag` from the sheet.
fn Pattern.clutter(self, edit rng: random.Rng, tolerances: Tolerances) -> List<Crease> {
  (join, flag) = (tolerances.join * @size(), tolerances.flag * @size())
  var clutter = List<Crease>()
  for crease in @creases {
    middle = crease.segment().at([0.0, 1.0, rng.float()][rng.below(3)])
    room = distance_to_rim(@outline, middle) - flag - 5.0 * join
    if encloses(@outline, middle) or room <= 0.0 { continue }

    for _ in 0..rng.below(8) {
      from = middle + within(edit rng, 3.0 * join)
      clutter.push(Crease { from, to: from + within(edit rng, room), fold: Fold.all[rng.below(5)] })
    }
  }

  clutter
}

fn within(edit rng: random.Rng, reach: F64) -> Point {
  (point(rng.float(), rng.float()) - 0.5) * reach
}

test "how creases meet off the sheet changes neither the verdict nor the faces" (seed: u32) {
  var rng = random.new(seed)
  for more in 0..5 {
    tolerances = Tolerances { join: [1e-5, 1e-4, 1e-3][rng.below(3)] }
    pattern = jagged(5 * seed + more)
    plain = report_on(pattern, tolerances) catch _ { continue }

    clutter = pattern.clutter(edit rng, tolerances)
    after = report_on(Pattern { ..pattern, creases: pattern.creases + clutter }, tolerances)
    expect after.verdict == plain.verdict and after.faces == plain.faces

    // An end is joined to those that came before it.
    before = report_on(Pattern { ..pattern, creases: clutter + pattern.creases }, tolerances)
    expect before.faces == plain.faces
  }
}

test "any fan folds, if its middle is off the sheet" (seed: u32) {
  var rng = random.new(seed)
  (middle, count) = (point(75, -10.0 - 50.0 * rng.float()), rng.between(2, 30))
  report = report_on(fan(middle, List.filled_by(count, at => 70.0 + 40.0 * F64(at) / F64(count))))
  expect report.verdict is :folds(_) and report.faces.size == count + 1
}
