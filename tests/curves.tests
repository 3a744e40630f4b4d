// Sheets with a finely drawn outline that curves inward. Each is cut into many thin panels, and
// that's the library's own doing, so it mustn't cost her a verdict.

import math { tau }
import /paper/plane { Point, point }
import ./judge { report_on }
import ./patterns { Pattern, valley }

// A flower of 720 corners, whose radius goes up and down from 10 by `depth`.
fn flower(petals: Int, depth: F64) -> List<Point> {
  List.filled_by(720, at => {
    angle = tau * F64(at) / 720.0
    point(angle.cos(), angle.sin()) * (10.0 + depth * (F64(petals) * angle).cos())
  })
}

test "a sheet with a waist folds along a crease beside it" {
  pattern = Pattern { outline: flower(2, 4), creases: [valley(-20, 5, 20, 5)] }
  expect report_on(pattern).verdict is :folds(_)
}

type Petals = Int where 2 <= it <= 6
type Depth = Int where 1 <= it <= 4

// Any sheet can be folded once along a straight line.
test "any flower folds along any one line" (petals: Petals, depth: Depth, left: u8, right: u8) {
  crease = valley(-20, F64(left) / 20.0 - 6.4, 20, F64(right) / 20.0 - 6.4)
  pattern = Pattern { outline: flower(petals, F64(depth)), creases: [crease] }
  expect report_on(pattern).verdict is :folds(_)
}
