// Sheets that aren't convex, whose faces are cut into panels along seams that fall anywhere. Some
// of those panels are slivers, and some seams almost lie along a fold.

import /foldflat { check }
import /paper/drawing { Tolerances }
import /report { Verdict }
import ./judge { folds }
import ./patterns { Pattern, mountain, polygon, valley }

fn Pattern.verdict(self, join: F64) -> Verdict {
  check(@outline, @creases, Tolerances { join }, _ => true).verdict
}

// Each of these two is folded in half along one line, and then through both layers.
fn pentagon() -> Pattern {
  ends = [(126.0, -170.0), (126.0, 230.0), (296.0, 140.0)]
  Pattern {
    outline: polygon([(146, 90), (44, 114), (50, 79), (27, 26), (126, 28)]),
    creases: ends.map(((x, y)) => mountain(126, 30, x, y)) + [valley(126, 30, -44, 140)],
  }
}

fn arrowhead() -> Pattern {
  ends = [(314.0, 118.0), (-86.0, 118.0), (-76.0, 208.0)]
  Pattern {
    outline: polygon([(115, 120), (78, 101), (13, 75), (78, 49), (115, 22)]),
    creases: ends.map(((x, y)) => mountain(114, 118, x, y)) + [valley(114, 118, -76, 28)],
  }
}

test "a face with a sliver along its crease fits inside a short fold" {
  (pattern, join) = (each(pentagon(), arrowhead()), each(1e-5, 1e-4))
  expect pattern.verdict(join) is :folds(_)
  expect pattern.spelled("mmmv").verdict(join) is :folds(stacking)
    and stacking.stretches.all(stretch => not stretch.is_reversed)
}

test "long flaps still collide on such a sheet" {
  pattern = Pattern { ..pentagon(), creases: [valley(70, 0, 70, 150), valley(80, 0, 80, 150)] }
  expect pattern.verdict(1e-5) is :impossible([conflict]) and conflict.flaw == :layers_collide
  expect not folds(pattern)
}
