// Drawings whose lines crowd within a few tolerances of each other.

import random
import /foldflat { check }
import /paper/drawing { Crease, Fold, Tolerances }
import /paper/plane { Point, area, point }
import ./patterns { Pattern, rectangle }

// The points are on a coarse grid, and each is off it by up to `slip`.
fn sloppy(seed: Int, slip: F64) -> Pattern {
  var rng = random.new(seed)
  outline = if rng.chance(0.7) {
    rectangle(1, 1)
  } else {
    List.filled_by(rng.between(3, 6), _ => near_grid(edit rng, slip))
  }

  fold = Fold.all[rng.below(2)]
  creases = List.filled_by(rng.below(10), _ => {
    (from, to) = (near_grid(edit rng, slip), near_grid(edit rng, slip))
    beyond = if rng.chance(0.7) { (to - from) * 4.0 } else { point(0, 0) }
    Crease { from: from - beyond, to: to + beyond, fold }
  })

  Pattern { outline, creases }
}

fn near_grid(edit rng: random.Rng, slip: F64) -> Point {
  spot = point(F64(rng.below(3)), F64(rng.below(3))) / 2.0
  spot + (point(rng.float(), rng.float()) - 0.5) * (2.0 * slip)
}

type Power = Int where 1 <= it <= 10
type Slip = Int where 0 <= it <= 8

test "any drawing is refused or reported on" (seed: u32, power: Power, slip: Slip) {
  join = 0.1.powi(power)
  pattern = sloppy(seed, join * F64(slip * slip) / 4.0)
  tolerances = Tolerances { join, flag: min(100.0 * join, 1.0) }
  report = check(pattern.outline, pattern.creases, tolerances, _ => true) catch _ { return }

  expect not report.faces.is_empty() and report.faces.all(face => area(face.corners) > -1e-12)
  if report.verdict is :impossible(conflicts) {
    expect conflicts.all(conflict => {
      not conflict.spot.creases.is_empty() and not conflict.spot.faces.is_empty()
    })
  }
}
