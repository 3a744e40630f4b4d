// A crease that's split at a point that's exactly on it is still the same crease, however near that
// point is to another line.

import random
import /paper/drawing { Crease, Tolerances }
import /paper/plane { point }
import /report { Report }
import ./folded { Blank, folded_at_random }
import ./jagged { jagged }
import ./judge { report_on, stacking_in }
import ./patterns { Pattern, mountain, on_150_mm, turned_and_rounded, valley }

// Two mountains are 2.9° to either side of a valley.
fn narrow_fan() -> Pattern {
  on_150_mm([
    valley(75, 75, 150, 75),
    mountain(75, 75, 0, 75),
    mountain(75, 75, 150, 71.25),
    mountain(75, 75, 150, 78.75),
  ])
}

fn split_fan(x: F64, y: F64) -> Pattern {
  on_150_mm(narrow_fan().creases[..3] + [mountain(75, 75, x, y), mountain(x, y, 150, 78.75)])
}

test "a crease folds when it's split within `join` of its neighbor" {
  (pattern, join) =
    each((narrow_fan(), 1e-5), (split_fan(75.02, 75.001), 1e-5), (split_fan(75.2, 75.01), 1e-4))
  report = report_on(pattern, Tolerances { join })
  expect report.verdict is :folds(_) and report.faces.size == 4
}

test "if it's open, its two pieces are one stretch" {
  expect report_on(split_fan(75.2, 75.01).with_folds(_ => :open), Tolerances { join: 1e-4 }).verdict
      is :folds(stacking)
    and stacking.stretches.map(stretch => stretch.creases) == [[0], [1], [2], [3, 4]]
}

test "a short mountain that does lie on the valley is refused" {
  pattern = on_150_mm(narrow_fan().creases + [mountain(100, 75, 120, 75)])
  expect report_on(pattern) fails :mountain_on_valley(_)
}

// Splits each crease at up to three points, which may be at any distance from its ends or from
// where another line crosses it. Its pieces come in any order, and run either way.
fn Pattern.split(self, edit rng: random.Rng) -> Pattern {
  creases = @creases.flat_map(crease => {
    line = crease.segment()
    crossings = @lines().filter_map(other => line.crossing(other)).map(at => line.fraction(at))
    landmarks = crossings + [0.0, 1.0]
    fractions = List.filled_by(rng.below(4), _ => {
      offset = if rng.chance(0.1) { 0.0 } else { rng.normal() * 0.1.pow(1.0 + 5.0 * rng.float()) }
      landmarks[rng.below(landmarks.size)] + offset
    })

    inner = fractions.filter(at => 0.0 <= at <= 1.0).sorted_by(at => at).map(at => line.at(at))
    stops = [line.from] + inner + [line.to]
    var pieces = List.filled_by(inner.size + 1, at => {
      (from, to) = if rng.chance(0.5) { (at, at + 1) } else { (at + 1, at) }
      Crease { ..crease, from: stops[from], to: stops[to] }
    })

    rng.shuffle(edit pieces)
    pieces
  })

  Pattern { outline: @outline, creases }
}

// How many faces and stretches a pattern has, if it folds.
fn Pattern.faces_and_stretches(self, join: F64) -> (Int, Int)? {
  report = report_on(self, Tolerances { join }) catch _ { return none }
  stacking = try stacking_in(report)
  (report.faces.size, stacking.stretches.size)
}

test "a pattern that folds still does, wherever its creases are split" (seed: u32, blank: Blank) {
  var rng = random.new(seed)
  slant = 75.0 * 0.1.pow(3.0 * rng.float())
  shapes = [
    folded_at_random(blank, seed, 4, false),
    folded_at_random(blank, seed, 4, true).moved(at => turned_and_rounded(at, 0.5, 1e5)),
    jagged(seed),
    narrow_fan().moved(at => {
      if at.x == 150.0 and 0.0 < at.y < 150.0 {
        point(150, 75.0 + (at.y - 75.0) / 3.75 * slant)
      } else {
        at
      }
    }),
  ]

  for shape in shapes {
    for join in [1e-5, 1e-4] {
      whole = if rng.chance(0.5) { shape } else { shape.with_folds(_ => :open) }
      counts = whole.faces_and_stretches(join) else continue
      expect whole.split(edit rng).faces_and_stretches(join) == counts
    }
  }
}
