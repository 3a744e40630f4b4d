// An application may hand over a straight crease as many short ones, as when it exports a path.
// That's the same pattern, so it has to get the same answer.

import random
import /paper/drawing { Crease, Fold, Tolerances }
import /paper/plane { Point, encloses }
import /paper/vertices { Flaw }
import ./folded { folded_at_random }
import ./judge { folds, middle_of, report_on }
import ./paper_model { Model }
import ./patterns {
  Pattern, map, mountain, on_square, opposite, rectangle, star, turned_and_rounded, valley,
}

test "Justin's map still collides when it's drawn in short pieces, and saved to a micron" {
  exact = map(5, 2).spelled("VMMVMMMMMMVMM").in_pieces(60)
  pattern = each(exact.moved(at => turned_and_rounded(at * 30.0, 0.5, 1e3)), exact)
  expect report_on(pattern).verdict is :impossible([conflict]) and conflict.spot.faces.size == 10
}

// A map with random folds, except that each vertex has an odd number of valleys, and so passes.
fn random_map(edit rng: random.Rng, columns: Int, rows: Int) -> Pattern {
  var pattern = map(columns, rows)
  for edit crease in pattern.creases { crease.fold = Fold.all[rng.below(2)] }
  for at in columns - 1..(columns - 1) * rows {
    vertex = pattern.creases[at].from
    fan = pattern.creases.filter(crease => crease.from == vertex or crease.to == vertex)
    if fan.count(crease => crease.fold == :valley) % 2 == 0 {
      pattern.creases[at].fold = opposite(pattern.creases[at].fold)
    }
  }

  pattern
}

type Count = Int where 2 <= it <= 16

// The tolerances are coarse, so that the shortest pieces are less than twice `join`.
test "in any number of pieces, a map folds as it does when it's drawn whole" (
  seed: u32,
  count: Count,
) {
  var rng = random.new(seed)
  whole = random_map(edit rng, 4, 3)
  pieces = whole.in_pieces(count).jumbled(edit rng)
  report = report_on(pieces, Tolerances { join: 0.01, flag: 0.02 })
  if not folds(whole) {
    expect report.verdict is :impossible([conflict]) and conflict.flaw == :layers_collide
    return
  }

  expect report.verdict is :folds(_)
  :folds(stacking) = report.verdict else return
  panels = report_on(whole).panels
  same = report.panels.map(panel => {
    panels.find_where(each => encloses(each.corners, middle_of(panel.corners))) else panic("lost")
  })

  // Another face may have been kept in place, which turns the model over if it was face down.
  is_turned = report.panels[0].is_face_up != panels[same[0]].is_face_up
  order = Set.of(stacking.order.map(pair => (same[pair.upper], same[pair.lower])))
  expect Model(whole, panels).allows((a, b) => order.has((a, b)) != is_turned)
}

// The top arm is off by 40 times `join`.
test "a vertex whose angles are off still fails when a crease has a break near it" {
  arms = [valley(0.5, 0, 0.5, 0.5), valley(0.5, 0.5, 0.5004, 1), valley(0, 0.5, 0.5, 0.5)]
  last: List<Crease> =
    each([mountain(0.5, 0.5, 1, 0.5)], [mountain(0.5, 0.5, 0.51, 0.5), mountain(0.51, 0.5, 1, 0.5)])

  expect report_on(on_square(arms + last)).verdict is :undecided(:doubtful_vertices([_]))
  tight = Tolerances { flag: 1e-5 }
  expect report_on(on_square(arms + last), tight).verdict is :impossible([conflict])
    and conflict.flaw == :unbalanced_angles
}

// A doubtful vertex has no flaw.
fn failures(pattern: Pattern) -> List<(Flaw?, Point)> {
  match report_on(pattern).verdict {
    :impossible(conflicts) => conflicts.map(conflict => (some(conflict.flaw), conflict.spot.at))
    :undecided(:doubtful_vertices(spots)) => spots.map(spot => (none, spot.at))
    else => []
  }
}

test "in any number of pieces, a vertex fails just if it does when it's drawn whole" (
  step: u8,
  count: Count,
) {
  var whole = each(
    star([0, 180]),
    star([0, 90, 180, 270]).spelled("MMMV"),
    star([0, 60, 120, 180, 240, 300]).spelled("MMMMVV"),
  )

  whole.creases[0].to.y += 1e-6 * 1.04.powi(Int(step))  // This goes up to 0.02.
  var rng = random.new(Int(step))
  expect failures(whole.in_pieces(count).jumbled(edit rng)) == failures(whole)
}

// Each point is off by up to a tenth of `join`, which turns a short piece much more than a long
// one.
test "rounding the pieces doesn't blur the folded shape" (seed: u32, count: Count, turn: u8) {
  pieces = folded_at_random(:square, seed, 3, true).in_pieces(count)
  report = report_on(pieces.moved(at => turned_and_rounded(at, F64(turn), 1e5)))
  expect report.verdict is :folds(_)
  expect report.resolution < 10.0 * Tolerances {}.join * pieces.size()
}
