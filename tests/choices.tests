// Compares the answer for a pattern that has open creases with the answers for each way of fixing
// them.

import random
import /paper/drawing { Fold }
import /paper/plane { Point }
import /paper/vertices { Flaw }
import /report { Verdict }
import ./collisions { with_chords }
import ./folded { Blank, folded_at_random }
import ./judge { folds, redrawn, report_on, reversals, stretches_and_reversals }
import ./patterns { Pattern, half_star, map, rough_vertex, star, strip }

fn flaw_at(place: Point, verdict: Verdict) -> Flaw? {
  :impossible(conflicts) = verdict else return none
  conflicts.first_where(it => it.spot.at == place and it.flaw != :layers_collide)?.flaw
}

// Returns how the two answers differ, if they do. Each crease has to be one stretch.
fn disagreement(pattern: Pattern) -> Text? {
  verdict = report_on(pattern).verdict
  others = pattern.choices().map(choice => report_on(choice).verdict)
  if (verdict is :folds(_)) != others.any(other => other is :folds(_)) {
    return "it folds just if some choice does"
  }

  if verdict is :folds(stacking) {
    chosen = redrawn(pattern, stacking)
    if report_on(chosen).verdict is not :folds(_) { return "the choice that's listed folds" }
    if chosen.creases.size != pattern.creases.size { return "each stretch is listed once" }

    folding = pattern.choices().filter(choice => report_on(choice).verdict is :folds(_))
    fewest = folding.map(choice => pattern.reversals(choice)).min()
    if reversals(stacking) != fewest { return "it reverses the fewest" }
  }

  :impossible(conflicts) = verdict else return none
  if others.any(other => other is not :impossible(_)) { return "every choice is impossible" }
  for conflict in conflicts.filter(it => it.flaw != :layers_collide) {
    flaws = others.map(other => flaw_at(conflict.spot.at, other))
    furthest: Flaw? = if flaws.has(:trapped_wedge) { :trapped_wedge } else { flaws[0] }
    if flaws.has(none) or conflict.flaw != furthest { return "no choice gets past a vertex's flaw" }
  }

  none
}

test "a pattern with open creases gets the answer of its best choice" (seed: u32) {
  var rng = random.new(seed)
  shapes = [
    strip(List.filled_by(8, _ => F64(1 + rng.below(4)))),
    map(3, 2),
    star([0, 20, 30, 70, 120, 180, 240, 300]),
    star([0, 45, 135, 180, 225, 315]),
    half_star(rng.sample(List.filled_by(11, at => 15 * (at + 1)), 6)),
  ]

  for shape in shapes {
    pattern = shape.with_random_folds(edit rng)
    expect folds(pattern) succeeds
    expect disagreement(pattern) == none
  }
}

test "so does a rough one, where a choice can fail at a vertex and still be stacked" (seed: u32) {
  var rng = random.new(seed)
  for _ in 0..10 { expect disagreement(rough_vertex(edit rng)) == none }
}

test "so does one whose flaps may graze" (seed: u32) {
  var rng = random.new(seed)
  widths = List.filled_by(7, _ => [1.0, 1.0, 1.001, 1.002, 2.0][rng.below(5)])
  expect disagreement(strip(widths).with_random_folds(edit rng)) == none
}

test "so does a notched sheet with creases from edge to edge" (seed: u32, blank: Blank) {
  var rng = random.new(seed)
  pattern = with_chords(blank, seed).with_random_folds(edit rng)
  expect folds(pattern) succeeds
  expect disagreement(pattern) == none
  expect stretches_and_reversals(report_on(pattern.in_pieces(3)))
    == stretches_and_reversals(report_on(pattern))
}

test "what was really folded still folds with any of its creases open, and none is reversed" (
  seed: u32,
  blank: Blank,
) {
  var rng = random.new(seed)
  shape = folded_at_random(blank, seed, 5, true)
  pattern = shape.with_folds(at => {
    fold = shape.creases[at].fold
    [fold, :open, if fold == :mountain { :leans_mountain } else { :leans_valley }][rng.below(3)]
  })

  expect folds(pattern) and stretches_and_reversals(report_on(pattern)) is some((_, 0))
}

// The right vertex needs a mountain in the middle, which barely traps a wedge at the left one.
test "vertices that want opposite things are a graze if the layers are too blurred to show it" {
  var pattern = map(3, 2).spelled("?MMM??V")
  pattern.creases[2].to.x += 1e-3
  pattern.creases[4].from.y += 1.2e-3
  expect report_on(pattern).verdict is :undecided(:grazing(spot)) and spot.creases.has(5)
  expect disagreement(pattern) == none
}
