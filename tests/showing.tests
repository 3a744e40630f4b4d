// Marks each side of each face of a small pattern, and compares the answers with the one for no
// mark, and with every pile that real paper allows.

import random
import /paper/drawing { Mark, Side }
import /report { Report }
import ./collisions { with_chords }
import ./folded { Blank, folded_at_random }
import ./judge { marked_report_on, middle_of, redrawn, report_on, reversals, shows }
import ./paper_model { Model }
import ./patterns { Pattern, half_star, map, rough_vertex, star, strip }
import ./puzzles { permutations }

fn marks_on(report: Report) -> List<Mark> {
  report.panels.flat_map(panel => Side.all.map(side => Mark { at: middle_of(panel.corners), side }))
}

// Returns what a mark changes that it shouldn't, if anything.
fn harm_from(mark: Mark, pattern: Pattern) -> Text? {
  (plain, marked) = (report_on(pattern), marked_report_on(pattern, mark))
  :folds(before) = plain.verdict else {
    return if marked == plain { none } else { "a pattern that doesn't fold gets the same report" }
  }

  :folds(after) = marked.verdict else return "it still folds"
  if (Report { ..marked, verdict: plain.verdict }) != plain { return "its shape is the same" }
  if reversals(after) != reversals(before) { return "no more stretches are reversed" }
  if not after.shows_mark and after != before { return "a hidden mark changes nothing" }
  none
}

// The marks that show in some pile, for some choice that reverses the fewest creases. Each crease
// has to be one stretch.
fn marks_that_can_show(pattern: Pattern, report: Report) -> List<Mark> {
  (shape, piles) = (Model(pattern, report.panels), permutations(report.panels.size))
  allowed = piles.filter(height => shape.allows((a, b) => height[a] > height[b]))
  ways = pattern.choices().flat_map(choice => {
    model = shape.redrawn(choice)
    allowed
      .filter(height => model.allows((a, b) => height[a] > height[b]))
      .map(height => (pattern.reversals(choice), height))
  })

  fewest = ways.map(way => way.0).min()
  marks_on(report).filter(mark => {
    ways.any(((count, height)) => {
      count == fewest and shape.shows(mark, (a, b) => height[a] > height[b])
    })
  })
}

// None of these shapes can lie in a ring, so piles are all that there is to try.
test "a mark shows just if some pile that reverses the fewest shows it" (seed: u32) {
  var rng = random.new(seed)
  shapes = [
    strip(List.filled_by(5, _ => F64(1 + rng.below(4)))),
    map(2, 2),
    star([0, 45, 135, 180, 225, 315]),
    half_star(rng.sample(List.filled_by(11, at => 15 * (at + 1)), 4)),
  ]

  pattern = shapes[rng.below(shapes.size)].with_random_folds(edit rng)
  report = report_on(pattern)
  expect marks_on(report).all(mark => harm_from(mark, pattern) is none)
  if report.verdict is not :folds(_) { return }

  expect marks_on(report).filter(mark => shows(pattern, mark))
    == marks_that_can_show(pattern, report)
}

// Returns whether a mark shows with some fixed choice that reverses the fewest creases.
fn shows_for_a_best_choice(pattern: Pattern, mark: Mark) -> Bool {
  ways = pattern.choices().filter_map(choice => {
    :folds(stacking) = marked_report_on(choice, mark).verdict else return none
    (pattern.reversals(choice), stacking.shows_mark)
  })

  ways.map(way => way.0).min() is some(fewest) and ways.has((fewest, true))
}

test "on a notched sheet, it shows just if it does for one of the best choices" (
  seed: u32,
  blank: Blank,
) {
  var rng = random.new(seed)
  pattern = with_chords(blank, seed).with_random_folds(edit rng)
  report = report_on(pattern)
  mark = rng.choice(marks_on(report)) else return
  expect harm_from(mark, pattern) == none
  if report.verdict is :folds(_) {
    expect shows(pattern, mark) == shows_for_a_best_choice(pattern, mark)
  }
}

test "so it does on a rough vertex, where folds that show it may fail and still be stacked" (
  seed: u32,
) {
  var rng = random.new(seed)
  pattern = rough_vertex(edit rng)
  for mark in marks_on(report_on(pattern)) {
    expect harm_from(mark, pattern) == none
    :folds(stacking) = marked_report_on(pattern, mark).verdict else continue
    expect stacking.shows_mark == shows_for_a_best_choice(pattern, mark)
    expect report_on(redrawn(pattern, stacking)).verdict is :folds(_)
  }
}

test "what was really folded still folds with any mark, and is told truly if it shows" (
  seed: u32,
  blank: Blank,
) {
  var rng = random.new(seed)
  shape = folded_at_random(blank, seed, 4, true)
  pattern = shape.with_folds(at => if rng.chance(0.5) { :open } else { shape.creases[at].fold })
  mark = rng.choice(marks_on(report_on(pattern))) else panic("a sheet has a panel")
  expect shows(pattern, mark) succeeds
  expect harm_from(mark, pattern) == none
}
