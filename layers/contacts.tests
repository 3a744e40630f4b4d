import /tests/patterns { Pattern, map, strip }
import /tests/puzzles { permutations, top_down }

fn rules_of(pattern: Pattern) -> List<Rule> {
  puzzle_of(pattern.layout(), _ => {}).rules
}

test "a valley folds a flap onto the front, and a mountain onto the back" {
  expect rules_of(strip([2, 1]).spelled("V")) == [:crease(1, 0)]
  expect rules_of(strip([2, 1]).spelled("M")) == [:crease(0, 1)]
}

test "a flap that reaches past a fold has to stay outside it" {
  closed = rules_of(strip([3, 1, 2])).filter(rule => rule is :closed(_, _, _))
  expect closed == [:closed(0, 1, 2), :closed(1, 2, 0)]
}

test "a flap that just reaches a fold may go inside it" {
  expect rules_of(strip([1, 1, 1])).all(rule => rule is :crease(_, _))
}

// Each pile is a folding for one choice of mountains and valleys, so the creases' rules are
// dropped. The counts are the known ones for stamps and maps (OEIS A000136 and A001415).
test "a map has as many foldings as it's known to" {
  (columns, rows, foldings) = each((4, 1, 16), (5, 1, 50), (6, 1, 144), (2, 2, 8), (3, 2, 60))
  var puzzle = puzzle_of(map(columns, rows).layout(), _ => {})
  puzzle.rules.retain(rule => rule is not :crease(_, _))
  expect permutations(columns * rows).count(pile => puzzle.accepts(top_down(pile), _ => {}))
    == foldings
}
