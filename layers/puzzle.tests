import /tests/puzzles { in_a_pile, in_a_ring, permutations, top_down }

test "each rule accepts just the piles that it should" {
  (rule, allowed) = each(
    (Rule.crease(0, 1), 12),
    (Rule.closed(0, 1, 2), 16),
    (Rule.nested(0, 1, 2, 3), 16),
    (Rule.parallel(0, 1, 2, 3), 12),
  )

  puzzle = in_a_pile(4, [rule])
  expect permutations(4).count(pile => puzzle.accepts(top_down(pile), _ => {})) == allowed
}

test "two folds may be nested or apart, but not interlocked" {
  puzzle = in_a_pile(4, [:nested(0, 1, 2, 3)])
  expect puzzle.accepts(top_down([0, 2, 3, 1]), _ => {})
  expect puzzle.accepts(top_down([0, 1, 2, 3]), _ => {})
  expect not puzzle.accepts(top_down([0, 2, 1, 3]), _ => {})
}

test "an order has to settle each overlap once, and nothing else" {
  puzzle = in_a_pile(2, [])
  expect puzzle.accepts([above(1, 0)], _ => {})
  expect not puzzle.accepts([], _ => {})
  expect not puzzle.accepts([above(1, 0), each(above(0, 1), above(1, 1), above(1, 2))], _ => {})
}

test "panels may lie in a loop, unless they cover one point" {
  order = [above(0, 1), above(1, 2), above(2, 0)]
  expect in_a_ring([]).accepts(order, _ => {})
  expect not in_a_pile(3, []).accepts(order, _ => {})
}
