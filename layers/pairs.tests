import /tests/puzzles { in_a_pile }

test "each pair has one number, and knows its rules" {
  puzzle = in_a_pile(70, [:crease(69, 3), :nested(3, 4, 69, 68)])
  pairs = Pairs(puzzle)
  expect pairs.facts.size == 70 * 69 / 2
  for pair, fact in pairs.facts {
    expect pairs.number(fact) == pair and pairs.number(fact.flipped()) == pair
  }

  expect pairs.rules_about(pairs.number(above(3, 69))).sorted() == [0, 1]
  expect pairs.rules_about(pairs.number(above(68, 4))).sorted() == [1]
  expect pairs.rules_about(pairs.number(above(3, 4))).is_empty()
}
