import /tests/puzzles { in_a_pile, random_pile, top_down }

test "restarts come after the Luby sequence" {
  expect List.filled_by(15, index => luby(index + 1))
    == [1, 1, 2, 1, 1, 2, 4, 1, 1, 2, 1, 1, 2, 4, 8]
}

test "a long search that keeps dropping its lessons still ends well" {
  is_solvable = each(true, false)
  puzzle = random_pile(each(1..4), 30, 170, is_solvable)
  match search(puzzle, _ => {}, lesson_limit: 10) {
    :order(order, _) => expect is_solvable and puzzle.accepts(order, _ => {})
    :refutation(found) => expect not is_solvable and found.ledger.refutes([], found.steps)
  }
}

test "with nothing against it, the panels are stacked in the order of the sweep" {
  puzzle = Puzzle { ..in_a_pile(4, []), sweep: [2, 0, 3, 1] }
  expect search(puzzle, _ => {}) is :order(order, _) and order == top_down([2, 0, 3, 1])
}
