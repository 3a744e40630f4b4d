import /tests/puzzles { in_a_pile, random_pile }

fn is_conflict(puzzle: Puzzle, panels: [Int]) -> Bool {
  solve(only(puzzle, panels), _ => {}) is :conflict(_)
}

test "bystanders are left out of a conflict" {
  puzzle = in_a_pile(7, [:crease(0, 1), :crease(1, 4), :crease(4, 6), :crease(6, 1), :crease(2, 3)])
  expect narrow(puzzle, [0, 1, 2, 3, 4, 5, 6], _ => {}) == [1, 4, 6]
}

test "the panels are in conflict, and each is needed for that" (seed: u32) {
  puzzle = random_pile(seed, 10, 60, false)
  :conflict(involved) = solve(puzzle, _ => {}) else return
  panels = narrow(puzzle, involved, _ => {})
  expect is_conflict(puzzle, involved) and is_conflict(puzzle, panels)
  for panel in panels {
    expect not is_conflict(puzzle, panels.filter(other => other != panel))
  }
}

test "narrowing that runs out of budget still gives a conflict" {
  puzzle = random_pile(1, 10, 60, false)
  panels = narrow(puzzle, List.filled_by(10, panel => panel), _ => {}, each(0, 10, 30, 100))
  expect is_conflict(puzzle, panels)
}

test "a ban is kept only with all of its panels" {
  var puzzle = in_a_pile(6, [:crease(0, 1), :crease(1, 2), :crease(4, 5)])
  puzzle.bans = [[above(1, 2), above(4, 5)]]
  expect narrow(puzzle, [0, 1, 2, 3, 4, 5], _ => {}) == [1, 2, 4, 5]
}
