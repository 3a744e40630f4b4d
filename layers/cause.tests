import ./ledger { Ledger }
import ./puzzle { above }
import /tests/puzzles { in_a_pile }

test "a dead end is blamed on the guess that led to it, and not on one that didn't matter" {
  puzzle = in_a_pile(5, [:closed(0, 1, 2), :closed(0, 2, 1), :closed(1, 2, 0)])
  var board = Board(puzzle)
  board.guess(above(3, 4))
  expect board.deduce(_ => {}) is none
  board.guess(above(0, 1))
  dead_end = board.deduce(_ => {}) else panic("no panel may be in the middle")
  cause = cause_of(board, dead_end)
  expect cause.facts == [above(0, 1)] and cause.givens.is_empty()
  expect Ledger(puzzle).refutes(cause.facts, cause.steps)
}
