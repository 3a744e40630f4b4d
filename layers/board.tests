import /tests/puzzles { in_a_pile, in_a_ring }

fn Board.after(edit self, guess: Above) -> Step? {
  @guess(guess)
  @deduce(_ => {})
}

test "creases, rules and chains each lead to more facts" {
  puzzle = in_a_pile(4, [:crease(0, 1), :crease(1, 2), :closed(2, 3, 0)])
  var board = Board(puzzle)
  expect (board.apply_creases() else board.deduce(_ => {})) is none
  expect board.trail == [above(0, 1), above(1, 2), above(0, 2), above(0, 3)]
  expect board.premises(Step { fact: above(0, 3), reason: :rule(2) }) == [above(0, 2)]
}

test "a chain says nothing about panels that don't cover one point" {
  puzzle = in_a_ring([:crease(0, 1), :crease(1, 2)])
  var board = Board(puzzle)
  expect (board.apply_creases() else board.deduce(_ => {})) is none
  expect board.is_open(above(0, 2))
}

test "a guess that leads to a dead end can be taken back" {
  puzzle = in_a_pile(3, [:closed(0, 1, 2), :closed(0, 2, 1), :closed(1, 2, 0)])
  var board = Board(puzzle)
  expect board.after(above(0, 1)) is not none
  board.undo_to(0, (_, _) => {})
  expect board.trail.is_empty() and board.is_open(above(0, 1))
}

test "a lesson decides its last fact, until it's dropped" {
  puzzle = in_a_pile(6, [])
  var board = Board(puzzle)
  board.add_lesson(0, [above(0, 1), above(2, 3), above(4, 5)])
  expect board.after(above(0, 1)) is none and board.after(above(4, 5)) is none
  expect board.holds(above(3, 2)) and board.relies_on(0)

  board.undo_to(0, (_, _) => {})
  board.drop_lessons([0])
  expect board.after(above(0, 1)) is none and board.after(above(4, 5)) is none
  expect board.is_open(above(3, 2))
}
