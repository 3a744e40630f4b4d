// Answers whether a puzzle has a valid order. The search proposes an answer, and a proved check
// decides.

import ./puzzle { Above, Puzzle, is_valid }
import ./search { search }
import /progress { Canceled, Progress }

// A conflict lists the panels that the argument against every order mentions.
pub type Answer = order(List<Above>) | conflict(List<Int>)

// A search that's cut short fails with Canceled, and so has no answer.
pub fn solve(puzzle: Puzzle, tell: fn(Progress) fails Canceled) -> Answer {
  claim if succeeds and result is :order(order) { is_valid(puzzle, order) }
  claim if succeeds and result is :conflict(_) {
    every order: List<Above> { not is_valid(puzzle, order) }
  }

  match take search(puzzle, tell) {
    :order(order) => {
      if not puzzle.accepts(order, tell) { panic("the search found an order that isn't valid") }
      :order(order)
    }
    :refutation(refutation) => {
      if not refutation.ledger.refutes([], refutation.steps) {
        panic("the search's argument has a gap")
      }

      :conflict(refutation.panels)
    }
  }
}
