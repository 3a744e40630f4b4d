// Answers whether a puzzle has a valid order. The search proposes an answer, and a proved check
// decides.

import ./puzzle { Above, Puzzle, held_among, is_valid, missed }
import ./search { search }
import /progress { Canceled, Progress }

// A conflict lists the panels that the argument against every order mentions.
pub type Answer = order(List<Above>) | conflict(List<Int>)

// The order is valid, and no valid one misses fewer of the wishes.
pub spec fn is_best(puzzle: Puzzle, order: [Above], wishes: [Above]) -> Bool {
  is_valid(puzzle, order) and every other: List<Above> {
    if is_valid(puzzle, other) { missed(wishes, order) <= missed(wishes, other) }
  }
}

// A search that's cut short fails with Canceled, and so has no answer.
pub fn solve(puzzle: Puzzle, tell: fn(Progress) fails Canceled, wishes: [Above] = []) -> Answer {
  claim if succeeds and result is :order(order) { is_best(puzzle, order, wishes) }
  claim if succeeds and result is :conflict(_) {
    every order: List<Above> { not is_valid(puzzle, order) }
  }

  match take search(puzzle, tell, wishes: wishes) {
    :order(order, ledger) => {
      if not puzzle.accepts(order, tell) { panic("the search found an order that isn't valid") }

      held = held_among(wishes, order)
      if wishes.count(wish => not held.has(wish)) > ledger.fewest_missed() {
        panic("the search found an order that may not be the best")
      }

      :order(order)
    }
    :refutation(refutation) => {
      if not refutation.ledger.refutes_all(refutation.steps) {
        panic("the search's argument has a gap")
      }

      :conflict(refutation.panels)
    }
  }
}
