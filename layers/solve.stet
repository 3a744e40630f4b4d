// Answers whether a puzzle has a valid order. The search proposes an answer, and a proved check
// decides.

import ./puzzle { Above, Puzzle, held_among, is_valid, missed }
import ./search { search }
import /progress { Canceled, Progress }

// A conflict lists the panels that the argument against every order mentions.
pub type Answer = order(List<Above>) | conflict(List<Int>)

// The order is valid, and no valid one misses fewer of the wishes.
pub spec fn is_best(puzzle: Puzzle, order: [Above], wishes: [Above]) -> Bool {
  is_valid(puzzle, order) and every other: List<Above> {
    if is_valid(puzzle, other) { missed(wishes, order) <= missed(wishes, other) }
  }
}

pub spec fn is_within(limit: Size?, count: Int) -> Bool { count <= (limit else count) }

// It's also a conflict if every valid order misses more wishes than `most_missed`, which can be far
// quicker to show than how many more. A search that's cut short fails with Canceled, and so has no
// answer.
pub fn solve(
  puzzle: Puzzle,
  tell: fn(Progress) fails Canceled,
  wishes: [Above] = [],
  most_missed: Size? = none,
) -> Answer {
  claim if succeeds and result is :order(order) {
    is_best(puzzle, order, wishes) and is_within(most_missed, missed(wishes, order))
  }

  claim if succeeds and result is :conflict(_) {
    every order: List<Above> {
      not (is_valid(puzzle, order) and is_within(most_missed, missed(wishes, order)))
    }
  }

  match take search(puzzle, tell, wishes: wishes, most_missed: most_missed) {
    :order(order, ledger) => {
      if not puzzle.accepts(order, tell) { panic("the search found an order that isn't valid") }

      held = held_among(wishes, order)
      if wishes.count(wish => not held.has(wish)) > ledger.fewest_missed() {
        panic("the search found an order that may not be the best")
      }

      if ledger.misses_more_than(most_missed) { panic("the search went past its limit") }

      :order(order)
    }
    :refutation(refutation) => {
      ledger = refutation.ledger
      if not (ledger.misses_more_than(most_missed) or ledger.refutes_all(refutation.steps)) {
        panic("the search's argument has a gap")
      }

      :conflict(refutation.panels)
    }
  }
}
