// Brings the mark to the outside of a pattern that's known to fold, if that reverses no more.

import ./asking { ask, solved }
import ./choosing { if_as_good, mended }
import /choices { Choices }
import /layers/layout { Layout }
import /layers/puzzle { Above, Puzzle, count_held, is_valid, missed }
import /progress { Canceled, Progress }
import /promises { costs_more }
import /sheet { Sheet }

// Swaps the best order for one that shows the mark, if there's one that reverses no more stretches.
// It also returns whether the mark then shows.
pub fn uncovered(
  sheet: Sheet,
  layout: Layout,
  choices: Choices,
  take puzzle: Puzzle,
  take best: List<Above>,
  wishes: [Above],
  join: F64,
  keep_going: fn(Progress) -> Bool,
) -> (List<Above>, Bool) {
  require choices.are_overlaps(puzzle)
  proved require choices.are_wishes(wishes), is_valid(puzzle, best)
  claim (ask failed _) == fails Canceled
  claim if succeeds {
    (order, shows) = result
    is_valid(old puzzle, order)
      and choices.are_decided(order)
      and (order == old best or choices.passes(order, join))
      and choices.reversals(order) <= choices.reversals(old best)
      and shows == (sheet.mark is some(mark) and mark.shows_in(order, layout.leaves))
      and (shows or costs_more(sheet.mark, layout, choices, old puzzle, order, join))
  }

  mark = sheet.mark else return (best, false)
  covers = mark.covers(layout, puzzle)
  if count_held(covers, best) == 0 { return (best, true) }

  fewest = wishes.size - count_held(wishes, best)
  prove every other: List<Above> {
    if is_valid(puzzle, other) { missed(wishes, other) == choices.reversals(other) }
  }

  mark.keep_bare(edit puzzle, covers, layout)
  cut = mark.cut_to(best, covers, layout)
  if if_as_good(cut, choices, puzzle, wishes, fewest, join, keep_going) is some(order) {
    return (order, true)
  }

  :order(first) = take solved(puzzle, wishes, fewest, none, keep_going) else return (best, false)
  match take mended(choices, first, edit puzzle, wishes, fewest, join, keep_going) {
    :order(order) => (order, true)
    :conflict(_) => (best, false)
  }
}
