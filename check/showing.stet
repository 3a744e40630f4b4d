// Brings the mark to the outside of a pattern that's known to fold, if that reverses no more.

import ./asking { ask, solved }
import ./choosing { Chooser }
import /layers/puzzle { Above, Puzzle, count_held, is_valid, missed }
import /marks { MarkedFace }
import /progress { Canceled, Progress }
import /promises { costs_more }

// Swaps the best order for one that shows the mark, if there's one that reverses no more stretches.
// It also returns whether the mark then shows.
pub fn try_to_show(
  marked: MarkedFace?,
  chooser: Chooser,
  take puzzle: Puzzle,
  take best: List<Above>,
  keep_going: fn(Progress) -> Bool,
) -> (List<Above>, Bool) {
  require chooser.choices.are_overlaps(puzzle)
  proved require is_valid(puzzle, best)
  claim (ask failed _) == fails Canceled
  claim if succeeds {
    (order, shows) = result
    choices = chooser.choices
    is_valid(old puzzle, order)
      and choices.are_decided(order)
      and (order == old best or choices.passes(order, chooser.join))
      and choices.reversals(order) <= choices.reversals(old best)
      and shows == (marked is some(mark) and mark.shows_in(order, chooser.layout.panels))
      and (shows or costs_more(marked, chooser.layout, choices, old puzzle, order, chooser.join))
  }

  mark = marked else return (best, false)
  covers = mark.covers(chooser.layout, puzzle)
  if count_held(covers, best) == 0 { return (best, true) }

  wishes = chooser.wishes[..]
  fewest = wishes.size - count_held(wishes, best)
  prove every other: List<Above> {
    if is_valid(puzzle, other) { missed(wishes, other) == chooser.choices.reversals(other) }
  }

  mark.keep_bare(edit puzzle, covers, chooser.layout)
  cut = mark.cut_to(best, covers, chooser.layout)
  if chooser.accepts(cut, puzzle, fewest, keep_going) { return (cut, true) }

  :order(first) = take solved(puzzle, wishes, fewest, none, keep_going) else return (best, false)
  match take chooser.search_until_vertices_pass(first, edit puzzle, fewest, keep_going) {
    :order(order) => (order, true)
    :conflict(_) => (best, false)
  }
}
