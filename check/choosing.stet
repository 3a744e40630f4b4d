// Chooses the folds of the open creases, by finding an order whose folds pass at every vertex.

import ./asking { ask, solved }
import /choices { Choices, adds_bans, fair_bans_keep_the_best, fair_bans_lose_nothing }
import /layers/puzzle { Above, Puzzle, count_held, is_valid, missed }
import /layers/solve { Answer, is_best, is_within }
import /progress { Canceled, Progress }

// A vertex's angles can be checked more finely than the layers are compared, so the folds that an
// order chose may fail there. This bans those, and searches again until every vertex passes.
pub fn mended(
  choices: Choices,
  take order: List<Above>,
  edit puzzle: Puzzle,
  wishes: [Above],
  most_missed: Size?,
  join: F64,
  keep_going: fn(Progress) -> Bool,
) -> Answer {
  require choices.are_overlaps(puzzle)
  proved require choices.are_wishes(wishes), is_best(puzzle, order, wishes)
  proved require is_within(most_missed, missed(wishes, order))
  claim (ask failed _) == fails Canceled
  claim if succeeds and result is :order(best) {
    choices.is_best(best, old puzzle, join)
      and choices.are_decided(best)
      and is_within(most_missed, missed(wishes, best))
      and choices.is_as_good(puzzle, old puzzle, join)
  }

  claim if succeeds and result is :conflict(_) {
    every other: List<Above> {
      if is_valid(old puzzle, other) and choices.passes(other, join) {
        not is_within(most_missed, missed(wishes, other))
      }
    }
  }

  spec var added = List<List<Above>>()
  loop {
    invariant adds_bans(puzzle, old puzzle, added)
    invariant choices.are_fair(added, join) and is_best(puzzle, order, wishes)

    bans = choices.bans_on(order, join)
    if bans.is_empty() {
      proof fair_bans_keep_the_best(choices, order, old puzzle, puzzle, added, wishes, join)
      proof fair_bans_lose_nothing(choices, old puzzle, puzzle, added, join)
      return :order(order)
    }

    spec added += bans
    puzzle.bans.append(bans)
    match take solved(puzzle, wishes, most_missed, none, keep_going) {
      :order(next) => order = next
      :conflict(involved) => return :conflict(involved)
    }
  }
}

// Returns an order that was made without a search, if it's all that a search's would be.
pub fn if_as_good(
  take order: List<Above>,
  choices: Choices,
  puzzle: Puzzle,
  wishes: [Above],
  most_missed: Size,
  join: F64,
  keep_going: fn(Progress) -> Bool,
) -> List<Above>? {
  claim (ask failed _) == fails Canceled
  claim if succeeds and result is some(good) {
    is_valid(puzzle, good) and choices.passes(good, join) and missed(wishes, good) <= most_missed
  }

  is_good = wishes.size - count_held(wishes, order) <= most_missed
    and puzzle.accepts(order, step => ask(keep_going, step))
    and choices.bans_on(order, join).is_empty()
  if is_good { order } else { none }
}
