// Chooses the folds of the open creases, by finding an order whose folds pass at every vertex.

import ./asking { ask, solved }
import /choices {
  Choices, adds_bans, are_mountains, fair_bans_keep_the_best, fair_bans_lose_nothing,
}
import /layers/layout { Layout }
import /layers/puzzle { Above, Puzzle, count_held, is_valid, missed }
import /layers/solve { Answer, is_best, is_within }
import /paper/mesh { Mesh }
import /progress { Canceled, Progress }

// What makes one order of a layout better than another. Its folds have to pass at every vertex,
// with `join` allowed, and it should miss as few as it can of the wishes, which are her leanings.
pub type Chooser {
  pub readonly layout: read Layout,
  pub readonly choices: Choices,
  pub readonly wishes: List<Above>,
  pub readonly join: F64,
}
  claim are_mountains(@choices.mountains, @layout) and @choices.are_wishes(@wishes)

pub fn Chooser.new(mesh: Mesh, layout: Layout, join: F64) -> Chooser {
  claim identical(result.choices.mesh, mesh) and identical(result.layout, layout)
  claim identical(result.join, join)

  choices = Choices(mesh, layout)
  Chooser { layout, wishes: choices.wishes(), choices, join }
}

// A vertex's angles can be checked more finely than the layers are compared, so the folds that an
// order chose may fail there. This bans those, and searches again until every vertex passes.
pub fn Chooser.search_until_vertices_pass(
  self,
  take order: List<Above>,
  edit puzzle: Puzzle,
  most_missed: Size?,
  keep_going: fn(Progress) -> Bool,
) -> Answer {
  require @choices.are_overlaps(puzzle)
  proved require is_best(puzzle, order, @wishes), is_within(most_missed, missed(@wishes, order))
  claim (ask failed _) == fails Canceled
  claim if succeeds and result is :order(best) {
    @choices.is_best(best, old puzzle, @join)
      and @choices.are_decided(best)
      and is_within(most_missed, missed(@wishes, best))
      and @choices.is_as_good(puzzle, old puzzle, @join)
  }

  claim if succeeds and result is :conflict(_) {
    every other: List<Above> {
      if is_valid(old puzzle, other) and @choices.passes(other, @join) {
        not is_within(most_missed, missed(@wishes, other))
      }
    }
  }

  spec var added = List<List<Above>>()
  loop {
    invariant adds_bans(puzzle, old puzzle, added)
    invariant @choices.are_fair(added, @join) and is_best(puzzle, order, @wishes)

    bans = @choices.bans_on(order, @join)
    if bans.is_empty() {
      proof fair_bans_keep_the_best(@choices, order, old puzzle, puzzle, added, @wishes, @join)
      proof fair_bans_lose_nothing(@choices, old puzzle, puzzle, added, @join)
      return :order(order)
    }

    spec added += bans
    puzzle.bans.append(bans)
    match take solved(puzzle, @wishes, most_missed, none, keep_going) {
      :order(next) => order = next
      :conflict(involved) => return :conflict(involved)
    }
  }
}

// Whether an order that was made without a search is all that a search's would be.
pub fn Chooser.accepts(
  self,
  order: [Above],
  puzzle: Puzzle,
  most_missed: Size,
  keep_going: fn(Progress) -> Bool,
) -> Bool {
  claim (ask failed _) == fails Canceled
  claim if succeeds and result {
    is_valid(puzzle, order)
      and @choices.passes(order, @join)
      and missed(@wishes, order) <= most_missed
  }

  @wishes.size - count_held(@wishes, order) <= most_missed
    and puzzle.accepts(order, step => ask(keep_going, step))
    and @choices.bans_on(order, @join).is_empty()
}
