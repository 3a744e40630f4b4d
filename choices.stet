// An open crease has no rule about which of its panels is on top, so an order of the layers is also
// a choice of folds. This translates between the two.

import ./layers/contacts { folded_as, makes_fold }
import ./layers/layout { Layout }
import ./layers/puzzle { Above, Puzzle, avoids_each, held_among, is_valid, missed }
import ./layers/solve { is_best }
import ./paper/drawing { Fold }
import ./paper/mesh { Mesh }
import ./paper/stretches { OpenStretch }
import ./paper/vertices { flaw_with }

// `mountains` has the fact that makes each edge a mountain. The outline's edges have none.
pub data Choices { mesh: read Mesh, mountains: List<Above?> }

spec fn make_mountains(mountains: [Above?], layout: Layout) -> Bool {
  every edge, mountain in mountains {
    if mountain is some(fact) {
      any hinge in layout.hinges {
        hinge.edges.has(edge) and makes_fold(fact, :mountain, hinge, layout.panels)
      }
    }
  }
}

spec fn cover(mountains: [Above?], edges: [Int]) -> Bool {
  every edge in edges { mountains.get(edge) is some(some(_)) }
}

// Whether just the edges of a layout's hinges have a fact, which makes each a mountain.
pub spec fn are_mountains(mountains: [Above?], layout: Layout) -> Bool {
  make_mountains(mountains, layout)
    and every hinge in layout.hinges { cover(mountains, hinge.edges) }
}

pub fn Choices.new(mesh: Mesh, layout: Layout) -> Choices {
  claim identical(result.mesh, mesh) and are_mountains(result.mountains, layout)

  var mountains = List<Above?>.filled(mesh.edges.size, none)
  for hinge in layout.hinges {
    for edge in hinge.edges { mountains[edge] = folded_as(:mountain, hinge, layout) }
  }

  Choices { mesh, mountains }
}

pub spec fn Choices.fold_in(self, order: [Above], edge: Int) -> Fold? {
  fact = try (try @mountains.get(edge))
  if order.has(fact) { :mountain } else { :valley }
}

pub spec fn Choices.are_folds_in(self, order: [Above], folds: [Fold?]) -> Bool {
  every edge, fold in folds { fold == @fold_in(order, edge) }
}

pub spec fn Choices.passes_at(self, order: [Above], vertex: Int, join: F64) -> Bool {
  opaque
  fan = @mesh.fans.get(vertex) else return true
  flaw_with(@mesh, vertex, fan.map(edge => @fold_in(order, edge)), join) is none
}

pub spec fn Choices.passes(self, order: [Above], join: F64) -> Bool {
  every vertex in 0..@mesh.fans.size { @passes_at(order, vertex, join) }
}

pub spec fn Choices.reverses(self, order: [Above], stretch: OpenStretch) -> Bool {
  stretch.leaning is not none
    and stretch.edges.first() is some(edge)
    and @fold_in(order, edge) != stretch.leaning
}

pub spec fn Choices.reversals(self, order: [Above]) -> Int {
  @mesh.stretches.count(stretch => @reverses(order, stretch))
}

// Of the valid orders whose folds pass at every vertex, this one reverses the fewest stretches.
pub spec fn Choices.is_best(self, order: [Above], puzzle: Puzzle, join: F64) -> Bool {
  opaque
  is_valid(puzzle, order) and @passes(order, join) and every other: List<Above> {
    if is_valid(puzzle, other) and @passes(other, join) { @reversals(order) <= @reversals(other) }
  }
}

pub spec fn Choices.are_decided(self, order: [Above]) -> Bool {
  every mountain in @mountains {
    if mountain is some(fact) { order.has(fact) != order.has(fact.flipped()) }
  }
}

// Whether the bans rule out no order whose folds pass.
pub spec fn Choices.are_fair(self, bans: [List<Above>], join: F64) -> Bool {
  every order: List<Above> {
    if @are_decided(order) and @passes(order, join) { avoids_each(bans, order) }
  }
}

// Whether an order misses one of these wishes for each stretch that it reverses.
pub spec fn Choices.are_wishes(self, wishes: [Above]) -> Bool {
  opaque
  every order: List<Above> {
    if @are_decided(order) { missed(wishes, order) == @reversals(order) }
  }
}

// Returns the way that an order folds each edge.
pub fn Choices.folds_of(self, order: [Above]) -> List<Fold?> {
  claim @are_folds_in(order, result)

  held = held_among(@mountains.filter_map(fact => fact), order)
  @mountains.map(mountain => {
    mountain.map(fact => if held.has(fact) { Fold.mountain } else { Fold.valley })
  })
}

// The fact that folds each leaning stretch the way that it leans.
pub fn Choices.wishes(self) -> List<Above> {
  claim @are_wishes(result)

  var wishes = List<Above>()
  for done, stretch in @mesh.stretches {
    invariant every order: List<Above> {
      if @are_decided(order) {
        missed(wishes, order) == @mesh.stretches[..done].count(each => @reverses(order, each))
      }
    }

    leaning = stretch.leaning else continue
    wishes.push(@fact_for(stretch.edges[0], leaning) else panic("a crease has a hinge"))
  }

  wishes
}

pub fn Choices.are_overlaps(self, puzzle: Puzzle) -> Bool {
  @mountains.all(mountain => {
    fact = mountain else return true
    puzzle.overlaps.has(fact.upper, fact.lower)
  })
}

pub spec fn adds_bans(after: Puzzle, before: Puzzle, added: [List<Above>]) -> Bool {
  identical(Puzzle { ..after, bans: before.bans }, before) and after.bans == before.bans + added
}

// Whether `after` has no valid order that `before` hasn't, and has lost none whose folds pass.
pub spec fn Choices.is_as_good(self, after: Puzzle, before: Puzzle, join: F64) -> Bool {
  every order: List<Above> {
    if is_valid(after, order) {
      is_valid(before, order)
    } else {
      not (is_valid(before, order) and @passes(order, join))
    }
  }
}

pub proof fn fair_bans_lose_nothing(
  choices: Choices,
  before: Puzzle,
  after: Puzzle,
  added: [List<Above>],
  join: F64,
) {
  require adds_bans(after, before, added), choices.are_fair(added, join)
  require choices.are_overlaps(before)
  claim choices.is_as_good(after, before, join)
}

pub proof fn fair_bans_keep_the_best(
  choices: Choices,
  order: [Above],
  before: Puzzle,
  after: Puzzle,
  added: [List<Above>],
  wishes: [Above],
  join: F64,
) {
  require adds_bans(after, before, added), choices.are_fair(added, join)
  require choices.are_overlaps(before), choices.are_wishes(wishes)
  require is_best(after, order, wishes), choices.passes(order, join)
  claim choices.is_best(order, before, join) and choices.are_decided(order)

  prove is_valid(before, order) and choices.are_decided(order)
  prove every other: List<Above> {
    if is_valid(before, other) and choices.passes(other, join) {
      choices.reversals(order) <= choices.reversals(other)
    }
  } by {
    prove choices.are_decided(other)
    prove is_valid(after, other)
  }
}

// Returns the facts that give each failing vertex its folds.
pub fn Choices.bans_on(self, order: [Above], join: F64) -> List<List<Above>> {
  claim @are_fair(result, join)
  claim if result.is_empty() { @passes(order, join) }

  folds = @folds_of(order)
  var bans = List<List<Above>>()
  for vertex in 0..@mesh.fans.size {
    if @ban_at(vertex, folds, join) is some(ban) { bans.push(ban) }
  }

  bans
}

fn Choices.ban_at(self, vertex: Int, folds: [Fold?], join: F64) -> List<Above>? {
  proved require any order: List<Above> { @are_folds_in(order, folds) }
  claim every order: List<Above> {
    if result is none and @are_folds_in(order, folds) { @passes_at(order, vertex, join) }
  }

  claim every order: List<Above> {
    if result is some(ban) and @are_decided(order) and @passes_at(order, vertex, join) {
      any fact in ban { not order.has(fact) }
    }
  }

  fan = @mesh.fans[vertex]
  around = fan.map(edge => folds[edge])
  prove every order: List<Above> {
    if @are_folds_in(order, folds) { fan.map(edge => @fold_in(order, edge)) == around }
  }

  if flaw_with(@mesh, vertex, around, join) is none { return none }

  fan.filter_map(edge => @fact_for(edge, try folds[edge]))
}

fn Choices.fact_for(self, edge: Int, fold: Fold) -> Above? {
  mountain = try @mountains[edge]
  match fold {
    :mountain => mountain
    :valley => mountain.flipped()
    else => panic("an order only makes mountains and valleys")
  }
}
