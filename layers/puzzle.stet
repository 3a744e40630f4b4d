// What it means for an order of the layers to be valid, and a check of whether one is.

import ./relation { Relation }
import ./shapes { Shape, share_area }
import /progress { Canceled, Progress }

// Where these two panels overlap, `upper` is nearer to someone who looks at the front of the sheet.
pub data Above { upper: Int, lower: Int }

pub fn above(upper: Int, lower: Int) -> Above { Above { upper, lower } }
pub fn Above.flipped(self) -> Above { above(@lower, @upper) }

// What the hinges between panels demand. The numbers are panels.
pub type Rule =
  // A crease puts the first above the second.
  | crease(Int, Int)
  // The first two are joined, and the third would have to pass through that hinge to get between
  // them.
  | closed(Int, Int, Int)
  // The first two fold along the same line as the last two, so one fold is inside or clear of the
  // other.
  | nested(Int, Int, Int, Int)
  // The first runs flat into the second just where the third runs into the fourth, so they can't
  // swap.
  | parallel(Int, Int, Int, Int)

pub data Puzzle {
  shapes: List<Shape>,
  // Each pair of panels that overlap, both ways round.
  overlaps: Relation,
  rules: List<Rule>,
  // Lists of facts that mustn't all be true.
  bans: List<List<Above>> = [],
  // All the panels, in a good order for the search to stack them in. If it's empty, any will do.
  sweep: List<Int> = [],
  // Small groups of panels, where the search looks first for wishes that can't all hold.
  huddles: List<List<Int>> = [],
} where overlaps.size == shapes.size

// Whether some point of the folded shape has all three panels on it.
pub fn Puzzle.are_stacked(self, a: Int, b: Int, c: Int) -> Bool {
  claim never panics
  claim terminates

  @overlaps.has(a, b)
    and @overlaps.has(b, c)
    and @overlaps.has(c, a)
    and share_area(@shapes[a], @shapes[b], @shapes[c])
}

pub spec fn is_valid(puzzle: Puzzle, order: [Above]) -> Bool {
  orders_each_overlap(puzzle, order)
    and obeys_each_rule(puzzle, order)
    and has_no_loop_at_a_point(puzzle, order)
    and avoids_each(puzzle.bans, order)
}

pub spec fn avoids_each(bans: [List<Above>], order: [Above]) -> Bool {
  every ban in bans {
    any fact in ban { not order.has(fact) }
  }
}

pub spec fn orders_each_overlap(puzzle: Puzzle, order: [Above]) -> Bool {
  every a: Int, b: Int {
    if puzzle.overlaps.has(a, b) {
      order.has(above(a, b)) != order.has(above(b, a))
    } else {
      not order.has(above(a, b))
    }
  }
}

pub spec fn obeys_each_rule(puzzle: Puzzle, order: [Above]) -> Bool {
  every rule in puzzle.rules { obeys(order, rule) }
}

pub spec fn obeys(order: [Above], rule: Rule) -> Bool {
  match rule {
    :crease(a, b) => order.has(above(a, b))
    :closed(a, b, c) => not is_between(order, c, a, b)
    :nested(a, b, c, d) => is_between(order, c, a, b) == is_between(order, d, a, b)
    :parallel(a, b, c, d) => order.has(above(a, c)) == order.has(above(b, d))
  }
}

pub spec fn is_between(order: [Above], middle: Int, a: Int, b: Int) -> Bool {
  order.has(above(a, middle)) != order.has(above(b, middle))
}

// Panels may lie on each other in a ring, as in a twist, but not if they all cover one point.
pub spec fn has_no_loop_at_a_point(puzzle: Puzzle, order: [Above]) -> Bool {
  every a: Int, b: Int, c: Int {
    if order.has(above(a, b)) and order.has(above(b, c)) and order.has(above(c, a)) {
      not puzzle.are_stacked(a, b, c)
    }
  }
}

// A wish is a fact that an order should have if it can.
pub spec fn missed(wishes: [Above], order: [Above]) -> Int {
  wishes.count(wish => not order.has(wish))
}

// Returns those of a few facts that a long order has.
pub fn held_among(facts: [Above], order: [Above]) -> Set<Above> {
  claim every fact in facts { result.has(fact) == order.has(fact) }

  wanted = Set.of(facts)
  if facts.is_empty() { wanted } else { Set.of(order.filter(fact => wanted.has(fact))) }
}

pub fn count_held(facts: [Above], order: [Above]) -> Size {
  claim result == facts.size - missed(facts, order)
  claim (result == 0) == every fact in facts { not order.has(fact) }

  held = held_among(facts, order)
  facts.count(fact => held.has(fact))
}

pub fn Puzzle.accepts(self, order: [Above], tell: fn(Progress) fails Canceled) -> Bool {
  claim if succeeds and result { is_valid(self, order) }

  size = @shapes.size
  var over = Relation(size), under = Relation(size)
  for done, pair in order {
    invariant over.size == size and under.size == size
    invariant every a: Int, b: Int { over.has(a, b) == order[..done].has(above(a, b)) }
    invariant every a: Int, b: Int { under.has(b, a) == over.has(a, b) }
    invariant every a: Int, b: Int {
      if over.has(a, b) { @overlaps.has(a, b) }
    }

    if not @overlaps.has(pair.upper, pair.lower) { return false }
    over.add(pair.upper, pair.lower)
    under.add(pair.lower, pair.upper)
  }

  if not @rules.all(rule => rule.holds_in(over)) { return false }
  if @bans.any(ban => ban.all(fact => over.has(fact.upper, fact.lower))) { return false }
  for a in 0..size {
    invariant every panel in 0..a { @is_in_order_at(panel, over) }

    tell(Progress { stage: :verifying, done: a, total: size })
    if not @check_panel(a, over, under) { return false }
  }

  true
}

fn Rule.holds_in(self, over: Relation) -> Bool {
  match self {
    :crease(a, b) => over.has(a, b)
    :closed(a, b, c) => over.has(a, c) == over.has(b, c)
    :nested(a, b, c, d) => (over.has(a, c) == over.has(b, c)) == (over.has(a, d) == over.has(b, d))
    :parallel(a, b, c, d) => over.has(a, c) == over.has(b, d)
  }
}

spec fn Puzzle.is_in_order_at(self, a: Int, over: Relation) -> Bool {
  every b in 0..over.size { @is_pair_in_order(a, b, over) }
}

spec fn Puzzle.is_pair_in_order(self, a: Int, b: Int, over: Relation) -> Bool {
  if not @overlaps.has(a, b) { return true }
  over.has(a, b) != over.has(b, a) and every c in 0..over.size {
    not (over.has(a, b) and over.has(b, c) and over.has(c, a) and @are_stacked(a, b, c))
  }
}

fn Puzzle.check_panel(self, a: Int, over: Relation, under: Relation) -> Bool {
  require over.size == @shapes.size, under.size == @shapes.size, 0 <= a < @shapes.size
  proved require every x: Int, y: Int { under.has(y, x) == over.has(x, y) }
  claim if result { @is_in_order_at(a, over) }

  for b in 0..over.size {
    invariant every panel in 0..b { @is_pair_in_order(a, panel, over) }

    if not @overlaps.has(a, b) { continue }
    if over.has(a, b) == over.has(b, a) { return false }
    if over.has(a, b) and over.common(b, under, a).any(c => @are_stacked(a, b, c)) { return false }
  }

  true
}
