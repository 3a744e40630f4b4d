// Checks the search's reasoning, one lesson at a time. The search itself isn't trusted: a pattern
// is only called impossible once this has accepted that no order at all is valid, and an order is
// only the best once this has conceded as many wishes as it misses.

import ./gates { Gate, World, gate_fact, gate_of, world_follows_its_gates, world_of }
import ./puzzle { Above, Puzzle, Rule, above, is_valid, missed, obeys }

// Why a fact follows from those that are known.
pub type Reason =
  // Its opposite would break the puzzle's rule with this index.
  | rule(Int)
  // This panel lies between the fact's two, at a point that all three cover.
  | through(Int)
  // Its opposite would complete the lesson with this id.
  | lesson(Int)
  // Its opposite would complete the puzzle's ban with this index.
  | ban(Int)
  // Its opposite would go against the gate with this id.
  | gate(Int)

pub data Step { fact: Above, reason: Reason }

// A lesson is a list of facts that can't all be true. So an empty one rules out every order.
pub type Ledger {
  pub readonly puzzle: read Puzzle,
  lessons: Map<Int, List<Above>> = Map(),
  pub readonly gates: List<Gate> = [],
  // Any valid order misses at least `conceded` more of the wishes that were asked than of these.
  pub readonly asked: List<Above>,
  pub readonly wishes: List<Above>,
  conceded: Int = 0,
}
  claim every id, gate in @gates { gate.only_reads_before(id) }
  claim every world: World {
    if is_possible(world, @puzzle, @gates) {
      every _, facts in @lessons { not all_hold(world, facts) }
    }
  }
  claim every world: World {
    if is_possible(world, @puzzle, @gates) {
      @conceded + unmet(world, @wishes) <= missed(@asked, world.order)
    }
  }

spec fn is_possible(world: World, puzzle: Puzzle, gates: [Gate]) -> Bool {
  is_valid(puzzle, world.order) and world.follows(gates)
}

spec fn all_hold(world: World, facts: [Above]) -> Bool {
  every fact in facts { world.has(fact) }
}

spec fn unmet(world: World, wishes: [Above]) -> Int { wishes.count(wish => not world.has(wish)) }

spec fn knows_only_truths(known: Set<Above>, world: World) -> Bool {
  every fact: Above {
    if known.has(fact) { world.has(fact) }
  }
}

spec fn is_one_way(order: [Above]) -> Bool {
  every a: Int, b: Int { not (order.has(above(a, b)) and order.has(above(b, a))) }
}

pub spec fn Ledger.is_about(self, puzzle: Puzzle, wishes: [Above]) -> Bool {
  identical(@puzzle, puzzle) and @asked == wishes
}

pub fn Ledger.new(puzzle: Puzzle, wishes: [Above] = []) -> Ledger {
  claim result.is_about(puzzle, wishes)

  Ledger { puzzle, asked: wishes, wishes }
}

// Replaces two wishes by a wish for both, which goes first, and one for either, which goes last.
// An order misses as many of the new two as of the old. The result is the wish for both.
pub fn Ledger.merge(edit self, one: Above, other: Above) -> Above {
  require Gate.both(one, other).only_reads_before(@gates.size)
  claim @is_about(old @puzzle, old @asked)

  id = @gates.size
  @wishes = [gate_fact(id)] + without(without(@wishes, one), other) + [gate_fact(id + 1)]
  @gates.extend([Gate.both(one, other), Gate.either(one, other)])
  gate_fact(id)
}

fn without(wishes: [Above], wish: Above) -> List<Above> {
  claim every world: World {
    unmet(world, result) + Int(not world.has(wish)) == unmet(world, wishes)
  }

  at = wishes.find(wish) else panic("only a wish can be merged or conceded")
  wishes[..at] + wishes[at + 1..]
}

// Gives up on a wish, if the steps lead from it to a contradiction.
pub fn Ledger.concede(edit self, wish: Above, steps: [Step]) -> Bool {
  claim @is_about(old @puzzle, old @asked)

  if not @refutes([wish], steps) { return false }
  @wishes = without(@wishes, wish)
  @conceded += 1
  true
}

// Records a lesson under an id, if the steps lead from its facts to a contradiction.
pub fn Ledger.learn(edit self, id: Int, facts: [Above], steps: [Step]) -> Bool {
  claim @is_about(old @puzzle, old @asked)

  if not @refutes(facts, steps) { return false }
  @lessons[id] = facts
  true
}

pub fn Ledger.forget(edit self, id: Int) {
  claim @is_about(old @puzzle, old @asked)

  _ = @lessons.swap_remove(id)
}

// No valid order misses fewer of the wishes that were asked than this.
pub fn Ledger.fewest_missed(self) -> Int {
  claim every order: List<Above> {
    if is_valid(@puzzle, order) { result <= missed(@asked, order) }
  } by {
    world_follows_its_gates(order, @gates)
  }

  @conceded
}

pub fn Ledger.misses_more_than(self, limit: Size?) -> Bool {
  limit is some(most) and @fewest_missed() > most
}

// Whether the steps lead to a contradiction from no facts at all.
pub fn Ledger.refutes_all(self, steps: [Step]) -> Bool {
  claim every order: List<Above> {
    if is_valid(@puzzle, order) { not result }
  } by {
    world_follows_its_gates(order, @gates)
  }

  @refutes([], steps)
}

// Whether the steps lead from the facts to a contradiction.
pub fn Ledger.refutes(self, facts: [Above], steps: [Step]) -> Bool {
  claim if result {
    every world: World {
      not (is_possible(world, @puzzle, @gates) and all_hold(world, facts))
    }
  }

  var known = Set.of(facts)
  for step in steps {
    invariant every world: World {
      if is_possible(world, @puzzle, @gates) and all_hold(world, facts) {
        knows_only_truths(known, world)
      }
    }

    if not @justifies(step, known) { return false }
    if known.has(step.fact.flipped()) { return true }
    known.add(step.fact)
  }

  false
}

fn Ledger.justifies(self, step: Step, known: Set<Above>) -> Bool {
  claim if result {
    every world: World {
      if is_possible(world, @puzzle, @gates) and knows_only_truths(known, world) {
        world.has(step.fact)
      }
    }
  }

  is_gate = gate_of(step.fact) is some(id) and 0 <= id < @gates.size
  (is_gate or @puzzle.overlaps.has(step.fact.upper, step.fact.lower))
    and @rules_out(step.fact.flipped(), step.reason, known)
}

fn Ledger.rules_out(self, opposite: Above, reason: Reason, known: Set<Above>) -> Bool {
  claim if result {
    every world: World {
      if is_possible(world, @puzzle, @gates) and knows_only_truths(known, world) {
        not world.has(opposite)
      }
    }
  }

  (upper, lower) = (opposite.lower, opposite.upper)
  match reason {
    :rule(index) => @puzzle.rules.get(index) is some(rule) and is_broken(rule, known, opposite)
    :through(middle) => known.has(above(upper, middle))
      and known.has(above(middle, lower))
      and @puzzle.are_stacked(upper, middle, lower)
    :lesson(id) => @lessons.get(id) is some(facts) and is_complete(facts, known, opposite)
    :ban(index) => @puzzle.bans.get(index) is some(facts)
      and facts.all(fact => gate_of(fact) is none)
      and is_complete(facts, known, opposite)
    :gate(id) => @gates.get(id) is some(gate) and goes_against(gate, id, known, opposite)
  }
}

fn goes_against(gate: Gate, id: Size, known: Set<Above>, extra: Above) -> Bool {
  claim every world: World {
    if result and knows_only_truths(known, world) and world.has(extra) and is_one_way(world.order) {
      world.values.get(id) != world.value_of(gate)
    }
  }

  gate.bans(id).any(ban => is_complete(ban, known, extra))
}

fn is_complete(facts: [Above], known: Set<Above>, extra: Above) -> Bool {
  facts.all(fact => fact == extra or known.has(fact))
}

// Whether the known facts and one more are enough to break a rule.
fn is_broken(rule: Rule, known: Set<Above>, extra: Above) -> Bool {
  claim every world: World {
    if result and knows_only_truths(known, world) and world.has(extra) and is_one_way(world.order) {
      not obeys(world.order, rule)
    }
  }

  match rule {
    :crease(a, b) => is_above(a, b, known, extra) == false
    :closed(a, b, c) => agree(above(a, c), above(b, c), known, extra) == false
    :parallel(a, b, c, d) => agree(above(a, c), above(b, d), known, extra) == false
    :nested(a, b, c, d) => agree(above(a, c), above(b, c), known, extra) is some(is_c_outside)
      and agree(above(a, d), above(b, d), known, extra) == not is_c_outside
  }
}

// Whether two facts are both true or both false, if that's known.
fn agree(one: Above, other: Above, known: Set<Above>, extra: Above) -> Bool? {
  first = try is_above(one.upper, one.lower, known, extra)
  second = try is_above(other.upper, other.lower, known, extra)
  first == second
}

fn is_above(a: Int, b: Int, known: Set<Above>, extra: Above) -> Bool? {
  claim every world: World {
    if knows_only_truths(known, world) and world.has(extra) and is_one_way(world.order) {
      result is none or result == world.order.has(above(a, b))
    }
  }

  if gate_of(above(a, b)) is not none { return none }
  if above(a, b) == extra or known.has(above(a, b)) { return true }
  if above(b, a) == extra or known.has(above(b, a)) { return false }
  none
}
