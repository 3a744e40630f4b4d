// Checks the search's reasoning, one lesson at a time. The search itself isn't trusted: a pattern
// is only called impossible once this has accepted that no order at all is valid.

import ./puzzle { Above, Puzzle, Rule, above, is_valid }

// Why a fact follows from those that are known.
pub type Reason =
  // Its opposite would break the puzzle's rule with this index.
  | rule(Int)
  // This panel lies between the fact's two, at a point that all three cover.
  | through(Int)
  // Its opposite would complete the lesson with this id.
  | lesson(Int)
  // Its opposite would complete the puzzle's ban with this index.
  | ban(Int)

pub data Step { fact: Above, reason: Reason }

// A lesson is a list of facts that can't all be true. So an empty one rules out every order.
pub type Ledger { pub readonly puzzle: read Puzzle, lessons: Map<Int, List<Above>> }
  claim every order: List<Above> {
    if is_valid(@puzzle, order) {
      every _, facts in @lessons { not all_hold(order, facts) }
    }
  }

spec fn all_hold(order: [Above], facts: [Above]) -> Bool {
  every fact in facts { order.has(fact) }
}

spec fn knows_only_truths(known: Set<Above>, order: [Above]) -> Bool {
  every fact: Above {
    if known.has(fact) { order.has(fact) }
  }
}

pub fn Ledger.new(puzzle: Puzzle) -> Ledger {
  claim identical(result.puzzle, puzzle)

  Ledger { puzzle, lessons: Map() }
}

// Records a lesson under an id, if the steps lead from its facts to a contradiction.
pub fn Ledger.learn(edit self, id: Int, facts: [Above], steps: [Step]) -> Bool {
  claim identical(@puzzle, old @puzzle)

  if not @refutes(facts, steps) { return false }
  @lessons[id] = facts
  true
}

pub fn Ledger.forget(edit self, id: Int) {
  claim identical(@puzzle, old @puzzle)

  _ = @lessons.swap_remove(id)
}

// Whether the steps lead from the facts to a contradiction.
pub fn Ledger.refutes(self, facts: [Above], steps: [Step]) -> Bool {
  claim if result {
    every order: List<Above> { not (is_valid(@puzzle, order) and all_hold(order, facts)) }
  }

  var known = Set.of(facts)
  for step in steps {
    invariant every order: List<Above> {
      if is_valid(@puzzle, order) and all_hold(order, facts) { knows_only_truths(known, order) }
    }

    if not @justifies(step, known) { return false }
    if known.has(step.fact.flipped()) { return true }
    known.add(step.fact)
  }

  false
}

fn Ledger.justifies(self, step: Step, known: Set<Above>) -> Bool {
  claim if result {
    every order: List<Above> {
      if is_valid(@puzzle, order) and knows_only_truths(known, order) { order.has(step.fact) }
    }
  }

  (upper, lower) = (step.fact.upper, step.fact.lower)
  if not @puzzle.overlaps.has(upper, lower) { return false }

  opposite = step.fact.flipped()
  match step.reason {
    :rule(index) => @puzzle.rules.get(index) is some(rule) and is_broken(rule, known, opposite)
    :through(middle) => known.has(above(upper, middle))
      and known.has(above(middle, lower))
      and @puzzle.are_stacked(upper, middle, lower)
    :lesson(id) => @lessons.get(id) is some(facts) and is_complete(facts, known, opposite)
    :ban(index) => @puzzle.bans.get(index) is some(facts) and is_complete(facts, known, opposite)
  }
}

fn is_complete(facts: [Above], known: Set<Above>, extra: Above) -> Bool {
  facts.all(fact => fact == extra or known.has(fact))
}

// Whether the known facts and one more are enough to break a rule.
fn is_broken(rule: Rule, known: Set<Above>, extra: Above) -> Bool {
  match rule {
    :crease(a, b) => is_above(a, b, known, extra) == false
    :closed(a, b, c) => agree(above(a, c), above(b, c), known, extra) == false
    :parallel(a, b, c, d) => agree(above(a, c), above(b, d), known, extra) == false
    :nested(a, b, c, d) => agree(above(a, c), above(b, c), known, extra) is some(is_c_outside)
      and agree(above(a, d), above(b, d), known, extra) == not is_c_outside
  }
}

// Whether two facts are both true or both false, if that's known.
fn agree(one: Above, other: Above, known: Set<Above>, extra: Above) -> Bool? {
  first = try is_above(one.upper, one.lower, known, extra)
  second = try is_above(other.upper, other.lower, known, extra)
  first == second
}

fn is_above(a: Int, b: Int, known: Set<Above>, extra: Above) -> Bool? {
  if above(a, b) == extra or known.has(above(a, b)) { return true }
  if above(b, a) == extra or known.has(above(b, a)) { return false }
  none
}
