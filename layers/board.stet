// The facts that the search has guessed so far, and all that follows from them.

import ./gates { gate_of }
import ./ledger { Reason, Step }
import ./pairs { Pairs, terms_of }
import ./puzzle { Above, Puzzle, above }
import ./relation { Relation, push_bits }
import /progress { Canceled, Progress }

// How a pair was decided. A guess has no reason, and `level` counts the guesses up to this fact.
pub data Origin { reason: Reason?, level: u32, position: u32 }

pub type Board {
  puzzle: read Puzzle,
  pub readonly pairs: Pairs,
  // The facts in the order that they were decided, and how many have had their effects followed.
  pub readonly trail: List<Above> = [],
  followed: Int = 0,
  // Where each guess is in the trail.
  guesses: List<Int> = [],
  origins: List<Origin>,
  over: Relation,
  under: Relation,
  // Each gate's fact or its opposite, once it's decided.
  gates: List<Above?> = [],
  // Facts that can't all be true. Each lesson watches its first two, and can only matter once one
  // of those holds.
  pub readonly lessons: List<List<Above>> = [],
  watchers: Map<Above, List<Int>> = Map(),
}

pub fn Board.new(puzzle: Puzzle) -> Board {
  pairs = Pairs(puzzle)
  origins = List.filled(pairs.facts.size, Origin { reason: none, level: 0, position: 0 })
  size = puzzle.shapes.size
  Board { puzzle, pairs, origins, over: Relation(size), under: Relation(size) }
}

pub fn Board.level(self) -> Int { @guesses.size }
pub fn Board.is_open(self, fact: Above) -> Bool { not @holds(fact) and not @holds(fact.flipped()) }
pub fn Board.origin(self, fact: Above) -> Origin { @origins[@number(fact)] }

pub fn Board.holds(self, fact: Above) -> Bool {
  if gate_of(fact) is some(id) { @gates[id] == fact } else { @over.has(fact.upper, fact.lower) }
}

// The gates are numbered after the pairs.
pub fn Board.number(self, fact: Above) -> Int {
  if gate_of(fact) is some(id) { @pairs.facts.size + id } else { @pairs.number(fact) }
}

// Makes room for a gate. It takes lessons to give it a meaning.
pub fn Board.add_gate(edit self) {
  @gates.push(none)
  @origins.push(Origin { reason: none, level: 0, position: 0 })
}

pub fn Board.guess(edit self, fact: Above) {
  @guesses.push(@trail.size)
  @record(fact, none)
}

// Makes a step's fact hold. If its opposite already does, that's a dead end, and the step is
// returned.
pub fn Board.force(edit self, step: Step) -> Step? {
  if @holds(step.fact.flipped()) { return step }
  if not @holds(step.fact) { @record(step.fact, step.reason) }
  none
}

fn Board.record(edit self, fact: Above, reason: Reason?) {
  @origins[@number(fact)] = Origin { reason, level: u32(@level()), position: u32(@trail.size) }

  if gate_of(fact) is some(id) {
    @gates[id] = fact
  } else {
    @over.add(fact.upper, fact.lower)
    @under.add(fact.lower, fact.upper)
  }

  @trail.push(fact)
}

// Takes back all but the first `level` guesses, and what followed from them.
pub fn Board.undo_to(edit self, level: Int, on_undo: fn(Int, Above)) {
  if level == @level() { return }

  kept = @guesses[level]
  for fact in @trail[kept..] {
    if gate_of(fact) is some(id) {
      @gates[id] = none
      continue
    }

    @over.remove(fact.upper, fact.lower)
    @under.remove(fact.lower, fact.upper)
    on_undo(@pairs.number(fact), fact)
  }

  @trail.truncate(kept)
  @guesses.truncate(level)
  @followed = kept
}

// Records what the creases say, which is where every deduction starts.
pub fn Board.apply_creases(edit self) -> Step? {
  for index in 0..@puzzle.rules.size {
    if @puzzle.rules[index] is :crease(_, _) and @apply_rule(index) is some(dead_end) {
      return dead_end
    }
  }

  none
}

// Records all that follows from the facts so far, or returns a dead end.
pub fn Board.deduce(edit self, tell: fn(Progress) fails Canceled) -> Step? {
  var scratch = List<Int>()
  while @followed < @trail.size {
    tell(Progress { stage: :searching, done: @trail.size, total: @origins.size })
    fact = @trail[@followed]
    @followed += 1
    dead_end = if gate_of(fact) is none {
      @apply_rules(fact) else @apply_lessons(fact) else @apply_chains(fact, edit scratch)
    } else {
      @apply_lessons(fact)
    }

    if dead_end is not none { return dead_end }
  }

  none
}

fn Board.apply_rules(edit self, fact: Above) -> Step? {
  pair = @pairs.number(fact)
  for at in 0..@pairs.rules_about(pair).size {
    if @apply_rule(@pairs.rules_about(pair)[at]) is some(dead_end) { return dead_end }
  }

  none
}

// Once all but one of a rule's terms are decided, so is the last.
fn Board.apply_rule(edit self, index: Int) -> Step? {
  terms = terms_of(@puzzle.rules[index])
  var last = terms.facts[0], open = 0, is_odd = false
  for term in terms.all() {
    if @holds(term) {
      is_odd = not is_odd
    } else if not @holds(term.flipped()) {
      (last, open) = (term, open + 1)
    }
  }

  if open > 1 or (open == 0 and not is_odd) { return none }

  // If none is open, the rule is broken, and this fact's opposite holds.
  are_others_odd = is_odd != @holds(last)
  @force(Step { fact: if are_others_odd { last } else { last.flipped() }, reason: :rule(index) })
}

// Where three panels cover one point, a above b above c puts a above c. There are far too many such
// triples to list, so they're found as they're needed.
fn Board.apply_chains(edit self, fact: Above, edit ends: List<Int>) -> Step? {
  (upper, lower) = (fact.upper, fact.lower)
  find_ends(edit ends, @over.row(lower), @puzzle.overlaps.row(upper), @over.row(upper))
  for bottom in ends {
    if not @puzzle.are_stacked(upper, lower, bottom) { continue }
    step = Step { fact: above(upper, bottom), reason: :through(lower) }
    if @force(step) is not none { return step }
  }

  find_ends(edit ends, @under.row(upper), @puzzle.overlaps.row(lower), @under.row(lower))
  for top in ends {
    if not @puzzle.are_stacked(top, upper, lower) { continue }
    step = Step { fact: above(top, lower), reason: :through(upper) }
    if @force(step) is not none { return step }
  }

  none
}

// Finds the panels that are `beyond` one panel and `overlap` the other, and aren't `known` already.
fn find_ends(edit ends: List<Int>, beyond: [u64], overlap: [u64], known: [u64]) {
  require overlap.size == beyond.size, known.size == beyond.size

  ends.clear()
  for index, word in beyond {
    push_bits(edit ends, index, word & overlap[index] & ~known[index])
  }
}

fn Board.apply_lessons(edit self, fact: Above) -> Step? {
  edit watching = @watchers.get(fact) else return none
  var ids = replace(edit watching, []), dead_end: Step? = none
  ids.retain(id => {
    if dead_end is not none { return true }
    if @move_watch(id, fact) { return false }
    dead_end = @force(Step { fact: @lessons[id][0].flipped(), reason: :lesson(id) })
    true
  })

  @watchers[fact] = ids
  dead_end
}

// Has a lesson watch a fact that doesn't hold, in place of one that now does. If there's none, the
// lesson's first fact is the only one that can still be false.
fn Board.move_watch(edit self, id: Int, fact: Above) -> Bool {
  if @lessons[id][0] == fact { @lessons[id].swap(0, 1) }
  if @holds(@lessons[id][0].flipped()) { return false }

  at = @lessons[id][2..].find_where(other => not @holds(other)) else return false
  @lessons[id].swap(1, at + 2)
  @watchers.get_or_insert(@lessons[id][1], []).push(id)
  true
}

// Its first two facts have to be the ones that were decided last. The id may be the next unused
// one.
pub fn Board.add_lesson(edit self, id: Int, take facts: List<Above>) {
  if facts.size > 1 {
    for fact in facts[..2] { @watchers.get_or_insert(fact, []).push(id) }
  }

  if id == @lessons.size { @lessons.push(facts) } else { @lessons[id] = facts }
}

// Whether a fact on the board has this lesson as its reason.
pub fn Board.relies_on(self, id: Int) -> Bool {
  fact = @lessons[id][0].flipped()
  @holds(fact) and @origin(fact).reason == :lesson(id)
}

pub fn Board.drop_lessons(edit self, ids: [Int]) {
  for id in ids { @lessons[id] = [] }
  for _, edit watching in @watchers { watching.retain(id => not @lessons[id].is_empty()) }
}

pub fn Board.into_order(take self) -> List<Above> {
  @trail.retain(fact => gate_of(fact) is none)
  take @trail
}

// The step that put a fact on the board.
pub fn Board.step_to(self, fact: Above) -> Step {
  Step { fact, reason: @origin(fact).reason else panic("a guess needs no explaining") }
}

// The facts on the board that a step was deduced from.
pub fn Board.premises(self, step: Step) -> List<Above> {
  (fact, opposite) = (step.fact, step.fact.flipped())
  match step.reason {
    :through(middle) => [above(fact.upper, middle), above(middle, fact.lower)]
    :lesson(id) => @lessons[id].filter(other => other != opposite)
    :ban(_) | :gate(_) => panic("the board only knows these as lessons")
    :rule(index) => terms_of(@puzzle.rules[index])
      .all()
      .filter(term => term != fact and term != opposite)
      .map(term => if @holds(term) { term } else { term.flipped() })
  }
}
