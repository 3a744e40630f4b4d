// Traces a dead end back to a few facts that are enough to lead to it.

import ./board { Board }
import ./ledger { Step }
import ./puzzle { Above }

pub data Cause {
  // These can't all be true. They're listed latest first, and only the first came after the last
  // guess.
  facts: List<Above>,
  // The facts that need no guess, and the steps that lead from both lists to the dead end.
  givens: List<Above>,
  steps: List<Step>,
  // Every fact that was met on the way, apart from the givens.
  seen: List<Above>,
}

pub fn cause_of(board: Board, dead_end: Step) -> Cause {
  var trace = Trace { board }
  trace.meet(board.premises(dead_end) + [dead_end.fact.flipped()])

  // Facts since the last guess are replaced by their premises, latest first, until one is left.
  var at = board.trail.size - 1
  while trace.recent > 1 or not trace.seen.has(board.trail[at]) {
    if trace.seen.has(board.trail[at]) {
      trace.recent -= 1
      trace.explain(board.trail[at])
    }

    at -= 1
  }

  var facts: List<Above> = [board.trail[at]]
  for fact in copy trace.earlier {
    if trace.is_implied(fact) { trace.explain(fact) } else { facts.push(fact) }
  }

  facts.sort_by(fact => -Int(board.origin(fact).position))
  steps = trace.steps.sorted_by(step => board.origin(step.fact).position) + [dead_end]
  Cause { facts, givens: trace.givens.keys(), steps, seen: trace.seen.keys() }
}

// Returns a wish whose opposite holds, and then some others that led to that. Every guess has to be
// a wish.
pub fn rivals_of(board: Board, wish: Above, wishes: Set<Above>) -> List<Above> {
  var rivals: List<Above> = [wish], waiting: List<Above> = [wish.flipped()], seen = Set<Above>()
  while waiting.pop() is some(fact) {
    if board.origin(fact).level == 0 or not seen.add(fact) { continue }

    if wishes.has(fact) {
      rivals.push(fact)
    } else {
      waiting.append(board.premises(board.step_to(fact)))
    }
  }

  rivals
}

type Trace {
  board: read Board,
  seen: Set<Above> = Set(),
  givens: Set<Above> = Set(),
  // Of the facts seen, those from before the last guess, and how many since then aren't explained.
  earlier: List<Above> = [],
  recent: Int = 0,
  steps: List<Step> = [],
}

fn Trace.meet(edit self, facts: [Above]) {
  for fact in facts {
    level = @board.origin(fact).level
    if level == 0 {
      @givens.add(fact)
    } else if @seen.add(fact) {
      if level == @board.level() { @recent += 1 } else { @earlier.push(fact) }
    }
  }
}

fn Trace.explain(edit self, fact: Above) {
  step = @board.step_to(fact)
  @steps.push(step)
  @meet(@board.premises(step))
}

// Whether a fact follows directly from others that were seen, so that a lesson can do without it.
fn Trace.is_implied(self, fact: Above) -> Bool {
  reason = @board.origin(fact).reason else return false
  @board.premises(Step { fact, reason })
    .all(premise => { @seen.has(premise) or @board.origin(premise).level == 0 })
}
