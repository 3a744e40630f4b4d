// Narrows a conflict down to a few panels that can't be stacked even on their own.

import ./puzzle { Puzzle, Rule, above }
import ./relation { Relation }
import ./solve { solve }
import /progress { Canceled, Progress }

// A wide conflict is still a true one, so this only gets a few seconds' worth of steps.
const default_budget = 5_000_000

// `panels` have to be in conflict, and in order. No panel of the result can be left out, unless the
// budget ran out, and even then they're in conflict.
pub fn narrow(
  puzzle: Puzzle,
  panels: [Int],
  tell: fn(Progress) fails Canceled,
  budget: Int = default_budget,
) -> List<Int> {
  var kept = copy panels, part = only(puzzle, panels), spent = 0

  // Leaving out long runs first gets rid of many bystanders at once.
  var run = max(kept.size / 2, 1), start = 0
  while start < kept.size or run > 1 {
    if start >= kept.size { (run, start) = (run / 2, 0) }

    rest = List.filled_by(kept.size, at => at).filter(at => at < start or at >= start + run)
    answer = solve(only(part, rest), _ => {
      spent += 1
      if spent > budget { fail Canceled {} }
      tell(Progress { stage: :narrowing, done: spent, total: budget })
    }) catch canceled {
      if spent > budget { return kept }
      fail canceled
    }

    if answer is :conflict(found) {
      needed = found.map(at => rest[at])
      part = only(part, needed)
      kept = needed.map(at => kept[at])
      start = needed.count(at => at < start)
    } else {
      start += run
    }
  }

  kept
}

// The puzzle that's left when all but some panels are cut away. They're numbered afresh.
pub fn only(puzzle: Puzzle, panels: [Int]) -> Puzzle {
  var numbers = List<Int?>.filled(puzzle.shapes.size, none), overlaps = Relation(panels.size)
  for number, panel in panels { numbers[panel] = number }
  for a, panel in panels {
    for other in puzzle.overlaps.partners(panel) {
      if numbers[other] is some(b) { overlaps.add(a, b) }
    }
  }

  rules = puzzle.rules.filter_map(rule => renumbered(rule, numbers))
  bans = puzzle.bans.filter_map(ban => {
    kept = ban.filter_map(fact => above(try numbers[fact.upper], try numbers[fact.lower]))
    if kept.size == ban.size { kept } else { none }
  })

  sweep = puzzle.sweep.filter_map(panel => numbers[panel])
  Puzzle { shapes: panels.map(panel => puzzle.shapes[panel]), overlaps, rules, bans, sweep }
}

fn renumbered(rule: Rule, to: [Int?]) -> Rule? {
  match rule {
    :crease(a, b) => :crease(try to[a], try to[b])
    :closed(a, b, c) => :closed(try to[a], try to[b], try to[c])
    :nested(a, b, c, d) => :nested(try to[a], try to[b], try to[c], try to[d])
    :parallel(a, b, c, d) => :parallel(try to[a], try to[b], try to[c], try to[d])
  }
}
