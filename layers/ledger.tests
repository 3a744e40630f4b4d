import /tests/puzzles { in_a_pile, in_a_ring }

fn step(upper: Int, lower: Int, reason: Reason) -> Step {
  Step { fact: above(upper, lower), reason }
}

const looped: List<Rule> = [:crease(0, 1), :crease(1, 2), :crease(2, 0)]

const loop_steps: List<Step> = [
  step(0, 1, :rule(0)),
  step(1, 2, :rule(1)),
  step(0, 2, :through(1)),
  step(2, 0, :rule(2)),
]

test "a loop of creases is refuted only where the panels cover one point" {
  (pile, ring) = (in_a_pile(3, looped), in_a_ring(looped))
  expect Ledger(pile).refutes([], loop_steps)
  expect not Ledger(ring).refutes([], loop_steps)
}

test "an argument with a step missing is refused" {
  puzzle = in_a_pile(3, looped)
  var steps = copy loop_steps
  _ = steps.remove(each(0..4))
  expect not Ledger(puzzle).refutes([], steps)
}

test "a lesson can be used from when it's learned until it's forgotten" {
  puzzle = in_a_pile(3, [:closed(0, 1, 2)])
  facts = [above(0, 2), above(2, 1)]
  var ledger = Ledger(puzzle)
  expect not ledger.learn(7, facts[..1], [step(1, 2, :rule(0))])
  expect not ledger.refutes(facts, [step(1, 2, :lesson(7))])
  expect ledger.learn(7, facts, [step(1, 2, :rule(0))])
  expect ledger.refutes(facts, [step(1, 2, :lesson(7))])
  ledger.forget(7)
  expect not ledger.refutes(facts, [step(1, 2, :lesson(7))])
}

test "two wishes that can't both hold are only conceded as one" {
  puzzle = in_a_pile(3, [:closed(0, 1, 2)])
  var ledger = Ledger(puzzle, [above(0, 2), above(2, 1)])
  expect not ledger.concede(above(0, 2), [step(1, 2, :rule(0))])

  both = ledger.merge(above(0, 2), above(2, 1))
  steps = [step(0, 2, :gate(0)), step(2, 1, :gate(0)), step(1, 2, :rule(0))]
  expect ledger.concede(both, steps) and not ledger.concede(gate_fact(1), steps)
  expect ledger.conceded == 1 and ledger.wishes == [gate_fact(1)]
}
