import random
import ./puzzle { Rule, above }
import /tests/puzzles { in_a_pile, in_a_ring, permutations, random_facts, random_pile, top_down }

test "a loop of creases is fine in a ring, and a conflict in a pile" {
  rules: List<Rule> = [:crease(0, 1), :crease(1, 2), :crease(2, 0)]
  expect solve(in_a_ring(rules), _ => {}) == :order([above(0, 1), above(1, 2), above(2, 0)])
  expect solve(in_a_pile(5, rules), _ => {}) == :conflict([0, 1, 2])
}

test "a single panel needs no order" {
  expect solve(in_a_pile(1, []), _ => {}) == :order([])
}

test "the search agrees with trying every pile" (seed: u32) {
  puzzle = random_pile(seed, 5, 3 + seed % 8, false)
  can_be_piled = permutations(5).any(pile => puzzle.accepts(top_down(pile), _ => {}))
  expect (solve(puzzle, _ => {}) is :order(_)) == can_be_piled
}

test "a pile that's known to have an order gets one" (seed: u32) {
  expect solve(random_pile(seed, 12, 50, true), _ => {}) is :order(_)
}

test "a search that's canceled has no answer" {
  expect solve(random_pile(1, 12, 50, true), _ => fail Canceled {}) fails Canceled {}
}

test "it agrees when some facts are banned together, too" (seed: u32) {
  var rng = random.new(seed), puzzle = random_pile(seed, 4, 1, true)
  puzzle.bans = List.filled_by(rng.below(12), _ => random_facts(edit rng, 4, 1 + rng.below(3)))
  can_be_piled = permutations(4).any(pile => puzzle.accepts(top_down(pile), _ => {}))
  expect (solve(puzzle, _ => {}) is :order(_)) == can_be_piled
}

fn misses(order: [Above], wishes: [Above]) -> Int { wishes.count(wish => not order.has(wish)) }

test "the order misses as few wishes as the best pile does" (seed: u32) {
  var rng = random.new(seed)
  puzzle = random_pile(seed, 5, rng.below(8), false)
  wishes = random_facts(edit rng, 5, rng.below(25))
  valid = permutations(5).map(pile => top_down(pile)).filter(it => puzzle.accepts(it, _ => {}))
  answer = solve(puzzle, _ => {}, wishes)
  fewest: Int? = if answer is :order(order) { misses(order, wishes) } else { none }
  expect fewest == valid.map(order => misses(order, wishes)).min()
}

test "it's a conflict just if the best pile misses more wishes than it may" (seed: u32) {
  var rng = random.new(seed)
  puzzle = random_pile(seed, 5, rng.below(8), true)
  wishes = random_facts(edit rng, 5, rng.below(25))
  valid = permutations(5).map(pile => top_down(pile)).filter(it => puzzle.accepts(it, _ => {}))
  fewest = valid.map(order => misses(order, wishes)).min() else panic("it's solvable")
  for most in 0..=fewest + 1 {
    answer = solve(puzzle, _ => {}, wishes, most)
    expect (answer is :order(order) and misses(order, wishes) == fewest) == (most >= fewest)
    expect (answer is :conflict(_)) == (most < fewest)
  }
}

test "huddles change neither of those answers" (seed: u32) {
  var rng = random.new(seed)
  plain = random_pile(seed, 6, rng.below(12), false)
  wishes = random_facts(edit rng, 6, rng.below(25))
  huddles = List.filled_by(5, _ => rng.sample([0, 1, 2, 3, 4, 5], rng.between(3, 6)))
  most: Size? = if rng.chance(0.5) { rng.below(8) } else { none }
  fewest = [plain, Puzzle { ..plain, huddles }].map(puzzle => {
    if solve(puzzle, _ => {}, wishes, most) is :order(order) {
      some(misses(order, wishes))
    } else {
      none
    }
  })

  expect fewest[0] == fewest[1]
}
