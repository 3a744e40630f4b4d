// Puzzles for the tests to share, which don't come from any crease pattern.

import random
import ./patterns { polygon, rectangle }
import /layers/puzzle { Above, Puzzle, Rule, above }
import /layers/relation { Relation }
import /layers/shapes { Shape }

fn all_overlapping(shapes: [Shape], rules: [Rule]) -> Puzzle {
  var overlaps = Relation(shapes.size)
  for a in 0..shapes.size {
    for b in 0..shapes.size {
      if a != b { overlaps.add(a, b) }
    }
  }

  Puzzle { shapes, overlaps, rules }
}

// Equal squares, all in one place.
pub fn in_a_pile(size: Size, rules: [Rule]) -> Puzzle {
  all_overlapping(List.filled(size, Shape(rectangle(1, 1), 1e-5)), rules)
}

// Three bars that form a triangle.
pub fn in_a_ring(rules: [Rule]) -> Puzzle {
  bars = [rectangle(6, 1), rectangle(1, 6), polygon([(5, 0), (6, 0), (0, 6), (0, 5)])]
  all_overlapping(bars.map(bar => Shape(bar, 1e-5)), rules)
}

pub fn top_down(pile: [Int]) -> List<Above> {
  var order = List<Above>()
  for at, upper in pile {
    for lower in pile[at + 1..] { order.push(above(upper, lower)) }
  }

  order
}

pub fn permutations(size: Int) -> List<List<Int>> {
  if size == 0 { return [[]] }
  permutations(size - 1).flat_map(shorter => {
    List.filled_by(size, at => shorter[..at] + [size - 1] + shorter[at..])
  })
}

// A pile with rules that are drawn at random. If `is_solvable`, only rules that one shuffled pile
// obeys are kept.
pub fn random_pile(seed: Int, size: Size, rule_count: Int, is_solvable: Bool) -> Puzzle {
  var rng = random.new(seed), height = List.filled_by(size, panel => panel), rules = List<Rule>()
  rng.shuffle(edit height)
  while rules.size < rule_count {
    [a, b, c, d] = rng.sample(List.filled_by(size, panel => panel), 4) else panic("too few panels")
    (ac, bc) = (height[a] > height[c], height[b] > height[c])
    (ad, bd) = (height[a] > height[d], height[b] > height[d])
    (rule, is_obeyed) = match rng.below(16) {
      0 => (Rule.crease(a, c), ac)
      1 => (Rule.parallel(a, b, c, d), ac == bd)
      2..=7 => (Rule.closed(a, b, c), ac == bc)
      else => (Rule.nested(a, b, c, d), (ac == bc) == (ad == bd))
    }

    if is_obeyed or not is_solvable { rules.push(rule) }
  }

  in_a_pile(size, rules)
}

// Facts about a pile, which may repeat or oppose each other.
pub fn random_facts(edit rng: random.Rng, size: Size, count: Size) -> List<Above> {
  List.filled_by(count, _ => {
    upper = rng.below(size)
    above(upper, (upper + 1 + rng.below(size - 1)) % size)
  })
}
