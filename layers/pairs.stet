// Numbers the pairs of panels that overlap, and lists the rules that mention each.

import ./puzzle { Above, Puzzle, Rule, above }

// The search sees each rule as a few facts, of which an even number have to be true.
pub data Terms { facts: [Above; 4], size: Int }

pub fn terms_of(rule: Rule) -> Terms {
  unused = above(0, 0)
  match rule {
    :crease(a, b) => Terms { facts: [above(b, a), unused, unused, unused], size: 1 }
    :closed(a, b, c) => Terms { facts: [above(a, c), above(b, c), unused, unused], size: 2 }
    :parallel(a, b, c, d) => Terms { facts: [above(a, c), above(b, d), unused, unused], size: 2 }
    :nested(a, b, c, d) => Terms {
      facts: [above(a, c), above(b, c), above(a, d), above(b, d)],
      size: 4,
    }
  }
}

pub fn Terms.all(self) -> [Above] { @facts[..@size] }

pub type Pairs {
  puzzle: read Puzzle,
  // Each pair, with the panel that has the lower number on top.
  pub readonly facts: List<Above>,
  // For each word of `puzzle.overlaps`, what to add to a bit's rank in it to get its pair's number.
  offsets: List<List<Int>>,
  // The rules that mention a pair are `mentions[starts[pair]..starts[pair + 1]]`.
  starts: List<Int> = [],
  mentions: List<u32> = [],
}

pub fn Pairs.new(puzzle: Puzzle) -> Pairs {
  var facts = List<Above>(), offsets = List<List<Int>>()
  for a in 0..puzzle.shapes.size {
    partners = puzzle.overlaps.partners(a)
    var offset = facts.size - partners.count(b => b < a), row = List<Int>()
    for word in puzzle.overlaps.row(a) {
      row.push(offset)
      offset += word.count_ones()
    }

    offsets.push(row)
    for b in partners {
      if b > a { facts.push(above(a, b)) }
    }
  }

  var pairs = Pairs { puzzle, facts, offsets }
  pairs.index_rules()
  pairs
}

// Each pair's start is first set to where its rules end, and moves back as they're filled in.
fn Pairs.index_rules(edit self) {
  var starts = List.filled(@facts.size + 1, 0)
  for rule in @puzzle.rules {
    for fact in terms_of(rule).all() { starts[@number(fact)] += 1 }
  }

  for pair in 1..starts.size { starts[pair] += starts[pair - 1] }

  var mentions = List.filled(starts[@facts.size], u32(0))
  for index, rule in @puzzle.rules {
    for fact in terms_of(rule).all() {
      edit start = starts[@number(fact)]
      start -= 1
      mentions[start] = u32(index)
    }
  }

  @starts = starts
  @mentions = mentions
}

// A fact and its opposite have the same number.
pub fn Pairs.number(self, fact: Above) -> Int {
  require @puzzle.overlaps.has(fact.upper, fact.lower)

  (a, b) = (min(fact.upper, fact.lower), max(fact.upper, fact.lower))
  earlier = @puzzle.overlaps.row(a)[b / 64] & ((u64(1) << (b % 64)) - 1)
  @offsets[a][b / 64] + earlier.count_ones()
}

pub fn Pairs.rules_about(self, pair: Int) -> [u32] { @mentions[@starts[pair]..@starts[pair + 1]] }
