// A set of pairs of panels, kept as a square of bits, so that two rows can be compared 64 panels at
// a time.

pub type Relation { pub readonly size: Size, rows: List<List<u64>> }
  claim @rows.size == @size
  claim every row in @rows { row.size == (@size + 63) / 64 }

pub fn Relation.new(size: Size) -> Relation {
  claim result.size == size
  claim every a: Int, b: Int { not result.has(a, b) }

  Relation { size, rows: List.filled(size, List.filled((size + 63) / 64, u64(0))) }
}

pub fn Relation.has(self, a: Int, b: Int) -> Bool {
  0 <= a < @size and 0 <= b < @size and has_bit(@rows[a][b / 64], b % 64)
}

fn has_bit(word: u64, bit: Int) -> Bool {
  require 0 <= bit < 64

  ((word >> bit) & 1) == 1
}

pub fn Relation.add(edit self, a: Int, b: Int) {
  require 0 <= a < @size, 0 <= b < @size
  claim @size == old @size
  claim every x: Int, y: Int { @has(x, y) == ((old self).has(x, y) or (x == a and y == b)) }

  @rows[a][b / 64] |= u64(1) << (b % 64)
}

pub fn Relation.remove(edit self, a: Int, b: Int) { @rows[a][b / 64] &= ~(u64(1) << (b % 64)) }

// The panels that `a` is paired with, as bits.
pub fn Relation.row(self, a: Int) -> [u64] { @rows[a] }

// Returns the panels that are paired both with `a` here, and with `b` in `other`.
pub fn Relation.common(self, a: Int, other: Relation, b: Int) -> List<Int> {
  require other.size == @size, 0 <= a < @size, 0 <= b < @size
  claim every c in 0..@size {
    if @has(a, c) and other.has(b, c) { result.has(c) }
  }

  (mine, theirs) = (@rows[a][..], other.rows[b][..])
  var found = List<Int>()
  for index, word in mine {
    both = word & theirs[index]
    if both == 0 { continue }
    for bit in 0..64 {
      invariant every c in 0..64 * index + bit {
        if @has(a, c) and other.has(b, c) { found.has(c) }
      }

      if has_bit(both, bit) { found.push(64 * index + bit) }
    }
  }

  found
}

// Returns the panels that `a` is paired with, in order.
pub fn Relation.partners(self, a: Int) -> List<Int> {
  var found = List<Int>()
  for index, word in @rows[a] { push_bits(edit found, index, word) }
  found
}

// Adds the panels that one word of a row stands for.
pub fn push_bits(edit panels: List<Int>, index: Int, word: u64) {
  var left = word
  while left != 0 {
    panels.push(64 * index + left.trailing_zeros())
    left &= left - 1
  }
}
