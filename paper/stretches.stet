// Finds the stretches that have an open crease in them. Each of those is given one fold.

import ./drawing { Crease, Fold }
import ./mesh { Edge }
import ./rows { StretchEnds, stretch_through }

// A stretch's ends, its edges, and the creases that those are part of, in order.
pub data OpenStretch { from: Int, to: Int, edges: List<Int>, creases: List<Int>, leaning: Fold? }

pub fn open_stretches(
  edges: [Edge],
  fans: [List<Int>],
  ends: [StretchEnds],
  drawn: [Crease],
) -> List<OpenStretch> {
  var stretches = List<OpenStretch>(), is_listed = List.filled(edges.size, false)
  for index, edge in edges {
    if is_listed[index] or edge.creases.all(crease => drawn[crease].fold.is_fixed()) { continue }

    row = stretch_through(index, edges, fans, ends)
    for each in row.edges { is_listed[each] = true }
    creases = Set.of(row.edges.flat_map(each => edges[each].creases)).keys().sorted()
    stretches.push(OpenStretch {
      from: row.vertices[0],
      to: row.vertices[row.edges.size],
      edges: row.edges,
      leaning: unopposed(creases.filter_map(crease => leaning_of(drawn[crease].fold))),
      creases,
    })
  }

  stretches
}

pub spec fn only_fixes_open(edges: [Edge], before: [Edge]) -> Bool {
  edges.size == before.size and every index, edge in before {
    edges[index] == Edge { ..edge, fold: edges[index].fold }
      and (edges[index].fold == edge.fold or (edge.fold == :open and edges[index].fold is not none))
  }
}

// Gives each open edge the fold of the fixed creases in its stretch, if it has some and they agree.
pub fn follow_fixed(edit edges: [Edge], stretches: [OpenStretch], drawn: [Crease]) {
  claim only_fixes_open(edges, old edges)

  for stretch in stretches {
    folds = stretch.creases.map(crease => drawn[crease].fold)
    fixed = unopposed(folds.filter(fold => fold.is_fixed())) else continue
    for edge in stretch.edges {
      if edges[edge].fold == :open { edges[edge].fold = fixed }
    }
  }
}

table leaning_of(fold: Fold) -> Fold? {
  :leans_mountain => :mountain
  :leans_valley   => :valley
  _               => none
}

fn unopposed(folds: [Fold]) -> Fold? {
  first = try folds.first()
  if folds.all(fold => fold == first) { first } else { none }
}
