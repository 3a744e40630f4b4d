// An open crease has no rule about which of its panels is on top, so an order of the layers is also
// a choice of folds. This translates between the two.

import ./layers/contacts { folded_as }
import ./layers/layout { Layout }
import ./layers/puzzle { Above, Puzzle, held_among }
import ./layers/solve { Answer, solve }
import ./paper/drawing { Fold }
import ./paper/mesh { Mesh }
import ./paper/vertices { flaw_with }
import ./progress { Canceled, Progress }

// `mountains` has the fact that makes each edge a mountain. The outline's edges have none.
pub data Choices { mesh: read Mesh, mountains: List<Above?> }

pub fn Choices.new(mesh: Mesh, layout: Layout) -> Choices {
  var mountains = List<Above?>.filled(mesh.edges.size, none)
  for hinge in layout.hinges {
    for edge in hinge.edges { mountains[edge] = folded_as(:mountain, hinge, layout) }
  }

  Choices { mesh, mountains }
}

// Returns the way that an order folds each edge.
pub fn Choices.folds_of(self, order: [Above]) -> List<Fold?> {
  held = held_among(@mountains.filter_map(fact => fact), order)
  @mountains.map(mountain => {
    mountain.map(fact => if held.has(fact) { Fold.mountain } else { Fold.valley })
  })
}

// The fact that folds each leaning stretch the way that it leans.
pub fn Choices.wishes(self) -> List<Above> {
  var wishes = List<Above>()
  for stretch in @mesh.stretches {
    leaning = stretch.leaning else continue
    wishes.push(@fact_for(stretch.edges[0], leaning) else panic("a crease has a hinge"))
  }

  wishes
}

// A vertex's angles can be checked more finely than the layers are compared, so the folds that an
// order chose may fail there. This bans those, and searches again until every vertex passes.
pub fn Choices.mended(
  self,
  take order: List<Above>,
  edit puzzle: Puzzle,
  join: F64,
  tell: fn(Progress) fails Canceled,
) -> Answer {
  loop {
    bans = @bans_on(@folds_of(order), join)
    if bans.is_empty() { return :order(order) }

    puzzle.bans.append(bans)
    match take solve(puzzle, tell, @wishes()) {
      :order(next) => order = next
      :conflict(involved) => return :conflict(involved)
    }
  }
}

// Returns the facts that give each failing vertex its folds.
fn Choices.bans_on(self, folds: [Fold?], join: F64) -> List<List<Above>> {
  var bans = List<List<Above>>()
  for vertex, fan in @mesh.fans {
    if flaw_with(@mesh, vertex, fan.map(edge => folds[edge]), join) is not none {
      bans.push(fan.filter_map(edge => @fact_for(edge, try folds[edge])))
    }
  }

  bans
}

fn Choices.fact_for(self, edge: Int, fold: Fold) -> Above? {
  mountain = try @mountains[edge]
  if fold == :mountain { mountain } else { mountain.flipped() }
}
