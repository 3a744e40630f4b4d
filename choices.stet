// An open crease has no rule about which of its panels is on top, so an order of the layers is also
// a choice of folds. This translates between the two.

import ./layers/contacts { folded_as }
import ./layers/layout { Layout }
import ./layers/puzzle { Above }
import ./paper/drawing { Fold }
import ./paper/mesh { Mesh }

// `mountains` has the fact that makes each edge a mountain. The outline's edges have none.
pub data Choices { mesh: read Mesh, mountains: List<Above?> }

pub fn Choices.new(mesh: Mesh, layout: Layout) -> Choices {
  var mountains = List<Above?>.filled(mesh.edges.size, none)
  for hinge in layout.hinges {
    for edge in hinge.edges { mountains[edge] = folded_as(:mountain, hinge, layout) }
  }

  Choices { mesh, mountains }
}

// Returns the way that an order folds each edge.
pub fn Choices.folds_of(self, order: [Above]) -> List<Fold?> {
  wanted = Set.of(@mountains.filter_map(fact => fact))
  held = Set.of(order.filter(fact => wanted.has(fact)))
  @mountains.map(mountain => {
    mountain.map(fact => if held.has(fact) { Fold.mountain } else { Fold.valley })
  })
}
