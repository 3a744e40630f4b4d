// The unfolded pattern, with what's needed to point at its parts in the designer's terms.

import ./layers/layout { Layout }
import ./paper/drawing { Frame }
import ./paper/faces { Faces }
import ./paper/mesh { Mesh }
import ./paper/plane { Point, area, point }
import ./paper/vertices { vertex_flaw }
import ./report { Conflict, Spot }

pub data Sheet { frame: Frame, mesh: Mesh, faces: Faces }

pub fn Sheet.places(self, vertices: [Int]) -> List<Point> {
  vertices.map(vertex => @frame.outward(@mesh.points[vertex]))
}

pub fn Sheet.vertex_conflicts(self, tolerance: F64) -> List<Conflict> {
  var conflicts = List<Conflict>()
  for vertex in 0..@mesh.points.size {
    flaw = vertex_flaw(@mesh, vertex, tolerance) else continue
    conflicts.push(Conflict { flaw, spot: @spot_at(vertex) })
  }

  conflicts
}

pub fn Sheet.spot_at(self, vertex: Int) -> Spot {
  fan = @mesh.fans[vertex]
  at = @frame.outward(@mesh.points[vertex])
  Spot { at, creases: @mesh.creases_of(fan), faces: @faces.beside(fan) }
}

// The spot is in the smallest of the panels, and has the creases that join them to each other.
pub fn Sheet.spot_of_panels(self, layout: Layout, panels: [Int]) -> Spot {
  involved = Set.of(panels)
  edges = layout.hinges.filter(hinge => hinge.is_between(involved)).filter_map(hinge => hinge.edge)

  leaves = panels.map(panel => layout.leaves[panel])
  smallest = leaves.min_by(leaf => area(leaf.corners).abs()) else panic("a conflict has panels")
  var middle = point(0, 0)
  for vertex in smallest.rim { middle += @mesh.points[vertex] / F64(smallest.rim.size) }

  faces = Set.of(leaves.map(leaf => leaf.face)).keys()
  Spot { at: @frame.outward(middle), creases: @mesh.creases_of(edges), faces }
}
