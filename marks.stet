// Finds the face that a mark is on, and the ways that other paper could cover it.

import ./layers/layout { Layout }
import ./layers/puzzle { Above, Puzzle, above }
import ./paper/drawing { BadPattern, Mark, Side }
import ./paper/faces { Faces }
import ./paper/mesh { Mesh }
import ./paper/plane { area, encloses }

pub data MarkedFace { face: Int, side: Side }

// A seam between two panels isn't on the sheet, so a mark may lie on one.
pub fn MarkedFace.new(mark: Mark, mesh: Mesh, faces: Faces, join: F64) -> MarkedFace
    fails BadPattern {
  if not mark.at.is_finite() { fail :bad_mark }

  // A face's rim also goes around any island in it, so the smallest rim is the mark's own.
  rims = faces.rims.map(rim => rim.map(vertex => mesh.points[vertex]))
  around = List.filled_by(rims.size, face => face).filter(face => encloses(rims[face], mark.at))
  face = around.min_by(face => area(rims[face])) else fail :bad_mark
  for edge in 0..mesh.edges.size {
    if mesh.segment(edge).distance(mark.at) <= join { fail :bad_mark }
  }

  MarkedFace { face, side: mark.side }
}

// Returns each fact that would put a panel over the marked side of the face.
pub fn MarkedFace.covers(self, layout: Layout, puzzle: Puzzle) -> List<Above> {
  var covers = List<Above>()
  for panel, leaf in layout.leaves {
    if leaf.face != @face { continue }

    is_upward = leaf.is_face_up == (@side == :front)
    for other in 0..puzzle.shapes.size {
      cover = if is_upward { above(other, panel) } else { above(panel, other) }
      if puzzle.overlaps.has(cover.upper, cover.lower) { covers.push(cover) }
    }
  }

  covers
}

// The marked face has to be outermost, and a search that only reaches it halfway up the sheet finds
// that its earlier guesses clash with that. So this works outward from the face, row by row.
pub fn MarkedFace.sweep_from(self, layout: Layout, sweep: [Int]) -> List<Int> {
  start = layout.leaves.first_where(leaf => leaf.face == @face) else panic("a face has a panel")
  sweep.sorted_by(panel => {
    offset = layout.leaves[panel].middle - start.middle
    offset.y.abs() + 0.001 * offset.x.abs()
  })
}
