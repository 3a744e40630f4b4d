// Finds the face that a mark is on, and the ways that other paper could cover it.

import ./layers/layout { Layout, FoldedPanel }
import ./layers/puzzle { Above, Puzzle, above, avoids_each, held_among, is_valid }
import ./layers/sweep { sweep_from }
import ./paper/drawing { BadPattern, Mark, Side }
import ./paper/faces { Faces }
import ./paper/mesh { Mesh }
import ./paper/plane { area, encloses }

pub data MarkedFace { face: Int, side: Side }

// A seam between two panels isn't on the sheet, so a mark may lie on one.
pub fn MarkedFace.new(mark: Mark, mesh: Mesh, faces: Faces, join: F64) -> MarkedFace
    fails BadPattern {
  claim if succeeds { result.side == mark.side }

  if not mark.at.is_finite() { fail :bad_mark }

  // A face's rim also goes around any island in it, so the smallest rim is the mark's own.
  rims = faces.rims.map(rim => rim.map(vertex => mesh.points[vertex]))
  around = List.filled_by(rims.size, face => face).filter(face => encloses(rims[face], mark.at))
  face = around.min_by(face => area(rims[face])) else fail :bad_mark
  for edge in 0..mesh.edges.size {
    if mesh.segment(edge).distance(mark.at) <= join { fail :bad_mark }
  }

  MarkedFace { face, side: mark.side }
}

// Whether a panel is part of the face, and has the marked side upward, or else downward.
pub spec fn MarkedFace.is_on(self, panels: [FoldedPanel], panel: Int, is_upward: Bool) -> Bool {
  folded = panels.get(panel) else return false
  folded.face == @face and is_upward == (folded.is_face_up == (@side == :front))
}

pub spec fn MarkedFace.is_covered_by(self, pair: Above, panels: [FoldedPanel]) -> Bool {
  @is_on(panels, pair.lower, true) or @is_on(panels, pair.upper, false)
}

pub spec fn MarkedFace.shows_in(self, order: [Above], panels: [FoldedPanel]) -> Bool {
  every pair in order { not @is_covered_by(pair, panels) }
}

pub spec fn MarkedFace.has_covers(
  self,
  covers: [Above],
  panels: [FoldedPanel],
  puzzle: Puzzle,
) -> Bool {
  every pair: Above {
    covers.has(pair)
      == (puzzle.overlaps.has(pair.upper, pair.lower) and @is_covered_by(pair, panels))
  }
}

// Returns each fact that would put a panel over the marked side of the face.
pub fn MarkedFace.covers(self, layout: Layout, puzzle: Puzzle) -> List<Above> {
  claim @has_covers(result, layout.panels, puzzle)

  var covers = List<Above>()
  for panel, folded in layout.panels {
    if folded.face != @face { continue }

    is_upward = folded.is_face_up == (@side == :front)
    all = List.filled_by(puzzle.shapes.size, other => {
      if is_upward { above(other, panel) } else { above(panel, other) }
    })

    near = all.filter(cover => puzzle.overlaps.has(cover.upper, cover.lower))
    prove every pair: Above {
      near.has(pair)
        == (puzzle.overlaps.has(pair.upper, pair.lower)
          and panel == if is_upward { pair.lower } else { pair.upper })
    } by {
      prove if puzzle.overlaps.has(pair.upper, pair.lower)
          and panel == (if is_upward { pair.lower } else { pair.upper }) {
        all[if is_upward { pair.upper } else { pair.lower }] == pair
      }
    }

    covers.append(near)
  }

  covers
}

// Moves the panels that cover the mark to the far side of all the rest, as if cutting a deck of
// cards. If every face folds onto one shape, as on a map or a box-pleating grid, the folds still
// nest, and only the creases between the two parts change. Otherwise it's seldom valid.
pub fn MarkedFace.cut_to(self, order: [Above], covers: [Above], layout: Layout) -> List<Above> {
  var is_moved = List.filled(layout.panels.size, false)
  for cover in held_among(covers, order) {
    is_from_above = layout.panels[cover.lower].face == @face
    is_moved[if is_from_above { cover.upper } else { cover.lower }] = true
  }

  order.map(pair => if is_moved[pair.upper] == is_moved[pair.lower] {
    pair
  } else {
    pair.flipped()
  })
}

// Whether `after` has just those valid orders of `before` that show the mark.
pub spec fn MarkedFace.is_kept_bare(
  self,
  after: Puzzle,
  before: Puzzle,
  panels: [FoldedPanel],
) -> Bool {
  every order: List<Above> {
    is_valid(after, order) == (is_valid(before, order) and @shows_in(order, panels))
  }
}

// Bans each of the covers.
pub fn MarkedFace.keep_bare(self, edit puzzle: Puzzle, covers: [Above], layout: Layout) {
  proved require @has_covers(covers, layout.panels, puzzle)
  claim @is_kept_bare(puzzle, old puzzle, layout.panels)
  claim identical(puzzle.overlaps, old puzzle.overlaps)

  bans: List<List<Above>> = covers.map(cover => [cover])

  prove every order: List<Above> {
    if is_valid(puzzle, order) { avoids_each(bans, order) == @shows_in(order, layout.panels) }
  }

  puzzle.bans.append(bans)
  puzzle.sweep = sweep_from(@face, layout, puzzle.sweep)
}
