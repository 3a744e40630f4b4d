// The folded shape before its layers have an order, and how finely it can be trusted.

import ./shapes { Shape, thickness }
import /paper/drawing { Fold, Tolerances }
import /paper/faces { Faces }
import /paper/mesh { Edge, Mesh }
import /paper/panels { Paneling, TooFine, has_ends, joins_each_fold, lie_on_their_edges }
import /paper/placing { Placement, place_faces, widest_tear }
import /paper/plane { Point, Segment, rounding, segment }
import /progress { Canceled, Progress }

// A panel's vertices, their middle on the sheet, and its corners once it's folded.
pub data FoldedPanel {
  face: Int,
  rim: List<Int>,
  middle: Point,
  corners: List<Point>,
  is_face_up: Bool,
}

// A hinge, and where its line is once it's folded. A seam has no fold and no edges.
pub data FoldedHinge {
  left: Int,
  right: Int,
  line: Segment,
  fold: Fold?,
  edges: List<Int>,
  vertex: Int,
}

pub fn FoldedHinge.is_between(self, panels: Set<Int>) -> Bool {
  panels.has(@left) and panels.has(@right)
}

// Folded edges that are within `resolution` of each other count as lying on each other.
pub data Layout {
  panels: List<FoldedPanel>,
  hinges: List<FoldedHinge>,
  // The corners of each whole face, once it's folded.
  folded_faces: List<List<Point>>,
  resolution: F64,
  // The vertex of the sheet's deepest dent, if that's a larger error than any tear.
  dent: Int?,
}

// The corners of the whole face that a panel is part of, once it's folded.
pub fn Layout.corners_of_face(self, panel: Int) -> [Point] { @folded_faces[@panels[panel].face] }

// Whether each edge that folds has a hinge that folds the same way, between panels that it borders.
pub spec fn Layout.hinges_each_fold(self, mesh: Mesh) -> Bool {
  every edge in mesh.edges {
    edge.fold is none or any hinge in @hinges {
      hinge.fold == edge.fold and @borders(hinge.left, edge) and @borders(hinge.right, edge)
    }
  }
}

pub spec fn Layout.has_true_edges(self, mesh: Mesh) -> Bool {
  every hinge in @hinges, index in hinge.edges {
    mesh.edges.get(index) is some(edge)
      and @borders(hinge.left, edge)
      and @borders(hinge.right, edge)
  }
}

pub spec fn Layout.borders(self, panel: Int, edge: Edge) -> Bool {
  0 <= panel < @panels.size and has_ends(@panels[panel].rim, edge)
}

// The folded faces come apart by more than the tolerances allow.
pub data Torn {}

// The resolution is this many times the largest error that can be seen, to cover those that can't.
const error_margin = 4.0

// A panel has to be this many resolutions thick. A much thinner one would overlap nothing, and so
// let its neighbors pass through each other.
const thickness_margin = 8.0

pub fn Layout.new(
  mesh: Mesh,
  faces: Faces,
  tolerances: Tolerances,
  tell: fn(Progress) fails Canceled,
) -> Layout {
  claim if succeeds { result.hinges_each_fold(mesh) }
  claim if succeeds { result.has_true_edges(mesh) }

  placements = place_faces(mesh, faces)
  tear = max(widest_tear(mesh, faces, placements), rounding)
  if tear > tolerances.flag { fail Torn {} }

  // Leaving shallow dents in makes fewer slivers, but a dent counts as an error. So if that leaves
  // a panel too thin to resolve, the dents are cut too.
  join = tolerances.join
  laid_out(
    mesh,
    faces,
    Paneling(mesh, faces, join, tell),
    placements,
    tear,
    join,
  ) catch TooFine { .. } {
    laid_out(mesh, faces, Paneling(mesh, faces, min(tear, join), tell), placements, tear, join)
  }
}

fn laid_out(
  mesh: Mesh,
  faces: Faces,
  paneling: Paneling,
  placements: [Placement],
  tear: F64,
  join: F64,
) -> Layout {
  claim if succeeds and joins_each_fold(paneling.hinges, mesh.edges, paneling.panels) {
    result.hinges_each_fold(mesh)
  }

  claim if succeeds and lie_on_their_edges(paneling.hinges, mesh.edges, paneling.panels) {
    result.has_true_edges(mesh)
  }

  panels = paneling.panels.map(panel => {
    placement = placements[panel.face]
    corners = panel.rim.map(vertex => placement.move(mesh.points[vertex]))
    middle = mesh.middle_of(panel.rim)
    FoldedPanel {
      face: panel.face,
      rim: panel.rim,
      middle,
      corners,
      is_face_up: placement.is_face_up(),
    }
  })

  hinges = paneling.hinges.map(hinge => {
    placement = placements[panels[hinge.left].face]
    line = segment(placement.move(mesh.points[hinge.from]), placement.move(mesh.points[hinge.to]))
    FoldedHinge {
      left: hinge.left,
      right: hinge.right,
      line,
      fold: hinge.fold,
      edges: hinge.edges,
      vertex: hinge.from,
    }
  })

  folded_faces = List.filled_by(faces.rims.size, face => {
    faces.rims[face].map(vertex => placements[face].move(mesh.points[vertex]))
  })

  thinnest = panels.min_by(panel => thickness(panel.corners)) else panic("a sheet has a panel")
  dented = paneling.panels.max_by(panel => panel.dent) else panic("a sheet has a panel")
  finest = max(tear, dented.dent) * error_margin
  coarsest = thickness(thinnest.corners) / thickness_margin
  if finest > coarsest { fail TooFine { vertex: thinnest.rim[0] } }

  dent = if dented.dent > tear { dented.deepest } else { none }
  Layout { resolution: join.clamp(finest, coarsest), panels, hinges, folded_faces, dent }
}

// The same panels at a coarser resolution. The paper is cut along any crease whose two sides are
// then too narrow to overlap.
pub fn Layout.coarsened(self, resolution: F64) -> Layout {
  shapes = @panels.map(panel => Shape(panel.corners, resolution))
  hinges = @hinges.filter(hinge => {
    hinge.fold is none or shapes[hinge.left].overlaps(shapes[hinge.right])
  })

  Layout { panels: @panels, hinges, folded_faces: @folded_faces, resolution, dent: @dent }
}

pub spec fn Layout.has_in_face(self, panel: Int, face: Int) -> Bool {
  0 <= panel < @panels.size and @panels[panel].face == face
}

// Whether a hinge of `part` is one of this layout's, between the same two panels.
pub spec fn Layout.has_as(self, mine: FoldedHinge, part: Layout, hinge: FoldedHinge) -> Bool {
  identical(FoldedHinge { ..hinge, left: mine.left, right: mine.right }, mine)
    and identical(part.panels.get(hinge.left), @panels.get(mine.left))
    and identical(part.panels.get(hinge.right), @panels.get(mine.right))
}

// The faces that some panels belong to, and the creases between those panels, numbered afresh. The
// faces are kept whole, since a fold that runs along a seam is stopped by the paper on both sides.
// The resolution is as near to `wanted` as the given panels' thickness allows.
pub fn Layout.coarse_part(self, panels: [Int], wanted: F64) -> Layout {
  claim every each in result.panels {
    (any mine in @panels { identical(mine, each) })
      and any panel in panels { @has_in_face(panel, each.face) }
  }

  claim every hinge in result.hinges {
    any mine in @hinges {
      @has_as(mine, result, hinge)
        and (mine.fold is none or (panels.has(mine.left) and panels.has(mine.right)))
    }
  }

  (involved, faces) = (Set.of(panels), Set.of(panels.map(panel => @panels[panel].face)))
  var kept = List<FoldedPanel>(), numbers = Map<Int, Int>()
  for panel, folded in @panels {
    invariant every each in kept {
      faces.has(each.face) and any mine in @panels { identical(mine, each) }
    }

    invariant every old_number, number in numbers {
      0 <= number < kept.size and identical(kept.get(number), @panels.get(old_number))
    }

    if not faces.has(folded.face) { continue }
    numbers[panel] = kept.size
    kept.push(folded)
  }

  hinges = @hinges.filter_map(hinge => {
    if hinge.fold is not none and not hinge.is_between(involved) { return none }
    FoldedHinge { ..hinge, left: try numbers.get(hinge.left), right: try numbers.get(hinge.right) }
  })

  var resolution = wanted
  for panel in panels {
    resolution = min(resolution, thickness(@panels[panel].corners) / thickness_margin)
  }

  Layout {
    panels: kept,
    hinges,
    folded_faces: @folded_faces,
    resolution: max(resolution, @resolution),
    dent: @dent,
  }
}
