// Divides the faces into convex panels, which are what gets stacked.
//
// Two faces that aren't convex can overlap in several places, and either may be on top in each. Two
// convex panels overlap in one place at most, so one of them is simply above the other. On a convex
// sheet that can fold flat, every face is a single panel.

import ./drawing { Fold }
import ./faces { Faces }
import ./mesh { Edge, Mesh }
import ./network { unordered }
import ./plane { Point, distance_to_rim, hull, rounding, segment, side_of }
import /progress { Canceled, Progress }

// Its vertices run counterclockwise. `dent` is how far they fall short of being convex, and
// `deepest` is the one that falls that far.
pub data UnfoldedPanel { face: Int, rim: List<Int>, dent: F64, deepest: Int }

// The whole side where two panels are attached, between two vertices. If it folds, it's one or more
// edges of the mesh, and otherwise it's a seam inside a face. It has to be whole, since folds that
// only run together for a short way are taken to touch.
pub data UnfoldedHinge { left: Int, right: Int, from: Int, to: Int, edges: List<Int>, fold: Fold? }

// Lengthens a hinge by another edge that's between the same panels, and so is in line with it.
fn UnfoldedHinge.add_edge(edit self, mesh: Mesh, edge: Int) {
  claim @left == old @left and @right == old @right and @fold == old @fold
  claim @edges == old @edges + [edge]

  @edges.push(edge)
  for end in [mesh.edges[edge].from, mesh.edges[edge].to] {
    along = segment(mesh.points[@from], mesh.points[@to]).fraction(mesh.points[end])
    if along < 0.0 { @from = end }
    if along > 1.0 { @to = end }
  }
}

// The panels of a whole sheet, and the hinges between them.
pub data Paneling { panels: List<UnfoldedPanel>, hinges: List<UnfoldedHinge> }

// The paper around this vertex has a shape that only the tolerance let through.
pub data TooFine { vertex: Int }

// Whether a hinge folds as an edge does, and is between two panels that have both the edge's ends.
pub spec fn is_hinge_at(hinge: UnfoldedHinge, edge: Edge, panels: [UnfoldedPanel]) -> Bool {
  hinge.fold == edge.fold
    and 0 <= hinge.left < panels.size
    and 0 <= hinge.right < panels.size
    and has_ends(panels[hinge.left].rim, edge)
    and has_ends(panels[hinge.right].rim, edge)
}

pub spec fn has_ends(rim: [Int], edge: Edge) -> Bool { rim.has(edge.from) and rim.has(edge.to) }

pub spec fn joins_each_fold(
  hinges: [UnfoldedHinge],
  edges: [Edge],
  panels: [UnfoldedPanel],
) -> Bool {
  every edge in edges {
    edge.fold is none or any hinge in hinges { is_hinge_at(hinge, edge, panels) }
  }
}

pub spec fn lie_on_their_edges(
  hinges: [UnfoldedHinge],
  edges: [Edge],
  panels: [UnfoldedPanel],
) -> Bool {
  every hinge in hinges, index in hinge.edges {
    0 <= index < edges.size and is_hinge_at(hinge, edges[index], panels)
  }
}

// A dent that's no deeper than `tolerance` is left in.
pub fn Paneling.new(
  mesh: Mesh,
  faces: Faces,
  tolerance: F64,
  tell: fn(Progress) fails Canceled,
) -> Paneling {
  claim if succeeds { joins_each_fold(result.hinges, mesh.edges, result.panels) }
  claim if succeeds { lie_on_their_edges(result.hinges, mesh.edges, result.panels) }

  var panels = List<UnfoldedPanel>()
  for face, whole in faces.rims {
    var rims: List<List<Int>> = [whole]
    while rims.pop() is some(rim) {
      tell(Progress { stage: :folding, done: face, total: faces.rims.size })

      // A cut to where a crease was split could leave a sliver that the whole crease doesn't.
      kept = List.filled_by(rim.size, at => at).filter(at => not mesh.is_split[rim[at]])
      corners = kept.map(at => mesh.points[rim[at]])
      (corner, dent) = deepest_dent(corners)
      deepest = kept[corner]
      if dent <= tolerance {
        panels.push(UnfoldedPanel { face, rim, dent, deepest: rim[deepest] })
        continue
      }

      other = best_cut(corners, corner) else fail TooFine { vertex: rim[deepest] }
      (first, last) = unordered(deepest, kept[other])
      rims.push(rim[first..last + 1])
      rims.push(rim[last..] + rim[..first + 1])
    }
  }

  Paneling { hinges: hinges_between(mesh, panels), panels }
}

// Returns the right-turning corner that's farthest inside the hull, and how far that is.
fn deepest_dent(corners: [Point]) -> (Int, F64) {
  outer = hull(corners)
  var deepest = 0, depth = 0.0
  for at, corner in corners {
    arriving = side_of(corners, (at + corners.size - 1) % corners.size)
    if arriving.side(side_of(corners, at).to) > 0.0 { continue }

    distance = distance_to_rim(outer, corner)
    if distance > depth { (deepest, depth) = (at, distance) }
  }

  (deepest, depth)
}

// Chooses a corner to cut to from the one at `start`. To avoid slivers, it prefers a cut that
// halves the angle there and stays clear of the other corners.
fn best_cut(corners: [Point], start: Int) -> Int? {
  origin = corners[start]
  ahead = side_of(corners, start).to - origin
  opening = ahead.angle_to(corners[(start + corners.size - 1) % corners.size] - origin)
  var best: Int? = none, best_score = rounding
  for step in 2..corners.size - 1 {
    end = (start + step) % corners.size
    angle = ahead.angle_to(corners[end] - origin)
    if angle >= opening { continue }

    score = min(angle, opening - angle) * clearance(corners, start, end)
    if score > best_score { (best, best_score) = (end, score) }
  }

  best
}

// How near a cut comes to the other corners, or 0 if it crosses a side.
fn clearance(corners: [Point], start: Int, end: Int) -> F64 {
  cut = segment(corners[start], corners[end])
  var least = F64.infinity()
  for at, corner in corners {
    if cut.crossing(side_of(corners, at)) is not none { return 0.0 }
    if at != start and at != end { least = min(least, cut.distance(corner)) }
  }

  least
}

// The hinge that two panels have with a fold, by its index.
type HingeBetween = Map<((Int, Int), Fold?), Int>

fn hinges_between(mesh: Mesh, panels: [UnfoldedPanel]) -> List<UnfoldedHinge> {
  claim if succeeds { joins_each_fold(result, mesh.edges, panels) }
  claim if succeeds { lie_on_their_edges(result, mesh.edges, panels) }

  var panel_left_of = Map<(Int, Int), Int>(), hinges = List<UnfoldedHinge>()
  for index, panel in panels {
    invariant has_true_sides(panel_left_of, panels)

    for at, from in panel.rim {
      panel_left_of[(from, panel.rim[(at + 1) % panel.rim.size])] = index
    }
  }

  var hinge_between = HingeBetween()
  for index, edge in mesh.edges {
    invariant has_true_sides(panel_left_of, panels)
    invariant joins_each_fold(hinges, mesh.edges[..index], panels)
    invariant lie_on_their_edges(hinges, mesh.edges, panels)
    invariant finds_each_hinge(hinge_between, hinges)

    if edge.fold is none { continue }

    // Only an island's shore has no panel. An island can't pass the vertex checks, unless its sides
    // are so short that their angles can't be told.
    (from, to) = (edge.from, edge.to)
    left = panel_left_of.swap_remove((from, to)) else fail TooFine { vertex: from }
    right = panel_left_of.swap_remove((to, from)) else fail TooFine { vertex: from }
    key = (unordered(left, right), edge.fold)
    if hinge_between.get(key) is some(known) {
      hinges[known].add_edge(mesh, index)
    } else {
      hinge_between[key] = hinges.size
      hinges.push(UnfoldedHinge { left, right, from, to, edges: [index], fold: edge.fold })
    }
  }

  for (from, to), left in panel_left_of {
    if from < to and panel_left_of.get((to, from)) is some(right) {
      hinges.push(UnfoldedHinge { left, right, from, to, edges: [], fold: none })
    }
  }

  hinges
}

spec fn finds_each_hinge(hinge_between: HingeBetween, hinges: [UnfoldedHinge]) -> Bool {
  every key, index in hinge_between {
    0 <= index < hinges.size
      and key == (unordered(hinges[index].left, hinges[index].right), hinges[index].fold)
  }
}

spec fn has_true_sides(panel_left_of: Map<(Int, Int), Int>, panels: [UnfoldedPanel]) -> Bool {
  every side, panel in panel_left_of {
    0 <= panel < panels.size and panels[panel].rim.has(side.0) and panels[panel].rim.has(side.1)
  }
}
