// The unfolded pattern, with what's needed to point at its parts in the designer's terms.

import ./layers/layout { FoldedHinge, Layout }
import ./marks { MarkedFace }
import ./paper/drawing { Fold, Frame }
import ./paper/excuses { Excuse, Fault, unexcused_flaw }
import ./paper/faces { Faces }
import ./paper/mesh { Mesh }
import ./paper/plane { Point, area }
import ./report { Conflict, Panel, Spot, Stretch, Verdict }
import ./paper/stretches { OpenStretch }
import ./paper/vertices { Flaw }

pub data Sheet {
  frame: Frame,
  mesh: Mesh,
  faces: Faces,
  faults: List<Fault?>,
  excuses: List<Excuse>,
  mark: MarkedFace?,
}

pub fn Sheet.places(self, vertices: [Int]) -> List<Point> {
  vertices.map(vertex => @frame.outward(@mesh.points[vertex]))
}

pub fn Sheet.panels_of(self, layout: Layout) -> List<Panel> {
  claim @shows(result, layout)

  layout.panels.map(panel => Panel {
    face: panel.face,
    corners: @places(panel.rim),
    folded: panel.corners.map(corner => @frame.outward(corner)),
    is_face_up: panel.is_face_up,
  })
}

// Whether these are the layout's panels, in the same order, and in the designer's coordinates.
pub spec fn Sheet.shows(self, panels: [Panel], layout: Layout) -> Bool {
  panels.size == layout.panels.size and every index, laid in layout.panels {
    panel = panels[index]
    panel.face == laid.face
      and panel.is_face_up == laid.is_face_up
      and identical(panel.folded, laid.corners.map(corner => @frame.outward(corner)))
      and panel.corners.size == laid.rim.size
      and every at, vertex in laid.rim { @is_vertex(panel.corners[at], vertex) }
  }
}

pub spec fn Sheet.is_vertex(self, place: Point, vertex: Int) -> Bool {
  0 <= vertex < @mesh.points.size and identical(place, @frame.outward(@mesh.points[vertex]))
}

// Whether a stretch is listed as it was found.
pub spec fn Sheet.is_listed(self, listed: Stretch, stretch: OpenStretch) -> Bool {
  @is_vertex(listed.from, stretch.from)
    and @is_vertex(listed.to, stretch.to)
    and listed.creases == stretch.creases
    and listed.is_reversed == (stretch.leaning is not none and stretch.leaning != listed.fold)
}

// `folds` has the way that each edge is folded.
pub fn Sheet.stretches_with(self, folds: [Fold?]) -> List<Stretch> {
  claim result.size == @mesh.stretches.size and every at, stretch in @mesh.stretches {
    @is_listed(result[at], stretch)
      and stretch.edges.size > 0
      and every edge in stretch.edges { folds.get(edge) == some(some(result[at].fold)) }
  }

  @mesh.stretches.map(stretch => {
    fold = folds[stretch.edges[0]] else panic("a crease is folded")
    if stretch.edges.any(edge => folds[edge] != fold) { panic("a stretch has one fold") }

    Stretch {
      from: @frame.outward(@mesh.points[stretch.from]),
      to: @frame.outward(@mesh.points[stretch.to]),
      creases: stretch.creases,
      fold,
      is_reversed: stretch.leaning is some(leaning) and leaning != fold,
    }
  })
}

pub spec fn Sheet.fails_at(self, vertex: Int) -> Bool { @faults.get(vertex) is some(some(_)) }

pub spec fn Sheet.rough_flaw(self, vertex: Int) -> Flaw? {
  if @faults.get(vertex) is some(some(fault)) { fault.rough_flaw } else { none }
}

pub spec fn Sheet.passes(self) -> Bool {
  every vertex in 0..@mesh.points.size { not @fails_at(vertex) }
}

pub spec fn Sheet.is_doubtful(self, vertex: Int) -> Bool {
  excuse = @excuses.get(vertex)
  passes_roughly = @rough_flaw(vertex) is none
  @fails_at(vertex) and (excuse == :any_flaw or (excuse == :rough_angles and passes_roughly))
}

pub spec fn Sheet.is_certain(self, vertex: Int) -> Bool {
  @fails_at(vertex) and not @is_doubtful(vertex)
}

// Whether a conflict is at a certain vertex, and has any flaw that's left there with `flag`
// allowed.
pub spec fn Sheet.is_conflict_at(self, conflict: Conflict, vertex: Int) -> Bool {
  @is_certain(vertex)
    and @is_vertex(conflict.spot.at, vertex)
    and conflict.flaw != :layers_collide
    and conflict.flaw == (@rough_flaw(vertex) else :unbalanced_angles)
}

// Whether the conflicts are at just the certain vertices, of those before `end`.
pub spec fn Sheet.lists_certain(self, conflicts: [Conflict], end: Int) -> Bool {
  are_certain = every conflict in conflicts {
    any vertex in 0..end { @is_conflict_at(conflict, vertex) }
  }

  are_certain and every vertex in 0..end {
    not @is_certain(vertex) or any conflict in conflicts { @is_conflict_at(conflict, vertex) }
  }
}

// Whether the spots are at just the doubtful vertices, of those before `end`.
pub spec fn Sheet.lists_doubtful(self, spots: [Spot], end: Int) -> Bool {
  are_doubtful = every spot in spots {
    any vertex in 0..end { @is_doubtful(vertex) and @is_vertex(spot.at, vertex) }
  }

  are_doubtful and every vertex in 0..end {
    not @is_doubtful(vertex) or any spot in spots { @is_vertex(spot.at, vertex) }
  }
}

// The verdict on a sheet that has a failing vertex.
pub spec fn Sheet.is_vertex_verdict(self, verdict: Verdict) -> Bool {
  opaque
  count = @mesh.points.size
  match verdict {
    :impossible(conflicts) => conflicts.size > 0 and @lists_certain(conflicts, count)
    :undecided(:doubtful_vertices(spots)) =>
      @lists_certain([], count) and @lists_doubtful(spots, count)
    else => false
  }
}

// Returns none if every vertex passes. Doubtful vertices are left out if any is certain, so that
// they don't bury her real mistake.
pub fn Sheet.vertex_verdict(self) -> Verdict? {
  claim (result is none) == @passes()
  claim if result is some(verdict) { @is_vertex_verdict(verdict) }

  var certain = List<Conflict>(), doubtful = List<Spot>()
  for vertex in 0..@mesh.points.size {
    // The conflicts are at just the certain vertices so far.
    invariant @lists_certain(certain, vertex)

    // With the line above, this puts each failing vertex so far in just one of the two lists.
    invariant @lists_doubtful(doubtful, vertex)

    fault = @faults[vertex] else continue
    spot = @spot_at(vertex)
    if unexcused_flaw(fault, @excuses[vertex]) is some(flaw) {
      certain.push(Conflict { flaw, spot })
    } else {
      doubtful.push(spot)
    }
  }

  if not certain.is_empty() { return :impossible(certain) }
  if doubtful.is_empty() { none } else { :undecided(:doubtful_vertices(doubtful)) }
}

pub fn Sheet.spot_at(self, vertex: Int) -> Spot {
  fan = @mesh.fans[vertex]
  at = @frame.outward(@mesh.points[vertex])
  Spot { at, creases: @mesh.creases_of(fan), faces: @faces.beside(fan) }
}

// Whether a spot names all the creases that a hinge is made of.
pub spec fn Sheet.names(self, spot: Spot, hinge: FoldedHinge) -> Bool {
  every index in hinge.edges {
    @mesh.edges.get(index) is some(edge)
      and every crease in edge.creases { spot.creases.has(crease) }
  }
}

// The spot is in the smallest of the panels, and has the creases that join them to each other.
pub fn Sheet.spot_of_panels(self, layout: Layout, panels: [Int]) -> Spot {
  claim every panel in panels { result.faces.has(layout.panels[panel].face) }
  claim every hinge in layout.hinges {
    if panels.has(hinge.left) and panels.has(hinge.right) { @names(result, hinge) }
  }

  involved = Set.of(panels)
  edges = layout.hinges.filter(hinge => hinge.is_between(involved)).flat_map(hinge => hinge.edges)

  prove every hinge in layout.hinges, edge in hinge.edges {
    if hinge.is_between(involved) { edges.has(edge) }
  }

  named = panels.map(panel => layout.panels[panel])
  smallest = named.min_by(panel => area(panel.corners).abs()) else panic("a conflict has panels")
  faces = Set.of(named.map(panel => panel.face)).keys()
  Spot { at: @frame.outward(smallest.middle), creases: @mesh.creases_of(edges), faces }
}
