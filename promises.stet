// The terms that `check` states its claims in. None of this is built into the library.

import ./choices { Choices, are_mountains }
import ./layers/contacts { makes_fold, puzzle_of, rules_each_fold }
import ./layers/layout { Layout }
import ./layers/puzzle { Above, Puzzle, above, is_valid, obeys_each_rule }
import ./marks { MarkedFace }
import ./paper/drawing { Crease, Drawing, Fold, Mark, Side, Tolerances }
import ./paper/excuses { checks_each_vertex }
import ./paper/mesh { Edge, Mesh, fold_as_drawn, has_piece, has_pieces }
import ./paper/network { Network, lists_each_crease }
import ./paper/notices { Notice, says_left_out, tells_each_loss }
import ./report { Panel, Spot, Stacking, Verdict }
import ./sheet { Sheet }

// What each verdict has to rest on. If any vertex fails, the layers have no say.
pub spec fn is_earned(
  verdict: Verdict,
  panels: [Panel],
  resolution: F64,
  sheet: Sheet,
  tolerances: Tolerances,
) -> Bool {
  checks_each_vertex(sheet.faults, sheet.mesh, tolerances)
    and if sheet.passes() {
      is_layer_verdict(verdict, panels, resolution, sheet, tolerances)
    } else {
      sheet.is_vertex_verdict(verdict)
    }
}

pub spec fn is_layer_verdict(
  verdict: Verdict,
  panels: [Panel],
  resolution: F64,
  sheet: Sheet,
  tolerances: Tolerances,
) -> Bool {
  match verdict {
    :folds(stacking) => is_stacking_of(panels, resolution, stacking.order, sheet, tolerances.flag)
      and folds_each_edge(panels, stacking.order, sheet)
      and folds_each_stretch(panels, stacking, sheet)
      and is_well_chosen(panels, resolution, stacking.order, sheet, tolerances.join)
      and tells_of_mark(panels, stacking, sheet.mark)
      and is_fairly_hidden(panels, resolution, stacking, sheet, tolerances.join)
    :impossible(conflicts) => conflicts.size > 0 and every conflict in conflicts {
      conflict.flaw == :layers_collide and collides_at(conflict.spot, panels, resolution, sheet)
    }
    :undecided(doubt) => doubt is not :doubtful_vertices(_)
  }
}

// Whether a layout has just these panels, and compares them at this resolution.
pub spec fn is_reported(layout: Layout, panels: [Panel], resolution: F64, sheet: Sheet) -> Bool {
  sheet.shows(panels, layout) and identical(resolution, layout.resolution * sheet.frame.size)
}

// The order is valid for a puzzle that was made from the reported layout, whose resolution is no
// coarser than `flag`.
pub spec fn is_stacking_of(
  panels: [Panel],
  resolution: F64,
  order: [Above],
  sheet: Sheet,
  flag: F64,
) -> Bool {
  any puzzle_of(layout, _) returned puzzle {
    is_reported(layout, panels, resolution, sheet)
      and layout.resolution <= flag
      and is_valid(puzzle, order)
  }
}

// If anything was open, the order is the best choice for a puzzle that was made from the reported
// layout.
pub spec fn is_well_chosen(
  panels: [Panel],
  resolution: F64,
  order: [Above],
  sheet: Sheet,
  join: F64,
) -> Bool {
  sheet.mesh.stretches.is_empty() or any puzzle_of(layout, _) returned puzzle {
    is_reported(layout, panels, resolution, sheet)
      and is_best_of(layout, puzzle, order, sheet, join)
  }
}

pub spec fn is_best_of(
  layout: Layout,
  puzzle: Puzzle,
  order: [Above],
  sheet: Sheet,
  join: F64,
) -> Bool {
  opaque
  any mountains: List<Above?> {
    are_mountains(mountains, layout)
      and Choices { mesh: sheet.mesh, mountains }.is_best(order, puzzle, join)
  }
}

// A face is marked just if she gave a mark, and on the side that she gave.
pub spec fn keeps_mark(marked: MarkedFace?, mark: Mark?) -> Bool { marked?.side == mark?.side }

// The mark is said to show just if no panel lies on that side of any panel of its face.
pub spec fn tells_of_mark(panels: [Panel], stacking: Stacking, mark: MarkedFace?) -> Bool {
  opaque
  marked = mark else return not stacking.shows_mark
  stacking.shows_mark == every pair in stacking.order { not hides(pair, marked, panels) }
}

// What's above a panel lies on its front if it's face up, and what's below it does if it isn't.
pub spec fn hides(pair: Above, mark: MarkedFace, panels: [Panel]) -> Bool {
  is_from_above = panels.get(pair.lower) is some(lower)
    and lower.face == mark.face
    and mark.side == if lower.is_face_up { Side.front } else { Side.back }
  is_from_below = panels.get(pair.upper) is some(upper)
    and upper.face == mark.face
    and mark.side == if upper.is_face_up { Side.back } else { Side.front }
  is_from_above or is_from_below
}

// If a mark doesn't show, that's so for a puzzle that was made from the reported layout.
pub spec fn is_fairly_hidden(
  panels: [Panel],
  resolution: F64,
  stacking: Stacking,
  sheet: Sheet,
  join: F64,
) -> Bool {
  stacking.shows_mark or any puzzle_of(layout, _) returned puzzle {
    is_reported(layout, panels, resolution, sheet)
      and stays_hidden(layout, puzzle, stacking.order, sheet, join)
  }
}

pub spec fn stays_hidden(
  layout: Layout,
  puzzle: Puzzle,
  order: [Above],
  sheet: Sheet,
  join: F64,
) -> Bool {
  opaque
  any mountains: List<Above?> {
    are_mountains(mountains, layout)
      and costs_more(
        sheet.mark,
        layout,
        Choices { mesh: sheet.mesh, mountains },
        puzzle,
        order,
        join,
      )
  }
}

// Any valid order that shows the mark, and whose folds pass, reverses more stretches than this one.
pub spec fn costs_more(
  mark: MarkedFace?,
  layout: Layout,
  choices: Choices,
  puzzle: Puzzle,
  order: [Above],
  join: F64,
) -> Bool {
  marked = mark else return true
  every other: List<Above> {
    if is_valid(puzzle, other)
        and choices.passes(other, join)
        and marked.shows_in(other, layout.panels) {
      choices.reversals(other) > choices.reversals(order)
    }
  }
}

// Each stretch is listed, and its edges are folded just as if they'd been fixed that way.
pub spec fn folds_each_stretch(panels: [Panel], stacking: Stacking, sheet: Sheet) -> Bool {
  opaque
  stacking.stretches.size == sheet.mesh.stretches.size
    and every at, stretch in sheet.mesh.stretches {
      listed = stacking.stretches[at]
      sheet.is_listed(listed, stretch) and listed.fold.is_fixed() and every edge in stretch.edges {
        folds_as(listed.fold, edge, panels, stacking.order, sheet)
      }
    }
}

pub spec fn folds_as(
  fold: Fold,
  index: Int,
  panels: [Panel],
  order: [Above],
  sheet: Sheet,
) -> Bool {
  opaque
  edge = sheet.mesh.edges.get(index) else return false
  any pair in order { is_folded_by(Edge { ..edge, fold }, pair, panels, sheet) }
}

// No order is valid for a puzzle that was made from the reported layout. Nor is any for a puzzle
// that was made from only the spot's faces and creases.
pub spec fn collides_at(spot: Spot, panels: [Panel], resolution: F64, sheet: Sheet) -> Bool {
  any puzzle_of(layout, _) returned puzzle {
    is_reported(layout, panels, resolution, sheet)
      and has_no_order(puzzle)
      and any puzzle_of(part, _) returned small {
        is_only_at(spot, part, layout, sheet) and has_no_order(small)
      }
  }
}

pub spec fn has_no_order(puzzle: Puzzle) -> Bool {
  every order: List<Above> { not is_valid(puzzle, order) }
}

pub spec fn is_only_at(spot: Spot, part: Layout, whole: Layout, sheet: Sheet) -> Bool {
  opaque
  has_only_its_faces = every panel in part.panels {
    spot.faces.has(panel.face) and any each in whole.panels { identical(each, panel) }
  }

  has_only_its_faces and every hinge in part.hinges {
    any each in whole.hinges {
      whole.has_as(each, part, hinge) and (each.fold is none or sheet.names(spot, each))
    }
  }
}

// Each fixed edge has two panels along it, which lie on each other with their backs together
// if it's a mountain, and their fronts together if it's a valley.
pub spec fn folds_each_edge(panels: [Panel], order: [Above], sheet: Sheet) -> Bool {
  opaque
  every edge in sheet.mesh.edges {
    if edge.fold is some(fold) and fold.is_fixed() {
      any pair in order { is_folded_by(edge, pair, panels, sheet) }
    }
  }
}

pub spec fn is_folded_by(edge: Edge, pair: Above, panels: [Panel], sheet: Sheet) -> Bool {
  upper = panels.get(pair.upper) else return false
  lower = panels.get(pair.lower) else return false
  is_along(upper, edge, sheet)
    and is_along(lower, edge, sheet)
    and upper.is_face_up == (edge.fold == :mountain)
    and lower.is_face_up == (edge.fold == :valley)
}

pub spec fn is_along(panel: Panel, edge: Edge, sheet: Sheet) -> Bool {
  (any corner in panel.corners { sheet.is_vertex(corner, edge.from) })
    and any corner in panel.corners { sheet.is_vertex(corner, edge.to) }
}

// The edges fold as their creases were drawn, and no crease is without an edge unless she's told.
pub spec fn keeps_each_crease(mesh: Mesh, notices: [Notice], creases: [Crease]) -> Bool {
  fold_as_drawn(mesh.edges, creases) and every crease in 0..creases.size {
    says_left_out(notices, crease) or any edge in mesh.edges { edge.creases.has(crease) }
  }
}

// An edge that folds has a hinge, the hinge has a rule, and the order obeys that rule.
pub proof fn valid_order_folds_each_edge(
  panels: [Panel],
  order: [Above],
  sheet: Sheet,
  layout: Layout,
  puzzle: Puzzle,
) {
  require sheet.shows(panels, layout), layout.hinges_each_fold(sheet.mesh)
  require rules_each_fold(puzzle.rules, layout.hinges, layout.panels),
    obeys_each_rule(puzzle, order)
  claim folds_each_edge(panels, order, sheet)
}

// A valid order has either the fact that makes an edge a mountain, or its opposite.
pub proof fn order_folds_as_chosen(
  panels: [Panel],
  order: [Above],
  sheet: Sheet,
  layout: Layout,
  choices: Choices,
  edge: Int,
) {
  require sheet.shows(panels, layout), layout.has_true_edges(sheet.mesh)
  require are_mountains(choices.mountains, layout), choices.are_decided(order)
  claim if choices.fold_in(order, edge) is some(fold) { folds_as(fold, edge, panels, order, sheet) }
}

// A crease has a line, which is either one vertex or has a first piece.
pub proof fn no_crease_is_lost(drawing: Drawing, network: Network, mesh: Mesh, notices: [Notice]) {
  require lists_each_crease(network.lines, drawing.outline.size, drawing.creases.size)
  require every line in network.lines { has_pieces(mesh.edges, mesh.scraps, line, line.path.size) }
  require fold_as_drawn(mesh.edges, drawing.creases), tells_each_loss(notices, network, mesh)
  claim keeps_each_crease(mesh, notices, drawing.creases)

  prove every crease in 0..drawing.creases.size {
    says_left_out(notices, crease) or any edge in mesh.edges { edge.creases.has(crease) }
  } by {
    line = network.lines[drawing.outline.size + crease]
    prove line.crease == crease
  }
}
