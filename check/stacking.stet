// Folds a sheet whose vertices all pass, and gives the verdict on its layers.

import graph { Graph }
import ./asking { ask, narrowed, solved }
import ./choosing { Chooser }
import ./collisions { collision_verdict }
import ./showing { try_to_show }
import /layers/contacts { puzzle_of, rules_each_fold }
import /layers/layout { Layout }
import /layers/puzzle { Above, Puzzle, is_valid }
import /layers/solve { is_best }
import /paper/drawing { Tolerances }
import /paper/vertices { least_balanced }
import /progress { Canceled, Progress }
import /promises {
  folds_as, folds_each_edge, folds_each_stretch, is_best_of, is_layer_verdict,
  order_folds_as_chosen, stays_hidden, tells_of_mark, valid_order_folds_each_edge,
}
import /report { Panel, Report, Stacking, Verdict }
import /sheet { Sheet }

pub fn layer_verdict(
  sheet: Sheet,
  tolerances: Tolerances,
  edit report: Report,
  keep_going: fn(Progress) -> Bool,
) -> Verdict {
  claim (ask failed _) == fails Canceled
  claim if succeeds { result is not :undecided(:canceled) }
  claim if succeeds {
    is_layer_verdict(result, report.panels, report.resolution, sheet, tolerances)
  }

  claim identical(report.notices, old report.notices)
  claim if try_to_show called { fails Canceled or (succeeds and result is :folds(_)) }

  layout = Layout(sheet.mesh, sheet.faces, tolerances, step => ask(keep_going, step))
  report.resolution = layout.resolution * sheet.frame.size
  report.panels = sheet.panels_of(layout)

  // A coarser search can still find a collision, but an order that it finds may hide one.
  is_precise = layout.resolution <= tolerances.flag
  chooser = Chooser(sheet.mesh, layout, tolerances.join)
  wishes: [Above] = if is_precise { chooser.wishes } else { [] }
  puzzle = puzzle_of(layout, step => ask(keep_going, step))
  match take solved(puzzle, wishes, none, none, keep_going) {
    :order(order) => {
      if not is_precise {
        return :undecided(:imprecise(sheet.spot_at(layout.dent else least_balanced(sheet.mesh))))
      }

      stacking_verdict(sheet, chooser, puzzle, order, keep_going)
    }
    :conflict(involved) => {
      panels = narrowed(puzzle, involved, keep_going)
      collision_verdict(sheet, layout, panels, tolerances.flag, keep_going)
    }
  }
}

// The verdict on a pattern whose layers have an order. It folds, unless its vertices rule out every
// choice for its open creases. Then what's wrong is too shallow for the layers to show.
fn stacking_verdict(
  sheet: Sheet,
  chooser: Chooser,
  take puzzle: Puzzle,
  take best: List<Above>,
  keep_going: fn(Progress) -> Bool,
) -> Verdict {
  spec layout = chooser.layout
  spec join = chooser.join

  proved require layout.hinges_each_fold(sheet.mesh), layout.has_true_edges(sheet.mesh)
  proved require identical(chooser.choices.mesh, sheet.mesh)
  proved require rules_each_fold(puzzle.rules, layout.hinges, layout.panels)
  proved require is_best(puzzle, best, chooser.wishes)
  claim (ask failed _) == fails Canceled
  claim if succeeds and result is not :undecided(:grazing(_)) {
    result is :folds(stacking)
      and is_valid(old puzzle, stacking.order)
      and (sheet.mesh.stretches.is_empty()
        or is_best_of(layout, old puzzle, stacking.order, sheet, join))
      and (stacking.shows_mark or stays_hidden(layout, old puzzle, stacking.order, sheet, join))
      and every panels: List<Panel> {
        if sheet.shows(panels, layout) {
          folds_each_edge(panels, stacking.order, sheet)
            and folds_each_stretch(panels, stacking, sheet)
            and tells_of_mark(panels, stacking, sheet.mark)
        }
      }
  }

  claim if try_to_show called { fails Canceled or (succeeds and result is :folds(_)) }

  // With only fixed creases, the vertices have passed already, and there are no folds to list.
  has_choices = not sheet.mesh.stretches.is_empty()
  if has_choices {
    match take chooser.search_until_vertices_pass(best, edit puzzle, none, keep_going) {
      :order(passing) => best = passing
      :conflict(involved) => {
        panels = narrowed(puzzle, involved, keep_going)
        return :undecided(:grazing(sheet.spot_of_panels(chooser.layout, panels)))
      }
    }
  }

  (order, shows_mark) = try_to_show(sheet.mark, chooser, puzzle, best, keep_going)
  prove is_valid(old puzzle, order)
  prove every panels: List<Panel> {
    if sheet.shows(panels, layout) { folds_each_edge(panels, order, sheet) }
  } by {
    valid_order_folds_each_edge(panels, order, sheet, layout, old puzzle)
  }

  prove every panels: List<Panel>, edge: Int {
    if sheet.shows(panels, layout) and chooser.choices.fold_in(order, edge) is some(way) {
      folds_as(way, edge, panels, order, sheet)
    }
  } by {
    order_folds_as_chosen(panels, order, sheet, layout, chooser.choices, edge)
  }

  stretches = if has_choices { sheet.stretches_with(chooser.choices.folds_of(order)) } else { [] }
  pile = bottom_up(chooser.layout.panels.size, order)
  :folds(Stacking { bottom_up: pile, order, stretches, shows_mark })
}

fn bottom_up(panel_count: Size, order: [Above]) -> List<Int> {
  lies_on = Graph.from_edges(panel_count, order.map(pair => (pair.upper, pair.lower)))
    else panic("an order is of the panels")
  sorted = lies_on.reverse_toposort() catch _ { return [] }
  sorted.map(panel => Int(panel))
}
