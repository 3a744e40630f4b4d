// Folds a sheet whose vertices all pass, and gives the verdict on its layers.

import graph { Graph }
import ./asking { ask, narrowed, solved }
import ./choosing { mended }
import ./collisions { collision }
import ./showing { uncovered }
import /choices { Choices, are_mountains }
import /layers/contacts { puzzle_of, rules_each_fold }
import /layers/layout { Layout }
import /layers/puzzle { Above, Puzzle, is_valid }
import /layers/solve { is_best }
import /paper/drawing { Tolerances }
import /paper/vertices { least_balanced }
import /progress { Canceled, Progress }
import /promises {
  folds_as, folds_each_edge, folds_each_stretch, is_best_of, is_layer_verdict,
  order_folds_as_chosen, stays_hidden, tells_of_mark, valid_order_folds_each_edge,
}
import /report { Panel, Report, Stacking, Verdict }
import /sheet { Sheet }

pub fn fold(
  sheet: Sheet,
  tolerances: Tolerances,
  edit report: Report,
  keep_going: fn(Progress) -> Bool,
) -> Verdict {
  claim (ask failed _) == fails Canceled
  claim if succeeds { result is not :undecided(:canceled) }
  claim if succeeds {
    is_layer_verdict(result, report.panels, report.resolution, sheet, tolerances)
  }

  claim identical(report.notices, old report.notices)
  claim if uncovered called { fails Canceled or (succeeds and result is :folds(_)) }

  layout = Layout(sheet.mesh, sheet.faces, tolerances, step => ask(keep_going, step))
  report.resolution = layout.resolution * sheet.frame.size
  report.panels = sheet.panels_of(layout)

  // A coarser search can still find a collision, but an order that it finds may hide one.
  is_precise = layout.resolution <= tolerances.flag
  choices = Choices(sheet.mesh, layout)
  wishes: List<Above> = if is_precise { choices.wishes() } else { [] }
  puzzle = puzzle_of(layout, step => ask(keep_going, step))
  match take solved(puzzle, wishes, none, none, keep_going) {
    :order(first) => {
      if not is_precise {
        return :undecided(:imprecise(sheet.spot_at(layout.dent else least_balanced(sheet.mesh))))
      }

      if not sheet.mesh.stretches.is_empty() {
        return chosen(sheet, layout, choices, puzzle, first, wishes, tolerances.join, keep_going)
      }

      spec unmarked = puzzle
      (order, shows_mark) =
        uncovered(sheet, layout, choices, puzzle, first, wishes, tolerances.join, keep_going)
      proof valid_order_folds_each_edge(report.panels, order, sheet, layout, unmarked)
      :folds(Stacking { bottom_up: bottom_up(layout.leaves.size, order), order, shows_mark })
    }
    :conflict(involved) => {
      collision(sheet, layout, narrowed(puzzle, involved, keep_going), tolerances.flag, keep_going)
    }
  }
}

// The verdict on a pattern with open creases, whose layers have an order. If only its vertices rule
// out every choice, then what's wrong is too shallow for the layers to show.
fn chosen(
  sheet: Sheet,
  layout: Layout,
  choices: Choices,
  take puzzle: Puzzle,
  take first: List<Above>,
  wishes: [Above],
  join: F64,
  keep_going: fn(Progress) -> Bool,
) -> Verdict {
  proved require layout.hinges_each_fold(sheet.mesh), layout.has_true_edges(sheet.mesh)
  proved require identical(choices.mesh, sheet.mesh), are_mountains(choices.mountains, layout)
  proved require rules_each_fold(puzzle.rules, layout.hinges, layout.leaves)
  proved require choices.are_wishes(wishes), is_best(puzzle, first, wishes)
  claim (ask failed _) == fails Canceled
  claim if succeeds and result is not :undecided(:grazing(_)) {
    result is :folds(stacking)
      and is_valid(old puzzle, stacking.order)
      and is_best_of(layout, old puzzle, stacking.order, sheet, join)
      and (stacking.shows_mark or stays_hidden(layout, old puzzle, stacking.order, sheet, join))
      and every panels: List<Panel> {
        if sheet.shows(panels, layout) {
          folds_each_edge(panels, stacking.order, sheet)
            and folds_each_stretch(panels, stacking, sheet)
            and tells_of_mark(panels, stacking, sheet.mark)
        }
      }
  }

  claim if uncovered called { fails Canceled or (succeeds and result is :folds(_)) }

  match take mended(choices, first, edit puzzle, wishes, none, join, keep_going) {
    :order(best) => {
      (order, shows_mark) =
        uncovered(sheet, layout, choices, puzzle, best, wishes, join, keep_going)
      prove is_valid(old puzzle, order)
      prove every panels: List<Panel> {
        if sheet.shows(panels, layout) { folds_each_edge(panels, order, sheet) }
      } by {
        valid_order_folds_each_edge(panels, order, sheet, layout, old puzzle)
      }

      prove every panels: List<Panel>, edge: Int {
        if sheet.shows(panels, layout) and choices.fold_in(order, edge) is some(way) {
          folds_as(way, edge, panels, order, sheet)
        }
      } by {
        order_folds_as_chosen(panels, order, sheet, layout, choices, edge)
      }

      stretches = sheet.stretches_with(choices.folds_of(order))
      pile = bottom_up(layout.leaves.size, order)
      :folds(Stacking { bottom_up: pile, order, stretches, shows_mark })
    }
    :conflict(involved) => {
      :undecided(:grazing(sheet.spot_of_panels(layout, narrowed(puzzle, involved, keep_going))))
    }
  }
}

fn bottom_up(panel_count: Size, order: [Above]) -> List<Int> {
  lies_on = Graph.from_edges(panel_count, order.map(pair => (pair.upper, pair.lower)))
    else panic("an order is of the panels")
  sorted = lies_on.reverse_toposort() catch _ { return [] }
  sorted.map(panel => Int(panel))
}
