// The terms that `check` states its claims in. None of this is built into the library.

import ./layers/contacts { puzzle_of }
import ./layers/puzzle { Above, is_valid }
import ./report { Panel, Verdict }
import ./sheet { Sheet }

pub spec fn is_earned(verdict: Verdict, panels: [Panel], sheet: Sheet) -> Bool {
  match verdict {
    :folds(stacking) => is_stacking_of(panels, stacking.order, sheet)
    :impossible(conflicts) => conflicts.size > 0 and every conflict in conflicts {
      conflict.flaw != :layers_collide or has_no_stacking(panels, sheet)
    }
    :undecided(_) => true
  }
}

// The order is valid for a puzzle that was made from just these panels.
pub spec fn is_stacking_of(panels: [Panel], order: [Above], sheet: Sheet) -> Bool {
  any puzzle_of(layout, _) returned puzzle {
    sheet.shows(panels, layout) and is_valid(puzzle, order)
  }
}

// No order is valid for a puzzle that was made from just these panels.
pub spec fn has_no_stacking(panels: [Panel], sheet: Sheet) -> Bool {
  any puzzle_of(layout, _) returned puzzle {
    sheet.shows(panels, layout) and every order: List<Above> { not is_valid(puzzle, order) }
  }
}
