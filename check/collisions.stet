// Tells a collision that's deep enough to make a pattern impossible from one that's only a graze.

import ./asking { ask, narrowed, solved }
import /layers/contacts { puzzle_of }
import /layers/layout { Layout }
import /progress { Canceled, Progress }
import /promises { has_no_order, is_only_at }
import /report { Conflict, Verdict }
import /sheet { Sheet }

// The verdict on a layout in which some panels were found to collide. A graze mustn't hide a deep
// collision, so after each one the whole sheet is searched again, too coarsely to see it.
pub fn collision_verdict(
  sheet: Sheet,
  layout: Layout,
  found: [Int],
  flag: F64,
  keep_going: fn(Progress) -> Bool,
) -> Verdict {
  claim (ask failed _) == fails Canceled
  claim if succeeds and result is not :undecided(:grazing(_)) {
    result is :impossible([conflict])
      and conflict.flaw == :layers_collide
      and any puzzle_of(part, _) returned small {
        is_only_at(conflict.spot, part, layout, sheet) and has_no_order(small)
      }
  }

  var panels = copy found, searched = layout.resolution
  loop {
    spot = sheet.spot_of_panels(layout, panels)
    part = layout.coarse_part(panels, flag)
    if is_deep(part, keep_going) {
      return :impossible([Conflict { flaw: :layers_collide, spot }])
    }

    if part.resolution <= searched { return :undecided(:grazing(spot)) }

    searched = part.resolution
    panels = colliding_panels(layout.coarsened(searched), keep_going)
      else return :undecided(:grazing(spot))
  }
}

fn colliding_panels(coarse: Layout, keep_going: fn(Progress) -> Bool) -> List<Int>? {
  claim (ask failed _) == fails Canceled

  puzzle = puzzle_of(coarse, step => ask(keep_going, Progress { ..step, stage: :narrowing }))
  :conflict(involved) = solved(puzzle, [], none, :narrowing, keep_going) else return none
  narrowed(puzzle, involved, keep_going)
}

// Reflections magnify a drawing's errors, and not always where it shows. So a collision only makes
// a pattern impossible if it's still there when its faces are compared coarsely.
fn is_deep(coarse: Layout, keep_going: fn(Progress) -> Bool) -> Bool {
  claim (ask failed _) == fails Canceled
  claim if succeeds {
    any puzzle_of(layout, _) returned puzzle {
      identical(layout, coarse) and result == has_no_order(puzzle)
    }
  }

  puzzle = puzzle_of(coarse, step => ask(keep_going, Progress { ..step, stage: :narrowing }))
  solved(puzzle, [], none, :narrowing, keep_going) is :conflict(_)
}
