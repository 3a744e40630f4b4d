// Checks whether an origami crease pattern folds flat.

import ./check/asking { ask }
import ./check/showing { try_to_show }
import ./check/stacking { layer_verdict }
import ./check/unfolding { unfolded }
import ./layers/layout { Torn }
import ./paper/drawing { BadPattern, Crease, Drawing, Mark, Tolerances }
import ./paper/panels { TooFine }
import ./paper/plane { Point }
import ./paper/vertices { least_balanced }
import ./progress { Canceled, Progress, Stage }
import ./promises { is_earned, keeps_each_crease, keeps_mark }
import ./report { Report, Verdict }

export fn default_tolerances() -> Tolerances { Tolerances {} }

// Says in English why a drawing was refused.
export fn explain(problem: BadPattern) -> Text { "{problem}" }

// Checks a pattern. The outline is a simple polygon, which may run either way. Creases may cross,
// and needn't be split where they do.
//
// `keep_going` is called often, on this thread, so it should be quick. Once it returns false, it
// isn't called again, and the verdict is `undecided`.
export fn check(
  outline: [Point],
  creases: [Crease],
  tolerances: Tolerances,
  keep_going: fn(Progress) -> Bool,
) -> Report fails BadPattern {
  // Once she cancels she gets no other verdict, and she never gets that one otherwise.
  claim (ask failed _) == (succeeds and result.verdict is :undecided(:canceled))

  // promises.stet says what each verdict has to rest on.
  claim if succeeds and result.verdict is not :undecided(:canceled) {
    any unfolded returned sheet {
      keeps_each_crease(sheet.mesh, result.notices, creases)
        and is_earned(result.verdict, result.panels, result.resolution, sheet, tolerances)
    }
  }

  check_marked(outline, creases, tolerances, none, keep_going)
}

// The same, with a mark on a face that should end up on the outside.
export fn check_marked(
  outline: [Point],
  creases: [Crease],
  tolerances: Tolerances,
  mark: Mark?,
  keep_going: fn(Progress) -> Bool,
) -> Report fails BadPattern {
  claim (ask failed _) == (succeeds and result.verdict is :undecided(:canceled))
  claim if succeeds and result.verdict is not :undecided(:canceled) {
    any unfolded returned sheet {
      keeps_each_crease(sheet.mesh, result.notices, creases)
        and is_earned(result.verdict, result.panels, result.resolution, sheet, tolerances)
        and keeps_mark(sheet.mark, mark)
    }
  }

  // By the time that the search turns to the mark, the pattern is sure to fold.
  claim if try_to_show called {
    succeeds and result.verdict is :folds(_) | :undecided(:canceled)
  }

  drawing = Drawing(outline, creases, tolerances, mark)
  canceled: Verdict = :undecided(:canceled)
  var report = Report { verdict: canceled, notices: [], faces: [], panels: [], resolution: 0.0 }
  var pace = Pace {}
  verdict = examine(drawing, edit report, progress => {
    not pace.is_due(progress.stage) or keep_going(progress)
  }) catch Canceled { .. } {
    canceled
  }

  report.verdict = verdict
  report
}

// The caller hears of the first step of each stage, and then of one step in this many.
const steps_per_call = 64

type Pace { stage: Stage? = none, steps: Int = 0 }

fn Pace.is_due(edit self, stage: Stage) -> Bool {
  @steps = if @stage == stage { (@steps + 1) % steps_per_call } else { 0 }
  @stage = stage
  @steps == 0
}

// Adds each finding to the report as it's made, so that a check that stops early keeps them.
fn examine(drawing: Drawing, edit report: Report, keep_going: fn(Progress) -> Bool) -> Verdict {
  claim (ask failed _) == fails Canceled
  claim if succeeds { result is not :undecided(:canceled) }
  claim if succeeds {
    any unfolded returned sheet {
      keeps_each_crease(sheet.mesh, report.notices, drawing.creases)
        and is_earned(result, report.panels, report.resolution, sheet, drawing.tolerances)
        and keeps_mark(sheet.mark, drawing.mark)
    }
  }

  claim if try_to_show called { fails Canceled or (succeeds and result is :folds(_)) }

  sheet = unfolded(drawing, edit report, keep_going)
  if sheet.vertex_verdict() is some(verdict) { return verdict }

  layer_verdict(sheet, drawing.tolerances, edit report, keep_going) catch failure {
    match failure {
      Torn(_) => :undecided(:imprecise(sheet.spot_at(least_balanced(sheet.mesh))))
      TooFine(fine) => :undecided(:too_fine(sheet.spot_at(fine.vertex)))
      Canceled(canceled) => fail canceled
    }
  }
}
