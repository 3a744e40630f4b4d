// Checks whether an origami crease pattern folds flat.

import graph { Graph }
import ./choices {
  Choices, adds_bans, are_mountains, fair_bans_keep_the_best, fair_bans_lose_nothing,
}
import ./layers/contacts { puzzle_of, rules_each_fold }
import ./layers/layout { Layout, Torn }
import ./layers/narrow { narrow }
import ./layers/puzzle { Above, Puzzle, count_held, is_valid, missed }
import ./layers/solve { Answer, is_best, is_within, solve }
import ./marks { MarkedFace }
import ./paper/drawing { BadPattern, Crease, Drawing, Mark, Tolerances }
import ./paper/excuses { Fault, checks_each_vertex, excuses_of, faults_of }
import ./paper/faces { Faces }
import ./paper/joining { join_lines }
import ./paper/mesh { Mesh, check_outline }
import ./paper/notices { find_notices }
import ./paper/panels { TooFine }
import ./paper/plane { Point }
import ./paper/vertices { least_balanced }
import ./progress { Canceled, Progress, Stage }
import ./promises {
  folds_as, folds_each_edge, folds_each_stretch, has_no_order, is_best_of, is_earned,
  is_layer_verdict, is_only_at, costs_more, stays_hidden, tells_of_mark, keeps_mark,
  keeps_each_crease, no_crease_is_lost, order_folds_as_chosen, valid_order_folds_each_edge,
}
import ./report { Conflict, Face, Panel, Report, Stacking, Verdict }
import ./sheet { Sheet }

export fn default_tolerances() -> Tolerances { Tolerances {} }

// Says in English why a drawing was refused.
export fn explain(problem: BadPattern) -> Text { "{problem}" }

// Checks a pattern. The outline is a simple polygon, which may run either way. Creases may cross,
// and needn't be split where they do.
//
// `keep_going` is called often, on this thread, so it should be quick. Once it returns false, it
// isn't called again, and the verdict is `undecided`.
export fn check(
  outline: [Point],
  creases: [Crease],
  tolerances: Tolerances,
  keep_going: fn(Progress) -> Bool,
) -> Report fails BadPattern {
  // Once she cancels she gets no other verdict, and she never gets that one otherwise.
  claim (ask failed _) == (succeeds and result.verdict is :undecided(:canceled))

  // promises.stet says what each verdict has to rest on.
  claim if succeeds and result.verdict is not :undecided(:canceled) {
    any unfolded returned sheet {
      keeps_each_crease(sheet.mesh, result.notices, creases)
        and is_earned(result.verdict, result.panels, result.resolution, sheet, tolerances)
    }
  }

  check_marked(outline, creases, tolerances, none, keep_going)
}

// The same, with a mark on a face that should end up on the outside.
export fn check_marked(
  outline: [Point],
  creases: [Crease],
  tolerances: Tolerances,
  mark: Mark?,
  keep_going: fn(Progress) -> Bool,
) -> Report fails BadPattern {
  claim (ask failed _) == (succeeds and result.verdict is :undecided(:canceled))
  claim if succeeds and result.verdict is not :undecided(:canceled) {
    any unfolded returned sheet {
      keeps_each_crease(sheet.mesh, result.notices, creases)
        and is_earned(result.verdict, result.panels, result.resolution, sheet, tolerances)
        and keeps_mark(sheet.mark, mark)
    }
  }

  // By the time that the search turns to the mark, the pattern is sure to fold.
  claim if uncovered called {
    succeeds and result.verdict is :folds(_) | :undecided(:canceled)
  }

  drawing = Drawing(outline, creases, tolerances, mark)
  canceled: Verdict = :undecided(:canceled)
  var report = Report { verdict: canceled, notices: [], faces: [], panels: [], resolution: 0.0 }
  var pace = Pace {}
  verdict = examine(drawing, edit report, progress => {
    not pace.is_due(progress.stage) or keep_going(progress)
  }) catch Canceled { .. } {
    canceled
  }

  report.verdict = verdict
  report
}

// The caller hears of the first step of each stage, and then of one step in this many.
const steps_per_call = 64

type Pace { stage: Stage? = none, steps: Int = 0 }

fn Pace.is_due(edit self, stage: Stage) -> Bool {
  @steps = if @stage == stage { (@steps + 1) % steps_per_call } else { 0 }
  @stage = stage
  @steps == 0
}

// The functions below only call `keep_going` through this, since a claim can't see it otherwise.
fn ask(keep_going: fn(Progress) -> Bool, progress: Progress) fails Canceled {
  if not keep_going(progress) { fail Canceled {} }
}

// Adds each finding to the report as it's made, so that a check that stops early keeps them.
fn examine(drawing: Drawing, edit report: Report, keep_going: fn(Progress) -> Bool) -> Verdict {
  claim (ask failed _) == fails Canceled
  claim if succeeds { result is not :undecided(:canceled) }
  claim if succeeds {
    any unfolded returned sheet {
      keeps_each_crease(sheet.mesh, report.notices, drawing.creases)
        and is_earned(result, report.panels, report.resolution, sheet, drawing.tolerances)
        and keeps_mark(sheet.mark, drawing.mark)
    }
  }

  claim if uncovered called { fails Canceled or (succeeds and result is :folds(_)) }

  sheet = unfolded(drawing, edit report, keep_going)
  if sheet.vertex_verdict() is some(verdict) { return verdict }

  fold(sheet, drawing.tolerances, edit report, keep_going) catch failure {
    match failure {
      Torn(_) => :undecided(:imprecise(sheet.spot_at(least_balanced(sheet.mesh))))
      TooFine(fine) => :undecided(:too_fine(sheet.spot_at(fine.vertex)))
      Canceled(canceled) => fail canceled
    }
  }
}

fn unfolded(drawing: Drawing, edit report: Report, keep_going: fn(Progress) -> Bool) -> Sheet {
  claim (ask failed _) == fails Canceled
  claim if succeeds {
    keeps_each_crease(result.mesh, report.notices, drawing.creases)
      and checks_each_vertex(result.faults, result.mesh, drawing.tolerances)
      and keeps_mark(result.mark, drawing.mark)
  }

  check_outline(drawing, step => ask(keep_going, step))
  network = join_lines(drawing, step => ask(keep_going, step))
  mesh = Mesh(drawing, network)
  report.notices = find_notices(drawing, network, mesh, step => ask(keep_going, step))
  proof no_crease_is_lost(drawing, network, mesh, report.notices)

  faces = Faces(mesh)
  mark = drawing.mark.map(it => MarkedFace(it, mesh, faces, drawing.tolerances.join))
  faults = faults_found(mesh, drawing.tolerances, keep_going)
  excuses = excuses_of(drawing, mesh, report.notices)
  sheet = Sheet { frame: drawing.frame, faces, mesh, faults, excuses, mark }
  report.faces = sheet.faces.rims.map(rim => Face { corners: sheet.places(rim) })
  sheet
}

fn fold(
  sheet: Sheet,
  tolerances: Tolerances,
  edit report: Report,
  keep_going: fn(Progress) -> Bool,
) -> Verdict {
  claim (ask failed _) == fails Canceled
  claim if succeeds { result is not :undecided(:canceled) }
  claim if succeeds {
    is_layer_verdict(result, report.panels, report.resolution, sheet, tolerances)
  }

  claim identical(report.notices, old report.notices)
  claim if uncovered called { fails Canceled or (succeeds and result is :folds(_)) }

  layout = Layout(sheet.mesh, sheet.faces, tolerances, step => ask(keep_going, step))
  report.resolution = layout.resolution * sheet.frame.size
  report.panels = sheet.panels_of(layout)

  // A coarser search can still find a collision, but an order that it finds may hide one.
  is_precise = layout.resolution <= tolerances.flag
  choices = Choices(sheet.mesh, layout)
  wishes: List<Above> = if is_precise { choices.wishes() } else { [] }
  puzzle = puzzle_of(layout, step => ask(keep_going, step))
  match take solved(puzzle, wishes, none, none, keep_going) {
    :order(first) => {
      if not is_precise {
        return :undecided(:imprecise(sheet.spot_at(layout.dent else least_balanced(sheet.mesh))))
      }

      if not sheet.mesh.stretches.is_empty() {
        return chosen(sheet, layout, choices, puzzle, first, wishes, tolerances.join, keep_going)
      }

      spec unmarked = puzzle
      (order, shows_mark) =
        uncovered(sheet, layout, choices, puzzle, first, wishes, tolerances.join, keep_going)
      proof valid_order_folds_each_edge(report.panels, order, sheet, layout, unmarked)
      :folds(Stacking { bottom_up: bottom_up(layout.leaves.size, order), order, shows_mark })
    }
    :conflict(involved) => {
      collision(sheet, layout, narrowed(puzzle, involved, keep_going), tolerances.flag, keep_going)
    }
  }
}

// The verdict on a pattern with open creases, whose layers have an order. If only its vertices rule
// out every choice, then what's wrong is too shallow for the layers to show.
fn chosen(
  sheet: Sheet,
  layout: Layout,
  choices: Choices,
  take puzzle: Puzzle,
  take first: List<Above>,
  wishes: [Above],
  join: F64,
  keep_going: fn(Progress) -> Bool,
) -> Verdict {
  proved require layout.hinges_each_fold(sheet.mesh), layout.has_true_edges(sheet.mesh)
  proved require identical(choices.mesh, sheet.mesh), are_mountains(choices.mountains, layout)
  proved require rules_each_fold(puzzle.rules, layout.hinges, layout.leaves)
  proved require choices.are_wishes(wishes), is_best(puzzle, first, wishes)
  claim (ask failed _) == fails Canceled
  claim if succeeds and result is not :undecided(:grazing(_)) {
    result is :folds(stacking)
      and is_valid(old puzzle, stacking.order)
      and is_best_of(layout, old puzzle, stacking.order, sheet, join)
      and (stacking.shows_mark or stays_hidden(layout, old puzzle, stacking.order, sheet, join))
      and every panels: List<Panel> {
        if sheet.shows(panels, layout) {
          folds_each_edge(panels, stacking.order, sheet)
            and folds_each_stretch(panels, stacking, sheet)
            and tells_of_mark(panels, stacking, sheet.mark)
        }
      }
  }

  claim if uncovered called { fails Canceled or (succeeds and result is :folds(_)) }

  match take mended(choices, first, edit puzzle, wishes, none, join, keep_going) {
    :order(best) => {
      (order, shows_mark) =
        uncovered(sheet, layout, choices, puzzle, best, wishes, join, keep_going)
      prove is_valid(old puzzle, order)
      prove every panels: List<Panel> {
        if sheet.shows(panels, layout) { folds_each_edge(panels, order, sheet) }
      } by {
        valid_order_folds_each_edge(panels, order, sheet, layout, old puzzle)
      }

      prove every panels: List<Panel>, edge: Int {
        if sheet.shows(panels, layout) and choices.fold_in(order, edge) is some(way) {
          folds_as(way, edge, panels, order, sheet)
        }
      } by {
        order_folds_as_chosen(panels, order, sheet, layout, choices, edge)
      }

      stretches = sheet.stretches_with(choices.folds_of(order))
      pile = bottom_up(layout.leaves.size, order)
      :folds(Stacking { bottom_up: pile, order, stretches, shows_mark })
    }
    :conflict(involved) => {
      :undecided(:grazing(sheet.spot_of_panels(layout, narrowed(puzzle, involved, keep_going))))
    }
  }
}

// Swaps the best order for one that shows the mark, if there's one that reverses no more stretches.
// It also returns whether the mark then shows.
fn uncovered(
  sheet: Sheet,
  layout: Layout,
  choices: Choices,
  take puzzle: Puzzle,
  take best: List<Above>,
  wishes: [Above],
  join: F64,
  keep_going: fn(Progress) -> Bool,
) -> (List<Above>, Bool) {
  require choices.are_overlaps(puzzle)
  proved require choices.are_wishes(wishes), is_valid(puzzle, best)
  claim (ask failed _) == fails Canceled
  claim if succeeds {
    (order, shows) = result
    is_valid(old puzzle, order)
      and choices.are_decided(order)
      and (order == old best or choices.passes(order, join))
      and choices.reversals(order) <= choices.reversals(old best)
      and shows == (sheet.mark is some(mark) and mark.shows_in(order, layout.leaves))
      and (shows or costs_more(sheet.mark, layout, choices, old puzzle, order, join))
  }

  mark = sheet.mark else return (best, false)
  covers = mark.covers(layout, puzzle)
  if count_held(covers, best) == 0 { return (best, true) }

  fewest = wishes.size - count_held(wishes, best)
  prove every other: List<Above> {
    if is_valid(puzzle, other) { missed(wishes, other) == choices.reversals(other) }
  }

  mark.keep_bare(edit puzzle, covers, layout)
  cut = mark.cut_to(best, covers, layout)
  if if_as_good(cut, choices, puzzle, wishes, fewest, join, keep_going) is some(order) {
    return (order, true)
  }

  :order(first) = take solved(puzzle, wishes, fewest, none, keep_going) else return (best, false)
  match take mended(choices, first, edit puzzle, wishes, fewest, join, keep_going) {
    :order(order) => (order, true)
    :conflict(_) => (best, false)
  }
}

// Returns an order that was made without a search, if it's all that a search's would be.
fn if_as_good(
  take order: List<Above>,
  choices: Choices,
  puzzle: Puzzle,
  wishes: [Above],
  most_missed: Size,
  join: F64,
  keep_going: fn(Progress) -> Bool,
) -> List<Above>? {
  claim (ask failed _) == fails Canceled
  claim if succeeds and result is some(good) {
    is_valid(puzzle, good) and choices.passes(good, join) and missed(wishes, good) <= most_missed
  }

  is_good = wishes.size - count_held(wishes, order) <= most_missed
    and puzzle.accepts(order, step => ask(keep_going, step))
    and choices.bans_on(order, join).is_empty()
  if is_good { order } else { none }
}

// A vertex's angles can be checked more finely than the layers are compared, so the folds that an
// order chose may fail there. This bans those, and searches again until every vertex passes.
fn mended(
  choices: Choices,
  take order: List<Above>,
  edit puzzle: Puzzle,
  wishes: [Above],
  most_missed: Size?,
  join: F64,
  keep_going: fn(Progress) -> Bool,
) -> Answer {
  require choices.are_overlaps(puzzle)
  proved require choices.are_wishes(wishes), is_best(puzzle, order, wishes)
  proved require is_within(most_missed, missed(wishes, order))
  claim (ask failed _) == fails Canceled
  claim if succeeds and result is :order(best) {
    choices.is_best(best, old puzzle, join)
      and choices.are_decided(best)
      and is_within(most_missed, missed(wishes, best))
      and choices.is_as_good(puzzle, old puzzle, join)
  }

  claim if succeeds and result is :conflict(_) {
    every other: List<Above> {
      if is_valid(old puzzle, other) and choices.passes(other, join) {
        not is_within(most_missed, missed(wishes, other))
      }
    }
  }

  spec var added = List<List<Above>>()
  loop {
    invariant adds_bans(puzzle, old puzzle, added)
    invariant choices.are_fair(added, join) and is_best(puzzle, order, wishes)

    bans = choices.bans_on(order, join)
    if bans.is_empty() {
      proof fair_bans_keep_the_best(choices, order, old puzzle, puzzle, added, wishes, join)
      proof fair_bans_lose_nothing(choices, old puzzle, puzzle, added, join)
      return :order(order)
    }

    spec added += bans
    puzzle.bans.append(bans)
    match take solved(puzzle, wishes, most_missed, none, keep_going) {
      :order(next) => order = next
      :conflict(involved) => return :conflict(involved)
    }
  }
}

// The verdict on a layout in which some panels were found to collide. A graze mustn't hide a deep
// collision, so after each one the whole sheet is searched again, too coarsely to see it.
fn collision(
  sheet: Sheet,
  layout: Layout,
  found: [Int],
  flag: F64,
  keep_going: fn(Progress) -> Bool,
) -> Verdict {
  claim (ask failed _) == fails Canceled
  claim if succeeds and result is not :undecided(:grazing(_)) {
    result is :impossible([conflict])
      and conflict.flaw == :layers_collide
      and any puzzle_of(part, _) returned small {
        is_only_at(conflict.spot, part, layout, sheet) and has_no_order(small)
      }
  }

  var panels = copy found, searched = layout.resolution
  loop {
    spot = sheet.spot_of_panels(layout, panels)
    part = layout.coarse_part(panels, flag)
    if is_deep(part, keep_going) {
      return :impossible([Conflict { flaw: :layers_collide, spot }])
    }

    if part.resolution <= searched { return :undecided(:grazing(spot)) }

    searched = part.resolution
    panels = colliding_panels(layout.coarsened(searched), keep_going)
      else return :undecided(:grazing(spot))
  }
}

fn colliding_panels(coarse: Layout, keep_going: fn(Progress) -> Bool) -> List<Int>? {
  claim (ask failed _) == fails Canceled

  puzzle = puzzle_of(coarse, step => ask(keep_going, Progress { ..step, stage: :narrowing }))
  :conflict(involved) = solved(puzzle, [], none, :narrowing, keep_going) else return none
  narrowed(puzzle, involved, keep_going)
}

// This, the next two and `unfolded` are functions of their own to keep each proof about canceling
// short. If a stage is given, all the progress is put down to that.
fn solved(
  puzzle: Puzzle,
  wishes: [Above],
  most_missed: Size?,
  stage: Stage?,
  keep_going: fn(Progress) -> Bool,
) -> Answer {
  claim (ask failed _) == fails Canceled
  claim if succeeds and result is :order(order) {
    is_best(puzzle, order, wishes) and is_within(most_missed, missed(wishes, order))
  }

  claim if succeeds and result is :conflict(_) {
    every order: List<Above> {
      not (is_valid(puzzle, order) and is_within(most_missed, missed(wishes, order)))
    }
  }

  solve(
    puzzle,
    step => ask(keep_going, Progress { ..step, stage: stage else step.stage }),
    wishes,
    most_missed,
  )
}

fn faults_found(
  mesh: Mesh,
  tolerances: Tolerances,
  keep_going: fn(Progress) -> Bool,
) -> List<Fault?> {
  claim (ask failed _) == fails Canceled
  claim if succeeds { checks_each_vertex(result, mesh, tolerances) }

  faults_of(mesh, tolerances, step => ask(keep_going, step))
}

fn narrowed(puzzle: Puzzle, involved: [Int], keep_going: fn(Progress) -> Bool) -> List<Int> {
  claim (ask failed _) == fails Canceled

  narrow(puzzle, involved, step => ask(keep_going, step))
}

// Reflections magnify a drawing's errors, and not always where it shows. So a collision only makes
// a pattern impossible if it's still there when its faces are compared coarsely.
fn is_deep(coarse: Layout, keep_going: fn(Progress) -> Bool) -> Bool {
  claim (ask failed _) == fails Canceled
  claim if succeeds {
    any puzzle_of(layout, _) returned puzzle {
      identical(layout, coarse) and result == has_no_order(puzzle)
    }
  }

  puzzle = puzzle_of(coarse, step => ask(keep_going, Progress { ..step, stage: :narrowing }))
  solved(puzzle, [], none, :narrowing, keep_going) is :conflict(_)
}

fn bottom_up(panel_count: Size, order: [Above]) -> List<Int> {
  lies_on = Graph.from_edges(panel_count, order.map(pair => (pair.upper, pair.lower)))
    else panic("an order is of the panels")
  sorted = lies_on.reverse_toposort() catch _ { return [] }
  sorted.map(panel => Int(panel))
}
