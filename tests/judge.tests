// Judges a whole report by the model of real paper. The tests at the end spoil a good report, to
// show that the judge would notice.

import /foldflat { check, check_marked, default_tolerances }
import /paper/drawing { Crease, Fold, Mark, Tolerances }
import /paper/plane { Point, area, encloses, point }
import /report { Conflict, Panel, Report, Spot, Stacking }
import ./paper_model { Model, Untrue, require_that }
import ./patterns { Pattern, mountain, opposite, polygon, strip }

pub fn report_on(pattern: Pattern, tolerances: Tolerances = default_tolerances()) -> Report {
  check(pattern.outline, pattern.creases, tolerances, _ => true)
}

pub fn marked_report_on(
  pattern: Pattern,
  mark: Mark,
  tolerances: Tolerances = default_tolerances(),
) -> Report {
  check_marked(pattern.outline, pattern.creases, tolerances, mark, _ => true)
}

// Returns none if the pattern isn't said to fold.
pub fn stacking_in(report: Report) -> Stacking? {
  if report.verdict is :folds(stacking) { stacking } else { none }
}

// Returns whether the library says that a pattern folds, and fails if real paper disagrees with its
// report.
pub fn folds(pattern: Pattern) -> Bool {
  report = report_on(pattern)
  judge(pattern, report)
  report.verdict is :folds(_)
}

// Returns whether the library says that a mark shows. It fails unless the pattern folds, and real
// paper agrees with all of the report.
pub fn shows(pattern: Pattern, mark: Mark) -> Bool {
  report = marked_report_on(pattern, mark)
  judge(pattern, report)
  :folds(stacking) = report.verdict else fail Untrue { what: "the pattern folds" }
  order = Set.of(stacking.order.map(pair => (pair.upper, pair.lower)))
  is_seen = Model(pattern, report.panels).shows(mark, (a, b) => order.has((a, b)))
  require_that(stacking.shows_mark == is_seen, "a mark is said to show just if it does")
  is_seen
}

fn judge(pattern: Pattern, report: Report) {
  match report.verdict {
    :folds(stacking) => {
      judge_faces(report)
      judge_order(Model(pattern, report.panels), stacking, report.panels.size)
      if pattern.creases.any(crease => not crease.fold.is_fixed()) {
        judge_order(Model(redrawn(pattern, stacking), report.panels), stacking, report.panels.size)
      }

      judge_bottom_up(stacking, report.panels.size)
    }
    :impossible(conflicts) => {
      require_that(not conflicts.is_empty(), "an impossible pattern has a conflict")
      for conflict in conflicts {
        if conflict.flaw == :layers_collide { judge_collision(pattern, report, conflict.spot) }
      }
    }
    :undecided(_) => fail Untrue { what: "an exact pattern is decided" }
  }
}

// The listed folds as M and V, with a ! after each that's reversed.
pub fn spelling(stacking: Stacking) -> Text {
  var letters = ""
  for stretch in stacking.stretches {
    letters.add(if stretch.fold == :mountain { "M" } else { "V" })
    if stretch.is_reversed { letters.add("!") }
  }

  letters
}

pub fn reversals(stacking: Stacking) -> Int { stacking.stretches.count(it => it.is_reversed) }

pub fn stretches_and_reversals(report: Report) -> (Int, Int)? {
  stacking = try stacking_in(report)
  (stacking.stretches.size, reversals(stacking))
}

// The pattern that the application draws, with the listed stretches in place of the open creases.
pub fn redrawn(pattern: Pattern, stacking: Stacking) -> Pattern {
  listed = stacking.stretches.map(it => Crease { from: it.from, to: it.to, fold: it.fold })
  Pattern { ..pattern, creases: (listed + pattern.creases).filter(it => it.fold.is_fixed()) }
}

fn judge_collision(pattern: Pattern, report: Report, spot: Spot) {
  judge_faces(report)
  require_that(not Model(pattern, report.panels).can_stack(spot), "the faces are in conflict")

  rims = spot.faces.map(face => report.faces[face].corners)
  require_that(rims.any(rim => encloses(rim, spot.at)), "the spot is in one of its faces")
  require_that(
    spot.creases.all(crease => rims.count(rim => borders(rim, pattern.creases[crease])) >= 2),
    "each crease joins two of the faces",
  )
}

fn borders(rim: [Point], crease: Crease) -> Bool {
  rim.count(corner => crease.segment().distance(corner) < 1e-9) >= 2
}

fn judge_faces(report: Report) {
  (faces, panels) = (report.faces.map(face => face.corners), report.panels)
  require_that(
    panels.all(panel => encloses(faces[panel.face], middle_of(panel.corners))),
    "a panel is part of its face",
  )

  largest = faces.map(face => area(face)).max() else panic("a sheet has a face")
  require_that(
    panels.any(panel => is_unmoved(panel) and area(faces[panel.face]) > largest - 1e-9),
    "the largest face stays where it is",
  )
}

pub fn middle_of(corners: [Point]) -> Point {
  var middle = point(0, 0)
  for corner in corners { middle += corner / F64(corners.size) }
  middle
}

fn is_unmoved(panel: Panel) -> Bool {
  every at in 0..panel.corners.size { panel.corners[at].distance(panel.folded[at]) < 1e-9 }
}

fn judge_order(model: Model, stacking: Stacking, size: Int) {
  order = Set.of(stacking.order.map(pair => (pair.upper, pair.lower)))
  require_that(model.allows((a, b) => order.has((a, b))), "paper can lie that way")
  require_that(
    order.size == stacking.order.size and order.all(((a, b)) => {
      max(a, b) < size and model.overlap(a, b) and not order.has((b, a))
    }),
    "the order only has pairs that overlap, once each",
  )
}

fn judge_bottom_up(stacking: Stacking, size: Int) {
  (pile, all) = (stacking.bottom_up, List.filled_by(size, panel => panel))
  if has_ring(stacking, all) {
    require_that(pile.is_empty(), "a ring can't be painted")
    return
  }

  require_that(pile.sorted() == all, "each panel is painted once")
  require_that(
    stacking.order.all(pair => pile.find(pair.upper) is some(at) and pile[..at].has(pair.lower)),
    "a panel is painted after those below it",
  )
}

// Lifts off the panels that have nothing on them, until all are gone or none can be lifted.
fn has_ring(stacking: Stacking, panels: [Int]) -> Bool {
  covered = Set.of(stacking.order.filter(pair => panels.has(pair.upper)).map(pair => pair.lower))
  left = panels.filter(panel => covered.has(panel))
  not left.is_empty() and (left.size == panels.size or has_ring(stacking, left))
}

fn objection(pattern: Pattern, report: Report) -> Text? {
  judge(pattern, report) catch Untrue { what } { return what }
  none
}

// An L with the tip of one arm folded over, so that the other arm overlaps nothing.
fn ell() -> Pattern {
  outline = polygon([(0, 0), (6, 0), (6, 2), (2, 2), (2, 6), (0, 6)])
  Pattern { outline, creases: [mountain(5, 0, 5, 2)] }
}

fn objection_after(pattern: Pattern, spoil: fn(edit Stacking)) -> Text? {
  var report = report_on(pattern)
  if edit report.verdict is :folds(stacking) { spoil(edit stacking) }
  objection(pattern, report)
}

test "the judge wants every panel painted, from the bottom up" {
  expect objection_after(ell(), _ => {}) is none
  expect objection_after(ell(), (edit it) => it.bottom_up.clear()) == "each panel is painted once"
  expect objection_after(ell(), (edit it) => _ = it.bottom_up.remove(each(0..3)))
    == "each panel is painted once"
  expect objection_after(ell(), (edit it) => it.bottom_up.reverse())
    == "a panel is painted after those below it"
}

test "the judge wants just the overlaps ordered, as paper can lie" {
  expect objection_after(ell(), (edit it) => it.order.clear()) == "paper can lie that way"
  expect objection_after(ell(), (edit it) => it.order[0] = it.order[0].flipped())
    == "paper can lie that way"

  surplus = "the order only has pairs that overlap, once each"
  expect objection_after(ell(), (edit it) => it.order.push(it.order[0])) == surplus
  expect objection_after(ell(), (edit it) => {
    var pair = it.order[0]
    pair.upper = 3 - pair.upper - pair.lower
    it.order.push(pair)
  }) == surplus
}

test "the judge wants every crease folded, and the way it was drawn" {
  report = report_on(strip([2, 1]))
  expect objection(strip([1, 1, 1]), report) == "no crease is lost"
  expect objection(strip([3]), report) == "the paper folds at just the creases"
  expect objection(strip([2, 1]).spelled("V"), report) == "paper can lie that way"
}

test "the judge wants all the faces and creases that a collision needs, and no stray crease" {
  pattern = strip([1, 5, 3, 2, 3, 7]).spelled("MMVVM")
  var report = report_on(pattern)
  expect objection(pattern, report) is none

  :impossible([found]) = copy report.verdict else panic("there should be one conflict")
  spot = found.spot
  (spoiled, what) = each(
    (Spot { ..spot, faces: spot.faces[1..] }, "the faces are in conflict"),
    (Spot { ..spot, creases: spot.creases[1..] }, "the faces are in conflict"),
    (Spot { ..spot, creases: spot.creases + [0] }, "each crease joins two of the faces"),
    (Spot { ..spot, at: point(0.5, 0.5) }, "the spot is in one of its faces"),
  )

  report.verdict = :impossible([Conflict { flaw: :layers_collide, spot: spoiled }])
  expect objection(pattern, report) == what
}

test "the judge wants each open crease listed, with the fold that the stacking gives it" {
  pattern = strip([2, 1]).spelled("?")
  expect objection_after(pattern, _ => {}) is none
  expect objection_after(pattern, (edit it) => it.stretches.clear())
    == "the paper folds at just the creases"
  expect objection_after(pattern, (edit it) => {
    it.stretches[0].fold = opposite(it.stretches[0].fold)
  }) == "paper can lie that way"
}
