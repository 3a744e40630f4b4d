// Drawings on a 150 mm square whose answer turns on a small change, or on a tolerance. README.md
// gives several of them as limits.

import math { pi }
import /foldflat { check }
import /paper/drawing { Crease, Tolerances }
import /paper/plane { point }
import /report { Report }
import ./judge { marked_report_on, report_on, stretches_and_reversals }
import ./patterns { Pattern, front, mountain, on_150_mm, valley }

fn folds_into(report: Report, faces: Int) -> Bool {
  report.verdict is :folds(_) and report.faces.size == faces
}

// A sheet that's folded in quarters, with the tip of one corner turned over. Its first crease ends
// at `y`, which is 75 if it's exact.
fn quarters_with_a_tip(y: F64) -> Pattern {
  mountains = [mountain(75, 75, 150, y), mountain(75, 75, 75, 150), mountain(75, 75, 0, 75)]
  on_150_mm(mountains + [valley(75, 75, 75, 0), valley(149.985, 150, 150, 149.985)])
}

test "a tiny flap is too fine whatever `flag` is, unless the rest is exact" {
  tolerances = each(Tolerances {}, Tolerances { flag: 1e-2 })
  expect report_on(quarters_with_a_tip(75.0015), tolerances).verdict is :undecided(:too_fine(_))
  expect folds_into(report_on(quarters_with_a_tip(75)), 5)
}

test "a split moves with its crease, and has a notice of its own" {
  slanted = mountain(0, 75, 75.001, 150)
  split = report_on(on_150_mm([slanted, valley(75, 0, 75, 75), valley(75, 75, 75, 150)]))
  expect folds_into(split, 3)
  expect split.notices.map(notice => (notice.kind, notice.creases))
    == [(:joined, [0, 2]), (:joined, [1, 2])]

  (end, middle) = (split.notices[0], split.notices[1])
  expect end.at.distance(point(75.001, 150)) < 1e-9 and (end.gap - 0.001).abs() < 1e-9
  expect middle.at.distance(point(75.0005, 75)) < 1e-6 and (middle.gap - 0.0005).abs() < 1e-6

  whole = report_on(on_150_mm([slanted, valley(75, 0, 75, 150)]))
  expect whole.notices.map(notice => (notice.kind, notice.at)) == [(:joined, end.at)]
}

test "a drawing that isn't a pattern is refused for that, and not for its mark" {
  creases = [mountain(0, 75, 150, 75), valley(0, 75, 150, 75)]
  expect marked_report_on(on_150_mm(creases), front(200, 75)) fails :mountain_on_valley(_)
  expect marked_report_on(on_150_mm(creases[..1]), front(200, 75)) fails :bad_mark
}

test "a check that's canceled at its first call has found nothing" {
  pattern = on_150_mm([valley(75, 0, 75, 149.9)])
  expect check(pattern.outline, pattern.creases, Tolerances {}, _ => false)
    == Report { verdict: :undecided(:canceled), notices: [], faces: [], panels: [], resolution: 0 }
}

test "rounding makes a correct leaning graze, and so be reversed" {
  (rounded, exact) = (narrow_wedge(118.93), narrow_wedge(118.93398282))
  expect stretches_and_reversals(report_on(rounded.spelled("mm"))) == (2, 1)
  expect stretches_and_reversals(report_on(exact.spelled("mm"))) == (2, 0)
  expect stretches_and_reversals(report_on(rounded.spelled("mm"), Tolerances { join: 1e-4 }))
    == (2, 0)
  expect report_on(rounded).verdict is :undecided(:grazing(_))
}

fn narrow_wedge(x: F64) -> Pattern {
  on_150_mm([mountain(150, 75, 75, 150), mountain(150, 75, x, 150)])
}

test "creases that just miss a corner fail where they cross, until `join` is raised" {
  pattern = on_150_mm([valley(149.93, 0, 87.87, 150), valley(150, 0.07, 0, 150)])
  report = report_on(pattern)
  expect report.verdict is :impossible([conflict])
    and conflict.flaw == :unbalanced_folds
    and conflict.spot.at.distance(point(149.83, 0.24)) < 0.01
  expect report.notices.map(notice => notice.kind) == [:near_miss, :near_miss, :near_miss]
  expect folds_into(report_on(pattern, Tolerances { join: 1e-3 }), 3)
}

// A sheet that's folded in quarters. Its last crease starts at `x`, which is 75 if it's exact.
fn quarters_from(x: F64) -> Pattern {
  on_150_mm([valley(75, 0, 75, 150), mountain(0, 75, 75, 75), valley(x, 75, 150, 75)])
}

test "a valley that overshoots along a mountain is refused, and one that falls short is doubtful" {
  expect report_on(quarters_from(74.99)) fails :mountain_on_valley(_)
  expect folds_into(report_on(quarters_from(74.99), Tolerances { join: 1e-4 }), 4)
  expect report_on(quarters_from(75.01)).verdict is :undecided(:doubtful_vertices([_, _]))
}

test "a half circle in 300 pieces is imprecise whatever `flag` is, until `join` is lowered" {
  stops = List.filled_by(301, at => {
    angle = pi * F64(at) / 300.0
    point(75.0 + 50.0 * angle.cos(), 50.0 * angle.sin())
  })

  curve = on_150_mm(List.filled_by(300, at => {
    Crease { from: stops[at], to: stops[at + 1], fold: :valley }
  }))

  expect report_on(curve).verdict is :undecided(:imprecise(_))
  expect report_on(curve, Tolerances { flag: 1e-2 }).verdict is :undecided(:imprecise(_))
  expect report_on(curve, Tolerances { join: 1e-6 }).verdict is :impossible(conflicts)
    and conflicts.size == 299
    and conflicts.all(conflict => conflict.flaw == :unbalanced_angles)
    and stops[1..300].all(bend => conflicts.any(conflict => conflict.spot.at.distance(bend) < 1e-9))
}
