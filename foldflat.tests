import math { tau }
import ./paper/plane { encloses, point }
import ./report { Conflict, Face, Stacking }
import ./tests/judge { report_on }
import ./tests/patterns {
  Pattern, back, front, map, mountain, on_square, polygon, rectangle, star, strip, valley,
}

fn Pattern.conflicts(self) -> List<Conflict> {
  if report_on(self).verdict is :impossible(conflicts) { conflicts } else { [] }
}

test "a bare sheet folds" {
  report = report_on(on_square([]))
  expect report.verdict == :folds(Stacking { order: [], bottom_up: [0] })
  expect report.faces == [Face { corners: on_square([]).outline }]
}

test "a letter folds with its flaps on top, in the designer's units" {
  report = report_on(strip([2, 4, 3]).spelled("VV"))
  :folds(stacking) = report.verdict else panic("it should fold")
  expect report.panels.map(panel => panel.is_face_up) == [false, true, false]
  expect stacking.order.size == 3 and stacking.bottom_up[0] == 1
  expect report.panels[0].corners[0] == point(0, 0)
  expect report.panels[0].folded[0].distance(point(4, 0)) < 1e-12
  expect (report.resolution - 9e-5).abs() < 1e-12
}

test "each vertex that fails is reported with its creases and faces" {
  conflicts = map(3, 2).spelled("MMMMMMM").conflicts()
  expect conflicts.map(conflict => (conflict.flaw, conflict.spot.at, conflict.spot.creases)) == [
    (:unbalanced_folds, point(1, 1), [0, 2, 4, 5]),
    (:unbalanced_folds, point(2, 1), [1, 3, 5, 6]),
  ]

  expect conflicts.all(conflict => conflict.spot.faces.size == 4)
}

test "two flaps that are too long for the panel between them collide" {
  pattern = strip([1, 5, 3, 2, 3, 7]).spelled("MMVVM")
  [conflict] = pattern.conflicts() else panic("there should be one conflict")
  expect conflict.flaw == :layers_collide and conflict.spot.creases == [2, 3]
  expect conflict.spot.at.distance(point(10, 0.5)) < 1e-12

  faces = report_on(pattern).faces
  middles = [point(7.5, 0.5), point(10, 0.5), point(12.5, 0.5)]
  expect conflict.spot.faces.size == 3
  expect middles.all(at => conflict.spot.faces.any(face => encloses(faces[face].corners, at)))
}

test "flaps that barely collide are undecided, unless the tolerances are tight" {
  expect report_on(strip([1.00001, 1, 1.00001])).verdict is :folds(_)
  expect report_on(strip([1.01, 1, 1.01])).verdict is :impossible(_)

  pattern = strip([1.001, 1, 1.001])
  expect report_on(pattern).verdict is :undecided(:grazing(spot)) and spot.creases == [0, 1]
  tight = Tolerances { join: 1e-5, flag: 1e-5 }
  expect report_on(pattern, tight).verdict is :impossible(_)
}

test "flaps that barely collide don't hide others that collide deeply" {
  pattern = strip([1.002, 1, 1.002, 3, 2, 1, 2]).spelled("MMVMVV")
  expect report_on(pattern).verdict is :impossible([conflict]) and conflict.spot.creases == [4, 5]
}

test "a sliver elsewhere doesn't stop the search for a deeper collision" {
  pattern = strip([1.002, 1, 1.002, 3, 0.001, 0.5, 2, 1, 2])
  expect report_on(pattern.spelled("MMVMVMVV")).verdict is :impossible([conflict])
    and conflict.spot.creases == [6, 7]
  expect report_on(pattern.spelled("MMVMVMVM")).verdict is :undecided(:grazing(spot))
    and spot.creases == [0, 1]
}

test "a collision that needs a sliver stays hidden behind a graze" {
  pattern = strip([1.002, 1, 1.002, 3, 2, 0.001, 2]).spelled("MMVMVV")
  expect report_on(pattern).verdict is :undecided(:grazing(_))
}

// The flaps reach a fifth of `flag` past each other's folds.
test "a shallow collision among very thin panels is impossible" {
  expect report_on(strip([0.0012, 0.001, 0.0012])).verdict is :impossible(_)
}

// The arm is folded along the base, and meets the base's other half just where two panels of that
// face are joined. This was once taken for a graze.
test "a collision along a seam is as deep as one beside it" {
  x = each(3.9, 3.9995, 4.0, 4.0005, 4.1)
  outline = polygon([(0, 0), (8, 0), (8, 8), (6, 8), (6, 2), (2, 2), (2, 8), (0, 8)])
  tolerances = each(default_tolerances(), Tolerances { join: 1e-10, flag: 1e-10 })
  pattern = Pattern { outline, creases: [valley(8, 0, 6, 2), valley(x, 0, x, 2)] }
  report = report_on(pattern, tolerances)
  expect report.verdict is :impossible([conflict]) and conflict.spot.creases == [0, 1]
}

test "long flaps collide across even a sliver" {
  expect report_on(strip([1, 0.0002, 1])).verdict is :impossible(_)
}

test "a crease that stops short is joined, or else flagged and doubtful" {
  joined = report_on(on_square([valley(0.5, 0, 0.5, 0.999995)]))
  expect joined.verdict is :folds(_) and joined.notices.map(notice => notice.kind) == [:joined]

  flagged = report_on(on_square([valley(0.5, 0, 0.5, 0.9995)]))
  expect flagged.verdict is :undecided(:doubtful_vertices([spot]))
    and (spot.at, spot.creases, spot.faces) == (point(0.5, 0.9995), [0], [0])
  expect flagged.notices.map(notice => (notice.kind, notice.at))
    == [(:near_miss, point(0.5, 0.9995))]
}

test "a curve of many short creases passes at each vertex, but isn't said to fold" {
  circle = List.filled_by(1001, at => {
    angle = tau * F64(at) / 1000.0
    point(0.5, 0.5) + point(angle.cos(), angle.sin()) * 0.25
  })

  creases =
    List.filled_by(1000, at => Crease { from: circle[at], to: circle[at + 1], fold: :valley })
  expect report_on(on_square(creases)).verdict is :undecided(:imprecise(_))
}

test "a sliver that's lost in the drawing's errors is undecided, and pointed out" {
  var pattern = star([0, 90, 180, 270]).spelled("MMMV")
  pattern.creases[0].to.y += 2e-5
  pattern.creases.push(valley(0.9998, 1, 1, 0.9998))
  expect report_on(pattern).verdict is :undecided(:too_fine(spot))
    and spot.at.distance(point(1, 1)) < 1e-3
}

test "a check that's canceled at any call is undecided" {
  behind_a_graze = strip([1.002, 1, 1.002, 3, 2, 1, 2]).spelled("MMVMVV")
  to_reverse = map(4, 3).with_folds(_ => :leans_valley)
  to_free = star([0, 60, 120, 180, 240, 300]).spelled("M?VVVV")
  pattern = each(strip(List.filled(24, 1.0)), strip([3, 2, 3]), behind_a_graze, to_reverse, to_free)
  var calls = List<Progress>()
  whole = check(pattern.outline, pattern.creases, default_tolerances(), progress => {
    calls.push(progress)
    true
  })

  expect whole.verdict is not :undecided(_)
  expect calls.any(progress => progress.stage == :searching)
  expect calls.all(progress => 0 <= progress.done <= progress.total)
  expect calls.map(progress => Int(progress.stage)).is_sorted()
  for last in 0..calls.size {
    var count = 0
    report = check(pattern.outline, pattern.creases, default_tolerances(), _ => {
      count += 1
      count <= last
    })

    expect count == last + 1
    expect report.verdict == :undecided(:canceled)
  }
}

test "so is one that's canceled while it tries to show a mark" {
  pattern = each(strip([3, 4, 3]).spelled("VV"), map(4, 3).with_folds(_ => :leans_valley))
  mark = each(front(0.5, 0.5), back(0.5, 0.5), back(3.5, 0.5))
  var calls = 0
  whole = check_marked(pattern.outline, pattern.creases, default_tolerances(), mark, _ => {
    calls += 1
    true
  })

  expect whole.verdict is :folds(_)
  for last in 0..calls {
    var count = 0
    report = check_marked(pattern.outline, pattern.creases, default_tolerances(), mark, _ => {
      count += 1
      count <= last
    })

    expect count == last + 1 and report.verdict == :undecided(:canceled)
  }
}

// The last two end just past the first, and are still within `join` of each other where they cross
// it. The mountain was once said to lie on the valley.
test "creases that only share an end don't lie on each other" {
  second = each(mountain(92.42, 10.98, 84.65, 10.98), valley(92.42, 10.98, 84.65, 10.98))
  creases = [valley(87.87, 0, 150, 150), second, valley(92.42, 10.98, 86.93, 16.48)]
  [notice] = report_on(Pattern { outline: rectangle(150, 150), creases }).notices
    else panic("there should be one notice")
  expect notice.kind == :joined and notice.creases == [0, 1, 2]
  expect notice.at.distance(point(92.418, 10.98)) < 1e-4 and (notice.gap - 0.0021).abs() < 1e-4
}

test "they aren't moved farther than `flag` to part them" {
  creases = [valley(0.5, 0, 0.5, 1), mountain(0.50002, 0.5, 0, 0.5), valley(0.50002, 0.5, 0, 0.6)]
  expect report_on(on_square(creases), Tolerances { flag: 3e-5 }) succeeds
  expect report_on(on_square(creases), Tolerances { flag: 1e-5 }) fails :tangled(_)
}

test "a sharp corner doesn't touch itself where a crease cuts off its very tip" {
  outline = polygon([(0, 0), (150, 0), (0, 60)])
  report = report_on(Pattern { outline, creases: [valley(149.997, -1, 149.997, 1)] })
  expect report.notices.any(notice => {
    notice.kind == :joined and notice.at.distance(point(150, 0)) < 0.004
  })
}

test "a drawing that isn't a pattern is refused, with a reason" {
  creases = [mountain(0, 0.5, 1, 0.5), valley(0, 0.5, 1, 0.5)]
  _ = report_on(on_square(creases)) catch problem {
    expect explain(problem) == "mountain 0 lies on valley 1 at (0.5, 0.5)"
    return
  }

  panic("it should be refused")
}
