// Well-known patterns, and every way of assigning their creases, judged by the model of real paper.

import /paper/drawing { Crease }
import /paper/plane { point }
import /report { Spot }
import ./judge { folds, report_on }
import ./paper_model { Model }
import ./patterns { Pattern, half_star, map, mountain, on_square, polygon, rectangle, star, strip }
import ./puzzles { permutations }

fn assignments(pattern: Pattern) -> List<Pattern> {
  List.filled_by(1 << pattern.creases.size, choice => pattern.assigned(choice))
}

fn collides(pattern: Pattern) -> Bool {
  report_on(pattern).verdict is :impossible([conflict]) and conflict.flaw == :layers_collide
}

// Tries every pile of the panels on the model, for every assignment. `shape` has to fold as it is.
fn agrees_with_every_pile(shape: Pattern) -> Bool {
  panels = report_on(shape).panels
  heights = permutations(panels.size)
  assignments(shape).all(pattern => {
    model = Model(pattern, panels)
    folds(pattern) == heights.any(height => model.allows((a, b) => height[a] > height[b]))
  })
}

type Width = Int where 1 <= it <= 4

test "a strip folds just when some pile of its panels is possible" (widths: [Width; 5]) {
  expect agrees_with_every_pile(strip(widths.map(width => F64(width))).spelled("MVMV"))
}

test "a vertex passes just when some pile of its panels is possible" {
  expect agrees_with_every_pile(
    each(
      star([0, 45, 135, 270]).spelled("VMMM"),
      star([0, 45, 180, 315]).spelled("VMMM"),
      half_star([50, 70, 90, 140]).spelled("MVMV"),
      half_star([20, 80, 110, 150]).spelled("MVMV"),
    )
  )
}

type Notch = Int where 1 <= it <= 17

// The vertex is the inner corner of an L, so it has three quarters of a turn of paper around it.
test "so does a vertex on the outline, with creases in any directions" (notches: [Notch; 4]) {
  directions = Set.of(notches).keys().sorted().map(notch => 15 * notch)
  outline = polygon([(0, 0), (1, 0), (1, 1), (-1, 1), (-1, -1), (0, -1)])
  pleat = Pattern { ..star(directions).spelled("MVMV"), outline }
  expect agrees_with_every_pile(pleat)
}

// Three wedges that make half a turn, in twelfths of it, and then three more to go between them.
type Half = (Int, Int) where 0 < it.0 < it.1 < 12

test "so does a vertex of six creases" (odd: Half, even: Half) {
  steps = [0, odd.0, odd.0 + even.0, odd.1 + even.0, odd.1 + even.1, 12 + even.1]
  patterns = assignments(star(steps.map(step => 15 * step)))
  shape = patterns.first_where(pattern => folds(pattern)) else panic("balanced angles can fold")
  model = Model(shape, report_on(shape).panels)
  for pattern in patterns {
    if report_on(pattern).verdict is :impossible(conflicts) {
      expect conflicts.all(conflict => not model.redrawn(pattern).can_stack(conflict.spot))
    } else {
      expect folds(pattern)
    }
  }
}

test "a vertex is faulted for its count or its angles just when they're wrong" (notches: [u8; 6]) {
  directions = Set.of(notches.map(notch => 30 * Int(notch % 12))).keys().sorted()
  var balance = 0
  for at, direction in directions {
    balance += if at % 2 == 0 { -direction } else { direction }
  }

  verdict = report_on(star(directions)).verdict
  flaw = if verdict is :impossible([conflict]) { conflict.flaw } else { none }
  expect (flaw == :odd_creases) == (directions.size % 2 == 1)
  expect (flaw == :unbalanced_angles) == (directions.size % 2 == 0 and balance != 180)
}

test "the bird base and the waterbomb base fold" {
  expect folds(star([0, 45, 135, 180, 225, 315]).spelled("MVVMVV"))

  // Each quarter of the bird base is a rabbit ear, on the triangle between two corners and the
  // center.
  var creases = List<Crease>()
  ear = 2.0.sqrt() - 1.0
  for (across, up) in [(point(1, 0), point(0, 1)), (point(0, 1), point(-1, 0))] {
    for way in [1.0, -1.0] {
      (center, left, right) = (point(0, 0), (-across - up) * way, (across - up) * way)
      (hub, foot) = (up * (way * (ear - 1.0)), up * -way)
      for end in [center, left, right] {
        creases.push(Crease { from: hub, to: end, fold: :valley })
      }

      creases.push(Crease { from: hub, to: foot, fold: :mountain })
    }
  }

  diagonal = Pattern { ..star([]), creases: creases + [mountain(-1, -1, 1, 1)] }
  expect folds(diagonal)
}

fn square_twist() -> Pattern {
  var creases = List<Crease>(), corner = point(1, 0), next = point(0, 1)
  for _ in 0..4 {
    creases.push(Crease { from: corner, to: next, fold: :mountain })
    creases.push(Crease { from: corner, to: corner * 3.0, fold: :mountain })
    creases.push(Crease { from: corner, to: corner + next * 3.0, fold: :valley })
    (corner, next) = (next, -corner)
  }

  Pattern { outline: polygon([(-3, -3), (3, -3), (3, 3), (-3, 3)]), creases }
}

test "a square twist folds, with its flaps in a ring" {
  twist = square_twist()
  expect folds(twist)
  expect report_on(twist).verdict is :folds(stacking) and stacking.bottom_up.is_empty()
}

test "the model finds a stacking that only a ring allows" {
  twist = square_twist()
  (creases, faces) = (List.filled_by(12, crease => crease), List.filled_by(9, face => face))
  expect Model(twist, report_on(twist).panels).can_stack(Spot { at: point(0, 0), creases, faces })
}

test "a square twist folds in all 16 ways that its vertices allow" {
  patterns = assignments(square_twist())
  expect patterns.count(pattern => folds(pattern)) == 16
}

// Jacques Justin found that 2 by 5 is the smallest map of two rows where this happens.
test "a map can pass at every vertex and still collide" {
  columns = each(2..=5)
  expect assignments(map(columns, 2)).any(pattern => collides(pattern)) == (columns == 5)
}

test "that conflict needs the whole map" {
  pattern = map(5, 2).spelled("VMMVMMMMMMVMM")
  :impossible([conflict]) = report_on(pattern).verdict else panic("it should be impossible")
  expect conflict.spot.faces.size == 10 and conflict.spot.creases.size == 13
  expect not folds(pattern)  // The model agrees that those faces are in conflict.
}

test "two vertices that each fold can trap the panel between them" {
  // The middle band is folded over at both ends, and both ends reach across it.
  var pattern = Pattern { outline: rectangle(8, 2), creases: [] }
  for x in [3.0, 5.0] {
    pattern.creases += [mountain(x, 0, x, 1), mountain(x, 1, x, 2)]
  }

  pattern.creases += [mountain(0, 1, 3, 1), mountain(3, 1, 5, 1), mountain(5, 1, 8, 1)]
  expect collides(pattern.spelled("VVVVMVM")) and collides(pattern.spelled("VMVMVVV"))
  expect agrees_with_every_pile(pattern.spelled("VVMMMVM"))
}

// An L whose arms are folded back past its inner corner, and over the seams of each other's panels.
test "a sheet with a notch folds just when some pile of its panels is possible" {
  outline = polygon([(0, 0), (6, 0), (6, 2), (2, 2), (2, 6), (0, 6)])
  creases: List<Crease> = match each(0..3) {
    0 => [mountain(3, 0, 3, 2), mountain(0, 3, 2, 3), mountain(0, 1, 1, 0)]
    1 => [mountain(2, 0, 2, 2), mountain(0, 2, 2, 2), mountain(4, 0, 4, 2)]
    else => [mountain(0, 1.5, 1.5, 0), mountain(4, 0, 3, 2), mountain(0, 4, 2, 2.5)]
  }

  expect agrees_with_every_pile(Pattern { outline, creases })
}

test "a face that isn't convex is made of several panels" {
  outline = polygon([(0, 0), (6, 0), (6, 6), (4, 6), (4, 2), (2, 2), (2, 6), (0, 6)])
  pattern = Pattern { outline, creases: [mountain(0, 1, 6, 1)] }
  report = report_on(pattern)
  expect folds(pattern) and report.faces.size == 2 and report.panels.size == 4
}
