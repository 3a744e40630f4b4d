// Sheets that aren't convex, whose faces are cut into panels along seams that fall anywhere. Some
// of those panels are slivers, and some seams almost lie along a fold.

import math { tau }
import random
import /layers/contacts { puzzle_of }
import /layers/layout { Layout }
import /paper/drawing { Drawing, Tolerances }
import /paper/faces { Faces }
import /paper/joining { join_lines }
import /paper/mesh { Mesh }
import /paper/plane { Point, point }
import ./folded { folded_at_random }
import ./judge { folds, report_on }
import ./patterns { Pattern, mountain, polygon, valley }

// Each of these two is folded in half along one line, and then through both layers.
fn pentagon() -> Pattern {
  ends = [(126.0, -170.0), (126.0, 230.0), (296.0, 140.0)]
  Pattern {
    outline: polygon([(146, 90), (44, 114), (50, 79), (27, 26), (126, 28)]),
    creases: ends.map(((x, y)) => mountain(126, 30, x, y)) + [valley(126, 30, -44, 140)],
  }
}

fn arrowhead() -> Pattern {
  ends = [(314.0, 118.0), (-86.0, 118.0), (-76.0, 208.0)]
  Pattern {
    outline: polygon([(115, 120), (78, 101), (13, 75), (78, 49), (115, 22)]),
    creases: ends.map(((x, y)) => mountain(114, 118, x, y)) + [valley(114, 118, -76, 28)],
  }
}

test "a face with a sliver along its crease fits inside a short fold" {
  (pattern, join) = (each(pentagon(), arrowhead()), each(1e-5, 1e-4))
  expect report_on(pattern, Tolerances { join }).verdict is :folds(_)
  expect report_on(pattern.spelled("mmmv"), Tolerances { join }).verdict is :folds(stacking)
    and stacking.stretches.all(stretch => not stretch.is_reversed)
}

test "long flaps still collide on such a sheet" {
  pattern = Pattern { ..pentagon(), creases: [valley(70, 0, 70, 150), valley(80, 0, 80, 150)] }
  expect report_on(pattern).verdict is :impossible([conflict]) and conflict.flaw == :layers_collide
  expect not folds(pattern)
}

// Any part of a sheet that folds also folds, so this cuts a star out of a square that was folded.
pub fn jagged(seed: Int) -> Pattern {
  var rng = random.new(seed)
  count = rng.between(5, 16)
  outline: List<Point> = List.filled_by(count, at => {
    angle = tau * (F64(at) + 0.8 * rng.float()) / F64(count)
    point(3, 3) + point(angle.cos(), angle.sin()) * (0.8 + 2.1 * rng.float())
  })

  Pattern { ..folded_at_random(:square, seed, rng.between(2, 4), rng.chance(0.25)), outline }
}

// Whether a stacking that's found with next to no tolerance is still valid when the layers are
// compared more coarsely. Seams and folds seldom fall within `join` of each other, but they often
// do within these resolutions.
fn stays_valid(pattern: Pattern) -> Bool {
  exact = Tolerances { join: 1e-10, flag: 1e-10 }
  :folds(stacking) = report_on(pattern, exact).verdict else return false
  drawing = Drawing(pattern.outline, pattern.creases, exact)
  mesh = Mesh(drawing, join_lines(drawing, _ => {}))
  layout = Layout(mesh, Faces(mesh), exact, _ => {})
  [1e-4, 1e-3, 3e-3, 1e-2].all(resolution => {
    puzzle = puzzle_of(layout.coarsened(resolution), _ => {})
    order = stacking.order.filter(pair => puzzle.overlaps.has(pair.upper, pair.lower))
    puzzle.accepts(order, _ => {})
  })
}

// Leanings that are drawn at random lead to other stackings than the one that it was folded in.
test "at no resolution do the rules forbid a way that paper can lie" (seed: u32) {
  var rng = random.new(seed)
  for more in 0..10 {
    pattern = jagged(10 * seed + more)
    expect stays_valid(pattern)
    expect stays_valid(pattern.with_folds(_ => if rng.chance(0.5) { :leans_valley } else { :open }))
  }
}

test "folds that are a hair apart needn't nest if a face ends between them" {
  expect stays_valid(jagged(each(758, 997, 1015)))
}

// The folded edge of the first face just misses the tip of a notch in the last, which goes on both
// sides of it.
test "seams that are a hair apart may swap if a face ends between them" {
  creases = [
    mountain(2.38806, 0, 2.28938, 6),
    mountain(3.02424, 0, 3.0661, 6),
    mountain(3.57476, 0, 3.8068, 6),
  ]

  expect stays_valid(Pattern { ..jagged(26889), creases }.spelled("mmv"))
}

// The stem of a T is rolled up, so that its first fold is level with the seam under the bar.
test "a face that goes on past its seam grazes or collides, by how far it does" {
  depth = each(0.1, 0.3, 3.0)
  outline =
    polygon([(50, 0), (100, 0), (100, 50), (150, 50), (150, 100), (0, 100), (0, 50), (50, 50)])
  creases = [
    mountain(0, 25, 150, 25),
    mountain(0, 37.5, 150, 37.5),
    mountain(0, 50.0 + depth, 150, 50.0 + depth),
  ]

  verdict = report_on(Pattern { outline, creases }).verdict
  expect if depth < 0.15 { verdict is :undecided(:grazing(_)) } else { verdict is :impossible(_) }
}
