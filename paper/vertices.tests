import random
import ./plane { point }
import /tests/patterns { Pattern, half_star, map, star }

fn flaws(pattern: Pattern) -> List<Flaw> {
  mesh = pattern.mesh()
  List
    .filled_by(mesh.points.size, vertex => vertex)
    .filter_map(vertex => vertex_flaw(mesh, vertex, 1e-5, _ => {}))
}

fn ways_to_fold(pattern: Pattern) -> Int {
  List
    .filled_by(1 << pattern.creases.size, choice => choice)
    .count(choice => flaws(pattern.assigned(choice)).is_empty())
}

test "each flaw of a vertex is named" {
  expect flaws(star([0])) == [:odd_creases]
  expect flaws(star([0, 120, 240])) == [:odd_creases]
  expect flaws(star([0, 179])) == [:unbalanced_angles]
  expect flaws(star([0, 90, 180, 271]).spelled("MMMV")) == [:unbalanced_angles]
  expect flaws(star([0, 180]).spelled("MV")) == [:unbalanced_folds]
  expect flaws(star([0, 90, 180, 270]).spelled("MMVV")) == [:unbalanced_folds]
  expect flaws(star([0, 45, 135, 270]).spelled("MMMV")) == [:trapped_wedge]
  expect flaws(star([0, 45, 135, 270]).spelled("VMMM")) == []
}

test "a vertex on the outline is only checked for a trapped wedge" {
  expect flaws(half_star([30])) == []
  expect flaws(half_star([80, 100]).spelled("MV")) == []
  expect flaws(half_star([10, 40]).spelled("MM")) == []
  expect flaws(half_star([80, 100]).spelled("MM")) == [:trapped_wedge]
}

// These counts are from Hull, "Counting mountain-valley assignments for flat folds".
test "a vertex folds in as many ways as it's known to" {
  expect ways_to_fold(star([0, 45, 135, 270])) == 4
  expect ways_to_fold(star([0, 45, 180, 315])) == 6
  expect ways_to_fold(star([0, 90, 180, 270])) == 8
  expect ways_to_fold(star([0, 60, 120, 180, 240, 300])) == 30
  expect ways_to_fold(star([0, 20, 30, 70, 120, 180, 240, 300])) == 48
}

test "the vertex whose angles are the furthest off is found" {
  var pattern = map(4, 2)
  pattern.creases[0].from.x += 0.01
  pattern.creases[1].from.x += 0.03
  mesh = pattern.mesh()
  expect mesh.points[least_balanced(mesh)] == point(0.5, 0.25)
}

test "angles that are off by less than the tolerance still pass" {
  var pattern = star([0, 90, 180, 270])
  pattern.creases[0].to.y += 1e-5
  expect ways_to_fold(pattern) == 8
}

test "open creases are unbalanced only if no choice balances them" {
  vertex = star([0, 45, 135, 270])
  expect flaws(vertex.spelled(each("????", "M?V?", "?MMM"))) == []
  expect flaws(vertex.spelled(each("MM??", "??MV"))) == [:trapped_wedge]
  expect flaws(star([0, 60, 120, 180, 240, 300]).spelled("MMMMM?")) == [:unbalanced_folds]
}

// Few sizes of angle make many ties, and the slack runs from none to more than their differences.
fn random_cone(edit rng: random.Rng, size: Int) -> Cone {
  var wedges = List.filled_by(size, _ => Wedge { fold: Fold.all[rng.below(3)], angle: 1.0 })
  for _ in 0..rng.below(3 * size) {
    for side in 0..2 { wedges[2 * rng.below(size / 2) + side].angle += 1.0 }
  }

  is_ring = rng.chance(0.5)
  if not is_ring {
    wedges[0].fold = none
    wedges.truncate(size - rng.below(2))
  }

  Cone { wedges, is_ring, play: [0.0, 0.6, 1.1][rng.below(3)] }
}

fn Cone.folds_some_way(self) -> Bool {
  at = @wedges.find_where(wedge => wedge.fold == :open)
    else return can_fold(@wedges, @is_ring, @slack())
  [Fold.mountain, Fold.valley].any(fold => {
    var fixed = copy self
    fixed.wedges[at].fold = fold
    fixed.folds_some_way()
  })
}

test "a vertex has a choice just if trying them all finds one" (seed: u32) {
  var rng = random.new(seed)
  for _ in 0..100 {
    cone = random_cone(edit rng, 2 * (1 + rng.below(6)))
    expect cone.has_a_choice(_ => {}) == cone.folds_some_way()
  }
}

test "a vertex with dozens of open creases is settled without trying each choice" {
  even = star(List.filled_by(60, at => 6 * at))
  expect flaws(even.with_folds(at => if at < 29 { :open } else { :valley })) == []

  // The wedge from 349 to 350 degrees is between two mountains.
  pinched = star(List.filled_by(56, at => 6 * at) + [338, 349, 350, 351])
  expect flaws(pinched.with_folds(at => if at < 57 { :open } else { :mountain }))
    == [:trapped_wedge]
}
