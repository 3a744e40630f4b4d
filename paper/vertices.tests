import ./plane { point }
import /tests/patterns { Pattern, half_star, map, star }

fn flaws(pattern: Pattern) -> List<Flaw> {
  mesh = pattern.mesh()
  List
    .filled_by(mesh.points.size, vertex => vertex)
    .filter_map(vertex => vertex_flaw(mesh, vertex, 1e-5))
}

fn ways_to_fold(pattern: Pattern) -> Int {
  List
    .filled_by(1 << pattern.creases.size, choice => choice)
    .count(choice => flaws(pattern.assigned(choice)).is_empty())
}

test "each flaw of a vertex is named" {
  expect flaws(star([0])) == [:odd_creases]
  expect flaws(star([0, 120, 240])) == [:odd_creases]
  expect flaws(star([0, 179])) == [:unbalanced_angles]
  expect flaws(star([0, 90, 180, 271]).spelled("MMMV")) == [:unbalanced_angles]
  expect flaws(star([0, 180]).spelled("MV")) == [:unbalanced_folds]
  expect flaws(star([0, 90, 180, 270]).spelled("MMVV")) == [:unbalanced_folds]
  expect flaws(star([0, 45, 135, 270]).spelled("MMMV")) == [:trapped_wedge]
  expect flaws(star([0, 45, 135, 270]).spelled("VMMM")) == []
}

test "a vertex on the outline is only checked for a trapped wedge" {
  expect flaws(half_star([30])) == []
  expect flaws(half_star([80, 100]).spelled("MV")) == []
  expect flaws(half_star([10, 40]).spelled("MM")) == []
  expect flaws(half_star([80, 100]).spelled("MM")) == [:trapped_wedge]
}

// These counts are from Hull, "Counting mountain-valley assignments for flat folds".
test "a vertex folds in as many ways as it's known to" {
  expect ways_to_fold(star([0, 45, 135, 270])) == 4
  expect ways_to_fold(star([0, 45, 180, 315])) == 6
  expect ways_to_fold(star([0, 90, 180, 270])) == 8
  expect ways_to_fold(star([0, 60, 120, 180, 240, 300])) == 30
  expect ways_to_fold(star([0, 20, 30, 70, 120, 180, 240, 300])) == 48
}

test "the vertex whose angles are the furthest off is found" {
  var pattern = map(4, 2)
  pattern.creases[0].from.x += 0.01
  pattern.creases[1].from.x += 0.03
  mesh = pattern.mesh()
  expect mesh.points[least_balanced(mesh)] == point(0.5, 0.25)
}

test "angles that are off by less than the tolerance still pass" {
  var pattern = star([0, 90, 180, 270])
  pattern.creases[0].to.y += 1e-5
  expect ways_to_fold(pattern) == 8
}
