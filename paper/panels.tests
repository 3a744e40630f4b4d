import math { tau }
import ./plane { area, point }
import /tests/patterns { Pattern, on_square, polygon, valley }

fn paneling_of(mesh: Mesh) -> Paneling {
  Paneling(mesh, Faces(mesh), 1e-5, _ => {})
}

test "a convex face is one panel, even if a join has dented it" {
  mesh = on_square([valley(0, 0.5, 0.5, 0.500001), valley(0.5, 0.500001, 1, 0.5)]).mesh()
  paneling = paneling_of(mesh)
  expect paneling.panels.map(panel => panel.face) == [0, 1]

  [hinge] = paneling.hinges else panic("two panels have one hinge")
  expect (hinge.left, hinge.right, hinge.fold) == (1, 0, :valley)
  expect (mesh.points[hinge.from], mesh.points[hinge.to]) == (point(0, 0.5), point(1, 0.5))
  expect mesh.creases_of(hinge.edges) == [0, 1]
}

test "an L is two panels with a seam" {
  outline = polygon([(0, 0), (2, 0), (2, 1), (1, 1), (1, 2), (0, 2)])
  paneling = paneling_of(Pattern { outline, creases: [] }.mesh())
  expect paneling.panels.map(panel => panel.rim.size) == [4, 4]
  expect paneling.hinges
    == [UnfoldedHinge { left: 0, right: 1, from: 0, to: 3, edges: [], fold: none }]
}

test "an island can't be made into panels" {
  creases = [valley(0.2, 0.2, 0.8, 0.2), valley(0.8, 0.2, 0.5, 0.8), valley(0.5, 0.8, 0.2, 0.2)]
  expect paneling_of(on_square(creases).mesh()) fails TooFine { vertex: 4 }
}

type Radius = Int where 1 <= it <= 6

test "a jagged sheet is covered by convex panels" (radii: [Radius; 12]) {
  outline = List.filled_by(12, at => {
    angle = tau * F64(at) / 12.0
    point(angle.cos(), angle.sin()) * F64(radii[at])
  })

  pattern = Pattern { outline, creases: [] }
  mesh = pattern.mesh()
  paneling = paneling_of(mesh)
  shapes = paneling.panels.map(panel => panel.rim.map(vertex => mesh.points[vertex]))
  expect shapes.all(shape => area(shape) > 1e-4 and area(hull(shape)) - area(shape) < 1e-9)
  expect (shapes.map(shape => area(shape)).sum() - area(pattern.drawing().outline)).abs() < 1e-9
  expect paneling.hinges.size == shapes.size - 1
}
