import ./plane { point }
import /tests/patterns { on_square, valley }

test "a run ends where its crease bends, or another meets it" {
  creases = [valley(0, 0.25, 0.5, 0.25), valley(1, 0.5, 0.5, 0.25), valley(0.2, 0.25, 0.2, 1)]
  mesh = on_square(creases).in_pieces(4).mesh()
  var runs = List<(Point, Point)>()
  for index, edge in mesh.edges {
    if edge.fold is not none { runs.push_unique((mesh.run(index).from, mesh.run(index).to)) }
  }

  expect runs == [
    (point(0, 0.25), point(0.2, 0.25)),
    (point(0.2, 0.25), point(0.5, 0.25)),
    (point(1, 0.5), point(0.5, 0.25)),
    (point(0.2, 0.25), point(0.2, 1)),
  ]
}
