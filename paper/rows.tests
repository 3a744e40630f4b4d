import ./plane { point }
import /tests/patterns { on_square, valley }

test "a stretch ends where its crease bends, or another meets it" {
  creases = [valley(0, 0.25, 0.5, 0.25), valley(1, 0.5, 0.5, 0.25), valley(0.2, 0.25, 0.2, 1)]
  mesh = on_square(creases).in_pieces(4).mesh()
  var stretches = List<(Point, Point)>()
  for index, edge in mesh.edges {
    line = mesh.stretch_line(index)
    if edge.fold is not none { stretches.push_unique((line.from, line.to)) }
  }

  expect stretches == [
    (point(0, 0.25), point(0.2, 0.25)),
    (point(0.2, 0.25), point(0.5, 0.25)),
    (point(1, 0.5), point(0.5, 0.25)),
    (point(0.2, 0.25), point(0.2, 1)),
  ]
}

test "each vertex inside a row has the whole row's stray" {
  bent = [valley(0.25, 0.5, 0.5, 0.75), valley(1, 0.5, 0.5, 0.75)]
  mesh = on_square(bent + [valley(0.25, 0, 0.25, 1)]).in_pieces(4).mesh()
  expect strays_of(mesh, _ => false)
    == mesh.points.map(at => if 0.25 < at.x < 1.0 { 0.25 } else { 0.0 })
  expect strays_of(mesh, vertex => mesh.points[vertex] == point(0.5, 0.75)).max() == 0.0
}

test "a ring strays by as far as it gets from its first vertex" {
  ring = [valley(0.25, 0.5, 0.75, 0.5), valley(0.75, 0.5, 0.5, 0.75), valley(0.5, 0.75, 0.25, 0.5)]
  expect strays_of(on_square(ring).mesh(), _ => false) == [0.0, 0.0, 0.0, 0.0, 0.5, 0.5, 0.5]
}
