import ./drawing { Crease }
import ./plane { point }
import /tests/patterns { on_square, valley }

fn areas(mesh: Mesh) -> List<F64> {
  Faces(mesh).rims.map(rim => area(rim.map(vertex => mesh.points[vertex])))
}

fn ring(low: F64, high: F64) -> List<Crease> {
  [
    valley(low, low, high, low),
    valley(high, low, high, high),
    valley(high, high, low, high),
    valley(low, high, low, low),
  ]
}

test "a bare sheet is one face, and two crossing creases make four" {
  expect areas(on_square([]).mesh()) == [1.0]
  expect areas(on_square([valley(0, 0.25, 1, 0.25), valley(0.5, 0, 0.5, 1)]).mesh()).sorted()
    == [0.125, 0.125, 0.375, 0.375]
}

test "a crease that divides nothing has the same face on both sides" {
  mesh = on_square([valley(0, 0.5, 1, 0.5), valley(0.5, each(0.5, 0.6), 0.5, 0.75)]).mesh()
  faces = Faces(mesh)
  expect faces.rims.size == 2
  [face] = faces.beside([mesh.edges.size - 1]) else panic("there should be one face")
  expect faces.rims[face].any(vertex => mesh.points[vertex] == point(1, 1))
}

test "an island belongs to the smallest face around it" {
  mesh = on_square(ring(0.125, 0.875) + ring(0.25, 0.75)).mesh()
  faces = Faces(mesh)
  expect areas(mesh) == [1.0, 0.5625, 0.25]
  expect faces.beside([4]) == [0, 1] and faces.beside([8]) == [1, 2]
}

type Step = Int where 0 <= it <= 12

test "the faces cover the sheet" (chords: [(Step, Step); 5]) {
  var creases = List<Crease>()
  for index, (start, end) in chords {
    (from, to) = (F64(start) / 12.0, F64(end) / 12.0)
    creases.push(if index % 2 == 0 { valley(0, from, 1, to) } else { valley(from, 0, to, 1) })
  }

  sizes = areas(on_square(creases).mesh())
  expect sizes.all(size => size > 0.0) and (sizes.sum() - 1.0).abs() < 1e-9
}
