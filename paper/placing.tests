import /tests/patterns { on_square, star, valley }

test "the largest face stays, and its neighbor is mirrored onto it" {
  mesh = on_square([valley(0.5, 0, 1, 0.5)]).mesh()
  [large, small] = place_faces(mesh, Faces(mesh)) else panic("there should be two faces")
  expect large.is_face_up() and large.move(point(0.3, 0.7)) == point(0.3, 0.7)
  expect not small.is_face_up() and small.move(point(1, 0)).distance(point(0.5, 0.5)) < 1e-15
}

test "faces only come apart around a vertex whose angles are off" {
  (last, least, most) = each((270, 0.0, 1e-15), (271, 0.01, 0.03))
  mesh = star([0, 45, 135, last]).mesh()
  faces = Faces(mesh)
  expect least <= widest_tear(mesh, faces, place_faces(mesh, faces)) <= most
}
