import ./plane { point }
import /tests/patterns { drawn_as, mountain, on_square, open, valley }

test "a stretch ends where another line meets it, however many creases it was drawn in" {
  creases = [open(0.5, 1, 0.5, 0), valley(0, 0.25, 1, 0.25)]
  mesh = on_square(creases).in_pieces(2).mesh()
  expect mesh.stretches.map(it => (mesh.points[it.from], mesh.points[it.to], it.creases))
    == [(point(0.5, 1), point(0.5, 0.25), [0, 1]), (point(0.5, 0.25), point(0.5, 0), [1])]
}

test "it also ends at a corner, so a fixed crease decides nothing beyond one" {
  corner = [valley(0.25, 0.5, 0.75, 0.5), open(0.75, 0.5, 0.5, 0.75)]
  mesh = on_square(corner + [open(0.5, 0.75, each(0.25, 0.0), 0.5)]).mesh()
  expect mesh.stretches.map(stretch => stretch.creases) == [[1], [2]]
  expect mesh.edges.filter_map(edge => edge.fold) == [:valley, :open, :open]
}

test "a stretch leans one way if some crease in it does, and none leans the other" {
  (first, second, leaning) = each<(Fold, Fold, Fold?)>(
    (:open, :open, none),
    (:open, :leans_valley, :valley),
    (:leans_mountain, :leans_mountain, :mountain),
    (:leans_mountain, :leans_valley, none),
    (:leans_mountain, :valley, :mountain),
    (:mountain, :open, none),
  )

  creases = [drawn_as(first, 0, 0.5, each(0.5, 0.75), 0.5), drawn_as(second, 1, 0.5, 0.5, 0.5)]
  expect on_square(creases).mesh().stretches.map(stretch => stretch.leaning) == [leaning]
}

test "a fixed crease decides its whole stretch, unless another opposes it" {
  creases = [open(0, 0.5, 1, 0.5), mountain(0, 0.5, 0.25, 0.5)]
  expect on_square(creases).mesh().edges.filter_map(edge => edge.fold) == [:mountain, :mountain]
  expect on_square(creases + [valley(0.75, 0.5, 1, 0.5)]).mesh().edges.filter_map(edge => edge.fold)
    == [:mountain, :open, :valley]
}
