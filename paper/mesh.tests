import ./plane { point }
import /tests/patterns { Pattern, mountain, on_square, open, polygon, rectangle, valley }

fn bare(outline: [Point]) -> Mesh { Pattern { outline, creases: [] }.mesh() }

fn refusal(pattern: Pattern) -> BadPattern? {
  _ = pattern.mesh() catch BadPattern(reason) { return reason }
  none
}

test "an outline may run either way, and repeat its first corner at the end" {
  square = rectangle(1, 1)
  mesh = bare(each(square, square.reversed(), square + [point(0, 0)]))
  expect mesh.edges.size == 4
  for edge in 0..4 { expect mesh.segment(edge).side(point(0.5, 0.5)) > 0.0 }
}

test "an outline that crosses itself or has no width is refused" {
  bow_tie = polygon([(0, 0), (4, 4), (4, 0), (0, 4)])
  expect refusal(Pattern { outline: bow_tie, creases: [] }) == :outline_touches_itself(point(2, 2))
  expect bare(polygon([(0, 0), (1, 0), (2, 0)])) fails BadPattern.outline_touches_itself(_)
  expect bare(rectangle(1, 1e-6)) fails BadPattern.no_sheet
}

test "a crease that's joined to both sides of a narrow slit is to blame, and not the outline" {
  outline = polygon([(0, 0), (1, 0), (1, 1), (0.50006, 1), (0.5, 0.5), (0.5, 1), (0, 1)])
  expect refusal(Pattern { outline, creases: [] }) is none
  expect refusal(Pattern { outline, creases: [valley(0, 0.625, 0.500007, 0.625)] })
    == :tangled(point(0.500007, 0.625))
}

test "the edges at a vertex are in counterclockwise order" {
  mesh = on_square([mountain(0, 0, 1, 1), valley(1, 0, 0, 1), valley(0.5, 0.5, 1, 0.5)]).mesh()
  center = mesh.points.find(point(0.5, 0.5)) else panic("the creases meet")
  expect mesh.fans[center].map(edge => mesh.edges[edge].creases[0]) == [0, 1, 2, 0, 1]
}

test "a crease is only kept where it's on the sheet" {
  notched = polygon([(0, 0), (4, 0), (4, 4), (2, 2), (0, 4)])
  mesh = Pattern { outline: notched, creases: [valley(0, 3, 4, 3), valley(0, 0, 4, 0)] }.mesh()
  expect mesh.edges.count(edge => edge.fold is not none) == 2
  expect mesh.scraps == [
    Scrap { crease: 0, step: 2, at: point(0.5, 0.75), is_on_outline: false },
    Scrap { crease: 1, step: 1, at: point(0.5, 0), is_on_outline: true },
  ]
}

test "creases that overlap share an edge, if they fold the same way" {
  mesh = on_square([valley(0, 0.5, 0.75, 0.5), valley(1, 0.5, 0.25, 0.5)]).mesh()
  expect mesh.edges[6..].map(edge => edge.creases) == [[0], [0, 1], [1]]
  expect refusal(on_square([valley(0, 0.5, 0.75, 0.5), mountain(1, 0.5, 0.25, 0.5)]))
    == :mountain_on_valley(Clash { mountain: 1, valley: 0, at: point(0.5, 0.5) })
}

test "an open crease may lie on either, and isn't blamed when they lie on each other" {
  creases = [open(0, 0.5, 1, 0.5), valley(0, 0.5, 1, 0.5), open(0, 0.5, 1, 0.5)]
  expect on_square(creases).mesh().edges[6..].map(edge => (edge.fold, edge.creases))
    == [(:valley, [0, 1, 2])]
  expect refusal(on_square(creases + [mountain(0, 0.5, 1, 0.5)]))
    == :mountain_on_valley(Clash { mountain: 3, valley: 1, at: point(0.5, 0.5) })
}
