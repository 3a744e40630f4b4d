import ./plane { point }
import /tests/patterns { mountain, on_square, rectangle }

const nan = 0.0 / 0.0

test "a drawing is scaled to size 1, and back" {
  outline = [point(10, 10), point(210, 10), point(10, 110)]
  drawing = Drawing(outline, [mountain(10, 10, 110, 60)], Tolerances {})
  expect drawing.outline == [point(0, 0), point(1, 0), point(0, 0.5)]
  expect drawing.creases == [mountain(0, 0, 0.5, 0.25)]
  expect drawing.outline.map(corner => drawing.frame.outward(corner)) == outline
}

test "an outline needs three finite corners and a size" {
  expect Drawing([], [], Tolerances {}) fails :no_sheet
  expect Drawing(rectangle(0, 0), [], Tolerances {}) fails :no_sheet
  expect Drawing(
    [point(-1e308, 0), point(1e308, 0), point(0, 1)],
    [],
    Tolerances {},
  ) fails :no_sheet
  expect Drawing(rectangle(1, each(nan, F64.infinity())), [], Tolerances {}) fails :bad_corner(2)
}

test "a crease that can't be placed is named" {
  creases = [mountain(0, 0, 1, 1), mountain(0, 0, each(nan, F64.infinity(), 1e300, -2000.0), 1)]
  expect on_square(creases).drawing() fails :bad_crease(1)
}

test "tolerances have to be in order" {
  (join, flag) = each((0.0, 0.1), (-1.0, 0.1), (0.2, 0.1), (nan, 0.1), (0.1, nan), (0.1, 2.0))
  expect Drawing(rectangle(1, 1), [], Tolerances { join, flag }) fails :bad_tolerances
}
