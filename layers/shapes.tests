import /tests/patterns { polygon }

const resolution = 1e-5

fn shape(corners: [(F64, F64)]) -> Shape { Shape(polygon(corners), resolution) }

fn square(x: F64, y: F64, size: F64) -> Shape {
  shape([(x, y), (x + size, y), (x + size, y + size), (x, y + size)])
}

test "shapes overlap only by more than the resolution" {
  expect square(0, 0, 1).overlaps(square(0, 0, 1))
  expect square(0, 0, 1).overlaps(square(0.4, 0.4, 0.1))
  expect square(0.4, 0.4, 0.1).overlaps(square(0, 0, 1))
  expect square(0, 0, 1).overlaps(square(1.0 - 2.0 * resolution, 0, 1))
  expect not square(0, 0, 1).overlaps(square(1.0 - 0.9 * resolution, 0, 1))
  expect not square(0, 0, 1).overlaps(square(1, 1, 1))
}

test "three shapes can overlap in pairs, and have no area in common" {
  bottom = shape([(0, 0), (6, 0), (3, 1)])
  left = shape([(0, 0), (3, 6), (3, 3)])
  right = shape([(6, 0), (3, 6), (3, 3)])
  wide = shape([(0, 0), (6, 0), (6, 1), (0, 1)])
  expect wide.overlaps(left) and wide.overlaps(right)
  expect not share_area(wide, left, shape([(6, 0), (2, 6), (2, 4)]))
  expect not share_area(bottom, left, right)
  expect share_area(left, left, left) and share_area(wide, bottom, square(2, 0, 1))
}

test "a line along a side doesn't enter a shape" {
  expect not square(0, 0, 1).is_entered_by(segment(point(-1, 1e-9), point(2, 1e-9)), resolution)
  expect square(0, 0, 1).is_entered_by(segment(point(-1, 0.1), point(2, 0.1)), resolution)
}

test "thickness is measured across the narrowest way" {
  expect thickness(polygon([(0, 0), (8, 0), (3, 2)])) == 2.0
  expect thickness(polygon([(0, 0), (8, 0), (3, 0)])) == 0.0
}

type Step = Int where 0 <= it <= 3
data Tile { x: Step, y: Step, size: Step }

fn Tile.turned(self, angle: F64) -> Shape {
  (x, y, size) = (F64(@x), F64(@y), F64(@size + 1))
  corners = polygon([(x, y), (x + size, y), (x + size, y + size), (x, y + size)])
  (across, up) = (point(angle.cos(), angle.sin()), point(-angle.sin(), angle.cos()))
  Shape(corners.map(corner => across * corner.x + up * corner.y), resolution)
}

test "tiles share an area at any angle, just when they do upright" (tiles: [Tile; 3], turn: u8) {
  is_shared = tiles.all(a => tiles.all(b => a.x <= b.x + b.size and a.y <= b.y + b.size))
  shapes = tiles.map(tile => tile.turned(F64(turn)))
  expect share_area(shapes[0], shapes[1], shapes[2]) == is_shared
}
