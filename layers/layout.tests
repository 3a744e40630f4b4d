import /tests/patterns { Pattern, on_square, polygon, star, valley }

test "an exact pattern is resolved to the tolerance for joining" {
  expect star([0, 45, 135, 270]).layout().resolution == 1e-5
}

test "a sliver makes the resolution finer" {
  layout = on_square([valley(0.5, 0, 0.5, 1), valley(0.50004, 0, 0.50004, 1)]).layout()
  expect (layout.resolution - 5e-6).abs() < 1e-12
}

test "an error in the angles makes the resolution coarser" {
  var pattern = star([0, 90, 180, 270])
  pattern.creases[0].to.y += 2e-5
  expect 2e-5 < pattern.layout().resolution < 2e-4
}

test "so does a dent that's left in a panel" {
  outline = polygon([(0, 0), (1, 0), (1, 1), (0.5, 1.0 - 8e-6), (0, 1)])
  expect (Pattern { outline, creases: [] }.layout().resolution - 3.2e-5).abs() < 1e-12
}

test "a sliver that's as thin as the errors can't be resolved" {
  var pattern = star([0, 90, 180, 270])
  pattern.creases[0].to.y += 2e-5
  pattern.creases.push(valley(0.9998, 1, 1, 0.9998))
  expect pattern.layout() fails TooFine { .. }
}

test "faces that come well apart have no layout" {
  expect star([0, 90, 180, 271]).layout() fails Torn {}
}
