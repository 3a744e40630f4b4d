// An application may hand over a straight crease as many short ones, as when it exports a path.
// That's the same pattern, so it has to get the same answer.

import ./judge { report_on }
import ./patterns { map, turned_and_rounded }

test "Justin's map still collides when it's drawn in short pieces, and saved to a micron" {
  exact = map(5, 2).spelled("VMMVMMMMMMVMM").in_pieces(60)
  pattern = each(exact.moved(at => turned_and_rounded(at * 30.0, 0.5, 1e3)), exact)
  expect report_on(pattern).verdict is :impossible([conflict]) and conflict.spot.faces.size == 10
}
