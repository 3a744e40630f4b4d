// Examples of patterns with a mark, on a 150 mm square.

import /foldflat { explain }
import /paper/drawing { Mark, Side, Tolerances }
import /paper/plane { encloses, point }
import /report { Stacking }
import ./judge { marked_report_on, redrawn, report_on, shows, spelling, stacking_in }
import ./patterns { Pattern, back, front, miura, on_150_mm, open, polygon, upright, valley }

fn letter() -> Pattern { upright([45, 105]).spelled("VV") }

// The ends of its arms are creased, and the rest is one face that isn't convex.
fn ell() -> Pattern {
  outline = polygon([(0, 0), (150, 0), (150, 50), (50, 50), (50, 150), (0, 150)])
  Pattern { outline, creases: [open(120, 0, 120, 50), open(0, 120, 50, 120)] }
}

fn Pattern.stacking(self, mark: Mark) -> Stacking {
  stacking_in(marked_report_on(self, mark)) else panic("it should fold")
}

test "with no mark, none shows" {
  expect report_on(on_150_mm([])).verdict is :folds(stacking) and not stacking.shows_mark
}

test "both sides of a bare sheet show" {
  expect shows(on_150_mm([]), each(front(75, 75), back(75, 75)))
}

test "the middle of a letter shows on its back, and is covered on its front" {
  x = each(75.0, 45.01)
  expect shows(letter(), back(x, 75)) and not shows(letter(), front(x, 75))
}

test "a mark doesn't show if any part of its face is covered" {
  rolled = upright([70, 120]).spelled("VV")
  expect not shows(rolled, each(front(10, 75), front(135, 75), back(135, 75)))
}

test "a face that isn't convex is marked as a whole, even from a seam" {
  mark = each(front(25, 100), front(25, 25), front(50, 25), front(25, 50))
  expect shows(ell().spelled("MM"), mark) and not shows(ell().spelled(each("VM", "MV")), mark)
}

test "paper that only touches a face's edge doesn't cover it" {
  expect shows(upright([37.5, 112.5]).spelled("VV"), each(back(20, 75), back(130, 75)))
}

test "a pattern that's impossible or undecided is reported as it is without a mark" {
  pattern = each(
    upright([60, 90]).spelled("VV"),
    upright([10.04, 20, 100]).spelled("VV?"),
    on_150_mm([valley(75, 0, 75, 100)]),
    on_150_mm([valley(75, 0, 75, 149.9)]),
  )

  expect report_on(pattern).verdict is not :folds(_)
  mark = Mark { at: point(each(5.0, 25.0), 75), side: each(Side.all) }
  expect marked_report_on(pattern, mark) == report_on(pattern)
}

test "a mark on either long flap leaves their collision as it is" {
  pattern = upright([60, 90]).spelled("VV")
  expect marked_report_on(pattern, each(front(20, 75), back(20, 75))) == report_on(pattern)
}

test "a mark is refused on a line, off the sheet, or if it isn't finite" {
  x = each(45.0, 45.001, 0.0, 149.999, 200.0, -1e308, 0.0 / 0.0, F64.infinity())
  expect marked_report_on(letter(), each(front(x, 75), back(x, 75))) fails :bad_mark
  expect marked_report_on(letter(), front(75, each(0.0, 150.001, 0.0 / 0.0))) fails :bad_mark
  expect explain(:bad_mark).starts_with("the mark")
}

test "so is one in a notch, or on a pattern that can't fold" {
  expect marked_report_on(ell(), front(100, 100)) fails :bad_mark
  expect marked_report_on(on_150_mm([valley(75, 0, 75, 100)]), front(75, 50)) fails :bad_mark
  expect marked_report_on(on_150_mm([valley(75, 0, 75, 149.9)]), front(75, 50)) fails :bad_mark
}

// The second crease is joined to the first, which moves it from x = 45.1 to x = 45.
test "a mark's distance is from the lines after joining, by the caller's `join`" {
  pattern = upright([45, 45.1])
  loose = Tolerances { join: 1e-3, flag: 1e-2 }
  expect marked_report_on(pattern, front(45.2, 75), loose) succeeds
  expect marked_report_on(pattern, front(44.9, 75), loose) fails :bad_mark
}

test "either flap of a letter is put on top to show its back" {
  mark = each(back(20, 75), back(130, 75))
  expect shows(letter(), mark)

  top = letter().stacking(mark).bottom_up[2]
  expect encloses(marked_report_on(letter(), mark).panels[top].corners, mark.at)
}

test "a flap that's as long as the middle can lie outside it" {
  expect shows(upright([50, 100]).spelled("VV"), back(135, 75))
}

test "an open crease is folded to suit the mark" {
  (mark, fold) = each((front(20, 75), "M"), (back(20, 75), "V"))
  expect shows(upright([60]), mark) and spelling(upright([60]).stacking(mark)) == fold
}

test "so is each half of one that a mountain crosses" {
  pattern = upright([75]).spelled("M")
  crossed = Pattern { ..pattern, creases: pattern.creases + [open(0, 75, 150, 75)] }
  (x, folds) = each((30.0, "MV"), (120.0, "VM"))
  expect shows(crossed, front(x, 30)) and spelling(crossed.stacking(front(x, 30))) == folds
  expect not shows(crossed, back(x, 30))
}

test "so are those that could cover any part of a face that isn't convex" {
  mark = each(front(25, 100), front(25, 25), front(50, 25), front(25, 50))
  expect shows(ell(), mark) and spelling(ell().stacking(mark)) == "MM"
  expect not shows(ell().spelled("V?"), mark)
}

test "a mark doesn't reverse a leaning that could be kept" {
  pattern = upright([60]).spelled("v")
  expect shows(pattern, back(20, 75))
  expect not shows(pattern, front(20, 75)) and spelling(pattern.stacking(front(20, 75))) == "V"
}

test "but it chooses which to reverse, if one has to be" {
  pattern = upright([60, 90]).spelled("vv")
  (mark, folds) = each((front(20, 75), "M!V"), (back(20, 75), "VM!"))
  expect shows(pattern, mark) and spelling(pattern.stacking(mark)) == folds
}

test "a corner of an open Miura fold shows, and still does when the chosen folds are fixed" {
  (pattern, mark) = (miura().with_folds(_ => :open), each(front(147, 5), back(147, 5)))
  stacking = pattern.stacking(mark)
  expect stacking.shows_mark and redrawn(pattern, stacking).stacking(mark).shows_mark
}
