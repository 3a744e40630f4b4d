// Some patterns have to be quick. The work is counted in calls of `keep_going`, which is the same
// on every machine, and hosts/cpp/tests.cpp times the largest.

import random
import /foldflat { check_marked, default_tolerances }
import /paper/drawing { Fold, Mark, Side }
import /paper/plane { point }
import /report { Report }
import ./judge { reversals, stacking_in, stretches_and_reversals }
import ./patterns { Pattern, drawn_as, front, open, rectangle }

// Cancels the check after that many calls, and also returns how many there were.
fn Pattern.within(self, most: Int, mark: Mark? = none) -> (Report, Int) {
  var calls = 0
  report = check_marked(@outline, @creases, default_tolerances(), mark, _ => {
    calls += 1
    calls <= most
  })

  (report, calls)
}

// The check is canceled if it takes over five times the work of the same lines, all open and
// unmarked.
fn Pattern.quickly(self, mark: Mark? = none) -> Report {
  (_, plain) = @with_folds(_ => :open).within(Int.max_value())
  @within(5 * plain, mark).0
}

// Squares of 10 mm, with creases from edge to edge. `fold_of` is given each one's column or row.
fn grid(columns: Int, rows: Int, fold_of: fn(Int) -> Fold) -> Pattern {
  (width, height) = (F64(10 * columns), F64(10 * rows))
  upright = List.filled_by(columns - 1, at => {
    drawn_as(fold_of(at), F64(10 * at + 10), 0, F64(10 * at + 10), height)
  })

  level = List.filled_by(rows - 1, at => {
    drawn_as(fold_of(at), 0, F64(10 * at + 10), width, F64(10 * at + 10))
  })

  Pattern { outline: rectangle(width, height), creases: upright + level }
}

test "a map that leans like an accordion is quick, in any order" {
  (size, stretches, reversed) = each((12, 264, 61), (10, 180, 41))
  var rng = random.new(each(0..3))
  pattern = grid(size, size, at => if at % 2 == 0 { :leans_valley } else { :leans_mountain })
  expect stretches_and_reversals(pattern.quickly()) == (stretches, reversed)
  expect stretches_and_reversals(pattern.jumbled(edit rng).quickly()) == (stretches, reversed)
}

type Half = Int where 3 <= it <= 7

// Where two lines cross, one of their four stretches has to be reversed, and that can serve two
// vertices at most.
test "so is any such map with an even number of squares each way" (
  across: Half,
  up: Half,
  seed: u32,
) {
  var rng = random.new(seed)
  (columns, rows, first) = (2 * across, 2 * up, rng.below(2))
  pattern = grid(columns, rows, at => [Fold.leans_valley, Fold.leans_mountain][(first + at) % 2])
  expect stacking_in(pattern.jumbled(edit rng).quickly()).map(it => reversals(it))
    == ((columns - 1) * (rows - 1)).ceil_div(2)
}

// A square grid of open creases, with a diagonal across each square.
fn box_pleats(squares: Int) -> Pattern {
  (plain, size) = (grid(squares, squares, _ => :open), F64(10 * squares))
  diagonals = List.filled_by(squares - 1, at => F64(20 * at + 20)).flat_map(sum => {
    (low, high) = (max(sum - size, 0.0), min(sum, size))
    [open(low, high, high, low), open(size - low, high, size - high, low)]
  })

  Pattern { ..plain, creases: plain.creases + diagonals }
}

test "a mark in the middle of a box-pleating grid is quick" {
  mark = each(front(57, 65), front(63, 65), front(57, 55))
  expect stacking_in(box_pleats(12).quickly(mark))?.shows_mark == true
}

// Each face of these grids folds onto one shape, so any of them can be brought to the outside.
test "so is any mark on an open grid, and it shows" (
  half: Half,
  is_pleated: Bool,
  side: Side,
  seed: u32,
) {
  var rng = random.new(seed)
  squares = if is_pleated { 2 * min(half, 5) } else { 2 * half }
  pattern = if is_pleated { box_pleats(squares) } else { grid(squares, squares, _ => :open) }
  corner = point(F64(rng.below(squares)), F64(rng.below(squares))) * 10.0
  mark = Mark { at: corner + if rng.chance(0.5) { point(5, 2) } else { point(5, 8) }, side }
  expect stacking_in(pattern.jumbled(edit rng).quickly(mark))?.shows_mark == true
}
