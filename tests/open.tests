// Examples of patterns with open creases, on a 150 mm square.

import /paper/drawing { Fold }
import /paper/plane { point }
import /report { Stretch }
import ./judge { folds, redrawn, report_on, spelling, stacking_in }
import ./patterns { Pattern, miura, on_150_mm, open, upright, valley, zigzag }

fn Pattern.stretches(self) -> List<Stretch> {
  (stacking_in(report_on(self)) else panic("it should fold")).stretches
}

// Real paper has to agree with the folds.
fn Pattern.chosen(self) -> Text {
  if not folds(self) { return "impossible" }
  spelling(stacking_in(report_on(self)) else panic("it folds"))
}

fn cross() -> Pattern { on_150_mm([open(75, 0, 75, 150), open(0, 75, 150, 75)]) }

fn four_arms() -> Pattern {
  ends = [(150.0, 75.0), (150.0, 150.0), (0.0, 150.0), (75.0, 0.0)]
  on_150_mm(ends.map(((x, y)) => open(75, 75, x, y)))
}

test "a pattern with only fixed creases lists no stretches" {
  expect upright([60, 90]).spelled("MV").stretches().is_empty()
}

test "an open crease may change its fold where another line meets it" {
  expect cross().chosen().char_list().sorted() is ['M', _, _, 'V']
  expect cross().chosen().count("M") % 2 == 1

  half_fixed = cross().spelled("M?")
  expect half_fixed.chosen() is "MV" | "VM"
  expect half_fixed.stretches().map(stretch => (stretch.from, stretch.to, stretch.creases))
    == [(point(0, 75), point(75, 75), [1]), (point(75, 75), point(150, 75), [1])]
}

test "stretches go by their first open creases, or by an earlier fixed one that those lie on" {
  opens = [open(120, 0, 120, 150), open(60, 150, 60, 75)]
  (low, high) = (point(60, 0), point(60, 150))
  expect on_150_mm([valley(60, 0, 60, 75)] + opens).stretches().map(it => (it.from, it.creases))
    == [(point(120, 0), [1]), (high, [0, 2])]
  expect on_150_mm([valley(60, 0, 60, 150)] + opens).stretches().map(it => (it.from, it.creases))
    == [(low, [0, 2]), (point(120, 0), [1])]
}

test "a vertex decides its open creases, or traps a wedge whatever they are" {
  expect four_arms().spelled("M?V?").chosen() == "VV"
  expect report_on(four_arms().spelled("MM??")).verdict is :impossible([conflict])
    and conflict.flaw == :trapped_wedge
}

test "an open crease folds away from a flap that it would hit" {
  expect upright([60, 90]).spelled("V?").chosen() == "M"
}

test "vertices that want opposite things of the creases between them are a collision" {
  sides = [open(55, 60, 95, 60), open(95, 60, 75, 100), open(75, 100, 55, 60)]
  pattern = on_150_mm(
    sides
      + [open(55, 60, 55, 0), open(55, 60, 0, 87.5), open(95, 60, 95, 0), open(95, 60, 150, 87.5)]
      + [open(75, 100, 0, 137.5), open(75, 100, 150, 137.5)]
  )

  expect report_on(pattern).verdict is :impossible([conflict]) and conflict.flaw == :layers_collide
  expect not folds(pattern)
}

test "so are a mountain and a valley with an open piece between them" {
  pattern = upright([75]).in_pieces(3).spelled("M?V")
  expect report_on(pattern).verdict is :impossible([conflict])
    and (conflict.flaw, conflict.spot.creases) == (:layers_collide, [0, 1, 2])
}

test "a fixed crease decides a stretch that it shares, even against its leaning" {
  pattern = on_150_mm([open(75, 0, 75, 50), open(75, 30, 75, 150)])
  expect report_on(pattern.spelled("Mv")).notices.map(notice => (notice.kind, notice.creases))
    == [(:doubled, [0, 1])]

  (from, to) = (point(75, 0), point(75, 150))
  expect pattern.spelled("Mv").stretches()
    == [Stretch { from, to, creases: [0, 1], fold: :mountain, is_reversed: true }]
  expect pattern.spelled("mv").chosen() is "M" | "V"
}

test "an open crease is never left flat" {
  expect report_on(on_150_mm([open(75, 0, 75, 100)])).verdict is :impossible([conflict])
    and conflict.flaw == :odd_creases
  expect report_on(on_150_mm([open(75, 0, 75, 149.9)])).verdict
    is :undecided(:doubtful_vertices([_]))
}

test "a choice that grazes doesn't count as folding" {
  expect report_on(upright([10.04, 20, 100]).spelled("VV?")).verdict is :undecided(:grazing(_))
  expect upright([10.04, 20, 100]).spelled("Vv?").chosen() is "M!M" | "M!V"
}

// The first wedge is narrower than its neighbors. `flag` explains a slip of up to 2.4 mm.
test "a vertex is doubtful if some choice passes with the wider allowance" {
  slip = each(2.0, 3.0)
  ends = [(150.0, 75.0), (75.0 + slip, 150.0), (0.0, 75.0 + slip), (75.0, 0.0)]
  verdict = report_on(on_150_mm(ends.map(((x, y)) => open(75, 75, x, y))).spelled("MM??")).verdict
  expect (verdict is :undecided(:doubtful_vertices([_]))) == (slip == 2.0)
  expect (verdict is :impossible([conflict]) and conflict.flaw == :trapped_wedge) == (slip == 3.0)
}

test "the folds that are chosen for a Miura fold also fold when they're fixed" {
  pattern = miura().with_folds(_ => :open)
  :folds(stacking) = report_on(pattern).verdict else panic("it should fold")
  expect stacking.stretches.size == 420
    and report_on(redrawn(pattern, stacking)).verdict is :folds(_)
}

test "no more creases are reversed than have to be" {
  expect four_arms().spelled("mmmv").chosen() is "V!MV!V" | "V!MMM!" | "MV!V!V" | "MV!MM!"
  expect upright([60, 90]).spelled("vv").chosen() is "M!V" | "VM!"
  expect upright([40, 110]).spelled("vv").chosen() == "VV"
}

test "a stretch counts as one reversal, however many pieces it's in" {
  mountains = [
    open(0, 75, 60, 75),
    open(90, 75, 150, 75),
    open(60, 75, 60, 150),
    open(90, 0, 90, 75),
  ]
  valleys = [open(60, 0, 60, 75), open(90, 75, 90, 150)]
  pieces = [open(60, 75, 70, 75), open(70, 75, 80, 75), open(80, 75, 90, 75)]
  pattern = on_150_mm(mountains[..] + valleys + pieces).spelled("mmmmvvvvv")
  expect folds(pattern) and pattern.stretches().size == 7

  (from, to) = (point(60, 75), point(90, 75))
  expect pattern.stretches().filter(stretch => stretch.is_reversed)
    == [Stretch { from, to, creases: [6, 7, 8], fold: :mountain, is_reversed: true }]
}

test "just the mistakes in a Miura fold are reversed" {
  mistakes = each<List<(Int, Int)>>([], [(3, 3), (7, 8), (12, 5)])
  wrong = mistakes.map(((i, j)) => (zigzag(i, j), zigzag(i, j + 1)))
  drawn = miura().creases
  pattern = miura().with_folds(at => {
    is_wrong = wrong.has((drawn[at].from, drawn[at].to))
    if (drawn[at].fold == :mountain) != is_wrong { Fold.leans_mountain } else { Fold.leans_valley }
  })

  stretches = pattern.stretches()
  reversed = stretches.filter(stretch => stretch.is_reversed).flat_map(stretch => stretch.creases)
  expect stretches.size == 420 and reversed.map(at => (drawn[at].from, drawn[at].to)) == wrong
}

test "a bend that's slight enough to pass still parts two stretches, which get one fold" {
  x = each(75.001, 75.002)
  bent = on_150_mm([open(75, 0, x, 75), open(x, 75, 75, 150)]).spelled("v?")
  expect bent.stretches().all(stretch => stretch.fold == :valley)
  expect bent.stretches().size == if x == 75.001 { 1 } else { 2 }
}
