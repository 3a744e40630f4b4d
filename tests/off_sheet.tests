// Creases may run far past the sheet, and meet each other there in any way.

import /paper/drawing { Crease, Fold }
import /paper/plane { point }
import ./judge { folds, report_on }
import ./patterns { on_150_mm, turned_and_rounded }

test "a fan folds, though its lines almost meet 40 mm from the sheet" {
  creases = List.filled_by(14, at => {
    angle = (72.5 + 2.5 * F64(at)).to_radians()
    ends = [-20.0, 300.0].map(reach => {
      turned_and_rounded(point(75, -40) + point(angle.cos(), angle.sin()) * reach, 0.0, 100.0)
    })

    Crease { from: ends[0], to: ends[1], fold: Fold.all[at % 2] }
  })

  report = report_on(on_150_mm(creases))
  expect folds(on_150_mm(creases)) and report.faces.size == 15
  expect report.notices.all(notice => notice.kind == :off_sheet)
  expect report.notices.flat_map(notice => notice.creases) == List.filled_by(14, crease => crease)
}
