import math { tau }
import ./drawing { Crease }
import ./joining { join_lines }
import ./plane { point }
import /tests/patterns { Pattern, mountain, on_square, polygon, rectangle, valley }

fn notices_of(pattern: Pattern) -> List<Notice> {
  drawing = pattern.drawing()
  find_notices(drawing, join_lines(drawing, _ => {}), pattern.mesh(), _ => {})
}

test "lines that meet exactly need no notice" {
  expect notices_of(on_square([mountain(0, 0, 1, 1), valley(0, 0.7, 1, 0.1)])) == []
}

// The sheet is 200 wide, so lines are joined up to 0.002 apart, and flagged up to 0.2.
test "a gap is joined or flagged by its size, and its place is given in her units" (step: u8) {
  gap = 1e-7 * 1.0585.powi(Int(step))  // This goes up to 0.197.
  tip = each(point(100, 50 - gap), point(100 + gap, 50 - gap))
  pattern = Pattern {
    outline: rectangle(200, 100),
    creases: [mountain(0, 50, 200, 50), valley(100, 0, tip.x, tip.y)],
  }

  [notice] = notices_of(pattern) else panic("there should be one notice")
  expect notice.kind == if gap <= 0.002 { :joined } else { :near_miss }
  expect notice.creases == [0, 1]
  expect notice.at.distance(tip) < 1e-9 and (notice.gap - gap).abs() < 1e-9
}

test "an end that's near two lines is flagged once, with the smaller gap" {
  (up, right) = each((2e-4, 6e-4), (6e-4, 2e-4))
  creases = [
    mountain(0, 0.5, 1, 0.5),
    mountain(0.5, 0, 0.5, 1),
    valley(0, 0, 0.5 - right, 0.5 - up),
  ]
  notice = notices_of(on_square(creases)).first_where(each => each.at.x < 0.5) else panic("none")
  expect notice.creases == [0, 1, 2] and (notice.gap - 2e-4).abs() < 1e-12
}

test "a gap that's plain to see isn't flagged" {
  expect notices_of(on_square([mountain(0, 0.5, 1, 0.5), valley(0.5, 0, 0.5, 0.498)])) == []
}

test "an end near another end, a corner or the outline is reported" {
  (gap, kind) = each((4e-6, NoticeKind.joined), (4e-4, NoticeKind.near_miss))
  drawings: List<List<Crease>> = [
    [valley(0, 0.5, 0.5, 0.5), valley(0.5 + gap, 0.5, 1, 0.5)],
    [valley(gap, gap, 1, 1)],
    [valley(0.5, gap, 0.5, 1)],
  ]

  notices = notices_of(on_square(drawings[each(0..3)]))
  expect not notices.is_empty() and notices.all(notice => notice.kind == kind)
}

test "three lines that almost cross in one point are reported" {
  (gap, kind) = each((4e-6, NoticeKind.joined), (4e-4, NoticeKind.near_miss))
  creases = [valley(0, 0, 1, 1), valley(0, 1, 1, 0), valley(0.5 + gap, 0, 0.5 + gap, 1)]
  notices = notices_of(on_square(creases))
  expect not notices.is_empty()
  expect notices.all(notice => notice.kind == kind and notice.at.distance(point(0.5, 0.5)) < 1e-3)
}

test "an outline that almost touches itself is flagged, but a finely drawn curve isn't" {
  slit = polygon([(0, 0), (1, 0), (1, 1), (0.5004, 1), (0.5, 0.5), (0.5, 1), (0, 1)])
  notices = notices_of(Pattern { outline: slit, creases: [] })
  expect notices.size == 2
  expect notices.all(notice => notice.kind == :near_miss and notice.at.y == 1.0)

  circle = List.filled_by(4000, at => {
    angle = tau * F64(at) / 4000.0
    point(angle.cos(), angle.sin())
  })

  expect notices_of(Pattern { outline: circle, creases: [] }) == []
}

test "each crease that's left out is reported" {
  notices = notices_of(on_square([
    valley(0.5, 0.25, 0.5, 0.25),
    valley(-1, 0.5, 2, 0.5),
    valley(0, 0, 1, 0),
    valley(0, 0.5, 1, 0.5),
  ]))

  expect notices.map(notice => (notice.kind, notice.creases, notice.at)) == [
    (:too_short, [0], point(0.5, 0.25)),
    (:off_sheet, [1], point(-0.5, 0.5)),
    (:on_outline, [2], point(0.5, 0)),
    (:doubled, [1, 3], point(0.5, 0.5)),
  ]
}
