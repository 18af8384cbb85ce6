// Examples of material that's read straight through.
import ./tests/sketches { bars, booklet, sheet, sketch, spreads, with_pauses }

test "pages are full when any turn will do" {
  expect sketch(with_pauses("999999999"), sheet) == "1-4 / 5-8 / 9-9"
  expect sketch(with_pauses("0000"), sheet) == "1-4"
  expect sketch(with_pauses(""), sheet) == ""
}

test "a page is loosened to put its turn in a pause that's just long enough" {
  expect sketch(with_pauses("021100"), sheet) == "1-2 / 3-6"
}

test "an early turn is taken if a later one depends on it" {
  expect sketch(with_pauses("009990000"), sheet) == "1-3 / 4-5 / 6-9"
}

test "a page is never looser than is allowed, even to save a turn" {
  expect sketch(with_pauses("90010"), Settings { ..sheet, min_fullness: 25 }) == "1-1 / 2-5"
  expect sketch(with_pauses("90010"), Settings { ..sheet, min_fullness: 26 }) == "1-4 !1s 5-5"
}

test "a page's fullness goes by its tightest lines, even where looser ones would reach a pause" {
  var units = List.filled(20, Unit { width: 45, height: 60 })
  units[7].pause = 3s

  // The first eight units need two lines, which fill 48% of the page.
  settings = Settings { page_width: 180, page_height: 250, turn_time: 2s }
  expect sketch(units, settings) == "1-15(16-16) !2s 16-20"
  expect sketch(units, Settings { ..settings, min_fullness: 48 }) == "1-8 / 9-20"
}

test "a page may be under the minimum if the next unit doesn't fit on it" {
  units = [Unit { width: 10, height: 10, pause: 2s }, Unit { width: 10, height: 40 }]
  pages = paginate(units, Settings { ..sheet, min_fullness: 100 })
  expect pages.map(page => page.after) == [:turn, :end]
}

test "a page isn't left under the minimum just to cover the pages more evenly" {
  // A narrow picture, two steps and a full-page picture, with time to turn after each of them.
  units = [(2, 6), (10, 4), (10, 2), (10, 10)].map(((width, height)) => Unit {
    width: Length(width),
    height: Length(height),
    pause: 2s,
  })

  pages = paginate(units, Settings { ..sheet, page_height: 10 })
  expect pages.map(page => page.lines.sum(line => line.height)) == [6, 6, 10]
}

test "a page isn't left under the minimum just to save a page" {
  steps = [(3, 0s), (2, 0s), (5, 2s), (5, 0s), (5, 2s), (4, 2s), (10, 0s)]
  units = steps.map(((height, pause)) => Unit { width: 10, height: Length(height), pause })
  pages = paginate(units, Settings { ..spreads, page_height: 10 })
  expect pages.map(page => page.lines.sum(line => line.height)) == [5, 5, 5, 9, 10]
  expect pages.map(page => page.after) == [:facing, :turn, :facing, :turn, :end]
}

test "a turn that has to be hurried takes the longest pause, and says what it's short by" {
  pages = paginate(with_pauses("001000"), sheet)
  expect pages.map(page => (page.units.end, page.after)) == [(3, :hurried_turn(1s)), (6, :end)]
}

test "one very hurried turn beats two slightly hurried ones" {
  var units = bars(11, 0s)
  (units[2].pause, units[6].pause, units[7].pause) = (1.9s, 1.9s, 2s)
  expect sketch(units, sheet) == "1-4 !2s 5-8 / 9-11"
}

test "of two layouts that look alike, the one with the longer pause wins" {
  expect sketch(with_pauses("00920020000"), sheet) == "1-3 / 4-7 / 8-11"
  expect sketch(with_pauses("00290020000"), sheet) == "1-4 / 5-7 / 8-11"
}

test "the longer pause still wins when a page is measured in micrometers" {
  a4 = Settings { ..sheet, page_width: 210_000, page_height: 297_000 }
  (pauses, first_end) = each(("0092002000900090000", 3), ("0029002000900090000", 4))
  units = with_pauses(pauses).map(bar => Unit { ..bar, width: 210_000, height: 70_000 })
  expect paginate(units, a4).map(page => page.units.end) == [first_end, 7, 11, 15, 19]
}

test "an endless pause doesn't hide the difference between earlier ones" {
  var units = with_pauses("002900200000000")
  units[10].pause = Duration.from_seconds(Int.max_value())
  expect paginate(units, sheet).map(page => page.units.end) == [4, 7, 11, 15]

  (units[2].pause, units[3].pause) = (9s, 2s)
  expect paginate(units, sheet).map(page => page.units.end) == [3, 7, 11, 15]
}

test "turns that can never have enough time still take the longest pauses" {
  forever = Duration.from_seconds(Int.max_value())
  never_enough = Settings { ..sheet, turn_time: forever }
  expect sketch(with_pauses("09000900090000"), never_enough)
    == "1-2(3-4) !{forever - 9s} 3-6 !{forever - 9s} 7-10 !{forever - 9s} 11-14"
}

test "a unit that's larger than a page is refused" {
  large = each(Unit { width: 11, height: 1 }, Unit { width: 1, height: 41 })
  expect paginate(with_pauses("00") + [large, large], sheet) fails UnitTooLarge { index: 2 }
  expect "{UnitTooLarge { index: 2 }}" == "the unit at index 2 is wider or taller than a page"
}

test "a line gives its units and its size" {
  words = [Unit { width: 4, height: 1 }, Unit { width: 5, height: 2 }, Unit { width: 3, height: 1 }]
  lines = paginate(words, sheet)[0].lines
  expect lines.map(line => (line.width, line.height)) == [(9, 2), (3, 1)]
  expect lines[0].units.slice(["Good", "night", "all"]) == ["Good", "night"]
}

test "a break between facing pages needs no pause" {
  expect sketch(with_pauses("00000000"), spreads) == "1-4 | 5-8"
  expect sketch(with_pauses("0000090000"), spreads) == "1-3 | 4-6 / 7-10"
  expect sketch(with_pauses("000000000"), spreads) == "1-4 | 5-7(8-8) !2s 8-9"
}

test "a booklet's first page is turned, and its second faces its third" {
  expect sketch(with_pauses("00900000000"), booklet) == "1-3 / 4-7 | 8-11"
}

test "a page is left blank to bring a turn forward" {
  expect sketch(with_pauses("00900000000"), spreads) == "1-3 | _ / 4-7 | 8-11"
  expect sketch(with_pauses("00900000000"), Settings { ..spreads, allows_blanks: false })
    == "1-4 | 5-7(8-8) !2s 8-11"
}

test "a booklet starts with a blank page if that saves a hurried turn" {
  expect sketch(with_pauses("00000000"), booklet) == "_ / 1-4 | 5-8"
}

test "looser pages are better than a blank one" {
  expect sketch(with_pauses("000900000000"), spreads) == "1-2 | 3-4 / 5-8 | 9-12"
}

test "a hurried turn has as long a preview as fits and is allowed" {
  expect sketch(with_pauses("010009"), sheet) == "1-2(3-4) !1s 3-6"
  expect sketch(with_pauses("010009"), Settings { ..sheet, max_preview: 1 }) == "1-2(3-3) !1s 3-6"
  expect sketch(with_pauses("010009"), Settings { ..sheet, max_preview: 99 }) == "1-2(3-4) !1s 3-6"
  expect sketch(with_pauses("010009"), Settings { ..sheet, max_preview: 0 }) == "1-2 !1s 3-6"
}

test "room is left for a preview, unless that makes the turns more hurried" {
  expect sketch(with_pauses("0000000"), sheet) == "1-3(4-4) !2s 4-7"
  expect sketch(with_pauses("0000000"), Settings { ..sheet, max_preview: 0 }) == "1-4 !2s 5-7"
  expect sketch(with_pauses("0001000"), sheet) == "1-4 !1s 5-7"
  expect sketch(with_pauses("00000000"), sheet) == "1-4 !2s 5-8"
}

test "a blank page before a hurried turn holds its preview" {
  expect sketch(with_pauses("00100000000"), spreads) == "1-3 | _(4-5) !1s 4-7 | 8-11"
}

test "a preview may share a line with the page's last units" {
  word = Unit { width: 3, height: 40 }
  [page, _] =
    paginate([word, Unit { ..word, pause: 1s }, word, word], sheet) else panic("two pages")
  expect page.lines == [
    Line {
      units: Span { start: 0, end: 2 },
      preview: Span { start: 2, end: 3 },
      width: 9,
      height: 40,
    },
  ]
}

test "a unit with no size is enough for a preview" {
  var units = bars(8, 0s)
  units[4] = Unit { width: 0, height: 0 }
  expect sketch(units, sheet) == "1-4(5-5) !2s 5-8"
  expect paginate(units, sheet)[0].lines.last() == Line {
    units: Span { start: 3, end: 4 },
    preview: Span { start: 4, end: 5 },
    width: 10,
    height: 10,
  }
}

test "the lines that hold only a preview are at the foot of the page" {
  lines = paginate(with_pauses("010009"), sheet)[0].lines
  expect lines.map(line => (line.units.slice("abcdef".bytes), line.preview.slice("abcdef".bytes)))
    == [("a", ""), ("b", ""), ("", "c"), ("", "d")]
}

test "the defaults are those that README.md gives" {
  expect sheet
    == Settings { ..sheet, view: :single, min_fullness: 50, allows_blanks: true, max_preview: 2 }
  expect Unit { width: 1, height: 1 }
    == Unit { width: 1, height: 1, pause: 0s, ends_line: false, keeps_with_next: false }
}

test "the example in README.md is laid out as it shows" {
  var units = List.filled(20, Unit { width: 45, height: 60 })
  units[10].pause = 3s

  pages = paginate(units, Settings { page_width: 180, page_height: 250, turn_time: 2s })
  expect pages.map(page => page.lines.map(line => line.units.end)) == [[3, 7, 11], [15, 19, 20]]
  expect pages.map(page => page.after) == [:turn, :end]
}
