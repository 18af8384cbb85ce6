// A page holds four lines of one bar each.
const sheet = Settings { page_width: 10, page_height: 4, turn_time: 2s }
const spreads = Settings { ..sheet, view: :spreads }
const booklet = Settings { ..sheet, view: :booklet }

// Makes a bar for each digit, which is the pause after it in seconds.
fn bars(pauses: Str) -> List<Unit> {
  pauses.bytes.map(digit => Unit { width: 10, height: 1, pause: Int(digit - '0') * 1s })
}

// Lays some bars out, and writes their pauses with _ for a blank page, ( ) around a preview, |
// between facing pages, / for a turn and ! for a hurried one.
fn sketch(pauses: Str, settings: Settings) -> Text {
  var text = ""
  for page in paginate(bars(pauses), settings) {
    text.add(if page.is_blank() { "_" } else { pauses[page.units.start..page.units.end] })
    if not page.preview.is_empty() { text.add("({pauses[page.preview.start..page.preview.end]})") }
    text.add(match page.after {
      :facing => " | "
      :turn => " / "
      :hurried_turn(_) => " ! "
      :end => ""
    })
  }

  text
}

test "pages are full when any turn will do" {
  expect sketch("999999999", sheet) == "9999 / 9999 / 9"
  expect sketch("0000", sheet) == "0000"
  expect sketch("", sheet) == ""
}

test "a page is loosened to put its turn in a pause that's just long enough" {
  expect sketch("021100", sheet) == "02 / 1100"
}

test "an early turn is taken if a later one depends on it" {
  expect sketch("009990000", sheet) == "009 / 99 / 0000"
}

test "a page is never looser than is allowed, even to save a turn" {
  expect sketch("90010", Settings { ..sheet, min_fullness: 25 }) == "9 / 0010"
  expect sketch("90010", Settings { ..sheet, min_fullness: 26 }) == "9001 ! 0"
}

test "a page may be under the minimum if the next unit doesn't fit on it" {
  units = [Unit { width: 10, height: 1, pause: 2s }, Unit { width: 10, height: 4 }]
  pages = paginate(units, Settings { ..sheet, min_fullness: 100 })
  expect pages.map(page => page.after) == [:turn, :end]
}

test "a page isn't left under the minimum just to cover the pages more evenly" {
  // A narrow picture, two steps and a full-page picture, with time to turn after each of them.
  units = [(2, 6), (10, 4), (10, 2), (10, 10)].map(((width, height)) => Unit {
    width: Length(width),
    height: Length(height),
    pause: 2s,
  })

  pages = paginate(units, Settings { ..sheet, page_height: 10 })
  expect pages.map(page => page.lines.sum(line => line.height)) == [6, 6, 10]
}

test "a page isn't left under the minimum just to save a page" {
  steps = [(3, 0s), (2, 0s), (5, 2s), (5, 0s), (5, 2s), (4, 2s), (10, 0s)]
  units = steps.map(((height, pause)) => Unit { width: 10, height: Length(height), pause })
  pages = paginate(units, Settings { ..spreads, page_height: 10 })
  expect pages.map(page => page.lines.sum(line => line.height)) == [5, 5, 5, 9, 10]
  expect pages.map(page => page.after) == [:facing, :turn, :facing, :turn, :end]
}

test "a turn that has to be hurried takes the longest pause, and says what it's short by" {
  pages = paginate(bars("001000"), sheet)
  expect pages.map(page => (page.units.end, page.after)) == [(3, :hurried_turn(1s)), (6, :end)]
}

test "of two layouts that look alike, the one with the longer pause wins" {
  expect sketch("00920020000", sheet) == "009 / 2002 / 0000"
  expect sketch("00290020000", sheet) == "0029 / 002 / 0000"
}

test "the longer pause still wins when a page is measured in micrometers" {
  a4 = Settings { ..sheet, page_width: 210_000, page_height: 297_000 }
  (pauses, first_end) = each(("0092002000900090000", 3), ("0029002000900090000", 4))
  units = bars(pauses).map(bar => Unit { ..bar, width: 210_000, height: 70_000 })
  expect paginate(units, a4).map(page => page.units.end) == [first_end, 7, 11, 15, 19]
}

test "an endless pause doesn't hide the difference between earlier ones" {
  var units = bars("002900200000000")
  units[10].pause = Duration.from_seconds(Int.max_value())
  expect paginate(units, sheet).map(page => page.units.end) == [4, 7, 11, 15]

  (units[2].pause, units[3].pause) = (9s, 2s)
  expect paginate(units, sheet).map(page => page.units.end) == [3, 7, 11, 15]
}

test "turns that can never have enough time still take the longest pauses" {
  never_enough = Settings { ..sheet, turn_time: Duration.from_seconds(Int.max_value()) }
  expect sketch("09000900090000", never_enough) == "09(00) ! 0009 ! 0009 ! 0000"
}

test "a unit that's larger than a page is refused" {
  large = each(Unit { width: 11, height: 1 }, Unit { width: 1, height: 5 })
  expect paginate(bars("00") + [large, large], sheet) fails UnitTooLarge { index: 2 }
  expect "{UnitTooLarge { index: 2 }}" == "the unit at index 2 is wider or taller than a page"
}

test "a line gives its units and its size" {
  words = [Unit { width: 4, height: 1 }, Unit { width: 5, height: 2 }, Unit { width: 3, height: 1 }]
  lines = paginate(words, sheet)[0].lines
  expect lines.map(line => (line.width, line.height)) == [(9, 2), (3, 1)]
  expect lines[0].units.slice(["Good", "night", "all"]) == ["Good", "night"]
}

test "a break between facing pages needs no pause" {
  expect sketch("00000000", spreads) == "0000 | 0000"
  expect sketch("0000090000", spreads) == "000 | 009 / 0000"
  expect sketch("000000000", spreads) == "0000 | 000(0) ! 00"
}

test "a booklet's first page is turned, and its second faces its third" {
  expect sketch("00900000000", booklet) == "009 / 0000 | 0000"
}

test "a page is left blank to bring a turn forward" {
  expect sketch("00900000000", spreads) == "009 | _ / 0000 | 0000"
  expect sketch("00900000000", Settings { ..spreads, allows_blanks: false })
    == "0090 | 000(0) ! 0000"
}

test "a booklet starts with a blank page if that saves a hurried turn" {
  expect sketch("00000000", booklet) == "_ / 0000 | 0000"
}

test "looser pages are better than a blank one" {
  expect sketch("000900000000", spreads) == "00 | 09 / 0000 | 0000"
}

test "a hurried turn has as long a preview as fits and is allowed" {
  expect sketch("010009", sheet) == "01(00) ! 0009"
  expect sketch("010009", Settings { ..sheet, max_preview: 1 }) == "01(0) ! 0009"
  expect sketch("010009", Settings { ..sheet, max_preview: 99 }) == "01(00) ! 0009"
  expect sketch("010009", Settings { ..sheet, max_preview: 0 }) == "01 ! 0009"
}

test "room is left for a preview, unless that makes the turns more hurried" {
  expect sketch("0000000", sheet) == "000(0) ! 0000"
  expect sketch("0000000", Settings { ..sheet, max_preview: 0 }) == "0000 ! 000"
  expect sketch("0001000", sheet) == "0001 ! 000"
  expect sketch("00000000", sheet) == "0000 ! 0000"
}

test "a blank page before a hurried turn holds its preview" {
  expect sketch("00100000000", spreads) == "001 | _(00) ! 0000 | 0000"
}

test "a preview may share a line with the page's last units" {
  word = Unit { width: 3, height: 4 }
  [page, _] =
    paginate([word, Unit { ..word, pause: 1s }, word, word], sheet) else panic("two pages")
  expect page.lines == [
    Line {
      units: Span { start: 0, end: 2 },
      preview: Span { start: 2, end: 3 },
      width: 9,
      height: 4,
    },
  ]
}

test "the lines that hold only a preview are at the foot of the page" {
  lines = paginate(bars("010009"), sheet)[0].lines
  expect lines.map(line => (line.units.slice("abcdef".bytes), line.preview.slice("abcdef".bytes)))
    == [("a", ""), ("b", ""), ("", "c"), ("", "d")]
}

test "the defaults are those that README.md gives" {
  expect sheet
    == Settings { ..sheet, view: :single, min_fullness: 50, allows_blanks: true, max_preview: 2 }
  expect Unit { width: 1, height: 1 }
    == Unit { width: 1, height: 1, pause: 0s, ends_line: false, keeps_with_next: false }
}

test "the example in README.md is laid out as it shows" {
  var units = List.filled(20, Unit { width: 45, height: 60 })
  units[10].pause = 3s

  pages = paginate(units, Settings { page_width: 180, page_height: 250, turn_time: 2s })
  expect pages.map(page => page.lines.map(line => line.units.end)) == [[3, 7, 11], [15, 19, 20]]
  expect pages.map(page => page.after) == [:turn, :end]
}
