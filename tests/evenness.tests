// Compares each page's lines with a search through every way to break them.
import pageturns { Page, Settings, Span, Unit, paginate }
import random
import ./sketches { sized, sketch }

// Where each line ends, for units that take one page.
fn line_ends(units: [Unit], width: Int, height: Int) -> List<Int> {
  settings = Settings { page_width: width, page_height: height, turn_time: 2s }
  [page] = paginate(units, settings) else panic("one page")
  page.lines.map(line => line.units.end)
}

// These make a page that's 10 wide and 9 high a tight one.
fn uneven_bars() -> List<Unit> {
  sized([(3, 1), (4, 3), (3, 1), (3, 3), (5, 1), (2, 3), (5, 1), (2, 2), (4, 1), (3, 1)])
}

test "a tight page doesn't leave bars alone where more even lines fit" {
  var bars = uneven_bars()
  expect line_ends(bars, 10, 9) == [3, 6, 8, 10]

  bars[9].ends_line = true
  expect line_ends(bars + bars + bars, 10, 27) == [3, 6, 8, 10, 13, 16, 18, 20, 23, 26, 28, 30]
}

test "a tight page's preview is broken into lines along with its own units" {
  var bars = uneven_bars() + sized([(10, 6)])
  bars[7].pause = 1s
  settings = Settings { page_width: 10, page_height: 9, turn_time: 2s }
  expect sketch(bars, settings) == "1-8(9-10) !1s 9-11"
  expect paginate(bars, settings)[0].lines.map(line => (line.units.end, line.preview.end))
    == [(3, 8), (6, 8), (8, 8), (8, 10)]
}

test "a tight page keeps the lines that it's always had, where others are only as even" {
  // Lines that end at 2, 3, 5 and 7 are just as even, and lower.
  first = sized([(5, 2), (2, 2), (5, 1), (3, 3), (5, 2), (3, 3), (5, 4)])
  expect line_ends(first, 10, 11) == [1, 3, 5, 7]

  // Lines that end at 3, 4 and 7 are just as even, and higher.
  second = sized([(2, 1), (5, 4), (2, 4), (2, 2), (5, 3), (2, 3), (2, 3)])
  expect line_ends(second, 10, 9) == [1, 4, 7]
}

test "a page's lines are the most even of all that fit" (seed: u64) {
  var rng = random.new(seed)
  for _ in 0..100 {
    // On a fine scale, the lines that compete differ by very little.
    scale = if rng.below(2) == 0 { 1 } else { 400_000_000 }
    settings = Settings {
      page_width: (4 + rng.below(6)) * scale,
      page_height: 3 + rng.below(6),
      turn_time: 2s,
      max_preview: rng.below(5),
    }

    units = List.filled_by(20, _ => Unit {
      width: (1 + rng.below(4)) * scale - rng.below(min(scale, 3)),
      height: 1 + rng.below(3),
      pause: rng.below(2) * 1s,
      ends_line: rng.below(10) == 0,
    })

    for page in paginate(units, settings) { expect_even(units, settings, page) }
  }
}

test "a page gets the most even lines that fit, however little height it has to spare" (seed: u64) {
  var rng = random.new(seed)
  for _ in 0..10 {
    scale = if rng.below(2) == 0 { 1 } else { 1_000_000 }
    units = List.filled_by(12, _ => Unit {
      width: rng.below(6),
      height: rng.below(5 * scale),
      ends_line: rng.below(10) == 0,
    })

    // The page is just as high as one of the lowest ways to break the units.
    var settings = Settings { page_width: 10, page_height: 0, turn_time: 2s }
    heights = all_ways(units, settings, Span { start: 0, end: 12 }).map(way => way.height).sorted()
    settings.page_height = heights[rng.below(min(heights.size, 20))]
    for page in paginate(units, settings) { expect_even(units, settings, page) }
  }
}

fn expect_even(units: [Unit], settings: Settings, page: Page) {
  total = page.lines.sum(line => {
    end = if line.preview.is_empty() { line.units.end } else { line.preview.end }
    raggedness(units, settings, end, line.width)
  })

  ways = all_ways(units, settings, Span { start: page.units.start, end: page.preview.end })
  expect page.lines.sum(line => line.height) <= settings.page_height
  expect ways.filter(way => way.height <= settings.page_height).map(way => way.raggedness).min()
    == total
}

data Way { raggedness: i128, height: Int }

// Measures every way to break these units into lines, whether or not it fits the page's height.
fn all_ways(units: [Unit], settings: Settings, shown: Span) -> List<Way> {
  if shown.is_empty() { return [Way { raggedness: 0, height: 0 }] }
  var ways = List<Way>()
  for end in shown.start + 1..=shown.end {
    line = units[shown.start..end]
    width = line.sum(unit => unit.width)
    if width > settings.page_width { break }

    height = line.map(unit => unit.height).max() else panic("a line has a unit")
    for rest in all_ways(units, settings, Span { ..shown, start: end }) {
      ways.push(Way {
        raggedness: raggedness(units, settings, end, width) + rest.raggedness,
        height: height + rest.height,
      })
    }

    if units[end - 1].ends_line { break }
  }

  ways
}

// The square of a line's spare width, unless it ends a paragraph or the material.
fn raggedness(units: [Unit], settings: Settings, end: Int, width: Int) -> i128 {
  spare = i128(settings.page_width - width)
  if end == units.size or units[end - 1].ends_line { 0 } else { spare * spare }
}
