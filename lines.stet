// Works out how much fits on a page, and breaks one page's units into lines.

part of pageturns

// The units from `start` up to `end`, measured as one line. Each search here tries every last line
// that some units could have, by starting with an empty Row at their end and growing it backward.
data Row { start: Size, end: Size, width: Length = 0, height: Length = 0 }

// Adds the unit before the row. Returns false if it's before `first`, or can't share the line.
fn Row.grow(edit self, units: [Unit], settings: Settings, first: Size) -> Bool {
  proved require first <= @start and @is_measured(units, settings)
  claim @is_measured(units, settings) and @end == old @end
  claim first <= @start and @start == old @start - if result { 1 } else { 0 }
  claim if not result {
    every cut in first..@start { not is_line(units, settings, cut, @end) }
  }

  if @start <= first { return false }
  unit = units[@start - 1]
  if @width + unit.width > settings.page_width { return false }
  if unit.ends_line and @start < @end { return false }

  @start -= 1
  @width += unit.width
  @height = max(@height, unit.height)
  true
}

// Returns the least height that the first 0, 1, 2, … units from `start` need, for as long as they
// fit on a page. Filling each line in turn wouldn't find it, since ending a line early may let two
// tall units share the next.
fn least_heights(units: [Unit], settings: Settings, start: Size) -> List<Length> {
  require start <= units.size
  claim 1 <= result.size <= units.size - start + 1
  claim are_least_heights(units, settings, start, result)
  claim every end in start..units.size + 1 {
    fits_on_page(units, settings, start, end) == (end < start + result.size)
  }

  var heights: List<Length> = [0]
  for end in start + 1..units.size + 1 {
    invariant heights.size == end - start and are_least_heights(units, settings, start, heights)

    var least: Int = settings.page_height + 1, row = Row { start: end, end }
    while row.grow(units, settings, start) {
      invariant every room in 0..=settings.page_height {
        (least <= room) == any cut in row.start..end {
          is_line(units, settings, cut, end)
            and fits_in(units, settings, start, cut, room - tallest(units, cut, end))
        }
      }

      least = min(least, heights[row.start - start] + row.height)
    }

    if least > settings.page_height {
      proof no_more_fit(units, settings, start, end)
      break
    }

    heights.push(least)
  }

  heights
}

// The earliest that a page from some unit can end and reach the minimum, and the latest that it can
// end at all. If it can't reach the minimum, `full` is beyond `longest`.
data Reach { full: Size, longest: Size }

// Reads a page's reach off the least heights from `start`.
fn reach_from(units: [Unit], settings: Settings, start: Size, heights: [Length]) -> Reach {
  proved require start < units.size and units[start].fits_page(settings)
  proved require are_all_heights(units, settings, start, heights)
  claim result.is_measured(units, settings, start)

  var full = start + heights.size
  while full > start and settings.is_filled_by(heights[full - 1 - start]) { full -= 1 }

  prove if full > start {
    every end in start..full { not is_full_enough(units, settings, start, end) }
  } by {
    prove fits_in(units, settings, start, full - 1, heights[full - 1 - start])
    fewer_are_no_fuller(units, settings, start, full - 1)
  }

  Reach { full, longest: start + heights.size - 1 }
}

fn Settings.is_filled_by(self, height: Length) -> Bool {
  height * 100 >= @min_fullness * @page_height
}

// Breaks the units from `start` up to `end`, which have to fit on a page, into the most even lines
// that do. `heights` are the least heights from `start`.
//
// A quick draft comes first, and stands unless other lines are strictly more even. So it settles
// ties, and callers rely on the lines that it picks. Only a tight page is broken a second time, by
// a search that can be slow, and there the draft is the bound that cuts the search short.
fn break_lines(
  units: [Unit],
  settings: Settings,
  start: Size,
  end: Size,
  heights: [Length],
) -> List<Row> {
  require start <= end <= units.size
  proved require fits_on_page(units, settings, start, end)
  proved require are_all_heights(units, settings, start, heights)
  claim are_fitting_lines(units, settings, start, end, result)
  claim not can_beat(units, settings, start, end, total_raggedness(units, settings, result))

  proof all_fit_a_line(units, settings, start, end, settings.page_height)
  evenest = evenest_lines(units, settings, start, end)

  draft = draft_lines(units, settings, start, end, heights, evenest)
  to_beat = draft.sum(row => row.raggedness(units, settings))
  proof totals_agree(units, settings, draft)
  proof limits_are_met(units, settings, start, end, settings.page_height, to_beat - 1)

  // A page is tight if it's too low for the most even lines of all. On any other, the draft has
  // them.
  if to_beat <= evenest[end - start].raggedness { return draft }
  more_even_lines(units, settings, start, end, heights, evenest, to_beat) else draft
}

// Finds lines that fit, by taking the most promising row each time, from the foot upward. How it
// ranks the rows decides which of several equally even ways a page gets. No claim covers that, but
// tests/record.tests does.
fn draft_lines(
  units: [Unit],
  settings: Settings,
  start: Size,
  end: Size,
  heights: [Length],
  evenest: [Totals],
) -> List<Row> {
  proved require are_bounds(units, settings, start, end, heights, evenest)
  claim are_fitting_lines(units, settings, start, end, result)

  var rows = List<Row>(), room = settings.page_height, at = end
  while at > start {
    invariant start <= at <= end and are_lines(units, settings, at, end, rows.reversed())
    invariant rows.sum(row => row.height) + room == settings.page_height
    invariant fits_in(units, settings, start, at, room)

    var best: Row? = none, least = (i128(0), false), row = Row { start: at, end: at }
    while row.grow(units, settings, start) {
      invariant if best is some(found) {
        start <= found.start < at
          and found.end == at
          and found.is_measured(units, settings)
          and fits_in(units, settings, start, found.start, room - found.height)
      } else {
        every cut in row.start..at {
          not fits_in(units, settings, start, cut, room - tallest(units, cut, at))
        }
      }

      leaves_room = heights[row.start - start] + row.height <= room
      lines = evenest[row.start - start].followed_by(row, units, settings)

      // Of rows that promise equally even lines, one whose lines would be too tall can't keep its
      // promise. A tie after that goes to the longer row, so that a unit with no width doesn't get
      // a line to itself.
      rank = (lines.raggedness, lines.height > room)
      if leaves_room and (best is none or rank <= least) {
        best = row
        least = rank
      }
    }

    chosen = best else panic("the units were measured to fit in the room that's left")
    rows.push(chosen)
    room -= chosen.height
    at = chosen.start
  }

  rows.reversed()
}

// What some lines add up to. The height only serves the draft's ties, between rows that promise
// equally even lines. Whether lines can fit is decided by `least_heights`.
data Totals { raggedness: i128 = 0, height: i128 = 0 }

fn Totals.followed_by(self, row: Row, units: [Unit], settings: Settings) -> Totals {
  proved require row.start < row.end and row.is_measured(units, settings)

  Totals { raggedness: @raggedness + row.raggedness(units, settings), height: @height + row.height }
}

// Measures the most even lines for the first 0, 1, 2, … units from `start`, whether or not they fit
// on a page. Of several ways that are equally even, it takes the one that needs the least height.
fn evenest_lines(units: [Unit], settings: Settings, start: Size, end: Size) -> List<Totals> {
  require start <= end <= units.size
  proved require every at in start..end { units[at].width <= settings.page_width }
  claim result.size == end - start + 1
  claim are_evenest(units, settings, start, result)

  var evenest: List<Totals> = [Totals {}]
  for at in start + 1..end + 1 {
    invariant evenest.size == at - start and are_evenest(units, settings, start, evenest)

    var best: Totals? = none, row = Row { start: at, end: at }
    while row.grow(units, settings, start) {
      invariant (best is none) == (row.start == at)
      invariant if best is some(found) {
        found.is_best_from(units, settings, start, evenest, row.start, at)
      }

      lines = evenest[row.start - start].followed_by(row, units, settings)
      if best is some(least)
          and (least.raggedness, least.height) <= (lines.raggedness, lines.height) {
        continue
      }

      best = lines
    }

    chosen = best else panic("every unit fits on a line")
    evenest.push(chosen)
  }

  evenest
}

// The spare width is squared, so that several small gaps are better than one large one. The last
// line of a paragraph, or of all the material, is expected to be short.
fn Row.raggedness(self, units: [Unit], settings: Settings) -> i128 {
  proved require @start < @end and @is_measured(units, settings)
  claim result == raggedness(units, settings, @start, @end)
  claim 0 <= result <= 1 << 64

  if @end == units.size or units[@end - 1].ends_line { return 0 }
  spare = i128(settings.page_width - @width)
  spare * spare
}
