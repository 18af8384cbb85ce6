// The terms that the claims are written in. They're never compiled, and call none of the code.

part of pageturns

// Whether the units from `start` up to `end` may be set as one line.
spec fn is_line(units: [Unit], settings: Settings, start: Int, end: Int) -> Bool {
  0 <= start < end <= units.size
    and units[start..end].sum(unit => unit.width) <= settings.page_width
    and every at in start..end - 1 { not units[at].ends_line }
}

spec fn tallest(units: [Unit], start: Int, end: Int) -> Int {
  decreases end - start
  claim result >= 0
  claim if 0 <= start and end <= units.size {
    every at in start..end { units[at].height <= result }
  }

  if not (0 <= start < end <= units.size) { return 0 }
  max(units[start].height, tallest(units, start + 1, end))
}

// Whether there's any way to break these units into lines that are no higher than `room` in all.
spec fn fits_in(units: [Unit], settings: Settings, start: Int, end: Int, room: Int) -> Bool {
  decreases end - start
  claim if result { room >= 0 }

  if end <= start { return room >= 0 }
  any cut in start..end {
    is_line(units, settings, cut, end)
      and fits_in(units, settings, start, cut, room - tallest(units, cut, end))
  }
}

spec fn fits_on_page(units: [Unit], settings: Settings, start: Int, end: Int) -> Bool {
  fits_in(units, settings, start, end, settings.page_height)
}

// Whether the units need at least the share of a page's height that the settings ask for.
spec fn is_full_enough(units: [Unit], settings: Settings, start: Int, end: Int) -> Bool {
  every room in 0..=settings.page_height {
    if fits_in(units, settings, start, end, room) {
      room * 100 >= settings.min_fullness * settings.page_height
    }
  }
}

// Whether no page is blank, and none but the last is under the minimum, for any reason.
spec fn are_all_full(units: [Unit], settings: Settings, pages: [Span]) -> Bool {
  every page in pages {
    page.start < page.end
      and (page.end == units.size or is_full_enough(units, settings, page.start, page.end))
  }
}

// Whether the reader has to turn a page to see the next one. Pages are numbered from 0.
spec fn is_turned(view: View, number: Int) -> Bool {
  match view {
    :single => true
    :spreads => number % 2 == 1
    :booklet => number % 2 == 0
  }
}

// Whether a page from `start` with every unit that fits wouldn't be the last, would still be under
// the minimum, and would end in a run of marked units whose first is at `end`.
spec fn ends_before_marks(units: [Unit], settings: Settings, start: Int, end: Int) -> Bool {
  opaque

  0 <= start < end < units.size
    and not units[end - 1].keeps_with_next
    and any foot in end + 1..units.size {
      fits_on_page(units, settings, start, foot)
        and not fits_on_page(units, settings, start, foot + 1)
        and not is_full_enough(units, settings, start, foot)
        and every at in end..foot { units[at].keeps_with_next }
    }
}

spec fn is_allowed_page(
  units: [Unit],
  settings: Settings,
  turned: Bool,
  start: Int,
  end: Int,
) -> Bool {
  if not (0 <= start <= end <= units.size and start < units.size) { return false }
  if start == end {
    return settings.allows_blanks and turned and settings.view is not :single
  }

  fits_on_page(units, settings, start, end)
    and (end == units.size
      or not fits_on_page(units, settings, start, end + 1)
      or is_full_enough(units, settings, start, end)
      or ends_before_marks(units, settings, start, end))
}

// Whether a page is only under the minimum because it's blank or the last, or because all that
// could be added to it is marked, and wouldn't get it to the minimum or the end of the material.
spec fn is_as_full_as_allowed(units: [Unit], settings: Settings, page: Span) -> Bool {
  page.start == page.end
    or is_full_enough(units, settings, page.start, page.end)
    or every foot in page.end + 1..=units.size {
      if fits_on_page(units, settings, page.start, foot) {
        foot < units.size
          and not is_full_enough(units, settings, page.start, foot)
          and units[foot - 1].keeps_with_next
          and not units[page.end - 1].keeps_with_next
      }
    }
}

// The units of each page, which is all that a rival layout has.
spec fn spans_of(pages: [Page]) -> [Span] { pages.map(page => page.units) }

// Whether the spans follow each other from `start` to `end`, with no gap and no overlap.
spec fn covers(spans: [Span], start: Int, end: Int) -> Bool {
  (spans.last()?.end else start) == end and every at, span in spans {
    span.start == if at == 0 { start } else { spans[at - 1].end }
  }
}

// The units that a reader of these lines performs, which leaves out the previews.
spec fn performed(lines: [Line]) -> [Int] {
  lines.flat_map(line => range_list(line.units.start, line.units.end))
}

// All that a reader of these lines sees, from the top of the page to its foot.
spec fn seen(lines: [Line]) -> [Int] {
  lines.flat_map(
    line => range_list(line.units.start, line.units.end)
      + range_list(line.preview.start, line.preview.end)
  )
}

// Whether the settings permit pages that hold these units.
spec fn is_layout(units: [Unit], settings: Settings, pages: [Span]) -> Bool {
  covers(pages, 0, units.size) and every number, page in pages {
    is_allowed_page(units, settings, is_turned(settings.view, number), page.start, page.end)
  }
}

// The layouts that the result has to be as good as. Unlike it, they may have blanks on the left.
spec fn is_rival(units: [Unit], settings: Settings, pages: [Span]) -> Bool {
  claim if is_layout(units, settings, pages) { result }

  covers(pages, 0, units.size) and every page in pages {
    is_allowed_page(units, settings, turned: true, start: page.start, end: page.end)
  }
}

spec fn is_route(units: [Unit], route: [Passage]) -> Bool {
  every passage in route { passage.start < passage.end <= units.size }
}

// Whether the passage at `at` goes straight on to the unit at `end` from the one before it. That
// may be the first unit of the next passage.
spec fn reads_on(route: [Passage], at: Int, end: Int) -> Bool {
  if not (0 <= at < route.size) { return false }
  route[at].start < end < route[at].end
    or (end == route[at].end and at + 1 < route.size and route[at + 1].start == end)
}

// The pause that the reader has, each time that the route reads on through a break at `end`.
spec fn pauses_at(units: [Unit], route: [Passage], end: Int) -> [Time] {
  opaque

  if not (0 < end < units.size) { return [] }
  if route.size == 0 { return [units[end - 1].pause] }
  pauses_in(route, end, units[end - 1].pause, route.size)
}

// Those in the first `count` passages, where `own` is the pause of the unit before the break.
spec fn pauses_in(route: [Passage], end: Int, own: Time, count: Int) -> [Time] {
  decreases count
  claim result.size <= max(count, 0)

  if count <= 0 { return [] }
  at = count - 1
  earlier = pauses_in(route, end, own, at)
  if not reads_on(route, at, end) { return earlier }
  earlier + [if end == route[at].end { max(own, route[at].pause) } else { own }]
}

spec fn shortest_of(pauses: [Time]) -> Time? {
  claim (result is none) == (pauses.size == 0)
  claim if result is some(shortest) {
    pauses.has(shortest) and every pause in pauses { shortest <= pause }
  }

  last = pauses.last() else return none
  min(shortest_of(pauses[..pauses.size - 1]) else last, last)
}

spec fn shortest_pause(units: [Unit], route: [Passage], end: Int) -> Time? {
  shortest_of(pauses_at(units, route, end))
}

// How many of the times that the route reads on through `end` are too short for a turn.
spec fn times_hurried(units: [Unit], settings: Settings, route: [Passage], end: Int) -> Int {
  pauses_at(units, route, end).count(pause => pause < settings.turn_time)
}

// Whether a page is ever turned without enough time. It has no shortest pause if the route never
// reads on from it.
spec fn is_hurried(settings: Settings, turned: Bool, shortest: Time?) -> Bool {
  turned and shortest is some(pause) and pause < settings.turn_time
}

// Whether the reader ever reads on to the unit at `end` when no pause that was given for that
// moment is long enough for a turn.
spec fn is_ever_short_of_time(
  units: [Unit],
  settings: Settings,
  route: [Passage],
  end: Int,
) -> Bool {
  0 < end < units.size
    and units[end - 1].pause < settings.turn_time
    and (route.size == 0 or any at in 0..route.size {
      reads_on(route, at, end) and (end < route[at].end or route[at].pause < settings.turn_time)
    })
}

// Whether the route jumps from the passage at `at` to the next.
spec fn is_jump(route: [Passage], at: Int) -> Bool {
  0 <= at < route.size - 1 and route[at + 1].start != route[at].end
}

// Whether a page that has to be turned ends between two units, which may be in either order.
spec fn has_turn_between(view: View, pages: [Span], from: Int, to: Int) -> Bool {
  any number in 0..pages.size {
    is_turned(view, number) and min(from, to) < pages[number].end <= max(from, to)
  }
}

spec fn needs_turn(view: View, route: [Passage], pages: [Span], at: Int) -> Bool {
  is_jump(route, at) and has_turn_between(view, pages, route[at].end - 1, route[at + 1].start)
}

// Every hurried turn that a performance makes, at the end of a page or in a jump.
spec fn hurried_turns(units: [Unit], settings: Settings, route: [Passage], pages: [Span]) -> Int {
  hurried_page_ends(units, settings, route, pages)
    + hurried_jumps(settings, route, pages, route.size)
}

// Those in the jumps that follow the first `count` passages.
spec fn hurried_jumps(settings: Settings, route: [Passage], pages: [Span], count: Int) -> Int {
  range_list(0, count).count(
    at => needs_turn(settings.view, route, pages, at) and route[at].pause < settings.turn_time
  )
}

spec fn hurried_page_ends(
  units: [Unit],
  settings: Settings,
  route: [Passage],
  pages: [Span],
) -> Int {
  range_list(0, pages.size).sum(number => {
    if is_turned(settings.view, number) {
      times_hurried(units, settings, route, pages[number].end)
    } else {
      0
    }
  })
}

// The same count, going by what the layout flags.
spec fn Layout.hurried_turns(self, units: [Unit], settings: Settings, route: [Passage]) -> Int {
  @jumps.count(jump => jump.kind is :hurried_turn(_))
    + @pages.sum(page => if page.after is :hurried_turn(_) {
      times_hurried(units, settings, route, page.units.end)
    } else {
      0
    })
}

// Whether the unit at `at` is marked, and there's a next one, but no page holds them both.
spec fn is_parted_pair(units: [Unit], pages: [Span], at: Int) -> Bool {
  0 <= at < units.size - 1
    and units[at].keeps_with_next
    and not pages.any(page => page.start <= at and at + 1 < page.end)
}

// How many of the first `count` units are parted from one that they're kept with.
spec fn parted_pairs(units: [Unit], pages: [Span], count: Int) -> Int {
  range_list(0, count).count(at => is_parted_pair(units, pages, at))
}

spec fn keeps_all_pairs(units: [Unit], pages: [Span]) -> Bool {
  every at in 0..units.size { not is_parted_pair(units, pages, at) }
}

// What's wrong with some pages. Times are in microseconds.
spec data Faults {
  hurried_turns: Int = 0,
  missing_time: Int = 0,
  blanks: Int = 0,
  underfull_pages: Int = 0,
  parted_pairs: Int = 0,
  missing_previews: Int = 0,
  jump_turns: Int = 0,
  pages: Int = 0,
  looseness: Int = 0,
  haste: Int = 0,
}

// A fault only matters if those that are listed before it are tied.
spec fn Faults.is_no_worse_than(self, other: Faults) -> Bool {
  (
    @hurried_turns,
    @missing_time,
    @blanks,
    @underfull_pages,
    @parted_pairs,
    @missing_previews,
    @jump_turns,
    @pages,
    @looseness,
    @haste,
  )
    <= (
      other.hurried_turns,
      other.missing_time,
      other.blanks,
      other.underfull_pages,
      other.parted_pairs,
      other.missing_previews,
      other.jump_turns,
      other.pages,
      other.looseness,
      other.haste,
    )
}

// The same, going only by the faults that are never accepted to keep a pair together.
spec fn Faults.is_no_graver_than(self, other: Faults) -> Bool {
  (@hurried_turns, @missing_time, @blanks, @underfull_pages)
    <= (other.hurried_turns, other.missing_time, other.blanks, other.underfull_pages)
}

spec fn Faults.plus(self, other: Faults) -> Faults {
  Faults {
    hurried_turns: @hurried_turns + other.hurried_turns,
    missing_time: @missing_time + other.missing_time,
    blanks: @blanks + other.blanks,
    underfull_pages: @underfull_pages + other.underfull_pages,
    parted_pairs: @parted_pairs + other.parted_pairs,
    missing_previews: @missing_previews + other.missing_previews,
    jump_turns: @jump_turns + other.jump_turns,
    pages: @pages + other.pages,
    looseness: @looseness + other.looseness,
    haste: @haste + other.haste,
  }
}

spec fn area(units: [Unit], start: Int, end: Int) -> Int {
  if not (0 <= start <= end <= units.size) { return 0 }
  units[start..end].sum(unit => unit.width * unit.height)
}

// The faults of a turn at a page's end that's made once in each of these pauses.
spec fn turn_faults(settings: Settings, pauses: [Time]) -> Faults {
  opaque

  hurried_turns = pauses.count(pause => pause < settings.turn_time)

  Faults {
    hurried_turns,
    missing_time: pauses.sum(pause => max(settings.turn_time.micros() - pause.micros(), 0)),
    haste: if hurried_turns == 0 and shortest_of(pauses) is some(pause) {
      -pause.micros()
    } else {
      0
    },
  }
}

// The faults of a page, where `turn` is what it would cost to turn it.
spec fn page_faults(
  units: [Unit],
  settings: Settings,
  turned: Bool,
  turn: Faults,
  start: Int,
  end: Int,
) -> Faults {
  opaque

  made = if turned and end < units.size { turn } else { Faults {} }
  is_underfull = start < end < units.size and not is_full_enough(units, settings, start, end)
  parts_pair = 0 <= start < end < units.size and units[end - 1].keeps_with_next
  lacks_room = settings.max_preview > 0 and not fits_on_page(units, settings, start, end + 1)
  spare = settings.page_width * settings.page_height - area(units, start, end)

  Faults {
    hurried_turns: made.hurried_turns,
    missing_time: made.missing_time,
    blanks: if start == end { 1 } else { 0 },
    underfull_pages: if is_underfull { 1 } else { 0 },
    parted_pairs: if parts_pair { 1 } else { 0 },
    missing_previews: if made.hurried_turns > 0 and lacks_room { 1 } else { 0 },
    pages: 1,
    looseness: if end < units.size { spare * spare } else { 0 },
    haste: made.haste,
  }
}

spec fn faults_of_pages(
  units: [Unit],
  settings: Settings,
  route: [Passage],
  pages: [Span],
) -> Faults {
  last = pages.last() else return Faults {}
  number = pages.size - 1
  faults_of_pages(units, settings, route, pages[..number]).plus(
    page_faults(
      units,
      settings,
      is_turned(settings.view, number),
      turn_faults(settings, pauses_at(units, route, last.end)),
      last.start,
      last.end,
    )
  )
}

// The faults of a jump that needs a turn.
spec fn jump_faults(settings: Settings, pause: Time) -> Faults {
  if pause >= settings.turn_time { return Faults { jump_turns: 1 } }
  missing_time = settings.turn_time.micros() - pause.micros()
  Faults { hurried_turns: 1, missing_time, jump_turns: 1 }
}

// The faults of the jumps that follow the first `count` passages.
spec fn faults_of_jumps(settings: Settings, route: [Passage], pages: [Span], count: Int) -> Faults {
  decreases count

  if count <= 0 { return Faults {} }
  earlier = faults_of_jumps(settings, route, pages, count - 1)
  if not needs_turn(settings.view, route, pages, count - 1) { return earlier }
  earlier.plus(jump_faults(settings, route[count - 1].pause))
}

spec fn faults(units: [Unit], settings: Settings, route: [Passage], pages: [Span]) -> Faults {
  faults_of_pages(units, settings, route, pages)
    .plus(faults_of_jumps(settings, route, pages, route.size))
}

// Whether `after` says just what follows the page, and the time that a hurried turn lacks.
spec fn Page.is_flagged_truly(
  self,
  units: [Unit],
  settings: Settings,
  turned: Bool,
  shortest: Time?,
) -> Bool {
  end = @units.end
  match @after {
    :end => end == units.size
    :facing => end < units.size and not turned
    :turn => end < units.size and turned and not is_hurried(settings, turned, shortest)
    :hurried_turn(missing) => end < units.size
      and is_hurried(settings, turned, shortest)
      and shortest is some(pause)
      and missing == settings.turn_time - pause
  }
}

// The same of every page, going by its place in the layout and the route's pauses at its end.
spec fn are_flagged_truly(
  units: [Unit],
  settings: Settings,
  route: [Passage],
  pages: [Page],
) -> Bool {
  every number, page in pages {
    page.is_flagged_truly(
      units,
      settings,
      is_turned(settings.view, number),
      shortest_pause(units, route, page.units.end),
    )
  }
}

spec fn is_on_page(pages: [Span], number: Int, unit: Int) -> Bool {
  0 <= number < pages.size and pages[number].start <= unit < pages[number].end
}

// Whether two pages are the same one, or face each other.
spec fn are_in_view(view: View, number: Int, other: Int) -> Bool {
  number == other
    or (max(number, other) == min(number, other) + 1 and not is_turned(view, min(number, other)))
}

spec fn Jump.is_reported_truly(self, settings: Settings, route: [Passage], pages: [Span]) -> Bool {
  if not is_jump(route, @passage) { return false }
  pause = route[@passage].pause
  in_view = are_in_view(settings.view, @from_page, @to_page)

  is_on_page(pages, @from_page, route[@passage].end - 1)
    and is_on_page(pages, @to_page, route[@passage + 1].start)
    and match @kind {
      :in_view => in_view
      :turn => not in_view and pause >= settings.turn_time
      :hurried_turn(missing) =>
        not in_view and pause < settings.turn_time and missing == settings.turn_time - pause
    }
}

// A preview is of the very next units, and stops only at its limit or where the next wouldn't fit.
spec fn Page.has_right_preview(self, units: [Unit], settings: Settings) -> Bool {
  limit = if @after is :hurried_turn(_) {
    min(@units.end + settings.max_preview, units.size)
  } else {
    @units.end
  }

  @preview.start == @units.end
    and @preview.end <= limit
    and (@preview.end == limit or not fits_on_page(units, settings, @units.start, @preview.end + 1))
}

// Whether the lines show just the page's units and then its preview, and stay inside the page.
spec fn Page.is_well_set(self, units: [Unit], settings: Settings) -> Bool {
  covers(@lines.map(line => line.units), @units.start, @units.end)
    and covers(@lines.map(line => line.preview), @preview.start, @preview.end)
    and @lines.all(line => line.preview.start == line.preview.end or line.units.end == @units.end)
    and @lines.sum(line => line.height) <= settings.page_height
    and every line in @lines { line.is_well_set(units, settings) }
}

// Where all that a line shows starts and ends, counting its part of the preview.
spec fn Line.start(self) -> Int {
  if @units.start < @units.end { @units.start } else { @preview.start }
}

spec fn Line.end(self) -> Int {
  if @preview.start < @preview.end { @preview.end } else { @units.end }
}

spec fn Line.is_well_set(self, units: [Unit], settings: Settings) -> Bool {
  start = @start()
  end = @end()

  end - start == (@units.end - @units.start) + (@preview.end - @preview.start)
    and is_line(units, settings, start, end)
    and @width == units[start..end].sum(unit => unit.width)
    and @height == tallest(units, start, end)
}

// The square of a line's spare width. The last line of a paragraph, or of the material, has none.
spec fn raggedness(units: [Unit], settings: Settings, start: Int, end: Int) -> Int {
  if not (0 <= start < end < units.size) or units[end - 1].ends_line { return 0 }
  spare = settings.page_width - units[start..end].sum(unit => unit.width)
  spare * spare
}

// Whether there's any way to break these units into lines that are no higher than `room` in all,
// and whose raggedness adds up to no more than `limit`.
spec fn fits_within(
  units: [Unit],
  settings: Settings,
  start: Int,
  end: Int,
  room: Int,
  limit: Int,
) -> Bool {
  decreases end - start
  claim if result { room >= 0 and limit >= 0 }

  if end <= start { return room >= 0 and limit >= 0 }
  any cut in start..end {
    is_line(units, settings, cut, end)
      and fits_within(
        units,
        settings,
        start,
        cut,
        room - tallest(units, cut, end),
        limit - raggedness(units, settings, cut, end),
      )
  }
}

// Whether some lines for these units fit on a page, with less raggedness than `total`.
spec fn can_beat(units: [Unit], settings: Settings, start: Int, end: Int, total: Int) -> Bool {
  fits_within(units, settings, start, end, settings.page_height, total - 1)
}

// Whether no other way to break the page's units and preview into lines that fit is more even.
spec fn Page.is_even(self, units: [Unit], settings: Settings) -> Bool {
  total = @lines.sum(line => raggedness(units, settings, line.start(), line.end()))
  not can_beat(units, settings, @units.start, @preview.end, total)
}
