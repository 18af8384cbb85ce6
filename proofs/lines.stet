// Terms and lemmas for the proofs in lines.stet.

part of pageturns

// A row is either empty or a line, and has the measures of its units.
spec fn Row.is_measured(self, units: [Unit], settings: Settings) -> Bool {
  @start <= @end <= units.size
    and (@start == @end or is_line(units, settings, @start, @end))
    and @width == units[@start..@end].sum(unit => unit.width)
    and @height == tallest(units, @start, @end)
}

// Whether the rows are lines that follow each other from `start` to `end`.
spec fn are_lines(units: [Unit], settings: Settings, start: Int, end: Int, rows: [Row]) -> Bool {
  (rows.last()?.end else start) == end and every at, row in rows {
    row.start == (if at == 0 { start } else { rows[at - 1].end })
      and start <= row.start < row.end <= end
      and row.is_measured(units, settings)
  }
}

spec fn are_fitting_lines(
  units: [Unit],
  settings: Settings,
  start: Int,
  end: Int,
  rows: [Row],
) -> Bool {
  are_lines(units, settings, start, end, rows)
    and rows.sum(row => row.height) <= settings.page_height
}

spec fn total_raggedness(units: [Unit], settings: Settings, rows: [Row]) -> Int {
  rows.sum(row => raggedness(units, settings, row.start, row.end))
}

spec fn is_least_height(
  units: [Unit],
  settings: Settings,
  start: Int,
  end: Int,
  height: Int,
) -> Bool {
  every room in 0..=settings.page_height {
    fits_in(units, settings, start, end, room) == (height <= room)
  }
}

spec fn are_least_heights(
  units: [Unit],
  settings: Settings,
  start: Int,
  heights: [Length],
) -> Bool {
  every end in start..start + heights.size {
    heights[end - start] <= settings.page_height
      and is_least_height(units, settings, start, end, heights[end - start])
  }
}

// The same, where they go on for just as long as the units fit on a page.
spec fn are_all_heights(units: [Unit], settings: Settings, start: Int, heights: [Length]) -> Bool {
  1 <= heights.size <= units.size - start + 1
    and are_least_heights(units, settings, start, heights)
    and every end in start..units.size + 1 {
      fits_on_page(units, settings, start, end) == (end < start + heights.size)
    }
}

spec fn Reach.is_measured(self, units: [Unit], settings: Settings, start: Int) -> Bool {
  0 <= start < @longest <= units.size
    and (every end in start..units.size + 1 {
      fits_on_page(units, settings, start, end) == (end <= @longest)
    })
    and every end in start..@longest + 1 {
      is_full_enough(units, settings, start, end) == (end >= @full)
    }
}

proof fn more_room_fits(
  units: [Unit],
  settings: Settings,
  start: Int,
  end: Int,
  room: Int,
  more: Int,
) {
  require fits_in(units, settings, start, end, room), room <= more
  decreases end - start
  claim fits_in(units, settings, start, end, more)

  prove every cut in start..end {
    if fits_in(units, settings, start, cut, room - tallest(units, cut, end)) {
      fits_in(units, settings, start, cut, more - tallest(units, cut, end))
    }
  } by {
    more_room_fits(
      units,
      settings,
      start,
      cut,
      room - tallest(units, cut, end),
      more - tallest(units, cut, end),
    )
  }
}

proof fn one_fewer_fits(units: [Unit], settings: Settings, start: Int, end: Int, room: Int) {
  require start < end, fits_in(units, settings, start, end, room)
  claim fits_in(units, settings, start, end - 1, room)

  prove every cut in start..end {
    if is_line(units, settings, cut, end)
        and fits_in(units, settings, start, cut, room - tallest(units, cut, end)) {
      fits_in(units, settings, start, end - 1, room)
    }
  } by {
    more_room_fits(
      units,
      settings,
      start,
      cut,
      room - tallest(units, cut, end),
      room - tallest(units, cut, end - 1),
    )
  }
}

proof fn all_but_first_fit(units: [Unit], settings: Settings, start: Int, end: Int, room: Int) {
  require start < end, fits_in(units, settings, start, end, room)
  decreases end - start
  claim fits_in(units, settings, start + 1, end, room)

  prove every cut in start..end {
    if is_line(units, settings, cut, end)
        and fits_in(units, settings, start, cut, room - tallest(units, cut, end)) {
      fits_in(units, settings, start + 1, end, room)
    }
  } by {
    if start < cut {
      all_but_first_fit(units, settings, start, cut, room - tallest(units, cut, end))
    }
  }
}

proof fn no_more_fit(units: [Unit], settings: Settings, start: Int, end: Int) {
  require start <= end, not fits_on_page(units, settings, start, end)
  claim every later in end..units.size + 1 { not fits_on_page(units, settings, start, later) }

  prove every later in end..units.size + 1 { not fits_on_page(units, settings, start, later) } by {
    if later > end and fits_on_page(units, settings, start, later) {
      one_fewer_fits(units, settings, start, later, settings.page_height)
    }
  }
}

proof fn fewer_are_no_fuller(units: [Unit], settings: Settings, start: Int, end: Int) {
  require start <= end, not is_full_enough(units, settings, start, end)
  decreases end - start
  claim every earlier in start..=end { not is_full_enough(units, settings, start, earlier) }

  if start < end {
    prove every room in 0..=settings.page_height {
      if fits_in(units, settings, start, end, room) {
        fits_in(units, settings, start, end - 1, room)
      }
    } by {
      one_fewer_fits(units, settings, start, end, room)
    }

    fewer_are_no_fuller(units, settings, start, end - 1)
  }
}
