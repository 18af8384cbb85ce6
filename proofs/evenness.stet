// Terms and lemmas for the proof that lines are as even as they can be.

part of pageturns

// Whether these are the totals of the most even lines, and of the lowest among those. The limits
// show that no total overflows.
spec fn Totals.is_evenest(self, units: [Unit], settings: Settings, start: Int, end: Int) -> Bool {
  @raggedness == least_raggedness(units, settings, start, end)
    and 0 <= @raggedness <= (end - start) * (1 << 64)
    and 0 <= @height <= (end - start) * (1 << 32)
    and every room in 0..=settings.page_height {
      fits_evenly(units, settings, start, end, room) == (@height <= room)
    }
}

spec fn are_evenest(units: [Unit], settings: Settings, start: Int, evenest: [Totals]) -> Bool {
  every end in start..start + evenest.size {
    evenest[end - start].is_evenest(units, settings, start, end)
  }
}

// Whether these are the best totals for lines up to `end` whose last starts at `first` or later.
spec fn Totals.is_best_from(
  self,
  units: [Unit],
  settings: Settings,
  start: Int,
  evenest: [Totals],
  first: Int,
  end: Int,
) -> Bool {
  start <= first
    and end <= start + evenest.size
    and (any cut in first..end {
      is_line(units, settings, cut, end)
        and @raggedness == evenest[cut - start].raggedness + raggedness(units, settings, cut, end)
        and @height == evenest[cut - start].height + tallest(units, cut, end)
    })
    and @raggedness >= 0
    and @raggedness <= (end - start) * (1 << 64)
    and @height <= (end - start) * (1 << 32)
    and every cut in first..end {
      total = evenest[cut - start].raggedness + raggedness(units, settings, cut, end)
      @raggedness < total
        or (@raggedness == total
          and @height <= evenest[cut - start].height + tallest(units, cut, end))
        or not is_line(units, settings, cut, end)
    }
}

// Whether some of the most even lines up to `end` fit in `room`, with their last starting at `cut`.
spec fn is_even_cut(
  units: [Unit],
  settings: Settings,
  start: Int,
  cut: Int,
  end: Int,
  room: Int,
) -> Bool {
  is_line(units, settings, cut, end)
    and least_raggedness(units, settings, start, cut) + raggedness(units, settings, cut, end)
      == least_raggedness(units, settings, start, end)
    and fits_evenly(units, settings, start, cut, room - tallest(units, cut, end))
}

spec fn Row.is_ranked(
  self,
  units: [Unit],
  settings: Settings,
  start: Int,
  room: Int,
  rank: (i128, Bool),
) -> Bool {
  rank.0
      == least_raggedness(units, settings, start, @start)
        + raggedness(units, settings, @start, @end)
    and rank.1 == not fits_evenly(units, settings, start, @start, room - @height)
}

proof fn best_is_evenest(
  units: [Unit],
  settings: Settings,
  start: Int,
  evenest: [Totals],
  end: Int,
  best: Totals,
) {
  require start < end, evenest.size == end - start, are_evenest(units, settings, start, evenest)
  require best.is_best_from(units, settings, start, evenest, start, end)
  claim best.is_evenest(units, settings, start, end)

  prove best.raggedness == least_raggedness(units, settings, start, end)
}

proof fn even_lines_fit(units: [Unit], settings: Settings, start: Int, end: Int, room: Int) {
  decreases end - start
  claim if fits_evenly(units, settings, start, end, room) {
    fits_in(units, settings, start, end, room)
  }

  prove every cut in start..end {
    if fits_evenly(units, settings, start, cut, room - tallest(units, cut, end)) {
      fits_in(units, settings, start, cut, room - tallest(units, cut, end))
    }
  } by {
    even_lines_fit(units, settings, start, cut, room - tallest(units, cut, end))
  }
}

proof fn all_fit_a_line(units: [Unit], settings: Settings, start: Int, end: Int, room: Int) {
  require 0 <= start, end <= units.size, fits_in(units, settings, start, end, room)
  decreases end - start
  claim every at in start..end { units[at].width <= settings.page_width }

  if start < end {
    one_fewer_fits(units, settings, start, end, room)
    all_fit_a_line(units, settings, start, end - 1, room)
  }
}
