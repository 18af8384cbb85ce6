// Terms and lemmas for the most even lines of all, which no lines that fit can beat.

part of pageturns

// The least that the raggedness of these units' lines can add up to, whatever their height.
spec fn least_raggedness(units: [Unit], settings: Settings, start: Int, end: Int) -> Int {
  decreases end - start
  claim if end <= start { result == 0 }
  claim every cut in start..end {
    if is_line(units, settings, cut, end) {
      result
        <= least_raggedness(units, settings, start, cut) + raggedness(units, settings, cut, end)
    }
  }

  claim if start < end and is_line(units, settings, end - 1, end) {
    any cut in start..end {
      is_line(units, settings, cut, end)
        and result
          == least_raggedness(units, settings, start, cut) + raggedness(units, settings, cut, end)
    }
  }

  if end <= start { return 0 }
  var least =
    least_raggedness(units, settings, start, end - 1) + raggedness(units, settings, end - 1, end)
  for cut in start..end {
    if is_line(units, settings, cut, end) {
      least = min(
        least,
        least_raggedness(units, settings, start, cut) + raggedness(units, settings, cut, end),
      )
    }
  }

  least
}

// Whether these are the totals of some of the most even lines. The limits show that no total
// overflows.
spec fn Totals.is_evenest(self, units: [Unit], settings: Settings, start: Int, end: Int) -> Bool {
  @raggedness == least_raggedness(units, settings, start, end)
    and 0 <= @raggedness <= (end - start) * (1 << 64)
    and 0 <= @height <= (end - start) * (1 << 32)
}

spec fn are_evenest(units: [Unit], settings: Settings, start: Int, evenest: [Totals]) -> Bool {
  every end in start..start + evenest.size {
    evenest[end - start].is_evenest(units, settings, start, end)
  }
}

// Whether these are the best totals for lines up to `end` whose last starts at `first` or later.
spec fn Totals.is_best_from(
  self,
  units: [Unit],
  settings: Settings,
  start: Int,
  evenest: [Totals],
  first: Int,
  end: Int,
) -> Bool {
  start <= first
    and end <= start + evenest.size
    and (any cut in first..end {
      is_line(units, settings, cut, end)
        and @raggedness == evenest[cut - start].raggedness + raggedness(units, settings, cut, end)
    })
    and @raggedness >= 0
    and @raggedness <= (end - start) * (1 << 64)
    and 0 <= @height <= (end - start) * (1 << 32)
    and every cut in first..end {
      @raggedness <= evenest[cut - start].raggedness + raggedness(units, settings, cut, end)
        or not is_line(units, settings, cut, end)
    }
}

proof fn all_fit_a_line(units: [Unit], settings: Settings, start: Int, end: Int, room: Int) {
  require 0 <= start, end <= units.size, fits_in(units, settings, start, end, room)
  decreases end - start
  claim every at in start..end { units[at].width <= settings.page_width }

  if start < end {
    one_fewer_fits(units, settings, start, end, room)
    all_fit_a_line(units, settings, start, end - 1, room)
  }
}
