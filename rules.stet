// The terms that the claims are written in. They're never compiled, and call none of the code.

part of pageturns

// Whether the units from `start` up to `end` may be set as one line.
spec fn is_line(units: [Unit], settings: Settings, start: Int, end: Int) -> Bool {
  0 <= start < end <= units.size
    and units[start..end].sum(unit => unit.width) <= settings.page_width
    and every at in start..end - 1 { not units[at].ends_line }
}

spec fn tallest(units: [Unit], start: Int, end: Int) -> Int {
  decreases end - start
  claim result >= 0

  if not (0 <= start < end <= units.size) { return 0 }
  max(units[start].height, tallest(units, start + 1, end))
}

// Whether there's any way to break these units into lines that are no higher than `room` in all.
spec fn fits_in(units: [Unit], settings: Settings, start: Int, end: Int, room: Int) -> Bool {
  decreases end - start
  claim if result { room >= 0 }

  if end <= start { return room >= 0 }
  any cut in start..end {
    is_line(units, settings, cut, end)
      and fits_in(units, settings, start, cut, room - tallest(units, cut, end))
  }
}

spec fn fits_on_page(units: [Unit], settings: Settings, start: Int, end: Int) -> Bool {
  fits_in(units, settings, start, end, settings.page_height)
}
