// Works out how much fits on a page, and breaks one page's units into lines.

part of pageturns

// The units from `start` up to `end`, measured as one line. Each search here tries every last line
// that some units could have, by starting with an empty Row at their end and growing it backward.
data Row { start: Size, end: Size, width: Length = 0, height: Length = 0 }

// Adds the unit before the row. Returns false if it's before `first`, or can't share the line.
fn Row.grow(edit self, units: [Unit], settings: Settings, first: Size) -> Bool {
  if @start <= first { return false }
  unit = units[@start - 1]
  if @width + unit.width > settings.page_width { return false }
  if unit.ends_line and @start < @end { return false }

  @start -= 1
  @width += unit.width
  @height = max(@height, unit.height)
  true
}

// Returns the least height that the first 0, 1, 2, … units from `start` need, for as long as they
// fit on a page. Filling each line in turn wouldn't find it, since ending a line early may let two
// tall units share the next.
fn least_heights(units: [Unit], settings: Settings, start: Size) -> List<Length> {
  var heights: List<Length> = [0]
  for end in start + 1..units.size + 1 {
    var least: Int = settings.page_height + 1, row = Row { start: end, end }
    while row.grow(units, settings, start) {
      least = min(least, heights[row.start - start] + row.height)
    }

    if least > settings.page_height { break }
    heights.push(least)
  }

  heights
}
