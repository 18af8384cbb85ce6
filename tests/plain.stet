// A plain planner, for pieces that are too long to search through. It's written from README.md, and
// calls nothing of the package's. Unlike the package, it works forward, lets a page on either side
// be blank, and uses numbers of any size.
import big
import pageturns { Page, Settings, Unit }

// What's wrong with some pages, in the order that README.md gives. Times are in microseconds.
pub data Faults { amounts: List<big.Integer> }

fn no_faults() -> Faults { Faults { amounts: List.filled(8, big.Integer.from_int(0)) } }

fn Faults.plus(self, other: Faults) -> Faults {
  Faults { amounts: List.filled_by(8, at => @amounts[at].add(other.amounts[at])) }
}

fn Faults.is_below(self, other: Faults) -> Bool {
  for at, amount in @amounts {
    if amount != other.amounts[at] { return amount.compare(other.amounts[at]) < 0 }
  }

  false
}

// The faults of the best layout that the settings permit. Every unit has to fit on a page.
pub fn least_faults(units: [Unit], settings: Settings) -> Faults {
  // The best ways to reach each unit, in an even and in an odd number of pages.
  var reached = List.filled(units.size + 1, List<Faults?>.filled(2, none))
  reached[0][0] = no_faults()

  for start in 0..units.size {
    heights = heights_from(units, settings, start)
    for size, height in heights {
      end = start + size
      has_room = size + 1 < heights.size
      is_allowed = if size == 0 {
        settings.allows_blanks and settings.view is not :single
      } else {
        is_full(height, settings) or not has_room or end == units.size
      }

      if not is_allowed { continue }
      for number in 0..2 {
        earlier = reached[start][number] else continue
        total = earlier.plus(page_faults(units, settings, number, start, end, heights))
        keep_better(edit reached[end][1 - number], total)
      }
    }
  }

  var best = copy reached[units.size][0]
  if reached[units.size][1] is some(odd) { keep_better(edit best, odd) }
  best else panic("there's always a layout")
}

fn keep_better(edit best: Faults?, rival: Faults) {
  if best is some(held) and not rival.is_below(held) { return }
  best = rival
}

pub fn faults_of(units: [Unit], settings: Settings, pages: [Page]) -> Faults {
  var total = no_faults()
  for number, page in pages {
    (start, end) = (page.units.start, page.units.end)
    heights = heights_from(units, settings, start)
    total = total.plus(page_faults(units, settings, number, start, end, heights))
  }

  total
}

// Only whether the page's number is even or odd matters. The first page's is 0.
fn page_faults(
  units: [Unit],
  settings: Settings,
  number: Int,
  start: Int,
  end: Int,
  heights: [Int],
) -> Faults {
  has_room = end - start + 1 < heights.size
  faces_next = settings.view == if number % 2 == 0 { :spreads } else { :booklet }
  is_turned = 0 < end < units.size and not faces_next
  pause = if is_turned { units[end - 1].pause.micros() } else { 0 }
  is_hurried = is_turned and pause < settings.turn_time.micros()

  var spare = i128(settings.page_width) * settings.page_height
  for unit in units[start..end] { spare -= i128(unit.width) * unit.height }

  Faults {
    amounts: [
      one_if(is_hurried),
      big.Integer.from_int(if is_hurried { settings.turn_time.micros() - pause } else { 0 }),
      one_if(start == end),
      one_if(start < end < units.size and not is_full(heights[end - start], settings)),
      one_if(is_hurried and settings.max_preview > 0 and not has_room),
      one_if(true),
      big.Integer.from_i128(if end < units.size { spare } else { 0 }).pow(2),
      big.Integer.from_int(if is_hurried { 0 } else { -pause }),
    ],
  }
}

fn is_full(height: Int, settings: Settings) -> Bool {
  height * 100 >= settings.min_fullness * settings.page_height
}

fn one_if(is_so: Bool) -> big.Integer {
  big.Integer.from_int(if is_so { 1 } else { 0 })
}

// The least height of the first 0, 1, 2, … units from `start`, for as long as they fit on a page.
fn heights_from(units: [Unit], settings: Settings, start: Int) -> List<Int> {
  var heights: List<Int> = [0], above = 0
  while above < heights.size {
    var width = 0, tallest = 0
    for at, unit in units[start + above..] {
      width += unit.width
      tallest = max(tallest, unit.height)
      height = heights[above] + tallest
      if width > settings.page_width or height > settings.page_height { break }

      size = above + at + 1
      if size == heights.size { heights.push(height) }
      heights[size] = min(heights[size], height)
      if unit.ends_line { break }
    }

    above += 1
  }

  heights
}
