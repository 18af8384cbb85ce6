// A plain planner, for pieces that are too long to search through. It's written from README.md, and
// calls nothing of the package's. Unlike the package, it works forward, lets a page on either side
// be blank, charges a jump to the opening that it lands in and a parted pair to its second page,
// and uses numbers of any size.
import big
import pageturns { Page, Passage, Settings, Unit }

// What's wrong with some pages, in the order that README.md gives. Times are in microseconds.
pub data Faults { amounts: List<big.Integer> }

fn no_faults() -> Faults { Faults { amounts: List.filled(10, big.Integer.from_int(0)) } }

fn Faults.plus(self, other: Faults) -> Faults {
  Faults { amounts: List.filled_by(10, at => @amounts[at].add(other.amounts[at])) }
}

fn Faults.is_below(self, other: Faults) -> Bool {
  for at, amount in @amounts {
    if amount != other.amounts[at] { return amount.compare(other.amounts[at]) < 0 }
  }

  false
}

// The faults of the best layout that the settings permit. Every unit has to fit on a page.
pub fn least_faults(units: [Unit], settings: Settings, route: [Passage]) -> Faults {
  performance = perform(units, route)

  // Openings hold the same jumps if they start between the same two of the jumps' units. So an
  // opening is said to start at the next such unit, which leaves fewer to try.
  jump_units = performance.jumps.flat_map(jump => List<Int>() + [jump.from, jump.to])
  next_jump_unit = List.filled_by(
    units.size + 1,
    at => jump_units.filter(unit => unit >= at).min() else units.size,
  )

  // The best ways to reach each unit, in an even and in an odd number of pages, by where the next
  // page's opening starts.
  var reached = List.filled(units.size + 1, List.filled(2, Map<Int, Faults?>()))
  reached[0][0][0] = no_faults()

  for start in 0..units.size {
    heights = heights_from(units, settings, start)
    fullest = units[start..start + heights.size - 1]
    falls_short = start + fullest.size < units.size and not is_full(heights[fullest.size], settings)
    last_unmarked = fullest.find_last_where(unit => not unit.keeps_with_next)
    for size, height in heights {
      end = start + size
      has_room = size + 1 < heights.size
      is_allowed = if size == 0 {
        settings.allows_blanks and settings.view is not :single
      } else {
        is_full(height, settings)
          or not has_room
          or end == units.size
          or (falls_short and last_unmarked == size - 1)
      }

      if not is_allowed { continue }
      for number in 0..2 {
        own = page_faults(units, settings, performance, number, start, end, heights)
        for opened, way in copy reached[start][number] {
          earlier = way else continue
          var total = earlier.plus(own), next_opened = opened
          if not faces_next(settings, number) or end == units.size {
            total = total.plus(jumps_into(settings, performance, opened, end))
            next_opened = next_jump_unit[end]
          }

          keep_better(edit reached[end][1 - number].get_or_insert(next_opened, none), total)
        }
      }
    }
  }

  var best: Faults? = none
  for ways in reached[units.size] {
    for _, way in ways {
      if way is some(total) { keep_better(edit best, total) }
    }
  }

  best else panic("there's always a layout")
}

// The pause before each unit, each time that it's performed just after the one before it, and every
// other step that's taken.
data Performance { pauses: List<List<Duration>>, jumps: List<Step> }
data Step { from: Int, to: Int, pause: Duration }

fn perform(units: [Unit], route: [Passage]) -> Performance {
  var pauses = List.filled(units.size + 1, List<Duration>())
  var jumps = List<Step>(), last: Int? = none, pause = 0s
  passages = if route.is_empty() { [Passage { start: 0, end: units.size }] } else { copy route }
  for passage in passages {
    for to in passage.start..passage.end {
      if last is some(from) {
        if to == from + 1 {
          pauses[to].push(max(units[from].pause, pause))
        } else {
          jumps.push(Step { from, to, pause })
        }
      }

      (last, pause) = (to, 0s)
    }

    pause = passage.pause
  }

  Performance { pauses, jumps }
}

// The faults of the jumps that land among these units from anywhere else.
fn jumps_into(settings: Settings, performance: Performance, start: Int, end: Int) -> Faults {
  var total = no_faults()
  for jump in performance.jumps {
    if not (start <= jump.to < end) or start <= jump.from < end { continue }
    missing = max(settings.turn_time - jump.pause, 0s).micros()
    total.amounts[0] = total.amounts[0].add(one_if(missing > 0))
    total.amounts[1] = total.amounts[1].add(big.Integer.from_int(missing))
    total.amounts[6] = total.amounts[6].add(one_if(true))
  }

  total
}

fn keep_better(edit best: Faults?, rival: Faults) {
  if best is some(held) and not rival.is_below(held) { return }
  best = rival
}

pub fn faults_of(units: [Unit], settings: Settings, route: [Passage], pages: [Page]) -> Faults {
  performance = perform(units, route)
  var total = no_faults(), opened = 0
  for number, page in pages {
    (start, end) = (page.units.start, page.units.end)
    heights = heights_from(units, settings, start)
    total = total.plus(page_faults(units, settings, performance, number, start, end, heights))
    if not faces_next(settings, number) or end == units.size {
      total = total.plus(jumps_into(settings, performance, opened, end))
      opened = end
    }
  }

  total
}

// Only whether the page's number is even or odd matters. The first page's is 0.
fn faces_next(settings: Settings, number: Int) -> Bool {
  settings.view == if number % 2 == 0 { :spreads } else { :booklet }
}

fn page_faults(
  units: [Unit],
  settings: Settings,
  performance: Performance,
  number: Int,
  start: Int,
  end: Int,
  heights: [Int],
) -> Faults {
  has_room = end - start + 1 < heights.size
  pauses = performance.pauses[end].filter(_ => not faces_next(settings, number))
  short = pauses.filter(pause => pause < settings.turn_time)
  is_hurried = not short.is_empty()

  var spare = i128(settings.page_width) * settings.page_height
  for unit in units[start..end] { spare -= i128(unit.width) * unit.height }

  Faults {
    amounts: [
      big.Integer.from_int(short.size),
      big.Integer.from_i128(short.sum(pause => i128((settings.turn_time - pause).micros()))),
      one_if(start == end),
      one_if(start < end < units.size and not is_full(heights[end - start], settings)),
      one_if(0 < start < end and units[start - 1].keeps_with_next),
      one_if(is_hurried and settings.max_preview > 0 and not has_room),
      one_if(false),
      one_if(true),
      big.Integer.from_i128(if end < units.size { spare } else { 0 }).pow(2),
      big.Integer.from_int(if is_hurried { 0 } else { -(pauses.min() else 0s).micros() }),
    ],
  }
}

fn is_full(height: Int, settings: Settings) -> Bool {
  height * 100 >= settings.min_fullness * settings.page_height
}

fn one_if(is_so: Bool) -> big.Integer {
  big.Integer.from_int(if is_so { 1 } else { 0 })
}

// The least height of the first 0, 1, 2, … units from `start`, for as long as they fit on a page.
fn heights_from(units: [Unit], settings: Settings, start: Int) -> List<Int> {
  var heights: List<Int> = [0], above = 0
  while above < heights.size {
    var width = 0, tallest = 0
    for at, unit in units[start + above..] {
      width += unit.width
      tallest = max(tallest, unit.height)
      height = heights[above] + tallest
      if width > settings.page_width or height > settings.page_height { break }

      size = above + at + 1
      if size == heights.size { heights.push(height) }
      heights[size] = min(heights[size], height)
      if unit.ends_line { break }
    }

    above += 1
  }

  heights
}
