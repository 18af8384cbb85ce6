// Compares the package with a search through every layout. The search is written from the rules in
// README.md and NOTES.md, and calls nothing of the package's.
import pageturns {
  Break, InvalidPassage, Jump, JumpKind, Layout, Page, Passage, Settings, Span, Unit, UnitTooLarge,
  View, paginate, paginate_route,
}
import random
import ./plain
import ./random_pieces { random_route, random_settings, random_unit }

test "small pieces keep every rule, and no layout is better" (seed: u64) {
  var rng = random.new(seed)
  for _ in 0..20 {
    settings = random_settings(edit rng)
    units = List.filled_by(rng.below(10), _ => random_unit(edit rng, settings))
    expect_best(units, settings, [], Layout { pages: paginate(units, settings), jumps: [] })
  }
}

test "small pieces with routes keep every rule, and no layout is better" (seed: u64) {
  var rng = random.new(seed)
  for _ in 0..20 {
    settings = random_settings(edit rng)
    units = List.filled_by(1 + rng.below(9), _ => random_unit(edit rng, settings))
    route = random_route(edit rng, units.size)
    expect_best(units, settings, route, paginate_route(units, settings, route))
  }
}

fn expect_best(units: [Unit], settings: Settings, route: [Passage], layout: Layout) {
  expect_rules(units, settings, route, layout)

  layouts = all_layouts(units, settings, [])
  expect layouts.map(spans => faults(units, settings, route, spans)).min()
    == faults(units, settings, route, layout.pages.map(page => page.units))

  // This holds the plain planner to the search as well.
  expect plain.least_faults(units, settings, route)
    == plain.faults_of(units, settings, route, layout.pages)
}

test "no page is blank or under the minimum, if full pages leave time for every turn" (seed: u64) {
  var rng = random.new(seed)
  for _ in 0..50 {
    // Like a recipe's steps and pictures, these units often leave a page no room for the next.
    settings = Settings { ..random_settings(edit rng), page_height: 10, turn_time: 1s }
    units = List.filled_by(7, _ => Unit { ..random_unit(edit rng, settings), ends_line: true })

    could_be_full =
      all_layouts(units, settings, []).any(spans => is_full_and_unhurried(units, settings, spans))
    spans = paginate(units, settings).map(page => page.units)
    expect is_full_and_unhurried(units, settings, spans) == could_be_full
  }
}

test "no layout is better where marked units come before ones that need most of a page" (
  seed: u64,
) {
  var rng = random.new(seed)
  for _ in 0..20 {
    settings = Settings { ..random_settings(edit rng), page_height: 10 }
    units = List.filled_by(8, _ => Unit {
      ..random_unit(edit rng, settings),
      height: if rng.below(3) == 0 { 7 + rng.below(4) } else { rng.below(3) },
      keeps_with_next: rng.below(2) == 0,
    })

    route = if rng.below(2) == 0 { [] } else { random_route(edit rng, units.size) }
    expect_best(units, settings, route, paginate_route(units, settings, route))
  }
}

fn is_full_and_unhurried(units: [Unit], settings: Settings, pages: [Span]) -> Bool {
  for number, page in pages {
    after = expected_break(units, settings, [], number, page.end)
    if after is :hurried_turn(_) or page.start == page.end { return false }
    if after is not :end and not is_full(units[page.start..page.end], settings) { return false }
  }

  true
}

// These values reach the ends of their types' ranges.
test "any material is refused for an oversized unit, or else laid out" (
  units: List<Unit>,
  settings: Settings,
  route: List<Passage>,
) {
  oversized =
    units.find_where(unit => unit.width > settings.page_width or unit.height > settings.page_height)
  if oversized is some(first) {
    expect paginate(units, settings) fails UnitTooLarge { index: first }
    expect paginate_route(units, settings, route) fails UnitTooLarge { index: first }
  }

  few = units.first_items(10)
  roomy = Settings {
    ..settings,
    page_width: max(settings.page_width, few.map(unit => unit.width).max() else 0),
    page_height: max(settings.page_height, few.map(unit => unit.height).max() else 0),
  }

  expect_rules(few, roomy, [], Layout { pages: paginate(few, roomy), jumps: [] })

  if route.find_where(passage => not is_within(passage, few)) is some(first) {
    expect paginate_route(few, roomy, route) fails InvalidPassage { index: first }
  }

  sound = route.filter(passage => is_within(passage, few))
  expect_rules(few, roomy, sound, paginate_route(few, roomy, sound))
}

fn is_within(passage: Passage, units: [Unit]) -> Bool {
  passage.start < passage.end and passage.end <= units.size
}

fn expect_rules(units: [Unit], settings: Settings, route: [Passage], layout: Layout) {
  pages = layout.pages
  expect layout.jumps == expected_jumps(settings, route, pages.map(page => page.units))
  expect pages.flat_map(page => indexes(page.units)) == List.filled_by(units.size, index => index)

  for number, page in pages {
    expect page.lines.flat_map(line => indexes(line.units)) == indexes(page.units)
    expect page.lines.flat_map(line => indexes(line.preview)) == indexes(page.preview)
    expect page.lines.flat_map(line => indexes(line.units) + indexes(line.preview))
      == indexes(page.units) + indexes(page.preview)
    expect page.lines.sum(line => line.height) <= settings.page_height
    for line in page.lines {
      shown = line.units.slice(units) + line.preview.slice(units)
      expect is_line(shown, settings)
      expect line.width == shown.sum(unit => unit.width)
      expect line.height == shown.map(unit => unit.height).max()
    }

    expect is_allowed(units, settings, page.units)
    expect page.after == expected_break(units, settings, route, number, page.units.end)
    expect (page.after is :end) == (number == pages.size - 1)
    expect page.preview == expected_preview(units, settings, page)
  }
}

fn indexes(span: Span) -> List<Int> { List.filled_by(span.end - span.start, at => span.start + at) }

fn is_line(units: [Unit], settings: Settings) -> Bool {
  units.size > 0
    and units.sum(unit => unit.width) <= settings.page_width
    and not units[..units.size - 1].any(unit => unit.ends_line)
}

// The height of every way to break some units into lines.
fn all_heights(units: [Unit], settings: Settings) -> List<Int> {
  if units.is_empty() { return [0] }
  var heights = List<Int>()
  for size in 1..=units.size {
    if not is_line(units[..size], settings) { continue }
    tallest = units[..size].map(unit => unit.height).max() else panic("a line has a unit")
    for rest in all_heights(units[size..], settings) { heights.push(tallest + rest) }
  }

  heights
}

fn fits(units: [Unit], settings: Settings) -> Bool {
  all_heights(units, settings).any(height => height <= settings.page_height)
}

// Unlike the package, this lets a page on either side be blank.
fn is_allowed(units: [Unit], settings: Settings, page: Span) -> Bool {
  if page.start == page.end {
    return settings.allows_blanks and settings.view is not :single
  }

  own = units[page.start..page.end]
  if not fits(own, settings) { return false }
  if page.end == units.size or not fits(units[page.start..page.end + 1], settings) { return true }
  if is_full(own, settings) { return true }

  // A page that's under the minimum with all that fits may give up the marked units at its foot.
  var end = page.end
  while end < units.size and fits(units[page.start..end + 1], settings) { end += 1 }
  if end == units.size or is_full(units[page.start..end], settings) { return false }
  while end > page.start and units[end - 1].keeps_with_next { end -= 1 }
  end == page.end
}

fn is_full(units: [Unit], settings: Settings) -> Bool {
  all_heights(units, settings)
    .all(height => height * 100 >= settings.min_fullness * settings.page_height)
}

// Pages are numbered from 0, and two that are seen together have the same opening.
fn opening(view: View, number: Int) -> Int {
  match view {
    :single => number
    :spreads => number / 2
    :booklet => (number + 1) / 2
  }
}

// The pause before the unit at `end`, each time that it's performed just after the one before it.
fn pauses_before(units: [Unit], route: [Passage], end: Int) -> List<Duration> {
  last = units[..end].last() else return []
  if route.is_empty() { return [last.pause] }

  // Each unit that's performed, with any pause that a passage gives after it.
  order = route.flat_map(
    passage => indexes(Span { start: passage.start, end: passage.end })
      .map(at => (at, if at == passage.end - 1 { passage.pause } else { 0s }))
  )

  var pauses = List<Duration>()
  for at, (unit, pause) in order {
    if unit == end - 1 and order.get(at + 1)?.0 == end { pauses.push(max(last.pause, pause)) }
  }

  pauses
}

fn expected_jumps(settings: Settings, route: [Passage], pages: [Span]) -> List<Jump> {
  var jumps = List<Jump>()
  for at, passage in route {
    next = route.get(at + 1) else break
    if next.start == passage.end { continue }
    (from_page, to_page) = (page_of(pages, passage.end - 1), page_of(pages, next.start))
    var kind = JumpKind.turn
    if passage.pause < settings.turn_time {
      kind = :hurried_turn(settings.turn_time - passage.pause)
    }

    if opening(settings.view, from_page) == opening(settings.view, to_page) { kind = :in_view }
    jumps.push(Jump { passage: at, from_page, to_page, kind })
  }

  jumps
}

fn page_of(pages: [Span], unit: Int) -> Int {
  pages.find_where(page => page.start <= unit < page.end) else panic("every unit is on a page")
}

fn expected_break(
  units: [Unit],
  settings: Settings,
  route: [Passage],
  number: Int,
  end: Int,
) -> Break {
  if end == units.size { return :end }
  if opening(settings.view, number) == opening(settings.view, number + 1) { return :facing }
  pause = pauses_before(units, route, end).min() else return :turn
  if pause >= settings.turn_time { :turn } else { :hurried_turn(settings.turn_time - pause) }
}

fn expected_preview(units: [Unit], settings: Settings, page: Page) -> Span {
  var end = page.units.end
  while page.after is :hurried_turn(_)
      and end - page.units.end < settings.max_preview
      and end < units.size
      and fits(units[page.units.start..end + 1], settings) {
    end += 1
  }

  Span { start: page.units.end, end }
}

// Every allowed layout that begins with these pages, and has no two blanks in a row.
fn all_layouts(units: [Unit], settings: Settings, pages: List<Span>) -> List<List<Span>> {
  start = pages.last()?.end else 0
  if start == units.size { return [pages] }
  follows_blank = pages.last()?.start == start

  var layouts = List<List<Span>>()
  for end in (if follows_blank { start + 1 } else { start })..=units.size {
    page = Span { start, end }
    if is_allowed(units, settings, page) {
      layouts.append(all_layouts(units, settings, pages + [page]))
    }
  }

  layouts
}

// What's wrong with a layout, in the order that README.md gives. Times are in seconds.
fn faults(units: [Unit], settings: Settings, route: [Passage], pages: [Span]) -> List<Int> {
  var hurried = 0, missing_time = 0, unpreviewed = 0, looseness = 0, pauses = 0
  for number, page in pages {
    made = pauses_before(units, route, page.end)
    match expected_break(units, settings, route, number, page.end) {
      :hurried_turn(_) => {
        short = made.filter(pause => pause < settings.turn_time)
        hurried += short.size
        missing_time += short.sum(pause => (settings.turn_time - pause).seconds())
        has_room = fits(units[page.start..page.end + 1], settings)
        if settings.max_preview > 0 and not has_room { unpreviewed += 1 }
      }
      :turn => if made.min() is some(shortest) { pauses += shortest.seconds() }
      :facing => {}
      :end => continue
    }

    used_area = units[page.start..page.end].sum(unit => unit.width * unit.height)
    looseness += (settings.page_width * settings.page_height - used_area).pow(2)
  }

  jumps = expected_jumps(settings, route, pages)
  for jump in jumps {
    :hurried_turn(missing) = jump.kind else continue
    hurried += 1
    missing_time += missing.seconds()
  }

  jump_turns = jumps.count(jump => jump.kind is not :in_view)
  blanks = pages.count(page => page.start == page.end)
  underfull = pages.count(
    page => page.start < page.end < units.size
      and not is_full(units[page.start..page.end], settings)
  )

  parted = indexes(Span { start: 0, end: units.size }).count(
    at => units[at].keeps_with_next
      and at + 1 < units.size
      and page_of(pages, at) != page_of(pages, at + 1)
  )

  [
    hurried,
    missing_time,
    blanks,
    underfull,
    parted,
    unpreviewed,
    jump_turns,
    pages.size,
    looseness,
    -pauses,
  ]
}
