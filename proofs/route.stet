// Terms and lemmas for what a route costs, and for charging each jump to just one turn.

part of pageturns

// Whether these are the totals for reading on once in each of the pauses.
spec fn Reads.are_of(self, settings: Settings, pauses: [Time]) -> Bool {
  @cost.turns == pauses.size
    and @cost.hurried_turns == turn_faults(settings, pauses).hurried_turns
    and @cost.missing_time == turn_faults(settings, pauses).missing_time
    and @shortest == shortest_of(pauses)
}

// The faults that the planner charges to a turn for these reads.
spec fn Reads.faults(self) -> Faults {
  if @cost.hurried_turns == 0 { return Faults { haste: -(@shortest else 0s).micros() } }
  Faults { hurried_turns: @cost.hurried_turns, missing_time: @cost.missing_time }
}

spec fn are_counted(units: [Unit], settings: Settings, route: [Passage], reads: [Reads]) -> Bool {
  reads.size == units.size + 1
    and every end, each in reads { each.are_of(settings, pauses_at(units, route, end)) }
}

// The same, for the first `count` passages.
spec fn are_counted_up_to(
  units: [Unit],
  settings: Settings,
  route: [Passage],
  reads: [Reads],
  count: Int,
) -> Bool {
  reads.size == units.size + 1 and every end, each in reads {
    each.are_of(
      settings,
      if 0 < end < units.size { pauses_in(route, end, units[end - 1].pause, count) } else { [] },
    )
  }
}

// Whether these are the faults of at most `count` jumps, and of nothing else.
spec fn Faults.are_of_jumps(self, count: Int) -> Bool {
  0 <= @hurried_turns <= @jump_turns <= max(count, 0)
    and @missing_time >= 0
    and (@hurried_turns > 0 or @missing_time == 0)
    and self == Faults {
      hurried_turns: @hurried_turns,
      missing_time: @missing_time,
      jump_turns: @jump_turns,
    }
}

// Whether the jump after the passage at `at` reaches past the end of an opening from inside it.
spec fn is_charged(route: [Passage], at: Int, opened: Int, end: Int) -> Bool {
  if not is_jump(route, at) { return false }
  (from, to) = (route[at].end - 1, route[at + 1].start)
  opened <= min(from, to) < end <= max(from, to)
}

// The faults of those jumps, among the ones that follow the first `count` passages.
spec fn charged_faults(
  settings: Settings,
  route: [Passage],
  opened: Int,
  end: Int,
  count: Int,
) -> Faults {
  decreases count
  claim result.are_of_jumps(count)
  claim if end <= opened { result == Faults {} }

  if count <= 0 { return Faults {} }
  earlier = charged_faults(settings, route, opened, end, count - 1)
  if not is_charged(route, count - 1, opened, end) { return earlier }
  earlier.plus(jump_faults(settings, route[count - 1].pause))
}

// The faults that the planner charges to a turn for the jumps that go through it.
spec fn Traffic.jump_faults(self) -> Faults {
  Faults {
    hurried_turns: @jumps.hurried_turns,
    missing_time: @jumps.missing_time,
    jump_turns: @jumps.turns,
  }
}

// Whether the traffic is right for an opening that starts at `opened`.
spec fn is_traffic(
  units: [Unit],
  settings: Settings,
  route: [Passage],
  traffic: [Traffic],
  opened: Int,
) -> Bool {
  traffic.size == units.size + 1 and every end, each in traffic {
    each.reads.faults() == turn_faults(settings, pauses_at(units, route, end))
      and each.jump_faults() == charged_faults(settings, route, opened, end, route.size)
  }
}

spec fn leaps_from(route: [Passage], start: Int, count: Int) -> [Leap] {
  decreases count

  if count <= 0 { return [] }
  at = count - 1
  earlier = leaps_from(route, start, at)
  if not is_jump(route, at) or min(route[at].end - 1, route[at + 1].start) != start {
    return earlier
  }

  earlier + [Leap { last: max(route[at].end - 1, route[at + 1].start), pause: route[at].pause }]
}

// The faults of the leaps from `start` that cross a break at `end`.
spec fn leap_faults(settings: Settings, start: Int, leaps: [Leap], end: Int) -> Faults {
  claim result.are_of_jumps(leaps.size)
  claim if leaps.all(leap => leap.last < end) { result == Faults {} }

  leap = leaps.last() else return Faults {}
  earlier = leap_faults(settings, start, leaps[..leaps.size - 1], end)
  if start < end <= leap.last { earlier.plus(jump_faults(settings, leap.pause)) } else { earlier }
}

// A break costs no less than another if it's crossed by every leap that crosses that one.
proof fn more_leaps_cost_more(settings: Settings, start: Int, leaps: [Leap], end: Int, other: Int) {
  require every leap in leaps {
    if start < end <= leap.last { start < other <= leap.last }
  }

  decreases leaps.size
  claim leap_faults(settings, start, leaps, end)
    .is_no_worse_than(leap_faults(settings, start, leaps, other))

  if leaps.size > 0 {
    more_leaps_cost_more(settings, start, leaps[..leaps.size - 1], end, other)
  }
}

proof fn leaps_add_up(settings: Settings, route: [Passage], start: Int, end: Int, count: Int) {
  decreases count
  claim charged_faults(settings, route, start, end, count)
    == charged_faults(settings, route, start + 1, end, count)
      .plus(leap_faults(settings, start, leaps_from(route, start, count), end))

  if count > 0 { leaps_add_up(settings, route, start, end, count - 1) }
}

proof fn leaps_are_charged(units: [Unit], settings: Settings, route: [Passage], start: Int) {
  require is_route(units, route)
  claim every leap in leaps_from(route, start, route.size) { leap.last < units.size }
  claim every end in 0..=units.size {
    charged_faults(settings, route, start, end, route.size)
      == charged_faults(settings, route, start + 1, end, route.size)
        .plus(leap_faults(settings, start, leaps_from(route, start, route.size), end))
  } by {
    leaps_add_up(settings, route, start, end, route.size)
  }
}

// The first unit of the opening that the page after these is in.
spec fn opening_start(view: View, pages: [Span]) -> Int {
  last = pages.last() else return 0
  if is_turned(view, pages.size - 1) {
    last.end
  } else {
    opening_start(view, pages[..pages.size - 1])
  }
}

// A jump that reaches the end of these pages has crossed a turn if it began before their last one.
proof fn last_turn_decides(view: View, pages: [Span], end: Int, from: Int, to: Int) {
  require covers(pages, 0, end), 0 <= min(from, to), end <= max(from, to)
  decreases pages.size
  claim opening_start(view, pages) <= end
  claim has_turn_between(view, pages, from, to) == (min(from, to) < opening_start(view, pages))

  if pages.last() is some(last) {
    last_turn_decides(view, pages[..pages.size - 1], last.start, from, to)
  }
}

proof fn last_page_adds_its_jumps(settings: Settings, route: [Passage], pages: [Span], count: Int) {
  require pages.size > 0, covers(pages, 0, pages[pages.size - 1].end)
  require every passage in route { passage.end > 0 }
  decreases count

  spec number = pages.size - 1
  claim faults_of_jumps(settings, route, pages, count)
    == faults_of_jumps(settings, route, pages[..number], count).plus(
      if is_turned(settings.view, number) {
        charged_faults(
          settings,
          route,
          opening_start(settings.view, pages[..number]),
          pages[number].end,
          count,
        )
      } else {
        Faults {}
      }
    )

  if count > 0 { last_page_adds_its_jumps(settings, route, pages, count - 1) }
  if is_jump(route, count - 1) {
    (from, to) = (route[count - 1].end - 1, route[count].start)
    if pages[number].end <= max(from, to) {
      last_turn_decides(settings.view, pages[..number], pages[number].start, from, to)
    }
  }
}

proof fn no_pages_need_no_turns(settings: Settings, route: [Passage], pages: [Span], count: Int) {
  require pages.size == 0
  decreases count
  claim faults_of_jumps(settings, route, pages, count) == Faults {}

  if count > 0 { no_pages_need_no_turns(settings, route, pages, count - 1) }
}

proof fn jumps_only_cost_turns(settings: Settings, route: [Passage], pages: [Span], count: Int) {
  decreases count
  claim faults_of_jumps(settings, route, pages, count).are_of_jumps(count)

  if count > 0 { jumps_only_cost_turns(settings, route, pages, count - 1) }
}

proof fn faults_count_hurried_jumps(
  settings: Settings,
  route: [Passage],
  pages: [Span],
  count: Int,
) {
  require count >= 0
  decreases count
  claim faults_of_jumps(settings, route, pages, count).hurried_turns
    == hurried_jumps(settings, route, pages, count)

  if count > 0 {
    faults_count_hurried_jumps(settings, route, pages, count - 1)
  }
}

proof fn ends_are_in_order(pages: [Span], end: Int) {
  require covers(pages, 0, end)
  decreases pages.size
  claim every later, page in pages {
    every number in 0..later { pages[number].end <= page.start }
  }

  if pages.last() is some(last) { ends_are_in_order(pages[..pages.size - 1], last.start) }
}

// No turn lies between two units just when they're on the same page or on facing pages.
proof fn turn_unless_in_view(
  view: View,
  pages: [Span],
  from: Int,
  to: Int,
  from_page: Int,
  to_page: Int,
) {
  require covers(pages, 0, pages.last()?.end else 0)
  require is_on_page(pages, from_page, from), is_on_page(pages, to_page, to)
  claim has_turn_between(view, pages, from, to) == not are_in_view(view, from_page, to_page)

  ends_are_in_order(pages, pages.last()?.end else 0)
}
