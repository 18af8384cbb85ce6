// Works out how a route crosses each place where a page could end.

part of pageturns

fn Passage.fits(self, units: [Unit]) -> Bool { @start < @end <= units.size }

// How many times the route reads on into each unit from the one before it. There's also an entry
// for the end of the material.
fn count_reads(units: [Unit], route: [Passage]) -> List<Size> {
  proved require is_route(units, route)
  claim result.size == units.size + 1
  claim every end, reads in result { reads == times_read(route, end) }

  if route.is_empty() { return List.filled(units.size + 1, 1) }
  var reads = List<Size>.filled(units.size + 1, 0)
  for at, passage in route {
    for end in passage.start + 1..passage.end { reads[end] += 1 }
    if route.get(at + 1)?.start == passage.end { reads[passage.end] += 1 }
  }

  reads
}

// What some jumps cost if they all need a turn. The time is in microseconds.
data JumpCost { turns: Int = 0, hurried_turns: Int = 0, missing_time: i128 = 0 }

fn JumpCost.plus(self, other: JumpCost) -> JumpCost {
  JumpCost {
    turns: @turns + other.turns,
    hurried_turns: @hurried_turns + other.hurried_turns,
    missing_time: @missing_time + other.missing_time,
  }
}

// What goes through the break before some unit: the times that the route reads on, and the jumps
// that would be charged to a turn there.
data Traffic { reads: Size, jumps: JumpCost = JumpCost {} }

// A jump as the planner sees it, from its earlier unit to its `last`, whichever way it's made.
data Leap { last: Size, cost: JumpCost }

fn leaps_from_each_unit(units: [Unit], settings: Settings, route: [Passage]) -> List<List<Leap>> {
  var leaps = List.filled(units.size, List<Leap>())
  for at, passage in route {
    if not jumps_after(route, at) { continue }
    (from, to) = (passage.end - 1, route[at + 1].start)
    cost = if passage.pause < settings.turn_time {
      missing_time = (settings.turn_time - passage.pause).micros()
      JumpCost { turns: 1, hurried_turns: 1, missing_time }
    } else {
      JumpCost { turns: 1 }
    }

    leaps[min(from, to)].push(Leap { last: max(from, to), cost })
  }

  leaps
}

// Whether the route jumps after the passage at `at`.
fn jumps_after(route: [Passage], at: Size) -> Bool {
  at < route.size - 1 and route[at + 1].start != route[at].end
}

// Says where each of the route's jumps falls on these pages.
fn find_jumps(settings: Settings, route: [Passage], pages: [Page]) -> List<Jump> {
  var jumps = List<Jump>()
  for at, passage in route {
    if not jumps_after(route, at) { continue }
    from_page = page_holding(pages, passage.end - 1)
    to_page = page_holding(pages, route[at + 1].start)
    kind: JumpKind = if settings.view.opening_of(from_page) == settings.view.opening_of(to_page) {
      :in_view
    } else if passage.pause < settings.turn_time {
      :hurried_turn(settings.turn_time - passage.pause)
    } else {
      :turn
    }

    jumps.push(Jump { passage: at, from_page, to_page, kind })
  }

  jumps
}

fn page_holding(pages: [Page], unit: Size) -> Size {
  pages.partition_point(page => page.units.end <= unit)
}
