// Works out how a route crosses each place where a page could end.

part of pageturns

fn Passage.fits(self, units: [Unit]) -> Bool { @start < @end <= units.size }

// What it costs to make some turns, at a page's end or in jumps. The time is in microseconds.
data TurnCost { turns: Size = 0, hurried_turns: Size = 0, missing_time: i128 = 0 }
  where hurried_turns <= turns and 0 <= missing_time <= i128(turns) * (1 << 60)

fn TurnCost.plus_turn(self, settings: Settings, pause: Time) -> TurnCost {
  proved require @turns < 1 << 56
  claim result.turns == @turns + 1
  claim result.hurried_turns == @hurried_turns + if pause < settings.turn_time { 1 } else { 0 }
  claim result.missing_time == @missing_time + max(settings.turn_time.micros() - pause.micros(), 0)

  if pause >= settings.turn_time { return TurnCost { ..self, turns: @turns + 1 } }
  TurnCost {
    turns: @turns + 1,
    hurried_turns: @hurried_turns + 1,
    missing_time: @missing_time + (settings.turn_time - pause).micros(),
  }
}

// The times that the route reads on into some unit from the one before it: what they cost if each
// needs a turn, and the shortest of their pauses.
data Reads { cost: TurnCost = TurnCost {}, shortest: Time? = none }

fn Reads.plus_read(self, settings: Settings, pause: Time) -> Reads {
  proved require @cost.turns < 1 << 56
  claim every pauses: List<Time> {
    if @are_of(settings, pauses) { result.are_of(settings, pauses + [pause]) }
  }

  Reads { cost: @cost.plus_turn(settings, pause), shortest: min(@shortest else pause, pause) }
}

// Returns the reads into each unit, and an entry for the end of the material.
fn count_reads(units: [Unit], settings: Settings, route: [Passage]) -> List<Reads> {
  proved require is_route(units, route)
  claim are_counted(units, settings, route, result)

  var reads = List.filled(units.size + 1, Reads {})
  if route.is_empty() {
    for end in 1..units.size {
      reads[end] = reads[end].plus_read(settings, units[end - 1].pause)
    }

    return reads
  }

  for at, passage in route {
    invariant are_counted_up_to(units, settings, route, reads, at)

    for end in passage.start + 1..passage.end {
      reads[end] = reads[end].plus_read(settings, units[end - 1].pause)
    }

    end = passage.end
    if route.get(at + 1)?.start == end {
      reads[end] = reads[end].plus_read(settings, max(units[end - 1].pause, passage.pause))
    }
  }

  reads
}

// What goes through the break before some unit: the times that the route reads on, and the jumps
// that would be charged to a turn there.
data Traffic { reads: Reads, jumps: TurnCost = TurnCost {} }

// A jump as the planner sees it, from its earlier unit to its `last`, whichever way it's made.
data Leap { last: Size, pause: Time }

fn leaps_from_each_unit(units: [Unit], route: [Passage]) -> List<List<Leap>> {
  proved require is_route(units, route)
  claim result.size == units.size
  claim every start, leaps in result { leaps == leaps_from(route, start, route.size) }

  var leaps = List.filled(units.size, List<Leap>())
  for at, passage in route {
    if not jumps_after(route, at) { continue }
    (from, to) = (passage.end - 1, route[at + 1].start)
    leaps[min(from, to)].push(Leap { last: max(from, to), pause: passage.pause })
  }

  leaps
}

// Whether the route jumps after the passage at `at`.
fn jumps_after(route: [Passage], at: Size) -> Bool {
  at < route.size - 1 and route[at + 1].start != route[at].end
}

// Says where each of the route's jumps falls on these pages.
fn find_jumps(settings: Settings, route: [Passage], pages: [Span]) -> List<Jump> {
  proved require covers(pages, 0, pages.last()?.end else 0)
  proved require every passage in route {
    passage.start < passage.end <= (pages.last()?.end else 0)
  }

  claim result.map(jump => jump.passage)
    == range_list(0, route.size).filter(at => is_jump(route, at))
  claim every jump in result { jump.is_reported_truly(settings, route, pages) }
  claim result.count(jump => jump.kind is :hurried_turn(_))
    == hurried_jumps(settings, route, pages, route.size)

  var jumps = List<Jump>()
  for at, passage in route {
    invariant jumps.map(jump => jump.passage)
      == range_list(0, at).filter(each => is_jump(route, each))
    invariant jumps.count(jump => jump.kind is :hurried_turn(_))
      == hurried_jumps(settings, route, pages, at)

    if not jumps_after(route, at) { continue }
    from_page = page_holding(pages, passage.end - 1)
    to_page = page_holding(pages, route[at + 1].start)
    proof turn_unless_in_view(
      settings.view,
      pages,
      passage.end - 1,
      route[at + 1].start,
      from_page,
      to_page,
    )
    kind: JumpKind = if settings.view.opening_of(from_page) == settings.view.opening_of(to_page) {
      :in_view
    } else if passage.pause < settings.turn_time {
      :hurried_turn(settings.turn_time - passage.pause)
    } else {
      :turn
    }

    jumps.push(Jump { passage: at, from_page, to_page, kind })
  }

  jumps
}

fn page_holding(pages: [Span], unit: Size) -> Size {
  proved require covers(pages, 0, pages.last()?.end else 0) and unit < (pages.last()?.end else 0)
  claim is_on_page(pages, result, unit)

  pages.partition_point(page => page.end <= unit)
}
