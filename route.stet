// Works out how a route crosses each place where a page could end.

part of pageturns

fn Passage.fits(self, units: [Unit]) -> Bool { @start < @end <= units.size }

// How many times the route reads on into each unit from the one before it. There's also an entry
// for the end of the material.
fn count_reads(units: [Unit], route: [Passage]) -> List<Size> {
  proved require is_route(units, route)
  claim result.size == units.size + 1
  claim every end, reads in result { reads == times_read(route, end) }

  if route.is_empty() { return List.filled(units.size + 1, 1) }
  var reads = List<Size>.filled(units.size + 1, 0)
  for at, passage in route {
    for end in passage.start + 1..passage.end { reads[end] += 1 }
    if route.get(at + 1)?.start == passage.end { reads[passage.end] += 1 }
  }

  reads
}

// Whether the route jumps after the passage at `at`.
fn jumps_after(route: [Passage], at: Size) -> Bool {
  at < route.size - 1 and route[at + 1].start != route[at].end
}

// Says where each of the route's jumps falls on these pages.
fn find_jumps(settings: Settings, route: [Passage], pages: [Page]) -> List<Jump> {
  var jumps = List<Jump>()
  for at, passage in route {
    if not jumps_after(route, at) { continue }
    from_page = page_holding(pages, passage.end - 1)
    to_page = page_holding(pages, route[at + 1].start)
    kind: JumpKind = if settings.view.opening_of(from_page) == settings.view.opening_of(to_page) {
      :in_view
    } else if passage.pause < settings.turn_time {
      :hurried_turn(settings.turn_time - passage.pause)
    } else {
      :turn
    }

    jumps.push(Jump { passage: at, from_page, to_page, kind })
  }

  jumps
}

fn page_holding(pages: [Page], unit: Size) -> Size {
  pages.partition_point(page => page.units.end <= unit)
}
