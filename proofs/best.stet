// Defines the least faults that any pages can have, which the planner is proved to reach, and shows
// that no layout beats them.

part of pageturns

spec fn side_of(view: View, number: Int) -> Side {
  if is_turned(view, number) { :right } else { :left }
}

// The faults of a page whose opening starts at `opened`, and of the jumps that are charged to it.
spec fn step_faults(
  units: [Unit],
  settings: Settings,
  route: [Passage],
  side: Side,
  opened: Int,
  start: Int,
  end: Int,
) -> Faults {
  page_faults(
    units,
    settings,
    side is :right,
    turn_faults(settings, pauses_at(units, route, end)),
    start,
    end,
  )
    .plus(
      if side is :right {
        charged_faults(settings, route, opened, end, route.size)
      } else {
        Faults {}
      }
    )
}

// The least faults of any pages from `start` on, if the first is in an opening that starts at
// `opened`.
spec fn least_faults(
  units: [Unit],
  settings: Settings,
  route: [Passage],
  side: Side,
  opened: Int,
  start: Int,
) -> Faults {
  opaque

  decreases (units.size - start, if side is :right { 1 } else { 0 }, units.size - start + 2)

  if not (0 <= start < units.size) { return Faults {} }
  least_ending_before(units, settings, route, side, opened, start, units.size + 1) else Faults {}
}

// The same, of those whose first page ends before `limit`, if there are any.
spec fn least_ending_before(
  units: [Unit],
  settings: Settings,
  route: [Passage],
  side: Side,
  opened: Int,
  start: Int,
  limit: Int,
) -> Faults? {
  opaque

  decreases (units.size - start, if side is :right { 1 } else { 0 }, limit - start)

  if not (0 <= start < limit <= units.size + 1) { return none }
  end = limit - 1
  shorter = least_ending_before(units, settings, route, side, opened, start, end)
  if not is_allowed_page(units, settings, side is :right, start, end) { return shorter }
  total = step_faults(units, settings, route, side, opened, start, end).plus(
    least_faults(
      units,
      settings,
      route,
      settings.view.side_after(side),
      if side is :right { end } else { opened },
      end,
    )
  )
  if shorter is some(least) and least.is_no_worse_than(total) { least } else { total }
}

// The least faults from `start` on, if the first page ends at `end`.
spec fn least_with(
  units: [Unit],
  settings: Settings,
  route: [Passage],
  side: Side,
  opened: Int,
  start: Int,
  end: Int,
) -> Faults {
  step_faults(units, settings, route, side, opened, start, end).plus(
    least_faults(
      units,
      settings,
      route,
      settings.view.side_after(side),
      if side is :right { end } else { opened },
      end,
    )
  )
}

spec fn is_best_end(
  units: [Unit],
  settings: Settings,
  route: [Passage],
  side: Side,
  opened: Int,
  start: Int,
  end: Int,
) -> Bool {
  is_allowed_page(units, settings, side is :right, start, end)
    and least_with(units, settings, route, side, opened, start, end)
      == least_faults(units, settings, route, side, opened, start)
}

proof fn least_of_shorter(
  units: [Unit],
  settings: Settings,
  route: [Passage],
  side: Side,
  opened: Int,
  start: Int,
  limit: Int,
) {
  require 0 <= start <= limit <= units.size + 1
  decreases limit - start

  spec found = least_ending_before(units, settings, route, side, opened, start, limit)
  claim every end in start..limit {
    if is_allowed_page(units, settings, side is :right, start, end) {
      found is some(least)
        and least.is_no_worse_than(least_with(units, settings, route, side, opened, start, end))
    }
  }

  claim if found is some(least) {
    any end in start..limit {
      is_allowed_page(units, settings, side is :right, start, end)
        and least == least_with(units, settings, route, side, opened, start, end)
    }
  }

  if start < limit {
    least_of_shorter(units, settings, route, side, opened, start, limit - 1)
  }
}

// If some page is allowed, it does no better than the least, and there's one that does as well.
proof fn least_is_least(
  units: [Unit],
  settings: Settings,
  route: [Passage],
  side: Side,
  opened: Int,
  start: Int,
  end: Int,
) {
  require is_allowed_page(units, settings, side is :right, start, end)
  claim least_faults(units, settings, route, side, opened, start)
    .is_no_worse_than(least_with(units, settings, route, side, opened, start, end))
  claim any best in start..=units.size {
    is_best_end(units, settings, route, side, opened, start, best)
  }

  least_of_shorter(units, settings, route, side, opened, start, units.size + 1)
}

// The page that follows a left-hand blank can move to the left, with the blank after it or dropped.
proof fn left_blank_is_no_better(units: [Unit], settings: Settings, route: [Passage], start: Int) {
  require is_allowed_page(units, settings, true, start, start)
  require units.all(unit => unit.fits_page(settings))
  claim least_faults(units, settings, route, :left, start, start)
    .is_no_worse_than(least_with(units, settings, route, :left, start, start, start))

  least_is_least(units, settings, route, :right, start, start, start)
  prove every end in start..=units.size {
    if is_best_end(units, settings, route, :right, start, start, end) {
      least_faults(units, settings, route, :left, start, start)
        .is_no_worse_than(least_with(units, settings, route, :left, start, start, start))
    }
  } by {
    if start < end < units.size {
      prove fits_on_page(units, settings, end, end + 1)
      least_is_least(units, settings, route, :right, start, end, end)
    }

    if start < end {
      least_is_least(units, settings, route, :left, start, start, end)
    }
  }
}

proof fn last_page_adds_its_faults(
  units: [Unit],
  settings: Settings,
  route: [Passage],
  pages: [Span],
) {
  require is_route(units, route), pages.size > 0, covers(pages, 0, pages[pages.size - 1].end)

  spec number = pages.size - 1
  claim faults(units, settings, route, pages)
    == faults(units, settings, route, pages[..number]).plus(
      step_faults(
        units,
        settings,
        route,
        side_of(settings.view, number),
        opening_start(settings.view, pages[..number]),
        pages[number].start,
        pages[number].end,
      )
    )

  last_page_adds_its_jumps(settings, route, pages, route.size)
}

// Switching to the best pages after some of a layout's is no worse than switching after more.
proof fn least_beats_prefix(
  units: [Unit],
  settings: Settings,
  route: [Passage],
  pages: [Span],
  end: Int,
) {
  require is_route(units, route), covers(pages, 0, end), units.all(unit => unit.fits_page(settings))
  require every page in pages { is_allowed_page(units, settings, true, page.start, page.end) }
  decreases pages.size
  claim least_faults(units, settings, route, settings.view.first_side(), 0, 0).is_no_worse_than(
    faults(units, settings, route, pages).plus(
      least_faults(
        units,
        settings,
        route,
        side_of(settings.view, pages.size),
        opening_start(settings.view, pages),
        end,
      )
    )
  )

  if pages.last() is some(page) {
    earlier = pages[..pages.size - 1]
    side = side_of(settings.view, earlier.size)
    least_beats_prefix(units, settings, route, earlier, page.start)
    last_page_adds_its_faults(units, settings, route, pages)
    if page.start == page.end and side is :left {
      left_blank_is_no_better(units, settings, route, page.start)
    } else {
      least_is_least(
        units,
        settings,
        route,
        side,
        opening_start(settings.view, earlier),
        page.start,
        page.end,
      )
    }
  }
}

proof fn faults_count_hurried_ends(
  units: [Unit],
  settings: Settings,
  route: [Passage],
  pages: [Span],
) {
  decreases pages.size
  claim faults_of_pages(units, settings, route, pages).hurried_turns
    == hurried_page_ends(units, settings, route, pages)

  if pages.size > 0 {
    faults_count_hurried_ends(units, settings, route, pages[..pages.size - 1])
  }
}

proof fn faults_count_hurried_turns(
  units: [Unit],
  settings: Settings,
  route: [Passage],
  pages: [Span],
) {
  claim faults(units, settings, route, pages).hurried_turns
    == hurried_turns(units, settings, route, pages)

  faults_count_hurried_ends(units, settings, route, pages)
  faults_count_hurried_jumps(settings, route, pages, route.size)
}

proof fn least_beats_all(units: [Unit], settings: Settings, route: [Passage], best: [Span]) {
  require is_route(units, route), units.all(unit => unit.fits_page(settings))
  require faults(units, settings, route, best)
    == least_faults(units, settings, route, settings.view.first_side(), 0, 0)
  claim every rival: List<Span> {
    if is_rival(units, settings, rival) {
      hurried_turns(units, settings, route, best) <= hurried_turns(units, settings, route, rival)
        and faults(units, settings, route, best)
          .is_no_worse_than(faults(units, settings, route, rival))
    }
  } by {
    faults_count_hurried_turns(units, settings, route, best)
    least_beats_prefix(units, settings, route, rival, units.size)
  }
}
