// Lemmas for what `paginate` and `paginate_route` claim of the flags on turns.

part of pageturns

// A turn's shortest pause is too short just when it's hurried on some time through.
proof fn shortest_pause_decides(units: [Unit], settings: Settings, route: [Passage], end: Int) {
  spec hurried = is_hurried(settings, true, shortest_pause(units, route, end))
  claim hurried == is_ever_short_of_time(units, settings, route, end)
  claim hurried == (times_hurried(units, settings, route, end) > 0)
}

proof fn turns_are_made_once(units: [Unit], settings: Settings) {
  claim every end: Int {
    times_hurried(units, settings, [], end)
      == if is_ever_short_of_time(units, settings, [], end) { 1 } else { 0 }
  }
}

proof fn hurried_flags_follow_pauses(
  units: [Unit],
  settings: Settings,
  route: [Passage],
  pages: [Page],
) {
  require are_flagged_truly(units, settings, route, pages)
  claim every number, page in pages {
    (page.after is :hurried_turn(_))
      == (is_turned(settings.view, number)
        and is_ever_short_of_time(units, settings, route, page.units.end))
  }

  prove every page in pages {
    is_hurried(settings, true, shortest_pause(units, route, page.units.end))
      == is_ever_short_of_time(units, settings, route, page.units.end)
  }
}

proof fn crossed_breaks_are_turns(
  units: [Unit],
  settings: Settings,
  route: [Passage],
  pages: [Page],
  spans: [Span],
) {
  require spans == spans_of(pages)
  require are_flagged_truly(units, settings, route, pages)

  claim every at in 0..route.size {
    every unit in 1..units.size {
      if reads_on(route, at, unit) and has_turn_between(settings.view, spans, unit - 1, unit) {
        pages.any(
          page => page.units.end == unit
            and if is_ever_short_of_time(units, settings, route, unit) {
              page.after is :hurried_turn(_)
            } else {
              page.after is :turn
            }
        )
      }
    }
  }

  hurried_flags_follow_pauses(units, settings, route, pages)
}

proof fn flags_count_hurried_ends(
  units: [Unit],
  settings: Settings,
  route: [Passage],
  pages: [Page],
  spans: [Span],
) {
  require spans == spans_of(pages)
  require are_flagged_truly(units, settings, route, pages)

  decreases pages.size
  claim pages.sum(page => if page.after is :hurried_turn(_) {
    times_hurried(units, settings, route, page.units.end)
  } else {
    0
  }) == hurried_page_ends(units, settings, route, spans)

  if pages.last() is some(last) {
    shortest_pause_decides(units, settings, route, last.units.end)
    flags_count_hurried_ends(
      units,
      settings,
      route,
      pages[..pages.size - 1],
      spans[..pages.size - 1],
    )
  }
}

proof fn no_count_means_no_flags(
  units: [Unit],
  settings: Settings,
  route: [Passage],
  pages: [Page],
  jumps: [Jump],
) {
  require are_flagged_truly(units, settings, route, pages)

  spec at_ends = pages.sum(page => if page.after is :hurried_turn(_) {
    times_hurried(units, settings, route, page.units.end)
  } else {
    0
  })

  spec in_jumps = jumps.count(jump => jump.kind is :hurried_turn(_))
  claim if at_ends + in_jumps <= 0 {
    not pages.any(page => page.after is :hurried_turn(_))
      and not jumps.any(jump => jump.kind is :hurried_turn(_))
  }
}
