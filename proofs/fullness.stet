// Lemmas for what `paginate_route` claims of full pages, and of those under the minimum.

part of pageturns

proof fn short_page_is_excused(units: [Unit], settings: Settings, turned: Bool, page: Span) {
  require is_allowed_page(units, settings, turned, page.start, page.end)
  claim is_as_full_as_allowed(units, settings, page)

  if not fits_on_page(units, settings, page.start, page.end + 1) {
    no_more_fit(units, settings, page.start, page.end + 1)
  }

  prove every foot in page.end + 1..units.size {
    if fits_on_page(units, settings, page.start, foot)
        and not fits_on_page(units, settings, page.start, foot + 1)
        and not is_full_enough(units, settings, page.start, foot) {
      every other in page.start..=units.size {
        if fits_on_page(units, settings, page.start, other) {
          other <= foot and not is_full_enough(units, settings, page.start, other)
        }
      }
    }
  } by {
    no_more_fit(units, settings, page.start, foot + 1)
    fewer_are_no_fuller(units, settings, page.start, foot)
  }
}

proof fn short_pages_are_excused(units: [Unit], settings: Settings, pages: [Span]) {
  require is_layout(units, settings, pages)
  claim every number, page in pages { is_as_full_as_allowed(units, settings, page) } by {
    short_page_is_excused(units, settings, is_turned(settings.view, number), page)
  }
}

// Pages that are all full and never hurried are just those with none of the four worst faults.
proof fn faults_show_full_pages(
  units: [Unit],
  settings: Settings,
  route: [Passage],
  pages: [Span],
) {
  require every page in pages { page.end <= units.size }
  decreases pages.size

  spec total = faults_of_pages(units, settings, route, pages)
  claim total.hurried_turns >= 0 and total.missing_time >= 0
  claim total.hurried_turns > 0 or total.missing_time == 0
  claim total.blanks >= 0 and total.underfull_pages >= 0
  claim are_all_full(units, settings, pages) == (total.blanks + total.underfull_pages == 0)

  if pages.size > 0 {
    faults_show_full_pages(units, settings, route, pages[..pages.size - 1])
  }
}

proof fn best_keeps_pages_full(units: [Unit], settings: Settings, route: [Passage], best: [Span]) {
  require is_layout(units, settings, best)
  claim every rival: List<Span> {
    if is_rival(units, settings, rival)
        and faults(units, settings, route, best)
          .is_no_worse_than(faults(units, settings, route, rival))
        and are_all_full(units, settings, rival)
        and hurried_turns(units, settings, route, rival) == 0 {
      are_all_full(units, settings, best)
    }
  } by {
    faults_count_hurried_turns(units, settings, route, rival)
    faults_show_full_pages(units, settings, route, rival)
    faults_show_full_pages(units, settings, route, best)
    jumps_only_cost_turns(settings, route, rival, route.size)
  }
}
