// Lemmas for what `paginate_route` claims of marked pairs.

part of pageturns

// Of a page's own units, only the last can be parted from the next.
proof fn page_parts_one_pair(units: [Unit], pages: [Span], number: Int, count: Int) {
  require covers(pages, 0, units.size), 0 <= number < pages.size
  require pages[number].start <= count <= pages[number].end
  decreases count

  spec page = pages[number]
  claim parted_pairs(units, pages, count)
    == parted_pairs(units, pages, page.start)
      + if page.start < count
          and count == page.end
          and count < units.size
          and units[count - 1].keeps_with_next {
            1
          } else {
            0
          }

  ends_are_in_order(pages, units.size)
  if page.start < count { page_parts_one_pair(units, pages, number, count - 1) }
}

proof fn first_pages_count_pairs(
  units: [Unit],
  settings: Settings,
  route: [Passage],
  pages: [Span],
  count: Int,
) {
  require covers(pages, 0, units.size), 0 <= count <= pages.size
  decreases count
  claim faults_of_pages(units, settings, route, pages[..count]).parted_pairs
    == parted_pairs(units, pages, if count == 0 { 0 } else { pages[count - 1].end })

  if count > 0 {
    first_pages_count_pairs(units, settings, route, pages, count - 1)
    page_parts_one_pair(units, pages, count - 1, pages[count - 1].end)
  }
}

proof fn faults_count_parted_pairs(
  units: [Unit],
  settings: Settings,
  route: [Passage],
  pages: [Span],
) {
  require covers(pages, 0, units.size)
  claim faults(units, settings, route, pages).parted_pairs == parted_pairs(units, pages, units.size)
  claim keeps_all_pairs(units, pages) == (parted_pairs(units, pages, units.size) == 0)

  first_pages_count_pairs(units, settings, route, pages, pages.size)
  jumps_only_cost_turns(settings, route, pages, route.size)
}

proof fn best_keeps_pairs(units: [Unit], settings: Settings, route: [Passage], best: [Span]) {
  require is_layout(units, settings, best)
  claim every rival: List<Span> {
    if is_rival(units, settings, rival)
        and faults(units, settings, route, best)
          .is_no_worse_than(faults(units, settings, route, rival))
        and faults(units, settings, route, rival)
          .is_no_graver_than(faults(units, settings, route, best)) {
      parted_pairs(units, best, units.size) <= parted_pairs(units, rival, units.size)
    }
  } by {
    faults_count_parted_pairs(units, settings, route, best)
    faults_count_parted_pairs(units, settings, route, rival)
  }

  claim every rival: List<Span> {
    if is_rival(units, settings, rival)
        and faults(units, settings, route, best)
          .is_no_worse_than(faults(units, settings, route, rival))
        and are_all_full(units, settings, rival)
        and hurried_turns(units, settings, route, rival) == 0
        and keeps_all_pairs(units, rival) {
      keeps_all_pairs(units, best)
    }
  } by {
    faults_count_hurried_turns(units, settings, route, rival)
    faults_show_full_pages(units, settings, route, rival)
    faults_show_full_pages(units, settings, route, best)
    jumps_only_cost_turns(settings, route, rival, route.size)
  }
}
