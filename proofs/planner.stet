// Terms and lemmas for the proofs in planner.stet.

part of pageturns

spec fn are_allowed(
  units: [Unit],
  settings: Settings,
  side: Side,
  start: Int,
  trials: [Trial],
) -> Bool {
  every trial in trials {
    is_allowed_page(units, settings, side is :right, start, trial.end)
  }
}

spec fn are_complete(
  units: [Unit],
  settings: Settings,
  side: Side,
  start: Int,
  trials: [Trial],
) -> Bool {
  every end in start..=units.size {
    if is_allowed_page(units, settings, side is :right, start, end) {
      trials.any(trial => trial.end == end)
    }
  }
}

spec fn Trial.is_measured(self, units: [Unit], settings: Settings) -> Bool {
  @start <= @end <= units.size
    and @spare_area == settings.page_width * settings.page_height - area(units, @start, @end)
    and @is_underfull == (@start < @end and not is_full_enough(units, settings, @start, @end))
    and @has_room_for_more == fits_on_page(units, settings, @start, @end + 1)
}

spec fn Sum.value(self) -> Int { @high * (1 << 64) + @low }

spec fn Cost.faults(self) -> Faults {
  Faults {
    hurried_turns: @hurried_turns,
    missing_time: @missing_time.value(),
    blanks: @blanks,
    underfull_pages: @underfull_pages,
    missing_previews: @missing_previews,
    jump_turns: @jump_turns,
    pages: @pages,
    looseness: @looseness.value(),
    haste: @haste,
  }
}

spec fn JumpCost.faults(self) -> Faults {
  Faults { hurried_turns: @hurried_turns, missing_time: @missing_time, jump_turns: @turns }
}

// The faults of a page, of the jumps that are charged to it, and of the plan that follows it.
spec fn faults_from(
  units: [Unit],
  settings: Settings,
  traffic: [Traffic],
  plans: [Plans],
  side: Side,
  start: Int,
  end: Int,
) -> Faults {
  if not (0 <= end < plans.size and end < traffic.size) { return Faults {} }
  page_faults(units, settings, side is :right, traffic[end].reads, start, end)
    .plus(if side is :right { traffic[end].jumps.faults() } else { Faults {} })
    .plus(plans[end].on(settings.view.side_after(side)).cost.faults())
}

// A plan's first page is allowed, its cost is right, and no other first page leads to a lower one.
spec fn is_best(
  units: [Unit],
  settings: Settings,
  traffic: [Traffic],
  plans: [Plans],
  side: Side,
  start: Int,
  plan: Plan,
) -> Bool {
  is_allowed_page(units, settings, side is :right, start, plan.end)
    and plan.cost.faults() == faults_from(units, settings, traffic, plans, side, start, plan.end)
    and every end in start..=units.size {
      if is_allowed_page(units, settings, side is :right, start, end) {
        plan.cost.faults()
          .is_no_worse_than(faults_from(units, settings, traffic, plans, side, start, end))
      }
    }
}

proof fn faults_count_hurried_turns(
  units: [Unit],
  settings: Settings,
  route: [Passage],
  pages: [Span],
) {
  decreases pages.size
  claim faults(units, settings, route, pages).hurried_turns
    == hurried_turns(units, settings, route, pages)

  if pages.size > 0 {
    faults_count_hurried_turns(units, settings, route, pages[..pages.size - 1])
  }
}

// Pages that are all full and never hurried are just those with none of the four worst faults.
proof fn faults_show_full_pages(
  units: [Unit],
  settings: Settings,
  route: [Passage],
  pages: [Span],
) {
  require every page in pages { page.end <= units.size }
  decreases pages.size

  spec total = faults(units, settings, route, pages)
  claim total.hurried_turns >= 0 and total.missing_time >= 0
  claim total.hurried_turns > 0 or total.missing_time == 0
  claim total.blanks >= 0 and total.underfull_pages >= 0
  claim are_all_full(units, settings, pages) == (total.blanks + total.underfull_pages == 0)

  if pages.size > 0 {
    faults_show_full_pages(units, settings, route, pages[..pages.size - 1])
  }
}

proof fn best_keeps_pages_full(units: [Unit], settings: Settings, route: [Passage], best: [Span]) {
  require is_layout(units, settings, best)
  claim every rival: List<Span> {
    if is_rival(units, settings, rival)
        and faults(units, settings, route, best)
          .is_no_worse_than(faults(units, settings, route, rival))
        and are_all_full(units, settings, rival)
        and hurried_turns(units, settings, route, rival) == 0 {
      are_all_full(units, settings, best)
    }
  } by {
    faults_count_hurried_turns(units, settings, route, rival)
    faults_show_full_pages(units, settings, route, rival)
    faults_show_full_pages(units, settings, route, best)
  }
}

spec fn Cost.has_pages_at_most(self, limit: Int) -> Bool {
  @hurried_turns <= @pages * (1 << 60)
    and @blanks <= @pages
    and @underfull_pages <= @pages
    and @missing_previews <= @pages
    and @pages <= limit
    and @missing_time.high <= @pages * (1 << 64)
    and @looseness.high <= @pages * (1 << 64)
    and -@haste <= @pages * (1 << 60)
}

// Each unit needs at most a page and a blank, which shows that no count or sum overflows.
spec fn are_short(plans: [Plans]) -> Bool {
  every at, both in plans {
    both.left.cost.has_pages_at_most(2 * (plans.size - at) - 1)
      and both.right.cost.has_pages_at_most(2 * (plans.size - at))
  }
}

proof fn line_area_fits(units: [Unit], start: Int, end: Int, height: Int) {
  require 0 <= start <= end <= units.size, every at in start..end { units[at].height <= height }
  decreases end - start
  claim area(units, start, end) <= units[start..end].sum(unit => unit.width) * height

  if start < end { line_area_fits(units, start, end - 1, height) }
}

// Units that fit have no more area than their room, so a page's spare area is never negative.
proof fn area_fits(units: [Unit], settings: Settings, start: Int, end: Int, room: Int) {
  require 0 <= start <= end <= units.size, fits_in(units, settings, start, end, room)
  decreases end - start
  claim area(units, start, end) <= settings.page_width * room

  prove every cut in start..end {
    if is_line(units, settings, cut, end)
        and fits_in(units, settings, start, cut, room - tallest(units, cut, end)) {
      area(units, start, end) <= settings.page_width * room
    }
  } by {
    area_fits(units, settings, start, cut, room - tallest(units, cut, end))
    line_area_fits(units, cut, end, tallest(units, cut, end))
    prove area(units, cut, end) <= settings.page_width * tallest(units, cut, end)
  }
}
