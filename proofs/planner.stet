// Terms and lemmas for the proofs in planner.stet.

part of pageturns

spec fn are_allowed(
  units: [Unit],
  settings: Settings,
  side: Side,
  start: Int,
  trials: [Trial],
) -> Bool {
  every trial in trials {
    is_allowed_page(units, settings, side is :right, start, trial.end)
  }
}

spec fn are_complete(
  units: [Unit],
  settings: Settings,
  side: Side,
  start: Int,
  trials: [Trial],
) -> Bool {
  every end in start..=units.size {
    if is_allowed_page(units, settings, side is :right, start, end) {
      trials.any(trial => trial.end == end)
    }
  }
}

spec fn Trial.is_measured(self, units: [Unit], settings: Settings) -> Bool {
  @start <= @end <= units.size
    and @spare_area == settings.page_width * settings.page_height - area(units, @start, @end)
    and @is_underfull == (@start < @end and not is_full_enough(units, settings, @start, @end))
    and @has_room_for_more == fits_on_page(units, settings, @start, @end + 1)
}

spec fn Sum.value(self) -> Int { @high * (1 << 64) + @low }

spec fn Cost.faults(self) -> Faults {
  Faults {
    hurried_turns: @hurried_turns,
    missing_time: @missing_time.value(),
    blanks: @blanks,
    underfull_pages: @underfull_pages,
    missing_previews: @missing_previews,
    pages: @pages,
    looseness: @looseness.value(),
    haste: @haste,
  }
}

// The faults of a page, and of the plan that follows it.
spec fn faults_from(
  units: [Unit],
  settings: Settings,
  reads: [Size],
  plans: [Plans],
  side: Side,
  start: Int,
  end: Int,
) -> Faults {
  if not (0 <= end < plans.size and end < reads.size) { return Faults {} }
  page_faults(units, settings, side is :right, reads[end], start, end)
    .plus(plans[end].on(settings.view.side_after(side)).cost.faults())
}

// A plan's first page is allowed, its cost is right, and no other first page leads to a lower one.
spec fn is_best(
  units: [Unit],
  settings: Settings,
  reads: [Size],
  plans: [Plans],
  side: Side,
  start: Int,
  plan: Plan,
) -> Bool {
  is_allowed_page(units, settings, side is :right, start, plan.end)
    and plan.cost.faults() == faults_from(units, settings, reads, plans, side, start, plan.end)
    and every end in start..=units.size {
      if is_allowed_page(units, settings, side is :right, start, end) {
        plan.cost.faults()
          .is_no_worse_than(faults_from(units, settings, reads, plans, side, start, end))
      }
    }
}

spec fn are_best(
  units: [Unit],
  settings: Settings,
  reads: [Size],
  plans: [Plans],
  start: Int,
) -> Bool {
  plans.size == units.size + 1
    and start >= 0
    and plans[units.size].left.cost.faults() == Faults {}
    and plans[units.size].right.cost.faults() == Faults {}
    and every at in start..units.size {
      is_best(units, settings, reads, plans, :left, at, plans[at].left)
        and is_best(units, settings, reads, plans, :right, at, plans[at].right)
    }
}

// A plan depends only on the later plans, and a right-hand one on the left-hand one beside it.
proof fn stays_best(
  units: [Unit],
  settings: Settings,
  reads: [Size],
  before: [Plans],
  plans: [Plans],
  side: Side,
  start: Int,
  plan: Plan,
) {
  require before.size == plans.size, plans.size == units.size + 1
  require is_best(units, settings, reads, before, side, start, plan)
  require every at in start + 1..plans.size { plans[at] == before[at] }
  require side is :left or plans[start].left == before[start].left
  claim is_best(units, settings, reads, plans, side, start, plan)
}

proof fn one_more_is_best(
  units: [Unit],
  settings: Settings,
  reads: [Size],
  before: [Plans],
  halfway: [Plans],
  plans: [Plans],
  start: Int,
) {
  require 0 <= start < units.size, are_best(units, settings, reads, before, start + 1)
  require halfway.size == before.size, plans.size == before.size
  require every at in start + 1..plans.size { plans[at] == before[at] and plans[at] == halfway[at] }
  require plans[start].left == halfway[start].left
  require is_best(units, settings, reads, before, :left, start, plans[start].left)
  require is_best(units, settings, reads, halfway, :right, start, plans[start].right)
  claim are_best(units, settings, reads, plans, start)

  stays_best(units, settings, reads, halfway, plans, :right, start, plans[start].right)
  prove every at in start..units.size {
    is_best(units, settings, reads, plans, :left, at, plans[at].left)
  } by {
    stays_best(units, settings, reads, before, plans, :left, at, plans[at].left)
  }

  prove every at in start + 1..units.size {
    is_best(units, settings, reads, plans, :right, at, plans[at].right)
  } by {
    stays_best(units, settings, reads, before, plans, :right, at, plans[at].right)
  }
}

spec fn side_of(view: View, number: Int) -> Side {
  if is_turned(view, number) { :right } else { :left }
}

// The page that follows a left-hand blank can move to the left, with the blank after it or dropped.
proof fn left_blank_is_no_better(
  units: [Unit],
  settings: Settings,
  reads: [Size],
  plans: [Plans],
  start: Int,
) {
  require are_best(units, settings, reads, plans, 0),
    is_allowed_page(units, settings, true, start, start)
  require units.all(unit => unit.fits_page(settings))
  claim plans[start].left.cost.faults()
    .is_no_worse_than(faults_from(units, settings, reads, plans, :left, start, start))

  end = plans[start].right.end
  prove is_best(units, settings, reads, plans, :left, start, plans[start].left)
  prove is_best(units, settings, reads, plans, :right, start, plans[start].right)
  if start < end < units.size {
    prove is_best(units, settings, reads, plans, :right, end, plans[end].right)
    prove is_line(units, settings, end, end + 1)
    prove fits_on_page(units, settings, end, end + 1)
    prove is_allowed_page(units, settings, true, end, end)
    prove plans[end].right.cost.faults()
      .is_no_worse_than(faults_from(units, settings, reads, plans, :right, end, end))
  }

  if start < end {
    prove is_allowed_page(units, settings, false, start, end)
    prove plans[start].left.cost.faults()
      .is_no_worse_than(faults_from(units, settings, reads, plans, :left, start, end))
  }
}

// Switching to the plan after some of a layout's pages is no worse than switching after more.
proof fn plan_beats_prefix(
  units: [Unit],
  settings: Settings,
  route: [Passage],
  reads: [Size],
  plans: [Plans],
  rival: [Span],
  count: Int,
) {
  require are_best(units, settings, reads, plans, 0), is_rival(units, settings, rival)
  require units.all(unit => unit.fits_page(settings)), 0 <= count <= rival.size
  decreases count
  claim plans[0].on(settings.view.first_side()).cost
    .faults()
    .is_no_worse_than(
      faults(units, settings, route, rival[..count]).plus(
        plans[if count == 0 { 0 } else { rival[count - 1].end }].on(
          side_of(settings.view, count)
        ).cost.faults()
      )
    )

  if count > 0 {
    plan_beats_prefix(units, settings, route, reads, plans, rival, count - 1)
    page = rival[count - 1]
    side = side_of(settings.view, count - 1)
    prove is_best(units, settings, reads, plans, side, page.start, plans[page.start].on(side))
    if page.start == page.end {
      left_blank_is_no_better(units, settings, reads, plans, page.start)
    }
  }
}

proof fn faults_count_hurried_turns(
  units: [Unit],
  settings: Settings,
  route: [Passage],
  pages: [Span],
) {
  decreases pages.size
  claim faults(units, settings, route, pages).hurried_turns
    == hurried_turns(units, settings, route, pages)

  if pages.size > 0 {
    faults_count_hurried_turns(units, settings, route, pages[..pages.size - 1])
  }
}

// Pages that are all full and never hurried are just those with none of the four worst faults.
proof fn faults_show_full_pages(
  units: [Unit],
  settings: Settings,
  route: [Passage],
  pages: [Span],
) {
  require every page in pages { page.end <= units.size }
  decreases pages.size

  spec total = faults(units, settings, route, pages)
  claim total.hurried_turns >= 0 and total.missing_time >= 0
  claim total.hurried_turns > 0 or total.missing_time == 0
  claim total.blanks >= 0 and total.underfull_pages >= 0
  claim are_all_full(units, settings, pages) == (total.blanks + total.underfull_pages == 0)

  if pages.size > 0 {
    faults_show_full_pages(units, settings, route, pages[..pages.size - 1])
  }
}

proof fn best_keeps_pages_full(units: [Unit], settings: Settings, route: [Passage], best: [Span]) {
  require is_layout(units, settings, best)
  claim every rival: List<Span> {
    if is_rival(units, settings, rival)
        and faults(units, settings, route, best)
          .is_no_worse_than(faults(units, settings, route, rival))
        and are_all_full(units, settings, rival)
        and hurried_turns(units, settings, route, rival) == 0 {
      are_all_full(units, settings, best)
    }
  } by {
    faults_count_hurried_turns(units, settings, route, rival)
    faults_show_full_pages(units, settings, route, rival)
    faults_show_full_pages(units, settings, route, best)
  }
}

proof fn plan_beats_all(
  units: [Unit],
  settings: Settings,
  route: [Passage],
  reads: [Size],
  plans: [Plans],
) {
  require are_best(units, settings, reads, plans, 0), units.all(unit => unit.fits_page(settings))
  claim every rival: List<Span> {
    if is_rival(units, settings, rival) {
      plans[0].on(settings.view.first_side()).cost.hurried_turns
          <= hurried_turns(units, settings, route, rival)
        and plans[0].on(settings.view.first_side()).cost
          .faults()
          .is_no_worse_than(faults(units, settings, route, rival))
    }
  } by {
    faults_count_hurried_turns(units, settings, route, rival)
    plan_beats_prefix(units, settings, route, reads, plans, rival, rival.size)
  }
}

spec fn Cost.has_pages_at_most(self, limit: Int) -> Bool {
  @hurried_turns <= @pages * (1 << 60)
    and @blanks <= @pages
    and @underfull_pages <= @pages
    and @missing_previews <= @pages
    and @pages <= limit
    and @missing_time.high <= @pages * (1 << 64)
    and @looseness.high <= @pages * (1 << 64)
    and -@haste <= @pages * (1 << 60)
}

// Each unit needs at most a page and a blank, which shows that no count or sum overflows.
spec fn are_short(plans: [Plans]) -> Bool {
  every at, both in plans {
    both.left.cost.has_pages_at_most(2 * (plans.size - at) - 1)
      and both.right.cost.has_pages_at_most(2 * (plans.size - at))
  }
}

proof fn line_area_fits(units: [Unit], start: Int, end: Int, height: Int) {
  require 0 <= start <= end <= units.size, every at in start..end { units[at].height <= height }
  decreases end - start
  claim area(units, start, end) <= units[start..end].sum(unit => unit.width) * height

  if start < end { line_area_fits(units, start, end - 1, height) }
}

// Units that fit have no more area than their room, so a page's spare area is never negative.
proof fn area_fits(units: [Unit], settings: Settings, start: Int, end: Int, room: Int) {
  require 0 <= start <= end <= units.size, fits_in(units, settings, start, end, room)
  decreases end - start
  claim area(units, start, end) <= settings.page_width * room

  prove every cut in start..end {
    if is_line(units, settings, cut, end)
        and fits_in(units, settings, start, cut, room - tallest(units, cut, end)) {
      area(units, start, end) <= settings.page_width * room
    }
  } by {
    area_fits(units, settings, start, cut, room - tallest(units, cut, end))
    line_area_fits(units, cut, end, tallest(units, cut, end))
    prove area(units, cut, end) <= settings.page_width * tallest(units, cut, end)
  }
}
