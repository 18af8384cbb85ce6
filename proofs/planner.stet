// Terms and lemmas for the proofs in planner.stet.

part of pageturns

spec fn are_allowed(
  units: [Unit],
  settings: Settings,
  side: Side,
  start: Int,
  pages: [MeasuredPage],
) -> Bool {
  every page in pages {
    is_allowed_page(units, settings, side is :right, start, page.end)
  }
}

spec fn are_complete(
  units: [Unit],
  settings: Settings,
  side: Side,
  start: Int,
  pages: [MeasuredPage],
) -> Bool {
  every end in start..=units.size {
    if is_allowed_page(units, settings, side is :right, start, end) {
      pages.any(page => page.end == end)
    }
  }
}

spec fn MeasuredPage.is_measured(self, units: [Unit], settings: Settings) -> Bool {
  @start <= @end <= units.size
    and @spare_area == settings.page_width * settings.page_height - area(units, @start, @end)
    and @is_underfull == (@start < @end and not is_full_enough(units, settings, @start, @end))
    and @has_room_for_more == fits_on_page(units, settings, @start, @end + 1)
}

// Whether the plans from `start` on have the right reach, and the measures of their right-hand
// page.
spec fn are_measured(units: [Unit], settings: Settings, plans: [Plans], start: Int) -> Bool {
  plans.size == units.size + 1 and start >= 0 and every at in start..units.size {
    plans[at].reach.is_measured(units, settings, at)
      and plans[at].right.page.start == at
      and plans[at].right.page.is_measured(units, settings)
  }
}

spec fn is_before_marks(units: [Unit], start: Int, end: Int, cut: Int) -> Bool {
  0 <= start <= cut <= end <= units.size
    and (cut == start or not units[cut - 1].keeps_with_next)
    and every at in cut..end { units[at].keeps_with_next }
}

proof fn early_end_is_found(
  units: [Unit],
  settings: Settings,
  start: Int,
  longest: Int,
  early_end: Int,
) {
  require 0 <= start < longest <= units.size
  require every end in start..units.size + 1 {
    fits_on_page(units, settings, start, end) == (end <= longest)
  }

  require if longest < units.size and not is_full_enough(units, settings, start, longest) {
    is_before_marks(units, start, longest, early_end)
  } else {
    early_end == longest
  }

  claim every end in start + 1..longest {
    ends_before_marks(units, settings, start, end) == (end == early_end)
  }
}

spec fn Sum.value(self) -> Int { @high * (1 << 64) + @low }

spec fn Cost.faults(self) -> Faults {
  Faults {
    hurried_turns: @hurried_turns,
    missing_time: @missing_time.value(),
    blanks: @blanks,
    underfull_pages: @underfull_pages,
    parted_pairs: @parted_pairs,
    missing_previews: @missing_previews,
    jump_turns: @jump_turns,
    pages: @pages,
    looseness: @looseness.value(),
    haste: @haste,
  }
}

// The faults of a page, of the jumps that are charged to it, and of the plan that follows it.
spec fn faults_from(
  units: [Unit],
  settings: Settings,
  traffic: [Traffic],
  plans: [Plans],
  side: Side,
  start: Int,
  end: Int,
) -> Faults {
  if not (0 <= end < plans.size and end < traffic.size) { return Faults {} }
  page_faults(units, settings, side is :right, traffic[end].reads.faults(), start, end)
    .plus(if side is :right { traffic[end].jump_faults() } else { Faults {} })
    .plus(plans[end].on(settings.view.side_after(side)).cost.faults())
}

// A plan's first page is allowed, its cost is right, and no other first page leads to a lower one.
spec fn is_best(
  units: [Unit],
  settings: Settings,
  traffic: [Traffic],
  plans: [Plans],
  side: Side,
  start: Int,
  plan: Plan,
) -> Bool {
  is_allowed_page(units, settings, side is :right, start, plan.page.end)
    and plan.cost.faults()
      == faults_from(units, settings, traffic, plans, side, start, plan.page.end)
    and every end in start..=units.size {
      if is_allowed_page(units, settings, side is :right, start, end) {
        plan.cost.faults()
          .is_no_worse_than(faults_from(units, settings, traffic, plans, side, start, end))
      }
    }
}

spec fn is_least(
  units: [Unit],
  settings: Settings,
  route: [Passage],
  side: Side,
  opened: Int,
  start: Int,
  plan: Plan,
) -> Bool {
  is_best_end(units, settings, route, side, opened, start, plan.page.end)
    and plan.cost.faults() == least_faults(units, settings, route, side, opened, start)
}

// The left-hand plan leads to the best page to face it.
spec fn is_least_spread(
  units: [Unit],
  settings: Settings,
  route: [Passage],
  start: Int,
  plan: Plan,
) -> Bool {
  is_least(units, settings, route, :left, start, start, plan)
    and (plan.page.end == units.size
      or is_best_end(units, settings, route, :right, start, plan.page.end, plan.next_end))
}

// Whether the plans for the page after a turn are the best, from `start` on.
spec fn are_openings_best(
  units: [Unit],
  settings: Settings,
  route: [Passage],
  plans: [Plans],
  start: Int,
) -> Bool {
  plans.size == units.size + 1
    and start >= 0
    and plans[units.size].left.cost.faults() == Faults {}
    and plans[units.size].right.cost.faults() == Faults {}
    and plans[units.size].standing is :current
    and every at in start..units.size {
      if settings.view is :single {
        is_least(units, settings, route, :right, at, at, plans[at].right)
      } else {
        is_least_spread(units, settings, route, at, plans[at].left)
      }
    }
}

// Whether a right-hand plan is as good as its standing says, to face a page that starts at
// `opened`.
spec fn Plans.stands(
  self,
  units: [Unit],
  settings: Settings,
  route: [Passage],
  opened: Int,
  start: Int,
) -> Bool {
  match @standing {
    :current => is_least(units, settings, route, :right, opened, start, @right)
    :dearer => is_best_end(units, settings, route, :right, opened, start, @right.page.end)
    :in_doubt => true
  }
}

// The same, for all of those from `start` on that such a page could face.
spec fn are_facing_best(
  units: [Unit],
  settings: Settings,
  route: [Passage],
  plans: [Plans],
  opened: Int,
  start: Int,
) -> Bool {
  plans.size == units.size + 1 and start >= 0 and every at in start..units.size {
    settings.view is :single
      or not fits_on_page(units, settings, opened, at)
      or plans[at].stands(units, settings, route, opened, at)
  }
}

// Whether the plans from `start` on are ready for a page that starts at `opened`. Those that follow
// a turn are the best. Each that it could face is as good as its standing says, and has what it
// takes to renew it.
spec fn are_planned(
  units: [Unit],
  settings: Settings,
  route: [Passage],
  plans: [Plans],
  opened: Int,
  start: Int,
) -> Bool {
  are_openings_best(units, settings, route, plans, start)
    and are_facing_best(units, settings, route, plans, opened, start)
    and are_measured(units, settings, plans, start)
    and are_short(plans)
}

// Whether only the plans up to `longest` have changed, and only in their standing, as these jumps
// call for.
spec fn are_spoiled(
  before: [Plans],
  plans: [Plans],
  start: Int,
  longest: Int,
  leaps: [Leap],
) -> Bool {
  plans.size == before.size and every at, each in plans {
    is_near = start < at <= longest
    is_crossed = is_near and leaps.any(leap => at <= leap.last)
    could_gain = is_near
      and leaps.any(
        leap => at <= leap.last and each.right.page.end <= leap.last < each.reach.longest
      )

    each.left == before[at].left
      and each.right == before[at].right
      and each.reach == before[at].reach
      and (each.standing is :current) == (before[at].standing is :current and not is_crossed)
      and (each.standing is :in_doubt) == (before[at].standing is :in_doubt or could_gain)
  }
}

proof fn plan_is_least(
  units: [Unit],
  settings: Settings,
  route: [Passage],
  side: Side,
  opened: Int,
  start: Int,
  plan: Plan,
) {
  require is_allowed_page(units, settings, side is :right, start, plan.page.end)
  require plan.cost.faults()
    == least_with(units, settings, route, side, opened, start, plan.page.end)
  require every end in start..=units.size {
    if is_allowed_page(units, settings, side is :right, start, end) {
      plan.cost.faults()
        .is_no_worse_than(least_with(units, settings, route, side, opened, start, end))
    }
  }

  claim is_least(units, settings, route, side, opened, start, plan)

  least_is_least(units, settings, route, side, opened, start, plan.page.end)
}

proof fn right_plan_is_least(
  units: [Unit],
  settings: Settings,
  route: [Passage],
  traffic: [Traffic],
  plans: [Plans],
  opened: Int,
  start: Int,
  plan: Plan,
) {
  require is_traffic(units, settings, route, traffic, opened)
  require are_openings_best(units, settings, route, plans, start + 1)
  require is_best(units, settings, traffic, plans, :right, start, plan)
  require settings.view is :single
    or is_least_spread(units, settings, route, start, plans[start].left)
  claim is_least(units, settings, route, :right, opened, start, plan)

  plan_is_least(units, settings, route, :right, opened, start, plan)
}

proof fn renewed_plan_is_least(
  units: [Unit],
  settings: Settings,
  route: [Passage],
  traffic: [Traffic],
  plans: [Plans],
  opened: Int,
  start: Int,
  plan: Plan,
) {
  require settings.view is not :single, is_traffic(units, settings, route, traffic, opened)
  require are_openings_best(units, settings, route, plans, start), start < units.size
  require is_best(units, settings, traffic, plans, :right, start, plan)
    or (is_best_end(units, settings, route, :right, opened, start, plan.page.end)
      and plan.cost.faults()
        == faults_from(units, settings, traffic, plans, :right, start, plan.page.end))
  claim is_least(units, settings, route, :right, opened, start, plan)

  if is_best(units, settings, traffic, plans, :right, start, plan) {
    right_plan_is_least(units, settings, route, traffic, plans, opened, start, plan)
  }
}

proof fn left_plan_is_least(
  units: [Unit],
  settings: Settings,
  route: [Passage],
  traffic: [Traffic],
  plans: [Plans],
  start: Int,
  pages: [MeasuredPage],
  plan: Plan,
) {
  require settings.view is not :single, is_traffic(units, settings, route, traffic, start)
  require are_openings_best(units, settings, route, plans, start + 1)
  require are_facing_best(units, settings, route, plans, start, start + 1)
  require are_complete(units, settings, :left, start, pages)
  require every page in pages {
    page.end < plans.size and plans[page.end].standing is :current
  }

  require is_best(units, settings, traffic, plans, :left, start, plan)
  require plan.next_end == plans[plan.page.end].right.page.end
  claim is_least_spread(units, settings, route, start, plan)

  plan_is_least(units, settings, route, :left, start, start, plan)
}

// A right-hand page stays the best if no longer one would have any of the new jumps in view.
proof fn stays_best(
  units: [Unit],
  settings: Settings,
  route: [Passage],
  opened: Int,
  start: Int,
  best: Int,
  reach: Reach,
) {
  require opened < start, reach.is_measured(units, settings, start)
  require is_best_end(units, settings, route, :right, opened + 1, start, best)
  require every leap in leaps_from(route, opened, route.size) {
    not (best <= leap.last < reach.longest)
  }

  claim is_best_end(units, settings, route, :right, opened, start, best)
  claim if leaps_from(route, opened, route.size).all(leap => leap.last < start) {
    least_faults(units, settings, route, :right, opened, start)
      == least_faults(units, settings, route, :right, opened + 1, start)
  }

  leaps = leaps_from(route, opened, route.size)
  prove every end in start..=units.size {
    least_with(units, settings, route, :right, opened, start, end)
      == least_with(units, settings, route, :right, opened + 1, start, end)
        .plus(leap_faults(settings, opened, leaps, end))
  } by {
    leaps_add_up(settings, route, opened, end, route.size)
  }

  prove every end in start..=units.size {
    if is_allowed_page(units, settings, true, start, end) {
      least_with(units, settings, route, :right, opened, start, best)
        .is_no_worse_than(least_with(units, settings, route, :right, opened, start, end))
    }
  } by {
    least_is_least(units, settings, route, :right, opened + 1, start, end)
    more_leaps_cost_more(settings, opened, leaps, best, end)
  }

  least_is_least(units, settings, route, :right, opened, start, best)
}

proof fn spoiled_plans_stand(
  units: [Unit],
  settings: Settings,
  route: [Passage],
  before: [Plans],
  plans: [Plans],
  start: Int,
  reach: Reach,
) {
  require settings.view is not :single, reach.is_measured(units, settings, start)
  require are_facing_best(units, settings, route, before, start + 1, start + 1)
  require are_measured(units, settings, before, start + 1)
  require are_spoiled(before, plans, start, reach.longest, leaps_from(route, start, route.size))
  claim are_facing_best(units, settings, route, plans, start, start + 1)
  claim are_measured(units, settings, plans, start + 1)

  prove every at in start + 1..units.size {
    if fits_on_page(units, settings, start, at) and plans[at].standing is not :in_doubt {
      plans[at].stands(units, settings, route, start, at)
    }
  } by {
    all_but_first_fit(units, settings, start, at, settings.page_height)
    stays_best(units, settings, route, start, at, plans[at].right.page.end, plans[at].reach)
  }
}

spec fn Cost.has_pages_at_most(self, limit: Int) -> Bool {
  @hurried_turns <= @pages * (1 << 60)
    and @jump_turns <= @pages * (1 << 60)
    and @blanks <= @pages
    and @underfull_pages <= @pages
    and @parted_pairs <= @pages
    and @missing_previews <= @pages
    and @pages <= limit
    and @missing_time.high <= @pages * (1 << 65)
    and @looseness.high <= @pages * (1 << 64)
    and -@haste <= @pages * (1 << 60)
}

// Each unit needs at most a page and a blank, which shows that no count or sum overflows.
spec fn are_short(plans: [Plans]) -> Bool {
  every at, both in plans {
    both.left.cost.has_pages_at_most(2 * (plans.size - at) - 1)
      and both.right.cost.has_pages_at_most(2 * (plans.size - at))
  }
}

proof fn line_area_fits(units: [Unit], start: Int, end: Int, height: Int) {
  require 0 <= start <= end <= units.size, every at in start..end { units[at].height <= height }
  decreases end - start
  claim area(units, start, end) <= units[start..end].sum(unit => unit.width) * height

  if start < end { line_area_fits(units, start, end - 1, height) }
}

// Units that fit have no more area than their room, so a page's spare area is never negative.
proof fn area_fits(units: [Unit], settings: Settings, start: Int, end: Int, room: Int) {
  require 0 <= start <= end <= units.size, fits_in(units, settings, start, end, room)
  decreases end - start
  claim area(units, start, end) <= settings.page_width * room

  prove every cut in start..end {
    if is_line(units, settings, cut, end)
        and fits_in(units, settings, start, cut, room - tallest(units, cut, end)) {
      area(units, start, end) <= settings.page_width * room
    }
  } by {
    area_fits(units, settings, start, cut, room - tallest(units, cut, end))
    line_area_fits(units, cut, end, tallest(units, cut, end))
    prove area(units, cut, end) <= settings.page_width * tallest(units, cut, end)
  }
}
