// Terms and lemmas for the proofs in planner.stet.

part of pageturns

spec fn are_allowed(
  units: [Unit],
  settings: Settings,
  side: Side,
  start: Int,
  trials: [Trial],
) -> Bool {
  every trial in trials {
    is_allowed_page(units, settings, side is :right, start, trial.end)
  }
}

spec fn are_complete(
  units: [Unit],
  settings: Settings,
  side: Side,
  start: Int,
  trials: [Trial],
) -> Bool {
  every end in start..=units.size {
    if is_allowed_page(units, settings, side is :right, start, end) {
      trials.any(trial => trial.end == end)
    }
  }
}

// The hurried turns of a page that ends at `end`, and of the plan that follows it.
spec fn hurried_from(
  units: [Unit],
  settings: Settings,
  plans: [Plans],
  side: Side,
  end: Int,
) -> Int {
  if not (0 <= end < plans.size) { return 0 }
  plans[end].on(settings.view.side_after(side)).cost.hurried_turns
    + if is_hurried(units, settings, side is :right, end) { 1 } else { 0 }
}

// A plan's first page is allowed, its count is right, and no other first page leads to a lower one.
spec fn is_best(
  units: [Unit],
  settings: Settings,
  plans: [Plans],
  side: Side,
  start: Int,
  plan: Plan,
) -> Bool {
  is_allowed_page(units, settings, side is :right, start, plan.end)
    and plan.cost.hurried_turns == hurried_from(units, settings, plans, side, plan.end)
    and every end in start..=units.size {
      if is_allowed_page(units, settings, side is :right, start, end) {
        plan.cost.hurried_turns <= hurried_from(units, settings, plans, side, end)
      }
    }
}

spec fn are_best(units: [Unit], settings: Settings, plans: [Plans], start: Int) -> Bool {
  plans.size == units.size + 1
    and start >= 0
    and plans[units.size].left.cost.hurried_turns == 0
    and plans[units.size].right.cost.hurried_turns == 0
    and every at in start..units.size {
      is_best(units, settings, plans, :left, at, plans[at].left)
        and is_best(units, settings, plans, :right, at, plans[at].right)
    }
}

spec fn side_of(view: View, number: Int) -> Side {
  if is_turned(view, number) { :right } else { :left }
}

// Switching to the plan after some of a layout's pages is no worse than switching after more.
proof fn plan_beats_prefix(
  units: [Unit],
  settings: Settings,
  plans: [Plans],
  rival: [Span],
  count: Int,
) {
  require are_best(units, settings, plans, 0), is_layout(units, settings, rival)
  require 0 <= count <= rival.size
  decreases count
  claim plans[0].on(settings.view.first_side()).cost.hurried_turns
    <= hurried_turns(units, settings, rival[..count])
      + plans[if count == 0 { 0 } else { rival[count - 1].end }].on(
        side_of(settings.view, count)
      ).cost.hurried_turns

  if count > 0 {
    plan_beats_prefix(units, settings, plans, rival, count - 1)
    page = rival[count - 1]
    side = side_of(settings.view, count - 1)
    prove is_best(units, settings, plans, side, page.start, plans[page.start].on(side))
  }
}

proof fn plan_beats_all(units: [Unit], settings: Settings, plans: [Plans]) {
  require are_best(units, settings, plans, 0)
  claim every rival: List<Span> {
    if is_layout(units, settings, rival) {
      plans[0].on(settings.view.first_side()).cost.hurried_turns
        <= hurried_turns(units, settings, rival)
    }
  } by {
    plan_beats_prefix(units, settings, plans, rival, rival.size)
  }
}

spec fn Cost.has_pages_at_most(self, limit: Int) -> Bool {
  @hurried_turns <= @pages and @blanks <= @pages and @missing_previews <= @pages and @pages <= limit
}

// Each unit needs at most a page and a blank, which shows that no count overflows.
spec fn are_short(plans: [Plans]) -> Bool {
  every at, both in plans {
    both.left.cost.has_pages_at_most(2 * (plans.size - at) - 1)
      and both.right.cost.has_pages_at_most(2 * (plans.size - at))
  }
}
