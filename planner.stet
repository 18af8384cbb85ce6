// Chooses where each page ends. A jump that needs a turn is charged to the first turn after its
// earlier unit. Then the best way to lay out the rest of the material, from the start of an
// opening, doesn't depend on what came before. So the planner works backward from the end, and
// keeps the best plan from each unit for each side.
//
// A right-hand page also pays for the jumps that reach past it from the page that it faces. So its
// plan is brought up to date when a left-hand page would bring in more of those. Most jumps cost
// the same however long the page is, and then it needn't be chosen again.

part of pageturns

// What's wrong with some pages. Costs are compared field by field, so the worst fault comes first.
// They're exact, since a sum that was rounded or clamped would decide ties that belong to the later
// fields. That's why times are in microseconds, and not Durations.
data Cost {
  hurried_turns: i128 = 0,
  missing_time: Sum = Sum {},
  blanks: Int = 0,
  underfull_pages: Int = 0,
  parted_pairs: Int = 0,
  missing_previews: Int = 0,
  jump_turns: i128 = 0,
  pages: Int = 0,
  // The sum of the squares of the pages' spare areas, which is least when they share it evenly.
  looseness: Sum = Sum {},
  // The pauses at the turns, negated, so that a tie goes to the longer ones.
  haste: i128 = 0,
}

fn Cost.is_below(self, other: Cost) -> Bool {
  claim result == not other.faults().is_no_worse_than(@faults())

  if @hurried_turns != other.hurried_turns { return @hurried_turns < other.hurried_turns }
  if @missing_time != other.missing_time { return @missing_time.is_below(other.missing_time) }
  if @blanks != other.blanks { return @blanks < other.blanks }
  if @underfull_pages != other.underfull_pages { return @underfull_pages < other.underfull_pages }
  if @parted_pairs != other.parted_pairs { return @parted_pairs < other.parted_pairs }
  if @missing_previews != other.missing_previews {
    return @missing_previews < other.missing_previews
  }

  if @jump_turns != other.jump_turns { return @jump_turns < other.jump_turns }
  if @pages != other.pages { return @pages < other.pages }
  if @looseness != other.looseness { return @looseness.is_below(other.looseness) }
  @haste < other.haste
}

// A total that may not fit in an i128, as its lowest 64 bits and the rest.
data Sum { high: i128 = 0, low: u64 = 0 }

fn Sum.plus(self, amount: i128) -> Sum {
  proved require @high <= 1 << 126 and 0 <= amount <= 1 << 126
  claim result.value() == @value() + amount
  claim result.high <= @high + (1 << 64)

  low = amount + @low
  Sum { high: @high + (low >> 64), low: u64.wrap(low) }
}

fn Sum.plus_square_of(self, side: u64) -> Sum {
  proved require @high <= 1 << 126
  claim result.value() == @value() + side * side
  claim result.high <= @high + (1 << 64)

  square = u128.mul_wide(side, side)
  low = i128(@low) + square.low
  Sum { high: @high + square.high + (low >> 64), low: u64.wrap(low) }
}

fn Sum.is_below(self, other: Sum) -> Bool { (@high, @low) < (other.high, other.low) }

// A page that could be in a layout, with the measures that its cost depends on.
data MeasuredPage {
  start: Size,
  end: Size,
  spare_area: u64,
  is_underfull: Bool,
  has_room_for_more: Bool,
}

// The best layout from some unit on: its first page, where its second ends, and what all of its
// pages cost.
data Plan { page: MeasuredPage, next_end: Size, cost: Cost }

// The plans from one unit, for a first page on each side. Single pages only use `right`.
data Plans {
  left: Plan,
  right: Plan,
  // A jump from the page that `right` faces can spoil it. This notes how, so that the work of
  // renewing it is only done when a left-hand page needs it.
  standing: Standing = :current,
  // Where a page from this unit can end. It's kept to tell whether a longer page could have a jump
  // in view, and to choose the page again without measuring its lines again.
  reach: Reach,
}

fn Plans.on(self, side: Side) -> Plan {
  if side is :left { @left } else { @right }
}

// What the jumps that came in since a right-hand plan was made have done to it. If it's `dearer`,
// its page is still the best, but its cost is out of date. If it's `in_doubt`, a longer page would
// have one of them in view.
type Standing = current | dearer | in_doubt

// Returns the units of each page of the best layout.
fn choose_pages(units: [Unit], settings: Settings, route: [Passage], reads: [Reads]) -> List<Span> {
  proved require units.all(unit => unit.fits_page(settings)) and is_route(units, route)
  proved require are_counted(units, settings, route, reads)
  claim is_layout(units, settings, result)
  claim faults(units, settings, route, result)
    == least_faults(units, settings, route, settings.view.first_side(), 0, 0)

  plans = plan_pages(units, settings, route, reads)
  var pages = List<Span>(), start: Size = 0, side = settings.view.first_side()
  var end = plans[0].on(side).page.end
  proof no_pages_need_no_turns(settings, route, pages, route.size)
  while start < units.size {
    decreases (units.size - start, if side is :right { 1 } else { 0 })

    // The pages so far hold the units before `start`, and the rest of the plan is still the best.
    invariant start <= units.size and covers(pages, 0, start)
    invariant side == side_of(settings.view, pages.size)
    invariant every number, page in pages {
      is_allowed_page(units, settings, is_turned(settings.view, number), page.start, page.end)
    }

    invariant faults(units, settings, route, pages).plus(
      least_faults(units, settings, route, side, opening_start(settings.view, pages), start)
    ) == least_faults(units, settings, route, settings.view.first_side(), 0, 0)
    invariant start == units.size
      or is_best_end(units, settings, route, side, opening_start(settings.view, pages), start, end)
    invariant if side is :left {
      opening_start(settings.view, pages) == start and end == plans[start].left.page.end
    }

    pages.push(Span { start, end })
    proof last_page_adds_its_faults(units, settings, route, pages)

    // A right-hand plan may have been made again since, for a left-hand page that isn't this one.
    next_side = settings.view.side_after(side)
    next_end = if side is :left {
      plans[start].left.next_end
    } else {
      plans[end].on(next_side).page.end
    }

    (start, end, side) = (end, next_end, next_side)
  }

  pages
}

// Returns the plans from each unit, and empty ones for the end of the material. Each is the best of
// the pages that could start there, together with the plan that was already made from its end.
fn plan_pages(units: [Unit], settings: Settings, route: [Passage], reads: [Reads]) -> List<Plans> {
  proved require units.all(unit => unit.fits_page(settings)) and is_route(units, route)
  proved require are_counted(units, settings, route, reads)
  claim are_openings_best(units, settings, route, result, 0)
  claim units.size == 0 or is_least(units, settings, route, :right, 0, 0, result[0].right)

  leaps = leaps_from_each_unit(units, route)
  var traffic = reads.map(each => Traffic { reads: each })
  done = Plan { page: blank_page(settings, units.size), next_end: units.size, cost: Cost {} }
  var plans = List.filled(units.size + 1, Plans {
    left: done,
    right: done,
    reach: Reach { full: units.size, longest: units.size },
  })

  for start in reverse 0..units.size {
    invariant is_traffic(units, settings, route, traffic, start)
    invariant are_planned(units, settings, route, plans, start, start)

    proof leaps_are_charged(units, settings, route, start)
    charge_leaps(settings, start, leaps[start], edit traffic)
    prove is_traffic(units, settings, route, traffic, start)

    reach = reach_from(units, settings, start, least_heights(units, settings, start))
    pages = allowed_pages(units, settings, start, reach)
    if settings.view is not :single {
      update_facing(units, settings, route, traffic, start, reach, leaps[start], pages, edit plans)
      left = best_plan(units, settings, traffic, :left, pages, plans)
      proof left_plan_is_least(units, settings, route, traffic, plans, start, pages, left)
      plans[start].left = left
    }

    right = best_right_plan(units, settings, traffic, start, pages, plans)
    proof right_plan_is_least(units, settings, route, traffic, plans, start, start, right)
    plans[start].right = right
    plans[start].reach = reach
  }

  plans
}

// Charges the jumps whose earlier unit is `start` to each break that they cross.
fn charge_leaps(settings: Settings, start: Size, leaps: [Leap], edit traffic: List<Traffic>) {
  proved require every leap in leaps { leap.last < traffic.size }
  proved require every each in traffic { each.jumps.turns <= 1 << 55 }
  claim traffic.size == old traffic.size
  claim every end, each in traffic {
    each.reads == (old traffic)[end].reads
      and each.jump_faults()
        == (old traffic)[end].jump_faults().plus(leap_faults(settings, start, leaps, end))
  }

  for at, leap in leaps {
    invariant every end, each in traffic {
      each.reads == (old traffic)[end].reads
        and each.jump_faults()
          == (old traffic)[end].jump_faults().plus(leap_faults(settings, start, leaps[..at], end))
    }

    spec traffic_before = traffic
    for end in start + 1..leap.last + 1 {
      invariant every index, each in traffic {
        each.reads == traffic_before[index].reads
          and each.jump_faults() == traffic_before[index].jump_faults()
            .plus(if start < index < end { jump_faults(settings, leap.pause) } else { Faults {} })
      }

      traffic[end].jumps = traffic[end].jumps.plus_turn(settings, leap.pause)
    }
  }
}

// Brings the right-hand plan after each of these left-hand pages up to date with the jumps that
// they hold. The pages begin at `start`, and `leaps` are the jumps whose earlier unit that is.
fn update_facing(
  units: [Unit],
  settings: Settings,
  route: [Passage],
  traffic: [Traffic],
  start: Size,
  reach: Reach,
  leaps: [Leap],
  pages: [MeasuredPage],
  edit plans: List<Plans>,
) {
  proved require settings.view is not :single and units.all(unit => unit.fits_page(settings))
  proved require is_traffic(units, settings, route, traffic, start)
  proved require reach.is_measured(units, settings, start)
  proved require leaps == leaps_from(route, start, route.size)
  proved require every leap in leaps { leap.last < units.size }
  proved require are_allowed(units, settings, :left, start, pages)
  proved require are_planned(units, settings, route, plans, start + 1, start + 1)
  claim are_planned(units, settings, route, plans, start, start + 1)
  claim every page in pages { plans[page.end].standing is :current }

  spec before = plans
  spoil_plans(start, reach.longest, leaps, edit plans)
  proof spoiled_plans_stand(units, settings, route, before, plans, start, reach)

  for page in pages {
    invariant are_planned(units, settings, route, plans, start, start + 1)

    if plans[page.end].standing is :current { continue }
    plan = renewed_plan(units, settings, traffic, page.end, plans)
    proof renewed_plan_is_least(units, settings, route, traffic, plans, start, page.end, plan)
    plans[page.end].right = plan
    plans[page.end].standing = :current
  }
}

// Notes what the jumps whose earlier unit is `start` do to the right-hand plans. No page from here
// or before can face those that are beyond `longest`.
fn spoil_plans(start: Size, longest: Size, leaps: [Leap], edit plans: List<Plans>) {
  proved require longest < plans.size
  claim are_spoiled(old plans, plans, start, longest, leaps)

  for leap in leaps {
    for end in start + 1..min(leap.last, longest) + 1 {
      edit facing = plans[end]
      if facing.right.page.end <= leap.last < facing.reach.longest {
        facing.standing = :in_doubt
      } else if facing.standing is :current {
        facing.standing = :dearer
      }
    }
  }
}

// Makes a spoiled right-hand plan again. It keeps its page unless that's in doubt.
fn renewed_plan(
  units: [Unit],
  settings: Settings,
  traffic: [Traffic],
  start: Size,
  plans: [Plans],
) -> Plan {
  proved require settings.view is not :single
  proved require start < units.size and units[start].fits_page(settings)
  proved require are_short(plans) and traffic.size == plans.size
  proved require are_measured(units, settings, plans, start)
  claim if plans[start].standing is :in_doubt {
    is_best(units, settings, traffic, plans, :right, start, result)
  } else {
    result.page == plans[start].right.page
      and result.cost.faults()
        == faults_from(units, settings, traffic, plans, :right, start, result.page.end)
  }

  claim result.page.start == start and result.page.is_measured(units, settings)
  claim result.cost.has_pages_at_most(2 * (plans.size - start))

  if plans[start].standing is :in_doubt {
    pages = allowed_pages(units, settings, start, plans[start].reach)
    best_right_plan(units, settings, traffic, start, pages, plans)
  } else {
    best_plan(units, settings, traffic, :right, [plans[start].right.page], plans)
  }
}

// A blank on the left would do nothing that one on the right can't, so only this side tries one.
fn best_right_plan(
  units: [Unit],
  settings: Settings,
  traffic: [Traffic],
  start: Size,
  take pages: List<MeasuredPage>,
  plans: [Plans],
) -> Plan {
  proved require start < units.size and units[start].fits_page(settings)
  proved require are_short(plans) and plans.size == units.size + 1 and traffic.size == plans.size
  proved require pages.size > 0 and are_allowed(units, settings, :left, start, pages)
  proved require are_complete(units, settings, :left, start, pages)
  proved require every page in pages { page.start == start and page.is_measured(units, settings) }

  claim is_best(units, settings, traffic, plans, :right, start, result)
  claim result.page.start == start and result.page.is_measured(units, settings)
  claim result.cost.has_pages_at_most(2 * (plans.size - start))

  if settings.allows_blanks and settings.view is not :single {
    pages.push(blank_page(settings, start))
  }

  best_plan(units, settings, traffic, :right, pages, plans)
}

fn blank_page(settings: Settings, start: Size) -> MeasuredPage {
  MeasuredPage {
    start,
    end: start,
    spare_area: settings.page_area(),
    is_underfull: false,
    has_room_for_more: true,
  }
}

// Returns each page from `start` that the settings permit, from the shortest to the longest.
fn allowed_pages(
  units: [Unit],
  settings: Settings,
  start: Size,
  reach: Reach,
) -> List<MeasuredPage> {
  proved require reach.is_measured(units, settings, start)
  claim result.size > 0
  claim are_allowed(units, settings, :left, start, result)
  claim are_complete(units, settings, :left, start, result)
  claim every page in result { page.start == start and page.is_measured(units, settings) }

  Reach { full, longest } = reach
  falls_short = longest < units.size and longest < full
  early_end = if falls_short { before_marks(units, start, longest) } else { longest }
  proof early_end_is_found(units, settings, start, longest, early_end)

  var pages = List<MeasuredPage>(), spare_area = settings.page_area()
  for end in start + 1..longest + 1 {
    invariant spare_area == settings.page_width * settings.page_height - area(units, start, end - 1)

    proof area_fits(units, settings, start, end, settings.page_height)
    unit = units[end - 1]
    spare_area -= u64(unit.width) * u64(unit.height)

    // The longest page is always allowed, so there's always a layout.
    if end == longest or end >= full or end == early_end {
      pages.push(MeasuredPage {
        start,
        end,
        spare_area,
        is_underfull: end < full,
        has_room_for_more: end < longest,
      })
    }
  }

  pages
}

// Where the units from `start` up to `end` stop, if the marked ones at their end are left off.
fn before_marks(units: [Unit], start: Size, end: Size) -> Size {
  proved require start <= end <= units.size
  claim is_before_marks(units, start, end, result)

  var at = end
  while at > start and units[at - 1].keeps_with_next { at -= 1 }
  at
}

fn Settings.page_area(self) -> u64 { u64(@page_width) * u64(@page_height) }

fn best_plan(
  units: [Unit],
  settings: Settings,
  traffic: [Traffic],
  side: Side,
  pages: [MeasuredPage],
  plans: [Plans],
) -> Plan {
  proved require are_short(plans) and every page in pages { page.is_measured(units, settings) }
  claim result.next_end == plans[result.page.end].on(settings.view.side_after(side)).page.end
  claim pages.any(
    page => page == result.page
      and result.cost.faults()
        == faults_from(units, settings, traffic, plans, side, page.start, page.end)
  )
  claim result.cost.has_pages_at_most(
    plans[result.page.end].on(settings.view.side_after(side)).cost.pages + 1
  )
  claim every page in pages {
    result.cost.faults()
      .is_no_worse_than(faults_from(units, settings, traffic, plans, side, page.start, page.end))
  }

  next_side = settings.view.side_after(side)
  var best: Plan? = none
  for at, page in pages {
    invariant (best is none) == (at == 0)
    invariant if best is some(found) {
      pages.any(
        each => each == found.page
          and found.cost.faults()
            == faults_from(units, settings, traffic, plans, side, each.start, each.end)
      )
        and found.next_end == plans[found.page.end].on(next_side).page.end
        and found.cost.has_pages_at_most(plans[found.page.end].on(next_side).cost.pages + 1)
        and every tried in pages[..at] {
          found.cost.faults().is_no_worse_than(
            faults_from(units, settings, traffic, plans, side, tried.start, tried.end)
          )
        }
    }

    rest = plans[page.end].on(next_side)
    cost = cost_with(units, settings, side, page, traffic[page.end], rest.cost)
    if best is some(plan) and plan.cost.is_below(cost) { continue }
    best = Plan { page, next_end: rest.page.end, cost }
  }

  best else panic("every unit fits on a page")
}

// The cost of a page together with the pages after it, which cost `rest`.
fn cost_with(
  units: [Unit],
  settings: Settings,
  side: Side,
  page: MeasuredPage,
  traffic: Traffic,
  rest: Cost,
) -> Cost {
  proved require page.is_measured(units, settings) and rest.has_pages_at_most(1 << 60)
  claim result.faults()
    == page_faults(units, settings, side is :right, traffic.reads.faults(), page.start, page.end)
      .plus(if side is :right { traffic.jump_faults() } else { Faults {} })
      .plus(rest.faults())
  claim result.has_pages_at_most(rest.pages + 1)

  var cost = rest
  cost.pages += 1
  if page.start == page.end { cost.blanks += 1 }

  // The last page is expected to be short.
  if page.end < units.size {
    if page.is_underfull { cost.underfull_pages += 1 }
    cost.looseness = rest.looseness.plus_square_of(page.spare_area)

    // A pair that has a blank page between its units was already counted for the page before.
    if page.start < page.end and units[page.end - 1].keeps_with_next { cost.parted_pairs += 1 }
  }

  if side is :right and traffic.jumps.turns > 0 {
    cost.jump_turns += traffic.jumps.turns
    cost.hurried_turns += traffic.jumps.hurried_turns
    cost.missing_time = cost.missing_time.plus(traffic.jumps.missing_time)
  }

  if side is :right and page.end < units.size {
    reads = traffic.reads
    if reads.cost.hurried_turns > 0 {
      cost.hurried_turns += reads.cost.hurried_turns
      cost.missing_time = cost.missing_time.plus(reads.cost.missing_time)
      if settings.max_preview > 0 and not page.has_room_for_more { cost.missing_previews += 1 }
    } else if reads.shortest is some(pause) {
      cost.haste -= pause.micros()
    }
  }

  cost
}
