// Terms and lemmas for the proofs in tight.stet.

part of pageturns

// Whether these are the least height and raggedness of the first 0, 1, 2, … units up to `end`.
spec fn are_bounds(
  units: [Unit],
  settings: Settings,
  start: Int,
  end: Int,
  heights: [Length],
  evenest: [Totals],
) -> Bool {
  0 <= start <= end <= units.size
    and heights.size > end - start
    and evenest.size == end - start + 1
    and are_least_heights(units, settings, start, heights)
    and are_evenest(units, settings, start, evenest)
}

// The least that the raggedness of lines that fit can be, or `limit` if that's less.
spec fn least_limit(units: [Unit], settings: Settings, start: Int, end: Int, limit: Int) -> Int {
  decreases limit
  claim result <= limit
  claim result == limit or fits_within(units, settings, start, end, settings.page_height, result)
  claim not fits_within(units, settings, start, end, settings.page_height, result - 1)

  if not fits_within(units, settings, start, end, settings.page_height, limit - 1) { return limit }
  least_limit(units, settings, start, end, limit - 1)
}

spec fn Way.is_on_top_of(self, units: [Unit], settings: Settings, rest: Way) -> Bool {
  @row.start < @row.end
    and @row.end == rest.row.start
    and @row.is_measured(units, settings)
    and @room == rest.room - @row.height
    and @raggedness == rest.raggedness + raggedness(units, settings, @row.start, @row.end)
}

// Whether a way is either empty, or one more line on top of a kept way.
spec fn Way.is_linked(self, units: [Unit], settings: Settings, end: Int, kept: [Way]) -> Bool {
  if @raggedness < 0 or @room > settings.page_height { return false }
  if @row.start == end { return @raggedness == 0 }
  @row.end <= end and @below < kept.size and @is_on_top_of(units, settings, kept[@below])
}

spec fn are_linked(units: [Unit], settings: Settings, end: Int, kept: [Way]) -> Bool {
  every way in kept { way.is_linked(units, settings, end, kept) }
}

spec fn are_waiting(
  units: [Unit],
  settings: Settings,
  start: Int,
  end: Int,
  to_beat: Int,
  kept: [Way],
  waiting: [List<Way>],
) -> Bool {
  waiting.size == end - start + 1 and every above, ways in waiting {
    every way in ways {
      way.row.start == start + above
        and way.raggedness < to_beat
        and way.is_linked(units, settings, end, kept)
    }
  }
}

spec fn are_added(before: [List<Way>], waiting: [List<Way>], start: Int, ways: [Way]) -> Bool {
  waiting.size == before.size and every above, each in waiting {
    each == before[above] + ways.filter(way => way.row.start == start + above)
  }
}

// Whether a line from `cut` on top of a way leaves room for the rest, and a chance to win.
spec fn Way.is_worth_cutting(
  self,
  units: [Unit],
  settings: Settings,
  start: Int,
  to_beat: Int,
  cut: Int,
) -> Bool {
  is_line(units, settings, cut, @row.start)
    and fits_in(units, settings, start, cut, @room - tallest(units, cut, @row.start))
    and @raggedness
        + raggedness(units, settings, cut, @row.start)
        + least_raggedness(units, settings, start, cut)
      < to_beat
}

// Whether the units above a way can be set so that all of the page's raggedness is at most `goal`.
spec fn Way.meets(self, units: [Unit], settings: Settings, start: Int, goal: Int) -> Bool {
  fits_within(units, settings, start, @row.start, @room, goal - @raggedness)
}

spec fn any_waiting_meets(
  units: [Unit],
  settings: Settings,
  start: Int,
  goal: Int,
  waiting: [List<Way>],
  count: Int,
) -> Bool {
  any above in 0..min(count, waiting.size) {
    waiting[above].any(way => way.meets(units, settings, start, goal))
  }
}

proof fn limits_are_met(
  units: [Unit],
  settings: Settings,
  start: Int,
  end: Int,
  room: Int,
  limit: Int,
) {
  decreases end - start
  claim if fits_within(units, settings, start, end, room, limit) {
    fits_in(units, settings, start, end, room)
      and least_raggedness(units, settings, start, end) <= limit
  }

  prove every cut in start..end {
    if fits_within(
      units,
      settings,
      start,
      cut,
      room - tallest(units, cut, end),
      limit - raggedness(units, settings, cut, end),
    ) {
      fits_in(units, settings, start, cut, room - tallest(units, cut, end))
        and least_raggedness(units, settings, start, cut)
          <= limit - raggedness(units, settings, cut, end)
    }
  } by {
    limits_are_met(
      units,
      settings,
      start,
      cut,
      room - tallest(units, cut, end),
      limit - raggedness(units, settings, cut, end),
    )
  }
}

proof fn higher_limits_are_met(
  units: [Unit],
  settings: Settings,
  start: Int,
  end: Int,
  room: Int,
  more_room: Int,
  limit: Int,
  higher: Int,
) {
  decreases end - start
  claim if fits_within(units, settings, start, end, room, limit)
      and room <= more_room
      and limit <= higher {
    fits_within(units, settings, start, end, more_room, higher)
  }

  prove every cut in start..end {
    height = tallest(units, cut, end)
    ragged = raggedness(units, settings, cut, end)
    if fits_within(units, settings, start, cut, room - height, limit - ragged)
        and room <= more_room
        and limit <= higher {
      fits_within(units, settings, start, cut, more_room - height, higher - ragged)
    }
  } by {
    higher_limits_are_met(
      units,
      settings,
      start,
      cut,
      room - tallest(units, cut, end),
      more_room - tallest(units, cut, end),
      limit - raggedness(units, settings, cut, end),
      higher - raggedness(units, settings, cut, end),
    )
  }
}

proof fn lower_totals_stand(
  units: [Unit],
  settings: Settings,
  start: Int,
  end: Int,
  total: Int,
  lower: Int,
) {
  claim if lower <= total and can_beat(units, settings, start, end, lower) {
    can_beat(units, settings, start, end, total)
  }

  room = settings.page_height
  higher_limits_are_met(units, settings, start, end, room, room, lower - 1, total - 1)
}

proof fn unbeaten_ways_meet(
  units: [Unit],
  settings: Settings,
  start: Int,
  goal: Int,
  all: [Way],
  survivors: [Way],
) {
  require every way in all {
    survivors.any(other => other.row.start == way.row.start and other.is_as_good_as(way))
  }

  claim if all.any(way => way.meets(units, settings, start, goal)) {
    survivors.any(way => way.meets(units, settings, start, goal))
  }

  prove every way in all {
    every other in survivors {
      if way.meets(units, settings, start, goal)
          and other.row.start == way.row.start
          and other.is_as_good_as(way) {
        other.meets(units, settings, start, goal)
      }
    }
  } by {
    higher_limits_are_met(
      units,
      settings,
      start,
      way.row.start,
      way.room,
      other.room,
      goal - way.raggedness,
      goal - other.raggedness,
    )
  }
}

proof fn a_longer_way_meets(
  units: [Unit],
  settings: Settings,
  start: Int,
  goal: Int,
  to_beat: Int,
  way: Way,
  longer: [Way],
) {
  require start < way.row.start, every each in longer { each.is_on_top_of(units, settings, way) }
  require every cut in start..way.row.start {
    if way.is_worth_cutting(units, settings, start, to_beat, cut) {
      longer.any(each => each.row.start == cut)
    }
  }

  claim if goal < to_beat and way.meets(units, settings, start, goal) {
    longer.any(each => each.meets(units, settings, start, goal))
  }

  prove every cut in start..way.row.start {
    if goal < to_beat
        and is_line(units, settings, cut, way.row.start)
        and fits_within(
          units,
          settings,
          start,
          cut,
          way.room - tallest(units, cut, way.row.start),
          goal - way.raggedness - raggedness(units, settings, cut, way.row.start),
        ) {
      way.is_worth_cutting(units, settings, start, to_beat, cut)
    }
  } by {
    limits_are_met(
      units,
      settings,
      start,
      cut,
      way.room - tallest(units, cut, way.row.start),
      goal - way.raggedness - raggedness(units, settings, cut, way.row.start),
    )
  }
}

proof fn added_ways_meet(
  units: [Unit],
  settings: Settings,
  start: Int,
  goal: Int,
  before: [List<Way>],
  waiting: [List<Way>],
  ways: [Way],
  count: Int,
) {
  require are_added(before, waiting, start, ways), count <= waiting.size
  require every way in ways { start <= way.row.start < start + count }
  claim if any_waiting_meets(units, settings, start, goal, before, count)
      or ways.any(way => way.meets(units, settings, start, goal)) {
    any_waiting_meets(units, settings, start, goal, waiting, count)
  }

  prove every way in ways { waiting[way.row.start - start].has(way) }
}

proof fn totals_agree(units: [Unit], settings: Settings, rows: [Row]) {
  require every row in rows { row.start < row.end and row.is_measured(units, settings) }
  decreases rows.size
  claim rows.sum(row => row.raggedness(units, settings)) == total_raggedness(units, settings, rows)
  claim 0 <= total_raggedness(units, settings, rows) <= rows.size * (1 << 64)

  if rows.size > 0 { totals_agree(units, settings, rows[..rows.size - 1]) }
}
