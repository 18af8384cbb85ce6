// Searches for the most even lines that fit, where a page is too tight for the most even of all.
// It works up from the foot of the page. Lower lines that are less even may leave room for better
// ones above, so it follows every way to set them that no other beats on both room and evenness.

part of pageturns

// A way to set a page's last units. It has the top one of its lines, the position among the kept
// ways of those below, and the height that's free above.
data Way { row: Row, below: Size = 0, room: Length, raggedness: i128 = 0 }

fn Way.is_as_good_as(self, other: Way) -> Bool {
  @room >= other.room and @raggedness <= other.raggedness
}

// Returns the most even lines that fit, if their raggedness is less than `to_beat`.
fn more_even_lines(
  units: [Unit],
  settings: Settings,
  start: Size,
  end: Size,
  heights: [Length],
  evenest: [Totals],
  to_beat: i128,
) -> List<Row>? {
  proved require are_bounds(units, settings, start, end, heights, evenest)
    and 0 < to_beat <= 1 << 120
  claim if result is none { not can_beat(units, settings, start, end, to_beat) }
  claim if result is some(rows) {
    are_fitting_lines(units, settings, start, end, rows)
      and total_raggedness(units, settings, rows) < to_beat
      and not can_beat(units, settings, start, end, total_raggedness(units, settings, rows))
  }

  spec goal = least_limit(units, settings, start, end, to_beat)

  // The ways that are still to be followed, by how many units they leave above them.
  var waiting = List.filled(end - start + 1, List<Way>()), kept = List<Way>()
  waiting[end - start].push(Way { row: Row { start: end, end }, room: settings.page_height })
  for above in reverse 1..end - start + 1 {
    invariant are_waiting(units, settings, start, end, to_beat, kept, waiting)
    invariant goal == to_beat or any_waiting_meets(units, settings, start, goal, waiting, above)

    spec before = waiting
    ways = unbeaten(replace(edit waiting[above], []))
    proof unbeaten_ways_meet(units, settings, start, goal, before[above], ways)
    for at, way in ways {
      invariant are_waiting(units, settings, start, end, to_beat, kept, waiting)
      invariant goal == to_beat
        or any_waiting_meets(units, settings, start, goal, waiting, above)
        or any later in at..ways.size { ways[later].meets(units, settings, start, goal) }

      longer = way.with_another_line(kept.size, units, settings, start, heights, evenest, to_beat)
      proof a_longer_way_meets(units, settings, start, goal, to_beat, way, longer)
      kept.push(way)
      spec earlier = waiting
      add_waiting(edit waiting, start, longer)
      proof added_ways_meet(units, settings, start, goal, earlier, waiting, longer, above)
    }
  }

  best = try waiting[0].min_by(way => way.raggedness)
  proof lower_totals_stand(units, settings, start, end, goal, best.raggedness)
  best.lines(units, settings, end, kept)
}

// Returns each way with one more line, unless it could never fit or get below `to_beat`. This way
// is kept at `position`.
fn Way.with_another_line(
  self,
  position: Size,
  units: [Unit],
  settings: Settings,
  start: Size,
  heights: [Length],
  evenest: [Totals],
  to_beat: i128,
) -> List<Way> {
  proved require are_bounds(units, settings, start, start + evenest.size - 1, heights, evenest)
  proved require start <= @row.start < start + evenest.size
    and @room <= settings.page_height
    and 0 <= @raggedness <= 1 << 120
  claim every way in result {
    start <= way.row.start
      and way.below == position
      and way.raggedness < to_beat
      and way.is_on_top_of(units, settings, self)
  }

  claim every cut in start..@row.start {
    if @is_worth_cutting(units, settings, start, to_beat, cut) {
      result.any(way => way.row.start == cut)
    }
  }

  var ways = List<Way>(), row = Row { start: @row.start, end: @row.start }
  while row.grow(units, settings, start) {
    invariant every cut in row.start..@row.start {
      if @is_worth_cutting(units, settings, start, to_beat, cut) {
        ways.any(way => way.row.start == cut)
      }
    }

    raggedness = @raggedness + row.raggedness(units, settings)
    if heights[row.start - start] + row.height > @room { continue }
    if raggedness + evenest[row.start - start].raggedness >= to_beat { continue }
    ways.push(Way { row, below: position, room: @room - row.height, raggedness })
  }

  ways
}

fn add_waiting(edit waiting: List<List<Way>>, start: Size, ways: [Way]) {
  proved require every way in ways { start <= way.row.start < start + waiting.size }
  claim are_added(old waiting, waiting, start, ways)

  for way in ways { waiting[way.row.start - start].push(way) }
}

// Drops each way that another is as good as.
fn unbeaten(take ways: List<Way>) -> List<Way> {
  claim every way in result { (old ways).has(way) }
  claim every way in old ways { result.any(other => other.is_as_good_as(way)) }

  ways.sort_by(way => (way.raggedness, -way.room))
  var survivors = List<Way>()
  for way in ways {
    if survivors.last() is some(last) and last.is_as_good_as(way) { continue }
    survivors.push(way)
  }

  survivors
}

fn Way.lines(self, units: [Unit], settings: Settings, end: Size, kept: [Way]) -> List<Row> {
  proved require @is_linked(units, settings, end, kept) and are_linked(units, settings, end, kept)
  claim are_fitting_lines(units, settings, @row.start, end, result)
  claim total_raggedness(units, settings, result) == @raggedness

  var rows = List<Row>(), way = self
  while way.row.start < end {
    decreases end - way.row.start
    invariant way.is_linked(units, settings, end, kept) and @row.start <= way.row.start
    invariant rows.sum(row => row.height) == way.room - @room
    invariant total_raggedness(units, settings, rows) == @raggedness - way.raggedness

    rows.push(way.row)
    way = kept[way.below]
  }

  rows
}
