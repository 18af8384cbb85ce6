// Breaks performance material into lines and pages, so that page turns fall in pauses.

pub module

import u128

part lines
part planner
part route
part rules
part tight
part proofs/best
part proofs/evenness
part proofs/flags
part proofs/fullness
part proofs/lines
part proofs/marks
part proofs/order
part proofs/planner
part proofs/route
part proofs/tight

// A distance, in a unit of the caller's choice, such as tenths of a millimeter.
pub type Length = Int where 0 <= it <= 0xffff_ffff

pub type Time = Duration where it >= 0s
pub type Percent = Int where 0 <= it <= 100

// A piece of material that's never split, such as a bar, a word or a step of a recipe.
pub data Unit {
  // Both measures include any space that has to separate the unit from its neighbors.
  width: Length,
  height: Length,
  // How long the reader has a free hand between this unit and the next.
  pause: Time = 0s,
  // Whether the next unit has to start a new line, as it does after a paragraph.
  ends_line: Bool = false,
  // Whether this unit should be on the same page as the next, as a heading should. The two are only
  // parted if avoiding that is impossible, or would cost time at a turn, or take a blank page or
  // one that's under `min_fullness`.
  keeps_with_next: Bool = false,
}

// Which pages the reader sees together. Spreads are pages 1 and 2, then 3 and 4, and so on. A
// booklet shows page 1 alone, and then 2 and 3.
pub type View = single | spreads | booklet

pub data Settings {
  // The part of a page that's inside its margins.
  page_width: Length,
  page_height: Length,
  // A turn is hurried if its pause is shorter than this.
  turn_time: Time,
  view: View = :single,
  // How much of a page's height its units have to need, with their lines set tightly. The last page
  // may be emptier, and so may a page that has no room for the next unit, but only if avoiding
  // that is impossible, or would cost time at a turn or take a blank page. Such a page may also
  // leave the marked units at its foot to the next.
  min_fullness: Percent = 50,
  // Whether a right-hand page may be left blank to move a turn. A single page never is.
  allows_blanks: Bool = true,
  // The most units that are previewed before a hurried turn. Zero turns previews off.
  max_preview: Size = 2,
}

// One part of a route, which is the order of performance. It has the units from `start` up to but
// not including `end`.
pub data Passage {
  start: Size,
  end: Size,
  // How long the reader has a free hand before the next passage. If that one starts at `end`, the
  // last unit's own pause applies if it's longer. A jump has only this one.
  pause: Time = 0s,
}

// The units from `start` up to but not including `end`, by their positions in the caller's list.
pub data Span { start: Size, end: Size } where start <= end

pub fn Span.is_empty(self) -> Bool { @start == @end }

// Picks these units out of a list that has one item for each unit, such as the caller's own bars.
pub fn Span.slice<T>(self, items: [T]) -> [T] {
  require @end <= items.size

  items[@start..@end]
}

pub data Line {
  units: Span,
  // The part of the page's preview that's on this line, after its units. It's usually empty.
  preview: Span,
  // The sum of the widths of both. The caller may stretch the line to the width of the page.
  width: Length,
  // The height of the tallest unit in either.
  height: Length,
}

// What follows a page. After `facing` the next page is already in view. A hurried turn holds the
// time that its shortest pause lacks. A turn that the route never makes is a plain `turn`.
pub type Break = facing | turn | hurried_turn(Duration) | end

pub data Page {
  units: Span,
  // The units just after a hurried turn, which are shown here as well as in their own place.
  preview: Span,
  lines: List<Line>,
  after: Break,
}

// A blank page has no units of its own, but it may have a preview.
pub fn Page.is_blank(self) -> Bool { @units.is_empty() }

// What a jump asks of the reader. It's `in_view` if it lands on the same page or the facing one.
// Any other is one turn, and a hurried one holds the time that its pause is short by.
pub type JumpKind = in_view | turn | hurried_turn(Duration)

pub data Jump {
  // The position in the route of the passage that the jump follows.
  passage: Size,
  // The pages that it leaves and lands on, by their positions in the layout.
  from_page: Size,
  to_page: Size,
  kind: JumpKind,
}

// The jumps are in the route's order.
pub data Layout { pages: List<Page>, jumps: List<Jump> }

// The position of the first unit that's wider or taller than a page.
pub data UnitTooLarge { index: Size }

UnitTooLarge is Shown {
  fn text(self) -> Text { "the unit at index {@index} is wider or taller than a page" }
}

// The position of the first passage that has no units, or goes past the material.
pub data InvalidPassage { index: Size }

InvalidPassage is Shown {
  fn text(self) -> Text {
    "the passage at index {@index} has no units, or goes past the material"
  }
}

// Lays out units that are read straight through, with as few hurried turns as the settings permit.
pub fn paginate(units: [Unit], settings: Settings) -> List<Page> fails UnitTooLarge {
  claim never panics
  claim terminates
  claim fails
    == units.any(unit => unit.width > settings.page_width or unit.height > settings.page_height)
  claim if fails UnitTooLarge { index } {
    index == units.find_where(
      unit => unit.width > settings.page_width or unit.height > settings.page_height
    )
  }

  // So all that's claimed of `paginate_route` holds here too.
  claim if succeeds { result == paginate_route(units, settings, []).pages }

  // With no route, every turn is made once.
  claim if succeeds { are_flagged_truly(units, settings, [], result) }

  claim if succeeds {
    every rival: List<Span> {
      if is_rival(units, settings, rival) {
        result.count(page => page.after is :hurried_turn(_)) <= range_list(0, rival.size).count(
          number => is_turned(settings.view, number)
            and is_ever_short_of_time(units, settings, [], rival[number].end)
        )
      }
    }
  }

  layout = paginate_route(units, settings, []) catch InvalidPassage(_) {
    panic("an empty route has no passage to refuse")
  }

  proof turns_are_made_once(units, settings)
  layout.pages
}

// Lays the units out, with as few hurried turns on the route as the settings permit. An empty route
// goes straight through.
pub fn paginate_route(units: [Unit], settings: Settings, route: [Passage]) -> Layout
    fails UnitTooLarge | InvalidPassage {
  spec too_large =
    units.find_where(unit => unit.width > settings.page_width or unit.height > settings.page_height)
  spec invalid =
    route.find_where(passage => passage.end <= passage.start or passage.end > units.size)

  // Calls and refusals.

  claim never panics
  claim terminates
  claim fails == (too_large is not none or invalid is not none)
  claim if fails UnitTooLarge { index } { index == too_large }
  claim if fails InvalidPassage { index } { index == invalid and too_large is none }

  // Pages.

  // The pages hold the units in order, and the settings permit each of them.
  claim if succeeds { is_layout(units, settings, spans_of(result.pages)) }

  // A reader who goes through every line never skips a unit or repeats one.
  claim if succeeds {
    result.pages.flat_map(page => performed(page.lines)) == range_list(0, units.size)
  }

  // A reader never gets an underfull page that could have been filled, or have finished the piece.
  claim if succeeds {
    every page in result.pages { is_as_full_as_allowed(units, settings, page.units) }
  }

  // A reader is never made to turn to a blank page, or left to finish on one.
  claim if succeeds {
    every number, page in result.pages {
      if page.units.start == page.units.end {
        page.after is not :end and (number == 0 or result.pages[number - 1].after is :facing)
      }
    }
  }

  // Lines.

  // Each page's lines stay inside it, and no others that would are more even.
  claim if succeeds {
    every page in result.pages { page.is_well_set(units, settings) }
  }

  claim if succeeds {
    every page in result.pages { page.is_even(units, settings) }
  }

  // Turns at the ends of pages.

  // Each page says what follows it, and a hurried turn says what its shortest pause lacks.
  claim if succeeds { are_flagged_truly(units, settings, route, result.pages) }

  // A reader is never told to turn a page that faces the next, or to stop before the last page.
  claim if succeeds {
    every number, page in result.pages {
      (page.after is :end) == (number == result.pages.size - 1)
        and (is_turned(settings.view, number) or page.after is :facing | :end)
    }
  }

  // A reader who reads on to a unit that's out of view is told to turn, and warned if time is
  // short.
  claim if succeeds {
    every at in 0..route.size {
      every unit in 1..units.size {
        if reads_on(route, at, unit)
            and has_turn_between(settings.view, spans_of(result.pages), unit - 1, unit) {
          result.pages.any(
            page => page.units.end == unit
              and if is_ever_short_of_time(units, settings, route, unit) {
                page.after is :hurried_turn(_)
              } else {
                page.after is :turn
              }
          )
        }
      }
    }
  }

  // A reader is never warned of a turn that some pause gave time for on every time through, and is
  // always warned of any other.
  claim if succeeds {
    every number, page in result.pages {
      (page.after is :hurried_turn(_))
        == (is_turned(settings.view, number)
          and is_ever_short_of_time(units, settings, route, page.units.end))
    }
  }

  // Jumps.

  // Each jump is reported once and in order, with its pages and what it asks of the reader.
  claim if succeeds {
    result.jumps.map(jump => jump.passage)
      == range_list(0, route.size).filter(at => is_jump(route, at))
  }

  claim if succeeds {
    every jump in result.jumps {
      jump.is_reported_truly(settings, route, spans_of(result.pages))
    }
  }

  // Previews.

  // Only a hurried turn has a preview, and it's as long as fits and is allowed.
  claim if succeeds {
    every page in result.pages { page.has_right_preview(units, settings) }
  }

  // A reader who goes down a page never meets its preview before the last of its own units.
  claim if succeeds {
    every page in result.pages {
      seen(page.lines) == range_list(page.units.start, page.preview.end)
    }
  }

  // The choice of layout, from the worst fault down.

  // No layout that the settings permit has fewer hurried turns.
  claim if succeeds {
    every rival: List<Span> {
      if is_rival(units, settings, rival) {
        result.hurried_turns(units, settings, route) <= hurried_turns(units, settings, route, rival)
      }
    }
  }

  // A reader is never hurried, at a page's end or in a jump, if some layout has time for every
  // turn.
  claim if succeeds {
    every rival: List<Span> {
      if is_rival(units, settings, rival) and hurried_turns(units, settings, route, rival) == 0 {
        not result.pages.any(page => page.after is :hurried_turn(_))
          and not result.jumps.any(jump => jump.kind is :hurried_turn(_))
      }
    }
  }

  // No layout that the settings permit wins one of the tie-breaks.
  claim if succeeds {
    every rival: List<Span> {
      if is_rival(units, settings, rival) {
        faults(units, settings, route, spans_of(result.pages))
          .is_no_worse_than(faults(units, settings, route, rival))
      }
    }
  }

  // A reader never gets a blank page or an underfull one, if full pages leave time for every turn.
  claim if succeeds {
    every rival: List<Span> {
      if is_rival(units, settings, rival)
          and are_all_full(units, settings, rival)
          and hurried_turns(units, settings, route, rival) == 0 {
        are_all_full(units, settings, spans_of(result.pages))
      }
    }
  }

  // A reader never has more pairs parted, if a layout with fewer costs no time, blank or underfull
  // page.
  claim if succeeds {
    every rival: List<Span> {
      if is_rival(units, settings, rival)
          and faults(units, settings, route, rival)
            .is_no_graver_than(faults(units, settings, route, spans_of(result.pages))) {
        parted_pairs(units, spans_of(result.pages), units.size)
          <= parted_pairs(units, rival, units.size)
      }
    }
  }

  // A reader finds every marked unit on the same page as the next, if full pages with time for
  // every turn can do that, however many it takes.
  claim if succeeds {
    every rival: List<Span> {
      if is_rival(units, settings, rival)
          and are_all_full(units, settings, rival)
          and hurried_turns(units, settings, route, rival) == 0
          and keeps_all_pairs(units, rival) {
        keeps_all_pairs(units, spans_of(result.pages))
      }
    }
  }

  if units.find_where(unit => not unit.fits_page(settings)) is some(index) {
    fail UnitTooLarge { index }
  }

  if route.find_where(passage => not passage.fits(units)) is some(index) {
    fail InvalidPassage { index }
  }

  reads = count_reads(units, settings, route)
  spans = choose_pages(units, settings, route, reads)
  var pages = List<Page>(), side = settings.view.first_side()
  for at, span in spans {
    invariant spans_of(pages) == spans[..at] and side == side_of(settings.view, at)

    // What `set_page` claims of one page holds of all those so far.
    invariant are_flagged_truly(units, settings, route, pages)
    invariant every page in pages {
      page.is_well_set(units, settings)
        and page.has_right_preview(units, settings)
        and page.is_even(units, settings)
    }

    pages.push(set_page(units, settings, side, span.start, span.end, reads[span.end].shortest))
    side = settings.view.side_after(side)
  }

  jumps = find_jumps(settings, route, spans)

  // This is what lets the lemmas about the spans speak of the pages. They follow the claims' order.
  prove spans_of(pages) == spans
  proof pages_are_in_order(pages, units.size)
  proof short_pages_are_excused(units, settings, spans)
  proof crossed_breaks_are_turns(units, settings, route, pages, spans)
  proof hurried_flags_follow_pauses(units, settings, route, pages)
  proof previews_come_last(units, settings, pages)
  proof least_beats_all(units, settings, route, spans)
  proof flags_count_hurried_ends(units, settings, route, pages, spans)
  proof no_count_means_no_flags(units, settings, route, pages, jumps)
  proof best_keeps_pages_full(units, settings, route, spans)
  proof best_keeps_pairs(units, settings, route, spans)
  Layout { pages, jumps }
}

fn Unit.fits_page(self, settings: Settings) -> Bool {
  @width <= settings.page_width and @height <= settings.page_height
}

// Only a right-hand page is turned, so a page that's seen alone counts as one.
type Side = left | right

fn View.first_side(self) -> Side {
  if self is :spreads { :left } else { :right }
}

fn View.side_after(self, side: Side) -> Side {
  if self is :single or side is :left { :right } else { :left }
}

// An opening is the page or pages that are in view together. Both are numbered from 0.
fn View.opening_of(self, page: Size) -> Size {
  match self {
    :single => page
    :spreads => page / 2
    :booklet => (page + 1) / 2
  }
}

fn set_page(
  units: [Unit],
  settings: Settings,
  side: Side,
  start: Size,
  end: Size,
  pause: Time?,
) -> Page {
  proved require is_allowed_page(units, settings, side is :right, start, end)
  proved require units[start].fits_page(settings)
  claim result.units.start == start and result.units.end == end
  claim result.is_well_set(units, settings)
  claim result.is_flagged_truly(units, settings, side is :right, pause)
  claim result.has_right_preview(units, settings)
  claim result.is_even(units, settings)

  after = break_at(units, settings, side, end, pause)
  heights = least_heights(units, settings, start)
  reach = reach_from(units, settings, start, heights)
  preview_size = if after is :hurried_turn(_) {
    min(settings.max_preview, reach.longest - end)
  } else {
    0
  }

  preview = Span { start: end, end: end + preview_size }

  // The preview flows on from the page's own units, so a line may have some of each.
  rows = break_lines(units, settings, start, preview.end, heights)
  lines = rows.map(row => Line {
    units: Span { start: min(row.start, end), end: min(row.end, end) },
    preview: Span { start: max(row.start, end), end: max(row.end, end) },
    width: row.width,
    height: row.height,
  })

  prove every at, line in lines {
    line.start() == rows[at].start and line.end() == rows[at].end
  }

  prove lines.sum(line => raggedness(units, settings, line.start(), line.end()))
    == total_raggedness(units, settings, rows)
  Page { units: Span { start, end }, preview, lines, after }
}

// What follows a page that ends just before the unit at `end`, given the shortest pause that the
// route has there.
fn break_at(units: [Unit], settings: Settings, side: Side, end: Size, shortest: Time?) -> Break {
  if end == units.size { return :end }
  if side is :left { return :facing }

  // The route never makes this turn. A blank first page is turned before the performance begins.
  pause = shortest else return :turn
  if pause < settings.turn_time { :hurried_turn(settings.turn_time - pause) } else { :turn }
}
