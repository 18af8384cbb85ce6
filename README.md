# pageturns

Breaks performance material into lines and pages, so that turns fall where the reader has a free
hand. You measure the units (bars, words, the steps of a recipe) and give the pause after each. The
package loosens pages or leaves one blank to reach a long pause. Where it can't, it flags the turn as
hurried and previews what comes next. If you give it the order of performance, it plans for repeats
and jumps too. You can mark a unit, such as a heading, to be kept with the next. It draws nothing.

## Using it

Add the package to a Stet program with `stet add PATH/TO/THIS/FOLDER stage/pageturns`.

```stet
import stage/pageturns { Settings, Unit, paginate }

fn main() {
  // Twenty bars, with a rest at the end of the eleventh. A page has room for sixteen.
  var bars = List.filled(20, Unit { width: 45, height: 60 })
  bars[10].pause = 3s

  settings = Settings { page_width: 180, page_height: 250, turn_time: 2s }
  for page in paginate(bars, settings) {
    for line in page.lines { Console.print("bars {line.units.start + 1} to {line.units.end}") }
    Console.print("{page.after}")
  }
}
```

```text
bars 1 to 3
bars 4 to 7
bars 8 to 11
turn
bars 12 to 15
bars 16 to 19
bars 20 to 20
end
```

[demo/main.stet](demo/main.stet) sets a speech on cue cards, with a hurried turn and its preview.

### Repeats and jumps

For material that isn't read straight through, call `paginate_route`. A route is a list of passages,
in the order that they're performed.

```stet
import stage/pageturns { Passage, Settings, Unit, paginate_route }

fn main() {
  // Twenty-four bars, with rests after the tenth and the sixteenth. Bars 11 to 16 are repeated.
  // The first ending is bars 17 and 18, and the second starts at bar 19.
  var bars = List.filled(24, Unit { width: 45, height: 60 })
  (bars[9].pause, bars[15].pause) = (3s, 3s)
  route = [
    Passage { start: 0, end: 18 },  // Bars 1 to 18, through the first ending.
    Passage { start: 10, end: 16, pause: 3s },  // Bars 11 to 16 again, and their rest.
    Passage { start: 18, end: 24 },  // From the second ending on.
  ]

  settings = Settings { page_width: 180, page_height: 250, turn_time: 2s }
  layout = paginate_route(bars, settings, route)
  for page in layout.pages {
    Console.print("bars {page.units.start + 1} to {page.units.end}, {page.after}")
  }

  for jump in layout.jumps {
    Console.print("after bar {route[jump.passage].end}, go to page {jump.to_page + 1}: {jump.kind}")
  }
}
```

```text
bars 1 to 10, turn
bars 11 to 24, end
after bar 18, go to page 2: in_view
after bar 16, go to page 2: in_view
```

Without the route, the first page would end at bar 16, and the repeat would need a hurried turn back.

### Keeping units together

Set `keeps_with_next` on a unit that belongs on the same page as the next one, such as a heading or
a bar that ends in a tie.

```stet
import stage/pageturns { Settings, Unit, paginate }

fn main() {
  // A recipe of eight lines, whose fourth is a heading. A page has room for four.
  var recipe = List.filled(8, Unit { width: 100, height: 30, pause: 3s })
  recipe[3].keeps_with_next = true

  settings = Settings { page_width: 100, page_height: 120, turn_time: 2s }
  for page in paginate(recipe, settings) {
    Console.print("lines {page.units.start + 1} to {page.units.end}")
  }
}
```

```text
lines 1 to 3
lines 4 to 7
lines 8 to 8
```

Without the mark there would be two pages, with the heading at the foot of the first.

- Several marks in a row keep a longer run together. A mark on the last unit has no effect.
- A pair is parted when its units are on different pages, even facing ones. A preview doesn't bring
  them together.
- A pair may still be parted, as it has to be in a run that's longer than a page. That isn't a
  failure, and isn't flagged. [How it chooses](#how-it-chooses) says when it happens.
- A page that would be under `min_fullness` even with every unit that fits may end just before the
  marked units at its foot, so long as it keeps a unit. It still counts as one page under the minimum.
- Marks are only about pages. A line may break after a marked unit, which may also have `ends_line`,
  and a preview may stop on one.

### What you give

A `Unit` has a `width` and a `height`, the `pause` after it (none by default), `ends_line` if the
next unit has to start a new line, and `keeps_with_next` if the two belong on one page. Both are off
by default. Lengths are whole numbers below 2^32, on any scale. Include the space between units and
between lines in them. A pause can't be negative.

A `Passage` has the units from `start` up to but not including `end`, and the `pause` before the next
passage (none by default). Passages may overlap, skip units, and start or finish anywhere. Every unit
is still printed once, in order. Going to the next passage is a jump, unless that one starts at `end`.
Then the reader goes straight on, with the longer of the passage's pause and its last unit's. An empty
route goes straight through.

**A jump has only its passage's pause.** The last unit's isn't used, since it may come from a rest in
the next bar in print. If the reader has that pause before the jump too, give it again on the passage,
as the example does for bar 16.

| Setting | Default | Meaning |
|-|-|-|
| `page_width`, `page_height` | | The part of a page that's inside its margins. |
| `turn_time` | | A turn is hurried if its pause is shorter than this. |
| `view` | `:single` | `:spreads` shows pages 1 and 2 together. `:booklet` shows 1 alone, then 2 and 3. |
| `min_fullness` | 50 | The percent of a page's height that its units must need, set as tightly as they can be. The last page may be emptier. So may one with no room for the next unit, but only if avoiding that is impossible, or would cost time at a turn or take a blank page. Such a page may also leave the marked units at its foot to the next. |
| `allows_blanks` | `true` | Whether a right-hand page may be blank. It has no effect on single pages. |
| `max_preview` | 2 | The most units in a preview. Zero turns previews off. |

### What you get

`paginate` returns a list of pages. It fails with `UnitTooLarge` if a unit is larger than a page.

- `page.units` and `line.units` are spans of positions in your list. `span.slice(items)` picks them
  out of any list that has an item for each unit.
- `page.preview` is the units that are shown ahead of a hurried turn, and `line.preview` is the part
  of them on that line. Draw them after the line's own units, and mark them as a cue. They're the
  next units in print, even where the route jumps away.
- `line.width` and `line.height` are the line's natural size, preview included, for you to justify.
- `page.after` is `:facing`, `:turn`, `:hurried_turn(missing_time)` or `:end`. If the route makes
  the turn several times, this and the preview go by the shortest of its pauses.
- `page.is_blank()` says that a page has no units of its own. It may still have a preview.

`paginate_route` returns a `Layout`, with those `pages` and all of the route's `jumps`, in order.
If no unit is too large, it fails with `InvalidPassage` for the first passage that has no units or
goes past the material. Positions in your lists, and in `pages`, count from 0.

- `jump.passage` is the passage that the jump follows. It leaves `jump.from_page`, and lands on
  `jump.to_page`.
- `jump.kind` is `:in_view` if those are the same page or face each other. Otherwise it's `:turn` or
  `:hurried_turn(missing_time)`, however many pages it crosses. A jump gets no preview, and a preview
  doesn't put a unit in view.
- If the route never reads on past a page's end, as before a coda, the turn there is a plain `:turn`.

### How it chooses

Of the layouts that the settings permit, it takes the one with the fewest hurried turns. Ties go, in
this order, to the least missing time, the fewest blanks, the fewest pages under `min_fullness`, the
fewest parted pairs, the fewest hurried turns with no room for a preview, the fewest jumps that need
a turn, the fewest pages, the fullest and most even pages before the last, and the longest pauses.

So keeping a marked pair together may cost extra pages, less even ones, a turn in a shorter pause
that's still long enough, an unhurried turn in a jump, or the room for a preview. It never costs a
hurried turn, more missing time, a blank or a page under `min_fullness`. If too many pairs are parted,
try lowering that.

Hurried turns and missing time include jumps, and count each time that the turn is made, by the pause
that it has then. A page with no room for its preview counts once. The longest pauses are those of the
unhurried turns at pages' ends. Each counts once, by its shortest pause, if the route makes it at all.
A parted pair counts once, whether the route performs it many times or never.

The time taken grows with the number of units, times the units on a page, times the units on a line.
We measured about 0.1 s for 100,000 bars, and 1.5 s for 100,000 words at 570 to a page.
Very large pages are slow: 40,000 words on one page took 20 s, and 4,000 units on one line took 17 s.

Where a page is too tight for the most even lines of all, the package searches for the best that fit.
That's quick on real material, but contrived sizes can make it slow, and use up memory. For each unit
on the page, it may keep as many partial answers as `page_height` has steps. That takes a page where
many line breaks each trade height for evenness at the same rate. One with 20 such breaks took 0.1 s
and 70 MB, one with 24 took 1.5 s and 860 MB, and one with 30 ran out of memory. So if sizes come from
someone that you don't trust, measure heights on a coarse scale, and limit the units on a page.

A route adds a little for each unit that it performs or jumps over. We measured 5 ms for 2,000 bars
with 100 jumps, at 40 bars to a page, and these times on larger pages:

| Material | Single pages | Spreads or a booklet |
|-|-|-|
| 10,000 characters at 1,600 to a page, with a refrain at the back that's sung 199 times | 1 to 1.5 s | 1 to 2 s |
| 20,000 words at about 500 to a page, with 1,000 random jumps | 0.3 to 0.6 s | 0.4 to 0.8 s |

With facing pages, a jump that's one or two pages long takes more, by the square of the units on a
page. With 400 of those, the 10,000 characters took up to 4 s.

## What's proved

All of this holds for any material, settings and route, given enough memory.

**Pages and lines**

- Every unit appears once and in order, apart from marked previews.
- No line is wider than the page or goes on past `ends_line`, and no page's lines are taller than it.
- A page is only under `min_fullness` if it's the last, it's blank, the next unit doesn't fit on it, or
  it couldn't reach the minimum anyway and ends just before the marked units that would be at its foot.
- Only the right-hand page in `:spreads` or `:booklet` is ever blank, and only with `allows_blanks`.
  The last page never is, and no turn leads straight to a blank page.
- No other way to break a page's units and preview into lines that fit is more even than the one that
  it gets.

**Turns, jumps and previews**

- A break between facing pages never counts as a turn.
- Wherever the route reads on to a unit that's out of view, a page ends there with a turn.
- Every jump is reported once and in order, with the pages that it leaves and lands on. It's in view
  exactly when those are the same page or face each other. Otherwise it's a turn.
- A turn at a page's end is flagged as hurried exactly when, on some time through, the longest pause
  that you gave for that moment is too short. The flag has the most time that it ever lacks.
- A jump's turn is flagged as hurried, with the time that it lacks, exactly when its passage's pause
  is too short.
- Only a hurried turn at a page's end has a preview. It has as many of the next units in print as fit,
  up to `max_preview`, which may be none. It comes after all of the page's own units.

**The choice of layout**

The result is only compared with *permitted* layouts, which follow the rules above on size, fullness
and blanks. So a page can't stop short of `min_fullness` while the next unit fits on it, even to reach
a pause or keep a marked pair together. The one exception is a page that can't reach the minimum
anyway, which may end just before the marked units at its foot.

- No permitted layout has fewer hurried turns on the route, jumps included. So if one has none,
  neither does the result.
- No permitted layout beats the result on the tie-breaks in [How it chooses](#how-it-chooses).
  Allowing blanks on the left wouldn't give a better one.
- A marked pair is never parted just to make pages more even, or to save a page that isn't blank. If
  a permitted layout parts fewer pairs, it's worse on something that ranks higher: hurried turns,
  missing time, blanks or pages under `min_fullness`.
- If some layout has no hurried turn, no blank and no page but the last under `min_fullness`, then the
  same is true of the result. If such a layout also keeps every marked pair together, so does the
  result.

**Calls**

- `paginate` and `paginate_route` always end, and never panic.
- They fail exactly when a unit is larger than a page, or a passage has no units or goes past the
  material. The failure names the first such unit, or if there's none, the first such passage.
- `paginate` gives the same pages as `paginate_route` does for an empty route.

The claims are on those two in [pageturns.stet](pageturns.stet), and their terms are in
[rules.stet](rules.stet). [NOTES.md](NOTES.md) says how fullness and evenness are measured.

## What's only tested

- That material with no marks gets the very same layout as before there were marks, even where
  several tie. The answers for 3,000 random pieces are compared with a record of the old ones. That
  leaves out a passage's pause that's longer than its last unit's, where the next passage follows on,
  and the lines of two pages that are now more even.
- `Span.slice`, `Page.is_blank`, the default settings, and the examples above.
- That 2,000 bars with 100 jumps take under a second in each view, on pages of an ordinary size.
- That refrains and a few hundred jumps take at most five times as long as no route, in each view, on
  pages of about 500 words. The same goes for the two pieces in the table above.

Small random pieces are also compared with a search through every layout, and pieces of up to 5,000
bars with a plain planner, with and without routes and marks. Random pages are compared with a search
through every way to break them into lines.

A number that's out of range, such as a negative pause, panics in your own code, where you make the
`Unit`, `Passage` or `Settings`. So check any that come from outside your program.
