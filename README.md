# pageturns

This is a Stet package that breaks music, a speech or a recipe into lines and pages, so that page
turns fall where the reader has a free hand.

You measure the material in units, such as bars, words or steps, and give the pause after each. The
package loosens pages, or leaves one blank, to put each turn in a long enough pause. Where it can't,
it flags the turn as hurried and adds a preview of what comes next. It can also plan for repeats and
jumps, and keep a heading on the same page as what follows it. It only says where everything goes,
and the drawing is up to you.

## Using it

Make a program, and add the package to it.

```sh
stet new score tool empty
cd score
stet add PATH/TO/THIS/FOLDER stage/pageturns
```

Put this in src/main.stet, and run it with `stet run`.

```stet
import stage/pageturns { Settings, Unit, paginate }

fn main() {
  // Twenty bars, with a rest at the end of the eleventh. A page has room for sixteen.
  var bars = List.filled(20, Unit { width: 45, height: 60 })
  bars[10].pause = 3s

  settings = Settings { page_width: 180, page_height: 250, turn_time: 2s }
  for page in paginate(bars, settings) {
    for line in page.lines { Console.print("bars {line.units.start + 1} to {line.units.end}") }
    Console.print("{page.after}")
  }
}
```

```text
bars 1 to 3
bars 4 to 7
bars 8 to 11
turn
bars 12 to 15
bars 16 to 19
bars 20 to 20
end
```

The first page stops five bars early, so that its turn falls in the rest. For a longer example,
[demo/main.stet](demo/main.stet) sets a speech on cue cards, with a hurried turn and its preview.

### Repeats and jumps

For material that isn't read straight through, call `paginate_route`. A route is a list of passages,
in the order that they're performed.

```stet
import stage/pageturns { Passage, Settings, Unit, paginate_route }

fn main() {
  // Twenty-four bars, with rests after the tenth and the sixteenth. Bars 11 to 16 are repeated.
  // The first ending is bars 17 and 18, and the second starts at bar 19.
  var bars = List.filled(24, Unit { width: 45, height: 60 })
  (bars[9].pause, bars[15].pause) = (3s, 3s)
  route = [
    Passage { start: 0, end: 18 },  // Bars 1 to 18, through the first ending.
    Passage { start: 10, end: 16, pause: 3s },  // Bars 11 to 16 again, and their rest.
    Passage { start: 18, end: 24 },  // From the second ending on.
  ]

  settings = Settings { page_width: 180, page_height: 250, turn_time: 2s }
  layout = paginate_route(bars, settings, route)
  for page in layout.pages {
    Console.print("bars {page.units.start + 1} to {page.units.end}, {page.after}")
  }

  for jump in layout.jumps {
    Console.print("after bar {route[jump.passage].end}, go to page {jump.to_page + 1}: {jump.kind}")
  }
}
```

```text
bars 1 to 10, turn
bars 11 to 24, end
after bar 18, go to page 2: in_view
after bar 16, go to page 2: in_view
```

Without the route, the first page would end at bar 16, and the repeat would need a hurried turn back.

**A jump has only its passage's pause.** The last unit's isn't used, since it may come from a rest in
the next bar in print. If the reader has that pause before the jump too, give it again on the passage,
as the example does for bar 16.

### Keeping units together

Mark a unit with `keeps_with_next` if it belongs on the same page as the next one, as a heading does,
or a bar that ends in a tie. The two units are then called a pair.

```stet
import stage/pageturns { Settings, Unit, paginate }

fn main() {
  // A recipe of eight lines, whose fourth is a heading. A page has room for four.
  var recipe = List.filled(8, Unit { width: 100, height: 30, pause: 3s })
  recipe[3].keeps_with_next = true

  settings = Settings { page_width: 100, page_height: 120, turn_time: 2s }
  for page in paginate(recipe, settings) {
    Console.print("lines {page.units.start + 1} to {page.units.end}")
  }
}
```

```text
lines 1 to 3
lines 4 to 7
lines 8 to 8
```

Without the mark there would be two pages, with the heading at the foot of the first.

- Several marks in a row keep a longer run together. A mark on the last unit has no effect.
- A pair is parted when its units are on different pages, even facing ones. A preview doesn't bring
  them together.
- A pair may still be parted, as it has to be in a run that's longer than a page. That isn't a
  failure, and isn't flagged. [How it chooses](#how-it-chooses) says when it happens.
- Marks are only about pages. A line may break after a marked unit, which may also have `ends_line`,
  and a preview may stop on one.

## What you give

A `Unit` has a `width` and a `height`, the `pause` after it (none by default), `ends_line` if the
next unit has to start a new line, and `keeps_with_next` if the two belong on one page. Both are off
by default. Lengths are whole numbers below 2^32, on any scale. Include the space between units and
between lines in them. A pause can't be negative.

A `Passage` has the units from `start` up to but not including `end`, and the `pause` before the next
passage (none by default). Passages may overlap, skip units, and start or finish anywhere. Every unit
is still printed once, in order. Going to the next passage is a jump, unless that one starts at `end`.
Then the reader goes straight on, with the longer of the passage's pause and its last unit's. An empty
route goes straight through.

The `Settings` describe the pages and the reader.

| Setting | Default | Meaning |
|-|-|-|
| `page_width`, `page_height` | | The part of a page that's inside its margins. |
| `turn_time` | | A turn is hurried if its pause is shorter than this. |
| `view` | `:single` | `:spreads` shows pages 1 and 2 together. `:booklet` shows 1 alone, then 2 and 3. |
| `min_fullness` | 50 | The percent of a page's height that its units must need, except on [short pages](#short-pages). |
| `allows_blanks` | `true` | Whether a right-hand page may be blank. It has no effect on single pages. |
| `max_preview` | 2 | The most units in a preview. Zero turns previews off. |

A number that's out of range, such as a negative pause, panics in your own code, where you make the
`Unit`, `Passage` or `Settings`. So check any that come from outside your program.

## What you get

`paginate` returns a list of pages. It fails with `UnitTooLarge` if a unit is larger than a page.

- `page.units` and `line.units` are spans of positions in your list. `span.slice(items)` picks them
  out of any list that has an item for each unit.
- `page.preview` is the units that are shown ahead of a hurried turn, and `line.preview` is the part
  of them on that line. Draw them after the line's own units, in a style that shows they're a cue.
  They're the next units in print, even where the route jumps away.
- `line.width` and `line.height` are the line's natural size, preview included, for you to justify.
- `page.after` is `:facing`, `:turn`, `:hurried_turn(missing_time)` or `:end`. If the route makes
  the turn several times, this and the preview go by the shortest of its pauses.
- `page.is_blank()` says that a page has no units of its own. It may still have a preview.

`paginate_route` returns a `Layout`, with those `pages` and all of the route's `jumps`, in order.
If no unit is too large, it fails with `InvalidPassage` for the first passage that has no units or
goes past the material. Positions in your lists, and in `pages`, count from 0.

- `jump.passage` is the passage that the jump follows. It leaves `jump.from_page`, and lands on
  `jump.to_page`.
- `jump.kind` is `:in_view` if those are the same page or face each other. Otherwise it's `:turn` or
  `:hurried_turn(missing_time)`, however many pages it crosses. A jump gets no preview, and a preview
  doesn't put a unit in view.
- If the route never reads on past a page's end, as before a coda, the turn there is a plain `:turn`.

## How it chooses

A layout is *permitted* if its lines fit their pages, it has no blank page unless the settings allow
one, and its only short pages are those that are [described below](#short-pages). Of those layouts,
the package takes the best by this list. Each item only matters where all of those above it are tied.

1. It has the fewest hurried turns.
2. Those turns lack the least time in total.
3. It has the fewest blank pages.
4. It has the fewest short pages, not counting the last.
5. It parts the fewest pairs.
6. It has the fewest hurried turns with no room for a preview.
7. It has the fewest jumps that need a turn.
8. It has the fewest pages.
9. Its pages before the last are the fullest and most even.
10. Its turns fall in the longest pauses.

So one very hurried turn beats two slightly hurried ones, and any gain in a hurried turn's pause,
however small, is worth a blank page or a looser one. Keeping a pair together may cost anything that's
lower in the list, but nothing that's higher. If too many pairs are parted, try lowering
`min_fullness`.

Hurried turns and missing time include jumps, and count each time that the turn is made, by the pause
that it has then. A page with no room for its preview counts once. The longest pauses are those of the
unhurried turns at pages' ends. Each counts once, by its shortest pause, if the route makes it at all.
A parted pair counts once, whether the route performs it many times or never.

Each page then gets the most even lines that fit on it. [NOTES.md](NOTES.md) says how the evenness of
pages and lines is measured.

### Short pages

A page's fullness is the share of its height that its units need when their lines are set as tightly
as they can be. Spreading them over more lines doesn't count. A page that has units is *short* if its
fullness is under `min_fullness`. That's only permitted in three cases, even where another short page
would reach a pause or keep a pair together.

- It's the last page.
- The next unit doesn't fit on it.
- It would be short even with every unit that fits, and wouldn't be the last, and those units would
  end in a run of marked ones. Then it may end just before that run, so long as it keeps a unit.

In the second and third cases the page counts as one short page, however empty it is. So one very
empty page beats two that just miss the minimum.

## Speed and memory

The time taken grows with the number of units, times the units on a page, times the units on a line.
A route adds a little for each unit that it performs or jumps over. With facing pages, a jump that's
one or two pages long takes more, by the square of the units on a page. There's no limit on the units
that a page holds, but the package is made for hundreds, and pages of many thousands are slow. We
measured these times.

| Material | Time |
|-|-|
| 2,000 bars at 40 to a page, with 100 jumps | 5 ms |
| 100,000 bars | 0.1 s |
| 100,000 words at 570 to a page | 1.5 s |
| 20,000 words at about 500 to a page, with 1,000 random jumps | 0.3 to 0.6 s, or 0.4 to 0.8 s on facing pages |
| 10,000 characters at 1,600 to a page, with a refrain at the back that's sung 199 times | 1 to 1.5 s, or 1 to 2 s on facing pages |
| The same characters on facing pages, with 400 jumps that are one or two pages long | up to 4 s |
| 4,000 units on one line | 17 s |
| 40,000 words on one page | 20 s |

**Sizes from someone that you don't trust can use up your memory.** Where a page is too tight for the
most even lines of all, the package searches for the best that fit. That's quick on real material. But
on a contrived page, where many line breaks each trade height for evenness at the same rate, it may
keep as many partial answers for each unit as `page_height` has steps. A page with 20 such breaks took
0.1 s and 70 MB, one with 24 took 1.5 s and 860 MB, and one with 30 ran out of memory. So for such
sizes, measure heights on a coarse scale, and limit the units on a page.

## Calling it from code that mustn't panic

A module with `must not panic` can't be released if it calls this package. That line refuses any
`panic` in the code that it reaches, and the package has some, though it's proved never to get to
them. Write `claim never panics` on the function that makes the call instead, and Stet will prove it.

## What's proved

All of this holds for any material, settings and route, given enough memory.

**Pages and lines**

- Every unit appears once and in order, apart from previews, which are given separately.
- No line is wider than the page or goes on past `ends_line`, and no page's lines are taller than it.
- A page is only short in the [three cases above](#short-pages).
- Only the right-hand page in `:spreads` or `:booklet` is ever blank, and only with `allows_blanks`.
  The last page never is, and no turn leads straight to a blank page.
- No other way to break a page's units and preview into lines that fit is more even than the one that
  it gets.

**Turns, jumps and previews**

- A break between facing pages never counts as a turn.
- Wherever the route reads on to a unit that's out of view, a page ends there with a turn.
- Every jump is reported once and in order, with the pages that it leaves and lands on. It's in view
  exactly when those are the same page or face each other. Otherwise it's a turn.
- A turn at a page's end is flagged as hurried exactly when, on some time through, the longest pause
  that you gave for that moment is too short. The flag has the most time that it ever lacks.
- A jump's turn is flagged as hurried, with the time that it lacks, exactly when its passage's pause
  is too short.
- Only a hurried turn at a page's end has a preview. It has as many of the next units in print as fit,
  up to `max_preview`, which may be none. It comes after all of the page's own units.

**The choice of layout**

The result is only compared with [permitted](#how-it-chooses) layouts.

- No permitted layout has fewer hurried turns on the route, jumps included. So if one has none,
  neither does the result.
- No permitted layout beats the result on the rest of the list in [How it chooses](#how-it-chooses).
  Allowing blanks on the left wouldn't give a better one.
- A pair is never parted just to make pages more even, or to save a page that isn't blank. If a
  permitted layout parts fewer pairs, it's worse on something that ranks higher: hurried turns, missing
  time, blanks or short pages.
- If some layout has no hurried turn, no blank and no short page but the last, then the same is true of
  the result. If such a layout also keeps every pair together, so does the result.

**Calls**

- `paginate` and `paginate_route` always end, and never panic.
- They fail exactly when a unit is larger than a page, or a passage has no units or goes past the
  material. The failure names the first such unit, or if there's none, the first such passage.
- `paginate` gives the same pages as `paginate_route` does for an empty route.

The claims are on those two functions in [pageturns.stet](pageturns.stet), and their terms are in
[rules.stet](rules.stet). `stet prove` checks them.

## What's only tested

- Where several layouts or ways to break lines tie on everything, the proofs accept any of them. A test
  holds the choice steady, by comparing the answers for 9,000 random pieces with a record. Those cover
  routes, marks, pauses between passages and tight pages.
- `Span.slice`, `Page.is_blank` and the default settings work as described, and the three examples are
  laid out as shown.
- A part of 2,000 bars with 100 jumps takes under a second in each view, on pages of an ordinary size.
- Refrains and a few hundred jumps take at most five times as long as no route, in each view, on pages
  of about 500 words. So do the 1,000 random jumps and the refrain in the table above. The other
  figures on speed and memory were only measured.

As a check on the claims themselves, small random pieces are compared with a search through every
layout, and pieces of up to 5,000 bars with a plain planner, with and without routes and marks. Random
pages are compared with a search through every way to break them into lines.

`stet test --scripts` runs all of the tests.
