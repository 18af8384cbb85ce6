# Reviews

## 2027-01-09, at c23768a

I found one small bug, in how a tight page is broken into lines. I found no wrong page break, turn,
jump or preview. Units and pages are counted from 1 here, and settings that aren't given are the
defaults.

### What I tried

All of it went through a separate program that added the package with `stet add`.

- 100,000 random pieces of up to 10 units, against my own search through every layout. They had
  routes, marks, every view, many ties, sizes from 0 to nearly 2^32 and pauses up to 2^60 µs. The
  ranking, flags, jumps, previews and lines all agreed. Where the most even lines were too tall for
  the page, that search only checked that the lines fit.
- 40,000 unmarked pieces of up to 60 units, against the version before marks. All were identical.
- Bad passages, a unit that's too large, a negative pause, the README's three examples and the demo.
- Times in each view: 100,000 bars took under 0.2 s, even with all of them marked, and 100,000 words
  about 2 s. 2,000 bars took under 10 ms with 100 jumps, and under 0.1 s with 10,000.

### Bugs

1. **A tight page can leave several bars alone on their lines, though lines with none alone fit.**
   - Input: a page 10 wide and 9 high, and ten units whose widths and heights are 3×1, 4×3, 3×1, 3×3,
     5×1, 2×3, 5×1, 2×2, 4×1 and 3×1.
   - Right answer: at most one unit alone on a line. NOTES.md lets such a page be less even than it
     could be, but says "At worst that leaves one bar alone on a line", which I read as one to a page.
     The lines 1–3, 4–6, 7–8 and 9–10 fit, with none alone and squared spare widths that add up to 9.
   - What it did: the lines are 1, 2–4, 5, 6–8 and 9–10. Two units are alone, and the sum is 75. Three
     copies of those units on a page 27 high, with `ends_line` on every tenth, leave six alone.
   - It's rare on ordinary music. With bars 300 to 700 wide and 200 to 400 high, on pages of 1800 by
     2600, 266 of 22,439 pages had a lone bar more than the most even lines that fit. Three of those
     pages had two.

### For the owner to decide

README.md or NOTES.md allows each of these, but they could hurt a user. A turn takes 2 s, and in the
second and third a page is 10 by 40 and each unit is 10 by 10.

1. **A heading is stranded even where its page is under the minimum either way.** On a page 100 high,
   take full-width units 30, 10 and 70 high, with 3 s pauses and the second marked. The pages are 1–2,
   which is 40% full, and 3. Pages of 1 and 2–3 would keep the pair, with no more pages and no more
   of them under the minimum. They aren't permitted, since unit 2 fits on the first page. Should a
   page be allowed to end early when the next unit fits, but what it's kept with doesn't?
2. **A pair is parted to save a blank page.** In a booklet, take five units, where only unit 4 has a
   pause, of 3 s, and it's marked. The pages are 1–4 and 5. A blank and then 1–3 facing 4–5 would keep
   the pair, with no turn in the performance. The ticket says "never parted just to save a page". This
   is the open question in NOTES.md.
3. **Any gain in time outranks a mark or a blank, even if the turn is still hurried.** Take seven
   units, where only unit 4 has a pause, of 1 ms, and it's marked. The pages are 1–4 and 5–7, which
   parts the pair and loses the preview, to be 1.999 s short and not 2 s. Twelve units in a booklet,
   with only a 1 ms pause after unit 8, get a blank first page for the same gain.
4. **Nothing flags a parted pair or a page under the minimum.** A caller who wants to warn of either
   has to work it out, and fullness can't be read from the lines, which may not be the tightest ones.
5. **Jumps are slow on facing pages that hold many units.** 20,000 words at about 500 to a page, with
   1,000 random jumps, took 6 s in spreads and 0.5 s on single pages. 2,000 units at 1,000 to a page
   and 40 to a line, with 100 long jumps, took 3.9 s, which is twice the README's worst case.

## 2027-01-09, at 5612648

I found no new bug. The code hasn't changed since the review above, so its bug and its five questions
still stand. Units and pages are counted from 1, and settings that aren't given are the defaults.

### What I tried

I looked where that review didn't, through separate programs that added the package.

- Other targets. 30,000 random pieces of up to 60 units, with routes, marks, and sizes and pauses near
  their limits, got identical answers natively, in a development build, in JavaScript and in Wasm.
  10,000 words with 100 repeats took under 2 s in JavaScript.
- Known answers. 300 pieces of up to 12,000 bars were built from layouts with full lines, no hurried
  turn, no parted pair and every repeat in view. Each result had all of those, and no blank.
- Changing one argument, on 10,000 pieces of up to 300 units. No break moved when I scaled the sizes
  and times, cut the route into more passages, or changed the last unit's pause and marks. Marks and
  previews never changed the hurried turns' count or missing time. A lower minimum, a quicker turn,
  blanks, spreads, or a taller page with no minimum never made them worse.
- Lines on 8,000 pages of ordinary material, against a search for the most even lines that fit. Prose
  and cue cards always got those. Where bars had mixed heights, a tenth of the pages didn't, with up to
  2.9 times the least sum of squares. README.md allows that.
- Shipping. `stet release` passes on a fresh clone, and `stet prove deps` passes in a caller.
- Times. A million bars took 3.5 s, and 20,000 bars performed in a shuffled order took 0.8 s.

### For the owner to decide

README.md or NOTES.md allows the first six, and neither mentions the last. A turn takes 2 s. Unless a
case says otherwise, a page is 10 by 40, each unit is 10 by 10, and there are no pauses.

1. **A pause that the caller gave can be ignored without a word, so a turn is wrongly hurried.** Take
   eight units, and a route of 1–4, a pause of 60 s, and then 5–8, as for two movements. The turn
   after unit 4 is hurried by 2 s. The other way around, take seven units with a 9 s pause after the
   last, and play them twice without giving the passage a pause. The jump is hurried by 2 s.
2. **A turn with no time at all beats two that are nearly long enough.** Take eleven units, with
   pauses of 1.9 s after units 3 and 7, and 2 s after unit 8. The pages are 1–4, 5–8 and 9–11, and the
   first turn has no pause and no preview. Pages of 1–3, 4–7 and 8–11 would be 0.1 s short twice.
   Likewise, of seven units, a pause of just 2 s after unit 4 beats one of 60 s after unit 3.
3. **A rest is missed where looser lines would reach the minimum.** In the README's first example,
   move the rest to bar 8. The first page is bars 1–15, hurried by 2 s. Bars 1–8 on three lines would
   fill 72% of the page, but they count as 48%. With `min_fullness` at 48, the turn is in the rest.
4. **Room is only made for one unit of a preview, even if that unit can't be seen.** Seven units get
   pages of 1–3 and 4–7, with a preview of unit 4. Put a unit with no size after unit 4, and the first
   page is 1–4, with only that unit as its preview. In prose with no pauses and `max_preview` at 8,
   41 of 79 previews were one word, and one had all eight.
5. **A jump over many pages is allowed the time of one turn.** With 40 units, going back from page 10
   to page 1 in 2 s is a plain turn. A reader with paper couldn't make it.
6. **Where a refrain is printed changes the time twentyfold.** Take 10,000 characters of 45 by 65, in
   spreads of pages 1800 by 2600, and go to a refrain after every 50. That took 1.3 s with the refrain
   at the front, and 30 s with it at the back. On single pages, the second took 1.5 s.
7. **A module with `must not panic` can't be released if it calls the package.** Stet refuses both
   calls, though they're proved never to panic. `claim never panics` on the caller is proved, so the
   README could point to that.
