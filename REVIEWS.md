# Reviews

## 2027-01-09, at c23768a

I found one small bug, in how a tight page is broken into lines. I found no wrong page break, turn,
jump or preview. Units and pages are counted from 1 here, and settings that aren't given are the
defaults.

### What I tried

All of it went through a separate program that added the package with `stet add`.

- 100,000 random pieces of up to 10 units, against my own search through every layout. They had
  routes, marks, every view, many ties, sizes from 0 to nearly 2^32 and pauses up to 2^60 µs. The
  ranking, flags, jumps, previews and lines all agreed. Where the most even lines were too tall for
  the page, that search only checked that the lines fit.
- 40,000 unmarked pieces of up to 60 units, against the version before marks. All were identical.
- Bad passages, a unit that's too large, a negative pause, the README's three examples and the demo.
- Times in each view: 100,000 bars took under 0.2 s, even with all of them marked, and 100,000 words
  about 2 s. 2,000 bars took under 10 ms with 100 jumps, and under 0.1 s with 10,000.

### Bugs

1. **A tight page can leave several bars alone on their lines, though lines with none alone fit.**
   - Input: a page 10 wide and 9 high, and ten units whose widths and heights are 3×1, 4×3, 3×1, 3×3,
     5×1, 2×3, 5×1, 2×2, 4×1 and 3×1.
   - Right answer: at most one unit alone on a line. NOTES.md lets such a page be less even than it
     could be, but says "At worst that leaves one bar alone on a line", which I read as one to a page.
     The lines 1–3, 4–6, 7–8 and 9–10 fit, with none alone and squared spare widths that add up to 9.
   - What it did: the lines are 1, 2–4, 5, 6–8 and 9–10. Two units are alone, and the sum is 75. Three
     copies of those units on a page 27 high, with `ends_line` on every tenth, leave six alone.
   - It's rare on ordinary music. With bars 300 to 700 wide and 200 to 400 high, on pages of 1800 by
     2600, 266 of 22,439 pages had a lone bar more than the most even lines that fit. Three of those
     pages had two.

### For the owner to decide

README.md or NOTES.md allows each of these, but they could hurt a user. A turn takes 2 s, and in the
second and third a page is 10 by 40 and each unit is 10 by 10.

1. **A heading is stranded even where its page is under the minimum either way.** On a page 100 high,
   take full-width units 30, 10 and 70 high, with 3 s pauses and the second marked. The pages are 1–2,
   which is 40% full, and 3. Pages of 1 and 2–3 would keep the pair, with no more pages and no more
   of them under the minimum. They aren't permitted, since unit 2 fits on the first page. Should a
   page be allowed to end early when the next unit fits, but what it's kept with doesn't?
2. **A pair is parted to save a blank page.** In a booklet, take five units, where only unit 4 has a
   pause, of 3 s, and it's marked. The pages are 1–4 and 5. A blank and then 1–3 facing 4–5 would keep
   the pair, with no turn in the performance. The ticket says "never parted just to save a page". This
   is the open question in NOTES.md.
3. **Any gain in time outranks a mark or a blank, even if the turn is still hurried.** Take seven
   units, where only unit 4 has a pause, of 1 ms, and it's marked. The pages are 1–4 and 5–7, which
   parts the pair and loses the preview, to be 1.999 s short and not 2 s. Twelve units in a booklet,
   with only a 1 ms pause after unit 8, get a blank first page for the same gain.
4. **Nothing flags a parted pair or a page under the minimum.** A caller who wants to warn of either
   has to work it out, and fullness can't be read from the lines, which may not be the tightest ones.
5. **Jumps are slow on facing pages that hold many units.** 20,000 words at about 500 to a page, with
   1,000 random jumps, took 6 s in spreads and 0.5 s on single pages. 2,000 units at 1,000 to a page
   and 40 to a line, with 100 long jumps, took 3.9 s, which is twice the README's worst case.
