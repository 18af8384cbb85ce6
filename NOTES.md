# Notes

## Open questions about the spec
- **How is a page's fullness measured?** We take the share of the page's height that its units need
  when their lines are set as tightly as they can be. So a page can't be made "full enough" by
  spreading a few units over many nearly empty lines. That can cost a hurried turn. If the rest in
  README.md's example followed bar 8, it would be passed over, since those bars need 48% of a page,
  though lines of 3, 3 and 2 would fill 72%. The alternative is to measure the lines as they're set,
  with a second setting for how empty a line may be.
- **When may a page be under the minimum?** The last page always may. We never refuse material for
  its fullness, so a page that has no room for the next unit may be too. We take such a page where
  it can't be avoided, but also to gain time at a turn or to save a blank. The alternative is to keep
  the minimum whenever that's possible, and accept more hurried turns and blanks.
- **What is best when some turns have to be hurried?** We take the fewest hurried turns, and only
  then the least missing time. So one very hurried turn beats two slightly hurried ones.
- **How even must lines be when the most even ones are too tall for the page?** We take less even
  ones that fit, and those aren't always the most even of all that do. On random music that affects
  3% to 10% of pages, and at worst it leaves one bar alone on a line. The alternative is an exact
  knapsack search. That's small on such music, but on a fine scale it can double with every three
  units, so it would need a limit.
- **How many units may a page hold?** We set no limit, but the planner is made for hundreds. Pages
  of many thousands take seconds or minutes (see README.md), and would need another design.

## Rules that must always hold
1. Every unit appears once and in order, apart from marked previews.
2. Nothing runs off the side or the foot of a page. No page but the last is emptier than I allowed,
   unless the next unit doesn't fit on it, and no layout avoids that without less time or more blanks.
3. A break between facing pages never counts as a turn.
4. A turn is flagged as hurried exactly when its pause is shorter than the time that a turn takes.
5. If the fullness that I allow permits a layout with time for every turn, I get no hurried turns.
6. A preview shows just what comes next, after all of the page's own units. A hurried turn has one if
   it fits, and no other break does.
7. My material is refused only if one of its units is larger than a page.

## Other rules
- Empty material has no pages, and the last page is never blank.
- A booklet may begin with a blank page. It's turned before the performance, so it's never hurried.
- The fullest and most even pages have the least sum of squares of their spare areas, which are what
  their own units don't cover. The last page isn't counted. The longest pauses are the most in total.
- Pages under the minimum are only counted, so one very empty page beats two that just miss it.
- Any gain in a hurried turn's pause, however small, is worth a blank page or a looser one.
- The most even lines have the least sum of squares of their spare widths, preview included. The last
  line of a paragraph, or of the material, isn't counted, so it may be short.
- A preview doesn't count toward a page's fullness, and doesn't stop its turn from being hurried.
- A unit may have no width or no height.
