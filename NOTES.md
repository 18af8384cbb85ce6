# Notes

## Open questions about the spec
None.

## Rules that must always hold
1. Whatever the route, every unit appears once and in order, apart from marked previews.
2. Nothing runs off the side or the foot of a page. No page but the last is emptier than I allowed,
   unless it's blank, the next unit doesn't fit on it, or it couldn't reach my minimum anyway and ends
   just before the marked units that would have been at its foot. Even then, no layout has fewer pages
   under the minimum without less time or more blanks.
3. A break between facing pages never counts as a turn, and nor does a jump between them.
4. Whenever my route goes on to a unit that isn't in view, I'm told of a turn there. A turn at a
   page's end is flagged as hurried exactly when, on some time through, the longest pause that I gave
   for that moment is too short. So one that my route never makes is never hurried. A jump's turn is
   flagged exactly when its passage's pause is too short.
5. If the fullness that I allow permits a layout with time for every turn on my route, jumps
   included, I get no hurried turns.
6. A preview shows just what comes next in print, after all of the page's own units. A hurried turn
   at a page's end has one if it fits. No other break does, and no jump does.
7. My material is refused only if one of its units is larger than a page. My route is refused only if
   one of its passages has no units or goes past the material.
8. A pair that I've marked is never parted just to save a page, or to make pages more even. Saving a
   blank counts as more than saving a page, as it does everywhere else.
9. No other way to break a page into lines that fit is more even than the one that I get.
10. If I mark nothing, I get the same answers as before there were marks, except where a passage's
    pause now counts, or a tight page now gets more even lines.

## Other rules
- Empty material has no pages, and the last page is never blank.
- A booklet may begin with a blank page. It's turned before the performance, so it's never hurried.
- A page's fullness is the share of its height that its units need when their lines are set as
  tightly as they can be. Spreading them over more lines doesn't count, even to save a hurried turn.
- A page with no room for the next unit may be under the minimum where that can't be avoided, and
  also to gain time at a turn or to save a blank.
- The fewest hurried turns come before the least missing time, so one very hurried turn beats two
  slightly hurried ones.
- The fullest and most even pages have the least sum of squares of their spare areas, which are what
  their own units don't cover. The last page isn't counted. The longest pauses are the most in total.
- Pages under the minimum are only counted, so one very empty page beats two that just miss it.
- Any gain in a hurried turn's pause, however small, is worth a blank page or a looser one.
- The most even lines have the least sum of squares of their spare widths, preview included. The last
  line of a paragraph, or of the material, isn't counted, so it may be short.
- A page's units and preview are settled before its lines, and never change to make those more even.
- There's no limit on the units that a page holds, but the planner is made for hundreds. Pages of
  many thousands take seconds or minutes.
- A preview doesn't count toward a page's fullness, and doesn't stop its turn from being hurried.
- A preview shows the next units in print, even where the route jumps away.
- A unit may have no width or no height.

### Routes
- No route, or an empty one, means straight through.
- A passage that starts just after the previous one's last unit is read on into, with the longer of
  that unit's pause and the previous passage's. Going to any other is a jump, which has only the pause
  of the passage that it leaves.
- A jump is in view if its two units are on the same page or on facing pages, not counting previews.
  Any other is one turn, however many pages it crosses. Opening the pages at the start is free.
- Hurried turns and missing time include jumps, and count each time that the turn is made, by the
  pause that it has then. A page's flag and preview go by the shortest of those pauses.
- A page with no room for its preview counts once. So does the shortest pause of a turn at a page's
  end that's made but never hurried. A jump's pause doesn't count toward the longest pauses.
- The fewest jumps that need a turn, hurried or not, is the tie-break just before the fewest pages.
- A refusal names the first bad passage, but a unit that's too large is reported ahead of it.

### Marks
- A unit may be marked as kept with the next one, and isn't by default. Several marks in a row keep a
  longer run together. A mark on the last unit has no effect.
- A pair is parted when its units are on different pages, even facing ones. A preview doesn't bring
  them together. It counts once, however often the route performs it, and with a blank between or not.
- The fewest parted pairs is the tie-break just after the fewest pages under the minimum. So a mark
  never costs time at a turn, a blank or such a page, and a run that's too long is parted, not refused.
- Take a page that has every unit that fits, isn't the last, and is still under the minimum. If it ends
  in a run of marked units, it may instead end just before the first of them, so long as it keeps a
  unit. It still counts as one page under the minimum, and is ranked like any other.
- Marks are only about pages. A line may break after a marked unit, and a preview may stop on one.
