# Notes

## Open questions about the spec
None.

## Rules that must always hold
1. Whatever the route, every unit appears once and in order, apart from previews, which are given
   separately.
2. Nothing runs off the side or the foot of a page. No page but the last is emptier than I allowed,
   unless it's blank, the next unit doesn't fit on it, or it couldn't reach my minimum anyway and ends
   just before the marked units that would have been at its foot. Even then, no layout has fewer pages
   under the minimum without less time or more blanks.
3. Whenever my route goes on to a unit that isn't in view, I'm told of a turn there. A break between
   facing pages never counts as a turn, and nor does a jump between them.
4. A turn at a page's end is flagged as hurried exactly when, on some time through, the longest pause
   that I gave for that moment is too short. So one that my route never makes is never hurried. A
   jump's turn is flagged exactly when its passage's pause is too short.
5. If the fullness that I allow permits a layout with time for every turn on my route, jumps
   included, I get no hurried turns.
6. A preview shows just what comes next in print, after all of the page's own units. A hurried turn
   at a page's end has one if it fits. No other break does, and no jump does.
7. My material is refused only if one of its units is larger than a page. My route is refused only if
   one of its passages has no units or goes past the material.
8. A pair that I've marked is never parted just to make pages more even, or to save a page that isn't
   blank.
9. No other way to break a page into lines that fit is more even than the one that I get.

## Other rules
- Empty material has no pages. A unit may have no width or no height.
- Opening the pages at the start of the route is free. So a booklet may begin with a blank page, whose
  turn is never hurried.
- A preview doesn't count toward a page's fullness, and doesn't stop its turn from being hurried.
- A parted pair still counts once if there's a blank page between its units.
- The fullest and most even pages have the least sum of squares of their spare areas, which are what
  their own units don't cover. The last page isn't counted. The longest pauses are the most in total.
- The most even lines have the least sum of squares of their spare widths, preview included. The last
  line of a paragraph, or of the material, isn't counted, so it may be short.
- A page's units and preview are settled before its lines, and never change to make those more even.
