# Notes

## Open questions
- **Is "the shorter way" measured in distance or in dots?** Pages are unequal, so the two can differ. It's the distance that the row moves, from wherever it is at that moment. A tie goes forward.
- **What should a loop do when all its slides fit in the view?** It fills the view with copies. There's only one page, so the arrows and automatic advance do nothing, though it can still be dragged.
- **Should paging reveal the rest of a slide that's wider than the view?** It doesn't. Such a slide has one page, which starts at its left edge. The rest is seen in passing, or by dragging.

## Rules that must always hold
1. Paging forward through one lap shows every slide that fits the view in full at least once.
2. Jumping to a dot on a loop takes the shorter way around.
3. Adding or removing other slides never changes which slide is current.
4. The carousel never advances by itself while I'm pointing at it, focused inside it or dragging it.
5. A loop always fills the view, with its slides in order and no gap or overlap.
6. A call that's refused changes nothing.
