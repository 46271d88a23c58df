# Notes
An edit is a change to the slides, the view's width or the layout. A loop whose slides fit the view, with the gaps between them, counts as a row with ends, and an edit follows the rules of the row that it produces.

## Rules that must always hold
1. In any layout, each page rests further on than the one before, and paging forward through one lap shows every slide that fits the view in full at least once, and every part of every slide that has several pages.
2. Jumping to a dot on a loop takes the shorter way around.
3. No edit changes which slide is current, unless it removes that slide.
4. The carousel never advances by itself while the viewer is pointing at it, focused inside it or dragging it.
5. Neighboring copies are always in order and exactly the gap apart, and a loop leaves nothing else blank.
6. A call that's refused changes nothing.
7. An edit during a drag or a glide keeps a surviving slide that's in view where it is, as far as the row's ends allow.
8. A row that fits the view shows each slide exactly once. No frame has more copies than the number of slides plus one.
9. Adding the package to a new project passes, and so does proving that project's dependencies.
10. Whatever edits come during it, a swipe whose pointer moves only one way never ends the other way from where the row was grabbed, unless there's no page to turn to.
11. If moving slides from one end of a loop's list to the other leaves its pages as they were, the row moves just as it would have.

## Other rules
### Pages
- A row that fits the view is one page. Otherwise pages are grouped from the first slide, and each takes as many whole slides as fit between the peeks, and at least one. A page's width counts the gaps between its slides. What's drawn, fully visible or preloaded goes by the whole view.
- A page rests by the first of these that applies:
  1. A slide that's wider than the view starts at the view's left edge.
  2. If pages are centered, or the page has no room for both peeks, it rests in the middle, with its x rounded down.
  3. On a row with ends, the last of several pages ends the peek short of the view's right edge.
  4. The page starts the peek from the view's left edge.
- A last page that rests by the third of those rules is joined to the one before, if it rests at most a tenth of the view further on and the slides of both fit in the view together. The joined page has one dot, rests in the middle and isn't joined again. Every edit decides this afresh.
- A slide that's more than a tenth wider than the view gets n pages: its width divided by the view's, rounded up. Its page k, from 0, rests k × (width − view) ÷ (n − 1) past its left edge, rounded down. That slide is current on all of them.
- A row with ends goes no further than where its first and last pages rest, even if that leaves blank space, except that it can be dragged to see a last slide's small overhang.
- The slides to preload are those that aren't drawn, but would be at least partly in view on the current page or its neighbors. While the view moves, so are those around the page that it's passing.

### Arrows, jumps and drags
- Turning to a page makes its first slide current, but a jump or a drag that ends on the current page keeps the current slide. The dot changes as a glide begins, and during a drag only on release.
- An arrow counts from the current page, even if a drag has taken the view beyond the next one. If it has no page to turn to, it does nothing, even during a drag.
- The shorter way is by the distance that the row moves, from wherever it is at that moment. A tie goes forward.
- Going to a wide slide by its id goes to its first page, or to the current page if it's already current.
- If quick presses or a long drag leave the view whole laps from its stop, the glide skips those laps.
- An arrow or a jump ends a drag, and the rest of that gesture is ignored. So is a second grab during a drag.
- A pointer that pulls past an end of the row has to come back as far before the row moves again.
- A swipe ends at the nearest stop, whatever its speed, and a tie takes the later. It goes one stop further if the nearest isn't past where the row was grabbed, or if it's the current page's stop and edits haven't made that a new one. They have if, during the drag, they removed the current slide, or in all moved its page's stop on screen the swipe's way by more than a tenth of the view's width at release.

### Edits
- If the current slide is removed, the next one that's left takes over, on its first page. At the end of a row with ends, the previous one does. If none is left, the first of the new slides does. A wide slide that stays current keeps its page number, or takes its last page if that one has gone.
- An edit holds one copy, which keeps its id, lap and x as far as the row's ends allow. During a drag or a glide, that's the current slide's copy if it's drawn and survives, and otherwise the leftmost drawn copy that survives. At rest, or if nothing drawn survives, it's the current slide's copy, in view or not. A slide that takes over then gets the removed one's place, or if that one had several pages, the place of the page that was current. On a row with ends, every slide is drawn in the held copy's lap.
- On a loop, the current slide's copy is the one on the page where the view will rest, and an edit keeps its id and lap, with two exceptions:
  1. If a drawn copy is held during a drag or a glide, and the slides that survive change order, the current copy is the one nearest on screen to where the current copy was. That goes by their left edges, even if a wide slide was removed, and a tie takes the later.
  2. If that copy would be more than 8 × 2,147,483,647 from the view, as when a tiny loop is dragged a billion laps and then made long, whole laps beyond that distance are skipped. That shortens `distance_left`, and doesn't change what's drawn.
- After an edit, a drag carries on, and otherwise the view glides to the current page. A glide starts over only if its remaining distance changed. Neither sticks because an end has just pushed the view back, or because one that the pointer was pulling against has gone.
- No edit changes how far the row has moved since it was grabbed, even one that makes an end push the view. Pulling against an end isn't movement.
- An empty carousel that's given slides is at rest on their first page, as a new one is.

### Automatic advance
- Pointing, focus and a pause affect nothing else.
- It only counts time at rest, and a tick turns at most one page, however long it was.
- Its wait starts over after pointing, focus, a pause, a drag, a page turn, a jump or the removal of the current slide. No other edit restarts it, and nor does a report that nobody is there.
- On a row with ends, it stops at the last page, and carries on if more pages are added.
- When it isn't running, `autoplay` gives the first reason that applies, of `off`, `paused`, `dragging`, `focused`, `pointed_at` and `finished`.
