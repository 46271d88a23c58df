# Notes

## Open questions
- If one edit removes a wide current slide and reorders the rest, while something drawn survives, should the nearest copy be measured from the page that was current? It's measured from the slide's left edge, as the rules below have it, which can pick a copy that's far out of view. On a loop of a of 5,000 and b to g of 1,000 in a view of 1,000, drag a's last page to −100 and set c to g and then b. b is drawn at 900, but its current copy is at −5,100, and canceling the drag goes there.

## Rules that must always hold
1. In any layout, each page rests further on than the one before, and paging forward through one lap shows every slide that fits the view in full at least once, and every part of every slide that has several pages.
2. Jumping to a dot on a loop takes the shorter way around.
3. Adding or removing other slides never changes which slide is current. Nor does joining or parting the last two pages.
4. The carousel never advances by itself while I'm pointing at it, focused inside it or dragging it.
5. Neighboring copies are always in order and exactly the gap apart, and a loop that's wider than the view leaves nothing else blank.
6. A call that's refused changes nothing.
7. An edit during a drag or a glide keeps a surviving slide that I can see where it is, as far as the row's ends allow.
8. A row that fits the view shows each slide exactly once. No frame has more copies than the number of slides plus one.
9. Adding the package to a new project passes, and so does proving that project's dependencies.
10. Joining pages changes no answer for a loop that's wider than the view, or for a row whose pages don't join.
11. Whatever edits come during it, a swipe whose pointer moves only one way never ends the other way from where the row was grabbed, unless there's no page to turn to.
12. If moving slides from one end of a loop's list to the other leaves its pages as they were, the row moves just as it would have.

## Other rules
- The gap lies between neighboring slides and across a loop's seam. It's no part of a slide, so a frame with only a gap in view draws nothing. The width of a page or of the row counts the gaps between its slides, and a lap has one gap more.
- A row that fits the view is one page. Otherwise pages are grouped from the first slide, and each takes as many whole slides as fit in the view less the peek on both sides, and at least one. What's drawn, fully visible or preloaded goes by the whole view.
- A page's spare room is the view's width less its own. It rests by the first of these that applies:
  1. A slide that's wider than the view starts at the view's left edge, whatever the peek or centering.
  2. If pages are centered, or the spare room is less than twice the peek, the first slide's x is half the spare room, rounded down.
  3. On a row with ends, the last of several pages ends the peek short of the view's right edge.
  4. The first slide's x is the peek.
- Once pages are grouped and placed, the last is joined to the one before if it rests by the third of those rules, it rests at most a tenth of the view further on, and the slides of both fit in the view together. So a page of a slide that's wider than the view is never joined, and two pages that together are wider than the view stay apart, since showing every slide in full matters more than dropping a dot.
- The joined page is an ordinary last page, with one dot. It never has room for both peeks, so it rests in the middle. It isn't joined again, and every edit decides afresh whether the pages join.
- A row with ends goes no further than where its first and last pages rest, even if that leaves blank space, except that it can be dragged to see a last slide's small overhang.
- A gap or a peek is from 0 to 2,147,483,647, and the slides, with a gap after each, are never wider than that.
- Setting the gap, the peek and centering is an edit, with all of a resize's rules. Setting the same values changes nothing.
- An empty carousel has no place to hold, so when it's given slides it's at rest on their first page, as a new one is.
- A slide that's more than a tenth wider than the view gets n pages: its width divided by the view's, rounded up. Its page k, from 0, rests k × (width − view) ÷ (n − 1) past its left edge, rounded down. Each is an ordinary page with its own dot, and that slide is current on all of them. A smaller overhang keeps one page.
- Going to such a slide by its id goes to its first page, or to the current page if it's already current. An edit keeps the current slide's page k, or its last page if it no longer has that one. A slide that takes over from a removed one starts on its first page.
- While its slides and the gaps between them are no wider than the view, a loop behaves as a row with ends. An edit follows the rules of the row that it produces. If that row fits, all its slides are drawn in the lap of the copy that the edit holds.
- The shorter way is by the distance that the row moves, from wherever it is at that moment. A tie goes forward.
- Turning to a page makes its first slide current, but a jump or a drag that ends on the current page keeps the current slide. The dot changes as a glide begins, and during a drag only on release.
- At rest, an edit holds the current slide's place on screen, and a slide that takes over from it gets that place. If the pages regroup, the view then glides to the current page.
- Where a slide takes over the place of a removed one with several pages, it gets the place of the page that was current, and not that of the slide's left edge. That holds at rest, and in a drag or a glide where nothing drawn survives.
- During a drag or a glide, an edit holds the current slide's copy if that's drawn and survives, and otherwise the leftmost drawn copy whose slide survives. If none does, it holds the current slide's place, in view or not.
- The held copy keeps its id, lap and x, as far as the row's ends allow. A glide goes on to the current page, and starts over if its remaining distance changed. A drag or a glide carries on at once, even if an end has just pushed the view back, or one that it was pulling against has gone.
- No edit changes how far the row has moved since it was grabbed, even one that makes an end push the view. Pulling against an end isn't movement.
- On a loop that's wider than the view, the current slide's copy is the one on the page where the view will rest. Adding, removing or resizing slides, resizing the view or changing the layout doesn't change its key (id and lap), if the slides that survive keep their order. The exception is an edit that would leave that copy more than 8 × 2,147,483,647 from the view, as when a tiny loop is dragged a billion laps and then made long. Whole laps beyond that distance are skipped, which shortens `distance_left` and doesn't change what's drawn.
- On such a loop, when an edit changes the order of the slides that survive, the current slide's copy is the one nearest on screen to where the current copy was, going by their left edges. A tie takes the later. That goes for drags and glides, and for a slide that takes over, and its lap may change.
- If the current slide is removed, the next one that's left takes over. At the end of a row that doesn't loop, the previous one does. If none is left, the first of the new slides does.
- If quick presses or a long drag leave the view whole laps from its stop, the glide skips those laps.
- A swipe ends at the nearest stop, or one further if that's the current page's stop or isn't past where the row was grabbed. Only the second reason counts once the current slide has been removed during the drag, or if edits during it have, in all, moved the current page's stop on screen by more than a tenth of the view in the swipe's direction. That goes by the view's width at release. Of two stops that are equally near, it takes the later. Its speed doesn't matter. A row with ends can't be dragged past them, and the pointer has to come back as far as it overshot before the row moves again.
- An arrow counts from the current page, even if a drag has taken the view beyond the next one.
- An arrow, or a jump to a dot or a slide, ends a drag, and the rest of that gesture is ignored. So is a second grab during a drag. An arrow that has no page to turn to does nothing, even during a drag.
- Automatic advance only counts time at rest, and a tick turns at most one page, however long it was.
- Its wait starts over after pointing, focus, a pause, a drag, a page turn, a jump or the removal of the current slide. No other edit restarts it, and nor does a report that nobody is there, so a host may report its width, slides, layout and viewer on every frame.
- On a row with ends, it stops at the last page, and carries on if more pages are added.
- The slides to preload are those that aren't drawn, but would be at least partly in view on the current page or its neighbors. While the view moves, so are those around the page that it's passing.
