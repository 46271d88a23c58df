# carousel

The logic of a strip of unequal slides that can wrap around endlessly. You supply the slides' widths, the visible width, and drags, arrow presses and clock ticks. It returns the slides to draw and where, the current page dot and the neighbors to preload. It draws nothing and reads no clock, so it suits any screen.

## Using it
Add it with `stet add PATH_TO_THIS_FOLDER ui/carousel`.

```stet
import ui/carousel { Carousel, Options, Slide }

fn main() {
  slides: List<Slide> = [
    Slide { id: "lamp", width: 300 },
    Slide { id: "sofa", width: 450 },
    Slide { id: "rug", width: 600 },
  ]

  var strip = Carousel(slides, 800, Options { loops: true, advance_every: 5s })
  strip.next()
  strip.tick(300ms)  // Tick once for each frame that you draw, with the time since the last.

  frame = strip.frame()
  for placed in frame.slides { Console.print("{placed.id} at {placed.x}") }  // rug at 0, lamp at 600
  Console.print("preload {frame.preload.join(" ")}")  // preload sofa
}
```

This is a centered loop with gaps, which changes its layout at a breakpoint:

```stet
import ui/carousel { Carousel, Options, Slide }

fn main() {
  slides: List<Slide> = [
    Slide { id: "lamp", width: 600 },
    Slide { id: "sofa", width: 700 },
    Slide { id: "rug", width: 500 },
  ]

  var strip = Carousel(slides, 1000, Options { loops: true, gap: 20, centered: true })

  // rug at -320, lamp at 200, sofa at 820
  for placed in strip.frame().slides { Console.print("{placed.id} at {placed.x}") }

  strip.resize(760)
  strip.set_layout(gap: 10, peek: 30, centered: false)
}
```

For JavaScript, build it with `stet release carousel.stet --lib js -o dist/js`. Names are then in camelCase, and times are in milliseconds.

```js
import { Carousel } from "./dist/js/index.js";

const slides = [{ id: "lamp", width: 300 }, { id: "rug", width: 600 }];
const strip = new Carousel(slides, 800, { loops: true, advanceEvery: 5000 });
strip.grab();
strip.drag(-120);
strip.release();
console.log(strip.current()); // rug
```

`stet run demo/main.stet` plays a longer visit, and draws it as text.

| When | Call |
|-|-|
| Time passes | `tick(elapsed)`, and then draw `frame()` |
| An arrow or a dot is pressed | `next()`, `previous()`, `go_to_dot(dot)` |
| A slide has to be seen, as when the keyboard focuses it | `go_to_slide(id)`. It ends a drag, so skip it when the focus comes from the pointer |
| The pointer goes down, moves and goes up | `grab()`, `drag(distance since the grab)`, and `release()` or `cancel_drag()` |
| The pointer or the focus comes or goes | `set_pointing(is_pointing)`, `set_focused(is_focused)` |
| A pause button is pressed | `set_paused(is_paused)` |
| The slides or the view change | `set_slides(slides)`, `insert(index, slide)`, `remove(id)`, `resize(view_width)` |
| The layout changes, as at a breakpoint | `set_layout(gap, peek, centered)` |

A frame has `slides`, `preload`, `dot`, `dot_count`, `has_previous`, `has_next`, `is_resting`, and `autoplay`, which says whether automatic advance is running or why it isn't. A loop may show a slide twice, so key what you draw by its `id` and `lap` together. If only a gap is in view, `slides` is empty.

| Option | Default | Meaning |
|-|-|-|
| `loops` | false | Whether the first slide follows the last. While the whole row fits the view, it has ends anyway |
| `advance_every` | none | How long a page rests before the carousel advances by itself |
| `glide_time` | 300ms | How long the view takes to reach a stop. Use 0s for reduced motion |
| `swipe_distance` | 40 | How far a drag has to go to turn the page |
| `preload_pages` | 1 | How many pages to preload on each side |
| `gap` | 0 | The space between neighboring slides, and across a loop's seam |
| `peek` | 0 | How much of the view a page leaves on each side, where its neighbors show. The gap takes up part of it |
| `centered` | false | Whether each page rests in the middle of the view |

A row that fits the view is one page. Otherwise a page takes as many whole slides as fit between the peeks, and at least one. It rests the peek from the view's left edge, or from its right if it's the last of several on a row with ends. If `centered` is set, or the page has no room for both peeks, it rests in the middle. A slide that's wider than the view always starts at the left edge. A row with ends goes no further than its first and last pages, even if that leaves blank space.

If a last page that rests by the right edge would move the row by a tenth of the view or less, it's joined to the page before. The joined page has one dot, rests in the middle, and isn't joined again. Five cards of 280 and one of 290, in a view of 1,000 with a gap of 20 and a peek of 60, have two dots and not three. The slides of both pages have to fit in the view together, or one would be cut off, so pages never join without a peek, and nor does a wide slide's. Loops and centered rows keep all their dots. Each edit, resize or change of layout decides this afresh.

A slide that's more than a tenth wider than the view gets several evenly spaced pages, each with its own dot, so the arrows reach all of it. They take no memory, but a very narrow view can make `dot_count` huge, so check it before you draw a dot for each.

Lengths are whole numbers of any one unit, so round fractional pixels or use a finer unit. A call fails with a `Problem` if two slides share an id, if a width is less than 1, or if the view is wider than 2,147,483,647, or the slides are, with a gap after each. A gap or a peek must be from 0 to that limit, or `set_layout` fails too, and the options can't be made. A tick can't be negative, so measure it with a monotonic clock.

A frame's cost goes by what it draws and preloads: about a microsecond in native code, with 200 slides or two million. An edit takes time in proportion to the number of slides, so make many changes with one `set_slides`.

## Limits
- A resize keeps a wide slide's page number, and not the part that was in view.
- An empty list ends a drag and forgets the current slide, so reload in one call.
- Slides that are added during a jump don't turn it around, even if its way is now the longer one.
- A swipe that catches a glide counts from where the row is, so very quick swipes can turn fewer pages.
- Presses that add up to a whole lap before the next tick don't move the row.
- The arrows never bring an overhang of a tenth of the view or less to rest in view.
- If one edit removes a wide current slide and reorders a moving loop, the row may glide the long way.

## What's proved
The proofs are about what the Stet code returns, for any slides, any layout and any order of calls. They stop at the frame, so they say nothing of what a host draws, or of the JavaScript that's generated. Here a loop that fits the view counts as a row with ends.

**Paging and jumping**
- Paging forward through one lap, and letting each page come to rest, shows every slide that fits the view in full, and every part of one that's more than a tenth wider. A lap starts at any page of a loop, and otherwise at the first (proved.stet). A slide that's wider than the view by a tenth or less isn't covered: its right edge is cut off on its one page.
- A slide that's more than a tenth wider than the view has as many pages as it takes to cover it. They run from its left edge to its right, and leave none of it out.
- The remaining slides are grouped into pages, and those pages are placed, as "Using it" describes. The last two pages are joined just when it says they are.
- Each page rests further on than the one before.
- Going to a slide goes to its first page, or to the current page if it's already current.
- An arrow turns to the page beside the current one, and makes its first slide current. From rest, it moves the view its own way and by less than a lap. If there's no such page, the frame says so and the arrow changes nothing.
- A jump to a dot or a slide on a loop travels at most half a lap from where the view is.
- Ticks never take a glide away from its stop, or past it.
- Neighboring copies are in order and exactly the gap apart, and a loop that's wider than the view leaves nothing else blank. A row that fits the view shows each slide exactly once, in full. No frame has more copies than the number of slides plus one.

**Edits**
- Adding, removing, reordering or resizing slides never changes which one is current, as long as it's still there. Nor does resizing the view or changing the layout, even if the last two pages join or part. Setting the same layout changes nothing. A wide slide stays on the same one of its pages, or its last if that has gone.
- At rest, such an edit leaves that slide where it is, with the same key, as far as the row's ends allow. With a `glide_time` of 0s, the view goes to its stop at once instead.
- During a drag or a glide, an edit leaves one of the drawn copies where it is, with the same key, if any survives and as far as the row's ends allow. It's the current slide's copy if that's among them, and otherwise the leftmost.
- If that edit also changes the order of a loop's slides, the current slide's copy is the one nearest to where the current copy was, and a tie takes the later. That isn't proved of a view that ends up 8 × 2,147,483,647 or more from the start of that copy's lap, where whole laps may be skipped.
- An edit never makes a drag or a glide stick at an end of the row. But if the pointer had already pulled past an end that's still there, it may have to come back that far before the row moves.
- No edit changes how far the row has moved since it was grabbed, and a move of the pointer never takes the row the other way. So whatever edits come during it, a swipe whose pointer moves only one way ends that way from where the row was grabbed, unless there's no page beyond the one that it ends on.
- If the current slide is removed, the next one that's left takes over, or at the end of a row that doesn't loop, the previous one. What counts is whether the row loops after the edit. The slide that takes over starts on its first page. At rest, or if nothing drawn survives, it gets the removed one's place as far as the row's ends allow, and if that one had several pages, the place of the page that was current. The exceptions above apply, for a `glide_time` of 0s and for skipped laps.

**Automatic advance**
- A tick never turns the page while the viewer is pointing, focused or dragging, or has paused it. Otherwise it turns to the next page, if there is one, when the wait is up. A page turn by an arrow, a jump, or removing all the slides ends a drag, even if the pointer is still down.
- The wait is the time that has been ticked at rest while automatic advance was running. It starts over when the viewer lets go, at a jump or a page turn, and whenever the current slide changes. An edit that keeps the current slide doesn't restart it, and nor does reporting again that nobody is pointing, focused or pausing.
- Pointing, focus and a pause affect only automatic advance. When it isn't running, `autoplay` gives the first reason that applies, of `off`, `paused`, `dragging`, `focused`, `pointed_at` and `finished`.

**Refusals and limits**
- A call fails with a `Problem` only for a bad width, gap, peek, id, index or dot, and then changes nothing.
- No index is out of range and no sum overflows, apart from the two counts below.

## What's checked at run time
The count of laps would panic at 2^63, and so would the distance that one drag has moved the row, which takes billions of edits. A negative tick or an option that's out of range is stopped where it's passed in.

## What's only tested
- That the row goes as far as the pointer does, before or after an edit, and which stop a swipe or a canceled drag lands on, including that a swipe doesn't skip a page that edits have just filled.
- How far an arrow moves the view when it's pressed during a glide or a drag, and the skipping of whole laps.
- The easing, that a glide ends on time, and that an edit restarts it just when its remaining distance changes.
- That a loop moves just as it would have when slides go from one end of its list to the other, if that leaves its pages as they were.
- That a wide slide's pages are evenly spaced.
- Where a new carousel starts, and which slide is current after a jump to a dot, or after all the slides are replaced.
- That a row with ends, if it's wider than the view, draws every slide that's partly in view.
- What's preloaded, and in what order.
- That joining changes no other answer for a loop, or for a row whose pages don't join. Only their pages are proved.
- Which `Problem` a refused call gives, and its message.

Besides examples, generated sessions make every kind of call, good and bad, on the package and on a plain carousel that keeps its own state (tests/plain.tests). They compare the whole frame and the current slide after each call, and the wait after each step. Other generated tests make edits during swipes, remove the current slide on each page, and compare a loop with one whose list keeps beginning somewhere else. All of these have at most eight narrow slides. test/hosts.sh tries the JavaScript build, with the widest row, the widest slide in a view of 1, and 100,000 slides. test/adding.sh adds the package to a new project, and slow/dependency.sh, which is run by hand, also proves it there. NOTES.md has the finer rules.
