# carousel

This package runs a carousel: a row of slides of any widths, which can wrap around endlessly. You give it the widths, and report drags, arrow presses and clock ticks. It tells you which slides to draw and where, which page dot to light, and which slides to preload. It draws nothing and reads no clock, so it suits any screen.

## Using it
Make a project, and add the package to it.

```sh
stet new shop tool empty
cd shop
stet add PATH_TO_THIS_FOLDER ui/carousel
```

Put this in src/main.stet, and run it with `stet run`.

```stet
import ui/carousel { Carousel, Options, Slide }

fn main() {
  slides: List<Slide> = [
    Slide { id: "lamp", width: 300 },
    Slide { id: "sofa", width: 450 },
    Slide { id: "rug", width: 600 },
  ]

  var strip = Carousel(slides, 800, Options { loops: true, advance_every: 5s })
  strip.next()
  strip.tick(300ms)  // Tick once for each frame that you draw, with the time since the last.

  frame = strip.frame()
  for placed in frame.slides { Console.print("{placed.id} at {placed.x}") }
  Console.print("preload {frame.preload.join(" ")}")
}
```

The lamp and the sofa share the first page of a view that's 800 wide. The next page starts with the rug, and the loop brings the lamp around after it, so the program prints:

```
rug at 0
lamp at 600
preload sofa
```

In this folder, `stet run demo/main.stet` plays a longer visit, and draws it as text.

| When | Call |
|-|-|
| Time passes | `tick(elapsed)`, and then draw `frame()` |
| An arrow or a dot is pressed | `next()`, `previous()`, `go_to_dot(dot)` |
| A slide has to be seen, as when the keyboard focuses it | `go_to_slide(id)`. It ends a drag, so skip it when the focus comes from the pointer |
| The pointer goes down, moves and goes up | `grab()`, `drag(distance since the grab)`, and `release()` or `cancel_drag()` |
| The pointer or the focus comes or goes | `set_pointing(is_pointing)`, `set_focused(is_focused)` |
| A pause button is pressed | `set_paused(is_paused)` |
| The slides, the view or the layout change, which is called an edit | `set_slides(slides)`, `insert(index, slide)`, `remove(id)`, `resize(view_width)`, `set_layout(gap, peek, centered)` |

A frame has `slides`, `preload`, `dot`, `dot_count`, `has_previous`, `has_next`, `is_resting` and `autoplay`, which says whether automatic advance is running or why it isn't. A loop may show a slide twice, so key what you draw by its `id` and `lap` together. If only a gap is in view, `slides` is empty. Reporting the same slides, width, layout or viewer again changes nothing, so you can do it on every frame.

| Option | Default | Meaning |
|-|-|-|
| `loops` | false | Whether the first slide follows the last. A row that fits the view has ends anyway |
| `advance_every` | none | How long a page rests before the carousel advances by itself |
| `glide_time` | 300ms | How long the view takes to reach a page. Use 0s for reduced motion |
| `swipe_distance` | 40 | How far a drag has to go to turn the page |
| `preload_pages` | 1 | How many pages to preload on each side |
| `gap` | 0 | The space between neighboring slides, and across a loop's seam |
| `peek` | 0 | How much of the view a page leaves on each side, where its neighbors show. The gap takes up part of it |
| `centered` | false | Whether each page rests in the middle of the view |

For JavaScript, run `stet release carousel.stet --lib js -o dist/js` in this folder. Names are then in camelCase, and times are in milliseconds.

```js
import { Carousel } from "./dist/js/index.js";

const slides = [{ id: "lamp", width: 300 }, { id: "rug", width: 600 }];
const strip = new Carousel(slides, 800, { loops: true, advanceEvery: 5000 });
strip.grab();
strip.drag(-120);
strip.release();
console.log(strip.current()); // rug
```

## What it accepts
Lengths are whole numbers of any one unit, so round fractional pixels. Each slide needs its own id, and each width must be at least 1. The view can be up to 2,147,483,647 wide, and so can the slides, with a gap after each. A gap or a peek is from 0 to that limit. A call that's given a repeated id or a length that's out of range fails with a `Problem`. A bad option or a negative tick is stopped where it's passed in, so use a monotonic clock.

A frame's cost goes by what it draws and preloads. An edit takes time in proportion to the number of slides, so make many changes with one `set_slides`.

## Limits
- A slide that's more than a tenth wider than the view has several pages. A very narrow view can make `dot_count` huge, so check it before you draw the dots.
- The arrows never bring an overhang of a tenth or less to rest in view.
- A resize keeps a wide slide's page number, and not the part that was in view.
- An empty list ends a drag and forgets the current slide, so reload in one call.
- Slides that are added during a jump don't turn it around, even if its way is now the longer one.
- A swipe that catches a glide counts from where the row is, so very quick swipes can turn fewer pages.
- Presses that add up to a whole lap before the next tick don't move the row.
- If one edit removes a wide current slide and reorders a moving loop, the row may glide the long way.

## What's proved
These hold for any slides, any layout and any order of calls. They're about what the Stet code returns, and not about the generated JavaScript or what you draw. Here a loop that fits the view counts as a row with ends, and a drag is over once an arrow, a jump or an empty list has ended it, even if the pointer is still down. NOTES.md has the finer rules.

- Paging forward through one lap, and letting each page come to rest, shows every slide that fits the view in full. It also shows every part of a slide that has several pages. On a row with ends, a lap starts at the first page.
- Slides are grouped into pages, and those are placed and joined, as NOTES.md says. The even spacing of a wide slide's pages is only tested.
- Drawn slides are in order and exactly the gap apart, and a loop leaves nothing else blank. A row that fits the view shows each slide once.
- An arrow turns to the neighboring page if there is one, and from rest it moves its own way. A jump on a loop sets off the shorter way around. Ticks never take a glide backward or past its page.
- An edit never changes which slide is current, unless it removes that slide. Then the next one that's left takes over, or at the end of a row with ends, the previous one.
- As far as the row's ends allow, an edit at rest leaves the current slide where it is if it survives, and an edit during a drag or a glide does the same for a drawn slide, if any survives. With a `glide_time` of 0s, a row that isn't being dragged goes straight to its page instead.
- Whatever edits come during it, a swipe whose pointer moves only one way ends that way from where the row was grabbed, unless there's no page beyond.
- The carousel never advances by itself while the viewer is pointing at it, is focused inside it, is dragging it or has paused it. Otherwise it turns to the next page, if there is one, when the wait is up.
- A call fails only for a bad width, gap, peek, id, index or dot, and then it changes nothing.
- No index is out of range and no sum overflows, apart from two counts that are checked as it runs. The number of laps, and the distance that one drag has moved the row, would each panic at 2^63.

## What's only tested
- The row goes as far as the pointer does, and a swipe or a canceled drag lands on the right page.
- A glide eases and ends on time, and an edit restarts it only if its distance changed.
- An arrow that's pressed while the row is moving goes the right distance, and whole laps are skipped when they should be.
- A loop moves just as it would have when slides go from one end of its list to the other, if that leaves its pages as they were.
- A new carousel starts on its first page, and the right slide is current after a jump to a dot, or after all the slides are replaced.
- A row with ends that's wider than the view draws every slide that's partly in view.
- The right slides are preloaded, in the right order.
- A refused call gives the right `Problem` and message.

The tests have examples, and generated sessions of up to eight slides that are compared with a slow, plain carousel. Scripts try the largest inputs from JavaScript, and add the package to a new project. To run the proofs and the tests, use `stet prove --thorough` and `stet test --thorough --scripts`.
