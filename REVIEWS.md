# Reviews

## 2027-01-08, of 0eec700
I read all the code and claims, and called the package from Stet and from JavaScript. I ran README.md's Stet examples and the demo, odd ids and numbers, and timed calls on up to two million slides. 60,000 random sessions, with up to 30 starting slides and screen-sized widths, agreed with a separate model of the pages, joining, what's drawn and what's preloaded. Reporting the same width, slides and layout around each call changed nothing. I found one bug.

### Bug: a swipe turns the page the wrong way if slides arrive while it's pulling against an end
This is the usual "pull at the end to load more". Take slides a to d, each 300 wide, in a view of 1,000, with the default options.

1. `next()` and `tick(300ms)`. The row is at its end, with a at −200 and d current, on dot 1.
2. `grab()` and `drag(-250)`. Nothing moves, which is right.
3. `set_slides` with a to h, each 300 wide. Nothing moves, and d is on dot 1 of 3, which is right too.
4. `release()` and `tick(300ms)`.

**Right answer:** d, e and f at 0, 300 and 600, on dot 1, with d current. NOTES.md says that a swipe goes one stop further if the nearest "isn't past where the row was grabbed", and that this place moves with the held copy, which didn't move. The nearest stop, dot 0's, is 200 behind it. With `drag(-200)` the program does give this answer.

**What it did:** the row went back to a at 0, on dot 0, with a current. A forward swipe took the viewer a page backward, away from the new slides. `drag(-201)` is enough.

It happens at the other end too. From a new carousel of a to d, `grab()`, `drag(300)`, put y and z of 300 in front, and `release()`. The row should go back to y at 0, on dot 0, with a still current. It went forward to a at −200, on dot 1, with b current.

### For the owner to decide
Each of these follows NOTES.md, so none is counted as a bug. The view is 1,000 wide.
- **A last dot can still barely move the row.** Slides of 500, 500 and 10 have a second dot that moves it by 10. With the default peek of 0, pages never join, so the last ticket does nothing for such rows. This is the open question in NOTES.md.
- **The arrows never bring a small overhang to rest in view.** With two slides of 1,100, the last 100 of each is cut off on both pages, and there's no next page. Someone who can't drag never sees the end of the last slide.
- **Removing a wide slide can flash an unrelated one.** Take a of 5,000 and b to g of 1,000, at rest on a's last page, and remove a. b takes over at −4,000, so the view jumps to f and then glides back past e, d and c.
- **Emptying the slides ends a drag.** If a host reloads by setting no slides and then the new ones, automatic advance runs under a finger that's still down, unless the host also reports pointing.
- **A swipe can skip the first page of new slides.** After step 1 above, `grab()`, add e to i, `drag(-320)` and `release()`. The row passes the page of d, e and f, and rests on dot 2.
