# Reviews

## 2027-01-08, of 0eec700
I read all the code and claims, and called the package from Stet and from JavaScript. I ran README.md's Stet examples and the demo, odd ids and numbers, and timed calls on up to two million slides. 60,000 random sessions, with up to 30 starting slides and screen-sized widths, agreed with a separate model of the pages, joining, what's drawn and what's preloaded. Reporting the same width, slides and layout around each call changed nothing. I found one bug.

### Bug: a swipe turns the page the wrong way if slides arrive while it's pulling against an end
This is the usual "pull at the end to load more". Take slides a to d, each 300 wide, in a view of 1,000, with the default options.

1. `next()` and `tick(300ms)`. The row is at its end, with a at −200 and d current, on dot 1.
2. `grab()` and `drag(-250)`. Nothing moves, which is right.
3. `set_slides` with a to h, each 300 wide. Nothing moves, and d is on dot 1 of 3, which is right too.
4. `release()` and `tick(300ms)`.

**Right answer:** d, e and f at 0, 300 and 600, on dot 1, with d current. NOTES.md says that a swipe goes one stop further if the nearest "isn't past where the row was grabbed", and that this place moves with the held copy, which didn't move. The nearest stop, dot 0's, is 200 behind it. With `drag(-200)` the program does give this answer.

**What it did:** the row went back to a at 0, on dot 0, with a current. A forward swipe took the viewer a page backward, away from the new slides. `drag(-201)` is enough.

It happens at the other end too. From a new carousel of a to d, `grab()`, `drag(300)`, put y and z of 300 in front, and `release()`. The row should go back to y at 0, on dot 0, with a still current. It went forward to a at −200, on dot 1, with b current.

### For the owner to decide
Each of these follows NOTES.md, so none is counted as a bug. The view is 1,000 wide.
- **A last dot can still barely move the row.** Slides of 500, 500 and 10 have a second dot that moves it by 10. With the default peek of 0, pages never join, so the last ticket does nothing for such rows. This is the open question in NOTES.md.
- **The arrows never bring a small overhang to rest in view.** With two slides of 1,100, the last 100 of each is cut off on both pages, and there's no next page. Someone who can't drag never sees the end of the last slide.
- **Removing a wide slide can flash an unrelated one.** Take a of 5,000 and b to g of 1,000, at rest on a's last page, and remove a. b takes over at −4,000, so the view jumps to f and then glides back past e, d and c.
- **Emptying the slides ends a drag.** If a host reloads by setting no slides and then the new ones, automatic advance runs under a finger that's still down, unless the host also reports pointing.
- **A swipe can skip the first page of new slides.** After step 1 above, `grab()`, add e to i, `drag(-320)` and `release()`. The row passes the page of d, e and f, and rests on dot 2.

## 2027-01-08, of adb5469
I looked where the last review didn't: at what a viewer sees when calls overlap, at other hosts, and at the package as a dependency. 500,000 random sessions were checked for harm and not against a model, such as a row that jumps, a swipe that goes backward, a glide of whole laps or an early advance. 5,000 of them gave the same frames from JavaScript, Python and Go. I also changed a host's lists after passing them in, and tried −0 and extreme times. A new project ran 5,000 slides while reporting them on every frame. slow/dependency.sh and README.md's JavaScript release both pass. I found one new bug, a small one.

### Bug: a jump on a loop goes the long way around if a slide moves from one end of the list to the other
This is the usual "send the item that's been seen to the back". Take a loop of slides a to j, each 1,000 wide, in a view of 1,000, with the other options at their defaults.

1. `go_to_dot(2)` and `tick(16ms)`. The row has a at −304 and b at 696, c is current, and `distance_left()` is 1,696.
2. `set_slides` with b to j and then a. It's the same loop, since every slide has the same neighbors and every page rests where it did.

**Right answer:** the row carries on forward to c, with 1,696 left. SPEC.md and rule 2 of NOTES.md say that a jump takes the shorter way around. NOTES.md says that after an edit "a glide goes on to the current page", and its rule that keeps the current copy's key doesn't cover reordering, so nothing asks for a farther copy of c.

**What it did:** `distance_left()` became −8,304. The row reversed, and spun backward past j, i, h, g, f, e and d, most of which weren't preloaded. It did come to rest on c. I saw it from both Stet and JavaScript.

Two more inputs, on the same loop:
- At rest on j, `go_to_dot(1)`, `tick(16ms)`, and move j to the front of the list. The 1,696 that was left became 11,696, so the row passed b and went a whole lap more.
- With `advance_every: 1s`, `tick(1s)` and then move a to the back before the next tick. The advance of 1,000 to b became 9,000 backward.

### The last review's bug is still there
A resize sets it off too. After its steps 1 and 2, `resize(700)` and `release()`. The forward swipe should end on dot 1, and it went back to dot 0.

### For the owner to decide
Each of these follows NOTES.md, so none is counted as a bug. The slides and the view are 1,000 wide, unless it says otherwise.
- **Slides that arrive during a jump can make it the long way.** On the loop of a to j, `go_to_dot(8)` sets off 2,000 backward. Add k to z at the end, and it goes 18,000 backward, though i is 8,000 ahead.
- **A quick swipe can be lost, or undo a jump.** Three swipes of 100 forward, 48 ms apart, turn two pages. On a row of a to j, `go_to_dot(9)`, `tick(16ms)` and a swipe of 50 forward take the dot from 9 back to 2.
- **Two presses of Next can do nothing.** On a loop of two pages, if both come before the next tick, the row doesn't move at all.
- **A resize loses the viewer's place in a wide slide.** At rest on the right end of a slide of 5,000, `resize(400)`, as when a phone is turned. The slide goes from −4,000 to −1,533, and none of what was in view is left.
- **Reloading by way of an empty list loses the current slide.** At rest on d, set no slides and then the same ones again. The row is back on a.
