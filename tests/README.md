# Where a test goes
The tests are filed by the headings of NOTES.md. A rule's examples and its generated tests are in the same file. A new test goes in the first row that fits.

| If it's about | It goes in |
|-|-|
| A call that's refused | refusals.tests |
| Automatic advance or its wait | autoplay.tests |
| What an edit does to the current slide or the view | edits/, by what the row is doing: during_drag, during_glide or at_rest |
| An arrow, a jump, a glide or a drag | moves/: paging, jumping, gliding or dragging |
| How slides make pages, and what's drawn or preloaded | pages/: fitting, gaps, joining, preload, resting or wide |
| Whether whole sessions agree with the models | matching.tests |

The other files here have no tests of their own.

| File | What it has |
|-|-|
| helpers.tests | Ways to make a carousel, act on it and describe it |
| calls.tests | Each call that a host can make, and the generated steps that make them |
| sessions.tests | A generated carousel with a list of steps, and ways to play it |
| model.tests, plain.tests | A slow, plain row and carousel, written from NOTES.md. They must share no code with the package |

src/track.tests tests the private geometry, and hosts/js/check.mjs tries the largest inputs from JavaScript.
