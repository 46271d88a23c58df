// Edits to a row that's at rest, and the rules that are the same whatever the row is doing.

import carousel { Carousel, Options, Slide }
import ../helpers {
  bounded, desktop, gliding, keys, lettered, looping, phone, picture, rest_on_dot, summary,
  wide_then_six,
}
import ../sessions { Session, apply }

// ---- Which slide and page are current ----

test "the current slide is followed when the list is reordered and resized" {
  var strip = looping([100, 100, 100])
  strip.set_slides(lettered([70, 80, 90]).reversed())
  expect strip.current() == "a" and picture(strip) == "a@0 c@70"
}

test "the next slide that's left takes over from a removed one" {
  var strip = each(looping([100, 100, 100, 100]), bounded([100, 100, 100, 100]))
  strip.next()
  strip.set_slides([strip.slides[0], strip.slides[3]])
  expect strip.current() == "d"
}

test "the last slide hands over to the first on a loop, and otherwise to the one before" {
  var strip = each(looping([100, 100, 100]), bounded([100, 100, 100]))
  strip.go_to_slide("c")
  strip.remove("c")
  expect strip.current() == if strip.options.loops { "a" } else { "b" }
}

test "the row that an edit produces decides which slide takes over from the last" {
  var shrinking = looping([40, 40, 40]), growing = looping([30, 30, 30])
  shrinking.go_to_slide("c")
  shrinking.remove("c")
  expect shrinking.current() == "b" and keys(shrinking) == "a-1 b-1"
  growing.go_to_slide("c")
  growing.set_slides(lettered([80, 80]))
  expect growing.current() == "a" and keys(growing) == "a1 b1"
}

test "resizing the view and resizing it back returns to the same page" {
  var strip = bounded([100, 100, 100])
  strip.go_to_dot(2)
  strip.resize(300)
  expect strip.dot_count() == 1
  strip.resize(100)
  expect picture(strip) == "c@0"
}

test "an edit keeps a wide slide's page, or else its last" {
  var strip = phone(900)
  strip.go_to_dot(3)
  strip.insert(0, Slide { id: "x", width: 375 })
  expect summary(strip) == "b: b@-525, dot 4 of 5"
  strip.resize(500)
  expect summary(strip) == "b: b@-400, dot 3 of 4"
  strip.resize(900)
  expect summary(strip) == "b: b@0, dot 1 of 2"
}

test "a resize keeps a wide slide's page number, and not the part that was in view" {
  var strip = desktop([5000])
  rest_on_dot(edit strip, 4)
  expect picture(strip) == "a@-4000"
  strip.resize(400)
  expect summary(strip) == "a: a@-4000, dot 4 of 13"
  strip.tick(300ms)
  expect picture(strip) == "a@-1533" and strip.frame().is_resting
}

test "a new layout keeps a wide slide's page" {
  var strip = bounded([50, 300])
  strip.go_to_dot(2)
  strip.set_layout(gap: 10, peek: 20, centered: true)
  expect picture(strip) == "b@-100" and strip.dot() == 2
}

// ---- What's held still ----

test "adding a page before the current slide moves its dot, but not the picture" (loops: Bool) {
  var strip = gliding([100, 100, 100], loops)
  rest_on_dot(edit strip, 1)
  strip.insert(0, Slide { id: "new", width: 100 })
  expect strip.current() == "b" and strip.dot() == 2
  expect picture(strip) == "b@0" and strip.frame().is_resting
}

test "when pages regroup, the current slide glides to its new place" {
  var strip = gliding([50, 50, 50, 50, 50])
  rest_on_dot(edit strip, 1)
  strip.remove("a")
  expect strip.current() == "c" and picture(strip) == "c@0 d@50"
  strip.tick(1s)
  expect strip.current() == "c" and picture(strip) == "b@0 c@50"
}

test "at rest, a new layout holds the current slide and then glides to its page" {
  var strip = Carousel(lettered([300; 4]), 600, Options { loops: true })
  strip.go_to_slide("b")
  expect picture(strip) == "a@0 b@300" and strip.dot() == 0 and strip.dot_count() == 2
  strip.set_layout(gap: 20, peek: 0, centered: true)
  expect strip.current() == "b" and picture(strip) == "a@-20 b@300"
  expect strip.dot() == 1 and strip.dot_count() == 4 and strip.distance_left() == 150
  strip.tick(300ms)
  expect strip.frame().is_resting and picture(strip) == "a@-170 b@150 c@470"
}

test "an edit that pushes the view to its stop leaves it at rest" {
  var strip = gliding([100, 100, 100], loops: false)
  rest_on_dot(edit strip, 2)
  strip.resize(150)
  expect picture(strip) == "b@-50 c@50" and strip.frame().is_resting
}

test "an edit keeps the keys of the copies that are drawn" {
  var strip = looping([80, 80, 80])
  for _ in 0..5 { strip.next() }
  expect keys(strip) == "c1 a2"
  strip.insert(1, Slide { id: "new", width: 80 })
  expect keys(strip) == "c1 a2"
  strip.remove("b")
  expect keys(strip) == "c1 a2"
  strip.resize(90)
  expect keys(strip) == "c1 a2"
}

test "the first slide keeps its key when it takes over from the last" {
  var strip = looping([30, 30, 40, 80, 30])
  strip.go_to_slide("d")
  strip.next()
  expect keys(strip) == "e0 a1 b1 c1"
  strip.remove("e")
  expect keys(strip) == "a1 b1 c1"
}

test "a loop keeps its lap while it fits, and loops again once it's wider than the view" {
  var strip = Carousel(lettered([300, 400]), 500, Options { loops: true, glide_time: 0s })
  for _ in 0..3 { strip.next() }
  expect picture(strip) == "b@0 a@400" and keys(strip) == "b1 a2"
  strip.resize(700)
  expect picture(strip) == "a@0 b@300" and keys(strip) == "a1 b1" and strip.current() == "b"
  strip.resize(699)
  expect picture(strip) == "b@0 a@400" and keys(strip) == "b1 a2"
  expect strip.dot() == 1 and strip.dot_count() == 2
}

test "a slide that takes over gets the place of the removed one's page, and is on its first" {
  var strip = gliding([300, 300], loops: false)
  rest_on_dot(edit strip, 2)
  strip.remove("a")
  expect summary(strip) == "b: b@0, dot 0 of 3"
  strip.tick(1s)
  expect picture(strip) == "b@0"
}

test "removing a wide slide on its last page leaves the next one at rest" {
  var strip = desktop(wide_then_six)
  rest_on_dot(edit strip, 4)
  strip.remove("a")
  expect summary(strip) == "b: b@0, dot 0 of 6" and strip.frame().is_resting
}

test "when all the slides are replaced, the first gets the place of a wide slide's page" {
  var strip = desktop(wide_then_six, Options { loops: true })
  rest_on_dot(edit strip, 2)
  strip.set_slides(strip.slides.map(slide => Slide { id: "{slide.id}2", width: 1000 }))
  expect picture(strip) == "a2@0" and strip.frame().is_resting
}

test "at rest, the slide that takes over from a removed one is in view at once" (session: Session) {
  var start = Session { ..session, glides: true }.start()
  for dot in 0..start.dot_count() {
    rest_on_dot(edit start, dot)
    for step in session.steps.filter(step => step.is_edit()) {
      var strip = copy start
      apply(edit strip, step)
      if strip.current() is some(id) and id != start.current() {
        expect strip.frame().slides.any(placed => placed.id == id and placed.x >= 0)
      }
    }
  }
}

// ---- Empty lists, and edits that change nothing ----

test "a carousel can be emptied and filled again" (loops: Bool) {
  var strip = gliding([100, 100], loops)
  strip.next()
  strip.set_slides([])
  expect strip.current() is none and strip.frame().is_resting
  strip.insert(0, Slide { id: "new", width: 100 })
  expect strip.current() == "new" and picture(strip) == "new@0"
}

test "an empty carousel that's given slides rests as a new one does" (loops: Bool) {
  options = Options { loops, gap: 5, centered: true }
  var strip = Carousel([], 100, options)
  strip.set_slides(lettered([60, 60]))
  expect strip.frame() == Carousel(lettered([60, 60]), 100, options).frame()
}

test "reporting the same layout again changes nothing, then or later" (session: Session) {
  var quiet = session.start(), noisy = session.start()
  for step in session.steps {
    apply(edit quiet, step)
    apply(edit noisy, step)
    apply(edit noisy, :repeat_layout)
    expect noisy.frame() == quiet.frame() and noisy.distance_left() == quiet.distance_left()
  }
}
