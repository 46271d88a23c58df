import carousel { Slide }
import ./helpers { bounded, gliding, keys, lettered, looping, picture, rest_on_dot }

test "adding a page before the current slide moves its dot, but not the picture" (loops: Bool) {
  var strip = gliding([100, 100, 100], loops)
  rest_on_dot(edit strip, 1)
  strip.insert(0, Slide { id: "new", width: 100 })
  expect strip.current() == "b" and strip.dot() == 2
  expect picture(strip) == "b@0" and strip.frame().is_resting
}

test "when pages regroup, the current slide glides to its new place" {
  var strip = gliding([50, 50, 50, 50, 50])
  rest_on_dot(edit strip, 1)
  strip.remove("a")
  expect strip.current() == "c" and picture(strip) == "c@0 d@50"
  strip.tick(1s)
  expect strip.current() == "c" and picture(strip) == "b@0 c@50"
}

test "the current slide is followed when the list is reordered and resized" {
  var strip = looping([100, 100, 100])
  strip.set_slides(lettered([70, 80, 90]).reversed())
  expect strip.current() == "a" and picture(strip) == "a@0 c@70"
}

test "the next slide that's left takes over from a removed one" {
  var strip = each(looping([100, 100, 100, 100]), bounded([100, 100, 100, 100]))
  strip.next()
  strip.set_slides([strip.slides[0], strip.slides[3]])
  expect strip.current() == "d"
}

test "the last slide hands over to the first on a loop, and otherwise to the one before" {
  var strip = each(looping([100, 100, 100]), bounded([100, 100, 100]))
  strip.go_to_slide("c")
  strip.remove("c")
  expect strip.current() == if strip.options.loops { "a" } else { "b" }
}

test "a carousel can be emptied and filled again" (loops: Bool) {
  var strip = gliding([100, 100], loops)
  strip.next()
  strip.set_slides([])
  expect strip.current() is none and strip.frame().is_resting
  strip.insert(0, Slide { id: "new", width: 100 })
  expect strip.current() == "new" and picture(strip) == "new@0"
}

test "resizing the view and resizing it back returns to the same page" {
  var strip = bounded([100, 100, 100])
  strip.go_to_dot(2)
  strip.resize(300)
  expect strip.dot_count() == 1
  strip.resize(100)
  expect picture(strip) == "c@0"
}

test "an edit keeps the keys of the copies that are drawn" {
  var strip = looping([80, 80, 80])
  for _ in 0..5 { strip.next() }
  expect keys(strip) == "c1 a2"
  strip.insert(1, Slide { id: "new", width: 80 })
  expect keys(strip) == "c1 a2"
  strip.remove("b")
  expect keys(strip) == "c1 a2"
  strip.resize(90)
  expect keys(strip) == "c1 a2"
}

test "the first slide keeps its key when it takes over from the last" {
  var strip = looping([30, 30, 40, 80, 30])
  strip.go_to_slide("d")
  strip.next()
  expect keys(strip) == "e0 a1 b1 c1"
  strip.remove("e")
  expect keys(strip) == "a1 b1 c1"
}

test "an edit that pushes the view to its stop leaves it at rest" {
  var strip = gliding([100, 100, 100], loops: false)
  rest_on_dot(edit strip, 2)
  strip.resize(150)
  expect picture(strip) == "b@-50 c@50" and strip.frame().is_resting
}
