// Loops whose slides all fit in the view.

import carousel { Carousel, Options }
import ./helpers { keys, lettered, looping, picture }

test "a loop that fits is drawn once, and has nowhere to go" {
  var strip = Carousel(lettered([300, 400]), 1200, Options { loops: true })
  before = strip.frame()
  expect picture(strip) == "a@0 b@300" and before.dot_count == 1
  expect not before.has_next and not before.has_previous
  strip.next()
  expect strip.frame() == before
  strip.grab()
  strip.drag(-100)
  expect strip.frame().slides == before.slides
}

test "a tiny loop in a huge view has one copy" {
  view = each(1_000_000, 2_147_483_647)
  expect picture(Carousel(lettered([1]), view, Options { loops: true })) == "a@0"
}

test "a loop keeps its lap while it fits, and loops again once it's wider than the view" {
  var strip = Carousel(lettered([300, 400]), 500, Options { loops: true, glide_time: 0s })
  for _ in 0..3 { strip.next() }
  expect picture(strip) == "b@0 a@400" and keys(strip) == "b1 a2"
  strip.resize(700)
  expect picture(strip) == "a@0 b@300" and keys(strip) == "a1 b1" and strip.current() == "b"
  strip.resize(699)
  expect picture(strip) == "b@0 a@400" and keys(strip) == "b1 a2"
  expect strip.dot() == 1 and strip.dot_count() == 2
}

test "the row that an edit produces decides which slide takes over from the last" {
  var shrinking = looping([40, 40, 40]), growing = looping([30, 30, 30])
  shrinking.go_to_slide("c")
  shrinking.remove("c")
  expect shrinking.current() == "b" and keys(shrinking) == "a-1 b-1"
  growing.go_to_slide("c")
  growing.set_slides(lettered([80, 80]))
  expect growing.current() == "a" and keys(growing) == "a1 b1"
}
