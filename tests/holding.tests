// What an edit holds still during a drag or a glide.

import carousel { Carousel, Options, Slide }
import ./helpers { keys, lettered, picture }

test "removing the slide that was dragged away leaves the one under the pointer" {
  var strip = Carousel(lettered([400; 4]), 400)
  strip.grab()
  strip.drag(-400)
  strip.remove("a")
  expect picture(strip) == "b@0" and strip.current() == "b"
  strip.drag(-410)
  expect picture(strip) == "b@-10 c@390"
  strip.release()
  strip.tick(300ms)
  expect picture(strip) == "b@0" and strip.dot() == 0 and strip.frame().is_resting
}

test "removing a slide that a glide has yet to pass only shortens the glide" {
  var strip = Carousel(lettered([400; 5]), 400)
  strip.go_to_dot(4)
  strip.tick(30ms)
  expect picture(strip) == "b@-34 c@366"
  strip.remove("d")
  expect picture(strip) == "b@-34 c@366" and strip.current() == "e" and strip.distance_left() == 766
  strip.tick(300ms)
  expect picture(strip) == "e@0" and strip.dot() == 3 and strip.frame().is_resting
}

test "a slide that's added behind a long drag doesn't move the picture" {
  var strip = Carousel(lettered([400, 400]), 400, Options { loops: true })
  strip.grab()
  strip.drag(-700)
  expect picture(strip) == "b@-300 a@100" and keys(strip) == "b0 a1"
  strip.insert(1, Slide { id: "x", width: 200 })
  expect picture(strip) == "b@-300 a@100" and keys(strip) == "b0 a1" and strip.current() == "a"
}
