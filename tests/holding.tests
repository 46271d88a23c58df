// What an edit holds still during a drag or a glide.

import carousel { Carousel }
import ./helpers { gliding, lettered, picture }

test "removing a slide that a glide has yet to pass only shortens the glide" {
  var strip = Carousel(lettered([400; 5]), 400)
  strip.go_to_dot(4)
  strip.tick(30ms)
  expect picture(strip) == "b@-34 c@366"
  strip.remove("d")
  expect picture(strip) == "b@-34 c@366" and strip.current() == "e" and strip.distance_left() == 766
  strip.tick(300ms)
  expect picture(strip) == "e@0" and strip.dot() == 3 and strip.frame().is_resting
}

test "a glide starts over only if its remaining distance changed" {
  (id, time_left) = each(("a", 900ms), ("d", 1s), ("f", 900ms))
  var strip = gliding([100; 6], loops: false)
  strip.go_to_dot(4)
  strip.tick(100ms)
  strip.remove(id)
  expect picture(strip) == "b@-9 c@91"
  strip.tick(time_left - 1ms)
  expect not strip.frame().is_resting
  strip.tick(1ms)
  expect strip.frame().is_resting
}
