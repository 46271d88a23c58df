// Changing the gap, the peek and centering while the carousel runs.

import carousel { Carousel, Options }
import ./helpers { bounded, lettered, picture }

test "at rest, a new layout holds the current slide and then glides to its page" {
  var strip = Carousel(lettered([300; 4]), 600, Options { loops: true })
  strip.go_to_slide("b")
  expect picture(strip) == "a@0 b@300" and strip.dot() == 0 and strip.dot_count() == 2
  strip.set_layout(gap: 20, peek: 0, centered: true)
  expect strip.current() == "b" and picture(strip) == "a@-20 b@300"
  expect strip.dot() == 1 and strip.dot_count() == 4 and strip.distance_left() == 150
  strip.tick(300ms)
  expect strip.frame().is_resting and picture(strip) == "a@-170 b@150 c@470"
}

test "a new layout keeps a wide slide's page" {
  var strip = bounded([50, 300])
  strip.go_to_dot(2)
  strip.set_layout(gap: 10, peek: 20, centered: true)
  expect picture(strip) == "b@-100" and strip.dot() == 2
}

test "a new layout doesn't restart the wait" {
  var strip = Carousel(lettered([60, 60]), 100, Options { advance_every: 1s, glide_time: 0s })
  strip.tick(999ms)
  strip.set_layout(gap: 10, peek: 20, centered: true)
  expect strip.current() == "a"
  strip.tick(1ms)
  expect strip.current() == "b"
}
