// Changing the gap, the peek and centering while the carousel runs.

import carousel { Carousel, Options }
import ./helpers { bounded, lettered, picture }

test "at rest, a new layout holds the current slide and then glides to its page" {
  var strip = Carousel(lettered([300; 4]), 600, Options { loops: true })
  strip.go_to_slide("b")
  expect picture(strip) == "a@0 b@300" and strip.dot() == 0 and strip.dot_count() == 2
  strip.set_layout(gap: 20, peek: 0, centered: true)
  expect strip.current() == "b" and picture(strip) == "a@-20 b@300"
  expect strip.dot() == 1 and strip.dot_count() == 4 and strip.distance_left() == 150
  strip.tick(300ms)
  expect strip.frame().is_resting and picture(strip) == "a@-170 b@150 c@470"
}

test "during a drag, a new layout holds a drawn copy, and the drag carries on" {
  var strip = Carousel(lettered([400; 3]), 400, Options { loops: true })
  strip.grab()
  strip.drag(-500)
  expect picture(strip) == "b@-100 c@300"
  strip.set_layout(gap: 50, peek: 0, centered: false)
  expect picture(strip) == "b@-100 c@350" and strip.current() == "a"
  strip.drag(-510)
  expect picture(strip) == "b@-110 c@340"
}

test "with only a gap in view, a new layout holds the current slide's place" {
  var strip = Carousel(lettered([100, 100]), 100, Options { loops: true, gap: 300 })
  strip.grab()
  strip.drag(-200)
  strip.set_layout(gap: 120, peek: 0, centered: false)
  expect picture(strip) == "b@20" and strip.distance_left() == -200
}

test "a new layout keeps a wide slide's page" {
  var strip = bounded([50, 300])
  strip.go_to_dot(2)
  strip.set_layout(gap: 10, peek: 20, centered: true)
  expect picture(strip) == "b@-100" and strip.dot() == 2
}

test "a new layout doesn't restart the wait" {
  var strip = Carousel(lettered([60, 60]), 100, Options { advance_every: 1s, glide_time: 0s })
  strip.tick(999ms)
  strip.set_layout(gap: 10, peek: 20, centered: true)
  expect strip.current() == "a"
  strip.tick(1ms)
  expect strip.current() == "b"
}
