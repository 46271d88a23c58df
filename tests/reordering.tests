// Which copy of the current slide a moving loop heads for, when its slides change order.

import carousel { Carousel, Options }
import ./helpers { desktop, keys, lettered, picture, rest_on_slide, summary }

// Puts the slides in the order of these one-letter ids, and drops the rest.
fn reorder(edit strip: Carousel, ids: Str) {
  kept = strip.slides.filter(slide => ids.contains(slide.id))
  strip.set_slides(kept.sorted_by(slide => ids.find(slide.id[0]) else 0))
}

test "sending a slide to the back doesn't turn a jump around" {
  var strip = desktop([1000; 10], Options { loops: true })
  strip.go_to_dot(2)
  strip.tick(16ms)
  reorder(edit strip, "bcdefghija")
  expect picture(strip) == "a@-304 b@696" and strip.distance_left() == 1696
  strip.tick(284ms)
  expect summary(strip) == "c: c@0, dot 1 of 10" and strip.frame().is_resting
}

test "bringing a slide to the front doesn't add a lap to a jump" {
  var strip = desktop([1000; 10], Options { loops: true })
  rest_on_slide(edit strip, "j")
  strip.go_to_dot(1)
  strip.tick(16ms)
  reorder(edit strip, "jabcdefghi")
  expect strip.distance_left() == 1696
}

test "sending a slide to the back doesn't turn an automatic advance around" {
  var strip = desktop([1000; 10], Options { loops: true, advance_every: 1s })
  strip.tick(1s)
  reorder(edit strip, "bcdefghija")
  expect strip.distance_left() == 1000
}

test "the current copy is the nearest to where it was, and a tie takes the later" {
  (ids, dot, distance_left) = each(("abjdefghic", 9, -1000), ("abhdefgcij", 7, 7000))
  var strip = desktop([1000; 10], Options { loops: true })
  strip.go_to_dot(2)
  if each(false, true) { strip.grab() }
  reorder(edit strip, ids)
  expect summary(strip) == "c: a@0, dot {dot} of 10" and strip.distance_left() == distance_left
}

test "the held copy keeps its key, and the current slide's lap changes" {
  var strip = desktop([1000; 10], Options { loops: true })
  strip.go_to_dot(2)
  reorder(edit strip, "bcdefghija")
  expect keys(strip) == "a0"
  strip.tick(300ms)
  expect keys(strip) == "c1"
}

test "a slide that takes over in a new order is the copy nearest to the removed one" {
  var strip = desktop([1000; 10], Options { loops: true })
  strip.go_to_dot(2)
  reorder(edit strip, "bdefghija")
  expect summary(strip) == "d: a@0, dot 1 of 9" and strip.distance_left() == 2000
}

test "slides that arrive during a jump leave it bound for the same copy" {
  var strip = desktop([1000; 10], Options { loops: true })
  strip.go_to_dot(8)
  strip.set_slides(lettered([1000; 26]))
  expect strip.distance_left() == -18_000
}
