// Slides that are wide enough to have several pages.

import carousel { Carousel, Options, Slide }
import ./helpers { bounded, keys, lettered, phone, picture, summary, swipe }

test "the next arrow reaches the whole of a wide slide" {
  var strip = phone(900)
  expect strip.dot_count() == 4
  for x in [0, -262, -525] {
    strip.next()
    expect picture(strip) == "b@{x}" and strip.current() == "b"
  }

  expect not strip.frame().has_next
}

test "an overhang of up to a tenth gets no page" {
  expect phone(412).dot_count() == 2 and phone(413).dot_count() == 3
  expect bounded([110]).dot_count() == 1 and bounded([111]).dot_count() == 2
}

test "going to a wide slide goes to its first page, unless it's already current" {
  var strip = phone(900)
  strip.go_to_dot(3)
  strip.go_to_slide("b")
  expect strip.dot() == 3
  strip.go_to_slide("a")
  strip.go_to_slide("b")
  expect strip.dot() == 1
}

test "a swipe lands on a wide slide's nearest page, and a shorter drag springs back" {
  (distance, dot) = each((39, 1), (40, 0), (-40, 2), (-149, 2), (-150, 3))
  var strip = bounded([500])
  strip.next()
  swipe(edit strip, i32(distance))
  expect strip.dot() == dot
}

test "each of a wide slide's pages gets a whole wait" {
  options = Options { loops: true, glide_time: 0s, advance_every: 1s }
  var strip = Carousel([Slide { id: "b", width: 900 }], 375, options)
  for (elapsed, x) in [(1000ms, -262), (999ms, -262), (1ms, -525), (1000ms, 0)] {
    strip.tick(elapsed)
    expect picture(strip) == "b@{x}"
  }

  expect keys(strip) == "b1" and strip.dot() == 0
}

test "the widest slide has a page for each unit of the narrowest view" {
  var strip = Carousel(lettered([2_147_483_647]), 1, Options { glide_time: 0s })
  strip.go_to_dot(2_147_483_646)
  expect summary(strip) == "a: a@-2147483646, dot 2147483646 of 2147483647"
}
