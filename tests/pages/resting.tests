// Where pages rest, with a peek or centering.

import carousel { Carousel, Options }
import ../helpers { desktop, keys, lettered, picture, swipe }

test "a centered loop starts with the end of the lap before in view" {
  options = Options { loops: true, gap: 20, centered: true }
  var strip = desktop([600, 700, 501], options)
  expect picture(strip) == "c@-321 a@200 b@820" and keys(strip) == "c-1 a0 b0"
  expect strip.frame().is_resting and strip.frame().preload.is_empty()
  strip.previous()
  expect strip.distance_left() == -570
  strip.tick(300ms)
  expect picture(strip) == "b@-471 c@249 a@770" and keys(strip) == "b-1 c-1 a0" and strip.dot() == 2
  strip.next()
  strip.tick(300ms)
  expect keys(strip) == "c-1 a0 b0"
}

test "a row with ends goes no further than where its first and last pages rest" {
  options = Options { gap: 10, peek: 40, glide_time: 0s }
  var strip = Carousel(lettered([150, 150, 370, 100]), 400, options)
  expect picture(strip) == "a@40 b@200 c@360" and strip.dot_count() == 3
  strip.grab()
  strip.drag(500)
  expect picture(strip) == "a@40 b@200 c@360"
  strip.cancel_drag()
  strip.next()
  expect picture(strip) == "b@-145 c@15 d@395"
  strip.next()
  expect picture(strip) == "c@-120 d@260"
  strip.grab()
  strip.drag(-500)
  expect picture(strip) == "c@-120 d@260" and keys(strip) == "c0 d0"
}

test "a row that fits is one page, whatever the peek" {
  options = Options { loops: true, gap: 20, peek: 200, centered: true, glide_time: 0s }
  var strip = desktop([300, 400], options)
  expect picture(strip) == "a@140 b@460" and strip.dot_count() == 1
  expect not strip.frame().has_previous and not strip.frame().has_next
  strip.resize(720)
  expect picture(strip) == "a@0 b@320" and strip.dot_count() == 1
  strip.resize(719)
  expect picture(strip) == "b@-211 a@209 b@529" and keys(strip) == "b-1 a0 b0"
  expect strip.dot() == 0 and strip.dot_count() == 2
}

test "an only page starts at the peek, if there's room for it on both sides" {
  expect picture(Carousel(lettered([20, 30]), 100, Options { peek: 10 })) == "a@10 b@30"
  expect picture(Carousel(lettered([20, 30]), 100, Options { peek: 26 })) == "a@25 b@45"
}

test "a wide slide is paged from edge to edge, whatever the peek or centering" {
  options = Options { gap: 10, peek: 30, centered: true, glide_time: 0s }
  var strip = Carousel(lettered([200, 900, 200]), 375, options)
  expect picture(strip) == "a@87 b@297" and strip.dot_count() == 5
  for wanted in ["b@0", "b@-262", "b@-525", "b@-823 c@87"] {
    strip.next()
    expect picture(strip) == wanted
  }
}

test "a last slide's small overhang can be dragged into view" (centered: Bool) {
  options = Options { gap: 10, peek: 20, centered, glide_time: 0s }
  var strip = Carousel(lettered([50, 108]), 100, options)
  strip.next()
  expect picture(strip) == "b@0"
  strip.grab()
  strip.drag(-500)
  expect picture(strip) == "b@-8"
}

test "a huge peek gives each slide a page, and a swipe ends at the nearest" {
  var strip = Carousel(lettered([10; 20]), 100, Options { peek: 2_147_483_647, glide_time: 0s })
  expect picture(strip) == "a@45 b@55 c@65 d@75 e@85 f@95" and strip.dot_count() == 20
  swipe(edit strip, -74)
  expect strip.current() == "h"
}
