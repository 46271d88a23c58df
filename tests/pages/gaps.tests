// The space between slides.

import carousel { Carousel, Options }
import ../helpers { keys, lettered, picture }

test "a page counts the gaps between its slides, and none outside" {
  var strip = Carousel(lettered([384; 7]), 1200, Options { gap: 24, glide_time: 0s })
  expect picture(strip) == "a@0 b@408 c@816" and strip.dot_count() == 3
  expect strip.frame().slides.all(placed => placed.width == 384 and placed.is_fully_visible)
  strip.next()
  expect picture(strip) == "d@0 e@408 f@816"
  strip.next()
  expect picture(strip) == "e@0 f@408 g@816"
  expect strip.current() == "g" and not strip.frame().has_next
}

test "the gap across a loop's seam doesn't count toward whether it fits" {
  var strip = Carousel(lettered([30, 40]), 80, Options { loops: true, gap: 10, glide_time: 0s })
  expect picture(strip) == "a@0 b@40" and not strip.frame().has_next
  strip.resize(79)
  strip.next()
  expect picture(strip) == "b@0 a@50" and keys(strip) == "b0 a1"
}

test "nothing is drawn when only a gap is in view" {
  var strip = Carousel(lettered([100, 100]), 100, Options { loops: true, gap: 300, glide_time: 0s })
  strip.grab()
  strip.drag(each(-100, -200, -300, 100, 300))
  expect picture(strip) == "" and strip.frame().preload == ["a", "b"]
  strip.drag(-99)
  expect picture(strip) == "a@-99"
  strip.drag(-301)
  expect picture(strip) == "b@99"
  strip.cancel_drag()
  expect picture(strip) == "a@0"
}

test "a gap doesn't make a slide wide" {
  expect Carousel(lettered([110, 110]), 100, Options { gap: 50 }).dot_count() == 2
}
