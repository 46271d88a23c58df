// Loops whose slides all fit in the view.

import carousel { Carousel, Options }
import ../helpers { lettered, picture }

test "a loop that fits is drawn once, and has nowhere to go" {
  var strip = Carousel(lettered([300, 400]), 1200, Options { loops: true })
  before = strip.frame()
  expect picture(strip) == "a@0 b@300" and before.dot_count == 1
  expect not before.has_next and not before.has_previous
  strip.next()
  expect strip.frame() == before
  strip.grab()
  strip.drag(-100)
  expect strip.frame().slides == before.slides
}

test "a tiny loop in a huge view has one copy" {
  view = each(1_000_000, 2_147_483_647)
  expect picture(Carousel(lettered([1]), view, Options { loops: true })) == "a@0"
}
