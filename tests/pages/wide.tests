// Slides that are wide enough to have several pages.

import carousel { Carousel, Options }
import ../helpers { bounded, lettered, phone, picture, summary }

test "the next arrow reaches the whole of a wide slide" {
  var strip = phone(900)
  expect strip.dot_count() == 4
  for x in [0, -262, -525] {
    strip.next()
    expect picture(strip) == "b@{x}" and strip.current() == "b"
  }

  expect not strip.frame().has_next
}

test "an overhang of up to a tenth gets no page" {
  expect phone(412).dot_count() == 2 and phone(413).dot_count() == 3
  expect bounded([110]).dot_count() == 1 and bounded([111]).dot_count() == 2
}

test "the widest slide has a page for each unit of the narrowest view" {
  var strip = Carousel(lettered([2_147_483_647]), 1, Options { glide_time: 0s })
  strip.go_to_dot(2_147_483_646)
  expect summary(strip) == "a: a@-2147483646, dot 2147483646 of 2147483647"
}
