// Which slides to preload.

import carousel { Carousel, Options }
import ../helpers { bounded, gliding, lettered, looping }

test "the next page is preloaded, and then the previous one" {
  expect looping([100, 100, 100, 100]).frame().preload == ["b", "d"]
  expect bounded([100, 100, 100, 100]).frame().preload == ["b"]
}

test "a slide that will peek in is preloaded, and one that's drawn isn't" {
  expect bounded([80, 80, 80, 80]).frame().preload == ["c"]
}

test "a slide that's on both sides is listed once" {
  expect looping([100, 100]).frame().preload == ["b"]
  expect looping([20, 20]).frame().preload.is_empty()
}

test "the options say how many pages to preload" {
  (pages, ids) = each((0, ""), (2, "bfce"), (1 << 56, "bfced"))
  strip = Carousel(lettered([100; 6]), 100, Options { loops: true, preload_pages: pages })
  expect strip.frame().preload.join("") == ids
}

test "a long jump preloads its destination first, and then what it's about to pass" {
  var strip = gliding([100; 6], loops: false)
  strip.go_to_dot(5)
  expect strip.frame().preload == ["f", "e", "b"]
}

test "each of a wide slide's pages counts toward how far to preload" {
  (dot, ids) = each((1, "a"), (2, ""), (3, "c"))
  var strip = bounded([100, 300, 100])
  strip.go_to_dot(dot)
  expect strip.frame().preload.join("") == ids
}

test "preloading reaches across a billion pages at once, nearest first" (loops: Bool) {
  for (pages, ids) in [
    (999_999_999, ""),
    (1_000_000_000, "a"),
    (1_000_000_001, "ac"),
    (1 << 56, "ac"),
  ] {
    options = Options { loops, glide_time: 0s, preload_pages: pages }
    var strip = Carousel(lettered([1, 2_000_000_000, 1]), 1, options)
    strip.go_to_dot(1_000_000_000)
    expect strip.frame().preload.join("") == ids
  }
}
