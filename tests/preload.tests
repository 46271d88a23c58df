import carousel { Carousel, Options }
import ./helpers { bounded, gliding, lettered, looping }

test "the next page is preloaded, and then the previous one" {
  expect looping([100, 100, 100, 100]).frame().preload == ["b", "d"]
  expect bounded([100, 100, 100, 100]).frame().preload == ["b"]
}

test "a slide that will peek in is preloaded, and one that's drawn isn't" {
  expect bounded([80, 80, 80, 80]).frame().preload == ["c"]
}

test "a slide that's on both sides is listed once" {
  expect looping([100, 100]).frame().preload == ["b"]
  expect looping([20, 20]).frame().preload.is_empty()
}

test "the options say how many pages to preload" {
  (pages, ids) = each((0, ""), (2, "bfce"), (1 << 56, "bfced"))
  strip = Carousel(lettered([100; 6]), 100, Options { loops: true, preload_pages: pages })
  expect strip.frame().preload.join("") == ids
}

test "a long jump preloads its destination first, and then what it's about to pass" {
  var strip = gliding([100; 6], loops: false)
  strip.go_to_dot(5)
  expect strip.frame().preload == ["f", "e", "b"]
}
