// Where a swipe ends when edits come during it.

import carousel { Carousel, Options, Slide }
import ./helpers { desktop, lettered, picture, release_and_rest, rest_on_dot, summary }

// Returns a row that's been grabbed at rest on its second page.
fn grabbed_on_second_page(widths: [Int]) -> Carousel {
  var strip = desktop(widths)
  rest_on_dot(edit strip, 1)
  strip.grab()
  strip
}

// The second page is the last, and has a at -200.
fn four_cards() -> Carousel { grabbed_on_second_page([300; 4]) }

test "a swipe against the end goes forward when more slides load" {
  var strip = four_cards()
  strip.drag(-250)
  strip.set_slides(lettered([300; 8]))
  release_and_rest(edit strip)
  expect summary(strip) == "d: d@0 e@300 f@600 g@900, dot 1 of 3"
}

test "the row follows the pointer at once when the end has gone, and the swipe goes forward" {
  var strip = four_cards()
  strip.drag(-250)
  strip.set_slides(lettered([300; 8]))
  strip.drag(-260)
  expect picture(strip) == "a@-210 b@90 c@390 d@690 e@990"
  release_and_rest(edit strip)
  expect summary(strip) == "d: d@0 e@300 f@600 g@900, dot 1 of 3"
}

test "a swipe against the end goes forward when the view narrows" {
  var strip = four_cards()
  strip.drag(-250)
  strip.resize(700)
  release_and_rest(edit strip)
  expect summary(strip) == "d: b@-200 c@100 d@400, dot 1 of 2"
}

test "a swipe against the start goes backward when slides load in front" {
  var strip = desktop([300; 4])
  strip.grab()
  strip.drag(300)
  strip.set_slides([Slide { id: "y", width: 300 }, Slide { id: "z", width: 300 }] + strip.slides)
  release_and_rest(edit strip)
  expect summary(strip) == "a: y@0 z@300 a@600 b@900, dot 0 of 2"
}

test "a swipe stops on the page that new slides have just filled" {
  var strip = four_cards()
  strip.set_slides(lettered([300; 9]))
  strip.drag(each(-320, -750))
  release_and_rest(edit strip)
  expect summary(strip) == "d: d@0 e@300 f@600 g@900, dot 1 of 3"
}

test "reaching a stop is a page turn only if edits moved it more than a tenth of the view" {
  (width, distance_left, end) =
    each((900, 100, "e: e@0 f@300 g@600 h@900, dot 2 of 4"), (899, 101, "d: d@0 e@899, dot 1 of 4"))

  var strip = grabbed_on_second_page([300, 300, 300, width])
  strip.set_slides(lettered([300, 300, 300, width, 300, 300, 300, 300]))
  expect strip.distance_left() == distance_left
  strip.drag(-60)
  release_and_rest(edit strip)
  expect summary(strip) == end
}

test "that tenth is of the view's width at release" {
  (view, current) = each((1000, "e"), (999, "d"))
  var strip = grabbed_on_second_page([300, 300, 300, 900])
  strip.set_slides(lettered([300, 300, 300, 900, 300, 300, 300, 300]))
  strip.resize(view)
  expect strip.distance_left() == 100
  strip.drag(-60)
  release_and_rest(edit strip)
  expect strip.current() == current
}

test "edits that move the stop add up, and can cancel out" {
  // Centering b moves its stop back by half of the room that it leaves.
  (widths, current) = each(([880, 760], "b"), ([760, 880], "a"))
  var strip = desktop([1000; 3], Options { centered: true })
  rest_on_dot(edit strip, 1)
  strip.grab()
  for width in widths { strip.set_slides(lettered([1000, width, 1000])) }
  strip.drag(70)
  release_and_rest(edit strip)
  expect strip.current() == current
}

test "a backward swipe stops on the page that slides in front have just filled" {
  var strip = desktop([300; 7])
  rest_on_dot(edit strip, 1)
  strip.grab()
  strip.insert(0, Slide { id: "z", width: 300 })
  strip.drag(200)
  release_and_rest(edit strip)
  expect summary(strip) == "d: c@0 d@300 e@600 f@900, dot 1 of 3"
}
