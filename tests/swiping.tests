// Where a swipe ends when edits come during it.

import carousel { Carousel, Slide }
import ./helpers { lettered, picture, summary }

// Returns a row that's been grabbed at rest on its second page.
fn grabbed_on_second_page(widths: [Int]) -> Carousel {
  var strip = Carousel(lettered(widths), 1000)
  strip.next()
  strip.tick(300ms)
  strip.grab()
  strip
}

// The second page is the last, and has a at -200.
fn four_cards() -> Carousel { grabbed_on_second_page([300; 4]) }

fn settle(edit strip: Carousel) {
  strip.release()
  strip.tick(300ms)
}

test "a swipe against the end goes forward when more slides load" {
  var strip = four_cards()
  strip.drag(-250)
  strip.set_slides(lettered([300; 8]))
  settle(edit strip)
  expect summary(strip) == "d: d@0 e@300 f@600 g@900, dot 1 of 3"
}

test "the row follows the pointer at once when the end has gone, and the swipe goes forward" {
  var strip = four_cards()
  strip.drag(-250)
  strip.set_slides(lettered([300; 8]))
  strip.drag(-260)
  expect picture(strip) == "a@-210 b@90 c@390 d@690 e@990"
  settle(edit strip)
  expect summary(strip) == "d: d@0 e@300 f@600 g@900, dot 1 of 3"
}

test "a swipe against the end goes forward when the view narrows" {
  var strip = four_cards()
  strip.drag(-250)
  strip.resize(700)
  settle(edit strip)
  expect summary(strip) == "d: b@-200 c@100 d@400, dot 1 of 2"
}

test "a swipe against the start goes backward when slides load in front" {
  var strip = Carousel(lettered([300; 4]), 1000)
  strip.grab()
  strip.drag(300)
  strip.set_slides([Slide { id: "y", width: 300 }, Slide { id: "z", width: 300 }] + strip.slides)
  settle(edit strip)
  expect summary(strip) == "a: y@0 z@300 a@600 b@900, dot 0 of 2"
}
