// The space between slides.

import carousel { Carousel, Options, Slide, Spacing }
import ./calls { Call, perform }
import ./helpers { desktop, keys, lettered, picture }

test "a page counts the gaps between its slides, and none outside" {
  var strip = Carousel(lettered([384; 7]), 1200, Options { gap: 24, glide_time: 0s })
  expect picture(strip) == "a@0 b@408 c@816" and strip.dot_count() == 3
  expect strip.frame().slides.all(placed => placed.width == 384 and placed.is_fully_visible)
  strip.next()
  expect picture(strip) == "d@0 e@408 f@816"
  strip.next()
  expect picture(strip) == "e@0 f@408 g@816"
  expect strip.current() == "g" and not strip.frame().has_next
}

test "the gap across a loop's seam doesn't count toward whether it fits" {
  var strip = Carousel(lettered([30, 40]), 80, Options { loops: true, gap: 10, glide_time: 0s })
  expect picture(strip) == "a@0 b@40" and not strip.frame().has_next
  strip.resize(79)
  strip.next()
  expect picture(strip) == "b@0 a@50" and keys(strip) == "b0 a1"
}

test "nothing is drawn when only a gap is in view" {
  var strip = Carousel(lettered([100, 100]), 100, Options { loops: true, gap: 300, glide_time: 0s })
  strip.grab()
  strip.drag(each(-100, -200, -300, 100, 300))
  expect picture(strip) == "" and strip.frame().preload == ["a", "b"]
  strip.drag(-99)
  expect picture(strip) == "a@-99"
  strip.drag(-301)
  expect picture(strip) == "b@99"
  strip.cancel_drag()
  expect picture(strip) == "a@0"
}

test "a gap doesn't make a slide wide" {
  expect Carousel(lettered([110, 110]), 100, Options { gap: 50 }).dot_count() == 2
}

test "the limit on a row counts a gap after each slide" {
  slides = lettered([100, 100])
  expect Carousel(slides, 100, Options { gap: 1_073_741_724 }) fails :row_too_long
  var strip = Carousel(slides, 100, Options { gap: 1_073_741_723 })
  expect strip.insert(0, Slide { id: "z", width: 1 }) fails :row_too_long
  expect strip.set_slides(lettered([100, 102])) fails :row_too_long
  strip.set_slides(lettered([100, 101]))
  expect Carousel([], 100, Options { gap: 2_147_483_647 }).dot_count() == 0
}

const too_long = "the slides, with a gap after each, add up to more than 2147483647"

// Returns why a carousel can't be made, if it can't.
fn refusal(widths: [Int], gap: Spacing) -> Text? {
  _ = desktop(widths, Options { gap }) catch problem { return "{problem}" }
  none
}

test "a row that's too long is refused in the same words, whatever the gap" {
  expect refusal([100, 100], 1_073_741_724) == too_long
  expect refusal([1, 2_147_483_647], 0) == too_long
}

test "each call's refusal for length is true, however slides and gaps share the row" (
  widths: [u16; 3],
  share: Spacing,
  is_over: Bool,
) {
  gap = share / 5
  short = widths.map(width => Int(width) + 1)
  last = 2_147_483_647 - short.sum() - 4 * gap + if is_over { 1 } else { 0 }
  slides = lettered(short + [last])
  var messages: List<Text?> = [refusal(short + [last], gap)]
  for call in [Call.set_slides(slides), :insert(0, slides[3])] {
    var strip = Carousel(slides[..3], 1000, Options { gap })
    messages.push(perform(edit strip, call).map(problem => "{problem}"))
  }

  if gap > 0 {
    var strip = Carousel(slides, 1000)
    messages.push(perform(edit strip, :set_layout(gap, 0, false)).map(problem => "{problem}"))
  }

  for message in messages {
    expect message == if is_over { too_long } else { none }
  }
}
