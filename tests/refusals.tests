// Calls that are refused, and what they say.

import carousel { Carousel, Options, Problem, Slide, Spacing }
import ./calls { Call, perform }
import ./helpers { desktop, lettered, looping }

test "widths that can't be laid out are refused" {
  bad = each(0, -1, Int.min_value())
  expect looping([10, bad]) fails :bad_slide_width("b")
  expect Carousel([], bad) fails :bad_view_width(_)
  expect Carousel([], 2_147_483_648) fails :bad_view_width(2_147_483_648)
  expect looping([1, each(2_147_483_647, Int.max_value())]) fails :row_too_long
  expect Carousel(lettered([1, 2_147_483_646]), 2_147_483_647).dot_count() == 1
}

test "two slides can't share an id" {
  expect Carousel(lettered([10, 20]) + [Slide { id: "a", width: 5 }], 100) fails :duplicate_id("a")
}

test "a dot or a slide that isn't there is refused" {
  var strip = looping([100, 100]), empty = looping([])
  expect strip.go_to_dot(2) fails :no_such_dot(2)
  expect strip.go_to_dot(-1) fails :no_such_dot(-1)
  expect strip.go_to_slide("z") fails :no_such_slide("z")
  expect empty.go_to_dot(0) fails :no_such_dot(0)
}

test "a refused edit changes nothing" {
  var strip = looping([100, 100])
  before = strip.frame()
  expect strip.insert(3, Slide { id: "c", width: 1 }) fails :bad_index(3)
  expect strip.insert(0, Slide { id: "b", width: 1 }) fails :duplicate_id("b")
  expect strip.remove("z") fails :no_such_slide("z")
  expect strip.set_slides(lettered([5, 0])) fails :bad_slide_width("b")
  expect strip.resize(0) fails :bad_view_width(0)
  expect strip.frame() == before
}

test "a layout that's out of range is refused, and changes nothing" {
  options = Options { loops: true, gap: 300, glide_time: 0s }
  var strip = Carousel(lettered([100, 100]), 100, options)
  before = strip.frame()
  bad = each(-1, 2_147_483_648, Int.min_value(), Int.max_value())
  expect strip.set_layout(bad, 0, true) fails :bad_gap(_)
  expect strip.set_layout(0, bad, true) fails :bad_peek(_)
  expect strip.set_layout(1_073_741_724, 0, true) fails :row_too_long
  expect strip.frame() == before and strip.options == options
  strip.set_layout(1_073_741_723, 2_147_483_647, false)
  expect strip.insert(2, Slide { id: "z", width: 1 }) fails :row_too_long
}

test "the limit on a row counts a gap after each slide" {
  slides = lettered([100, 100])
  expect Carousel(slides, 100, Options { gap: 1_073_741_724 }) fails :row_too_long
  var strip = Carousel(slides, 100, Options { gap: 1_073_741_723 })
  expect strip.insert(0, Slide { id: "z", width: 1 }) fails :row_too_long
  expect strip.set_slides(lettered([100, 102])) fails :row_too_long
  strip.set_slides(lettered([100, 101]))
  expect Carousel([], 100, Options { gap: 2_147_483_647 }).dot_count() == 0
}

fn message(problem: Problem) -> Text { "{problem}" }

test message {
  :bad_view_width(0)    => "the view's width must be from 1 to 2147483647, not 0"
  :bad_slide_width("a") => "the width of slide a must be at least 1"
  :duplicate_id("a")    => "two slides have the id a"
  :row_too_long         => "the slides, with a gap after each, add up to more than 2147483647"
  :bad_index(-1)        => "a slide can't be inserted at index -1"
  :no_such_dot(3)       => "there is no dot 3"
  :no_such_slide("z")   => "no slide has the id z"
  :bad_gap(-1)          => "the gap must be from 0 to 2147483647, not -1"
  :bad_peek(-1)         => "the peek must be from 0 to 2147483647, not -1"
}

const too_long = "the slides, with a gap after each, add up to more than 2147483647"

// Returns why a carousel can't be made, if it can't.
fn refusal(widths: [Int], gap: Spacing) -> Text? {
  _ = desktop(widths, Options { gap }) catch problem { return "{problem}" }
  none
}

test "a row that's too long is refused in the same words, whatever the gap" {
  expect refusal([100, 100], 1_073_741_724) == too_long
  expect refusal([1, 2_147_483_647], 0) == too_long
}

test "each call's refusal for length is true, however slides and gaps share the row" (
  widths: [u16; 3],
  share: Spacing,
  is_over: Bool,
) {
  gap = share / 5
  short = widths.map(width => Int(width) + 1)
  last = 2_147_483_647 - short.sum() - 4 * gap + if is_over { 1 } else { 0 }
  slides = lettered(short + [last])
  var messages: List<Text?> = [refusal(short + [last], gap)]
  for call in [Call.set_slides(slides), :insert(0, slides[3])] {
    var strip = Carousel(slides[..3], 1000, Options { gap })
    messages.push(perform(edit strip, call).map(problem => "{problem}"))
  }

  if gap > 0 {
    var strip = Carousel(slides, 1000)
    messages.push(perform(edit strip, :set_layout(gap, 0, false)).map(problem => "{problem}"))
  }

  for message in messages {
    expect message == if is_over { too_long } else { none }
  }
}
