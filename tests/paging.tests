import carousel { Carousel, Placement, Problem, Slide }
import ./helpers { bounded, lettered, looping, picture }

test "a new carousel shows its first page, and the start of the next" {
  frame = bounded([70, 60, 30]).frame()
  expect frame.slides == [
    Placement { id: "a", index: 0, lap: 0, x: 0, width: 70, is_fully_visible: true },
    Placement { id: "b", index: 1, lap: 0, x: 70, width: 60, is_fully_visible: false },
  ]

  expect frame.dot == 0 and frame.dot_count == 2 and frame.has_next and not frame.has_previous
}

test "the arrows stop at the ends of a row that doesn't loop" {
  var strip = bounded([70, 60, 30])
  strip.previous()
  expect strip.current() == "a"
  strip.next()
  strip.next()
  expect strip.current() == "b" and picture(strip) == "a@-60 b@10 c@70"
  expect strip.frame().has_previous and not strip.frame().has_next
}

test "the next arrow wraps around into the next lap" {
  var strip = looping([70, 60, 30])
  strip.next()
  expect picture(strip) == "b@0 c@60 a@90" and strip.frame().slides[2].lap == 1
  strip.next()
  expect picture(strip) == "a@0 b@70" and strip.frame().slides[0].lap == 1
}

test "the previous arrow wraps around into the previous lap" {
  var strip = looping([70, 60, 30])
  strip.previous()
  expect strip.dot() == 1 and strip.frame().slides.map(placed => placed.lap) == [-1, -1, 0]
}

test "an empty carousel has nothing to show" {
  var strip = each(looping([]), bounded([]))
  strip.next()
  strip.previous()
  expect picture(strip) == "" and strip.current() is none
  expect strip.frame().dot is none and strip.frame().dot_count == 0
}

test "widths that can't be laid out are refused" {
  bad = each(0, -1, Int.min_value())
  expect looping([10, bad]) fails :bad_slide_width("b")
  expect Carousel([], bad) fails :bad_view_width(_)
  expect Carousel([], 2_147_483_648) fails :bad_view_width(2_147_483_648)
  expect looping([1, each(2_147_483_647, Int.max_value())]) fails :row_too_long
  expect Carousel(lettered([1, 2_147_483_646]), 2_147_483_647).dot_count() == 1
}

test "two slides can't share an id" {
  expect Carousel(lettered([10, 20]) + [Slide { id: "a", width: 5 }], 100) fails :duplicate_id("a")
}

fn message(problem: Problem) -> Text { "{problem}" }

test message {
  :bad_view_width(0)    => "the view's width must be from 1 to 2147483647, not 0"
  :bad_slide_width("a") => "the width of slide a must be at least 1"
  :duplicate_id("a")    => "two slides have the id a"
  :row_too_long         => "the slides, with a gap after each, add up to more than 2147483647"
  :bad_index(-1)        => "a slide can't be inserted at index -1"
  :no_such_dot(3)       => "there is no dot 3"
  :no_such_slide("z")   => "no slide has the id z"
  :bad_gap(-1)          => "the gap must be from 0 to 2147483647, not -1"
  :bad_peek(-1)         => "the peek must be from 0 to 2147483647, not -1"
}
