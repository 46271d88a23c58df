// Where a new carousel starts, and what the arrows do.

import carousel { Options, Placement }
import ../helpers { bounded, desktop, looping, picture, release_and_rest, rest_on_dot, summary }
import ../sessions { Session, destination_of, model_of, place_of }

test "a new carousel shows its first page, and the start of the next" {
  frame = bounded([70, 60, 30]).frame()
  expect frame.slides == [
    Placement { id: "a", index: 0, lap: 0, x: 0, width: 70, is_fully_visible: true },
    Placement { id: "b", index: 1, lap: 0, x: 70, width: 60, is_fully_visible: false },
  ]

  expect frame.dot == 0 and frame.dot_count == 2 and frame.has_next and not frame.has_previous
}

test "the arrows stop at the ends of a row that doesn't loop" {
  var strip = bounded([70, 60, 30])
  strip.previous()
  expect strip.current() == "a"
  strip.next()
  strip.next()
  expect strip.current() == "b" and picture(strip) == "a@-60 b@10 c@70"
  expect strip.frame().has_previous and not strip.frame().has_next
}

test "the next arrow wraps around into the next lap" {
  var strip = looping([70, 60, 30])
  strip.next()
  expect picture(strip) == "b@0 c@60 a@90" and strip.frame().slides[2].lap == 1
  strip.next()
  expect picture(strip) == "a@0 b@70" and strip.frame().slides[0].lap == 1
}

test "the previous arrow wraps around into the previous lap" {
  var strip = looping([70, 60, 30])
  strip.previous()
  expect strip.dot() == 1 and strip.frame().slides.map(placed => placed.lap) == [-1, -1, 0]
}

test "an empty carousel has nothing to show" {
  var strip = each(looping([]), bounded([]))
  strip.next()
  strip.previous()
  expect picture(strip) == "" and strip.current() is none
  expect strip.frame().dot is none and strip.frame().dot_count == 0
}

test "an arrow moves its own way, to the very next stop" (session: Session, is_next: Bool) {
  var strip = session.play()
  release_and_rest(edit strip)
  from = place_of(strip)
  is_enabled = if is_next { strip.frame().has_next } else { strip.frame().has_previous }
  if is_next { strip.next() } else { strip.previous() }
  to = destination_of(strip)
  expect (to - from).sign() == if not is_enabled { 0 } else if is_next { 1 } else { -1 }
  expect model_of(strip).stops_between(from, to) == 0
}

test "an arrow turns to a loop's last page, though that barely moves the row" {
  var strip = desktop([860, 50, 860], Options { loops: true, gap: 20, peek: 60 })
  rest_on_dot(edit strip, 1)
  expect summary(strip) == "b: a@-820 b@60 c@130, dot 1 of 3"
  strip.next()
  expect strip.current() == "c" and strip.dot() == 2 and strip.distance_left() == 70
}
