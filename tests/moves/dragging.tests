// Drags and swipes, while nothing is edited.

import ../calls { Pull }
import ../helpers { bounded, desktop, gliding, looping, picture, release_and_rest, swipe }
import ../sessions { Session, apply, destination_of, model_of, place_of }

test "the row follows the pointer, across the seam" {
  var strip = looping([100, 100, 100])
  strip.grab()
  strip.drag(-30)
  expect picture(strip) == "a@-30 b@70"
  strip.drag(30)
  expect picture(strip) == "c@-70 a@30" and strip.dot() == 0
}

test "a swipe turns at least one page, and a shorter drag turns none" {
  (distance, dot) = each((-39, 0), (39, 0), (-40, 1), (40, 4), (-140, 1), (-160, 2), (260, 2))
  var strip = looping([100, 100, 100, 100, 100])
  swipe(edit strip, i32(distance))
  expect strip.dot() == dot and strip.frame().is_resting
}

test "a drag of a whole lap stays where it was dropped" {
  var strip = looping([100, 100])
  swipe(edit strip, -210)
  expect strip.dot() == 0 and strip.frame().slides[0].lap == 1
}

test "a row with ends can't be dragged past them" {
  var strip = bounded([100, 250])
  strip.grab()
  strip.drag(2_147_483_647)
  expect picture(strip) == "a@0"
  strip.drag(-2_147_483_648)
  expect picture(strip) == "b@-150"
  strip.release()
  expect picture(strip) == "b@-150" and strip.dot() == 3
}

test "a swipe reaches a last page that's closer than a swipe is long" {
  var strip = bounded([100, 5])
  swipe(edit strip, -40)
  expect picture(strip) == "a@-5 b@95"
}

test "two quick swipes turn two pages" {
  var strip = gliding([100, 100, 100, 100])
  swipe(edit strip, -40)
  strip.tick(each(0s, 100ms, 900ms))
  swipe(edit strip, -40)
  expect strip.dot() == 2
}

test "a swipe that catches a glide counts from where the row is, so quick ones can turn fewer" {
  (pause, dot, distance_left) = each((48ms, 2, 748), (80ms, 3, 1393))
  var strip = desktop([1000; 10])
  swipe(edit strip, -100)
  for _ in 0..2 {
    strip.tick(pause)
    swipe(edit strip, -100)
  }

  expect strip.dot() == dot and strip.distance_left() == distance_left
}

test "a tap catches a glide, which then carries on" {
  var strip = gliding([100, 100])
  strip.next()
  strip.tick(500ms)
  strip.grab()
  strip.tick(5s)
  expect picture(strip) == "a@-88 b@12"
  strip.release()
  strip.tick(1s)
  expect picture(strip) == "b@0"
}

test "a swipe during a long jump counts from where the row was caught" {
  var strip = gliding([100, 100, 100, 100, 100], loops: false)
  strip.go_to_dot(4)
  swipe(edit strip, -40)
  expect strip.dot() == 1
}

test "a canceled drag returns to its page" {
  var strip = looping([100, 100, 100])
  strip.grab()
  strip.drag(-120)
  strip.cancel_drag()
  expect picture(strip) == "a@0"
}

test "a canceled drag doesn't unwind whole laps" {
  var strip = gliding([100, 100])
  strip.grab()
  strip.drag(-630)
  strip.cancel_drag()
  expect strip.dot() == 0 and strip.distance_left() == -30
}

test "an arrow ends a drag, and the rest of the gesture is ignored" {
  var strip = looping([100, 100, 100])
  strip.grab()
  strip.next()
  strip.drag(-120)
  strip.release()
  expect picture(strip) == "b@0"
}

test "a swipe lands on a wide slide's nearest page, and a shorter drag springs back" {
  (distance, dot) = each((39, 1), (40, 0), (-40, 2), (-149, 2), (-150, 3))
  var strip = bounded([500])
  strip.next()
  swipe(edit strip, i32(distance))
  expect strip.dot() == dot
}

test "a swipe moves its own way, and coasts past no stop" (session: Session, distance: Pull) {
  var strip = session.play()
  release_and_rest(edit strip)
  from = place_of(strip)
  can_turn = if distance < 0 { strip.frame().has_next } else { strip.frame().has_previous }
  apply(edit strip, :drag(distance))
  dropped = place_of(strip)
  strip.release()
  to = destination_of(strip)
  if distance.abs() < 3 {
    // It springs back, apart from any whole laps that it was dragged.
    length = model_of(strip).length()
    expect to == if length == 0 { from } else { from + (dropped - from) / length * length }
  } else {
    if can_turn { expect (to - from).sign() == -Int(distance).sign() }
    expect model_of(strip).stops_between(dropped, to) == 0
  }
}
