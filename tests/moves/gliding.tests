// How the view moves to a stop.

import carousel { Options }
import ../calls { Step }
import ../helpers { desktop, gliding, keys, picture, summary }
import ../sessions { Session, apply }

test "the dot changes at once, and the view eases after it" {
  var strip = gliding([80, 80, 80])
  strip.next()
  expect strip.dot() == 1 and picture(strip) == "a@0 b@80"
  strip.tick(500ms)
  expect picture(strip) == "a@-70 b@10 c@90" and not strip.frame().is_resting
  strip.tick(500ms)
  expect picture(strip) == "b@0 c@80" and strip.frame().is_resting
}

test "a press during a glide carries on from where the view is" {
  var strip = gliding([80, 80, 80])
  strip.next()
  strip.tick(500ms)
  before = strip.frame().slides
  strip.next()
  expect strip.frame().slides == before and strip.distance_left() == 90
}

test "an arrow moves its own way around a loop of two, even if that's longer" {
  var strip = gliding([90, 20])
  strip.next()
  expect strip.distance_left() == 90
  strip.tick(1s)
  strip.previous()
  expect strip.distance_left() == -90
}

test "a copy keeps its lap as it crosses the seam" {
  var strip = gliding([80, 80])
  strip.previous()
  strip.tick(100ms)
  expect strip.frame().slides.map(placed => (placed.index, placed.lap)) == [(1, -1), (0, 0)]
  strip.tick(1s)
  expect strip.frame().slides.map(placed => (placed.index, placed.lap)) == [(1, -1), (0, 0)]
}

test "a burst of presses doesn't spin the row through whole laps" {
  var strip = gliding([80, 80, 80])
  before = strip.frame().slides
  for _ in 0..1000 { strip.next() }
  expect strip.dot() == 1 and strip.distance_left() == 80 and strip.frame().slides == before
}

test "presses that add up to a whole lap before the next tick don't move the row" {
  var strip = desktop([1000, 1000], Options { loops: true })
  strip.next()
  strip.next()
  expect summary(strip) == "a: a@0, dot 0 of 2" and keys(strip) == "a0" and strip.frame().is_resting
}

test "the picture doesn't jump when a glide begins" (session: Session, pick: u8) {
  strip = Session { ..session, glides: true }.play()
  steps: List<Step> = [:next, :previous, :jump(pick), :show(pick), :release, :cancel_drag]
  for step in steps {
    var moved = copy strip
    apply(edit moved, step)
    expect moved.frame().slides == strip.frame().slides
  }
}

test "a glide only gets closer, and arrives on time" (session: Session) {
  var strip = session.play()
  strip.set_pointing(true)
  strip.release()
  for _ in 0..10 {
    before = strip.distance_left()
    strip.tick(10ms)
    expect min(before, 0) <= strip.distance_left() <= max(before, 0)
  }

  expect strip.frame().is_resting
}
