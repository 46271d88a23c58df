// Automatic advance, and what starts its wait over.

import carousel { Carousel, Options, Slide }
import ./helpers { keys, lettered, looping, picture }
import ./sessions { Session, apply }

fn playing(loops: Bool = true) -> Carousel {
  Carousel(lettered([100, 100, 100]), 100, Options { loops, advance_every: 5s, glide_time: 1s })
}

fn expect_advance_after(edit strip: Carousel, wait: Duration) {
  before = strip.dot()
  strip.tick(wait - 1ms)
  expect strip.dot() == before
  strip.tick(1ms)
  expect strip.dot() != before
}

// The ways in which a viewer stops automatic advance.
type Interruption = pointed_at | focused | paused | dragging

fn set_interruption(edit strip: Carousel, interruption: Interruption, is_on: Bool) {
  match interruption {
    :pointed_at => strip.set_pointing(is_on)
    :focused => strip.set_focused(is_on)
    :paused => strip.set_paused(is_on)
    :dragging => if is_on { strip.grab() } else { strip.release() }
  }
}

test "it doesn't advance unless it's asked to" {
  var strip = looping([100, 100])
  strip.tick(24h)
  expect strip.dot() == 0 and strip.frame().autoplay == :off
}

test "each page rests for the whole interval after its glide" {
  var strip = playing()
  for dot in [1, 2, 0] {
    expect_advance_after(edit strip, 5s)
    expect strip.dot() == dot
    strip.tick(1s)
  }
}

test "a long time between ticks skips no page" {
  var strip = playing()
  strip.tick(24h)
  strip.tick(24h)
  expect strip.dot() == 1 and strip.frame().is_resting
}

test "it yields to the viewer, and then waits a whole interval" {
  interruption = each(Interruption.all)
  var strip = playing()
  strip.tick(4s)
  set_interruption(edit strip, interruption, true)
  strip.tick(24h)
  expect strip.dot() == 0 and strip.frame().autoplay.name == interruption.name
  set_interruption(edit strip, interruption, false)
  expect_advance_after(edit strip, 5s)
}

test "ending one interruption doesn't end another" (kept: Interruption, ended: Interruption) {
  var strip = playing()
  set_interruption(edit strip, kept, true)
  set_interruption(edit strip, ended, true)
  set_interruption(edit strip, ended, false)
  strip.tick(24h)
  expect strip.dot() == if kept == ended { 1 } else { 0 }
}

test "saying again that nobody is there doesn't restart the wait" (interruption: Interruption) {
  var strip = playing()
  strip.tick(4s)
  set_interruption(edit strip, interruption, false)
  expect_advance_after(edit strip, 1s)
}

test "an arrow restarts the wait" {
  var strip = playing()
  strip.tick(4s)
  strip.previous()
  strip.tick(1s)
  expect_advance_after(edit strip, 5s)
}

test "it stops at the end of a row, until there's more to show" {
  var strip = playing(loops: false)
  for _ in 0..10 { strip.tick(5s) }
  expect strip.dot() == 2 and strip.autoplay() == :finished
  strip.insert(3, Slide { id: "new", width: 100 })
  expect_advance_after(edit strip, 5s)
}

test "an edit restarts the wait only if it removes the current slide" {
  (id, wait) = each(("a", 5s), ("c", 1s))
  var strip = playing()
  strip.tick(4s)
  strip.remove(id)
  expect_advance_after(edit strip, wait)
}

test "it advances under a host that reports everything again on every frame" {
  var strip = playing()
  for _ in 0..50 {
    expect strip.dot() == 0
    strip.resize(100)
    strip.set_slides(lettered([100, 100, 100]))
    for interruption in Interruption.all { set_interruption(edit strip, interruption, false) }
    strip.tick(100ms)
  }

  expect strip.dot() == 1
}

test "a new width doesn't restart the wait" {
  var strip = playing()
  strip.tick(4s)
  strip.resize(150)
  expect_advance_after(edit strip, 1s)
}

test "an interruption leaves the current slide alone, though it isn't its page's first" {
  interruption = each(Interruption.all)
  var strip = looping([50, 50, 100])
  strip.go_to_slide("b")
  for is_on in [true, false] {
    set_interruption(edit strip, interruption, is_on)
    expect strip.current() == "b"
  }
}

test "of several interruptions, the one that's reported is the first in Autoplay's list" {
  interruptions: List<Interruption> = [:paused, :dragging, :focused, :pointed_at]
  var strip = playing()
  for interruption in interruptions { set_interruption(edit strip, interruption, true) }
  for interruption in interruptions {
    expect strip.frame().autoplay.name == interruption.name
    set_interruption(edit strip, interruption, false)
  }
}

test "saying that nobody is there doesn't restart the wait at the end of a row either" {
  var strip = playing(loops: false)
  strip.tick(4s)
  strip.resize(300)
  expect strip.autoplay() == :finished
  set_interruption(edit strip, each(Interruption.all), false)
  strip.resize(100)
  expect_advance_after(edit strip, 1s)
}

test "an edit that pushes the view to its stop doesn't put off the next advance" {
  var strip = Carousel(lettered([50, 50, 100]), 100, Options { advance_every: 5s })
  strip.go_to_slide("b")
  strip.remove("a")
  expect_advance_after(edit strip, 5s)
}

test "a new layout doesn't restart the wait" {
  var strip = Carousel(lettered([60, 60]), 100, Options { advance_every: 1s, glide_time: 0s })
  strip.tick(999ms)
  strip.set_layout(gap: 10, peek: 20, centered: true)
  expect strip.current() == "a"
  strip.tick(1ms)
  expect strip.current() == "b"
}

test "each of a wide slide's pages gets a whole wait" {
  options = Options { loops: true, glide_time: 0s, advance_every: 1s }
  var strip = Carousel([Slide { id: "b", width: 900 }], 375, options)
  for (elapsed, x) in [(1000ms, -262), (999ms, -262), (1ms, -525), (1000ms, 0)] {
    strip.tick(elapsed)
    expect picture(strip) == "b@{x}"
  }

  expect keys(strip) == "b1" and strip.dot() == 0
}

test "left alone, automatic advance shows each slide that fits" (session: Session) {
  var strip = session.play(), seen = Set<Text>()
  apply(edit strip, :walk_away)
  if not session.loops and strip.dot_count() > 0 { strip.go_to_dot(0) }
  for _ in 0..2 * strip.dot_count() {
    for placed in strip.frame().slides {
      if placed.is_fully_visible { seen.add(placed.id) }
    }

    strip.tick(1h)
  }

  expect strip.slides.all(slide => seen.has(slide.id) == (slide.width <= strip.view_width()))
}
