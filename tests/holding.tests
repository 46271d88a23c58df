// What an edit holds still during a drag or a glide.

import carousel { Carousel, Options, Slide }
import ./helpers { bounded, gliding, keys, lettered, looping, picture }

test "removing the slide that was dragged away leaves the one under the pointer" {
  var strip = Carousel(lettered([400; 4]), 400)
  strip.grab()
  strip.drag(-400)
  strip.remove("a")
  expect picture(strip) == "b@0" and strip.current() == "b"
  strip.drag(-410)
  expect picture(strip) == "b@-10 c@390"
  strip.release()
  strip.tick(300ms)
  expect picture(strip) == "b@0" and strip.dot() == 0 and strip.frame().is_resting
}

test "removing a slide that a glide has yet to pass only shortens the glide" {
  var strip = Carousel(lettered([400; 5]), 400)
  strip.go_to_dot(4)
  strip.tick(30ms)
  expect picture(strip) == "b@-34 c@366"
  strip.remove("d")
  expect picture(strip) == "b@-34 c@366" and strip.current() == "e" and strip.distance_left() == 766
  strip.tick(300ms)
  expect picture(strip) == "e@0" and strip.dot() == 3 and strip.frame().is_resting
}

test "a slide that's added behind a long drag doesn't move the picture" {
  var strip = Carousel(lettered([400, 400]), 400, Options { loops: true })
  strip.grab()
  strip.drag(-700)
  expect picture(strip) == "b@-300 a@100" and keys(strip) == "b0 a1"
  strip.insert(1, Slide { id: "x", width: 200 })
  expect picture(strip) == "b@-300 a@100" and keys(strip) == "b0 a1" and strip.current() == "a"
}

test "the current slide is held if it's drawn, though it isn't the leftmost" {
  var strip = looping([100, 100, 100])
  strip.grab()
  strip.drag(70)
  expect picture(strip) == "c@-30 a@70"
  strip.insert(0, Slide { id: "x", width: 20 })
  expect picture(strip) == "c@-50 x@50 a@70"
}

test "otherwise the leftmost copy that survives is held" {
  var strip = looping([40; 6])
  strip.grab()
  strip.drag(-50)
  expect picture(strip) == "b@-10 c@30 d@70"
  strip.set_slides(lettered([40, 40, 15, 40, 40, 40]).filter(slide => slide.id != "b"))
  expect picture(strip) == "a@-10 c@30 d@45 e@85"
}

test "if nothing that's drawn survives, the current slide is held out of view" {
  var strip = bounded([100; 4])
  strip.grab()
  strip.drag(-200)
  strip.remove("c")
  expect picture(strip) == "d@0" and strip.distance_left() == -200
}

test "a glide starts over only if its remaining distance changed" {
  (id, time_left) = each(("a", 900ms), ("d", 1s), ("f", 900ms))
  var strip = gliding([100; 6], loops: false)
  strip.go_to_dot(4)
  strip.tick(100ms)
  strip.remove(id)
  expect picture(strip) == "b@-9 c@91"
  strip.tick(time_left - 1ms)
  expect not strip.frame().is_resting
  strip.tick(1ms)
  expect strip.frame().is_resting
}

test "a swipe that lost its slide goes further if the nearest stop isn't past the grab" {
  var strip = looping([100; 4])
  strip.grab()
  strip.drag(40)
  strip.remove("a")
  expect picture(strip) == "d@-60 b@40"
  strip.release()
  expect picture(strip) == "d@0"
}

test "a drag of a billion laps is held when the laps become as long as they can be" {
  pull = each(-2_147_483_646, 2_147_483_646)
  var strip = Carousel(lettered([1, 1]), 1, Options { loops: true })
  strip.grab()
  for _ in 0..10 {
    strip.set_slides(lettered([1, 1]))
    strip.drag(i32(pull))
    before = (picture(strip), keys(strip))
    strip.set_slides(lettered([1, 2_147_483_646]))
    expect (picture(strip), keys(strip)) == before and strip.current() == "a"
    strip.drag(0)
  }

  strip.cancel_drag()
  strip.tick(300ms)
  expect picture(strip) == "a@0"
}
