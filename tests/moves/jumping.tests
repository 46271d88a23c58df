// Going to a dot or a slide.

import ../helpers { gliding, looping, phone, picture }

test "the last dot is one step back on a loop, and the whole way forward otherwise" (loops: Bool) {
  var strip = gliding([100, 100, 100, 100, 100], loops)
  strip.go_to_dot(4)
  expect strip.dot() == 4 and strip.distance_left() == if loops { -100 } else { 400 }
}

test "the shorter way is measured in distance, and not in dots" {
  var strip = gliding([100, 100, 100, 1, 100, 1, 100])
  strip.go_to_dot(3)
  expect strip.dot_count() == 7 and strip.distance_left() == -202
}

test "a tie goes forward" {
  var strip = gliding([100, 100, 100, 100])
  for dot in [2, 0] {
    strip.go_to_dot(dot)
    expect strip.distance_left() == 200
    strip.tick(1s)
  }
}

test "a jump during a glide is measured from where the view is" {
  var strip = gliding([100, 100, 100, 100, 100])
  strip.go_to_dot(2)
  strip.go_to_dot(4)
  expect strip.distance_left() == -100
}

test "going to a slide shows its page, and that page's dot leaves it current" {
  var strip = looping([100, 40, 60])
  strip.go_to_slide("c")
  expect strip.dot() == 1 and picture(strip) == "b@0 c@40"
  strip.go_to_dot(1)
  expect strip.current() == "c"
}

test "going to a wide slide goes to its first page, unless it's already current" {
  var strip = phone(900)
  strip.go_to_dot(3)
  strip.go_to_slide("b")
  expect strip.dot() == 3
  strip.go_to_slide("a")
  strip.go_to_slide("b")
  expect strip.dot() == 1
}
