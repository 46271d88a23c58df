// Edits that come during a glide: what they hold still, and how the glide carries on.

import carousel { Carousel, Options, Slide }
import ../calls { Pull, perform }
import ../helpers {
  desktop, gliding, keys, lettered, picture, reorder, rest_on_dot, rest_on_slide, summary,
  wide_then_six,
}
import ../model { Model }
import ../sessions { Session, model_of }

test "an edit during a glide carries on from where the view is" (loops: Bool) {
  var strip = gliding([50, 50, 50, 50, 50, 50], loops)
  strip.next()
  strip.tick(500ms)
  expect picture(strip) == "b@-38 c@12 d@62"
  strip.remove("a")
  expect picture(strip) == "b@-38 c@12 d@62"
  strip.tick(1s)
  expect strip.current() == "c" and picture(strip) == "b@0 c@50"
}

test "setting the same slides again doesn't restart a glide" {
  var strip = gliding([100, 100])
  strip.next()
  strip.tick(500ms)
  strip.set_slides(lettered([100, 100]))
  strip.tick(500ms)
  expect strip.frame().is_resting
}

test "removing a slide that a glide has yet to pass only shortens the glide" {
  var strip = Carousel(lettered([400; 5]), 400)
  strip.go_to_dot(4)
  strip.tick(30ms)
  expect picture(strip) == "b@-34 c@366"
  strip.remove("d")
  expect picture(strip) == "b@-34 c@366" and strip.current() == "e" and strip.distance_left() == 766
  strip.tick(300ms)
  expect picture(strip) == "e@0" and strip.dot() == 3 and strip.frame().is_resting
}

test "a glide starts over only if its remaining distance changed" {
  (id, time_left) = each(("a", 900ms), ("d", 1s), ("f", 900ms))
  var strip = gliding([100; 6], loops: false)
  strip.go_to_dot(4)
  strip.tick(100ms)
  strip.remove(id)
  expect picture(strip) == "b@-9 c@91"
  strip.tick(time_left - 1ms)
  expect not strip.frame().is_resting
  strip.tick(1ms)
  expect strip.frame().is_resting
}

test "a glide that one edit stopped at the row's end doesn't jump at the next" {
  var strip = gliding([100, 100, 100], loops: false)
  strip.next()
  strip.remove("a")
  expect picture(strip) == "b@0"
  strip.insert(0, Slide { id: "new", width: 100 })
  expect picture(strip) == "b@0"
}

test "a glide goes straight on when an edit pushes the view back" {
  var strip = gliding([100; 20], loops: false)
  rest_on_dot(edit strip, 19)
  strip.go_to_dot(0)
  strip.set_slides(lettered([100, 100]))
  expect picture(strip) == "b@0"
  strip.tick(500ms)
  expect picture(strip) == "a@-12 b@88"
}

test "removing a wide slide during a glide leaves the glide as it was" {
  var strip = desktop(wide_then_six, Options { loops: true })
  strip.go_to_dot(2)
  strip.tick(150ms)
  strip.remove("a")
  expect picture(strip) == "g@-750 b@250" and strip.distance_left() == 250
  strip.tick(150ms)
  expect picture(strip) == "b@0" and strip.frame().is_resting
}

// ---- Which copy a reordered loop heads for ----

test "sending a slide to the back doesn't turn a jump around" {
  var strip = desktop([1000; 10], Options { loops: true })
  strip.go_to_dot(2)
  strip.tick(16ms)
  reorder(edit strip, "bcdefghija")
  expect picture(strip) == "a@-304 b@696" and strip.distance_left() == 1696
  strip.tick(284ms)
  expect summary(strip) == "c: c@0, dot 1 of 10" and strip.frame().is_resting
}

test "bringing a slide to the front doesn't add a lap to a jump" {
  var strip = desktop([1000; 10], Options { loops: true })
  rest_on_slide(edit strip, "j")
  strip.go_to_dot(1)
  strip.tick(16ms)
  reorder(edit strip, "jabcdefghi")
  expect strip.distance_left() == 1696
}

test "sending a slide to the back doesn't turn an automatic advance around" {
  var strip = desktop([1000; 10], Options { loops: true, advance_every: 1s })
  strip.tick(1s)
  reorder(edit strip, "bcdefghija")
  expect strip.distance_left() == 1000
}

test "the current copy is the nearest to where it was, and a tie takes the later" {
  (ids, dot, distance_left) = each(("abjdefghic", 9, -1000), ("abhdefgcij", 7, 7000))
  var strip = desktop([1000; 10], Options { loops: true })
  strip.go_to_dot(2)
  reorder(edit strip, ids)
  expect summary(strip) == "c: a@0, dot {dot} of 10" and strip.distance_left() == distance_left
}

test "the held copy keeps its key, and the current slide's lap changes" {
  var strip = desktop([1000; 10], Options { loops: true })
  strip.go_to_dot(2)
  reorder(edit strip, "bcdefghija")
  expect keys(strip) == "a0"
  strip.tick(300ms)
  expect keys(strip) == "c1"
}

test "a slide that takes over in a new order is the copy nearest to the removed one" {
  var strip = desktop([1000; 10], Options { loops: true })
  strip.go_to_dot(2)
  reorder(edit strip, "bdefghija")
  expect summary(strip) == "d: a@0, dot 1 of 9" and strip.distance_left() == 2000
}

test "slides that arrive during a jump leave it bound for the same copy" {
  var strip = desktop([1000; 10], Options { loops: true })
  strip.go_to_dot(8)
  strip.set_slides(lettered([1000; 26]))
  expect strip.distance_left() == -18_000
}

// Moves a loop's first few slides to the back, choosing among the ways that keep its pages.
fn rotate_pages(edit strip: Carousel, pick: Int) {
  row = model_of(strip)
  pages = Set.of(row.pages().map(page => page.ids))
  rotations = List
    .filled_by(row.slides.size, sent => row.slides[sent..] + row.slides[..sent])
    .filter(slides => Set.of(Model { ..row, slides }.pages().map(page => page.ids)) == pages)

  strip.set_slides(rotations[pick % rotations.size])
}

test "a loop moves the same, wherever its list begins" (session: Session, pull: Pull) {
  var steady = Session { ..session, loops: true, glides: true }.start(), rotated = copy steady
  if not model_of(steady).loops() { return }

  // Dots are numbered from where the list begins, and so are an edit's new pages.
  steps = session.steps.filter(step => not step.is_edit() and step is not :jump(_))
  for index, step in steps.flat_map(step => [step, :tick(10), :drag(pull), step, :next]) {
    for call in step.calls(steady) {
      expect perform(edit rotated, call) == perform(edit steady, call)
      rotate_pages(edit rotated, index)
      expect picture(rotated) == picture(steady) and rotated.current() == steady.current()
      expect rotated.distance_left() == steady.distance_left()
    }
  }
}
