// Edits that come during a drag: what they hold still, how the drag carries on, and where it ends.

import carousel { Carousel, Options, Slide }
import ../calls { Step }
import ../helpers {
  bounded, desktop, keys, lettered, looping, picture, release_and_rest, reorder, rest_on_dot,
  rest_on_slide, summary, wide_then_six,
}
import ../sessions { Session, apply, model_of, place_of }

// Returns a row that's been grabbed at rest on its second page.
fn grabbed_on_second_page(widths: [Int]) -> Carousel {
  var strip = desktop(widths)
  rest_on_dot(edit strip, 1)
  strip.grab()
  strip
}

// The second page is the last, and has a at -200.
fn four_cards() -> Carousel { grabbed_on_second_page([300; 4]) }

// ---- What's held still ----

test "removing the slide that was dragged away leaves the one under the pointer" {
  var strip = Carousel(lettered([400; 4]), 400)
  strip.grab()
  strip.drag(-400)
  strip.remove("a")
  expect picture(strip) == "b@0" and strip.current() == "b"
  strip.drag(-410)
  expect picture(strip) == "b@-10 c@390"
  strip.release()
  strip.tick(300ms)
  expect picture(strip) == "b@0" and strip.dot() == 0 and strip.frame().is_resting
}

test "a slide that's added behind a long drag doesn't move the picture" {
  var strip = Carousel(lettered([400, 400]), 400, Options { loops: true })
  strip.grab()
  strip.drag(-700)
  expect picture(strip) == "b@-300 a@100" and keys(strip) == "b0 a1"
  strip.insert(1, Slide { id: "x", width: 200 })
  expect picture(strip) == "b@-300 a@100" and keys(strip) == "b0 a1" and strip.current() == "a"
}

test "the current slide is held if it's drawn, though it isn't the leftmost" {
  var strip = looping([100, 100, 100])
  strip.grab()
  strip.drag(70)
  expect picture(strip) == "c@-30 a@70"
  strip.insert(0, Slide { id: "x", width: 20 })
  expect picture(strip) == "c@-50 x@50 a@70"
}

test "otherwise the leftmost copy that survives is held" {
  var strip = looping([40; 6])
  strip.grab()
  strip.drag(-50)
  expect picture(strip) == "b@-10 c@30 d@70"
  strip.set_slides(lettered([40, 40, 15, 40, 40, 40]).filter(slide => slide.id != "b"))
  expect picture(strip) == "a@-10 c@30 d@45 e@85"
}

test "if nothing that's drawn survives, the current slide is held out of view" {
  var strip = bounded([100; 4])
  strip.grab()
  strip.drag(-200)
  strip.remove("c")
  expect picture(strip) == "d@0" and strip.distance_left() == -200
}

test "a drag of a billion laps is held when the laps become as long as they can be" {
  pull = each(-2_147_483_646, 2_147_483_646)
  var strip = Carousel(lettered([1, 1]), 1, Options { loops: true })
  strip.grab()
  for _ in 0..10 {
    strip.set_slides(lettered([1, 1]))
    strip.drag(i32(pull))
    before = (picture(strip), keys(strip))
    strip.set_slides(lettered([1, 2_147_483_646]))
    expect (picture(strip), keys(strip)) == before and strip.current() == "a"
    strip.drag(0)
  }

  strip.cancel_drag()
  strip.tick(300ms)
  expect picture(strip) == "a@0"
}

test "during a drag, a new layout holds a drawn copy, and the drag carries on" {
  var strip = Carousel(lettered([400; 3]), 400, Options { loops: true })
  strip.grab()
  strip.drag(-500)
  expect picture(strip) == "b@-100 c@300"
  strip.set_layout(gap: 50, peek: 0, centered: false)
  expect picture(strip) == "b@-100 c@350" and strip.current() == "a"
  strip.drag(-510)
  expect picture(strip) == "b@-110 c@340"
}

test "with only a gap in view, a new layout holds the current slide's place" {
  var strip = Carousel(lettered([100, 100]), 100, Options { loops: true, gap: 300 })
  strip.grab()
  strip.drag(-200)
  strip.set_layout(gap: 120, peek: 0, centered: false)
  expect picture(strip) == "b@20" and strip.distance_left() == -200
}

test "a loop that comes to fit during a drag is drawn in the held copy's lap" {
  var strip = looping([60, 60])
  strip.grab()
  strip.drag(-310)
  expect keys(strip) == "b2 a3"
  strip.resize(120)
  expect picture(strip) == "a@0 b@60" and keys(strip) == "a2 b2" and strip.current() == "a"
  strip.release()
  expect keys(strip) == "a2 b2"
}

test "removing a wide slide during a drag leaves the next one where that page was" {
  var strip = desktop(wide_then_six, Options { loops: true })
  rest_on_dot(edit strip, 2)
  strip.grab()
  strip.drag(-100)
  strip.remove("a")
  expect picture(strip) == "b@-100 c@900"
  strip.drag(-110)
  expect picture(strip) == "b@-110 c@890"
}

// ---- How the drag carries on ----

test "the row stays under the pointer when a slide is added" {
  var strip = looping([50, 50, 50, 50])
  strip.grab()
  strip.drag(-10)
  strip.insert(0, Slide { id: "new", width: 30 })
  strip.drag(-20)
  expect picture(strip) == "a@-20 b@30 c@80"
}

test "slides that arrive while the row is pulled against its end don't make it jump" {
  (pull, index, pulled_further) = each((-70, 1, "a@-10 new@90"), (70, 0, "new@-90 a@10"))
  var strip = bounded([100])
  strip.grab()
  strip.drag(i32(pull))
  strip.insert(index, Slide { id: "new", width: 100 })
  expect picture(strip) == "a@0"
  strip.drag(i32(pull + 10 * pull.sign()))
  expect picture(strip) == pulled_further
  strip.release()
  expect picture(strip) == "new@0"
}

test "the row follows the pointer at once after an edit pushes the view back" {
  var strip = bounded([100, 50, 50])
  strip.next()
  strip.grab()
  strip.remove("c")
  expect picture(strip) == "a@-50 b@50"
  strip.drag(30)
  expect picture(strip) == "a@-20 b@80"
}

test "a reordered loop's current copy is the nearest to where it was, and a tie takes the later" {
  (ids, dot, distance_left) = each(("abjdefghic", 9, -1000), ("abhdefgcij", 7, 7000))
  var strip = desktop([1000; 10], Options { loops: true })
  strip.go_to_dot(2)
  strip.grab()
  reorder(edit strip, ids)
  expect summary(strip) == "c: a@0, dot {dot} of 10" and strip.distance_left() == distance_left
}

test "an empty list ends a drag and forgets the current slide" {
  var strip = desktop([1000; 4], Options { loops: true, advance_every: 1s })
  rest_on_slide(edit strip, "d")
  strip.grab()
  strip.drag(-100)
  strip.set_slides([])
  strip.set_slides(lettered([1000; 4]))
  reloaded = strip.frame()
  expect summary(strip) == "a: a@0, dot 0 of 4"
  expect reloaded.is_resting and reloaded.autoplay is :running
  strip.drag(-500)
  expect strip.frame() == reloaded
  strip.tick(1s)
  expect strip.current() == "b"
}

test "a canceled drag goes to the current page's new stop" {
  var strip = four_cards()
  strip.drag(-250)
  strip.set_slides(lettered([300; 8]))
  strip.cancel_drag()
  expect picture(strip) == "a@-200 b@100 c@400 d@700" and strip.distance_left() == 700
  strip.tick(300ms)
  expect summary(strip) == "d: d@0 e@300 f@600 g@900, dot 1 of 3" and strip.frame().is_resting
}

test "the nearest copy is measured from a removed wide slide's left edge" {
  var strip = desktop(wide_then_six, Options { loops: true })
  rest_on_dot(edit strip, 4)
  strip.grab()
  strip.drag(-100)
  reorder(edit strip, "cdefgb")
  expect summary(strip) == "b: g@-100 b@900, dot 5 of 6" and strip.distance_left() == -5100
  strip.cancel_drag()
  strip.tick(300ms)
  expect picture(strip) == "b@0" and keys(strip) == "b-1" and strip.frame().is_resting
}

// ---- Where a swipe ends ----

test "a swipe against the end goes forward when more slides load" {
  var strip = four_cards()
  strip.drag(-250)
  strip.set_slides(lettered([300; 8]))
  release_and_rest(edit strip)
  expect summary(strip) == "d: d@0 e@300 f@600 g@900, dot 1 of 3"
}

test "the row follows the pointer at once when the end has gone, and the swipe goes forward" {
  var strip = four_cards()
  strip.drag(-250)
  strip.set_slides(lettered([300; 8]))
  strip.drag(-260)
  expect picture(strip) == "a@-210 b@90 c@390 d@690 e@990"
  release_and_rest(edit strip)
  expect summary(strip) == "d: d@0 e@300 f@600 g@900, dot 1 of 3"
}

test "a swipe against the end goes forward when the view narrows" {
  var strip = four_cards()
  strip.drag(-250)
  strip.resize(700)
  release_and_rest(edit strip)
  expect summary(strip) == "d: b@-200 c@100 d@400, dot 1 of 2"
}

test "a swipe against the start goes backward when slides load in front" {
  var strip = desktop([300; 4])
  strip.grab()
  strip.drag(300)
  strip.set_slides([Slide { id: "y", width: 300 }, Slide { id: "z", width: 300 }] + strip.slides)
  release_and_rest(edit strip)
  expect summary(strip) == "a: y@0 z@300 a@600 b@900, dot 0 of 2"
}

test "a swipe stops on the page that new slides have just filled" {
  var strip = four_cards()
  strip.set_slides(lettered([300; 9]))
  strip.drag(each(-320, -750))
  release_and_rest(edit strip)
  expect summary(strip) == "d: d@0 e@300 f@600 g@900, dot 1 of 3"
}

test "reaching a stop is a page turn only if edits moved it more than a tenth of the view" {
  (width, distance_left, end) =
    each((900, 100, "e: e@0 f@300 g@600 h@900, dot 2 of 4"), (899, 101, "d: d@0 e@899, dot 1 of 4"))

  var strip = grabbed_on_second_page([300, 300, 300, width])
  strip.set_slides(lettered([300, 300, 300, width, 300, 300, 300, 300]))
  expect strip.distance_left() == distance_left
  strip.drag(-60)
  release_and_rest(edit strip)
  expect summary(strip) == end
}

test "that tenth is of the view's width at release" {
  (view, current) = each((1000, "e"), (999, "d"))
  var strip = grabbed_on_second_page([300, 300, 300, 900])
  strip.set_slides(lettered([300, 300, 300, 900, 300, 300, 300, 300]))
  strip.resize(view)
  expect strip.distance_left() == 100
  strip.drag(-60)
  release_and_rest(edit strip)
  expect strip.current() == current
}

test "edits that move the stop add up, and can cancel out" {
  // Centering b moves its stop back by half of the room that it leaves.
  (widths, current) = each(([880, 760], "b"), ([760, 880], "a"))
  var strip = desktop([1000; 3], Options { centered: true })
  rest_on_dot(edit strip, 1)
  strip.grab()
  for width in widths { strip.set_slides(lettered([1000, width, 1000])) }
  strip.drag(70)
  release_and_rest(edit strip)
  expect strip.current() == current
}

test "a backward swipe stops on the page that slides in front have just filled" {
  var strip = desktop([300; 7])
  rest_on_dot(edit strip, 1)
  strip.grab()
  strip.insert(0, Slide { id: "z", width: 300 })
  strip.drag(200)
  release_and_rest(edit strip)
  expect summary(strip) == "d: c@0 d@300 e@600 f@900, dot 1 of 3"
}

test "a swipe that lost its slide goes further if the nearest stop isn't past the grab" {
  var strip = looping([100; 4])
  strip.grab()
  strip.drag(40)
  strip.remove("a")
  expect picture(strip) == "d@-60 b@40"
  strip.release()
  expect picture(strip) == "d@0"
}

// Grabs the row, and pulls it further before each edit. `way` is 1 for forward, or else -1. Returns
// how far the row moved that way, or none if it ran out of slides, which ends a drag.
fn drag_through(edit strip: Carousel, edits: [Step], way: Int, pull: Int) -> Int? {
  var moved = 0
  strip.grab()
  for index, step in edits + [:repeat_layout] {
    if strip.slides.is_empty() { return none }
    before = strip.distance_left()
    strip.drag(i32(-way * (3 + index * pull)))
    moved += way * (before - strip.distance_left())
    apply(edit strip, step)
  }

  moved
}

// Calls `check` on each page of a session's row, for swipes of several lengths both ways, and for
// each few of its edits in turn. It passes the carousel that's about to be released, the swipe's
// way, and how far the row has moved that way.
fn Session.each_edited_swipe(self, glide_for: Duration, check: fn(Carousel, Int, Int)) {
  var start = Session { ..self, glides: true }.start()
  for dot in 0..min(start.dot_count(), 6) {
    start.go_to_dot(dot)
    start.tick(glide_for)
    for edits in @steps.filter(step => step.is_edit()).chunks(dot % 3 + 1) {
      for (way, pull) in [(1, 0), (1, 2), (1, 7), (-1, 0), (-1, 2), (-1, 7)] {
        var strip = copy start
        if drag_through(edit strip, edits, way, pull) is some(moved) { check(strip, way, moved) }
      }
    }
  }
}

test "whatever edits come, a swipe ends its own way from where the row was grabbed" (
  session: Session,
) {
  session.each_edited_swipe(each(10ms, 100ms), (dragged, way, moved) => {
    var strip = copy dragged
    strip.release()
    has_page_beyond = if way > 0 { strip.frame().has_next } else { strip.frame().has_previous }
    expect moved + way * strip.distance_left() > 0 or not has_page_beyond
  })
}

test "whatever edits come, a swipe from rest skips no stop but one close to where it was grabbed" (
  session: Session,
) {
  session.each_edited_swipe(100ms, (dragged, way, moved) => {
    var strip = copy dragged
    strip.release()
    row = model_of(strip)
    dropped = place_of(strip)
    if row.stop_after(dropped + strip.distance_left(), -way) is some(before_end) {
      ahead = way * (before_end - dropped)
      expect ahead < 0 or 10 * (moved + ahead) <= row.view
    }
  })
}
