// Generated sessions, compared with the model and the plain carousel. These check every rule at
// once.

import carousel { Carousel }
import ./calls { Call, Layout, Name, Pull, SlideWidth, Step, perform }
import ./plain { PlainCarousel }
import ./sessions { Session, expect_frame_matches_model, interval }

test "every frame matches the model" (session: Session) {
  expect_frame_matches_model(session.play())
}

// Makes each call on both, and compares all that a host can read after each.
fn expect_same_after(edit strip: Carousel, edit plain: PlainCarousel, calls: [Call]) {
  for call in calls {
    expect perform(edit strip, call) == plain.perform(call)
    expect strip.current() == plain.current and strip.frame() == plain.frame()
    expect strip.slides == plain.row.slides and strip.view_width() == plain.row.view
    expect strip.options == plain.row.options
    expect strip.distance_left() == plain.destination() - plain.place()
  }
}

// A host can't read the wait, so this leaves copies of both alone until it's just about up.
fn expect_same_wait(take strip: Carousel, take plain: PlainCarousel) {
  expect_same_after(edit strip, edit plain, Step.walk_away.calls(strip))
  if not strip.frame().is_resting {
    expect_same_after(edit strip, edit plain, [:tick(99ms), :tick(1ms)])
  }

  expect_same_after(edit strip, edit plain, [:tick(interval - plain.waited - 1ms), :tick(1ms)])
}

fn Session.play_beside_plain(self) {
  var strip = @start(), plain = PlainCarousel(strip.slides, @view, strip.options)
  expect strip.frame() == plain.frame()
  for step in @steps {
    expect_same_after(edit strip, edit plain, step.calls(strip))
    expect_same_wait(strip, plain)
  }
}

test "every call matches the plain carousel" (session: Session) { session.play_beside_plain() }

// In most generated sessions the viewer stops automatic advance, so the wait seldom gets going.
test "steps partway through a wait match the plain carousel" (session: Session) {
  var steps = List<Step>()
  for step in session.steps { steps += [:walk_away, :tick(100), :tick(30), step] }
  Session { ..session, steps }.play_beside_plain()
}

// Nor do many of their edits come while the row is moving.
test "steps partway through a drag or a glide match the plain carousel" (
  session: Session,
  pull: Pull,
  pick: u8,
) {
  var steps = List<Step>()
  for index, step in session.steps {
    if index % 2 == 0 {
      steps += [:drag(pull), step, :move_pointer(pull / 2), step, :release]
    } else {
      steps += [:jump(pick), :tick(10), step, :tick(10)]
    }
  }

  Session { ..session, glides: true, steps }.play_beside_plain()
}

// In this view, a slide of 11 has one page and a slide of 12 has two.
test "slides that barely overhang the view match the plain carousel" (session: Session) {
  var widths = session.widths
  for edit width in widths {
    if width % 2 == 0 { width = 10 + width % 3 }
  }

  Session { ..session, widths, view: 10 }.play_beside_plain()
}

// Few generated rows have pages to join, so this keeps coming back to one that does.
test "steps on a row whose last pages join and part match the plain carousel" (session: Session) {
  widths: [SlideWidth; 6] = [3, 4, 8, 2, 3, 2]
  layout = Layout { gap: 1, peek: 2 }
  joined = Session { ..session, widths, count: 0, view: 12, loops: false, layout }
  expect joined.start().dot_count() == 3

  slides = List.filled_by(6, index => (Name.all[index], widths[index]))
  var steps = List<Step>()
  for index, step in session.steps {
    steps.push(step)
    if index % 3 == 2 {
      steps += [:replace_slides(slides), :resize(12), :set_layout(layout)]
    }
  }

  Session { ..joined, steps }.play_beside_plain()
}

// Ties and near misses need an exact distance, which generated steps seldom hit.
test "each swipe at each stage of a glide matches the plain carousel" {
  loops = each(false, true)
  layout = each(Layout {}, Layout { gap: 1, peek: 1 })
  first = each(Step.next, :previous, :jump(2), :jump(3))
  for ms in [0, 10, 30, 60, 100] {
    for distance in -24..=24 {
      steps: List<Step> = [:next, :tick(100), first, :tick(u8(ms)), :swipe(i32(distance))]
      widths: [SlideWidth; 6] = [2, 2, 6, 4, 3, 2]
      Session {
        widths,
        count: 0,
        view: 4,
        loops,
        glides: true,
        preload_pages: 1,
        steps,
        layout,
      }.play_beside_plain()
    }
  }
}
