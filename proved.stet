// Laws about several calls. This file is only here for its proofs, and users can't import it.

import ./carousel { Carousel }

// Paging forward through one lap shows any slide that fits the view in full, and any point of one
// that's more than a tenth wider. A lap starts at any page of a loop, and otherwise at the first.
pub fn is_shown_within_a_lap(edit strip: Carousel, index: Size, point: Size) -> Bool {
  require strip.slides.get(index) is some(slide)
    and point < slide.width
    and not (0 < slide.width - strip.view_width() <= strip.view_width() / 10)

  require strip.options.loops or strip.dot() == 0
  claim result

  spec goal = strip.dot_showing(index, point)
  strip.cancel_drag()
  count = strip.dot_count()
  for presses in 0..count {
    invariant strip.is_unedited_since(old strip) and not strip.is_dragged()
    invariant strip.presses_to(goal) < count - presses
    invariant strip.wraps() or (strip.dot() is some(dot) and dot <= goal)

    finish_glide(edit strip)
    if shows(strip, index, point) { return true }
    prove strip.dot() != goal
    press_next(edit strip)
  }

  false
}

fn finish_glide(edit strip: Carousel) {
  proved require not strip.is_dragged()
  claim strip.is_unedited_since(old strip) and strip.dot() == old strip.dot()
  claim strip.is_at_rest()

  if not strip.frame().is_resting { strip.tick(strip.options.glide_time) }
}

fn press_next(edit strip: Carousel) {
  proved require not strip.is_dragged()
  claim strip.is_unedited_since(old strip) and not strip.is_dragged()
  claim if old strip.dot() is some(dot) {
    strip.dot()
      == if dot + 1 < strip.dot_count() { dot + 1 } else if strip.wraps() { 0 } else { dot }
  }

  strip.next()
}

// Whether the frame has all of a slide that fits the view, or else a point of one that doesn't.
fn shows(strip: Carousel, index: Size, point: Size) -> Bool {
  proved require strip.slides.get(index) is some(slide)
    and point < slide.width
    and not (0 < slide.width - strip.view_width() <= strip.view_width() / 10)

  claim if strip.is_at_rest() and strip.dot() == strip.dot_showing(index, point) { result }

  view = strip.view_width()
  drawn = strip.frame().slides
  if strip.slides[index].width <= view {
    drawn.any(placed => placed.index == index and placed.is_fully_visible)
  } else {
    drawn.first() is some(placed) and placed.index == index and -point <= placed.x < view - point
  }
}
