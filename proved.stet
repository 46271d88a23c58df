// Laws about several calls. This file is only here for its proofs, and users can't import it.

import ./carousel { Carousel }

// Paging forward through one lap shows any slide that fits the view in full. A lap starts at any
// page of a loop, and otherwise at the first.
pub fn is_shown_within_a_lap(edit strip: Carousel, index: Size) -> Bool {
  require index < strip.slides.size and strip.slides[index].width <= strip.view_width()
  require strip.options.loops or strip.dot() == 0
  claim result

  strip.cancel_drag()
  count = strip.dot_count()
  for presses in 0..count {
    invariant strip.has_layout_of(old strip) and not strip.is_dragged()
    invariant strip.presses_to(index) < count - presses
    invariant strip.wraps() or (strip.dot() is some(dot) and dot + strip.presses_to(index) < count)

    if not strip.frame().is_resting { strip.tick(strip.options.glide_time) }
    if strip.frame().slides.any(placed => placed.index == index and placed.is_fully_visible) {
      return true
    }

    strip.next()
  }

  false
}
