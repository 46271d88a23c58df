// Advancing automatically, and yielding to the viewer.

part of carousel

// Whether automatic advance is running, or else the first of these reasons why it isn't. It's `off`
// if the options give no interval, and `finished` while there's no next page.
pub type Autoplay = running | off | paused | dragging | focused | pointed_at | finished

// What the viewer is doing, apart from dragging.
data Viewer { is_pointing: Bool = false, is_focused: Bool = false, has_paused: Bool = false }

// Reports whether a pointer is over the carousel.
export fn Carousel.set_pointing(edit self, is_pointing: Bool) {
  claim @only_notes(Viewer { ..old @viewer, is_pointing }, old self)

  @note_viewer(Viewer { ..@viewer, is_pointing })
}

// Reports whether the keyboard's focus is inside the carousel.
export fn Carousel.set_focused(edit self, is_focused: Bool) {
  claim @only_notes(Viewer { ..old @viewer, is_focused }, old self)

  @note_viewer(Viewer { ..@viewer, is_focused })
}

// Pauses or resumes automatic advance, as for a pause button or a hidden window.
export fn Carousel.set_paused(edit self, is_paused: Bool) {
  claim @only_notes(Viewer { ..old @viewer, has_paused: is_paused }, old self)

  @note_viewer(Viewer { ..@viewer, has_paused: is_paused })
}

fn Carousel.note_viewer(edit self, viewer: Viewer) {
  @viewer = viewer

  // The wait starts over, so that the page isn't snatched away as soon as the viewer lets go.
  if viewer.is_pointing or viewer.is_focused or viewer.has_paused { @waited = 0s }
}

export fn Carousel.autoplay(self) -> Autoplay {
  claim (result is :running)
    == (@options.advance_every is not none
      and not @must_yield()
      and @dot() is some(dot)
      and (dot + 1 < @dot_count() or (@wraps() and dot > 0)))

  claim result is :running or @has_reason(result)
  claim every reason: Autoplay {
    if @has_reason(reason) { Int(result) <= Int(reason) }
  }

  if @options.advance_every is none { return :off }
  if @viewer.has_paused { return :paused }
  if @motion is :dragging(_) { return :dragging }
  if @viewer.is_focused { return :focused }
  if @viewer.is_pointing { return :pointed_at }
  if @can_turn(:forward) { :running } else { :finished }
}

// Reports the time that has passed since the last tick. This moves a glide along, or else counts
// toward automatic advance. However long it was, a tick turns at most one page.
export fn Carousel.tick(edit self, elapsed: Span) {
  spec counts = old @autoplay() is :running and old @motion is :resting
  spec is_due =
    counts and (old @options).advance_every is some(interval) and old @waited + elapsed >= interval

  claim if (old self).must_yield() {
    @current() == old @current() and @destination() == (old self).destination()
  }

  claim if (old self).is_dragged() { identical(self, old self) }
  claim if is_due {
    @has_turned(:forward, old self)
  } else {
    @current() == old @current() and @dot() == old @dot() and @has_closed_in(old self)
  }

  claim @waited == if is_due { 0s } else if counts { old @waited + elapsed } else { old @waited }

  if @motion is not :resting {
    proof time_closes_in(@motion, elapsed, @rest_offset())
    @motion = @motion.after(elapsed)
  } else if @autoplay() is :running and @options.advance_every is some(interval) {
    @waited += elapsed
    if @waited >= interval { @next() }
  }
}
