// Terms for automatic advance.

part of carousel

// Whether automatic advance has to yield to the viewer.
spec fn Carousel.must_yield(self) -> Bool {
  @viewer.is_pointing or @viewer.is_focused or @viewer.has_paused or @is_dragged()
}

// Whether one of the reasons for automatic advance not to run applies.
spec fn Carousel.has_reason(self, reason: Autoplay) -> Bool {
  match reason {
    :running => false
    :off => @options.advance_every is none
    :paused => @viewer.has_paused
    :dragging => @is_dragged()
    :focused => @viewer.is_focused
    :pointed_at => @viewer.is_pointing
    :finished => not @has_page_beside(:forward)
  }
}

// Whether nothing has changed but the viewer, and the wait if the viewer is there.
spec fn Carousel.only_notes(self, viewer: Viewer, before: Carousel) -> Bool {
  waited = if viewer == Viewer {} { before.waited } else { 0s }
  identical(self, Carousel { ..before, viewer, waited })
}
