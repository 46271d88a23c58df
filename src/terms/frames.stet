// Terms for what a frame draws.

part of carousel

// ---- At any moment ----

// Whether a placement describes one of the slides truly, and some of it is in view.
spec fn Carousel.is_true_copy(self, placed: Placement) -> Bool {
  @slides.get(placed.index) is some(slide)
    and placed.id == slide.id
    and placed.width == slide.width
    and placed.x == @x_of(placed.index, placed.lap)
    and -slide.width < placed.x < @view_width()
    and placed.is_fully_visible == (0 <= placed.x <= @view_width() - slide.width)
}

// Whether placements have the slides in order, exactly the gap apart.
spec fn Carousel.is_spaced_in(self, drawn: [Placement]) -> Bool {
  opaque

  every at in 1..drawn.size {
    drawn[at].x == drawn[at - 1].x + drawn[at - 1].width + @options.gap
      and drawn[at].index == (drawn[at - 1].index + 1) % @slides.size
  }
}

// Whether placements leave at most a gap blank at each side of the view. There may only be none if
// the whole view is inside a gap.
spec fn Carousel.is_filled_by(self, drawn: [Placement]) -> Bool {
  opaque

  last = drawn.last() else return @track.shows_only_a_gap(@position())
  drawn[0].x <= @options.gap and last.x + last.width + @options.gap >= @view_width()
}

// Whether placements show each slide exactly once, in order and in full.
spec fn Carousel.is_shown_once_by(self, drawn: [Placement]) -> Bool {
  opaque

  drawn.size == @slides.size
    and every index, placed in drawn { placed.index == index and placed.is_fully_visible }
}

// Whether placements have each slide of the current lap that starts in view, and begin with the one
// that's at the view's left edge.
spec fn Carousel.leaves_none_out(self, drawn: [Placement]) -> Bool {
  opaque

  every index, slide in @slides {
    x = @track.edges[index] - @position()
    (if 0 <= x < @view_width() { drawn.any(placed => placed.index == index and placed.x == x) })
      and if -slide.width < x <= 0 {
        drawn.size > 0 and drawn[0].index == index and drawn[0].x == x
      }
  }
}

// ---- At rest ----

// Whether placements show in full each slide of the current page that fits the view.
spec fn Carousel.has_page_shown_by(self, drawn: [Placement]) -> Bool {
  opaque

  every index, slide in @slides {
    if @dot() == @track.page_of(index, 0) and slide.width <= @view_width() {
      drawn.any(placed => placed.index == index and placed.is_fully_visible)
    }
  }
}

// Whether placements show the current section, if the current slide has several.
spec fn Carousel.has_section_shown_by(self, drawn: [Placement]) -> Bool {
  opaque

  slide = @slides.get(@current_index) else return true
  start = section_start(slide.width, @track.view, @section)
  @track.sections_of(@current_index) == 1
    or (drawn.first() is some(placed) and placed.index == @current_index and placed.x == -start)
}

// Whether the current page is where the peek and centering put it.
spec fn Carousel.rests_by_layout(self) -> Bool {
  dot = @dot() else return true
  page = @track.page(dot)
  @track.rests_at(page, @x_of(page.first, @lap))
}
