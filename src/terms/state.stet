// Terms for a carousel's state, which the other files here build on. The carousel's claims are
// written in these terms, and none of them is compiled.

part of carousel

// ---- The row ----

// Whether a track has the widths of these slides.
spec fn measures(row: Track, slides: [Slide]) -> Bool {
  row.slide_count() == slides.size
    and every index, slide in slides { row.width_of(index) == slide.width }
}

// Whether a track is laid out as the options ask.
spec fn obeys(row: Track, options: Options) -> Bool {
  row.layout == Layout { gap: options.gap, peek: options.peek, centered: options.centered }
    and row.loops == (options.loops and row.length() - options.gap > row.view)
}

spec fn Carousel.fits(self) -> Bool { @track.length() - @options.gap <= @view_width() }

// Whether the row behaves as a loop.
pub spec fn Carousel.wraps(self) -> Bool { @options.loops and not @fits() }

// Whether the slides, the view's width and the options are all as they were.
pub spec fn Carousel.is_unedited_since(self, before: Carousel) -> Bool {
  @slides == before.slides and identical(@track, before.track) and @options == before.options
}

spec fn Carousel.has_page_beside(self, direction: Direction) -> Bool {
  dot = @dot() else return false
  if @wraps() { return @dot_count() > 1 }
  if direction is :forward { dot + 1 < @dot_count() } else { dot > 0 }
}

// ---- Where the view is ----

// Whether a motion has the view within the row's ends, and at most a lap beyond the horizon.
spec fn is_on_track(moving: Motion, row: Track, current: Size, section: Size) -> Bool {
  if current >= row.slide_count() or section >= row.sections_of(current) { return false }
  start = row.edges[current]
  position = start + moving.offset(row.page(row.page_of(current, section)).stop - start)
  if row.loops {
    position.abs() < horizon + row.length()
  } else {
    row.earliest <= position <= row.farthest
  }
}

pub spec fn Carousel.is_at_rest(self) -> Bool { @motion is :resting }

pub spec fn Carousel.is_dragged(self) -> Bool { @motion is :dragging(_) }

// Where the view is, and where it will rest, counting all the laps so far.
spec fn Carousel.place(self) -> Int { @lap * @track.length() + @position() }

spec fn Carousel.destination(self) -> Int { @lap * @track.length() + @stop() }

// How far a copy of a slide is from the view's left edge.
spec fn Carousel.x_of(self, index: Size, lap: Int) -> Int {
  lap * @track.length() + @track.edges[index] - @place()
}
