// Changing the slides, the view or the layout while the carousel runs. Each call checks its input
// and lays out a new row, and then `rearrange` does the rest.

part of carousel

// Replaces the slides, which may add, remove, reorder or resize any of them. The current slide
// stays current if its id is still there. Otherwise the next slide that's left takes over, or at
// the end of a row that doesn't loop, the previous one. During a drag or a glide, a slide that's in
// view stays where it is, and a loop whose slides change order heads for the copy of the current
// one that's nearest to where it was.
export fn Carousel.set_slides(edit self, take slides: List<Slide>) fails Problem {
  claim succeeds == are_valid(old slides, @options.gap)
  claim if succeeds { @slides == old slides } else { identical(self, old self) }
  claim if (old slides).any(slide => slide.id == old @current()) { @keeps_current(old self) }
  claim if succeeds { @follows_heir(old self) }
  claim if @current() != old @current() { @is_on_section(0) }
  claim @holds_right_copy(old self, (old self).placements())
  claim @takes_nearest_copy(old self, (old self).placements())

  check_slides(slides, @options.gap)
  track = lay_out(slides, @track.view, @options)
  @rearrange(NewRow { slides, options: @options, track, has_same_slides: false })
}

// Adds a slide at an index, which may be the number of slides to put it last.
export fn Carousel.insert(edit self, index: Int, take slide: Slide) fails Problem {
  spec wanted = (old @slides)[..index] + [old slide] + (old @slides)[index..]

  claim succeeds == (0 <= index <= old @slides.size and are_valid(wanted, @options.gap))
  claim if succeeds { @slides == wanted } else { identical(self, old self) }
  claim if old @slides.size > 0 { @keeps_current(old self) }
  claim @holds_right_copy(old self, (old self).placements())

  if not (0 <= index <= @slides.size) { fail :bad_index(index) }
  var slides = copy @slides
  slides.insert(index, slide)
  @set_slides(slides)
}

// Removes a slide. If it was the current one, another takes over as in `set_slides`.
export fn Carousel.remove(edit self, id: Str) fails Problem {
  claim succeeds == (old @slides).any(slide => slide.id == id)
  claim if succeeds {
    @slides == (old @slides).filter(slide => slide.id != id)
  } else {
    identical(self, old self)
  }

  claim if old @current() != id { @keeps_current(old self) }
  claim if succeeds { @follows_heir(old self) }
  claim if @current() != old @current() { @is_on_section(0) }
  claim @holds_right_copy(old self, (old self).placements())

  var slides = copy @slides
  _ = slides.remove(@index_of(id))
  @set_slides(slides)
}

// Changes the visible width, and groups the slides again. The current slide stays current.
export fn Carousel.resize(edit self, view_width: Int) fails Problem {
  claim succeeds == (1 <= view_width <= max_length)
  claim if succeeds { @view_width() == view_width } else { identical(self, old self) }
  claim @keeps_current(old self)
  claim @holds_right_copy(old self, (old self).placements())

  track = lay_out(@slides, checked_view(view_width), @options)
  @rearrange(NewRow { slides: @slides, options: @options, track, has_same_slides: true })
}

// Changes the gap, the peek and centering, as at a breakpoint. It follows the rules of `resize`.
export fn Carousel.set_layout(edit self, gap: Int, peek: Int, centered: Bool) fails Problem {
  claim succeeds
    == (0 <= gap <= max_length and 0 <= peek <= max_length and are_valid(old @slides, gap))

  claim if succeeds {
    @options == Options { ..old @options, gap, peek, centered }
  } else {
    identical(self, old self)
  }

  claim if @options == old @options { identical(self, old self) }
  claim @keeps_current(old self)
  claim @holds_right_copy(old self, (old self).placements())

  options = Options {
    ..@options,
    gap: Spacing.of(gap) else fail :bad_gap(gap),
    peek: Spacing.of(peek) else fail :bad_peek(peek),
    centered,
  }

  if options == @options { return }
  check_slides(@slides, options.gap)
  track = lay_out(@slides, @track.view, options)
  @rearrange(NewRow { slides: @slides, options, track, has_same_slides: true })
}
