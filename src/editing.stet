// Changing the slides or the view while the carousel runs.

part of carousel

// Replaces the slides, which may add, remove, reorder or resize any of them. The current slide
// stays current if its id is still there. Otherwise the next slide that's left takes over, or at
// the end of a row that doesn't loop, the previous one.
export fn Carousel.set_slides(edit self, take slides: List<Slide>) fails Problem {
  claim succeeds == are_valid(old slides)
  claim if succeeds { @slides == old slides } else { identical(self, old self) }
  claim if (old slides).any(slide => slide.id == old @current()) { @keeps_current(old self) }
  claim if old @slides.size > 0 and @slides.size > 0 { @stays_in_place(old self) }
  claim if succeeds { @follows_heir(old self) }
  claim @keeps_something_seen(old self, (old self).placements())

  check_slides(slides)
  old_current = @current()
  (index, crosses_seam) = @current_among(slides)
  if crosses_seam { @lap = add_laps(@lap, 1) }
  @rearrange(slides, @track.view, index)
  if @current() != old_current { @waited = 0s }
}

// Adds a slide at an index, which may be the number of slides to put it last.
export fn Carousel.insert(edit self, index: Int, take slide: Slide) fails Problem {
  spec wanted = (old @slides)[..index] + [old slide] + (old @slides)[index..]

  claim succeeds == (0 <= index <= old @slides.size and are_valid(wanted))
  claim if succeeds { @slides == wanted } else { identical(self, old self) }
  claim if old @slides.size > 0 { @keeps_current(old self) }
  claim @keeps_something_seen(old self, (old self).placements())

  if not (0 <= index <= @slides.size) { fail :bad_index(index) }
  var slides = copy @slides
  slides.insert(index, slide)
  @set_slides(slides)
}

// Removes a slide. If it was the current one, another takes over as in `set_slides`.
export fn Carousel.remove(edit self, id: Str) fails Problem {
  claim succeeds == (old @slides).any(slide => slide.id == id)
  claim if succeeds {
    @slides == (old @slides).filter(slide => slide.id != id)
  } else {
    identical(self, old self)
  }

  claim if old @current() != id { @keeps_current(old self) }
  claim if succeeds and @slides.size > 0 { @follows_heir(old self) and @stays_in_place(old self) }
  claim @keeps_something_seen(old self, (old self).placements())

  var slides = copy @slides
  _ = slides.remove(@index_of(id))
  @set_slides(slides)
}

// Changes the visible width, and groups the slides again. The current slide stays current.
export fn Carousel.resize(edit self, view_width: Int) fails Problem {
  claim succeeds == (1 <= view_width <= max_length)
  claim if succeeds { @view_width() == view_width } else { identical(self, old self) }
  claim @keeps_current(old self)
  claim @keeps_something_seen(old self, (old self).placements())

  @rearrange(@slides, checked_view(view_width), @current_index)
}

// Returns the index in a new list of the slide that should be current, and whether that slide is in
// the next lap, as it is when the start of a loop takes over from its end.
fn Carousel.current_among(self, slides: [Slide]) -> (Size, Bool) {
  claim result.0 < max(slides.size, 1)
  claim if slides.any(slide => slide.id == @current()) { slides[result.0].id == @current() }
  claim every index, slide in @slides {
    if @is_heir(index, slides) {
      slides[result.0].id == slide.id and result.1 == (@options.loops and index < @current_index)
    }
  }

  var indexes = Map<Str, Size>()
  for index, slide in slides {
    invariant every id, at in indexes { at < index and slides[at].id == id }
    invariant every done in 0..index { indexes.has(slides[done].id) }

    indexes[slide.id] = index
  }

  prove every slide in @slides {
    indexes.has(slide.id) == slides.any(other => other.id == slide.id)
  }

  heir = @heir(indexes) else return (0, false)
  (indexes.get(@slides[heir].id) else never, @options.loops and heir < @current_index)
}

// Returns the old index of the slide that should be current, given the new index of each id.
fn Carousel.heir(self, indexes: Map<Str, Size>) -> Size? {
  claim if result is some(heir) { heir < @slides.size and indexes.has(@slides[heir].id) }
  claim every index, slide in @slides {
    if indexes.has(slide.id) {
      result is some(heir) and (heir == index or @rank_as_heir(heir) < @rank_as_heir(index))
    }
  }

  if @slides[@current_index..].find_where(slide => indexes.has(slide.id)) is some(ahead) {
    return @current_index + ahead
  }

  earlier = @slides[..@current_index]
  if @options.loops {
    earlier.find_where(slide => indexes.has(slide.id))
  } else {
    earlier.find_last_where(slide => indexes.has(slide.id))
  }
}

// Lays the row out again around the current slide. If that moves its page's stop, the view glides
// there, unless it's being dragged.
fn Carousel.rearrange(edit self, take slides: List<Slide>, view: Width, current_index: Size) {
  proved require are_valid(slides) and current_index < max(slides.size, 1)

  offset = @offset()
  old_rest = @rest_offset()
  @track = lay_out(slides, view, @options.loops)
  @slides = slides
  @current_index = current_index
  if @slides.is_empty() {
    @motion = :resting
    return
  }

  // The view stays where it was, unless an end of the row pushes it back. If an end has just pushed
  // it or let it go, a drag or a glide starts again from there, so that it doesn't stick or jump.
  start = @track.edges[current_index]
  kept = @track.confine(start + offset) - start
  is_displaced = @offset() != offset
  if edit @motion is :dragging(drag) {
    if is_displaced { drag.from = kept + drag.distance }
  } else if is_displaced or @rest_offset() != old_rest {
    @motion = glide(kept, @rest_offset(), @options.glide_time)
  }
}
