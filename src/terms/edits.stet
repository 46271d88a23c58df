// Terms for what an edit does.

part of carousel

// ---- Which slide is current ----

// Whether an edit has kept the current slide, along with its page, its key and its wait.
spec fn Carousel.keeps_current(self, before: Carousel) -> Bool {
  @current() == before.current()
    and @is_on_section(before.section)
    and @keeps_lap(before.lap, before)
    and @waited == before.waited
}

// Whether an edit has made the right one of the old slides current, in the right lap, if any is
// left.
spec fn Carousel.follows_heir(self, before: Carousel) -> Bool {
  every index, slide in before.slides {
    if before.is_heir(index, @slides, @wraps()) {
      crosses_seam = @wraps() and index < before.current_index
      @current() == slide.id and @keeps_lap(before.lap + if crosses_seam { 1 } else { 0 }, before)
    }
  }
}

// Whether the slide at an index is the one to be current once the slides are replaced. It's the
// first that's left, going on from the current slide, and then around if the new row loops, or else
// back.
spec fn Carousel.is_heir(self, index: Size, slides: [Slide], loops: Bool) -> Bool {
  index < @slides.size
    and slides.any(slide => slide.id == @slides[index].id)
    and every other, rival in @slides {
      if @rank_as_heir(other, loops) < @rank_as_heir(index, loops) {
        not slides.any(slide => slide.id == rival.id)
      }
    }
}

spec fn Carousel.rank_as_heir(self, index: Size, loops: Bool) -> Int {
  if index >= @current_index { return index - @current_index }
  if loops { @slides.size - @current_index + index } else { @slides.size - 1 - index }
}

// Whether the current slide is on this one of its pages, or on its last if it has no such page.
spec fn Carousel.is_on_section(self, section: Int) -> Bool {
  @slides.is_empty() or @section == min(section, @track.sections_of(@current_index) - 1)
}

// ---- Which copy is held still ----

// Whether an edit has held the right copy still, given those that were drawn, and hasn't ended a
// drag.
spec fn Carousel.holds_right_copy(self, before: Carousel, drawn: [Placement]) -> Bool {
  if before.slides.is_empty() or @slides.is_empty() { return true }
  @is_dragged() == before.is_dragged()
    and if before.watches_survivor(drawn, @slides) {
      every placed in drawn {
        if before.should_hold(placed, drawn, @slides) { @keeps_copy(placed) }
      }
    } else {
      @stays_in_place(before) or @may_have_skipped_laps(before)
    }
}

// Whether an edit during a drag or a glide has kept any drawn copy at all, if one survives. This
// follows from `holds_right_copy`, so it's claimed only once, to catch a slip in `should_hold` that
// chose nothing.
spec fn Carousel.holds_some_copy(self, before: Carousel, drawn: [Placement]) -> Bool {
  if before.watches_survivor(drawn, @slides) { drawn.any(placed => @keeps_copy(placed)) }
}

// Whether there's a drag or a glide, and one of the drawn copies survives in a new list.
spec fn Carousel.watches_survivor(self, drawn: [Placement], slides: [Slide]) -> Bool {
  @motion is not :resting and drawn.any(placed => survives(placed, slides))
}

// Whether a drawn copy survives, and is the current slide's or else the leftmost that does.
spec fn Carousel.should_hold(self, placed: Placement, drawn: [Placement], slides: [Slide]) -> Bool {
  survives(placed, slides)
    and (@is_current_copy(placed) or every rival in drawn {
      if survives(rival, slides) { not @is_current_copy(rival) and placed.x <= rival.x }
    })
}

spec fn survives(placed: Placement, slides: [Slide]) -> Bool {
  slides.any(slide => slide.id == placed.id)
}

spec fn Carousel.is_current_copy(self, placed: Placement) -> Bool {
  placed.index == @current_index and placed.lap == @lap
}

// Whether a copy that was drawn before an edit still has its id, lap and x.
spec fn Carousel.keeps_copy(self, placed: Placement) -> Bool {
  any index, slide in @slides {
    slide.id == placed.id and @has_copy_at(index, placed.lap, placed.x)
  }
}

// Whether an edit has left the current slide's copy where it was on screen, or put the one that
// took over where its page was, as far as the row's ends allow. Without glides, a view that isn't
// dragged is at its stop at once.
spec fn Carousel.stays_in_place(self, before: Carousel) -> Bool {
  if not @wraps() and @lap != before.lap { return false }
  if @is_dragged() or @options.glide_time > 0s {
    x = if @current() == before.current() {
      before.x_of(before.current_index, before.lap)
    } else {
      before.x_of_section()
    }

    @has_copy_at(@current_index, @lap, x)
  } else {
    @place() == @destination()
  }
}

// Where on screen the current page of a wide slide begins, or else the current slide.
spec fn Carousel.x_of_section(self) -> Int {
  slide = @slides.get(@current_index) else return 0
  @x_of(@current_index, @lap) + section_start(slide.width, @track.view, @section)
}

// Whether a copy of a slide is at an x, or as near to it as the row's ends allow.
spec fn Carousel.has_copy_at(self, index: Size, lap: Int, x: Int) -> Bool {
  at_start = @track.edges[index] - @track.earliest
  at_end = @track.edges[index] - @track.farthest
  @x_of(index, lap) == if @wraps() { x } else { min(max(x, at_end), at_start) }
}

// ---- Which lap the current slide is in ----

// Whether an edit has left the current slide in this lap, or had one of three reasons not to.
spec fn Carousel.keeps_lap(self, lap: Int, before: Carousel) -> Bool {
  @lap == lap
    or @may_have_skipped_laps(before)
    or @may_have_joined_laps(before)
    or @has_reordered_loop(before)
}

// Whether an edit has left a moving view so far from the current slide that laps aren't counted.
spec fn Carousel.may_have_skipped_laps(self, before: Carousel) -> Bool {
  before.motion is not :resting and @position().abs() >= horizon
}

// Whether an edit to a moving loop has given it ends, which puts every slide in the held copy's
// lap.
spec fn Carousel.may_have_joined_laps(self, before: Carousel) -> Bool {
  before.motion is not :resting and before.wraps() and not @wraps()
}

// Whether an edit has changed the order of a moving loop's slides.
spec fn Carousel.has_reordered_loop(self, before: Carousel) -> Bool {
  before.motion is not :resting and @wraps() and reorders(before.slides, @slides)
}

// Whether two slides that are in both lists have changed order.
spec fn reorders(before: [Slide], after: [Slide]) -> Bool {
  opaque

  any later in 0..before.size {
    any earlier in 0..later { comes_before(before[later].id, before[earlier].id, after) }
  }
}

spec fn comes_before(first: Str, second: Str, slides: [Slide]) -> Bool {
  any later in 0..slides.size {
    any earlier in 0..later { slides[earlier].id == first and slides[later].id == second }
  }
}

// Whether an edit that reordered a moving loop, and had a drawn copy to hold, has left the current
// copy within half a lap of where the one before was on screen. A tie takes the later.
spec fn Carousel.takes_nearest_copy(self, before: Carousel, drawn: [Placement]) -> Bool {
  if @has_reordered_loop(before) and before.watches_survivor(drawn, @slides) {
    shift = before.offset() - @offset()
    -@track.length() < 2 * shift <= @track.length() or @may_have_skipped_laps(before)
  }
}

// Whether a lap has the copy of a slide that's nearest to an x, when another copy is at a tile.
spec fn is_nearest_lap(lap: Int, index: Size, x: Int, tile: Tile, row: Track) -> Bool {
  if index >= row.slide_count() or tile.slide >= row.slide_count() { return false }
  found = tile.x + (lap - tile.lap) * row.length() + row.edges[index] - row.edges[tile.slide]
  -row.length() < 2 * (found - x) <= row.length()
}

// ---- What the steps of an edit pass on ----

// Whether a map has the index of each of these slides by its id, and nothing else.
spec fn is_index_of(indexes: Map<Str, Size>, slides: [Slide]) -> Bool {
  (every id, index in indexes { index < slides.size and slides[index].id == id })
    and every slide in slides { indexes.has(slide.id) }
}

// Whether these indexes lead from each slide of one list to the same slide in another.
spec fn NewIndexes.lead(self, before: [Slide], after: [Slide]) -> Bool {
  if self is :by_id(by_id) { is_index_of(by_id, after) } else { before == after }
}

// Whether a track has this slide and section, and can have this lap.
spec fn Current.is_in(self, row: Track) -> Bool {
  @index < row.slide_count()
    and @section < row.sections_of(@index)
    and (@lap == 0 or (@lap == 1 and row.loops))
}

// Whether a tile stands for a drawn copy in a new list.
spec fn Carousel.is_tile_of(self, placed: Placement, tile: Tile, slides: [Slide]) -> Bool {
  slides.get(tile.slide)?.id == placed.id and tile.lap == placed.lap - @lap and tile.x == placed.x
}
