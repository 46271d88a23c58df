// The terms that the carousel's claims are written in. None of this is compiled.

part of carousel

// Whether a track has the widths of these slides.
spec fn measures(row: Track, slides: [Slide]) -> Bool {
  row.slide_count() == slides.size
    and every index, slide in slides { row.width_of(index) == slide.width }
}

// Whether a track is laid out as the options ask.
spec fn obeys(row: Track, options: Options) -> Bool {
  row.layout == Layout { gap: options.gap, peek: options.peek, centered: options.centered }
    and row.loops == (options.loops and row.length() - options.gap > row.view)
}

// Whether a motion has the view within the row's ends, and at most a lap beyond the horizon.
spec fn is_on_track(moving: Motion, row: Track, current: Size, section: Size) -> Bool {
  if current >= row.slide_count() or section >= row.sections_of(current) { return false }
  start = row.edges[current]
  position = start + moving.offset(row.page(row.page_of(current, section)).stop - start)
  if row.loops {
    position.abs() < horizon + row.length()
  } else {
    row.earliest <= position <= row.farthest
  }
}

// Whether a map has the index of each of these slides by its id, and nothing else.
spec fn is_index_of(indexes: Map<Str, Size>, slides: [Slide]) -> Bool {
  (every id, index in indexes { index < slides.size and slides[index].id == id })
    and every slide in slides { indexes.has(slide.id) }
}

spec fn Carousel.fits(self) -> Bool { @track.length() - @options.gap <= @view_width() }

// Whether the row behaves as a loop.
pub spec fn Carousel.wraps(self) -> Bool { @options.loops and not @fits() }

// Where the view is, and where it will rest, counting all the laps so far.
spec fn Carousel.place(self) -> Int { @lap * @track.length() + @position() }
spec fn Carousel.destination(self) -> Int { @lap * @track.length() + @stop() }

// How far a copy of a slide is from the view's left edge.
spec fn Carousel.x_of(self, index: Size, lap: Int) -> Int {
  lap * @track.length() + @track.edges[index] - @place()
}

// Whether a copy of a slide is at an x, or as near to it as the row's ends allow.
spec fn Carousel.has_copy_at(self, index: Size, lap: Int, x: Int) -> Bool {
  at_start = @track.edges[index] - @track.earliest
  at_end = @track.edges[index] - @track.farthest
  @x_of(index, lap) == if @wraps() { x } else { min(max(x, at_end), at_start) }
}

// Whether a copy that was drawn before an edit still has its id, lap and x.
spec fn Carousel.keeps_copy(self, placed: Placement) -> Bool {
  any index, slide in @slides {
    slide.id == placed.id and @has_copy_at(index, placed.lap, placed.x)
  }
}

spec fn Carousel.has_slide_of(self, placed: Placement) -> Bool {
  @slides.any(slide => slide.id == placed.id)
}

// Whether an edit during a drag or a glide has kept one of the copies that were drawn, if it could.
spec fn Carousel.keeps_something_seen(self, before: Carousel, drawn: [Placement]) -> Bool {
  if before.motion is not :resting and drawn.any(placed => @has_slide_of(placed)) {
    drawn.any(placed => @keeps_copy(placed))
  }
}

// Where on screen the current page of a wide slide begins, or else the current slide.
spec fn Carousel.x_of_section(self) -> Int {
  slide = @slides.get(@current_index) else return 0
  @x_of(@current_index, @lap) + section_start(slide.width, @track.view, @section)
}

// Whether an edit has left the current slide's copy where it was on screen, or put the one that
// took over where its page was, as far as the row's ends allow. Without glides, a view that isn't
// dragged is at its stop at once.
spec fn Carousel.stays_in_place(self, before: Carousel) -> Bool {
  if not @wraps() and @lap != before.lap { return false }
  if @is_dragged() or @options.glide_time > 0s {
    x = if @current() == before.current() {
      before.x_of(before.current_index, before.lap)
    } else {
      before.x_of_section()
    }

    @has_copy_at(@current_index, @lap, x)
  } else {
    @place() == @destination()
  }
}

// Whether an edit has held the right copy still, given those that were drawn, and hasn't ended a
// drag.
spec fn Carousel.holds_picture(self, before: Carousel, drawn: [Placement]) -> Bool {
  if before.slides.is_empty() or @slides.is_empty() { return true }
  @is_dragged() == before.is_dragged()
    and if before.motion is not :resting and drawn.any(placed => @has_slide_of(placed)) {
      every placed in drawn {
        if @is_to_hold(placed, before, drawn) { @keeps_copy(placed) }
      }
    } else {
      @stays_in_place(before) or @may_have_skipped_laps(before)
    }
}

// Whether a drawn copy survives an edit, and is the current slide's or else the leftmost that does.
spec fn Carousel.is_to_hold(self, placed: Placement, before: Carousel, drawn: [Placement]) -> Bool {
  @has_slide_of(placed)
    and (before.is_current_copy(placed) or every rival in drawn {
      if @has_slide_of(rival) { not before.is_current_copy(rival) and placed.x <= rival.x }
    })
}

spec fn Carousel.is_current_copy(self, placed: Placement) -> Bool {
  placed.index == @current_index and placed.lap == @lap
}

// Whether an edit has left a moving view so far from the current slide that laps aren't counted.
spec fn Carousel.may_have_skipped_laps(self, before: Carousel) -> Bool {
  before.motion is not :resting and @position().abs() >= horizon
}

// Whether an edit to a moving loop has given it ends, which puts every slide in the held copy's
// lap.
spec fn Carousel.may_have_joined_laps(self, before: Carousel) -> Bool {
  before.motion is not :resting and before.wraps() and not @wraps()
}

// Whether two slides that are in both lists have changed order.
spec fn reorders(before: [Slide], after: [Slide]) -> Bool {
  opaque

  any later in 0..before.size {
    any earlier in 0..later { comes_before(before[later].id, before[earlier].id, after) }
  }
}

spec fn comes_before(first: Str, second: Str, slides: [Slide]) -> Bool {
  any later in 0..slides.size {
    any earlier in 0..later { slides[earlier].id == first and slides[later].id == second }
  }
}

// Whether an edit has changed the order of a moving loop's slides.
spec fn Carousel.has_reordered_loop(self, before: Carousel) -> Bool {
  before.motion is not :resting and @wraps() and reorders(before.slides, @slides)
}

// Whether such an edit, if it had a drawn copy to hold, has left the current copy within half a lap
// of where the one before was on screen. A tie takes the later.
spec fn Carousel.takes_nearest_copy(self, before: Carousel, drawn: [Placement]) -> Bool {
  if @has_reordered_loop(before) and drawn.any(placed => @has_slide_of(placed)) {
    shift = before.offset() - @offset()
    -@track.length() < 2 * shift <= @track.length() or @may_have_skipped_laps(before)
  }
}

// Whether a lap has the copy of a slide that's nearest to an x, when another copy is so placed.
spec fn is_nearest_lap(
  lap: Int,
  index: Size,
  x: Int,
  placed: Placement,
  slides: [Slide],
  row: Track,
) -> Bool {
  opaque

  measures(row, slides) and index < slides.size and every at, slide in slides {
    found = placed.x + (lap - placed.lap) * row.length() + row.edges[index] - row.edges[at]
    if slide.id == placed.id { -row.length() < 2 * (found - x) <= row.length() }
  }
}

// Whether an edit has left the current slide in this lap, unless it had a reason not to.
spec fn Carousel.is_in_lap(self, lap: Int, before: Carousel) -> Bool {
  @lap == lap or @may_have_skipped_laps(before) or @may_have_joined_laps(before)
}

// The same, except that a reordered loop may head for another copy.
spec fn Carousel.keeps_lap(self, lap: Int, before: Carousel) -> Bool {
  @is_in_lap(lap, before) or @has_reordered_loop(before)
}

// Whether the current slide is on this one of its pages, or on its last if it has no such page.
spec fn Carousel.is_on_section(self, section: Int) -> Bool {
  @slides.is_empty() or @section == min(section, @track.sections_of(@current_index) - 1)
}

// Whether an edit has kept the current slide, along with its page, its key and its wait.
spec fn Carousel.keeps_current(self, before: Carousel) -> Bool {
  @current() == before.current()
    and @is_on_section(before.section)
    and @keeps_lap(before.lap, before)
    and @waited == before.waited
}

// Whether an edit has made the right one of the old slides current, in the right lap, if any is
// left.
spec fn Carousel.follows_heir(self, before: Carousel) -> Bool {
  every index, slide in before.slides {
    if before.is_heir(index, @slides, @wraps()) {
      crosses_seam = @wraps() and index < before.current_index
      @current() == slide.id and @keeps_lap(before.lap + if crosses_seam { 1 } else { 0 }, before)
    }
  }
}

// Whether the slide at an index is the one to be current once the slides are replaced. It's the
// first that's left, going on from the current slide, and then around if the new row loops, or else
// back.
spec fn Carousel.is_heir(self, index: Size, slides: [Slide], loops: Bool) -> Bool {
  index < @slides.size
    and slides.any(slide => slide.id == @slides[index].id)
    and every other, rival in @slides {
      if @rank_as_heir(other, loops) < @rank_as_heir(index, loops) {
        not slides.any(slide => slide.id == rival.id)
      }
    }
}

spec fn Carousel.rank_as_heir(self, index: Size, loops: Bool) -> Int {
  if index >= @current_index { return index - @current_index }
  if loops { @slides.size - @current_index + index } else { @slides.size - 1 - index }
}

// Whether the view is still where it was before. Without glides, it's at its stop at once.
spec fn Carousel.sets_off_from(self, before: Carousel) -> Bool {
  @place() == if @options.glide_time > 0s { before.place() } else { @destination() }
}

// Whether nothing has changed but where the view is, which page is current, and the wait.
spec fn Carousel.only_moves(self, before: Carousel) -> Bool {
  @is_unedited_since(before) and @viewer == before.viewer
}

// Whether the view is bound for the current page's stop, with a whole wait to come. If that stop
// was this distance away, and less than a lap, the view goes just that far.
spec fn Carousel.has_set_off(self, distance: Int, before: Carousel) -> Bool {
  dot = @dot() else return false
  @only_moves(before)
    and not @is_dragged()
    and @waited == 0s
    and if @track.is_stop(dot, before.position() + distance) and distance.abs() < @track.length() {
      @destination() == before.place() + distance and @sets_off_from(before)
    }
}

// Whether the view sets off from where it was before, and on a loop has at most half a lap to go.
spec fn Carousel.takes_shorter_way(self, before: Carousel) -> Bool {
  travel = @destination() - before.place()
  @sets_off_from(before) and (not @wraps() or -@track.length() < 2 * travel <= @track.length())
}

// Whether the view is bound for the same stop as before, and hasn't backed away from it or passed
// it.
spec fn Carousel.has_closed_in(self, before: Carousel) -> Bool {
  goal = before.destination()
  @destination() == goal and min(before.place(), goal) <= @place() <= max(before.place(), goal)
}

// Whether the view has set off for the page beside, whose first slide is now current. From rest, it
// goes in the given direction and by less than a lap. If there's no such page, nothing has changed.
spec fn Carousel.has_turned(self, direction: Direction, before: Carousel) -> Bool {
  if not before.has_page_beside(direction) { return identical(self, before) }
  from = before.dot() else return false
  last = @dot_count() - 1
  travel = @destination() - before.destination()
  (dot, progress) = match direction {
    :forward => (if from < last { from + 1 } else { 0 }, travel)
    :backward => (if from > 0 { from - 1 } else { last }, -travel)
  }

  @dot() == dot
    and @current_index == @track.page(dot).first
    and not @is_dragged()
    and if before.motion is :resting { 0 < progress < @track.length() and @sets_off_from(before) }
}

// How far forward the row has moved since it was grabbed.
spec fn Carousel.dragged_by(self) -> Int {
  if @motion is :dragging(drag) { @offset() - drag.grabbed } else { 0 }
}

// Whether the row has gone the pointer's way or stood still, and just that has counted as movement.
spec fn Carousel.follows_pointer(self, before: Carousel) -> Bool {
  :dragging(was) = before.motion else return true
  :dragging(drag) = @motion else return false
  pull = was.distance - drag.distance
  step = @place() - before.place()
  min(pull, 0) <= step <= max(pull, 0) and @dragged_by() == before.dragged_by() + step
}

// Whether a swipe is bound for somewhere past where the row was grabbed, unless the row had been
// dragged the other way, or there's no page beyond.
spec fn Carousel.ends_past_grab(self, before: Carousel) -> Bool {
  :dragging(drag) = before.motion else return true
  gain = before.dragged_by() + @destination() - before.place()
  if drag.distance <= -@options.swipe_distance and before.dragged_by() >= 0 {
    gain > 0 or not @has_page_beside(:forward)
  } else if drag.distance >= @options.swipe_distance and before.dragged_by() <= 0 {
    gain < 0 or not @has_page_beside(:backward)
  } else {
    true
  }
}

pub spec fn Carousel.is_at_rest(self) -> Bool { @motion is :resting }
pub spec fn Carousel.is_dragged(self) -> Bool { @motion is :dragging(_) }

// Whether automatic advance has to yield to the viewer.
spec fn Carousel.must_yield(self) -> Bool {
  @viewer.is_pointing or @viewer.is_focused or @viewer.has_paused or @is_dragged()
}

// Whether one of the reasons for automatic advance not to run applies.
spec fn Carousel.has_reason(self, reason: Autoplay) -> Bool {
  match reason {
    :running => false
    :off => @options.advance_every is none
    :paused => @viewer.has_paused
    :dragging => @is_dragged()
    :focused => @viewer.is_focused
    :pointed_at => @viewer.is_pointing
    :finished => not @has_page_beside(:forward)
  }
}

spec fn Carousel.has_page_beside(self, direction: Direction) -> Bool {
  dot = @dot() else return false
  if @wraps() { return @dot_count() > 1 }
  if direction is :forward { dot + 1 < @dot_count() } else { dot > 0 }
}

// Whether nothing has changed but the viewer, and the wait if the viewer is there.
spec fn Carousel.only_notes(self, viewer: Viewer, before: Carousel) -> Bool {
  waited = if viewer == Viewer {} { before.waited } else { 0s }
  identical(self, Carousel { ..before, viewer, waited })
}

// Whether a placement describes one of the slides truly, and some of it is in view.
spec fn Carousel.is_true_copy(self, placed: Placement) -> Bool {
  @slides.get(placed.index) is some(slide)
    and placed.id == slide.id
    and placed.width == slide.width
    and placed.x == @x_of(placed.index, placed.lap)
    and -slide.width < placed.x < @view_width()
    and placed.is_fully_visible == (0 <= placed.x <= @view_width() - slide.width)
}

// Whether placements have the slides in order, exactly the gap apart.
spec fn Carousel.is_spaced_in(self, drawn: [Placement]) -> Bool {
  opaque

  every at in 1..drawn.size {
    drawn[at].x == drawn[at - 1].x + drawn[at - 1].width + @options.gap
      and drawn[at].index == (drawn[at - 1].index + 1) % @slides.size
  }
}

// Whether placements leave at most a gap blank at each side of the view. There may only be none if
// the whole view is inside a gap.
spec fn Carousel.is_filled_by(self, drawn: [Placement]) -> Bool {
  opaque

  last = drawn.last() else return @track.shows_only_a_gap(@position())
  drawn[0].x <= @options.gap and last.x + last.width + @options.gap >= @view_width()
}

// Whether placements show each slide exactly once, in order and in full.
spec fn Carousel.is_shown_once_by(self, drawn: [Placement]) -> Bool {
  opaque

  drawn.size == @slides.size
    and every index, placed in drawn { placed.index == index and placed.is_fully_visible }
}

// Whether placements have each slide of the current lap that starts in view, and begin with the one
// that's at the view's left edge.
spec fn Carousel.leaves_none_out(self, drawn: [Placement]) -> Bool {
  opaque

  every index, slide in @slides {
    x = @track.edges[index] - @position()
    (if 0 <= x < @view_width() { drawn.any(placed => placed.index == index and placed.x == x) })
      and if -slide.width < x <= 0 {
        drawn.size > 0 and drawn[0].index == index and drawn[0].x == x
      }
  }
}

// Whether placements show in full each slide of the current page that fits the view.
spec fn Carousel.has_page_shown_by(self, drawn: [Placement]) -> Bool {
  opaque

  every index, slide in @slides {
    if @dot() == @track.page_of(index, 0) and slide.width <= @view_width() {
      drawn.any(placed => placed.index == index and placed.is_fully_visible)
    }
  }
}

// Whether placements show the current section, if the current slide has several.
spec fn Carousel.has_section_shown_by(self, drawn: [Placement]) -> Bool {
  opaque

  slide = @slides.get(@current_index) else return true
  start = section_start(slide.width, @track.view, @section)
  @track.sections_of(@current_index) == 1
    or (drawn.first() is some(placed) and placed.index == @current_index and placed.x == -start)
}

// Whether the current page is where the peek and centering put it.
spec fn Carousel.rests_by_layout(self) -> Bool {
  dot = @dot() else return true
  page = @track.page(dot)
  @track.rests_at(page, @x_of(page.first, @lap))
}

// Whether the slides, the view's width and the options are all as they were.
pub spec fn Carousel.is_unedited_since(self, before: Carousel) -> Bool {
  @slides == before.slides and identical(@track, before.track) and @options == before.options
}

// How many presses of the next arrow would reach a dot, if the row looped.
pub spec fn Carousel.presses_to(self, dot: Int) -> Int {
  ahead = dot - (@dot() else 0)
  if ahead >= 0 { ahead } else { ahead + @dot_count() }
}

// The dot of the page that has this point of a slide.
pub spec fn Carousel.dot_showing(self, index: Size, point: Size) -> Size {
  require index < @slides.size and point < @slides[index].width
  claim result < @dot_count()

  @track.page_of(index, section_at(@track.width_of(index), @track.view, point))
}
