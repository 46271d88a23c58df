// Terms for how the view moves.

part of carousel

// ---- Arrows, jumps and glides ----

// Whether nothing has changed but where the view is, which page is current, and the wait.
spec fn Carousel.only_moves(self, before: Carousel) -> Bool {
  @is_unedited_since(before) and @viewer == before.viewer
}

// Whether the view is still where it was before. Without glides, it's at its stop at once.
spec fn Carousel.sets_off_from(self, before: Carousel) -> Bool {
  @place() == if @options.glide_time > 0s { before.place() } else { @destination() }
}

// Whether the view is bound for the current page's stop, with a whole wait to come. If that stop
// was this distance away, and less than a lap, the view goes just that far.
spec fn Carousel.has_set_off(self, distance: Int, before: Carousel) -> Bool {
  dot = @dot() else return false
  @only_moves(before)
    and not @is_dragged()
    and @waited == 0s
    and if @track.is_stop(dot, before.position() + distance) and distance.abs() < @track.length() {
      @destination() == before.place() + distance and @sets_off_from(before)
    }
}

// Whether the view has set off for the page beside, whose first slide is now current. From rest, it
// goes in the given direction and by less than a lap. If there's no such page, nothing has changed.
spec fn Carousel.has_turned(self, direction: Direction, before: Carousel) -> Bool {
  if not before.has_page_beside(direction) { return identical(self, before) }
  from = before.dot() else return false
  last = @dot_count() - 1
  travel = @destination() - before.destination()
  (dot, progress) = match direction {
    :forward => (if from < last { from + 1 } else { 0 }, travel)
    :backward => (if from > 0 { from - 1 } else { last }, -travel)
  }

  @dot() == dot
    and @current_index == @track.page(dot).first
    and not @is_dragged()
    and if before.motion is :resting { 0 < progress < @track.length() and @sets_off_from(before) }
}

// Whether the view sets off from where it was before, and on a loop has at most half a lap to go.
spec fn Carousel.takes_shorter_way(self, before: Carousel) -> Bool {
  travel = @destination() - before.place()
  @sets_off_from(before) and (not @wraps() or -@track.length() < 2 * travel <= @track.length())
}

// Whether the view is bound for the same stop as before, and hasn't backed away from it or passed
// it.
spec fn Carousel.has_closed_in(self, before: Carousel) -> Bool {
  goal = before.destination()
  @destination() == goal and min(before.place(), goal) <= @place() <= max(before.place(), goal)
}

// ---- Drags ----

// How far forward the row has moved since it was grabbed.
spec fn Carousel.dragged_by(self) -> Int {
  if @motion is :dragging(drag) { @offset() - drag.grabbed_at } else { 0 }
}

// Whether some distance of the pointer's, which is an i32, would put the view within the row's
// ends.
spec fn can_pull_back(drag: Drag, row: Track, current: Size) -> Bool {
  edge = row.edges.get(current) else return false
  row.earliest - max_length - 1 <= edge + drag.origin <= row.farthest + max_length
}

// Whether the row has gone the pointer's way or stood still, and just that has counted as movement.
spec fn Carousel.follows_pointer(self, before: Carousel) -> Bool {
  :dragging(was) = before.motion else return true
  :dragging(drag) = @motion else return false
  pull = was.distance - drag.distance
  step = @place() - before.place()
  min(pull, 0) <= step <= max(pull, 0) and @dragged_by() == before.dragged_by() + step
}

// Whether a swipe is bound for somewhere past where the row was grabbed, unless the row had been
// dragged the other way, or there's no page beyond.
spec fn Carousel.ends_past_grab(self, before: Carousel) -> Bool {
  :dragging(drag) = before.motion else return true
  gain = before.dragged_by() + @destination() - before.place()
  if drag.distance <= -@options.swipe_distance and before.dragged_by() >= 0 {
    gain > 0 or not @has_page_beside(:forward)
  } else if drag.distance >= @options.swipe_distance and before.dragged_by() <= 0 {
    gain < 0 or not @has_page_beside(:backward)
  } else {
    true
  }
}

// ---- Paging through a lap, in proved.stet ----

// How many presses of the next arrow would reach a dot, if the row looped.
pub spec fn Carousel.presses_to(self, dot: Int) -> Int {
  ahead = dot - (@dot() else 0)
  if ahead >= 0 { ahead } else { ahead + @dot_count() }
}

// The dot of the page that has this point of a slide.
pub spec fn Carousel.dot_showing(self, index: Size, point: Size) -> Size {
  require index < @slides.size and point < @slides[index].width
  claim result < @dot_count()

  @track.page_of(index, section_at(@track.width_of(index), @track.view, point))
}
