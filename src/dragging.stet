// Moving the row by hand. An arrow or a jump ends a drag, and the rest of that gesture is ignored.

part of carousel

// Starts a drag, when the pointer goes down. A row that's gliding is caught where it is.
export fn Carousel.grab(edit self) {
  claim @place() == (old self).place() and (@slides.is_empty() or @motion is :dragging(_))
  claim @current() == old @current() and @destination() == (old self).destination()

  if @slides.is_empty() or @motion is :dragging(_) { return }
  offset = @offset()
  @motion =
    :dragging(Drag { grabbed_at: offset, origin: offset, stop_ahead_at_grab: @distance_left() })
}

// Reports how far the pointer is to the right of where it went down, so a negative distance pulls
// later slides into view. It does nothing unless the row has been grabbed.
export fn Carousel.drag(edit self, distance: i32) {
  claim if (old self).is_dragged() { @is_dragged() } else { identical(self, old self) }
  claim @current() == old @current() and @destination() == (old self).destination()
  claim @follows_pointer(old self)

  if edit @motion is :dragging(drag) { drag.distance = distance }
}

// Ends a drag, when the pointer goes up. A swipe turns the page, and a shorter drag springs back.
export fn Carousel.release(edit self) {
  claim @motion is not :dragging(_)
  claim if not (old self).is_dragged() { identical(self, old self) }
  claim @ends_past_grab(old self)

  :dragging(drag) = @motion else return
  if Int(drag.distance).abs() >= @options.swipe_distance {
    @follow(@route_after_swipe(drag))
  } else {
    @cancel_drag()
  }
}

// Ends a drag, and returns to the current page however far it went.
export fn Carousel.cancel_drag(edit self) {
  claim @motion is not :dragging(_) and @current() == old @current() and @dot() == old @dot()
  claim if not (old self).is_dragged() { identical(self, old self) }

  if @motion is :dragging(_) { @move_to(@current_index, @section, @distance_left()) }
}

// A swipe ends at the nearest stop. But it should get somewhere, so it goes one further if that
// isn't past where the row was grabbed, or if it's the current page's stop and edits haven't made
// that a new one.
fn Carousel.route_after_swipe(self, drag: Drag) -> Route {
  proved require @slides.size > 0
  claim @track.is_stop(result.page, @position() + result.distance)
  claim result.distance.abs() < @track.length()
  claim if drag.distance < 0 and drag.grabbed_at <= @offset() {
    @offset() + result.distance > drag.grabbed_at or @track.neighbor(result.page, :forward) is none
  }

  claim if drag.distance > 0 and drag.grabbed_at >= @offset() {
    @offset() + result.distance < drag.grabbed_at or @track.neighbor(result.page, :backward) is none
  }

  direction: Direction = if drag.distance < 0 { :forward } else { :backward }
  nearest = @track.route_to_nearest(@position())
  gain = i128(@offset()) + nearest.distance - drag.grabbed_at
  is_past_grab = if direction is :forward { gain > 0 } else { gain < 0 }
  is_current_stop = nearest.distance == @distance_left()
  if is_past_grab and (not is_current_stop or @has_new_stop(drag, direction)) { return nearest }
  @track.extend(nearest, direction) else nearest
}

// Whether edits during a drag have made reaching the current page's stop count as a page turn. They
// have if they removed the current slide, or moved its stop over a tenth of the view that way.
fn Carousel.has_new_stop(self, drag: Drag, direction: Direction) -> Bool {
  moved = drag.stop_moved_by(@rest_offset())
  drag.has_lost_current or 10 * (if direction is :forward { moved } else { -moved }) > @track.view
}
