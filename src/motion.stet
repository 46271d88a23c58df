// How the view moves over time.

import ./bounds { Offset, Position }

pub type Motion = resting | gliding(Glide) | dragging(Drag)

// `travel` is how far ahead the stop was when the glide began.
pub data Glide { travel: Position, left: Duration, total: Duration } where 0s < left <= total

// A drag lasts from the grab until the release. Its places are measured from the current slide.
pub data Drag {
  // Where the view was at the grab. An edit moves this along with the view, so that the two stay as
  // far apart. Enough edits could take it any distance from the current slide.
  grabbed_at: Int,
  // Where the view would be if `distance` were 0. It's `grabbed_at`, until an edit lets go of an
  // end that the pointer was pulling against.
  origin: Offset,
  // How far the pointer has moved to the right since the grab.
  distance: i32 = 0,
  // How far the current page's stop was ahead of `grabbed_at` at the grab. This never changes.
  stop_ahead_at_grab: Int,
  // Whether an edit has removed the current slide since the grab.
  has_lost_current: Bool = false,
}

// Returns how far forward edits have moved the current page's stop on screen since the grab, given
// where that stop is now. The pointer moves neither the stop nor `grabbed_at`, so any change in the
// distance between them came from edits.
pub fn Drag.stop_moved_by(self, stop: Offset) -> i128 {
  stop_ahead_now = i128(stop) - @grabbed_at
  stop_ahead_now - @stop_ahead_at_grab
}

// Starts a glide to a stop that's this far ahead.
pub fn glide(travel: Position, time: Duration) -> Motion {
  claim every rest: Offset {
    result.offset(rest) == if time > 0s { rest - travel } else { rest }
  }

  if travel != 0 and time > 0s {
    :gliding(Glide { travel, left: time, total: time })
  } else {
    :resting
  }
}

// Returns where the view is now, given where it will rest.
pub fn Motion.offset(self, rest: Offset) -> Int {
  match self {
    :resting => rest
    :gliding(moving) => rest - moving.distance_left()
    :dragging(drag) => drag.origin - drag.distance
  }
}

// The distance that's left shrinks with the cube of the time that's left, so a glide starts fast
// and ends gently.
fn Glide.distance_left(self) -> Position {
  claim min(@travel, 0) <= result <= max(@travel, 0)
  claim if @left == @total { result == @travel }

  distance = @scaled(@scaled(@scaled(@travel.abs())))
  if @travel > 0 { distance } else { -distance }
}

// Multiplies a distance by the fraction of the time that's left.
fn Glide.scaled(self, distance: Size) -> Size {
  claim result <= distance and if @left == @total { result == distance }

  distance.mul_div(@left.micros(), @total.micros(), :floor) else never
}

pub fn Motion.after(self, elapsed: Duration) -> Motion {
  proved require elapsed >= 0s

  :gliding(moving) = self else return self
  if elapsed < moving.left {
    :gliding(Glide { ..moving, left: moving.left - elapsed })
  } else {
    :resting
  }
}

// As time passes, the view neither backs away from where it will rest nor passes it.
pub proof fn time_closes_in(motion: Motion, elapsed: Duration, rest: Offset) {
  require elapsed >= 0s

  spec was = motion.offset(rest)

  claim min(was, rest) <= motion.after(elapsed).offset(rest) <= max(was, rest)

  if motion is :gliding(early) and motion.after(elapsed) is :gliding(late) {
    travel = early.travel.abs()
    scales_less(early, late, travel, travel)
    scales_less(early, late, early.scaled(travel), late.scaled(travel))
    scales_less(early, late, early.scaled(early.scaled(travel)), late.scaled(late.scaled(travel)))
  }
}

proof fn scales_less(early: Glide, late: Glide, long: Size, short: Size) {
  require late.total == early.total and late.left <= early.left and short <= long
  claim late.scaled(short) <= early.scaled(long)
}
