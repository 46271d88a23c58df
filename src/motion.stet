// How the view moves over time.

import ./bounds { Offset, Position }

pub type Motion = resting | gliding(Glide) | dragging(Drag)

// `travel` is how far ahead the stop was when the glide began.
pub data Glide { travel: Position, left: Duration, total: Duration } where 0s < left <= total

pub data Drag {
  // Where the row was grabbed, measured like an Offset. Edits move it along with the view, and
  // enough of them could take it any distance from the current slide.
  grabbed: Int,
  // What the pointer's distance counts from. That's the same place, until an edit lets go of an end
  // that the pointer was pulling against.
  from: Offset,
  // How far the pointer has moved to the right since it grabbed the row.
  distance: i32 = 0,
  // How far ahead the current page's stop was then.
  distance_to_stop: Int,
  // Whether an edit has removed the current slide since then.
  has_lost_current: Bool = false,
}

// Starts a glide to a stop that's this far ahead.
pub fn glide(travel: Position, time: Duration) -> Motion {
  claim every rest: Offset {
    result.offset(rest) == if time > 0s { rest - travel } else { rest }
  }

  if travel != 0 and time > 0s {
    :gliding(Glide { travel, left: time, total: time })
  } else {
    :resting
  }
}

// Returns where the view is now, given where it will rest.
pub fn Motion.offset(self, rest: Offset) -> Int {
  match self {
    :resting => rest
    :gliding(moving) => rest - moving.distance_left()
    :dragging(drag) => drag.from - drag.distance
  }
}

// The distance that's left shrinks with the cube of the time that's left, so a glide starts fast
// and ends gently.
fn Glide.distance_left(self) -> Position {
  claim min(@travel, 0) <= result <= max(@travel, 0)
  claim if @left == @total { result == @travel }

  distance = @scaled(@scaled(@scaled(@travel.abs())))
  if @travel > 0 { distance } else { -distance }
}

// Multiplies a distance by the fraction of the time that's left.
fn Glide.scaled(self, distance: Size) -> Size {
  claim result <= distance and if @left == @total { result == distance }

  distance.mul_div(@left.micros(), @total.micros(), :floor) else never
}

pub fn Motion.after(self, elapsed: Duration) -> Motion {
  proved require elapsed >= 0s

  :gliding(moving) = self else return self
  if elapsed < moving.left {
    :gliding(Glide { ..moving, left: moving.left - elapsed })
  } else {
    :resting
  }
}

// As time passes, the view neither backs away from where it will rest nor passes it.
pub proof fn time_closes_in(motion: Motion, elapsed: Duration, rest: Offset) {
  require elapsed >= 0s

  spec was = motion.offset(rest)

  claim min(was, rest) <= motion.after(elapsed).offset(rest) <= max(was, rest)

  if motion is :gliding(early) and motion.after(elapsed) is :gliding(late) {
    travel = early.travel.abs()
    scales_less(early, late, travel, travel)
    scales_less(early, late, early.scaled(travel), late.scaled(travel))
    scales_less(early, late, early.scaled(early.scaled(travel)), late.scaled(late.scaled(travel)))
  }
}

proof fn scales_less(early: Glide, late: Glide, long: Size, short: Size) {
  require late.total == early.total and late.left <= early.left and short <= long
  claim late.scaled(short) <= early.scaled(long)
}
