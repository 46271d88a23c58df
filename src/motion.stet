// How the view moves over time.

import ./track { max_length }

// How far the view's left edge is past the current slide's. Motion is measured from that slide, and
// not from the start of the row, so that the slide doesn't jump when others come or go. A glide
// starts at most a lap from its stop, and that's at most a lap from the slide.
pub type Offset = Int where -2 * max_length <= it <= 2 * max_length

pub type Motion = resting | gliding(Glide) | dragging(Drag)

pub data Glide { from: Offset, left: Duration, total: Duration } where 0s < left <= total

// `distance` is how far the pointer has moved to the right since it grabbed the row.
pub data Drag { from: Offset, distance: i32 = 0 }

// Starts a glide to the offset where the view will rest.
pub fn glide(from: Offset, rest: Offset, time: Duration) -> Motion {
  claim result.offset(rest) == if time > 0s { from } else { rest }

  if from != rest and time > 0s {
    :gliding(Glide { from, left: time, total: time })
  } else {
    :resting
  }
}

// Returns where the view is now, given where it will rest.
pub fn Motion.offset(self, rest: Offset) -> Int {
  match self {
    :resting => rest
    :gliding(moving) => moving.offset(rest)
    :dragging(drag) => drag.from - drag.distance
  }
}

// The distance that's left shrinks with the cube of the time that's left, so a glide starts fast
// and ends gently.
fn Glide.offset(self, rest: Offset) -> Offset {
  claim min(@from, rest) <= result <= max(@from, rest)
  claim if @left == @total { result == @from }

  distance = @scaled(@scaled(@scaled((@from - rest).abs())))
  if @from < rest { rest - distance } else { rest + distance }
}

// Multiplies a distance by the fraction of the time that's left.
fn Glide.scaled(self, distance: Size) -> Size {
  claim result <= distance and if @left == @total { result == distance }

  distance.mul_div(@left.micros(), @total.micros(), :floor) else never
}

pub fn Motion.after(self, elapsed: Duration) -> Motion {
  proved require elapsed >= 0s

  :gliding(moving) = self else return self
  if elapsed < moving.left {
    :gliding(Glide { ..moving, left: moving.left - elapsed })
  } else {
    :resting
  }
}

// As time passes, the view neither backs away from where it will rest nor passes it.
pub proof fn time_closes_in(motion: Motion, elapsed: Duration, rest: Offset) {
  require elapsed >= 0s

  spec was = motion.offset(rest)

  claim min(was, rest) <= motion.after(elapsed).offset(rest) <= max(was, rest)

  if motion is :gliding(early) and motion.after(elapsed) is :gliding(late) {
    gap = (early.from - rest).abs()
    scales_less(early, late, gap, gap)
    scales_less(early, late, early.scaled(gap), late.scaled(gap))
    scales_less(early, late, early.scaled(early.scaled(gap)), late.scaled(late.scaled(gap)))
  }
}

proof fn scales_less(early: Glide, late: Glide, long: Size, short: Size) {
  require late.total == early.total and late.left <= early.left and short <= long
  claim late.scaled(short) <= early.scaled(long)
}
