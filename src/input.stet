// What callers pass in, and why it may be refused.

import ./bounds { Length, Width, max_length }

// The id says which slide this is when the list changes. Every length is a whole number of one
// unit, such as pixels.
pub data Slide { id: Text, width: Int }

pub type Problem =
  | bad_view_width(Int)
  | bad_slide_width(Text)
  | duplicate_id(Text)
  | row_too_long
  | bad_index(Int)
  | no_such_dot(Int)
  | no_such_slide(Text)
  | bad_gap(Int)
  | bad_peek(Int)

Problem is Shown {
  fn text(self) -> Text {
    match self {
      :bad_view_width(width) => "the view's width must be from 1 to {max_length}, not {width}"
      :bad_slide_width(id) => "the width of slide {id} must be at least 1"
      :duplicate_id(id) => "two slides have the id {id}"
      :row_too_long => "the slides, with a gap after each, add up to more than {max_length}"
      :bad_index(index) => "a slide can't be inserted at index {index}"
      :no_such_dot(dot) => "there is no dot {dot}"
      :no_such_slide(id) => "no slide has the id {id}"
      :bad_gap(gap) => "the gap must be from 0 to {max_length}, not {gap}"
      :bad_peek(peek) => "the peek must be from 0 to {max_length}, not {peek}"
    }
  }
}

pub fn checked_view(width: Int) -> Width fails Problem {
  Width.of(width) else fail :bad_view_width(width)
}

pub fn check_slides(slides: [Slide], gap: Length) fails Problem {
  claim succeeds == are_valid(slides, gap)

  var ids = Set<Str>(), length = 0
  for index, slide in slides {
    invariant every id in ids { slides[..index].any(done => done.id == id) }

    if slide.width < 1 { fail :bad_slide_width(slide.id) }
    if slide.width > max_length - length - gap { fail :row_too_long }
    if ids.has(slide.id) { fail :duplicate_id(slide.id) }
    ids.add(slide.id)
    length += slide.width + gap
  }
}

pub spec fn are_valid(slides: [Slide], gap: Int) -> Bool {
  (every slide in slides { slide.width >= 1 })
    and slides.sum(slide => slide.width + gap) <= max_length
    and have_own_ids(slides)
}

pub spec fn have_own_ids(slides: [Slide]) -> Bool {
  every later in 0..slides.size {
    every earlier in 0..later { slides[earlier].id != slides[later].id }
  }
}
