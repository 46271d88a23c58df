// The machinery for generated sessions, in which any call can follow any other. A test in any file
// can take a Session as its parameter.

import carousel { Carousel, Options }
import ./calls { Layout, SlideWidth, Step, ViewWidth, perform }
import ./helpers { lettered }
import ./model { Model }

pub type Reach = Size where it <= 4

pub data Session {
  widths: [SlideWidth; 6],
  count: u8,
  view: ViewWidth,
  loops: Bool,
  glides: Bool,
  preload_pages: Reach,
  steps: List<Step>,
  // This is optional so that many sessions have the default layout.
  layout: Layout? = none,
}

pub const interval = 200ms

pub fn Session.start(self) -> Carousel {
  slides = lettered(@widths[..6 - @count % 7].map(width => Int(width)))
  layout = @layout else Layout {}
  options = Options {
    loops: @loops,
    advance_every: interval,
    glide_time: if @glides { 100ms } else { 0s },
    swipe_distance: 3,
    preload_pages: @preload_pages,
    gap: layout.gap,
    peek: layout.peek,
    centered: layout.centered,
  }

  Carousel(slides, @view, options)
}

// Takes each step, and compares the frame with the model after each.
pub fn Session.play(self) -> Carousel {
  var strip = @start()
  for step in @steps {
    apply(edit strip, step)
    expect_frame_matches_model(strip)
  }

  strip
}

pub fn apply(edit strip: Carousel, step: Step) {
  for call in step.calls(strip) {
    before = strip.frame()
    is_refused = perform(edit strip, call) is not none
    expect is_refused == (step is :blunder(_))
    if is_refused { expect strip.frame() == before }
  }
}

pub fn model_of(strip: Carousel) -> Model {
  Model { slides: strip.slides, view: strip.view_width(), options: strip.options }
}

// A loop that fits the view stays in some lap, which the model calls 0.
fn home_lap(strip: Carousel) -> Int {
  if model_of(strip).loops() or not strip.options.loops { return 0 }
  strip.frame().slides.first()?.lap else 0
}

// Works out where the view is from the first copy that's drawn. If only a gap is in view, it drags
// a copy of the carousel until a slide shows.
pub fn place_of(strip: Carousel) -> Int {
  if strip.slides.is_empty() { return 0 }
  row = model_of(strip)
  var moved = copy strip
  for distance in 0..=row.options.gap + 1 {
    if moved.frame().slides.first() is some(first) {
      place = (first.lap - home_lap(strip)) * row.length() + row.start(first.index) - first.x
      return place + moved.distance_left() - strip.distance_left()
    }

    moved.grab()
    moved.drag(i32(distance))
  }

  panic("a drag as long as the gap reaches a slide")
}

pub fn destination_of(strip: Carousel) -> Int { place_of(strip) + strip.distance_left() }

pub fn expect_frame_matches_model(strip: Carousel) {
  row = model_of(strip)
  frame = strip.frame()
  place = place_of(strip)
  home = home_lap(strip)
  expect frame.slides.map(placed => (placed.id, placed.lap - home, placed.x))
    == row.copies_at(place)
  expect frame.dot_count == row.stops().size and (frame.dot is none) == row.slides.is_empty()
  expect row.within_ends(place) == place

  dot = frame.dot else return
  expect row.dot_at(destination_of(strip)) == dot
  wanted = row.ids_around(dot, strip.options.preload_pages).difference(row.ids_at(place))
  listed = Set.of(frame.preload)
  expect listed.size == frame.preload.size and not listed.has_any(row.ids_at(place))
  expect listed.has_all(wanted)
  if frame.is_resting {
    expect strip.distance_left() == 0 and listed == wanted
    expect frame.slides.any(placed => placed.id == strip.current())
  }
}
