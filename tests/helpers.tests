// Helpers that make a carousel, act on it, and describe what it shows.

import carousel { Carousel, Options, Slide }

pub const wide_then_six = [5000, 1000, 1000, 1000, 1000, 1000, 1000]

// Makes slides named a, b, c and so on.
pub fn lettered(widths: [Int]) -> List<Slide> {
  List.filled_by(widths.size, index => Slide { id: "{Char(u8(97 + index))}", width: widths[index] })
}

// Makes a carousel with a view of 1,000.
pub fn desktop(widths: [Int], options: Options = Options {}) -> Carousel {
  Carousel(lettered(widths), 1000, options)
}

// Makes a row with ends, of a slide that fills a view of 375 and one of this width.
pub fn phone(width: Int) -> Carousel {
  Carousel(lettered([375, width]), 375, Options { glide_time: 0s })
}

// These two have a view of 100, and reach each stop at once.
pub fn looping(widths: [Int]) -> Carousel {
  Carousel(lettered(widths), 100, Options { loops: true, glide_time: 0s })
}

pub fn bounded(widths: [Int]) -> Carousel {
  Carousel(lettered(widths), 100, Options { glide_time: 0s })
}

// This one has a view of 100, and takes a second.
pub fn gliding(widths: [Int], loops: Bool = true) -> Carousel {
  Carousel(lettered(widths), 100, Options { loops, glide_time: 1s })
}

// Puts the slides in the order of these one-letter ids, and drops the rest.
pub fn reorder(edit strip: Carousel, ids: Str) {
  kept = strip.slides.filter(slide => ids.contains(slide.id))
  strip.set_slides(kept.sorted_by(slide => ids.find(slide.id[0]) else 0))
}

pub fn swipe(edit strip: Carousel, distance: i32) {
  strip.grab()
  strip.drag(distance)
  strip.release()
}

fn finish_glide(edit strip: Carousel) {
  if not strip.frame().is_resting { strip.tick(strip.options.glide_time) }
}

pub fn rest_on_dot(edit strip: Carousel, dot: Int) {
  strip.go_to_dot(dot)
  finish_glide(edit strip)
}

pub fn rest_on_slide(edit strip: Carousel, id: Str) {
  strip.go_to_slide(id)
  finish_glide(edit strip)
}

pub fn release_and_rest(edit strip: Carousel) {
  strip.release()
  finish_glide(edit strip)
}

// Describes what's drawn and where, as in "a@0 b@40".
pub fn picture(strip: Carousel) -> Text {
  strip.frame().slides.map(placed => "{placed.id}@{placed.x}").join(" ")
}

// Lists the id and lap of each copy that's drawn, as in "b0 a1".
pub fn keys(strip: Carousel) -> Text {
  strip.frame().slides.map(placed => "{placed.id}{placed.lap}").join(" ")
}

// Says which slide is current, what's drawn and which dot is lit, as in "a: a@0 b@40, dot 0 of 2".
pub fn summary(strip: Carousel) -> Text {
  current = strip.current() else "none"
  "{current}: {picture(strip)}, dot {strip.dot() else -1} of {strip.dot_count()}"
}
