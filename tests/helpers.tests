import carousel { Carousel, Options, Slide }

// Makes slides named a, b, c and so on.
pub fn lettered(widths: [Int]) -> List<Slide> {
  List.filled_by(widths.size, index => Slide { id: "{Char(u8(97 + index))}", width: widths[index] })
}

// These two reach each stop at once.
pub fn looping(widths: [Int]) -> Carousel {
  Carousel(lettered(widths), 100, Options { loops: true, glide_time: 0s })
}

pub fn bounded(widths: [Int]) -> Carousel {
  Carousel(lettered(widths), 100, Options { glide_time: 0s })
}

// This one takes a second.
pub fn gliding(widths: [Int], loops: Bool = true) -> Carousel {
  Carousel(lettered(widths), 100, Options { loops, glide_time: 1s })
}

// Describes what's drawn and where, as in "a@0 b@40".
pub fn picture(strip: Carousel) -> Text {
  strip.frame().slides.map(placed => "{placed.id}@{placed.x}").join(" ")
}

// Lists the id and lap of each copy that's drawn, as in "b0 a1".
pub fn keys(strip: Carousel) -> Text {
  strip.frame().slides.map(placed => "{placed.id}{placed.lap}").join(" ")
}

// Says which slide is current, what's drawn and which dot is lit, as in "a: a@0 b@40, dot 0 of 2".
pub fn summary(strip: Carousel) -> Text {
  current = strip.current() else "none"
  "{current}: {picture(strip)}, dot {strip.dot() else -1} of {strip.dot_count()}"
}
