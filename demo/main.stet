// Plays a short visit to a strip of featured items, and draws it as text after each event. A unit
// of length is one character.

import carousel { Carousel, Frame, Options, Slide }

const view_width = 30

fn main() {
  slides: List<Slide> = [
    Slide { id: "lamp", width: 12 },
    Slide { id: "armchair", width: 15 },
    Slide { id: "sofa", width: 24 },
    Slide { id: "vase", width: 9 },
    Slide { id: "desk", width: 17 },
    Slide { id: "rug", width: 20 },
  ]

  options = Options { loops: true, advance_every: 4s, swipe_distance: 3 }
  var strip = Carousel(slides, view_width, options)
  draw("start", strip.frame())

  wait(edit strip, 5s)
  draw("wait 5s", strip.frame())

  strip.set_pointing(true)
  wait(edit strip, 60s)
  draw("point for 60s", strip.frame())

  strip.grab()
  strip.drag(8)
  draw("drag right", strip.frame())
  strip.release()
  wait(edit strip, 1s)
  draw("let go", strip.frame())

  strip.go_to_dot(3)
  wait(edit strip, 60ms)
  draw("press last dot", strip.frame())
  wait(edit strip, 1s)
  draw("arrive", strip.frame())

  strip.remove("sofa")
  draw("remove sofa", strip.frame())

  strip.set_pointing(false)
  wait(edit strip, 5s)
  draw("leave for 5s", strip.frame())
}

// A real program ticks once for each frame that it draws.
fn wait(edit strip: Carousel, time: Duration) {
  for _ in 0..time / 20ms { strip.tick(20ms) }
}

fn draw(event: Str, frame: Frame) {
  var row = "", dots = ""
  for placed in frame.slides {
    card = "[{placed.id.pad_end(placed.width - 2, '_')}]"
    row.add(card[max(-placed.x, 0)..min(view_width - placed.x, placed.width)])
  }

  for dot in 0..frame.dot_count {
    dots.add(if frame.dot == dot { "o" } else { "." })
  }

  Console.print("{event.pad_end(15)}|{row}| {dots.pad_end(4)} preload {frame.preload.join(" ")}")
}
