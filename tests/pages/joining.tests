// Joining the last two pages of a row with ends, when the last barely moves the row.

import carousel { Carousel, Options, Slide }
import ../helpers { desktop, lettered, picture, rest_on_slide }
import ../model { Model }

const usual = Options { gap: 20, peek: 60, glide_time: 0s }

fn six_cards(last_width: Int = 290, options: Options = usual) -> Carousel {
  desktop([280, 280, 280, 280, 280, last_width], options)
}

test "a last page that barely moves the row is joined to the one before" {
  var strip = six_cards()
  expect strip.dot_count() == 2 and picture(strip) == "a@60 b@360 c@660 d@960"
  strip.next()
  expect picture(strip) == "c@-245 d@55 e@355 f@655"
  expect strip.current() == "d" and not strip.frame().has_next
  strip.grab()
  strip.drag(-500)
  expect picture(strip) == "c@-245 d@55 e@355 f@655"
  strip.cancel_drag()
  strip.previous()
  strip.go_to_slide("f")
  expect strip.current() == "f" and strip.dot() == 1 and picture(strip) == "c@-245 d@55 e@355 f@655"
}

test "a move of exactly a tenth of the view is joined" {
  var strip = six_cards(380)
  expect strip.dot_count() == 2
  strip.next()
  expect picture(strip) == "d@10 e@310 f@610"
}

test "a move of more than a tenth keeps its dot" {
  var strip = six_cards(381)
  expect strip.dot_count() == 3
  strip.next()
  expect picture(strip) == "c@-240 d@60 e@360 f@660"
  strip.next()
  expect picture(strip) == "d@-41 e@259 f@559"
}

test "automatic advance finishes on the joined page" {
  var strip = desktop([400, 900, 10, 10], Options { ..usual, advance_every: 1s })
  expect strip.dot_count() == 2
  strip.tick(1s)
  expect picture(strip) == "b@20 c@940 d@970"
  expect strip.current() == "b" and strip.autoplay() is :finished
}

test "edits part the pages and join them again, and keep the current slide" {
  var strip = six_cards(options: Options { ..usual, glide_time: 300ms })
  rest_on_slide(edit strip, "f")
  strip.insert(6, Slide { id: "g", width: 280 })
  expect strip.current() == "f" and picture(strip) == "c@-245 d@55 e@355 f@655 g@965"
  expect strip.dot() == 2 and strip.dot_count() == 3 and strip.distance_left() == 305
  strip.tick(300ms)
  expect picture(strip) == "d@-250 e@50 f@350 g@660"
  strip.remove("g")
  expect strip.current() == "f" and picture(strip) == "c@-245 d@55 e@355 f@655"
  expect strip.frame().is_resting and strip.dot() == 1 and strip.dot_count() == 2
}

test "a resize decides afresh whether the pages join" {
  var strip = six_cards(381)
  strip.go_to_slide("f")
  strip.resize(1001)
  expect strip.current() == "f" and strip.dot() == 1 and strip.dot_count() == 2
  strip.resize(1000)
  expect strip.current() == "f" and strip.dot() == 2 and strip.dot_count() == 3
}

test "a loop and a centered row keep their last dot" {
  expect six_cards(options: Options { ..usual, loops: true }).dot_count() == 3
  var strip = six_cards(options: Options { ..usual, centered: true })
  expect strip.dot_count() == 3
  strip.set_layout(gap: 20, peek: 60, centered: false)
  expect strip.dot_count() == 2
}

test "a last page that a huge peek puts in the middle keeps its dot" {
  var strip = desktop([900, 50, 50], Options { ..usual, peek: 500 })
  expect strip.dot_count() == 3
  strip.go_to_dot(1)
  expect picture(strip) == "a@-445 b@475 c@545"
  strip.next()
  expect picture(strip) == "a@-515 b@405 c@475"
}

test "a last page with just room for both peeks rests by the edge, so it's joined" {
  expect desktop([880, 10, 880], usual).dot_count() == 2
  expect desktop([880, 10, 881], usual).dot_count() == 3
}

test "a wide slide's page is never joined" {
  var strip = desktop([2000, 20], Options { ..usual, peek: 10 })
  expect strip.dot_count() == 3
  strip.next()
  expect picture(strip) == "a@-1000"
  strip.next()
  expect picture(strip) == "a@-1050 b@970"
  expect desktop([500, 1001, 1], Options { peek: 10 }).dot_count() == 3
}

test "the joined page isn't joined again" {
  var strip = desktop([880, 10, 860, 10], usual)
  expect strip.dot_count() == 3
  strip.go_to_dot(1)
  expect picture(strip) == "a@-840 b@60 c@90 d@970"
  strip.next()
  expect picture(strip) == "a@-875 b@25 c@55 d@935" and strip.current() == "c"
}

test "pages that don't fit the view together stay apart, so that a lap shows each slide in full" {
  options = Options { peek: 10, glide_time: 0s }
  expect desktop([500, 970, 30], options).dot_count() == 2

  var strip = desktop([500, 970, 31], options)
  strip.next()
  expect picture(strip) == "a@-490 b@10 c@980"
  strip.next()
  expect picture(strip) == "b@-11 c@959"
  expect desktop([500, 500, 10], Options {}).dot_count() == 2
}

type Card = Int where 1 <= it <= 45
type Space = Int where 0 <= it <= 8

// Trying each width for the last slide crosses every limit on joining.
test "a lap matches the model and shows each slide that fits, whatever the last one's width" (
  widths: [Card; 4],
  gap: Space,
  peek: Space,
) {
  options = Options { gap, peek, glide_time: 0s }
  for last_width in 1..=45 {
    slides = lettered(widths.map(width => Int(width)) + [last_width])
    model = Model { slides, view: 40, options }
    var strip = Carousel(slides, 40, options), seen = Set<Text>()
    expect strip.dot_count() == model.pages().size
    for page in model.pages() {
      drawn = strip.frame().slides
      expect strip.current() == page.ids[0]
      expect drawn.map(placed => (placed.id, placed.lap, placed.x)) == model.copies_at(page.stop)
      seen.extend(drawn.filter(placed => placed.is_fully_visible).map(placed => placed.id))
      strip.next()
    }

    expect slides.all(slide => seen.has(slide.id) == (slide.width <= 40))
  }
}
