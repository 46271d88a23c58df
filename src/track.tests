fn pages(track: Track) -> List<Page> {
  List.filled_by(track.page_count(), index => track.page(index))
}

fn stops(track: Track) -> List<Int> { pages(track).map(page => Int(page.stop)) }

test "a page takes as many whole slides as fit" {
  expect pages(Track([40, 60, 30, 80, 10], 100, true)) == [
    Page { first: 0, end: 2, section: 0, stop: 0 },
    Page { first: 2, end: 3, section: 0, stop: 100 },
    Page { first: 3, end: 5, section: 0, stop: 130 },
  ]
}

test "a row with ends stops flush with its last slide" {
  expect stops(Track([40, 60, 30, 80, 10], 100, false)) == [0, 100, 120]
  expect stops(Track([100, 1], 100, false)) == [0, 1]
}

test "a slide that's wider than the view has its pages to itself" (loops: Bool) {
  expect stops(Track([10, 250, 10, 250], 100, loops)) == [0, 10, 85, 160, 260, 270, 345, 420]
  expect stops(Track([10, 110, 10, 110], 100, loops)) == [0, 10, 120, 130]
}

test "a short row has one page, and an empty one has none" (loops: Bool) {
  expect stops(Track([20, 30], 100, loops)) == [0]
  expect Track([], 100, loops).page_count() == 0
}

test "each slide is found on its page" {
  track = Track([40, 60, 30, 80, 10], 100, true)
  expect [0, 1, 2, 3, 4].map(slide => track.page_of(slide, 0)) == [0, 0, 1, 2, 2]
}

type Small = Int where 1 <= it <= 12

fn each_layout() -> Layout {
  Layout { gap: each(0, 2), peek: each(0, 1, 5), centered: each(false, true) }
}

test "no two pages share a stop" (widths: List<Small>, view: Small, loops: Bool) {
  found = stops(Track(widths.map(width => Int(width)), view, loops, each_layout()))
  for index in 1..found.size { expect found[index - 1] < found[index] }
}

test "the seam of a loop shows the end of one lap and the start of the next" {
  expect Track([40, 60, 30], 100, true).tiles(-20) == [
    Tile { slide: 2, lap: -1, x: -10 },
    Tile { slide: 0, lap: 0, x: 20 },
    Tile { slide: 1, lap: 0, x: 60 },
  ]
}

test "a slide that only touches the view isn't drawn" (loops: Bool) {
  expect Track([40, 60, 30], 60, loops).tiles(40) == [Tile { slide: 1, lap: 0, x: 0 }]
}

test "a short row isn't repeated" (loops: Bool) {
  expect Track([20, 25], 100, loops).tiles(0).map(tile => tile.x) == [0, 20]
}

test "no stop is closer than the nearest" (widths: [Small; 5], view: Small, loops: Bool, at: i8) {
  track = Track(widths.map(width => Int(width)), view, loops, each_layout())
  from = track.confine(at)
  distance = track.route_to_nearest(from).distance.abs()
  for closer in from - distance + 1..from + distance {
    for stop in stops(track) {
      expect if track.loops { (closer - stop) % track.length() != 0 } else { closer != stop }
    }
  }
}
