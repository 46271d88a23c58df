// A slow, plain version of a row's geometry, which shares no code with the package.

import carousel { Slide }

pub data Model { slides: List<Slide>, view: Int, loops: Bool }

pub fn Model.start(self, index: Int) -> Int { @slides[..index].sum(slide => slide.width) }

pub fn Model.length(self) -> Int { @start(@slides.size) }

pub fn Model.farthest(self) -> Int { max(@length() - @view, 0) }

pub fn Model.stops(self) -> List<Int> {
  var stops = List<Int>(), room = 0
  for index, slide in @slides {
    if slide.width > room {
      stops.push(if @loops { @start(index) } else { min(@start(index), @farthest()) })
      room = @view
    }

    room -= slide.width
  }

  stops
}

// Returns the id, lap and x of each copy in view. `place` counts from the start of lap 0.
pub fn Model.copies_at(self, place: Int) -> List<(Text, Int, Int)> {
  if @slides.is_empty() { return [] }
  var copies = List<(Text, Int, Int)>()
  for lap in place / @length() - 1..=(place + @view) / @length() {
    for index, slide in @slides {
      x = lap * @length() + @start(index) - place
      if (@loops or lap == 0) and -slide.width < x < @view { copies.push((slide.id, lap, x)) }
    }
  }

  copies
}

pub fn Model.ids_at(self, place: Int) -> Set<Text> {
  Set.of(@copies_at(place).map(found => found.0))
}

// Returns the ids that are in view on a page, or on one within `reach` pages of it.
pub fn Model.ids_around(self, dot: Int, reach: Int) -> Set<Text> {
  stops = @stops()
  var ids = Set<Text>()
  for page, stop in stops {
    apart = (page - dot).abs()
    if apart <= reach or (@loops and stops.size - apart <= reach) { ids.add_all(@ids_at(stop)) }
  }

  ids
}

// Counts the stops that lie strictly between two places.
pub fn Model.stops_between(self, from: Int, to: Int) -> Int {
  stops = @stops()
  var count = 0
  for place in min(from, to) + 1..max(from, to) {
    if stops.has(if @loops { place.floor_mod(@length()) } else { place }) { count += 1 }
  }

  count
}
