// A slow, plain version of a row's geometry, which shares no code with the package.

import carousel { Slide }

pub data Page { ids: List<Text>, stop: Int }
pub data Model { slides: List<Slide>, view: Int, may_loop: Bool, gap: Int }

pub fn Model.start(self, index: Int) -> Int { @slides[..index].sum(slide => slide.width + @gap) }

pub fn Model.length(self) -> Int { @start(@slides.size) }

fn Model.width_of(self, slides: [Slide]) -> Int {
  slides.sum(slide => slide.width) + max(slides.size - 1, 0) * @gap
}

fn Model.fits(self) -> Bool { @width_of(@slides) <= @view }

pub fn Model.loops(self) -> Bool { @may_loop and not @fits() }

pub fn Model.farthest(self) -> Int { max(@width_of(@slides) - @view, 0) }

pub fn Model.within_ends(self, place: Int) -> Int {
  if @loops() { place } else { min(max(place, 0), @farthest()) }
}

pub fn Model.index_of(self, id: Str) -> Size? { @slides.find_where(slide => slide.id == id) }

// Returns where a copy of a slide starts.
pub fn Model.start_of(self, id: Str, lap: Int) -> Int {
  lap * @length() + @start(@index_of(id) else panic("it's in the row"))
}

// A wide slide is on several pages in a row.
pub fn Model.pages(self) -> List<Page> {
  var pages = List<Page>(), start = 0, room = 0
  for slide in @slides {
    if 10 * slide.width > 11 * @view {
      count = (slide.width + @view - 1) / @view
      for k in 0..count {
        pages.push(Page { ids: [slide.id], stop: start + k * (slide.width - @view) / (count - 1) })
      }

      room = 0
    } else if @gap + slide.width > room {
      pages.push(Page { ids: [slide.id], stop: @within_ends(start) })
      room = @view - slide.width
    } else {
      pages[pages.size - 1].ids.push(slide.id)
      room -= @gap + slide.width
    }

    start += slide.width + @gap
  }

  pages
}

pub fn Model.stops(self) -> List<Int> { @pages().map(page => page.stop) }

// Returns the dot of a slide's first page.
pub fn Model.dot_of(self, id: Str) -> Size {
  @pages().find_where(page => page.ids.has(id)) else panic("it's in the row")
}

// Returns the dot of the page that rests at a place, if any does.
pub fn Model.dot_at(self, place: Int) -> Size? {
  @stops().find(if @loops() { place.floor_mod(@length()) } else { place })
}

// Lists the stops of a place's lap and the two beside it, from left to right.
fn Model.stops_near(self, place: Int) -> List<Int> {
  if not @loops() { return @stops() }
  lap = place.floor_div(@length())
  [lap - 1, lap, lap + 1].flat_map(near => @stops().map(stop => near * @length() + stop))
}

pub fn Model.nearest_stop(self, place: Int) -> Int { nearest(@stops_near(place), place) }

pub fn Model.nearest_stop_of(self, dot: Int, place: Int) -> Int {
  nearest(@stops_near(place).filter(stop => @dot_at(stop) == dot), place)
}

// A tie goes forward.
fn nearest(stops: [Int], place: Int) -> Int {
  stops.min_by(stop => ((stop - place).abs(), -stop)) else panic("there's a stop")
}

// Returns the stop of the page beside this one, going forward (1) or backward (-1).
pub fn Model.stop_after(self, stop: Int, way: Int) -> Int? {
  if @stops().size < 2 { return none }
  beyond = @stops_near(stop).filter(other => (other - stop).sign() == way)
  if way > 0 { beyond.min() } else { beyond.max() }
}

// Returns the id, lap and x of each copy in view. `place` counts from the start of lap 0.
pub fn Model.copies_at(self, place: Int) -> List<(Text, Int, Int)> {
  if @slides.is_empty() { return [] }
  var copies = List<(Text, Int, Int)>()
  for lap in place / @length() - 1..=(place + @view) / @length() {
    for index, slide in @slides {
      x = lap * @length() + @start(index) - place
      if (@loops() or lap == 0) and -slide.width < x < @view { copies.push((slide.id, lap, x)) }
    }
  }

  copies
}

pub fn Model.ids_at(self, place: Int) -> Set<Text> {
  Set.of(@copies_at(place).map(found => found.0))
}

// Returns the ids that are in view on a page, or on one within `reach` pages of it. They're added
// nearest page first, and ahead before behind.
pub fn Model.ids_around(self, dot: Int, reach: Int) -> Set<Text> {
  stops = @stops()
  var ids = Set<Text>()
  for apart in 0..=reach {
    for page in [dot + apart, dot - apart] {
      stop = stops.get(if @loops() { page.floor_mod(stops.size) } else { page }) else continue
      ids.add_all(@ids_at(stop))
    }
  }

  ids
}

// Counts the stops that lie strictly between two places.
pub fn Model.stops_between(self, from: Int, to: Int) -> Int {
  stops = @stops()
  var count = 0
  for place in min(from, to) + 1..max(from, to) {
    if stops.has(if @loops() { place.floor_mod(@length()) } else { place }) { count += 1 }
  }

  count
}
