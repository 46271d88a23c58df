// A slow, plain version of a row's geometry, which shares no code with the package.

import carousel { Options, Slide }

pub data Page { ids: List<Text>, stop: Int }
pub data Model { slides: List<Slide>, view: Int, options: Options }

pub fn Model.start(self, index: Int) -> Int {
  @slides[..index].sum(slide => slide.width + @options.gap)
}

pub fn Model.length(self) -> Int { @start(@slides.size) }

fn Model.width_of(self, slides: [Slide]) -> Int {
  slides.sum(slide => slide.width) + max(slides.size - 1, 0) * @options.gap
}

fn Model.fits(self) -> Bool { @width_of(@slides) <= @view }

pub fn Model.loops(self) -> Bool { @options.loops and not @fits() }

pub fn Model.within_ends(self, place: Int) -> Int {
  if @loops() { return place }
  last = @slides.last() else return 0
  stops = @stops()
  farthest = if last.width > @view { @width_of(@slides) - @view } else { stops[stops.size - 1] }
  min(max(place, stops[0]), farthest)
}

pub fn Model.index_of(self, id: Str) -> Size? { @slides.find_where(slide => slide.id == id) }

pub fn Model.ids_also_in(self, other: Model) -> List<Text> {
  @slides.map(slide => slide.id).filter(id => other.index_of(id) is not none)
}

// Returns where a copy of a slide starts.
pub fn Model.start_of(self, id: Str, lap: Int) -> Int {
  lap * @length() + @start(@index_of(id) else panic("it's in the row"))
}

// Returns the slides that share each page.
fn Model.runs(self) -> List<List<Slide>> {
  var runs = List<List<Slide>>()
  for slide in @slides {
    if runs.last() is some(run)
        and (@fits() or @width_of(run) + @options.gap + slide.width <= @view - 2 * @options.peek) {
      runs[runs.size - 1].push(slide)
    } else {
      runs.push([slide])
    }
  }

  runs
}

// Returns the x of a page's first slide at rest.
fn Model.resting_x(self, width: Int, is_last_of_several: Bool) -> Int {
  if width > @view { return 0 }
  if @options.centered or @view - width < 2 * @options.peek { return (@view - width).floor_div(2) }
  if is_last_of_several and not @loops() { return @view - @options.peek - width }
  @options.peek
}

pub fn Model.pages(self) -> List<Page> {
  runs = @runs()
  pages = @place(runs)
  [.., before, last] = runs else return pages
  rests_by_right_edge =
    not @loops() and not @options.centered and @view - @width_of(last) >= 2 * @options.peek
  barely_moves = 10 * (pages[pages.size - 1].stop - pages[pages.size - 2].stop) <= @view
  has_wide_slide = (before + last).any(slide => slide.width > @view)
  if not rests_by_right_edge or not barely_moves or has_wide_slide { return pages }

  // A lap has to show each of their slides in full.
  if @width_of(before + last) > @view { return pages }
  @place(runs[..runs.size - 2] + [before + last])
}

// A wide slide is on several pages in a row.
fn Model.place(self, runs: [List<Slide>]) -> List<Page> {
  var pages = List<Page>(), start = 0
  for index, run in runs {
    ids = run.map(slide => slide.id)
    width = @width_of(run)
    if 10 * width > 11 * @view {
      count = (width + @view - 1) / @view
      for k in 0..count {
        pages.push(Page { ids, stop: start + k * (width - @view) / (count - 1) })
      }
    } else {
      pages.push(Page { ids, stop: start - @resting_x(width, 0 < index == runs.size - 1) })
    }

    start += width + @options.gap
  }

  pages
}

pub fn Model.stops(self) -> List<Int> { @pages().map(page => page.stop) }

// Returns the dot of a slide's first page.
pub fn Model.dot_of(self, id: Str) -> Size {
  @pages().find_where(page => page.ids.has(id)) else panic("it's in the row")
}

// Returns the dot of the page that rests at a place, if any does.
pub fn Model.dot_at(self, place: Int) -> Size? {
  if not @loops() { return @stops().find(place) }
  length = @length()
  @stops().find_where(stop => (place - stop) % length == 0)
}

// Lists the stops of a place's lap and those around it, from left to right.
fn Model.stops_near(self, place: Int) -> List<Int> {
  if not @loops() { return @stops() }
  lap = place.floor_div(@length())
  stops = @stops()
  length = @length()
  [lap - 1, lap, lap + 1, lap + 2].flat_map(near => stops.map(stop => near * length + stop))
}

pub fn Model.nearest_stop(self, place: Int) -> Int { nearest(@stops_near(place), place) }

pub fn Model.nearest_stop_of(self, dot: Int, place: Int) -> Int {
  nearest(@stops_near(place).filter(stop => @dot_at(stop) == dot), place)
}

// A tie goes forward.
fn nearest(stops: [Int], place: Int) -> Int {
  stops.min_by(stop => ((stop - place).abs(), -stop)) else panic("there's a stop")
}

// Returns the stop of the page beside this one, going forward (1) or backward (-1).
pub fn Model.stop_after(self, stop: Int, way: Int) -> Int? {
  if @stops().size < 2 { return none }
  beyond = @stops_near(stop).filter(other => (other - stop).sign() == way)
  if way > 0 { beyond.min() } else { beyond.max() }
}

// Returns the id, lap and x of each copy in view. `place` counts from the start of lap 0.
pub fn Model.copies_at(self, place: Int) -> List<(Text, Int, Int)> {
  if @slides.is_empty() { return [] }
  var copies = List<(Text, Int, Int)>()
  for lap in place / @length() - 1..=(place + @view) / @length() {
    for index, slide in @slides {
      x = lap * @length() + @start(index) - place
      if (@loops() or lap == 0) and -slide.width < x < @view { copies.push((slide.id, lap, x)) }
    }
  }

  copies
}

pub fn Model.ids_at(self, place: Int) -> Set<Text> {
  Set.of(@copies_at(place).map(found => found.0))
}

// Returns the ids that are in view on a page, or on one within `reach` pages of it. They're added
// nearest page first, and ahead before behind.
pub fn Model.ids_around(self, dot: Int, reach: Int) -> Set<Text> {
  stops = @stops()
  var ids = Set<Text>()
  for apart in 0..=reach {
    for page in [dot + apart, dot - apart] {
      stop = stops.get(if @loops() { page.floor_mod(stops.size) } else { page }) else continue
      ids.add_all(@ids_at(stop))
    }
  }

  ids
}

// Counts the stops that lie strictly between two places.
pub fn Model.stops_between(self, from: Int, to: Int) -> Int {
  var count = 0
  for place in min(from, to) + 1..max(from, to) {
    if @dot_at(place) is not none { count += 1 }
  }

  count
}
