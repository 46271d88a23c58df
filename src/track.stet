// The geometry of a row of slides: where each one lies, and how they group into pages.
//
// A position is a distance from the first slide's left edge. The view's position is that of its own
// left edge.

// The widest row or view, which is the most that a 32-bit screen coordinate holds.
pub const max_length = 2_147_483_647

pub type Width = Int where 1 <= it <= max_length
pub type Length = Int where 0 <= it <= max_length

// On a loop, a position may be in an earlier or later lap. Callers count from the lap that they're
// on, so they stay well within this range.
pub type Position = Int where -16 * max_length <= it <= 16 * max_length

// A view that's this far from the current slide is much further than a pointer could drag it back.
pub const horizon = 8 * max_length

pub type Direction = forward | backward

// A run of slides that are shown together.
pub data Page {
  // The page has the slides from index `first` up to, but not including, `end`.
  first: Size,
  end: Size,
  // How far along the row the view's left edge rests while it shows this page.
  stop: Length,
}

// A way to a page's stop. A positive distance is forward.
pub data Route { page: Size, distance: Position }

// One appearance of a slide in the view. `x` is measured from the view's left edge.
pub data Tile { slide: Size, lap: Int, x: Int }

pub type Track {
  // Slide i lies between edges[i] and edges[i + 1].
  pub readonly edges: List<Length>,
  pub readonly view: Width,
  // A row that fits the view has ends, even if it was asked to loop.
  pub readonly loops: Bool,
  pages: List<Page>,
}
  claim are_edges(@edges)
  claim if @loops { @edges[@edges.size - 1] > @view }
  claim divides(@pages, @edges.size - 1)
  claim every page in @pages { shows_in_full(page, @edges, @view) }
  claim every page in @pages { is_full(page, @edges, @view) }
  claim every page in @pages { rests_at_its_start(page, @edges, @view, @loops) }

pub fn Track.new(widths: [Int], view: Width, may_loop: Bool) -> Track {
  proved require (every width in widths { width >= 1 }) and widths.sum() <= max_length
  claim result.view == view and result.slide_count() == widths.size
  claim result.loops == (may_loop and result.length() > view)
  claim every index, width in widths { result.edges[index + 1] - result.edges[index] == width }

  edges = edges_of(widths)
  loops = may_loop and edges[widths.size] > view
  pages = paginate(edges, view, loops)
  Track { edges, view, loops, pages }
}

fn edges_of(widths: [Int]) -> List<Length> {
  proved require (every width in widths { width >= 1 }) and widths.sum() <= max_length
  claim are_edges(result) and result.size == widths.size + 1
  claim every index, width in widths { result[index + 1] - result[index] == width }

  var edges: List<Length> = [0]
  for index, width in widths {
    invariant edges.size == index + 1 and are_edges(edges) and edges[index] == widths[..index].sum()
    invariant every done in 0..index { edges[done + 1] - edges[done] == widths[done] }

    edges.push(edges[index] + width)
  }

  edges
}

// Gives each page as many whole slides as fit in the view, and at least one.
fn paginate(edges: [Length], view: Width, loops: Bool) -> List<Page> {
  proved require are_edges(edges)
  claim divides(result, edges.size - 1)
  claim every page in result { shows_in_full(page, edges, view) }
  claim every page in result { is_full(page, edges, view) }
  claim every page in result { rests_at_its_start(page, edges, view, loops) }

  count = edges.size - 1
  var pages = List<Page>(), first = 0
  while first < count {
    decreases count - first

    var end = first + 1
    while end < count and edges[end + 1] - edges[first] <= view { end += 1 }

    // A row with ends stops early on its last page, so that no blank follows the last slide.
    stop = if loops { edges[first] } else { min(edges[first], max(edges[count] - view, 0)) }
    pages.push(Page { first, end, stop })
    first = end
  }

  pages
}

pub fn Track.slide_count(self) -> Size { @edges.size - 1 }

// The length of the row, which on a loop is one lap.
pub fn Track.length(self) -> Length { @edges[@slide_count()] }

pub fn Track.width_of(self, slide: Size) -> Width {
  proved require slide < @slide_count()

  @edges[slide + 1] - @edges[slide]
}

// The last position that the view can take on a row with ends.
pub fn Track.farthest(self) -> Length { max(@length() - @view, 0) }

// Returns the nearest position that the view can take. Only a row with ends limits it.
pub fn Track.confine(self, position: Position) -> Position {
  if @loops { position } else { position.clamp(0, @farthest()) }
}

// Returns the position at which a tile has its x, less any laps that had to be skipped, and how
// many those are. A drag can go a billion laps around a tiny loop, and if an edit then makes the
// laps long, no position could count them all. So those that lie beyond `horizon` are skipped. A
// row with ends has only one lap, so it skips to the tile's.
pub fn Track.position_with(self, tile: Tile) -> (Position, Int) {
  proved require tile.slide < @slide_count()
    and tile.lap.abs() <= 20 * max_length
    and tile.x.abs() <= 14 * max_length
  claim tile.x == (tile.lap - result.1) * @length() + @edges[tile.slide] - result.0
  claim if @loops { result.0.abs() < horizon + @length() } else { result.1 == tile.lap }
  claim if @loops and result.1 != 0 {
    result.0.abs() >= horizon and (tile.lap != 0 or (@edges[tile.slide] - tile.x).abs() > horizon)
  }

  if not @loops { return (@edges[tile.slide] - tile.x, tile.lap) }
  exact = i128(tile.lap) * @length() + @edges[tile.slide] - tile.x
  skipped = (exact - exact.clamp(-horizon, horizon)) / @length()
  (Int(exact - skipped * @length()), Int(skipped))
}

fn Track.slide_at(self, position: Position) -> Size {
  proved require @slide_count() > 0

  within_lap = position.floor_mod(@length())
  @edges.partition_point(edge => edge <= within_lap) - 1
}

pub fn Track.page_count(self) -> Size { @pages.size }

pub fn Track.page(self, index: Size) -> Page {
  proved require index < @page_count()

  @pages[index]
}

// Returns the index of the page that has a slide.
pub fn Track.page_of(self, slide: Size) -> Size {
  proved require slide < @slide_count()
  claim result < @page_count() and @page(result).first <= slide < @page(result).end
  claim every index, page in @pages {
    if page.first <= slide < page.end { result == index }
  }

  @pages.partition_point(page => page.end <= slide)
}

// Returns the page beside this one, or none if there's no other page that way.
pub fn Track.neighbor(self, page: Size, direction: Direction) -> Size? {
  proved require page < @page_count()

  last = @page_count() - 1
  wraps = @loops and last > 0
  match direction {
    :forward => if page < last { page + 1 } else if wraps { 0 } else { none }
    :backward => if page > 0 { page - 1 } else if wraps { last } else { none }
  }
}

// Returns the shortest route from a position to a page. If both ways around a loop are equally
// long, it goes forward.
pub fn Track.route_to(self, page: Size, from: Position) -> Route {
  proved require page < @page_count() and @confine(from) == from
  claim result.page == page and @is_stop(page, from + result.distance)
  claim if @loops { -@length() < 2 * result.distance <= @length() }

  direct = @page(page).stop - from
  if not @loops { return Route { page, distance: direct } }
  ahead = direct.floor_mod(@length())
  behind = @length() - ahead
  Route { page, distance: if ahead <= behind { ahead } else { -behind } }
}

// Returns the route to whichever stop is nearest.
pub fn Track.route_to_nearest(self, from: Position) -> Route {
  proved require @slide_count() > 0 and @confine(from) == from
  claim @is_stop(result.page, from + result.distance)

  behind = @route_to(@page_of(@slide_at(from)), from)
  next_page = @neighbor(behind.page, :forward) else return behind
  ahead = @route_to(next_page, from)
  if ahead.distance.abs() <= behind.distance.abs() { ahead } else { behind }
}

// Returns the route that carries on to the page beside this route's, if there is one.
pub fn Track.extend(self, route: Route, direction: Direction) -> Route? {
  proved require route.page < @page_count() and route.distance.abs() <= 15 * max_length

  page = try @neighbor(route.page, direction)
  across_seam = match direction {
    :forward => if page < route.page { @length() } else { 0 }
    :backward => if page > route.page { -@length() } else { 0 }
  }

  step = @page(page).stop - @page(route.page).stop + across_seam
  Route { page, distance: route.distance + step }
}

// Returns what's in view at a position, from left to right.
pub fn Track.tiles(self, position: Position) -> List<Tile> {
  proved require @slide_count() > 0 and @confine(position) == position

  // Each tile is where its slide lies in the row, and some of it can be seen.
  claim every tile in result { @is_in_view(tile, position) }

  // The tiles fill the view, unless a row with ends runs out.
  claim result.size > 0 and result[0].x <= 0
  claim every later in 0..result.size {
    every earlier in 0..later { result[earlier].x < result[later].x }
  }

  claim every index in 1..result.size { @adjoins(result[index - 1], result[index]) }
  claim result.last() is some(last)
    and (last.x + @width_of(last.slide) >= @view
      or (not @loops and last.slide == @slide_count() - 1))

  // Only the slide at the view's left edge can appear again, at its right.
  claim result.size <= @slide_count() + 1
  claim if @length() <= @view {
    result.size == @slide_count() and every index, tile in result { tile.slide == index }
  }

  // No slide of this lap that starts in view is left out.
  claim every index in 0..@slide_count() {
    if 0 <= @edges[index] - position < @view { has_tile(result, index, @edges[index] - position) }
  }

  slide = @slide_at(position)
  within_lap = position.floor_mod(@length())
  var tile = Tile { slide, lap: position.floor_div(@length()), x: @edges[slide] - within_lap }
  var tiles: List<Tile> = [tile]
  loop {
    invariant tiles.last() == tile and tiles[0].x <= 0
    invariant tiles[0].slide == slide and tiles[0].lap <= tile.lap <= tiles[0].lap + 1
    invariant tiles.size
      == 1 + tile.slide - slide + if tile.lap == tiles[0].lap { 0 } else { @slide_count() }
    invariant if not @loops {
      every index, placed in tiles { placed.slide == slide + index }
    }

    invariant every placed in tiles { @is_in_view(placed, position) }
    invariant every index in 0..@slide_count() {
      if 0 <= @edges[index] - position <= tile.x {
        has_tile(tiles, index, @edges[index] - position)
      }
    }

    decreases @view - tile.x

    x = tile.x + @width_of(tile.slide)
    is_last = tile.slide == @slide_count() - 1
    if x >= @view or (is_last and not @loops) { return tiles }
    tile = if is_last {
      Tile { slide: 0, lap: tile.lap + 1, x }
    } else {
      Tile { slide: tile.slide + 1, lap: tile.lap, x }
    }

    tiles.push(tile)
  }
}

// Whether a position is a page's stop, in any lap.
pub spec fn Track.is_stop(self, page: Int, position: Int) -> Bool {
  0 <= page < @page_count()
    and if @loops {
      position.floor_mod(@length()) == @page(page).stop
    } else {
      position == @page(page).stop
    }
}

pub spec fn Track.is_in_view(self, tile: Tile, position: Int) -> Bool {
  tile.slide < @slide_count()
    and (@loops or tile.lap == 0)
    and tile.x == tile.lap * @length() + @edges[tile.slide] - position
    and -@width_of(tile.slide) < tile.x < @view
}

pub spec fn Track.adjoins(self, left: Tile, right: Tile) -> Bool {
  left.slide < @slide_count()
    and right.x == left.x + @width_of(left.slide)
    and right.slide == if left.slide + 1 < @slide_count() { left.slide + 1 } else { 0 }
}

spec fn has_tile(tiles: [Tile], slide: Int, x: Int) -> Bool {
  tiles.any(tile => tile.slide == slide and tile.x == x)
}

spec fn are_edges(edges: [Length]) -> Bool {
  edges.size >= 1 and edges[0] == 0 and every right in 0..edges.size {
    every left in 0..right { edges[left] < edges[right] }
  }
}

// Whether each of `count` slides is on exactly one page, in order.
spec fn divides(pages: [Page], count: Int) -> Bool {
  if pages.size == 0 { return count == 0 }
  pages[0].first == 0
    and pages[pages.size - 1].end == count
    and (every page in pages { page.first < page.end <= count })
    and (every index in 1..pages.size { pages[index - 1].end == pages[index].first })
    and every later in 0..pages.size {
      every earlier in 0..later { pages[earlier].end <= pages[later].first }
    }
}

// Whether a page's slides are all in view at its stop, unless it's one slide that's too wide.
spec fn shows_in_full(page: Page, edges: [Length], view: Int) -> Bool {
  page.first < page.end < edges.size
    and page.stop <= edges[page.first]
    and (edges[page.end] <= page.stop + view
      or (page.end == page.first + 1 and page.stop == edges[page.first]))
}

// Whether the slide after a page, if there is one, wouldn't fit on it.
spec fn is_full(page: Page, edges: [Length], view: Int) -> Bool {
  page.first < page.end < edges.size
    and (page.end == edges.size - 1 or edges[page.end + 1] - edges[page.first] > view)
}

// Whether a page rests with its first slide at the view's left edge, or as near as the ends allow.
spec fn rests_at_its_start(page: Page, edges: [Length], view: Int, loops: Bool) -> Bool {
  start = edges.get(page.first) else return false
  farthest = max(edges[edges.size - 1] - view, 0)
  page.stop == if loops or start <= farthest { start } else { farthest }
}
