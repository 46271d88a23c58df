// The geometry of a row of slides: where each one lies, and which page it's on. The rest of this
// module is in track/.
//
// A position is a distance from the first slide's left edge. The view's position is that of its own
// left edge.

part track/grouping, track/routes, track/tiles

import ./bounds {
  Length, Position, Stop, Width, horizon, max_distance_left, max_laps_apart, max_length, max_x,
}
import ./layout { Layout }
import ./sections { section_at, section_count, section_start, sections_adjoin }

// A run of slides that fit on a page together, or one that's too wide for that. A group has a page
// for each section of its first slide.
data Group {
  // The group has the slides from index `first` up to, but not including, `end`.
  first: Size,
  end: Size,
  // Where its first page rests.
  stop: Stop,
}

pub data Page {
  // The slides of its group.
  first: Size,
  end: Size,
  // Which section of a wide slide it shows, and otherwise 0.
  section: Size,
  // How far along the row the view's left edge rests while it shows this page.
  stop: Stop,
}

pub type Track {
  // Slide i and the gap after it lie between edges[i] and edges[i + 1].
  pub readonly edges: List<Length>,
  pub readonly layout: Layout,
  pub readonly view: Width,
  // A row that fits the view has ends, even if it was asked to loop.
  pub readonly loops: Bool,
  // The first page's stop, and the position that shows the end of the last page. On a row with
  // ends, the view stays between them.
  pub readonly earliest: Stop,
  pub readonly farthest: Stop,
  groups: List<Group>,
  // Group i has the pages from first_pages[i] up to first_pages[i + 1]. One slide can have billions
  // of pages, so they're worked out when they're needed.
  first_pages: List<Length>,
}
  claim are_edges(@edges, @layout.gap)
  claim if @loops { @edges[@edges.size - 1] - @layout.gap > @view }
  claim divides(@groups, @edges.size - 1)
  claim every group in @groups { shows_in_full(group, @edges, @layout.gap, @view) }
  claim every group in @groups {
    is_full(group, @edges, @layout, @view)
      or (not @loops and is_joined(group, @edges, @layout, @view))
  }
  claim @loops or has_none_to_join(@groups, @edges, @layout, @view)
  claim every group in @groups { rests_by_layout(group, @edges, @layout, @view, @loops) }
  claim rest_in_order(@groups, @edges, @layout.gap, @view)
  claim if @groups.last() is some(last) {
    @earliest == @groups[0].stop and @farthest == reach(last, @edges, @layout.gap, @view)
  } else {
    @earliest == 0 and @farthest == 0
  }
  claim numbers_pages(@first_pages, @groups, @edges, @layout.gap, @view)

pub fn Track.new(widths: [Int], view: Width, may_loop: Bool, layout: Layout = Layout {}) -> Track {
  proved require (every width in widths { width >= 1 })
    and widths.sum(width => width + layout.gap) <= max_length
  claim result.view == view and result.layout == layout and result.slide_count() == widths.size
  claim result.loops == (may_loop and result.length() - layout.gap > view)
  claim every index, width in widths { result.width_of(index) == width }

  edges = edges_of(widths, layout.gap)
  overflow = edges[widths.size] - layout.gap - view
  loops = may_loop and overflow > 0
  var groups = group_slides(edges, layout, view, loops)
  if not loops { join_last_pages(edit groups, edges, layout, view) }
  first_pages = number_pages(groups, edges, layout.gap, view)
  earliest = groups.first()?.stop else 0
  farthest = max(groups.last()?.stop else 0, overflow)
  Track { edges, layout, view, loops, earliest, farthest, groups, first_pages }
}

fn edges_of(widths: [Int], gap: Length) -> List<Length> {
  proved require (every width in widths { width >= 1 })
    and widths.sum(width => width + gap) <= max_length
  claim are_edges(result, gap) and result.size == widths.size + 1
  claim every index, width in widths { result[index + 1] - result[index] == width + gap }

  var edges: List<Length> = [0]
  for index, width in widths {
    invariant edges.size == index + 1 and are_edges(edges, gap)
    invariant edges[index] == widths[..index].sum(done => done + gap)
    invariant every done in 0..index { edges[done + 1] - edges[done] == widths[done] + gap }

    edges.push(edges[index] + width + gap)
  }

  edges
}

// The width of the slides from `first` up to `end`, with the gaps between them.
fn span(edges: [Length], gap: Length, first: Size, end: Size) -> Int {
  proved require first < end < edges.size

  edges[end] - gap - edges[first]
}

pub fn Track.slide_count(self) -> Size { @edges.size - 1 }

// The length of the slides with a gap after each, which on a loop is one lap.
pub fn Track.length(self) -> Length { @edges[@slide_count()] }

pub fn Track.width_of(self, slide: Size) -> Width {
  proved require slide < @slide_count()

  span(@edges, @layout.gap, slide, slide + 1)
}

// Returns the nearest position that the view can take. Only a row with ends limits it.
pub fn Track.confine(self, position: Position) -> Position {
  if @loops { position } else { position.clamp(@earliest, @farthest) }
}

pub fn Track.sections_of(self, slide: Size) -> Width {
  proved require slide < @slide_count()

  section_count(@width_of(slide), @view)
}

pub fn Track.page_count(self) -> Size { @first_pages[@groups.size] }

pub fn Track.page(self, index: Size) -> Page {
  proved require index < @page_count()
  claim result.first < result.end <= @slide_count() and result.section < @sections_of(result.first)
  claim @earliest <= result.stop <= @farthest < @earliest + @length() and @earliest <= 0
  claim @rests_at(result, @edges[result.first] - result.stop)

  at = @group_with_page(index)
  Group { first, end, stop } = @groups[at]
  section = index - @first_pages[at]
  Page { first, end, section, stop: stop + section_start(@width_of(first), @view, section) }
}

// Returns the index of the page that has a section of a slide.
pub fn Track.page_of(self, slide: Size, section: Size) -> Size {
  proved require slide < @slide_count() and section < @sections_of(slide)
  claim result < @page_count() and @page(result).has(slide, section)
  claim every index in 0..@page_count() {
    if @page(index).has(slide, section) { result == index }
  }

  @first_pages[@group_with_slide(slide)] + section
}

fn Track.group_with_slide(self, slide: Size) -> Size {
  proved require slide < @slide_count()
  claim result < @groups.size and @groups[result].first <= slide < @groups[result].end

  @groups.partition_point(group => group.end <= slide)
}

fn Track.group_with_page(self, page: Size) -> Size {
  proved require page < @page_count()
  claim result < @groups.size and @first_pages[result] <= page < @first_pages[result + 1]

  // Until the first wide slide, groups and pages are the same, so most rows need no search.
  if @first_pages.get(page) == page { return page }
  @first_pages.partition_point(first => first <= page) - 1
}

proof fn stops_ascend(row: Track, earlier: Size, later: Size) {
  require earlier < later < row.page_count()
  claim row.page(earlier).stop < row.page(later).stop

  page = row.page(later)
  if page.section > 0 {
    sections_adjoin(row.width_of(page.first), row.view, page.section - 1)
  }
}

// The steps to a page and on from it both go forward, and together they're at most a lap.
proof fn steps_fit_a_lap(row: Track, page: Size) {
  require page < row.page_count()

  spec before = if page > 0 { page - 1 } else { row.page_count() - 1 }

  claim row.page(0).stop == row.earliest
  claim row.step_after(before) > 0 and row.step_after(page) > 0
  claim if before != page {
    row.step_after(before) + row.step_after(page) <= row.length()
  }

  if page + 1 < row.page_count() { stops_ascend(row, page, page + 1) }
}

// A route that's shorter than a lap crosses a loop's seam at most once.
proof fn goes_straight_or_around(row: Track, route: Route, from: Position) {
  require row.is_stop(route.page, from + route.distance) and row.confine(from) == from
  require route.distance.abs() < row.length()

  spec detour = route.distance - (row.page(route.page).stop - row.in_first_lap(from))

  claim detour == 0 or (row.loops and detour.abs() == row.length())
}

// At its stop, a page has each of its slides that fits the view in full, or else one section.
pub proof fn page_shows(row: Track, slide: Size, section: Size) {
  require slide < row.slide_count() and section < row.sections_of(slide)

  spec width = row.width_of(slide)
  spec x = row.edges[slide] - row.page(row.page_of(slide, section)).stop

  claim if width <= row.view { 0 <= x <= row.view - width }
  claim if width > row.view { x == -section_start(width, row.view, section) }
}

pub spec fn Page.has(self, slide: Int, section: Int) -> Bool {
  @first <= slide < @end and @section == section
}

// Whether a page is where the layout says, when its first slide is at an x.
pub spec fn Track.rests_at(self, page: Page, x: Int) -> Bool {
  opaque

  if not (page.first < page.end <= @slide_count() and page.section < @sections_of(page.first)) {
    return false
  }

  left = x + section_start(@width_of(page.first), @view, page.section)
  right = @view - left - (@edges[page.end] - @layout.gap - @edges[page.first])
  @layout.allows_margins(left, right, not @loops and page.first > 0 and page.end == @slide_count())
}

// How far it is from a page's stop to the next page's, or from the last to the next lap's first.
spec fn Track.step_after(self, page: Size) -> Int {
  require page < @page_count()

  next_stop = if page + 1 < @page_count() { @page(page + 1).stop } else { @earliest + @length() }
  next_stop - @page(page).stop
}

// The same position in the lap that begins at the first page's stop.
spec fn Track.in_first_lap(self, position: Int) -> Int {
  require @length() > 0

  @earliest + (position - @earliest).floor_mod(@length())
}

// Whether a position is a page's stop, in any lap.
pub spec fn Track.is_stop(self, page: Int, position: Int) -> Bool {
  0 <= page < @page_count()
    and if @loops {
      @in_first_lap(position) == @page(page).stop
    } else {
      position == @page(page).stop
    }
}

pub spec fn Track.is_in_view(self, tile: Tile, position: Int) -> Bool {
  tile.slide < @slide_count()
    and (@loops or tile.lap == 0)
    and tile.x == tile.lap * @length() + @edges[tile.slide] - position
    and -@width_of(tile.slide) < tile.x < @view
}

pub spec fn Track.adjoins(self, left: Tile, right: Tile) -> Bool {
  left.slide < @slide_count()
    and right.x == left.x + @width_of(left.slide) + @layout.gap
    and right.slide == if left.slide + 1 < @slide_count() { left.slide + 1 } else { 0 }
}

// Whether a tile has no neighbor in view on that side.
spec fn Track.is_leftmost(self, tile: Tile) -> Bool {
  tile.x <= @layout.gap or (not @loops and tile.slide == 0)
}

spec fn Track.is_rightmost(self, tile: Tile) -> Bool {
  tile.slide < @slide_count()
    and (tile.x + @width_of(tile.slide) + @layout.gap >= @view
      or (not @loops and tile.slide == @slide_count() - 1))
}

// Whether the whole view lies between one slide and the next.
pub spec fn Track.shows_only_a_gap(self, position: Int) -> Bool {
  @length() > 0 and any next in 1..@edges.size {
    @view <= @edges[next] - position.floor_mod(@length()) <= @layout.gap
  }
}

spec fn has_tile(tiles: [Tile], slide: Int, x: Int) -> Bool {
  tiles.any(tile => tile.slide == slide and tile.x == x)
}

spec fn are_edges(edges: [Length], gap: Length) -> Bool {
  edges.size >= 1 and edges[0] == 0 and every right in 0..edges.size {
    every left in 0..right { edges[left] + gap < edges[right] }
  }
}

// Whether each of `count` slides is in exactly one group, in order.
spec fn divides(groups: [Group], count: Int) -> Bool {
  if groups.size == 0 { return count == 0 }
  groups[0].first == 0
    and groups[groups.size - 1].end == count
    and (every group in groups { group.first < group.end <= count })
    and (every index in 1..groups.size { groups[index - 1].end == groups[index].first })
    and every later in 0..groups.size {
      every earlier in 0..later { groups[earlier].end <= groups[later].first }
    }
}

// Whether each group has a page for each section of its first slide.
spec fn numbers_pages(
  first_pages: [Length],
  groups: [Group],
  edges: [Length],
  gap: Length,
  view: Width,
) -> Bool {
  are_edges(edges, gap)
    and are_edges(first_pages, 0)
    and first_pages.size == groups.size + 1
    and every index, group in groups {
      group.first + 1 < edges.size
        and first_pages[index + 1] - first_pages[index]
          == section_count(span(edges, gap, group.first, group.first + 1), view)
    }
}

// Whether a group's slides are all in view at its stop, unless it's one slide that's too wide.
spec fn shows_in_full(group: Group, edges: [Length], gap: Length, view: Int) -> Bool {
  group.first < group.end < edges.size
    and group.stop <= edges[group.first]
    and (edges[group.end] - gap <= group.stop + view
      or (group.end == group.first + 1 and group.stop == edges[group.first]))
}

// Whether a group has as many slides as fit between the peeks, and at least one. If the row fits
// the view, it has them all.
spec fn is_full(group: Group, edges: [Length], layout: Layout, view: Int) -> Bool {
  opaque

  if not (group.first < group.end < edges.size) { return false }
  count = edges.size - 1
  if edges[count] - layout.gap <= view { return group.first == 0 and group.end == count }
  limit = edges[group.first] + view - 2 * layout.peek
  (group.end == group.first + 1 or edges[group.end] - layout.gap <= limit)
    and (group.end == count or edges[group.end + 1] - layout.gap > limit)
}

// Whether two full groups meet at the slide `seam`, and are the last two pages of a row with ends,
// which have to be joined. The earlier one starts at the slide `first`.
spec fn should_join(first: Size, seam: Size, edges: [Length], layout: Layout, view: Int) -> Bool {
  if not (first < seam < edges.size - 1) { return false }
  row_end = edges[edges.size - 1] - layout.gap
  earlier_spare = view - (edges[seam] - layout.gap - edges[first])
  earlier_stop = edges[first] - min(layout.peek, earlier_spare / 2)
  last_stop = row_end + layout.peek - view
  is_full(Group { first, end: seam, stop: 0 }, edges, layout, view)
    and not layout.centered
    and row_end - edges[seam] <= view - 2 * layout.peek
    and row_end - edges[first] <= view
    and 10 * (last_stop - earlier_stop) <= view
}

// Whether a group has just the slides of two pages that had to be joined.
spec fn is_joined(group: Group, edges: [Length], layout: Layout, view: Int) -> Bool {
  opaque

  group.end == edges.size - 1
    and any seam in 0..group.end { should_join(group.first, seam, edges, layout, view) }
}

// Whether no two groups have been left apart that had to be joined.
spec fn has_none_to_join(groups: [Group], edges: [Length], layout: Layout, view: Int) -> Bool {
  opaque

  [.., before, last] = groups else return true
  not should_join(before.first, last.first, edges, layout, view)
}

// Whether a group's stop puts it where the layout says.
spec fn rests_by_layout(
  group: Group,
  edges: [Length],
  layout: Layout,
  view: Int,
  loops: Bool,
) -> Bool {
  opaque

  if not (group.first < group.end < edges.size) { return false }
  left = edges[group.first] - group.stop
  right = group.stop + view - (edges[group.end] - layout.gap)
  layout.allows_margins(left, right, not loops and group.first > 0 and group.end == edges.size - 1)
}

// How far the view has to go to show all of a group.
spec fn reach(group: Group, edges: [Length], gap: Length, view: Int) -> Int {
  max(group.stop, (edges.get(group.end) else 0) - gap - view)
}

// Whether each group rests further on than all that come before it reach, as does the first group
// of the next lap.
spec fn rest_in_order(groups: [Group], edges: [Length], gap: Length, view: Int) -> Bool {
  opaque

  length = edges.last() else return false
  (every group in groups { reach(group, edges, gap, view) < groups[0].stop + length })
    and every later in 0..groups.size {
      every earlier in 0..later {
        reach(groups[earlier], edges, gap, view) < groups[later].stop
      }
    }
}
