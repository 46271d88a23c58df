// The geometry of a row of slides: where each one lies, and which page it's on. The rest of this
// module is in track/.
//
// A position is a distance from the first slide's left edge. The view's position is that of its own
// left edge.

part track/grouping, track/routes, track/tiles, track/lemmas, track/terms

import ./bounds {
  Length, Position, Stop, Width, horizon, max_distance_left, max_laps_apart, max_length, max_x,
}
import ./layout { Layout }
import ./sections { section_at, section_count, section_start, sections_adjoin }

// A run of slides that fit on a page together, or one that's too wide for that. A group has a page
// for each section of its first slide.
data Group {
  // The group has the slides from index `first` up to, but not including, `end`.
  first: Size,
  end: Size,
  // Where its first page rests.
  stop: Stop,
}

pub data Page {
  // The slides of its group.
  first: Size,
  end: Size,
  // Which section of a wide slide it shows, and otherwise 0.
  section: Size,
  // How far along the row the view's left edge rests while it shows this page.
  stop: Stop,
}

pub type Track {
  // Slide i and the gap after it lie between edges[i] and edges[i + 1].
  pub readonly edges: List<Length>,
  pub readonly layout: Layout,
  pub readonly view: Width,
  // A row that fits the view has ends, even if it was asked to loop.
  pub readonly loops: Bool,
  // The first page's stop, and the position that shows the end of the last page. On a row with
  // ends, the view stays between them.
  pub readonly earliest: Stop,
  pub readonly farthest: Stop,
  groups: List<Group>,
  // Group i has the pages from first_pages[i] up to first_pages[i + 1]. One slide can have billions
  // of pages, so they're worked out when they're needed.
  first_pages: List<Length>,
}
  claim are_edges(@edges, @layout.gap)
  claim if @loops { @edges[@edges.size - 1] - @layout.gap > @view }
  claim divides(@groups, @edges.size - 1)
  claim every group in @groups { shows_in_full(group, @edges, @layout.gap, @view) }
  claim every group in @groups {
    is_full(group, @edges, @layout, @view)
      or (not @loops and is_joined(group, @edges, @layout, @view))
  }
  claim @loops or has_none_to_join(@groups, @edges, @layout, @view)
  claim every group in @groups { rests_by_layout(group, @edges, @layout, @view, @loops) }
  claim rest_in_order(@groups, @edges, @layout.gap, @view)
  claim if @groups.last() is some(last) {
    @earliest == @groups[0].stop and @farthest == reach(last, @edges, @layout.gap, @view)
  } else {
    @earliest == 0 and @farthest == 0
  }
  claim numbers_pages(@first_pages, @groups, @edges, @layout.gap, @view)

pub fn Track.new(widths: [Int], view: Width, may_loop: Bool, layout: Layout = Layout {}) -> Track {
  proved require (every width in widths { width >= 1 })
    and widths.sum(width => width + layout.gap) <= max_length
  claim result.view == view and result.layout == layout and result.slide_count() == widths.size
  claim result.loops == (may_loop and result.length() - layout.gap > view)
  claim every index, width in widths { result.width_of(index) == width }

  edges = edges_of(widths, layout.gap)
  overflow = edges[widths.size] - layout.gap - view
  loops = may_loop and overflow > 0
  var groups = group_slides(edges, layout, view, loops)
  if not loops { join_last_pages(edit groups, edges, layout, view) }
  first_pages = number_pages(groups, edges, layout.gap, view)
  earliest = groups.first()?.stop else 0
  farthest = max(groups.last()?.stop else 0, overflow)
  Track { edges, layout, view, loops, earliest, farthest, groups, first_pages }
}

fn edges_of(widths: [Int], gap: Length) -> List<Length> {
  proved require (every width in widths { width >= 1 })
    and widths.sum(width => width + gap) <= max_length
  claim are_edges(result, gap) and result.size == widths.size + 1
  claim every index, width in widths { result[index + 1] - result[index] == width + gap }

  var edges: List<Length> = [0]
  for index, width in widths {
    invariant edges.size == index + 1 and are_edges(edges, gap)
    invariant edges[index] == widths[..index].sum(done => done + gap)
    invariant every done in 0..index { edges[done + 1] - edges[done] == widths[done] + gap }

    edges.push(edges[index] + width + gap)
  }

  edges
}

// The width of the slides from `first` up to `end`, with the gaps between them.
fn span(edges: [Length], gap: Length, first: Size, end: Size) -> Int {
  proved require first < end < edges.size

  edges[end] - gap - edges[first]
}

pub fn Track.slide_count(self) -> Size { @edges.size - 1 }

// The length of the slides with a gap after each, which on a loop is one lap.
pub fn Track.length(self) -> Length { @edges[@slide_count()] }

pub fn Track.width_of(self, slide: Size) -> Width {
  proved require slide < @slide_count()

  span(@edges, @layout.gap, slide, slide + 1)
}

// Returns the nearest position that the view can take. Only a row with ends limits it.
pub fn Track.confine(self, position: Position) -> Position {
  if @loops { position } else { position.clamp(@earliest, @farthest) }
}

pub fn Track.sections_of(self, slide: Size) -> Width {
  proved require slide < @slide_count()

  section_count(@width_of(slide), @view)
}

pub fn Track.page_count(self) -> Size { @first_pages[@groups.size] }

pub fn Track.page(self, index: Size) -> Page {
  proved require index < @page_count()
  claim result.first < result.end <= @slide_count() and result.section < @sections_of(result.first)
  claim @earliest <= result.stop <= @farthest < @earliest + @length() and @earliest <= 0
  claim @rests_at(result, @edges[result.first] - result.stop)

  at = @group_with_page(index)
  Group { first, end, stop } = @groups[at]
  section = index - @first_pages[at]
  Page { first, end, section, stop: stop + section_start(@width_of(first), @view, section) }
}

// Returns the index of the page that has a section of a slide.
pub fn Track.page_of(self, slide: Size, section: Size) -> Size {
  proved require slide < @slide_count() and section < @sections_of(slide)
  claim result < @page_count() and @page(result).has(slide, section)
  claim every index in 0..@page_count() {
    if @page(index).has(slide, section) { result == index }
  }

  @first_pages[@group_with_slide(slide)] + section
}

fn Track.group_with_slide(self, slide: Size) -> Size {
  proved require slide < @slide_count()
  claim result < @groups.size and @groups[result].first <= slide < @groups[result].end

  @groups.partition_point(group => group.end <= slide)
}

fn Track.group_with_page(self, page: Size) -> Size {
  proved require page < @page_count()
  claim result < @groups.size and @first_pages[result] <= page < @first_pages[result + 1]

  // Until the first wide slide, groups and pages are the same, so most rows need no search.
  if @first_pages.get(page) == page { return page }
  @first_pages.partition_point(first => first <= page) - 1
}
