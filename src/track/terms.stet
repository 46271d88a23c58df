// The terms that the track's claims are written in. None of this is compiled.

part of track

// ---- Edges and groups ----

spec fn are_edges(edges: [Length], gap: Length) -> Bool {
  edges.size >= 1 and edges[0] == 0 and every right in 0..edges.size {
    every left in 0..right { edges[left] + gap < edges[right] }
  }
}

// Whether each of `count` slides is in exactly one group, in order.
spec fn divides(groups: [Group], count: Int) -> Bool {
  if groups.size == 0 { return count == 0 }
  groups[0].first == 0
    and groups[groups.size - 1].end == count
    and (every group in groups { group.first < group.end <= count })
    and (every index in 1..groups.size { groups[index - 1].end == groups[index].first })
    and every later in 0..groups.size {
      every earlier in 0..later { groups[earlier].end <= groups[later].first }
    }
}

// Whether each group has a page for each section of its first slide.
spec fn numbers_pages(
  first_pages: [Length],
  groups: [Group],
  edges: [Length],
  gap: Length,
  view: Width,
) -> Bool {
  are_edges(edges, gap)
    and are_edges(first_pages, 0)
    and first_pages.size == groups.size + 1
    and every index, group in groups {
      group.first + 1 < edges.size
        and first_pages[index + 1] - first_pages[index]
          == section_count(span(edges, gap, group.first, group.first + 1), view)
    }
}

// Whether a group's slides are all in view at its stop, unless it's one slide that's too wide.
spec fn shows_in_full(group: Group, edges: [Length], gap: Length, view: Int) -> Bool {
  group.first < group.end < edges.size
    and group.stop <= edges[group.first]
    and (edges[group.end] - gap <= group.stop + view
      or (group.end == group.first + 1 and group.stop == edges[group.first]))
}

// Whether a group has as many slides as fit between the peeks, and at least one. If the row fits
// the view, it has them all.
spec fn is_full(group: Group, edges: [Length], layout: Layout, view: Int) -> Bool {
  opaque

  if not (group.first < group.end < edges.size) { return false }
  count = edges.size - 1
  if edges[count] - layout.gap <= view { return group.first == 0 and group.end == count }
  limit = edges[group.first] + view - 2 * layout.peek
  (group.end == group.first + 1 or edges[group.end] - layout.gap <= limit)
    and (group.end == count or edges[group.end + 1] - layout.gap > limit)
}

// Whether a group's stop puts it where the layout says.
spec fn rests_by_layout(
  group: Group,
  edges: [Length],
  layout: Layout,
  view: Int,
  loops: Bool,
) -> Bool {
  opaque

  if not (group.first < group.end < edges.size) { return false }
  left = edges[group.first] - group.stop
  right = group.stop + view - (edges[group.end] - layout.gap)
  layout.allows_margins(left, right, not loops and group.first > 0 and group.end == edges.size - 1)
}

// How far the view has to go to show all of a group.
spec fn reach(group: Group, edges: [Length], gap: Length, view: Int) -> Int {
  max(group.stop, (edges.get(group.end) else 0) - gap - view)
}

// Whether each group rests further on than all that come before it reach, as does the first group
// of the next lap.
spec fn rest_in_order(groups: [Group], edges: [Length], gap: Length, view: Int) -> Bool {
  opaque

  length = edges.last() else return false
  (every group in groups { reach(group, edges, gap, view) < groups[0].stop + length })
    and every later in 0..groups.size {
      every earlier in 0..later {
        reach(groups[earlier], edges, gap, view) < groups[later].stop
      }
    }
}

// ---- Joining the last two pages ----

// Whether two full groups meet at the slide `seam`, and are the last two pages of a row with ends,
// which have to be joined. The earlier one starts at the slide `first`.
spec fn should_join(first: Size, seam: Size, edges: [Length], layout: Layout, view: Int) -> Bool {
  if not (first < seam < edges.size - 1) { return false }
  row_end = edges[edges.size - 1] - layout.gap
  earlier_spare = view - (edges[seam] - layout.gap - edges[first])
  earlier_stop = edges[first] - min(layout.peek, earlier_spare / 2)
  last_stop = row_end + layout.peek - view
  is_full(Group { first, end: seam, stop: 0 }, edges, layout, view)
    and not layout.centered
    and row_end - edges[seam] <= view - 2 * layout.peek
    and row_end - edges[first] <= view
    and 10 * (last_stop - earlier_stop) <= view
}

// Whether a group has just the slides of two pages that had to be joined.
spec fn is_joined(group: Group, edges: [Length], layout: Layout, view: Int) -> Bool {
  opaque

  group.end == edges.size - 1
    and any seam in 0..group.end { should_join(group.first, seam, edges, layout, view) }
}

// Whether no two groups have been left apart that had to be joined.
spec fn has_none_to_join(groups: [Group], edges: [Length], layout: Layout, view: Int) -> Bool {
  opaque

  [.., before, last] = groups else return true
  not should_join(before.first, last.first, edges, layout, view)
}

// ---- Pages and their stops ----

pub spec fn Page.has(self, slide: Int, section: Int) -> Bool {
  @first <= slide < @end and @section == section
}

// Whether a page is where the layout says, when its first slide is at an x.
pub spec fn Track.rests_at(self, page: Page, x: Int) -> Bool {
  opaque

  if not (page.first < page.end <= @slide_count() and page.section < @sections_of(page.first)) {
    return false
  }

  left = x + section_start(@width_of(page.first), @view, page.section)
  right = @view - left - (@edges[page.end] - @layout.gap - @edges[page.first])
  @layout.allows_margins(left, right, not @loops and page.first > 0 and page.end == @slide_count())
}

// How far it is from a page's stop to the next page's, or from the last to the next lap's first.
spec fn Track.step_after(self, page: Size) -> Int {
  require page < @page_count()

  next_stop = if page + 1 < @page_count() { @page(page + 1).stop } else { @earliest + @length() }
  next_stop - @page(page).stop
}

// The same position in the lap that begins at the first page's stop.
spec fn Track.in_first_lap(self, position: Int) -> Int {
  require @length() > 0

  @earliest + (position - @earliest).floor_mod(@length())
}

// Whether a position is a page's stop, in any lap.
pub spec fn Track.is_stop(self, page: Int, position: Int) -> Bool {
  0 <= page < @page_count()
    and if @loops {
      @in_first_lap(position) == @page(page).stop
    } else {
      position == @page(page).stop
    }
}

// ---- Tiles ----

pub spec fn Track.is_in_view(self, tile: Tile, position: Int) -> Bool {
  tile.slide < @slide_count()
    and (@loops or tile.lap == 0)
    and tile.x == tile.lap * @length() + @edges[tile.slide] - position
    and -@width_of(tile.slide) < tile.x < @view
}

pub spec fn Track.adjoins(self, left: Tile, right: Tile) -> Bool {
  left.slide < @slide_count()
    and right.x == left.x + @width_of(left.slide) + @layout.gap
    and right.slide == if left.slide + 1 < @slide_count() { left.slide + 1 } else { 0 }
}

// Whether a tile has no neighbor in view on that side.
spec fn Track.is_leftmost(self, tile: Tile) -> Bool {
  tile.x <= @layout.gap or (not @loops and tile.slide == 0)
}

spec fn Track.is_rightmost(self, tile: Tile) -> Bool {
  tile.slide < @slide_count()
    and (tile.x + @width_of(tile.slide) + @layout.gap >= @view
      or (not @loops and tile.slide == @slide_count() - 1))
}

// Whether the whole view lies between one slide and the next.
pub spec fn Track.shows_only_a_gap(self, position: Int) -> Bool {
  @length() > 0 and any next in 1..@edges.size {
    @view <= @edges[next] - position.floor_mod(@length()) <= @layout.gap
  }
}

spec fn has_tile(tiles: [Tile], slide: Int, x: Int) -> Bool {
  tiles.any(tile => tile.slide == slide and tile.x == x)
}
