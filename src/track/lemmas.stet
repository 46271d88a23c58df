// Lemmas that keep the track's proofs short.

part of track

proof fn stops_ascend(row: Track, earlier: Size, later: Size) {
  require earlier < later < row.page_count()
  claim row.page(earlier).stop < row.page(later).stop

  page = row.page(later)
  if page.section > 0 {
    sections_adjoin(row.width_of(page.first), row.view, page.section - 1)
  }
}

// The steps to a page and on from it both go forward, and together they're at most a lap.
proof fn steps_fit_a_lap(row: Track, page: Size) {
  require page < row.page_count()

  spec before = if page > 0 { page - 1 } else { row.page_count() - 1 }

  claim row.page(0).stop == row.earliest
  claim row.step_after(before) > 0 and row.step_after(page) > 0
  claim if before != page {
    row.step_after(before) + row.step_after(page) <= row.length()
  }

  if page + 1 < row.page_count() { stops_ascend(row, page, page + 1) }
}

// A route that's shorter than a lap crosses a loop's seam at most once.
proof fn goes_straight_or_around(row: Track, route: Route, from: Position) {
  require row.is_stop(route.page, from + route.distance) and row.confine(from) == from
  require route.distance.abs() < row.length()

  spec detour = route.distance - (row.page(route.page).stop - row.in_first_lap(from))

  claim detour == 0 or (row.loops and detour.abs() == row.length())
}

// At its stop, a page has each of its slides that fits the view in full, or else one section.
pub proof fn page_shows(row: Track, slide: Size, section: Size) {
  require slide < row.slide_count() and section < row.sections_of(slide)

  spec width = row.width_of(slide)
  spec x = row.edges[slide] - row.page(row.page_of(slide, section)).stop

  claim if width <= row.view { 0 <= x <= row.view - width }
  claim if width > row.view { x == -section_start(width, row.view, section) }
}
