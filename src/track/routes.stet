// Finding the way from a position to a page's stop.

part of track

pub type Direction = forward | backward

// A way to a page's stop. A positive distance is forward.
pub data Route { page: Size, distance: Position }

// Returns the page beside this one, or none if there's no other page that way.
pub fn Track.neighbor(self, page: Size, direction: Direction) -> Size? {
  proved require page < @page_count()

  last = @page_count() - 1
  wraps = @loops and last > 0
  match direction {
    :forward => if page < last { page + 1 } else if wraps { 0 } else { none }
    :backward => if page > 0 { page - 1 } else if wraps { last } else { none }
  }
}

// Returns the shortest route from a position to a page. If both ways around a loop are equally
// long, it goes forward.
pub fn Track.route_to(self, page: Size, from: Position) -> Route {
  proved require page < @page_count() and @confine(from) == from
  claim result.page == page and @is_stop(page, from + result.distance)
  claim if @loops { -@length() < 2 * result.distance <= @length() }

  direct = @page(page).stop - from
  if not @loops { return Route { page, distance: direct } }
  ahead = direct.floor_mod(@length())
  behind = @length() - ahead
  Route { page, distance: if ahead <= behind { ahead } else { -behind } }
}

// Returns the route to whichever stop is nearest.
pub fn Track.route_to_nearest(self, from: Position) -> Route {
  proved require @slide_count() > 0 and @confine(from) == from
  claim @is_stop(result.page, from + result.distance) and result.distance.abs() < @length()

  // The position lies between the stops of the pages on each side.
  claim if @neighbor(result.page, :forward) is not none {
    0 < result.distance + @step_after(result.page) < @length()
  }

  claim if @neighbor(result.page, :backward) is some(before) {
    0 < @step_after(before) - result.distance < @length()
  }

  behind = @route_to(@page_behind(from), from)
  proof steps_fit_a_lap(self, behind.page)
  proof goes_straight_or_around(self, behind, from)
  next_page = @neighbor(behind.page, :forward) else return behind
  ahead = @route_to(next_page, from)
  proof steps_fit_a_lap(self, ahead.page)
  proof goes_straight_or_around(self, ahead, from)
  if ahead.distance.abs() <= behind.distance.abs() { ahead } else { behind }
}

// Returns the last page that rests at or before a position.
fn Track.page_behind(self, position: Position) -> Size {
  proved require @slide_count() > 0
  claim result < @page_count()
  claim 0 <= @in_first_lap(position) - @page(result).stop < @step_after(result)

  within_lap = @earliest + (position - @earliest).floor_mod(@length())
  at = @groups.partition_point(group => group.stop <= within_lap) - 1
  group = @groups[at]
  @first_pages[at] + section_at(@width_of(group.first), @view, within_lap - group.stop)
}

// Returns the route that carries on to the page beside this route's, if there is one.
pub fn Track.extend(self, route: Route, direction: Direction) -> Route? {
  proved require route.page < @page_count() and route.distance.abs() <= max_distance_left
  claim result?.page == @neighbor(route.page, direction)
  claim if result is some(found) {
    step = found.distance - route.distance
    0 < (if direction is :forward { step } else { -step }) < @length()
      and @is_stop(found.page, @page(route.page).stop + step)
      and step.abs() == @step_after(if direction is :forward { route.page } else { found.page })
  }

  page = try @neighbor(route.page, direction)
  proof stops_ascend(self, min(page, route.page), max(page, route.page))
  across_seam = match direction {
    :forward => if page < route.page { @length() } else { 0 }
    :backward => if page > route.page { -@length() } else { 0 }
  }

  step = @page(page).stop - @page(route.page).stop + across_seam
  Route { page, distance: route.distance + step }
}
