// Grouping slides into pages, when a track is made.

part of track

// Gives each group as many whole slides as there's room for, and at least one.
fn group_slides(edges: [Length], layout: Layout, view: Width, loops: Bool) -> List<Group> {
  proved require are_edges(edges, layout.gap)
  claim divides(result, edges.size - 1)
  claim every group in result { shows_in_full(group, edges, layout.gap, view) }
  claim every group in result { is_full(group, edges, layout, view) }
  claim every group in result { rests_by_layout(group, edges, layout, view, loops) }
  claim rest_in_order(result, edges, layout.gap, view)

  count = edges.size - 1
  room = layout.room(view, row_fits: edges[count] - layout.gap <= view)
  var groups = List<Group>(), first = 0
  while first < count {
    decreases count - first

    var end = first + 1
    while end < count and span(edges, layout.gap, first, end + 1) <= room { end += 1 }
    spare = view - span(edges, layout.gap, first, end)
    is_at_end = not loops and first > 0 and end == count
    groups.push(Group { first, end, stop: edges[first] - layout.inset(spare, is_at_end) })
    first = end
  }

  groups
}

// Joins the last two pages of a row with ends, if the last rests by the view's right edge and moves
// the row by at most a tenth of the view.
fn join_last_pages(edit groups: List<Group>, edges: [Length], layout: Layout, view: Width) {
  proved require are_edges(edges, layout.gap) and divides(groups, edges.size - 1)

  [.., before, last] = groups else return
  if not layout.rests_by_edge(view - span(edges, layout.gap, last.first, last.end)) { return }
  if 10 * (last.stop - before.stop) > view { return }

  // A page that's wider than the view would cut off a slide. This also leaves a wide slide's alone.
  spare = view - span(edges, layout.gap, before.first, last.end)
  if spare < 0 { return }

  stop = edges[before.first] - layout.inset(spare, is_at_end: true)
  groups.truncate(groups.size - 2)
  groups.push(Group { first: before.first, end: last.end, stop })
}

fn number_pages(groups: [Group], edges: [Length], gap: Length, view: Width) -> List<Length> {
  proved require are_edges(edges, gap) and divides(groups, edges.size - 1)
  claim numbers_pages(result, groups, edges, gap, view)

  var first_pages: List<Length> = [0]
  for index, group in groups {
    invariant numbers_pages(first_pages, groups[..index], edges, gap, view)
    invariant if index < groups.size { first_pages[index] <= edges[groups[index].first] }

    width = span(edges, gap, group.first, group.first + 1)
    first_pages.push(first_pages[index] + section_count(width, view))
  }

  first_pages
}
