// Choosing the slides to load before they come into view.

import ./bounds { Position }
import ./track { Page, Track }

// Returns the slides that aren't in view at a position, but would be on the current page or within
// `reach` pages of it, nearest page first. A drag or a long glide takes the view away from that
// page, so the same is then done for the page that the view is passing.
pub fn slides_to_preload(
  row: Track,
  position: Position,
  current_page: Size,
  reach: Size,
) -> List<Size> {
  proved require current_page < row.page_count() and row.confine(position) == position
  claim every slide in result { slide < row.slide_count() }

  var pages = pages_around(row, current_page, reach)
  passing = row.route_to_nearest(position).page
  if passing != current_page { pages += pages_around(row, passing, reach) }

  var covered = Set.of(row.tiles(position).map(tile => tile.slide)), slides = List<Size>()
  for page in pages {
    for tile in row.tiles(page.stop) {
      if not covered.has(tile.slide) { slides.push(tile.slide) }
      covered.add(tile.slide)
    }
  }

  slides
}

// Lists a page and its neighbors, alternately ahead and behind. On a loop some may be listed twice.
// A wide slide's pages show nothing but that slide, and it can have billions, so most are left out.
fn pages_around(row: Track, center: Size, reach: Size) -> List<Page> {
  proved require center < row.page_count()
  claim every page in result { row.confine(page.stop) == page.stop }

  count = row.page_count()
  var pages: List<Page> = [row.page(center)], step = 1
  while step <= min(reach, count - 1) {
    decreases count - step

    // How many steps it takes for one side or the other to reach different slides.
    var stride = count
    for index in [center + step, center - step] {
      if not (row.loops or 0 <= index < count) { continue }
      page = row.page(index.floor_mod(count))
      pages.push(page)
      to_leave = if index > center {
        row.sections_of(page.first) - page.section
      } else {
        page.section + 1
      }

      stride = min(stride, to_leave)
    }

    step += stride
  }

  pages
}
