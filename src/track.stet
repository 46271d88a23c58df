// The geometry of a row of slides: where each one lies, and how they group into pages.
//
// A position is a distance from the first slide's left edge. The view's position is that of its own
// left edge.

// The widest row or view, which is the most that a 32-bit screen coordinate holds.
pub const max_length = 2_147_483_647

pub type Width = Int where 1 <= it <= max_length
pub type Length = Int where 0 <= it <= max_length

// A run of slides that are shown together.
pub data Page {
  // The page has the slides from index `first` up to, but not including, `end`.
  first: Size,
  end: Size,
  // How far along the row the view's left edge rests while it shows this page.
  stop: Length,
}

pub type Track {
  // Slide i lies between edges[i] and edges[i + 1].
  pub readonly edges: List<Length>,
  pub readonly view: Width,
  pub readonly loops: Bool,
  pub readonly pages: List<Page>,
}
  claim are_edges(@edges)
  claim divides(@pages, @edges.size - 1)
  claim every page in @pages { shows_in_full(page, @edges, @view) }
  claim every page in @pages {
    @loops or page.stop <= max(@edges[@edges.size - 1] - @view, 0)
  }

pub fn Track.new(widths: [Int], view: Width, loops: Bool) -> Track {
  proved require (every width in widths { width >= 1 }) and widths.sum() <= max_length
  claim result.view == view and result.loops == loops and result.slide_count() == widths.size
  claim every index, width in widths { result.edges[index + 1] - result.edges[index] == width }

  edges = edges_of(widths)
  pages = paginate(edges, view, loops)
  Track { edges, view, loops, pages }
}

fn edges_of(widths: [Int]) -> List<Length> {
  proved require (every width in widths { width >= 1 }) and widths.sum() <= max_length
  claim are_edges(result) and result.size == widths.size + 1
  claim every index, width in widths { result[index + 1] - result[index] == width }

  var edges: List<Length> = [0]
  for index, width in widths {
    invariant edges.size == index + 1 and are_edges(edges) and edges[index] == widths[..index].sum()
    invariant every done in 0..index { edges[done + 1] - edges[done] == widths[done] }

    edges.push(edges[index] + width)
  }

  edges
}

// Gives each page as many whole slides as fit in the view, and at least one.
fn paginate(edges: [Length], view: Width, loops: Bool) -> List<Page> {
  proved require are_edges(edges)
  claim divides(result, edges.size - 1)
  claim every page in result { shows_in_full(page, edges, view) }
  claim every page in result { loops or page.stop <= max(edges[edges.size - 1] - view, 0) }

  count = edges.size - 1
  var pages = List<Page>(), first = 0
  while first < count {
    invariant 0 <= first <= count and divides(pages, first)
    invariant every page in pages { shows_in_full(page, edges, view) }
    invariant every page in pages { loops or page.stop <= max(edges[count] - view, 0) }
    decreases count - first

    var end = first + 1
    while end < count and edges[end + 1] - edges[first] <= view {
      invariant first < end <= count and (end == first + 1 or edges[end] - edges[first] <= view)

      end += 1
    }

    // A row with ends stops early on its last page, so that no blank follows the last slide.
    stop = if loops { edges[first] } else { min(edges[first], max(edges[count] - view, 0)) }
    pages.push(Page { first, end, stop })
    first = end
  }

  pages
}

pub fn Track.slide_count(self) -> Size { @edges.size - 1 }

// The length of the row, which on a loop is one lap.
pub fn Track.length(self) -> Length { @edges[@slide_count()] }

// Returns the index of the page that has a slide.
pub fn Track.page_of(self, slide: Size) -> Size {
  proved require slide < @slide_count()
  claim result < @pages.size and @pages[result].first <= slide < @pages[result].end
  claim every index, page in @pages {
    if page.first <= slide < page.end { result == index }
  }

  @pages.partition_point(page => page.end <= slide)
}

spec fn are_edges(edges: [Length]) -> Bool {
  edges.size >= 1 and edges[0] == 0 and every right in 0..edges.size {
    every left in 0..right { edges[left] < edges[right] }
  }
}

// Whether each of `count` slides is on exactly one page, in order.
spec fn divides(pages: [Page], count: Int) -> Bool {
  if pages.size == 0 { return count == 0 }
  pages[0].first == 0
    and pages[pages.size - 1].end == count
    and (every page in pages { page.first < page.end <= count })
    and (every index in 1..pages.size { pages[index - 1].end == pages[index].first })
    and every later in 0..pages.size {
      every earlier in 0..later { pages[earlier].end <= pages[later].first }
    }
}

// Whether a page's slides are all in view at its stop, unless it's one slide that's too wide.
spec fn shows_in_full(page: Page, edges: [Length], view: Int) -> Bool {
  page.first < page.end < edges.size
    and page.stop <= edges[page.first]
    and (edges[page.end] <= page.stop + view
      or (page.end == page.first + 1 and page.stop == edges[page.first]))
}
