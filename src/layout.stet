// How much of the view a page may take, and where in the view it rests.

import ./bounds { Length, Width, max_length }

pub data Layout { gap: Length = 0, peek: Length = 0, centered: Bool = false }

// Returns how wide a page of several slides may be. A huge peek makes it negative.
pub fn Layout.room(self, view: Width, row_fits: Bool) -> Int {
  if row_fits { view } else { view - 2 * @peek }
}

// Whether a page rests the peek from an edge of the view. `spare` is the view's width less the
// page's.
pub fn Layout.rests_by_edge(self, spare: Int) -> Bool { not @centered and spare >= 2 * @peek }

// Returns the x of a page's first slide at rest. `is_at_end` says whether it's the last of several
// on a row with ends.
pub fn Layout.inset(self, spare: Int, is_at_end: Bool) -> Length {
  proved require spare <= max_length

  if spare < 0 { return 0 }
  if not @rests_by_edge(spare) { return spare / 2 }
  if is_at_end { spare - @peek } else { @peek }
}

// Whether a page rests as it should, given how much of the view that leaves on each side of it.
pub spec fn Layout.allows_margins(self, left: Int, right: Int, is_at_end: Bool) -> Bool {
  if left + right < 0 { return left == 0 }
  if @centered or left + right < 2 * @peek { return left <= right <= left + 1 }
  @peek == if is_at_end { right } else { left }
}
