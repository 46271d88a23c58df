// Dividing a wide slide into sections, each of which is as wide as the view and has its own page.
// They may overlap. Any other slide is one section.

import ./bounds { Length, Width }

// An overhang of up to a tenth of the view is too little to be worth a page.
pub fn section_count(width: Width, view: Width) -> Width {
  claim result <= width and (result > 1) == (10 * width > 11 * view)
  claim if result > 1 { (result - 1) * view < width <= result * view }

  if 10 * (width - view) > view { width.ceil_div(view) } else { 1 }
}

// Returns how far a section is past the slide's left edge. They're spread evenly from end to end.
pub fn section_start(width: Width, view: Width, section: Size) -> Length {
  proved require section < section_count(width, view)
  claim if section == 0 { result == 0 } else { result <= width - view }
  claim if 0 < section == section_count(width, view) - 1 { result == width - view }

  if section == 0 { 0 } else { section * (width - view) / (section_count(width, view) - 1) }
}

// Returns the last section that starts at or before a point of the slide.
pub fn section_at(width: Width, view: Width, point: Length) -> Size {
  spec count = section_count(width, view)

  claim result < count and section_start(width, view, result) <= point
  claim if result + 1 < count { point < section_start(width, view, result + 1) }
  claim if count > 1 and point < width { point < section_start(width, view, result) + view }

  last = section_count(width, view) - 1
  if last == 0 { 0 } else { min(((point + 1) * last - 1) / (width - view), last) }
}

// The next section starts further on, and nothing is left out between the two.
pub proof fn sections_adjoin(width: Width, view: Width, section: Size) {
  require section + 1 < section_count(width, view)

  spec start = section_start(width, view, section)

  claim start < section_start(width, view, section + 1) <= start + view
}
