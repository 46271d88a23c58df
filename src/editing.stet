// Changing the slides, the view or the layout while the carousel runs.

part of carousel

// Replaces the slides, which may add, remove, reorder or resize any of them. The current slide
// stays current if its id is still there. Otherwise the next slide that's left takes over, or at
// the end of a row that doesn't loop, the previous one. During a drag or a glide, a slide that's in
// view stays where it is, and a loop whose slides change order heads for the copy of the current
// one that's nearest to where it was.
export fn Carousel.set_slides(edit self, take slides: List<Slide>) fails Problem {
  claim succeeds == are_valid(old slides, @options.gap)
  claim if succeeds { @slides == old slides } else { identical(self, old self) }
  claim if (old slides).any(slide => slide.id == old @current()) { @keeps_current(old self) }
  claim if succeeds { @follows_heir(old self) }
  claim if @current() != old @current() { @is_on_section(0) }
  claim @holds_right_copy(old self, (old self).placements())
  claim @holds_some_copy(old self, (old self).placements())
  claim @takes_nearest_copy(old self, (old self).placements())

  check_slides(slides, @options.gap)
  track = lay_out(slides, @track.view, @options)
  indexes = index_by_id(slides)
  (index, crosses_seam) = @current_among(slides, indexes, track.loops)
  held = @copy_to_hold(@placements().filter(placed => indexes.has(placed.id)))
  usual_lap = if crosses_seam { add_laps(@lap, 1) } else { @lap }
  lap = @lap_among(slides, indexes, track, index, usual_lap, held)
  @rearrange(slides, @options, track, index, lap, held)
  proof finds_nearest_copy(self, old self, lap, held)
}

// Adds a slide at an index, which may be the number of slides to put it last.
export fn Carousel.insert(edit self, index: Int, take slide: Slide) fails Problem {
  spec wanted = (old @slides)[..index] + [old slide] + (old @slides)[index..]

  claim succeeds == (0 <= index <= old @slides.size and are_valid(wanted, @options.gap))
  claim if succeeds { @slides == wanted } else { identical(self, old self) }
  claim if old @slides.size > 0 { @keeps_current(old self) }
  claim @holds_right_copy(old self, (old self).placements())

  if not (0 <= index <= @slides.size) { fail :bad_index(index) }
  var slides = copy @slides
  slides.insert(index, slide)
  @set_slides(slides)
}

// Removes a slide. If it was the current one, another takes over as in `set_slides`.
export fn Carousel.remove(edit self, id: Str) fails Problem {
  claim succeeds == (old @slides).any(slide => slide.id == id)
  claim if succeeds {
    @slides == (old @slides).filter(slide => slide.id != id)
  } else {
    identical(self, old self)
  }

  claim if old @current() != id { @keeps_current(old self) }
  claim if succeeds { @follows_heir(old self) }
  claim if @current() != old @current() { @is_on_section(0) }
  claim @holds_right_copy(old self, (old self).placements())

  var slides = copy @slides
  _ = slides.remove(@index_of(id))
  @set_slides(slides)
}

// Changes the visible width, and groups the slides again. The current slide stays current.
export fn Carousel.resize(edit self, view_width: Int) fails Problem {
  claim succeeds == (1 <= view_width <= max_length)
  claim if succeeds { @view_width() == view_width } else { identical(self, old self) }
  claim @keeps_current(old self)
  claim @holds_right_copy(old self, (old self).placements())

  track = lay_out(@slides, checked_view(view_width), @options)
  @rearrange(@slides, @options, track, @current_index, @lap, @copy_to_hold(@placements()))
}

// Changes the gap, the peek and centering, as at a breakpoint. It follows the rules of `resize`.
export fn Carousel.set_layout(edit self, gap: Int, peek: Int, centered: Bool) fails Problem {
  claim succeeds
    == (0 <= gap <= max_length and 0 <= peek <= max_length and are_valid(old @slides, gap))

  claim if succeeds {
    @options == Options { ..old @options, gap, peek, centered }
  } else {
    identical(self, old self)
  }

  claim if @options == old @options { identical(self, old self) }
  claim @keeps_current(old self)
  claim @holds_right_copy(old self, (old self).placements())

  options = Options {
    ..@options,
    gap: Spacing.of(gap) else fail :bad_gap(gap),
    peek: Spacing.of(peek) else fail :bad_peek(peek),
    centered,
  }

  if options == @options { return }
  check_slides(@slides, options.gap)
  track = lay_out(@slides, @track.view, options)
  @rearrange(@slides, options, track, @current_index, @lap, @copy_to_hold(@placements()))
}

fn index_by_id(slides: [Slide]) -> Map<Str, Size> {
  claim is_index_of(result, slides)

  var indexes = Map<Str, Size>()
  for index, slide in slides { indexes[slide.id] = index }
  indexes
}

// Returns the lap that the slide at `index` should be current in. A lap counts from wherever the
// list begins, so if a moving loop is reordered, the copy in the usual lap may be anywhere on
// screen.
fn Carousel.lap_among(
  self,
  slides: [Slide],
  indexes: Map<Str, Size>,
  track: Track,
  index: Size,
  usual_lap: Int,
  held: Placement?,
) -> Int {
  proved require is_index_of(indexes, slides) and have_own_ids(slides) and measures(track, slides)
  proved require if held is some(placed) {
    index < slides.size and indexes.has(placed.id) and placed.x.abs() <= max_length
  }

  claim if held is some(placed) and track.loops and reorders(@slides, slides) {
    (placed.lap - result).abs() <= max_laps_apart
      and is_nearest_lap(result, index, -@offset(), placed, slides, track)
  } else {
    result == usual_lap
  }

  placed = held else return usual_lap
  if not track.loops { return usual_lap }
  tile = Tile { slide: indexes.get(placed.id) else never, lap: 0, x: placed.x }
  nearest = add_laps(placed.lap, track.nearest_lap(index, -@offset(), tile))
  if nearest != usual_lap and changes_order(@slides, slides, indexes) { nearest } else { usual_lap }
}

// Whether the slides that are in both lists have changed order. `indexes` is of the later list.
fn changes_order(before: [Slide], after: [Slide], indexes: Map<Str, Size>) -> Bool {
  proved require is_index_of(indexes, after) and have_own_ids(after)
  claim result == reorders(before, after)

  var highest = 0
  for at, slide in before {
    invariant highest == 0 or before[..at].any(done => indexes.get(done.id) == highest)
    invariant every done in before[..at] { (indexes.get(done.id) else 0) <= highest }

    // The survivors so far are in order, so only one that's behind the highest can be out of it.
    invariant not reorders(before[..at], after)

    index = indexes.get(slide.id) else continue
    if index < highest { return true }
    highest = index
  }

  false
}

// Returns the index in a new list of the slide that should be current, and whether that slide is in
// the next lap, as it is when the start of a loop takes over from its end. `loops` says whether the
// new row does.
fn Carousel.current_among(
  self,
  slides: [Slide],
  indexes: Map<Str, Size>,
  loops: Bool,
) -> (Size, Bool) {
  proved require is_index_of(indexes, slides)
  claim result.0 < max(slides.size, 1) and (loops or not result.1)
  claim if slides.any(slide => slide.id == @current()) { slides[result.0].id == @current() }
  claim every index, slide in @slides {
    if @is_heir(index, slides, loops) {
      slides[result.0].id == slide.id and result.1 == (loops and index < @current_index)
    }
  }

  heir = @heir(indexes, loops) else return (0, false)
  (indexes.get(@slides[heir].id) else never, loops and heir < @current_index)
}

// Returns the old index of the slide that should be current, given the new index of each id.
fn Carousel.heir(self, indexes: Map<Str, Size>, loops: Bool) -> Size? {
  claim if result is some(heir) { heir < @slides.size and indexes.has(@slides[heir].id) }
  claim every index, slide in @slides {
    if indexes.has(slide.id) {
      result is some(heir)
        and (heir == index or @rank_as_heir(heir, loops) < @rank_as_heir(index, loops))
    }
  }

  if @slides[@current_index..].find_where(slide => indexes.has(slide.id)) is some(ahead) {
    return @current_index + ahead
  }

  earlier = @slides[..@current_index]
  if loops {
    earlier.find_where(slide => indexes.has(slide.id))
  } else {
    earlier.find_last_where(slide => indexes.has(slide.id))
  }
}

// Chooses among the drawn copies that survive an edit. It's none at rest, or if there are none, and
// then the edit holds the current slide's place.
fn Carousel.copy_to_hold(self, survivors: [Placement]) -> Placement? {
  claim (result is none) == (@motion is :resting or survivors.is_empty())
  claim if result is some(held) {
    survivors.has(held)
      and (@is_current_copy(held)
        or every rival in survivors { not @is_current_copy(rival) and held.x <= rival.x })
  }

  if @motion is :resting { return none }
  survivors.first_where(placed => placed.index == @current_index and placed.lap == @lap)
    else survivors.min_by(placed => placed.x)
}

// Lays the row out again around the held copy, or else around the place of the current slide. If
// that changes the distance to the current page's stop, a new glide starts, unless there's a drag.
fn Carousel.rearrange(
  edit self,
  take slides: List<Slide>,
  options: Options,
  take track: Track,
  current_index: Size,
  lap: Int,
  held: Placement?,
) {
  proved require are_valid(slides, options.gap) and current_index < max(slides.size, 1)
  proved require measures(track, slides) and obeys(track, options)
  proved require options.glide_time == @options.glide_time
  proved require track.loops or lap == @lap
  proved require if held is some(placed) {
    @motion is not :resting
      and slides.any(slide => slide.id == placed.id)
      and placed.x.abs() <= max_length
      and (placed.lap - lap).abs() <= if @track.loops or track.loops { max_laps_apart } else { 0 }
  }

  claim @slides == old slides and identical(@track, old track) and @current_index == current_index
  claim @options == options and @viewer == old @viewer
  claim if @current() == old @current() {
    @is_on_section(old @section) and @waited == old @waited
  } else {
    @is_on_section(0) and @waited == 0s
  }

  claim @slack() == 0 or @slack() == (old self).slack()
  claim @lap == lap or @may_have_skipped_laps(old self) or @may_have_joined_laps(old self)
  claim if @slides.size > 0 { @is_dragged() == (old self).is_dragged() }
  claim if @is_dragged() { @dragged_by() == (old self).dragged_by() }
  claim if held is some(placed) { @keeps_copy(placed) }
  claim if held is none and @slides.size > 0 {
    if old @slides.size > 0 {
      @stays_in_place(old self) or @may_have_skipped_laps(old self)
    } else if current_index == 0 {
      @motion is :resting
    }
  }

  old_offset = @offset()
  old_distance = @distance_left()
  old_slack = @slack()
  has_lost_current = slides.get(current_index)?.id != @current()
  if has_lost_current { @waited = 0s }
  if slides.is_empty() {
    self = Carousel { ..self, slides, options, track, current_index, lap, motion: :resting }
    return
  }

  tile = if held is some(placed) {
    index = slides.find_where(slide => slide.id == placed.id) else never
    Tile { slide: index, lap: placed.lap - lap, x: placed.x }
  } else if @slides.is_empty() {
    // There's no place to hold, so the row starts where a new one would.
    Tile { slide: 0, lap: 0, x: -track.earliest }
  } else if has_lost_current {
    // It takes the place of the current page, since a wide slide's edge may be far out of view.
    start = section_start(@track.width_of(@current_index), @track.view, @section)
    Tile { slide: current_index, lap: 0, x: start - old_offset }
  } else {
    Tile { slide: current_index, lap: 0, x: -old_offset }
  }

  // The held copy stays where it was, unless an end of the row pushes the view back.
  (wanted, skipped) = track.position_with(tile)
  position = track.confine(wanted)
  section = if has_lost_current { 0 } else { min(@section, track.sections_of(current_index) - 1) }
  distance = track.page(track.page_of(current_index, section)).stop - position
  if edit @motion is :dragging(drag) {
    offset = position - track.edges[current_index]
    drag.grabbed_at =
      drag.grabbed_at.checked_add(offset - old_offset) else panic("no drag moves the row by 2^63")

    // If an end has just pushed the view or let it go, the drag carries on from there, so that the
    // row doesn't stick or jump.
    slack = if track.confine(wanted + old_slack) == wanted { old_slack } else { 0 }
    drag.origin = offset + slack + drag.distance
    if has_lost_current { drag.has_lost_current = true }
  } else if distance != old_distance {
    @motion = glide(distance, @options.glide_time)
  }

  @slides = slides
  @options = options
  @track = track
  @current_index = current_index
  @section = section
  @lap = add_laps(lap, skipped)
  prove if held is not none { @position() == position }

  // The tile's slide is the one that has the held copy.
  prove if held is some(placed) {
    @slides[tile.slide].id == placed.id and @has_copy_at(tile.slide, placed.lap, placed.x)
  }
}
