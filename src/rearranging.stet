// The steps of an edit, which are the same for all five calls in editing.stet. `rearrange` lists
// them, and they follow it in the same order. Their laps count from the current slide's old one.

part of carousel

// The row as an edit leaves it.
type NewRow { slides: List<Slide>, options: Options, track: Track, has_same_slides: Bool }
  claim are_valid(@slides, @options.gap) and measures(@track, @slides) and obeys(@track, @options)

// Changes to a new row, with as little change on screen as it allows.
fn Carousel.rearrange(edit self, take row: NewRow) {
  proved require row.options.glide_time == @options.glide_time
  proved require not row.has_same_slides or row.slides == @slides

  claim @slides == old row.slides and @options == old row.options
  claim identical(@track, old row.track) and @viewer == old @viewer
  claim if @slides.any(slide => slide.id == old @current()) { @current() == old @current() }
  claim if @current() == old @current() {
    @keeps_current(old self)
  } else {
    @is_on_section(0) and @waited == 0s
  }

  claim @follows_heir(old self)
  claim @holds_right_copy(old self, (old self).placements())
  claim @holds_some_copy(old self, (old self).placements())
  claim @takes_nearest_copy(old self, (old self).placements())
  claim @slack() == 0 or (@is_dragged() and @slack() == (old self).slack())
  claim if @is_dragged() { @dragged_by() == (old self).dragged_by() }
  claim if old @slides.is_empty() { @is_at_rest() }

  if @slides.is_empty() or row.slides.is_empty() { return @start_over(row) }

  indexes = row.new_indexes()
  current = @choose_current(row, indexes)
  held = @choose_held(row, indexes, current)
  lap = @choose_lap(row, indexes, current, held)

  // This puts the view where the held copy keeps its x, counting from the lap that was chosen.
  (wanted, skipped) = row.track.position_with(Tile { ..held.tile, lap: held.tile.lap - lap })
  motion = @carry_motion(row.track, current, wanted)

  // Each step reads the carousel as it was, so nothing is stored until here.
  NewRow { slides, options, track, .. } = take row
  self = Carousel {
    slides,
    options,
    track,
    current_index: current.index,
    section: current.section,
    lap: add_laps(add_laps(@lap, lap), skipped),
    motion,
    viewer: @viewer,
    waited: if current.has_taken_over { 0s } else { @waited },
  }

  prove if held.is_in_moving_view { @position() == @track.confine(wanted) }
  prove if held.is_in_moving_view {
    @has_copy_at(held.tile.slide, old @lap + held.tile.lap, held.tile.x)
  }

  proof keeps_copy_of_tile(self, old self, held)
}

// With no slides before or after, there's nothing to hold, so the row rests as a new one would.
fn Carousel.start_over(edit self, take row: NewRow) {
  NewRow { slides, options, track, .. } = take row
  self = Carousel { slides, options, track, lap: @lap, viewer: @viewer }
}

// ---- 1. Find the old slides in the new list ----

// Indexing the ids would be most of an edit's work, so it's skipped when the slides are the same.
type NewIndexes = unchanged | by_id(Map<Str, Size>)

fn NewRow.new_indexes(self) -> NewIndexes {
  if @has_same_slides { :unchanged } else { :by_id(index_by_id(@slides)) }
}

fn index_by_id(slides: [Slide]) -> Map<Str, Size> {
  claim is_index_of(result, slides)

  var indexes = Map<Str, Size>()
  for index, slide in slides { indexes[slide.id] = index }
  indexes
}

// Whether one of the old slides survives.
fn NewIndexes.has(self, id: Str) -> Bool {
  if self is :by_id(by_id) { by_id.has(id) } else { true }
}

// Returns the new index of a slide that survives.
fn NewIndexes.of(self, id: Str, old_index: Size) -> Size {
  proved require @has(id)

  if self is :by_id(by_id) { by_id.get(id) else never } else { old_index }
}

// ---- 2. Choose the current slide and its page ----

data Current {
  index: Size,
  section: Size,
  // The lap that it was in. That's 1 when the start of a loop takes over from its end, or else 0.
  lap: Int,
  // Whether it replaces a current slide that has been removed.
  has_taken_over: Bool,
}

fn Carousel.choose_current(self, row: NewRow, indexes: NewIndexes) -> Current {
  proved require @slides.size > 0 and row.slides.size > 0 and indexes.lead(@slides, row.slides)
  claim result.is_in(row.track)
  claim result.has_taken_over == (row.slides[result.index].id != @current())
  claim result.has_taken_over == not row.slides.any(slide => slide.id == @current())
  claim if result.has_taken_over {
    result.section == 0
  } else {
    result.section == min(@section, row.track.sections_of(result.index) - 1) and result.lap == 0
  }

  claim every index, slide in @slides {
    if @is_heir(index, row.slides, row.track.loops) {
      row.slides[result.index].id == slide.id
        and result.lap == if row.track.loops and index < @current_index { 1 } else { 0 }
    }
  }

  heir = @heir(indexes, row.track.loops)
    else return Current { index: 0, section: 0, lap: 0, has_taken_over: true }

  index = indexes.of(@slides[heir].id, heir)
  has_taken_over = heir != @current_index
  Current {
    index,
    section: if has_taken_over { 0 } else { min(@section, row.track.sections_of(index) - 1) },
    lap: if row.track.loops and heir < @current_index { 1 } else { 0 },
    has_taken_over,
  }
}

// Returns the old index of the slide that should be current, if any is left.
fn Carousel.heir(self, indexes: NewIndexes, loops: Bool) -> Size? {
  claim if result is some(heir) { heir < @slides.size and indexes.has(@slides[heir].id) }
  claim every index, slide in @slides {
    if indexes.has(slide.id) {
      result is some(heir)
        and (heir == index or @rank_as_heir(heir, loops) < @rank_as_heir(index, loops))
    }
  }

  if @slides[@current_index..].find_where(slide => indexes.has(slide.id)) is some(ahead) {
    return @current_index + ahead
  }

  earlier = @slides[..@current_index]
  if loops {
    earlier.find_where(slide => indexes.has(slide.id))
  } else {
    earlier.find_last_where(slide => indexes.has(slide.id))
  }
}

// ---- 3. Choose the copy to hold still ----

// The tile has the copy's index in the new row, and the lap and x that it should keep.
data Held { tile: Tile, is_in_moving_view: Bool }

fn Carousel.choose_held(self, row: NewRow, indexes: NewIndexes, current: Current) -> Held {
  proved require @slides.size > 0 and indexes.lead(@slides, row.slides)
  proved require current.is_in(row.track)

  spec drawn = @placements()

  claim result.tile.slide < row.slides.size and result.tile.lap.abs() <= max_drawn_lap
  claim result.is_in_moving_view == @watches_survivor(drawn, row.slides)
  claim if result.is_in_moving_view {
    result.tile.x.abs() <= max_length
      and (@track.loops or result.tile.lap == 0)
      and drawn.any(placed => @is_tile_of(placed, result.tile, row.slides))
      and every placed in drawn {
        if @should_hold(placed, drawn, row.slides) { @is_tile_of(placed, result.tile, row.slides) }
      }
  } else {
    result.tile.slide == current.index
      and result.tile.lap == current.lap
      and result.tile.x == if current.has_taken_over { @x_of_section() } else { -@offset() }
  }

  // During a drag or a glide, the viewer is watching whatever is drawn.
  if @motion is not :resting {
    var survivors = @placements()
    survivors.retain(placed => indexes.has(placed.id))
    if @current_or_leftmost(survivors) is some(placed) {
      // Naming the survivor saves the prover a long search.
      prove drawn.has(placed) and survives(placed, row.slides)

      slide = indexes.of(placed.id, placed.index)
      tile = Tile { slide, lap: placed.lap - @lap, x: placed.x }
      return Held { tile, is_in_moving_view: true }
    }
  }

  // Otherwise the current slide keeps its place. One that takes over gets the place of the page
  // that was current, since a wide slide's edge may be far out of view.
  start = if current.has_taken_over {
    section_start(@track.width_of(@current_index), @track.view, @section)
  } else {
    0
  }

  tile = Tile { slide: current.index, lap: current.lap, x: start - @offset() }
  Held { tile, is_in_moving_view: false }
}

fn Carousel.current_or_leftmost(self, copies: [Placement]) -> Placement? {
  claim (result is none) == copies.is_empty()
  claim if result is some(chosen) {
    copies.has(chosen)
      and (@is_current_copy(chosen)
        or every rival in copies { not @is_current_copy(rival) and chosen.x <= rival.x })
  }

  copies.first_where(placed => placed.index == @current_index and placed.lap == @lap)
    else copies.min_by(placed => placed.x)
}

// ---- 4. Choose which copy of the current slide is current ----

// It's usually the one in the same lap. But a lap counts from wherever the list begins, so if a
// moving loop is reordered, that copy may be anywhere. Then it's the one that's nearest to where
// the current copy was.
fn Carousel.choose_lap(
  self,
  row: NewRow,
  indexes: NewIndexes,
  current: Current,
  held: Held,
) -> Int {
  proved require indexes.lead(@slides, row.slides) and current.is_in(row.track)
  proved require held.tile.slide < row.slides.size and held.tile.lap.abs() <= max_drawn_lap
  proved require not held.is_in_moving_view or held.tile.x.abs() <= max_length

  claim (held.tile.lap - result).abs() <= max_laps_apart
  claim if held.is_in_moving_view and row.track.loops and reorders(@slides, row.slides) {
    is_nearest_lap(result, current.index, -@offset(), held.tile, row.track)
  } else {
    result == current.lap
  }

  :by_id(by_id) = indexes else return current.lap
  if not (held.is_in_moving_view and row.track.loops) { return current.lap }
  nearest =
    held.tile.lap + row.track.nearest_lap(current.index, -@offset(), Tile { ..held.tile, lap: 0 })

  // Comparing the orders takes a pass over the slides, so it's only done if it matters.
  if nearest != current.lap and changes_order(@slides, row.slides, by_id) {
    nearest
  } else {
    current.lap
  }
}

// Whether the slides that are in both lists have changed order. `indexes` is of the later list.
fn changes_order(before: [Slide], after: [Slide], indexes: Map<Str, Size>) -> Bool {
  proved require is_index_of(indexes, after) and have_own_ids(after)
  claim result == reorders(before, after)

  var highest = 0
  for at, slide in before {
    invariant highest == 0 or before[..at].any(done => indexes.get(done.id) == highest)
    invariant every done in before[..at] { (indexes.get(done.id) else 0) <= highest }

    // The survivors so far are in order, so only one that's behind the highest can be out of it.
    invariant not reorders(before[..at], after)

    index = indexes.get(slide.id) else continue
    if index < highest { return true }
    highest = index
  }

  false
}

// ---- 5. Carry on with the drag or the glide ----

// `wanted` is the position that keeps the held copy still. An end of the row may push the view back
// from there.
fn Carousel.carry_motion(self, track: Track, current: Current, wanted: Position) -> Motion {
  proved require current.is_in(track)
  proved require not track.loops or wanted.abs() < horizon + track.length()
  proved require (wanted + @slack()).abs() <= max_position

  spec stop = track.page(track.page_of(current.index, current.section)).stop
  spec edge = track.edges[current.index]
  spec unconfined = edge + result.offset(stop - edge)

  claim match result {
    :dragging(drag) => @is_dragged()
      and track.confine(wanted) - edge - drag.grabbed_at == @dragged_by()
      and (unconfined == track.confine(wanted)
        or (unconfined == wanted + @slack() and track.confine(unconfined) == wanted))
    :gliding(moving) => not @is_dragged()
      and moving.total == @options.glide_time
      and unconfined == track.confine(wanted)
    :resting => not @is_dragged() and (@options.glide_time == 0s or stop == track.confine(wanted))
  }

  claim if result is :dragging(drag) and not track.loops {
    can_pull_back(drag, track, current.index)
  }

  position = track.confine(wanted)
  if @motion is :dragging(drag) {
    // If an end has just pushed the view or let it go, the drag carries on from there, so that the
    // row doesn't stick or jump.
    old_slack = @slack()
    slack = if track.confine(wanted + old_slack) == wanted { old_slack } else { 0 }
    offset = position - track.edges[current.index]
    return :dragging(Drag {
      ..drag,
      grabbed_at: drag.grabbed_at.checked_add(offset - @offset())
        else panic("no drag moves the row by 2^63"),
      origin: offset + slack + drag.distance,
      has_lost_current: drag.has_lost_current or current.has_taken_over,
    })
  }

  distance = track.page(track.page_of(current.index, current.section)).stop - position
  if distance == @distance_left() { @motion } else { glide(distance, @options.glide_time) }
}
