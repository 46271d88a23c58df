// A slow, plain carousel that follows the rules in NOTES.md, and shares no code with the package.
// It keeps all of its own state, and measures every place from the start of lap 0.

import carousel { Autoplay, Frame, Options, Placement, Problem, Slide }
import ./calls { Call }
import ./model { Model }

type Movement = still | gliding(Int, Duration) | dragged(Int, Int)

pub type PlainCarousel {
  pub readonly row: Model,
  pub readonly current: Text?,
  // How many pages the current one is past that slide's first.
  pages_in: Int = 0,
  // The lap of the current slide's copy.
  lap: Int = 0,
  // What a frame calls lap 0, which is the only lap of a row with ends.
  first_lap: Int = 0,
  // A glide has where it began and the time left. A drag has where the pointer's distance counts
  // from, and that distance.
  movement: Movement = :still,
  // How far forward the pointer has moved the row during this drag.
  dragged_by: Int = 0,
  // How far forward edits have moved the current page's stop on screen during this drag.
  stop_moved_by: Int = 0,
  // Whether the current slide has been removed during this drag.
  has_lost_current: Bool = false,
  is_pointing: Bool = false,
  is_focused: Bool = false,
  is_paused: Bool = false,
  pub readonly waited: Duration = 0s,
}

pub fn PlainCarousel.new(slides: [Slide], view: Int, options: Options) -> PlainCarousel {
  row = Model { slides, view, options }
  PlainCarousel { row, current: slides.first()?.id }
}

// Makes a call, and returns why it was refused, if it was.
pub fn PlainCarousel.perform(edit self, call: Call) -> Problem? {
  if @refusal(call) is some(problem) { return problem }
  slides = @row.slides
  match call {
    :next => @turn(1)
    :previous => @turn(-1)
    :go_to_dot(dot) => @go_to_stop(@row.nearest_stop_of(dot, @place()))
    :go_to_slide(id) => {
      dot = @row.dot_of(id) + if @current == id { @pages_in } else { 0 }
      @go_to_stop(@row.nearest_stop_of(dot, @place()))
      @current = id
    }
    :tick(elapsed) => @tick(elapsed)
    :grab => if slides.size > 0 and @movement is not :dragged(_, _) {
      @movement = :dragged(@place(), 0)
    }
    :drag(distance) => if @movement is :dragged(from, _) {
      place = @place()
      @movement = :dragged(from, distance)
      @dragged_by += @place() - place
    }
    :release => if @movement is :dragged(_, distance) { @release(distance) }
    :cancel_drag => if @movement is :dragged(_, _) { @go_to_stop(@destination()) }
    :set_pointing(is_pointing) => @is_pointing = is_pointing
    :set_focused(is_focused) => @is_focused = is_focused
    :set_paused(is_paused) => @is_paused = is_paused
    :set_slides(new) => @change_slides(new)
    :insert(index, slide) => @change_slides(slides[..index] + [slide] + slides[index..])
    :remove(id) => @change_slides(slides.filter(slide => slide.id != id))
    :resize(view) => @change_row(Model { ..@row, view })
    :set_layout(gap, peek, centered) => {
      @change_row(Model { ..@row, options: Options { ..@row.options, gap, peek, centered } })
    }
  }

  if @is_pointing or @is_focused or @is_paused or @movement is :dragged(_, _) { @waited = 0s }
  if @movement is not :dragged(_, _) {
    @dragged_by = 0
    @stop_moved_by = 0
    @has_lost_current = false
  }

  none
}

const widest = 2_147_483_647

fn PlainCarousel.refusal(self, call: Call) -> Problem? {
  slides = @row.slides
  match call {
    :go_to_dot(dot) if not (0 <= dot < @row.stops().size) => :no_such_dot(dot)
    :go_to_slide(id) | :remove(id) if @row.index_of(id) is none => :no_such_slide(id)
    :insert(index, _) if not (0 <= index <= slides.size) => :bad_index(index)
    :insert(_, slide) => fault_in(slides + [slide], @row.options.gap)
    :set_slides(new) => fault_in(new, @row.options.gap)
    :resize(view) if not (1 <= view <= widest) => :bad_view_width(view)
    :set_layout(gap, _, _) if not (0 <= gap <= widest) => :bad_gap(gap)
    :set_layout(_, peek, _) if not (0 <= peek <= widest) => :bad_peek(peek)
    :set_layout(gap, _, _) => fault_in(slides, gap)
    else => none
  }
}

fn fault_in(slides: [Slide], gap: Int) -> Problem? {
  for slide in slides {
    if slide.width < 1 { return :bad_slide_width(slide.id) }
    if slides.count(other => other.id == slide.id) > 1 { return :duplicate_id(slide.id) }
  }

  if slides.sum(slide => slide.width) + slides.size * gap > widest { :row_too_long } else { none }
}

fn PlainCarousel.dot(self) -> Size? { @current.map(id => @row.dot_of(id) + @pages_in) }

pub fn PlainCarousel.destination(self) -> Int {
  dot = @dot() else return 0
  @lap * @row.length() + @row.stops()[dot]
}

pub fn PlainCarousel.place(self) -> Int {
  @row.within_ends(match @movement {
    :still => @destination()
    :gliding(from, left) => {
      var from_stop = from - @destination()
      for _ in 0..3 {
        from_stop = from_stop * left.ms() / @row.options.glide_time.ms()
      }

      @destination() + from_stop
    }
    :dragged(from, distance) => from - distance
  })
}

// Returns where the current slide's copy starts.
fn PlainCarousel.anchor(self) -> Int {
  id = @current else return 0
  @row.start_of(id, @lap)
}

// Returns where the part of that copy starts that the current page shows.
fn PlainCarousel.start_of_page_in_slide(self) -> Int {
  if @pages_in > 0 { @destination() } else { @anchor() }
}

fn PlainCarousel.glide_from(edit self, from: Int) {
  time = @row.options.glide_time
  @movement = if from == @destination() or time == 0s { :still } else { :gliding(from, time) }
}

fn PlainCarousel.go_to_stop(edit self, stop: Int) {
  from = @place()
  var to = stop
  while (to - from).abs() >= @row.length() { to -= (to - from).sign() * @row.length() }
  dot = @row.dot_at(to) else panic("it's a stop")
  if @dot() != dot {
    id = @row.pages()[dot].ids[0]
    @pages_in = dot - @row.dot_of(id)
    @current = id
  }

  @lap = (to - @row.stops()[dot]) / @row.length()
  @waited = 0s
  @glide_from(from)
}

fn PlainCarousel.turn(edit self, way: Int) {
  if @row.stop_after(@destination(), way) is some(stop) { @go_to_stop(stop) }
}

fn PlainCarousel.release(edit self, distance: Int) {
  if distance.abs() < @row.options.swipe_distance { return @go_to_stop(@destination()) }
  way = -distance.sign()
  grabbed = @place() - @dragged_by
  nearest = @row.nearest_stop(@place())
  is_a_turn = @has_lost_current or 10 * way * @stop_moved_by > @row.view
  goes_further = (nearest == @destination() and not is_a_turn) or (nearest - grabbed).sign() != way
  @go_to_stop(if goes_further { @row.stop_after(nearest, way) else nearest } else { nearest })
}

fn PlainCarousel.tick(edit self, elapsed: Duration) {
  if @movement is :gliding(from, left) {
    @movement = if left > elapsed { :gliding(from, left - elapsed) } else { :still }
  } else if @autoplay() is :running {
    @waited += elapsed
    if @row.options.advance_every is some(interval) and @waited >= interval { @turn(1) }
  }
}

fn PlainCarousel.change_slides(edit self, slides: [Slide]) { @change_row(Model { ..@row, slides }) }

fn PlainCarousel.change_row(edit self, row: Model) {
  before = copy self
  slides = row.slides
  @row = row
  if not slides.any(slide => slide.id == @current) { @hand_over(before.row) }

  if slides.is_empty() or before.row.slides.is_empty() {
    @first_lap += @lap
    @lap = 0
    @movement = :still
    return
  }

  @pages_in = min(@pages_in, @row.pages().count(page => page.ids.any(id => id == @current)) - 1)

  // The view moves along with the held copy, which keeps that still on screen.
  held = before.held_copy(slides)
  var shift = if held is some((id, lap, _)) {
    @row.start_of(id, lap) - before.row.start_of(id, lap)
  } else if @current != before.current {
    @anchor() - before.start_of_page_in_slide()
  } else {
    @anchor() - before.anchor()
  }

  if @row.loops()
      and held is not none
      and before.row.ids_also_in(row) != row.ids_also_in(before.row) {
    @take_copy_nearest(before.anchor() + shift)
  }

  if not @row.loops() {
    held_lap = held.map(found => found.1) else @lap
    @first_lap += held_lap
    @lap = 0
    shift -= held_lap * @row.length()
  }

  wanted = before.place() + shift
  place = @row.within_ends(wanted)
  if @movement is :dragged(from, distance) {
    @stop_moved_by += (@destination() - place) - (before.destination() - before.place())
    @movement = :dragged(from + shift, distance)
    if @place() != wanted { @movement = :dragged(place + distance, distance) }
  } else if @destination() - place != before.destination() - before.place() {
    @glide_from(place)
  } else if @movement is :gliding(from, left) {
    @movement = :gliding(from + place - before.place(), left)
  }
}

// Steps a lap at a time to the current slide's copy that's nearest to a place. A tie goes forward.
fn PlainCarousel.take_copy_nearest(edit self, place: Int) {
  while 2 * (@anchor() - place) > @row.length() { @lap -= 1 }
  while 2 * (place - @anchor()) >= @row.length() { @lap += 1 }
}

// Returns the drawn copy that an edit holds during a drag or a glide, if any survives it.
fn PlainCarousel.held_copy(self, slides: [Slide]) -> (Text, Int, Int)? {
  if @movement is :still { return none }
  survivors = @row.copies_at(@place()).filter(found => slides.any(slide => slide.id == found.0))
  survivors.min_by(((id, lap, x)) => (id != @current or lap != @lap, x))
}

// Walks along the old row from the current slide, which has gone, to one that's left.
fn PlainCarousel.hand_over(edit self, old_row: Model) {
  count = old_row.slides.size
  start = old_row.slides.find_where(slide => slide.id == @current) else 0
  var walk = List<Int>()
  for at in start..count { walk.push(at) }
  for step in 0..start {
    walk.push(if @row.loops() { count + step } else { start - 1 - step })
  }

  @waited = 0s
  @has_lost_current = true
  @pages_in = 0
  @current = @row.slides.first()?.id
  if walk.first_where(at => @row.index_of(old_row.slides[at % count].id) is not none) is some(at) {
    @current = old_row.slides[at % count].id
    @lap += at / count
  }
}

fn PlainCarousel.can_turn(self, way: Int) -> Bool {
  @row.stop_after(@destination(), way) is not none
}

fn PlainCarousel.autoplay(self) -> Autoplay {
  reasons: List<(Autoplay, Bool)> = [
    (:off, @row.options.advance_every is none),
    (:paused, @is_paused),
    (:dragging, @movement is :dragged(_, _)),
    (:focused, @is_focused),
    (:pointed_at, @is_pointing),
    (:finished, not @can_turn(1)),
  ]

  reasons.first_where(reason => reason.1).map(reason => reason.0) else :running
}

fn PlainCarousel.preload(self) -> List<Text> {
  dot = @dot() else return []
  passing = @row.dot_at(@row.nearest_stop(@place())) else panic("it's a stop")
  drawn = @row.ids_at(@place())
  var ids = List<Text>()
  for center in [dot, passing] {
    for id in @row.ids_around(center, @row.options.preload_pages) {
      if not drawn.has(id) { ids.push_unique(id) }
    }
  }

  ids
}

pub fn PlainCarousel.frame(self) -> Frame {
  Frame {
    slides: @row.copies_at(@place()).map(((id, lap, x)) => {
      index = @row.index_of(id) else panic("it's in the row")
      width = @row.slides[index].width
      is_fully_visible = 0 <= x <= @row.view - width
      Placement { id, index, lap: @first_lap + lap, x, width, is_fully_visible }
    }),
    preload: @preload(),
    dot: @dot(),
    dot_count: @row.stops().size,
    has_previous: @can_turn(-1),
    has_next: @can_turn(1),
    is_resting: @movement is :still,
    autoplay: @autoplay(),
  }
}
