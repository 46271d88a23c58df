// Runs a row of unequal slides that can wrap around endlessly.
//
// You report what happens, and then draw what `frame` returns. The package draws nothing and reads
// no clock.

pub module

must only panic explicitly

part src/autoplay, src/dragging, src/editing, src/rearranging, src/lemmas
part src/terms/state, src/terms/moves, src/terms/edits, src/terms/autoplay, src/terms/frames

import ./src/bounds {
  Offset, Position, Width, horizon, max_drawn_lap, max_laps_apart, max_length, max_position,
}
import ./src/input { are_valid, check_slides, checked_view, have_own_ids }
import ./src/layout { Layout }
import ./src/motion { Drag, Motion, glide, time_closes_in }
import ./src/preload { slides_to_preload }
import ./src/sections { section_at, section_start }
import ./src/track { Direction, Route, Tile, Track, page_shows }

pub type Slide = input.Slide
pub type Problem = input.Problem

pub type Positive = Int where it >= 1
pub type Spacing = Int where 0 <= it <= max_length
pub type Span = Duration where it >= 0s
pub type Interval = Duration where it > 0s

pub data Options {
  // Whether the first slide follows the last. It doesn't while the whole row fits the view.
  loops: Bool = false,
  // How long each page rests before the carousel advances by itself, or none if it shouldn't.
  advance_every: Interval? = none,
  // How long the view takes to reach a stop. With 0s, it's there at once.
  glide_time: Span = 300ms,
  // How far a drag has to go to turn the page. A shorter one springs back.
  swipe_distance: Positive = 40,
  // How many pages to preload on each side.
  preload_pages: Size = 1,
  // The space between neighboring slides, and across a loop's seam.
  gap: Spacing = 0,
  // How much of the view a page leaves on each side, where its neighbors show.
  peek: Spacing = 0,
  // Whether each page rests in the middle of the view.
  centered: Bool = false,
}

// One copy of a slide to draw.
pub data Placement {
  id: Text,
  // The slide's index in the list of slides.
  index: Size,
  // Which copy this is. A copy keeps its id and lap as it moves, so the two make a key for it.
  lap: Int,
  // The distance from the view's left edge to the slide's.
  x: Int,
  width: Int,
  is_fully_visible: Bool,
}

// Everything that's needed to draw the carousel.
pub data Frame {
  // The copies that are at least partly in view, from left to right.
  slides: List<Placement>,
  // The ids of slides that are out of view but may soon be needed, nearest page first.
  preload: List<Text>,
  // The dot to highlight, counting from 0, or none if there are no slides.
  dot: Size?,
  dot_count: Size,
  // Whether each arrow would do anything.
  has_previous: Bool,
  has_next: Bool,
  // Whether the view has come to rest at the current page's stop.
  is_resting: Bool,
  autoplay: Autoplay,
}

pub type Carousel {
  pub readonly slides: List<Slide>,
  pub readonly options: Options,
  track: Track,
  // The current slide, or 0 if there are none.
  current_index: Size = 0,
  // Which of that slide's pages is the current one. Only a wide slide has more than one.
  section: Size = 0,
  // The lap that the current slide is in. Positions on the track count from the start of this lap.
  lap: Int = 0,
  motion: Motion = :resting,
  viewer: Viewer = Viewer {},
  // How long this page has rested with automatic advance running.
  waited: Span = 0s,
}
  claim are_valid(@slides, @options.gap) and measures(@track, @slides)
  claim obeys(@track, @options)
  claim @current_index < max(@slides.size, 1)
  claim if @slides.is_empty() {
    @motion is :resting and @waited == 0s
  } else {
    @section < @track.sections_of(@current_index)
  }
  claim if @motion is :gliding(moving) { moving.total == @options.glide_time }
  claim if @motion is :gliding(_) { is_on_track(@motion, @track, @current_index, @section) }
  // However edits move a drag, the pointer can still come back from past an end.
  claim if @motion is :dragging(drag) and not @track.loops {
    can_pull_back(drag, @track, @current_index)
  }
  // The row never sticks, unless the pointer itself has pulled it against an end.
  claim every pub method except [drag] {
    if (old self).is_dragged() or (old self).slack() == 0 {
      @slack() == 0 or (@is_dragged() and @slack() == (old self).slack())
    }
  }
  // Only the pointer changes how far the row has moved since it was grabbed.
  claim every pub method except [drag] {
    if @is_dragged() { @dragged_by() == (old self).dragged_by() }
  }
  claim every pub method except [set_pointing, set_focused, set_paused] { @viewer == old @viewer }
  claim every pub method except [set_layout] { @options == old @options }
  claim every pub method except [resize] { @view_width() == old @view_width() }
  claim every pub method except [set_slides, insert, remove] { @slides == old @slides }
  claim every pub method except [set_slides, insert, remove, resize, set_layout] {
    identical(@track, old @track) and (@dot() == old @dot() or @waited == 0s)
  }
  // Whatever happens, a slide that has just become current or been let go gets a whole wait.
  claim if @viewer != Viewer {} { @waited == 0s }
  claim every pub method {
    if @current() != old @current() or ((old self).must_yield() and not @must_yield()) {
      @waited == 0s
    }
  }
  claim every pub method except [tick] { @waited == old @waited or @waited == 0s }

// Makes a carousel that rests on its first slide. The list may be empty.
export fn Carousel.new(
  take slides: List<Slide>,
  view_width: Int,
  options: Options = Options {},
) -> Carousel fails Problem {
  claim succeeds == (are_valid(old slides, options.gap) and 1 <= view_width <= max_length)
  claim if succeeds {
    result.slides == old slides and result.view_width() == view_width and result.options == options
  }

  claim if succeeds { result.slack() == 0 }

  view = checked_view(view_width)
  check_slides(slides, options.gap)
  Carousel { track: lay_out(slides, view, options), slides, options }
}

fn lay_out(slides: [Slide], view: Width, options: Options) -> Track {
  proved require are_valid(slides, options.gap)
  claim measures(result, slides) and result.view == view
  claim obeys(result, options)

  layout = Layout { gap: options.gap, peek: options.peek, centered: options.centered }
  Track(slides.map(slide => slide.width), view, options.loops, layout)
}

export fn Carousel.view_width(self) -> Int { @track.view }

// Returns the current slide's id, or none if there are no slides.
export fn Carousel.current(self) -> Text? { @slides.get(@current_index)?.id }

// Returns the current page's dot, or none if there are no slides.
export fn Carousel.dot(self) -> Size? {
  claim (result is none) == @slides.is_empty()
  claim if result is some(dot) {
    dot < @dot_count() and @track.page(dot).has(@current_index, @section)
  }

  if @slides.is_empty() { none } else { @track.page_of(@current_index, @section) }
}

export fn Carousel.dot_count(self) -> Size { @track.page_count() }

// Returns what to draw now.
export fn Carousel.frame(self) -> Frame {
  claim result.dot == @dot() and result.is_resting == (@motion is :resting)
  claim result.autoplay == @autoplay() and result.dot_count == @dot_count()
  claim result.has_next == @has_page_beside(:forward)
  claim result.has_previous == @has_page_beside(:backward)
  claim result.slides == @placements()
  claim every placed in result.slides { @is_true_copy(placed) }
  claim @is_spaced_in(result.slides)
  claim if @options.loops and not @fits() { @is_filled_by(result.slides) }
  claim if @fits() { @is_shown_once_by(result.slides) }
  claim result.slides.size <= @slides.size + 1
  claim if result.is_resting { @has_page_shown_by(result.slides) }
  claim if result.is_resting { @has_section_shown_by(result.slides) }
  claim if result.is_resting { @rests_by_layout() }

  slides = @placements()
  proof shows_page_at_rest(self, slides)
  Frame {
    slides,
    preload: @ids_to_preload(),
    dot: @dot(),
    dot_count: @dot_count(),
    has_previous: @can_turn(:backward),
    has_next: @can_turn(:forward),
    is_resting: @motion is :resting,
    autoplay: @autoplay(),
  }
}

fn Carousel.placements(self) -> List<Placement> {
  claim every placed in result {
    @is_true_copy(placed)
      and (placed.lap - @lap).abs() <= if @track.loops { max_drawn_lap } else { 0 }
  }

  claim every later in 0..result.size {
    every earlier in 0..later { result[earlier].x < result[later].x }
  }

  claim @is_spaced_in(result) and result.size <= @slides.size + 1
  claim if @wraps() { @is_filled_by(result) }
  claim if @fits() { @is_shown_once_by(result) }
  claim @leaves_none_out(result)

  if @slides.is_empty() { return [] }
  tiles = @track.tiles(@position())
  drawn = tiles.map(tile => {
    slide = @slides[tile.slide]
    Placement {
      id: slide.id,
      index: tile.slide,
      lap: add_laps(@lap, tile.lap),
      x: tile.x,
      width: slide.width,
      is_fully_visible: tile.x >= 0 and tile.x + slide.width <= @track.view,
    }
  })

  proof spaces_like_tiles(self, tiles, drawn)
  drawn
}

fn Carousel.ids_to_preload(self) -> List<Text> {
  dot = @dot() else return []
  slides_to_preload(@track, @position(), dot, @options.preload_pages)
    .map(index => @slides[index].id)
}

// Turns to the next page, if there is one.
export fn Carousel.next(edit self) {
  claim @has_turned(:forward, old self)

  @turn(:forward)
}

// Turns to the previous page, if there is one.
export fn Carousel.previous(edit self) {
  claim @has_turned(:backward, old self)

  @turn(:backward)
}

// Goes to a dot's page, by the shorter way around if the row loops.
export fn Carousel.go_to_dot(edit self, dot: Int) fails Problem {
  claim succeeds == (0 <= dot < old @dot_count())
  claim if succeeds {
    @dot() == dot and @takes_shorter_way(old self) and not @is_dragged() and @waited == 0s
  } else {
    identical(self, old self)
  }

  if not (0 <= dot < @dot_count()) { fail :no_such_dot(dot) }
  @follow(@track.route_to(dot, @position()))
}

// Makes a slide current and goes to its page, by the shorter way around if the row loops. If it has
// several, that's the first, unless the slide is already current.
export fn Carousel.go_to_slide(edit self, id: Str) fails Problem {
  claim succeeds == (old @slides).any(slide => slide.id == id)
  claim if succeeds {
    @current() == id and @takes_shorter_way(old self) and not @is_dragged() and @waited == 0s
  } else {
    identical(self, old self)
  }

  claim if succeeds {
    @section == if old @current() == id { old @section } else { 0 }
  }

  index = @index_of(id)
  section = if index == @current_index { @section } else { 0 }
  @move_to(index, section, @track.route_to(@track.page_of(index, section), @position()).distance)
}

fn Carousel.index_of(self, id: Str) -> Size fails Problem {
  claim succeeds == @slides.any(slide => slide.id == id)
  claim if succeeds { result < @slides.size and @slides[result].id == id }
  claim if succeeds {
    @slides.without(result) == @slides.filter(slide => slide.id != id)
  }

  @slides.find_where(slide => slide.id == id) else fail :no_such_slide(id)
}

fn Carousel.can_turn(self, direction: Direction) -> Bool {
  @dot() is some(dot) and @track.neighbor(dot, direction) is not none
}

fn Carousel.turn(edit self, direction: Direction) {
  claim @has_turned(direction, old self) and @only_moves(old self)
  claim if (old self).has_page_beside(direction) { @waited == 0s and @slack() == 0 }

  page = @dot() else return
  route = @track.extend(Route { page, distance: @distance_left() }, direction) else return
  @follow(route)
}

// A new page's first slide becomes current. A route back to the same page keeps the current slide.
fn Carousel.follow(edit self, route: Route) {
  proved require route.page < @track.page_count()
  proved require @track.loops or @track.is_stop(route.page, @position() + route.distance)
  claim @dot() == route.page and @has_set_off(route.distance, old self)
  claim @current_index
    == if old @dot() == route.page { old @current_index } else { @track.page(route.page).first }

  page = @track.page(route.page)
  index = if @dot() == route.page { @current_index } else { page.first }
  @move_to(index, page.section, route.distance)
}

// Makes a slide current, and starts to glide to a section's stop, which is this distance away.
fn Carousel.move_to(edit self, index: Size, section: Size, distance: Position) {
  proved require index < @slides.size and section < @track.sections_of(index)
  proved require @track.loops
    or @track.is_stop(@track.page_of(index, section), @position() + distance)
  claim @current_index == index and @section == section and @has_set_off(distance, old self)

  // Quick presses or a long drag can leave the view laps from its stop. Those look alike, so skip
  // them.
  travel = distance % @track.length()
  @lap = add_laps(@lap, (@position() + travel - @track.earliest).floor_div(@track.length()))
  @current_index = index
  @section = section
  @waited = 0s
  @motion = glide(travel, @options.glide_time)
}

// Returns how far the view is from the current page's stop. It's positive if the stop is ahead.
export fn Carousel.distance_left(self) -> Int { @stop() - @position() }

// Returns where the view is on the track.
fn Carousel.position(self) -> Position {
  @track.confine(@track.edges[@current_index] + @motion.offset(@rest_offset()))
}

// Returns where the view will rest on the track.
fn Carousel.stop(self) -> Position {
  if @dot() is some(dot) { @track.page(dot).stop } else { 0 }
}

// These two are `position` and `stop`, measured from the current slide.
fn Carousel.offset(self) -> Int { @position() - @track.edges[@current_index] }
fn Carousel.rest_offset(self) -> Offset { @stop() - @track.edges[@current_index] }

// Returns how far a drag or a glide has run on past an end of the row. The view stands still until
// that much has been taken back.
fn Carousel.slack(self) -> Int { @motion.offset(@rest_offset()) - @offset() }

fn add_laps(lap: Int, more: Int) -> Int {
  lap.checked_add(more) else panic("no carousel runs for 2^63 laps")
}
