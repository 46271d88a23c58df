// Listing what's in view at a position, and finding the position that puts a tile in its place.

part of track

// One appearance of a slide in the view. `x` is measured from the view's left edge.
pub data Tile { slide: Size, lap: Int, x: Int }

// Returns what's in view at a position, from left to right.
pub fn Track.tiles(self, position: Position) -> List<Tile> {
  proved require @slide_count() > 0 and @confine(position) == position

  // Each tile is where its slide lies in the row, and some of it can be seen.
  claim every tile in result { @is_in_view(tile, position) }

  // Only gaps are left blank, unless a row with ends runs out.
  claim if result.last() is some(last) {
    @is_leftmost(result[0]) and @is_rightmost(last)
  } else {
    @shows_only_a_gap(position)
  }

  claim every later in 0..result.size {
    every earlier in 0..later { result[earlier].x < result[later].x }
  }

  claim every index in 1..result.size { @adjoins(result[index - 1], result[index]) }

  // Only the slide at the view's left edge can appear again, at its right.
  claim result.size <= @slide_count() + 1
  claim if @length() - @layout.gap <= @view {
    result.size == @slide_count() and every index, tile in result { tile.slide == index }
  }

  // No slide of this lap that starts in view is left out.
  claim every index in 0..@slide_count() {
    if 0 <= @edges[index] - position < @view { has_tile(result, index, @edges[index] - position) }
  }

  claim every index in 0..@slide_count() {
    if 0 <= position - @edges[index] < @width_of(index) {
      result.size > 0 and result[0].slide == index and result[0].x == @edges[index] - position
    }
  }

  first = @first_tile(position)
  if first.x >= @view { return [] }
  var tile = first, tiles: List<Tile> = [first]
  loop {
    invariant tiles.last() == tile and tiles[0] == first
    invariant first.lap <= tile.lap <= first.lap + 1
    invariant tiles.size
      == 1 + tile.slide - first.slide + if tile.lap == first.lap { 0 } else { @slide_count() }

    invariant every placed in tiles { @is_in_view(placed, position) }
    invariant every index in 0..@slide_count() {
      if 0 <= @edges[index] - position <= tile.x {
        has_tile(tiles, index, @edges[index] - position)
      }
    }

    decreases @view - tile.x

    next = @tile_after(tile)
    if next.x >= @view or (next.slide == 0 and not @loops) { return tiles }
    tile = next
    tiles.push(tile)
  }
}

// Returns the first tile that ends past the view's left edge. After a wide gap, it may start past
// the right edge too.
fn Track.first_tile(self, position: Position) -> Tile {
  proved require @slide_count() > 0 and @confine(position) == position

  if position < 0 and not @loops { return Tile { slide: 0, lap: 0, x: -position } }
  slide = @slide_at(position)
  within_lap = position.floor_mod(@length())
  tile = Tile { slide, lap: position.floor_div(@length()), x: @edges[slide] - within_lap }
  if tile.x + @width_of(slide) > 0 { tile } else { @tile_after(tile) }
}

fn Track.slide_at(self, position: Position) -> Size {
  proved require @slide_count() > 0

  within_lap = position.floor_mod(@length())
  @edges.partition_point(edge => edge <= within_lap) - 1
}

fn Track.tile_after(self, tile: Tile) -> Tile {
  proved require tile.slide < @slide_count() and tile.x < @view and tile.lap <= max_laps_apart

  x = tile.x + @width_of(tile.slide) + @layout.gap
  if tile.slide == @slide_count() - 1 {
    Tile { slide: 0, lap: tile.lap + 1, x }
  } else {
    Tile { slide: tile.slide + 1, lap: tile.lap, x }
  }
}

// Returns the position at which a tile has its x, less any laps that had to be skipped, and how
// many those are. A drag can go a billion laps around a tiny loop, and if an edit then makes the
// laps long, no position could count them all. So those that lie beyond `horizon` are skipped. A
// row with ends has only one lap, so it skips to the tile's.
pub fn Track.position_with(self, tile: Tile) -> (Position, Int) {
  proved require tile.slide < @slide_count()
    and tile.lap.abs() <= max_laps_apart
    and tile.x.abs() <= max_x
  claim tile.x == (tile.lap - result.1) * @length() + @edges[tile.slide] - result.0
  claim if @loops { result.0.abs() < horizon + @length() } else { result.1 == tile.lap }
  claim if @loops and result.1 != 0 {
    result.0.abs() >= horizon and (tile.lap != 0 or (@edges[tile.slide] - tile.x).abs() > horizon)
  }

  if not @loops { return (@edges[tile.slide] - tile.x, tile.lap) }
  exact = i128(tile.lap) * @length() + @edges[tile.slide] - tile.x
  skipped = (exact - exact.clamp(-horizon, horizon)) / @length()
  (Int(exact - skipped * @length()), Int(skipped))
}

// Returns the lap of the copy of a slide that's nearest to an x on a loop, given where a tile of
// lap 0 is. A tie takes the later.
pub fn Track.nearest_lap(self, slide: Size, x: Position, tile: Tile) -> Int {
  proved require slide < @slide_count() and tile.slide < @slide_count()
  proved require tile.x.abs() <= max_length

  spec found = tile.x + result * @length() + @edges[slide] - @edges[tile.slide]

  claim -@length() < 2 * (found - x) <= @length() and result.abs() <= max_laps_apart

  x_in_lap_0 = tile.x + @edges[slide] - @edges[tile.slide]
  (2 * (x - x_in_lap_0) + @length()).floor_div(2 * @length())
}
