// Lemmas that keep the carousel's proofs short. A project that adds the package proves it again,
// without proofs/found, so no claim may need a long search.

part of carousel

proof fn shows_page_at_rest(strip: Carousel, drawn: [Placement]) {
  require strip.leaves_none_out(drawn) and every placed in drawn { strip.is_true_copy(placed) }
  claim if strip.motion is :resting { strip.has_page_shown_by(drawn) }
  claim if strip.motion is :resting { strip.has_section_shown_by(drawn) }
  claim if strip.motion is :resting { strip.rests_by_layout() }

  if strip.motion is :resting and strip.slides.size > 0 {
    prove strip.position() == strip.stop()
    page_shows(strip.track, strip.current_index, strip.section)
    prove every index, slide in strip.slides {
      if strip.dot() == strip.track.page_of(index, 0) and slide.width <= strip.view_width() {
        0 <= strip.track.edges[index] - strip.stop() <= strip.view_width() - slide.width
      }
    } by {
      page_shows(strip.track, index, 0)
    }
  }
}

// An edit that has the held tile in its place has kept the drawn copy that the tile stands for.
proof fn keeps_copy_of_tile(strip: Carousel, before: Carousel, held: Held) {
  require if held.is_in_moving_view {
    held.tile.slide < strip.slides.size
      and strip.has_copy_at(held.tile.slide, before.lap + held.tile.lap, held.tile.x)
  }

  claim every placed: Placement {
    if held.is_in_moving_view and before.is_tile_of(placed, held.tile, strip.slides) {
      strip.keeps_copy(placed)
    }
  }
}

proof fn spaces_like_tiles(strip: Carousel, tiles: [Tile], drawn: [Placement]) {
  require drawn.size == tiles.size
  require every at in 1..tiles.size { strip.track.adjoins(tiles[at - 1], tiles[at]) }
  require every at, tile in tiles {
    tile.slide < strip.slides.size
      and drawn[at].index == tile.slide
      and drawn[at].x == tile.x
      and drawn[at].width == strip.slides[tile.slide].width
  }

  claim strip.is_spaced_in(drawn)
}
