// The calls that a host can make, and the generated steps that sessions make them from.

import carousel { Carousel, Problem, Slide }

pub type Call =
  | next
  | previous
  | go_to_dot(Int)
  | go_to_slide(Text)
  | tick(Duration)
  | grab
  | drag(i32)
  | release
  | cancel_drag
  | set_pointing(Bool)
  | set_focused(Bool)
  | set_paused(Bool)
  | set_slides(List<Slide>)
  | insert(Int, Slide)
  | remove(Text)
  | resize(Int)
  | set_layout(Int, Int, Bool)

// Makes a call, and returns why it was refused, if it was.
pub fn perform(edit strip: Carousel, call: Call) -> Problem? {
  {
    match call {
      :next => strip.next()
      :previous => strip.previous()
      :go_to_dot(dot) => strip.go_to_dot(dot)
      :go_to_slide(id) => strip.go_to_slide(id)
      :tick(elapsed) => strip.tick(elapsed)
      :grab => strip.grab()
      :drag(distance) => strip.drag(distance)
      :release => strip.release()
      :cancel_drag => strip.cancel_drag()
      :set_pointing(is_pointing) => strip.set_pointing(is_pointing)
      :set_focused(is_focused) => strip.set_focused(is_focused)
      :set_paused(is_paused) => strip.set_paused(is_paused)
      :set_slides(slides) => strip.set_slides(slides)
      :insert(index, slide) => strip.insert(index, slide)
      :remove(id) => strip.remove(id)
      :resize(width) => strip.resize(width)
      :set_layout(gap, peek, centered) => strip.set_layout(gap, peek, centered)
    }
  } catch problem {
    return problem
  }

  none
}

pub type Name = a | b | c | d | e | f | g | h
pub type SlideWidth = Int where 1 <= it <= 12
pub type ViewWidth = Int where 1 <= it <= 14
pub type Space = Int where 0 <= it <= 7
pub type Pull = i32 where -60 <= it <= 60

pub data Layout { gap: Space = 0, peek: Space = 0, centered: Bool = false }

pub type Step =
  | next
  | previous
  | jump(u8)
  | show(u8)
  | tick(u8)
  | drag(Pull)
  | move_pointer(Pull)
  | release
  | cancel_drag
  | swipe(Pull)
  | point(Bool)
  | focus(Bool)
  | pause(Bool)
  | walk_away
  | add_or_remove(Name, SlideWidth, u8)
  | reverse_slides
  | send_to_back(u8)
  | remove_several([Bool; 8])
  | resize_several([SlideWidth?; 8])
  | replace_slides(List<(Name, SlideWidth)>)
  | resize(ViewWidth)
  | set_layout(Layout)
  | repeat_layout
  | blunder(Blunder)

// Each of these has to be refused.
pub type Blunder =
  | dot_before_first
  | dot_after_last
  | show_stranger
  | remove_stranger
  | insert_before_start
  | insert_after_end
  | insert_empty_slide
  | insert_endless_slide
  | repeat_an_id
  | close_view
  | widen_view_too_far
  | overlap_slides
  | peek_too_far

// Returns the calls that a step stands for, given the carousel as it is now.
pub fn Step.calls(self, strip: Carousel) -> List<Call> {
  slides = strip.slides
  options = strip.options
  count = slides.size
  match self {
    :next => [:next]
    :previous => [:previous]
    :jump(pick) => if count > 0 { [:go_to_dot(Int(pick) % strip.dot_count())] } else { [] }
    :show(pick) => if count > 0 { [:go_to_slide(slides[Int(pick) % count].id)] } else { [] }
    :tick(ms) => [:tick(Duration.from_ms(ms))]
    :drag(distance) => [:grab, :drag(distance)]
    :move_pointer(distance) => [:drag(distance)]
    :release => [:release]
    :cancel_drag => [:cancel_drag]
    :swipe(distance) => [:grab, :drag(distance), :release]
    :point(is_pointing) => [:set_pointing(is_pointing)]
    :focus(is_focused) => [:set_focused(is_focused)]
    :pause(is_paused) => [:set_paused(is_paused)]
    :walk_away => [:release, :set_pointing(false), :set_focused(false), :set_paused(false)]
    :add_or_remove(name, width, pick) => if slides.any(slide => slide.id == name.name) {
      [:remove(name.name)]
    } else {
      [:insert(Int(pick) % (count + 1), Slide { id: name.name, width })]
    }
    :reverse_slides => [:set_slides(slides.reversed())]
    :send_to_back(pick) => {
      sent = Int(pick) % (count + 1)
      [:set_slides(slides[sent..] + slides[..sent])]
    }
    :remove_several(goes) => [:set_slides(slides.filter(slide => not goes[letter_of(slide)]))]
    :resize_several(widths) => [
      :set_slides(slides.map(slide => {
        Slide { ..slide, width: widths[letter_of(slide)] else slide.width }
      })),
    ]
    :replace_slides(pairs) => [
      :set_slides(Map.of_pairs(pairs).map((name, width) => { Slide { id: name.name, width } })),
    ]
    :resize(width) => [:resize(width)]
    :set_layout(layout) => [:set_layout(layout.gap, layout.peek, layout.centered)]
    :repeat_layout => [
      :set_slides(slides),
      :resize(strip.view_width()),
      :set_layout(options.gap, options.peek, options.centered),
    ]
    :blunder(blunder) => [blunder.call(strip)]
  }
}

pub fn Step.is_edit(self) -> Bool {
  self is :add_or_remove(_, _, _)
    | :reverse_slides
    | :send_to_back(_)
    | :remove_several(_)
    | :resize_several(_)
    | :replace_slides(_)
    | :resize(_)
    | :set_layout(_)
    | :repeat_layout
}

fn letter_of(slide: Slide) -> Int { slide.id[0] - 'a' }

fn Blunder.call(self, strip: Carousel) -> Call {
  extra = Slide { id: "z", width: 1 }
  match self {
    :dot_before_first => :go_to_dot(-1)
    :dot_after_last => :go_to_dot(strip.dot_count())
    :show_stranger => :go_to_slide("z")
    :remove_stranger => :remove("z")
    :insert_before_start => :insert(-1, extra)
    :insert_after_end => :insert(strip.slides.size + 1, extra)
    :insert_empty_slide => :insert(0, Slide { ..extra, width: 0 })
    :insert_endless_slide => :insert(0, Slide { ..extra, width: 1 << 31 })
    :repeat_an_id => :set_slides([extra] + strip.slides + [extra])
    :close_view => :resize(0)
    :widen_view_too_far => :resize(1 << 31)
    :overlap_slides => :set_layout(-1, 1, true)
    :peek_too_far => :set_layout(1, 1 << 31, true)
  }
}
