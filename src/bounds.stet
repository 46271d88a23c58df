// How large each kind of number can get, and why. These bounds are what prove that no sum
// overflows.
//
// Only `max_length` and `horizon` are choices, and a host can see both. Each of the others adds to
// an earlier one, so it follows a change. If one is too tight, `stet prove` says where.

// The widest row or view, which is the most that fits in a 32-bit screen coordinate.
pub const max_length = 2_147_483_647

pub type Width = Int where 1 <= it <= max_length
pub type Length = Int where 0 <= it <= max_length

// Where a page rests in its own lap. It's negative if the view then starts before the first slide.
pub type Stop = Int where -max_length <= it <= max_length

// A drag's distance is an i32, which can be one more than `max_length`. This rounds that up.
const max_pull = 2 * max_length

// An edit skips any whole laps that would leave the view further than this from the current slide's
// lap. It only has to be much further than a pointer could drag the view back.
pub const horizon = 8 * max_length

// So an edit leaves the view within a lap of the horizon. Measuring from the current slide adds up
// to a row's length, and a drag's origin is a pull away from the view.
const max_offset = horizon + 2 * max_length + max_pull

// How far the view's left edge is past the current slide's.
pub type Offset = Int where -max_offset <= it <= max_offset

// How far the current slide can be from the view, which the pointer can take another pull from the
// drag's origin. What `max_pull` rounds up by leaves room for any page of that slide too.
pub const max_x = max_offset + max_pull

// How far the current page's stop can be from the view. It's within a row's length of its slide.
pub const max_distance_left = max_x + max_length

// An arrow goes on from that stop by less than a lap.
pub const max_position = max_distance_left + max_length

// A place on the track, or a distance along it. On a loop, a position may be in an earlier or later
// lap. Callers count from the lap that they're on.
pub type Position = Int where -max_position <= it <= max_position

// A lap may be only 1 long, so a bound on laps is a bound on distance. A drawn copy is within a
// view's width of the view's position, and its lap begins up to a row's length before it.
pub const max_drawn_lap = max_position + 2 * max_length

// How many laps an edit can put between the held copy and the current one. The held copy is in
// view, and the other is within half a lap of a Position. They also differ by up to a row's length
// in where they lie in their laps.
pub const max_laps_apart = max_position + 3 * max_length
