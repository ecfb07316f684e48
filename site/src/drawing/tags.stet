// The tag that a door is drawn as, and what the two passes that move tags have in common.
//
// 1. `spread_out`, in door_spots.stet, moves any tag that would cover another, even one in a wall.
//    It takes them all to be the smallest size and ignores the words, so it needs only the floor,
//    and is quick enough for each small picture in a list.
// 2. `readable_spots`, in readable.stet, is just for the full drawing. It starts from those spots,
//    and moves only the tags that are on lines, so that they and their lines hide no words. That
//    takes each tag's real size, which depends on the rule, and a slower search in finer steps.
import ./geometry { Bounds, Point, square }

// ## In the SVG's units

const min_width = 52.0
pub const height = 34.0
pub const outline_gap = 3.0

pub fn width_for(load: Str) -> F64 { max(min_width, 12.0 + 7.5 * F64(load.size)) }

// ## In squares

// It's rounded up to a twentieth of a square, which leaves a hairline between two tags.
pub const smallest = Bounds.around(
  Point { x: 0.0, y: 0.0 },
  (min_width / square * 20.0).ceil() / 20.0,
  (height / square * 20.0).ceil() / 20.0,
)

// Whether two of the smallest tags would overlap. It goes by how far apart they are, since two that
// just touch could otherwise overlap by a rounding error.
pub fn are_too_close(a: Point, b: Point) -> Bool {
  smallest.overlaps(smallest.moved((a.x - b.x).abs(), (a.y - b.y).abs()))
}

// This is whatever the door carries, so that a tag doesn't move as the occupants change.
pub fn widest(capacity: Int) -> F64 {
  load = if capacity == 0 { "no width" } else { "{capacity}/{capacity}" }
  (width_for(load) + 2.0 * outline_gap) / square
}

pub fn bounds(at: Point, width: F64) -> Bounds {
  Bounds.around(at, width, (height + 2.0 * outline_gap) / square)
}

// About where the tip of a tag's arrow would be, for each way that people could go.
pub fn arrow_reach(at: Point, heading: Point, width: F64) -> (Point, Point) {
  reach = (heading.x.abs() * width + heading.y.abs() * height / square) / 2.0 + 0.7
  (at.plus(heading, -reach), at.plus(heading, reach))
}

// The ways that a tag can be moved, by up to this many strides each way. The cheapest is first.
pub fn steps(across: Int, down: Int, stride: Point, cost: fn(Point) -> F64) -> List<Point> {
  columns = 2 * across + 1
  grid = List.filled_by(columns * (2 * down + 1), i => Point {
    x: F64(i % columns - across) * stride.x,
    y: F64(i / columns - down) * stride.y,
  })

  grid.sorted_by(cost)
}
