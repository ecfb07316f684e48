// Moves the doors that are drawn on lines, so that neither they nor their lines hide any words.
// This is the second of the two passes that tags.stet describes.
import ../../../share/area { Area }
import ../../../share/capacity { CapacityRule }
import ../../../share/plan { Door, Plan }
import ./door_spots { DoorSpot, area_of, door_spots }
import ./geometry
import ./geometry { Bounds, Point }
import ./room_shape
import ./tags

// What one door has to keep clear of. `words` has the rooms' labels and the other doors' tags, and
// `strokes` has those doors' arrows and lines.
data Clutter { words: List<Bounds>, strokes: List<(Point, Point)> = [] }

// Gives a spot for each door, in the plan's order.
pub fn readable_spots(floor: Plan, rule: CapacityRule) -> List<DoorSpot> {
  labels = floor.rooms.map(room => room_shape.label_bounds(room))
  widths = floor.doors.map(door => tags.widest(rule.capacity(door.width)))
  var spots = door_spots(floor)
  for i, door in floor.doors {
    if spots[i].link is none { continue }
    var clutter = Clutter { words: copy labels }
    for j, other in spots {
      if j == i { continue }
      clutter.words.push(tags.bounds(other.at, widths[j]))
      clutter.strokes.extend(strokes_of(other, widths[j]))
    }

    spots[i] = clutter.clearest_spot(floor, door, spots[i], widths[i])
  }

  spots
}

fn strokes_of(spot: DoorSpot, width: F64) -> List<(Point, Point)> {
  arrow = tags.arrow_reach(spot.at, spot.heading, width)
  (start, end) = spot.link else return [arrow]
  [arrow, (start, spot.at), (spot.at, end)]
}

const steps: List<Point> = tags.steps(
  across: 12,
  down: 12,
  stride: Point { x: 1.0, y: 1.0 },
  cost: it => it.x * it.x + it.y * it.y,
)

// On a tangled floor, most lines have no clear way. Giving up keeps each edit quick.
const max_places_tried = 40

// Of the nearby places where the tag covers no words, takes the first with the fewest crossings.
fn Clutter.clearest_spot(self, floor: Plan, door: Door, spot: DoorSpot, width: F64) -> DoorSpot {
  frame = geometry.frame_for(floor.areas())
  var best = spot, tried = 0
  var fewest = if @is_covered(spot.at, width) { Int.max_value() } else { @crossings(spot, width) }
  for step in steps {
    if fewest == 0 or tried == max_places_tried { break }
    at = spot.at.plus(step, 1.0)
    if frame.nearest_inside(at, inset: width / 2.0) != at or @is_covered(at, width) { continue }
    link = @link_through(at, floor, door, spot) else continue
    moved = DoorSpot { at, heading: spot.heading, link }
    crossings = @crossings(moved, width)
    tried += 1
    if crossings < fewest {
      best = moved
      fewest = crossings
    }
  }

  best
}

fn Clutter.is_covered(self, at: Point, width: F64) -> Bool {
  tag = tags.bounds(at, width)
  @words.any(it => it.overlaps(tag))
}

// How often this door's strokes cross other words, and other strokes cross its tag.
fn Clutter.crossings(self, spot: DoorSpot, width: F64) -> Int {
  tag = tags.bounds(spot.at, width)
  strokes_of(spot, width).sum(((from, to)) => @words_between(from, to))
    + @strokes.count(((from, to)) => tag.is_crossed(from, to))
}

fn Clutter.words_between(self, from: Point, to: Point) -> Int {
  @words.count(it => it.is_crossed(from, to))
}

// The ends of the door's line if its tag were moved from `spot` to `at`, or none if it can't go
// there.
fn Clutter.link_through(
  self,
  at: Point,
  floor: Plan,
  door: Door,
  spot: DoorSpot,
) -> (Point, Point)? {
  (start, end) = try spot.link
  if start == end { return (start, end) }  // It's tied to its place in a wall.
  if door.to is some(to) {
    return (
      try @clearest_end(area_of(floor, door.from), at),
      try @clearest_end(area_of(floor, to), at),
    )
  }

  // An exit's line ends at its tag, which therefore has to be outdoors.
  is_indoors =
    floor.rooms.any(room => geometry.bounds_of([room.area]).nearest_inside(at, inset: 0.0) == at)
  if is_indoors { none } else { (try @clearest_end(area_of(floor, door.from), at), at) }
}

// A place for a line to meet one of the walls that face `at`. There's none if that's in the room.
fn Clutter.clearest_end(self, area: Area, at: Point) -> Point? {
  (left, right, top, bottom) =
    (F64(area.left), F64(area.right()), F64(area.top), F64(area.bottom()))
  var ends = List<Point>()
  if at.x < left or at.x > right {
    for y in places_along(top, bottom, at.y) { ends.push(Point { x: at.x.clamp(left, right), y }) }
  }

  if at.y < top or at.y > bottom {
    for x in places_along(left, right, at.x) { ends.push(Point { x, y: at.y.clamp(top, bottom) }) }
  }

  ends.min_by(end => (@words_between(end, at), (end.x - at.x).abs() + (end.y - at.y).abs()))
}

// The nearest place in a wall, and those by its corners, which doors and labels tend to leave free.
fn places_along(low: F64, high: F64, near: F64) -> [F64; 3] {
  [near.clamp(low + 1.0, high - 1.0), low + 1.0, high - 1.0]
}
