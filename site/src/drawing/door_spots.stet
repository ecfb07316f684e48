// Works out where to draw each door, so that an applicant only has to say what it joins.
import ../../../share/area { Area, Wall }
import ../../../share/plan { Door, Id, Plan }
import ./geometry
import ./geometry { Bounds, Point }
import ./tags

// `heading` points from the door's `from` to its `to`. If it has no wall to be in, `link` has the
// ends of a line that's drawn through it.
pub data DoorSpot { at: Point, heading: Point, link: (Point, Point)? = none }

// Part of a wall. It runs from `start` to `end`, along the grid line `line`.
data Stretch { is_level: Bool, line: Int, start: Int, end: Int }

const door_length = 2
const link_spacing = 3.0

// Gives a spot for each door, in the plan's order. Doors in one stretch of wall are spaced evenly.
pub fn door_spots(floor: Plan) -> List<DoorSpot> {
  var walls = List<(Wall, Stretch)?>()
  for door in floor.doors {
    chosen = choose_wall(floor, door, walls)
    walls.push(chosen)
  }

  natural = List.filled_by(floor.doors.size, i => {
    (wall, stretch) = walls[i] else return linked_spot(floor, i)
    share = F64(2 * doors_in(stretch, walls[..i]) + 1) / F64(2 * doors_in(stretch, walls))
    DoorSpot { at: stretch.point_at(share), heading: geometry.outward(wall) }
  })

  spread_out(natural, geometry.frame_for(floor.areas()))
}

fn doors_in(stretch: Stretch, walls: [(Wall, Stretch)?]) -> Int {
  walls.count(it => it is some((_, taken)) and taken == stretch)
}

pub fn area_of(floor: Plan, id: Id) -> Area {
  floor.room(id)?.area else panic("a door's rooms are in its plan")
}

// Takes the wall that was asked for if it can, and otherwise the one with the most space.
fn choose_wall(floor: Plan, door: Door, taken: [(Wall, Stretch)?]) -> (Wall, Stretch)? {
  area = area_of(floor, door.from)
  var options = List<(Wall, Stretch)>()
  for wall in Wall.all {
    if door.to is some(to) {
      if shared_stretch(area, wall, area_of(floor, to), gap: 0) is some(stretch) {
        options.push((wall, stretch))
      }
    } else {
      for stretch in open_stretches(floor.areas(), area, wall) { options.push((wall, stretch)) }
    }
  }

  options
    .filter(((_, stretch)) => stretch.length() >= door_length)
    .max_by(
      ((wall, stretch)) => (
        door.wall == wall,
        12 * stretch.length() / (doors_in(stretch, taken) + 1),
        wall is :bottom,
      )
    )
}

fn whole_wall(area: Area, wall: Wall) -> Stretch {
  match wall {
    :top => Stretch { is_level: true, line: area.top, start: area.left, end: area.right() }
    :bottom => Stretch { is_level: true, line: area.bottom(), start: area.left, end: area.right() }
    :left => Stretch { is_level: false, line: area.left, start: area.top, end: area.bottom() }
    :right => Stretch { is_level: false, line: area.right(), start: area.top, end: area.bottom() }
  }
}

table opposite(wall: Wall) -> Wall {
  :top    => :bottom
  :bottom => :top
  :left   => :right
  :right  => :left
}

// The part of a wall that faces `other`, from no more than `gap` away.
fn shared_stretch(area: Area, wall: Wall, other: Area, gap: Int) -> Stretch? {
  (ours, theirs) = (whole_wall(area, wall), whole_wall(other, opposite(wall)))
  shared = Stretch { ..ours, start: max(ours.start, theirs.start), end: min(ours.end, theirs.end) }
  if (ours.line - theirs.line).abs() <= gap and shared.length() > 0 { shared } else { none }
}

// The parts of a wall that have space for an exit's arrow beyond them.
fn open_stretches(areas: [Area], area: Area, wall: Wall) -> List<Stretch> {
  blocked = areas.filter_map(other => shared_stretch(area, wall, other, gap: 2))
  var rest = whole_wall(area, wall), open = List<Stretch>()
  for part in blocked.sorted_by(it => it.start) {
    open.push(Stretch { ..rest, end: part.start })
    rest.start = max(rest.start, part.end)
  }

  open.push(rest)
  open
}

pub fn has_outer_wall(areas: [Area], area: Area) -> Bool {
  Wall.all.any(wall => open_stretches(areas, area, wall).any(it => it.length() >= door_length))
}

pub fn share_a_wall(area: Area, other: Area) -> Bool {
  Wall.all.any(
    wall => shared_stretch(area, wall, other, gap: 0) is some(it) and it.length() >= door_length
  )
}

fn Stretch.length(self) -> Int { @end - @start }

fn Stretch.point_at(self, share: F64) -> Point {
  along = F64(@start) + F64(@length()) * share
  if @is_level { Point { x: along, y: F64(@line) } } else { Point { x: F64(@line), y: along } }
}

// For a door between rooms that are drawn apart, or an exit from a room with no outer wall.
fn linked_spot(floor: Plan, position: Size) -> DoorSpot {
  door = floor.doors[position]
  area = area_of(floor, door.from)
  twins =
    F64(floor.doors[..position].count(other => other.touches(door.from) and joins(other, door.to)))
  to = door.to else {
    up = geometry.outward(:top)
    start = Point { x: F64(area.left) + 1.0, y: F64(area.top) }
    end = Point {
      x: start.x + twins * link_spacing,
      y: geometry.bounds_of(floor.areas()).top - 1.0,
    }

    return DoorSpot { at: end, heading: up, link: (start, end) }
  }

  other = area_of(floor, to)
  heading = geometry.middle(area).toward(geometry.middle(other))
  (start, end) =
    (geometry.edge_toward(area, heading), geometry.edge_toward(other, heading.turned().turned()))

  // Each further door between the same rooms goes to the same side, whichever way it was entered.
  aside = twins * if door.from < to { link_spacing } else { -link_spacing }
  DoorSpot { at: start.halfway_to(end).plus(heading.turned(), aside), heading, link: (start, end) }
}

fn joins(door: Door, side: Id?) -> Bool { door.to == side or side == door.from }

// ## Keeping the doors' tags apart
// This is the first of the two passes that tags.stet describes.

// Each stride clears a whole tag. A step up or down counts `weight` times over.
fn sidesteps(weight: F64) -> List<Point> {
  stride = Point { x: link_spacing, y: 1.5 }
  tags.steps(across: 6, down: 12, stride: stride, cost: it => it.x.abs() + weight * it.y.abs())
}

const any_way: List<Point> = sidesteps(1.0)
const sideways: List<Point> = sidesteps(3.0)

// Moves each tag that would cover another to the nearest free place, if there is one. The doors
// that are in walls choose first.
fn spread_out(take spots: List<DoorSpot>, frame: Bounds) -> List<DoorSpot> {
  var taken = List<Point>()
  for i in List.filled_by(spots.size, i => i).sorted_by(i => spots[i].link is not none) {
    wanted = frame.nearest_inside(spots[i].at, inset: tags.smallest.width / 2.0)

    // A tag that only moved along its line would have its arrow on the other tag.
    is_upright = spots[i].link is not none and spots[i].heading.y.abs() > 0.7
    steps = if is_upright { sideways[..] } else { any_way[..] }
    step = steps.first_where(it => is_free(wanted.plus(it, 1.0), frame, taken))
    at = step.map(it => wanted.plus(it, 1.0)) else wanted
    spots[i] = spots[i].moved_to(at)
    taken.push(at)
  }

  spots
}

fn is_free(at: Point, frame: Bounds, taken: [Point]) -> Bool {
  frame.nearest_inside(at, inset: tags.smallest.width / 2.0) == at
    and taken.all(it => not tags.are_too_close(it, at))
}

// A tag that leaves its wall gets a line back to it.
fn DoorSpot.moved_to(self, at: Point) -> DoorSpot {
  if at == @at { return self }
  (start, end) = @link else (@at, @at)
  DoorSpot { at, heading: @heading, link: (start, if end == @at { at } else { end }) }
}
