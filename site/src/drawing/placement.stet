// Finds a place on the sheet for a new room.
import ../../../share/area { Area }
import ../../../share/plan { Id, Occupants, Plan }
import ./door_spots { has_outer_wall, share_a_wall }
import ./geometry

// In order, it tries to leave each exit a wall, to be against the room that it opens into, and to
// keep the plan compact. A `neighbor` of none is the outside.
pub fn area_for(floor: Plan, occupants: Occupants, neighbor: Id?) -> Area {
  shape = shape_for(occupants, is_entrance: neighbor is none)
  with_exits =
    floor.rooms.filter(room => floor.doors.any(door => door.from == room.id and door.to is none))
  best = free_areas(floor, shape).min_by(area => {
    areas = floor.areas() + [area]
    walled_in = with_exits.count(room => not has_outer_wall(areas, room.area))
    is_apart = not floor.rooms.any(room => neighbor == room.id and share_a_wall(room.area, area))
    bounds = geometry.bounds_of(areas)
    (walled_in, is_apart, geometry.frame_for(areas).width, bounds.width * bounds.height)
  })

  best else shape
}

// Entrances and empty hallways are long, since other rooms will open into them.
table shape_for(occupants: Int, is_entrance: Bool) -> Area {
  0        | _     => Area(0, 0, 24, 6)
  1..=149  | true  => Area(0, 0, 24, 6)
  1..=49   | false => Area(0, 0, 8, 6)
  50..=149 | false => Area(0, 0, 8, 12)
  _        | _     => Area(0, 0, 16, 12)
}

// The places against a room's walls that line up with its corners or its middle.
fn free_areas(floor: Plan, shape: Area) -> List<Area> {
  var found = List<Area>()
  for area in floor.areas() {
    for left in [
      Int(area.left),
      area.right() - shape.width,
      area.left + (area.width - shape.width) / 2,
    ] {
      found.push(shape.moved(left, area.top - shape.height))
      found.push(shape.moved(left, area.bottom()))
    }

    for top in [Int(area.top), area.bottom() - shape.height] {
      found.push(shape.moved(area.right(), top))
      found.push(shape.moved(area.left - shape.width, top))
    }
  }

  found.filter(area => not floor.rooms.any(room => room.area.overlaps(area)))
}
