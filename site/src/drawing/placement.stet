// Finds a place on the sheet for a new room.
import ../../../share/area { Area }
import ../../../share/plan { Id, Occupants, Plan, Room }
import ./geometry

// Puts it against the room that it opens into if there's space, and keeps the whole plan compact.
pub fn area_for(floor: Plan, occupants: Occupants, neighbor: Id?) -> Area {
  shape = shape_for(occupants)
  beside_neighbor = free_areas(floor, shape, floor.rooms.filter(room => neighbor == room.id))
  options = if beside_neighbor.is_empty() {
    free_areas(floor, shape, floor.rooms)
  } else {
    beside_neighbor
  }

  options.min_by(area => sprawl(floor, area)) else shape
}

table shape_for(occupants: Int) -> Area {
  0..=49   => Area(0, 0, 8, 6)
  50..=149 => Area(0, 0, 12, 6)
  else     => Area(0, 0, 16, 12)
}

// The places against these rooms' walls that line up with one of their corners.
fn free_areas(floor: Plan, shape: Area, rooms: [Room]) -> List<Area> {
  var found = List<Area>()
  for Room { area, .. } in rooms {
    for top in [Int(area.top), area.bottom() - shape.height] {
      found.push(shape.moved(area.right(), top))
      found.push(shape.moved(area.left - shape.width, top))
    }

    for left in [Int(area.left), area.right() - shape.width] {
      found.push(shape.moved(left, area.bottom()))
      found.push(shape.moved(left, area.top - shape.height))
    }
  }

  found.filter(area => not floor.rooms.any(room => room.area.overlaps(area)))
}

// How large a frame the plan would need with this area added, and then how much of it is used.
fn sprawl(floor: Plan, area: Area) -> (F64, F64) {
  areas = floor.areas() + [area]
  bounds = geometry.bounds_of(areas)
  (geometry.frame_for(areas).width, bounds.width * bounds.height)
}

test "a new room shares a wall with the one that it opens into" {
  hall = Room { id: 1, name: "Hall", occupants: 0, area: Area(0, 0, 8, 6) }
  expect area_for(Plan {}, 10, none) == Area(0, 0, 8, 6)
  expect area_for(Plan { rooms: [hall] }, 60, 1) == Area(8, 0, 12, 6)
}

test "there's a place for every room that a worksheet can hold" {
  var floor = Plan {}
  neighbor: Id? = each(none, some(1))
  for id in 1..=60 {
    occupants = id % 3 * 80
    floor = floor.with_room(Room {
      id,
      name: "Room {id}",
      occupants,
      area: area_for(floor, occupants, neighbor),
    })
  }

  expect floor.rooms.size == 60
}
