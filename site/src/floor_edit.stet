// The ways to change a floor. A view says what she did, and never hands over a whole floor, since
// the one that it shows may have widths that she's only trying.
import calls
import ../../share/plan { Door, Id, Plan, Room, Width }

pub type FloorEdit =
  | add_room(Room, first_door: Door?)
  | set_room(Room)
  | remove_room(Id)
  | add_door(Door)
  | set_door(Door)  // All but its width.
  | measure(Id, Width?)
  | remove_door(Id)

pub fn FloorEdit.apply(self, floor: Plan) -> Plan {
  // Each door has the width that it had, or else the one that she has just typed for it.
  claim if succeeds {
    every door in result.doors {
      floor.doors.any(it => it.id == door.id and it.width == door.width) or @types_width_of(door)
    }
  }

  match self {
    :add_room(room, none) | :set_room(room) => floor.with_room(room)
    :add_room(room, some(door)) => floor.with_room(room).with_door(door)
    :remove_room(id) => floor.without_room(id)
    :add_door(door) => floor.with_door(door)
    :set_door(door) => floor.with_door(Door { ..door, width: door_of(floor, door.id).width })
    :measure(id, width) => floor.with_door(Door { ..door_of(floor, id), width })
    :remove_door(id) => floor.without_door(id)
  }
}

spec fn FloorEdit.types_width_of(self, door: Door) -> Bool {
  match self {
    :add_room(_, some(added)) | :add_door(added) =>
      added.id == door.id and added.width == door.width
    :measure(id, width) => id == door.id and width == door.width
    else => false
  }
}

fn door_of(floor: Plan, id: Id) -> Door {
  floor.door(id) else fail calls.invalid("That door has been removed.")
}
