import ../../../share/plan { Door, Room }
import ./door_spots { door_spots }

fn with_new_room(floor: Plan, occupants: Occupants, to: Id?) -> Plan {
  id = floor.new_room_id()
  floor.with_room(Room { id, name: "Room {id}", occupants, area: area_for(floor, occupants, to) })
    .with_door(Door { id, from: id, to, width: none })
}

test "rooms go against the lobby that they open into, and leave its exit a wall" {
  var floor = with_new_room(Plan {}, 20, none)
  for occupants in [260, 55, 6, 4, 1, 1] { floor = with_new_room(floor, occupants, 1) }
  expect door_spots(floor).all(spot => spot.link is none)
}

test "there's a place for every room that a worksheet can hold" {
  var floor = with_new_room(Plan {}, 20, none)
  neighbor: Id? = each(none, some(1))
  for i in 1..60 { floor = with_new_room(floor, i % 3 * 80, neighbor) }
  expect floor.rooms.size == 60
}
