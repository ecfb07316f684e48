import ../../../share/plan { Room }
import ../../../share/samples { Few, Some, drawn_floor, plan_of, small_floor }

// These rooms are 8 wide and 6 high, in rows of eight from (0, 0).
fn places(floor: Plan) -> List<(F64, F64)> { door_spots(floor).map(it => (it.at.x, it.at.y)) }

test "a door is in the middle of the wall that its rooms share" {
  floor = plan_of([0, 0], [(2, 1, 36)])
  expect places(floor) == [(8.0, 3.0)] and door_spots(floor)[0].heading.x == -1.0
}

test "doors in one wall are spaced out, whichever way they were entered" {
  expect places(plan_of([0, 0], [(1, 2, 36), (2, 1, 36)])) == [(8.0, 1.5), (8.0, 4.5)]
}

test "exits spread over the outer walls" {
  floor = plan_of([0, 0], [(1, 0, 36), (1, 0, 36), (1, 0, 36)])
  expect places(floor) == [(4.0, 6.0), (4.0, 0.0), (0.0, 3.0)]
}

test "an exit is in the wall that was chosen, unless a room is behind that" {
  floor = plan_of([0, 0], [(1, 0, 36)])
  expect places(floor.with_door(Door { ..floor.doors[0], wall: :left })) == [(0.0, 3.0)]
  expect places(floor.with_door(Door { ..floor.doors[0], wall: :right })) == [(4.0, 6.0)]
}

test "an exit avoids the part of a wall that another room covers" {
  two = plan_of([0, 0], [(1, 0, 36)])
  floor = two.with_room(Room { ..two.rooms[1], area: Area(4, 6, 8, 6) })
    .with_door(Door { ..two.doors[0], wall: :bottom })

  expect places(floor) == [(2.0, 6.0)]
}

test "rooms that are drawn apart are linked by a line" {
  floor = plan_of([0, 0, 0], [(1, 3, 36), (3, 1, 36)])
  expect places(floor) == [(12.0, 3.0), (12.0, 6.0)]
  expect door_spots(floor)[0].link == (Point { x: 8.0, y: 3.0 }, Point { x: 16.0, y: 3.0 })
}

test "an exit from a room with no outer wall is linked to the outside" {
  spot = copy door_spots(plan_of(List.filled(24, 0), [(10, 0, 36)]))[0]
  expect spot.link == (Point { x: 9.0, y: 6.0 }, Point { x: 9.0, y: -1.0 })
}

test "every door gets a spot" (occupants: [Some; 5], doors: List<(Few, Few, Some)>) {
  floor = small_floor(occupants, doors)
  expect places(floor).count(((x, y)) => x.is_finite() and y.is_finite()) == floor.doors.size
}

// A door's tag is at least 52 by 34 of the drawing's units, and a square is 24.
fn are_all_in_sight(floor: Plan) -> Bool {
  spots = places(floor)
  every i, (x, y) in spots {
    spots[..i].all(((other_x, other_y)) => {
      24.0 * (x - other_x).abs() >= 52.0 or 24.0 * (y - other_y).abs() >= 34.0
    })
  }
}

test "a door on a line isn't drawn on top of another" {
  // The line from room 1 to room 4 has its middle at the door between rooms 2 and 3.
  expect are_all_in_sight(plan_of([0, 0, 0, 0], [(2, 3, 36), (1, 4, 36)]))

  // Rooms 10 and 18 have no outer wall, and one is below the other.
  expect are_all_in_sight(plan_of(List.filled(32, 0), [(10, 0, 36), (18, 0, 36)]))
}

test "no door hides another, or is off the edge of the drawing" (seed: Int) {
  floor = drawn_floor(seed, max_rooms: 32, max_doors: 40)
  expect are_all_in_sight(floor)
  frame = geometry.frame_for(floor.areas())
  for (x, y) in places(floor) {
    expect frame.left + 1.0 <= x <= frame.left + frame.width - 1.0
    expect frame.top + 0.5 <= y <= frame.top + frame.height - 0.5
  }
}

test "each door is in its room's wall, or on a line that starts there" (seed: Int) {
  // Few drawn floors have an inner room with this many exits.
  many_exits = plan_of(List.filled(24, 0), List.filled(5, (10, 0, 36)))
  floor = each(drawn_floor(seed, max_rooms: 32, max_doors: 120), many_exits)
  for i, spot in door_spots(floor) {
    (start, area) = (spot.link?.0 else spot.at, area_of(floor, floor.doors[i].from))
    expect F64(area.left) - 0.01 <= start.x <= F64(area.right()) + 0.01
    expect F64(area.top) - 0.01 <= start.y <= F64(area.bottom()) + 0.01
  }
}
