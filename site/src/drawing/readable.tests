import ../../../share/capacity { starting_rule }
import ../../../share/samples { drawn_floor, plan_of }

// How many times a tag or a line is on a room's label or another tag.
fn obscured(floor: Plan, spots: [DoorSpot]) -> Int {
  boxes = List.filled_by(spots.size, i => {
    tags.bounds(spots[i].at, tags.widest(starting_rule.capacity(floor.doors[i].width)))
  })

  var count = 0
  for i, spot in spots {
    for j, words in boxes + floor.rooms.map(room => room_shape.label_bounds(room)) {
      is_crossed = spot.link is some((start, end))
        and (words.is_crossed(start, spot.at) or words.is_crossed(spot.at, end))
      if i != j and (is_crossed or words.overlaps(boxes[i])) { count += 1 }
    }
  }

  count
}

test "a line along a row of rooms misses their names, and the doors between them" {
  row = List.filled_by(7, i => (i + 1, i + 2, 36))
  floor = plan_of(List.filled(8, 20), row + [(1, each(3..=8), 36), (each(4..=8), 2, 36)])
  expect obscured(floor, door_spots(floor)) > 0
  expect obscured(floor, readable_spots(floor, starting_rule)) == 0
}

test "the line from a walled-in room's exit misses the doors that it passes" {
  floor = plan_of(List.filled(24, 20), [(1, 2, 36), (10, 0, 36)])
  spots = readable_spots(floor, starting_rule)
  expect obscured(floor, door_spots(floor)) > 0 and obscured(floor, spots) == 0
  expect spots[1].at.y < 0.0
}

fn is_in(area: Area, point: Point) -> Bool {
  geometry.bounds_of([area]).nearest_inside(point, inset: -0.01) == point
}

test "a door that's moved hides no other, stays in the drawing, and still joins its rooms" (
  seed: Int,
) {
  floor = drawn_floor(seed, max_rooms: 24, max_doors: 16)
  (before, after) = (door_spots(floor), readable_spots(floor, starting_rule))
  for i, spot in after {
    if spot == before[i] { continue }
    expect before[i].link is not none
    expect geometry.frame_for(floor.areas()).nearest_inside(spot.at, inset: 1.0) == spot.at
    expect after.count(
      it => (it.at.x - spot.at.x).abs() < 2.2 and (it.at.y - spot.at.y).abs() < 1.45
    ) == 1
    expect spot.link is some((start, end))
      and is_in(area_of(floor, floor.doors[i].from), start)
      and (floor.doors[i].to.map(to => is_in(area_of(floor, to), end)) else true)
  }
}
