import ./model
import ./model { Crowd }
import ./samples { Few, Some, drawn_floor, drawn_rules, one_an_inch, plan_of, small_floor }

// Gives each bottleneck's rooms, its limiting doors and its shortfall.
fn bottlenecks_of(floor: Plan) -> List<(List<Int>, List<Int>, Int)> {
  Report(floor, one_an_inch).bottlenecks.map(it => {
    (it.rooms.map(room => Int(room.id)), it.limiting_doors.map(door => Int(door.id)), it.stuck())
  })
}

test "a door that's exactly full isn't a bottleneck" {
  expect bottlenecks_of(plan_of([40], [(1, 0, 40)])).is_empty()
  expect bottlenecks_of(plan_of([41], [(1, 0, 40)])) == [([1], [1], 1)]
}

test "an inner door can be the limit, however wide the exit is" {
  expect bottlenecks_of(plan_of([50, 5], [(2, 1, 40), (2, 0, 90)])) == [([1], [1], 10)]
}

test "rooms that share an exit are one bottleneck, and separate wings are two" {
  expect bottlenecks_of(plan_of([30, 30], [(1, 2, 40), (2, 0, 45)])) == [([1, 2], [2], 15)]
  expect bottlenecks_of(plan_of([30, 50], [(1, 0, 20), (2, 0, 45)]))
    == [([1], [1], 10), ([2], [2], 5)]
}

test "a room with no way out is a bottleneck with no limiting door" {
  expect bottlenecks_of(plan_of([7, 3, 0], [(1, 2, 36)])) == [([1, 2], [], 10)]
}

test "an unmeasured door is limiting only for those whom it could let out" {
  doors = [(1, 0, 40), (1, 2, 0)]
  expect bottlenecks_of(plan_of([50, 0], doors)) == [([1], [1], 10)]
  expect bottlenecks_of(plan_of([50, 2], doors)) == [([1], [1], 10), ([2], [2], 2)]
}

test "spare room and blocked doors take the other routes into account" {
  report = Report(plan_of([30, 10], [(1, 2, 25), (2, 0, 50), (1, 0, 20)]), one_an_inch)
  expect report.floor.rooms.map(room => report.room_for_more(room)) == [15, 30]
  expect report.floor.doors.map(door => report.stuck_if_blocked(door)) == [10, 20, 5]
}

test "the bottlenecks account for everyone who is stuck, and no other door would help" (
  occupants: [Some; 5],
  doors: List<(Few, Few, Some)>,
) {
  report = Report(small_floor(occupants, doors), one_an_inch)
  expect report.bottlenecks.sum(it => it.stuck()) == report.stuck
  expect report.bottlenecks.all(it => it.stuck() > 0)

  var widened = copy report.floor
  for door in report.floor.doors {
    if not report.is_limiting(door) { widened = widened.with_door(Door { ..door, width: 480 }) }
  }

  expect evacuate(widened, one_an_inch).stuck == report.stuck
}

test "the crowded rooms and the marked doors agree with a slow model" (seed: Int) {
  floor = drawn_floor(seed, max_rooms: 6, max_doors: 10)
  for rule in drawn_rules {
    report = Report(floor, rule)
    crowds = model.crowds(floor, rule)
    expect report.stuck == model.stuck(floor, rule)

    found = report.bottlenecks.map(it => Crowd {
      rooms: it.rooms.map(room => room.id),
      limiting_doors: it.limiting_doors.map(door => door.id),
      stuck: it.stuck(),
    })

    expect found.sorted_by(it => it.rooms[0]) == crowds
    for room in floor.rooms {
      expect report.is_crowded(room) == crowds.any(it => it.rooms.has(room.id))
    }

    for door in floor.doors {
      expect report.is_limiting(door) == crowds.any(it => it.limiting_doors.has(door.id))
    }
  }
}

// An answer that failed its check would be a panic.
test "the search passes its check on floors of up to the largest size" (seed: Int) {
  floor = drawn_floor(seed, max_rooms: 60, max_doors: 120)
  for rule in drawn_rules {
    report = Report(floor, rule)
    expect report.bottlenecks.sum(it => it.stuck()) == report.stuck
  }
}

test "spare places and blocked doors agree with a slow model" (seed: Int) {
  floor = drawn_floor(seed, max_rooms: 5, max_doors: 10)
  for rule in drawn_rules {
    report = Report(floor, rule)
    for room in floor.rooms {
      expect report.room_for_more(room) == model.spare_places(floor, rule, room)
    }

    for door in floor.doors {
      expect report.stuck_if_blocked(door) == model.stuck_if_blocked(floor, rule, door)
    }
  }
}

test "spare places stop at the most that a room can hold" {
  lavish = CapacityRule { ..one_an_inch, people: 1_000 }
  report = Report(plan_of([9_990, 9_999], [(1, 0, 480), (2, 0, 480)]), lavish)
  expect report.floor.rooms.map(room => report.room_for_more(room)) == [9, 0]
}
