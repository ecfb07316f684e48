import random
import ./capacity { starting_rule }
import ./model
import ./plan { Door, Inches }
import ./samples { checking_rule, drawn_check, drawn_floor, drawn_open_floor, plan_of }

// Each critical door, and how many it would leave inside.
fn counts(floor: Plan, rule: CapacityRule = checking_rule) -> List<(Int, Int)> {
  critical_doors(floor, rule).map(it => (Int(it.id), it.stuck))
}

test "a lone exit is critical past the allowance, unless people are stuck anyway" {
  exit = [(1, 0, 36)]
  expect passes(plan_of([49], exit), checking_rule) and passes(Plan {}, checking_rule)
  expect counts(plan_of([50], exit)) == [(1, 50)] and passes(plan_of([50], exit), starting_rule)
  expect counts(plan_of([200], exit)).is_empty() and not passes(plan_of([200], exit), checking_rule)
}

test "a second exit counts once it's measured and wide enough" {
  expect counts(plan_of([50], [(1, 0, 36), (1, 0, each(0, 30))])) == [(1, 50)]
  expect passes(plan_of([50], [(1, 0, 36), (1, 0, 32)]), checking_rule)
}

test "another wing's spare exits don't clear a door" {
  expect counts(plan_of([400, 600], [(1, 0, 72), (1, 0, 32), (2, 0, 72), (2, 0, 72)])) == [(1, 240)]
}

test "the share is rounded up room by room" {
  doors = [(1, 0, 72), (2, 0, 32), (1, 2, 72)]
  expect passes(plan_of([160, 160], doors), checking_rule)
  expect counts(plan_of([161, 159], doors)) == [(1, 160)]
}

test "with a share of 100 percent, only the allowance counts" {
  (rule, doors) = (CapacityRule { ..checking_rule, share: 100 }, [(1, 0, 72), (1, 0, 32)])
  expect passes(plan_of([209], doors), rule)
    and counts(plan_of([210], doors), rule: rule) == [(1, 50)]
}

test "with an allowance of 0, one person's only exit is critical, and an empty room's door isn't" {
  rule = CapacityRule { ..checking_rule, allowance: 0 }
  expect counts(plan_of([1, 0], [(1, 0, 36), (2, 1, 36)]), rule: rule) == [(1, 1)]
}

test "the critical doors, their counts and their rooms agree with a slow model" (seed: Int) {
  rule = drawn_check(seed)
  for floor in [
    drawn_floor(seed, max_rooms: 5, max_doors: 10),
    drawn_open_floor(seed, max_rooms: 5),
  ] {
    expect critical_doors(floor, rule).map(it => (it.id, it.stuck, copy it.rooms))
      == model.critical_doors(floor, rule)
  }
}

// An answer that failed its check would be a panic.
test "on floors of up to the largest size, blocking a door is like removing it" {
  seed = each(0..12)
  (floor, rule) = (drawn_open_floor(seed, max_rooms: 60), drawn_check(seed))
  everyone = evacuate(floor, rule)
  expect everyone.stuck == 0
  detours = Detours(floor, rule, everyone.passages)
  var passages = copy everyone.passages
  for position, door in floor.doors {
    removed = evacuate(floor.without_door(door.id), rule)
    expect block(floor, rule, detours, position, edit passages) == (removed.stuck, removed.crowded)
  }
}

test "a wider door, another door or fewer people never make a passing floor fail" (seed: Int) {
  (floor, rule) = (drawn_open_floor(seed, max_rooms: 6), drawn_check(seed))
  if not passes(floor, rule) { return }
  var rng = random.new(seed)
  for door in floor.doors {
    width = (door.width else 1) + Inches.units(rng.below(500))
    expect passes(floor.with_door(Door { ..door, width }), rule)
  }

  for room in floor.rooms {
    expect passes(floor.with_room(Room { ..room, occupants: rng.below(room.occupants + 1) }), rule)
    to = floor.rooms.filter(it => it != room).get(rng.below(floor.rooms.size))?.id
    added = Door {
      id: floor.new_door_id(),
      from: room.id,
      to,
      width: Inches.units(100 + rng.below(2_000)),
    }

    expect passes(floor.with_door(added), rule)
  }
}

test "by a slow model, a room could hold just that many more with the floor passing" (seed: Int) {
  (floor, rule) = (drawn_open_floor(seed, max_rooms: 3), drawn_check(seed))
  if not passes(floor, rule) { return }
  for room in floor.rooms {
    most = room.occupants + room_while_passing(floor, rule, room)
    for occupants in [most, most + 1] {
      fuller = floor.with_room(Room { ..room, occupants })
      expect (model.stuck(fuller, rule) == 0 and model.critical_doors(fuller, rule).is_empty())
        == (occupants == most)
    }
  }
}

test "the places with the floor passing stop at the most that a room can hold" {
  rule = CapacityRule { ..checking_rule, people: 1_000, allowance: 9_999 }
  floor = plan_of([9_990, 9_999], [(1, 0, 480), (2, 0, 480)])
  expect floor.rooms.map(room => room_while_passing(floor, rule, room)) == [9, 0]
}
