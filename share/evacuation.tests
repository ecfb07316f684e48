import ./samples { Few, Some, one_an_inch, plan_of, small_floor }

fn people_at_each_door(found: Evacuation) -> List<Int> { found.passages.map(it => it.people) }

test "an empty floor has nobody to get out" {
  found = evacuate(Plan {}, one_an_inch)
  expect found.escaped == 0 and found.stuck == 0
}

test "a hall's own people share its exit with those who pass through" {
  found = evacuate(plan_of([30, 20, 10], [(1, 3, 40), (2, 3, 40), (3, 0, 45)]), one_an_inch)
  expect found.escaped == 45 and found.stuck == 15 and found.crowded == [1, 2, 3]
}

test "a door works in both directions" {
  found = evacuate(plan_of([0, 30], [(1, 2, 40), (1, 0, 40)]), one_an_inch)
  expect people_at_each_door(found) == [-30, 30]
}

test "people go the long way round, to leave a near exit for those who have no other" {
  doors = [(1, 3, 10), (2, 3, 10), (3, 0, 10), (1, 4, 10), (4, 5, 10), (5, 0, 10)]
  found = evacuate(plan_of([10, 10, 0, 0, 0], doors), one_an_inch)
  expect found.stuck == 0 and people_at_each_door(found) == [0, 10, 10, 10, 10, 10]
}

test "an unmeasured door carries nobody" {
  found = evacuate(plan_of([30, 5], [(1, 0, 0), (1, 2, 20), (2, 0, 60)]), one_an_inch)
  expect people_at_each_door(found) == [0, 20, 25] and found.stuck == 10
}

test "the largest floor is worked out under the most generous rule" {
  doors = List.filled_by(120, i => (i / 2 + 1, i / 2, 480))
  rule = CapacityRule { people: 1_000, per_width: 1, min_width: 0 }
  expect evacuate(plan_of(List.filled(60, 9_999), doors), rule).escaped == 599_940
}

// The slow model tries every group of rooms, and finds the one whose doors fall furthest short.
fn worst_shortfall(floor: Plan) -> Int {
  var worst = 0
  for group in 0..32 {
    var shortfall = 0
    for room in floor.rooms {
      if is_in(group, room.id) { shortfall += room.occupants }
    }

    for door in floor.doors {
      if is_in(group, door.from) != is_in(group, door.to) {
        shortfall -= (door.width?.units else 0) / 100
      }
    }

    worst = max(worst, shortfall)
  }

  worst
}

fn is_in(group: Int, side: Id?) -> Bool { side is some(id) and (group >> (id - 1)) & 1 == 1 }

test "the count agrees with a slow model" (occupants: [Some; 5], doors: List<(Few, Few, Some)>) {
  floor = small_floor(occupants, doors)
  expect evacuate(floor, one_an_inch).stuck == worst_shortfall(floor)
}
