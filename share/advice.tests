import ./capacity { starting_rule }
import ./evacuation { Few, Some, one_an_inch, small_floor }
import ./plan { plan_of }

fn widths_for(floor: Plan, rule: CapacityRule) -> List<(Int, Int)> {
  Advice(floor, rule).suggestions.map(it => (Int(it.door.id), it.width.units / 100))
}

test "a floor that passes needs no advice" {
  expect widths_for(plan_of([180], [(1, 0, 36)]), starting_rule).is_empty()
}

test "every door along the way is widened, to the next whole inch" {
  floor = plan_of([201, 10], [(1, 2, 36), (2, 0, 36)])
  expect widths_for(floor, starting_rule) == [(1, 41), (2, 43)]
}

test "a door for a few people still has to reach the minimum width" {
  expect widths_for(plan_of([3], [(1, 0, 28)]), starting_rule) == [(1, 32)]
}

test "measuring a door comes before widening one, and isn't done for the applicant" {
  floor = plan_of([200], [(1, 0, 36), (1, 0, 0)])
  expect widths_for(floor, starting_rule) == [(2, 32)]
  expect Advice(floor, starting_rule).widenings().is_empty()
}

test "no width helps a room that has no door" {
  expect Advice(plan_of([50, 4], [(1, 0, 40)]), one_an_inch).still_stuck == 4
}

test "the advice gets out as many as the widest doors would, and narrows nothing" (
  occupants: [Some; 5],
  doors: List<(Few, Few, Some)>,
  rule: CapacityRule,
) {
  floor = small_floor(occupants, doors)
  advice = Advice(floor, rule)
  widest = with_widths(floor, floor.doors.map(door => Suggestion { door, width: 480 }))
  expect advice.still_stuck == evacuate(widest, rule).stuck
  expect advice.suggestions.all(it => it.width > (it.door.width else 0))
}
