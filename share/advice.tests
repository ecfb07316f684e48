import ./capacity { starting_rule }
import ./model
import ./samples {
  Few, Some, checking_rule, drawn_check, drawn_floor, drawn_open_floor, one_an_inch, plan_of,
  small_floor,
}

fn widths_for(floor: Plan, rule: CapacityRule) -> List<(Int, Int)> {
  Advice(floor, rule).suggestions.map(it => (Int(it.door.id), it.width.units / 100))
}

test "a floor that passes needs no advice" {
  expect widths_for(plan_of([180], [(1, 0, 36)]), starting_rule).is_empty()
}

test "every door along the way is widened, to the next whole inch" {
  floor = plan_of([201, 10], [(1, 2, 36), (2, 0, 36)])
  expect widths_for(floor, starting_rule) == [(1, 41), (2, 43)]
}

test "a door for a few people still has to reach the minimum width" {
  expect widths_for(plan_of([3], [(1, 0, 28)]), starting_rule) == [(1, 32)]
}

test "measuring a door comes before widening one, and isn't done for the applicant" {
  floor = plan_of([200], [(1, 0, 36), (1, 0, 0)])
  expect widths_for(floor, starting_rule) == [(2, 32)]
  expect widenings(Advice(floor, starting_rule).suggestions).is_empty()
}

test "of two narrow or unmeasured exits, just one is suggested if it would do" {
  exit = each(30, 0)
  floor = plan_of([20, 10], [(1, 2, 36), (1, 0, exit), (2, 0, exit)])
  expect widths_for(floor, checking_rule) is [(2 | 3, 32)]
}

test "of two exits that would each do, the one that takes less rebuilding is suggested" {
  (first, second, wider) = each((28, 30, 3), (30, 28, 2))
  floor = plan_of([20, 10], [(1, 2, 36), (1, 0, first), (2, 0, second)])
  expect widths_for(floor, checking_rule) == [(wider, 32)]
}

test "both exits are suggested if no door joins their rooms, or one alone would be critical" {
  exits = [(1, 0, 30), (2, 0, 30)]
  expect widths_for(plan_of([20, 10], exits), checking_rule) == [(1, 32), (2, 32)]
  expect widths_for(plan_of([60, 60], exits + [(1, 2, 36)]), checking_rule) == [(1, 32), (2, 32)]
}

test "no width helps a room that has no door" {
  expect Advice(plan_of([50, 4], [(1, 0, 40)]), one_an_inch).still_stuck == 4
}

test "the advice gets out as many as the widest doors would, and narrows nothing" (
  occupants: [Some; 5],
  doors: List<(Few, Few, Some)>,
  rule: CapacityRule,
) {
  floor = small_floor(occupants, doors)
  advice = Advice(floor, rule)
  widest = with_widths(floor, floor.doors.map(door => Suggestion { door, width: 480 }))
  expect advice.still_stuck == evacuate(widest, rule).stuck
  expect advice.suggestions.all(it => it.width > (it.door.width else 0))
}

fn relief_for(floor: Plan, rule: CapacityRule) -> Relief {
  Relief(floor, rule, critical_doors(floor, rule))
}

test "a critical door is cleared by the share or the allowance, whichever takes less width" {
  (share, inches): (Int, Width) = each((50, 40), (90, 71))
  floor = plan_of([400], [(1, 0, 72), (1, 0, 32)])
  expect relief_for(floor, CapacityRule { ..checking_rule, share }).suggestions
    == [Suggestion { door: floor.doors[1], width: inches }]
}

test "two critical doors can each be widened for the other" {
  relief = relief_for(plan_of([360], [(1, 0, 36), (1, 0, 36)]), CapacityRule {
    ..checking_rule,
    share: 60,
  })

  expect relief.suggestions.map(it => it.width.units / 100) == [44, 44]
}

test "a door that clears two critical doors is the only one suggested" {
  floor = plan_of([100, 60], [(1, 0, 36), (1, 2, 30), (1, 0, 30), (2, 0, 36)])
  expect relief_for(floor, checking_rule).suggestions
    == [Suggestion { door: floor.doors[1], width: 32 }]
}

test "an empty closet behind an unmeasured door isn't said to need another way out" {
  rule = CapacityRule { ..one_an_inch, allowance: 0, share: 100 }
  expect relief_for(plan_of([50, 0], [(1, 0, 60), (2, 1, 0)]), rule).beyond_widths
    == [CriticalDoor { id: 1, stuck: 50, rooms: [1] }]
}

test "by a slow model, the widths clear all that any could, and a lone one is the least" {
  set_time_limit(2m)
  for seed in 0..400 {
    (floor, rule) = (drawn_open_floor(seed, max_rooms: 4), drawn_check(seed))
    Relief { suggestions, beyond_widths } = relief_for(floor, rule)
    lasting = left_critical(floor, rule, floor.doors.map(door => Suggestion { door, width: 480 }))
    expect left_critical(floor, rule, suggestions) == lasting
    expect beyond_widths.map(it => it.id) == lasting
    expect beyond_widths.all(it => not it.rooms.is_empty())
    expect suggestions.all(it => it.width > (it.door.width else 0) and it.width.units % 100 == 0)
    if suggestions is [lone]
        and Width.of(lone.width - 1) is some(width)
        and width > (lone.door.width else 0) {
      expect left_critical(floor, rule, [Suggestion { ..lone, width }]) != lasting
    }
  }
}

fn left_critical(floor: Plan, rule: CapacityRule, widths: [Suggestion]) -> List<plan.Id> {
  model.critical_doors(with_widths(floor, widths), rule).map(it => it.0)
}

test "the widths clear all that any could, on floors of up to the largest size" {
  seed = each(0..6)
  (floor, rule) = (drawn_open_floor(seed, max_rooms: 60), drawn_check(seed))
  Relief { suggestions, beyond_widths } = relief_for(floor, rule)
  expect critical_doors(with_widths(floor, suggestions), rule).map(it => it.id)
    == beyond_widths.map(it => it.id)
}

// ## Each suggested door is needed

// How many are left inside, and how many doors are critical. Less is better.
type Score = (Int, Int)

fn slow_score(floor: Plan, rule: CapacityRule) -> Score {
  (model.stuck(floor, rule), model.critical_doors(floor, rule).size)
}

fn quick_score(floor: Plan, rule: CapacityRule) -> Score {
  (evacuate(floor, rule).stuck, critical_doors(floor, rule).size)
}

// The suggestions that the page shows do as well as a plain answer, and worse without any one of
// them. That answer is the search's own if people are stuck, and otherwise the widest doors.
fn expect_just_enough(floor: Plan, rule: CapacityRule, score: fn(Plan, CapacityRule) -> Score) {
  (suggestions, plain) = if score(floor, rule).0 > 0 {
    (Advice(floor, rule).suggestions, widths_to_let_out(floor, rule, floor.occupants()).0)
  } else {
    (relief_for(floor, rule).suggestions, floor.doors.map(door => Suggestion { door, width: 480 }))
  }

  with_all = score(with_widths(floor, suggestions), rule)
  expect with_all == score(with_widths(floor, plain), rule)
  for left_alone in suggestions {
    expect score(with_widths(floor, suggestions.filter(it => it != left_alone)), rule) > with_all
  }
}

// A door that's widened to a high minimum serves more than was asked of it, and may relieve others.
fn drawn_minimums(seed: Int) -> List<CapacityRule> {
  rule = drawn_check(seed)
  strict = CapacityRule { ..rule, min_width: 5 }
  [copy rule, copy strict, CapacityRule { ..strict, allowance: none, share: none }]
}

test "by a slow model, every suggested door is needed, given the others" {
  set_time_limit(3m)
  for seed in 0..300 {
    for rule in drawn_minimums(seed) {
      expect_just_enough(drawn_floor(seed, max_rooms: 4, max_doors: 8), rule, slow_score)
      expect_just_enough(drawn_open_floor(seed, max_rooms: 4), rule, slow_score)
    }
  }
}

test "every suggested door is needed, on floors of up to the largest size" {
  set_time_limit(3m)
  seed = each(0..8)
  for rule in drawn_minimums(seed) {
    expect_just_enough(drawn_floor(seed, max_rooms: 30, max_doors: 120), rule, quick_score)
    expect_just_enough(drawn_open_floor(seed, max_rooms: 60), rule, quick_score)
  }
}
