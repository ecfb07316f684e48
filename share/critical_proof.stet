// The definitions and lemmas behind the claims in critical.stet. As many are left inside a floor as
// overflow from its worst group of rooms.
part of critical

spec fn lets_all_out(floor: Plan, rule: CapacityRule) -> Bool {
  every group: List<Id> { overflow(floor, rule, 100, group) <= 0 }
}

// Whether blocking the door leaves more than this many inside.
spec fn strands(floor: Plan, rule: CapacityRule, percent: Int, door: Door, people: Int) -> Bool {
  any group: List<Id> {
    overflow(floor, rule, percent, group) + serves_out_of(rule, door, group) > people
  }
}

// Whether it leaves just this many, at full occupancy.
spec fn leaves_inside(floor: Plan, rule: CapacityRule, door: Door, people: Int) -> Bool {
  strands(floor, rule, 100, door, people - 1) and not strands(floor, rule, 100, door, people)
}

spec fn is_critical(floor: Plan, rule: CapacityRule, door: Door) -> Bool {
  rule.allowance is some(allowance)
    and rule.share is some(share)
    and lets_all_out(floor, rule)
    and strands(floor, rule, 100, door, allowance)
    and strands(floor, rule, share, door, 0)
}

spec fn is_listed_rightly(floor: Plan, rule: CapacityRule, listed: CriticalDoor) -> Bool {
  any door in floor.doors {
    door.id == listed.id
      and is_critical(floor, rule, door)
      and leaves_inside(floor, rule, door, listed.stuck)
  }
}

spec fn is_passing(floor: Plan, rule: CapacityRule) -> Bool {
  lets_all_out(floor, rule) and every door in floor.doors { not is_critical(floor, rule, door) }
}

proof fn the_worst_overflow_is_stuck(report: Report) {
  spec floor = report.floor
  spec rule = report.rule

  claim every group: List<Id> { overflow(floor, rule, 100, group) <= report.stuck }
  claim any group: List<Id> { overflow(floor, rule, 100, group) == report.stuck }
  claim report.stuck >= 0

  evacuation_proof.a_tight_cut_is_least(floor, rule, report.passages)
  cuts_and_overflows(floor, rule)
  evacuation_proof.nobody_is_lost(floor, rule, report.passages)
}

// These routes avoid one door, and get out all that `crowded` allows without it.
proof fn a_tight_cut_is_the_worst(
  floor: Plan,
  rule: CapacityRule,
  passages: [Passage],
  position: Size,
  crowded: List<Id>,
) {
  require is_possible(floor, rule, passages)
    and position < floor.doors.size
    and passages[position].people == 0
  require reaching_outside(passages)
    == most_past(floor, rule, crowded) - serves_out_of(rule, floor.doors[position], crowded)
  claim leaves_inside(
    floor,
    rule,
    floor.doors[position],
    floor.rooms.sum(room => room.occupants) - reaching_outside(passages),
  )

  cuts_and_overflows(floor, rule)
  prove every group: List<Id> {
    reaching_outside(passages)
      <= most_past(floor, rule, group) - serves_out_of(rule, floor.doors[position], group)
  } by {
    evacuation_proof.what_is_spare_is_in_the_gap(floor, rule, passages, group)
  }
}

// `removed` is for the floor without this door, and with this percentage of its occupants.
proof fn removing_leaves_as_many(floor: Plan, percent: Int, door: Door, removed: Report) {
  require floor.doors.has(door)
    and removed.floor.doors == floor.doors.filter(it => it.id != door.id)
  require every group: List<Id> {
    people_in(removed.floor, 100, group) == people_in(floor, percent, group)
  }

  claim strands(floor, removed.rule, percent, door, removed.stuck - 1)
  claim not strands(floor, removed.rule, percent, door, removed.stuck)

  the_worst_overflow_is_stuck(removed)
  served_without(floor, removed.rule, door, removed.floor)
}
