// The lemmas behind evacuation.stet. They're the easy half of the max-flow min-cut theorem: whoever
// gets out either began outside a group of rooms, or went through one of the doors out of it.
import ./capacity { CapacityRule }
import ./evacuation {
  Passage, is_least_cut, is_possible, leads_out_of, leaving, most_past, reaching_outside,
}
import ./plan { Door, Id, Plan, Room, has_distinct_rooms, has_room }

// Those who reach the outside are just those who have left their own rooms.
pub proof fn nobody_is_lost(floor: Plan, rule: CapacityRule, passages: [Passage]) {
  require is_possible(floor, rule, passages)
  claim reaching_outside(passages) == floor.rooms.sum(room => leaving(passages, room.id))

  rooms_and_doors_agree(floor, rule, passages, [])
}

pub proof fn no_routes_beat_a_cut(
  floor: Plan,
  rule: CapacityRule,
  passages: [Passage],
  group: [Id],
) {
  claim if is_possible(floor, rule, passages) {
    reaching_outside(passages) <= most_past(floor, rule, group)
  }

  if is_possible(floor, rule, passages) {
    what_is_spare_is_in_the_gap(floor, rule, passages, group)
  }
}

pub proof fn a_tight_cut_is_least(floor: Plan, rule: CapacityRule, passages: [Passage]) {
  require is_possible(floor, rule, passages)
  require any group: List<Id> { most_past(floor, rule, group) <= reaching_outside(passages) }
  claim is_least_cut(floor, rule, reaching_outside(passages))

  prove every group: List<Id> { reaching_outside(passages) <= most_past(floor, rule, group) } by {
    no_routes_beat_a_cut(floor, rule, passages, group)
  }
}

// Each door out of the group carries all that it can, and each of the other rooms is emptied.
pub spec fn is_full(floor: Plan, rule: CapacityRule, passages: [Passage], group: [Id]) -> Bool {
  (every it in passages {
    if leads_out_of(it.door, group) { it.people.abs() == rule.capacity(it.door.width) }
  })
    and every room in floor.rooms {
      group.has(room.id) or leaving(passages, room.id) == room.occupants
    }
}

// Routes that get out all that a group allows have nothing to spare.
pub proof fn a_tight_cut_is_full(
  floor: Plan,
  rule: CapacityRule,
  passages: [Passage],
  group: [Id],
) {
  require is_possible(floor, rule, passages)
  require reaching_outside(passages) == most_past(floor, rule, group)
  claim is_full(floor, rule, passages, group)

  what_is_spare_is_in_the_gap(floor, rule, passages, group)
}

// Routes fall short of a cut by at least those left behind in any other room, and by at least what
// any door out of it has to spare.
pub proof fn what_is_spare_is_in_the_gap(
  floor: Plan,
  rule: CapacityRule,
  passages: [Passage],
  group: [Id],
) {
  spec gap = most_past(floor, rule, group) - reaching_outside(passages)

  require is_possible(floor, rule, passages)

  claim gap >= 0
  claim every room in floor.rooms {
    group.has(room.id) or room.occupants - leaving(passages, room.id) <= gap
  }

  claim every it in passages { serves_out_of(rule, it.door, group) - it.people.abs() <= gap }

  the_gap_is_what_is_spare(floor, rule, passages, group)
  no_term_exceeds_the_sum(floor.rooms, room => left_behind(room, passages, group))
  no_term_exceeds_the_sum(passages, passage => unused(passage, rule, group))
}

pub spec fn serves_out_of(rule: CapacityRule, door: Door, group: [Id]) -> Int {
  if leads_out_of(door, group) { rule.capacity(door.width) } else { 0 }
}

// How many stay in a room that isn't in `group`.
spec fn left_behind(room: Room, passages: [Passage], group: [Id]) -> Int {
  if group.has(room.id) { 0 } else { room.occupants - leaving(passages, room.id) }
}

// How many more a passage could take out of `group`.
spec fn unused(passage: Passage, rule: CapacityRule, group: [Id]) -> Int {
  serves_out_of(rule, passage.door, group)
    + out_of_the_rest(passage, group)
    - (if passage.door.to is none { passage.people } else { 0 })
}

proof fn the_gap_is_what_is_spare(
  floor: Plan,
  rule: CapacityRule,
  passages: [Passage],
  group: [Id],
) {
  require is_possible(floor, rule, passages)
  claim most_past(floor, rule, group) - reaching_outside(passages)
    == floor.rooms.sum(room => left_behind(room, passages, group))
      + passages.sum(passage => unused(passage, rule, group))

  rooms_and_doors_agree(floor, rule, passages, group)
  prove floor.doors.sum(door => serves_out_of(rule, door, group))
    == passages.sum(it => serves_out_of(rule, it.door, group))
  prove floor.rooms.sum(room => left_behind(room, passages, group))
    == floor.rooms.sum(room => if group.has(room.id) { 0 } else { room.occupants })
      - floor.rooms.sum(room => if group.has(room.id) { 0 } else { leaving(passages, room.id) })
  prove passages.sum(passage => unused(passage, rule, group))
    == passages.sum(it => serves_out_of(rule, it.door, group))
      + passages.sum(passage => out_of_the_rest(passage, group))
      - reaching_outside(passages)
}

proof fn no_term_exceeds_the_sum<T: Exact>(items: [T], term: fn(T) -> Int) {
  require every item in items { term(item) >= 0 }
  claim items.sum(term) >= 0
  claim every item in items { term(item) <= items.sum(term) }
}

// How many a passage takes out of the rooms that aren't in `group`.
spec fn out_of_the_rest(passage: Passage, group: [Id]) -> Int {
  (if group.has(passage.door.from) { 0 } else { passage.people })
    - (if passage.door.to is some(to) and not group.has(to) { passage.people } else { 0 })
}

// Those who leave the rest of the rooms can be counted room by room, or door by door.
proof fn rooms_and_doors_agree(floor: Plan, rule: CapacityRule, passages: [Passage], group: [Id]) {
  require is_possible(floor, rule, passages)
  claim floor.rooms.sum(room => if group.has(room.id) { 0 } else { leaving(passages, room.id) })
    == passages.sum(passage => out_of_the_rest(passage, group))

  prove every passage in passages {
    out_of_the_rest(passage, group)
      == floor.rooms.sum(room => if group.has(room.id) { 0 } else { passage.out_of(room.id) })
  } by {
    each_side_counts_once(floor.rooms, passage, group)
  }

  sum_by_rows_or_columns(
    floor.rooms,
    passages,
    (room, passage) => if group.has(room.id) { 0 } else { passage.out_of(room.id) },
    room => if group.has(room.id) { 0 } else { leaving(passages, room.id) },
    passage => out_of_the_rest(passage, group),
  )
}

// No two rooms share an id, so each side of a door is in just one of them.
proof fn each_side_counts_once(rooms: [Room], passage: Passage, group: [Id]) {
  spec (from, to) = (passage.door.from, passage.door.to)

  require has_distinct_rooms(rooms) and to != from
  require has_room(rooms, from) and (to is none or has_room(rooms, to))

  claim rooms.sum(room => if group.has(room.id) { 0 } else { passage.out_of(room.id) })
    == out_of_the_rest(passage, group)
}
