// The definitions and lemmas behind the claims in report.stet.
part of report

// These rooms are all crowded, and no usable door joins them to another that is.
spec fn is_part_of(floor: Plan, rule: CapacityRule, group: [Id], crowded: [Id]) -> Bool {
  (every id in group { crowded.has(id) }) and every door in floor.doors {
    if leads_out_of(door, group) {
      leads_out_of(door, crowded) or rule.capacity(door.width) == 0
    }
  }
}

// The crowded rooms that are in one of these groups.
spec fn covered(crowded: [Id], groups: [List<Id>]) -> [Id] {
  crowded.filter(id => groups.any(group => group.has(id)))
}

proof fn overflows_add_up(
  floor: Plan,
  rule: CapacityRule,
  crowded: [Id],
  groups: [List<Id>],
  added: List<Id>,
) {
  spec (before, after) = (covered(crowded, groups), covered(crowded, groups + [added]))

  require is_part_of(floor, rule, added, crowded)
  require every group in groups {
    every id in added { not group.has(id) }
  }

  claim overflow(floor, rule, 100, after)
    == overflow(floor, rule, 100, before) + overflow(floor, rule, 100, added)

  two_overflows_add_up(floor, rule, crowded, before, added, after)
}

// A door between the two would be counted twice, but it serves nobody.
proof fn two_overflows_add_up(
  floor: Plan,
  rule: CapacityRule,
  crowded: [Id],
  earlier: [Id],
  added: [Id],
  both: [Id],
) {
  require max(earlier.size, both.size) <= crowded.size <= Size.max_items()
  require added.size <= Size.max_items() and is_part_of(floor, rule, added, crowded)
  require every id in earlier { crowded.has(id) and not added.has(id) }
  require every id: Id { both.has(id) == (earlier.has(id) or added.has(id)) }
  claim overflow(floor, rule, 100, both)
    == overflow(floor, rule, 100, earlier) + overflow(floor, rule, 100, added)
}

// Whether `held` has the bottleneck's rooms, and only its limiting doors lead out of there.
spec fn holds_in(floor: Plan, bottleneck: Bottleneck, held: [Id]) -> Bool {
  (every room in bottleneck.rooms { held.has(room.id) }) and every door in floor.doors {
    if leads_out_of(door, held) { bottleneck.limiting_doors.has(door) }
  }
}

// Whether every door out of these rooms is marked.
spec fn is_sealed(floor: Plan, bottlenecks: [Bottleneck], group: [Id]) -> Bool {
  every door in floor.doors {
    if leads_out_of(door, group) { bottlenecks.any(it => it.limiting_doors.has(door)) }
  }
}

// Take all the rooms that any bottleneck holds in. They include the crowded ones, and the doors out
// of them serve no more than those out of the crowded ones do.
proof fn the_marked_doors_are_a_cut(
  floor: Plan,
  rule: CapacityRule,
  bottlenecks: [Bottleneck],
  crowded: [Id],
) {
  require every it in bottlenecks {
    any held: List<Id> { holds_in(floor, it, held) }
  }

  require every room in floor.rooms {
    if crowded.has(room.id) { bottlenecks.any(it => it.rooms.has(room)) }
  }

  require every it in bottlenecks {
    every door in it.limiting_doors {
      leads_out_of(door, crowded) or rule.capacity(door.width) == 0
    }
  }

  claim any group: List<Id> {
    is_sealed(floor, bottlenecks, group)
      and most_past(floor, rule, group) <= most_past(floor, rule, crowded)
  }

  spec all_held: List<Id> =
    floor.rooms.map(room => room.id).filter(id => is_held(floor, bottlenecks, id))

  prove every room in floor.rooms {
    if crowded.has(room.id) { all_held.has(room.id) }
  }

  prove is_sealed(floor, bottlenecks, all_held)
  prove every door in floor.doors {
    serves_out_of(rule, door, all_held) <= serves_out_of(rule, door, crowded)
  }

  prove most_past(floor, rule, all_held) <= most_past(floor, rule, crowded)
}

spec fn is_held(floor: Plan, bottlenecks: [Bottleneck], id: Id) -> Bool {
  any group: List<Id> { group.has(id) and is_sealed(floor, bottlenecks, group) }
}

// Whether both sides of each door at this place have been found.
spec fn has_neighbors(found: [Id?], doors: [Door], place: Id?) -> Bool {
  every door in doors {
    if place == door.from or place == door.to { found.has(door.from) and found.has(door.to) }
  }
}

spec fn is_in(group: [Id], place: Id?) -> Bool { place is some(id) and group.has(id) }
