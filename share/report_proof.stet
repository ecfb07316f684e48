// The definitions and lemmas behind the claims in report.stet.
part of report

// These rooms are all crowded, and no usable door joins them to another that is.
spec fn is_part_of(floor: Plan, rule: CapacityRule, group: [Id], crowded: [Id]) -> Bool {
  (every id in group { crowded.has(id) }) and every door in floor.doors {
    if leads_out_of(door, group) {
      leads_out_of(door, crowded) or rule.capacity(door.width) == 0
    }
  }
}

// How many more people are in these rooms than the doors out of them serve.
spec fn shortfall(floor: Plan, rule: CapacityRule, group: [Id]) -> Int {
  floor.rooms.sum(room => if group.has(room.id) { room.occupants } else { 0 })
    - floor.doors.sum(door => if leads_out_of(door, group) { rule.capacity(door.width) } else { 0 })
}

// The crowded rooms that are in one of these groups.
spec fn covered(crowded: [Id], groups: [List<Id>]) -> [Id] {
  crowded.filter(id => groups.any(group => group.has(id)))
}

proof fn shortfalls_add_up(
  floor: Plan,
  rule: CapacityRule,
  crowded: [Id],
  groups: [List<Id>],
  added: List<Id>,
) {
  spec (before, after) = (covered(crowded, groups), covered(crowded, groups + [added]))

  require is_part_of(floor, rule, added, crowded)
  require every group in groups {
    every id in added { not group.has(id) }
  }

  claim shortfall(floor, rule, after)
    == shortfall(floor, rule, before) + shortfall(floor, rule, added)

  two_shortfalls_add_up(floor, rule, crowded, before, added, after)
}

// A door between the two would be counted twice, but it serves nobody.
proof fn two_shortfalls_add_up(
  floor: Plan,
  rule: CapacityRule,
  crowded: [Id],
  earlier: [Id],
  added: [Id],
  both: [Id],
) {
  require max(earlier.size, both.size) <= crowded.size <= Size.max_items()
  require added.size <= Size.max_items() and is_part_of(floor, rule, added, crowded)
  require every id in earlier { crowded.has(id) and not added.has(id) }
  require every id: Id { both.has(id) == (earlier.has(id) or added.has(id)) }
  claim shortfall(floor, rule, both)
    == shortfall(floor, rule, earlier) + shortfall(floor, rule, added)
}

// Whether both sides of each door at this place have been found.
spec fn has_neighbors(found: [Id?], doors: [Door], place: Id?) -> Bool {
  every door in doors {
    if place == door.from or place == door.to { found.has(door.from) and found.has(door.to) }
  }
}

spec fn is_in(group: [Id], place: Id?) -> Bool { place is some(id) and group.has(id) }
