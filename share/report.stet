// What a worksheet says about a floor: who gets out, where a crowd backs up, and which doors hold
// it.
part report_proof
part what_if

import ./capacity { CapacityRule }
import ./evacuation {
  Passage, evacuate, has_way_out_for_all, is_least_cut, is_possible, leads_out_of, leaving,
  most_past, reaching_outside,
}
import ./evacuation_proof
import ./evacuation_proof { serves_out_of }
import ./overflow_proof { cuts_and_overflows, overflow, served_without }
import ./plan { Door, Id, Plan, Room, has_room, max_occupants }

// Connected rooms that hold more people than the doors out of them serve. It's a matter of chance
// which of those people are left, so the shortfall belongs to the rooms together.
pub data Bottleneck { rooms: List<Room>, limiting_doors: List<Door>, capacity: Int }

pub fn Bottleneck.occupants(self) -> Int { @rooms.sum(room => room.occupants) }
pub fn Bottleneck.stuck(self) -> Int { @occupants() - @capacity }

pub type Report {
  pub readonly floor: Plan,
  pub readonly rule: CapacityRule,
  pub readonly passages: List<Passage>,
  pub readonly escaped: Int,
  pub readonly stuck: Int,
  pub readonly bottlenecks: List<Bottleneck>,
}
  claim is_possible(@floor, @rule, @passages) and @escaped == reaching_outside(@passages)
  claim @escaped + @stuck == @floor.rooms.sum(room => room.occupants)

  // Some group of rooms lets no more out than this, and every door out of it is marked.
  claim any group: List<Id> {
    is_sealed(@floor, @bottlenecks, group) and most_past(@floor, @rule, group) <= @escaped
  }

pub fn Report.new(floor: Plan, rule: CapacityRule) -> Report {
  claim result.floor == floor and result.rule == rule

  // Each bottleneck falls short, and between them they account for everyone who is stuck.
  claim every it in result.bottlenecks { it.stuck() > 0 }
  claim result.bottlenecks.sum(it => it.stuck()) == result.stuck

  // So a floor that everyone gets out of has nothing marked, and any other has a bottleneck.
  claim result.bottlenecks.is_empty() == has_way_out_for_all(floor, rule)
  claim if has_way_out_for_all(floor, rule) {
    floor.doors.all(door => not result.is_limiting(door))
      and floor.rooms.all(room => not result.is_crowded(room))
  }

  // A marked door leads out of its bottleneck, and not just to a dead end.
  claim every it in result.bottlenecks {
    every door in it.limiting_doors { leads_toward_the_outside(floor, it.rooms, door) }
  }

  // Whichever of the best routes people take, each marked door carries all that it can, and each
  // room that isn't marked is emptied.
  claim every routes: List<Passage> {
    if is_possible(floor, rule, routes) and reaching_outside(routes) == result.escaped {
      (every it in routes {
        if result.is_limiting(it.door) { it.people.abs() == rule.capacity(it.door.width) }
      })
        and every room in floor.rooms {
          result.is_crowded(room) or leaving(routes, room.id) == room.occupants
        }
    }
  }

  found = evacuate(floor, rule)
  groups = crowded_groups(floor, rule, found.crowded)
  bottlenecks = groups.map(group => bottleneck(floor, rule, group))

  // Rooms whose doors are only just full would pass the check in `evacuate`.
  if bottlenecks.any(it => it.stuck() <= 0) {
    panic("the rooms that were found aren't all crowded")
  }

  // The bottlenecks' overflows add up to that of all the crowded rooms.
  proof cuts_and_overflows(floor, rule)
  prove bottlenecks.map(it => it.stuck()) == groups.map(group => overflow(floor, rule, 100, group))
  prove bottlenecks.sum(it => it.stuck()) == groups.sum(group => overflow(floor, rule, 100, group))

  // A marked door leads out of the crowded rooms or serves nobody, and each of those rooms is
  // marked.
  prove every it in bottlenecks {
    every door in it.limiting_doors {
      floor.doors.has(door)
        and (leads_out_of(door, found.crowded) or rule.capacity(door.width) == 0)
    }
  }

  prove every door in floor.doors {
    every other in floor.doors { other.id != door.id or other == door }
  }

  prove every door in floor.doors {
    if bottlenecks.any(it => it.limiting_doors.any(limiting => limiting.id == door.id)) {
      leads_out_of(door, found.crowded) or rule.capacity(door.width) == 0
    }
  }

  prove every room in floor.rooms {
    if found.crowded.has(room.id) {
      bottlenecks.any(it => it.rooms.any(crowded => crowded.id == room.id))
    }
  }

  // Any best routes fill the doors out of the crowded rooms, and empty the other rooms.
  prove every routes: List<Passage> {
    if is_possible(floor, rule, routes) and reaching_outside(routes) == found.escaped {
      evacuation_proof.is_full(floor, rule, routes, found.crowded)
    }
  } by {
    evacuation_proof.a_tight_cut_is_full(floor, rule, routes, found.crowded)
  }

  proof the_marked_doors_are_a_cut(floor, rule, bottlenecks, found.crowded)
  Report {
    floor,
    rule,
    passages: found.passages,
    escaped: found.escaped,
    stuck: found.stuck,
    bottlenecks,
  }
}

// The door has just one side in these rooms. It isn't shut inside any pocket of rooms whose doors
// out are all theirs.
spec fn leads_toward_the_outside(floor: Plan, rooms: [Room], door: Door) -> Bool {
  has_room(rooms, door.from) != has_room(rooms, door.to) and every pocket: List<Id> {
    if is_in(pocket, door.from) and is_in(pocket, door.to) {
      any way_on in floor.doors {
        leads_out_of(way_on, pocket)
          and not has_room(rooms, way_on.from)
          and not has_room(rooms, way_on.to)
      }
    }
  }
}

// Splits the crowded rooms into groups that people can't move between.
fn crowded_groups(floor: Plan, rule: CapacityRule, crowded: [Id]) -> List<List<Id>> {
  claim every id in crowded { result.any(group => group.has(id)) }
  claim every group in result { is_part_of(floor, rule, group, crowded) }
  claim result.sum(group => overflow(floor, rule, 100, group))
    == overflow(floor, rule, 100, crowded)

  usable =
    floor.doors.filter(door => rule.capacity(door.width) > 0 and not leads_out_of(door, crowded))
  var groups = List<List<Id>>()
  for id in crowded {
    invariant every group in groups { is_part_of(floor, rule, group, crowded) }
    invariant groups.sum(group => overflow(floor, rule, 100, group))
      == overflow(floor, rule, 100, covered(crowded, groups))

    if groups.any(group => group.has(id)) { continue }
    places = reachable(usable, id)
    joined = places.filter_map(side => side)
    prove every room_id: Id { joined.has(room_id) == places.has(room_id) }

    // No usable door leads into an earlier group, so this one shares no room with them.
    prove every group in groups { usable.all(door => not leads_out_of(door, group)) }
    proof overflows_add_up(floor, rule, crowded, groups, joined)
    groups.push(joined)
  }

  groups
}

fn bottleneck(floor: Plan, rule: CapacityRule, group: [Id]) -> Bottleneck {
  claim result.rooms == floor.rooms.filter(room => group.has(room.id))
  claim every door in result.limiting_doors { floor.doors.has(door) and leads_out_of(door, group) }
  claim result.stuck() == overflow(floor, rule, 100, group)
  claim any held: List<Id> { holds_in(floor, result, held) }
  claim every door in result.limiting_doors { leads_toward_the_outside(floor, result.rooms, door) }

  doors_out = floor.doors.filter(door => leads_out_of(door, group))

  // An unmeasured door to a closet carries nobody, but it isn't what holds the crowd back.
  other_doors = floor.doors.filter(door => not group.any(id => door.touches(id)))
  ways_out = reachable(other_doors, none)
  found = Bottleneck {
    rooms: floor.rooms.filter(room => group.has(room.id)),
    limiting_doors: doors_out.filter(door => ways_out.has(door.from) or ways_out.has(door.to)),
    capacity: doors_out.sum(door => rule.capacity(door.width)),
  }

  // The limiting doors are those out of the group together with its dead ends.
  spec held: List<Id> = floor.rooms.map(room => room.id).filter(id => not ways_out.has(id))
  prove other_doors.all(door => not leads_out_of(door, group))
  prove every id in group { not ways_out.has(id) }
  prove every room in floor.rooms { held.has(room.id) == not ways_out.has(room.id) }
  prove every door in floor.doors {
    leads_out_of(door, held) == (ways_out.has(door.from) != ways_out.has(door.to))
  }

  prove holds_in(floor, found, held)
  prove every door in floor.doors {
    has_room(found.rooms, door.from) == group.has(door.from)
      and has_room(found.rooms, door.to) == is_in(group, door.to)
  }

  prove every door in other_doors {
    not has_room(found.rooms, door.from) and not has_room(found.rooms, door.to)
  }

  found
}

// Every place that these doors connect to `start`. None is the outside.
fn reachable(doors: [Door], start: Id?) -> List<Id?> {
  claim result.has(start)
  claim every door in doors { result.has(door.from) == result.has(door.to) }

  // It doesn't get into or out of any group of rooms that none of the doors leads out of.
  claim every group: List<Id> {
    if doors.all(door => not leads_out_of(door, group)) {
      every place in result { is_in(group, place) == is_in(group, start) }
    }
  }

  var found: List<Id?> = [start], visited = 0
  while visited < found.size {
    invariant every i in 0..visited { has_neighbors(found, doors, found[i]) }

    here = found[visited]
    visited += 1
    for done, door in doors {
      invariant found[visited - 1] == here
      invariant every i in 0..visited - 1 { has_neighbors(found, doors, found[i]) }
      invariant has_neighbors(found, doors[..done], here)

      there = if here == door.from {
        door.to
      } else if here == door.to {
        some(door.from)
      } else {
        continue
      }

      if not found.has(there) { found.push(there) }
    }
  }

  found
}

pub fn Report.is_crowded(self, room: Room) -> Bool {
  @bottlenecks.any(it => it.rooms.any(crowded => crowded.id == room.id))
}

pub fn Report.is_limiting(self, door: Door) -> Bool {
  @bottlenecks.any(it => it.limiting_doors.any(limiting => limiting.id == door.id))
}

// Whatever widths the unmarked doors are given, no more get out.
pub proof fn only_marked_doors_matter(report: Report, altered: Plan, routes: [Passage]) {
  spec floor = report.floor

  require altered.rooms == floor.rooms and altered.doors.size == floor.doors.size
  require every i, door in floor.doors {
    altered.doors[i] == door
      or (not report.is_limiting(door) and Door { ..altered.doors[i], width: door.width } == door)
  }

  require is_possible(altered, report.rule, routes)

  claim reaching_outside(routes) <= report.escaped

  prove every group: List<Id> {
    if is_sealed(floor, report.bottlenecks, group) {
      reaching_outside(routes) <= most_past(floor, report.rule, group)
    }
  } by {
    evacuation_proof.no_routes_beat_a_cut(altered, report.rule, routes, group)
    prove altered.doors.map(door => serves_out_of(report.rule, door, group))
      == floor.doors.map(door => serves_out_of(report.rule, door, group))
    prove most_past(altered, report.rule, group) == most_past(floor, report.rule, group)
  }
}
