// The doors that too many people depend on.
part critical_proof

import ./capacity { CapacityRule, CriticalCheck, Share }
import ./detours { Detours }
import ./evacuation {
  Passage, evacuate, has_way_out_for_all, is_possible, leads_out_of, most_past, reaching_outside,
}
import ./evacuation_proof
import ./evacuation_proof { serves_out_of }
import ./overflow_proof { cuts_and_overflows, overflow, people_in, served, served_without }
import ./plan { Door, Id, Occupants, Plan, Room, max_occupants }
import ./report { Report }
import ./routing { Routes }

// With just this door blocked, `stuck` would be left inside, and `rooms` would back up.
pub data CriticalDoor { key id: Id, stuck: Int, rooms: List<Id> }

pub fn critical_doors(floor: Plan, rule: CapacityRule) -> List<CriticalDoor> {
  // It lists just the doors that the rule says, each with how many it would leave inside.
  claim every door in floor.doors {
    if is_critical(floor, rule, door) { result.any(it => it.id == door.id) }
  }

  claim every it in result { is_listed_rightly(floor, rule, it) }
  claim has_way_out_for_all(floor, rule) or result.is_empty()

  CriticalCheck { allowance, share } = rule.critical_check() else return []
  everyone = evacuate(floor, rule)
  proof cuts_and_overflows(floor, rule)
  if everyone.stuck > 0 { return [] }

  thinned = with_share(floor, share)
  detours = Detours(floor, rule, everyone.passages)
  thinned_detours = Detours(thinned, rule, evacuate(thinned, rule).passages)
  var found = List<CriticalDoor>(), passages = copy everyone.passages
  for position, door in floor.doors {
    invariant passages.map(it => it.door) == floor.doors
    invariant every it in found { is_listed_rightly(floor, rule, it) }
    invariant every done in floor.doors[..position] {
      if is_critical(floor, rule, done) { found.any(it => it.id == done.id) }
    }

    (stuck, rooms) = block(floor, rule, detours, position, edit passages)
    if stuck > allowance and block(thinned, rule, thinned_detours, position, edit passages).0 > 0 {
      found.push(CriticalDoor { id: door.id, stuck, rooms })
    }
  }

  found
}

pub fn has_critical_door(floor: Plan, rule: CapacityRule) -> Bool {
  claim result == any door in floor.doors { is_critical(floor, rule, door) }

  not critical_doors(floor, rule).is_empty()
}

pub fn passes(floor: Plan, rule: CapacityRule) -> Bool {
  claim result == is_passing(floor, rule)

  proof cuts_and_overflows(floor, rule)
  evacuate(floor, rule).stuck == 0 and not has_critical_door(floor, rule)
}

// How many more people a room of a passing floor could hold, with the floor still passing.
pub fn room_while_passing(floor: Plan, rule: CapacityRule, room: Room) -> Int {
  var most: Occupants = room.occupants, too_many: Int = max_occupants + 1
  while too_many - most > 1 {
    middle: Occupants = (most + too_many) / 2
    if passes(with_occupants(floor, room.id, middle), rule) {
      most = middle
    } else {
      too_many = middle
    }
  }

  most - room.occupants
}

fn with_occupants(floor: Plan, room_id: Id, occupants: Occupants) -> Plan {
  var rooms = copy floor.rooms
  for edit room in rooms {
    if room.id == room_id { room.occupants = occupants }
  }

  Plan { rooms, doors: floor.doors }
}

pub fn with_share(floor: Plan, share: Share) -> Plan {
  claim result.doors == floor.doors
  claim every group: List<Id> {
    people_in(result, 100, group) == people_in(floor, share, group)
  }

  var rooms = copy floor.rooms
  for edit room in rooms { room.occupants = (room.occupants * share).ceil_div(100) }
  Plan { rooms, doors: floor.doors }
}

// Gives how many are left inside if the door at this position carries nobody, and the rooms that
// back up. As in `evacuate`, the routes have to be possible, and those rooms have to show that
// nothing better is. They're written over `passages`, which saves copying every door.
fn block(
  floor: Plan,
  rule: CapacityRule,
  detours: Detours,
  position: Size,
  edit passages: List<Passage>,
) -> (Int, List<Id>) {
  proved require position < floor.doors.size and passages.map(it => it.door) == floor.doors
  claim passages.map(it => it.door) == floor.doors
  claim leaves_inside(floor, rule, floor.doors[position], result.0)

  door = floor.doors[position]
  Routes { people, crowded } = detours.around(position)
  for i in 0..passages.size { passages[i].people = people[i] }
  escaped = reaching_outside(passages)
  lost = if leads_out_of(door, crowded) { rule.capacity(door.width) } else { 0 }
  if people[position] != 0
      or not fits(floor, rule, passages)
      or escaped != most_past(floor, rule, crowded) - lost {
    panic("the routes that were found don't pass their check")
  }

  proof a_tight_cut_is_the_worst(floor, rule, passages, position, crowded)
  (floor.occupants() - escaped, crowded)
}

// This is `is_possible` in one pass over the doors, since it's asked again for each of them.
fn fits(floor: Plan, rule: CapacityRule, passages: [Passage]) -> Bool {
  claim if passages.map(it => it.door) == floor.doors {
    result == is_possible(floor, rule, passages)
  }

  var leaving_room = List.filled(1_000, 0)  // by id
  for done, it in passages {
    invariant leaving_room.size == 1_000
    invariant every id: Id {
      leaving_room[id] == passages[..done].sum(passage => passage.out_of(id))
    }

    leaving_room[it.door.from] += it.people
    if it.door.to is some(to) and to != it.door.from { leaving_room[to] -= it.people }
  }

  passages.all(it => it.people.abs() <= rule.capacity(it.door.width))
    and floor.rooms.all(room => 0 <= leaving_room[room.id] <= room.occupants)
}

// A door is critical just when the rule says so, going by the reports that she'd get if she removed
// it, and if she then cut each room to its share.
pub proof fn blocking_is_like_removing(
  report: Report,
  door: Door,
  removed: Report,
  thinned: Report,
) {
  spec (floor, rule, share) = (report.floor, report.rule, report.rule.share else 100)

  require floor.doors.has(door) and removed.rule == rule and thinned.rule == rule
  require removed.floor.rooms == floor.rooms
  require removed.floor.doors == floor.doors.filter(it => it.id != door.id)
  require thinned.floor.doors == removed.floor.doors
    and thinned.floor.rooms.size == floor.rooms.size
  require every i, room in thinned.floor.rooms {
    room.id == floor.rooms[i].id
      and 100 * (room.occupants - 1) < floor.rooms[i].occupants * share <= 100 * room.occupants
  }

  claim leaves_inside(floor, rule, door, removed.stuck)
  claim is_critical(floor, rule, door)
    == (report.stuck == 0
      and rule.allowance is some(allowance)
      and removed.stuck > allowance
      and thinned.stuck > 0)

  prove lets_all_out(floor, rule) == (report.stuck == 0) by { the_worst_overflow_is_stuck(report) }
  removing_leaves_as_many(floor, 100, door, removed)
  prove every i, room in floor.rooms {
    thinned.floor.rooms[i].occupants == (room.occupants * share + 99) / 100
  }

  removing_leaves_as_many(floor, share, door, thinned)
}

// Widening doors, measuring them or taking people out never makes a passing floor fail.
pub proof fn easing_keeps_a_pass(floor: Plan, rule: CapacityRule, eased: Plan) {
  require eased.rooms.size == floor.rooms.size and eased.doors.size == floor.doors.size
  require every i, room in floor.rooms {
    eased.rooms[i].id == room.id and eased.rooms[i].occupants <= room.occupants
  }

  require every i, door in floor.doors {
    Door { ..eased.doors[i], width: door.width } == door
      and (eased.doors[i].width?.units else 0) >= (door.width?.units else 0)
  }

  claim if is_passing(floor, rule) { is_passing(eased, rule) }

  prove every i, door in floor.doors {
    rule.capacity(door.width) <= rule.capacity(eased.doors[i].width)
  }

  prove every group: List<Id> { people_in(eased, 100, group) <= people_in(floor, 100, group) }
  prove every group: List<Id> {
    people_in(eased, rule.share else 100, group) <= people_in(floor, rule.share else 100, group)
  }

  prove every group: List<Id> { served(eased, rule, group) >= served(floor, rule, group) }
  prove every i, door in floor.doors {
    every group: List<Id> {
      served(eased, rule, group) - serves_out_of(rule, eased.doors[i], group)
        >= served(floor, rule, group) - serves_out_of(rule, door, group)
    }
  }
}

// Nor does adding a door.
pub proof fn another_door_keeps_a_pass(floor: Plan, rule: CapacityRule, added: Door, eased: Plan) {
  require eased.rooms == floor.rooms and eased.doors.has(added)
  require floor.doors == eased.doors.filter(it => it.id != added.id)
  claim if is_passing(floor, rule) { is_passing(eased, rule) }

  served_without(eased, rule, added, floor)
}
