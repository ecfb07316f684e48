// The doors that too many people depend on.
import ./capacity { CapacityRule, Share }
import ./detours { Detours }
import ./evacuation { Passage, evacuate, leads_out_of, most_past, reaching_outside }
import ./plan { Id, Occupants, Plan, Room, max_occupants }
import ./routing { Routes }

// With just this door blocked, `stuck` would be left inside, and `rooms` would back up.
pub data CriticalDoor { key id: Id, stuck: Int, rooms: List<Id> }

pub fn critical_doors(floor: Plan, rule: CapacityRule) -> List<CriticalDoor> {
  (some(allowance), some(share)) = (rule.allowance, rule.share) else return []
  everyone = evacuate(floor, rule)
  if everyone.stuck > 0 { return [] }

  thinned = with_share(floor, share)
  detours = Detours(floor, rule, everyone.passages)
  thinned_detours = Detours(thinned, rule, evacuate(thinned, rule).passages)
  var found = List<CriticalDoor>(), passages = copy everyone.passages
  for position, door in floor.doors {
    (stuck, rooms) = block(floor, rule, detours, position, edit passages)
    if stuck > allowance and block(thinned, rule, thinned_detours, position, edit passages).0 > 0 {
      found.push(CriticalDoor { id: door.id, stuck, rooms })
    }
  }

  found
}

pub fn has_critical_door(floor: Plan, rule: CapacityRule) -> Bool {
  not critical_doors(floor, rule).is_empty()
}

pub fn passes(floor: Plan, rule: CapacityRule) -> Bool {
  evacuate(floor, rule).stuck == 0 and not has_critical_door(floor, rule)
}

// How many more people a room of a passing floor could hold, with the floor still passing.
pub fn room_while_passing(floor: Plan, rule: CapacityRule, room: Room) -> Int {
  var most: Occupants = room.occupants, too_many: Int = max_occupants + 1
  while too_many - most > 1 {
    middle: Occupants = (most + too_many) / 2
    if passes(with_occupants(floor, room.id, middle), rule) {
      most = middle
    } else {
      too_many = middle
    }
  }

  most - room.occupants
}

fn with_occupants(floor: Plan, room_id: Id, occupants: Occupants) -> Plan {
  var rooms = copy floor.rooms
  for edit room in rooms {
    if room.id == room_id { room.occupants = occupants }
  }

  Plan { rooms, doors: floor.doors }
}

pub fn with_share(floor: Plan, share: Share) -> Plan {
  var rooms = copy floor.rooms
  for edit room in rooms { room.occupants = (room.occupants * share).ceil_div(100) }
  Plan { rooms, doors: floor.doors }
}

// Gives how many are left inside if the door at this position carries nobody, and the rooms that
// back up. As in `evacuate`, the routes have to be possible, and those rooms have to show that
// nothing better is. They're written over `passages`, which saves copying every door.
fn block(
  floor: Plan,
  rule: CapacityRule,
  detours: Detours,
  position: Size,
  edit passages: List<Passage>,
) -> (Int, List<Id>) {
  door = floor.doors[position]
  Routes { people, crowded } = detours.around(position)
  for i in 0..passages.size { passages[i].people = people[i] }
  escaped = reaching_outside(passages)
  lost = if leads_out_of(door, crowded) { rule.capacity(door.width) } else { 0 }
  if people[position] != 0
      or not fits(floor, rule, passages)
      or escaped != most_past(floor, rule, crowded) - lost {
    panic("the routes that were found don't pass their check")
  }

  (floor.occupants() - escaped, crowded)
}

// This is `is_possible` in one pass over the doors, since it's asked again for each of them.
fn fits(floor: Plan, rule: CapacityRule, passages: [Passage]) -> Bool {
  var leaving_room = List.filled(1_000, 0)  // by id
  for it in passages {
    leaving_room[it.door.from] += it.people
    if it.door.to is some(to) { leaving_room[to] -= it.people }
  }

  passages.all(it => it.people.abs() <= rule.capacity(it.door.width))
    and floor.rooms.all(room => 0 <= leaving_room[room.id] <= room.occupants)
}
