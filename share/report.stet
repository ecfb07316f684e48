// What a worksheet says about a floor: who gets out, where a crowd backs up, and which doors hold
// it.
import ./capacity { CapacityRule }
import ./evacuation { Passage, evacuate, leads_out_of }
import ./plan { Door, Id, Plan, Room, max_occupants }

// Connected rooms that hold more people than the doors out of them serve. It's a matter of chance
// which of those people are left, so the shortfall belongs to the rooms together.
pub data Bottleneck { rooms: List<Room>, limiting_doors: List<Door>, capacity: Int }

pub fn Bottleneck.occupants(self) -> Int { @rooms.sum(room => room.occupants) }
pub fn Bottleneck.stuck(self) -> Int { @occupants() - @capacity }

pub data Report {
  floor: Plan,
  rule: CapacityRule,
  passages: List<Passage>,
  escaped: Int,
  stuck: Int,
  bottlenecks: List<Bottleneck>,
}

pub fn Report.new(floor: Plan, rule: CapacityRule) -> Report {
  found = evacuate(floor, rule)
  bottlenecks =
    crowded_groups(floor, rule, found.crowded).map(group => bottleneck(floor, rule, group))
  Report {
    floor,
    rule,
    passages: found.passages,
    escaped: found.escaped,
    stuck: found.stuck,
    bottlenecks,
  }
}

// Splits the crowded rooms into groups that people can't move between.
fn crowded_groups(floor: Plan, rule: CapacityRule, crowded: [Id]) -> List<List<Id>> {
  usable =
    floor.doors.filter(door => rule.capacity(door.width) > 0 and not leads_out_of(door, crowded))
  var groups = List<List<Id>>()
  for id in crowded {
    if groups.any(group => group.has(id)) { continue }
    groups.push(reachable(usable, id).filter_map(side => side))
  }

  groups
}

fn bottleneck(floor: Plan, rule: CapacityRule, group: [Id]) -> Bottleneck {
  doors_out = floor.doors.filter(door => leads_out_of(door, group))

  // An unmeasured door to a closet carries nobody, but it isn't what holds the crowd back.
  other_doors = floor.doors.filter(door => not group.any(id => door.touches(id)))
  ways_out = reachable(other_doors, none)
  Bottleneck {
    rooms: floor.rooms.filter(room => group.has(room.id)),
    limiting_doors: doors_out.filter(door => ways_out.has(door.from) or ways_out.has(door.to)),
    capacity: doors_out.sum(door => rule.capacity(door.width)),
  }
}

// Every place that these doors connect to `start`. None is the outside.
fn reachable(doors: [Door], start: Id?) -> List<Id?> {
  var found: List<Id?> = [start], visited = 0
  while visited < found.size {
    here = found[visited]
    visited += 1
    for door in doors {
      there = if here == door.from {
        door.to
      } else if here == door.to {
        some(door.from)
      } else {
        continue
      }

      if not found.has(there) { found.push(there) }
    }
  }

  found
}

pub fn Report.is_crowded(self, room: Room) -> Bool {
  @bottlenecks.any(it => it.rooms.any(crowded => crowded.id == room.id))
}

pub fn Report.is_limiting(self, door: Door) -> Bool {
  @bottlenecks.any(it => it.limiting_doors.any(limiting => limiting.id == door.id))
}

// ## What if

// How many more people this room could hold, with all of those getting out too.
pub fn Report.room_for_more(self, room: Room) -> Int {
  var packed = copy @floor.rooms
  for edit other in packed {
    if other.id == room.id { other.occupants = max_occupants }
  }

  evacuate(Plan { rooms: packed, doors: @floor.doors }, @rule).escaped - @escaped
}

// How many more would be stuck if a fire cut off this door.
pub fn Report.stuck_if_blocked(self, door: Door) -> Int {
  evacuate(@floor.without_door(door.id), @rule).stuck - @stuck
}
