// How many people can get out of a floor, and through which doors.
//
// routing.stet proposes the routes, along with the rooms that a crowd backs up in. The check here
// accepts them only if the routes are possible, and those rooms show that nothing better is.
import ./capacity { CapacityRule, max_capacity }
import ./evacuation_proof
import ./plan { Door, Id, Plan }
import ./routing

// `people` go from the door's `from` to its `to`, or the other way if it's negative.
pub data Passage { door: Door, people: Crossing }

pub type Crossing = Int where -max_capacity <= it <= max_capacity

pub type Evacuation {
  pub readonly passages: List<Passage>,  // One for each door, in the plan's order.
  pub readonly crowded: List<Id>,        // The rooms that those who can't get out can reach.
  pub readonly escaped: Int,
  pub readonly stuck: Int,
}

pub fn evacuate(floor: Plan, rule: CapacityRule) -> Evacuation {
  claim is_possible(floor, rule, result.passages)

  // Each occupant is counted once, as getting out or as stuck.
  claim result.escaped == reaching_outside(result.passages)
  claim result.escaped == floor.rooms.sum(room => leaving(result.passages, room.id))
  claim result.escaped + result.stuck == floor.rooms.sum(room => room.occupants)
  claim result.escaped >= 0 and result.stuck >= 0

  // No other choice of routes gets more people out.
  claim every other: List<Passage> {
    if is_possible(floor, rule, other) { reaching_outside(other) <= result.escaped }
  }

  // The crowded rooms show why: all the others get out, and as many as the doors out of them serve.
  claim result.escaped == most_past(floor, rule, result.crowded)
  claim is_least_cut(floor, rule, result.escaped)

  // So the verdict is never wrong, in either direction.
  claim (result.stuck == 0) == has_way_out_for_all(floor, rule)

  // Nobody is sent through an unmeasured door, and no more get out than the exits serve.
  claim every passage in result.passages {
    if passage.door.width is none { passage.people == 0 }
  }

  claim result.escaped
    <= floor.doors.sum(door => if door.to is none { rule.capacity(door.width) } else { 0 })

  (passages, crowded) = routing.best_routes(floor, rule)
  escaped = reaching_outside(passages)
  if not is_possible(floor, rule, passages) or escaped != most_past(floor, rule, crowded) {
    panic("the routes that were found don't pass their check")
  }

  proof evacuation_proof.nobody_is_lost(floor, rule, passages)

  // No routes get more past the crowded rooms than these do.
  prove every other: List<Passage> {
    if is_possible(floor, rule, other) { reaching_outside(other) <= escaped }
  } by {
    evacuation_proof.no_routes_beat_a_cut(floor, rule, other, crowded)
  }

  proof evacuation_proof.a_tight_cut_is_least(floor, rule, passages)
  Evacuation { passages, crowded, escaped, stuck: floor.occupants() - escaped }
}

pub spec fn has_way_out_for_all(floor: Plan, rule: CapacityRule) -> Bool {
  opaque

  any passages: List<Passage> {
    is_possible(floor, rule, passages)
      and reaching_outside(passages) >= floor.rooms.sum(room => room.occupants)
  }
}

// No door carries more than its capacity. Everyone who comes into a room goes out again, and the
// only others who leave it are its own occupants.
pub fn is_possible(floor: Plan, rule: CapacityRule, passages: [Passage]) -> Bool {
  // The claims above rest on this function and its helpers, so those have claims of their own.
  claim result
    == (passages.map(passage => passage.door) == floor.doors
      and (every it in passages {
        -rule.capacity(it.door.width) <= it.people <= rule.capacity(it.door.width)
      })
      and (every room in floor.rooms {
        0 <= passages.sum(it => it.out_of(room.id)) <= room.occupants
      }))

  passages.map(passage => passage.door) == floor.doors
    and passages.all(passage => passage.people.abs() <= rule.capacity(passage.door.width))
    and floor.rooms.all(room => 0 <= leaving(passages, room.id) <= room.occupants)
}

// How many more people go out of a room than come into it.
pub fn leaving(passages: [Passage], room_id: Id) -> Int {
  passages.sum(passage => passage.out_of(room_id))
}

pub fn Passage.out_of(self, room_id: Id) -> Int {
  claim if @door.from == room_id { result == @people }
  claim if @door.from != room_id {
    result == if @door.to == room_id { -@people } else { 0 }
  }

  if @door.from == room_id { @people } else if @door.to == room_id { -@people } else { 0 }
}

pub fn reaching_outside(passages: [Passage]) -> Int {
  claim result == passages.filter(it => it.door.to is none).sum(it => it.people)

  passages.sum(passage => if passage.door.to is none { passage.people } else { 0 })
}

// The most who could get out, going by one group of rooms: everyone who isn't in them, and as many
// as the doors out of them serve.
pub fn most_past(floor: Plan, rule: CapacityRule, group: [Id]) -> Int {
  floor.rooms.sum(room => if group.has(room.id) { 0 } else { room.occupants })
    + floor.doors.sum(door => if leads_out_of(door, group) { rule.capacity(door.width) } else { 0 })
}

// Whether this is the least that any group of rooms allows.
pub spec fn is_least_cut(floor: Plan, rule: CapacityRule, people: Int) -> Bool {
  (every group: List<Id> { people <= most_past(floor, rule, group) })
    and any group: List<Id> { people == most_past(floor, rule, group) }
}

pub fn leads_out_of(door: Door, group: [Id]) -> Bool {
  group.has(door.from) != (door.to is some(to) and group.has(to))
}
