// What a report says would happen with more people in a room, or with a door blocked.
part of report

// How many more people this room could hold, with all of those getting out too.
pub fn Report.room_for_more(self, room: Room) -> Int {
  claim if @floor.rooms.has(room) { 0 <= result <= max_occupants - room.occupants }

  // If she then adds people to the room, up to this many get out, and any more are left inside.
  claim every later: Report {
    every added in 0..=max_occupants {
      if later.rule == @rule and has_more_people(@floor, room, added, later.floor) {
        later.escaped == @escaped + min(added, result)
      }
    }
  }

  var packed = copy @floor.rooms
  for edit other in packed {
    if other.id == room.id { other.occupants = max_occupants }
  }

  fullest = Plan { rooms: packed, doors: @floor.doors }
  most = evacuate(fullest, @rule).escaped
  proof if @floor.rooms.has(room) { each_gets_out_until_full(self, room, fullest, most) }
  most - @escaped
}

// Whether `altered` is this floor with that many more in one of its rooms.
spec fn has_more_people(floor: Plan, room: Room, added: Int, altered: Plan) -> Bool {
  floor.rooms.has(room)
    and altered.doors == floor.doors
    and altered.rooms.size == floor.rooms.size
    and every i, it in floor.rooms {
      altered.rooms[i].id == it.id
        and altered.rooms[i].occupants == it.occupants + if it.id == room.id { added } else { 0 }
    }
}

// How many more would be stuck if a fire cut off this door.
pub fn Report.stuck_if_blocked(self, door: Door) -> Int {
  // Just that many more are left inside if the door carries nobody.
  claim every later: Report {
    if later.rule == @rule and is_unmeasured_in(@floor, door, later.floor) {
      later.stuck == @stuck + result
    }
  }

  // Blocking a door never helps, and never strands more people than were using it.
  claim every it in @passages {
    if it.door == door { 0 <= result <= it.people.abs() }
  }

  blocked = @floor.without_door(door.id)
  found = evacuate(blocked, @rule)
  proof blocking_costs_what_is_lost(self, door, blocked, found.escaped)
  found.stuck - @stuck
}

pub type Blocking = unused | others_take_them | leaves_as_many | leaves_more(people: Int)

// What to tell someone who asks what would happen if this door were blocked.
pub fn Report.blocking(self, passage: Passage) -> Blocking {
  // She's only told that other doors could take its people if nobody would be left inside.
  claim every later: Report {
    if @passages.has(passage)
        and later.rule == @rule
        and is_unmeasured_in(@floor, passage.door, later.floor) {
      match result {
        :others_take_them => later.stuck == 0
        :leaves_as_many => later.stuck == @stuck > 0
        :leaves_more(people) => people > 0 and later.stuck == @stuck + people
        :unused => passage.people == 0 and later.stuck == @stuck
      }
    }
  }

  more = @stuck_if_blocked(passage.door)
  if more > 0 { return :leaves_more(more) }
  if passage.people == 0 { return :unused }

  // On a floor that fails, those who were stuck may just take the places of those who are cut off.
  if @stuck > 0 { :leaves_as_many } else { :others_take_them }
}

// Whether `altered` is this floor with one door's width rubbed out.
spec fn is_unmeasured_in(floor: Plan, door: Door, altered: Plan) -> Bool {
  altered.rooms == floor.rooms
    and altered.doors
      == floor.doors.map(it => if it.id == door.id { Door { ..it, width: none } } else { it })
}

// ## Lemmas
// Each count is its floor's least cut, so these compare the cuts of two floors.

proof fn is_a_least_cut(report: Report) {
  claim is_least_cut(report.floor, report.rule, report.escaped)

  evacuation_proof.a_tight_cut_is_least(report.floor, report.rule, report.passages)
}

// A room's occupants count toward just the cuts that leave it out.
proof fn cuts_with_more_people(
  floor: Plan,
  rule: CapacityRule,
  room: Room,
  added: Int,
  altered: Plan,
) {
  require has_more_people(floor, room, added, altered)
  claim every group: List<Id> {
    most_past(altered, rule, group)
      == most_past(floor, rule, group) + if group.has(room.id) { 0 } else { added }
  } by {
    sum_differs_at(
      floor.rooms,
      floor.rooms.find(room) else 0,
      it => if group.has(it.id) { 0 } else { it.occupants },
      it => if group.has(it.id) {
        0
      } else if it.id == room.id {
        it.occupants + added
      } else {
        it.occupants
      },
    )
  }
}

// `most` get out when the room is as full as it can be.
proof fn each_gets_out_until_full(report: Report, room: Room, fullest: Plan, most: Int) {
  spec (floor, rule, places) = (report.floor, report.rule, max_occupants - room.occupants)

  require has_more_people(floor, room, places, fullest) and is_least_cut(fullest, rule, most)

  claim report.escaped <= most <= report.escaped + places
  claim every later: Report {
    every added in 0..=max_occupants {
      if later.rule == rule and has_more_people(floor, room, added, later.floor) {
        later.escaped == min(report.escaped + added, most)
      }
    }
  } by {
    is_a_least_cut(later)
    cuts_with_more_people(floor, rule, room, added, later.floor)
  }

  is_a_least_cut(report)
  cuts_with_more_people(floor, rule, room, places, fullest)
}

// `remaining` get out of `blocked`, which is the floor without that door.
proof fn blocking_costs_what_is_lost(report: Report, door: Door, blocked: Plan, remaining: Int) {
  spec (floor, rule) = (report.floor, report.rule)

  require blocked.rooms == floor.rooms
    and blocked.doors == floor.doors.filter(it => it.id != door.id)
  require is_least_cut(blocked, rule, remaining)

  claim every later: Report {
    if later.rule == rule and is_unmeasured_in(floor, door, later.floor) {
      later.escaped == remaining
    }
  } by {
    is_a_least_cut(later)
    prove every group: List<Id> {
      most_past(later.floor, rule, group) == most_past(blocked, rule, group)
    }
  }

  claim every it in report.passages {
    if it.door == door {
      report.escaped - it.people.abs() <= remaining <= report.escaped
    }
  } by {
    prove floor.doors.has(door)
    served_without(floor, rule, door, blocked)
    cuts_and_overflows(floor, rule)
    cuts_and_overflows(blocked, rule)
    prove every group: List<Id> {
      report.escaped - it.people.abs() <= most_past(blocked, rule, group)
    } by {
      evacuation_proof.what_is_spare_is_in_the_gap(floor, rule, report.passages, group)
    }
  }
}
