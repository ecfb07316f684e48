// How far a group of rooms overflows its doors. The proofs of report.stet and critical.stet both go
// by this.
import ./capacity { CapacityRule }
import ./evacuation { most_past }
import ./evacuation_proof { serves_out_of }
import ./plan { Door, Id, Plan }

// How many are in these rooms, if each holds this percentage of its occupants, rounded up.
pub spec fn people_in(floor: Plan, percent: Int, group: [Id]) -> Int {
  floor.rooms.sum(room => if group.has(room.id) {
    (room.occupants * percent + 99) / 100
  } else {
    0
  })
}

// How many the doors out of these rooms serve.
pub spec fn served(floor: Plan, rule: CapacityRule, group: [Id]) -> Int {
  floor.doors.sum(door => serves_out_of(rule, door, group))
}

// How many more are in these rooms than can leave them.
pub spec fn overflow(floor: Plan, rule: CapacityRule, percent: Int, group: [Id]) -> Int {
  people_in(floor, percent, group) - served(floor, rule, group)
}

// Everyone who doesn't overflow from a group can get past it.
pub proof fn cuts_and_overflows(floor: Plan, rule: CapacityRule) {
  claim every group: List<Id> {
    overflow(floor, rule, 100, group) + most_past(floor, rule, group)
      == floor.rooms.sum(room => room.occupants)
  }
}

// Removing a door takes from each group just what that door served out of it.
pub proof fn served_without(floor: Plan, rule: CapacityRule, door: Door, removed: Plan) {
  require floor.doors.has(door) and removed.doors == floor.doors.filter(it => it.id != door.id)
  claim every group: List<Id> {
    served(removed, rule, group) == served(floor, rule, group) - serves_out_of(rule, door, group)
  } by {
    // No other door has its id.
    spec at = floor.doors.find(door) else 0
    prove every i, it in floor.doors { i == at or it.id != door.id }
  }
}
