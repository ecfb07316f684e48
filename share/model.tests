// A slow model of a report, written from NOTES.md. It searches for no routes, and calls none of the
// code that it checks. It just tries every group of rooms.
import ./capacity { CapacityRule }
import ./plan { Door, Id, Plan, Room }

fn serves(rule: CapacityRule, door: Door) -> Int {
  hundredths = door.width?.units else 0
  if hundredths < rule.min_width.units {
    0
  } else {
    hundredths * rule.people / rule.per_width.units
  }
}

// Smaller groups come first, and each has its rooms in the plan's order.
fn groups_of(ids: [Id]) -> List<List<Id>> {
  var groups: List<List<Id>> = [[]]
  for id in ids { groups += groups.map(group => group + [id]) }
  groups.sorted_by(group => group.size)
}

fn all_groups(floor: Plan) -> List<List<Id>> { groups_of(floor.rooms.map(room => room.id)) }

fn is_in(group: [Id], side: Id?) -> Bool { group.any(id => side == id) }

fn doors_out(floor: Plan, group: [Id]) -> List<Door> {
  floor.doors.filter(door => is_in(group, door.from) != is_in(group, door.to))
}

fn far_side(door: Door, group: [Id]) -> Id? {
  if is_in(group, door.from) { door.to } else { door.from }
}

// How many more people are in these rooms than the doors out of them serve.
fn shortfall(floor: Plan, rule: CapacityRule, group: [Id]) -> Int {
  floor.rooms.filter(room => is_in(group, room.id)).sum(room => room.occupants)
    - doors_out(floor, group).sum(door => serves(rule, door))
}

pub fn stuck(floor: Plan, rule: CapacityRule) -> Int {
  all_groups(floor).map(group => shortfall(floor, rule, group)).max() else 0
}

// The fewest rooms that account for everyone who is stuck.
fn crowded(floor: Plan, rule: CapacityRule) -> List<Id> {
  worst = stuck(floor, rule)
  all_groups(floor).first_where(group => shortfall(floor, rule, group) == worst)
    else panic("some group is the worst")
}

// Whether someone who had left the crowd by this door could get outside only by going back in.
fn is_dead_end(floor: Plan, crowd: [Id], door: Door) -> Bool {
  all_groups(floor).any(pocket => {
    is_in(pocket, far_side(door, crowd))
      and doors_out(floor, pocket).all(it => is_in(crowd, it.from) or is_in(crowd, it.to))
  })
}

pub data Crowd { rooms: List<Id>, limiting_doors: List<Id>, stuck: Int }

// A crowd is the fewest crowded rooms that no usable door joins to the other crowded ones.
pub fn crowds(floor: Plan, rule: CapacityRule) -> List<Crowd> {
  crowded_rooms = crowded(floor, rule)
  var found = List<Crowd>()
  for group in groups_of(crowded_rooms) {
    doors = doors_out(floor, group)
    if group.is_empty() or found.any(it => group.has(it.rooms[0])) { continue }
    if doors.any(it => serves(rule, it) > 0 and is_in(crowded_rooms, far_side(it, group))) {
      continue
    }

    found.push(Crowd {
      rooms: group,
      limiting_doors: doors.filter(it => not is_dead_end(floor, group, it)).map(it => it.id),
      stuck: shortfall(floor, rule, group),
    })
  }

  found.sorted_by(it => it.rooms[0])
}

// Another person in the room adds to the shortfall of each group that it's in, and gets out so long
// as none of those becomes worse than the worst.
pub fn spare_places(floor: Plan, rule: CapacityRule, room: Room) -> Int {
  groups = all_groups(floor).filter(group => group.has(room.id))
  tightest = groups.map(group => shortfall(floor, rule, group)).max() else panic("it's in some")
  min(stuck(floor, rule) - tightest, 9_999 - room.occupants)
}

pub fn stuck_if_blocked(floor: Plan, rule: CapacityRule, door: Door) -> Int {
  blocked = Plan { rooms: floor.rooms, doors: floor.doors.filter(it => it != door) }
  stuck(blocked, rule) - stuck(floor, rule)
}

// Each critical door, how many it would leave inside, and the rooms that would back up.
pub fn critical_doors(floor: Plan, rule: CapacityRule) -> List<(Id, Int, List<Id>)> {
  (some(allowance), some(share)) = (rule.allowance, rule.share) else return []
  if stuck(floor, rule) > 0 { return [] }
  thinned = floor.rooms.map(room => {
    var occupants = 0
    while 100 * occupants < share * room.occupants { occupants += 1 }
    Room { ..room, occupants }
  })

  var found = List<(Id, Int, List<Id>)>()
  for door in floor.doors {
    blocked = Plan { rooms: floor.rooms, doors: floor.doors.filter(it => it != door) }
    left = stuck(blocked, rule)
    if left > allowance and stuck(Plan { rooms: thinned, doors: blocked.doors }, rule) > 0 {
      found.push((door.id, left, crowded(blocked, rule)))
    }
  }

  found
}
