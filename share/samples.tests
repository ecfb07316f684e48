// The rules and floors that tests share.
import random
import ./area { Area }
import ./capacity { CapacityRule, starting_rule }
import ./plan { Door, Id, Inches, Plan, Room, RoomName, Width }

// ## Rules

// The starting figures, with the check for a second way out.
pub const checking_rule = CapacityRule { ..starting_rule, allowance: 49, share: 50 }

// A 36-inch door serves 81 under this, and 180 under the starting rule.
pub const strict_rule = CapacityRule { people: 50, per_width: 22, min_width: 30 }

// Under this rule, a door's width in inches is its capacity.
pub const one_an_inch = CapacityRule { people: 1, per_width: 1, min_width: 0 }

// Under the second, some doors are too narrow, and most capacities are rounded down.
pub const drawn_rules: List<CapacityRule> = [
  CapacityRule { people: 1, per_width: 1, min_width: 0 },
  CapacityRule { people: 3, per_width: 2, min_width: 2 },
]

// One of those rules, with a small allowance and any share.
pub fn drawn_check(seed: Int) -> CapacityRule {
  var rng = random.new(seed ^ 1)
  CapacityRule { ..drawn_rules[rng.below(2)], allowance: rng.below(5), share: 1 + rng.below(100) }
}

// ## Floors

// Builds a plan from each room's occupants, and each door's two rooms and width in inches. Rooms
// and doors are numbered from 1, and room 0 is the outside. A width of 0 is unmeasured.
pub fn plan_of(occupants: [Int], doors: [(Int, Int, Int)]) -> Plan {
  var built = Plan {}
  for i, count in occupants {
    area = Area { left: i % 8 * 8, top: i / 8 * 6, width: 8, height: 6 }
    built.rooms.push(Room { id: i + 1, name: "Room {i + 1}", occupants: count, area })
  }

  for i, (from, to, inches) in doors {
    built.doors.push(Door {
      id: i + 1,
      from,
      to: Id.of(to),
      width: Width.of(Inches.units(inches * 100)),
    })
  }

  built
}

// A room with one 36-inch exit, which serves 180 under the starting rule.
pub fn one_exit_hall(occupants: Int) -> Plan { plan_of([occupants], [(1, 0, 36)]) }

// With two such exits, neither is critical for up to 360 under `checking_rule`.
pub fn two_exit_hall(occupants: Int) -> Plan { plan_of([occupants], [(1, 0, 36), (1, 0, 36)]) }

// Each room has 10 people and a 36-inch exit.
pub fn floor_with(names: [RoomName]) -> Plan {
  var floor = plan_of(List.filled(names.size, 10), List.filled_by(names.size, i => (i + 1, 0, 36)))
  for i, name in names { floor.rooms[i].name = name }
  floor
}

pub type Few = Int where 0 <= it <= 5
pub type Some = Int where 0 <= it <= 40

// Makes a floor of five rooms from generated numbers, leaving out any door that makes no sense.
pub fn small_floor(occupants: [Some; 5], doors: [(Few, Few, Some)]) -> Plan {
  sensible = doors[..min(doors.size, 12)].filter(((from, to, _)) => from != 0 and from != to)
  plan_of(
    occupants.map(it => Int(it)),
    sensible.map(((from, to, width)) => (Int(from), Int(to), Int(width))),
  )
}

// Draws a floor whose ids are in no order. The numbers are small, so that doors are often just
// full.
pub fn drawn_floor(seed: Int, max_rooms: Int, max_doors: Int) -> Plan {
  var rng = random.new(seed)
  var ids = List.filled_by(120, i => Id(i + 1))
  rng.shuffle(edit ids)
  blank = plan_of(List.filled(1 + rng.below(max_rooms), 0), [])
  var rooms = List<Room>(), doors = List<Door>()
  for i, room in blank.rooms {
    rooms.push(Room { ..room, id: ids[i], occupants: rng.below(9) })
  }

  for i in 0..rng.below(max_doors + 1) {
    from = rooms[rng.below(rooms.size)].id
    to = rooms.get(rng.below(rooms.size + 1))?.id
    width = Width.of(Inches.units(50 * rng.below(12)))
    doors.push(Door { id: ids[119 - i], from, to: if to == from { none } else { to }, width })
  }

  Plan { rooms, doors }
}

// Few drawn floors let everyone out. In this one, each room has a door to an earlier one or to the
// outside that's wide enough under both rules, and another of any kind.
pub fn drawn_open_floor(seed: Int, max_rooms: Int) -> Plan {
  var rng = random.new(seed)
  var occupants = List<Int>(), doors = List<(Int, Int, Int)>()
  for _ in 0..=rng.below(max_rooms) { occupants.push(rng.below(8)) }
  var loads = List.filled(occupants.size + 1, 0)
  for room in reverse 1..=occupants.size {
    (next, other) = (rng.below(room), rng.below(occupants.size + 1))
    loads[room] += occupants[room - 1]
    loads[next] += loads[room]
    doors.push((room, next, max(loads[room], 2) + rng.below(4)))
    doors.push((room, if other == room { 0 } else { other }, rng.below(7)))
  }

  floor = plan_of(occupants, doors)
  Plan { rooms: floor.rooms.reversed(), doors: floor.doors.reversed() }
}
