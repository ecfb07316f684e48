// Suggests door widths that would let more people out. It tries to add little width in all, but
// doesn't promise the least.
import ./capacity { CapacityRule }
import ./evacuation { evacuate }
import ./plan { Door, Inches, Plan, Width, max_width }
import ./routing
import ./routing { Lane }

pub data Suggestion { door: Door, width: Width }

// `still_stuck` is how many couldn't get out even then, and need a new door.
pub data Advice { suggestions: List<Suggestion>, still_stuck: Int }

// A step through an existing door costs 1, so any detour is tried before these. Measuring a door
// is less trouble than rebuilding one.
const measuring_cost: u32 = 200
const widening_cost: u32 = 1_000

pub fn Advice.new(floor: Plan, rule: CapacityRule) -> Advice {
  // It never suggests a width that's no better than the door has now.
  claim every it in result.suggestions {
    floor.doors.has(it.door) and rule.capacity(it.width) > rule.capacity(it.door.width)
  }

  lanes = routing.existing_lanes(floor, rule)
  extra_lanes = lanes.map(lane => Lane {
    door: lane.door,
    capacity: u32(rule.capacity(max_width)) - lane.capacity,
    cost: if floor.doors[lane.door].width is none { measuring_cost } else { widening_cost },
  })

  people = routing.search(floor, lanes + extra_lanes).people
  var suggestions = List<Suggestion>()
  for i, door in floor.doors {
    needed = (people[i] + people[lanes.size + i]).abs()
    if needed > rule.capacity(door.width) {
      suggestions.push(Suggestion { door, width: width_to_serve(rule, needed) })
    }
  }

  Advice { still_stuck: evacuate(with_widths(floor, suggestions), rule).stuck, suggestions }
}

// The narrowest door, in whole inches, that serves this many.
fn width_to_serve(rule: CapacityRule, people: Int) -> Width {
  claim result.units % 100 == 0 and rule.capacity(result) >= people
  claim every narrower: Width {
    if people > 0 and narrower.units <= result.units - 100 { rule.capacity(narrower) < people }
  }

  hundredths = max((people * rule.per_width.units).ceil_div(rule.people), rule.min_width.units)
  Inches.units(hundredths.ceil_div(100) * 100)
}

// Leaves the unmeasured doors as they are, since only a tape measure can fill those in.
pub fn Advice.widenings(self) -> List<Suggestion> {
  @suggestions.filter(it => it.door.width is not none)
}

fn with_widths(floor: Plan, suggestions: [Suggestion]) -> Plan {
  var doors = copy floor.doors
  for edit door in doors {
    if suggestions.first_where(it => it.door.id == door.id) is some(found) {
      door.width = found.width
    }
  }

  Plan { rooms: floor.rooms, doors }
}
