// Suggests door widths that would let more people out, or clear critical doors. It tries to add
// little width in all, but doesn't promise the least. Every door that it names is needed.
import ./capacity { CapacityRule, CriticalCheck }
import ./critical { CriticalDoor, critical_doors, with_share }
import ./evacuation { evacuate }
import ./narrowing { Narrowing }
import ./plan { Door, Id, Inches, Plan, Width, max_width }
import ./routing
import ./routing { Lane }

pub data Suggestion { door: Door, width: Width }

// `still_stuck` is how many couldn't get out even then, and need a new door.
pub data Advice { suggestions: List<Suggestion>, still_stuck: Int }

// A step through an existing door costs 1, so any detour is tried before these. Measuring a door
// is less trouble than rebuilding one.
const measuring_cost: u32 = 200
const widening_cost: u32 = 1_000

pub fn Advice.new(floor: Plan, rule: CapacityRule) -> Advice {
  // It never suggests a width that's no better than the door has now.
  claim every it in result.suggestions {
    floor.doors.has(it.door) and rule.capacity(it.width) > rule.capacity(it.door.width)
  }

  suggestions = only_needed(floor, rule, widths_to_let_out(floor, rule, floor.occupants()).0)
  Advice { still_stuck: evacuate(with_widths(floor, suggestions), rule).stuck, suggestions }
}

// Gives widths that get this many out, or else as many as any could, and whether that's enough.
fn widths_to_let_out(floor: Plan, rule: CapacityRule, wanted: Int) -> (List<Suggestion>, Bool) {
  lanes = routing.existing_lanes(floor, rule)
  extra_lanes = lanes.map(lane => Lane {
    door: lane.door,
    capacity: u32(rule.capacity(max_width)) - lane.capacity,
    cost: if floor.doors[lane.door].width is none { measuring_cost } else { widening_cost },
  })

  people = routing.search(floor, lanes + extra_lanes, wanted).people
  var suggestions = List<Suggestion>(), escaped = 0
  for i, door in floor.doors {
    invariant every it in suggestions {
      floor.doors.has(it.door) and rule.capacity(it.width) > rule.capacity(it.door.width)
    }

    needed = (people[i] + people[lanes.size + i]).abs()
    if door.to is none { escaped += needed }
    if needed > rule.capacity(door.width) {
      suggestions.push(Suggestion { door, width: width_to_serve(rule, needed) })
    }
  }

  (suggestions, escaped >= wanted)
}

// The narrowest door, in whole inches, that serves this many.
fn width_to_serve(rule: CapacityRule, people: Int) -> Width {
  claim result.units % 100 == 0 and rule.capacity(result) >= people
  claim every narrower: Width {
    if people > 0 and narrower.units <= result.units - 100 { rule.capacity(narrower) < people }
  }

  hundredths = max((people * rule.per_width.units).ceil_div(rule.people), rule.min_width.units)
  Inches.units(hundredths.ceil_div(100) * 100)
}

// Leaves the unmeasured doors as they are, since only a tape measure can fill those in.
pub fn widenings(suggestions: [Suggestion]) -> List<Suggestion> {
  suggestions.filter(it => it.door.width is not none)
}

fn with_widths(floor: Plan, suggestions: [Suggestion]) -> Plan {
  var doors = copy floor.doors
  for edit door in doors {
    if suggestions.first_where(it => it.door.id == door.id) is some(found) {
      door.width = found.width
    }
  }

  Plan { rooms: copy floor.rooms, doors }
}

// Leaves each door alone if as many would still get out, and no more doors would be critical. One
// pass will do, since leaving a door alone never makes another less needed.
fn only_needed(floor: Plan, rule: CapacityRule, suggestions: [Suggestion]) -> List<Suggestion> {
  claim every it in result { suggestions.has(it) }

  var narrowing = Narrowing(with_widths(floor, suggestions), rule), left_alone = List<Id>()

  // The most rebuilding is the first to go, and measuring is the last.
  for it in suggestions.sorted_by(it => (it.door.width is not none, added_width([it]))).reversed() {
    position = floor.doors.find(it.door) else panic("a suggested door is in its plan")
    if narrowing.try_door(position, rule.capacity(it.door.width)) { left_alone.push(it.door.id) }
  }

  suggestions.filter(it => not left_alone.has(it.door.id))
}

// ## Critical doors

// `beyond_widths` has the doors that no widths could clear, with the rooms that would still back
// up.
pub data Relief { suggestions: List<Suggestion>, beyond_widths: List<CriticalDoor> }

// `critical` has the floor's critical doors.
pub fn Relief.new(floor: Plan, rule: CapacityRule, critical: [CriticalDoor]) -> Relief {
  widest = with_widths(floor, floor.doors.map(door => Suggestion { door, width: max_width }))
  lasting = critical_doors(widest, rule)
  var widened = copy floor, beyond_widths = List<CriticalDoor>()
  for door in critical {
    if lasting.first_where(it => it.id == door.id) is some(still) {
      // The widest doors also open up rooms that nobody can reach now, such as a shut closet.
      beyond_widths.push(CriticalDoor {
        ..still,
        rooms: door.rooms.filter(id => still.rooms.has(id)),
      })
    } else {
      widened = with_widths(widened, widths_to_clear(widened.without_door(door.id), rule))
    }
  }

  var suggestions = List<Suggestion>()
  for i, door in floor.doors {
    if widened.doors[i].width is some(width) and door.width != width {
      suggestions.push(Suggestion { door, width })
    }
  }

  suggestions = only_needed(floor, rule, suggestions)
  if suggestions.size == 1 {
    suggestions[0].width = fewest_inches(floor, rule, suggestions[0], lasting.size)
  }

  Relief { suggestions, beyond_widths }
}

// `blocked` is a floor without a door that widths could clear. That takes getting out either the
// share, or all but the allowance, and this picks the one that needs less rebuilding.
fn widths_to_clear(blocked: Plan, rule: CapacityRule) -> List<Suggestion> {
  CriticalCheck { allowance, share } =
    rule.critical_check() else panic("only a rule that has the check finds a critical door")
  var options = List<List<Suggestion>>()
  for (floor, may_stay) in [(with_share(blocked, share), 0), (copy blocked, Int(allowance))] {
    (widths, is_enough) = widths_to_let_out(floor, rule, floor.occupants() - may_stay)
    if is_enough { options.push(widths) }
  }

  options.min_by(widths => (added_width(widenings(widths)), added_width(widths)))
    else panic("the widest doors would clear it")
}

fn added_width(suggestions: [Suggestion]) -> Int {
  suggestions.sum(it => it.width.units - (it.door.width?.units else 0))
}

// The narrowest that this door could be, in whole inches, with only `lasting` doors still critical.
fn fewest_inches(floor: Plan, rule: CapacityRule, enough: Suggestion, lasting: Int) -> Width {
  widths = List.filled_by(enough.width.units / 100, i => Width(Inches.units(100 * (i + 1))))
  too_narrow = widths.partition_point(width => {
    critical_doors(with_widths(floor, [Suggestion { ..enough, width }]), rule).size > lasting
      or width <= (enough.door.width else 0)
  })

  widths[too_narrow]
}
