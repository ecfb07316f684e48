// Whether a floor passes, and if not, why. The lists and the screens all show a Verdict.
import ./capacity { CapacityRule }
import ./critical { CriticalDoor, critical_doors, has_critical_door }
import ./evacuation { evacuate, has_way_out_for_all }
import ./plan { Door, Id, Plan }

// Why a floor fails under one rule. It's never both, since no door is critical while people are
// stuck.
pub type Fault = stuck(people: Int) | critical(doors: List<Id>)

// `fault` is under the worksheet's own rule.
pub data Verdict { fault: Fault?, recheck: Recheck? = none }

// A waiting worksheet that passes under its own rule is judged again if today's is another.
pub data Recheck { todays_rule: CapacityRule, fault: Fault? }

// `new_rule` is today's, if the worksheet has to pass under that as well.
pub fn Verdict.new(floor: Plan, rule: CapacityRule, new_rule: CapacityRule? = none) -> Verdict {
  fault = find_fault(floor, rule)
  (none, some(todays_rule)) = (fault, new_rule) else return Verdict { fault }
  Verdict { fault, recheck: Recheck { todays_rule, fault: find_fault(floor, todays_rule) } }
}

// It's none unless only today's rule fails the floor.
pub fn Verdict.todays_fault(self) -> Fault? { @recheck?.fault }

// This goes by the worksheet's own rule, as all the marks on a floor do.
pub fn Verdict.is_critical(self, door: Door) -> Bool {
  @fault is some(:critical(doors)) and doors.has(door.id)
}

fn find_fault(floor: Plan, rule: CapacityRule) -> Fault? {
  claim (result is some(:stuck(_))) != has_way_out_for_all(floor, rule)
  claim (result is some(:critical(_))) == has_critical_door(floor, rule)
  claim if result is some(:stuck(people)) { people > 0 }
  claim if result is some(:critical(doors)) { not doors.is_empty() }

  fault_from(evacuate(floor, rule).stuck, critical_doors(floor, rule))
}

// For a caller that has already worked these out.
pub fn fault_from(stuck: Int, critical: [CriticalDoor]) -> Fault? {
  if stuck > 0 { return :stuck(stuck) }
  if critical.is_empty() { none } else { :critical(critical.map(it => it.id)) }
}
