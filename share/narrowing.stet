// Narrows a floor's doors one at a time, so long as it does as well, which is how advice.stet finds
// the suggestions that aren't needed. Asking `evacuate` and `critical_doors` about each of 120
// doors would hold up every edit, so this keeps its routes and adjusts them.
import ./capacity { CapacityRule }
import ./critical { with_share }
import ./detours { Detours }
import ./evacuation { evacuate }
import ./plan { Plan }

// `watch` is none if no door could be critical.
pub type Narrowing { everyone: Detours, watch: Watch? = none }

// What it takes to notice a door becoming critical. `clear` has the positions of those that aren't.
type Watch { allowance: Int, at_share: Detours, clear: List<Size> }

pub fn Narrowing.new(floor: Plan, rule: CapacityRule) -> Narrowing {
  found = evacuate(floor, rule)
  everyone = Detours(floor, rule, found.passages)
  (some(check), 0) = (rule.critical_check(), found.stuck) else return Narrowing { everyone }
  thinned = with_share(floor, check.share)
  at_share = Detours(thinned, rule, evacuate(thinned, rule).passages)
  var clear = List<Size>()
  for position in 0..floor.doors.size {
    if not is_critical(everyone, at_share, check.allowance, position) { clear.push(position) }
  }

  Narrowing { everyone, watch: Watch { allowance: check.allowance, at_share, clear } }
}

// Has the door at this position serve only `capacity`. It returns false, and changes nothing, if
// fewer would then get out or another door would be critical.
pub fn Narrowing.try_door(edit self, position: Size, capacity: Int) -> Bool {
  everyone = @everyone.narrowed(position, capacity) else return false
  if edit @watch is some(watch) {
    at_share = watch.at_share.narrowed(position, capacity) else panic("it has no more people")
    if watch.clear.any(it => is_critical(everyone, at_share, watch.allowance, it)) { return false }
    watch.at_share = at_share
  }

  @everyone = everyone
  true
}

fn is_critical(everyone: Detours, at_share: Detours, allowance: Int, position: Size) -> Bool {
  at_share.strands(position, 0) and everyone.strands(position, allowance)
}
