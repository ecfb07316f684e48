// Says whether a floor would do as well with a door narrower. Asking `evacuate` and
// `critical_doors` about each of 120 doors would hold up every edit, so this keeps its routes and
// adjusts them.
import ./capacity { CapacityRule }
import ./critical { with_share }
import ./detours { Detours }
import ./evacuation { evacuate }
import ./plan { Plan }

// `check` is none if no door could be critical.
pub type Outlook { everyone: Detours, check: Check? = none }

// `clear` has the positions of the doors that aren't critical.
type Check { allowance: Int, at_share: Detours, clear: List<Size> }

pub fn Outlook.new(floor: Plan, rule: CapacityRule) -> Outlook {
  found = evacuate(floor, rule)
  everyone = Detours(floor, rule, found.passages)
  (some(allowance), some(share), 0) = (rule.allowance, rule.share, found.stuck)
    else return Outlook { everyone }
  thinned = with_share(floor, share)
  at_share = Detours(thinned, rule, evacuate(thinned, rule).passages)
  var clear = List<Size>()
  for position in 0..floor.doors.size {
    if not is_critical(everyone, at_share, allowance, position) { clear.push(position) }
  }

  Outlook { everyone, check: Check { allowance, at_share, clear } }
}

// Has the door at this position serve only `capacity`. It returns false, and changes nothing, if
// fewer would then get out or another door would be critical.
pub fn Outlook.narrow(edit self, position: Size, capacity: Int) -> Bool {
  everyone = @everyone.narrowed(position, capacity) else return false
  if edit @check is some(check) {
    at_share = check.at_share.narrowed(position, capacity) else panic("it has no more people")
    if check.clear.any(it => is_critical(everyone, at_share, check.allowance, it)) { return false }
    check.at_share = at_share
  }

  @everyone = everyone
  true
}

fn is_critical(everyone: Detours, at_share: Detours, allowance: Int, position: Size) -> Bool {
  at_share.strands(position, 0) and everyone.strands(position, allowance)
}
