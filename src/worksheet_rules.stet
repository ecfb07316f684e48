// How a saved worksheet may change. State.rules asks each of these about every row that a change
// touches. A worksheet is none before it's added, and after it's deleted.
//
// They don't call the helpers that the mutations use, so that one slip can't be in both.
import ../share/capacity { CapacityRule }
import ../share/critical { has_critical_door }
import ../share/evacuation { evacuate, has_way_out_for_all }
import ./worksheet { Application, Submission, Worksheet }

fn submissions_of(sheet: Worksheet?) -> List<Submission> { sheet?.submissions else [] }

// Whether anything has changed that's the applicant's to change.
pub fn is_edited(before: Worksheet?, after: Worksheet?) -> Bool {
  before?.premises != after?.premises
    or before?.floor != after?.floor
    or submissions_of(before).size != submissions_of(after).size
}

pub fn is_locked(sheet: Worksheet?) -> Bool {
  submissions_of(sheet).last() is some(latest) and latest.decision?.outcome != :returned
}

// All that can happen to a submission is that the latest gets its one decision.
pub fn keeps_the_record(before: Worksheet?, after: Worksheet?) -> Bool {
  (earlier, later) = (submissions_of(before), submissions_of(after))
  earlier.size <= later.size and every i in 0..earlier.size {
    later[i] == earlier[i]
      or (i == earlier.size - 1 and Submission { ..later[i], decision: none } == earlier[i])
  }
}

// A new submission is the worksheet as it stands, and hasn't been decided.
pub fn submits_what_stands(before: Worksheet?, after: Worksheet?, rule: CapacityRule) -> Bool {
  sheet = after else return true
  standing = Application { premises: sheet.premises, floor: sheet.floor, rule }
  every i in submissions_of(before).size..sheet.submissions.size {
    sheet.submissions[i].application == standing and sheet.submissions[i].decision is none
  }
}

// The submission that this change decides, if any. The two rules above leave only one that it can.
pub fn newly_decided(before: Worksheet?, after: Worksheet?) -> Submission? {
  (earlier, later) = (submissions_of(before), submissions_of(after))
  waiting = try earlier.last()
  now = try later.get(earlier.size - 1)
  if now.decision == waiting.decision { none } else { now }
}

pub fn lets_all_out_under_both(application: Application, rule_in_force: CapacityRule) -> Bool {
  claim result
    == (has_way_out_for_all(application.floor, application.rule)
      and has_way_out_for_all(application.floor, rule_in_force))

  evacuate(application.floor, application.rule).stuck == 0
    and evacuate(application.floor, rule_in_force).stuck == 0
}

pub fn has_no_critical_door(application: Application, rule_in_force: CapacityRule) -> Bool {
  not has_critical_door(application.floor, application.rule)
    and not has_critical_door(application.floor, rule_in_force)
}
