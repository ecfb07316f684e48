// How a saved worksheet may change. State.rules asks each of these about every row that a change
// touches. A worksheet is none before it's added, and after it's deleted.
//
// They don't call the helpers that the mutations use, so that one slip can't be in both.
import ../share/capacity { CapacityRule }
import ../share/evacuation { evacuate }
import ./worksheet { Application, Submission, Worksheet }

fn submissions_of(sheet: Worksheet?) -> List<Submission> { sheet?.submissions else [] }

// Whether anything has changed that's the applicant's to change.
pub fn is_edited(before: Worksheet?, after: Worksheet?) -> Bool {
  before?.premises != after?.premises
    or before?.floor != after?.floor
    or submissions_of(before).size != submissions_of(after).size
}

pub fn is_locked(sheet: Worksheet?) -> Bool {
  submissions_of(sheet).last() is some(latest) and latest.decision?.outcome != :returned
}

// All that can happen to a submission is that it gets its one decision.
pub fn keeps_the_record(before: Worksheet?, after: Worksheet?) -> Bool {
  (earlier, later) = (submissions_of(before), submissions_of(after))
  earlier.size <= later.size and every i in 0..earlier.size {
    later[i] == earlier[i] or Submission { ..later[i], decision: none } == earlier[i]
  }
}

pub fn submits_what_stands(before: Worksheet?, after: Worksheet?, rule: CapacityRule) -> Bool {
  sheet = after else return true
  standing = Application { premises: sheet.premises, floor: sheet.floor, rule }
  every i in submissions_of(before).size..sheet.submissions.size {
    sheet.submissions[i].application == standing
  }
}

// `decider` is none if whoever made the change may not decide this worksheet.
pub fn is_decided_only_by(decider: Text?, before: Worksheet?, after: Worksheet?) -> Bool {
  (earlier, later) = (submissions_of(before), submissions_of(after))
  every i in 0..later.size {
    later[i].decision is none
      or later[i].decision == earlier.get(i)?.decision
      or later[i].decision?.inspector_id == decider
  }
}

pub fn approves_only_if_all_get_out(
  before: Worksheet?,
  after: Worksheet?,
  rule_in_force: CapacityRule,
) -> Bool {
  (earlier, later) = (submissions_of(before), submissions_of(after))
  every i in 0..later.size {
    later[i].decision?.outcome != :approved
      or earlier.get(i) == later[i]
      or passes_both_rules(later[i].application, rule_in_force)
  }
}

fn passes_both_rules(application: Application, rule_in_force: CapacityRule) -> Bool {
  evacuate(application.floor, application.rule).stuck == 0
    and evacuate(application.floor, rule_in_force).stuck == 0
}
