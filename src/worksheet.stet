// A worksheet, as it's saved.
import ../share/capacity { CapacityRule }
import ../share/critical { has_critical_door }
import ../share/evacuation { has_way_out_for_all }
import ../share/plan { Plan, Room }
import ../share/verdict { Recheck, Verdict }

// A form shows the message that follows each `where`.
pub type PremisesName = Text
  where not it.is_blank() and it.char_count() <= 80, "Enter a name of up to 80 characters."

pub type Address = Text
  where not it.is_blank() and it.char_count() <= 160, "Enter an address of up to 160 characters."

pub type Note = Text where it.char_count() <= 2_000, "Keep the note to 2,000 characters."

pub data Premises { name: PremisesName, address: Address }

// All that a worksheet's figures are worked out from, and whose floor they're about.
pub data Application { premises: Premises, floor: Plan, rule: CapacityRule }

pub type Outcome = approved | returned | denied

pub data Decision { outcome: Outcome, note: Note, inspector_id: Text, decided_at: Moment }

pub data Submission {
  application: Application,
  note: Note,
  submitted_at: Moment,
  decision: Decision? = none,
}

// `premises` and `floor` are the applicant's working copy. Inspectors see only the submissions,
// which are oldest first.
pub data Worksheet {
  premises: Premises,
  floor: Plan = Plan {},
  changed_at: Moment,
  submissions: List<Submission> = [],

  // Its rooms whose names would now be refused. They stay here, so that Undo can bring one back.
  excused_rooms: List<Room> = [],
}

pub type Status = draft | submitted | returned | approved | denied

pub fn Submission.status(self) -> Status {
  match @decision?.outcome {
    none => :submitted
    some(:returned) => :returned
    some(:approved) => :approved
    some(:denied) => :denied
  }
}

pub fn Submission.verdict(self, rule_in_force: CapacityRule) -> Verdict {
  spec submitted = @application.floor
  spec own_rule = @application.rule
  spec keeps_own_verdict = @decision is not none
    or not has_way_out_for_all(submitted, own_rule)
    or has_critical_door(submitted, own_rule)

  claim (result.fault is some(:stuck(_))) != has_way_out_for_all(submitted, own_rule)
  claim (result.fault is some(:critical(_))) == has_critical_door(submitted, own_rule)
  claim (result.todays_fault() is not some(:stuck(_)))
    == (keeps_own_verdict or has_way_out_for_all(submitted, rule_in_force))
  claim (result.todays_fault() is not some(:critical(_)))
    == (keeps_own_verdict or not has_critical_door(submitted, rule_in_force))

  Verdict(@application.floor, @application.rule, new_rule: @new_rule(rule_in_force))
}

// The part of the verdict that a screen is sent. It works out the rest from the floor that it
// shows.
pub fn Submission.recheck(self, rule_in_force: CapacityRule) -> Recheck? {
  claim if @verdict(rule_in_force) returns whole { result == whole.recheck }

  if @new_rule(rule_in_force) is none { none } else { @verdict(rule_in_force).recheck }
}

// The rule in force, if this is still waiting and was submitted with another.
fn Submission.new_rule(self, rule_in_force: CapacityRule) -> CapacityRule? {
  if @decision is none and @application.rule != rule_in_force { rule_in_force } else { none }
}

pub fn Worksheet.verdict(self, rule_in_force: CapacityRule) -> Verdict {
  if not @is_editable() and @submissions.last() is some(latest) {
    return latest.verdict(rule_in_force)
  }

  Verdict(@floor, rule_in_force)
}

pub fn Worksheet.status(self) -> Status { @submissions.last()?.status() else :draft }

pub fn Worksheet.is_editable(self) -> Bool { @status() is :draft | :returned }
pub fn Worksheet.is_final(self) -> Bool { @status() is :approved | :denied }

// A worksheet follows the rule that's in force only while it can be edited.
pub fn Worksheet.application(self, rule_in_force: CapacityRule) -> Application {
  if not @is_editable() and @submissions.last() is some(latest) { return latest.application }
  Application { premises: @premises, floor: @floor, rule: rule_in_force }
}
