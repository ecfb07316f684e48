// A worksheet, as it's saved.
import ../share/capacity { CapacityRule }
import ../share/critical { critical_doors, has_critical_door }
import ../share/evacuation { evacuate, has_way_out_for_all }
import ../share/plan { Id, Plan, Room }

// A form shows the message that follows each `where`.
pub type PremisesName = Text
  where not it.is_blank() and it.char_count() <= 80, "Enter a name of up to 80 characters."

pub type Address = Text
  where not it.is_blank() and it.char_count() <= 160, "Enter an address of up to 160 characters."

pub type Note = Text where it.char_count() <= 2_000, "Keep the note to 2,000 characters."

pub data Premises { name: PremisesName, address: Address }

// All that a worksheet's figures are worked out from, and whose floor they're about.
pub data Application { premises: Premises, floor: Plan, rule: CapacityRule }

pub type Outcome = approved | returned | denied

pub data Decision { outcome: Outcome, note: Note, inspector_id: Text, decided_at: Moment }

pub data Submission {
  application: Application,
  note: Note,
  submitted_at: Moment,
  decision: Decision? = none,
}

// `premises` and `floor` are the applicant's working copy. Inspectors see only the submissions,
// which are oldest first.
pub data Worksheet {
  premises: Premises,
  floor: Plan = Plan {},
  changed_at: Moment,
  submissions: List<Submission> = [],

  // Its rooms whose names would now be refused. They stay here, so that Undo can bring one back.
  excused_rooms: List<Room> = [],
}

pub type Status = draft | submitted | returned | approved | denied

pub fn Submission.status(self) -> Status {
  match @decision?.outcome {
    none => :submitted
    some(:returned) => :returned
    some(:approved) => :approved
    some(:denied) => :denied
  }
}

// `critical` has the doors that are critical under a worksheet's own rule. If it's waiting and
// passes under that, the rest say how many couldn't get out under the rule in force, and which
// doors would be critical. Any other worksheet keeps its own verdict.
pub data Faults { critical: List<Id>, stuck_today: Int = 0, critical_today: List<Id> = [] }

pub fn Submission.faults(self, rule_in_force: CapacityRule) -> Faults {
  spec submitted = @application.floor
  spec own_rule = @application.rule
  spec keeps_own_verdict = @decision is not none
    or not has_way_out_for_all(submitted, own_rule)
    or has_critical_door(submitted, own_rule)

  claim result.critical.is_empty() != has_critical_door(submitted, own_rule)
  claim (result.stuck_today == 0)
    == (keeps_own_verdict or has_way_out_for_all(submitted, rule_in_force))
  claim result.critical_today.is_empty()
    == (keeps_own_verdict or not has_critical_door(submitted, rule_in_force))

  Application { floor, rule, .. } = @application
  critical = critical_ids(floor, rule)
  if @decision is not none
      or rule == rule_in_force
      or not critical.is_empty()
      or evacuate(floor, rule).stuck > 0 {
    return Faults { critical }
  }

  Faults {
    critical,
    stuck_today: evacuate(floor, rule_in_force).stuck,
    critical_today: critical_ids(floor, rule_in_force),
  }
}

pub fn Worksheet.faults(self, rule_in_force: CapacityRule) -> Faults {
  if not @is_editable() and @submissions.last() is some(latest) {
    return latest.faults(rule_in_force)
  }

  Faults { critical: critical_ids(@floor, rule_in_force) }
}

fn critical_ids(floor: Plan, rule: CapacityRule) -> List<Id> {
  critical_doors(floor, rule).map(it => it.id)
}

pub fn Worksheet.status(self) -> Status { @submissions.last()?.status() else :draft }

pub fn Worksheet.is_editable(self) -> Bool { @status() is :draft | :returned }
pub fn Worksheet.is_final(self) -> Bool { @status() is :approved | :denied }

// A worksheet follows the rule that's in force only while it can be edited.
pub fn Worksheet.application(self, rule_in_force: CapacityRule) -> Application {
  if not @is_editable() and @submissions.last() is some(latest) { return latest.application }
  Application { premises: @premises, floor: @floor, rule: rule_in_force }
}
