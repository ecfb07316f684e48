// A worksheet, as it's saved.
import ../share/capacity { CapacityRule }
import ../share/critical { critical_doors, has_critical_door, passes }
import ../share/evacuation { evacuate, has_way_out_for_all }
import ../share/plan { Id, Plan, Room }

// A form shows the message that follows each `where`.
pub type PremisesName = Text
  where not it.is_blank() and it.char_count() <= 80, "Enter a name of up to 80 characters."

pub type Address = Text
  where not it.is_blank() and it.char_count() <= 160, "Enter an address of up to 160 characters."

pub type Note = Text where it.char_count() <= 2_000, "Keep the note to 2,000 characters."

pub data Premises { name: PremisesName, address: Address }

// All that a worksheet's figures are worked out from, and whose floor they're about.
pub data Application { premises: Premises, floor: Plan, rule: CapacityRule }

pub fn Application.critical(self) -> List<Id> { critical_doors(@floor, @rule).map(it => it.id) }

pub type Outcome = approved | returned | denied

pub data Decision { outcome: Outcome, note: Note, inspector_id: Text, decided_at: Moment }

pub data Submission {
  application: Application,
  note: Note,
  submitted_at: Moment,
  decision: Decision? = none,
}

// `premises` and `floor` are the applicant's working copy. Inspectors see only the submissions,
// which are oldest first.
pub data Worksheet {
  premises: Premises,
  floor: Plan = Plan {},
  changed_at: Moment,
  submissions: List<Submission> = [],

  // Its rooms whose names would now be refused. They stay here, so that Undo can bring one back.
  excused_rooms: List<Room> = [],
}

pub type Status = draft | submitted | returned | approved | denied

pub fn Submission.status(self) -> Status {
  match @decision?.outcome {
    none => :submitted
    some(:returned) => :returned
    some(:approved) => :approved
    some(:denied) => :denied
  }
}

// How many couldn't get out under the rule in force, and which doors would be critical, if this is
// waiting and passes under its own. Any other submission has neither, and keeps its own verdict.
pub fn Submission.faults_today(self, rule_in_force: CapacityRule) -> (Int, List<Id>) {
  spec floor = @application.floor
  spec keeps_own_verdict = @decision is not none
    or not has_way_out_for_all(floor, @application.rule)
    or has_critical_door(floor, @application.rule)

  claim (result.0 == 0) == (keeps_own_verdict or has_way_out_for_all(floor, rule_in_force))
  claim result.1.is_empty() == (keeps_own_verdict or not has_critical_door(floor, rule_in_force))

  if @decision is not none or @application.rule == rule_in_force { return (0, []) }
  if not passes(@application.floor, @application.rule) { return (0, []) }
  today = Application { ..@application, rule: rule_in_force }
  (evacuate(today.floor, today.rule).stuck, today.critical())
}

pub fn Worksheet.faults_today(self, rule_in_force: CapacityRule) -> (Int, List<Id>) {
  @submissions.last()?.faults_today(rule_in_force) else (0, [])
}

pub fn Worksheet.status(self) -> Status { @submissions.last()?.status() else :draft }

pub fn Worksheet.is_editable(self) -> Bool { @status() is :draft | :returned }
pub fn Worksheet.is_final(self) -> Bool { @status() is :approved | :denied }

// A worksheet follows the rule that's in force only while it can be edited.
pub fn Worksheet.application(self, rule_in_force: CapacityRule) -> Application {
  if not @is_editable() and @submissions.last() is some(latest) { return latest.application }
  Application { premises: @premises, floor: @floor, rule: rule_in_force }
}
