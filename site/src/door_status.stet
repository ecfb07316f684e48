// The word and the color that a door is shown with.
import ../../share/assessment { Assessment }
import ../../share/evacuation { Passage }
import ../../share/report { Report }

pub table DoorStatus  | label: Str             | tone: Literal {
  limiting            | "Limiting"             | "danger"
  limiting_unmeasured | "Limiting: unmeasured" | "danger"
  limiting_narrow     | "Limiting: too narrow" | "danger"
  critical            | "Critical"             | "critical"
  unmeasured          | "Unmeasured"           | "warning"
  narrow              | "Too narrow"           | "warning"
  full                | "Full"                 | "warning"
  clear               | "Clear"                | "success"
}

pub fn DoorStatus.new(report: Report, passage: Passage, is_critical: Bool) -> DoorStatus {
  spec serves = report.rule.capacity(passage.door.width)

  // The doors in red are just those that the report marks.
  claim (result is :limiting | :limiting_unmeasured | :limiting_narrow)
    == report.is_limiting(passage.door)
  claim (result.tone == "danger") == report.is_limiting(passage.door)

  // A critical door has a word and a color of its own. Such a door serves someone, and isn't
  // limiting.
  claim (result is :critical)
    == (is_critical and serves > 0 and not report.is_limiting(passage.door))
  claim (result.tone == "critical")
    == (is_critical and serves > 0 and not report.is_limiting(passage.door))

  // No other word says anything untrue about a door.
  claim (result is :unmeasured | :limiting_unmeasured) == (passage.door.width is none)
  claim if result is :narrow | :limiting_narrow { serves == 0 }
  claim if result is :full { serves > 0 and passage.people.abs() == serves }
  claim if result is :clear { serves > 0 and passage.people.abs() != serves }

  capacity = report.rule.capacity(passage.door.width)
  status_for(
    is_limiting: report.is_limiting(passage.door),
    is_measured: passage.door.width is not none,
    serves_anyone: capacity > 0,
    is_critical: is_critical,
    is_full: passage.people.abs() == capacity,
  )
}

pub fn of(assessment: Assessment, passage: Passage) -> DoorStatus {
  DoorStatus(assessment.report, passage, assessment.is_critical(passage.door))
}

table status_for(
  is_limiting: Bool,
  is_measured: Bool,
  serves_anyone: Bool,
  is_critical: Bool,
  is_full: Bool,
) -> DoorStatus {
  true  | false | _     | _     | _     => :limiting_unmeasured
  true  | true  | false | _     | _     => :limiting_narrow
  true  | true  | true  | _     | _     => :limiting
  false | false | _     | _     | _     => :unmeasured
  false | true  | false | _     | _     => :narrow
  false | true  | true  | true  | _     => :critical
  false | true  | true  | false | true  => :full
  false | true  | true  | false | false => :clear
}

pub view DoorBadge(status: DoorStatus) { <span class="badge {status.tone}">{status.label}</span> }

// The two sides of a door, in the order that people go through it.
pub fn route(report: Report, passage: Passage) -> Text {
  (from, to) =
    (report.floor.place_name(passage.door.from), report.floor.place_name(passage.door.to))
  if passage.people > 0 {
    "{from} → {to}"
  } else if passage.people < 0 {
    "{to} → {from}"
  } else {
    "{from} – {to}"
  }
}
