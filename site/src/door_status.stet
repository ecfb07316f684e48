// The word and the color that a door is shown with.
import ../../share/evacuation { Passage }
import ../../share/report { Report }

pub table DoorStatus  | label: Str             | tone: Literal {
  limiting            | "Limiting"             | "danger"
  limiting_unmeasured | "Limiting: unmeasured" | "danger"
  limiting_narrow     | "Limiting: too narrow" | "danger"
  unmeasured          | "Unmeasured"           | "warning"
  narrow              | "Too narrow"           | "warning"
  full                | "Full"                 | "warning"
  clear               | "Clear"                | "success"
}

pub fn DoorStatus.new(report: Report, passage: Passage) -> DoorStatus {
  spec serves = report.rule.capacity(passage.door.width)

  // The doors in red are just those that the report marks.
  claim (result is :limiting | :limiting_unmeasured | :limiting_narrow)
    == report.is_limiting(passage.door)
  claim (result.tone == "danger") == report.is_limiting(passage.door)

  // No other word says anything untrue about a door.
  claim (result is :unmeasured | :limiting_unmeasured) == (passage.door.width is none)
  claim if result is :narrow | :limiting_narrow { serves == 0 }
  claim if result is :full { serves > 0 and passage.people.abs() == serves }
  claim if result is :clear { serves > 0 and passage.people.abs() != serves }

  capacity = report.rule.capacity(passage.door.width)
  status_for(
    is_limiting: report.is_limiting(passage.door),
    is_measured: passage.door.width is not none,
    serves_anyone: capacity > 0,
    is_full: passage.people.abs() == capacity,
  )
}

table status_for(
  is_limiting: Bool,
  is_measured: Bool,
  serves_anyone: Bool,
  is_full: Bool,
) -> DoorStatus {
  true  | false | _     | _     => :limiting_unmeasured
  true  | true  | false | _     => :limiting_narrow
  true  | true  | true  | _     => :limiting
  false | false | _     | _     => :unmeasured
  false | true  | false | _     => :narrow
  false | true  | true  | true  => :full
  false | true  | true  | false => :clear
}

pub view DoorBadge(status: DoorStatus) { <span class="badge {status.tone}">{status.label}</span> }

// The two sides of a door, in the order that people go through it.
pub fn route(report: Report, passage: Passage) -> Text {
  (from, to) =
    (report.floor.place_name(passage.door.from), report.floor.place_name(passage.door.to))
  if passage.people > 0 {
    "{from} → {to}"
  } else if passage.people < 0 {
    "{to} → {from}"
  } else {
    "{from} – {to}"
  }
}
