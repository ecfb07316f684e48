// The answer to the worksheet's question.
import icons { Icon }
import ../../share/plan { Id }
import ../../share/report { Report }

pub fn people(count: Int) -> Text { count.with_noun("person", "people") }

// `stuck_today` is 0 and `critical_today` is empty, unless a waiting worksheet passes under its own
// rule, and fails under today's.
pub view Verdict(report: Report, critical: List<Id>, stuck_today: Int, critical_today: List<Id>) {
  live occupants = report.floor.occupants()
  live stuck = if stuck_today > 0 { stuck_today } else { report.stuck }
  live failure = why_it_fails(report.stuck, critical, stuck_today, critical_today)

  <div
    class="verdict"
    class.passes={@occupants > 0 and @failure is none}
    class.fails={@failure is not none}
  >
    <Icon
      name={
        if @failure is not none {
          icons.triangle_alert
        } else if @occupants > 0 {
          icons.circle_check
        } else {
          icons.users
        }
      }
    />
    <h2 role="status">{headline(@occupants, @failure)}</h2>
    if stuck_today > 0 or not critical_today.is_empty() {
      <p>
        if not critical_today.is_empty() {
          doors = report.floor.doors.filter(door => critical_today.has(door.id))
          "Critical under today's rule: {doors.map(door => door.title()).join(", ")}. "
        }
        "The figures here and below are as submitted, at {report.rule.describe()}."
      </p>
    }
    <dl>
      <div><dt>"Occupants"</dt> <dd>{@occupants.with_commas()}</dd></div>
      <div><dt>"Get out"</dt> <dd>{report.escaped.with_commas()}</dd></div>
      <div><dt>"Left inside"</dt> <dd>{report.stuck.with_commas()}</dd></div>
    </dl>
    if @occupants > 0 {
      <div class="bar" style.width="{F64(@occupants - @stuck) * 100.0 / F64(@occupants)}%"></div>
    }
  </div>
}

// The same answer, for a row in a list.
pub view VerdictLine(
  occupants: Int,
  stuck: Int,
  critical: List<Id>,
  stuck_today: Int,
  critical_today: List<Id>,
) {
  live failure = why_it_fails(stuck, critical, stuck_today, critical_today)

  <span
    class="status"
    class.success={occupants > 0 and @failure is none}
    class.danger={@failure is not none}
  >
    {headline(occupants, @failure)}
  </span>
}

fn why_it_fails(stuck: Int, critical: [Id], stuck_today: Int, critical_today: [Id]) -> Text? {
  if stuck > 0 { return "{people(stuck)} can't get out" }
  if not critical.is_empty() { return "Too many depend on one door" }
  if stuck_today > 0 {
    return "{people(stuck_today)} can't get out under today's rule"
  }

  if critical_today.is_empty() { none } else { "Too many depend on one door under today's rule" }
}

fn headline(occupants: Int, failure: Text?) -> Text {
  if occupants == 0 { "No occupants yet" } else { failure else "Everyone can get out" }
}
