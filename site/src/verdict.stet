// The answer to the worksheet's question.
import icons { Icon }
import ../../share/report { Report }

pub fn people(count: Int) -> Text { count.with_noun("person", "people") }

// `stuck_today` is 0 unless a waiting worksheet passes under its own rule, and fails under today's.
pub view Verdict(report: Report, stuck_today: Int) {
  live occupants = report.floor.occupants()
  live stuck = if stuck_today > 0 { stuck_today } else { report.stuck }

  <div class="verdict" class.passes={@occupants > 0 and @stuck == 0} class.fails={@stuck > 0}>
    <Icon
      name={
        if @stuck > 0 {
          icons.triangle_alert
        } else if @occupants > 0 {
          icons.circle_check
        } else {
          icons.users
        }
      }
    />
    <h2 role="status">{headline(@occupants, report.stuck, stuck_today)}</h2>
    if stuck_today > 0 {
      <p>"The figures here and below are as submitted, at {report.rule.describe()}."</p>
    }
    <dl>
      <div><dt>"Occupants"</dt> <dd>{@occupants.with_commas()}</dd></div>
      <div><dt>"Get out"</dt> <dd>{report.escaped.with_commas()}</dd></div>
      <div><dt>"Left inside"</dt> <dd>{report.stuck.with_commas()}</dd></div>
    </dl>
    if @occupants > 0 {
      <div class="bar" style.width="{F64(@occupants - @stuck) * 100.0 / F64(@occupants)}%"></div>
    }
  </div>
}

// The same answer, for a row in a list.
pub view VerdictLine(occupants: Int, stuck: Int, stuck_today: Int) {
  live is_failing = stuck > 0 or stuck_today > 0

  <span class="status" class.success={occupants > 0 and not @is_failing} class.danger={@is_failing}>
    {headline(occupants, stuck, stuck_today)}
  </span>
}

fn headline(occupants: Int, stuck: Int, stuck_today: Int) -> Text {
  if occupants == 0 { return "No occupants yet" }
  if stuck_today > 0 {
    return "{people(stuck_today)} can't get out under today's rule"
  }

  if stuck == 0 { "Everyone can get out" } else { "{people(stuck)} can't get out" }
}
