// The answer to the worksheet's question.
import icons { Icon }
import ../../share/report { Report }

pub fn people(count: Int) -> Text { count.with_noun("person", "people") }

pub view Verdict(report: Report) {
  live occupants = report.floor.occupants()

  <div
    class="verdict"
    class.passes={@occupants > 0 and report.stuck == 0}
    class.fails={report.stuck > 0}
  >
    <Icon
      name={
        if report.stuck > 0 {
          icons.triangle_alert
        } else if @occupants > 0 {
          icons.circle_check
        } else {
          icons.users
        }
      }
    />
    <h2 role="status">{headline(@occupants, report.stuck)}</h2>
    <dl>
      <div><dt>"Occupants"</dt> <dd>{@occupants.with_commas()}</dd></div>
      <div><dt>"Get out"</dt> <dd>{report.escaped.with_commas()}</dd></div>
      <div><dt>"Left inside"</dt> <dd>{report.stuck.with_commas()}</dd></div>
    </dl>
    if @occupants > 0 {
      <div class="bar" style.width="{F64(report.escaped) * 100.0 / F64(@occupants)}%"></div>
    }
  </div>
}

// The same answer, for a row in a list.
pub view VerdictLine(occupants: Int, stuck: Int) {
  <span class="status" class.success={occupants > 0 and stuck == 0} class.danger={stuck > 0}>
    {headline(occupants, stuck)}
  </span>
}

fn headline(occupants: Int, stuck: Int) -> Text {
  if occupants == 0 { return "No occupants yet" }
  if stuck == 0 { "Everyone can get out" } else { "{people(stuck)} can't get out" }
}
