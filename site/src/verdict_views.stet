// The answer to the worksheet's question.
import icons { Icon }
import ../../share/assessment { Assessment }
import ../../share/verdict { Fault, Verdict }

pub fn people(count: Int) -> Text { count.with_noun("person", "people") }

pub view VerdictBanner(assessment: Assessment) {
  live report = assessment.report
  live todays_fault = assessment.verdict.todays_fault()
  live occupants = @report.floor.occupants()
  live stuck = if @todays_fault is some(:stuck(count)) { count } else { @report.stuck }
  live failure = why_it_fails(assessment.verdict)

  <div
    class="verdict"
    class.passes={@occupants > 0 and @failure is none}
    class.fails={@failure is not none}
  >
    <Icon
      name={
        if @failure is not none {
          icons.triangle_alert
        } else if @occupants > 0 {
          icons.circle_check
        } else {
          icons.users
        }
      }
    />
    <h2 role="status">{headline(@occupants, @failure)}</h2>
    if @todays_fault is some(fault) {
      <p>
        if fault is :critical(ids) {
          doors = @report.floor.doors.filter(door => ids.has(door.id))
          "Critical under today's rule: {doors.map(door => door.title()).join(", ")}. "
        }
        "The figures here and below are as submitted, at {@report.rule.describe()}."
      </p>
    }
    <dl>
      <div><dt>"Occupants"</dt> <dd>{@occupants.with_commas()}</dd></div>
      <div><dt>"Get out"</dt> <dd>{@report.escaped.with_commas()}</dd></div>
      <div><dt>"Left inside"</dt> <dd>{@report.stuck.with_commas()}</dd></div>
    </dl>
    if @occupants > 0 {
      <div class="bar" style.width="{F64(@occupants - @stuck) * 100.0 / F64(@occupants)}%"></div>
    }
  </div>
}

// The same answer, for a row in a list.
pub view VerdictLine(verdict: Verdict, occupants: Int) {
  live failure = why_it_fails(verdict)

  <span
    class="status"
    class.success={occupants > 0 and @failure is none}
    class.danger={@failure is not none}
  >
    {headline(occupants, @failure)}
  </span>
}

fn why_it_fails(verdict: Verdict) -> Text? {
  if verdict.fault is some(fault) { return describe(fault) }
  "{describe(try verdict.todays_fault())} under today's rule"
}

fn describe(fault: Fault) -> Text {
  match fault {
    :stuck(count) => "{people(count)} can't get out"
    :critical(_) => "Too many depend on one door"
  }
}

fn headline(occupants: Int, failure: Text?) -> Text {
  if occupants == 0 { "No occupants yet" } else { failure else "Everyone can get out" }
}
