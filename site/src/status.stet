// How a worksheet's status and history are shown, to applicants and inspectors alike.
import locale
import ../../src/history { Round }
import ../../src/worksheet { Outcome, Status }

table look(status: Status) -> (Str, Literal) {
  :draft     => ("Draft", "")
  :submitted => ("Submitted", "hue-1")
  :returned  => ("Returned", "warning")
  :approved  => ("Approved", "success")
  :denied    => ("Denied", "danger")
}

pub view StatusBadge(status: Status) {
  (label, tone) = look(status)

  <span class="badge worksheet-status {tone}">{label}</span>
}

table status_after(outcome: Outcome) -> Status {
  :approved => :approved
  :returned => :returned
  :denied   => :denied
}

// The latest decision, for the top of a worksheet.
pub view DecisionNotice(history: List<Round>) {
  decision = history.first()?.decision else return
  (label, tone) = look(status_after(decision.outcome))

  <div class="alert decision {tone}">
    <div>
      <strong>"{label} by {decision.inspector}, {locale.date_time(decision.decided_at)}"</strong>
      <Quoted note={decision.note}/>
    </div>
  </div>
}

pub view History(history: List<Round>) {
  if history.is_empty() { return }
  <section>
    <h2>"History"</h2>
    <ul class="list history">
      for round in history {
        if round.decision is some(decision) {
          <Event
            title="{look(status_after(decision.outcome)).0} by {decision.inspector}"
            at={decision.decided_at}
            note={decision.note}
          />
        }
        <Event
          title={if round.number == 1 { "Submitted" } else { "Submitted again" }}
          at={round.submitted_at}
          note={round.note}
        />
      }
    </ul>
  </section>
}

view Event(title: Str, at: Moment, note: Str) {
  <li>
    <div><strong>{title}</strong> <Quoted note={note}/></div>
    <small class="muted">{locale.date_time(at)}</small>
  </li>
}

pub view Quoted(note: Str) {
  if not note.is_blank() { <p class="note">{note}</p> }
}
