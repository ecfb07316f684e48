// A submitted worksheet, as an inspector sees it.
import calls
import icons { Icon }
import locale
import widgets/dialog
import ../../src/office { Case, Reviewed }
import ../../src/worksheet { Note, Outcome }
import ./changes
import ./layout { Shell }
import ./same_address { AlsoAtThisAddress }
import ./status { DecisionNotice, History, Quoted, StatusBadge }
import ./workspace { Workspace }

view CaseScreen(id: Text) at "/office/{id}" in Shell {
  live case = await Server.office.open(id)
  live others = await Server.office.others(id)
  live application = @case.application

  <title>{@application.premises.name}</title>
  <header class="sheet-header">
    <hgroup>
      <h1>{@application.premises.name}</h1>
      <p><StatusBadge status={@case.status}/>" {@application.premises.address}"</p>
    </hgroup>
    <div class="row">
      <button on.click={Window.print()}><Icon name={icons.printer}/>"Print"</button>
    </div>
  </header>
  <DecisionNotice history={@case.history}/>
  if @case.status is :submitted {
    <div class="review card">
      <Cover case={@case}/>
      <DecisionForm id={id} case={@case}/>
    </div>
  } else {
    <p class="muted">"Submitted by {@case.applicant}."</p>
  }
  <AlsoAtThisAddress others={@others} is_office={true}/>
  <Workspace
    floor={@application.floor}
    rule={@application.rule}
    recheck={@case.recheck}
    is_editable={false}
    on.change={}
  />
  <History history={@case.history}/>
}

// What an inspector should know before they read the floor itself.
view Cover(case: Case) {
  <div class="stack cover">
    if case.history.first() is some(round) {
      <div>
        <h2>"From {case.applicant}"</h2>
        <small class="muted">"Submitted {locale.date_time(round.submitted_at)}"</small>
        <Quoted note={round.note}/>
      </div>
    }
    if case.previous is some(previous) {
      lines = changes.describe(previous, case.application)
      <div>
        <h3>"Since the last submission"</h3>
        <ul class="changes">
          for i, line in lines key i { <li>{line}</li> }
          if lines.is_empty() { <li>"No room, occupant or door has changed."</li> }
        </ul>
      </div>
    }
    if case.is_starting_rule {
      <p class="alert warning">
        <span>
          "No inspector has set a capacity rule yet, so nothing can be approved, and the figures below use the app's starting rule. "
          <a href="/capacity-rule">"Set the office's own"</a>"."
        </span>
      </p>
    }
    if case.rule_in_force != case.application.rule {
      <p class="alert warning">
        "The figures below use the rule that this was submitted with. The rule is now {case.rule_in_force.describe()}."
      </p>
    }
  </div>
}

view DecisionForm(id: Text, case: Case) {
  live decision =
    calls.deciding_on(Reviewed { rounds: case.rounds, rule_in_force: case.rule_in_force })

  if case.why_not_decide is some(reason) {
    <p class="muted">{reason}</p>
  } else {
    <form key={case.rounds} on.submit={await decide(id, @decision.seen, form)}>
      <div>
        <label>
          "Note for the applicant"
          <textarea name="note" rows="2" placeholder="Needed to return or deny"></textarea>
        </label>
      </div>
      if case.why_not_approve is some(reason) { <small class="muted why-not">{reason}</small> }
      <div class="row">
        if case.why_not_approve is none {
          <button class="primary" name="outcome" value="approved">"Approve"</button>
        }
        <button name="outcome" value="returned">"Return for changes"</button>
        <button class="ghost end" name="outcome" value="denied">"Deny"</button>
      </div>
    </form>
  }
}

// An approval or a denial can't be taken back, so those are confirmed first.
fn decide(id: Text, seen: calls.Seen<Reviewed>, outcome: Outcome, note: Note) {
  is_sure = match outcome {
    :returned => true
    :approved => await dialog.confirm(
      "Approve this worksheet?",
      detail: "This is final.",
      accept: "Yes, approve",
    )
    :denied => await dialog.confirm(
      "Deny this worksheet?",
      detail: "This is final. To let the applicant correct it, return it instead.",
      accept: "Yes, deny",
      is_destructive: true,
    )
  }

  if is_sure { await Server.office.decide(id, seen, outcome, note) }
}
