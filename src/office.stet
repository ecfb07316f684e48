// What inspectors do with the worksheets that have been submitted.
import calls { Seen }
import fields
import text_search
import unicode
import server/backend { Staff, Tx }
import server/private_rows { Private }
import ../share/capacity { CapacityRule }
import ../share/critical { has_critical_door }
import ../share/evacuation { evacuate, has_way_out_for_all }
import ../share/verdict { Recheck, Verdict }
import ./access
import ./account
import ./history
import ./history { Round }
import ./same_address { OtherWorksheet, Others, address_key }
import ./state { State }
import ./worksheet { Application, Decision, Note, Outcome, Premises, Status, Worksheet }

pub type Tray = waiting | decided

pub data ListedCase {
  key id: Text,
  premises: Premises,
  applicant: Text,
  submitted_at: Moment,
  rounds: Int,
  occupants: Int,
  verdict: Verdict,
  status: Status,
}

pub ListedCase is fields.Fields

// `next` is the cursor for the following page, if there is one.
pub data CasePage { cases: List<ListedCase>, next: Text? }

const page_size = 50

export query waiting_count(_: Staff, db: State) -> Int {
  db.worksheets.all_by(it => it.waiting).count()
}

// Gives those that have waited longest first, or those that were decided last.
export query list(staff: Staff, db: State, tray: Tray, search: Text, cursor: Text) -> CasePage {
  rows = match tray {
    :waiting => db.worksheets.all_by(it => it.waiting)
    :decided => db.worksheets.all_by(it => it.decided).reversed()
  }

  words = unicode.trim(search)
  page = rows.page(cursor, page_size, (id, stored) => listed(db, staff, id, stored, words))
  CasePage { cases: page.items, next: page.next }
}

pub fn listed(
  db: State,
  staff: Staff,
  id: Str,
  stored: Private<Worksheet>,
  search: Str,
) -> ListedCase? {
  submissions = access.read_submissions(staff.role, stored)
  latest = try submissions.last()
  Application { premises, floor, .. } = latest.application
  applicant = account.name_of(db, stored.owner)
  if not text_search.contains("{premises.name} {premises.address} {applicant}", search) {
    return none
  }

  ListedCase {
    id,
    premises,
    applicant,
    submitted_at: latest.submitted_at,
    rounds: submissions.size,
    occupants: floor.occupants(),
    verdict: latest.verdict(db.capacity_rule()),
    status: latest.status(),
  }
}

// A worksheet as it was last submitted. `previous` is the submission before that, if there was one.
pub data Case {
  applicant: Text,
  rounds: Int,
  application: Application,
  recheck: Recheck?,
  previous: Application?,
  status: Status,
  history: List<Round>,
  rule_in_force: CapacityRule,
  is_starting_rule: Bool,
  why_not_decide: Text?,
  why_not_approve: Text?,
}

export query open(staff: Staff, db: State, id: Text) -> Case {
  (applicant_id, submissions) = access.submitted(db, staff, id)
  latest = submissions[submissions.size - 1]
  Case {
    applicant: account.name_of(db, applicant_id),
    rounds: submissions.size,
    application: latest.application,
    recheck: latest.recheck(db.capacity_rule()),
    previous: submissions.get(submissions.size - 2)?.application,
    status: latest.status(),
    history: history.latest_first(db.names, submissions),
    rule_in_force: db.capacity_rule(),
    is_starting_rule: db.rule_changes.size() == 0,
    why_not_decide: access.why_not_decide(staff.id, applicant_id, latest),
    why_not_approve: why_not_approve(latest.application, db),
  }
}

// The other worksheets that were last submitted for this one's address. Even their order goes by
// what's on the record, so that it doesn't show an edit to one that has been returned.
export query others(staff: Staff, db: State, id: Text) -> Others {
  claim if succeeds {
    every it in result.latest { is_beside(db, id, it.id) and is_as_submitted(db, it) }
  }

  // Unless it says that there are more, none is missing.
  claim if succeeds and result.more == 0 {
    every other_id: Text {
      if access.last_submitted(db, other_id) is some(other)
          and address_key(other.application.premises.address) returns _
          and is_beside(db, id, other_id) {
        result.latest.any(it => it.id == other_id)
      }
    }
  }

  (_, opened) = access.submitted(db, staff, id)
  address = address_key(opened[opened.size - 1].application.premises.address)
  var found = List<OtherWorksheet>()
  ids = access.submitted_ids(db, staff, address)
  for done, other_id in ids {
    invariant every passed in ids[..done] { passed == id or found.any(it => it.id == passed) }
    invariant every it in found { it.id != id and ids.has(it.id) and is_as_submitted(db, it) }

    if other_id == id { continue }
    (applicant_id, submissions) = access.submitted(db, staff, other_id)
    latest = submissions[submissions.size - 1]
    found.push(OtherWorksheet {
      id: other_id,
      name: latest.application.premises.name,
      applicant: account.name_of(db, applicant_id),
      status: latest.status(),
      occupants: latest.application.floor.occupants(),
      changed_at: latest.decision?.decided_at else latest.submitted_at,
    })
  }

  Others(found)
}

// Whether these are two worksheets, both last submitted for one address.
spec fn is_beside(db: State, id: Text, other_id: Text) -> Bool {
  other_id != id
    and access.last_submitted(db, id) is some(opened)
    and access.last_submitted(db, other_id) is some(other)
    and address_key(other.application.premises.address)
      == address_key(opened.application.premises.address)
}

spec fn is_as_submitted(db: State, listed: OtherWorksheet) -> Bool {
  access.last_submitted(db, listed.id) is some(latest)
    and listed.name == latest.application.premises.name
    and listed.occupants == latest.application.floor.occupants()
    and listed.status == latest.status()
    and listed.changed_at == (latest.decision?.decided_at else latest.submitted_at)
}

fn why_not_approve(application: Application, db: State) -> Text? {
  claim (result is none)
    == (db.rule_changes.size() > 0
      and has_way_out_for_all(application.floor, application.rule)
      and has_way_out_for_all(application.floor, db.capacity_rule())
      and not has_critical_door(application.floor, application.rule)
      and not has_critical_door(application.floor, db.capacity_rule()))

  if evacuate(application.floor, application.rule).stuck > 0 {
    return "This can't be approved, since not everyone can get out."
  }

  if has_critical_door(application.floor, application.rule) {
    return "This can't be approved, since too many depend on one door."
  }

  if db.rule_changes.size() == 0 {
    return "This can't be approved until an inspector has set a capacity rule."
  }

  if has_critical_door(application.floor, db.capacity_rule()) {
    return "This can't be approved. The capacity rule has changed since it was submitted, and too many depend on one door under the new one."
  }

  stuck = evacuate(application.floor, db.capacity_rule()).stuck
  if stuck == 0 { return none }
  "This can't be approved. The capacity rule has changed since it was submitted, and {stuck.with_noun("person", "people")} couldn't get out under the new one."
}

// What a decision rests on: how many rounds there had been, and the rule that was in force.
pub data Reviewed { rounds: Int, rule_in_force: CapacityRule }

export mutation decide(
  staff: Staff,
  edit db: State,
  edit tx: Tx,
  id: Text,
  seen: Seen<Reviewed>,
  outcome: Outcome,
  note: Note,
) {
  (applicant_id, submissions) = access.submitted(db, staff, id)
  latest = submissions[submissions.size - 1]
  change = if seen.value.rounds != submissions.size {
    "The applicant has submitted a new version."
  } else {
    "The capacity rule has just changed."
  }

  seen.check_unchanged(
    Reviewed { rounds: submissions.size, rule_in_force: db.capacity_rule() },
    message: "{change} Look it over, and decide again.",
  )
  if access.why_not_decide(tx.user_id, applicant_id, latest) is some(reason) {
    fail calls.forbidden(reason)
  }

  if outcome is :approved {
    if why_not_approve(latest.application, db) is some(reason) { fail calls.invalid(reason) }
  } else if note.is_blank() {
    fail calls.invalid("Tell the applicant why.", field: "note")
  }

  access.record_decision(edit db, id, Decision {
    outcome,
    note,
    inspector_id: tx.user_id,
    decided_at: tx.now,
  })
}
