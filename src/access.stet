// Who may see and do what. Queries and mutations get their rows from these functions, and don't
// test the user themselves.
import calls
import server/backend { Staff, User }
import server/private_rows { Private }
import ./roles { Role }
import ./same_address { address_key }
import ./state { State }
import ./worksheet { Decision, Submission, Worksheet }
import ./worksheet_rules { is_edited, keeps_the_record, newly_decided }

// ## Applicants

// Returns none if the worksheet is someone else's, even for an inspector.
pub fn read_own(user: User, stored: Private<Worksheet>) -> Worksheet? {
  claim (result is not none) == (stored.owner == user.id)

  stored.read(private_rows.read_as(user.id))
}

// Someone else's worksheet gets the same answer as one that doesn't exist.
pub fn own_worksheet(db: State, user: User, id: Str) -> Worksheet {
  stored = db.worksheets.get(id) else fail no_such_worksheet()
  read_own(user, stored) else fail no_such_worksheet()
}

pub fn worksheet_to_edit(db: State, user: User, id: Str) -> Worksheet {
  sheet = own_worksheet(db, user, id)
  match sheet.status() {
    :draft | :returned => sheet
    :submitted => fail calls.forbidden(
      "This worksheet has been submitted. It can't be changed unless an inspector returns it."
    )
    :approved | :denied => fail calls.forbidden(
      "This worksheet has been decided, and can't be changed. Make a copy to work on."
    )
  }
}

fn no_such_worksheet() -> calls.CallError { calls.not_found("There's no such worksheet.") }

// The user's worksheets, by id.
pub fn own_worksheets(db: State, user: User) -> Map<Text, Worksheet> {
  claim every id: Text { result.has(id) == (db.worksheets.row(id)?.owner == user.id) }
  claim every id, sheet in result {
    db.worksheets.row(id) is some(stored) and read_own(user, stored) == sheet
  }

  var found = Map<Text, Worksheet>()
  for row in db.worksheets.all_with_key(it => it.owner, user.id) {
    found[row.key()] = read_own(user, row.value()) else panic("the index has only their rows")
  }

  found
}

// For opening them one at a time, since a copy of thousands at once is slow.
pub fn own_ids(db: State, user: User) -> List<Text> {
  claim every id: Text { result.has(id) == (db.worksheets.row(id)?.owner == user.id) }

  db.worksheets.all_with_key(it => it.owner, user.id).keys()
}

// ## Inspectors

// An inspector gets what has been submitted, and never the working copy.
pub fn read_submissions(rank: Int, stored: Private<Worksheet>) -> List<Submission> {
  claim if rank < Role.inspector.rank() { result.is_empty() }

  if rank < Role.inspector.rank() { return [] }
  stored.read(private_rows.read_as(stored.owner))?.submissions else []
}

// Returns the applicant's id, and at least one submission. A draft gets the same answer as a
// worksheet that doesn't exist.
pub fn submitted(db: State, staff: Staff, id: Str) -> (Text, List<Submission>) {
  claim if succeeds {
    result.1.size > 0 and identical(result.1.last(), last_submitted(db, id))
  }

  stored = db.worksheets.get(id) else fail no_such_worksheet()
  submissions = read_submissions(staff.role, stored)
  if submissions.is_empty() { fail no_such_worksheet() }
  (stored.owner, submissions)
}

// The worksheets that were last submitted for the address that has this key.
pub fn submitted_ids(db: State, _: Staff, key: Text) -> List<Text> {
  claim every id: Text {
    result.has(id)
      == (last_submitted(db, id) is some(latest)
        and address_key(latest.application.premises.address) == key)
  }

  db.worksheets.all_with_key(it => it.address, key).keys()
}

pub fn why_not_decide(inspector_id: Str, applicant_id: Str, latest: Submission) -> Text? {
  if latest.decision is not none { return "This has already been decided." }
  if inspector_id == applicant_id {
    return "This is your own worksheet, so another inspector has to decide it."
  }

  none
}

// This has to open the whole worksheet to save it again, so it gives nothing back.
pub fn record_decision(edit db: State, id: Str, take decision: Decision) {
  // It puts this decision on this worksheet's latest submission, and changes nothing else.
  claim if succeeds {
    identical(db.names, old db.names)
      and identical(db.rule_changes, old db.rule_changes)
      and db.worksheets.differs_only_at(old db.worksheets, id)
      and (old db).worksheets.row(id) is some(before)
      and db.worksheets.row(id) is some(after)
      and after.owner == before.owner
      and gains(contents(before), contents(after), decision)
  }

  stored = db.worksheets.get(id) else fail no_such_worksheet()
  var sheet: Worksheet =
    stored.read(private_rows.read_as(stored.owner)) else panic("that's its owner")
  latest = sheet.submissions.pop() else fail no_such_worksheet()
  sheet.submissions.push(Submission { ..latest, decision })
  db.worksheets.put(id, Private(stored.owner, sheet))
}

spec fn contents(stored: Private<Worksheet>) -> Worksheet? {
  stored.read(private_rows.read_as(stored.owner))
}

pub spec fn last_submitted(db: State, id: Text) -> Submission? {
  contents(try db.worksheets.row(id))?.submissions.last()
}

// This is put in the terms of State.rules, which keeps their proofs short.
spec fn gains(before: Worksheet?, after: Worksheet?, decision: Decision) -> Bool {
  before?.submissions.last() is some(latest)
    and not is_edited(before, after)
    and if latest.decision is none {
      keeps_the_record(before, after)
        and newly_decided(before, after) is some(decided)
        and identical(decided.application, latest.application)
        and decided.decision == decision
    }
}
