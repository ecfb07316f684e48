// Proves that what's private makes no difference to what others are told. Each function here makes
// a call, changes the secret, and makes the call again. Nothing runs them.
import calls { Edit, Seen }
import server/backend { Staff, Tx, User }
import server/private_rows { Private }
import ../share/plan { Plan }
import ./access
import ./office
import ./state { State }
import ./worksheet { Application, Note, Premises, Worksheet }
import ./worksheets

pub type Answer<T, E> = replied(T) | refused(E)

pub fn answer<T, E>(call: fn() -> T fails E) -> Answer<T, E> {
  :replied(call() catch refusal { return :refused(refusal) })
}

// Someone else's worksheet opens just as one that doesn't exist does, and affects no other.
pub fn opening_shows_nothing_of_others(
  edit db: State,
  user: User,
  asked_id: Text,
  hidden_id: Text,
  hidden: Private<Worksheet>,
) -> ProofOnly<Bool> fails nothing {
  claim result

  if hidden.owner == user.id { return proof_only(true) }
  db.worksheets.put(hidden_id, hidden)
  with_it = answer(() => worksheets.open(user, db, asked_id))
  db.worksheets.remove(hidden_id)
  without_it = answer(() => worksheets.open(user, db, asked_id))
  proof_only(identical(with_it, without_it))
}

// Every mutation that an applicant aims at a worksheet, with its other arguments.
pub type Change =
  | save_floor(seen: Plan, edited: Plan)
  | set_premises(Edit<Premises>)
  | duplicate
  | delete(Seen<Application>)
  | submit(seen: Seen<Application>, rounds_seen: Int, note: Note)

fn attempt(user: User, edit db: State, edit tx: Tx, id: Text, change: Change) {
  match change {
    :save_floor(seen, edited) => worksheets.save_floor(user, edit db, edit tx, id, seen, edited)
    :set_premises(edited) => _ = worksheets.set_premises(user, edit db, edit tx, id, edited)
    :duplicate => _ = worksheets.duplicate(user, edit db, edit tx, id)
    :delete(seen) => worksheets.delete(user, edit db, id, seen)
    :submit(seen, rounds_seen, note) =>
      worksheets.submit(user, edit db, edit tx, id, seen, rounds_seen, note)
  }
}

// A change to someone else's worksheet is refused, in the same words as if it didn't exist.
pub fn a_refusal_shows_nothing_of_others(
  edit db: State,
  edit tx: Tx,
  user: User,
  change: Change,
  hidden_id: Text,
  hidden: Private<Worksheet>,
) -> ProofOnly<Bool> fails nothing {
  claim result

  if hidden.owner == user.id { return proof_only(true) }
  db.worksheets.put(hidden_id, hidden)
  with_it = answer(() => attempt(user, edit db, edit tx, hidden_id, change))
  db.worksheets.remove(hidden_id)
  without_it = answer(() => attempt(user, edit db, edit tx, hidden_id, change))
  proof_only(with_it is :refused(_) and identical(with_it, without_it))
}

// What an inspector opens doesn't depend on any working copy.
pub fn a_case_shows_nothing_of_a_working_copy(
  edit db: State,
  staff: Staff,
  asked_id: Text,
  hidden_id: Text,
  owner: Text,
  sheet: Worksheet,
  other: Worksheet,
) -> ProofOnly<Bool> fails nothing {
  claim result

  reworked = Worksheet { ..other, submissions: sheet.submissions }
  db.worksheets.put(hidden_id, Private(owner, sheet))
  before = answer(() => office.open(staff, db, asked_id))
  found_before = answer(() => access.submitted(db, staff, asked_id))
  db.worksheets.put(hidden_id, Private(owner, reworked))
  after = answer(() => office.open(staff, db, asked_id))
  found_after = answer(() => access.submitted(db, staff, asked_id))
  prove identical(found_before, found_after)

  proof_only(identical(before, after))
}

// Nor does its row in a tray, or whether a search finds it.
pub fn a_tray_shows_nothing_of_a_working_copy(
  db: State,
  staff: Staff,
  search: Text,
  id: Text,
  owner: Text,
  sheet: Worksheet,
  other: Worksheet,
) -> ProofOnly<Bool> fails nothing {
  claim result

  reworked = Worksheet { ..other, submissions: sheet.submissions }
  before = office.listed(db, staff, id, Private(owner, sheet), search)
  after = office.listed(db, staff, id, Private(owner, reworked), search)
  proof_only(identical(before, after))
}

// A draft opens for an inspector just as a worksheet that doesn't exist does.
pub fn a_case_shows_nothing_of_a_draft(
  edit db: State,
  staff: Staff,
  asked_id: Text,
  hidden_id: Text,
  owner: Text,
  draft: Worksheet,
) -> ProofOnly<Bool> fails nothing {
  claim result

  if not draft.submissions.is_empty() { return proof_only(true) }
  db.worksheets.put(hidden_id, Private(owner, draft))
  with_it = answer(() => office.open(staff, db, asked_id))
  found_with_it = answer(() => access.submitted(db, staff, asked_id))
  db.worksheets.remove(hidden_id)
  without_it = answer(() => office.open(staff, db, asked_id))
  found_without_it = answer(() => access.submitted(db, staff, asked_id))
  prove identical(found_with_it, found_without_it)

  proof_only(identical(with_it, without_it))
}
