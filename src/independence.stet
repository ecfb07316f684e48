// Proves that other worksheets never change what one shows, or whether it can be submitted or
// decided. As in privacy.stet, each function makes a call with another worksheet and without it,
// and nothing runs them.
import calls { Seen }
import server/backend { Staff, Tx, User }
import server/private_rows { Private }
import ./office { Reviewed }
import ./privacy { answer }
import ./state { State }
import ./worksheet { Application, Note, Outcome, Worksheet }
import ./worksheets

// Both screens work out their figures and verdict from what these two queries give.
pub fn opening_ignores_others(
  edit db: State,
  user: User,
  staff: Staff,
  id: Text,
  other_id: Text,
  other: Private<Worksheet>,
) -> ProofOnly<Bool> fails nothing {
  claim result

  if other_id == id { return proof_only(true) }
  db.worksheets.put(other_id, other)
  hers_with_it = answer(() => worksheets.open(user, db, id))
  case_with_it = answer(() => office.open(staff, db, id))
  db.worksheets.remove(other_id)
  hers_without_it = answer(() => worksheets.open(user, db, id))
  case_without_it = answer(() => office.open(staff, db, id))
  proof_only(identical(hers_with_it, hers_without_it) and identical(case_with_it, case_without_it))
}

// A mutation changes the State, so each call gets its own.
fn with_row(take db: State, id: Text, row: Private<Worksheet>?) -> State {
  if row is some(stored) { db.worksheets.put(id, stored) } else { db.worksheets.remove(id) }
  db
}

pub fn submitting_ignores_others(
  db: State,
  edit tx: Tx,
  user: User,
  id: Text,
  seen: Seen<Application>,
  rounds_seen: Int,
  note: Note,
  other_id: Text,
  other: Private<Worksheet>,
) -> ProofOnly<Bool> fails nothing {
  claim result

  if other_id == id { return proof_only(true) }
  var crowded = with_row(copy db, other_id, other), alone = with_row(copy db, other_id, none)

  // allow(lost-edit): It's a dry run, and only the answer matters.
  with_it =
    answer(() => worksheets.submit(user, edit crowded, edit tx, id, seen, rounds_seen, note))

  // allow(lost-edit): So is this.
  without_it =
    answer(() => worksheets.submit(user, edit alone, edit tx, id, seen, rounds_seen, note))
  proof_only(identical(with_it, without_it))
}

pub fn deciding_ignores_others(
  db: State,
  edit tx: Tx,
  staff: Staff,
  id: Text,
  seen: Seen<Reviewed>,
  outcome: Outcome,
  note: Note,
  other_id: Text,
  other: Private<Worksheet>,
) -> ProofOnly<Bool> fails nothing {
  claim result

  if other_id == id { return proof_only(true) }
  var crowded = with_row(copy db, other_id, other), alone = with_row(copy db, other_id, none)

  // allow(lost-edit): It's a dry run, and only the answer matters.
  with_it = answer(() => office.decide(staff, edit crowded, edit tx, id, seen, outcome, note))

  // allow(lost-edit): So is this.
  without_it = answer(() => office.decide(staff, edit alone, edit tx, id, seen, outcome, note))
  proof_only(identical(with_it, without_it))
}
