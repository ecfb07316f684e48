// What an applicant does with their own worksheets.
import calls { Edit, Seen }
import server/backend { Tx, User }
import server/private_rows { Private }
import ../share/plan { Plan }
import ../share/verdict { Recheck, Verdict }
import ./access
import ./example
import ./history
import ./history { Round }
import ./same_address { OtherWorksheet, Others, address_key }
import ./state { State }
import ./worksheet { Application, Note, Premises, PremisesName, Status, Submission, Worksheet }
import ./worksheet_rules { newly_decided }

// Anyone can join, so this keeps one account from filling the server. Those that have been approved
// or denied don't count, since each took an inspector's decision and can never be removed.
const max_unfinished = 100

// The page would be slow to work out the verdicts of a whole list.
pub data ListedWorksheet {
  key id: Text,
  application: Application,
  verdict: Verdict,
  status: Status,
  changed_at: Moment,
}

// Gives the most recently changed first.
export query list(user: User, db: State) -> List<ListedWorksheet> {
  claim if succeeds {
    every it in result { db.worksheets.row(it.id)?.owner == user.id }
  }

  listed = access.own_worksheets(db, user).map((id, sheet) => ListedWorksheet {
    id,
    application: sheet.application(db.capacity_rule()),
    verdict: sheet.verdict(db.capacity_rule()),
    status: sheet.status(),
    changed_at: sheet.changed_at,
  })

  listed.sorted_by(it => it.changed_at).reversed()
}

pub data OwnWorksheet {
  id: Text,
  application: Application,
  recheck: Recheck?,
  status: Status,
  is_editable: Bool,
  history: List<Round>,
}

export query open(user: User, db: State, id: Text) -> OwnWorksheet {
  sheet = access.own_worksheet(db, user, id)
  OwnWorksheet {
    id,
    application: sheet.application(db.capacity_rule()),
    recheck: sheet.submissions.last()?.recheck(db.capacity_rule()),
    status: sheet.status(),
    is_editable: sheet.is_editable(),
    history: history.latest_first(db.names, sheet.submissions),
  }
}

// Her other worksheets for this one's address. Anyone else's would tell her that they exist.
export query others(user: User, db: State, id: Text) -> Others {
  claim if succeeds {
    every it in result.latest { is_beside(db, user, id, it.id) }
  }

  // Unless it says that there are more, none is missing.
  claim if succeeds and result.more == 0 {
    every other_id: Text {
      if is_beside(db, user, id, other_id) { result.latest.any(it => it.id == other_id) }
    }
  }

  address = address_key(access.own_worksheet(db, user, id).premises.address)
  var found = List<OtherWorksheet>()
  ids = access.own_ids(db, user)
  for done, other_id in ids {
    invariant every it in found { is_beside(db, user, id, it.id) }
    invariant every passed in ids[..done] {
      if is_beside(db, user, id, passed) { found.any(it => it.id == passed) }
    }

    sheet = access.own_worksheet(db, user, other_id)
    if other_id == id or address_key(sheet.premises.address) != address { continue }
    found.push(OtherWorksheet {
      id: other_id,
      name: sheet.premises.name,
      status: sheet.status(),
      occupants: sheet.floor.occupants(),
      changed_at: sheet.changed_at,
    })
  }

  Others(found)
}

// Whether these are two worksheets, both hers and for one address.
spec fn is_beside(db: State, user: User, id: Text, other_id: Text) -> Bool {
  other_id != id
    and db.worksheets.row(id) is some(opened_row)
    and db.worksheets.row(other_id) is some(other_row)
    and access.read_own(user, opened_row) is some(opened)
    and access.read_own(user, other_row) is some(other)
    and address_key(other.premises.address) == address_key(opened.premises.address)
}

// A constant's rules are checked once, as it's built.
const empty_floor = Plan {}

// ## Starting one
// Each of these returns the new worksheet's id.

export mutation create(user: User, edit db: State, edit tx: Tx, premises: Premises) -> Text {
  add(user, edit db, edit tx, premises, empty_floor)
}

export mutation create_example(user: User, edit db: State, edit tx: Tx) -> Text {
  add(user, edit db, edit tx, example.premises, example.floor)
}

// The copy is a draft with no history, for trying a variant or applying again.
export mutation duplicate(user: User, edit db: State, edit tx: Tx, id: Text) -> Text {
  Worksheet { premises, floor, .. } = access.own_worksheet(db, user, id)
  name = PremisesName.of("{premises.name} (copy)") else premises.name
  add(user, edit db, edit tx, Premises { ..premises, name }, floor)
}

fn add(user: User, edit db: State, edit tx: Tx, premises: Premises, floor: Plan) -> Text {
  // She's never refused for good: one of the worksheets that are in the way can still be deleted or
  // decided.
  claim if fails {
    any id: Text {
      (old db).worksheets.row(id) is some(stored)
        and access.read_own(user, stored) is some(sheet)
        and sheet.status() is :draft | :submitted | :returned
    }
  }

  if access.own_worksheets(db, user).count((_, sheet) => not sheet.is_final()) >= max_unfinished {
    fail calls.invalid(
      "You have {max_unfinished} worksheets in progress, which is the most. Delete a draft, or wait until one is approved or denied."
    )
  }

  id = tx.new_id()
  db.worksheets.insert(id, Private(user.id, Worksheet { premises, floor, changed_at: tx.now }))
  id
}

// ## Changing one

// `seen` is the plan that the edit began from, so a window that's out of date can't undo what was
// done in another.
export mutation save_floor(
  user: User,
  edit db: State,
  edit tx: Tx,
  id: Text,
  seen: Plan,
  edited: Plan,
) {
  sheet = access.worksheet_to_edit(db, user, id)
  if sheet.floor != seen {
    fail calls.invalid(
      "That change wasn't saved, since the worksheet has changed. Look it over, and try again."
    )
  }

  excused_rooms = sheet.excused_rooms + sheet.floor.misnamed_rooms(except: sheet.excused_rooms)
  edited.check_names(excused: excused_rooms)
  db.worksheets.put(id, Private(user.id, Worksheet {
    ..sheet,
    floor: edited,
    excused_rooms,
    changed_at: tx.now,
  }))
}

export mutation set_premises(
  user: User,
  edit db: State,
  edit tx: Tx,
  id: Text,
  change: Edit<Premises>,
) -> Premises {
  sheet = access.worksheet_to_edit(db, user, id)
  premises = change.over(sheet.premises)
  db.worksheets.put(id, Private(user.id, Worksheet { ..sheet, premises, changed_at: tx.now }))
  premises
}

export mutation delete(user: User, edit db: State, id: Text, seen: Seen<Application>) {
  sheet = access.own_worksheet(db, user, id)
  if not sheet.submissions.is_empty() {
    fail calls.forbidden("This worksheet has been submitted, so it stays on the record.")
  }

  seen.check_unchanged(sheet.application(db.capacity_rule()))
  db.worksheets.remove(id)
}

// `rounds_seen` is how many rounds her screen was showing when she was asked. A return changes
// nothing in `seen`, so that alone wouldn't show that she had missed one.
export mutation submit(
  user: User,
  edit db: State,
  edit tx: Tx,
  id: Text,
  seen: Seen<Application>,
  rounds_seen: Int,
  note: Note,
) {
  // There's no submission, and so no return, beyond those that she was shown. The last line is for
  // the proofs of the rules on decisions in State.rules, which need to know that this makes none.
  claim if succeeds {
    (old db).worksheets.row(id) is some(before)
      and db.worksheets.row(id) is some(after)
      and access.read_own(user, before)?.submissions.size == rounds_seen
      and newly_decided(access.read_own(user, before), access.read_own(user, after)) is none
  }

  var sheet = access.worksheet_to_edit(db, user, id)
  if sheet.submissions.size != rounds_seen {
    fail calls.invalid(
      "The worksheet has changed, since an inspector has returned it. Read why, and then submit it again."
    )
  }

  application = sheet.application(db.capacity_rule())
  seen.check_unchanged(
    application,
    message: "The worksheet or the capacity rule has just changed. Look it over, and submit it again.",
  )
  if sheet.floor.occupants() == 0 {
    fail calls.invalid("Enter the rooms and their occupants first.")
  }

  sheet.submissions.push(Submission { application, note, submitted_at: tx.now })
  sheet.changed_at = tx.now
  db.worksheets.put(id, Private(user.id, sheet))
}
