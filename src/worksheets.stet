// What an applicant does with their own worksheets.
import calls
import server/backend { Tx, User }
import server/private_rows { Private }
import ./access
import ./state { State }
import ./worksheet { Premises, Worksheet }

// Anyone can join, so this keeps one account from filling the server.
const max_worksheets = 100

pub data ListedWorksheet { key id: Text, premises: Premises, changed_at: Moment }

// Gives the most recently changed first.
export query list(user: User, db: State) -> List<ListedWorksheet> {
  listed = access.own_worksheets(db, user).map((id, sheet) => ListedWorksheet {
    id,
    premises: sheet.premises,
    changed_at: sheet.changed_at,
  })

  listed.sorted_by(it => it.changed_at).reversed()
}

// Returns the new worksheet's id.
export mutation create(user: User, edit db: State, edit tx: Tx, premises: Premises) -> Text {
  if db.worksheets.count_by(it => it.owner, user.id) >= max_worksheets {
    fail calls.invalid(
      "You have {max_worksheets} worksheets, which is the most. Delete a draft first."
    )
  }

  id = tx.new_id()
  db.worksheets.insert(id, Private(user.id, Worksheet { premises, changed_at: tx.now }))
  id
}
