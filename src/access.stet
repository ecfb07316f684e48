// Who may see and do what. Queries and mutations get their rows from these functions, and don't
// test the user themselves.
import calls
import server/backend { User }
import server/private_rows { Private }
import ./state { State }
import ./worksheet { Worksheet }

// Returns none if the worksheet is someone else's, even for an inspector.
pub fn read_own(user: User, stored: Private<Worksheet>) -> Worksheet? {
  claim (result is not none) == (stored.owner == user.id)

  stored.read(private_rows.read_as(user.id))
}

// Someone else's worksheet gets the same answer as one that doesn't exist.
pub fn own_worksheet(db: State, user: User, id: Str) -> Worksheet {
  stored = db.worksheets.get(id) else fail no_such_worksheet()
  read_own(user, stored) else fail no_such_worksheet()
}

pub fn worksheet_to_edit(db: State, user: User, id: Str) -> Worksheet {
  sheet = own_worksheet(db, user, id)
  match sheet.status() {
    :draft | :returned => sheet
    :submitted => fail calls.forbidden(
      "This worksheet has been submitted. It can't be changed unless an inspector returns it."
    )
    :approved | :denied => fail calls.forbidden(
      "This worksheet has been decided, and can't be changed. Make a copy to work on."
    )
  }
}

fn no_such_worksheet() -> calls.CallError { calls.not_found("There's no such worksheet.") }

// The user's worksheets, by id.
pub fn own_worksheets(db: State, user: User) -> Map<Text, Worksheet> {
  var found = Map<Text, Worksheet>()
  for row in db.worksheets.all_with_key(it => it.owner, user.id) {
    found[row.key()] = read_own(user, row.value()) else panic("the index has only their rows")
  }

  found
}
