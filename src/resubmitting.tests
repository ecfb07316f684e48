// After a return, an applicant edits her floor through the page, and an inspector reads the
// changes.
import test_tabs { BrowserTab, css }
import server/scenarios { TestClient, wait }
import ../share/plan { plan_of }
import ./account { joined, signed_in }
import ./editing { add_room, enter, pick }
import ./main { play }
import ./office { rule_on }
import ./worksheets { drafted, send_in }

with scenarios, test_tabs

// Submits the worksheet and returns it again. Gives the list that the inspector saw.
fn go_round(applicant: TestClient, inspector: TestClient, id: Str) -> List<Text> {
  send_in(applicant, id)
  tab = inspector.open_tab("/office/{id}")
  lines = tab.texts(css(".changes li"))
  tab.close()
  rule_on(inspector, id, :returned)
  wait(2s)
  lines
}

fn remove_room(tab: BrowserTab, name: Str) {
  pick(tab, name)
  tab.click("Remove room and its doors")
}

fn rename(tab: BrowserTab, name: Str, new_name: Str) {
  pick(tab, name)
  enter(tab, "Name", new_name)
}

// Returns Ann, an inspector, the id of a worksheet that has been returned, and her tab on it.
fn returned() -> (TestClient, TestClient, Text, BrowserTab) {
  (ann, admin) = (joined("ann"), signed_in("admin"))
  id = drafted(ann, plan_of([20, 5], [(1, 0, 36), (2, 1, 32)]))
  _ = go_round(ann, admin, id)
  tab = ann.open_tab("/worksheets/{id}")
  (ann, admin, id, tab)
}

test "a room that takes a removed one's place isn't reported as renamed" {
  play(() => {
    (ann, admin, id, tab) = returned()
    remove_room(tab, "Room 2")
    tab.reload()
    add_room(tab, "Kitchen", "2", leads_to: "Outside", width: "36")
    rename(tab, "Room 1", "Hall")
    expect go_round(ann, admin, id) == [
      "Removed Room 2, which had 5 people.",
      "Room 1 is now called Hall.",
      "Added Kitchen, with 2 people.",
      "Removed Door 2, between Room 2 and Room 1.",
      "Added Exit 2, between Kitchen and Outside, 36 in.",
    ]
  })
}
