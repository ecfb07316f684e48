// Opening a worksheet's screen, using it and reading it.
import test_tabs { BrowserTab, css, role }
import server/scenarios { TestClient }
import ../../share/plan { Plan }
import ../../share/samples { checking_rule }
import ./accounts { joined, signed_in }
import ./server_calls { drafted, set_rule }

// ## Opening

// Ann joins, drafts this floor and opens it. Returns her, the worksheet's id and her tab.
pub fn ann_opens(floor: Plan) -> (TestClient, Text, BrowserTab) {
  ann = joined("ann")
  id = drafted(ann, floor)
  tab = ann.open_tab("/worksheets/{id}")
  (ann, id, tab)
}

// The same, for a scene that needs only the tab.
pub fn open_draft(floor: Plan) -> BrowserTab { ann_opens(floor).2 }

// An inspector first sets the rule that checks for critical doors.
pub fn open_checked(floor: Plan) -> BrowserTab {
  set_rule(signed_in("admin"), checking_rule)
  open_draft(floor)
}

pub fn open_example() -> BrowserTab {
  tab = joined("ann").open_tab("/")
  tab.click("Try an example studio")
  tab
}

// ## Using

// Selects a room or a door in its table.
pub fn pick(tab: BrowserTab, name: Str) { tab.click(css("td button", text: name)) }

pub fn enter(tab: BrowserTab, field: Str, text: Str) {
  tab.type(role(:field, field), text)
  tab.press("enter")
}

pub fn add_room(tab: BrowserTab, name: Str, occupants: Str, leads_to: Str, width: Str) {
  tab.click("Add a room")
  tab.type("Room name", name)
  tab.type("Most people in it at once", occupants)
  tab.type("Door leads to", leads_to)
  tab.type("Clear width in inches", width)
  tab.click("Add room")
}

pub fn add_exit(tab: BrowserTab, room: Str, width: Str) {
  tab.click("Add a door")
  tab.type("Between", room)
  tab.type("Clear width in inches", width)
  tab.click("Add door")
}

pub fn remove_room(tab: BrowserTab, name: Str) {
  pick(tab, name)
  tab.click("Remove room and its doors")
}

pub fn remove_door(tab: BrowserTab, title: Str) {
  pick(tab, title)
  tab.click("Remove door")
}

pub fn choose_from_menu(tab: BrowserTab, item: Str) {
  tab.click("More")
  tab.click(item)
}

pub fn submit(tab: BrowserTab) {
  tab.click("Submit for inspection")
  tab.click("Submit")
}

// ## Reading

// The headline, and then the occupants, those who get out and those who are left.
pub fn verdict(tab: BrowserTab) -> List<Text> { tab.texts(css(".verdict h2, .verdict dd")) }

// Those in the submit dialog.
pub fn warnings(tab: BrowserTab) -> List<Text> { tab.texts(css("dialog .alert")) }
