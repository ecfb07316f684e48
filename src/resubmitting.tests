// After a return, an applicant edits her floor through the page, and an inspector reads the
// changes.
import random
import test_tabs { BrowserTab, css }
import server/scenarios { TestClient, wait }
import ../share/samples { checking_rule, one_exit_hall, plan_of }
import ./helpers/accounts { joined, signed_in }
import ./helpers/screens {
  add_exit, add_room, ann_opens, choose_from_menu, enter, pick, remove_door, remove_room,
}
import ./helpers/server_calls { drafted, filed, rule_on, send_in, set_rule }
import ./main { play }

with scenarios, test_tabs

// Submits the worksheet, and gives the list that the inspector reads. They then return it again.
fn changes_shown(applicant: TestClient, inspector: TestClient, id: Str) -> List<Text> {
  send_in(applicant, id)
  tab = inspector.open_tab("/office/{id}")
  lines = tab.texts(css(".changes li"))
  tab.close()
  rule_on(inspector, id, :returned)
  wait(2s)
  lines
}

fn rename(tab: BrowserTab, name: Str, new_name: Str) {
  pick(tab, name)
  enter(tab, "Name", new_name)
}

// Returns Ann, an inspector, the id of a worksheet that has been returned, and her tab on it.
fn returned() -> (TestClient, TestClient, Text, BrowserTab) {
  (ann, admin) = (joined("ann"), signed_in("admin"))
  id = drafted(ann, plan_of([20, 5], [(1, 0, 36), (2, 1, 32)]))
  _ = changes_shown(ann, admin, id)
  tab = ann.open_tab("/worksheets/{id}")
  (ann, admin, id, tab)
}

test "a room that takes a removed one's place isn't reported as renamed" {
  play(() => {
    (ann, admin, id, tab) = returned()
    remove_room(tab, "Room 2")
    tab.reload()
    add_room(tab, "Kitchen", "2", leads_to: "Outside", width: "36")
    rename(tab, "Room 1", "Hall")
    expect changes_shown(ann, admin, id) == [
      "Removed Room 2, which had 5 people.",
      "Room 1 is now called Hall.",
      "Added Kitchen, with 2 people.",
      "Removed Door 2, between Room 2 and Room 1.",
      "Added Exit 2, between Kitchen and Outside, 36 in.",
    ]
  })
}

test "a removal that she undid isn't reported, even after she added another in its place" {
  play(() => {
    (ann, admin, id, tab) = returned()
    remove_room(tab, "Room 2")
    add_room(tab, "Kitchen", "2", leads_to: "Outside", width: "36")
    for _ in 0..2 { tab.click("Undo") }
    expect changes_shown(ann, admin, id) == ["No room, occupant or door has changed."]
  })
}

test "a door that's moved to the room that took its old room's place is reported as moved" {
  play(() => {
    (ann, admin, id, tab) = returned()
    pick(tab, "Door 2")
    tab.type("And", "Outside")
    tab.type("Between", "Room 1")
    remove_room(tab, "Room 2")
    add_room(tab, "Kitchen", "2", leads_to: "Outside", width: "36")
    pick(tab, "Exit 2")
    tab.type("Between", "Kitchen")
    tab.type("And", "Room 1")
    expect changes_shown(ann, admin, id).has("Door 2 is now between Kitchen and Room 1.")
  })
}

test "a new name for the worksheet, and one for a door, are each listed" {
  play(() => {
    (ann, admin) = (joined("ann"), signed_in("admin"))
    set_rule(admin, checking_rule)
    id = filed(ann, 40)
    rule_on(admin, id, :returned)
    tab = ann.open_tab("/worksheets/{id}")
    choose_from_menu(tab, "Change name or address")
    tab.type("Business or venue", "Tango Hall")
    tab.click("Save")
    rename(tab, "Exit 1", "Front")
    expect changes_shown(ann, admin, id)
      == ["It was for Studio, 14 Mill Lane.", "Exit 1 is now called Exit 1 (Front)."]
  })
}

// A room of one person, with at most one exit. Each is known by the step that added it.
data Made { step: Int, name: Text, exit: Int? }

// The lines for the rooms and their exits, in order of their text and with no door numbers.
fn true_changes(before: [Made], after: [Made]) -> List<Text> {
  var lines = List<Text>()
  for was in before {
    now = after.first_where(it => it.step == was.step)
    if now is none { lines.push("Removed {was.name}, which had 1 person.") }
    if now is some(it) and it.name != was.name { lines.push("{was.name} is now called {it.name}.") }
    if was.exit is not none and was.exit != now?.exit {
      lines.push("Removed Exit, between {was.name} and Outside.")
    }
  }

  for now in after {
    was = before.first_where(it => it.step == now.step)
    if was is none { lines.push("Added {now.name}, with 1 person.") }
    if now.exit is not none and now.exit != was?.exit {
      lines.push("Added Exit, between {now.name} and Outside, 36 in.")
    }
  }

  if lines.is_empty() { ["No room, occupant or door has changed."] } else { lines.sorted() }
}

fn without_door_number(line: Str) -> Text {
  (start, some(rest)) = line.cut_text(" Exit ") else return line
  "{start} Exit,{rest.cut(',').1 else rest}"
}

// Adds, removes or renames something, both on the page and in `rooms`.
fn edit_at_random(tab: BrowserTab, edit rooms: List<Made>, edit rng: random.Rng, step: Int) {
  at = rng.below(rooms.size)
  name = copy rooms[at].name
  match rng.below(4) {
    0 | 1 if rooms.size > 1 + rng.below(2) => {
      remove_room(tab, name)
      _ = rooms.remove(at)
    }
    0 | 1 => {
      add_room(tab, "Store {step}", "1", leads_to: "Outside", width: "36")
      rooms.push(Made { step, name: "Store {step}", exit: step })
    }
    2 => {
      rename(tab, name, "Hall {step}")
      rooms[at].name = "Hall {step}"
    }
    _ if rooms[at].exit is none => {
      add_exit(tab, name, width: "36")
      rooms[at].exit = step
    }
    else => {
      row = tab.texts(css(".door-schedule tbody tr")).first_where(it => it.contains("{name} →"))
      remove_door(tab, (row else panic("it has an exit")).cut_text(" {name}").0)
      rooms[at].exit = none
    }
  }
}

test "the list is just what she did, whatever she undoes, and however often it's returned" {
  set_time_limit(3m)
  seed = each(0..4)
  play(() => {
    (ann, id, tab) = ann_opens(one_exit_hall(1))
    admin = signed_in("admin")
    _ = changes_shown(ann, admin, id)
    var rng = random.new(seed), rooms: List<Made> = [Made { step: 0, name: "Room 1", exit: 0 }]
    var submitted = copy rooms, earlier = List<List<Made>>()
    for step in 1..=40 {
      match rng.below(12) {
        0 => {
          tab.reload()
          earlier.clear()
        }
        1..=3 => for _ in 0..=rng.below(3) {
          rooms = earlier.pop() else break
          tab.click("Undo")
        }
        else => {
          earlier.push(rooms)
          edit_at_random(tab, edit rooms, edit rng, step)
        }
      }

      if step % 4 == 0 {
        lines = changes_shown(ann, admin, id).map(line => without_door_number(line))
        expect lines.sorted() == true_changes(submitted, rooms)
        submitted = rooms
      }
    }
  })
}
