// Undo and Redo, when some changes can't be saved.
import test_tabs { BrowserTab, css, role, wait }
import server/scenarios { TestClient }
import ../share/plan { Room }
import ./account { joined, sign_in_by_form, signed_in }
import ./editing { enter, pick }
import ./example
import ./main { play }
import ./workspace { verdict }
import ./worksheets { application_of, save }

with scenarios, test_tabs

// Returns Ann, the example's id, and a tab in which she has removed Studio B.
fn without_studio_b() -> (TestClient, Text, BrowserTab) {
  ann = joined("ann")
  id = ann.send(Server.worksheets.create_example())
  tab = ann.open_tab("/worksheets/{id}")
  pick(tab, "Studio B")
  tab.click("Remove room and its doors")
  expect occupants(tab) == "266" and tab.is_visible("Saved")
  (ann, id, tab)
}

fn occupants(tab: BrowserTab) -> Text { verdict(tab)[1] }

fn reconnect(tab: BrowserTab) {
  tab.set_network(:ok)
  wait(1m)
}

// Changing her password on another device ends her other sessions. Returns that device.
fn end_her_session() -> TestClient {
  phone = signed_in("ann")
  phone.with_login(phone.post_call(Server.account.change_password("a-password", "a-new-password")))
}

test "an Undo that can't be saved can be pressed again" {
  play(() => {
    (ann, id, tab) = without_studio_b()
    tab.set_network(:offline)
    tab.click("Undo")
    wait(1m)
    reconnect(tab)
    expect tab.has_text(css("#notices"), "wasn't saved") and occupants(tab) == "266"
    expect tab.is_enabled("Undo") and tab.is_disabled("Redo")

    tab.click("Undo")
    expect occupants(tab) == "301" and application_of(ann, id).floor == example.floor
    tab.reload()
    expect occupants(tab) == "301" and tab.count(css(".door")) == 7
  })
}

test "an edit that isn't saved, in an outage or as her session ends, leaves Undo as it was" {
  is_outage = each(true, false)
  play(() => {
    (_, _, tab) = without_studio_b()
    pick(tab, "Lobby")
    if is_outage {
      tab.set_network(:offline)
      enter(tab, "Occupants", "16")
      wait(1m)
      reconnect(tab)
    } else {
      tab.type(role(:field, "Occupants"), "66")
      _ = end_her_session()
      wait(1m)
      sign_in_by_form(tab, "ann", "a-new-password")
    }

    expect tab.is_visible("Lobby, 15 people")
    tab.click("Undo")
    expect occupants(tab) == "301" and tab.is_disabled("Undo")
    tab.click("Redo")
    expect occupants(tab) == "266"
  })
}

test "another window's change ends Undo while hers is failing, even if it's the same change" {
  elsewhere = each(20, 16)
  play(() => {
    (ann, id, tab) = without_studio_b()
    pick(tab, "Lobby")
    tab.set_network(:offline)
    enter(tab, "Occupants", "16")
    floor = application_of(ann, id).floor
    lobby = floor.room(4) else panic("the example has a lobby")
    save(ann, id, floor.with_room(Room { ..lobby, occupants: elsewhere }))
    wait(1m)
    reconnect(tab)
    expect tab.is_visible("Lobby, {elsewhere} people")
    expect tab.is_disabled("Undo") and tab.is_disabled("Redo")
  })
}
