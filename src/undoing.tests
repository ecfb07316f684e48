// Undo and Redo, through the page.
import random
import test_server
import test_tabs { BrowserTab, css, role, wait }
import server/scenarios { TestClient, kill, start }
import ../share/plan { Room }
import ../share/samples { one_exit_hall }
import ./account
import ./example
import ./helpers/accounts { joined, sign_in_by_form, signed_in }
import ./helpers/screens {
  add_room, ann_opens, enter, open_checked, open_example, pick, remove_door, remove_room, verdict,
}
import ./helpers/server_calls { application_of, save }
import ./main { play }
import ./worksheets

with scenarios, test_tabs

test "removing a room takes its doors, and Undo brings them back" {
  play(() => {
    tab = open_example()
    remove_room(tab, "Studio B")
    expect verdict(tab) == ["71 people can't get out", "266", "195", "71"]
      and tab.count(css(".door")) == 5
    tab.click("Undo")
    remove_door(tab, "Door 2")
    expect verdict(tab) == ["233 people can't get out", "301", "68", "233"]
  })
}

test "a room can be added with no door, and one Undo takes it away" {
  play(() => {
    tab = open_checked(one_exit_hall(40))
    tab.click("Add a room")
    tab.type("Room name", "Store")
    tab.type("Most people in it at once", "2")
    tab.click("Add its first door")
    tab.click("Add room")
    expect verdict(tab)[0] == "2 people can't get out" and tab.count(css(".door")) == 1
    expect tab.texts(css(".room-schedule tbody tr"))[1] == "Store 2 None Backs up"
    expect tab.texts(css(".advice li"))
      == ["Add a way out for 2 people, whom no wider door would help."]

    tab.click("Undo")
    expect verdict(tab) == ["Everyone can get out", "40", "40", "0"]
  })
}

test "undo and redo are saved, and never take back another window's change" {
  play(() => {
    (ann, id, tab) = ann_opens(one_exit_hall(50))
    add_room(tab, "Loft", "7", leads_to: "Room 1", width: "36")
    tab.click("Undo")
    expect application_of(ann, id).floor == one_exit_hall(50) and tab.is_disabled("Undo")
    tab.click("Redo")
    expect application_of(ann, id).floor.occupants() == 57 and tab.is_enabled("Undo")

    save(ann, id, one_exit_hall(60))
    wait(2s)
    expect verdict(tab)[1] == "60" and tab.is_disabled("Undo")
  })
}

// ## When a change can't be saved

// Returns Ann, the example's id, and a tab in which she has removed Studio B.
fn without_studio_b() -> (TestClient, Text, BrowserTab) {
  ann = joined("ann")
  id = ann.send(Server.worksheets.create_example())
  tab = ann.open_tab("/worksheets/{id}")
  remove_room(tab, "Studio B")
  expect occupants(tab) == "266" and tab.is_visible("Saved")
  (ann, id, tab)
}

fn occupants(tab: BrowserTab) -> Text { verdict(tab)[1] }

// Presses Undo until it's disabled, and expects these occupants on the way.
fn expect_undoes(tab: BrowserTab, expected: [Text]) {
  var shown: List<Text> = [occupants(tab)]
  while tab.is_enabled("Undo") {
    tab.click("Undo")
    shown.push(occupants(tab))
  }

  expect shown == expected
}

fn reconnect(tab: BrowserTab) {
  tab.set_network(:ok)
  wait(20s)
}

// Setting her password on another device ends her other sessions, even if it's the same one.
fn end_her_session() {
  signed_in("ann").send(Server.account.change_password("a-password", "a-password"))
}

test "an Undo that can't be saved can be pressed again" {
  play(() => {
    (ann, id, tab) = without_studio_b()
    tab.set_network(:offline)
    tab.click("Undo")
    wait(1m)
    reconnect(tab)
    expect tab.has_text(css("#notices"), "wasn't saved") and occupants(tab) == "266"
    expect tab.is_enabled("Undo") and tab.is_disabled("Redo")

    tab.click("Undo")
    expect occupants(tab) == "301" and application_of(ann, id).floor == example.floor
    tab.reload()
    expect occupants(tab) == "301" and tab.count(css(".door")) == 7
  })
}

test "an edit that isn't saved, in an outage or as her session ends, leaves Undo as it was" {
  is_outage = each(true, false)
  play(() => {
    (_, _, tab) = without_studio_b()
    pick(tab, "Lobby")
    if is_outage {
      tab.set_network(:offline)
      enter(tab, "Occupants", "16")
      wait(1m)
      reconnect(tab)
    } else {
      tab.type(role(:field, "Occupants"), "66")
      end_her_session()
      wait(1m)
      sign_in_by_form(tab, "ann", "a-password")
    }

    expect tab.is_visible("Lobby, 15 people")
    tab.click("Undo")
    expect occupants(tab) == "301" and tab.is_disabled("Undo")
    tab.click("Redo")
    expect occupants(tab) == "266"
  })
}

test "another window's change ends Undo while hers is failing, even if it's the same change" {
  elsewhere = each(20, 16)
  play(() => {
    (ann, id, tab) = without_studio_b()
    pick(tab, "Lobby")
    tab.set_network(:offline)
    enter(tab, "Occupants", "16")
    floor = application_of(ann, id).floor
    lobby = floor.room(4) else panic("the example has a lobby")
    save(ann, id, floor.with_room(Room { ..lobby, occupants: elsewhere }))
    wait(1m)
    reconnect(tab)
    expect tab.is_visible("Lobby, {elsewhere} people")
    expect tab.is_disabled("Undo") and tab.is_disabled("Redo")
  })
}

test "a change that was saved can be undone, though her session ended before its answer came" {
  play(() => {
    (_, _, tab) = without_studio_b()
    pick(tab, "Lobby")
    tab.set_network(:lost_reply(test_server.every_time))
    enter(tab, "Occupants", "16")
    wait(each(0s, 1s))
    end_her_session()
    reconnect(tab)
    sign_in_by_form(tab, "ann", "a-password")
    expect_undoes(tab, ["267", "266", "301"])
  })
}

test "if an edit and its Undo fail, and its Redo is saved, that's one step" {
  play(() => {
    (_, _, tab) = without_studio_b()
    pick(tab, "Lobby")
    tab.set_network(:offline)
    enter(tab, "Occupants", "16")
    wait(25s)
    for button in ["Undo", "Redo"] { tab.click(button) }
    wait(20s)
    reconnect(tab)
    expect tab.has_text(css("#notices"), "the worksheet has changed")
    expect_undoes(tab, ["267", "266", "301"])
  })
}

// ## A plain model
// It has the hall's occupants in each version that was saved, and knows nothing of a failure.

type Press = set(occupants: Int) | undo | redo

data Versions { occupants: List<Int>, at: Int = 0 }

fn Versions.current(self) -> Int { @occupants[@at] }
fn Versions.can_undo(self) -> Bool { @at > 0 }
fn Versions.can_redo(self) -> Bool { @at + 1 < @occupants.size }

fn Versions.after(self, press: Press) -> Versions {
  match press {
    :set(occupants) => Versions { occupants: @occupants[..=@at] + [occupants], at: @at + 1 }
    :undo => Versions { ..self, at: @at - 1 }
    :redo => Versions { ..self, at: @at + 1 }
  }
}

// There are few numbers, so that an edit often makes a floor that she has had before.
fn drawn_press(edit rng: random.Rng, versions: Versions) -> Press {
  var presses: List<Press> = [:set(10 + (versions.current() + 1 + rng.below(3)) % 5)]
  if versions.can_undo() { presses.push(:undo) }
  if versions.can_redo() { presses.push(:redo) }
  presses[rng.below(presses.size)]
}

fn make(tab: BrowserTab, press: Press) {
  match press {
    :set(occupants) => enter(tab, "Occupants", "{occupants}")
    :undo => tab.click("Undo")
    :redo => tab.click("Redo")
  }
}

fn expect_shown(tab: BrowserTab, versions: Versions) {
  expect occupants(tab) == "{versions.current()}"
  expect tab.is_enabled("Undo") == versions.can_undo()
  expect tab.is_enabled("Redo") == versions.can_redo()
}

// What a few presses in a row can meet, and whether they're then saved.
table Trouble       | is_saved: Bool {
  nothing           | true
  late_request      | true
  late_reply        | true
  lost_reply        | true
  short_outage      | true
  long_outage       | false
  server_down       | false
  lost_requests     | false
  session_end       | false
  changed_elsewhere | false
}

fn begin(tab: BrowserTab, trouble: Trouble) {
  match trouble {
    :nothing => {}
    :late_request => tab.set_network(:late_request(5s))
    :late_reply => tab.set_network(:late_reply(5s))
    :lost_reply => tab.set_network(:lost_reply(1))
    :lost_requests => tab.set_network(:lost_request(test_server.every_time))
    :server_down => kill()
    :short_outage | :long_outage | :session_end | :changed_elsewhere => tab.set_network(:offline)
  }
}

fn finish(tab: BrowserTab, trouble: Trouble) {
  if trouble is :long_outage | :server_down | :lost_requests { wait(90s) }
  if trouble is :server_down { start([]) }
  if trouble is :session_end { end_her_session() }
  reconnect(tab)
  if trouble is :session_end { sign_in_by_form(tab, "ann", "a-password") }
}

test "whatever fails to save, Undo and Redo go through just her saved changes" {
  set_time_limit(3m)
  seed = each(0..3)
  play(() => {
    (ann, id, tab) = ann_opens(one_exit_hall(10))
    pick(tab, "Room 1")
    var rng = random.new(seed), saved = Versions { occupants: [10] }
    var troubles = Trouble.all[..] + Trouble.all
    rng.shuffle(edit troubles)
    for number, trouble in troubles {
      begin(tab, trouble)
      var shown = copy saved
      for _ in 0..=rng.below(3) {
        press = drawn_press(edit rng, shown)
        make(tab, press)
        shown = shown.after(press)
        expect_shown(tab, shown)
      }

      if trouble.is_saved { saved = shown }
      if trouble is :changed_elsewhere {
        save(signed_in("ann"), id, one_exit_hall(100 + number))
        saved = Versions { occupants: [100 + number] }
      }

      finish(tab, trouble)
      expect_shown(tab, saved)
    }

    while saved.can_undo() {
      tab.click("Undo")
      saved = saved.after(:undo)
      expect_shown(tab, saved)
    }

    expect application_of(signed_in("ann"), id).floor == one_exit_hall(saved.current())
  })
}

test "Undo keeps the last 100 steps that were saved, and one that failed pushes none out" {
  set_time_limit(2m)
  play(() => {
    (ann, id, tab) = ann_opens(one_exit_hall(5))
    for _ in 0..101 { tab.press_in("Room 1, 5 people", "right") }
    tab.set_network(:offline)
    tab.press_in("Room 1, 5 people", "down")
    wait(1m)
    reconnect(tab)
    for _ in 0..100 { tab.click("Undo") }
    expect tab.is_disabled("Undo")
    expect application_of(ann, id).floor.rooms[0].area == one_exit_hall(5).rooms[0].area.moved(1, 0)
  })
}
