// An applicant tries the suggested widths through the page.
import random
import test_server { NetworkMode }
import test_tabs { BrowserTab, css, wait }
import server/scenarios { TestClient }
import ../share/plan { Plan }
import ../share/samples { one_exit_hall, plan_of }
import ./helpers/accounts { signed_in }
import ./helpers/screens {
  add_room, ann_opens, choose_from_menu, enter, open_draft, pick, remove_door, remove_room, submit,
  verdict,
}
import ./helpers/server_calls { application_of, rule_on, save, send_in }
import ./main { play }
import ./office

with scenarios, test_tabs

// A hall of 200, with a 36-inch door to an empty lobby that has a 36-inch exit.
fn hall_and_lobby() -> Plan { plan_of([200, 0], [(1, 2, 36), (2, 0, 36)]) }

// Each door's width in whole inches, in the order of their numbers.
fn widths(floor: Plan) -> List<Int> { floor.doors.map(door => (door.width?.units else 0) / 100) }

fn click_any(tab: BrowserTab, buttons: [Str]) {
  for button in buttons {
    if tab.is_visible(button) { return tab.click(button) }
  }
}

// Returns Ann, her worksheet's id, and a tab in which she has just started a trial.
fn trying(floor: Plan) -> (TestClient, Text, BrowserTab) {
  (ann, id, tab) = ann_opens(floor)
  click_any(tab, ["Try that width", "Try those widths"])
  (ann, id, tab)
}

fn on_trial(tab: BrowserTab) -> List<Text> { tab.texts(css(".trial li")) }

const door_at_40 = "Door 1: trying 40 in, measured at 36 in"
const exit_at_40 = "Exit 2: trying 40 in, measured at 36 in"

test "trying a width leaves the measurement as it was" {
  play(() => {
    (ann, id, tab) = trying(one_exit_hall(200))
    expect verdict(tab) == ["Everyone can get out", "200", "200", "0"]
    expect tab.has_text(css(".trial"), "This is a trial.")
    expect on_trial(tab) == ["Exit 1: trying 40 in, measured at 36 in"]
    expect tab.texts(css(".door .load")) == ["200/200"]
    expect tab.texts(css(".door-schedule tbody tr"))
      == ["Exit 1 Room 1 → Outside trying 40 in, measured at 36 in 200 200 Full"]
    expect tab.is_disabled("Submit for inspection") and tab.is_disabled("Undo")

    wait(2s)
    expect ann.open_tab("/worksheets").texts(css(".card .status")) == ["20 people can't get out"]
    tab.reload()
    expect verdict(tab) == ["20 people can't get out", "200", "180", "20"]
    expect tab.count(css(".trial")) == 0 and tab.is_enabled("Submit for inspection")
    expect application_of(ann, id).floor == one_exit_hall(200)
  })
}

test "her other edits are saved during a trial, which goes on" {
  play(() => {
    (ann, id, tab) = trying(one_exit_hall(200))
    pick(tab, "Room 1")
    enter(tab, "Occupants", "210")
    wait(2s)
    expect verdict(tab) == ["10 people can't get out", "210", "200", "10"]
    tab.click("Stop trying")
    expect verdict(tab) == ["30 people can't get out", "210", "180", "30"]
    tab.reload()
    expect verdict(tab)[3] == "30" and application_of(ann, id).floor == one_exit_hall(210)
  })
}

test "trying again keeps the measurements, and the doors that are already on trial" {
  play(() => {
    (_, _, tab) = trying(plan_of([200, 200], [(1, 0, 36), (2, 0, 36)]))
    pick(tab, "Room 1")
    enter(tab, "Occupants", "210")
    tab.click("Try that width")
    expect on_trial(tab) == ["Exit 1: trying 42 in, measured at 36 in", exit_at_40]
  })
}

test "typing a width records it and ends that door's trial, even if it's the tried or the old one" {
  (typed, stuck_on_trial) = each((44, "0"), (40, "0"), (36, "20"))
  last_key = each("enter", "tab")
  play(() => {
    (ann, id, tab) = trying(hall_and_lobby())
    expect on_trial(tab) == [door_at_40, exit_at_40]
    pick(tab, "Exit 2")
    expect tab.value("Width (in)") == "36" and tab.has_text(css(".tried"), "trying 40 in")
    tab.type("Width (in)", "{typed}")
    tab.press(last_key)
    wait(2s)
    expect on_trial(tab) == [door_at_40] and verdict(tab)[3] == stuck_on_trial
    tab.click("Stop trying")
    expect verdict(tab)[3] == "20" and widths(application_of(ann, id).floor) == [36, typed]
  })
}

test "a door's trial goes on if she only passes through its width, or the entry is refused" {
  play(() => {
    (_, _, tab) = trying(hall_and_lobby())
    pick(tab, "Exit 2")
    tab.press_in("Width (in)", "tab")
    enter(tab, "Width (in)", "wide")
    tab.press("tab")
    expect on_trial(tab) == [door_at_40, exit_at_40]
  })
}

test "removing a door ends its trial, and Undo brings it back as it was measured" {
  (part, button) = each(("Door 1", "Remove door"), ("Room 1", "Remove room and its doors"))
  play(() => {
    (_, _, tab) = trying(hall_and_lobby())
    pick(tab, part)
    tab.click(button)
    expect on_trial(tab) == [exit_at_40]
    tab.click("Undo")
    expect on_trial(tab) == [exit_at_40] and verdict(tab)[3] == "20"
  })
}

test "undoing a measurement ends that door's trial" {
  play(() => {
    tab = open_draft(plan_of([200], [(1, 0, 0)]))
    pick(tab, "Exit 1")
    enter(tab, "Width (in)", "36")
    tab.click("Try that width")
    tab.click("Undo")
    expect verdict(tab)[3] == "200" and tab.count(css(".trial")) == 0
    tab.click("Redo")
    expect verdict(tab)[3] == "20"
  })
}

type Ending = leave | make_a_copy | change_elsewhere | change_and_undo_elsewhere | submit_elsewhere

test "a trial ends for good when she leaves, or another window changes or submits the floor" {
  ending = each(Ending.all)
  play(() => {
    (ann, id, tab) = trying(one_exit_hall(190))
    pick(tab, "Room 1")
    enter(tab, "Occupants", "200")
    match ending {
      :leave => {
        tab.click("My worksheets")
        tab.back()
      }
      :make_a_copy => { choose_from_menu(tab, "Make a copy") }
      :change_elsewhere => save(ann, id, plan_of([200, 0], [(1, 0, 36)]))
      :change_and_undo_elsewhere => for occupants in [201, 200] {
        save(ann, id, one_exit_hall(occupants))
        wait(2s)
      }
      :submit_elsewhere => {
        send_in(ann, id)
        wait(2s)
        expect verdict(tab)[3] == "20"
        rule_on(signed_in("admin"), id, :returned)
      }
    }

    wait(2s)
    expect verdict(tab)[3] == "20" and tab.count(css(".trial")) == 0
  })
}

test "a trial outlasts her own saves, even if they're slow, repeated or fail" {
  mode = each(
    NetworkMode.lost_request(1),
    NetworkMode.lost_reply(1),
    NetworkMode.late_request(5s),
    NetworkMode.late_reply(5s),
    NetworkMode.repeat(5s),
    NetworkMode.offline,
  )

  play(() => {
    (_, _, tab) = trying(one_exit_hall(200))
    pick(tab, "Room 1")
    tab.set_network(mode)
    for occupants in ["205", "210", "215"] { enter(tab, "Occupants", occupants) }
    wait(1m)
    expect on_trial(tab) == ["Exit 1: trying 40 in, measured at 36 in"]
    expect verdict(tab)[3] == if mode is :offline { "0" } else { "15" }
  })
}

// Every way to edit a floor, apart from a drag, which ends as an arrow key does.
type Step =
  | crowd
  | rename_room
  | nudge_room
  | rename_door
  | turn_door
  | measure_door
  | add_and_remove_room
  | add_and_remove_door

// Takes the step, and returns the widths that she has typed for the two doors by then.
fn take_step(tab: BrowserTab, step: Step, number: Int, take typed: List<Int>) -> List<Int> {
  at = number % 2
  door = if at == 0 { "Door 1" } else { "Exit 2" }
  match step {
    :crowd => {
      tab.click(css(".room-schedule tbody tr:first-child button"))
      enter(tab, "Occupants", "{200 + 10 * number}")
    }
    :rename_room => {
      tab.click(css(".room-schedule tbody tr:first-child button"))
      enter(tab, "Name", "Hall {number}")
    }
    :nudge_room => tab.press_in("Room 2, 0 people", "right")
    :rename_door => {
      pick(tab, door)
      for name in ["Front", ""] { enter(tab, "Name", name) }
    }
    :turn_door => {
      pick(tab, "Exit 2")
      tab.type("Drawn in wall", if at == 0 { "top" } else { "bottom" })
    }
    :measure_door => {
      typed[at] = 32 + number % 5
      pick(tab, door)
      enter(tab, "Width (in)", "{typed[at]}")
    }
    :add_and_remove_room => {
      add_room(tab, "Store", "0", leads_to: "Room 2", width: "32")
      remove_room(tab, "Store")
    }
    :add_and_remove_door => {
      tab.click("Add a door")
      tab.click("Add door")
      remove_door(tab, "Exit 3")
    }
  }

  typed
}

test "whatever she tries and edits, each width that's saved or submitted is one that she typed" {
  set_time_limit(2m)
  seed = each(0..4)
  play(() => {
    (ann, id, tab) = ann_opens(hall_and_lobby())
    var rng = random.new(seed), typed: List<Int> = [36, 36], steps = Step.all[..] + Step.all
    rng.shuffle(edit steps)
    for number, step in steps {
      click_any(tab, ["Try that width", "Try those widths"])
      typed = take_step(tab, step, number, typed)
      if rng.below(3) == 0 and tab.is_enabled("Undo") {
        for it in ["Undo", "Redo"] { tab.click(it) }
      }

      wait(1s)
      expect widths(application_of(ann, id).floor) == typed
    }

    click_any(tab, ["Stop trying"])
    submit(tab)
    expect widths(signed_in("admin").send(Server.office.open(id)).application.floor) == typed
  })
}
