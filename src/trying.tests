// An applicant tries the suggested widths through the page.
import random
import test_tabs { BrowserTab, css, wait }
import server/scenarios
import ../share/plan { Plan, plan_of }
import ./account { joined, signed_in }
import ./editing { add_room, enter, pick }
import ./main { play }
import ./workspace { verdict }
import ./worksheets { application_of, drafted, hall_for }
import ./office

with scenarios, test_tabs

test "trying a width leaves the measurement as it was" {
  play(() => {
    ann = joined("ann")
    id = drafted(ann, hall_for(200))
    tab = ann.open_tab("/worksheets/{id}")
    tab.click("Try that width")
    expect verdict(tab) == ["Everyone can get out", "200", "200", "0"]
    wait(2s)
    tab.reload()
    expect verdict(tab) == ["20 people can't get out", "200", "180", "20"]
    expect application_of(ann, id).floor == hall_for(200)
  })
}

// A hall of 200, with a 36-inch door to an empty lobby that has a 36-inch exit.
fn hall_and_lobby() -> Plan { plan_of([200, 0], [(1, 2, 36), (2, 0, 36)]) }

// Each door's width in whole inches, in the order of their numbers.
fn widths(floor: Plan) -> List<Int> { floor.doors.map(door => (door.width?.units else 0) / 100) }

fn click_any(tab: BrowserTab, buttons: [Str]) {
  for button in buttons {
    if tab.is_visible(button) { return tab.click(button) }
  }
}

// Every way to edit a floor, apart from a drag, which ends as an arrow key does.
type Step =
  | crowd
  | rename_room
  | nudge_room
  | rename_door
  | turn_door
  | measure_door
  | add_and_remove_room
  | add_and_remove_door

// Takes the step, and returns the widths that she has typed for the two doors by then.
fn take_step(tab: BrowserTab, step: Step, number: Int, take typed: List<Int>) -> List<Int> {
  at = number % 2
  door = if at == 0 { "Door 1" } else { "Exit 2" }
  match step {
    :crowd => {
      tab.click(css(".room-schedule tbody tr:first-child button"))
      enter(tab, "Occupants", "{200 + 10 * number}")
    }
    :rename_room => {
      tab.click(css(".room-schedule tbody tr:first-child button"))
      enter(tab, "Name", "Hall {number}")
    }
    :nudge_room => tab.press_in("Room 2, 0 people", "right")
    :rename_door => {
      pick(tab, door)
      for name in ["Front", ""] { enter(tab, "Name", name) }
    }
    :turn_door => {
      pick(tab, "Exit 2")
      tab.type("Drawn in wall", if at == 0 { "top" } else { "bottom" })
    }
    :measure_door => {
      typed[at] = 32 + number % 5
      pick(tab, door)
      enter(tab, "Width (in)", "{typed[at]}")
    }
    :add_and_remove_room => {
      add_room(tab, "Store", "0", leads_to: "Room 2", width: "32")
      pick(tab, "Store")
      tab.click("Remove room and its doors")
    }
    :add_and_remove_door => {
      tab.click("Add a door")
      tab.click("Add door")
      pick(tab, "Exit 3")
      tab.click("Remove door")
    }
  }

  typed
}

test "whatever she tries and edits, each width that's saved or submitted is one that she typed" {
  set_time_limit(2m)
  seed = each(0..4)
  play(() => {
    ann = joined("ann")
    id = drafted(ann, hall_and_lobby())
    tab = ann.open_tab("/worksheets/{id}")
    var rng = random.new(seed), typed: List<Int> = [36, 36], steps = Step.all[..] + Step.all
    rng.shuffle(edit steps)
    for number, step in steps {
      click_any(tab, ["Try that width", "Try those widths"])
      typed = take_step(tab, step, number, typed)
      if rng.below(3) == 0 and tab.is_enabled("Undo") {
        for it in ["Undo", "Redo"] { tab.click(it) }
      }

      wait(1s)
      expect widths(application_of(ann, id).floor) == typed
    }

    click_any(tab, ["Stop trying"])
    tab.click("Submit for inspection")
    tab.click("Submit")
    expect widths(signed_in("admin").send(Server.office.open(id)).application.floor) == typed
  })
}
