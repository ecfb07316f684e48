// An applicant edits a floor through the page.
import test_tabs { BrowserTab, css, role, wait }
import server/scenarios
import ../share/area { Area }
import ../share/plan { Door, Plan, Room, RoomName, Stamp, Width }
import ../share/samples { checking_rule, one_exit_hall, plan_of }
import ./helpers/accounts { signed_in }
import ./helpers/screens { add_room, ann_opens, enter, open_draft, open_example, pick, verdict }
import ./helpers/server_calls { application_of, save, set_rule }
import ./main { play }

with scenarios, test_tabs

test "an applicant enters a floor from nothing, and it's saved as she goes" {
  play(() => {
    tab = open_draft(Plan {})
    expect verdict(tab) == ["No occupants yet", "0", "0", "0"] and tab.is_disabled("Add a door")
    add_room(tab, "Lobby", "10", leads_to: "Outside", width: "44")
    add_room(tab, "Studio", "200", leads_to: "Lobby", width: "35.5")
    expect verdict(tab) == ["23 people can't get out", "210", "187", "23"]

    tab.click("Add a door")
    tab.type("Between", "Studio")
    tab.type("Clear width in inches", "32")
    tab.type("Name (optional)", "Back door")
    tab.click("Add door")
    tab.reload()
    expect verdict(tab) == ["Everyone can get out", "210", "210", "0"]
    expect tab.texts(css(".door-schedule tbody tr"))[2]
      .starts_with("Exit 3 (Back door) Studio → Outside")
  })
}

test "a mistake in a new room or door is explained, and nothing is added" {
  play(() => {
    (ann, id, tab) = ann_opens(one_exit_hall(50))
    add_room(tab, "room 1", "5", leads_to: "Outside", width: "36")
    expect tab.is_visible("There's already a room called room 1.")
    tab.type("Most people in it at once", "-5")
    tab.click("Add room")
    expect tab.is_visible("Enter a number of people from 0 to 9,999.")
    tab.click("Cancel")

    tab.click("Add a door")
    tab.type("And", "Room 1")
    tab.click("Add door")
    expect tab.is_visible("A door has to join two different places.")
    expect application_of(ann, id).floor == one_exit_hall(50)
  })
}

test "a room's occupants and name can be changed, and its spare room is shown" {
  play(() => {
    tab = open_example()
    tab.click("Main studio, 230 people")
    expect tab.texts(css(".outlook")) == ["A crowd backs up here."]
    enter(tab, "Occupants", "150")
    expect tab.texts(css(".outlook")) == ["Everyone here gets out, with room for 30 more."]
    enter(tab, "Name", "Lobby")
    expect tab.has_text(css("#notices"), "There's already a room called Lobby.")
    enter(tab, "Name", "Studio A")
    tab.reload()
    expect tab.texts(css(".room-schedule tbody tr"))[0] == "Studio A 150 2, 3 Clear"
  })
}

test "a door can be measured, unmeasured and moved" {
  play(() => {
    tab = open_example()
    pick(tab, "Door 7")
    enter(tab, "Width (in)", "32.5")
    expect tab.texts(css(".outlook")) == [
      "At 32.5 in it serves 162, and carries 3. If it were blocked, 3 more would be left inside.",
    ]
    tab.type("And", "Outside")
    expect tab.texts(css(".door-schedule tbody tr"))[6]
      == "Exit 7 Office → Outside 32.5 in 162 3 Clear"
    enter(tab, "Width (in)", "")
    expect tab.texts(css(".outlook")) == ["It carries nobody until it's measured."]
    expect verdict(tab)[3] == "53"
  })
}

test "a number that makes no sense isn't saved, and she's told why" {
  play(() => {
    tab = open_example()
    pick(tab, "Door 2")
    enter(tab, "Width (in)", each("900", "0", "wide", "35.755"))
    expect tab.has_text(css("#notices"), "Enter a width from 1 to 480 inches")
    expect tab.value("Width (in)") == "36"
    pick(tab, "Lobby")
    enter(tab, "Occupants", "-1")
    expect tab.has_text(css("#notices"), "Enter a number of people from 0 to 9,999.")
    expect verdict(tab)[3] == "53" and tab.is_disabled("Undo")
  })
}

test "occupants that are still being typed aren't lost in silence by a reload" {
  play(() => {
    tab = open_example()
    pick(tab, "Lobby")
    tab.type(role(:field, "Occupants"), "400")
    tab.reload()
    wait(2s)
    expect tab.has_text(css("#notices"), "You had typed: “400”")
  })
}

type Leaving = reload | back

test "whatever she types in a panel is either saved or quoted back to her, and not both" {
  (part, field): (Str, Str) =
    each(("Lobby", "Name"), ("Lobby", "Occupants"), ("Door 2", "Name"), ("Door 2", "Width (in)"))
  (last_key, leaving): (Str?, Leaving) = (each(none, "enter", "tab"), each(Leaving.all))
  play(() => {
    tab = open_example()
    pick(tab, part)
    tab.type(role(:field, field), "77")
    if last_key is some(key) { tab.press(key) }
    if leaving is :reload {
      tab.reload()
    } else {
      tab.back()
      tab.forward()
    }

    wait(2s)
    is_quoted = tab.screen().contains("You had typed: “77”")
    is_saved = tab.texts(css("td")).any(it => it.contains("77"))
    expect is_saved == (last_key is not none) and is_quoted == not is_saved
  })
}

// The points are in the drawing's own units, of which a square has 24.
fn drag(tab: BrowserTab, from: (F64, F64), to: (F64, F64)) {
  tab.point_at(css("#floor-plan"), from.0, from.1)
  tab.pointer_down()
  tab.point_at(css("#floor-plan"), to.0, to.1)
  tab.pointer_up()
}

test "a room is dragged and resized, but not onto another" {
  play(() => {
    (ann, id, tab) = ann_opens(plan_of([5, 6], [(1, 2, 36)]))
    drag(tab, from: (300.0, 30.0), to: (350.0, 52.0))
    expect application_of(ann, id).floor.rooms[1].area == Area(10, 1, 8, 6)
    expect tab.count(css(".link-line")) == 1

    drag(tab, from: (432.0, 168.0), to: (480.0, 144.0))
    expect application_of(ann, id).floor.rooms[1].area == Area(10, 1, 10, 5)

    drag(tab, from: (400.0, 40.0), to: (200.0, 40.0))
    expect tab.has_text(css("#notices"), "Room 2 would overlap Room 1.")
    expect application_of(ann, id).floor.rooms[1].area == Area(10, 1, 10, 5)
    expect tab.count(css(".preview")) == 0
  })
}

test "neither a blank name nor a drag that Escape ends changes a room" {
  play(() => {
    set_rule(signed_in("admin"), checking_rule)
    (ann, id, tab) = ann_opens(one_exit_hall(40))
    pick(tab, "Room 1")
    enter(tab, "Name", "   ")
    expect tab.has_text(css("#notices"), "Enter a name of up to 40 characters.")

    tab.point_at(css("#floor-plan"), 100.0, 30.0)
    tab.pointer_down()
    tab.point_at(css("#floor-plan"), 148.0, 30.0)
    expect tab.count(css(".preview")) == 1
    tab.press("escape")
    expect tab.count(css(".preview")) == 0
    tab.pointer_up()
    expect application_of(ann, id).floor == one_exit_hall(40) and tab.is_disabled("Undo")
  })
}

test "dropping a room doesn't undo the occupants that another window gave it meanwhile" {
  play(() => {
    (ann, id, tab) = ann_opens(one_exit_hall(50))
    tab.point_at(css("#floor-plan"), 100.0, 30.0)
    tab.pointer_down()
    tab.point_at(css("#floor-plan"), 148.0, 30.0)
    save(ann, id, one_exit_hall(300))
    wait(2s)
    tab.pointer_up()
    expect verdict(tab) == ["120 people can't get out", "300", "180", "120"]
  })
}

// The edits that take a while, so that the floor can change under them. Each is about room 2.
type Gesture = move | resize | rename | measure | add_door

fn begin(tab: BrowserTab, gesture: Gesture) {
  pick(tab, if gesture is :measure { "Door 2" } else { "Room 2" })
  match gesture {
    :move | :resize => {
      (x, y) = if gesture is :move { (300.0, 30.0) } else { (384.0, 144.0) }
      tab.point_at(css("#floor-plan"), x, y)
      tab.pointer_down()
      tab.point_at(css("#floor-plan"), x + 48.0, y)
    }
    :rename => tab.type(role(:field, "Name"), "Loft")
    :measure => tab.type("Width (in)", "44")
    :add_door => tab.click("Add a door")
  }
}

fn finish(tab: BrowserTab, gesture: Gesture) {
  match gesture {
    :move | :resize => tab.pointer_up()
    :rename | :measure => tab.press("enter")
    :add_door => tab.click("Add door")
  }
}

// `stamp` is the one that the page drew for a new door.
fn after_gesture(floor: Plan, gesture: Gesture, stamp: Stamp) -> Plan {
  (room, door) = (floor.rooms[1], floor.doors[1])
  match gesture {
    :move => floor.with_room(Room { ..room, area: room.area.moved(2, 0) })
    :resize => floor.with_room(Room { ..room, area: room.area.stretched(2, 0) })
    :rename => floor.with_room(Room { ..room, name: "Loft" })
    :measure => floor.with_door(Door { ..door, width: 44 })
    :add_door => floor.with_door(Door { id: 3, from: 2, to: none, width: none, stamp })
  }
}

test "an edit that's under way keeps all that another window changes meanwhile" {
  set_time_limit(2m)
  gesture = each(Gesture.all)
  play(() => {
    first = plan_of([5, 6], [(1, 0, 36), (2, 1, 36)])
    (ann, id, tab) = ann_opens(first)
    begin(tab, gesture)

    // It changes every part of the room and its door that the gesture doesn't.
    name: RoomName = if gesture is :rename { "Room 2" } else { "Attic" }
    width: Width = if gesture is :measure { 36 } else { 40 }
    changed = first.with_room(Room { id: 2, name, occupants: 300, area: Area(8, 1, 7, 5) })
      .with_door(Door { id: 2, name: "Hatch", from: 2, to: none, width })

    save(ann, id, changed)
    wait(2s)
    finish(tab, gesture)
    saved = application_of(ann, id).floor
    expect saved == after_gesture(changed, gesture, saved.door(3)?.stamp else 0)
  })
}

test "an edit that's under way doesn't bring back a room that another window removes" {
  set_time_limit(2m)
  gesture = each(Gesture.move, Gesture.resize, Gesture.rename, Gesture.measure)
  play(() => {
    first = plan_of([5, 6], [(1, 0, 36), (2, 1, 36)])
    (ann, id, tab) = ann_opens(first)
    begin(tab, gesture)
    save(ann, id, first.without_room(2))
    wait(2s)
    finish(tab, gesture)
    expect application_of(ann, id).floor == first.without_room(2)
  })
}

test "the arrow keys move and resize a room" {
  play(() => {
    (ann, id, tab) = ann_opens(one_exit_hall(5))
    for key in ["right", "up", "shift+down"] { tab.press_in("Room 1, 5 people", key) }
    expect application_of(ann, id).floor.rooms[0].area == Area(1, -1, 8, 7)
  })
}

test "an arrow key with Alt, Ctrl or Command is left to the browser" {
  chord = "{each("alt", "ctrl", "meta")}+{each("right", "down")}"
  play(() => {
    (ann, id, tab) = ann_opens(one_exit_hall(5))
    tab.press_in("Room 1, 5 people", chord)
    expect application_of(ann, id).floor == one_exit_hall(5)
  })
}

test "changes that are made on a bad connection are each saved once" {
  play(() => {
    (ann, id, tab) = ann_opens(one_exit_hall(50))
    tab.set_network(each(:lost_request(1), :lost_reply(1), :late_request(5s), :repeat(5s)))
    add_room(tab, "Loft", "7", leads_to: "Room 1", width: "36")
    add_room(tab, "Office", "2", leads_to: "Loft", width: "36")
    expect verdict(tab)[1] == "59"
    wait(45s)
    expect application_of(ann, id).floor.occupants() == 59 and tab.is_visible("Saved")
  })
}

test "a change that can't be saved is taken back, and she's told" {
  play(() => {
    tab = open_draft(one_exit_hall(50))
    tab.set_network(:offline)
    add_room(tab, "Loft", "7", leads_to: "Room 1", width: "36")
    expect verdict(tab)[1] == "57" and tab.is_visible("Saving…")
    wait(1m)
    expect verdict(tab)[1] == "50" and tab.has_text(css("#notices"), "saved")
  })
}

test "of two windows that change a floor at once, the later is told" {
  play(() => {
    (ann, id, tab) = ann_opens(one_exit_hall(50))
    tab.set_network(:late_request(5s))
    add_room(tab, "Loft", "7", leads_to: "Room 1", width: "36")
    save(ann, id, one_exit_hall(60))
    wait(10s)
    expect verdict(tab)[1] == "60" and tab.has_text(css("#notices"), "That change wasn't saved")
  })
}

test "no sequence of presses breaks a worksheet's screen" {
  set_time_limit(3m)
  play(() => open_example().run_random_steps(60))
}

test "a worksheet fits a phone" {
  play(() => {
    tab = open_example()
    tab.resize(360, 740)
    pick(tab, "Exit 3 (Stage door)")
    expect not tab.overflows_horizontally(css("html"))
  })
}
