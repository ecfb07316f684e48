// Which names a room may be given, through the page and by a direct call.
import test_tabs { css }
import server/scenarios
import ../share/plan { Plan, RoomName }
import ../share/samples { floor_with }
import ./helpers/accounts { joined, signed_in }
import ./helpers/old_rows { drafted_earlier, play_with_old_rows }
import ./helpers/screens { add_room, ann_opens, enter, pick }
import ./helpers/server_calls { application_of, ready_to_approve, rule_on, save, send_in }
import ./main { play }
import ./worksheets

with scenarios, test_tabs

fn names_in(floor: Plan) -> List<Text> { floor.rooms.map(room => "{room.name}") }

test "a room can't be entered twice with other spaces, or be called Outside" {
  (name, reason): (RoomName, Str) = each(
    ("studio  b", "There's already a room called"),
    ("Studio\u{a0}B", "There's already a room called"),
    (" OUTSIDE ", "A room can't be called Outside"),
  )

  play(() => {
    floor = floor_with(["Studio B", "Loft"])
    (ann, id, tab) = ann_opens(floor)
    add_room(tab, name, "5", leads_to: "Outside", width: "36")
    expect tab.has_text(css("dialog"), reason)
    tab.click("Cancel")
    pick(tab, "Loft")
    enter(tab, "Name", name)
    expect tab.has_text(css("#notices"), reason)

    for sent in [floor_with(["Studio B", "Loft", name]), floor_with(["Studio B", name])] {
      expect save(ann, id, sent) fails e and e.message.starts_with(reason)
    }

    add_room(tab, "StudioB", "5", leads_to: "Outside", width: "36")
    enter(tab, "Name", "Outside store")
    expect names_in(application_of(ann, id).floor) == ["Studio B", "Outside store", "StudioB"]
  })
}

test "a worksheet that already has such names can be edited, copied, submitted and decided" {
  names: List<RoomName> = each(["Outside"], ["Studio B", "Studio  B"])
  play_with_old_rows(() => {
    (ann, admin) = (joined("ann"), ready_to_approve(signed_in("admin")))
    id = drafted_earlier(ann, names)
    tab = ann.open_tab("/worksheets/{id}")
    tab.click(css(".room-schedule tbody tr:first-child button"))
    enter(tab, "Occupants", "12")
    add_room(tab, "Hall", "5", leads_to: "Outside", width: "36")
    floor = application_of(ann, id).floor
    expect floor.rooms[0].occupants == 12
      and floor.rooms.map(it => copy it.name) == names + ["Hall"]

    // Those names excuse no other room.
    expect save(ann, id, floor_with(names + [names[0]])) fails e and e.field == "name"

    copy_id = ann.send(Server.worksheets.duplicate(id))
    save(ann, copy_id, floor_with(names))
    for sent in [copy id, copy_id] {
      send_in(ann, sent)
      rule_on(admin, sent, :approved)
    }
  })
}

test "Undo brings back a room that had such a name, though she couldn't type it again" {
  (names, is_removed): (List<RoomName>, Bool) =
    (each(["Outside"], ["Studio B", "Studio  B"]), each(true, false))
  play_with_old_rows(() => {
    ann = joined("ann")
    id = drafted_earlier(ann, names)
    tab = ann.open_tab("/worksheets/{id}")
    tab.click(css(".room-schedule tbody tr:first-child button"))
    if is_removed {
      tab.click("Remove room and its doors")
      add_room(tab, names[0], "10", leads_to: "Outside", width: "36")
      tab.click("Cancel")
    } else {
      for name in ["Patio", copy names[0]] { enter(tab, "Name", name) }
    }

    expect not application_of(ann, id).floor.rooms.any(room => room.name == names[0])
    tab.click("Undo")
    expect application_of(ann, id).floor == floor_with(names)
  })
}
