// Which names a room may be given, through the page and by a direct call.
import test_tabs { css }
import server/scenarios
import ../share/plan { Plan, RoomName, plan_of }
import ./account { joined }
import ./editing { add_room, enter, pick }
import ./main { play }
import ./worksheets { application_of, drafted, save }

with scenarios, test_tabs

// Each room has 10 people and a 36-inch exit.
fn floor_with(names: [RoomName]) -> Plan {
  var floor = plan_of(List.filled(names.size, 10), List.filled_by(names.size, i => (i + 1, 0, 36)))
  for i, name in names { floor.rooms[i].name = name }
  floor
}

fn names_in(floor: Plan) -> List<Text> { floor.rooms.map(room => "{room.name}") }

test "a room can't be entered twice with other spaces, or be called Outside" {
  (name, reason): (RoomName, Str) = each(
    ("studio  b", "There's already a room called"),
    ("Studio\u{a0}B", "There's already a room called"),
    (" OUTSIDE ", "A room can't be called Outside"),
  )

  play(() => {
    (ann, floor) = (joined("ann"), floor_with(["Studio B", "Loft"]))
    id = drafted(ann, floor)
    tab = ann.open_tab("/worksheets/{id}")
    add_room(tab, name, "5", leads_to: "Outside", width: "36")
    expect tab.has_text(css("dialog"), reason)
    tab.click("Cancel")
    pick(tab, "Loft")
    enter(tab, "Name", name)
    expect tab.has_text(css("#notices"), reason)

    for sent in [floor_with(["Studio B", "Loft", name]), floor_with(["Studio B", name])] {
      expect save(ann, id, sent) fails e and e.message.starts_with(reason)
    }

    add_room(tab, "StudioB", "5", leads_to: "Outside", width: "36")
    enter(tab, "Name", "Outside store")
    expect names_in(application_of(ann, id).floor) == ["Studio B", "Outside store", "StudioB"]
  })
}
