// These read back what a worksheet shows of its critical doors.
import test_tabs { BoundingBox, BrowserTab, css, wait }
import server/scenarios
import ../share/capacity { CapacityRule, starting_rule }
import ../share/plan { Door, Id, Plan }
import ../share/samples { checking_rule, one_exit_hall, plan_of }
import ./example
import ./helpers/accounts { joined, signed_in }
import ./helpers/screens {
  add_exit, add_room, ann_opens, enter, open_checked, open_draft, pick, remove_door, remove_room,
  verdict, warnings,
}
import ./helpers/server_calls { filed, rule_on, send_in, set_rule }
import ./main { play }

with scenarios, test_tabs

// Exit 3 and Door 7 are 32 inches wide, so that all 301 get out.
fn measured_example() -> Plan {
  doors = example.floor.doors
  example.floor.with_door(Door { ..doors[2], width: 32 }).with_door(Door { ..doors[6], width: 32 })
}

test "the example's critical doors are marked and listed, until it has another exit" {
  play(() => {
    tab = open_checked(measured_example())
    expect verdict(tab) == ["Too many depend on one door", "301", "301", "0"]
    expect tab.texts(css(".door.critical .number-line")) == ["Door 4", "Door 5"]
    expect tab.count(css(".door.danger, .room.crowded, .room.shaded")) == 0
    expect tab.has_text(css(".legend"), "Critical door")
    expect tab.texts(css(".door-schedule .badge"))
      == ["Clear", "Clear", "Full", "Critical", "Critical", "Clear", "Clear"]
    expect tab.texts(css(".critical-door :is(h3, p)")) == [
      "Door 4",
      "If it were blocked, 56 people would be left inside.",
      "Studio B, Changing room, Hallway and Office would back up.",
      "Door 5",
      "If it were blocked, 53 people would be left inside.",
      "Studio B and Changing room would back up.",
    ]

    expect tab.texts(css(".exit > *"))[..2] == ["Exit 1 (Front doors)", "141 left inside"]
    expect tab.texts(css(".advice :is(li, button)")) == [
      "Studio B, Changing room, Hallway and Office need another way out, since no widths would make up for Door 4.",
      "Studio B and Changing room need another way out, since no widths would make up for Door 5.",
    ]

    add_exit(tab, "Studio B", width: "32")
    expect verdict(tab)[0] == "Everyone can get out"
    expect tab.count(css(".door.critical, .badge.critical, .critical-door")) == 0
  })
}

test "picking a critical door shades its rooms, from the list, the table or the drawing" {
  play(() => {
    tab = open_checked(measured_example())
    shaded = css(".room.shaded .count")
    tab.click(css(".critical-door button", text: "Door 4"))
    expect tab.texts(shaded) == ["35 people", "18 people", "0 people", "3 people"]
    expect tab.texts(css(".panel .badge")) == ["Critical"]
    tab.click(each("Door 5, Critical", css("td button", text: "Door 5")))
    expect tab.texts(shaded) == ["35 people", "18 people"]
    pick(tab, "Exit 1 (Front doors)")
    expect tab.count(shaded) == 0 and not tab.has_text(css(".outlook"), "shaded")
  })
}

test "a floor that leaves people inside has a limiting door, and no critical one" {
  play(() => {
    tab = open_checked(one_exit_hall(50))
    expect tab.texts(css(".door-schedule .badge")) == ["Critical"]
    expect tab.has_text(css(".advice"), "Room 1 needs another way out")
    pick(tab, "Room 1")
    enter(tab, "Occupants", "200")
    expect verdict(tab)[0] == "20 people can't get out"
    expect tab.texts(css(".door-schedule .badge")) == ["Limiting"]
    expect tab.count(css(".door.critical, .critical-door")) == 0
    expect tab.texts(css(".advice li")) == ["Widen Exit 1 from 36 in to 40 in."]
  })
}

test "blocking is said not to change the verdict only if no rule that applies checks it" {
  (own, todays) = (each(starting_rule, checking_rule), each(starting_rule, checking_rule))
  is_waiting = each(true, false)
  play(() => {
    (ann, admin) = (joined("ann"), signed_in("admin"))
    set_rule(admin, own)
    id = filed(ann, 40)
    if not is_waiting { rule_on(admin, id, :approved) }
    set_rule(admin, todays)
    for tab in [ann.open_tab("/worksheets/{id}"), admin.open_tab("/office/{id}")] {
      expect tab.has_text(css(".blocked-exits"), "doesn't change the verdict")
        == (own == starting_rule and (todays == starting_rule or not is_waiting))
    }
  })
}

fn exit_lines(tab: BrowserTab) -> List<Text> { tab.texts(css(".exit > *")) }

test "the example's exits say that all get out at the share, once all get out" {
  play(() => {
    tab = open_checked(example.floor)
    expect exit_lines(tab).is_empty()
    for door in ["Exit 3 (Stage door)", "Door 7"] {
      pick(tab, door)
      enter(tab, "Width (in)", "32")
    }

    expect exit_lines(tab) == [
      "Exit 1 (Front doors)", "141 left inside", "All get out at 50 percent",
      "Exit 3 (Stage door)", "50 left inside", "All get out at 50 percent",
    ]

    set_rule(signed_in("admin"), starting_rule)
    wait(2s)
    expect exit_lines(tab)
      == ["Exit 1 (Front doors)", "141 left inside", "Exit 3 (Stage door)", "50 left inside"]
  })
}

test "an exit that's within the allowance, or is critical, says nothing of the share" {
  occupants = each(49, 50)
  play(() => {
    tab = open_checked(one_exit_hall(occupants))
    expect exit_lines(tab) == ["Exit 1", "{occupants} left inside"]
    expect tab.count(css(".critical-door")) == occupants - 49
  })
}

test "an exit's share follows a trial, and once it's submitted is that of its own rule" {
  play(() => {
    admin = signed_in("admin")
    set_rule(admin, CapacityRule { ..checking_rule, share: 40 })
    (ann, id, tab) = ann_opens(plan_of([450], [(1, 0, 72), (1, 0, 32)]))
    measured: List<Text> = [
      "Exit 1",
      "290 left inside",
      "Exit 2",
      "90 left inside",
      "All get out at 40 percent",
    ]
    expect exit_lines(tab) == measured
    tab.click("Try that width")
    expect exit_lines(tab)[..3] == ["Exit 1", "270 left inside", "All get out at 40 percent"]

    send_in(ann, id)
    set_rule(admin, each(checking_rule, starting_rule))
    wait(2s)
    expect exit_lines(tab) == measured and exit_lines(admin.open_tab("/office/{id}")) == measured
  })
}

test "a second exit has to be measured, and then wide enough" {
  play(() => {
    tab = open_checked(plan_of([50], [(1, 0, 36), (1, 0, 0)]))
    advice = css(".advice :is(li, button)")
    expect tab.texts(advice) == ["Measure Exit 2. It has to be at least 32 in."]
    pick(tab, "Exit 2")
    enter(tab, "Width (in)", "30")
    expect tab.texts(advice) == ["Widen Exit 2 from 30 in to 32 in.", "Try that width"]
    enter(tab, "Width (in)", "32")
    expect verdict(tab)[0] == "Everyone can get out" and tab.count(advice) == 0
  })
}

test "a critical exit and unmeasured ones each get a warning, and a color in her list" {
  play(() => {
    tab = open_checked(plan_of([60], [(1, 0, 36), (1, 0, 0), (1, 0, 0)]))
    tab.click("Submit for inspection")
    expect warnings(tab) == [
      "Too many depend on one door, so an inspector can only return it or deny it.",
      "2 unmeasured doors count for nobody.",
    ]

    tab.visit("/worksheets")
    counts =
      ["", ".critical", ".warning"].map(tone => tab.count(css(".worksheets li > svg circle{tone}")))
    expect counts == [3, 1, 2]
  })
}

test "a rule of one person, with no minimum width, reads in the singular" {
  play(() => {
    rule = CapacityRule { people: 1, per_width: 2, min_width: 0, allowance: 1, share: 100 }
    set_rule(signed_in("admin"), rule)
    tab = open_draft(plan_of([1], [(1, 0, 3)]))
    expect verdict(tab)[0] == "Everyone can get out" and tab.texts(css(".door .load")) == ["1/1"]
    expect exit_lines(tab) == ["Exit 1", "1 left inside"]
    tab.click("Capacity rule")
    expect tab.texts(css(".rule"))
      == ["1 person per 2 in of width, with an allowance of 1 person and a share of 100 percent"]
  })
}

test "the check follows a trial of the suggested width, and her list doesn't" {
  play(() => {
    set_rule(signed_in("admin"), checking_rule)
    (ann, _, tab) = ann_opens(plan_of([400], [(1, 0, 72), (1, 0, 32)]))
    listed = css(".critical-door :is(h3, strong)")
    expect tab.texts(listed) == ["Exit 1", "240 people would be left inside."]
    expect tab.texts(css(".advice li")) == ["Widen Exit 2 from 32 in to 40 in."]
    tab.click("Try that width")
    expect verdict(tab)[0] == "Everyone can get out" and tab.count(css(".door.critical")) == 0
    expect tab.is_disabled("Submit for inspection")
    wait(2s)
    expect ann.open_tab("/worksheets").texts(css(".card .status"))
      == ["Too many depend on one door"]

    tab.click("Stop trying")
    add_room(tab, "Arena", "600", leads_to: "Outside", width: "72")
    add_exit(tab, "Arena", width: "72")
    expect tab.texts(listed) == ["Exit 1", "240 people would be left inside."]
  })
}

test "she's told to widen only the door that's needed, and trying it is enough" {
  (floor, line) = each(
    (plan_of([20, 10], [(1, 0, 30), (2, 0, 30), (1, 2, 36)]), "Widen Exit 1 from 30 in to 32 in."),
    (
      plan_of([100, 60], [(1, 0, 36), (1, 2, 30), (1, 0, 30), (2, 0, 36)]),
      "Widen Door 2 from 30 in to 32 in.",
    ),
  )

  play(() => {
    tab = open_checked(floor)
    expect tab.texts(css(".advice li")) == [line]
    tab.click("Try that width")
    expect verdict(tab)[0] == "Everyone can get out"
  })
}

test "a critical door, or one of its rooms, can be removed while it's listed" {
  play(() => {
    tab = open_checked(measured_example())
    remove_room(tab, "Office")
    expect tab.is_visible("Studio B, Changing room and Hallway would back up.")
    remove_door(tab, "Door 5")
    expect verdict(tab)[0] == "53 people can't get out"
  })
}

test "a room's panel says how many more it could hold, only while the floor passes" {
  (floor, spare, more) =
    each((one_exit_hall(40), 140, 9), (plan_of([300], [(1, 0, 72), (1, 0, 32)]), 220, 20))
  play(() => {
    tab = open_checked(floor)
    pick(tab, "Room 1")
    expect tab.texts(css(".outlook")) == [
      "Everyone here gets out, with room for {spare} more. It could hold {more} more with the floor still passing.",
    ]

    enter(tab, "Occupants", "{floor.occupants() + more}")
    expect verdict(tab)[0] == "Everyone can get out"
      and tab.has_text(css(".outlook"), "hold 0 more")
    enter(tab, "Occupants", "{floor.occupants() + more + 1}")
    expect verdict(tab)[0] == "Too many depend on one door"
    expect tab.texts(css(".outlook"))
      == ["Everyone here gets out, with room for {spare - more - 1} more."]
  })
}

// Small boxes along the drawing's one dashed line, on the screen.
fn along_the_line(tab: BrowserTab) -> List<BoundingBox> {
  path = tab.attribute(css(".link-line"), "d") else panic("there's a line")
  numbers = path.words().list().filter_map(word => word.to_float())

  // Door 2 is at (168, 240) in the drawing, and Door 6 is at (552, 120).
  tags = [2, 6].map(id => tab.bounding_box(css(".door[aria-label^='Door {id}'] rect[rx]")))
  (x, y) = (tags[0].x + tags[0].width / 2.0, tags[0].y + tags[0].height / 2.0)
  scale = (tags[1].x + tags[1].width / 2.0 - x) / 384.0
  List.filled_by(100, i => {
    (at, part) = (i / 50 * 2, F64(i % 50) / 49.0)
    BoundingBox {
      x: x + scale * (numbers[at] + part * (numbers[at + 2] - numbers[at]) - 168.0),
      y: y + scale * (numbers[at + 1] + part * (numbers[at + 3] - numbers[at + 1]) - 240.0),
      width: 1.0,
      height: 1.0,
    }
  })
}

test "in a browser, a door between rooms that don't touch hides no words, and nor does its line" {
  set_time_limit(2m)
  (from, to): (Id, Id) = each((1, 3), (3, 1), (1, 6), (3, 4), (4, 6))
  play(() => {
    tab = open_checked(measured_example().with_door(Door { id: 8, from, to, width: 36 }))
    drawn = tab.bounding_boxes(css(".door[aria-label^='Door 8'] rect")) + along_the_line(tab)
    words = tab.bounding_boxes(css(".room text, .door:not([aria-label^='Door 8']) text"))
    expect words.size == 27 and drawn.size == 101
    expect not words.any(word => drawn.any(it => it.overlaps(word)))
  })
}

test "a worksheet with critical doors fits a phone" {
  play(() => {
    tab = open_checked(measured_example())
    tab.resize(360, 740)
    pick(tab, "Door 4")
    expect not tab.overflows_horizontally(css("html"))
  })
}

test "no sequence of presses breaks a worksheet that has critical doors" {
  set_time_limit(3m)
  play(() => open_checked(measured_example()).run_random_steps(60))
}
