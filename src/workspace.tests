// These read back what a worksheet shows, and compare it with figures that were worked out by hand.
import test_tabs { css, wait }
import server/scenarios
import ../share/samples { one_exit_hall, plan_of, strict_rule, two_exit_hall }
import ./helpers/accounts { signed_in }
import ./helpers/screens {
  ann_opens, open_checked, open_draft, open_example, pick, remove_room, verdict,
}
import ./helpers/server_calls { drafted, set_rule }
import ./main { play }

with scenarios, test_tabs

test "the example's figures are right for every door and room" {
  play(() => {
    tab = open_example()
    expect verdict(tab) == ["53 people can't get out", "301", "248", "53"]
    expect tab.texts(css(".door-schedule tbody tr")) == [
      "Exit 1 (Front doors) Lobby → Outside 72 in 360 248 Clear",
      "Door 2 Main studio → Lobby 36 in 180 180 Limiting",
      "Exit 3 (Stage door) Main studio – Outside 30 in 0 0 Limiting: too narrow",
      "Door 4 Hallway → Lobby 44 in 220 53 Clear",
      "Door 5 Studio B → Hallway 36 in 180 53 Clear",
      "Door 6 Changing room → Studio B 32 in 160 18 Clear",
      "Door 7 Office – Hallway – 0 0 Limiting: unmeasured",
    ]

    expect tab.texts(css(".room-schedule tbody tr")) == [
      "Main studio 230 2, 3 Backs up",
      "Studio B 35 5, 6 Clear",
      "Changing room 18 6 Clear",
      "Lobby 15 1, 2, 4 Clear",
      "Hallway 0 4, 5, 7 Clear",
      "Office 3 7 Backs up",
    ]
  })
}

test "the drawing has each room, and each door's load and direction" {
  play(() => {
    tab = open_example()
    expect tab.texts(css(".room.crowded .name")) == ["Main studio", "Office"]
    expect tab.texts(css(".room .count")).map(it => Text(it.cut(' ').0))
      == ["230", "35", "18", "15", "0", "3"]
    expect tab.texts(css(".door .load"))
      == ["248/360", "180/180", "narrow", "53/220", "53/180", "18/160", "no width"]
    expect tab.texts(css(".door.danger .number-line")) == ["Door 2", "Exit 3", "Door 7"]

    // The studio's people go down into the lobby, and the changing room's go left into studio B.
    expect tab.attribute(css(".door[aria-label^='Door 2'] .tag"), "transform")
      == "translate(168 240)"
    expect tab.attribute(css(".door[aria-label^='Door 2'] .arrow"), "transform") == "rotate(90)"
    expect tab.attribute(css(".door[aria-label^='Door 6'] .arrow"), "transform") == "rotate(180)"
    expect tab.count(css(".arrow")) == 5
  })
}

test "doors that hold nobody back aren't called limiting" {
  play(() => {
    tab = open_draft(plan_of([0, 180], [(1, 2, 40), (1, 0, 36), (2, 0, 0), (2, 0, 31)]))
    expect verdict(tab) == ["Everyone can get out", "180", "180", "0"]
    expect tab.texts(css(".door-schedule .badge")) == ["Clear", "Full", "Unmeasured", "Too narrow"]

    // People go through the first door against the direction that it was entered in.
    expect tab.texts(css(".door-schedule tbody tr"))[0]
      == "Door 1 Room 2 → Room 1 40 in 200 180 Clear"
    expect tab.texts(css(".door .load"))[0] == "180/200"
    pick(tab, "Door 1")
    expect tab.has_text(css(".outlook"), "it serves 200, and carries 180.")
    expect tab.attribute(css(".door[aria-label^='Door 1'] .arrow"), "transform") == "rotate(180)"
  })
}

test "the largest floor shows every row" {
  play(() => {
    tab = open_draft(plan_of(List.filled(60, 10), List.filled_by(120, i => (i / 2 + 1, i / 2, 36))))
    expect verdict(tab) == ["240 people can't get out", "600", "360", "240"]
    expect tab.count(css(".door-schedule tbody tr")) == 120
    expect tab.count(css(".room-schedule tbody tr")) == 60
  })
}

test "the verdict's bar is the share who get out" {
  play(() => {
    tab = open_draft(one_exit_hall(240))
    expect tab.attribute(css(".verdict .bar"), "style") is some(style) and style.contains("75")
  })
}

test "an open draft follows a new capacity rule" {
  play(() => {
    tab = open_draft(one_exit_hall(82))
    set_rule(signed_in("admin"), strict_rule)
    wait(2s)
    expect verdict(tab) == ["1 person can't get out", "82", "81", "1"]
  })
}

test "each bottleneck is explained, and trying the advice clears what a width can" {
  play(() => {
    tab = open_example()
    expect tab.texts(css(".bottleneck :is(h3, p, button)")) == [
      "Main studio",
      "230 people here, and the doors out serve 180. 50 can't get out.",
      "Door 2",
      "Exit 3 (Stage door)",
      "Office",
      "3 people here, and the doors out serve 0. 3 can't get out.",
      "Door 7",
    ]

    expect tab.texts(css(".advice li")) == [
      "Widen Exit 3 (Stage door) from 30 in to 32 in.",
      "Measure Door 7. It has to be at least 32 in.",
    ]

    tab.click("Try that width")
    expect verdict(tab) == ["3 people can't get out", "301", "298", "3"]
    expect tab.texts(css(".bottleneck h3")) == ["Office"] and not tab.is_visible("Try that width")
  })
}

test "a bottleneck's heading names up to four rooms, or else three and how many more" {
  play(() => {
    inner_doors = List.filled_by(4, i => (i + 2, 1, 72))
    tab = open_checked(plan_of(List.filled(5, 50), [(1, 0, 36)][..] + inner_doors))
    findings = css(".bottleneck :is(h3, strong), .advice li")
    expect tab.texts(findings) == [
      "Room 1, Room 2, Room 3 and 2 more rooms",
      "70 can't get out.",
      "Widen Exit 1 from 36 in to 50 in.",
    ]

    remove_room(tab, "Room 5")
    expect tab.texts(findings) == [
      "Room 1, Room 2, Room 3, Room 4",
      "20 can't get out.",
      "Widen Exit 1 from 36 in to 40 in.",
    ]
  })
}

test "a room that has no way out needs a door, and not a width" {
  play(() => {
    tab = open_draft(plan_of([9, 4], [(1, 0, 36)]))
    expect tab.is_visible("No door leads from here to the outside.")
    expect tab.texts(css(".advice li"))
      == ["Add a way out for 4 people, whom no wider door would help."]
  })
}

test "a floor that passes shows what it would lose with each exit" {
  play(() => {
    tab = open_draft(plan_of([200], [(1, 0, 72), (1, 0, 32)]))
    expect tab.texts(css(".exit > *"))
      == ["Exit 1", "40 left inside", "Exit 2", "All still get out"]
  })
}

test "she's told that other doors could take a door's people only if they'd all get out" {
  play(() => {
    (ann, _, tab) = ann_opens(two_exit_hall(100))
    pick(tab, "Exit 1")
    expect tab.has_text(css(".outlook"), "If it were blocked, other doors could take them.")

    // Either studio could fill the hall's exit by itself, and each has just one door.
    two_studios = plan_of([200, 200, 0], [(1, 3, 36), (2, 3, 36), (3, 0, 36)])
    tab.visit("/worksheets/{drafted(ann, two_studios)}")
    pick(tab, "Door 1")
    expect tab.texts(css(".outlook")) == [
      "At 36 in it serves 180, and carries 180. If it were blocked, the same number would be left inside, but perhaps not the same people.",
    ]
  })
}
