// A worksheet's verdict is shown in four places, which have to agree as the capacity rule changes.
import test_tabs { css, wait }
import server/scenarios { TestClient }
import ../share/capacity { CapacityRule, starting_rule }
import ../share/samples { checking_rule, one_exit_hall, plan_of, strict_rule }
import ./helpers/accounts { joined, signed_in }
import ./helpers/screens { ann_opens, verdict, warnings }
import ./helpers/server_calls { drafted, filed, ready_to_approve, rule_on, send_in, set_rule }
import ./main { play }
import ./office { Tray }
import ./worksheet { Outcome }

with scenarios, test_tabs

// The words, and whether they're in the failing color.
type Shown = (Text, Bool)

// Her list, her worksheet, the tray and the inspector's screen. It has to be her only worksheet.
fn shown_for(applicant: TestClient, inspector: TestClient, id: Str, tray: Tray) -> List<Shown> {
  var shown = List<Shown>()
  for (client, address, words, red) in [
    (copy applicant, "/worksheets", ".card .status", ".card .status.danger"),
    (copy applicant, "/worksheets/{id}", ".verdict h2", ".verdict.fails"),
    (copy inspector, "/office?tray={tray.name}", "tbody .status", "tbody .status.danger"),
    (copy inspector, "/office/{id}", ".verdict h2", ".verdict.fails"),
  ] {
    tab = client.open_tab(address)
    shown.push((tab.texts(css(words)).join(", "), tab.count(css(red)) > 0))
    tab.close()
  }

  shown
}

const passing: Shown = ("Everyone can get out", false)

test "a waiting worksheet that a new rule stops says so, until the rule is taken back" {
  play(() => {
    (ann, bo, admin) = (joined("ann"), joined("bo"), ready_to_approve(signed_in("admin")))
    (first, second) = (filed(bo, 150), filed(ann, 150))
    rule_on(admin, first, :approved)
    set_rule(admin, strict_rule)
    stopped: Shown = ("69 people can't get out under today's rule", true)
    expect shown_for(ann, admin, second, :waiting) == List.filled(4, stopped)
    expect shown_for(bo, admin, first, :decided) == List.filled(4, passing)

    tabs = [ann.open_tab("/worksheets/{second}"), admin.open_tab("/office/{second}")]
    for tab in tabs {
      expect tab.texts(css(".door-schedule tbody tr"))
        == ["Exit 1 Room 1 → Outside 36 in 180 150 Clear"]
      expect tab.texts(css(".verdict p")) == [
        "The figures here and below are as submitted, at 5 people per 1 in of width, in doors of at least 32 in.",
      ]

      expect tab.attribute(css(".verdict .bar"), "style") is some(style) and style.contains("54")
      expect tab.is_visible("No bottlenecks under the submitted rule")
    }

    set_rule(admin, starting_rule)
    wait(2s)
    expect tabs.all(tab => tab.texts(css(".verdict :is(h2, p)")) == ["Everyone can get out"])
    expect shown_for(ann, admin, second, :waiting) == List.filled(4, passing)
  })
}

// Each floor here is a hall with one 36-inch exit.
fn left_inside(occupants: Int, rule: CapacityRule) -> Int {
  max(occupants - if rule == strict_rule { 81 } else { 180 }, 0)
}

fn failing(stuck: Int, under: Str = "") -> Shown {
  if stuck == 0 { passing } else { ("{stuck} people can't get out{under}", true) }
}

test "each place has the right verdict, for every status and pair of rules" {
  set_time_limit(2m)
  (occupants, outcome): (Int, Outcome?) =
    (each(81, 150, 200), each(none, :approved, :returned, :denied))
  (own, todays) = (each(starting_rule, strict_rule), each(starting_rule, strict_rule))
  (stuck_then, stuck_now) = (left_inside(occupants, own), left_inside(occupants, todays))
  if outcome == :approved and stuck_then > 0 { return }
  play(() => {
    (ann, admin) = (joined("ann"), signed_in("admin"))
    set_rule(admin, own)
    id = filed(ann, occupants)
    if outcome is some(it) { rule_on(admin, id, it) }
    set_rule(admin, todays)

    as_filed = if outcome is none and stuck_then == 0 {
      failing(stuck_now, under: " under today's rule")
    } else {
      failing(stuck_then)
    }

    // A returned worksheet is hers to edit, so on her side it follows the rule in force.
    hers = if outcome == :returned { failing(stuck_now) } else { copy as_filed }
    expect shown_for(ann, admin, id, if outcome is none { :waiting } else { :decided })
      == List.filled(2, hers) + List.filled(2, as_filed)
  })
}

const one_door: Shown = ("Too many depend on one door", true)
const one_door_today: Shown = ("Too many depend on one door under today's rule", true)

test "a floor with a critical door fails though all get out, and she's warned as she submits it" {
  play(() => {
    admin = signed_in("admin")
    set_rule(admin, checking_rule)
    (ann, id, tab) = ann_opens(one_exit_hall(50))
    expect verdict(tab) == [one_door.0, "50", "50", "0"]
    tab.click("Submit for inspection")
    expect warnings(tab)
      == ["Too many depend on one door, so an inspector can only return it or deny it."]
    tab.click("Submit")
    expect shown_for(ann, admin, id, :waiting) == List.filled(4, one_door)
    case = admin.open_tab("/office/{id}")
    expect case.is_visible("Return for changes") and not case.is_visible("Approve")
  })
}

test "turning the check on names a waiting worksheet's critical doors on both its screens" {
  play(() => {
    (ann, admin) = (joined("ann"), ready_to_approve(signed_in("admin")))
    id = filed(ann, 150)
    tabs = [ann.open_tab("/worksheets/{id}"), admin.open_tab("/office/{id}")]
    set_rule(admin, checking_rule)
    wait(2s)
    for tab in tabs {
      expect tab.texts(css(".verdict :is(h2, p)")) == [
        one_door_today.0,
        "Critical under today's rule: Exit 1. The figures here and below are as submitted, at 5 people per 1 in of width, in doors of at least 32 in.",
      ]
    }

    set_rule(admin, CapacityRule { ..checking_rule, allowance: 150 })
    expect shown_for(ann, admin, id, :waiting) == List.filled(4, passing)
  })
}

test "doors that only today's rule makes critical are named, and aren't marked" {
  play(() => {
    (ann, admin) = (joined("ann"), ready_to_approve(signed_in("admin")))
    id = drafted(ann, plan_of([60, 60], [(1, 0, 36), (2, 1, 36)]))
    send_in(ann, id)
    set_rule(admin, checking_rule)
    for tab in [ann.open_tab("/worksheets/{id}"), admin.open_tab("/office/{id}")] {
      expect verdict(tab)[0] == one_door_today.0
      expect tab.has_text(css(".verdict p"), "Critical under today's rule: Exit 1, Door 2.")
      expect tab.texts(css("aside :is(h2, .exit > *, .blocked-exits > small)")) == [
        "No bottlenecks under the submitted rule",
        "Exit 1",
        "120 left inside",
        "The submitted rule doesn't check for blocked doors, but today's does, and the verdict depends on both.",
      ]

      expect tab.texts(css(".door-schedule .badge")) == ["Clear", "Clear"]
      expect tab.count(css(".door")) == 2 and tab.count(css(".door.critical, .door .outline")) == 0
    }

    list = ann.open_tab("/worksheets")
    expect list.count(css(".card circle.success")) == 2
  })
}

test "each place has the right verdict as the check is turned on or off, for every status" {
  set_time_limit(2m)
  strict_check = CapacityRule { ..strict_rule, allowance: 49, share: 50 }

  // Its own rule and today's, its verdict under each, and its verdict while it waits.
  (own, todays, then, now, waiting) = each(
    (starting_rule, checking_rule, passing, one_door, one_door_today),
    (starting_rule, strict_check, passing, failing(69), failing(69, under: " under today's rule")),
    (checking_rule, starting_rule, one_door, passing, one_door),
    (checking_rule, strict_rule, one_door, failing(69), one_door),
    (checking_rule, CapacityRule { ..checking_rule, share: 60 }, one_door, one_door, one_door),
    (strict_check, checking_rule, failing(69), one_door, failing(69)),
  )

  outcome: Outcome? = each(none, :approved, :returned, :denied)
  if outcome == :approved and then != passing { return }
  play(() => {
    (ann, admin) = (joined("ann"), signed_in("admin"))
    set_rule(admin, own)
    id = filed(ann, 150)
    if outcome is some(it) { rule_on(admin, id, it) }
    set_rule(admin, todays)

    as_filed = if outcome is none { copy waiting } else { copy then }
    hers = if outcome == :returned { copy now } else { copy as_filed }
    expect shown_for(ann, admin, id, if outcome is none { :waiting } else { :decided })
      == List.filled(2, hers) + List.filled(2, as_filed)
  })
}

test "the longest verdict fits its card and the tray on a phone" {
  play(() => {
    (ann, admin) = (joined("ann"), signed_in("admin"))
    _ = filed(ann, 180)
    set_rule(admin, each(strict_rule, checking_rule))
    wait(20m)
    (list, tray) = (ann.open_tab("/worksheets"), admin.open_tab("/office"))
    for tab in [list, tray] { tab.resize(320, 740) }
    expect not list.overflows_horizontally(css(".card"))
    expect not tray.overflows_horizontally(css("tbody tr"))
    for tab in [list, tray] { expect not tab.overflows_horizontally(css("html")) }
  })
}
