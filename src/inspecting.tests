// An inspector reads and decides worksheets through the page.
import test_tabs { css, wait }
import server/scenarios
import ../share/capacity { CapacityRule, starting_rule }
import ../share/plan { Door, Room }
import ../share/samples { one_exit_hall, plan_of, strict_rule }
import ./helpers/accounts { invited, joined, signed_in }
import ./helpers/screens { verdict }
import ./helpers/server_calls { drafted, filed, ready_to_approve, rule_on, save, send_in, set_rule }
import ./main { play }
import ./office
import ./worksheet { Outcome }
import ./worksheets

with scenarios, test_tabs

test "an inspector starts at the waiting tray, approves a worksheet, and finds it again" {
  play(() => {
    (ann, bo) = (joined("ann"), joined("bo"))
    tab = ready_to_approve(invited("ida", :inspector).0).open_tab("/")
    expect tab.is_visible("Nothing is waiting.")
    _ = filed(ann, 150, name: "Studio")
    wait(2h)
    _ = filed(bo, 200, name: "Bakery")
    wait(5m)
    expect tab.texts(css("nav .badge")) == ["2"]
    expect tab.texts(css("tbody tr")) == [
      "Studio 14 Mill Lane ann 2 hours ago 150 Everyone can get out Submitted",
      "Bakery 14 Mill Lane bo 5 minutes ago 200 20 people can't get out Submitted",
    ]

    tab.click("Studio")
    expect verdict(tab) == ["Everyone can get out", "150", "150", "0"]
    tab.click("Approve")
    tab.click("Yes, approve")
    expect tab.has_text(css(".decision"), "Approved by ida") and tab.count(css("form")) == 0

    tab.visit("/office")
    tab.click("Decided")
    expect tab.texts(css("tbody a")) == ["Studio"] and tab.texts(css("nav .badge")) == ["1"]
    tab.type("Name, address or applicant", "bakery")
    tab.click("Search")
    expect tab.is_visible("Nothing here matches that search.")
  })
}

test "a search finds a worksheet whatever spaces are typed around it" {
  play(() => {
    _ = filed(joined("ann"), 50)
    tab = signed_in("admin").open_tab("/office")
    tab.type("Name, address or applicant", each("  ", "ann ", " Studio", "\u{a0}Mill Lane\u{3000}"))
    tab.click("Search")
    expect tab.texts(css("tbody a")) == ["Studio"]
  })
}

test "a later page that has been emptied doesn't say that nothing is waiting" {
  play(() => {
    (ann, admin) = (joined("ann"), ready_to_approve(signed_in("admin")))
    for _ in 0..50 { _ = filed(ann, 50) }
    wait(1s)
    last = filed(ann, 50)
    tab = admin.open_tab("/office")
    tab.click("Next page")
    rule_on(admin, last, :approved)
    wait(2s)
    expect not tab.is_visible("Nothing is waiting.")
    expect tab.is_visible("There are no more. Go back to the first page for the rest.")
  })
}

test "an inspector is sent to set a rule before approving, and may keep the starting figures" {
  play(() => {
    id = filed(joined("ann"), 150)
    tab = signed_in("admin").open_tab("/office/{id}")
    expect tab.has_text(css(".cover"), "No inspector has set a capacity rule yet")
    expect tab.has_text(css(".why-not"), "until an inspector has set a capacity rule")
    expect not tab.is_visible("Approve") and tab.is_visible("Return for changes")

    tab.click("Set the office's own")
    tab.click("Set the rule")
    tab.back()
    expect tab.count(css(".cover .alert")) == 0
    tab.click("Approve")
    tab.click("Yes, approve")
    expect tab.texts(css(".worksheet-status")) == ["Approved"]
  })
}

test "a floor that fails can only be returned or denied, with a reason" {
  play(() => {
    tab = signed_in("admin").open_tab("/office/{filed(joined("ann"), 200)}")
    expect not tab.is_visible("Approve")
      and tab.has_text(css(".why-not"), "not everyone can get out")
    tab.click("Return for changes")
    expect tab.is_visible("Tell the applicant why.")
    tab.type("Note for the applicant", "This is a shed.")
    tab.click("Deny")
    tab.click("Cancel")
    expect tab.texts(css(".worksheet-status")) == ["Submitted"]
    wait(1s)
    tab.click("Deny")
    tab.click("Yes, deny")
    expect tab.texts(css(".history :is(strong, p)"))
      == ["Denied by Admin", "This is a shed.", "Submitted"]
  })
}

test "a resubmission lists what has changed" {
  play(() => {
    (ann, admin) = (joined("ann"), signed_in("admin"))
    first = plan_of([200, 5, 9], [(1, 0, 36), (2, 1, 0), (3, 1, 32)])
    id = drafted(ann, first)
    send_in(ann, id)
    rule_on(admin, id, :returned)
    second = first.without_room(3)
      .with_room(Room { ..first.rooms[0], name: "Hall", occupants: 150 })
      .with_room(Room { ..first.rooms[2], id: 4, name: "Loft", occupants: 1 })
      .with_door(Door { ..first.doors[1], to: none, width: 33.5 })
      .with_door(Door { id: 4, from: 4, to: 2, width: 40 })

    save(ann, id, second)
    send_in(ann, id)
    tab = admin.open_tab("/office")
    expect tab.is_visible("Resubmitted")
    tab.click("Studio")
    expect tab.texts(css(".changes li")) == [
      "Removed Room 3, which had 9 people.",
      "Room 1 is now called Hall.",
      "Hall went from 200 to 150 people.",
      "Added Loft, with 1 person.",
      "Removed Door 3, between Room 3 and Room 1.",
      "Exit 2 is now between Room 2 and Outside.",
      "Exit 2 went from unmeasured to 33.5 in.",
      "Added Door 4, between Loft and Room 2, 40 in.",
    ]

    rule_on(admin, id, :returned)
    send_in(ann, id)
    wait(2s)
    expect tab.texts(css(".changes li")) == ["No room, occupant or door has changed."]
  })
}

test "a stricter rule leaves the figures as they were, and stops the approval" {
  play(() => {
    admin = ready_to_approve(signed_in("admin"))
    tab = admin.open_tab("/office/{filed(joined("ann"), 100)}")
    expect tab.is_visible("Approve")
    set_rule(admin, strict_rule)
    wait(2s)
    expect verdict(tab) == ["19 people can't get out under today's rule", "100", "100", "0"]
    expect not tab.is_visible("Approve")
    expect tab.has_text(css(".why-not"), "19 people couldn't get out under the new one")
    expect tab.has_text(css(".cover"), "The rule is now 50 people per 22 in of width")
    tab.visit("/office")
    expect tab.texts(css("tbody .status")) == ["19 people can't get out under today's rule"]
  })
}

test "an approval that's overtaken by a return and a new submission isn't applied" {
  play(() => {
    (ann, admin) = (joined("ann"), ready_to_approve(signed_in("admin")))
    id = filed(ann, 50)
    tab = invited("ida", :inspector).0.open_tab("/office/{id}")
    tab.click("Approve")
    tab.set_network(:late_request(10s))
    tab.click("Yes, approve")
    rule_on(admin, id, :returned)
    save(ann, id, one_exit_hall(170))
    send_in(ann, id)
    wait(20s)
    expect tab.has_text(css("body"), "submitted a new version")
    expect ann.send(Server.worksheets.open(id)).status is :submitted
  })
}

test "a worksheet isn't denied for failing a rule that has since been taken back" {
  play(() => {
    (ann, admin) = (joined("ann"), signed_in("admin"))
    id = filed(ann, 100)
    set_rule(admin, strict_rule)
    tab = invited("ida", :inspector).0.open_tab("/office/{id}")
    expect tab.has_text(css(".why-not"), "19 people couldn't get out under the new one")
    tab.type("Note for the applicant", "This fails the new rule.")
    tab.click("Deny")
    set_rule(admin, starting_rule)
    wait(2s)
    tab.click("Yes, deny")
    expect ann.send(Server.worksheets.open(id)).status is :submitted
    expect tab.has_text(css("body"), "this has changed since")
    expect tab.value("Note for the applicant") == "This fails the new rule."
  })
}

// All that other people can do while an inspector's decision is on its way.
type Meanwhile = nothing_much | resubmitted | decided | rule_eased | rule_tightened

test "a decision is recorded just when the case is still as the inspector saw it" {
  (outcome, meanwhile) = (each(Outcome.all), each(Meanwhile.all))
  play(() => {
    (ann, admin) = (joined("ann"), signed_in("admin"))
    set_rule(admin, strict_rule)
    id = filed(ann, 50)
    tab = invited("ida", :inspector).0.open_tab("/office/{id}")
    seen = admin.send(Server.office.open(id))
    tab.type("Note for the applicant", "From Ida")
    tab.set_network(:late_request(10s), only: "/_calls/office/decide")
    presses: [Str] = match outcome {
      :approved => ["Approve", "Yes, approve"]
      :returned => ["Return for changes"]
      :denied => ["Deny", "Yes, deny"]
    }

    for button in presses { tab.click(button) }
    match meanwhile {
      :nothing_much => _ = filed(ann, 60)
      :resubmitted => {
        rule_on(admin, id, :returned)
        send_in(ann, id)
      }
      :decided => rule_on(admin, id, :denied)
      :rule_eased => set_rule(admin, starting_rule)
      :rule_tightened => set_rule(admin, CapacityRule { ..strict_rule, people: 49 })
    }

    is_as_seen = admin.send(Server.office.open(id)) == seen
    wait(20s)
    history = ann.send(Server.worksheets.open(id)).history
    expect history.any(it => it.decision?.note == "From Ida") == is_as_seen
  })
}

test "an inspector can't decide their own, and an applicant can't open the office" {
  play(() => {
    admin = signed_in("admin")
    id = filed(admin, 50)
    tab = admin.open_tab("/office/{id}")
    expect tab.has_text(css(".review"), "your own worksheet") and tab.count(css("form")) == 0

    outsider = joined("ann").open_tab(each("/office", "/office/{id}", "/worksheets/{id}"))
    expect outsider.is_visible("Go to your worksheets")
    expect not outsider.received_text().contains("Mill Lane")
  })
}
