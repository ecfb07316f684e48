// An applicant submits a worksheet through the page, and hears back.
import test_tabs { BrowserTab, css, wait }
import server/scenarios { TestClient }
import ../share/samples { one_exit_hall, strict_rule, two_exit_hall }
import ./helpers/accounts { invited, joined, signed_in }
import ./helpers/screens {
  ann_opens, enter, open_draft, open_example, pick, submit, verdict, warnings,
}
import ./helpers/server_calls { application_of, drafted, filed, rule_on, send_in, set_rule }
import ./main { play }
import ./office
import ./worksheets

with scenarios, test_tabs

test "she's warned before submitting a floor that fails, and then can't edit it" {
  play(() => {
    tab = open_example()
    tab.click("Submit for inspection")
    expect warnings(tab) == [
      "53 people can't get out, so an inspector can only return it or deny it.",
      "1 unmeasured door counts for nobody.",
    ]

    tab.type("Note for the inspector (optional)", "What would you do?")
    tab.click("Submit")
    expect tab.texts(css(".worksheet-status")) == ["Submitted"]
    expect tab.texts(css(".history :is(strong, p)")) == ["Submitted", "What would you do?"]

    tab.press_in("Main studio, 230 people", "up")
    expect not tab.has_text(css("body"), "This worksheet has been submitted.")

    pick(tab, "Door 2")
    expect tab.is_visible(css(".outlook")) and tab.count(css("main input")) == 0
    for button in ["Add a room", "Try that width", "Remove door", "Submit for inspection"] {
      expect not tab.is_visible(button)
    }
  })
}

test "a change that's still being saved is part of what's submitted" {
  play(() => {
    (_, id, tab) = ann_opens(one_exit_hall(50))
    pick(tab, "Room 1")
    tab.set_network(:late_request(5s))
    enter(tab, "Occupants", "70")
    submit(tab)
    wait(15s)
    expect signed_in("admin").send(Server.office.open(id)).application.floor == one_exit_hall(70)
  })
}

test "a change that arrives after another window has submitted is refused" {
  play(() => {
    (ann, id, tab) = ann_opens(one_exit_hall(50))
    pick(tab, "Room 1")
    tab.set_network(:late_request(5s))
    enter(tab, "Occupants", "70")
    send_in(ann, id)
    wait(10s)
    expect tab.has_text(css("#notices"), "This worksheet has been submitted.")
    expect verdict(tab)[1] == "50" and application_of(ann, id).floor == one_exit_hall(50)
  })
}

test "if the rule changes while she's being asked, she has to look again" {
  play(() => {
    tab = open_draft(one_exit_hall(100))
    tab.click("Submit for inspection")
    set_rule(signed_in("admin"), strict_rule)
    wait(2s)
    tab.click("Submit")
    expect tab.has_text(css("body"), "has changed since")
      and tab.has_text(css("dialog .alert"), "19 people")
    expect tab.texts(css(".worksheet-status")) == ["Draft"] and verdict(tab)[3] == "19"
  })
}

test "a returned worksheet shows the reason, and can be edited again" {
  play(() => {
    ann = joined("ann")
    id = filed(ann, 200)
    tab = ann.open_tab("/worksheets/{id}")
    rule_on(invited("ida", :inspector).0, id, :returned, note: "Widen the exit.")
    wait(2s)
    expect tab.has_text(css(".decision"), "Returned by ida")
      and tab.has_text(css(".decision"), "Widen the exit.")

    pick(tab, "Exit 1")
    enter(tab, "Width (in)", "40")
    submit(tab)
    expect verdict(tab)[0] == "Everyone can get out" and tab.count(css(".decision")) == 0
    expect tab.texts(css(".history strong")) == ["Submitted again", "Returned by ida", "Submitted"]
  })
}

// ## A dialog that has been left open

fn is_asking(tab: BrowserTab) -> Bool { tab.is_visible("Submit this worksheet?") }

fn events(tab: BrowserTab) -> List<Text> { tab.texts(css(".history strong")) }

test "a dialog from before a return submits nothing, and a new one does" {
  is_offline = each(false, true)
  play(() => {
    (ann, id, tab) = ann_opens(two_exit_hall(40))
    tab.click("Submit for inspection")
    if is_offline {
      tab.set_network(:offline)
      tab.click("Submit")
    }

    send_in(ann, id)
    rule_on(invited("ida", :inspector).0, id, :returned, note: "Measure Exit 2 again")
    tab.set_network(:ok)
    wait(20s)

    if is_asking(tab) { tab.click("Submit") }
    expect events(tab) == ["Returned by ida", "Submitted"] and not is_asking(tab)
    expect tab.texts(css(".worksheet-status")) == ["Returned"]
    expect tab.has_text(css(".decision"), "Measure Exit 2 again")

    submit(tab)
    expect events(tab) == ["Submitted again", "Returned by ida", "Submitted"]
  })
}

// Has this many submissions and returns happen elsewhere.
fn submit_and_return_by_turns(ann: TestClient, admin: TestClient, id: Str, count: Int) {
  for _ in 0..count {
    if ann.send(Server.worksheets.open(id)).is_editable {
      send_in(ann, id)
    } else {
      rule_on(admin, id, :returned)
    }

    wait(2s)
  }
}

// While it's offline, a window hears of nothing, and can still open its dialog.
type Link = online | lost_after_opening | lost_before_opening

test "whatever has happened elsewhere, a dialog submits just when it was opened over all of it" {
  set_time_limit(2m)
  (shown, missed, link) = (each(0, 2), each(0..=4), each(Link.all))
  play(() => {
    (ann, admin) = (joined("ann"), signed_in("admin"))
    id = drafted(ann, one_exit_hall(40))
    submit_and_return_by_turns(ann, admin, id, shown)
    tab = ann.open_tab("/worksheets/{id}")
    if link is not :lost_before_opening { tab.click("Submit for inspection") }
    if link is not :online {
      tab.set_network(:offline)
      wait(30s)  // Until then, a request that was already waiting for news could bring some.
    }

    submit_and_return_by_turns(ann, admin, id, missed)
    if link is :lost_before_opening { tab.click("Submit for inspection") }
    if is_asking(tab) { tab.click("Submit") }
    tab.set_network(:ok)
    wait(20s)
    happened = shown + if missed == 0 { 1 } else { missed }
    expect events(tab).size == happened and not is_asking(tab)

    if happened % 2 == 0 {
      submit(tab)
      expect events(tab).size == happened + 1
    }
  })
}
