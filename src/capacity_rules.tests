import tasks
import test_tabs { css, role, wait }
import server/scenarios { TestClient, kill, start }
import ../share/capacity { starting_rule }
import ../share/samples { checking_rule, strict_rule }
import ./helpers/accounts { invited, joined, signed_in }
import ./helpers/server_calls { ready_to_approve, set_rule }
import ./main { play }

test "an applicant can read the rule, but not set it" with scenarios, test_tabs {
  play(() => {
    ann = joined("ann")
    tab = ann.open_tab("/capacity-rule")
    expect tab.texts(css(".rule")) == ["5 people per 1 in of width, in doors of at least 32 in"]
    expect tab.has_text(css(".alert"), "starting rule") and tab.count(css("form")) == 0
    expect set_rule(ann, strict_rule) fails e and e.kind is :forbidden
  })
}

test "an inspector previews a rule and sets it, and applicants see it" with scenarios, test_tabs {
  play(() => {
    watching = joined("ann").open_tab("/capacity-rule")
    tab = invited("ida", :inspector).0.open_tab("/capacity-rule")
    tab.type(role(:field, "People served"), "50")
    tab.type("Per width (in)", "0")
    tab.click("Set the rule")
    expect tab.is_visible("Enter a width from 1 to 480 inches.")

    tab.type("Per width (in)", "22")
    tab.type("Minimum width (in)", "30")
    expect tab.texts(css("tbody tr"))[..4]
      == ["28 in 0 0", "30 in 0 68", "32 in 160 72", "36 in 180 81"]
    tab.click("Set the rule")

    wait(5s)
    expect watching.texts(css(".rule"))
      == ["50 people per 22 in of width, in doors of at least 30 in"]
    expect watching.texts(css("tbody tr"))[..2] == ["28 in 0", "30 in 68"]
    expect watching.has_text(css(".list"), "ida") and watching.count(css(".alert")) == 0
  })
}

test "an inspector doesn't overwrite a rule that they haven't seen" with scenarios {
  play(() => {
    admin = signed_in("admin")
    seen = admin.send(Server.capacity_rules.book()).current
    set_rule(invited("ida", :inspector).0, strict_rule)
    late = Edit.of(seen, CapacityRule { ..seen, people: 6 })
    expect admin.send(Server.capacity_rules.set(late)) fails _
    expect admin.send(Server.capacity_rules.book()).current == strict_rule
  })
}

test "saving the rule unchanged is recorded only when that adopts the starting rule"
    with scenarios {
  play(() => {
    admin = signed_in("admin")
    for _ in 0..2 {
      set_rule(admin, admin.send(Server.capacity_rules.book()).current)
    }

    expect admin.send(Server.capacity_rules.book()).changes.size == 1
  })
}

test "the latest of many rules is in force, also after a restart" with scenarios {
  play(() => {
    admin = signed_in("admin")
    for people in 1..=52 {
      set_rule(admin, CapacityRule { ..strict_rule, people })
      expect admin.send(Server.capacity_rules.book()).current.people == people
    }

    kill()
    start([])
    RuleBook { current, changes } = admin.send(Server.capacity_rules.book())
    expect current.people == 52 and changes[0].rule == current
    expect changes.map(it => it.number) == List.filled_by(50, i => 52 - i)
  })
}

test "of two inspectors who set the rule at once, just one is recorded" with scenarios {
  play(() => {
    (admin, (ida, _)) = (signed_in("admin"), invited("ida", :inspector))
    seen = admin.send(Server.capacity_rules.book()).current
    lax_rule = CapacityRule { people: 9, per_width: 2, min_width: 0 }
    (is_strict, is_lax) = tasks.all(
      () => not (admin.send(Server.capacity_rules.set(Edit.of(seen, strict_rule))) fails _),
      () => not (ida.send(Server.capacity_rules.set(Edit.of(seen, lax_rule))) fails _),
    )

    expect is_strict != is_lax
    RuleBook { current, changes } = admin.send(Server.capacity_rules.book())
    expect changes.size == 1 and current == if is_strict { strict_rule } else { lax_rule }
  })
}

test "adding or blanking just the allowance and the share makes a new rule"
    with scenarios, test_tabs {
  play(() => {
    admin = ready_to_approve(signed_in("admin"))
    tab = admin.open_tab("/capacity-rule")
    expect tab.has_text(css(".second-way-out"), "there's no such check")
    tab.type("Allowance (people)", "49")
    tab.type("Share (percent)", "50")
    tab.click("Set the rule")
    expect tab.texts(css(".rule")) == [
      "5 people per 1 in of width, in doors of at least 32 in, with an allowance of 49 people and a share of 50 percent",
    ]
    expect not tab.has_text(css(".second-way-out"), "there's no such check")

    tab.type("Allowance (people)", "")
    tab.type("Share (percent)", "")
    tab.click("Set the rule")
    expect tab.has_text(css(".list"), "an allowance of 49 people and a share of 50 percent")
    kill()
    start([])
    expect admin.send(Server.capacity_rules.book()).changes.map(it => (it.number, it.rule))
      == [(3, starting_rule), (2, checking_rule), (1, starting_rule)]
  })
}

test "the form and the server refuse an allowance or a share that's alone or out of range"
    with scenarios, test_tabs {
  (allowance, share, reason) = each(
    ("49", "", "Give both an allowance and a share, or leave both blank."),
    ("", "50", "Give both an allowance and a share, or leave both blank."),
    ("49", "0", "Enter a whole percentage from 1 to 100."),
    ("49", "101", "Enter a whole percentage from 1 to 100."),
    ("49", "50.5", "Enter a whole number."),
    ("-1", "50", "Enter a number of people from 0 to 9,999."),
    ("10000", "50", "Enter a number of people from 0 to 9,999."),
  )

  play(() => {
    admin = signed_in("admin")
    tab = admin.open_tab("/capacity-rule")
    tab.type("Allowance (people)", allowance)
    tab.type("Share (percent)", share)
    tab.click("Set the rule")
    expect tab.is_visible(reason)
    expect status_of_setting(admin, allowance, share) == 400
    expect admin.send(Server.capacity_rules.book()).changes.is_empty()
    expect status_of_setting(admin, "0", "100") == 200
  })
}

// Sends figures that needn't fit their types.
fn status_of_setting(inspector: TestClient, allowance: Str, share: Str) -> Int {
  was = `"people": 5, "per_width": 1, "min_width": 32`
  var now = Text(was)
  if not allowance.is_empty() { now.add(`, "allowance": ` + allowance) }
  if not share.is_empty() { now.add(`, "share": ` + share) }
  body = `{"change": {"was": {` + was + `}, "now": {` + now + `}}}`
  inspector.post("/_calls/capacity_rules/set", body).status()
}
