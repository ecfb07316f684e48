// A worksheet's verdict is shown in four places, which have to agree as the capacity rule changes.
import test_tabs { css }
import server/scenarios { TestClient }
import ../share/capacity { starting_rule }
import ./account { joined, signed_in }
import ./capacity_rules { ready_to_approve, set_rule, strict_rule }
import ./main { play }
import ./office { Tray, filed, rule_on }

with scenarios, test_tabs

// The words, and whether they're in the failing color.
type Shown = (Text, Bool)

// Her list, her worksheet, the tray and the inspector's screen. It has to be her only worksheet.
fn shown_for(applicant: TestClient, inspector: TestClient, id: Str, tray: Tray) -> List<Shown> {
  var shown = List<Shown>()
  for (client, address, words, failing) in [
    (copy applicant, "/worksheets", ".card .status", ".card .status.danger"),
    (copy applicant, "/worksheets/{id}", ".verdict h2", ".verdict.fails"),
    (copy inspector, "/office?tray={tray.name}", "tbody .status", "tbody .status.danger"),
    (copy inspector, "/office/{id}", ".verdict h2", ".verdict.fails"),
  ] {
    tab = client.open_tab(address)
    shown.push((tab.texts(css(words)).join(", "), tab.count(css(failing)) > 0))
    tab.close()
  }

  shown
}

const passing: Shown = ("Everyone can get out", false)

test "a waiting worksheet that a new rule stops says so, until the rule is taken back" {
  play(() => {
    (ann, bo, admin) = (joined("ann"), joined("bo"), ready_to_approve(signed_in("admin")))
    (first, second) = (filed(bo, 150), filed(ann, 150))
    rule_on(admin, first, :approved)
    set_rule(admin, strict_rule)
    stopped: Shown = ("69 people can't get out under today's rule", true)
    expect shown_for(ann, admin, second, :waiting) == List.filled(4, stopped)
    expect shown_for(bo, admin, first, :decided) == List.filled(4, passing)

    set_rule(admin, starting_rule)
    expect shown_for(ann, admin, second, :waiting) == List.filled(4, passing)
  })
}
