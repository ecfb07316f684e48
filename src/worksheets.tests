import test_tabs { css }
import server/scenarios { TestClient, anonymous, kill, start }
import ./account { joined, signed_in }
import ./main { play }
import ./worksheet { PremisesName }

pub fn premises(name: PremisesName) -> Premises { Premises { name, address: "14 Mill Lane" } }

fn listed_names(client: TestClient) -> List<Text> {
  client.send(Server.worksheets.list()).map(it => "{it.premises.name}")
}

test "each person's list has only their own worksheets" with scenarios {
  play(() => {
    (ann, bo) = (joined("ann"), joined("bo"))
    _ = ann.send(Server.worksheets.create(premises("Studio")))
    _ = bo.send(Server.worksheets.create(premises("Bakery")))
    expect listed_names(ann) == ["Studio"] and listed_names(bo) == ["Bakery"]
    expect listed_names(signed_in("admin")).is_empty()
    expect anonymous().send(Server.worksheets.list()) fails e and e.kind is :signed_out
  })
}

test "a worksheet is made once, even if it's sent again after a restart" with scenarios {
  play(() => {
    ann = joined("ann")
    same_call = ann.with_header("idempotency-key", "k1")
    id = same_call.send(Server.worksheets.create(premises("Studio")))
    kill()
    start([])
    expect same_call.send(Server.worksheets.create(premises("Studio"))) == id
    expect listed_names(ann) == ["Studio"]
  })
}

test "an account holds up to 100 worksheets" with scenarios {
  play(() => {
    ann = joined("ann")
    for _ in 0..100 { _ = ann.send(Server.worksheets.create(premises("Studio"))) }
    expect ann.send(Server.worksheets.create(premises("Studio"))) fails e
      and e.message.starts_with("You have 100 worksheets")
    _ = joined("bo").send(Server.worksheets.create(premises("Bakery")))
  })
}

// ## Through the page

test "an applicant starts worksheets, and the newest is listed first" with scenarios, test_tabs {
  play(() => {
    tab = joined("ann").open_tab("/")
    expect tab.is_visible("No worksheets yet")
    for name in ["Studio", "Annex"] {
      tab.click("New worksheet")
      tab.type("Business or venue", name)
      tab.type("Address and floor", "14 Mill Lane")
      tab.click("Create")
      tab.visit("/")
    }

    expect tab.texts(css(".worksheets h2")) == ["Annex", "Studio"]
  })
}
