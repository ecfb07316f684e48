import test_tabs { css, wait }
import server/scenarios { TestClient, anonymous, kill, start }
import ../share/samples { one_exit_hall, strict_rule }
import ./helpers/accounts { joined, signed_in }
import ./helpers/screens { ann_opens, choose_from_menu }
import ./helpers/server_calls {
  application_of, drafted, filed, premises, ready_to_approve, rule_on, save, send_in, set_rule,
}
import ./main { play }
import ./worksheet { Outcome }

fn listed_names(client: TestClient) -> List<Text> {
  client.send(Server.worksheets.list()).map(it => "{it.application.premises.name}")
}

test "each person's list has only their own worksheets" with scenarios {
  play(() => {
    (ann, bo) = (joined("ann"), joined("bo"))
    _ = ann.send(Server.worksheets.create(premises("Studio")))
    _ = bo.send(Server.worksheets.create(premises("Bakery")))
    expect listed_names(ann) == ["Studio"] and listed_names(bo) == ["Bakery"]
    expect listed_names(signed_in("admin")).is_empty()
    expect anonymous().send(Server.worksheets.list()) fails e and e.kind is :signed_out
  })
}

test "a worksheet is made once, even if it's sent again after a restart" with scenarios {
  play(() => {
    ann = joined("ann")
    same_call = ann.with_header("idempotency-key", "k1")
    id = same_call.send(Server.worksheets.create(premises("Studio")))
    kill()
    start([])
    expect same_call.send(Server.worksheets.create(premises("Studio"))) == id
    expect listed_names(ann) == ["Studio"]
  })
}

test "an account holds up to 100 worksheets that are in progress" with scenarios {
  play(() => {
    (ann, admin) = (joined("ann"), signed_in("admin"))
    rule_on(admin, filed(ann, 50), :returned)
    waiting = filed(ann, 50)
    for _ in 2..100 { _ = ann.send(Server.worksheets.create(premises("Studio"))) }
    expect ann.send(Server.worksheets.create(premises("Studio"))) fails e
      and e.message.starts_with("You have 100 worksheets")
    _ = joined("bo").send(Server.worksheets.create(premises("Bakery")))

    rule_on(admin, waiting, :denied)
    _ = ann.send(Server.worksheets.duplicate(waiting))
    expect ann.send(Server.worksheets.duplicate(waiting)) fails e
      and e.message.starts_with("You have 100 worksheets")
  })
}

test "an architect who has had 100 worksheets decided can start another" with scenarios {
  play(() => {
    (ann, admin) = (joined("ann"), ready_to_approve(signed_in("admin")))
    for _ in 0..100 { rule_on(admin, filed(ann, 50), :approved) }
    _ = ann.send(Server.worksheets.create(premises("Studio")))
    expect listed_names(ann).size == 101
  })
}

test "nobody else can open or change a draft, or tell that it exists" with scenarios {
  play(() => {
    ann = joined("ann")
    id = drafted(ann, one_exit_hall(50))
    for stranger in [joined("bo"), signed_in("admin")] {
      for asked in [copy id, "made-up"] {
        expect stranger.send(Server.worksheets.open(asked)) fails e
          and e.message == "There's no such worksheet."
        expect stranger.send(
          Server.worksheets.save_floor(asked, one_exit_hall(50), one_exit_hall(1))
        ) fails e and e.message == "There's no such worksheet."
      }
    }

    expect application_of(ann, id).floor == one_exit_hall(50)
  })
}

test "a save from an out-of-date window doesn't undo another" with scenarios {
  play(() => {
    ann = joined("ann")
    id = drafted(ann, one_exit_hall(50))
    save(ann, id, one_exit_hall(60))
    expect ann.send(Server.worksheets.save_floor(id, one_exit_hall(50), one_exit_hall(70))) fails e
      and e.message.starts_with("That change wasn't saved")
    kill()
    start([])
    expect application_of(ann, id).floor == one_exit_hall(60)
  })
}

// Sends a floor as JSON, since a Plan that breaks its rules can't be made.
fn post_floor(client: TestClient, id: Str, floor: Str) -> Int {
  body = `{"id":"` + id + `","seen":{"rooms":[],"doors":[]},"edited":` + floor + "}"
  client.post("/_calls/worksheets/save_floor", body).status()
}

const two_rooms = `{"rooms":[`
  + `{"id":1,"name":"Hall","occupants":5,"area":{"left":0,"top":0,"width":8,"height":6}},`
  + `{"id":2,"name":"Loft","occupants":6,"area":{"left":8,"top":0,"width":8,"height":6}}],`
  + `"doors":[{"id":8,"from":1,"to":null,"width":36},{"id":9,"from":1,"to":2,"width":36}]}`

test "the server refuses a floor that the page would never send" with scenarios {
  play(() => {
    ann = joined("ann")
    id = ann.send(Server.worksheets.create(premises("Studio")))
    for (good, bad) in [
      (`"id":2`, `"id":1`),
      (`"id":9`, `"id":8`),
      (`"to":2`, `"to":1`),
      (`"to":2`, `"to":3`),
      (`"left":8`, `"left":7`),
      (`"occupants":6`, `"occupants":-6`),
      ("Loft", "hall"),
    ] {
      expect post_floor(ann, id, two_rooms.replace(good, bad)) == 400
    }

    expect post_floor(ann, id, two_rooms) == 200
  })
}

test "a submitted worksheet can't be changed or submitted again, and keeps its rule"
    with scenarios {
  play(() => {
    ann = joined("ann")
    id = drafted(ann, one_exit_hall(50))
    send_in(ann, id)
    before = application_of(ann, id)
    set_rule(signed_in("admin"), strict_rule)
    expect save(ann, id, one_exit_hall(60)) fails e
      and e.message.ends_with("unless an inspector returns it.")
    expect send_in(ann, id) fails e and e.kind is :forbidden
    expect application_of(ann, id) == before and before.rule != strict_rule
  })
}

test "a worksheet isn't submitted if it's empty, or not as she saw it" with scenarios {
  play(() => {
    ann = joined("ann")
    id = drafted(ann, one_exit_hall(0))
    expect send_in(ann, id) fails e and e.message == "Enter the rooms and their occupants first."

    save(ann, id, one_exit_hall(50))
    seen = Seen.of(application_of(ann, id))
    expect joined("bo").send(Server.worksheets.submit(id, seen, 0, "")) fails e
      and e.kind is :not_found
    if each(true, false) {
      save(ann, id, one_exit_hall(60))
    } else {
      set_rule(signed_in("admin"), strict_rule)
    }

    expect ann.send(Server.worksheets.submit(id, seen, 0, "")) fails e
      and e.message.contains("has just changed")
    expect ann.send(Server.worksheets.open(id)).status is :draft
  })
}

test "a submission is refused unless her screen had every return" with scenarios {
  play(() => {
    (ann, admin) = (joined("ann"), signed_in("admin"))
    id = drafted(ann, one_exit_hall(50))
    seen = Seen.of(application_of(ann, id))
    for returns in 1..=3 {
      ann.send(Server.worksheets.submit(id, seen, returns - 1, ""))
      rule_on(admin, id, :returned)
      for rounds_seen in 0..returns {
        expect ann.send(Server.worksheets.submit(id, seen, rounds_seen, "")) fails e
          and e.message.contains("an inspector has returned it")
      }
    }
  })
}

test "only a draft can be deleted, by its applicant, as she saw it" with scenarios {
  play(() => {
    (ann, admin) = (joined("ann"), signed_in("admin"))
    id = drafted(ann, one_exit_hall(50))
    stale = Seen.of(application_of(ann, id))
    expect admin.send(Server.worksheets.delete(id, stale)) fails e and e.kind is :not_found
    save(ann, id, one_exit_hall(60))
    expect ann.send(Server.worksheets.delete(id, stale)) fails e and e.message.contains("changed")

    send_in(ann, id)
    if each(false, true) { rule_on(admin, id, :returned) }
    expect ann.send(Server.worksheets.delete(id, Seen.of(application_of(ann, id)))) fails e
      and e.message.ends_with("stays on the record.")
  })
}

test "a submitted worksheet can be copied by its applicant, but not renamed" with scenarios {
  play(() => {
    ann = joined("ann")
    id = drafted(ann, one_exit_hall(50), name: "x".repeat(80))
    send_in(ann, id)
    change = Edit.of(application_of(ann, id).premises, premises("Bakery"))
    expect ann.send(Server.worksheets.set_premises(id, change)) fails e and e.kind is :forbidden
    expect signed_in("admin").send(Server.worksheets.duplicate(id)) fails e and e.kind is :not_found

    copied = ann.send(Server.worksheets.open(ann.send(Server.worksheets.duplicate(id))))
    expect copied.application == application_of(ann, id) and copied.status is :draft
  })
}

// ## Through the page

test "an applicant starts worksheets, and the newest is listed first" with scenarios, test_tabs {
  play(() => {
    tab = joined("ann").open_tab("/")
    expect tab.is_visible("No worksheets yet")
    for name in ["Studio", "Annex"] {
      tab.click("New worksheet")
      tab.type("Business or venue", name)
      tab.type("Address and floor", "14 Mill Lane")
      tab.click("Create")
      tab.visit("/")
    }

    expect tab.texts(css(".worksheets h2")) == ["Annex", "Studio"]
  })
}

test "each card has its own status and verdict, by its own rule" with scenarios, test_tabs {
  play(() => {
    (ann, admin) = (joined("ann"), ready_to_approve(signed_in("admin")))
    for outcome in Outcome.all {
      rule_on(admin, filed(ann, 100), outcome)
      wait(1s)
    }

    _ = drafted(ann, one_exit_hall(90))
    set_rule(admin, strict_rule)
    tab = ann.open_tab("/worksheets")
    expect tab.texts(css(".worksheet-status")) == ["Draft", "Denied", "Returned", "Approved"]
    expect tab.texts(css(".card .status")) == [
      "9 people can't get out",
      "Everyone can get out",
      "19 people can't get out",
      "Everyone can get out",
    ]
    expect tab.count(css(".small-room.crowded")) == 2 and tab.count(css("circle.danger")) == 2
  })
}

test "she copies a worksheet, renames the copy and deletes it" with scenarios, test_tabs {
  play(() => {
    (ann, _, tab) = ann_opens(one_exit_hall(50))
    choose_from_menu(tab, "Make a copy")
    expect tab.texts(css("h1")) == ["Studio (copy)"]

    choose_from_menu(tab, "Change name or address")
    tab.type("Business or venue", "Plan B")
    tab.click("Save")
    expect listed_names(ann) == ["Plan B", "Studio"]

    choose_from_menu(tab, "Delete draft")
    tab.click("Delete")
    expect tab.address() == "/worksheets" and tab.texts(css(".worksheets h2")) == ["Studio"]
  })
}

test "a long list has every verdict at once, and every picture soon after"
    with scenarios, test_tabs {
  play(() => {
    ann = joined("ann")
    for _ in 0..30 { _ = drafted(ann, one_exit_hall(200)) }
    tab = ann.open_tab("/worksheets")
    expect tab.texts(css(".card .status")) == List.filled(30, Text("20 people can't get out"))
    wait(1s)
    expect tab.count(css(".small-room")) == 30
  })
}
