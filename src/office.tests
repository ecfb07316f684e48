import tasks
import server/scenarios { TestClient, kill, start, wait }
import ../share/capacity { starting_rule }
import ../share/samples { checking_rule, one_exit_hall, strict_rule }
import ./helpers/accounts { invited, joined, signed_in }
import ./helpers/server_calls {
  application_of, drafted, filed, ready_to_approve, rule_on, save, send_in, set_rule,
}
import ./main { play }
import ./people
import ./worksheets

with scenarios

fn seen_rounds(rounds: Int) -> Seen<Reviewed> {
  Seen.of(Reviewed { rounds, rule_in_force: starting_rule })
}

fn status_of(client: TestClient, id: Str) -> Status {
  client.send(Server.worksheets.open(id)).status
}

fn names_in(inspector: TestClient, tray: Tray, search: Str = "") -> List<Text> {
  inspector.send(Server.office.list(tray, search, "")).cases.map(it => "{it.premises.name}")
}

test "a returned worksheet is changed in private, submitted again and approved" {
  play(() => {
    (ann, (ida, _)) = (joined("ann"), invited("ida", :inspector))
    set_rule(ida, starting_rule)
    id = filed(ann, 200)
    rule_on(ida, id, :returned)
    save(ann, id, one_exit_hall(150))
    expect ida.send(Server.office.open(id)).application.floor == one_exit_hall(200)

    send_in(ann, id)
    second = ida.send(Server.office.open(id))
    expect second.application.floor == one_exit_hall(150)
      and second.previous?.floor == one_exit_hall(200)
    rule_on(ida, id, :approved, note: "")
    kill()
    start([])
    history = ann.send(Server.worksheets.open(id)).history
    expect history.map(it => it.decision?.outcome) == [some(:approved), some(:returned)]
  })
}

test "an approval or a denial is final" {
  play(() => {
    (ann, admin) = (joined("ann"), ready_to_approve(signed_in("admin")))
    id = filed(ann, 50)
    rule_on(admin, id, each(:approved, :denied))
    expect save(ann, id, one_exit_hall(60)) fails e
      and e.message.ends_with("Make a copy to work on.")
    expect send_in(ann, id) fails e and e.kind is :forbidden
    expect rule_on(admin, id, :returned) fails e and e.message == "This has already been decided."
  })
}

test "an inspector can't find or decide a draft" {
  play(() => {
    (id, admin) = (drafted(joined("ann"), one_exit_hall(50)), signed_in("admin"))
    expect names_in(admin, :waiting).is_empty() and names_in(admin, :decided).is_empty()
    expect admin.send(Server.office.open(id)) fails e and e.message == "There's no such worksheet."
    expect admin.send(Server.office.decide(id, seen_rounds(0), :denied, "No.")) fails e
      and e.kind is :not_found
  })
}

test "nobody decides their own worksheet, and a demoted inspector decides none" {
  play(() => {
    (ann, (ida, ida_id)) = (joined("ann"), invited("ida", :inspector))
    (anns, idas) = (filed(ann, 50), filed(ida, 50))
    expect ann.send(Server.office.decide(anns, seen_rounds(1), :approved, "")) fails e
      and e.kind is :forbidden
    expect rule_on(ida, idas, :approved) fails e
      and e.message.starts_with("This is your own worksheet")
    signed_in("admin").send(Server.people.set_role(ida_id, :applicant))
    expect ida.send(Server.office.decide(anns, seen_rounds(1), :approved, "")) fails e
      and e.kind is :forbidden
  })
}

test "a floor is approved only if everyone gets out, under its own rule and today's" {
  play(() => {
    (ann, admin) = (joined("ann"), signed_in("admin"))
    (over, passed_then, passes_both) = (filed(ann, 181), filed(ann, 82), filed(ann, 81))
    expect rule_on(admin, over, :approved) fails e
      and e.message.ends_with("not everyone can get out.")

    set_rule(admin, strict_rule)
    expect rule_on(admin, passed_then, :approved) fails e
      and e.message.contains("1 person couldn't get out")
    rule_on(admin, passes_both, :approved)

    set_rule(admin, CapacityRule { ..strict_rule, people: 1_000 })
    expect rule_on(admin, over, :approved) fails e
      and e.message.ends_with("not everyone can get out.")
  })
}

test "nothing is approved until an inspector has set a rule, even the starting one" {
  play(() => {
    (ann, admin) = (joined("ann"), signed_in("admin"))
    (first, second, third) = (filed(ann, 150), filed(ann, 150), filed(ann, 150))
    expect rule_on(admin, first, :approved) fails e
      and e.message == "This can't be approved until an inspector has set a capacity rule."
    expect status_of(ann, first) is :submitted
    rule_on(admin, second, :returned)
    rule_on(admin, third, :denied)

    set_rule(admin, starting_rule)
    rule_on(admin, first, :approved)
    expect status_of(ann, first) is :approved
  })
}

test "returning or denying takes a reason" {
  play(() => {
    id = filed(joined("ann"), 50)
    expect rule_on(signed_in("admin"), id, each(:returned, :denied), note: " ") fails e
      and e.field == "note"
  })
}

test "a decision on an earlier submission isn't applied to a later one" {
  play(() => {
    (ann, admin) = (joined("ann"), signed_in("admin"))
    id = filed(ann, 50)
    rule_on(admin, id, :returned)
    save(ann, id, one_exit_hall(170))
    send_in(ann, id)
    expect admin.send(Server.office.decide(id, seen_rounds(1), :approved, "")) fails e
      and e.message.contains("submitted a new version")
  })
}

test "a decision that was made under an earlier rule isn't applied under a later one" {
  play(() => {
    (id, admin) = (filed(joined("ann"), 50), signed_in("admin"))
    set_rule(admin, strict_rule)
    expect admin.send(Server.office.decide(id, seen_rounds(1), :approved, "")) fails e
      and e.message.starts_with("The capacity rule has just changed.")
  })
}

test "of two inspectors who decide at once, just one is recorded" {
  play(() => {
    (ann, admin, (ida, _)) =
      (joined("ann"), ready_to_approve(signed_in("admin")), invited("ida", :inspector))
    id = filed(ann, 50)
    (approved, denied) = tasks.all(
      () => not (admin.send(Server.office.decide(id, seen_rounds(1), :approved, "")) fails _),
      () => not (ida.send(Server.office.decide(id, seen_rounds(1), :denied, "No.")) fails _),
    )

    expect approved != denied
    expect status_of(ann, id) == if approved { :approved } else { :denied }
  })
}

test "of a change and a submission that are sent at once, just one is saved" {
  play(() => {
    ann = joined("ann")
    id = drafted(ann, one_exit_hall(50))
    seen = Seen.of(application_of(ann, id))
    (changed, submitted) = tasks.all(
      () => not (ann.send(
        Server.worksheets.save_floor(id, one_exit_hall(50), one_exit_hall(900))
      ) fails _),
      () => not (ann.send(Server.worksheets.submit(id, seen, 0, "")) fails _),
    )

    expect changed != submitted
    expect application_of(ann, id).floor == one_exit_hall(if changed { 900 } else { 50 })
  })
}

test "the trays are in order, and can be searched and paged through" {
  play(() => {
    (ann, admin) = (joined("ann"), ready_to_approve(signed_in("admin")))
    var ids = List<Text>()
    for number in 1..=53 {
      ids.push(filed(ann, 50, name: "Hall {number}"))
      wait(1s)
    }

    for at in [1, 0] {
      rule_on(admin, ids[at], :approved)
      wait(1s)
    }

    expect names_in(admin, :decided) == ["Hall 1", "Hall 2"]
    expect names_in(admin, :waiting, search: "hall 53") == ["Hall 53"]
    expect admin.send(Server.office.waiting_count()) == 51

    first = admin.send(Server.office.list(:waiting, "", ""))
    second = admin.send(Server.office.list(:waiting, "", first.next else ""))
    expect first.cases[0].id == ids[2] and second.cases.map(it => copy it.id) == [copy ids[52]]
  })
}

test "a worksheet with a critical door can only be returned or denied, even once the check is off" {
  play(() => {
    (ann, admin) = (joined("ann"), signed_in("admin"))
    set_rule(admin, checking_rule)
    rule_on(admin, filed(ann, 49), :approved)
    id = filed(ann, 50)
    set_rule(admin, each(checking_rule, starting_rule))
    expect rule_on(admin, id, :approved) fails e
      and e.message == "This can't be approved, since too many depend on one door."
    rule_on(admin, id, each(:returned, :denied))
  })
}

test "turning the check on stops a waiting worksheet, and any decision that hasn't seen it" {
  play(() => {
    (ann, admin) = (joined("ann"), ready_to_approve(signed_in("admin")))
    id = filed(ann, 150)
    set_rule(admin, checking_rule)
    for outcome in Outcome.all {
      expect admin.send(Server.office.decide(id, seen_rounds(1), outcome, "Noted.")) fails e
        and e.message.starts_with("The capacity rule has just changed.")
    }

    expect rule_on(admin, id, :approved) fails e
      and e.message.ends_with("too many depend on one door under the new one.")
    set_rule(admin, CapacityRule { ..checking_rule, allowance: 150 })
    rule_on(admin, id, :approved)
  })
}
