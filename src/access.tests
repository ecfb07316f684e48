import calls { Edit, Seen }
import server/access_test { Customer }
import server/scenarios { Reply, TestClient, anonymous, checkpoint }
import server/two_worlds
import ../share/samples { checking_rule, one_exit_hall }
import ./helpers/accounts { invited, joined, mailed_code, signed_in }
import ./helpers/server_calls {
  application_of, drafted, filed, premises, rule_on, send_in, set_rule,
}
import ./main { play }
import ./office { Tray }
import ./people
import ./reset
import ./worksheet { Premises }
import ./worksheets

// This fails if a user can see or change what's another's, or use what's only for staff. It finds
// each export by itself. What the app is meant to share is listed here.
test "each route keeps users apart" with scenarios {
  set_time_limit(5m)
  access_test.run(play, set_up_users, [
    :shared("/_calls/account/join"),
    :shared("/_calls/reset/*"),
    :shared("/_calls/capacity_rules/book"),
  ])
}

// The test above lets a `:shared` route send anything. The next ones play a scene twice, changing
// only a secret, and fail if any route then sends an outsider something different.
test "only staff can tell what a member's email address is" with scenarios {
  set_time_limit(5m)
  two_worlds.run(play, worlds => {
    (admin, (bo, _)) = (signed_in("admin"), invited("bo"))
    _ = worlds.secretly_either(
      owner: admin,
      outsiders: [bo, anonymous()],
      () => admin.post_call(Server.people.invite("Ann", "ann@example.com", :applicant)),
      () => admin.post_call(Server.people.invite("Ann", "amy@example.com", :applicant)),
    )

    pry([bo, anonymous()], ["ann"])
  })
}

// Changes all that the trays show of a worksheet, or can be searched by.
fn rework(client: TestClient, id: Str, edited: Premises, occupants: Int) -> Reply {
  client.send(Server.worksheets.save_floor(id, one_exit_hall(50), one_exit_hall(occupants)))
  client.post_call(Server.worksheets.set_premises(id, Edit.of(premises("Studio"), edited)))
}

test "nobody else can tell what's in a draft, not even an inspector" with scenarios {
  set_time_limit(5m)
  is_returned = each(false, true)
  two_worlds.run(play, worlds => {
    (ann, bo, admin) = (joined("ann"), joined("bo"), signed_in("admin"))
    id = drafted(ann, one_exit_hall(50))
    if is_returned {
      send_in(ann, id)
      rule_on(admin, id, :returned)
    }

    _ = worlds.secretly_either(
      owner: ann,
      outsiders: [bo, admin, anonymous()],
      () => rework(ann, id, Premises { name: "Bakery", address: "2 Quay Street" }, occupants: 60),
      () => rework(ann, id, Premises { name: "Casino", address: "9 High Road" }, occupants: 700),
    )

    pry([copy bo, copy admin, anonymous()], ["Bakery", "Quay", "60", "ann"])
    guess = application_of(admin, drafted(admin, one_exit_hall(60)))
    for outsider in [bo, admin] {
      _ = outsider.post_call(Server.worksheets.submit(id, Seen.of(guess), 0, ""))
    }
  })
}

test "another applicant can't tell that a worksheet has been submitted" with scenarios {
  set_time_limit(5m)
  two_worlds.run(play, worlds => {
    (ann, bo) = (joined("ann"), joined("bo"))
    id = drafted(ann, one_exit_hall(50))
    _ = drafted(bo, one_exit_hall(60))  // It's at the same address.
    seen = Seen.of(application_of(ann, id))
    _ = worlds.secretly(
      owner: ann,
      outsiders: [bo, anonymous()],
      () => ann.post_call(Server.worksheets.submit(id, seen, 0, "")),
    )

    pry([bo, anonymous()], ["Studio", "ann"])
  })
}

test "nobody else can tell that a draft exists" with scenarios {
  set_time_limit(5m)
  two_worlds.run(play, worlds => {
    (ann, bo, admin) = (joined("ann"), joined("bo"), signed_in("admin"))
    _ = drafted(bo, one_exit_hall(50))
    _ = filed(bo, 60)  // An inspector can ask what else is at its address.
    outsiders = [bo, admin, anonymous()]
    _ = worlds.secretly(
      owner: ann,
      outsiders: outsiders,
      () => ann.post_call(Server.worksheets.create(premises("Bakery"))),
    )

    pry(outsiders, ["Bakery", "ann"])
  })
}

test "the worksheets at an address show nothing of an edit to one that was returned"
    with scenarios {
  set_time_limit(5m)
  two_worlds.run(play, worlds => {
    (ann, bo, admin) = (joined("ann"), joined("bo"), signed_in("admin"))
    returned = filed(ann, 50)
    rule_on(admin, returned, :returned)
    ids = [filed(bo, 60), filed(bo, 70), copy returned]
    _ = worlds.secretly_either(
      owner: ann,
      outsiders: [bo, admin],
      () => rework(ann, returned, premises("Bakery"), occupants: 80),
      () => rework(
        ann,
        returned,
        Premises { name: "Casino", address: "9 High Road" },
        occupants: 700,
      ),
    )

    for id in ids {
      _ = bo.post_call(Server.worksheets.others(id))
      _ = admin.post_call(Server.office.others(id))
    }

    pry([bo, admin], ["Bakery"])
  })
}

// two_worlds can't try every search of the trays, or guess a mailed code. So each outsider searches
// for the words that would find the secret, and sets a password with a bad code and a good one.
fn pry(outsiders: [TestClient], words: [Str]) {
  admin = signed_in("admin")
  for i, outsider in outsiders {
    for tray in Tray.all {
      _ = outsider.post_call(Server.office.list(tray, "", ""))
      for word in words { _ = outsider.post_call(Server.office.list(tray, word, "")) }
    }

    // The code is for a spare account, since it would sign the outsider out of their own.
    since = checkpoint()
    admin.send(Server.people.invite("Spare", "spare-{i}@example.com", :applicant))
    code = mailed_code("spare-{i}", since)
    expect outsider.send(Server.reset.set_password("made-up", "a-password")) fails _
    outsider.send(Server.reset.set_password(code, "a-password"))
  }
}

// List what a lower role may use after `except`, so that a route that's added later is refused too.
const only_for_admins = """
  /_calls/people/* except /_calls/people/list /_calls/people/invite /_calls/people/withdraw
  /_calls/people/set_disabled
  """

// This is called for each of two users, on one server. If the test can't make an export work, it
// prints a line to add here, and a release waits for that.
fn set_up_users(name: Str) -> Customer {
  (user, signed_out, admin) = (joined(name), joined("old-{name}"), signed_in("admin"))
  expect signed_out.post("/_calls/sign_out", "").status() == 204
  ((clerk, _), (leaver, leaver_id)) =
    (invited("clerk-{name}", :inspector), invited("left-{name}", :inspector))
  set_rule(admin, checking_rule)
  _ = drafted(user, one_exit_hall(40), name: "{name}'s draft")
  send_in(user, drafted(user, one_exit_hall(50), name: "{name}'s studio"), note: "From {name}")
  rule_on(clerk, filed(user, 60, name: "{name}'s hall"), :returned, note: "For {name}")
  rule_on(clerk, filed(user, 70, name: "{name}'s loft"), :denied, note: "Not for {name}")
  Customer {
    people: [user],
    staff: [copy admin, copy clerk],  // They may see every user's data.
    staff_only: ["/_calls/people/*", "/_calls/capacity_rules/set", "/_calls/office/*"],
    refused: [(signed_out, "/_calls/account/me"), (clerk, only_for_admins)],
    leavers: [(leaver, admin.new_call(Server.people.set_disabled(leaver_id, true)))],
  }
}
