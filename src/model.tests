// The rules in state.stet would hold on a server that refused everything. So this sends long runs
// of requests, fair and unfair, and compares each answer with a plain model of NOTES.md.
import calls { Edit, Seen }
import random
import server/scenarios { TestClient, kill, start }
import ../share/capacity { CapacityRule, starting_rule }
import ../share/samples { checking_rule, one_exit_hall, strict_rule }
import ./capacity_rules
import ./helpers/accounts { invited, joined, signed_in }
import ./helpers/server_calls { drafted, set_rule }
import ./main { play }
import ./office { Reviewed, Tray }
import ./same_address { Others }
import ./worksheet { Application, Outcome, Premises, Status }
import ./worksheets { OwnWorksheet }

type Person = ann | ida | admin  // Only Ann isn't an inspector.

type Request =
  | refloor(occupants: Int)
  | move(Spelling)
  | submit
  | decide(Outcome)
  | delete
  | set_rule(CapacityRule)

// Those with the same `place` are the same address.
table Spelling | address: Str      | place: Int {
  usual        | "14 Mill Lane"    | 1
  shouted      | " 14,MILL  LANE." | 1
  short        | "14 Mill Ln"      | 2
}

// Each floor is a hall with one exit. `changed` counts half steps, since a step may add a worksheet
// and then change another.
data Filing { occupants: Int, rule: CapacityRule, place: Int, changed: Int }

data Sheet {
  id: Text,
  owner: Person,
  occupants: Int,
  changed: Int,
  place: Int = 1,
  status: Status = :draft,
  filed: Filing? = none,
}

fn exit_serves(rule: CapacityRule) -> Int {
  if rule == strict_rule { 81 } else { 180 }
}

// With its one exit blocked, everyone would be left inside.
fn passes(occupants: Int, rule: CapacityRule) -> Bool {
  occupants <= exit_serves(rule) and not (rule.allowance is some(most) and occupants > most)
}

fn Sheet.is_open(self) -> Bool { @status is :draft | :returned }
fn Sheet.is_final(self) -> Bool { @status is :approved | :denied }

fn is_fair(request: Request, who: Person, sheet: Sheet, rule: CapacityRule, is_set: Bool) -> Bool {
  match request {
    :refloor(_) | :move(_) => who == sheet.owner and sheet.is_open()
    :submit => who == sheet.owner and sheet.is_open() and sheet.occupants > 0
    :delete => who == sheet.owner and sheet.status is :draft
    :set_rule(_) => who != :ann
    :decide(outcome) => {
      filed = sheet.filed else return false
      passes_both = passes(filed.occupants, filed.rule) and passes(filed.occupants, rule)
      who != :ann
        and who != sheet.owner
        and sheet.status is :submitted
        and (outcome != :approved or (passes_both and is_set))
    }
  }
}

// Whoever sends it knows just what the owner sees, so it's never out of date.
fn send(request: Request, client: TestClient, owner: TestClient, id: Str) {
  OwnWorksheet { application, history, .. } = owner.send(Server.worksheets.open(id))
  match request {
    :refloor(occupants) =>
      client.send(Server.worksheets.save_floor(id, application.floor, one_exit_hall(occupants)))
    :move(spelling) => {
      moved = Premises { ..application.premises, address: spelling.address }
      _ = client.send(Server.worksheets.set_premises(id, Edit.of(application.premises, moved)))
    }
    :submit => client.send(Server.worksheets.submit(id, Seen.of(application), history.size, ""))
    :decide(outcome) => {
      rule_in_force = owner.send(Server.capacity_rules.book()).current
      seen = Seen.of(Reviewed { rounds: history.size, rule_in_force })
      client.send(Server.office.decide(id, seen, outcome, "Noted."))
    }
    :delete => client.send(Server.worksheets.delete(id, Seen.of(application)))
    :set_rule(rule) => set_rule(client, rule)
  }
}

// Submitting and returning come up more often, so that a worksheet goes round several times. So
// does the starting rule, since a new worksheet passes under no other.
const requests: List<Request> = [
  :refloor(0),
  :refloor(81),
  :refloor(82),
  :refloor(181),
  :move(:shouted),
  :move(:short),
  :submit,
  :submit,
  :submit,
  :decide(:approved),
  :decide(:approved),
  :decide(:returned),
  :decide(:returned),
  :decide(:denied),
  :delete,
  :set_rule(strict_rule),
  :set_rule(starting_rule),
  :set_rule(starting_rule),
  :set_rule(CapacityRule { ..checking_rule, allowance: 81 }),
]

fn expect_shown(clients: [TestClient], sheets: [Sheet], rule: CapacityRule) {
  for who in Person.all {
    listed = clients[Int(who)].send(Server.worksheets.list()).sorted_by(it => it.id[..])
    own = sheets.filter(it => it.owner == who)
    expect listed.map(it => (copy it.id, it.status)) == own.map(it => (copy it.id, it.status))
    for i, sheet in own {
      Application { floor, rule: applied, .. } = listed[i].application
      expect floor == one_exit_hall(sheet.occupants)
      expect if sheet.is_open() { applied == rule } else { applied == sheet.filed?.rule }
    }
  }

  for tray in Tray.all {
    page = clients[Int(Person.ida)].send(Server.office.list(tray, "", ""))
    cases = page.cases.sorted_by(it => it.id[..])
    sent_in = sheets.filter(it => it.status is not :draft)
    in_tray = sent_in.filter(it => (it.status is :submitted) == (tray is :waiting))
    expect cases.map(it => (copy it.id, it.status)) == in_tray.map(it => (copy it.id, it.status))
    for i, sheet in in_tray {
      filed = sheet.filed else panic("it isn't a draft")
      stuck = if cases[i].verdict.fault is some(:stuck(count)) { count } else { 0 }
      expect stuck == max(filed.occupants - exit_serves(filed.rule), 0)
    }
  }
}

// When it last changed, its id, its status and its occupants.
type Line = (Int, Text, Status, Int)

fn expect_lines(others: Others, lines: [Line]) {
  newest = lines.sorted_by(it => -it.0).map(it => (copy it.1, it.2, it.3))
  shown = min(newest.size, 10)
  expect others.latest.map(it => (copy it.id, it.status, it.occupants)) == newest[..shown]
  expect others.more == newest.size - shown
  expect others.is_one_waiting == lines.any(it => it.2 is :submitted)
}

fn expect_others(clients: [TestClient], sheets: [Sheet], opened: Sheet) {
  var hers = List<Line>(), submitted = List<Line>()
  for it in sheets.filter(it => it.id != opened.id) {
    if it.owner == opened.owner and it.place == opened.place {
      hers.push((it.changed, copy it.id, it.status, it.occupants))
    }

    if it.filed is some(filed) and filed.place == opened.filed?.place {
      submitted.push((filed.changed, copy it.id, it.status, filed.occupants))
    }
  }

  expect_lines(clients[Int(opened.owner)].send(Server.worksheets.others(opened.id)), hers)
  if opened.filed is not none {
    expect_lines(clients[Int(Person.ida)].send(Server.office.others(opened.id)), submitted)
  }
}

test "the server accepts just the requests that a plain model does" with scenarios {
  set_time_limit(2m)
  seed = each(0..4)
  play(() => {
    clients = [joined("ann"), invited("ida", :inspector).0, signed_in("admin")]
    var rng = random.new(seed), sheets = List<Sheet>(), rule = starting_rule, is_set = false
    for step in 1..=400 {
      if sheets.count(it => not it.is_final()) < 2 {
        owner = Person.all[rng.below(2)]
        id = drafted(clients[Int(owner)], one_exit_hall(82))
        sheets.push(Sheet { id, owner, occupants: 82, changed: 2 * step - 1 })
      }

      // Most requests are about a worksheet that can still change.
      var at = rng.below(sheets.size)
      while sheets[at].is_final() and rng.below(20) > 0 { at = rng.below(sheets.size) }
      (sheet, request) = (copy sheets[at], requests[rng.below(requests.size)])

      // The office takes a while to set its first rule.
      if request is :set_rule(_) and step < 100 { continue }

      // Half are sent by anyone at all, and half by someone whose job it is.
      usual = if request is :decide(_) | :set_rule(_) { Person.admin } else { sheet.owner }
      who = if rng.below(2) == 0 { Person.all[rng.below(3)] } else { usual }
      is_accepted =
        not (send(request, clients[Int(who)], clients[Int(sheet.owner)], sheet.id) fails _)
      expect is_accepted == is_fair(request, who, sheet, rule, is_set)
      if is_accepted {
        now = 2 * step
        match request {
          :refloor(occupants) => sheets[at] = Sheet { ..sheet, occupants, changed: now }
          :move(spelling) => sheets[at] = Sheet { ..sheet, place: spelling.place, changed: now }
          :submit => sheets[at] = Sheet {
            ..sheet,
            status: :submitted,
            changed: now,
            filed: Filing { occupants: sheet.occupants, rule, place: sheet.place, changed: now },
          }
          :decide(outcome) => sheets[at] = Sheet {
            ..sheet,
            status: Status.from_name(outcome.name) else panic("each outcome is a status"),
            filed: sheet.filed.map(it => Filing { ..it, changed: now }),
          }
          :delete => _ = sheets.remove(at)
          :set_rule(new_rule) => {
            rule = new_rule
            is_set = true
          }
        }
      }

      if step % 100 == 0 {
        kill()
        start([])
      }

      expect_shown(clients, sheets, rule)
      if not sheets.is_empty() {
        expect_others(clients, sheets, sheets[rng.below(sheets.size)])
      }
    }

    // A run that never got this far would have shown little.
    expect sheets.any(it => it.status is :approved) and sheets.any(it => it.status is :denied)
  })
}
