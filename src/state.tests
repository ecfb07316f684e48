// These tests break each rule in `State.rules` on purpose. The mutations never do, so nothing else
// would notice if a rule were weakened or removed.
import ../share/samples { checking_rule, one_exit_hall, strict_rule }
import ./helpers/server_calls { premises }
import ./worksheet { Decision, Outcome, Submission }

fn allows(user_id: Str, role: Role, before: State, after: State) -> Bool {
  var tx = saved_state.fake_tx(user_id, Moment.epoch(), role.rank())
  saved_state.run_rules(before, after, edit tx)
  tx.broken_rule is none
}

// A State with one worksheet, or with none, in which Ida has set `rule`.
fn holding(sheet: Worksheet?, owner: Str = "ann", rule: CapacityRule? = starting_rule) -> State {
  var state = State {}
  if rule is some(it) {
    state.rule_changes.put(1, RuleChange { rule: it, inspector_id: "ida", set_at: Moment.epoch() })
  }

  if sheet is some(row) { state.worksheets.insert("1", Private(owner, row)) }
  state
}

fn draft(occupants: Int = 100) -> Worksheet {
  Worksheet {
    premises: premises("Studio"),
    floor: one_exit_hall(occupants),
    changed_at: Moment.epoch(),
  }
}

fn submitted(take sheet: Worksheet) -> Worksheet {
  application = sheet.application(starting_rule)
  sheet.submissions.push(Submission { application, note: "", submitted_at: Moment.epoch() })
  sheet
}

fn decided(take sheet: Worksheet, outcome: Outcome, by_whom: Str = "ida") -> Worksheet {
  decision = Decision { outcome, note: "Noted.", inspector_id: by_whom, decided_at: Moment.epoch() }
  sheet.submissions[sheet.submissions.size - 1].decision = decision
  sheet
}

fn refloored(sheet: Worksheet) -> Worksheet { Worksheet { ..sheet, floor: one_exit_hall(7) } }
fn renamed(sheet: Worksheet) -> Worksheet { Worksheet { ..sheet, premises: premises("Bakery") } }

test "only staff can set someone else's name" {
  var named = State {}
  named.names.put("ann", "Ann")
  expect allows("ann", :applicant, State {}, named)
  expect not allows("bo", :applicant, State {}, named)
  expect allows("bo", :inspector, State {}, named)
}

test "only an inspector sets the capacity rule, and its history stays" {
  var ruled = State {}
  ruled.rule_changes.put(1, RuleChange {
    rule: starting_rule,
    inspector_id: "ida",
    set_at: Moment.epoch(),
  })

  expect allows("ida", :inspector, State {}, ruled)
  expect not allows("ida", :applicant, State {}, ruled)
  expect not allows("ivo", :inspector, State {}, ruled)
  expect not allows("ida", :inspector, ruled, State {})

  var rewritten = copy ruled
  _ = rewritten.rule_changes.update(1, change => { change.rule.people = 9 })
  expect not allows("ida", :inspector, ruled, rewritten)
}

// A State with a capacity rule under each of these numbers, each different from the rest.
fn numbered(numbers: [Int]) -> State {
  var state = State {}
  for number in numbers {
    rule = CapacityRule { ..starting_rule, people: 10 + number }
    state.rule_changes.put(number, RuleChange { rule, inspector_id: "ida", set_at: Moment.epoch() })
  }

  state
}

test "a new capacity rule takes the next number, and is in force" {
  expect allows("ida", :inspector, numbered([1, 2]), numbered([1, 2, 3]))
  expect not allows("ida", :inspector, numbered([1, 2]), numbered([1, 2, each(-1, 0, 4)]))

  // The third would be on the record without ever having applied.
  expect not allows("ida", :inspector, numbered([1, 2]), numbered([1, 2, 3, 4]))
}

// A start compares its rows with an empty State.
fn starts_on(state: State) -> Bool { leaves_no_gap(State {}, state) }

test "the capacity rules are numbered from 1 with no gap" {
  expect starts_on(numbered([])) and starts_on(numbered([1, 2, 3]))
  expect not starts_on(numbered([2])) and not starts_on(numbered([1, 3]))
  expect not starts_on(numbered([0, 1])) and not leaves_no_gap(numbered([1, 2]), numbered([2]))
}

test "only its applicant can add, change, submit or delete a worksheet" {
  (before, after) = each(
    (holding(none), holding(draft())),
    (holding(draft()), holding(renamed(draft()))),
    (holding(draft()), holding(refloored(draft()))),
    (holding(draft()), holding(submitted(draft()))),
    (holding(draft()), holding(none)),
  )

  expect allows("ann", :applicant, before, after)
  expect not allows("bo", each(Role.applicant, Role.admin), before, after)
}

test "a worksheet can't change hands" {
  expect not allows(each("ann", "bo"), :admin, holding(draft()), holding(draft(), owner: "bo"))
}

test "a submitted worksheet can't be changed unless it's returned" {
  waiting = submitted(draft())
  for locked in [copy waiting, decided(waiting, :approved), decided(waiting, :denied)] {
    for changed in [renamed(locked), refloored(locked), submitted(locked)] {
      expect not allows("ann", :applicant, holding(locked), holding(changed))
    }
  }

  returned = decided(waiting, :returned)
  expect allows("ann", :applicant, holding(returned), holding(submitted(refloored(returned))))
}

test "what was submitted and decided stays on the record" {
  returned = decided(submitted(draft()), :returned)
  var rewritten = copy returned
  rewritten.submissions[0].application.floor = one_exit_hall(7)
  for changed in [none, some(draft()), some(submitted(draft())), some(rewritten)] {
    expect not allows("ann", :applicant, holding(returned), holding(changed))
  }

  expect not allows("ida", :inspector, holding(returned), holding(decided(returned, :denied)))
}

test "a worksheet is submitted as it stands, with the rule in force" {
  var other_rule = submitted(draft())
  other_rule.submissions[0].application.rule = strict_rule
  for changed in [refloored(submitted(draft())), other_rule] {
    expect not allows("ann", :applicant, holding(draft()), holding(changed))
  }
}

test "only an inspector decides a worksheet, and never their own" {
  (waiting, outcome) =
    (submitted(draft()), each(Outcome.approved, Outcome.returned, Outcome.denied))
  expect allows("ida", :inspector, holding(waiting), holding(decided(waiting, outcome)))
  expect not allows("ida", :applicant, holding(waiting), holding(decided(waiting, outcome)))
  expect not allows("ivo", :inspector, holding(waiting), holding(decided(waiting, outcome)))

  own = holding(decided(waiting, outcome, by_whom: "ann"))
  expect not allows("ann", :admin, holding(waiting), own)
  expect not allows("ann", :applicant, holding(draft()), own)
}

test "no worksheet is approved if somebody couldn't get out" {
  over = submitted(draft(occupants: 181))
  expect not allows("ida", :inspector, holding(over), holding(decided(over, :approved)))

  // This one passes under the rule that it was submitted with, but not under the new one.
  waiting = submitted(draft(occupants: 82))
  before = holding(waiting, rule: strict_rule)
  after = holding(decided(waiting, :approved), rule: strict_rule)
  expect not allows("ida", :inspector, before, after)
}

test "no worksheet is approved with a critical door" {
  (own, todays) = (each(starting_rule, checking_rule), each(starting_rule, checking_rule))
  (occupants, outcome) = (each(49, 50), each(Outcome.all))
  var waiting = submitted(draft(occupants: occupants))
  waiting.submissions[0].application.rule = own
  (before, after) =
    (holding(waiting, rule: todays), holding(decided(waiting, outcome), rule: todays))
  expect allows("ida", :inspector, before, after)
    == (outcome != :approved
      or occupants == 49
      or (own == starting_rule and todays == starting_rule))
}

test "no worksheet is approved before an inspector has set a capacity rule" {
  (waiting, outcome) = (submitted(draft()), each(Outcome.all))
  (before, after) = (holding(waiting, rule: none), holding(decided(waiting, outcome), rule: none))
  expect allows("ida", :inspector, before, after) == (outcome != :approved)

  // A decision that's already on the record doesn't stand in the way of setting one.
  expect allows("ida", :inspector, after, holding(decided(waiting, outcome)))
}
