// These tests break each rule in `State.rules` on purpose. The mutations never do, so nothing else
// would notice if a rule were weakened or removed.
import ./worksheets { premises }

fn allows(user_id: Str, role: Role, before: State, after: State) -> Bool {
  var tx = saved_state.fake_tx(user_id, Moment.epoch(), role.rank())
  saved_state.run_rules(before, after, edit tx)
  tx.broken_rule is none
}

// A State with one worksheet, or with none.
fn holding(sheet: Worksheet?, owner: Str = "ann") -> State {
  var state = State {}
  if sheet is some(row) { state.worksheets.insert("1", Private(owner, row)) }
  state
}

fn draft() -> Worksheet {
  Worksheet { premises: premises("Studio"), changed_at: Moment.epoch() }
}

fn renamed(sheet: Worksheet) -> Worksheet { Worksheet { ..sheet, premises: premises("Bakery") } }

test "only staff can set someone else's name" {
  var named = State {}
  named.names.put("ann", "Ann")
  expect allows("ann", :applicant, State {}, named)
  expect not allows("bo", :applicant, State {}, named)
  expect allows("bo", :inspector, State {}, named)
}

test "only an inspector sets the capacity rule, and its history stays" {
  var ruled = State {}
  ruled.rule_changes.put(1, RuleChange {
    rule: starting_rule,
    inspector_id: "ida",
    set_at: Moment.epoch(),
  })

  expect allows("ida", :inspector, State {}, ruled)
  expect not allows("ida", :applicant, State {}, ruled)
  expect not allows("ivo", :inspector, State {}, ruled)
  expect not allows("ida", :inspector, ruled, State {})

  var rewritten = copy ruled
  _ = rewritten.rule_changes.update(1, change => { change.rule.people = 9 })
  expect not allows("ida", :inspector, ruled, rewritten)
}

test "only its applicant can add, change or delete a worksheet" {
  (before, after) = each(
    (holding(none), holding(draft())),
    (holding(draft()), holding(renamed(draft()))),
    (holding(draft()), holding(none)),
  )

  expect allows("ann", :applicant, before, after)
  expect not allows("bo", each(Role.applicant, Role.admin), before, after)
}

test "a worksheet can't change hands" {
  expect not allows(each("ann", "bo"), :admin, holding(draft()), holding(draft(), owner: "bo"))
}
