// The office's rule for how many people a door serves. Everyone reads it, and inspectors set it.
import calls { Edit }
import server/backend { Staff, Tx, User }
import ../share/capacity { CapacityRule }
import ./account
import ./state { RuleChange, State }

pub data ListedChange { key number: Int, rule: CapacityRule, inspector: Text, set_at: Moment }

// `changes` has the latest first, and is empty while the starting rule applies.
pub data RuleBook { current: CapacityRule, changes: List<ListedChange> }

const max_listed = 50

export query book(_user: User, db: State) -> RuleBook {
  changes = db.rule_changes.all().reversed().limit(max_listed).map(row => {
    RuleChange { rule, inspector_id, set_at } = row.value()
    ListedChange { number: row.key(), rule, inspector: account.name_of(db, inspector_id), set_at }
  })

  RuleBook { current: db.capacity_rule(), changes }
}

export mutation set(
  _: Staff,
  edit db: State,
  edit tx: Tx,
  change: Edit<CapacityRule>,
) -> CapacityRule {
  // The inspector is never told that a rule is set while another applies.
  claim if succeeds { db.capacity_rule() == result }

  rule = change.over(db.capacity_rule())
  count = db.rule_changes.size()

  // Saving the starting rule unchanged adopts it as the office's own.
  if count == 0 or rule != db.capacity_rule() {
    db.rule_changes.insert(count + 1, RuleChange { rule, inspector_id: tx.user_id, set_at: tx.now })
  }

  rule
}
