// The lemmas behind state.stet.
import ./state { RuleChange, State }

pub proof fn new_state_is_valid() { claim State {}.is_valid() }

// With as many rules as there are numbers, each number has one.
pub proof fn no_number_is_skipped(state: State) {
  require state.is_valid()
  claim every number in 1..=state.rule_changes.size() { state.rule_changes.row(number) is not none }

  spec rows = state.rule_changes.entries()
  prove every i in 0..rows.size { rows[i].0 == i + 1 } by {
    numbers_rise(rows, 0, i)
    numbers_rise(rows, i, rows.size - 1)
  }
}

proof fn numbers_rise(rows: [(Int, RuleChange)], low: Int, high: Int) {
  require 0 <= low <= high < rows.size
  require every i in 1..rows.size { rows[i - 1].0 < rows[i].0 }
  claim rows[high].0 - rows[low].0 >= high - low

  if low < high { numbers_rise(rows, low, high - 1) }
}
