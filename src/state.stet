// What the server saves, and the rules that it follows. Rows are held in memory, and each change is
// synced to a log on disk before the reply is sent.
import server/members
import server/private_rows
import server/private_rows { Private }
import server/saved_state
import server/store
import ../share/capacity { CapacityRule, starting_rule }
import ./roles { Role }
import ./same_address { address_key }
import ./state_proof
import ./worksheet { Worksheet }
import ./worksheet_rules {
  has_no_critical_door, newly_decided, lets_all_out_under_both, is_edited, is_locked,
  keeps_the_record, submits_what_stands,
}

// A form shows the message that follows each `where`.
pub type UserName = Text
  where not it.is_blank() and it.char_count() <= 100, "Enter a name of up to 100 characters."

pub data RuleChange { rule: CapacityRule, inspector_id: Text, set_at: Moment }

// A worksheet that has been submitted is in `waiting` or `decided`, under the time that it got
// there. It's also in `address`, under the one that it was last submitted with.
pub data WorksheetIndexes {
  owner: store.Index<Text>,
  waiting: store.Index<Moment>,
  decided: store.Index<Moment>,
  address: store.Index<Text>,
}

pub WorksheetIndexes is store.Indexes<Text, Private<Worksheet>> {
  fn add_keys(edit self, _id: Text, stored: Private<Worksheet>) {
    @owner.add(stored.owner)
    latest = stored.read_for_index(@waiting).submissions.last() else return
    @address.add(address_key(latest.application.premises.address))
    if latest.decision is some(decision) {
      @decided.add(decision.decided_at)
    } else {
      @waiting.add(latest.submitted_at)
    }
  }
}

pub type State {
  // By user id. Show these to others, and not email addresses.
  pub names: store.Table<Text, UserName> = store.Table(),

  // Numbered from 1 with no gap, in the order that they were set.
  pub rule_changes: store.Table<Int, RuleChange> = store.Table(),

  // By id. Each row's owner is its applicant, and access.stet decides who may look inside.
  pub worksheets: store.Table<Text, Private<Worksheet>, store.InMemory, WorksheetIndexes> =
    store.Table(),
}

pub State is store.Tables

// This is true of every saved State, as `State.invariants` proves.
pub spec fn State.is_valid(self) -> Bool {
  every number: Int {
    if @rule_changes.row(number) is not none { 1 <= number <= @rule_changes.size() }
  }
}

pub fn State.capacity_rule(self) -> CapacityRule {
  // The starting rule applies while there's no other, and after that the latest does.
  claim if every number: Int { @rule_changes.row(number) is none } { result == starting_rule }
  claim every number: Int {
    if @is_valid() and @rule_changes.row(number) is some(change) {
      result == change.rule or @rule_changes.row(number + 1) is not none
    }
  }

  proof if @is_valid() { state_proof.no_number_is_skipped(self) }
  @rule_changes.get(@rule_changes.size())?.rule else starting_rule
}

pub const database = saved_state.Database<State>.new()

// Users sign in with an email address that they've shown is theirs. Their session is in a cookie.
pub const store_options: saved_state.Options = saved_state.Options {
  members: members.Options {
    token_transport: :cookie,
    names: :confirmed_emails,
    // So that an admin who leaves can be removed by another. Any admin can then demote or disable
    // the rest, so say that in your README.
    top_role: Role.admin.rank(),
  },
}

pub State is saved_state.Stored {
  keeps_members = true
  keeps_jobs = true
  staff_role = Role.inspector.rank()  // The lowest rank for an export that takes `Staff`.

  // This runs after every change, whichever mutation, job or sign-up made it. If a rule is broken,
  // nothing is saved. state.tests breaks each one on purpose.
  fn rules(before: State, after: State, edit tx: saved_state.Tx) {
    State { names, rule_changes, worksheets } = after
    is_inspector = tx.role >= Role.inspector.rank()

    only_own_name = names.all_changes(before.names, (member_id, _, _) => member_id == tx.user_id)
    kept_names =
      tx.keeps_rule("only staff can set someone else's name", only_own_name or is_inspector)
    proved require kept_names

    set_by_inspector = rule_changes.all_changes(
      before.rule_changes,
      (_, old_change, new_change) => {
        old_change is none and is_inspector and new_change?.inspector_id == tx.user_id
      },
    )

    kept_set_by_inspector = tx.keeps_rule(
      "only an inspector sets the capacity rule, and its history stays",
      set_by_inspector,
    )
    proved require kept_set_by_inspector

    takes_effect = rule_changes.all_changes(before.rule_changes, (number, _, new_change) => {
      number == before.rule_changes.size() + 1 and new_change?.rule == after.capacity_rule()
    })

    kept_takes_effect =
      tx.keeps_rule("a new capacity rule takes the next number, and is in force", takes_effect)
    proved require kept_takes_effect

    only_own = worksheets.all_changes(before.worksheets, (_, old_row, new_row) => {
      is_owner = (old_row?.owner else tx.user_id) == tx.user_id
        and (new_row?.owner else tx.user_id) == tx.user_id
      is_owner
        or (old_row?.owner == new_row?.owner and not is_edited(inside(old_row), inside(new_row)))
    })

    kept_only_own =
      tx.keeps_rule("only its applicant can add, change, submit or delete a worksheet", only_own)
    proved require kept_only_own

    stays_locked = worksheets.all_changes(before.worksheets, (_, old_row, new_row) => {
      not (is_locked(inside(old_row)) and is_edited(inside(old_row), inside(new_row)))
    })

    kept_stays_locked =
      tx.keeps_rule("a submitted worksheet can't be changed unless it's returned", stays_locked)
    proved require kept_stays_locked

    on_record = worksheets.all_changes(before.worksheets, (_, old_row, new_row) => {
      keeps_the_record(inside(old_row), inside(new_row))
    })

    kept_on_record = tx.keeps_rule("what was submitted and decided stays on the record", on_record)
    proved require kept_on_record

    as_it_stands = worksheets.all_changes(before.worksheets, (_, old_row, new_row) => {
      submits_what_stands(inside(old_row), inside(new_row), before.capacity_rule())
    })

    kept_as_it_stands =
      tx.keeps_rule("a worksheet is submitted as it stands, with the rule in force", as_it_stands)
    proved require kept_as_it_stands

    by_an_inspector = worksheets.all_changes(before.worksheets, (_, old_row, new_row) => {
      decided = newly_decided(inside(old_row), inside(new_row)) else return true
      is_inspector and decided.decision?.inspector_id == tx.user_id and new_row?.owner != tx.user_id
    })

    kept_by_an_inspector =
      tx.keeps_rule("only an inspector decides a worksheet, and never their own", by_an_inspector)
    proved require kept_by_an_inspector

    all_get_out = worksheets.all_changes(before.worksheets, (_, old_row, new_row) => {
      decided = newly_decided(inside(old_row), inside(new_row)) else return true
      decided.decision?.outcome != :approved
        or lets_all_out_under_both(decided.application, before.capacity_rule())
    })

    kept_all_get_out =
      tx.keeps_rule("no worksheet is approved if somebody couldn't get out", all_get_out)
    proved require kept_all_get_out

    none_critical = worksheets.all_changes(before.worksheets, (_, old_row, new_row) => {
      decided = newly_decided(inside(old_row), inside(new_row)) else return true
      decided.decision?.outcome != :approved
        or has_no_critical_door(decided.application, before.capacity_rule())
    })

    kept_none_critical =
      tx.keeps_rule("no worksheet is approved with a critical door", none_critical)
    proved require kept_none_critical

    under_a_set_rule = worksheets.all_changes(before.worksheets, (_, old_row, new_row) => {
      decided = newly_decided(inside(old_row), inside(new_row)) else return true
      decided.decision?.outcome != :approved or before.rule_changes.size() > 0
    })

    kept_under_a_set_rule = tx.keeps_rule(
      "no worksheet is approved before an inspector has set a capacity rule",
      under_a_set_rule,
    )
    proved require kept_under_a_set_rule
  }

  // A start runs this too, on rows that another release or a backup has left.
  fn invariants(before: State, after: State, edit checks: saved_state.Checks) {
    kept_has_no_gap = checks.keeps_rule(
      "the capacity rules are numbered from 1 with no gap",
      leaves_no_gap(before, after),
    )
    proved require kept_has_no_gap
    proved require if before.is_valid() and checks.have_passed() { after.is_valid() }
  }
}

fn leaves_no_gap(before: State, after: State) -> Bool {
  after.rule_changes.all_changes(before.rule_changes, (number, _, new_change) => {
    new_change is not none and 1 <= number <= after.rule_changes.size()
  })
}

// Only State.rules may call this, as the claim in main.stet says.
fn inside(row: Private<Worksheet>?) -> Worksheet? {
  stored = try row
  stored.read(private_rows.read_as(stored.owner))
}
